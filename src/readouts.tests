// Writes reports for the tests of several modules, and picks them apart.
import ./parser
import ./report

// A row of a rig's table. Its outcome is its clearances, or else why it didn't pass.
pub data Row { slot: Text, maneuver: Text, angles: List<Text>, outcome: Text }

// With `find`, the report is the one that `--find` gives.
pub fn report_on(plan_text: Str, columns: Int = 30, find: Bool = false) -> Text {
  var plan = parser.parse(plan_text)
  for _, edit slot in plan.slots { slot.is_searched = find }
  report.write(plan, columns).text()
}

pub fn rows_in(printed: Str) -> List<Row> {
  cells_under("Slot", printed).map(cells => Row {
    slot: cells[0],
    maneuver: cells[1],
    angles: cells[2..cells.size - 1],
    outcome: cells[cells.size - 1],
  })
}

pub fn Row.has_failed(self) -> Bool { @outcome.starts_with("FAILED") }

// Returns the row with single spaces.
pub fn Row.text(self) -> Text { ([@slot, @maneuver] + @angles + [@outcome]).join(" ") }

pub fn failures_in(printed: Str) -> List<Text> {
  rows_in(printed).filter(row => row.has_failed()).map(row => row.text())
}

// Returns the rows of the summary, with single spaces.
pub fn summary_in(printed: Str) -> List<Text> {
  cells_under("Rig", printed).map(cells => cells.join(" "))
}

// Returns each verdict under which the summary names a slot.
pub fn verdicts_in(printed: Str, slot: Str) -> List<Text> {
  cells_under("Rig", printed)
    .filter(cells => cells is [_, _, _, slots] and slots.words().has(slot))
    .map(cells => cells[1])
}

pub fn found_lines_in(printed: Str) -> Text {
  starts = ["entry ", "exit ", "  forward ", "  reverse "]
  lines = printed.lines().filter(line => starts.any(start => line.starts_with(start)))
  lines.map(line => "{line}\n").join("")
}

// Returns the rows of each table whose first column has this heading, less their empty cells. A
// blank line ends a table, and two spaces end a cell.
fn cells_under(heading: Str, printed: Str) -> List<List<Text>> {
  var rows = List<List<Text>>()
  for paragraph in printed.split_text("\n\n") {
    if not paragraph.starts_with("{heading}  ") { continue }
    for line in paragraph.lines()[1..] {
      rows.push(
        line.split_text("  ").filter(cell => not cell.is_blank()).map(cell => copy cell.trim())
      )
    }
  }

  rows
}
