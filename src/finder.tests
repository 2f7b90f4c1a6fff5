import ./readouts { found_lines_in, report_on, rows_in }
import ./samples { lane_yard, van }

// Short lanes outside the gates keep the search small.
const yard = van + lane_yard + "fence w 0,3 -7,3 -7,9 0,9\nfence e 40,3 49,3 49,9 40,9\n"

fn maneuvers_in(printed: Str) -> List<Text> {
  rows_in(printed).filter(row => row.slot == "A").map(row => row.maneuver)
}

test "found routes are listed and drawn just as they are when their lines are pasted in" {
  found = report_on(yard, 60, find: true)
  expect maneuvers_in(found) == ["entry found-van", "exit found-van"]
  expect found.ends_with("van  usable   1 of 1  A\n")
  lines = found_lines_in(found)
  expect found.replace("\n{lines}", "") == report_on(yard + lines, 60)
}

test "a slot that its drawn routes make usable isn't searched for" {
  drawn = yard + found_lines_in(report_on(yard, find: true)).replace("found-van", "mine")
  expect report_on(drawn, 60, find: true) == report_on(drawn, 60)
}

test "found routes come after the drawn ones, which aren't tried with them" {
  drawn = "entry mine for A from 9,6 heading east\nforward 30,6\nexit mine for A\nforward 0,0"
  found = report_on(yard + drawn, find: true)
  expect maneuvers_in(found) == ["entry mine", "entry found-van", "exit found-van"]
  expect found.ends_with("van  usable   1 of 1  A\n")
}

test "a rig that gets in but not out is trapped" {
  found = report_on(yard + "post p at 40,6 radius 1", find: true)
  expect maneuvers_in(found) == ["entry found-van", "exit"]
  expect rows_in(found)[1].text() == "A exit no exit found"
  expect found.ends_with("van  trapped  1 of 1  A\n")
}

test "a slot with no way in is unreachable" {
  found = report_on(yard + "post p at 0,6 radius 1", find: true)
  expect rows_in(found).map(row => row.text()) == ["A entry no entry found"]
  expect found_lines_in(found) == ""
  expect found.ends_with("van  unreachable  1 of 1  A\n")
}

// A crooked lane leaves no room to start square to the west gate, or alongside it, but this entry
// starts at an angle.
const skewed_entry = """
  fence lane 0,10 -2.4,10 -2.4,5.2 -6,-1 -3,-2.7 0,2
  entry mine for A from -3.5,0.5 heading 60
    forward radius 6 -0.5,5.7 30,6
    reverse radius 6 20,6 park

  """

test "a drawn entry gets a found exit, if no entry is found" {
  drawn = van
    + lane_yard
      .replace("0,9 0,12", "0,10 0,12")
      .replace("0,3 0,-9", "0,2 0,-9")
      .replace("east width 6", "east width 8")
    + skewed_entry
  expect report_on(drawn).ends_with("van  trapped  1 of 1  A\n")
  found = report_on(drawn, find: true)
  expect maneuvers_in(found) == ["entry mine", "exit", "entry mine", "exit found-van"]
  expect rows_in(found)[1].has_failed()
  expect report_on(drawn + found_lines_in(found)).ends_with("van  usable   1 of 1  A\n")

  blocked = report_on(drawn + "post p at 40,6 radius 1", find: true)
  expect rows_in(blocked)[2..].map(row => row.text()) == ["A exit no exit found"]
  expect blocked.ends_with("van  trapped  1 of 1  A\n")
}

test "a found entry gets a drawn exit, if no exit is found" {
  plan = parser.parse(
    """
      {yard}entry in for A from -6,6 heading east
        forward 30,6
        reverse radius 6 20,6 park
      exit short for A
        forward @0,3
      exit mine for A
        forward radius 6 20,6 43,6
      """.replace("0,3 -7,3 -7,9", "0,3 -9,3 -9,9")
  )
  (rig, slot) = (plan.rigs[0], plan.slots.values()[0])

  // Roads that haven't grown lead nowhere.
  roads =
    Direction.all.map(way => Roads(ground_for(plan, rig, none, way), plan.gates, way, [slot.shape]))
  searcher = Search { plan, rig, roads, effort: Effort { ..quick, nodes: 10 }, name: "A", slot }
  entry = WayIn { trip: slot.entries[0], lines: "entry", end: try searcher.end_of(slot.entries[0]) }
  expect searcher.finding_after(entry)
    == Finding { entry: entry.trip, exit: slot.exits[1], lines: "entry" }
}
