// Checks each rig against the plan, and puts the findings together.
import unicode
import ./drawing { Drawing }
import ./finder
import ./listing { Detail, Listing }
import ./plans { Finding, Plan }
import ./rigs { Rig }
import ./survey { Verdict, check_slot }

pub data Report { rig_sections: Text, summary: Text }

pub fn Report.text(self) -> Text { @rig_sections + @summary }

pub fn write(plan: Plan, columns: Int, detail: Detail = :full) -> Report {
  // Each rig is summed up once, in turn, and by the verdicts on its own maneuvers.
  claim summary_rows.calls.size == plan.rigs.size
  claim before summary_rows(rig, verdicts) {
    plan.rigs.get(summary_rows.calls.size) is some(next)
      and identical(rig, next)
      and are_verdicts_for(plan, rig, verdicts)
  }

  var rig_sections = "", summary: List<List<Text>> = [["Rig", "Verdict", "Count", "Slots"]]
  for rig in plan.rigs {
    (section, verdicts) = check_rig(plan, rig, columns, detail)
    rig_sections.add("== Rig {rig.name} ==\n\n{section}\n")
    summary.append(summary_rows(rig, verdicts))
  }

  Report {
    rig_sections,
    summary: "== Slots ==\n\n{unicode.format_table(summary, [:left, :left, :right])}",
  }
}

spec fn are_verdicts_for(plan: Plan, rig: Rig, verdicts: Map<Text, Verdict>) -> Bool {
  (every name, _ in verdicts { plan.slots.has(name) })
    and if finder.search(plan, rig) returns findings {
      every name, slot in plan.slots {
        if check_slot(plan, rig, name, slot, findings.get(name)) returns check {
          verdicts.get(name) == check.verdict
        }
      }
    }
}

fn check_rig(plan: Plan, rig: Rig, columns: Int, detail: Detail) -> (Text, Map<Text, Verdict>) {
  claim are_verdicts_for(plan, rig, result.1)

  // Each through route is tried in turn, by this rig.
  claim survey.check_through_route.calls.size == plan.through_routes.size
  claim before survey.check_through_route(_, driven, tried) {
    identical(driven, rig)
      and plan.through_routes.get(survey.check_through_route.calls.size) is some(next)
      and identical(tried, next)
  }

  findings = finder.search(plan, rig)
  var maneuvers = Listing(plan.margin, detail)
  var canvas = Drawing(with_findings(plan, findings), columns)
  for trip in plan.through_routes {
    maneuver = survey.check_through_route(plan, rig, trip)
    maneuvers.add_through_route(maneuver)
    canvas.add(maneuver)
  }

  verdicts = survey.check_slots(plan, rig, findings, (slot, check) => {
    maneuvers.add_slot(slot, check)
    canvas.add_visits(check.drawn)
    if check.found is some(visits) { canvas.add_visits(visits) }
  })

  picture = "{canvas.finish(plan, verdicts)}{drawing.legend(plan)}"
  ("{picture}\n\n{maneuvers.text()}{found_lines(findings)}", verdicts)
}

// Returns the plan as it would be with the found routes pasted in.
fn with_findings(take plan: Plan, findings: Map<Text, Finding>) -> Plan {
  for name, edit slot in plan.slots {
    if findings.get(name) is some(finding) { slot.add_routes_of(finding) }
  }

  plan
}

fn found_lines(findings: Map<Text, Finding>) -> Text {
  lines = findings.map((_, finding) => finding.lines).join("")
  if lines.is_empty() { "" } else { "\n{lines}" }
}

fn summary_rows(rig: Rig, verdicts: Map<Text, Verdict>) -> List<List<Text>> {
  // The usable slots always have a row, and so does each other verdict that some slot got.
  claim every verdict in Verdict.all {
    slots = slots_that_are(verdict, verdicts)
    if verdict is :usable or slots.size > 0 {
      result.has(summary_row(rig, verdict, slots, verdicts.size))
    }
  }

  // There are no other rows, and none is repeated.
  claim result.size == Verdict.all.count(
    verdict => verdict is :usable or slots_that_are(verdict, verdicts).size > 0
  )
  claim every row in result {
    any verdict in Verdict.all {
      row == summary_row(rig, verdict, slots_that_are(verdict, verdicts), verdicts.size)
    }
  }

  var rows = List<List<Text>>()
  for verdict in Verdict.all {
    slots = slots_that_are(verdict, verdicts)
    if slots.is_empty() and verdict is not :usable { continue }
    rows.push(summary_row(rig, verdict, slots, verdicts.size))
  }

  rows
}

fn summary_row(rig: Rig, verdict: Verdict, slots: [Text], total: Int) -> List<Text> {
  [rig.name, verdict.name, "{slots.size} of {total}", slots.join(" ")]
}

fn slots_that_are(verdict: Verdict, verdicts: Map<Text, Verdict>) -> List<Text> {
  // A slot is named under its own verdict and no other, and only once.
  claim every name: Text { result.has(name) == (verdicts.get(name) == verdict) }
  claim every later in 0..result.size {
    every earlier in 0..later { result[earlier] != result[later] }
  }

  verdicts.keys().filter(slot => verdicts.get(slot) == verdict)
}
