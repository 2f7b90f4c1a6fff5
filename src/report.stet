// Checks each rig against the plan, and puts the findings together.
import unicode
import ./drawing { Drawing }
import ./listing { Listing }
import ./plans { Plan }
import ./rigs { Rig }
import ./survey { Verdict }

pub fn write(plan: Plan, columns: Int) -> Text {
  var report = "", summary: List<List<Text>> = [["Rig", "Verdict", "Count", "Slots"]]
  for rig in plan.rigs {
    (section, verdicts) = check_rig(plan, rig, columns)
    report.add("== Rig {rig.name} ==\n\n{section}\n")
    summary.append(summary_rows(rig, verdicts))
  }

  "{report}== Slots ==\n\n{unicode.format_table(summary, [:left, :left, :right])}"
}

fn check_rig(plan: Plan, rig: Rig, columns: Int) -> (Text, Map<Text, Verdict>) {
  var maneuvers = Listing(), ground = Drawing(plan, columns)
  for trip in plan.through_routes {
    maneuver = survey.check_through_route(plan, rig, trip)
    maneuvers.add_through_route(maneuver)
    ground.add(maneuver)
  }

  verdicts = survey.check_slots(plan, rig, (slot, visits) => {
    for visit in visits {
      maneuvers.add_visit(slot, visit)
      ground.add(visit.entry)
      for exit in visit.exits { ground.add(exit) }
    }
  })

  ("{ground.finish(plan, verdicts)}{drawing.legend}\n\n{maneuvers.text()}", verdicts)
}

fn summary_rows(rig: Rig, verdicts: Map<Text, Verdict>) -> List<List<Text>> {
  var rows = List<List<Text>>()
  for verdict in Verdict.all {
    slots = verdicts.keys().filter(slot => verdicts.get(slot) == verdict)
    if slots.is_empty() and verdict is not :usable { continue }
    rows.push([rig.name, verdict.name, "{slots.size} of {verdicts.size}", slots.join(" ")])
  }

  rows
}
