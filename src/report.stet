// Checks each rig against the plan, and puts the findings together.
import unicode
import ./listing { Listing }
import ./plans { Plan }
import ./rigs { Rig }
import ./survey { Verdict }

pub fn write(plan: Plan) -> Text {
  var report = "", summary: List<List<Text>> = [["Rig", "Verdict", "Count", "Slots"]]
  for rig in plan.rigs {
    (section, verdicts) = check_rig(plan, rig)
    report.add("== Rig {rig.name} ==\n\n{section}\n")
    summary.append(summary_rows(rig, verdicts))
  }

  "{report}== Slots ==\n\n{unicode.format_table(summary, [:left, :left, :right])}"
}

fn check_rig(plan: Plan, rig: Rig) -> (Text, Map<Text, Verdict>) {
  var maneuvers = Listing()
  for trip in plan.through_routes {
    maneuvers.add_through_route(survey.check_through_route(plan, rig, trip))
  }

  verdicts = survey.check_slots(plan, rig, (slot, visits) => {
    for visit in visits { maneuvers.add_visit(slot, visit) }
  })

  (maneuvers.text(), verdicts)
}

fn summary_rows(rig: Rig, verdicts: Map<Text, Verdict>) -> List<List<Text>> {
  var rows = List<List<Text>>()
  for verdict in Verdict.all {
    slots = verdicts.keys().filter(slot => verdicts.get(slot) == verdict)
    if slots.is_empty() and verdict is not :usable { continue }
    rows.push([rig.name, verdict.name, "{slots.size} of {verdicts.size}", slots.join(" ")])
  }

  rows
}
