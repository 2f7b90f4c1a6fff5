import ./geometry { Shape, point }
import ./plans { Leg, Route }
import ./rigs { Axle }
import ./samples { leg, park, post, semi }

// Slots lie west of x = -30, and the rig starts at the origin, with its back to the one at y = 0.
fn bay(y: F64) -> Shape {
  Shape.rectangle(point(-30.0, y), point(-1.0, 0.0), 17.0, 3.6)
}

fn trip(only_leg: Leg) -> Trip {
  Trip { start: Axle(point(0.0, 0.0), 0.0), route: Route { name: "in", legs: [only_leg] } }
}

fn exit_by(pairs: [(F64, F64)]) -> Route { Route { name: "out", legs: [leg(:forward, pairs)] } }

fn plan_with(entries: [Trip], exits: [Route]) -> Plan {
  Plan { slots: Map.of_pairs([("A", Slot { shape: bay(0.0), entries, exits })]) }
}

fn verdicts(plan: Plan) -> List<Verdict> {
  check_slots(plan, semi(), (_, _) => {}).values()
}

test "a slot gets one verdict, and is usable only with a way in and a way out" {
  (good_entries, bad_entries) = (each(0..=2), each(0..=1))
  (good_exits, bad_exits) = (each(0..=2), each(0..=1))
  var plan = plan_with(
    List.filled(bad_entries, trip(leg(:reverse, [(-20.0, 0.0)])))
      + List.filled(good_entries, trip(park(:reverse, bay(0.0)))),
    List.filled(bad_exits, exit_by([(10.0, 0.0)])) + List.filled(good_exits, exit_by([(0.0, 0.0)])),
  )
  plan.obstacles.push(post("gate", 12.0, 0.0))

  expected: Verdict = match (good_entries, bad_entries, good_exits) {
    (0, 0, _) => :untried
    (0, _, _) => :unreachable
    (_, _, 0) => :trapped
    else => :usable
  }

  expect verdicts(plan) == [expected]
}

test "an exit that cuts across the next slot traps the rig" {
  var plan = plan_with([trip(park(:reverse, bay(0.0)))], [exit_by([(-18.0, 0.0), (-18.0, 40.0)])])
  expect verdicts(plan) == [:usable]
  plan.slots["B"] = Slot { shape: bay(3.6) }
  expect verdicts(plan) == [:trapped, :untried]
}

test "an entry or a through route can't cross another slot" {
  var plan = plan_with([trip(park(:reverse, bay(0.0)))], [exit_by([(0.0, 0.0)])])
  through = trip(leg(:reverse, [(-25.0, 0.0)]))
  expect check_through_route(plan, semi(), through).has_passed()

  plan.slots["B"] = Slot { shape: Shape.rectangle(point(-20.0, 0.0), point(-1.0, 0.0), 5.0, 3.6) }
  expect verdicts(plan) == [:unreachable, :untried]
  expect not check_through_route(plan, semi(), through).has_passed()
}
