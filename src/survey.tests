import random
import ./geometry { Point, Shape, point }
import ./plans { Leg, Route }
import ./rigs { Axle, Body }
import ./samples { between, leg, park, post, semi }

// Slots lie west of x = -30, and the rig starts at the origin, with its back to the one at y = 0.
fn bay(y: F64) -> Shape {
  Shape.rectangle(point(-30.0, y), point(-1.0, 0.0), 17.0, 3.6)
}

fn trip(only_leg: Leg) -> Trip {
  Trip { start: Axle(point(0.0, 0.0), 0.0), route: Route { name: "in", legs: [only_leg] } }
}

fn exit_by(pairs: [(F64, F64)]) -> Route { Route { name: "out", legs: [leg(:forward, pairs)] } }

fn plan_with(entries: [Trip], exits: [Route]) -> Plan {
  Plan { slots: Map.of_pairs([("A", Slot { shape: bay(0.0), entries, exits })]) }
}

fn verdicts(plan: Plan) -> List<Verdict> {
  check_slots(plan, semi(), Map(), (_, _) => {}).values()
}

test "a slot gets one verdict, and is usable only with a way in and a way out" {
  (good_entries, bad_entries) = (each(0..=2), each(0..=1))
  (good_exits, bad_exits) = (each(0..=2), each(0..=1))
  var plan = plan_with(
    List.filled(bad_entries, trip(leg(:reverse, [(-20.0, 0.0)])))
      + List.filled(good_entries, trip(park(:reverse, bay(0.0)))),
    List.filled(bad_exits, exit_by([(10.0, 0.0)])) + List.filled(good_exits, exit_by([(0.0, 0.0)])),
  )
  plan.obstacles.push(post("gate", 12.0, 0.0))

  expected: Verdict = match (good_entries, bad_entries, good_exits) {
    (0, 0, _) => :untried
    (0, _, _) => :unreachable
    (_, _, 0) => :trapped
    else => :usable
  }

  expect verdicts(plan) == [expected]
}

test "an exit that cuts across the next slot traps the rig" {
  var plan = plan_with([trip(park(:reverse, bay(0.0)))], [exit_by([(-18.0, 0.0), (-18.0, 40.0)])])
  expect verdicts(plan) == [:usable]
  plan.slots["B"] = Slot { shape: bay(3.6) }
  expect verdicts(plan) == [:trapped, :untried]
}

test "an entry or a through route can't cross another slot" {
  var plan = plan_with([trip(park(:reverse, bay(0.0)))], [exit_by([(0.0, 0.0)])])
  through = trip(leg(:reverse, [(-25.0, 0.0)]))
  expect check_through_route(plan, semi(), through).has_passed()

  plan.slots["B"] = Slot { shape: Shape.rectangle(point(-20.0, 0.0), point(-1.0, 0.0), 5.0, 3.6) }
  expect verdicts(plan) == [:unreachable, :untried]
  expect not check_through_route(plan, semi(), through).has_passed()
}

test "a through route keeps the plan's margin from obstacles and from slots" {
  var plan = Plan {}
  if each(true, false) {
    plan.obstacles.push(post("p", -35.0, 2.0005))
  } else {
    plan.slots["B"] = Slot { shape: bay(3.8005) }
  }

  through = trip(leg(:reverse, [(-40.0, 0.0)]))
  expect check_through_route(Plan { ..plan, margin: 680 }, semi(), through).has_passed()
  expect not check_through_route(Plan { ..plan, margin: 681 }, semi(), through).has_passed()
}

// Returns a slot whose routes earn it this verdict. Those routes are all named after it.
fn slot_that_is(verdict: Verdict, y: F64) -> Slot {
  way_in = if verdict is :unreachable {
    leg(:reverse, [(-20.0, y)])
  } else {
    park(:reverse, bay(y))
  }

  way_out = leg(:forward, [(if verdict is :trapped { -25.0 } else { 0.0 }, y)])
  entry = Trip {
    start: Axle(point(0.0, y), 0.0),
    route: Route { name: verdict.name, legs: [way_in] },
  }

  Slot {
    shape: bay(y),
    entries: if verdict is :untried { [] } else { [entry] },
    exits: [Route { name: verdict.name, legs: [way_out] }],
  }
}

test "each slot is judged by its own maneuvers, whatever became of the one before" {
  (first, second) = (each(Verdict.all), each(Verdict.all))
  plan = Plan {
    slots: Map.of_pairs([("A", slot_that_is(first, 0.0)), ("B", slot_that_is(second, 3.6))]),
  }

  expected: Map<Text, Verdict> = Map.of_pairs([("A", first), ("B", second)])
  found = check_slots(plan, semi(), Map(), (name, check) => {
    expect check.drawn.all(tried => tried.entry.route == expected.get(name)?.name)
  })

  expect found == expected
}

// This shares no geometry with the program.
fn room_around(spot: Point, body: Body, axle: Axle) -> F64 {
  (east, north) = (spot.x - axle.at.x, spot.y - axle.at.y)
  ahead = east * axle.heading.cos() + north * axle.heading.sin()
  left = north * axle.heading.cos() - east * axle.heading.sin()
  nearest_ahead = ahead.clamp(-body.rear_overhang, body.wheelbase + body.front_overhang)
  (ahead - nearest_ahead).hypot(left - left.clamp(-body.width / 2.0, body.width / 2.0))
}

test "a post costs a slot just when a search of every step finds it in the margin" (seed: u64) {
  var rng = random.new(seed)
  spot = point(between(edit rng, -48.0, 8.0), between(edit rng, -3.0, 9.0))
  var plan = plan_with([trip(park(:reverse, bay(0.0)))], [exit_by([(-12.0, 0.0), (-12.0, 20.0)])])
  plan.obstacles.push(post("p", spot.x, spot.y))
  plan.margin = rng.below(3) * 400

  var room = F64.infinity()
  found = check_slots(plan, semi(), Map(), (_, check) => {
    for maneuver in check.drawn[0].exits + [check.drawn[0].entry] {
      for step in 0..=maneuver.track.steps.size {
        for body, axle in maneuver.track.pose(step).axles {
          room = min(room, room_around(spot, maneuver.track.rig.body(body), axle))
        }
      }
    }
  })

  spare_mm = room * 1000.0 - F64(plan.margin)
  expect if found.get("A") is some(:usable) { spare_mm >= 20.0 } else { spare_mm < 21.0 }
}
