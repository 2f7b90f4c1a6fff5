import random
import ./gates { Gate }
import ./geometry { point }
import ./plans { Route }
import ./rigs { Axle, Rig }
import ./samples { at_origin, between, double, leg, semi, truck }

const bay = Shape.rectangle(point(20.0, -20.0), point(0.0, -1.0), 30.0, 4.0)

// The rig comes in by a gate at x = 10, drives past the bay, and backs round into it.
fn back_in(rig: Rig, past: F64) -> Sketch {
  Sketch {
    start: at_origin(rig),
    legs: [
      leg(:forward, [(30.0, 0.0), (50.0, 5.0), (past, 5.0)]),
      Leg { ..leg(:reverse, [(20.0, 5.0)]), corner_radius: 25.0, parks_in: bay },
    ],
    gate: Gate { name: "g", middle: Axle(point(10.0, 0.0), 0.0), width: 9.0 },
  }
}

fn ground_with(rig: Rig, post_y: F64) -> Ground {
  Ground(rig, [Shape.circle(point(10.0, post_y), 0.0)], 0)
}

fn rehearsed(ground: Ground, sketch: Sketch) -> Rehearsal? {
  var budget = 0
  Stage { ground, slot: bay, direction: :inward, pace: 1.0 }.rehearse(
    sketch,
    Limits {},
    edit budget,
  )
}

test "each leg of a rehearsal ends within 3 cm of where the real drive does" {
  rig = each(truck(), semi(), double())
  sketch = back_in(rig, 130.0)  // A double has to be very straight before it can back.
  rehearsal = try rehearsed(ground_with(rig, 9.0), sketch)
  expect rehearsal.end().penalty == 0.0
  for index in 0..2 {
    route = Route { name: "r", legs: sketch.legs[..index + 1] }
    real = maneuvers.attempt(rig, sketch.start, route, :pass_through, [], 0).track.end()
    end = try rehearsal.moments.last_where(moment => moment.leg == index)
    for body, axle in real.axles { expect (axle.at - end.pose.axles[body].at).length() < 0.03 }
  }
}

test "a worse fault gets a larger penalty" {
  tries = [1.4, 1.2, 0.8].filter_map(y => rehearsed(ground_with(semi(), y), back_in(semi(), 90.0)))
  expect tries[0].least_room() > 0.0 > tries[1].least_room()
  expect 0.0 < tries[0].end().penalty < tries[1].end().penalty < tries[2].end().penalty
}

test "a rig that misses its gate has no rehearsal" {
  var sketch = back_in(semi(), 90.0)
  sketch.gate.middle = Axle(point(10.0, 9.0), 0.0)
  expect rehearsed(ground_with(semi(), 9.0), sketch) is none
}

test "a changed rehearsal is just what a new one would be" (seed: u64) {
  var rng = random.new(seed), budget = 0
  ground = ground_with(semi(), 1.3)
  stage = Stage { ground, slot: bay, direction: :inward, pace: 1.0 }
  var rehearsal = try rehearsed(ground, back_in(semi(), 90.0))
  for _ in 0..5 {
    (before, index) = (copy rehearsal, rng.below(2))
    var changed = copy rehearsal.sketch.legs[index]
    changed.waypoints[rng.below(changed.waypoints.size)] += point(rng.normal(), rng.normal())
    limits = Limits { penalty: before.end().penalty * between(edit rng, 0.9, 2.0) }
    if rehearsal.change(stage, index, changed, limits, edit budget) {
      expect rehearsal.sketch.legs[index] == changed
      expect rehearsal == rehearsed(ground, rehearsal.sketch)
    } else {
      expect rehearsal == before
    }
  }
}
