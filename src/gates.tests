import random
import ./geometry { point }
import ./model
import ./samples { between, driven_track }

// This shares no geometry with the program. Going in, the left post is on the left.
fn model_says_used(track: Track, gate: Gate, direction: Direction) -> Bool {
  Axle { at, heading, .. } = gate.middle
  left = model.offset(at, heading, 0.0, gate.width / 2.0)
  right = model.offset(at, heading, 0.0, -gate.width / 2.0)
  outside = model.rectangle(at, heading, 900.0, 0.0, 1800.0)

  var path = List.filled_by(track.steps.size + 1, steps => track.pose(steps).axles[0].at)
  var outer_end = 0
  if direction is :outward {
    path.reverse()
    outer_end = track.steps.size
  }

  var comes_through = false
  for step in 1..path.size {
    (from, to) = (path[step - 1], path[step])
    if model.is_inside(from, outside)
        and model.distance([from, from, to, to], [left, left, right, right]) == 0.0 {
      comes_through = true
    }
  }

  comes_through
    and model.bodies(track, outer_end)
      .all(body => body.all(corner => model.is_inside(corner, outside)))
}

test "a gate counts just when a plain model says that it does" (seed: u64) {
  var rng = random.new(seed)
  track = driven_track(edit rng)
  for _ in 0..30 {
    axle = track.pose(rng.below(track.steps.size + 1)).axles[0]
    at = axle.at + point(rng.normal(), rng.normal()) * 3.0
    heading = axle.heading + F64(rng.below(2)) * 3.14 + 0.5 * rng.normal()
    gate = Gate { name: "g", middle: Axle(at, heading), width: between(edit rng, 4.0, 12.0) }

    // The program measures at the step after the crossing, which is the same unless a post is hit.
    if track.outlines(0).any(body => gate.posts().any(post => body.distance_to(post) == 0.0)) {
      continue
    }

    for direction in Direction.all {
      expect are_used([gate], track, direction) == model_says_used(track, gate, direction)
    }
  }
}
