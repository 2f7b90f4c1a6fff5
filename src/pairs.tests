import random
import ./samples { at_origin, between, double, driven_track, trailer, truck }

// Returns a truck with a dolly and a trailer, which is this far behind the truck.
fn drawbar_rig(room: F64) -> Rig {
  Rig { ..truck(), trailers: [trailer(1.0 + room, -1.0), trailer(6.0, 0.0)] }
}

fn left_turn(rig: Rig, start: Axle) -> Track {
  var track = Track(rig, rig.straight_pose(start))
  for _ in 0..1000 { _ = track.advance(:forward, 0.05, 1.0) }
  track
}

test "two bodies hit at 4 cm and no more, even at the start of a track" {
  (gap, is_hit) = each((-0.5, true), (0.0, true), (0.04, true), (0.040001, false))
  var pose = at_origin(double())
  pose.axles[3].at.x += 0.75 - gap
  expect first_hit(Track(double(), pose))
    == if is_hit { Hit { step: 0, front: 1, back: 3 } } else { none }
}

test "a pair that's within 4 cm when straight is never tested, wherever the rig stands" (
  seed: u64,
) {
  var rng = random.new(seed)
  at = point(between(edit rng, -10_000.0, 10_000.0), between(edit rng, -10_000.0, 10_000.0))
  start = Axle(at, between(edit rng, -6.0, 6.0))
  for room in [-0.3, 0.0, 0.04] {
    expect first_hit(left_turn(drawbar_rig(room), start)) is none
  }

  expect first_hit(left_turn(drawbar_rig(0.0401), start)) is some(Hit { front: 0, back: 2, .. })
}

test "a rig's other pairs are still tested" {
  var rig = drawbar_rig(-0.3)
  rig.trailers.extend([trailer(1.2, -1.5), trailer(6.0, 0.0)])
  expect first_hit(left_turn(rig, Axle(point(0.0, 0.0), 0.0)))
    is some(Hit { front: 2, back: 4, .. })
}

test "between steps, two bodies are less than 4 cm closer than at the nearer step" (seed: u64) {
  var rng = random.new(seed)
  track = driven_track(edit rng)
  rig = track.rig
  for index, step in track.steps {
    for tenth in 1..10 {
      distance = step.distance * F64(tenth) / 10.0
      finer = rig.outlines(rig.roll(track.pose(index), step.curvature, distance))
      seen = rig.outlines(track.pose(index + tenth / 5))
      for front in 0..seen.size {
        for back in front + 2..seen.size {
          expect finer[front].gap(finer[back]) > seen[front].gap(seen[back]) - 0.04
        }
      }
    }
  }
}
