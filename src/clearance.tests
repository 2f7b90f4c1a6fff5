import random
import ./geometry { point }
import ./samples { at_origin, between, random_rig, truck }
import ./tracks { Gear, Track }

fn truck_track(curvature: F64, steps: Int) -> Track {
  var track = Track(truck(), at_origin(truck()))
  for _ in 0..steps { _ = track.advance(:forward, curvature, 1.0) }
  track
}

test is_too_close {
  0, 0     => true
  1, 0     => false
  299, 300 => true
  300, 300 => false
}

test "a clearance is the gap less half a stride" {
  post = Shape.circle(point(12.0, 2.0), 0.25)
  expect approach(truck_track(0.0, 600).outlines(0), post, 0, 2000)?.clearance == 480
  expect approach(truck_track(0.0, 600).outlines(0), post, 0, 479) is none
}

test "a body stops where it first comes inside the margin" {
  fence = Shape.segment(point(10.01, -5.0), point(10.01, 5.0))  // It's 3.01 m past the bumper.
  expect approach(truck_track(0.0, 600).outlines(0), fence, 1000, 2000)?.step == 50
}

test "a post with no thickness is caught though no step touches it" {
  track = truck_track(0.1, 200)
  halfway = truck().roll(track.pose(100), 0.1, 0.015)
  post = Shape.circle(truck().outline(halfway, 0).corners()[2], 0.0)
  expect track.steps.all(step => truck().outline(step.pose, 0).gap(post) > 0.005)
  expect approach(track.outlines(0), post, 0, 2000) is some(found)
    and is_too_close(found.clearance, 0)
}

test "a clearance is never above what much finer steps show, nor far below" (
  seed: u64,
  gear: Gear,
) {
  var rng = random.new(seed)
  rig = random_rig(edit rng)
  body = rng.below(rig.body_count())
  curvature = between(edit rng, -0.8, 0.8) / rig.tractor.wheelbase
  corner = rig.outline(at_origin(rig), body).corners()[rng.below(4)]
  post = Shape.circle(corner + point(rng.normal(), rng.normal()) * 3.0, 0.0)

  var track = Track(rig, at_origin(rig)), truth = rig.outline(track.end(), body).gap(post)
  for step in 0..150 {
    distance = track.advance(gear, curvature, 1.0) catch :hitch(_) { break }
    for tenth in 1..=10 {
      pose = rig.roll(track.pose(step), curvature, gear.sign * distance * F64(tenth) / 10.0)
      truth = min(truth, rig.outline(pose, body).gap(post))
    }
  }

  found = approach(track.outlines(body), post, 0, 1_000_000) else panic("the post is in range")
  expect F64(found.clearance) <= truth * 1000.0 <= F64(found.clearance + 21)
}
