import random
import ./geometry { point, toward }
import ./samples { at_origin, between, driven_track, random_obstacle, random_rig, truck }
import ./tracks { Gear, Track }

fn truck_track(curvature: F64, steps: Int) -> Track {
  var track = Track(truck(), at_origin(truck()))
  for _ in 0..steps { _ = track.advance(:forward, curvature, 1.0) }
  track
}

test is_too_close {
  0, 0     => true
  1, 0     => false
  299, 300 => true
  300, 300 => false
}

test "a clearance is the gap less half a stride" {
  post = Shape.circle(point(12.0, 2.0), 0.25)
  expect approach(truck_track(0.0, 600).outlines(0), post, 0, 2000)?.clearance == 480
  expect approach(truck_track(0.0, 600).outlines(0), post, 0, 480)?.clearance == 480
  expect approach(truck_track(0.0, 600).outlines(0), post, 0, 479) is none
}

test "a body stops where it first comes inside the margin" {
  fence = Shape.segment(point(10.01, -5.0), point(10.01, 5.0))  // It's 3.01 m past the bumper.
  expect approach(truck_track(0.0, 600).outlines(0), fence, 1000, 2000)?.step == 50
}

test "a post with no thickness is caught though no step touches it" {
  track = truck_track(0.1, 200)
  halfway = truck().roll(track.pose(100), 0.1, 0.015)
  post = Shape.circle(truck().outline(halfway, 0).corners()[2], 0.0)
  expect track.steps.all(step => truck().outline(step.pose, 0).gap(post) > 0.005)
  expect approach(track.outlines(0), post, 0, 2000) is some(found)
    and is_too_close(found.clearance, 0)
}

test "a clearance is never above what much finer steps show, nor far below" (
  seed: u64,
  gear: Gear,
) {
  var rng = random.new(seed)
  rig = random_rig(edit rng)
  body = rng.below(rig.body_count())
  curvature = between(edit rng, -0.8, 0.8) / rig.tractor.wheelbase
  corner = rig.outline(at_origin(rig), body).corners()[rng.below(4)]
  post = Shape.circle(corner + point(rng.normal(), rng.normal()) * 3.0, 0.0)

  var track = Track(rig, at_origin(rig)), truth = rig.outline(track.end(), body).gap(post)
  for step in 0..150 {
    distance = track.advance(gear, curvature, 1.0) catch :hitch(_) { break }
    for tenth in 1..=10 {
      pose = rig.roll(track.pose(step), curvature, gear.sign * distance * F64(tenth) / 10.0)
      truth = min(truth, rig.outline(pose, body).gap(post))
    }
  }

  found = approach(track.outlines(body), post, 0, 1_000_000) else panic("the post is in range")
  expect F64(found.clearance) <= truth * 1000.0 <= F64(found.clearance + 21)
}

test "rounding never takes more than a stride off the gap to a fence that's dead ahead" {
  fence = Shape.segment(point(20.0, -5.0), point(20.0, 5.0))
  claim closes_gradually(truck_track(0.0, 100).outlines(0), fence)
}

// Returns an obstacle a few meters from some corner of a body, at some step.
fn obstacle_beside(edit rng: random.Rng, outlines: [Shape]) -> Shape {
  corner = outlines[rng.below(outlines.size)].corners()[rng.below(4)]
  spot = corner + point(rng.normal(), rng.normal()) * 3.0
  random_obstacle(edit rng, spot).shape
}

test "on a driven track, no gap changes by more than a stride in a step" (seed: u64) {
  var rng = random.new(seed)
  track = driven_track(edit rng)
  for body in 0..track.rig.body_count() {
    outlines = track.outlines(body)
    obstacle = obstacle_beside(edit rng, outlines)
    gaps = outlines.map(outline => gap_mm(outline, obstacle))
    for step in 1..gaps.size { expect (gaps[step] - gaps[step - 1]).abs() <= 40 }
  }
}

// This is what the proofs assume. The closest call is a body that heads straight for the obstacle,
// as far as it may, from a gap of a whole number of millimeters.
test "a gap shrinks by no more than a stride if no corner moves that far" (seed: u64) {
  var rng = random.new(seed)
  at = point(between(edit rng, -20_000.0, 20_000.0), between(edit rng, -20_000.0, 20_000.0))
  axis = toward(between(edit rng, -3.2, 3.2))
  (length, width) = (between(edit rng, 0.5, 150.0), between(edit rng, 0.5, 50.0))
  body = Shape.rectangle(at, axis, length, width)
  ahead = at + axis * (length + F64(rng.below(10.pow(rng.below(8)))) / 1000.0)
  obstacle = random_obstacle(edit rng, ahead).shape

  slid = Shape { ..body, center: body.center + axis * 0.0399989 }
  turn = toward(between(edit rng, -0.039, 0.039) / length.hypot(width))
  swung = Shape { ..body, axis: axis.rotate(turn), center: at + (body.center - at).rotate(turn) }
  expect is_within_a_stride(body, slid) and is_within_a_stride(body, swung)
  claim gap_follows_corners([body, slid, body, swung, body], obstacle)
}

// Returns a body's outline at every tenth of a step.
fn finer_outlines(track: Track, body: Int) -> List<Shape> {
  var outlines: List<Shape> = [track.rig.outline(track.start, body)]
  for index, step in track.steps {
    for tenth in 1..=10 {
      pose = track.rig.roll(track.pose(index), step.curvature, step.distance * F64(tenth) / 10.0)
      outlines.push(track.rig.outline(pose, body))
    }
  }

  outlines
}

test "on a driven track, the clearance to any kind of obstacle agrees with finer steps" (
  seed: u64,
) {
  var rng = random.new(seed)
  track = driven_track(edit rng)
  body = rng.below(track.rig.body_count())
  finer = finer_outlines(track, body)
  obstacle = obstacle_beside(edit rng, finer)

  var truth = F64.infinity()
  for outline in finer { truth = min(truth, outline.gap(obstacle)) }

  found = approach(track.outlines(body), obstacle, 0, 1_000_000) else panic("it's in range")
  expect F64(found.clearance) <= truth * 1000.0 <= F64(found.clearance + 21)
}
