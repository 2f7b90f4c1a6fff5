import random
import ./geometry { point, toward }
import ./rigs { Axle, Body, Trailer }
import ./samples { at_origin, between, double, extreme, random_rig, semi }

fn curvature_at(degrees: F64) -> F64 { degrees.to_radians().tan() / 6.0 }

test "steering is refused just past the lock, to either side and in either gear" {
  side = each(1.0, -1.0)
  gear = each(Gear.all)
  var track = Track(semi(), at_origin(semi()))
  expect track.advance(gear, curvature_at(39.99 * side), 1.0) succeeds
  expect track.advance(gear, curvature_at(40.01 * side), 1.0) fails :steering(_)
  expect track.steps.size == 1
  expect track.peak_steering().to_degrees().is_near(39.99, 1e-9)
}

fn hold(edit track: Track, gear: Gear, degrees: F64) {
  for _ in 0..10_000 { _ = track.advance(gear, curvature_at(degrees), 1.0) }
}

test "a trailer folds as far as its limit and no farther" {
  var track = Track(semi(), at_origin(semi()))
  expect hold(edit track, each(Gear.all), each(39.0, -39.0)) fails :hitch(0)
  expect 69.5 < track.peak_hitch_angles()[0].to_degrees() <= 70.0
}

test "every hitch of a double has its own limit" {
  stiff = each(0..3)
  var rig = double()
  rig.trailers[stiff].hitch_limit = F64(3).to_radians()
  var track = Track(rig, at_origin(rig))
  expect hold(edit track, :forward, 15.0) fails :hitch(_)
  expect 2.9 < track.peak_hitch_angles()[stiff].to_degrees() <= 3.0
}

test "the angle at which a rig starts counts toward its peak" {
  var turning = Track(semi(), at_origin(semi()))
  for _ in 0..200 { _ = turning.advance(:forward, curvature_at(20.0), 1.0) }

  var straightening = Track(semi(), turning.end())
  hold(edit straightening, :forward, 0.0)
  expect straightening.peak_hitch_angles() == [turning.end().hitch_angle(0)]
}

test "no corner moves farther than a stride" (seed: u64, gear: Gear) {
  var rng = random.new(seed)
  rig = random_rig(edit rng)
  curvature = between(edit rng, -0.8, 0.8) / rig.tractor.wheelbase
  var track = Track(rig, at_origin(rig))
  for step in 0..300 {
    _ = track.advance(gear, curvature, 1.0) catch :hitch(_) { return }
    for body in 0..rig.body_count() {
      after = rig.outline(track.end(), body).corners()
      for index, before in rig.outline(track.pose(step), body).corners() {
        expect (after[index] - before).length() <= 0.04 + 1e-9
      }
    }
  }
}

test "a move of a whole stride is noticed, even if one corner stays still" {
  before = Shape.rectangle(point(0.0, 0.0), toward(0.0), 8.0, 6.0)
  (meters, is_allowed) = each((0.0399, true), (0.04, false))
  slid = Shape { ..before, center: before.center + toward(each(0.0, 2.0, 4.0)) * meters }
  expect is_within_a_stride(before, slid) == is_allowed

  // The corner that's opposite the pivot is 10 m from it, and moves the farthest.
  pivot = before.corners()[each(0..4)]
  axis = toward(meters / 10.0)
  swung = Shape { ..before, axis, center: pivot + (before.center - pivot).rotate(axis) }
  expect is_within_a_stride(before, swung) == is_allowed
}

fn extreme_body(edit rng: random.Rng) -> Body {
  Body {
    wheelbase: extreme(edit rng, 0.5, 50.0),
    width: extreme(edit rng, 0.5, 50.0),
    front_overhang: extreme(edit rng, 0.0, 50.0),
    rear_overhang: extreme(edit rng, 0.0, 50.0),
  }
}

// Returns any rig that a plan may give, with up to four trailers, and the loosest limits.
fn extreme_rig(edit rng: random.Rng) -> Rig {
  tractor = extreme_body(edit rng)
  var rig = Rig { name: "odd", tractor, steering_limit: F64(80).to_radians(), trailers: [] }
  for towing in 0..rng.below(5) {
    (body, reach) = (extreme_body(edit rng), rig.body(towing).wheelbase)
    hitch_offset = extreme(edit rng, -reach, min(reach, body.wheelbase - 0.01))
    rig.trailers.push(Trailer { body, hitch_offset, hitch_limit: F64(120).to_radians() })
  }

  rig
}

test "any rig keeps to its stride, however it's folded and however the wheel is swung" (seed: u64) {
  var rng = random.new(seed)
  rig = extreme_rig(edit rng)
  var axles: List<Axle> = [Axle(point(20_000.0, -20_000.0), between(edit rng, -1000.0, 1000.0))]
  for index, towed in rig.trailers {
    heading = axles[index].heading + extreme(edit rng, -2.0, 2.0)
    hitch = axles[index].at + axles[index].facing * towed.hitch_offset
    axles.push(Axle(hitch - toward(heading) * towed.body.wheelbase, heading))
  }

  var track = Track(rig, Pose { axles })
  for step in 0..40 {
    steering = extreme(edit rng, 0.0, 79.9) * if rng.chance(0.5) { 1.0 } else { -1.0 }
    curvature = steering.to_radians().tan() / rig.tractor.wheelbase
    _ = track.advance(Gear.all[rng.below(2)], curvature, 1.0) catch :hitch(_) { return }
    for body in 0..rig.body_count() {
      after = rig.outline(track.end(), body).corners()
      for index, before in rig.outline(track.pose(step), body).corners() {
        expect (after[index] - before).length() < 0.04
      }
    }
  }
}
