import random
import ./samples { at_origin, between, double, random_rig, semi }

fn curvature_at(degrees: F64) -> F64 { degrees.to_radians().tan() / 6.0 }

test "steering is refused just past the lock, to either side and in either gear" {
  side = each(1.0, -1.0)
  gear = each(Gear.all)
  var track = Track(semi(), at_origin(semi()))
  expect track.advance(gear, curvature_at(39.99 * side), 1.0) succeeds
  expect track.advance(gear, curvature_at(40.01 * side), 1.0) fails :steering(_)
  expect track.steps.size == 1
  expect track.peak_steering().to_degrees().is_near(39.99, 1e-9)
}

fn hold(edit track: Track, gear: Gear, degrees: F64) {
  for _ in 0..10_000 { _ = track.advance(gear, curvature_at(degrees), 1.0) }
}

test "a trailer folds as far as its limit and no farther" {
  var track = Track(semi(), at_origin(semi()))
  expect hold(edit track, each(Gear.all), each(39.0, -39.0)) fails :hitch(0)
  expect 69.5 < track.peak_hitch_angles()[0].to_degrees() <= 70.0
}

test "every hitch of a double has its own limit" {
  stiff = each(0..3)
  var rig = double()
  rig.trailers[stiff].hitch_limit = F64(3).to_radians()
  var track = Track(rig, at_origin(rig))
  expect hold(edit track, :forward, 15.0) fails :hitch(_)
  expect 2.9 < track.peak_hitch_angles()[stiff].to_degrees() <= 3.0
}

test "no corner moves farther than a stride" (seed: u64, gear: Gear) {
  var rng = random.new(seed)
  rig = random_rig(edit rng)
  curvature = between(edit rng, -0.8, 0.8) / rig.tractor.wheelbase
  var track = Track(rig, at_origin(rig))
  for step in 0..300 {
    _ = track.advance(gear, curvature, 1.0) catch :hitch(_) { return }
    for body in 0..rig.body_count() {
      after = rig.outline(track.end(), body).corners()
      for index, before in rig.outline(track.pose(step), body).corners() {
        expect (after[index] - before).length() <= 0.04 + 1e-9
      }
    }
  }
}
