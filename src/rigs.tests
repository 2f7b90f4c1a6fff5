import random
import ./geometry { point }
import ./samples { at_origin, between, double, random_rig, semi, trailer, truck }

fn rolled(rig: Rig, start: Pose, curvature: F64, meters: Int) -> Pose {
  var pose = start
  for _ in 0..meters.abs() * 25 { pose = rig.roll(pose, curvature, 0.04 * F64(meters.sign())) }
  pose
}

test "outlines follow from the dimensions" {
  [tractor, towed] = semi().outlines(at_origin(semi())) else panic("a semi has two bodies")
  expect tractor == Shape.rectangle(point(-1.0, 0.0), toward(0.0), 8.0, 2.5)
  expect towed == Shape.rectangle(point(-14.5, 0.0), toward(0.0), 16.0, 2.6)
}

test "on a circle, each axle settles at the radius that Pythagoras gives" {
  rig = each(semi(), double())
  pose = rolled(rig, at_origin(rig), 1.0 / 20.0, 300)
  center = point(0.0, 20.0)
  expect (pose.axles[0].at - center).length().is_near(20.0, 1e-4)

  var squared = 400.0
  for index, towed in rig.trailers {
    squared += towed.hitch_offset.powi(2) - towed.body.wheelbase.powi(2)
    expect (pose.axles[index + 1].at - center).length().is_near(squared.sqrt(), 1e-4)
  }
}

test "a bent trailer follows a tractrix, straightening forward and folding in reverse" {
  rig = Rig { ..truck(), trailers: [trailer(10.0, 0.0)] }
  start = rolled(rig, at_origin(rig), 0.05, 5)
  meters = each(15, -15)
  expected = 2.0 * ((start.hitch_angle(0) / 2.0).tan() * (F64(-meters) / 10.0).exp()).atan()
  expect rolled(rig, start, 0.0, meters).hitch_angle(0).is_near(expected, 1e-5)
}

test "no wheel slides, no hitch parts, and no corner outruns the speed bound" (seed: u64) {
  var rng = random.new(seed)
  rig = random_rig(edit rng)
  var pose = at_origin(rig)
  for _ in 0..8 {
    curvature = between(edit rng, -0.5, 0.5)
    distance = if rng.chance(0.5) { 0.04 } else { -0.04 }
    for _ in 0..60 {
      next = rig.roll(pose, curvature, distance)
      for body, before in pose.axles {
        after = next.axles[body]
        expect (before.facing + after.facing).cross(after.at - before.at).abs() < 1e-9
        for index, corner in rig.outline(pose, body).corners() {
          moved = (rig.outline(next, body).corners()[index] - corner).length()
          expect moved <= 0.04 * rig.max_speed_ratio(curvature) + 1e-9
        }
      }

      for index, towed in rig.trailers {
        (front, back) = (next.axles[index], next.axles[index + 1])
        kingpin = back.at + back.facing * towed.body.wheelbase
        expect (front.at + front.facing * towed.hitch_offset - kingpin).length() < 1e-9
      }

      pose = next
    }
  }
}
