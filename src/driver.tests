import random
import ./geometry { Shape, point, toward }
import ./parser
import ./readouts { report_on, summary_in }
import ./rigs { Axle }
import ./samples { at_origin, between, double, extreme, random_rig, semi, sleeper, trailer, truck }
import ./tracks { Overrun }

fn driven(rig: Rig, gear: Gear, radius: F64, pairs: [(F64, F64)]) -> Track {
  var track = Track(rig, at_origin(rig))
  follow(edit track, gear, pairs.map(((x, y)) => point(x, y)), radius)
  track
}

test "the leading axle stops at the end of a straight run" {
  rig = each(truck(), semi(), double())
  gear = each(Gear.all)
  track = driven(rig, gear, 12.0, [(40.0 * gear.sign, 0.0)])
  leader = if gear is :forward { 0 } else { rig.trailers.size }
  expect (track.end().axles[leader].at - point(40.0 * gear.sign, 0.0)).length() < 0.002
  expect track.peak_steering() == 0.0
}

test "a trailer cuts inside its tractor's turn" {
  track = driven(semi(), :forward, 15.0, [(30.0, 0.0), (30.0, 60.0)])
  expect (track.end().axles[0].at - point(30.0, 60.0)).length() < 0.01

  center = point(15.0, 15.0)
  expect track.steps.all(step => (step.pose.axles[0].at - center).length() > 14.6)
  expect track.steps.any(step => (step.pose.axles[1].at - center).length() < 12.0)
}

test "each rig backs around a corner, to either side, and straightens out" {
  (rig, radius) = each((truck(), 12.0), (semi(), 12.0), (double(), 30.0))
  y = each(120.0, -120.0)
  track = driven(rig, :reverse, radius, [(-70.0, 0.0), (-70.0, y)])
  expect (track.end().axles[rig.trailers.size].at - point(-70.0, y)).length() < 0.01
  expect track.end().axles.all(axle => axle.facing.x.abs() < 0.01)
}

test "a corner that's too tight needs too much steering" {
  gear = each(Gear.all)
  x = 40.0 * gear.sign
  expect driven(semi(), gear, 3.0, [(x, 0.0), (x, 40.0)]) fails Overrun.steering(_)
}

test "a long turn that's tighter than the trailer's wheelbase folds the hitch" {
  corners = [(20.0, 0.0), (20.0, 18.0), (2.0, 18.0), (2.0, -20.0)]
  expect driven(truck(), :forward, 9.0, corners) succeeds
  expect driven(semi(), :forward, 9.0, corners) fails Overrun.hitch(0)
}

test "a waypoint can't be reached in the wrong gear" {
  expect driven(semi(), :forward, 12.0, [(-30.0, 0.0)]) fails Lost.doubles_back
  expect driven(semi(), :reverse, 12.0, [(30.0, 0.0)]) fails Lost.doubles_back
}

test "a rig that can't get onto its route has lost it" {
  rig = Rig { ..truck(), steering_limit: 1.5 }
  expect driven(rig, :forward, 12.0, [(0.1, 40.0)]) fails Lost.strays
}

test "a leg may begin by repeating the waypoint at which the last one ended" {
  var track = driven(semi(), :forward, 12.0, [(30.0, 0.0), (30.0, 12.0)])
  follow(edit track, :forward, [point(30.0, 12.0), point(30.0, 80.0)], 12.0)
  expect (track.end().axles[0].at - point(30.0, 80.0)).length() < 0.01
}

test "a route is driven to its end, whichever way its small jogs point" (seed: u64, gear: Gear) {
  var rng = random.new(seed), waypoints = List<Point>()
  rig = [truck(), semi()][rng.below(2)]
  var track = Track(rig, at_origin(rig)), end = track.end().axles[leading_body(rig, gear)].at
  for _ in 0..3 {
    var heading = 0.0
    for _ in 0..=rng.below(3) {
      heading = (heading + between(edit rng, -2.3, 2.3)).clamp(-2.3, 2.3)  // More doubles back.
      end += toward(heading) * (gear.sign * between(edit rng, 0.02, 0.1))
      waypoints.push(end)
    }

    end.x += gear.sign * 30.0
    waypoints.push(end)
  }

  follow(edit track, gear, waypoints, extreme(edit rng, 0.5, 40.0))
  expect (track.end().axles[leading_body(rig, gear)].at - end).length() < 0.1
}

// Returns waypoints that are each up to 5 cm off a line. The last is `length` along it, and the
// others are a centimeter or more before that. All but one are in the last 10 m.
fn wobbly_line(edit rng: random.Rng, from: Point, along: Point, length: F64) -> List<Point> {
  var distances: List<F64> = [length]
  for index in 0..[1, 1, 2, 5][rng.below(4)] {
    reach = if index == 0 { length } else { 9.9 }
    distances.push(length - 0.01 * (reach * 100.0).pow(rng.float()))
  }

  distances
    .sorted_by(it => it)
    .map(
      distance => from + along * distance + along.perpendicular() * extreme(edit rng, -0.05, 0.05)
    )
}

test "a rig keeps within 30 cm of a straight leg, however close its waypoints are" (seed: u64) {
  var rng = random.new(seed)
  rig = parser.parse(sleeper).rigs[0]
  for gear in Gear.all {
    start = rig.straight_pose(Axle(point(0.0, 0.0), between(edit rng, -3.2, 3.2)))
    (from, along) = (start.axles[leading_body(rig, gear)].at, start.axles[0].facing * gear.sign)
    length = extreme(edit rng, 20.0, 40.0)
    points = wobbly_line(edit rng, from, along, length)
    var track = Track(rig, start)
    follow(edit track, gear, points, extreme(edit rng, 0.5, 40.0)) catch :doubles_back {
      expect track.steps.is_empty() and points.size > 2
      continue
    }

    // On the exact line, each body sweeps its own outline, made longer by the leg.
    exact = rig.outlines(start).map(body => Shape {
      ..body,
      center: body.center + along * (length / 2.0),
      half_length: body.half_length + length / 2.0,
    })

    expect (track.end().axles[leading_body(rig, gear)].at - (from + along * length)).length() < 0.3
    for step in track.steps {
      for body, outline in rig.outlines(step.pose) {
        expect outline.corners().all(corner => exact[body].distance_to(corner) <= 0.3)
      }
    }
  }
}

test "a rig that cuts off a hook at the end of its route hasn't arrived" {
  var rig = Rig { ..truck(), steering_limit: 1.33 }
  rig.tractor.wheelbase = 8.84
  hook = [(4.45, 0.0), (12.14, 6.0), (12.32, 5.79), (10.84, 4.75)]
  expect driven(rig, :forward, 38.5, hook) fails Overrun.steering(_)
}

// To get this far to the side, the tractor rolls about the square root of six times as far.
test "a rig may roll up to ten times the length of a leg" {
  rig = Rig { ..truck(), steering_limit: 1.5 }
  expect driven(rig, :forward, 12.0, [(0.0001, 0.09)]) succeeds
  expect driven(rig, :forward, 12.0, [(0.0001, 0.04)]) fails Lost.strays
}

test "any rig on any route either fails or ends near the last waypoint" (seed: u64, gear: Gear) {
  var rng = random.new(seed)
  rig = Rig { ..random_rig(edit rng), steering_limit: between(edit rng, 0.5, 1.4) }
  var track = Track(rig, at_origin(rig)), waypoints = List<Point>(), heading = 0.0
  var end = track.end().axles[leading_body(rig, gear)].at
  for _ in 0..=rng.below(4) {
    end += toward(heading) * (gear.sign * between(edit rng, 0.0, 25.0))
    waypoints.push(end)
    heading += rng.normal()
  }

  follow(edit track, gear, waypoints, between(edit rng, 0.5, 40.0)) catch _ { return }
  expect (track.end().axles[leading_body(rig, gear)].at - end).length() <= 3.0
}

test "a double with its fifth wheel set forward backs straight, whichever way the aisle runs" {
  rig = Rig { ..truck(), trailers: [trailer(8.0, 0.8), trailer(2.0, -0.8), trailer(6.2, 0.0)] }
  start = Axle(point(0.0, 0.0), each(0.0, 90.0, 37.0).to_radians())
  var track = Track(rig, rig.straight_pose(start))
  follow(edit track, :reverse, [start.facing * -150.0], 12.0)
  expect track.peak_steering() < 1e-6
}

// Returns a rig of sizes that are seen on the road. It tows up to three trailers, each of which is
// on a fifth wheel, a drawbar or a dolly.
fn road_rig(edit rng: random.Rng) -> Rig {
  var rig = truck()
  rig.tractor.wheelbase = extreme(edit rng, 3.0, 7.0)
  for _ in 0..rng.below(4) {
    wheelbase = extreme(edit rng, 6.0, 13.0)
    rig.trailers.append(match rng.below(3) {
      0 => [trailer(wheelbase, extreme(edit rng, 0.0, 1.0))]
      1 => [trailer(wheelbase, extreme(edit rng, -3.0, -0.5))]
      else => [
        trailer(extreme(edit rng, 1.8, 4.0), extreme(edit rng, -3.0, -0.5)),
        trailer(wheelbase, extreme(edit rng, 0.0, 0.1)),
      ]
    })
  }

  rig
}

test "any road rig that starts just off a straight route settles onto it" (seed: u64, gear: Gear) {
  var rng = random.new(seed)
  rig = road_rig(edit rng)
  heading = between(edit rng, -3.2, 3.2)
  var track = Track(rig, rig.straight_pose(Axle(point(0.0, 0.0), heading + 1e-5)))
  end = track.end().axles[leading_body(rig, gear)].at + toward(heading) * (gear.sign * 300.0)
  follow(edit track, gear, [end], 12.0)
  expect track.end().axles.all(axle => (axle.heading - heading).abs() < 0.5e-5)
}

test "a rig whose hitches can't be steered apart can only go forward" {
  rig = Rig { ..truck(), trailers: [trailer(9.0, 2.0), trailer(2.0, -1.0)] }
  expect driven(rig, :forward, 12.0, [(40.0, 0.0)]) succeeds
  expect driven(rig, :reverse, 12.0, [(-40.0, 0.0)]) fails Lost.strays
}

test "close waypoints at a leg's end don't take a rig round a post, or into a fence" {
  plan = sleeper + """
    margin 0.15
    slot A at 0,0 heading west length 17 width 4
    slot B at 0,20 heading west length 17 width 4
    post lamp at 46,-0.8 radius 0.1
    fence left 5,22 60,22
    fence right 5,18 60,18
    entry in for A,B from @25,0 heading east
      reverse park
    exit out for A
      forward 40,0 40.02,0.01
    exit trace for B
      forward 10,20.02 20,19.97 30,20.01 38,20 39.5,20.02 39.9,19.98 40,20.02
    """
  expect summary_in(report_on(plan))
    == ["sleeper-53 usable 1 of 2 B", "sleeper-53 trapped 1 of 2 A"]
}

test "a waypoint that's 4 cm off center, just before park, doesn't cost a slot" {
  plan = sleeper + """
    margin 0.15
    row A count 3 step 4.62,0 at 0,0 heading 60 length 17 width 4
    entry in for A2 from @-15,-25.98 heading 240
      reverse @6.8,11.7 park
    exit out for A2
      forward @-15,-25.98
    """
  expect summary_in(report_on(plan))
    == ["sleeper-53 usable 1 of 3 A2", "sleeper-53 untried 2 of 3 A1 A3"]
}
