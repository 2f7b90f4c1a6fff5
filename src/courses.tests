import math { pi }
import random
import ./geometry { point }

fn through(pairs: [(F64, F64)]) -> Course? {
  Course.through(pairs.map(((x, y)) => point(x, y)), 10.0)
}

test "a right angle becomes a quarter circle" {
  course = through([(0.0, 0.0), (30.0, 0.0), (30.0, -30.0)]) else panic("it's a right angle")
  expect course.length.is_near(40.0 + 5.0 * pi, 1e-9)
  expect (course.station(27.0).at - point(20.0, -10.0)).length().is_near(10.0, 1e-9)
  expect (course.station(course.length + 5.0).at - point(30.0, -35.0)).length() < 1e-9
}

test "a corner between short runs gets a smaller radius" {
  course = through([(0.0, 0.0), (4.0, 0.0), (4.0, 30.0)]) else panic("it's a right angle")
  expect course.length.is_near(26.0 + 2.0 * pi, 1e-9)
}

test "repeated waypoints count once" {
  expect through([(0.0, 0.0), (0.0, 0.0)])?.length == 0.0
  expect through([(0.0, 0.0), (5.0, 0.0), (5.0, 0.0), (9.0, 0.0)])?.length == 9.0
  expect through([(-5.0, 0.0), (5.0, 0.0), (5.0, 0.005)])?.length == 10.0
}

test "a course can't double back" {
  expect through([(0.0, 0.0), (20.0, 0.0), (0.0, 1.0)]) is none
}

test "a corner doubles back from 136 degrees, to either side" {
  (degrees, is_allowed) = each((135.9, true), (136.1, false))
  end = point(20.0, 0.0) + toward(degrees.to_radians() * each(1.0, -1.0)) * 20.0
  expect (through([(0.0, 0.0), (20.0, 0.0), (end.x, end.y)]) is not none) == is_allowed
}

fn heading_past_end(pairs: [(F64, F64)]) -> F64 {
  course = through(pairs) else panic("it doesn't double back")
  facing = course.station(course.length + 1.0).facing
  facing.y.atan2(facing.x).to_degrees()
}

test "a wobble at the end doesn't turn a course, even just after a corner" {
  wobble = each((30.05, 7.98), (30.05, 8.04), (29.95, 7.5))
  expect heading_past_end([(0.0, 0.0), (30.0, 0.0), wobble, (30.0, 8.0)]).is_near(90.0, 1e-6)
  expect heading_past_end([(30.0, -30.0), wobble, (30.0, 8.0)]).is_near(90.0, 1e-6)
}

test "a last waypoint may be just short of the one before, unless that doubles back" {
  expect heading_past_end([(0.0, 0.0), (20.1, 0.1), (20.0, 0.0)]).is_near(0.0, 1e-6)
  expect through([(0.0, 0.0), (20.1, 0.05), (20.0, 0.0)]) is none
}

test "a short last run that's a real turn is kept, and so is the end of a traced curve" {
  expect heading_past_end([(0.0, 0.0), (30.0, 0.0), (30.2, 0.2)]).is_near(45.0, 1e-6)
  curve = List.filled_by(19, index => toward(F64(index * 5).to_radians()) * 12.0)
  expect with_straight_end(curve) == curve
}

test "a last run of 10 m is kept, however slight its turn" {
  points = [point(0.0, 0.0), point(22.05, 0.05), point(32.05, 0.05)]
  expect with_straight_end(points) == points
}

test "a waypoint on the last straight still limits the corner before it" {
  course = through([(0.0, 0.0), (30.0, 0.0), (30.0, 4.0), (30.0, 12.0)]) else panic("it's square")
  expect course.length.is_near(34.0 + 2.0 * pi, 1e-9)
}

test "a course runs from its first waypoint to its last without a jump" (seed: u64) {
  var rng = random.new(seed), heading = 0.0, end = point(0.0, 0.0)
  var waypoints: List<Point> = [end]
  for _ in 0..=rng.below(5) {
    heading += F64(rng.between(-3, 3)) * pi / 4.0
    end += toward(heading) * (1.0 + 30.0 * rng.float())
    waypoints.push(end)
  }

  course = Course.through(waypoints, 10.0) else panic("no corner is over 135 degrees")
  var last = waypoints[0]
  for part in 0..=500 {
    next = course.station(course.length * F64(part) / 500.0).at
    expect (next - last).length() <= course.length / 500.0 + 1e-6
    last = next
  }

  expect (last - end).length() < 1e-6
}
