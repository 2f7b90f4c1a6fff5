import math { tau }
import random
import ./geometry { point, toward }
import ./model
import ./readouts { failures_in, report_on, summary_in }
import ./tracks { Gear }
import ./samples {
  at_origin, between, double, driven_track, extreme, gate_near, gated_yard, semi, sleeper, truck,
  van,
}

// This shares no geometry with the program. It follows an exit backward, so that either way the
// first gate that's passed has to be passed inward.
fn model_says_used(track: Track, gates: [Gate], direction: Direction) -> Bool {
  var path = List.filled_by(track.steps.size + 1, steps => track.pose(steps).axles[0].at)
  var outer_end = 0
  if direction is :outward {
    path.reverse()
    outer_end = track.steps.size
  }

  bodies = model.bodies(track, outer_end)
  for step in 1..path.size {
    (from, to) = (path[step - 1], path[step])
    passed = gates.filter(gate => model.distance([from, from, to, to], opening_of(gate)) == 0.0)
    if passed.is_empty() { continue }
    return passed.any(gate => {
      is_outside(from, gate) and bodies.all(body => body.all(corner => is_outside(corner, gate)))
    })
  }

  false
}

fn opening_of(gate: Gate) -> model.Polygon {
  model.rectangle(gate.middle.at, gate.middle.heading, 0.0, 0.0, gate.width)
}

fn is_outside(spot: Point, gate: Gate) -> Bool {
  model.is_inside(spot, model.rectangle(gate.middle.at, gate.middle.heading, 900.0, 0.0, 1800.0))
}

test "gates count just when a plain model says that they do" (seed: u64) {
  var rng = random.new(seed)
  track = driven_track(edit rng)
  for _ in 0..40 {
    var gates: List<Gate> = [gate_near(edit rng, track)]
    if rng.chance(0.25) { gates.push(gate_near(edit rng, track)) }
    for (direction, steps) in [(Direction.inward, 0), (Direction.outward, track.steps.size)] {
      // The next tests are of rigs that stand in a second gate.
      if gates.size > 1 and gates.any(gate => gate.is_straddled(track.rig, track.pose(steps))) {
        continue
      }

      expect are_used(gates, track, direction) == model_says_used(track, gates, direction)
    }
  }
}

test "a rig straddles a gate if it's partly in from outside, and not if it's partly out" {
  (x, y, degrees, is_straddled) = each(
    (5.0, 0.0, 0.0, true),     // Its nose is in.
    (-9.0, 0.0, 180.0, true),  // Its trailer is in.
    (5.0, 0.0, 180.0, false),  // Its nose is out.
    (-9.0, 0.0, 0.0, false),   // Its trailer is out.
    (7.0, 0.0, 0.0, false),    // Its bumper is just on the line.
    (5.0, 9.0, 0.0, false),    // It's beside the gate.
  )
  gate = Gate { name: "g", middle: Axle(point(x, y), degrees.to_radians()), width: 9.0 }
  expect gate.is_straddled(semi(), at_origin(semi())) == is_straddled
}

// Returns the track of a rig that roams for about 100 m, mostly forward.
fn roaming_track(edit rng: random.Rng) -> Track {
  rig = [truck(), semi(), double()][rng.below(3)]
  var track = Track(rig, at_origin(rig))
  for _ in 0..6 {
    gear: Gear = if rng.chance(0.7) { :forward } else { :reverse }
    curvature = between(edit rng, -0.1, 0.1)
    for _ in 0..rng.below(1500) {
      _ = track.advance(gear, curvature, 1.0) catch :hitch(_) { break }
    }
  }

  track
}

// Returns the corners of a yard with wings of any shape, counterclockwise.
fn winged_yard(edit rng: random.Rng, middle: Point) -> List<Point> {
  first = between(edit rng, 0.0, tau)
  List.filled_by(7, corner => {
    middle + toward(first + tau * F64(corner) / 7.0) * extreme(edit rng, 8.0, 50.0)
  })
}

// A ray from a spot that's inside crosses the sides an odd number of times.
fn is_in_yard(spot: Point, corners: [Point]) -> Bool {
  var is_inside = false
  for index, from in corners {
    to = corners[(index + 1) % corners.size]
    if (from.y > spot.y) != (to.y > spot.y)
        and spot.x < from.x + (to.x - from.x) * (spot.y - from.y) / (to.y - from.y) {
      is_inside = not is_inside
    }
  }

  is_inside
}

// Each side of the yard is one wide gate, so that the rig may cross it anywhere.
test "in a yard of any shape, a way in starts outside and a way out ends outside" (seed: u64) {
  set_time_limit(120s)
  var rng = random.new(seed)
  track = roaming_track(edit rng)
  for _ in 0..60 {
    near = track.pose(rng.below(track.steps.size + 1)).axles[0].at
    corners = winged_yard(edit rng, near + point(rng.normal(), rng.normal()) * 15.0)
    gates = List.filled_by(corners.size, index => {
      side = corners[(index + 1) % corners.size] - corners[index]
      middle = Axle(corners[index] + side / 2.0, side.x.atan2(-side.y))
      Gate { name: "g{index}", middle, width: side.length() }
    })

    for (direction, steps) in [(Direction.inward, 0), (Direction.outward, track.steps.size)] {
      if not are_used(gates, track, direction) or hits_a_post(track, corners) { continue }
      expect model.bodies(track, steps).all(body => body.all(spot => not is_in_yard(spot, corners)))
    }
  }
}

fn hits_a_post(track: Track, posts: [Point]) -> Bool {
  for steps in 0..=track.steps.size {
    for body in track.rig.outlines(track.pose(steps)) {
      if posts.any(post => body.distance_to(post) <= 0.02) { return true }
    }
  }

  false
}

test "a gate's ends are posts, and it cuts no gap in a fence" {
  (lines, row) = each(
    ("gate g at 10,0 heading east width 3.001", "0.48 gate g"),
    ("gate g at 10,0 heading west width 3.001 only in", "0.48 gate g"),
    ("gate g at 10,2 heading east width 3", "FAILED at 10.0,0.5: tractor hits gate g"),
    ("gate g at 10,0 heading east width 9\nfence f 10,-9 10,9", "tractor hits fence f"),
  )
  expect report_on("{van}route r from 0,0 heading east\nforward 20,0\n{lines}").contains("{row}\n")
}

test "with gates, a slot is usable only by a way in through one and a way out through one" {
  expect failures_in(report_on(gated_yard)) == [
    "A2 exit to-aisle FAILED at 105.0,20.0: the rig doesn't leave by a gate",
    "A3 exit half-out FAILED at 128.0,20.0: the rig doesn't leave by a gate",
    "A4 exit wrong-way FAILED at 0.0,20.9: tractor is too close to gate west",
    "A5 entry from-aisle FAILED at 51.8,-1.6: the rig doesn't come in by a gate",
    "A6 entry nose-over FAILED at 55.8,-1.6: the rig doesn't come in by a gate",
    "A7 entry wrong-way FAILED at 120.0,21.3: tractor is too close to gate east",
  ]
}

test "a gate only counts if the rig goes the whole way through it" {
  yard_by = """
    slot A at 30,0 heading east length 8 width 4
    entry e for A from 0,0 heading east
      forward park
    exit x for A
      reverse 0,0

    """
  (gates, verdict) = each(
    ("gate g at 5,0 heading east width 9", "usable"),  // The bumper is just on the line.
    ("gate g at 4.99,0 heading east width 9", "unreachable"),
    ("gate g at 9,0 heading west width 9", "unreachable"),
    ("gate g at 9,9 heading east width 9", "unreachable"),
    ("gate g at 9,-9 heading east width 9", "unreachable"),
    ("gate g at 50,0 heading east width 9", "unreachable"),
    ("gate g at 9,0 heading east width 9 only in", "trapped"),
    ("gate g at 9,0 heading east width 9 only out", "unreachable"),
    ("gate g at 9,9 heading east width 9\ngate h at 3,0 heading east width 9", "unreachable"),
    ("gate g at 9,9 heading east width 9\ngate h at 9,0 heading east width 9", "usable"),
  )
  expect summary_in(report_on(van + yard_by + gates)).last() == "van {verdict} 1 of 1 A"
}

test "an exit has to end wholly outside the gate that it went out by" {
  (end, verdict) = each(("-6.02", "usable"), ("-5.98", "trapped"))
  printed = report_on(
    van + """
      gate g at -1,0 heading east width 9
      slot A at 30,0 heading east length 8 width 4
      entry e for A from -9,0 heading east
        forward park
      exit x for A
        reverse {end},0
      """
  )
  expect summary_in(printed).last() == "van {verdict} 1 of 1 A"
}

// The yard is L-shaped, and its southeast wing is behind the line of the main gate.
const wing_yard = sleeper + """
  margin 0.15
  fence north 120,25 120,70 0,70 0,-40 200,-40 200,10 177,10
  fence south 153,10 120,10 120,13
  gate main at 120,19 heading west width 12
  gate side at 165,10 heading south width 24
  row A count 4 step 0,5 at 25,14 heading west length 17 width 4
  entry street for A1,A2,A4 from 150,19 heading east
    reverse 90,19 @25,0 park

  """

test "a rig that noses out of a gate, and starts or ends in the yard, hasn't used it" {
  plan = wing_yard + """
    entry wing for A3 from 160,-15 heading west
      forward 60,-15 60,19 122,19
      reverse 90,19 @25,0 park
    exit shuffle for A1,A3
      forward @25,0 90,19 125,19
      reverse 80,19
      forward 150,19
    exit wing for A2
      forward @25,0 90,19 122,19
      reverse 50,19
      forward 85,19 100,-15 160,-15
    exit side for A4
      forward @25,0 90,19 170,19 170,-25
    """
  printed = report_on(plan)
  expect failures_in(printed) == [
    "A2 exit wing FAILED at 160.0,-15.0: the rig doesn't leave by a gate",
    "A3 entry wing FAILED at 23.4,24.0: the rig doesn't come in by a gate",
    "A4 exit side FAILED at 170.0,-25.0: the rig doesn't leave by a gate",
  ]

  expect summary_in(printed) == [
    "sleeper-53 usable 1 of 4 A1",
    "sleeper-53 trapped 2 of 4 A2 A4",
    "sleeper-53 unreachable 1 of 4 A3",
  ]
}

test "an exit hasn't left if it ends with its nose back in by another gate" {
  (y, usable) = each(("17.5", "usable 1 of 4 A1"), ("13", "usable 0 of 4"))
  plan = "{wing_yard}exit side for A1\nforward @25,0 90,19 135,19 135,50 165,50 165,{y}"
  expect summary_in(report_on(plan))[0] == "sleeper-53 {usable}"
}
