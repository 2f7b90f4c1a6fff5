// Turns a sketch into a route that passes. The driver cuts corners and lags, so the waypoints are
// nudged at random near each fault, and a nudge is kept if the rehearsal goes better.
import random
import ./driver { leading_body }
import ./geometry { Point, point }
import ./plans { Leg }
import ./rehearsals { Limits, Rehearsal, Stage }
import ./rigs { Rig }
import ./sketches { Sketch }
import ./spelling { to_centimeters }

// Mending stops once there are this many meters to spare.
const enough_room = 0.05

// A rehearsal isn't exact, so one that's short of room by less than this gets a real trial.
const doubt = 0.02

// Faults are mended a stretch at a time, and each stretch is this many meters long.
const stretch = 60.0

// A stretch is given up if this many nudges take less than a tenth off its penalty.
const patience = 150

// A sketch whose penalty is 1 is as promising as a faultless one that's this many meters longer.
const fault_cost = 10.0

// Moves a run of a leg's waypoints, and scales its corner radius.
data Nudge {
  leg: Int,
  first: Int = 0,
  end: Int = 0,
  shift: Point = point(0.0, 0.0),
  radius_growth: F64 = 0.0,
}

// Rehearses the sketches, charges each for its faults, and returns the cheapest few. Only two may
// have the same number of legs, so that a pull-up is tried even if one reverse very nearly does.
pub fn most_promising(stage: Stage, sketches: [Sketch], count: Int) -> List<Sketch> {
  var kept = List<Sketch>(), steps = 0
  for sketch in sketches {
    rehearsal = stage.rehearse(sketch, Limits {}, edit steps) else continue
    kept.push(Sketch { ..sketch, cost: sketch.cost + fault_cost * rehearsal.end().penalty.sqrt() })
  }

  var best = List<Sketch>()
  for sketch in kept.sorted_by(sketch => sketch.cost) {
    if best.size < count and best.count(other => other.legs.size == sketch.legs.size) < 2 {
      best.push(sketch)
    }
  }

  best
}

// Returns the first answer that `judge` gives for a mended sketch. If it gives none, the rehearsal
// missed something, so mending goes on in shorter steps.
pub fn fit<T: Owned>(
  take stage: Stage,
  take sketch: Sketch,
  max_steps: Int,
  judge: fn(Sketch) -> T?,
) -> T? {
  var rng = random.new(1), budget = max_steps
  for edit leg in sketch.legs { leg.waypoints = leg.waypoints.map(to_centimeters) }
  for pace in [1.0, 0.4, 0.15] {
    stage.pace = pace
    var rehearsal = try mend(stage, sketch, edit rng, edit budget)
    sketch = rehearsal.sketch
    thin(stage, edit rehearsal, edit budget)
    if (judge(rehearsal.sketch) else judge(sketch)) is some(answer) { return answer }
  }

  none
}

fn mend(stage: Stage, sketch: Sketch, edit rng: random.Rng, edit budget: Int) -> Rehearsal? {
  var whole = try stage.rehearse(sketch, Limits {}, edit budget), mended = 0.0
  while faults_in(whole, mended).first() is some(fault) {
    horizon = whole.moments[fault].rolled + stretch
    var part = try stage.rehearse(whole.sketch, Limits { horizon }, edit budget)
    improve(stage, edit part, mended, horizon, edit rng, edit budget)
    mended = horizon - stretch / 4.0
    if part.moments.any(moment => moment.rolled < mended and moment.room < -doubt) { return none }
    whole = try stage.rehearse(part.sketch, Limits {}, edit budget)
  }

  whole
}

// Returns the moments that are short of room, once the rig has rolled this far.
fn faults_in(rehearsal: Rehearsal, from: F64) -> List<Int> {
  var faults = List<Int>()
  for index, moment in rehearsal.moments {
    if moment.room < enough_room and moment.rolled >= from { faults.push(index) }
  }

  faults
}

fn improve(
  stage: Stage,
  edit rehearsal: Rehearsal,
  from: F64,
  horizon: F64,
  edit rng: random.Rng,
  edit budget: Int,
) {
  base = rehearsal.moments.last_where(moment => moment.rolled < from)?.penalty else 0.0
  loop {
    before = rehearsal.end().penalty - base
    for _ in 0..patience {
      if budget <= 0 { return }
      fault = rng.choice(faults_in(rehearsal, from)) else return
      nudge = random_nudge(stage.ground.rig, rehearsal, fault, edit rng)
      if not pursue(stage, edit rehearsal, nudge, horizon, edit budget) {
        _ = pursue(stage, edit rehearsal, nudge.times(-1.0), horizon, edit budget)
      }
    }

    if rehearsal.end().penalty - base > 0.9 * before { return }
  }
}

// Repeats a nudge, harder each time, for as long as it helps. Says whether it did.
fn pursue(
  stage: Stage,
  edit rehearsal: Rehearsal,
  first: Nudge,
  horizon: F64,
  edit budget: Int,
) -> Bool {
  var nudge = first, has_helped = false
  while nudge.leg <= rehearsal.end().leg {
    limits = Limits { horizon, penalty: rehearsal.end().penalty * 0.9999 - 1e-9 }
    leg = nudge.applied_to(rehearsal.sketch.legs[nudge.leg])
    if not rehearsal.change(stage, nudge.leg, leg, limits, edit budget) { break }
    has_helped = true
    nudge = nudge.times(1.5)
  }

  has_helped
}

// Picks waypoints that the rig was steering by at a fault, or shortly before it. Now and then
// it picks the radius instead.
fn random_nudge(rig: Rig, rehearsal: Rehearsal, fault: Int, edit rng: random.Rng) -> Nudge {
  moments = rehearsal.moments
  rolled = moments[fault].rolled - 5.0 + 15.0 * rng.normal()
  moment = moments[min(moments.partition_point(it => it.rolled < rolled), moments.size - 1)]
  leg = rehearsal.sketch.legs[moment.leg]
  at = moment.pose.axles[leading_body(rig, leg.gear)].at
  size = min(0.1 - moments[fault].room, 1.0) * (1.2 * rng.normal()).exp()
  nearest = leg.waypoints.find_min_by(waypoint => (waypoint - at).length_squared())
  center = (if rng.chance(0.1) { none } else { nearest })
    else return Nudge { leg: moment.leg, radius_growth: 0.3 * rng.normal() }
  spread = if rng.chance(0.5) { 1 } else { 4 }
  Nudge {
    leg: moment.leg,
    first: max(center - rng.below(spread), 0),
    end: min(center + rng.below(spread), leg.waypoints.size - 1) + 1,
    shift: point(rng.normal(), rng.normal()) * size,
  }
}

fn Nudge.times(self, factor: F64) -> Nudge {
  Nudge { ..self, shift: @shift * factor, radius_growth: @radius_growth * factor }
}

fn Nudge.applied_to(self, take leg: Leg) -> Leg {
  for edit waypoint in leg.waypoints[@first..@end] { waypoint = to_centimeters(waypoint + @shift) }
  leg.corner_radius = (leg.corner_radius * @radius_growth.exp()).clamp(2.0, 60.0).round_to(1)
  leg
}

// Takes out each waypoint that the rig does as well without, so that a driver has fewer to follow.
fn thin(stage: Stage, edit rehearsal: Rehearsal, edit budget: Int) {
  room = min(rehearsal.least_room(), enough_room)
  for index in 0..rehearsal.sketch.legs.size {
    var at = 0
    while at < rehearsal.sketch.legs[index].waypoints.size {
      limits = Limits { penalty: rehearsal.end().penalty + 0.005, room }
      simpler = without_waypoint(rehearsal.sketch.legs[index], at)
      if simpler.any(leg => rehearsal.change(stage, index, leg, limits, edit budget)) {
        at = max(at - 1, 0)
      } else {
        at += 1
      }
    }
  }
}

// Returns some ways to do without a waypoint: to drop it, or to make one corner of it and the next.
fn without_waypoint(leg: Leg, at: Int) -> List<Leg> {
  points = leg.waypoints
  if at + 1 == points.size and leg.parks_in is none { return [] }

  var corners = List<Point>()
  if at + 1 < points.size { corners.push(points[at].mix(points[at + 1], 0.5)) }
  if 0 < at and at + 2 < points.size {
    (before, after) = (points[at] - points[at - 1], points[at + 2] - points[at + 1])
    ahead = (points[at + 1] - points[at]).cross(after) / before.cross(after)
    if 0.0 < ahead * before.length() < stretch { corners.push(points[at] + before * ahead) }
  }

  var legs: List<Leg> = [Leg { ..leg, waypoints: points[..at] + points[at + 1..] }]
  for corner in corners {
    legs.push(Leg { ..leg, waypoints: points[..at] + [to_centimeters(corner)] + points[at + 2..] })
  }

  legs
}
