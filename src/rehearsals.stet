// A quick trial of a sketch, by the real driver but in long steps. It doesn't stop at a fault, but
// scores how bad that is, so that a sketch can be mended a little at a time.
import ./driver { Lost, Pursuit }
import ./gates { Direction }
import ./geometry { Shape }
import ./ground { Ground }
import ./maneuvers
import ./plans { Leg }
import ./rigs { Pose }
import ./sketches { Sketch }
import ./stands { room_in }

// Having less than this many meters to spare is penalized, though it passes.
const cushion = 0.15

// Having next to none is penalized this much more, so that a fault is never traded for comfort.
const fault_weight = 15.0

// An angle that's a radian short of its limit counts as this many meters to spare.
const meters_per_radian = 2.0

// Steps needn't be shorter than the real ones, except at either end of a leg.
const min_step = 0.03

// A leg is over when this many meters are left.
const end_tolerance = 0.005

// Where the rig was after a step. The penalty is for the whole way so far.
pub data Moment {
  leg: Int = 0,
  pose: Pose,
  progress: F64 = 0.0,
  rolled: F64 = 0.0,
  curvature: F64 = 0.0,  // what the driver asked for before the step
  step: F64 = 0.0,       // the length of the step, or 0 at the start of a leg
  penalty: F64 = 0.0,
  room: F64 = cushion,  // the least that there was to spare at this step, by any rule

  // Any crossing the right way counts, which is less than the rule for gates asks. That's enough to
  // drop a nudge that takes the rig round its gate. The sketch's path kept the whole rule, and if
  // the mended route breaks it in some other way, that fails its real trial.
  has_crossed_own_gate: Bool = false,
}

// What a sketch is rehearsed for. A slower pace takes shorter steps.
pub data Stage { ground: read Ground, slot: Shape, direction: Direction, pace: F64 }

// A rehearsal stops after rolling as far as the horizon, and is dropped if it's past a limit.
pub data Limits {
  horizon: F64 = F64.infinity(),
  penalty: F64 = F64.infinity(),
  room: F64 = -F64.infinity(),
}

pub type Rehearsal { pub readonly sketch: Sketch, pub readonly moments: List<Moment> }

// Returns none if the driver gives up or the rig misses its gate. Each step uses up one of
// `budget`.
pub fn Stage.rehearse(self, take sketch: Sketch, limits: Limits, edit budget: Int) -> Rehearsal? {
  var moments: List<Moment> = [Moment { pose: sketch.start }]
  rest = @drive(sketch, moments, limits, edit budget) catch _ { return none }
  moments.append(try rest)
  Rehearsal { sketch, moments }
}

pub fn Rehearsal.end(self) -> read Moment { @moments[@moments.size - 1] }

pub fn Rehearsal.least_room(self) -> F64 {
  @moments.min_by(moment => moment.room)?.room else panic("there's always the start")
}

// Replaces one leg, if the rehearsal then keeps within the limits. Only what that affects is
// driven again.
pub fn Rehearsal.change(
  edit self,
  stage: Stage,
  index: Int,
  take leg: Leg,
  limits: Limits,
  edit budget: Int,
) -> Bool {
  kept = @moments_unchanged_by(stage, index, leg) catch _ { return false }
  before = replace(edit @sketch.legs[index], leg)
  rest = stage.drive(@sketch, @moments[..kept], limits, edit budget) catch _ { none }
  if take rest is some(moments) {
    @moments.truncate(kept)
    @moments.append(moments)
    return true
  }

  @sketch.legs[index] = before
  false
}

// The driver does just the same until it looks ahead to where the two courses part.
fn Rehearsal.moments_unchanged_by(self, stage: Stage, index: Int, leg: Leg) -> Int {
  require index <= @end().leg

  first = @moments.partition_point(moment => moment.leg < index)
  before = stage.pursuit_of(@sketch.legs[index], @moments[first].pose)
  after = stage.pursuit_of(leg, @moments[first].pose)
  same = before.course.shared_length(after.course) - after.lookahead
  max(@moments.partition_point(moment => (moment.leg, moment.progress) < (index, same)), first + 1)
}

// Returns the moments that follow those in the past.
fn Stage.drive(
  self,
  sketch: Sketch,
  past: [Moment],
  limits: Limits,
  edit budget: Int,
) -> List<Moment>? {
  var now = copy past[past.size - 1], moments = List<Moment>()
  var start = copy past[past.partition_point(moment => moment.leg < now.leg)]
  loop {
    leg = sketch.legs[now.leg]
    pursuit = @pursuit_of(leg, start.pose)
    while now.progress < pursuit.course.length - end_tolerance {
      budget -= 1
      now = @step(sketch, leg, pursuit, now, start.rolled)
      if not now.is_within(limits) { return none }
      moments.push(now)
      if now.rolled >= limits.horizon { return moments }
    }

    if now.leg + 1 == sketch.legs.size { break }
    start = Moment { ..now, leg: now.leg + 1, progress: 0.0, step: 0.0 }
    now = start
    moments.push(now)
  }

  now.note(@room_at_end(sketch, now.pose), 2.0)
  if not now.has_crossed_own_gate or not now.is_within(limits) { return none }
  moments.push(now)
  moments
}

fn Moment.is_within(self, limits: Limits) -> Bool {
  @penalty <= limits.penalty and @room >= limits.room
}

fn Stage.pursuit_of(self, leg: Leg, pose: Pose) -> Pursuit {
  Pursuit(@ground.rig, pose, leg.gear, maneuvers.waypoints_of(@ground.rig, leg), leg.corner_radius)
}

fn Stage.step(
  self,
  sketch: Sketch,
  leg: Leg,
  pursuit: Pursuit,
  last: Moment,
  began: F64,
) -> Moment {
  rig = @ground.rig
  curvature = pursuit.curvature(rig, last.pose, last.progress)
  if not curvature.abs() < 1e6 { fail Lost.strays }
  var longest = rig.tractor.wheelbase / 6.0
  for rate in pursuit.rates { longest = min(longest, 0.3 / rate.abs()) }
  step = min(
    max(@pace * longest, min_step),
    min(pursuit.course.length - last.progress, 2.0 * last.step + 0.1),
  )

  // Holding the wheel still for a long step would steer late, so it's set for the step's middle.
  trend = if last.step > 0.0 { (curvature - last.curvature) / last.step } else { 0.0 }
  pose = rig.roll(last.pose, curvature + trend * step / 2.0, leg.gear.sign * step)
  rolled = last.rolled + step
  var next = Moment {
    leg: last.leg,
    progress: pursuit.progress(pose, last.progress, rolled - began),
    has_crossed_own_gate: last.has_crossed_own_gate
      or sketch.gate.is_crossed(@direction, last.pose.axles[0].at, pose.axles[0].at),
    pose,
    rolled,
    curvature,
    step,
    penalty: last.penalty,
  }

  next.note(@ground.room(next.pose, cushion), step)
  next.note(@ground.own_room(next.pose, cushion), step)
  next.note(
    meters_per_radian * (rig.steering_limit - rig.steering_for(curvature).abs()),
    max(step, 0.5),
  )
  for index, trailer in rig.trailers {
    next.note(meters_per_radian * (trailer.hitch_limit - next.pose.hitch_angle(index).abs()), step)
  }

  next
}

fn Stage.room_at_end(self, sketch: Sketch, pose: Pose) -> F64 {
  match @direction {
    :inward => {
      spare = room_in(@slot, @ground.rig, pose)
      min(spare.x, spare.y)
    }
    :outward => -sketch.gate.rig_depth(@ground.rig, pose)
  }
}

// Counts the room that the rig had over this many meters.
fn Moment.note(edit self, room: F64, meters: F64) {
  if room >= cushion { return }
  @penalty += meters * ((cushion - room).powi(2) + fault_weight * min(room - 0.03, 0.0).powi(2))
  @room = min(@room, room)
}
