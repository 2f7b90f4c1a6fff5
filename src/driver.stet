// The path-following rule, which is pure pursuit. One axle leads: the tractor's rear axle going
// forward, and the last trailer's in reverse. At each step it's put on the arc that meets the
// course a little way ahead.
import ./courses { Course }
import ./geometry { Point }
import ./rigs { Pose, Rig }
import ./settling
import ./tracks { Gear, Track }

// The leading axle has lost its route when it's this many meters from the course.
const max_stray = 3.0

// So has a tractor that rolls this many times the length of the course, which ends any circling.
const max_detour = 10.0

// The last step of a leg is cut short, but no shorter than this many meters.
const min_step = 0.001

// The hitches settle this many times within the lookahead. Too few and the rig weaves, and too many
// asks for needless steering. It was found by trial.
const settling_ratio = 2.75

pub type Lost = doubles_back | strays

// How one leg is followed.
pub type Pursuit {
  gear: Gear,
  leader: Int,
  pub readonly course: Course,
  pub readonly lookahead: F64,
  pub readonly rates: List<F64>,
}

// Drives from the end of the track through the waypoints, and stops level with the last one. If it
// fails, the track keeps the steps that were taken.
pub fn follow(edit track: Track, gear: Gear, waypoints: [Point], corner_radius: F64) {
  pursuit = Pursuit(track.rig, track.end(), gear, waypoints, corner_radius)
  length = pursuit.course.length
  var progress = 0.0, rolled = 0.0
  while progress < length {
    curvature = pursuit.curvature(track.rig, track.end(), progress)
    rolled += track.advance(gear, curvature, max(length - progress, min_step))
    progress = pursuit.progress(track.end(), progress, rolled)
  }
}

pub fn Pursuit.new(
  rig: Rig,
  start: Pose,
  gear: Gear,
  waypoints: [Point],
  corner_radius: F64,
) -> Pursuit {
  leader = leading_body(rig, gear)
  var points: List<Point> = [start.axles[leader].at]
  points.extend(waypoints)
  course = Course.through(points, corner_radius) else fail Lost.doubles_back

  lookahead = lookahead_for(rig, gear)
  rates: List<F64> = match gear {
    :forward => []
    :reverse => settling.rates(rig.trailers, lookahead / settling_ratio) else fail Lost.strays
  }

  Pursuit { gear, leader, course, lookahead, rates }
}

// Returns the arc that the tractor should take next.
pub fn Pursuit.curvature(self, rig: Rig, pose: Pose, progress: F64) -> F64 {
  axle = pose.axles[@leader]
  aim = @course.station(progress + @lookahead).at - axle.at
  if @gear.sign * axle.facing.dot(aim) <= 0.0 { fail Lost.doubles_back }

  arc = 2.0 * axle.facing.cross(aim) / aim.length_squared()
  match @gear {
    :forward => arc
    :reverse => backing_curvature(rig, pose, arc, @rates)
  }
}

// Returns how far along the course a rig is after a step, when its tractor has rolled this far.
pub fn Pursuit.progress(self, pose: Pose, before: F64, rolled: F64) -> F64 {
  spot = pose.axles[@leader].at
  progress = @course.progress_of(spot, before, @lookahead)
  stray = @course.distance_to(spot, progress)
  if stray > max_stray or rolled > max_detour * @course.length { fail Lost.strays }
  progress
}

// Returns the body whose axle follows the waypoints.
pub fn leading_body(rig: Rig, gear: Gear) -> Int {
  match gear {
    :forward => 0
    :reverse => rig.trailers.size
  }
}

fn lookahead_for(rig: Rig, gear: Gear) -> F64 {
  match gear {
    :forward => rig.tractor.wheelbase
    :reverse => {
      length = rig.trailers.sum(towed => towed.body.wheelbase)

      // A hitch that's ahead of its axle first swings its trailer the wrong way, which delays the
      // steering. The rig weaves unless it looks several such delays ahead.
      delay = rig.trailers.sum(towed => max(towed.hitch_offset, 0.0))
      delays = if rig.trailers.size == 1 { 5.0 } else { 9.0 }
      max(rig.tractor.wheelbase, max(length * 0.55, delay * delays))
    }
  }
}

// Returns the tractor's curvature that backs the last trailer toward an arc. From the back, each
// trailer asks the body ahead for the curvature that brings their hitch to the angle it needs.
pub fn backing_curvature(rig: Rig, pose: Pose, arc: F64, rates: [F64]) -> F64 {
  var curvature = arc
  for index, trailer in reverse rig.trailers {
    (wheelbase, offset) = (trailer.body.wheelbase, trailer.hitch_offset)
    bend = curvature * wheelbase
    wanted = bend.atan() - (curvature * offset / bend.hypot(1.0)).atan()

    angle = pose.hitch_angle(index)
    holding = angle.sin() / wheelbase
    correcting = (angle - wanted) * rates[index]
    curvature = (holding + correcting) / (1.0 - offset * angle.cos() / wheelbase)
  }

  curvature
}
