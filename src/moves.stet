// The short moves that a tree is made of. They're steered directly, and not by the driver.
import ./driver
import ./geometry { toward }
import ./rigs { Axle, Pose, Rig, Trailer }
import ./rounding { floor }
import ./settling

// More trailers than this can't be kept from folding, when they're pushed in such long steps.
const max_steered_trailers = 3

// How one rig is steered. `lock` is the sharpest arc that its tractor is given, and `rates` is none
// if its trailers can't be steered.
pub type Steering { rig: Rig, lock: F64, rates: List<F64>? }

pub fn Steering.new(rig: Rig, share_of_lock: F64) -> Steering {
  // Pushed trailers are given this many meters to answer the wheel. Several fold unless they're
  // steered gently. It was found by trial.
  length = rig.trailers.sum(towed => towed.body.wheelbase)
  lag = if rig.trailers.size == 1 { max(0.2 * length, 2.0) } else { 0.45 * length }
  lock = share_of_lock * rig.steering_limit.tan() / rig.tractor.wheelbase
  rates = if rig.trailers.size > max_steered_trailers {
    none
  } else {
    settling.rates(rig.trailers, lag)
  }

  Steering { rig, lock, rates }
}

// Returns the poses along a move, about a meter apart, or none if a hitch would fold too far. The
// turn is from -1 to 1, and the rig backs if the distance is negative.
pub fn Steering.roll(self, from: Pose, turn: F64, distance: F64) -> List<Pose>? {
  steps = max(floor(distance.abs() / min(1.0, @rig.tractor.wheelbase / 2.0)), 2)
  sharpest = min(@lock, 1.0 / distance.abs())
  if distance < 0.0 and @rates is none {
    return push_stiff(@rig, from, turn * min(sharpest, 2.0 / @rig.rough_length()), distance, steps)
  }

  var poses = List<Pose>()
  for _ in 0..steps {
    last = poses.last() else from

    // Trailers that are pushed have to be steered, or they would fold.
    curvature = if @rig.trailers.is_empty() {
      turn * sharpest
    } else if distance > 0.0 {
      short_of_folding(@rig.trailers[0], last.hitch_angle(0), turn * sharpest)
    } else {
      arc = turn * min(sharpest, sharpest_backing(@rig))
      driver.backing_curvature(@rig, last, arc, try @rates).clamp(-@lock, @lock)
    }

    pose = @rig.roll(last, curvature, distance / F64(steps))
    for index, trailer in @rig.trailers {
      if not pose.hitch_angle(index).abs() <= 0.95 * trailer.hitch_limit { return none }
    }

    poses.push(pose)
  }

  poses
}

// Pushes a straight rig as one stiff body, with its last axle on an arc. No rig moves like that,
// but back in time it's near enough to being pulled, with the tractor swinging wide.
fn push_stiff(rig: Rig, from: Pose, curvature: F64, distance: F64, steps: Int) -> List<Pose>? {
  last = from.axles[rig.trailers.size]
  if from.axles.any(axle => (axle.heading - last.heading).abs() > 0.2) { return none }

  length = (from.axles[0].at - last.at).length()
  List.filled_by(steps, step => {
    along = distance * F64(step + 1) / F64(steps)
    turn = curvature * along
    at = last.at + toward(last.heading + turn / 2.0) * along
    rig.straight_pose(Axle(at + toward(last.heading + turn) * length, last.heading + turn))
  })
}

// Far from any obstacle, a move is so long and gentle that the rig can be taken to stay straight.
pub fn Steering.leap(self, from: Pose, turn: F64, distance: F64) -> Pose {
  curvature = turn * min(@lock, 0.5 / distance.abs())
  @rig.straight_pose(@rig.roll(from, curvature, distance).axles[0])
}

// Eases a turn as the hitch nears its limit, so that the rig can go on round as tightly as it may.
fn short_of_folding(trailer: Trailer, angle: F64, curvature: F64) -> F64 {
  holding = angle.sin() / trailer.body.wheelbase
  limit = 0.92 * trailer.hitch_limit
  curvature.clamp(holding - 0.5 * (limit + angle), holding + 0.5 * (limit - angle))
}

// Returns the sharpest arc that the last trailer is asked to back along.
fn sharpest_backing(rig: Rig) -> F64 {
  var sharpest = F64.infinity()
  for trailer in rig.trailers {
    sharpest = min(sharpest, min(0.7 * trailer.hitch_limit, 0.9).tan() / trailer.body.wheelbase)
  }

  sharpest / F64(rig.trailers.size).sqrt()
}
