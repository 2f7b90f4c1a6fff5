// The short moves that a tree is made of. They're steered directly, and not by the driver.
import ./driver
import ./ground { floor }
import ./rigs { Pose, Rig, Trailer }
import ./settling

// How one rig is steered. `lock` is the sharpest arc that its tractor is given.
pub type Steering { rig: Rig, lock: F64, rates: List<F64>? }

pub fn Steering.new(rig: Rig, share_of_lock: F64) -> Steering {
  // Pushed trailers are given this many meters to answer the wheel. Several fold unless they're
  // steered gently. It was found by trial.
  length = rig.trailers.sum(towed => towed.body.wheelbase)
  lag = if rig.trailers.size == 1 { max(0.2 * length, 2.0) } else { 0.45 * length }
  lock = share_of_lock * rig.steering_limit.tan() / rig.tractor.wheelbase
  Steering { rig, lock, rates: settling.rates(rig.trailers, lag) }
}

// Returns the poses along a move, about a meter apart, or none if a hitch would fold too far. The
// turn is from -1 to 1, and the rig backs if the distance is negative.
pub fn Steering.roll(self, from: Pose, turn: F64, distance: F64) -> List<Pose>? {
  steps = max(floor(distance.abs() / min(1.0, @rig.tractor.wheelbase / 2.0)), 2)
  sharpest = min(@lock, 1.0 / distance.abs())
  var poses = List<Pose>()
  for _ in 0..steps {
    last = poses.last() else from

    // Trailers that are pushed have to be steered, or they would fold.
    curvature = if @rig.trailers.is_empty() {
      turn * sharpest
    } else if distance > 0.0 {
      short_of_folding(@rig.trailers[0], last.hitch_angle(0), turn * sharpest)
    } else {
      arc = turn * min(sharpest, sharpest_backing(@rig))
      driver.backing_curvature(@rig, last, arc, try @rates).clamp(-@lock, @lock)
    }

    pose = @rig.roll(last, curvature, distance / F64(steps))
    for index, trailer in @rig.trailers {
      if not pose.hitch_angle(index).abs() <= 0.95 * trailer.hitch_limit { return none }
    }

    poses.push(pose)
  }

  poses
}

// Far from any obstacle, a move is so long and gentle that the rig can be taken to stay straight.
pub fn Steering.leap(self, from: Pose, turn: F64, distance: F64) -> Pose {
  curvature = turn * min(@lock, 0.5 / distance.abs())
  @rig.straight_pose(@rig.roll(from, curvature, distance).axles[0])
}

// Eases a turn as the hitch nears its limit, so that the rig can go on round as tightly as it may.
fn short_of_folding(trailer: Trailer, angle: F64, curvature: F64) -> F64 {
  holding = angle.sin() / trailer.body.wheelbase
  limit = 0.92 * trailer.hitch_limit
  curvature.clamp(holding - 0.5 * (limit + angle), holding + 0.5 * (limit - angle))
}

// Returns the sharpest arc that the last trailer is asked to back along.
fn sharpest_backing(rig: Rig) -> F64 {
  var sharpest = F64.infinity()
  for trailer in rig.trailers {
    sharpest = min(sharpest, min(0.7 * trailer.hitch_limit, 0.9).tan() / trailer.body.wheelbase)
  }

  sharpest / F64(rig.trailers.size).sqrt()
}
