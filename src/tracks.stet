// The steps that a rig has taken. This is the only code that moves a rig, so it's where the limits
// on steering, hitch angles and the size of a step are kept.
import ./rigs { Pose, Rig }
import ./geometry { Shape }

// No point of any body moves farther than this in one step. Clearances rely on that.
pub const stride_mm = 40

// How far the fastest point is meant to move, in meters. After a whole stride, rounding could make
// a gap read as 41 mm less than it did before.
const planned_move = F64(stride_mm) / 1000.0 - 2e-6

pub table Gear | sign: F64 {
  forward      | 1.0
  reverse      | -1.0
}

// The limit that a step would break. Trailers are counted from 0.
pub type Overrun = steering(needed: F64) | hitch(trailer: Int)

// The tractor's rear axle rolled this far along an arc, backward if the distance is negative, and
// left the rig in this pose.
pub data Step { curvature: F64, distance: F64, pose: Pose }

pub type Track { pub readonly rig: Rig, pub readonly start: Pose, pub readonly steps: List<Step> }
  // No step turns the wheels past their lock.
  claim every step in @steps {
    (step.curvature * @rig.tractor.wheelbase).atan().abs() <= @rig.steering_limit
  }
  // No step leaves a hitch folded past its limit.
  claim every step in @steps {
    every index, trailer in @rig.trailers {
      step.pose.axles.get(index) is some(front)
        and step.pose.axles.get(index + 1) is some(back)
        and (front.heading - back.heading).abs() <= trailer.hitch_limit
    }
  }

pub fn Track.new(rig: Rig, start: Pose) -> Track { Track { rig, start, steps: [] } }

// Returns the pose after this many steps.
pub fn Track.pose(self, steps: Int) -> read Pose {
  if steps == 0 { @start } else { @steps[steps - 1].pose }
}

pub fn Track.end(self) -> read Pose { @pose(@steps.size) }

// Returns a body's outline at the start, and after each step.
pub fn Track.outlines(self, body: Int) -> List<Shape> {
  List.filled_by(@steps.size + 1, steps => @rig.outline(@pose(steps), body))
}

// Takes one step of at most `max_distance` meters, and returns how far the tractor rolled.
// Steering is never held back at the lock: a step that needs more is refused.
pub fn Track.advance(edit self, gear: Gear, curvature: F64, max_distance: F64) -> F64 {
  steering = @rig.steering_for(curvature).abs()
  if not steering <= @rig.steering_limit { fail Overrun.steering(steering) }

  distance = min(planned_move / @rig.max_speed_ratio(curvature), max_distance)
  pose = @rig.roll(@end(), curvature, gear.sign * distance)
  for index, trailer in @rig.trailers {
    if not pose.hitch_angle(index).abs() <= trailer.hitch_limit { fail Overrun.hitch(index) }
  }

  @steps.push(Step { curvature, distance: gear.sign * distance, pose })
  distance
}

pub fn Track.peak_steering(self) -> F64 {
  var sharpest = 0.0
  for step in @steps { sharpest = max(sharpest, step.curvature.abs()) }
  @rig.steering_for(sharpest)
}

// Returns the largest angle at each hitch.
pub fn Track.peak_hitch_angles(self) -> List<F64> {
  List.filled_by(@rig.trailers.size, index => {
    var peak = 0.0
    for steps in 0..=@steps.size { peak = max(peak, @pose(steps).hitch_angle(index).abs()) }
    peak
  })
}
