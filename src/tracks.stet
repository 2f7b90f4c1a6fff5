// The steps that a rig has taken. This is the only code that moves a rig, so it's where the limits
// on steering, hitch angles and the size of a step are kept.
import ./rigs { Pose, Rig }
import ./geometry { Shape }

// No point of any body moves farther than this in one step. Clearances rely on that.
pub const stride_mm = 40

// How far a corner may move, and how far the fastest one is meant to, in meters. After a whole
// stride, rounding could make a gap read as 41 mm less than it did before.
const max_move = F64(stride_mm) / 1000.0 - 1e-6
const planned_move = max_move - 1e-6

pub table Gear | sign: F64 {
  forward      | 1.0
  reverse      | -1.0
}

// The limit that a step would break. Trailers are counted from 0.
pub type Overrun = steering(needed: F64) | hitch(trailer: Int)

// The tractor's rear axle rolled this far along an arc, backward if the distance is negative, and
// left the rig in this pose.
pub data Step { curvature: F64, distance: F64, pose: Pose }

pub type Track { pub readonly rig: Rig, pub readonly start: Pose, pub readonly steps: List<Step> }
  // No step turns the wheels past their lock.
  claim every step in @steps {
    (step.curvature * @rig.tractor.wheelbase).atan().abs() <= @rig.steering_limit
  }
  // No step leaves a hitch folded past its limit.
  claim every step in @steps {
    every index, trailer in @rig.trailers {
      step.pose.axles.get(index) is some(front)
        and step.pose.axles.get(index + 1) is some(back)
        and (front.heading - back.heading).abs() <= trailer.hitch_limit
    }
  }
  // Each step is rolled from where the last one ended, on the arc whose steering was allowed.
  claim every index, step in @steps {
    before = if index == 0 { @start } else { @steps[index - 1].pose }
    identical(step.pose, @rig.roll(before, step.curvature, step.distance))
  }
  // No step moves a corner of any body as far as a stride.
  claim every index, step in @steps {
    before = if index == 0 { @start } else { @steps[index - 1].pose }
    every body in 0..=@rig.trailers.size {
      is_within_a_stride(@rig.outline(before, body), @rig.outline(step.pose, body))
    }
  }

pub fn Track.new(rig: Rig, start: Pose) -> Track { Track { rig, start, steps: [] } }

// Returns the pose after this many steps.
pub fn Track.pose(self, steps: Int) -> read Pose {
  if steps == 0 { @start } else { @steps[steps - 1].pose }
}

pub fn Track.end(self) -> read Pose { @pose(@steps.size) }

// Returns a body's outline at the start, and after each step.
pub fn Track.outlines(self, body: Int) -> List<Shape> {
  claim result.size == @steps.size + 1
  claim identical(result[0], @rig.outline(@start, body))
  claim every index, step in @steps { identical(result[index + 1], @rig.outline(step.pose, body)) }

  List.filled_by(@steps.size + 1, steps => @rig.outline(@pose(steps), body))
}

// Takes one step of at most `max_distance` meters, and returns how far the tractor rolled.
// Steering is never held back at the lock: a step that needs more is refused.
pub fn Track.advance(edit self, gear: Gear, curvature: F64, max_distance: F64) -> F64 {
  // No step is lost, and one that's refused leaves the rig where it was.
  claim @steps.size == (old @steps).size + (if succeeds { 1 } else { 0 })
  claim every index, step in old @steps { identical(@steps[index], step) }

  // Steering is blamed exactly when the arc needs more than the lock.
  claim (fails Overrun.steering(_))
    == not (curvature * @rig.tractor.wheelbase).atan().abs() <= @rig.steering_limit

  steering = @rig.steering_for(curvature).abs()
  if not steering <= @rig.steering_limit { fail Overrun.steering(steering) }

  distance = min(planned_move / @rig.max_speed_ratio(curvature), max_distance)
  pose = @rig.roll(@end(), curvature, gear.sign * distance)
  for index, trailer in @rig.trailers {
    if not pose.hitch_angle(index).abs() <= trailer.hitch_limit { fail Overrun.hitch(index) }
  }

  // The speed bound rests on trigonometry that isn't proved, so each step is measured too.
  for body in 0..@rig.body_count() {
    if not is_within_a_stride(@rig.outline(@end(), body), @rig.outline(pose, body)) {
      panic("a step was longer than the speed bound allows")
    }
  }

  @steps.push(Step { curvature, distance: gear.sign * distance, pose })
  distance
}

// Says whether a body got from one outline to the other with no corner moving as far as a stride.
pub fn is_within_a_stride(before: Shape, after: Shape) -> Bool {
  (from, to) = (before.corners(), after.corners())
  for corner in 0..4 {
    if not (to[corner] - from[corner]).length_squared() <= max_move * max_move { return false }
  }

  true
}

pub fn Track.peak_steering(self) -> F64 {
  var sharpest = 0.0
  for step in @steps { sharpest = max(sharpest, step.curvature.abs()) }
  @rig.steering_for(sharpest)
}

// Returns the largest angle at each hitch.
pub fn Track.peak_hitch_angles(self) -> List<F64> {
  List.filled_by(@rig.trailers.size, index => {
    var peak = 0.0
    for steps in 0..=@steps.size { peak = max(peak, @pose(steps).hitch_angle(index).abs()) }
    peak
  })
}
