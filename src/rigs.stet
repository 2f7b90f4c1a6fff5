// A tractor with its trailers, and how they move at a walking pace, when no tire slips.
import ./geometry { Point, Shape, point, toward }

// The outline of a tractor or a trailer. Its wheelbase ends at its rear axle, and begins at a
// tractor's front axle or at a trailer's hitch. The overhangs are the parts beyond those two.
pub data Body { wheelbase: F64, width: F64, front_overhang: F64, rear_overhang: F64 }

pub data Trailer {
  body: Body,
  hitch_offset: F64,  // how far its hitch is ahead of the rear axle of whatever tows it
  hitch_limit: F64,   // in radians, to either side
}

pub data Rig { name: Text, tractor: Body, steering_limit: F64, trailers: List<Trailer> }

// The middle of a body's rear axle. `facing` is its heading as a unit vector. A heading isn't
// wrapped as the body turns, so the difference of two is a hitch angle.
pub data Axle { at: Point, heading: F64, facing: Point }

// Where a rig stands. Bodies are numbered from the front, so the tractor's axle is first.
pub data Pose { axles: List<Axle> }

pub fn Axle.new(at: Point, heading: F64) -> Axle { Axle { at, heading, facing: toward(heading) } }

// Returns the angle at the front of `trailers[index]`, which is positive in a left turn.
pub fn Pose.hitch_angle(self, index: Int) -> F64 {
  @axles[index].heading - @axles[index + 1].heading
}

pub fn Body.length(self) -> F64 { @front_overhang + @wheelbase + @rear_overhang }

pub fn Body.outline(self, axle: Axle) -> Shape {
  Shape.rectangle(axle.at - axle.facing * @rear_overhang, axle.facing, @length(), @width)
}

pub fn Rig.body_count(self) -> Int { @trailers.size + 1 }

// Returns the sum of the bodies' lengths, which is about how long the rig is.
pub fn Rig.rough_length(self) -> F64 {
  @tractor.length() + @trailers.sum(towed => towed.body.length())
}

pub fn Rig.body(self, body: Int) -> Body {
  if body == 0 { @tractor } else { @trailers[body - 1].body }
}

pub fn Rig.outline(self, pose: Pose, body: Int) -> Shape { @body(body).outline(pose.axles[body]) }

pub fn Rig.outlines(self, pose: Pose) -> List<Shape> {
  claim result.size == @trailers.size + 1
  claim every body in 0..=@trailers.size { identical(result[body], @outline(pose, body)) }

  List.filled_by(@body_count(), body => @outline(pose, body))
}

// Returns the pose with every trailer in line behind the tractor.
pub fn Rig.straight_pose(self, tractor: Axle) -> Pose {
  var axles: List<Axle> = [tractor]
  for index, trailer in @trailers {
    axles.push(trailer.axle_behind(axles[index], tractor.heading))
  }

  Pose { axles }
}

// Returns the steering angle that puts the tractor's rear axle on an arc. Left is positive.
pub fn Rig.steering_for(self, curvature: F64) -> F64 { (curvature * @tractor.wheelbase).atan() }

// Rolls the tractor's rear axle a short way along an arc, backward if `distance` is negative.
pub fn Rig.roll(self, pose: Pose, curvature: F64, distance: F64) -> Pose {
  var axles = copy pose.axles
  turn = curvature * distance
  chord = toward(axles[0].heading + turn / 2.0) * distance
  axles[0] = Axle(axles[0].at + chord, axles[0].heading + turn)

  for index, trailer in @trailers {
    axle = pose.axles[index + 1]
    pull = trailer.hitch_on(axles[index]) - trailer.hitch_on(pose.axles[index])

    // This is the one swing for which the axle moves along its mean heading, and so doesn't slip.
    swing =
      2.0 * axle.facing.cross(pull).atan2(2.0 * trailer.body.wheelbase + axle.facing.dot(pull))
    axles[index + 1] = trailer.axle_behind(axles[index], axle.heading + swing)
  }

  Pose { axles }
}

// Returns the most that any point of any body can move for each meter that the tractor's rear axle
// rolls along an arc. It holds whatever the hitch angles are, and so all through a step.
pub fn Rig.max_speed_ratio(self, curvature: F64) -> F64 {
  turn = curvature.abs()
  var fastest = point(1.0 + turn * @tractor.width / 2.0, turn * @tractor.reach()).length()
  var hitch_speed = 1.0
  for index, trailer in @trailers {
    offset = trailer.hitch_offset.abs()
    hitch_speed *= if index == 0 {
      point(1.0, turn * offset).length()
    } else {
      max(offset / @body(index).wheelbase, 1.0)
    }

    // A trailer is a lever about its axle. Its center line outruns the hitch only where it's
    // farther from the axle than the hitch is, and turning adds a little at the sides.
    body = trailer.body
    leverage = (max(body.reach(), body.wheelbase) + body.width / 2.0) / body.wheelbase
    fastest = max(fastest, hitch_speed * leverage)
  }

  fastest
}

// Returns the distance from the rear axle to the farther end.
fn Body.reach(self) -> F64 { max(@wheelbase + @front_overhang, @rear_overhang) }

fn Trailer.hitch_on(self, towing: Axle) -> Point { towing.at + towing.facing * @hitch_offset }

fn Trailer.axle_behind(self, towing: Axle, heading: F64) -> Axle {
  facing = toward(heading)
  Axle { at: @hitch_on(towing) - facing * @body.wheelbase, heading, facing }
}
