// Where a rig may stand at the ends of a found route: outside a gate, and parked in a slot. These
// are the roots of the search's trees, so their costs are in meters of driving too.
import ./driver
import ./gates { Direction, Gate, straddles_any }
import ./geometry { Point, Shape, point }
import ./ground { Ground }
import ./maneuvers { first_parked_body, parking_spot }
import ./rigs { Axle, Pose, Rig }
import ./rounding { floor }
import ./tracks { Gear }
import ./trees { Node, gear_change_cost }

// The whole rig stands at least this many meters behind its gate's line. In front of the gate, it's
// tried at each of these setbacks. A setback costs as much as driving it would.
const min_setback = 0.3
const setbacks = [min_setback, 4.0, 8.0]

// For each this many meters of a gate's width, there's a lane on either side of its middle, up to a
// limit. Each costs a little more than the last.
const gate_width_per_lane = 3.0
const max_side_lanes = 20
const lane_cost = 0.3

// An exit may end at these angles to its gate, in degrees, of which 0 is backing out. It costs
// this much to end side on, and less at other angles.
const exit_angles: List<F64> = [180.0, 150.0, 210.0, 120.0, 240.0, 90.0, 270.0, 0.0]
const side_on_cost = 15.0

// A rig is tried at this many distances from a gate across its street, and this many along it.
const street_lanes = 24
const street_places = 8

// It costs this much to stand along the street, and this much more if that's a second guess at
// which way the street runs.
const street_cost = 15.0
const second_guess_cost = 30.0

// A rig that isn't centered in its slot is off by these shares of the room that it has to spare.
// It's worth a change of gear to avoid that.
const shares_along = [0.0, -0.7, 0.7]
const shares_across = [0.0, -0.6, 0.6]
const off_center_cost = gear_change_cost

// Returns where an entry may start, or an exit end. Each is outside the gate that it has ahead, and
// not partly in by another, as the rule for gates asks.
pub fn outside(ground: Ground, gates: [Gate], direction: Direction) -> List<Node> {
  var roots = List<Node>()
  for index, gate in gates {
    for root in take around(ground, gate, direction) {
      if straddles_any(gates, ground.rig, root.pose) { continue }
      roots.push(Node { ..root, gate_ahead: index })
    }
  }

  roots
}

// The street is used only where there's no room to start square, and then by exits as well.
fn around(ground: Ground, gate: Gate, direction: Direction) -> List<Node> {
  roots = in_front_of(gate, ground.rig, direction)
  if has_room_to_start_square(ground, gate) { return roots }
  roots + along_street(ground, gate, direction)
}

// Returns poses just outside a gate. These entries start square to it, but an exit may end at an
// angle, or back out.
fn in_front_of(gate: Gate, rig: Rig, direction: Direction) -> List<Node> {
  angles: List<F64> = match direction {
    :inward => [0.0]
    :outward => exit_angles
  }

  lanes = min(floor(gate.width / gate_width_per_lane), max_side_lanes)
  var roots = List<Node>()
  for degrees in angles {
    heading = gate.middle.heading + degrees.to_radians()
    depth = gate.rig_depth(rig, rig.straight_pose(Axle(gate.middle.at, heading)))
    aside = degrees.to_radians().sin()
    for lane in -lanes..=lanes {
      across = gate.width * F64(lane) / F64(2 * lanes + 1) + aside * rig.rough_length()
      for setback in setbacks {
        at = gate.middle.at + point(-depth - setback, across).rotate(gate.middle.facing)
        cost = setback + lane_cost * F64(lane.abs()) + side_on_cost * aside.abs()
        roots.push(Node { pose: rig.straight_pose(Axle(at, heading)), cost })
      }
    }
  }

  roots
}

// Says whether a rig can stand just outside a gate, and roll straight on between its posts.
fn has_room_to_start_square(ground: Ground, gate: Gate) -> Bool {
  in_front_of(gate, ground.rig, :inward).any(root => {
    tractor = root.pose.axles[0]
    run = -gate.rig_depth(ground.rig, root.pose)
    in_gate = ground.rig.straight_pose(Axle(tractor.at + tractor.facing * run, tractor.heading))
    ground.room(root.pose, 1.0) >= 0.0 and ground.room(in_gate, 1.0) >= 0.0
  })
}

// Returns the directions in which a gate's street may run, likeliest first. Its far side is taken
// to be the longest thing across from the gate.
fn street_axes(ground: Ground, gate: Gate) -> List<Point> {
  Axle { at, facing, .. } = gate.middle
  straight_out = Shape.segment(at, at - facing * ground.rig.rough_length())
  across = ground.shapes.filter(shape => shape.half_length > 0.0 and shape.gap(straight_out) == 0.0)
  far_side = across.max_by(shape => shape.half_length) else return [facing.perpendicular()]
  [far_side.axis, facing.perpendicular()]
}

// Returns poses in the street on either side of a gate. They face toward it for an entry, and away
// from it for an exit.
fn along_street(ground: Ground, gate: Gate, direction: Direction) -> List<Node> {
  (rig, middle, length) = (ground.rig, gate.middle, ground.rig.rough_length())
  var roots = List<Node>()
  for rank, axis in street_axes(ground, gate) {
    across = axis.perpendicular() * -axis.cross(middle.facing).sign()
    for along in [axis, -axis] {
      facing = if direction is :inward { -along } else { along }
      for lane in 0..street_lanes {
        setback = length * F64(lane) / F64(street_lanes)
        for place in 0..=street_places {
          distance = (length + gate.width / 2.0) * F64(place) / F64(street_places)
          at = middle.at + across * setback + along * distance
          pose = rig.straight_pose(Axle(at, facing.y.atan2(facing.x)))
          if gate.rig_depth(rig, pose) > -min_setback { continue }
          roots.push(Node { pose, cost: street_cost + second_guess_cost * F64(rank) + setback })
        }
      }
    }
  }

  roots
}

// Returns where a rig may stand after coming into a slot in this gear. It's best centered.
pub fn parked(rig: Rig, slot: Shape, gear: Gear) -> List<Node> {
  facing = slot.axis * gear.sign
  heading = facing.y.atan2(facing.x)
  leader = rig.straight_pose(Axle(point(0.0, 0.0), heading)).axles[driver.leading_body(rig, gear)]
  centered = parking_spot(rig, gear, slot) - leader.at
  spare = room_in(slot, rig, rig.straight_pose(Axle(centered, heading)))
  if spare.x < 0.0 or spare.y < 0.0 { return [] }

  var roots = List<Node>()
  for along in shares_along {
    for across in shares_across {
      at = centered + spare.times(point(along, across)).rotate(slot.axis)
      is_centered = along == 0.0 and across == 0.0
      cost = if is_centered { 0.0 } else { off_center_cost }
      roots.push(Node { pose: rig.straight_pose(Axle(at, heading)), cost, gear, is_centered })
    }
  }

  roots
}

// Returns how far what has to be parked is from a slot's ends, and from its sides.
pub fn room_in(slot: Shape, rig: Rig, pose: Pose) -> Point {
  var reach = point(0.0, 0.0)
  for body in first_parked_body(rig)..rig.body_count() {
    for corner in rig.outline(pose, body).corners() {
      offset = corner - slot.center
      reach = reach.max(point(slot.axis.dot(offset), slot.axis.cross(offset)).abs())
    }
  }

  point(slot.half_length, slot.half_width) - reach
}
