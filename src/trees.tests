import ./geometry { point }
import ./samples { at_origin, double, semi, truck }

// Returns a lane that's closed at both ends, with the origin 30 m from the west one.
fn lane(rig: Rig, width: F64) -> Ground {
  side = width / 2.0
  corners = [point(-30.0, -side), point(20.0, -side), point(20.0, side), point(-30.0, side)]
  Ground(rig, List.filled_by(4, end => Shape.segment(corners[end], corners[(end + 1) % 4])), 100)
}

fn nodes_in(ground: Ground, time: Time) -> List<Node> {
  var tree = Tree(ground, time, 1.0, [Node { pose: at_origin(ground.rig) }], [])
  tree.grow(ground, 5000)
  tree.nodes
}

test "a tree runs to both ends of a lane, and stays inside it" {
  (rig, time) = (each(truck(), semi(), double()), each(Time.all))
  ground = lane(rig, 3.0)
  nodes = nodes_in(ground, time)
  expect nodes.all(node => ground.room(node.pose, 1.0) >= 0.0)

  // Back in time, the poses from which a rig drives forward to the root are behind it.
  (east, west): (Gear, Gear) = if time is :onward {
    (:forward, :reverse)
  } else {
    (:reverse, :forward)
  }

  expect nodes.any(node => node.pose.axles[0].at.x > 11.0 and node.gear == east)
  expect nodes.any(node => node.pose.axles[0].at.x < -3.0 and node.gear == west)
}

test "a truck turns round by changing gear, if the lane is wide enough" {
  (width, can_turn) = each((7.0, false), (13.0, true))
  nodes = nodes_in(lane(truck(), width), each(Time.all))
  expect nodes.any(node => node.pose.axles[0].facing.x < -0.9) == can_turn
  expect nodes.all(node => node.gear_changes <= 6)
}
