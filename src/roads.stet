// Joins two trees into sketches. A coarse tree, the roads, grows over the whole yard from the
// gates, once for all the slots, and a fine one grows out of each slot. A sketch follows both to a
// place where they meet.
import ./gates { Direction, Gate }
import ./gating { comes_in_first }
import ./geometry { Shape }
import ./ground { Ground }
import ./rigs { Axle }
import ./rounding { floor }
import ./sketches { Sketch, Stop, legs_through }
import ./stands { outside }
import ./trees { Node, Time, Tree, cost_of_gear_change, max_gear_changes }

// The two trees may be this many meters apart where they meet, at a cost that grows with that.
const max_mismatch = 3.0
const mismatch_cost = 8.0

// The ways from the gates to everywhere, or from everywhere to the gates.
pub type Roads { ground: Ground, direction: Direction, gates: List<Gate>, tree: Tree }

data Meeting { cost: F64, local: Int, road: Int }

pub fn Roads.new(
  take ground: Ground,
  all_gates: [Gate],
  direction: Direction,
  slots: [Shape],
) -> Roads {
  gates = all_gates.filter(gate => gate.allows(direction))
  roots = outside(ground, gates, direction)
  time: Time = if direction is :inward { :onward } else { :backward }
  tree = Tree(ground, time, 1.0, roots, gates, Shape.around(slots))
  Roads { ground, direction, gates, tree }
}

pub fn Roads.grow(edit self, size: Int) { @tree.grow(@ground, size) }

// If this is false, there's no use in growing a tree from the slot.
pub fn Roads.comes_near(self, slot: Shape) -> Bool {
  @tree.comes_near(slot, @ground.rig.rough_length())
}

// Returns up to `count` sketches by way of a slot's tree, cheapest first, no two of them alike.
pub fn Roads.sketches(self, slot: Shape, local: Tree, count: Int) -> List<Sketch> {
  var sketches = List<Sketch>(), kinds = Set<List<[Int; 4]>>()
  for meeting in @meetings(local).sorted_by(meeting => meeting.cost) {
    if sketches.size == count { break }
    near_slot = local.path_from(meeting.local)
    kind = kind_of(near_slot)
    if kinds.has(kind) { continue }
    sketches.push(@sketch(slot, near_slot, @tree.path_from(meeting.road)) else continue)
    kinds.add(kind)
  }

  sketches
}

fn Roads.meetings(self, local: Tree) -> List<Meeting> {
  var meetings = List<Meeting>()
  for index, ours in local.nodes {
    for road in @tree.near(ours.pose) {
      cost = @cost_by_way_of(ours, @tree.nodes[road]) else continue
      meetings.push(Meeting { cost, local: index, road })
    }
  }

  meetings
}

// Returns the cost of the whole route that joins two nodes, or none if they can't be joined.
fn Roads.cost_by_way_of(self, local: Node, road: Node) -> F64? {
  changes_gear = local.gear != road.gear
  gear_changes = local.gear_changes + road.gear_changes + Int(changes_gear)
  if local.parent is none or road.parent is none or gear_changes > max_gear_changes { return none }

  // Trailers that are pulled on from here fall into line, wherever they are now.
  after = if @direction is :inward { local } else { road }
  pulled = if after.gear == :forward { after.run } else { 0.0 }
  trailer_weight = max(
    (-2.0 * pulled / @ground.rig.rough_length()).exp(),
    2.0 / F64(local.pose.axles.size).powi(2),
  )

  var apart = 0.0
  for body, axle in local.pose.axles {
    apart = max(
      apart,
      mismatch(axle, road.pose.axles[body]) * if body == 0 { 1.0 } else { trailer_weight },
    )
  }

  if apart > max_mismatch { return none }
  cost = local.cost + road.cost + mismatch_cost * apart * (1.0 + 2.0 * apart)
  cost + if changes_gear { cost_of_gear_change(local.pose) } else { 0.0 }
}

// Being ahead or behind matters much less than being to one side, or at an angle.
fn mismatch(ours: Axle, theirs: Axle) -> F64 {
  offset = theirs.at - ours.at
  ours.facing.cross(offset).abs()
    + 0.1 * ours.facing.dot(offset).abs()
    + 4.0 * ours.facing.cross(theirs.facing).abs()
}

// Two paths are alike if the rig stands in about the same way at each change of gear. If they have
// none, it's where they end that counts.
fn kind_of(path: [Node]) -> List<[Int; 4]> {
  var stops = List<Axle>()
  for index in 1..path.size - 1 {
    if path[index].gear != path[index - 1].gear { stops.push(path[index].pose.axles[0]) }
  }

  if stops.is_empty() { stops.push(path[0].pose.axles[0]) }
  stops.map(stop => [
    floor(stop.at.x / 3.0),
    floor(stop.at.y / 3.0),
    floor(stop.facing.x * 2.0 + 0.5),
    floor(stop.facing.y * 2.0 + 0.5),
  ])
}

// Both paths run from where they meet to their roots. Returns none if they miss the gate.
fn Roads.sketch(self, slot: Shape, near_slot: [Node], road: [Node]) -> Sketch? {
  gate = @gates[road[road.size - 1].gate_ahead else panic("a road begins outside a gate")]
  (first, second) = if @direction is :inward { (road, near_slot) } else { (near_slot, road) }
  (start, stops) = (first[first.size - 1].pose, stops_along(first, second))
  if road[0].gate_ahead is not none {
    var path = [start.axles[0].at] + stops.map(stop => stop.pose.axles[0].at)
    if @direction is :outward { path.reverse() }
    if not comes_in_first(@gates, gate, path) { return none }
  }

  parks_in: Shape? = if near_slot[near_slot.size - 1].is_centered { slot } else { none }
  legs = legs_through(@ground.rig, start, stops, parks_in)
  Sketch { start, legs, gate, cost: near_slot[0].cost + road[0].cost }
}

// Returns the stops from the first path's root to where the paths meet, and on to the second's.
fn stops_along(first: [Node], second: [Node]) -> List<Stop> {
  var stops = List<Stop>()
  for node in reverse first[..first.size - 1] {
    stops.push(Stop { pose: node.pose, gear: node.gear else panic("only a root has no gear") })
  }

  for index, node in second[..second.size - 1] {
    stops.push(Stop { pose: second[index + 1].pose, gear: node.gear else panic("as above") })
  }

  stops
}
