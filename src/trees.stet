// Spreads a rig over the ground in short moves, cheapest first, and keeps one pose for each place
// and angle that it reaches. That's Dijkstra's search, over the poses of a "hybrid A*".
//
// A rig can retrace any move in the other gear. So a tree can also grow back in time, from where
// the rig should end up to all the poses that lead there.
import math { tau }
import ./gates { Gate }
import ./gating { passing }
import ./geometry { Point, Shape, point }
import ./ground { Ground, max_room }
import ./moves { Steering }
import ./rigs { Pose, Rig }
import ./rounding { floor }
import ./statements { max_meters }
import ./tracks { Gear }

pub const max_gear_changes = 6

// Costs are in meters of driving forward with room to spare.
pub const gear_change_cost = 15.0
const steering_change_cost = 1.5
const comfortable_room = 0.8

// Going back out by a gate, or changing gear before going in, is a last resort. That also has the
// yard covered before the ground around it.
const outside_cost = 1000.0

// Until it's in, a rig keeps within its own length of its gate, plus this many meters.
const outside_reach = 10.0

// A node waits its turn as if each meter to the focus cost this much.
const focus_pull = 1.3

// At a grain of 1, this much of the steering lock is left for the driver's corrections.
const spare_lock = 0.2

// How sharply a move turns, as a share of the sharpest.
const turns = [0.0, 0.5, -0.5, 1.0, -1.0]

// At a grain and a level of 1, a move is this many meters long, and poses in a cell this wide count
// as one.
const move_length = 4.0
const cell_width = 2.5
const headings = 24
const heading_step = tau / F64(headings)

// A district is a much larger square, for telling quickly where a tree has been.
const district_width = 16.0

// From this level on, a rig is farther from every obstacle than a move could take it.
const open_level = 3

pub table Time | sign: F64 {
  onward       | 1.0
  backward     | -1.0
}

// The gear and the turn are those of the move from the parent.
pub data Node {
  pose: Pose,
  cost: F64 = 0.0,
  parent: Int? = none,
  gear: Gear? = none,  // a root has one only if its first move must be in that gear
  turn: F64 = 0.0,
  gear_changes: Int = 0,
  run: F64 = 0.0,           // how far it has come in this gear
  gate_ahead: Int? = none,  // the gate that it has yet to go in by
  level: Int = 0,           // how large its cell and its moves are
  bend: Int = 0,            // the angle from its tractor to its last trailer, in coarse steps
  is_settled: Bool = false,
  is_centered: Bool = false,  // it's a root just where `park` would leave the rig
}

// Where a tractor stands. A cell has one node for each way that the rig can be bent.
data Cell { level: Int, x: Int, y: Int, heading: Int }

pub type Tree {
  pub readonly nodes: List<Node> = [],
  time: Time,
  grain: F64,
  steering: Steering,
  gates: List<Gate>,
  focus: Shape?,
  by_cell: Map<Cell, List<Int>> = Map(),
  districts: Set<(Int, Int)> = Set(),  // those that have a node
  queue: Heap<(F64, Int)> = Heap(),
}

// A smaller grain makes the moves and the cells smaller. Roots that have no room are left out. The
// tree grows toward its focus first, if it has one.
pub fn Tree.new(
  ground: Ground,
  time: Time,
  grain: F64,
  roots: [Node],
  gates: [Gate],
  focus: Shape? = none,
) -> Tree {
  steering = Steering(ground.rig, 1.0 - spare_lock * grain)
  var tree = Tree { time, grain, steering, gates, focus }
  for root in roots {
    room = ground.room(root.pose, max_room)
    if room < 0.0 { continue }
    var node = copy root
    tree.classify(ground, edit node, room)
    tree.add(node)
  }

  tree
}

// Returns the nodes from this one back to its root.
pub fn Tree.path_from(self, index: Int) -> List<Node> {
  var path: List<Node> = [@nodes[index]]
  while path[path.size - 1].parent is some(parent) { path.push(@nodes[parent]) }
  path
}

// Returns the nodes whose tractors share a small cell with a pose's.
pub fn Tree.near(self, pose: Pose) -> List<Int> {
  var found = List<Int>()
  for level in 0..open_level {
    if @by_cell.get(@cell_of(pose, level)) is some(indexes) { found.extend(indexes) }
  }

  found
}

// Says whether there may be a node within this distance of a shape.
pub fn Tree.comes_near(self, shape: Shape, distance: F64) -> Bool {
  @districts.any(((x, y)) => {
    shape.distance_to(point(F64(x), F64(y)) * district_width) <= distance + district_width
  })
}

fn district_of(spot: Point) -> (Int, Int) {
  (floor(spot.x / district_width + 0.5), floor(spot.y / district_width + 0.5))
}

// Grows until it has this many nodes, or there's nowhere new to go.
pub fn Tree.grow(edit self, ground: Ground, size: Int) {
  while @nodes.size < size {
    (_, index) = @queue.pop((a, b) => a < b) else return
    if @nodes[index].is_settled { continue }
    @nodes[index].is_settled = true
    for gear in Gear.all {
      for turn in turns {
        if not @nodes[index].allows(gear, turn) { continue }
        if @move(ground, index, gear, turn) is some(child) { @add(child) }
      }
    }
  }
}

// Of nodes that are alike, the cheapest is kept. One that's settled stays, as it may have children.
fn Tree.has_use_for(self, node: Node) -> Bool {
  index = @node_like(node) else return true
  node.cost < @nodes[index].cost and not @nodes[index].is_settled
}

fn Tree.node_like(self, node: Node) -> Int? {
  (try @by_cell.get(@cell_of(node.pose, node.level))).first_where(index => {
    @nodes[index].bend == node.bend and @nodes[index].gate_ahead == node.gate_ahead
  })
}

fn Tree.add(edit self, take node: Node) {
  if not @has_use_for(node) { return }
  index = @node_like(node) else @nodes.size
  at = node.spot()
  @districts.add(district_of(at))
  pull = focus_pull * (@focus?.distance_to(at) else 0.0)
  @queue.push((node.cost + pull, index), (a, b) => a < b)
  if index < @nodes.size {
    @nodes[index] = node
  } else {
    @by_cell.get_or_insert(@cell_of(node.pose, node.level), []).push(index)
    @nodes.push(node)
  }
}

// Returns where one move takes the rig, or none if it can't be made or is of no use.
fn Tree.move(self, ground: Ground, parent: Int, gear: Gear, turn: F64) -> Node? {
  rig = ground.rig
  from = @nodes[parent]
  length = move_length * @grain * F64(1 << max(from.level - 1, 0))
  distance = gear.sign * @time.sign * length
  poses = if from.level < open_level {
    // The driver can back several trailers only along gentle curves.
    share = if gear is :reverse and rig.trailers.size > 1 { 0.4 } else { 1.0 }
    try @steering.roll(from.pose, turn * share, distance)
  } else {
    [@steering.leap(from.pose, turn, distance)]
  }

  end = poses[poses.size - 1]
  room = ground.room(end, max_room)
  if room < 0.0 { return none }

  var node = Node {
    pose: end,
    cost: from.cost + from.cost_of_move(gear, turn, length),
    parent,
    gear,
    turn,
    gear_changes: from.gear_changes + Int(from.changes_gear(gear)),
    run: length + if from.changes_gear(gear) { 0.0 } else { from.run },
    gate_ahead: from.gate_ahead,
  }

  @classify(ground, edit node, room)
  if from.gate_ahead is some(own) {
    match passing(@gates, @gates[own], from.spot(), node.spot()) {
      :not_yet => if is_far_from(@gates[own], rig, node.spot()) { return none }
      :by_own_gate => node.gate_ahead = none
      :against_rule => return none
    }
  }

  if @is_last_resort(from, node) { node.cost += outside_cost }
  if node.is_out_of_range() or not @has_use_for(node) { return none }

  // Most moves end where a cheaper one has, so the costly test of the way there comes last.
  for pose in poses {
    spare = ground.room(pose, comfortable_room)
    if spare < 0.0 or ground.own_room(pose, 0.1) < 0.0 { return none }
    node.cost += 2.0 * (1.0 - spare / comfortable_room).powi(2) * length / F64(poses.size)
  }

  node
}

// Returns where the tractor's rear axle is.
fn Node.spot(self) -> Point { @pose.axles[0].at }

fn Node.changes_gear(self, gear: Gear) -> Bool { @gear is not none and @gear != gear }

// To save time, the wheel isn't swung far on the move, and a new gear gets fewer choices.
fn Node.allows(self, gear: Gear, turn: F64) -> Bool {
  if not @changes_gear(gear) { return (turn - @turn).abs() <= 1.0 }
  @parent is not none and @gear_changes < max_gear_changes and turn.abs() != 0.5
}

// Backing is harder with each trailer.
fn Node.cost_of_move(self, gear: Gear, turn: F64, length: F64) -> F64 {
  per_meter = if gear is :forward { 1.0 } else { 1.0 + 0.5 * F64(@pose.axles.size) }
  change = if @changes_gear(gear) {
    cost_of_gear_change(@pose)
  } else {
    steering_change_cost * (turn - @turn).abs()
  }

  length * (per_meter + 0.2 * turn * turn) + change
}

// The rule for gates allows these moves, but a driver would rather not make them.
fn Tree.is_last_resort(self, parent: Node, node: Node) -> Bool {
  if parent.gate_ahead is not none { return node.gear_changes > parent.gear_changes }
  @gates.any(gate => gate.is_crossed(:outward, parent.spot(), node.spot()))
}

fn is_far_from(gate: Gate, rig: Rig, spot: Point) -> Bool {
  gate.opening().distance_to(spot) > rig.rough_length() + outside_reach
}

// A rig stays where a plan can give its waypoints. One that has a gate ahead is held near that
// instead.
fn Node.is_out_of_range(self) -> Bool {
  @gate_ahead is none and @spot().max_abs_component() > max_meters
}

// The driver has trouble setting off with its hitches bent, and more with each trailer.
pub fn cost_of_gear_change(pose: Pose) -> F64 {
  trailers = pose.axles.size - 1
  var bend = 0.0
  for index in 0..trailers { bend += pose.hitch_angle(index).abs() }
  F64(max(trailers, 1)) * (gear_change_cost + 10.0 * F64(trailers * trailers) * bend)
}

// Cells double in width with each level. They're small where it's tight, so that narrow ways are
// found, and large in the open, so that it's crossed quickly.
fn level_for(ground: Ground, pose: Pose, room: F64) -> Int {
  if room < 0.4 { return 0 }
  if room < max_room - 0.001 { return 1 }
  spare = ground.open_distance(pose.axles[0].at) - ground.rig.rough_length()
  2 + floor(max(spare / 10.0, 1.0).log2())
}

fn Tree.cell_of(self, pose: Pose, level: Int) -> Cell {
  tractor = pose.axles[0]
  at = tractor.at / (@grain * cell_width * F64(1 << level) / 2.0)
  heading = floor(tractor.heading / heading_step + 0.5).floor_mod(headings)
  Cell { level, x: floor(at.x), y: floor(at.y), heading }
}

// Sets a node's level and bend, given the room that it has.
fn Tree.classify(self, ground: Ground, edit node: Node, room: F64) {
  node.level = level_for(ground, node.pose, room)
  angle = node.pose.axles[0].heading - node.pose.axles[node.pose.axles.size - 1].heading
  node.bend = floor(angle / (2.0 * heading_step * @grain * F64(max(node.level, 1))) + 0.5)
}
