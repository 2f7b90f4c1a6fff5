// Spreads a rig over the ground in short moves, cheapest first, and keeps one pose for each place
// and angle that it reaches. That's Dijkstra's search, over the poses of a "hybrid A*".
//
// A rig can retrace any move in the other gear. So a tree can also grow back in time, from where
// the rig should end up to all the poses that lead there.
import math { tau }
import ./driver
import ./gates { Gate }
import ./ground { Ground, floor, max_room }
import ./rigs { Pose, Rig }
import ./tracks { Gear }

pub const max_gear_changes = 6

// Costs are in meters of driving forward with room to spare.
pub const gear_change_cost = 15.0
const steering_change_cost = 1.5
const comfortable_room = 0.8

// A tree uses only this much of the steering lock, and leaves the rest for the driver to correct.
const lock_share = 0.85

// How sharply a move turns, as a share of the sharpest.
const turns = [0.0, 0.5, -0.5, 1.0, -1.0]

// At a scale of 1, a move is this many meters long, and poses in a cell this wide count as one.
const move_length = 4.0
const cell_width = 2.5
const headings = 24

pub table Time | sign: F64 {
  onward       | 1.0
  backward     | -1.0
}

// The gear and the turn are those of the move from the parent.
pub data Node {
  pose: Pose,
  cost: F64 = 0.0,
  parent: Int? = none,
  gear: Gear? = none,  // a root has one only if its first move must be in that gear
  turn: F64 = 0.0,
  gear_changes: Int = 0,
  gate_ahead: Int? = none,  // the gate that it has yet to go in by
  level: Int = 0,
  is_settled: Bool = false,
}

data Cell { level: Int, x: Int, y: Int, heading: Int, bend: Int, gate_ahead: Int? }

pub type Tree {
  pub readonly nodes: List<Node> = [],
  time: Time,
  grain: F64,
  gates: List<Gate>,
  by_cell: Map<Cell, Int> = Map(),
  queue: Heap<(F64, Int)> = Heap(),
}

// A smaller grain makes the moves and the cells smaller. Roots that have no room are left out.
pub fn Tree.new(ground: Ground, time: Time, grain: F64, roots: [Node], gates: [Gate]) -> Tree {
  var tree = Tree { time, grain, gates }
  for root in roots {
    room = ground.room(root.pose, max_room)
    if room >= 0.0 {
      tree.offer(Node { ..root, level: level_for(ground, root.pose, room) })
    }
  }

  tree
}

// Returns the nodes from this one back to its root.
pub fn Tree.path_from(self, index: Int) -> List<Node> {
  var path: List<Node> = [@nodes[index]]
  while path[path.size - 1].parent is some(parent) { path.push(@nodes[parent]) }
  path
}

// Returns the nodes that share a small cell with a pose.
pub fn Tree.near(self, pose: Pose) -> List<Int> {
  var found = List<Int>()
  for level in 0..=2 {
    var cell = @cell_of(pose, level, none)
    if @by_cell.get(cell) is some(index) { found.push(index) }
    for gate in 0..@gates.size {
      cell.gate_ahead = gate
      if @by_cell.get(cell) is some(index) { found.push(index) }
    }
  }

  found
}

// Grows until it has this many nodes, or there's nowhere new to go.
pub fn Tree.grow(edit self, ground: Ground, size: Int) {
  rates = driver.hitch_rates(ground.rig)
  while @nodes.size < size {
    (_, index) = @queue.pop((a, b) => a < b) else return
    if @nodes[index].is_settled { continue }
    @nodes[index].is_settled = true
    for gear in Gear.all {
      for turn in turns {
        if @move(ground, index, gear, turn, rates) is some(child) { @offer(child) }
      }
    }
  }
}

// Keeps a node if it's the cheapest in its cell. One that's settled stays, as it may have children.
fn Tree.offer(edit self, take node: Node) {
  cost = node.cost
  index = @by_cell.get_or_insert(@cell_of(node.pose, node.level, node.gate_ahead), @nodes.size)
  if index == @nodes.size {
    @nodes.push(node)
  } else if cost < @nodes[index].cost and not @nodes[index].is_settled {
    @nodes[index] = node
  } else {
    return
  }

  @queue.push((cost, index), (a, b) => a < b)
}

// Returns where one move takes the rig, or none if it can't be made.
fn Tree.move(self, ground: Ground, parent: Int, gear: Gear, turn: F64, rates: List<F64>?) -> Node? {
  rig = ground.rig
  from = @nodes[parent]
  changes_gear = from.gear is not none and from.gear != gear
  if changes_gear and (from.parent is none or from.gear_changes == max_gear_changes) { return none }

  length = move_length * @grain * F64(1 << max(from.level - 1, 0))
  steps = floor(length / max(min(1.0, rig.tractor.wheelbase / 2.0), length / 8.0) + 0.5)
  distance = gear.sign * @time.sign * length / F64(steps)
  lock = lock_share * rig.steering_limit.tan() / rig.tractor.wheelbase
  sharpest = min(lock, 1.0 / length)

  var node = Node { ..from, parent, gear, turn, is_settled: false }, room = 0.0
  for step in 0..steps {
    // Trailers that are pushed have to be steered, or they would fold.
    curvature = if distance > 0.0 or rig.trailers.is_empty() {
      turn * sharpest
    } else {
      arc = turn * min(sharpest, sharpest_backing(rig))
      driver.backing_curvature(rig, node.pose, arc, try rates).clamp(-lock, lock)
    }

    before = node.pose.axles[0].at
    node.pose = rig.roll(node.pose, curvature, distance)
    room = ground.room(node.pose, if step + 1 == steps { max_room } else { comfortable_room })
    if room < 0.0 or is_folded(ground, node.pose) { return none }
    if node.gate_ahead is some(gate)
        and @gates[gate].is_crossed(:inward, before, node.pose.axles[0].at) {
      node.gate_ahead = none
    }

    crowding = max(1.0 - room / comfortable_room, 0.0)
    node.cost += distance.abs() * (cost_per_meter(rig, gear) + 2.0 * crowding * crowding)
  }

  if @has_strayed(ground, node) { return none }
  node.cost += 0.2 * length * turn * turn
  node.cost += if changes_gear {
    gear_change_cost
  } else {
    steering_change_cost * (turn - from.turn).abs()
  }

  node.gear_changes += Int(changes_gear)
  node.level = level_for(ground, node.pose, room)
  node
}

fn is_folded(ground: Ground, pose: Pose) -> Bool {
  for index, trailer in ground.rig.trailers {
    if pose.hitch_angle(index).abs() > 0.95 * trailer.hitch_limit { return true }
  }

  ground.own_room(pose, 0.1) < 0.0
}

// A rig stays on the ground, and near its gate until it has gone in.
fn Tree.has_strayed(self, ground: Ground, node: Node) -> Bool {
  at = node.pose.axles[0].at
  gate = node.gate_ahead else return not ground.covers(at)
  @gates[gate].opening().distance_to(at) > ground.rig.rough_length() + 10.0
}

// Backing is harder with each trailer.
fn cost_per_meter(rig: Rig, gear: Gear) -> F64 {
  if gear is :forward { 1.0 } else { 1.5 + 0.5 * F64(rig.trailers.size) }
}

// Returns the sharpest arc that the last trailer is asked to back along.
fn sharpest_backing(rig: Rig) -> F64 {
  var sharpest = F64.infinity()
  for trailer in rig.trailers {
    sharpest = min(sharpest, min(0.7 * trailer.hitch_limit, 0.9).tan() / trailer.body.wheelbase)
  }

  sharpest / F64(rig.trailers.size).sqrt()
}

// Cells double in width with each level. They're small where it's tight, so that narrow ways are
// found, and large in the open, so that it's crossed quickly.
fn level_for(ground: Ground, pose: Pose, room: F64) -> Int {
  if room < 0.4 { return 0 }
  if room < max_room - 0.001 { return 1 }
  spare = ground.distance_to(pose.axles[0].at) - ground.rig.rough_length()
  2 + floor(max(spare / 16.0, 1.0).log2())
}

fn Tree.cell_of(self, pose: Pose, level: Int, gate_ahead: Int?) -> Cell {
  width = @grain * cell_width * F64(1 << level) / 2.0
  (tractor, last) = (pose.axles[0], pose.axles[pose.axles.size - 1])
  angle = tau / F64(headings)
  Cell {
    level,
    x: floor(tractor.at.x / width),
    y: floor(tractor.at.y / width),
    heading: floor(tractor.heading / angle + 0.5).floor_mod(headings),
    bend: floor((tractor.heading - last.heading) / (2.0 * angle * @grain) + 0.5),
    gate_ahead,
  }
}
