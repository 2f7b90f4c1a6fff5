// The openings by which rigs come into the yard and leave it.
import ./geometry { Point, Shape }
import ./rigs { Axle, Pose, Rig }
import ./tracks { Track }

// What's on a gate's line is outside it. The nanometer keeps a float's error from deciding that.
const max_outer_depth = 1e-9

pub type Direction = inward | outward

// `middle` is the middle of the opening, and faces into the yard.
pub data Gate { name: Text, middle: Axle, width: F64, only: Direction? = none }

pub fn Gate.posts(self) -> [Point; 2] {
  across = @middle.facing.perpendicular() * (@width / 2.0)
  [@middle.at - across, @middle.at + across]
}

pub fn Gate.opening(self) -> Shape { Shape.segment(@posts()[0], @posts()[1]) }

pub fn Gate.allows(self, direction: Direction) -> Bool { @only is none or @only == direction }

// Returns how far a spot is inside the gate's line, which is negative on the outer side.
pub fn Gate.depth(self, spot: Point) -> F64 { @middle.facing.dot(spot - @middle.at) }

// Returns the depth of the part of a rig that's farthest in.
pub fn Gate.rig_depth(self, rig: Rig, pose: Pose) -> F64 {
  var deepest = -F64.infinity()
  for outline in rig.outlines(pose) {
    for corner in outline.corners() { deepest = max(deepest, @depth(corner)) }
  }

  deepest
}

// Says whether a straight move goes between the posts, in this direction.
pub fn Gate.is_crossed(self, direction: Direction, from: Point, to: Point) -> Bool {
  (outer, inner) = match direction {
    :inward => (from, to)
    :outward => (to, from)
  }

  (before, after) = (@depth(outer), @depth(inner))
  if not before <= max_outer_depth < after { return false }
  on_line = outer.mix(inner, (max_outer_depth - before) / (after - before))
  @middle.facing.cross(on_line - @middle.at).abs() < @width / 2.0
}

// Says whether a straight move goes between the posts of any gate, either way.
pub fn passes_any(gates: [Gate], from: Point, to: Point) -> Bool {
  gates.any(gate => gate.is_crossed(:inward, from, to) or gate.is_crossed(:outward, from, to))
}

// Says whether a rig is partly in by this gate from outside, with its nose or with its tail. The
// first body that stands in the opening is then led from the outer side, by the tractor's rear axle
// or by its hitch. A rig whose nose or tail only pokes out of the yard is led from the inner side.
pub fn Gate.is_straddled(self, rig: Rig, pose: Pose) -> Bool {
  body = rig.outlines(pose).find_where(outline => outline.gap(@opening()) == 0.0) else return false
  axle = pose.axles[body]
  lead = if body == 0 { axle.at } else { axle.at + axle.facing * rig.body(body).wheelbase }
  @depth(lead) <= max_outer_depth and @rig_depth(rig, pose) > max_outer_depth
}

pub fn straddles_any(gates: [Gate], rig: Rig, pose: Pose) -> Bool {
  gates.any(gate => gate.is_straddled(rig, pose))
}

// Says whether a rig comes in by one of the gates, or leaves by one. With no gates, it needn't.
// gating.stet says how the search keeps to this.
pub fn are_used(gates: [Gate], track: Track, direction: Direction) -> Bool {
  claim result == keeps_to_gates(track, gates, direction)

  if gates.is_empty() { return true }
  step = outermost_passing(gates, track, direction) else return false
  gates.any(gate => gate.is_used(track, direction, step))
    and not straddles_any(gates, track.rig, outer_pose(track, direction))
}

// Returns the start of a way in, or the end of a way out.
fn outer_pose(track: Track, direction: Direction) -> read Pose {
  track.pose(if direction is :inward { 0 } else { track.steps.size })
}

// Returns the first step of a way in that passes a gate, or the last such step of a way out.
fn outermost_passing(gates: [Gate], track: Track, direction: Direction) -> Int? {
  claim match result {
    some(step) => 0 <= step < track.steps.size
      and passes_a_gate(track, gates, step)
      and is_outermost(track, gates, direction, step)
    none => every step in 0..track.steps.size { not passes_a_gate(track, gates, step) }
  }

  var found: Int? = none
  for step in 0..track.steps.size {
    if passes_any(gates, track.pose(step).axles[0].at, track.pose(step + 1).axles[0].at) {
      found = step
      if direction is :inward { break }
    }
  }

  found
}

fn Gate.is_used(self, track: Track, direction: Direction, step: Int) -> Bool {
  require 0 <= step < track.steps.size
  claim result == goes_through(track, self, direction, step)

  @allows(direction)
    and @rig_depth(track.rig, outer_pose(track, direction)) <= max_outer_depth
    and @is_crossed(direction, track.pose(step).axles[0].at, track.pose(step + 1).axles[0].at)
}

pub spec fn keeps_to_gates(track: Track, gates: [Gate], direction: Direction) -> Bool {
  opaque
  outer_end = if direction is :inward { 0 } else { track.steps.size }
  gates.size == 0
    or ((any step in 0..track.steps.size {
      is_outermost(track, gates, direction, step)
        and any gate in gates { goes_through(track, gate, direction, step) }
    })
      and every gate in gates {
        if gate.is_straddled(track.rig, track.pose(outer_end)) returns straddles { not straddles }
      })
}

// The tractor's rear axle passes no gate before this step of a way in, or after it on a way out.
spec fn is_outermost(track: Track, gates: [Gate], direction: Direction, step: Int) -> Bool {
  every other in 0..track.steps.size {
    if (if direction is :inward { other < step } else { other > step }) {
      not passes_a_gate(track, gates, other)
    }
  }
}

spec fn passes_a_gate(track: Track, gates: [Gate], step: Int) -> Bool {
  any gate in gates {
    passes(track, gate, :inward, step) or passes(track, gate, :outward, step)
  }
}

// The gate is open in this direction, and the rig passes it at this step. The whole rig is on its
// outer side at the start of a way in, or at the end of a way out.
spec fn goes_through(track: Track, gate: Gate, direction: Direction, step: Int) -> Bool {
  outer_end = if direction is :inward { 0 } else { track.steps.size }
  (gate.only is none or gate.only == direction)
    and (if gate.rig_depth(track.rig, track.pose(outer_end)) returns depth { depth <= 1e-9 })
    and passes(track, gate, direction, step)
}

// The tractor's rear axle goes between the gate's posts.
spec fn passes(track: Track, gate: Gate, direction: Direction, step: Int) -> Bool {
  0 <= step < track.steps.size
    and track.pose(step).axles.first() is some(from)
    and track.pose(step + 1).axles.first() is some(to)
    and gate.is_crossed(direction, from.at, to.at)
}
