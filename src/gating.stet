// The rule for gates, as the search keeps it. The rule itself is `gates.are_used`, which judges
// every found route in the end. So a slip here can lose a route, but can't pass a bad one.
//
// A route is followed from its outer end, which is an entry's start or an exit's end, so that one
// rule serves for both. The rig has to stand outside its own gate there, and partly in by no other.
// Then the first gate that its tractor's rear axle passes has to be that one, inward.
//
// The roads begin at `stands.outside`, where a rig stands like that. They ask `passing` of each
// move until they're in, and a sketch that leaves them before then is checked by `comes_in_first`.
// Mending bends a sketch, and a rehearsal then asks less than all this, as
// `Moment.has_crossed_own_gate` explains.
import ./gates { Gate, passes_any }
import ./geometry { Point }

pub type Passing = not_yet | by_own_gate | against_rule

// Judges a straight move of a route that has yet to pass any gate.
pub fn passing(gates: [Gate], own: Gate, from: Point, to: Point) -> Passing {
  if own.is_crossed(:inward, from, to) { return :by_own_gate }
  if passes_any(gates, from, to) { :against_rule } else { :not_yet }
}

// Says whether a path from a route's outer end comes in by its own gate, before it passes any.
pub fn comes_in_first(gates: [Gate], own: Gate, path: [Point]) -> Bool {
  for end in 1..path.size {
    match passing(gates, own, path[end - 1], path[end]) {
      :not_yet => {}
      :by_own_gate => return true
      :against_rule => return false
    }
  }

  false
}
