import random
import ./gates { Direction, are_used, straddles_any }
import ./samples { driven_track, gate_near }

test "the search's rule for gates is the real one, if it's asked of the real steps" (seed: u64) {
  var rng = random.new(seed)
  track = driven_track(edit rng)
  for direction in Direction.all {
    var path = List.filled_by(track.steps.size + 1, steps => track.pose(steps).axles[0].at)
    if direction is :outward { path.reverse() }
    outer = track.pose(if direction is :inward { 0 } else { track.steps.size })
    for _ in 0..20 {
      gates = List.filled_by(1 + rng.below(3), _ => gate_near(edit rng, track))
      is_kept = not straddles_any(gates, track.rig, outer) and gates.any(own => {
        own.rig_depth(track.rig, outer) <= 0.0 and comes_in_first(gates, own, path)
      })

      expect is_kept == are_used(gates, track, direction)
    }
  }
}
