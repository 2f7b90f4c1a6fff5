// Whether a rig runs into itself. Bodies that are hitched together are left to their hitch's limit.
import ./geometry { Shape, point }
import ./rigs { Axle, Pose, Rig }
import ./tracks { Track, stride_mm }

// Every moment is within half a step of a pose, and both bodies move, so they may come a whole
// stride closer than they're seen. The nanometer keeps a float's error from deciding about a pair
// that's built just that far apart.
pub const hitting_gap = F64(stride_mm) / 1000.0 + 1e-9

// Two bodies of one rig, and the step at which they hit each other.
pub data Hit { step: Int, front: Int, back: Int }

pub fn first_hit(track: Track) -> Hit? {
  claim match result {
    some(hit) => is_first_hit(hit, track)
    none => keeps_apart(track)
  }

  rig = track.rig
  tested = tested_pairs(rig)
  if tested.is_empty() { return none }

  for step in 0..track.steps.size + 1 {
    invariant keeps_apart_before(track, step)

    outlines = rig.outlines(track.pose(step))

    // These tie the search over outlines to the rule, which speaks of the rig and its pose.
    prove identical(hitting_gap, 0.04 + 1e-9)
    prove every a in 0..=rig.trailers.size {
      every b in 0..=rig.trailers.size {
        are_close(outlines, a, b) == are_within_4_cm(rig, track.pose(step), a, b)
      }
    }

    (front, back) = tested.first_where(pair => are_close(outlines, pair.0, pair.1)) else continue
    return Hit { step, front, back }
  }

  none
}

// Returns each pair of bodies that could be said to hit each other, nearest the front first.
pub fn tested_pairs(rig: Rig) -> List<(Int, Int)> {
  claim lists_pairs_before(rig, result, rig.trailers.size + 1, 0)

  // A plan gives no heights, so a pair that's too close even here is taken to pass one over the
  // other. A track's own start won't do, since an exit may begin bent.
  straight = rig.outlines(rig.straight_pose(Axle(point(0.0, 0.0), 0.0)))
  var tested = List<(Int, Int)>()
  for front in 0..straight.size {
    for back in front + 2..straight.size {
      invariant lists_pairs_before(rig, tested, front, back)

      if not are_close(straight, front, back) { tested.push((front, back)) }
    }
  }

  tested
}

// The list has just the tested pairs that come before this one, in order from the front.
spec fn lists_pairs_before(rig: Rig, listed: [(Int, Int)], front: Int, back: Int) -> Bool {
  (every pair in listed { is_tested(rig, pair.0, pair.1) and pair < (front, back) })
    and (every a in 0..=rig.trailers.size {
      every b in 0..=rig.trailers.size {
        if is_tested(rig, a, b) and (a, b) < (front, back) { listed.has((a, b)) }
      }
    })
    and every later in 0..listed.size {
      every earlier in 0..later { listed[earlier] < listed[later] }
    }
}

fn are_close(outlines: [Shape], front: Int, back: Int) -> Bool {
  outlines[front].is_within(outlines[back], hitting_gap)
}

// Those bodies hit at that step. None did earlier, nor did a pair nearer the front at that step.
pub spec fn is_first_hit(hit: Hit, track: Track) -> Bool {
  0 <= hit.step <= track.steps.size
    and hits(track.rig, track.pose(hit.step), hit.front, hit.back)
    and keeps_apart_before(track, hit.step)
    and every front in 0..=hit.front {
      every back in 0..=track.rig.trailers.size {
        if hits(track.rig, track.pose(hit.step), front, back) {
          front == hit.front and back >= hit.back
        }
      }
    }
}

// No two bodies hit each other at any step before this one.
pub spec fn keeps_apart_before(track: Track, end: Int) -> Bool {
  every step in 0..min(end, track.steps.size + 1) {
    every front in 0..=track.rig.trailers.size {
      every back in 0..=track.rig.trailers.size {
        not hits(track.rig, track.pose(step), front, back)
      }
    }
  }
}

// No two bodies hit each other, from the start of the track to its end.
pub spec fn keeps_apart(track: Track) -> Bool {
  opaque
  keeps_apart_before(track, track.steps.size + 1)
}

spec fn hits(rig: Rig, pose: Pose, front: Int, back: Int) -> Bool {
  is_tested(rig, front, back) and are_within_4_cm(rig, pose, front, back)
}

// Two bodies aren't hitched together, and aren't within 4 cm when the rig stands straight.
spec fn is_tested(rig: Rig, front: Int, back: Int) -> Bool {
  0 <= front
    and front + 1 < back <= rig.trailers.size
    and if rig.straight_pose(Axle(point(0.0, 0.0), 0.0)) returns straight {
      not are_within_4_cm(rig, straight, front, back)
    }
}

// A nanometer is allowed for the error in a float.
spec fn are_within_4_cm(rig: Rig, pose: Pose, front: Int, back: Int) -> Bool {
  if rig.outline(pose, front) returns ahead {
    if rig.outline(pose, back) returns behind { ahead.is_within(behind, 0.04 + 1e-9) }
  }
}
