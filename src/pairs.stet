// Whether a rig runs into itself. Bodies that are hitched together are left to their hitch's limit.
import ./geometry { point }
import ./rigs { Axle, Pose, Rig }
import ./tracks { Track }

// No two bodies hit each other at any step before this one.
pub spec fn keeps_apart_before(track: Track, end: Int) -> Bool {
  every step in 0..min(end, track.steps.size + 1) {
    every front in 0..=track.rig.trailers.size {
      every back in 0..=track.rig.trailers.size {
        not hits(track.rig, track.pose(step), front, back)
      }
    }
  }
}

// No two bodies hit each other, from the start of the track to its end.
pub spec fn keeps_apart(track: Track) -> Bool {
  opaque
  keeps_apart_before(track, track.steps.size + 1)
}

// Two bodies that aren't hitched together are within 4 cm, and aren't when the rig stands straight.
spec fn hits(rig: Rig, pose: Pose, front: Int, back: Int) -> Bool {
  0 <= front
    and front + 1 < back <= rig.trailers.size
    and are_within_4_cm(rig, pose, front, back)
    and if rig.straight_pose(Axle(point(0.0, 0.0), 0.0)) returns straight {
      not are_within_4_cm(rig, straight, front, back)
    }
}

// A nanometer is allowed for the error in a float.
spec fn are_within_4_cm(rig: Rig, pose: Pose, front: Int, back: Int) -> Bool {
  if rig.outline(pose, front) returns ahead {
    if rig.outline(pose, back) returns behind { ahead.gap(behind) <= 0.04 + 1e-9 }
  }
}
