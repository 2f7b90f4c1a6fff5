// How close a moving body comes to an obstacle, both at its steps and between them. Distances are
// in whole millimeters here, rounded down, so that the bookkeeping is exact.
import ./geometry { Shape }
import ./tracks { Track, is_within_a_stride, stride_mm }

pub type Millimeters = Int where 0 <= it <= 1_000_000_000

// Every moment is within half a step of a pose, so a body may come this much closer than it's seen.
const allowance = stride_mm / 2

// The clearance is what's left after the allowance, so it's below 0 if the two touch.
pub data Approach { step: Size, clearance: Int }

// Touching is too close even if no margin was asked for.
pub fn is_too_close(clearance: Int, margin: Millimeters) -> Bool {
  clearance <= 0 or clearance < margin
}

// Returns the room that a body is sure to have from half a step before an outline to half a step
// after it.
pub spec fn room(outline: Shape, obstacle: Shape) -> Int {
  gap_mm(outline, obstacle) - (stride_mm + 1) / 2
}

// All that the claims about a track assume of geometry, which is only tested: if no corner of a
// body moves as far as a stride, then its gap to the obstacle shrinks by no more than a stride.
pub spec fn gap_follows_corners(outlines: [Shape], obstacle: Shape) -> Bool {
  every step in 1..outlines.size {
    if is_within_a_stride(outlines[step - 1], outlines[step]) {
      gap_mm(outlines[step], obstacle) >= gap_mm(outlines[step - 1], obstacle) - stride_mm
    }
  }
}

// What `approach` assumes is true of every body on every track.
pub proof fn track_closes_gradually(track: Track, obstacle: Shape) {
  claim every body in 0..=track.rig.trailers.size {
    if track.outlines(body) returns outlines and gap_follows_corners(outlines, obstacle) {
      closes_gradually(outlines, obstacle)
    }
  }
}

// Given a body's outline at each step, returns where it first comes too close to an obstacle, or
// else where it comes closest. Returns none if it always has more than `range` beyond the margin.
pub fn approach(
  outlines: [Shape],
  obstacle: Shape,
  margin: Millimeters,
  range: Millimeters,
) -> Approach? {
  // The answer is a gap that was really measured, less half a stride.
  claim if result is some(found) {
    found.step < outlines.size
      and 2 * (gap_mm(outlines[found.step], obstacle) - found.clearance) == stride_mm
  }

  claim if result is some(found) { found.clearance <= margin + range }

  // Unless the body is found to be too close, it has at least the room that's reported, at every
  // step and for half a stride on either side of it.
  claim if closes_gradually(outlines, obstacle) {
    every outline in outlines {
      match result {
        some(found) => found.clearance < max(margin, 1)
          or 2 * gap_mm(outline, obstacle) - stride_mm >= 2 * found.clearance
        none => 2 * gap_mm(outline, obstacle) - stride_mm > 2 * (margin + range)
      }
    }
  }

  var closest: Approach? = none, smallest_gap = margin + range + allowance + 1, step = 0
  while step < outlines.size {
    invariant smallest_gap
      == if closest is some(found) {
        found.clearance + allowance
      } else {
        margin + range + allowance + 1
      }

    invariant if closes_gradually(outlines, obstacle) {
      every passed in 0..min(step, outlines.size) {
        gap_mm(outlines[passed], obstacle) >= smallest_gap
      }
    }

    gap = gap_mm(outlines[step], obstacle)
    if gap < smallest_gap {
      smallest_gap = gap
      closest = Approach { step, clearance: gap - allowance }
      if is_too_close(gap - allowance, margin) { return closest }
    }

    // Skip the steps in which the body can't have come any closer than it already has.
    step += 1 + (gap - smallest_gap) / stride_mm
  }

  closest
}

// The gap can't shrink by more than a stride in a step, since no part of the body moves farther.
pub spec fn closes_gradually(outlines: [Shape], obstacle: Shape) -> Bool {
  every from in 0..outlines.size {
    every to in from..outlines.size {
      gap_mm(outlines[to], obstacle) >= gap_mm(outlines[from], obstacle) - (to - from) * stride_mm
    }
  }
}

// A gap of over 1,000 km is understated, which is safe.
fn gap_mm(outline: Shape, obstacle: Shape) -> Millimeters {
  (outline.gap(obstacle) * 1000.0).floor().to_int_clamped(0, 1_000_000_000)
}
