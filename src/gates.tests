import math { tau }
import random
import ./geometry { point, toward }
import ./model
import ./tracks { Gear }
import ./samples { at_origin, between, double, driven_track, extreme, semi, truck }

// This shares no geometry with the program. Going in, the left post is on the left.
fn model_says_used(track: Track, gate: Gate, direction: Direction) -> Bool {
  Axle { at, heading, .. } = gate.middle
  left = model.offset(at, heading, 0.0, gate.width / 2.0)
  right = model.offset(at, heading, 0.0, -gate.width / 2.0)
  outside = model.rectangle(at, heading, 900.0, 0.0, 1800.0)

  var path = List.filled_by(track.steps.size + 1, steps => track.pose(steps).axles[0].at)
  var outer_end = 0
  if direction is :outward {
    path.reverse()
    outer_end = track.steps.size
  }

  var comes_through = false
  for step in 1..path.size {
    (from, to) = (path[step - 1], path[step])
    if model.is_inside(from, outside)
        and model.distance([from, from, to, to], [left, left, right, right]) == 0.0 {
      comes_through = true
    }
  }

  comes_through
    and model.bodies(track, outer_end)
      .all(body => body.all(corner => model.is_inside(corner, outside)))
}

test "a gate counts just when a plain model says that it does" (seed: u64) {
  var rng = random.new(seed)
  track = driven_track(edit rng)
  for _ in 0..30 {
    axle = track.pose(rng.below(track.steps.size + 1)).axles[0]
    at = axle.at + point(rng.normal(), rng.normal()) * 3.0
    heading = axle.heading + F64(rng.below(2)) * 3.14 + 0.5 * rng.normal()
    gate = Gate { name: "g", middle: Axle(at, heading), width: between(edit rng, 4.0, 12.0) }

    // The program measures at the step after the crossing, which is the same unless a post is hit.
    if track.outlines(0).any(body => gate.posts().any(post => body.distance_to(post) == 0.0)) {
      continue
    }

    for direction in Direction.all {
      expect are_used([gate], track, direction) == model_says_used(track, gate, direction)
    }
  }
}

// Returns the track of a rig that roams for about 100 m, mostly forward.
fn roaming_track(edit rng: random.Rng) -> Track {
  rig = [truck(), semi(), double()][rng.below(3)]
  var track = Track(rig, at_origin(rig))
  for _ in 0..6 {
    gear: Gear = if rng.chance(0.7) { :forward } else { :reverse }
    curvature = between(edit rng, -0.1, 0.1)
    for _ in 0..rng.below(1500) {
      _ = track.advance(gear, curvature, 1.0) catch :hitch(_) { break }
    }
  }

  track
}

// Returns the corners of a yard with wings of any shape, counterclockwise.
fn winged_yard(edit rng: random.Rng, middle: Point) -> List<Point> {
  first = between(edit rng, 0.0, tau)
  List.filled_by(7, corner => {
    middle + toward(first + tau * F64(corner) / 7.0) * extreme(edit rng, 8.0, 50.0)
  })
}

// A ray from a spot that's inside crosses the sides an odd number of times.
fn is_in_yard(spot: Point, corners: [Point]) -> Bool {
  var is_inside = false
  for index, from in corners {
    to = corners[(index + 1) % corners.size]
    if (from.y > spot.y) != (to.y > spot.y)
        and spot.x < from.x + (to.x - from.x) * (spot.y - from.y) / (to.y - from.y) {
      is_inside = not is_inside
    }
  }

  is_inside
}

// Each side of the yard is one wide gate, so that the rig may cross it anywhere.
test "in a yard of any shape, a way in starts outside and a way out ends outside" (seed: u64) {
  var rng = random.new(seed)
  track = roaming_track(edit rng)
  for _ in 0..60 {
    near = track.pose(rng.below(track.steps.size + 1)).axles[0].at
    corners = winged_yard(edit rng, near + point(rng.normal(), rng.normal()) * 15.0)
    gates = List.filled_by(corners.size, index => {
      side = corners[(index + 1) % corners.size] - corners[index]
      middle = Axle(corners[index] + side / 2.0, side.x.atan2(-side.y))
      Gate { name: "g{index}", middle, width: side.length() }
    })

    for (direction, steps) in [(Direction.inward, 0), (Direction.outward, track.steps.size)] {
      if not are_used(gates, track, direction) or hits_a_post(track, corners) { continue }
      expect model.bodies(track, steps).all(body => body.all(spot => not is_in_yard(spot, corners)))
    }
  }
}

fn hits_a_post(track: Track, posts: [Point]) -> Bool {
  for steps in 0..=track.steps.size {
    for body in track.rig.outlines(track.pose(steps)) {
      if posts.any(post => body.distance_to(post) <= 0.02) { return true }
    }
  }

  false
}
