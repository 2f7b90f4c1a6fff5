import random
import ./samples { at_origin, between, double, driven_track, random_obstacle, semi }

test "the room is the least gap to any obstacle, less the margin and 2 cm" (seed: u64) {
  var rng = random.new(seed)
  track = driven_track(edit rng)
  spread = [15.0, 40.0, 3000.0][rng.below(3)]
  shapes = List.filled_by(8, index => {
    offset = point(rng.normal(), rng.normal()) * if index < 4 { 15.0 } else { spread }
    random_obstacle(edit rng, track.start.axles[0].at + offset).shape
  })

  margin = 1 + rng.below(3) * 700
  ground = Ground(track.rig, shapes, margin)
  for step in 0..=track.steps.size by 20 {
    gaps =
      track.rig.outlines(track.pose(step)).flat_map(body => shapes.map(shape => body.gap(shape)))
    gap = gaps.min() else panic("there are shapes")
    (room, expected) = (ground.room(track.pose(step), max_room), gap - F64(margin + 20) / 1000.0)
    expect if gap > 0.0 { room.is_near(min(expected, max_room), 1e-6) } else { room < 0.0 }
  }
}

test "the deeper a rig is in an obstacle, the less room it has" {
  y = each(1.5, 1.3, 1.0, 0.2)
  ground = Ground(semi(), [Shape.segment(point(-50.0, y), point(50.0, y))], 100)
  expect ground.room(at_origin(semi()), 1.0).is_near(y - 1.3 - 0.12, 1e-9)
}

test "a rig's own room is between the bodies that are tested against each other" {
  post = Shape.circle(point(0.0, 50.0), 0.0)
  expect Ground(semi(), [post], 0).own_room(at_origin(semi()), 2.0).is_near(2.0, 1e-9)
  expect Ground(double(), [post], 0).own_room(at_origin(double()), 2.0).is_near(0.71, 1e-6)
}
