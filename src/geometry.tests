import math { pi }
import random

// This covers x from 0 to 10, and y from -1 to 1.
fn body() -> Shape { Shape.rectangle(point(0.0, 0.0), toward(0.0), 10.0, 2.0) }

test "the gap to a post is measured to its edge" {
  expect body().gap(Shape.circle(point(5.0, 4.0), 0.5)) == 2.5
  expect body().gap(Shape.circle(point(13.0, 5.0), 0.0)) == 5.0
}

test "a post under a body touches it" {
  expect body().gap(Shape.circle(point(5.0, 0.0), 0.0)) == 0.0
}

test "a fence touches a body that it crosses, though neither has a corner in the other" {
  expect body().gap(Shape.segment(point(5.0, -9.0), point(6.0, 9.0))) == 0.0
}

test "a fence of no length is a point" {
  expect body().gap(Shape.segment(point(5.0, 3.0), point(5.0, 3.0))) == 2.0
}

test "a rectangle is enclosed only if all its corners are" {
  expect body().encloses(Shape.rectangle(point(1.0, 0.0), toward(0.0), 8.0, 1.8))
  expect not body().encloses(Shape.rectangle(point(1.0, 0.0), toward(0.02), 8.0, 1.8))
}

test "one corner outside is enough, past any side" {
  square = Shape.rectangle(point(-5.0, 0.0), toward(0.0), 10.0, 10.0)
  half = 0.5.sqrt()  // Each corner of the diamond is 1 m from its center.
  diamond = Shape { ..square, axis: toward(pi / 4.0), half_length: half, half_width: half }
  outward = toward(F64(each(0..4)) * pi / 2.0)
  expect square.encloses(Shape { ..diamond, center: outward * 3.999 })
  expect not square.encloses(Shape { ..diamond, center: outward * 4.001 })
}

test "two shapes are nearest at a corner, whichever of them it belongs to" {
  slanted = Shape.segment(point(9.0, 4.0), point(13.0, 0.0))
  pointing = Shape.segment(point(3.0, 2.0), point(3.0, 8.0))
  (fence, on_body, on_fence) = each(
    (slanted, point(10.0, 1.0), point(11.0, 2.0)),
    (pointing, point(3.0, 1.0), point(3.0, 2.0)),
  )
  expect (body().nearest_point_to(fence) - on_body).length() < 1e-12
  expect (fence.nearest_point_to(body()) - on_fence).length() < 1e-12
}

test "a post's bounds and its distance to a spot allow for its radius" {
  post = Shape.circle(point(5.0, 4.0), 1.5)
  expect post.bounds() == (point(3.5, 2.5), point(6.5, 5.5))
  expect post.distance_to(point(8.0, 8.0)) == 3.5
}

fn random_shape(edit rng: random.Rng) -> Shape {
  Shape {
    center: point(rng.float(), rng.float()) * 20.0,
    axis: toward(rng.float() * 2.0 * pi),
    half_length: F64(rng.below(4)) * 3.0,
    half_width: F64(rng.below(3)),
    radius: F64(rng.below(2)) * 0.5,
  }
}

// The distance between two convex shapes is the widest gap between their shadows on any line.
fn widest_shadow_gap(first: Shape, second: Shape) -> F64 {
  var widest = 0.0
  for turn in 0..3600 {
    line = toward(F64(turn) * pi / 1800.0)
    var first_end = -1e9, second_start = 1e9
    for corner in first.corners() { first_end = max(first_end, corner.dot(line)) }
    for corner in second.corners() { second_start = min(second_start, corner.dot(line)) }
    widest = max(widest, second_start - first_end - first.radius - second.radius)
  }

  widest
}

test "gaps agree with a search of all directions" (seed: u64) {
  var rng = random.new(seed)
  first = random_shape(edit rng)
  second = random_shape(edit rng)
  expect -1e-9 <= first.gap(second) - widest_shadow_gap(first, second) <= 0.02
}

test "two shapes are within a distance just if their gap is" (seed: u64) {
  var rng = random.new(seed)
  first = random_shape(edit rng)
  second = random_shape(edit rng)
  gap = first.gap(second)
  expect first.is_within(second, gap + 1e-9) and not first.is_within(second, gap - 1e-9)
}
