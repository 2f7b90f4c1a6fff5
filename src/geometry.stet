// Shapes on the ground, and the distances between them. Lengths are in meters, x runs east and y
// runs north. A heading is in radians, counterclockwise from east.
import vectors { Vec2 }

pub type Point = Vec2<F64>

pub fn point(x: F64, y: F64) -> Point { Vec2 { x, y } }

// Returns the unit vector for a heading.
pub fn toward(heading: F64) -> Point { point(heading.cos(), heading.sin()) }

// All the ground within `radius` of a rectangle. A length of fence is a rectangle with no width,
// and a post is one with nothing but a radius.
pub data Shape {
  center: Point,
  axis: Point,  // a unit vector along the length
  half_length: F64,
  half_width: F64,
  radius: F64 = 0.0,
}

// Returns the rectangle that starts with the middle of one end at `end`, and runs along `axis`.
pub fn Shape.rectangle(end: Point, axis: Point, length: F64, width: F64) -> Shape {
  half_length = length / 2.0
  Shape { center: end + axis * half_length, axis, half_length, half_width: width / 2.0 }
}

pub fn Shape.circle(center: Point, radius: F64) -> Shape {
  Shape { center, axis: point(1.0, 0.0), half_length: 0.0, half_width: 0.0, radius }
}

pub fn Shape.segment(from: Point, to: Point) -> Shape {
  axis = (to - from).normalize() else return Shape.circle(from, 0.0)
  Shape.rectangle(from, axis, (to - from).length(), 0.0)
}

// Returns the smallest upright rectangle that holds some shapes.
pub fn Shape.around(shapes: [Shape]) -> Shape {
  require shapes.size > 0

  var (low, high) = shapes[0].bounds()
  for shape in shapes {
    (low, high) = (low.min(shape.bounds().0), high.max(shape.bounds().1))
  }

  half = (high - low) / 2.0
  Shape { center: low + half, axis: point(1.0, 0.0), half_length: half.x, half_width: half.y }
}

// Returns the rectangle's corners in order around it, beginning with the two at its starting end.
pub fn Shape.corners(self) -> [Point; 4] {
  along = @axis * @half_length
  across = @axis.perpendicular() * @half_width
  near = @center - along
  far = @center + along
  [near + across, near - across, far - across, far + across]
}

// Returns the southwest and northeast corners of the smallest upright box around the shape.
pub fn Shape.bounds(self) -> (Point, Point) {
  reach = point(@half_extent(point(1.0, 0.0)) + @radius, @half_extent(point(0.0, 1.0)) + @radius)
  (@center - reach, @center + reach)
}

// Returns the distance to a spot, which is 0 if the shape covers it.
pub fn Shape.distance_to(self, spot: Point) -> F64 {
  max(@rectangle_distance_to(spot) - @radius, 0.0)
}

// Returns the distance between two shapes, which is 0 if they touch or overlap.
pub fn Shape.gap(self, other: Shape) -> F64 {
  if not @has_side_facing(other) and not other.has_side_facing(self) { return 0.0 }

  // Two rectangles that are apart are closest at a corner of one of them.
  var nearest = F64.infinity()
  for corner in other.corners() { nearest = min(nearest, @squared_distance_to(corner)) }
  for corner in @corners() { nearest = min(nearest, other.squared_distance_to(corner)) }
  max(nearest.sqrt() - @radius - other.radius, 0.0)
}

// Says whether the gap is at most `distance`. It's quicker than `gap` for shapes that are far
// apart.
pub fn Shape.is_within(self, other: Shape, distance: F64) -> Bool {
  reach = distance + @radius + other.radius
  around = Shape { ..self, half_length: @half_length + reach, half_width: @half_width + reach }
  not around.has_side_facing(other) and @gap(other) <= distance
}

// Returns the gap, but no more than `limit`. If the shapes overlap it's negative, by about as much
// as one would have to move to clear the other.
pub fn Shape.signed_gap(self, other: Shape, limit: F64) -> F64 {
  radii = @radius + other.radius
  ours = @distance_past_sides(other) - radii
  if ours >= limit { return limit }
  apart = max(ours, other.distance_past_sides(self) - radii)
  if apart >= limit { limit } else if apart > 0.0 { min(@gap(other), limit) } else { apart }
}

// Returns the point of this shape that's nearest to a rectangle, which is in both if they overlap.
pub fn Shape.nearest_point_to(self, other: Shape) -> Point {
  candidates = @crossings(other) + @corners() + other.corners()
  ours = candidates.map(spot => @clamp(spot)).min_by(spot => other.squared_distance_to(spot))
    else panic("there are corners")
  outward = other.clamp(ours) - ours
  ours + if outward.length() > @radius { outward * (@radius / outward.length()) } else { outward }
}

// Says whether another rectangle is wholly inside this one.
pub fn Shape.encloses(self, other: Shape) -> Bool {
  other.corners().all(corner => @rectangle_distance_to(corner) == 0.0)
}

// Returns the point of the rectangle that's nearest to a spot.
fn Shape.clamp(self, spot: Point) -> Point {
  along = @axis.dot(spot - @center).clamp(-@half_length, @half_length)
  across = @axis.cross(spot - @center).clamp(-@half_width, @half_width)
  @center + @axis * along + @axis.perpendicular() * across
}

// Returns where this rectangle's sides cross the lines along the other's.
fn Shape.crossings(self, other: Shape) -> List<Point> {
  (ours, theirs) = (@corners(), other.corners())
  var found = List<Point>()
  for index, from in ours {
    side = ours[(index + 1) % 4] - from
    for other_index, corner in theirs {
      line = theirs[(other_index + 1) % 4] - corner
      part = (corner - from).cross(line) / side.cross(line)  // It isn't finite if they're parallel.
      if 0.0 <= part <= 1.0 { found.push(from + side * part) }
    }
  }

  found
}

fn Shape.rectangle_distance_to(self, spot: Point) -> F64 { @squared_distance_to(spot).sqrt() }

fn Shape.squared_distance_to(self, spot: Point) -> F64 {
  offset = spot - @center
  past_end = max(@axis.dot(offset).abs() - @half_length, 0.0)
  past_side = max(@axis.cross(offset).abs() - @half_width, 0.0)
  past_end * past_end + past_side * past_side
}

// Says whether the other rectangle is wholly beyond one of this one's four sides.
fn Shape.has_side_facing(self, other: Shape) -> Bool {
  offset = other.center - @center
  @axis.dot(offset).abs() > @half_length + other.half_extent(@axis)
    or @axis.cross(offset).abs() > @half_width + other.half_extent(@axis.perpendicular())
}

// Returns the most by which the other rectangle is beyond one of this one's four sides.
fn Shape.distance_past_sides(self, other: Shape) -> F64 {
  offset = other.center - @center
  max(
    @axis.dot(offset).abs() - @half_length - other.half_extent(@axis),
    @axis.cross(offset).abs() - @half_width - other.half_extent(@axis.perpendicular()),
  )
}

// Returns how far the rectangle reaches from its center along a unit vector.
fn Shape.half_extent(self, direction: Point) -> F64 {
  @half_length * @axis.dot(direction).abs() + @half_width * @axis.cross(direction).abs()
}
