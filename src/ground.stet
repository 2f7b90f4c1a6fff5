// The yard as the search sees it, which tells quickly how much room a rig has in any pose. It only
// guides the search, and has no say in whether a maneuver passes.
import ./clearance { Millimeters }
import ./geometry { Point, Shape, point }
import ./pairs { hitting_gap, tested_pairs }
import ./rigs { Pose, Rig }
import ./rounding { floor }
import ./tracks { stride_mm }

// Room is measured up to this many meters.
pub const max_room = 4.0

// The ground is cut into squares at least this many meters wide, and at most this many to a side.
const min_square = 4.0
const max_squares = 128.0

pub type Ground {
  pub readonly rig: Rig,
  pairs: List<(Int, Int)>,
  pub readonly shapes: List<Shape>,
  least_gap: F64,  // the smallest gap to an obstacle that passes
  southwest: Point,
  square: F64,
  columns: Int,
  rows: Int,
  nearby: List<List<Int>>,  // for each square, the shapes in range of a body that's centered in it
}

pub fn Ground.new(rig: Rig, take shapes: List<Shape>, margin: Millimeters) -> Ground {
  require shapes.size > 0

  least_gap = F64(max(margin, 1) + stride_mm / 2) / 1000.0
  var body_radius = 0.0
  for body in 0..rig.body_count() {
    body_radius = max(body_radius, rig.body(body).length().hypot(rig.body(body).width) / 2.0)
  }

  range = body_radius + least_gap + max_room
  (low, high) = Shape.around(shapes).bounds()
  border = point(range, range) * 1.01
  size = high - low + border * 2.0
  square = max(size.max_abs_component() / max_squares, min_square)
  (columns, rows) = (floor(size.x / square) + 1, floor(size.y / square) + 1)
  var ground = Ground {
    rig,
    pairs: tested_pairs(rig),
    shapes,
    least_gap,
    southwest: low - border,
    square,
    columns,
    rows,
    nearby: List.filled(columns * rows, []),
  }

  for index in 0..ground.shapes.size { ground.file(index, range) }
  ground
}

// Returns how much closer the rig could come to an obstacle and still pass, but no more than
// `limit`. It's negative if the rig is already too close.
pub fn Ground.room(self, pose: Pose, limit: F64) -> F64 {
  require limit <= max_room

  var gap = limit + @least_gap
  for body in 0..@rig.body_count() {
    outline = @rig.outline(pose, body)
    square = @square_at(outline.center) else continue
    for index in @nearby[square] { gap = outline.signed_gap(@shapes[index], gap) }
  }

  gap - @least_gap
}

// Returns the same for the room between the rig's own bodies.
pub fn Ground.own_room(self, pose: Pose, limit: F64) -> F64 {
  var gap = limit + hitting_gap
  for (front, back) in @pairs {
    gap = @rig.outline(pose, front).signed_gap(@rig.outline(pose, back), gap)
  }

  gap - hitting_gap
}

// Returns the distance from a spot to the nearest shape, or 0 if there's one in range.
pub fn Ground.open_distance(self, spot: Point) -> F64 {
  if @square_at(spot) is some(square) and not @nearby[square].is_empty() { return 0.0 }
  var nearest = F64.infinity()
  for shape in @shapes { nearest = min(nearest, shape.distance_to(spot)) }
  nearest
}

// Lists a shape under each square that has a point within range of it.
fn Ground.file(edit self, index: Int, range: F64) {
  shape = @shapes[index]
  (low, high) = shape.bounds()
  (west, south) = @column_and_row(low - point(range, range))
  (east, north) = @column_and_row(high + point(range, range))
  for row in south..=north {
    for column in west..=east {
      middle = @southwest + point(F64(column) + 0.5, F64(row) + 0.5) * @square
      if shape.distance_to(middle) <= range + @square * F64(0.5).sqrt() {
        @nearby[row * @columns + column].push(index)
      }
    }
  }
}

fn Ground.square_at(self, spot: Point) -> Int? {
  (column, row) = @column_and_row(spot)
  if 0 <= column < @columns and 0 <= row < @rows { row * @columns + column } else { none }
}

fn Ground.column_and_row(self, spot: Point) -> (Int, Int) {
  offset = (spot - @southwest) / @square
  (floor(offset.x), floor(offset.y))
}
