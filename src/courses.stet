// The line that a rig tries to follow: straight runs between waypoints, joined by arcs.
import ./geometry { Point, Shape, toward }

// An arc at a sharper corner would pass nowhere near its waypoint.
const sharpest_corner = F64(136).to_radians()

// Waypoints that are closer than this, in meters, are one place, with no direction between them.
const same_place = 0.01

// A course's end is made straight for the first of these lengths over which it very nearly is. The
// second is for a course that ends in a curve. A last run of 10 m is left alone, even if rounding
// has made it a little shorter.
const straight_ends = [10.0 - 1e-6, 1.0]

// Where waypoints are each up to 5 cm off a line, none is this far from the run between two others.
const max_wobble = 0.15

pub data Station { at: Point, facing: Point }

// A straight run or an arc, which begins `start` meters along its course.
type Piece { start: F64, from: Station, curvature: F64 }

pub type Course { pieces: List<Piece> = [], pub readonly length: F64 = 0.0 }

// Rounds each corner to `radius`, or to less where the runs beside it are too short for that.
// Returns none if the waypoints double back.
pub fn Course.through(waypoints: [Point], radius: F64) -> Course? {
  given = without_repeats(waypoints)
  points = with_straight_end(given)
  if doubles_back(given) or doubles_back(points) { return none }

  runs = List.filled_by(points.size - 1, index => points[index + 1] - points[index])
  turns = turns_at(points)
  cuts = corner_cuts(runs, turns, radius)
  var course = Course {}
  for index, run in runs {
    facing = run / run.length()
    (cut, turn) = (cuts[index + 1], turns[index + 1])
    straight = max(run.length() - cuts[index] - cut, 0.0)  // Rounding can take it just below 0.
    course.add(Station { at: points[index] + facing * cuts[index], facing }, 0.0, straight)
    if cut > 1e-9 {
      curvature = (turn / 2.0).tan() / cut
      start = Station { at: points[index + 1] - facing * cut, facing }
      course.add(start, curvature, turn / curvature)
    }
  }

  course
}

// Returns the place that's `distance` meters along. Past its end, a course goes straight on.
pub fn Course.station(self, distance: F64) -> Station {
  require distance >= 0.0, @length > 0.0

  piece = @pieces[@pieces_begun(distance) - 1]
  Station { at, facing } = piece.from
  along = distance - piece.start
  if piece.curvature == 0.0 { return Station { at: at + facing * along, facing } }

  half_turn = toward(along * piece.curvature / 2.0)
  chord = facing.rotate(half_turn)
  Station {
    at: at + chord * (2.0 * half_turn.y / piece.curvature),
    facing: chord.rotate(half_turn),
  }
}

// Returns how far along the course a moving spot is, given that it was just at `from`. It looks as
// far as `reach` ahead, since a rig drives past a small jog without ever going along it.
pub fn Course.progress_of(self, spot: Point, from: F64, reach: F64) -> F64 {
  var nearest = @level_with(spot, from)
  for piece in @pieces[@pieces_begun(from)..] {
    if piece.start > from + reach { break }
    other = @level_with(spot, piece.start)
    if @distance_to(spot, other) < @distance_to(spot, nearest) { nearest = other }
  }

  nearest
}

// Returns how far two courses are the same.
pub fn Course.shared_length(self, other: Course) -> F64 {
  for index, piece in @pieces {
    theirs = other.pieces.get(index) else break
    if piece != theirs { return min(piece.start, theirs.start) }
  }

  min(@length, other.length)
}

// Returns the distance to a spot from the place that's this far along.
pub fn Course.distance_to(self, spot: Point, along: F64) -> F64 {
  (spot - @station(along).at).length()
}

// Moves on from a place by as much as the spot is ahead of it, but not past the end.
fn Course.level_with(self, spot: Point, from: F64) -> F64 {
  Station { at, facing } = @station(from)
  min(from + max(facing.dot(spot - at), 0.0), @length)
}

fn Course.pieces_begun(self, distance: F64) -> Int {
  @pieces.partition_point(piece => piece.start <= distance)
}

fn Course.add(edit self, from: Station, curvature: F64, length: F64) {
  @pieces.push(Piece { start: @length, from, curvature })
  @length += length
}

// Returns how much the arc at each point takes from the runs on either side of it.
fn corner_cuts(runs: [Point], turns: [F64], radius: F64) -> List<F64> {
  wanted = turns.map(turn => radius * (turn.abs() / 2.0).tan())
  var cuts = copy wanted
  for index, run in runs {
    both = wanted[index] + wanted[index + 1]
    if both <= run.length() { continue }
    for end in [index, index + 1] {
      cuts[end] = min(cuts[end], wanted[end] * run.length() / both)
    }
  }

  cuts
}

fn turns_at(points: [Point]) -> List<F64> {
  List.filled_by(points.size, index => {
    if not 0 < index < points.size - 1 { return 0.0 }
    angle_between(points[index] - points[index - 1], points[index + 1] - points[index])
  })
}

fn angle_between(from: Point, to: Point) -> F64 { from.cross(to).atan2(from.dot(to)) }

fn doubles_back(points: [Point]) -> Bool {
  turns_at(points).any(turn => turn.abs() >= sharpest_corner)
}

// The driver looks past the end of a course, along its last run. If that's short, a centimeter's
// error in a waypoint would point it meters to one side.
fn with_straight_end(points: [Point]) -> List<Point> {
  end = points[points.size - 1]
  for length in straight_ends {
    from = points.find_last_where(spot => (end - spot).length() >= length) else 0
    if from + 2 >= points.size { break }
    line = Shape.segment(points[from], end)
    if points[from..].all(spot => line.distance_to(spot) <= max_wobble) {
      // The first run keeps its length, since that may limit the radius of the corner before it.
      run = min((points[from + 1] - points[from]).length(), 2.0 * line.half_length)
      return without_repeats(points[..from + 1] + [points[from] + line.axis * run, end])
    }
  }

  copy points
}

fn without_repeats(waypoints: [Point]) -> List<Point> {
  var points = List<Point>()
  for waypoint in waypoints {
    if points.last() is some(last) and (waypoint - last).length() < same_place { continue }
    points.push(waypoint)
  }

  points
}
