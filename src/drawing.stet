// Draws the yard, and the ground that one rig sweeps, as text with north at the top.
import ./geometry { Point, Shape, point }
import ./maneuvers { Maneuver }
import ./plans { Kind, Plan, Route }
import ./rounding { ceil, round }
import ./survey { Verdict, Visit }
import ./tracks { stride_mm }

// A character is about twice as tall as it's wide.
const cell_aspect = 2.0

// A column and a row, counted east and north from the one that's centered on the origin.
type Cell = (Int, Int)

pub type Drawing { cell_width: F64, marks: Map<Cell, Char> = Map(), failures: List<Point> = [] }

pub fn legend(plan: Plan) -> Text {
  gate = if plan.gates.is_empty() { "" } else { "= gate    " }
  """
    : swept by a tractor    . swept only by trailers    X a maneuver failed here
    # fence    {gate}O post    % parked trailer    + usable slot    - other slot
    """
}

// Chooses a scale at which the plan is at most about this many columns wide, and as tall.
pub fn Drawing.new(plan: Plan, columns: Int) -> Drawing {
  exact = extent(plan) / F64(columns)
  Drawing { cell_width: (exact * 20.0).ceil() / 20.0 }
}

// Adds the ground that a maneuver swept, as far as it got.
pub fn Drawing.add(edit self, maneuver: Maneuver) {
  track = maneuver.track
  var last_step = track.steps.size
  if maneuver.outcome is :failed(failure) {
    last_step = failure.step
    @failures.push(failure.at)
  }

  // It's enough to draw a pose for each half of a cell that the rig moves.
  steps_apart = ceil(@cell_width * 500.0 / F64(stride_mm))
  for step in 0..last_step by steps_apart { @sweep(track.rig.outlines(track.pose(step))) }
  @sweep(track.rig.outlines(track.pose(last_step)))
}

pub fn Drawing.add_visits(edit self, visits: [Visit]) {
  for visit in visits {
    @add(visit.entry)
    for exit in visit.exits { @add(exit) }
  }
}

// Draws the yard over the swept ground, and returns the picture.
pub fn Drawing.finish(take self, plan: Plan, verdicts: Map<Text, Verdict>) -> Text {
  // A character that slots share is `+` only if all of them are usable, so those are filled first.
  for is_usable in [true, false] {
    for name, slot in plan.slots {
      if (verdicts.get(name) == :usable) != is_usable { continue }
      @fill(slot.shape, mark_for(:full_slot, is_usable))
    }
  }

  for obstacle in plan.obstacles { @fill(obstacle.shape, mark_for(obstacle.kind)) }
  for gate in plan.gates { @fill(gate.opening(), mark_for(:gate)) }
  for spot in @failures { @marks[@cell_at(spot)] = 'X' }

  // Names come last, so that nothing is drawn over part of one.
  var lettered = Set<Cell>()
  for name, slot in plan.slots {
    @label(slot.shape, name, mark_for(:full_slot, verdicts.get(name) == :usable), edit lettered)
  }

  if @marks.is_empty() { "There's nothing to draw.\n" } else { @text() }
}

table mark_for(kind: Kind, is_usable: Bool = false) -> Char {
  :fence     | _     => '#'
  :post      | _     => 'O'
  :parked    | _     => '%'
  :full_slot | true  => '+'
  :full_slot | false => '-'
  :gate      | _     => '='
}

fn Drawing.sweep(edit self, outlines: [Shape]) {
  @fill(outlines[0], ':')
  for trailer in outlines[1..] {
    for cell in @cells_of(trailer) { _ = @marks.get_or_insert(cell, '.') }
  }
}

fn Drawing.fill(edit self, shape: Shape, mark: Char) {
  for cell in @cells_of(shape) { @marks[cell] = mark }
}

// Writes a name across the middle of a shape, if it fits there over nothing but the shape's mark.
// An earlier name may have a `-` or a `+` in it, which looks just like a mark, so `lettered` has
// the cells that names have taken.
fn Drawing.label(edit self, shape: Shape, name: Str, mark: Char, edit lettered: Set<Cell>) {
  letters = name.char_list()
  (middle, row) = @cell_at(shape.center)
  first = middle - letters.size / 2
  cells = @cells_of(shape).filter(cell => @marks.get(cell) == mark)
  for start in [first, first + 1] {
    span = List.filled_by(letters.size, index => (start + index, row))
    if span.any(cell => lettered.has(cell) or not cells.has(cell)) { continue }
    for index, letter in letters { @marks[span[index]] = letter }
    lettered.extend(span)
    return
  }
}

// Returns the cells whose centers a shape covers. A thin or small shape could slip between those,
// so it also gets the cells along its center line. Some may be repeated.
fn Drawing.cells_of(self, shape: Shape) -> List<Cell> {
  var cells = List<Cell>()
  (low, high) = shape.bounds()
  ((west, south), (east, north)) = (@cell_at(low), @cell_at(high))
  for row in south..=north {
    for column in west..=east {
      center = point(F64(column), F64(row) * cell_aspect) * @cell_width
      if shape.distance_to(center) < 1e-9 { cells.push((column, row)) }
    }
  }

  thickness = 2.0 * (min(shape.half_width, shape.half_length) + shape.radius)
  if thickness < @cell_height() or cells.is_empty() {
    parts = ceil(shape.half_length * 2.0 / @cell_width) + 1
    for part in -parts..=parts {
      cells.push(@cell_at(shape.center + shape.axis * (shape.half_length * F64(part) / F64(parts))))
    }
  }

  cells
}

fn Drawing.cell_height(self) -> F64 { @cell_width * cell_aspect }

fn Drawing.cell_at(self, spot: Point) -> Cell {
  (round(spot.x / @cell_width), round(spot.y / @cell_height()))
}

fn Drawing.text(self) -> Text {
  var west = Int.max_value(), east = Int.min_value(), south = west, north = east
  for (column, row), _ in @marks {
    (west, east) = (min(west, column), max(east, column))
    (south, north) = (min(south, row), max(north, row))
  }

  var text = "", label_width = 6
  for row in south..=north { label_width = max(label_width, @y_label(row).size) }
  for row in reverse south..north + 1 {
    var line = "{@y_label(row).pad_start(label_width)} |"
    for column in west..=east { line.push_char(@marks.get((column, row)) else ' ') }
    text.add("{line.trim_end()}\n")
  }

  text
    + @x_axis(west, east, label_width)
    + "A character is {@cell_width} m wide and {@cell_height()} m tall.\n"
}

fn Drawing.y_label(self, row: Int) -> Text {
  if row % 5 == 0 { "{(F64(row) * @cell_height()).round_to(1)}" } else { "" }
}

fn Drawing.x_axis(self, west: Int, east: Int, indent: Int) -> Text {
  var ticks = " ".repeat(indent) + " +", numbers = ""
  for column in west..=east {
    if column % 10 == 0 {
      numbers = "{numbers.pad_end(ticks.size)}{(F64(column) * @cell_width).round_to(1)}"
      ticks.push('|')
    } else {
      ticks.push('-')
    }
  }

  "{ticks}\n{numbers}\n"
}

// Returns the side of a square that holds the yard and its routes, with the rigs at their starts.
fn extent(plan: Plan) -> F64 {
  var shapes = plan.obstacles.map(obstacle => obstacle.shape)
  var trips = copy plan.through_routes
  for _, slot in plan.slots {
    shapes.push(slot.shape)
    shapes.append(slot.exits.flat_map(dots_at_waypoints))
    trips.extend(slot.entries)
  }

  for trip in trips {
    shapes.append(dots_at_waypoints(trip.route))
    for rig in plan.rigs { shapes.append(rig.outlines(rig.straight_pose(trip.start))) }
  }

  var low = point(F64.infinity(), F64.infinity()), high = -low
  for shape in shapes {
    (low, high) = (low.min(shape.bounds().0), high.max(shape.bounds().1))
  }

  // A plan that's empty, or has just one post, still needs a scale.
  max(max(high.x - low.x, high.y - low.y), 1.0)
}

fn dots_at_waypoints(route: Route) -> List<Shape> {
  route.legs.flat_map(leg => leg.waypoints.map(waypoint => Shape.circle(waypoint, 0.0)))
}
