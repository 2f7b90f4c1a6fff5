// Searches for a way from a gate into each slot, and back out. It only proposes routes, which are
// then tried as drawn ones are.
import parallel
import ./fitting { fit, to_centimeters }
import ./gates { Direction }
import ./geometry { Point, Shape }
import ./ground { Ground }
import ./parser
import ./plans { Finding, Leg, Plan, Route, Slot, Trip, default_corner_radius }
import ./rehearsals { Stage }
import ./rigs { Axle, Pose, Rig }
import ./sketches { Roads, Sketch, parked }
import ./survey { obstacles_for, try_entry, try_exit, verdict_on, visits_to }
import ./tracks { Gear }
import ./trees { Node, Time, Tree }

// How hard to look: the grain and size of a slot's tree, how many sketches to try, and how many
// steps of rehearsal they share. Work is counted and not timed, so that a report never varies.
data Effort { grain: F64, nodes: Int, sketches: Int, steps: Int }

const efforts = [
  Effort { grain: 0.5, nodes: 4000, sketches: 3, steps: 200_000 },
  Effort { grain: 0.5, nodes: 25_000, sketches: 8, steps: 600_000 },
]

// The search for one slot. It knows nothing of any other slot's, so `--slot` can't change it.
type Search { plan: read Plan, rig: read Rig, roads: [Roads], name: Str, slot: read Slot }

// A route that passed, the plan lines for it, and where it left the rig.
data Way<T> { route: T, lines: Text, end: Pose }

// Searches for each slot that asks for it, unless its drawn routes make it usable.
pub fn search(plan: Plan, rig: Rig) -> Map<Text, Finding> {
  wanted = plan.slots.filter_map((name, slot) => {
    if slot.is_searched and verdict_on(visits_to(plan, rig, name, slot)) is not :usable {
      (copy name, copy slot)
    } else {
      none
    }
  })

  if wanted.is_empty() { return Map() }
  roads = parallel.map(
    Direction.all,
    direction => Roads(ground_for(plan, rig, none, direction), plan.gates, direction),
  )
  Map.of_pairs(
    parallel.map(
      wanted,
      ((name, slot)) => (copy name, Search { plan, rig, roads, name, slot }.finding()),
    )
  )
}

fn ground_for(plan: Plan, rig: Rig, slot: Str?, direction: Direction) -> Ground {
  Ground(rig, obstacles_for(plan, slot, direction).map(obstacle => obstacle.shape), plan.margin)
}

fn Search.finding(self) -> Finding {
  var trapped = Finding {}, dead_ends = List<Pose>()

  // If the rig can't get out after parking in one gear, it may after the other.
  var gears: List<Gear> = Gear.all
  while @way_in(gears) is some(entry) {
    finding = Finding { entries: [entry.route], lines: entry.lines }
    if @way_out(entry.end) is some(exit) {
      return Finding { ..finding, exits: [exit.route], lines: entry.lines + exit.lines }
    }

    if @slot.exits.first_where(route => @leaves(entry.end, route)) is some(drawn) {
      return Finding { ..finding, exits: [drawn] }
    }

    if trapped.entries.is_empty() { trapped = finding }
    dead_ends.push(entry.end)
    legs = entry.route.route.legs
    gears.retain(gear => gear != legs[legs.size - 1].gear)
  }

  for drawn in @slot.entries {
    end = @enters(drawn) else continue
    if dead_ends.any(other => (other.axles[0].at - end.axles[0].at).length() < 0.1) { continue }
    if @way_out(end) is some(exit) {
      return Finding { entries: [drawn], exits: [exit.route], lines: exit.lines }
    }

    dead_ends.push(end)
  }

  trapped
}

fn Search.way_in(self, gears: [Gear]) -> Way<Trip>? {
  roots = gears.flat_map(gear => parked(@rig, @slot.shape, gear))
  @way(:inward, roots, sketch => {
    start = sketch.start.axles[0]
    from = "from {spell(to_centimeters(start.at))} heading {start.heading.to_degrees().round_to(9) + 0.0}"
    lines = "entry found-{@rig.name} for {@name} {from}\n{spell_legs(sketch.legs)}"
    trip = (try @read(lines)).entries[0]
    Way { end: try @enters(trip), route: trip, lines }
  })
}

fn Search.way_out(self, start: Pose) -> Way<Route>? {
  @way(:outward, [Node { pose: start }], sketch => {
    lines = "exit found-{@rig.name} for {@name}\n{spell_legs(sketch.legs)}"
    route = (try @read(lines)).exits[0]
    if @leaves(start, route) { Way { end: start, route, lines } } else { none }
  })
}

fn Search.way<T: Owned>(self, direction: Direction, roots: [Node], judge: fn(Sketch) -> T?) -> T? {
  ground = ground_for(@plan, @rig, @name, direction)
  stage = Stage { ground, slot: @slot.shape, direction, pace: 1.0 }
  time: Time = if direction is :inward { :backward } else { :onward }
  var tried = List<Sketch>()
  for effort in efforts {
    var tree = Tree(ground, time, effort.grain, roots, []), budget = effort.steps
    tree.grow(ground, effort.nodes)
    for sketch in @roads[Int(direction)].sketches(@rig, @slot.shape, tree, effort.sketches) {
      if budget <= 0 or tried.has(sketch) { continue }
      if fit(stage, sketch, edit budget, judge) is some(way) { return way }
      tried.push(sketch)
    }
  }

  none
}

// Returns where an entry leaves the rig, if it passes.
fn Search.enters(self, trip: Trip) -> Pose? {
  entry = try_entry(@plan, @rig, @name, @slot.shape, trip)
  if entry.has_passed() { entry.track.end() } else { none }
}

fn Search.leaves(self, start: Pose, route: Route) -> Bool {
  try_exit(@plan, @rig, @name, @slot.shape, start, route).has_passed()
}

// A found route is read back from its lines, so it's just what they give when they're pasted in.
// Returns none if a point is beyond what a plan may give.
fn Search.read(self, lines: Str) -> Slot? {
  parser.parse_routes(lines, @name, @slot.shape) catch _ { none }
}

fn spell_legs(legs: [Leg]) -> Text {
  var lines = ""
  for leg in legs {
    var words: List<Text> = [leg.gear.name]
    if leg.corner_radius != default_corner_radius { words.push("radius {leg.corner_radius}") }
    words.append(leg.waypoints.map(spell))
    if leg.parks_in is not none { words.push("park") }
    lines.add("  {words.join(" ")}\n")
  }

  lines
}

fn spell(spot: Point) -> Text { "{spot.x},{spot.y}" }
