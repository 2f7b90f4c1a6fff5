// Searches for a way from a gate into each slot, and back out. It only proposes routes, which are
// then tried as drawn ones are.
import ./fitting { fit, most_promising }
import ./gates { Direction }
import ./ground { Ground }
import ./parser
import ./plans { Finding, Plan, Route, Slot, Trip }
import ./rehearsals { Stage }
import ./rigs { Pose, Rig }
import ./roads { Roads }
import ./sketches { Sketch }
import ./spelling { spell_entry, spell_exit }
import ./stands { parked }
import ./survey { obstacles_for, try_entry, try_exit, verdict_on, visits_to }
import ./tracks { Gear }
import ./trees { Node, Time, Tree }

// How hard to look for one route. Work is counted and not timed, so that a report never varies.
data Effort {
  nodes: Int,      // the size of the slot's tree
  grain: F64,      // how fine that tree is
  rehearsed: Int,  // how many of its sketches are rehearsed
  fitted: Int,     // how many of those are then mended
  steps: Int,      // how many steps of rehearsal each may take
}

const quick = Effort { nodes: 4000, grain: 0.5, rehearsed: 30, fitted: 2, steps: 60_000 }
const wide = Effort { nodes: 15_000, grain: 0.5, rehearsed: 80, fitted: 5, steps: 80_000 }
const fine = Effort { nodes: 25_000, grain: 0.3, rehearsed: 150, fitted: 6, steps: 100_000 }

// In each round the roads grow to a size, and the slots that aren't done yet are tried again.
const rounds: List<(Int, List<Effort>)> = [
  (40_000, [quick]),
  (250_000, [quick, wide]),
  (1_000_000, [quick, fine]),
]

// The search for one slot. It knows nothing of any other slot's, so `--slot` can't change it.
type Search {
  plan: read Plan,
  rig: read Rig,
  roads: [Roads],
  effort: Effort,
  name: Str,
  slot: read Slot,
}

// A found entry, its plan lines, and where it leaves the rig.
data WayIn { trip: Trip, lines: Text, end: Pose }

data WayOut { route: Route, lines: Text }

// What has been found for a slot so far. It has at most one way in that parks in each gear.
data Progress { name: Text, ways_in: List<WayIn> = [], finding: Finding = Finding {} }

// Searches for each slot that asks for it, unless its drawn routes make it usable.
pub fn search(plan: Plan, rig: Rig) -> Map<Text, Finding> {
  // No other slot is searched for, so without `--find` none is.
  claim every name, _ in result { plan.slots.get(name) is some(slot) and slot.is_searched }
  claim every name, slot in plan.slots {
    result.has(name)
      == (slot.is_searched and verdict_on(visits_to(plan, rig, name, slot)) is not :usable)
  }

  var findings = Map<Text, Finding>()
  for name, slot in plan.slots {
    if slot.is_searched and verdict_on(visits_to(plan, rig, name, slot)) is not :usable {
      findings[name] = Finding {}
    }
  }

  if findings.is_empty() { return findings }
  var wanted = findings.keys().map(name => Progress { name })
  advance_all(plan, rig, edit wanted)
  for progress in wanted {
    edit finding = findings.get(progress.name) else panic("only those were searched for")
    finding = progress.finding
  }

  findings
}

fn advance_all(plan: Plan, rig: Rig, edit wanted: [Progress]) {
  slots = plan.slots.map((_, slot) => slot.shape)
  var roads = Direction.all.map(
    direction => Roads(ground_for(plan, rig, none, direction), plan.gates, direction, slots)
  )
  for (road_nodes, efforts) in rounds {
    if wanted.all(progress => progress.is_done()) { return }
    roads.parallel_each((_, edit road) => road.grow(scaled_for(rig, road_nodes)))
    wanted.parallel_each((_, edit progress) => {
      name = copy progress.name
      slot = plan.slots.get(name) else panic("it's one of the plan's")
      for effort in efforts {
        if progress.is_done() { break }
        Search { plan, rig, roads, effort, name, slot }.advance(edit progress)
      }
    })
  }
}

fn Progress.is_done(self) -> Bool { @finding.is_round_trip() }

// Work takes time and memory for each body, so a longer rig gets less of it.
fn scaled_for(rig: Rig, work: Int) -> Int { work * 2 / max(rig.body_count(), 2) }

fn ground_for(plan: Plan, rig: Rig, slot: Str?, direction: Direction) -> Ground {
  Ground(rig, obstacles_for(plan, slot, direction).map(obstacle => obstacle.shape), plan.margin)
}

fn Search.advance(self, edit progress: Progress) {
  @try_found_entries(edit progress)
  if progress.is_done() { return }
  if @round_trip_by_drawn_entry(progress.ways_in) is some(finding) { progress.finding = finding }
}

// Looks for an exit after each entry that earlier searches found, and then after new ones.
fn Search.try_found_entries(self, edit progress: Progress) {
  for entry in copy progress.ways_in {
    progress.consider(@finding_after(entry))
    if progress.is_done() { return }
  }

  while not progress.is_done() and @another_way_in(progress.ways_in) is some(entry) {
    progress.consider(@finding_after(entry))
    progress.ways_in.push(entry)
  }
}

// Until there's a round trip, the first entry that was found is the one to show.
fn Progress.consider(edit self, take finding: Finding) {
  if @finding.entry is none or finding.is_round_trip() { @finding = finding }
}

// If the rig can't get out after parking in one gear, it may after the other, so long as the roads
// out come near the slot at all.
fn Search.another_way_in(self, known: [WayIn]) -> WayIn? {
  gears = Gear.all.filter(gear => known.all(way => way.parking_gear() != gear))
  if gears.is_empty() { return none }
  if not known.is_empty() and not @roads_for(:outward).comes_near(@slot.shape) { return none }
  @way_in(gears)
}

// Adds a found exit to a found entry, or else a drawn one, if any passes.
fn Search.finding_after(self, entry: WayIn) -> Finding {
  if @way_out(entry.end) is some(exit) {
    return Finding { entry: entry.trip, exit: exit.route, lines: entry.lines + exit.lines }
  }

  drawn: read Route? = @slot.exits.first_where(route => @leaves(entry.end, route))
  Finding { entry: entry.trip, exit: drawn, lines: entry.lines }
}

// A drawn entry may reach a place that no found one does, and have a way out from there.
fn Search.round_trip_by_drawn_entry(self, found: [WayIn]) -> Finding? {
  var dead_ends = found.map(way => way.end.axles[0].at)
  for trip in @slot.entries {
    end = @end_of(trip) else continue
    if dead_ends.any(spot => (spot - end.axles[0].at).length() < 0.1) { continue }
    if @way_out(end) is some(exit) {
      return Finding { entry: trip, exit: exit.route, lines: exit.lines }
    }

    dead_ends.push(end.axles[0].at)
  }

  none
}

fn WayIn.parking_gear(self) -> Gear { @trip.route.legs[@trip.route.legs.size - 1].gear }

fn Search.roads_for(self, direction: Direction) -> read Roads { @roads[Int(direction)] }

fn Search.way_in(self, gears: [Gear]) -> WayIn? {
  roots = gears.map(gear => parked(@rig, @slot.shape, gear))
  @way(:inward, roots, sketch => {
    lines = spell_entry(sketch, @rig.name, @name)
    trip = (try @read(lines)).entries[0]
    WayIn { end: try @end_of(trip), trip, lines }
  })
}

fn Search.way_out(self, start: Pose) -> WayOut? {
  @way(:outward, [[Node { pose: start }]], sketch => {
    lines = spell_exit(sketch, @rig.name, @name)
    route = (try @read(lines)).exits[0]
    if @leaves(start, route) { WayOut { route, lines } } else { none }
  })
}

// Each list of roots gets a tree of its own, so that one kind of route can't crowd out another.
fn Search.way<T: Owned>(
  self,
  direction: Direction,
  roots: [List<Node>],
  judge: fn(Sketch) -> T?,
) -> T? {
  roads = @roads_for(direction)
  if not roads.comes_near(@slot.shape) { return none }

  ground = ground_for(@plan, @rig, @name, direction)
  stage = Stage { ground, slot: @slot.shape, direction, pace: 1.0 }
  time: Time = if direction is :inward { :backward } else { :onward }
  var sketches = List<Sketch>()
  for poses in roots {
    var tree = Tree(ground, time, @effort.grain, poses, [])
    tree.grow(ground, scaled_for(@rig, @effort.nodes))
    candidates = roads.sketches(@slot.shape, tree, @effort.rehearsed)
    sketches.append(most_promising(stage, candidates, @effort.fitted))
  }

  for sketch in sketches.sorted_by(sketch => sketch.cost) {
    if fit(stage, sketch, scaled_for(@rig, @effort.steps), judge) is some(way) { return way }
  }

  none
}

// Returns where an entry leaves the rig, if it passes.
fn Search.end_of(self, trip: Trip) -> Pose? {
  entry = try_entry(@plan, @rig, @name, @slot.shape, trip)
  if entry.has_passed() { entry.track.end() } else { none }
}

fn Search.leaves(self, start: Pose, route: Route) -> Bool {
  try_exit(@plan, @rig, @name, @slot.shape, start, route).has_passed()
}

// A found route is read back from its lines, so it's just what they give when they're pasted in.
// Returns none if a point is beyond what a plan may give.
fn Search.read(self, lines: Str) -> Slot? {
  parser.parse_routes(lines, @name, @slot.shape) catch _ { none }
}
