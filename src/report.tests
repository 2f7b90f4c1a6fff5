import random
import ./driver
import ./geometry { Point, point }
import ./model { Polygon, Thing, bodies, distance, is_inside, offset, rectangle }
import ./parser
import ./readouts { rows_in, verdicts_in }
import ./rigs { Axle, Body, Pose }
import ./samples { between, double, semi, truck }
import ./tracks { Gear, Track }

test "the summary has a row for the usable slots, even if there are none" {
  verdicts: Map<Text, Verdict> = Map.of_pairs([("B", :untried), ("C", :trapped), ("A", :untried)])
  expect summary_rows(semi(), verdicts).map(row => row.join("|"))
    == ["semi|usable|0 of 3|", "semi|trapped|1 of 3|C", "semi|untried|2 of 3|B A"]
}

test "a rig with nowhere to go is told so" {
  expect write(Plan { rigs: [semi()] }, 20).text().contains("\nThere are no routes to try.\n")
}

// A rig backs from `start` until its last axle is at `stop`, and then drives out by `way_out`.
data Bay { name: Text, polygon: Polygon, start: Axle, stop: Point, way_out: List<Point> }

// A plan, both as its text and as the model sees it.
data Yard { text: Text, rig: Rig, margin: Int, things: List<Thing> = [], bays: List<Bay> = [] }

fn spell(spot: Point) -> Text { "{spot.x},{spot.y}" }

fn spell_body(body: Body) -> Text {
  "wheelbase {body.wheelbase} width {body.width}"
    + " front {body.front_overhang} rear {body.rear_overhang}"
}

fn spell_rig(rig: Rig) -> Text {
  var text = "rig {rig.name}\ntractor {spell_body(rig.tractor)} steering 40\n"
  for trailer in rig.trailers {
    text.add("trailer {spell_body(trailer.body)} hitch {trailer.hitch_offset} fold 70\n")
  }

  text
}

// Adds a slot with an entry and an exit, each of which is sometimes too short or off its line.
fn Yard.add_bay(edit self, edit rng: random.Rng, name: Str, mouth: Point, heading: F64) {
  length = if @rig.trailers.size > 1 { 28.0 } else { 18.0 }
  (width, degrees) = (between(edit rng, 3.0, 4.0), heading.to_degrees())
  start = offset(mouth, heading, 1.0 - length + between(edit rng, -4.0, 1.0), 0.0)
  stop = offset(mouth, heading, length - between(edit rng, 2.8, 4.0), between(edit rng, -0.3, 0.3))
  corner = offset(mouth, heading, between(edit rng, -length, -10.0), 0.0)
  end = offset(corner, heading, between(edit rng, -20.0, -8.0), between(edit rng, -9.0, 9.0))
  @text.add("""
    slot {name} at {spell(mouth)} heading {degrees} length {length} width {width}
    entry in for {name} from {spell(start)} heading {degrees - 180.0}
      reverse @{spell(stop - mouth)}
    exit out for {name}
      forward {spell(corner)} {spell(end)}

    """)
  @bays.push(Bay {
    name,
    polygon: rectangle(mouth, heading, 0.0, length, width),
    start: Axle(start, (degrees - 180.0).to_radians()),
    stop,
    way_out: [corner, end],
  })
}

// Adds a post, a fence with a bend in it, or a parked trailer.
fn Yard.add_obstacle(edit self, edit rng: random.Rng, name: Str, at: Point) {
  heading = between(edit rng, 0.0, 6.0)
  match rng.below(3) {
    0 => {
      radius = F64(rng.below(3)) * 0.3
      @text.add("post {name} at {spell(at)} radius {radius}\n")
      @things.push(Thing { label: "post {name}", polygon: [at; 4], radius })
    }
    1 => {
      (from, to) = (offset(at, heading, 6.0, 0.0), offset(at, heading, 0.0, 6.0))
      @text.add("fence {name} {spell(from)} {spell(at)} {spell(to)}\n")
      @things.push(Thing { label: "fence {name}", polygon: [from, from, at, at] })
      @things.push(Thing { label: "fence {name}", polygon: [at, at, to, to] })
    }
    else => {
      @text.add("parked {name} at {spell(at)} heading {heading.to_degrees()} length 8 width 2.6\n")
      polygon = rectangle(at, heading, 0.0, 8.0, 2.6)
      @things.push(Thing { label: "parked trailer {name}", polygon })
    }
  }
}

// Returns a yard of two slots side by side, at any angle, with two obstacles near the way to them.
fn random_yard(edit rng: random.Rng) -> Yard {
  rig = [truck(), semi(), double()][rng.below(3)]
  margin = rng.below(3) * 300
  var yard = Yard { text: "margin {F64(margin) / 1000.0}\n{spell_rig(rig)}", rig, margin }

  mouth = point(between(edit rng, -900.0, 900.0), between(edit rng, -900.0, 900.0))
  heading = between(edit rng, 0.0, 6.0)
  yard.add_bay(edit rng, "A", mouth, heading)
  yard.add_bay(edit rng, "B", offset(mouth, heading, 0.0, 4.0), heading)
  for name in ["x", "y"] {
    at = offset(mouth, heading, between(edit rng, -50.0, 20.0), between(edit rng, -12.0, 16.0))
    yard.add_obstacle(edit rng, name, at)
  }

  yard
}

// Returns none if the driver gives up.
fn Yard.drive(self, start: Pose, gear: Gear, waypoints: [Point]) -> Track? {
  var track = Track(@rig, start)
  driver.follow(edit track, gear, waypoints, 12.0) catch _ { return none }
  track
}

fn spell_meters(millimeters: Int) -> Text { (F64(millimeters / 10) / 100.0).to_fixed(2) }

// The clearances that a row should list, and each one that a brief row may give, if several tie.
data Room { listed: List<Text>, tightest: List<Text> }

fn spell_tenths(millimeters: Int) -> Text { (F64(millimeters / 100) / 10.0).to_fixed(1) }

// Returns none if something is too close.
fn Yard.room(self, bay: Bay, track: Track) -> Room? {
  if model.self_hit(track) is not none { return none }

  full = @bays
    .filter(other => other.name != bay.name)
    .map(other => Thing { label: "slot {other.name}", polygon: other.polygon })
  clearances = model.clearances(track, @things + full)
  var listed = List<Text>(), tightest = List<Text>()
  for label, millimeters in clearances {
    if millimeters <= 0 or millimeters < @margin { return none }
    if millimeters <= @margin + 2000 { listed.push("{spell_meters(millimeters)} {label}") }
    if millimeters == clearances.values().min() {
      tightest.push("{spell_tenths(millimeters)} {label}")
    }
  }

  if not listed.is_empty() { return Room { listed: listed.sorted(), tightest } }
  Room {
    listed: ["all over {spell_meters(@margin + 2000)}"],
    tightest: ["all over {spell_tenths(@margin + 2000)}"],
  }
}

fn Bay.is_clear(self, track: Track, steps: Int) -> Bool {
  bodies(track, steps).all(body => distance(body, @polygon) > 0.0)
}

fn Bay.holds(self, track: Track) -> Bool {
  rig = bodies(track, track.steps.size)
  rig.last_items(max(rig.size - 1, 1)).all(body => body.all(corner => is_inside(corner, @polygon)))
}

// Returns a slot's verdict, and the clearances of its entry and its exit if they pass.
fn Yard.judge(self, bay: Bay) -> (Str, Room?, Room?) {
  entry = @drive(@rig.straight_pose(bay.start), :reverse, [bay.stop])
    else return ("unreachable", none, none)
  room_in = @room(bay, entry)
  if room_in is none or not bay.is_clear(entry, 0) or not bay.holds(entry) {
    return ("unreachable", none, none)
  }

  exit = @drive(entry.end(), :forward, bay.way_out) else return ("trapped", room_in, none)
  room_out = @room(bay, exit)
  if room_out is none or not bay.is_clear(exit, exit.steps.size) {
    return ("trapped", room_in, none)
  }

  ("usable", room_in, room_out)
}

// Returns the clearances on a maneuver's line of the report, or none if it has none.
fn printed_room(report: Str, slot: Str, maneuver: Str) -> List<Text>? {
  rows = rows_in(report)
  row = try rows.first_where(it => it.slot == slot and it.maneuver == maneuver)
  if row.has_failed() { return none }
  row.outcome.split_text(", ").map(item => copy item).sorted()
}

fn without_clearances(report: Str) -> List<Text> {
  report.lines().map(line => {
    if line.contains("FAILED") or not line.contains("°") { return copy line }
    parts = line.split_text("°").list()
    parts[..parts.size - 1].join("°")
  })
}

test "a report's verdicts and clearances are those of a plain model" (seed: u64) {
  var rng = random.new(seed)
  yard = random_yard(edit rng)
  report = write(parser.parse(yard.text), 20).text()
  brief = write(parser.parse(yard.text), 20, :brief).text()
  for bay in yard.bays {
    (verdict, room_in, room_out) = yard.judge(bay)
    expect verdicts_in(report, bay.name) == [verdict]
    for (maneuver, room) in [("entry in", room_in), ("exit out", room_out)] {
      expect printed_room(report, bay.name, maneuver) == room?.listed
      if room is some(passed) {
        expect printed_room(brief, bay.name, maneuver) is some([only]) and passed.tightest.has(only)
      }
    }
  }

  expect without_clearances(brief) == without_clearances(report)
}
