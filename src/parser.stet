// Reads a plan file. README.md describes the format.
import ./gates { Gate }
import ./geometry { Point, Shape, toward }
import ./plans { Leg, Obstacle, Plan, Route, Slot, Trip, default_corner_radius }
import ./rigs { Axle, Body, Rig, Trailer }
import ./rounding { ceil }
import ./statements { Statement, max_meters }
import ./tracks { Gear }

// Slots may overlap by this many meters, since the step of an angled row has to be rounded.
const overlap_tolerance = 0.02

// A statement with those that belong to it, such as a rig with its tractor and trailers.
data Block { head: Statement, parts: List<Statement> = [] }

type Draft {
  plan: Plan = Plan {},
  has_margin: Bool = false,
  slots_by_name: Map<Text, List<Text>> = Map(),  // what the name of each slot or row stands for
}

pub fn parse(input: [u8]) -> Plan {
  var draft = Draft {}

  // Entries and exits are read last, so that they can come before their slots in the file.
  for block in blocks_of(input).sorted_by(block => block.head.keyword is "entry" | "exit") {
    draft.add(block)
  }

  draft.plan
}

// Reads entries and exits as they would be read in a plan that has this slot.
pub fn parse_routes(input: [u8], name: Str, shape: Shape) -> Slot {
  var draft = Draft {}
  draft.slots_by_name[name] = [name]
  draft.plan.slots[name] = Slot { shape }
  for block in blocks_of(input) { draft.add(block) }
  draft.plan.slots.values()[0]
}

fn blocks_of(input: [u8]) -> List<Block> {
  var blocks = List<Block>()
  for statement in statements.split(input) {
    heads: List<Str> = match statement.keyword {
      "tractor" | "trailer" => ["rig"]
      "forward" | "reverse" => ["route", "entry", "exit"]
      else => []
    }

    if heads.is_empty() {
      blocks.push(Block { head: statement })
    } else if blocks.last() is some(last) and heads.has(last.head.keyword) {
      blocks[blocks.size - 1].parts.push(statement)
    } else {
      fail statement.mistake("`{statement.keyword}` belongs under `{heads.join("` or `")}`")
    }
  }

  blocks
}

fn Draft.add(edit self, block: Block) {
  var head = copy block.head
  match head.keyword {
    "margin" => @set_margin(edit head)
    "fence" => @add_fence(edit head)
    "gate" => @add_gate(edit head)
    "post" => {
      name = head.next("a name")
      shape = Shape.circle(head.point("at"), head.number("radius", 0.0, max_meters))
      @plan.obstacles.push(Obstacle { kind: :post, name, shape })
    }
    "parked" => {
      name = head.next("a name")
      @plan.obstacles.push(Obstacle { kind: :parked, name, shape: read_rectangle(edit head) })
    }
    "slot" => {
      name = head.next("a name")
      shape = read_rectangle(edit head)
      @add_slot(head, name, shape)
    }
    "row" => @add_row(edit head)
    "rig" => @add_rig(edit head, block.parts)
    "route" => {
      name = head.next("a name")
      @plan.through_routes.push(read_trip(edit head, name, block.parts, none))
    }
    "entry" | "exit" => return @add_slot_routes(head, block.parts)
    else => fail head.mistake("`{head.keyword}` isn't a statement")
  }

  head.finish()
}

fn Draft.set_margin(edit self, edit line: Statement) {
  if @has_margin { fail line.mistake("there's already a margin") }
  word = line.next("a distance")
  meters = line.parse_number(word, "margin", 0.0, max_meters)

  // Round up, but not for the error in a float such as 0.07.
  @plan.margin = ceil((meters * 1000.0).round_to(6))
  @has_margin = true
}

fn Draft.add_fence(edit self, edit line: Statement) {
  name = line.next("a name")
  if name.has(',') { fail line.mistake("`fence` needs a name before its points") }
  words = line.rest()
  corners = words.map(word => line.parse_point(word))
  if corners.size < 2 { fail line.mistake("`fence` needs at least two points") }
  for end in 1..corners.size {
    shape = Shape.segment(corners[end - 1], corners[end])
    @plan.obstacles.push(Obstacle { kind: :fence, name, shape })
  }
}

fn Draft.add_gate(edit self, edit line: Statement) {
  name = line.next("a name")
  if @plan.gates.any(other => other.name == name) {
    fail line.mistake("there's already a gate named {name}")
  }

  middle = Axle(line.point("at"), line.heading())
  var gate = Gate { name, middle, width: line.number("width", 0.5, max_meters) }
  if line.has("only") {
    gate.only = match line.value("only") {
      "in" => :inward
      "out" => :outward
      else => fail line.mistake("`only` must be followed by `in` or `out`")
    }
  }

  for post in gate.posts() {
    @plan.obstacles.push(Obstacle { kind: :gate, name, shape: Shape.circle(post, 0.0) })
  }

  @plan.gates.push(gate)
}

fn read_rectangle(edit line: Statement) -> Shape {
  end = line.point("at")
  axis = toward(line.heading())
  length = line.number("length", 0.5, max_meters)
  Shape.rectangle(end, axis, length, line.number("width", 0.5, max_meters))
}

fn Draft.add_row(edit self, edit line: Statement) {
  row = line.next("a name")
  count = line.value("count").to_int() else fail line.mistake("count must be a whole number")
  if count < 1 { fail line.mistake("count must be at least 1") }
  step = line.point("step")
  if step.length() * F64(count - 1) > max_meters {
    fail line.mistake("the row is longer than {max_meters} m")
  }

  first = read_rectangle(edit line)
  var names = List<Text>()
  for index in 0..count {
    name = "{row}{index + 1}"
    @add_slot(line, name, Shape { ..first, center: first.center + step * F64(index) })
    names.push(name)
  }

  @name_slots(line, row, names)
}

// Slots that overlap are refused, since they would count the same ground twice.
fn Draft.add_slot(edit self, line: Statement, name: Str, shape: Shape) {
  @name_slots(line, name, [name])
  inside = Shape {
    ..shape,
    half_length: shape.half_length - overlap_tolerance,
    half_width: shape.half_width - overlap_tolerance,
  }

  for other, slot in @plan.slots {
    if inside.gap(slot.shape) == 0.0 { fail line.mistake("slot {name} overlaps slot {other}") }
  }

  @plan.slots[name] = Slot { shape }
}

fn Draft.name_slots(edit self, line: Statement, name: Str, take slots: List<Text>) {
  if name.has(',') { fail line.mistake("the name of a slot can't have a comma") }
  if @slots_by_name.has(name) {
    fail line.mistake("there's already a slot or a row named {name}")
  }

  @slots_by_name[name] = slots
}

fn Draft.add_rig(edit self, edit head: Statement, parts: [Statement]) {
  name = head.next("a name")
  if @plan.rigs.any(other => other.name == name) {
    fail head.mistake("there's already a rig named {name}")
  }

  if parts.is_empty() or parts[0].keyword != "tractor" {
    fail head.mistake("a rig begins with a `tractor` line")
  }

  var line = copy parts[0]
  tractor = read_body(edit line)
  steering_limit = line.number("steering", 1.0, 80.0).to_radians()
  line.finish()

  var rig = Rig { name, tractor, steering_limit, trailers: [] }
  for towing, part in parts[1..] { rig.trailers.push(read_trailer(part, rig.body(towing))) }
  @plan.rigs.push(rig)
}

fn read_trailer(take line: Statement, towing: Body) -> Trailer {
  if line.keyword != "trailer" { fail line.mistake("a rig has only one tractor") }
  body = read_body(edit line)
  hitch_offset = line.number("hitch", -towing.wheelbase, towing.wheelbase)
  if hitch_offset >= body.wheelbase {
    fail line.mistake("a trailer's axle must be behind the axle that tows it")
  }

  hitch_limit = line.number("fold", 1.0, 120.0).to_radians()
  line.finish()
  Trailer { body, hitch_offset, hitch_limit }
}

fn read_body(edit line: Statement) -> Body {
  Body {
    wheelbase: line.number("wheelbase", 0.5, 50.0),
    width: line.number("width", 0.5, 50.0),
    front_overhang: line.number("front", 0.0, 50.0),
    rear_overhang: line.number("rear", 0.0, 50.0),
  }
}

// Each slot reads the route for itself, since `@` and `park` mean a different place for each.
fn Draft.add_slot_routes(edit self, take head: Statement, legs: [Statement]) {
  name = head.next("a name")
  var served = Set<Text>()
  for group in head.value("for").split(',') {
    slots = @slots_by_name.get(group) else fail head.mistake("there's no slot or row `{group}`")
    served.extend(slots)
  }

  for slot_name in served {
    edit slot = @plan.slots.get(slot_name) else panic("only slots that exist are named")
    var line = copy head
    if head.keyword == "entry" {
      slot.entries.push(read_trip(edit line, name, legs, slot))
    } else {
      slot.exits.push(read_route(line, name, legs, slot))
    }

    line.finish()
  }
}

fn read_trip(edit head: Statement, name: Str, legs: [Statement], slot: read Slot?) -> Trip {
  from = head.value("from")
  start = Axle(read_place(head, from, slot), head.heading())
  Trip { start, route: read_route(head, name, legs, slot) }
}

fn read_route(head: Statement, name: Str, legs: [Statement], slot: read Slot?) -> Route {
  if legs.is_empty() {
    fail head.mistake("`{head.keyword}` needs a `forward` or `reverse` line")
  }

  Route { name, legs: legs.map(line => read_leg(line, slot)) }
}

fn read_leg(take line: Statement, slot: read Slot?) -> Leg {
  gear = Gear.from_name(line.keyword) else panic("only legs are put under a route")
  var leg = Leg { gear, corner_radius: default_corner_radius, waypoints: [] }
  if line.has("radius") { leg.corner_radius = line.number("radius", 0.5, max_meters) }

  words = line.rest()
  if words.is_empty() { fail line.mistake("`{line.keyword}` needs a waypoint") }
  for word in words {
    if leg.parks_in is not none {
      fail line.mistake("`park` must be the last waypoint on its line")
    }

    if word == "park" {
      leg.parks_in = slot?.shape else fail line.mistake("a `route` has no slot to park in")
    } else {
      leg.waypoints.push(read_place(line, word, slot))
    }
  }

  leg
}

// Reads a point, which is measured from the slot's mouth if it begins with `@`.
fn read_place(line: Statement, word: Str, slot: read Slot?) -> Point {
  offset = word.strip_prefix("@") else return line.parse_point(word)
  mouth = slot?.mouth() else fail line.mistake("a `route` has no slot to measure `{word}` from")
  mouth + line.parse_point(offset)
}
