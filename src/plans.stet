// What the manager gives: the yard, the rigs and their routes.
import ./clearance { Millimeters }
import ./gates { Gate }
import ./geometry { Point, Shape }
import ./rigs { Axle, Rig }
import ./tracks { Gear }

pub const default_corner_radius = 12.0

pub table Kind | noun: Str {
  fence        | "fence"
  post         | "post"
  parked       | "parked trailer"
  full_slot    | "slot"
  gate         | "gate"
}

// The lengths of one fence are separate obstacles with the same name.
pub data Obstacle { kind: Kind, name: Text, shape: Shape }

// A stretch in one gear. After its waypoints, it may go on until the rig is centered in a slot.
pub data Leg { gear: Gear, corner_radius: F64, waypoints: List<Point>, parks_in: Shape? = none }

pub data Route { name: Text, legs: List<Leg> }

// A route that begins with the rig standing straight, and the tractor's rear axle at `start`.
pub data Trip { start: Axle, route: Route }

// An exit has no start of its own, since it begins wherever an entry ended.
pub data Slot {
  shape: Shape,
  entries: List<Trip> = [],
  exits: List<Route> = [],
  is_searched: Bool = false,
}

// What a search proposes for a slot. It has an exit only if it has an entry, and one of the two may
// be a drawn one. The lines give those that aren't.
pub data Finding { entry: Trip? = none, exit: Route? = none, lines: Text = "" }

pub data Plan {
  margin: Millimeters = 0,
  obstacles: List<Obstacle> = [],  // including the posts of the gates
  gates: List<Gate> = [],
  slots: Map<Text, Slot> = Map(),
  rigs: List<Rig> = [],
  through_routes: List<Trip> = [],
}

pub fn Obstacle.label(self) -> Text { "{@kind.noun} {@name}" }

// Returns the middle of the end by which rigs enter.
pub fn Slot.mouth(self) -> Point { @shape.center - @shape.axis * @shape.half_length }

pub fn Finding.is_round_trip(self) -> Bool { @entry is not none and @exit is not none }

pub fn Finding.routes_for(self, shape: Shape) -> Slot {
  var slot = Slot { shape }
  slot.add_routes_of(self)
  slot
}

pub fn Slot.add_routes_of(edit self, finding: Finding) {
  if finding.entry is some(trip) { @entries.push(trip) }
  if finding.exit is some(route) { @exits.push(route) }
}

// Drops every route but those into and out of one slot. The other slots stay, since they're full.
pub fn Plan.keep_routes_for(edit self, kept: Str) {
  claim identical(self, Plan { ..old self, slots: @slots, through_routes: [] })
  claim every name: Text { @slots.has(name) == (old @slots).has(name) }
  claim every name, before in old @slots {
    @slots.get(name) is some(after)
      and identical(after, if name == kept { before } else { Slot { shape: before.shape } })
  }

  @through_routes.clear()
  for name, edit slot in @slots {
    if name != kept { slot = Slot { shape: slot.shape } }
  }
}
