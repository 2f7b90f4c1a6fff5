// Rigs, legs and obstacles for the tests of several modules.
import random
import ./driver
import ./gates { Gate }
import ./geometry { Point, Shape, point, toward }
import ./plans { Leg, Obstacle }
import ./rigs { Axle, Body, Pose, Rig, Trailer }
import ./tracks { Gear, Track }

// A rigid truck, with no trailer.
pub fn truck() -> Rig {
  Rig {
    name: "truck",
    tractor: Body { wheelbase: 6.0, width: 2.5, front_overhang: 1.0, rear_overhang: 1.0 },
    steering_limit: F64(40).to_radians(),
    trailers: [],
  }
}

pub fn trailer(wheelbase: F64, hitch_offset: F64) -> Trailer {
  Trailer {
    body: Body { wheelbase, width: 2.6, front_overhang: 1.0, rear_overhang: wheelbase / 4.0 },
    hitch_offset,
    hitch_limit: F64(70).to_radians(),
  }
}

// A tractor with one trailer, which is 16 m long.
pub fn semi() -> Rig {
  Rig { ..truck(), name: "semi", trailers: [trailer(12.0, 0.5)] }
}

// Two trailers with a dolly between them.
pub fn double() -> Rig {
  trailers: List<Trailer> = [trailer(9.0, 0.5), trailer(2.0, -2.0), trailer(9.0, 0.0)]
  Rig { ..truck(), name: "double", trailers }
}

// Returns a rig that stands straight and faces east, with the tractor's rear axle at the origin.
pub fn at_origin(rig: Rig) -> Pose { rig.straight_pose(Axle(point(0.0, 0.0), 0.0)) }

pub fn between(edit rng: random.Rng, low: F64, high: F64) -> F64 {
  low + rng.float() * (high - low)
}

// Returns a number in a range, and often one of its ends.
pub fn extreme(edit rng: random.Rng, low: F64, high: F64) -> F64 {
  [low, high, between(edit rng, low, high)][rng.below(3)]
}

// Returns a rig of any proportions, with up to three trailers.
pub fn random_rig(edit rng: random.Rng) -> Rig {
  var rig = Rig { ..truck(), tractor: random_body(edit rng) }
  for _ in 0..rng.below(4) {
    body = random_body(edit rng)
    rig.trailers.push(Trailer {
      body,
      hitch_offset: between(edit rng, -4.0, 0.9),
      hitch_limit: 1.5,
    })
  }

  rig
}

fn random_body(edit rng: random.Rng) -> Body {
  Body {
    wheelbase: between(edit rng, 1.0, 13.0),
    width: between(edit rng, 1.0, 4.0),
    front_overhang: between(edit rng, 0.0, 3.0),
    rear_overhang: between(edit rng, 0.0, 6.0),
  }
}

// Returns the track of a rig that the driver steers through a few legs, in both gears, anywhere in
// the largest yard. Each leg begins with whatever hitch angles the last one left.
pub fn driven_track(edit rng: random.Rng) -> Track {
  rig = [truck(), semi(), double(), random_rig(edit rng)][rng.below(4)]
  at = point(between(edit rng, -10_000.0, 10_000.0), between(edit rng, -10_000.0, 10_000.0))
  var track = Track(rig, rig.straight_pose(Axle(at, between(edit rng, -6.0, 6.0))))
  for _ in 0..3 {
    gear: Gear = if rng.chance(0.5) { :forward } else { :reverse }
    axle = track.end().axles[driver.leading_body(rig, gear)]
    corner = axle.at + axle.facing * (gear.sign * between(edit rng, 3.0, 8.0))
    end = corner + toward(axle.heading + between(edit rng, -0.6, 0.6)) * (gear.sign * 6.0)
    driver.follow(edit track, gear, [corner, end], 20.0) catch _ {}  // It keeps the steps it took.
  }

  track
}

// Returns a post, a length of fence, a parked trailer or a full slot, which starts at a spot.
pub fn random_obstacle(edit rng: random.Rng, spot: Point) -> Obstacle {
  axis = toward(between(edit rng, -3.2, 3.2))
  name = "n{rng.below(1_000_000)}"
  match rng.below(4) {
    0 => Obstacle { kind: :post, name, shape: Shape.circle(spot, F64(rng.below(2)) * 0.2) }
    1 => Obstacle { kind: :fence, name, shape: Shape.segment(spot, spot + axis * 20.0) }
    2 => Obstacle { kind: :parked, name, shape: Shape.rectangle(spot, axis, 14.0, 2.6) }
    else => Obstacle { kind: :full_slot, name, shape: Shape.rectangle(spot, axis, 17.0, 4.0) }
  }
}

// Returns a gate that a track may well pass, either way.
pub fn gate_near(edit rng: random.Rng, track: Track) -> Gate {
  axle = track.pose(rng.below(track.steps.size + 1)).axles[0]
  at = axle.at + point(rng.normal(), rng.normal()) * 3.0
  heading = axle.heading + F64(rng.below(2)) * 3.14 + 0.5 * rng.normal()
  Gate { name: "g", middle: Axle(at, heading), width: between(edit rng, 4.0, 12.0) }
}

pub fn leg(gear: Gear, pairs: [(F64, F64)]) -> Leg {
  Leg { gear, corner_radius: 12.0, waypoints: pairs.map(((x, y)) => point(x, y)) }
}

pub fn park(gear: Gear, slot: Shape) -> Leg { Leg { ..leg(gear, []), parks_in: slot } }

// Returns a post with no thickness.
pub fn post(name: Str, x: F64, y: F64) -> Obstacle {
  Obstacle { kind: :post, name, shape: Shape.circle(point(x, y), 0.0) }
}

pub const sleeper = """
  rig sleeper-53
    tractor wheelbase 6 width 2.5 front 1.2 rear 0.9 steering 42
    trailer wheelbase 12.5 width 2.6 front 0.9 rear 2.75 hitch 0.3 fold 75

  """

// It has 0.75 m between its trailers.
pub const close_double = """
  rig double
    tractor wheelbase 4 width 2.5 front 1.2 rear 0.9 steering 45
    trailer wheelbase 9 width 2.6 front 0.9 rear 1.5 hitch 0.3 fold 75
    trailer wheelbase 1.65 width 2.4 front 0 rear 0.5 hitch -1.5 fold 75
    trailer wheelbase 9 width 2.6 front 0.9 rear 1.5 hitch 0 fold 75

  """

// Only A1 has routes both from a gate and to one.
pub const gated_yard = sleeper + """
  margin 0.15
  fence north 0,26 0,32 120,32 120,26
  fence south 0,14 0,-18 120,-18 120,14
  gate west at 0,20 heading east width 12 only in
  gate east at 120,20 heading west width 12 only out
  row A count 8 step 4,0 at 36,0 heading south length 17 width 4
  entry by-gate for A1,A2,A3,A4 from -8,20 heading east
    forward 6,20 22,24.1 @38.7,24.1
    reverse radius 12.7 @0.4,22.9 @0,-2.4 park
  exit by-gate for A1,A5,A6,A7
    forward radius 13.2 @-0.2,23.9 @15.9,26.1 108,20 144,20
  exit to-aisle for A2
    forward radius 13.2 @-0.2,23.9 @15.9,26.1 105,20
  exit half-out for A3
    forward radius 13.2 @-0.2,23.9 @15.9,26.1 108,20 128,20
  exit wrong-way for A4
    forward radius 13.2 @0.2,23.9 @-15.9,26.1 12,20 -24,20
  entry from-aisle for A5 from 20,24.1 heading east
    forward @38.7,24.1
    reverse radius 12.7 @0.4,22.9 @0,-2.4 park
  entry nose-over for A6 from -6,20 heading east
    forward 6,20 22,24.1 @38.7,24.1
    reverse radius 12.7 @0.4,22.9 @0,-2.4 park
  entry wrong-way for A7 from 128,20 heading west
    forward 114,20 98,24.1 @-38.7,24.1
    reverse radius 12.7 @-0.4,22.9 @0,-2.4 park

  """

pub const van = "rig van\ntractor wheelbase 4 width 2 front 1 rear 1.5 steering 40\n"

// A small yard for the van, with a way in at one end and a way out at the other.
pub const lane_yard = """
  margin 0.15
  fence north 0,9 0,12 40,12 40,9
  fence south 0,3 0,-9 40,-9 40,3
  gate west at 0,6 heading east width 6 only in
  gate east at 40,6 heading west width 6 only out
  slot A at 20,0 heading south length 8 width 3

  """
