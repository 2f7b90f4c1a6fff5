// A slow, plain way to judge a maneuver, for the tests to compare the program with. It takes only
// the positions of the axles from the program, and shares none of its geometry.
import ./geometry { Point, point }
import ./rigs { Axle, Body, Rig }
import ./tracks { Track }

// The corners of a rectangle, in order around it. Those of a fence or a post coincide.
pub type Polygon = [Point; 4]

pub data Thing { label: Text, polygon: Polygon, radius: F64 = 0.0 }

// Returns the point that's this far ahead of another, and this far to its left.
pub fn offset(from: Point, heading: F64, ahead: F64, left: F64) -> Point {
  point(
    from.x + ahead * heading.cos() - left * heading.sin(),
    from.y + ahead * heading.sin() + left * heading.cos(),
  )
}

// The corners go counterclockwise.
pub fn rectangle(at: Point, heading: F64, behind: F64, ahead: F64, width: F64) -> Polygon {
  [
    offset(at, heading, -behind, -width / 2.0),
    offset(at, heading, ahead, -width / 2.0),
    offset(at, heading, ahead, width / 2.0),
    offset(at, heading, -behind, width / 2.0),
  ]
}

fn body_polygon(body: Body, axle: Axle) -> Polygon {
  ahead = body.wheelbase + body.front_overhang
  rectangle(axle.at, axle.heading, body.rear_overhang, ahead, body.width)
}

// Returns the tractor and then each trailer, after this many steps.
pub fn bodies(track: Track, steps: Int) -> List<Polygon> {
  axles = track.pose(steps).axles
  var polygons: List<Polygon> = [body_polygon(track.rig.tractor, axles[0])]
  for index, trailer in track.rig.trailers {
    polygons.push(body_polygon(trailer.body, axles[index + 1]))
  }

  polygons
}

// This is positive if the spot is to the left of the line, and negative if it's to the right.
fn side(from: Point, to: Point, spot: Point) -> F64 {
  (to.x - from.x) * (spot.y - from.y) - (to.y - from.y) * (spot.x - from.x)
}

pub fn is_inside(spot: Point, polygon: Polygon) -> Bool {
  [0, 1, 2, 3].all(edge => side(polygon[edge], polygon[(edge + 1) % 4], spot) > 0.0)
}

fn distance_to_edge(spot: Point, from: Point, to: Point) -> F64 {
  (east, north) = (to.x - from.x, to.y - from.y)
  squared = east * east + north * north
  along = (spot.x - from.x) * east + (spot.y - from.y) * north
  part = if squared == 0.0 { 0.0 } else { (along / squared).clamp(0.0, 1.0) }
  (from.x + part * east - spot.x).hypot(from.y + part * north - spot.y)
}

pub fn distance(first: Polygon, second: Polygon) -> F64 {
  if is_inside(first[0], second) or is_inside(second[0], first) { return 0.0 }

  var least = F64.infinity()
  for ours in 0..4 {
    for theirs in 0..4 {
      (a, b) = (first[ours], first[(ours + 1) % 4])
      (c, d) = (second[theirs], second[(theirs + 1) % 4])
      if side(a, b, c) * side(a, b, d) < 0.0 and side(c, d, a) * side(c, d, b) < 0.0 { return 0.0 }
      least = min(least, min(distance_to_edge(a, c, d), distance_to_edge(c, a, b)))
    }
  }

  least
}

// Returns the clearance for each label in millimeters, which is the least gap less 2 cm.
pub fn clearances(track: Track, things: [Thing]) -> Map<Text, Int> {
  var least = Map<Text, Int>()
  for steps in 0..=track.steps.size {
    for body in bodies(track, steps) {
      for thing in things {
        gap = distance(body, thing.polygon) - thing.radius
        millimeters = ((gap * 1000.0).floor().to_int() else panic("a yard is small")) - 20
        least[thing.label] = min(least.get(thing.label) else millimeters, millimeters)
      }
    }
  }

  least
}

// Returns the room between two bodies of a rig that stands straight. It's below 0 if they overlap.
fn room_when_straight(rig: Rig, front: Int, back: Int) -> F64 {
  var axle = 0.0
  var tails: List<F64> = [-rig.tractor.rear_overhang]
  var noses: List<F64> = [rig.tractor.wheelbase + rig.tractor.front_overhang]
  for trailer in rig.trailers {
    hitch = axle + trailer.hitch_offset
    axle = hitch - trailer.body.wheelbase
    noses.push(hitch + trailer.body.front_overhang)
    tails.push(axle - trailer.body.rear_overhang)
  }

  max(tails[front] - noses[back], tails[back] - noses[front])
}

// Returns the step at which a rig first hits itself, and the two bodies, if it ever does.
pub fn self_hit(track: Track) -> (Int, Int, Int)? {
  var hits = List<(Int, Int, Int)>()
  for steps in 0..=track.steps.size {
    polygons = bodies(track, steps)
    for front, ahead in polygons {
      for back, behind in polygons {
        is_tested =
          back - front > 1 and room_when_straight(track.rig, front, back).round_to(9) > 0.04
        if is_tested and distance(ahead, behind) <= 0.04 { hits.push((steps, front, back)) }
      }
    }
  }

  hits.min()
}
