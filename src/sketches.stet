// A rough route between a slot and a gate, and how a path of poses becomes its legs. It isn't
// exact, and no driver has tried it.
import ./driver
import ./gates { Gate }
import ./geometry { Point, Shape }
import ./plans { Leg, default_corner_radius }
import ./rigs { Pose, Rig }
import ./tracks { Gear }

// A sketch's straight runs are within this many meters of the path that they stand for.
const sketch_tolerance = 0.2

pub data Sketch { start: Pose, legs: List<Leg>, gate: Gate, cost: F64 = 0.0 }

// Where a rig has got to, and the gear in which it came.
pub data Stop { pose: Pose, gear: Gear }

// Returns a leg for each run in one gear. With a slot to park in, `park` replaces the last stop.
pub fn legs_through(rig: Rig, start: Pose, stops: [Stop], parks_in: Shape?) -> List<Leg> {
  var legs = List<Leg>(), from = copy start
  for run in stops.chunks_by(stop => stop.gear) {
    gear = run[0].gear
    leader = driver.leading_body(rig, gear)
    var path: List<Point> = [from.axles[leader].at]
    for stop in run {
      // Where the trees meet, a stop may be behind the one before.
      axle = stop.pose.axles[leader]
      if path.size > 1 and gear.sign * axle.facing.dot(axle.at - path[path.size - 1]) < 0.3 {
        _ = path.pop()
      }

      path.push(axle.at)
    }

    legs.push(Leg { gear, corner_radius: default_corner_radius, waypoints: corners_of(path) })
    from = run[run.size - 1].pose
  }

  if parks_in is not none {
    edit last = legs[legs.size - 1]
    _ = last.waypoints.pop()
    last.parks_in = parks_in
  }

  legs
}

// Returns the points after the first at which a path has to bend, by Douglas and Peucker's method.
fn corners_of(path: [Point]) -> List<Point> {
  end = path[path.size - 1]
  chord = Shape.segment(path[0], end)
  farthest = path.find_max_by(spot => chord.distance_to(spot)) else panic("a path has an end")
  if chord.distance_to(path[farthest]) <= sketch_tolerance { return [end] }
  corners_of(path[..farthest + 1]) + corners_of(path[farthest..])
}
