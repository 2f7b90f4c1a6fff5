// Writes a found route as the lines that a plan would give for it.
import ./geometry { Point }
import ./plans { Leg, default_corner_radius }
import ./rigs { Axle }
import ./sketches { Sketch }
import ./trees { max_gear_changes }

pub fn spell_entry(sketch: Sketch, rig: Str, slot: Str) -> Text {
  "entry found-{rig} for {slot} {spell_start(sketch.start.axles[0])}\n{spell_legs(sketch.legs)}"
}

pub fn spell_exit(sketch: Sketch, rig: Str, slot: Str) -> Text {
  "exit found-{rig} for {slot}\n{spell_legs(sketch.legs)}"
}

// Found lines give points to the centimeter. Waypoints are kept like that while they're mended, so
// that what's rehearsed is what's written. Adding zero turns -0.0 into 0.0.
pub fn to_centimeters(spot: Point) -> Point { spot.map(meters => meters.round_to(2) + 0.0) }

fn spell_start(start: Axle) -> Text {
  "from {spell(to_centimeters(start.at))} heading {start.heading.to_degrees().round_to(9) + 0.0}"
}

fn spell_legs(legs: [Leg]) -> Text {
  require legs.size <= max_gear_changes + 1

  var lines = ""
  for leg in legs {
    var words: List<Text> = [leg.gear.name]
    if leg.corner_radius != default_corner_radius { words.push("radius {leg.corner_radius}") }
    words.append(leg.waypoints.map(spell))
    if leg.parks_in is not none { words.push("park") }
    lines.add("  {words.join(" ")}\n")
  }

  lines
}

fn spell(spot: Point) -> Text { "{spot.x},{spot.y}" }
