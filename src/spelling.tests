import ./gates { Gate }
import ./geometry { Shape, point }
import ./samples { leg, semi }

test "a sketch is written as plan lines, with a radius only where it isn't the usual one" {
  start = Axle(point(-7.504, -0.001), F64(-90).to_radians())
  slot = Shape.circle(point(0.0, 0.0), 1.0)
  sketch = Sketch {
    start: semi().straight_pose(start),
    legs: [
      leg(:forward, [(20.5, 12.14), (33.0, -1.0)]),
      Leg { ..leg(:reverse, [(9.0, 0.0)]), corner_radius: 25.2, parks_in: slot },
    ],
    gate: Gate { name: "g", middle: start, width: 9.0 },
  }

  legs = "  forward 20.5,12.14 33,-1\n  reverse radius 25.2 9,0 park\n"
  expect spell_entry(sketch, "semi", "A")
    == "entry found-semi for A from -7.5,0 heading -90\n{legs}"
  expect spell_exit(sketch, "semi", "A") == "exit found-semi for A\n{legs}"
}
