import ./gates { Gate }
import ./geometry { Shape }
import ./ground { Ground }
import ./maneuvers { attempt }
import ./plans { Obstacle, Route }
import ./rigs { Axle }
import ./samples { at_origin, leg, post, semi }

// The rig turns left and leaves by a gate to the north. It passes on open ground.
fn left_turn() -> Sketch {
  Sketch {
    start: at_origin(semi()),
    legs: [leg(:forward, [(10.0, 0.0), (20.0, 0.0), (30.0, 0.0), (30.0, 30.0), (30.0, 70.0)])],
    gate: Gate { name: "g", middle: Axle(point(30.0, 50.0), F64(-90).to_radians()), width: 9.0 },
  }
}

fn passes(sketch: Sketch, obstacles: [Obstacle]) -> Bool {
  route = Route { name: "r", legs: sketch.legs }
  attempt(semi(), sketch.start, route, :pass_through, obstacles, 150).has_passed()
}

fn fitted(obstacles: [Obstacle], budget: Int = 100_000) -> Sketch? {
  ground = Ground(semi(), obstacles.map(obstacle => obstacle.shape), 150)
  stage = Stage { ground, slot: Shape.circle(point(0.0, 0.0), 0.0), direction: :outward, pace: 1.0 }
  fit(stage, left_turn(), budget, sketch => if passes(sketch, obstacles) { sketch } else { none })
}

test "a sketch that passes loses the waypoints that it doesn't need" {
  sketch = try fitted([post("inside", 16.0, 14.0)])
  expect sketch.legs[0].waypoints == [point(30.0, 0.0), point(30.0, 70.0)]
}

test "a sketch is bent away from a post that its trailer clips, if there's the budget for it" {
  posts = [post("inside", 24.0, 8.0)]
  expect not passes(left_turn(), posts)
  expect fitted(posts) is not none
  expect fitted(posts, 0) is none
}

test "a sketch that can't be mended is given up" {
  wall = Shape.segment(point(-900.0, 40.0), point(900.0, 40.0))
  expect fitted([Obstacle { kind: :fence, name: "f", shape: wall }]) is none
}
