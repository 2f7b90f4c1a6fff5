import ./plans { Obstacle, Slot }
import ./samples { at_origin, leg, post, semi }

fn slot_at(x: F64) -> Slot {
  Slot { shape: Shape.rectangle(point(x, -3.0), point(0.0, -1.0), 6.0, 4.0) }
}

test "the swept ground stops where the maneuver failed" {
  fence = Obstacle {
    kind: :fence,
    name: "f",
    shape: Shape.segment(point(-9.0, 5.2), point(21.0, 5.2)),
  }

  plan = Plan {
    obstacles: [fence, post("hit", 15.0, 0.0), post("missed", 20.3, 2.7)],
    slots: Map.of_pairs([("A1", slot_at(0.5)), ("A2", slot_at(4.5))]),
  }

  route = Route { name: "r", legs: [leg(:forward, [(30.0, 0.0)])] }

  var ground = Drawing { cell_width: 1.0 }
  ground.add(maneuvers.attempt(semi(), at_origin(semi()), route, :pass_through, plan.obstacles, 0))
  picture = ground.finish(plan, Map.of_pairs([("A1", Verdict.usable), ("A2", Verdict.trapped)]))
  expect picture == """
           |     ###############################
           |
           |                                  O
         0 |.............::::::::::::::::X
           |
           |             ++++----
           |             +A1+-A2-
           |             ++++----
           +----|---------|---------|---------|-
                -10       0         10        20
    A character is 1 m wide and 2 m tall.

    """
}

test "the scale suits the longer side of the yard" {
  (x, y) = each((200.0, 1.0), (1.0, 200.0))
  expect Drawing(Plan { obstacles: [post("a", 0.0, 0.0), post("b", x, y)] }, 80).cell_width == 2.5
}

test "an empty yard has no picture" {
  expect Drawing(Plan {}, 80).finish(Plan {}, Map()) == "There's nothing to draw.\n"
}
