import random
import ./gates { Gate }
import ./model
import ./plans { Obstacle, Slot, Trip }
import ./readouts { report_on }
import ./rigs { Axle }
import ./samples {
  at_origin, between, driven_track, leg, post, random_obstacle, semi, sleeper, van,
}

fn slot_at(x: F64) -> Slot {
  Slot { shape: Shape.rectangle(point(x, -3.0), point(0.0, -1.0), 6.0, 4.0) }
}

test "the swept ground stops where the maneuver failed" {
  fence = Obstacle {
    kind: :fence,
    name: "f",
    shape: Shape.segment(point(-9.0, 5.2), point(21.0, 5.2)),
  }

  plan = Plan {
    obstacles: [fence, post("hit", 15.0, 0.0), post("missed", 20.3, 2.7)],
    slots: Map.of_pairs([("A1", slot_at(0.5)), ("A2", slot_at(4.5))]),
  }

  route = Route { name: "r", legs: [leg(:forward, [(30.0, 0.0)])] }

  var canvas = Drawing { cell_width: 1.0 }
  canvas.add(maneuvers.attempt(semi(), at_origin(semi()), route, :pass_through, plan.obstacles, 0))
  picture = canvas.finish(plan, Map.of_pairs([("A1", Verdict.usable), ("A2", Verdict.trapped)]))
  expect picture == """
           |     ###############################
           |
           |                                  O
         0 |.............::::::::::::::::X
           |
           |             ++++----
           |             +A1+-A2-
           |             ++++----
           +----|---------|---------|---------|-
                -10       0         10        20
    A character is 1 m wide and 2 m tall.

    """
}

test "all the ground that a rig sweeps is drawn, and no other" (seed: u64) {
  var rng = random.new(seed)
  track = driven_track(edit rng)
  width = between(edit rng, 0.3, 1.5)
  var canvas = Drawing { cell_width: width }
  canvas.add(Maneuver { route: "r", track, outcome: :passed([]) })

  bodies = List.filled_by(track.steps.size + 1, steps => model.bodies(track, steps)).join([])
  for _ in 0..20 {
    near = bodies[rng.below(bodies.size)][rng.below(4)] + point(rng.normal(), rng.normal())
    (column, row) = canvas.cell_at(near)
    center = point(F64(column) * width, F64(row) * 2.0 * width)
    if canvas.marks.has((column, row)) {
      // A thin body marks each cell that its center line crosses.
      expect bodies.any(body => model.distance([center; 4], body) <= 1.12 * width)
    } else {
      // The poses that are drawn are half a cell apart, so they may miss the very edge.
      around = model.rectangle(center, 0.0, 0.35 * width, 0.35 * width, 0.7 * width)
      expect not bodies.any(body => around.all(corner => model.is_inside(corner, body)))
    }
  }
}

test "a wide post is drawn to its edge, and a name only where it fits" {
  tank = Obstacle { kind: :post, name: "tank", shape: Shape.circle(point(0.0, -6.0), 2.1) }
  plan = Plan {
    obstacles: [tank],
    slots: Map.of_pairs([("four", slot_at(6.5)), ("fifth", slot_at(12.5))]),
  }

  expect Drawing { cell_width: 1.0 }.finish(plan, Map()).starts_with("""
           |  O    ----  ----
           |OOOOO  four  ----
           |  O    ----  ----
           +--|
    """)
}

test "the scale takes in slots, routes and rigs, wherever the yard is" {
  far = Route { name: "r", legs: [leg(:forward, [(700.0, 500.0)])] }
  (near, still) = (Axle(point(600.0, 500.0), 0.0), Route { name: "r", legs: [] })
  home = Shape.circle(point(600.0, 500.0), 0.0)
  var plan = Plan { obstacles: [post("a", 500.0, 500.0)], rigs: [semi()] }
  match each(0..5) {
    0 => plan.slots["A"] = Slot { shape: Shape.circle(point(700.0, 500.0), 0.0) }
    1 => plan.slots["A"] = Slot { shape: home, exits: [far] }
    2 => plan.slots["A"] = Slot { shape: home, entries: [Trip { start: near, route: far }] }
    3 => plan.through_routes.push(Trip { start: near, route: far })
    else => plan.through_routes.push(Trip { start: Axle(point(693.0, 500.0), 0.0), route: still })
  }

  expect Drawing(plan, 80).cell_width == 2.5
  expect Drawing(plan, 81).cell_width == 2.5  // It's rounded up to 5 cm, so that the yard fits.
}

test "the scale suits the longer side of the yard" {
  (x, y) = each((200.0, 1.0), (1.0, 200.0))
  expect Drawing(Plan { obstacles: [post("a", 0.0, 0.0), post("b", x, y)] }, 80).cell_width == 2.5
}

test "an empty yard has no picture" {
  expect Drawing(Plan {}, 80).finish(Plan {}, Map()) == "There's nothing to draw.\n"
}

test "a post that falls between the middles of characters is still drawn" {
  tank = Obstacle { kind: :post, name: "tank", shape: Shape.circle(point(10.5, 5.0), 1.05) }
  expect Drawing { cell_width: 1.0 }.finish(Plan { obstacles: [tank] }, Map()).contains("|O\n")
}

test "every shape is drawn where it is, whatever its size and angle" (seed: u64) {
  var rng = random.new(seed)
  canvas = Drawing { cell_width: between(edit rng, 0.05, 5.0) }
  for _ in 0..500 {
    at = point(between(edit rng, -99.0, 99.0), between(edit rng, -99.0, 99.0))
    size = between(edit rng, 0.0, 3.0) * canvas.cell_width
    axis = geometry.toward(between(edit rng, 0.0, 6.3))
    for shape in [Shape.circle(at, size / 2.0), Shape.rectangle(at, axis, size, size)] {
      cells = canvas.cells_of(shape)
      expect not cells.is_empty()
      for (column, row) in cells {
        center = point(F64(column), F64(row) * 2.0) * canvas.cell_width
        expect shape.distance_to(center) <= 1.12 * canvas.cell_width
      }
    }
  }
}

test "a slot's name isn't cut short by its neighbor's" {
  plan = Plan { slots: Map.of_pairs([("A10", slot_at(0.0)), ("A11", slot_at(4.0))]) }
  expect Drawing { cell_width: 2.0 }.finish(plan, Map()).contains("|A10--\n")
}

test "a dash in a slot's name isn't taken for room to write its neighbor's" {
  plan = Plan { slots: Map.of_pairs([("A1-", slot_at(0.0)), ("B", slot_at(2.0))]) }
  expect Drawing { cell_width: 2.0 }.finish(plan, Map()).contains("|A1-B\n")
}

// Returns a row of slots at any angle. Each one's name repeats a letter that's its own.
fn lettered_row(edit rng: random.Rng) -> Plan {
  var plan = Plan {}
  axis = geometry.toward(F64(rng.below(24) * 15).to_radians())
  for index, letter in ["J", "K", "L", "M", "N"] {
    mouth = axis.perpendicular() * (4.0 * F64(index))
    plan.slots[letter.repeat(1 + rng.below(5))] = Slot {
      shape: Shape.rectangle(mouth, axis, 17.0, 4.0),
    }
  }

  plan
}

test "each name in a row of slots is drawn whole, or not at all" (seed: u64) {
  var rng = random.new(seed)
  plan = lettered_row(edit rng)
  picture = Drawing { cell_width: F64(1 + rng.below(8)) / 2.0 }.finish(plan, Map())
  for name, _ in plan.slots { expect picture.contains(name) == picture.contains(name[..1]) }
}

test "nothing that's drawn across a row cuts a name, or is hidden by one" (seed: u64) {
  var rng = random.new(seed)
  var plan = lettered_row(edit rng), canvas = Drawing { cell_width: between(edit rng, 0.5, 3.0) }
  for _, slot in plan.slots {
    spot = slot.shape.center + point(rng.normal(), rng.normal()) * canvas.cell_width
    match rng.below(4) {
      0 => canvas.failures.push(spot)
      1 => plan.gates.push(Gate { name: "g", middle: Axle(spot, rng.normal()), width: 6.0 })
      else => plan.obstacles.push(random_obstacle(edit rng, spot))
    }
  }

  picture = canvas.finish(plan, Map())
  for name, _ in plan.slots { expect picture.contains(name) == picture.contains(name[..1]) }

  // With slots whose names are too long to be written, only the letters are different.
  plan.slots = Map.of_pairs(plan.slots.map((name, slot) => (name.repeat(99), slot)))
  var unnamed = copy picture
  for letter in ["J", "K", "L", "M", "N"] { unnamed = unnamed.replace(letter, "-") }
  expect unnamed == canvas.finish(plan, Map())
}

test "a character shows a usable slot just if all the slots that share it are usable" (seed: u64) {
  var rng = random.new(seed)
  plan = lettered_row(edit rng)
  verdicts = Map.of(plan.slots.keys(), name => (name, Verdict.all[max(rng.below(7) - 3, 0)]))
  canvas = Drawing { cell_width: between(edit rng, 0.5, 6.0) }
  var sharers = Map<Cell, List<Text>>()
  for name, slot in plan.slots {
    for cell in canvas.cells_of(slot.shape) { sharers.get_or_insert(cell, []).push(name) }
  }

  west = try sharers.map(((column, _), _) => column).min()
  north = try sharers.map(((_, row), _) => row).max()
  lines = canvas.finish(plan, verdicts).lines()
  for (column, row), names in sharers {
    line = lines[north - row]
    mark = line[(try line.find('|')) + 1 + column - west]
    shows_usable =
      mark == '+' or names.any(name => name[0] == mark and verdicts.get(name) == :usable)
    expect shows_usable == names.all(name => verdicts.get(name) == :usable)
    expect mark is '+' | '-' or names.any(name => name[0] == mark)
  }
}

test "a long number on the axis doesn't put a kink in a fence" {
  shape = Shape.segment(point(0.0, -1004.5), point(0.0, -1005.2))
  plan = Plan { obstacles: [Obstacle { kind: :fence, name: "f", shape }] }
  expect Drawing { cell_width: 0.35 }.finish(plan, Map()).starts_with("-1004.5 |#\n        |#\n")
}

test "the rows line up with the axis, wherever the yard is" (seed: u64) {
  var rng = random.new(seed)
  y = between(edit rng, -10_000.0, 9_000.0)
  shape = Shape.segment(point(0.0, y), point(0.0, y + between(edit rng, 1.0, 1_000.0)))
  plan = Plan { obstacles: [Obstacle { kind: :fence, name: "f", shape }] }
  picture = Drawing(plan, 40).finish(plan, Map())
  lines = picture.lines()
  [ticks, numbers, _] = lines.last_items(3) else panic("a picture ends with its axis and scale")
  expect numbers.find('0') == ticks.find('|')
  for row in lines[..lines.size - 3] { expect row.find('#') == ticks.find('|') }
}

test "a gate is drawn, and is in the legend" {
  printed = report_on("{van}fence f 0,0 10,0\ngate g at 20,0 heading north width 20")
  expect printed.contains("0 |##########=====================\n")
  expect printed.contains("\n# fence    = gate    O post    % parked trailer    + usable slot")
}

test "in a 200 m yard, a trapped slot isn't drawn as usable, nor a usable one as not" {
  trapped = each("A1", "A2")
  others = ["A1", "A2", "A3", "A4", "A5", "A6"].filter(name => name != trapped).join(",")
  plan = sleeper + """
    fence yard 0,0 0,60 200,60 200,0
    row A count 6 step 0,3.66 at 100,10 heading east length 17 width 3.66
    entry in for A from @-25,0 heading west
      reverse park
    exit out for {others}
      forward @-30,0
    """
  rows = report_on(plan, 100).lines()[10..15]
  expect rows.map(row => row[58..68])
    == ["+++A6+++++", "+++A5+++++", "+++A4+++++", "+++A3+++++", "---{trapped}-----"]
}

test "a fence doesn't cut A21 down to A2" {
  plan = sleeper + """
    fence yard 0,40 0,-18 105.03,-18 105.03,40
    row A count 21 step 3.66,0 at 30,0 heading south length 17 width 3.66
    """
  expect report_on(plan, 100)
    .contains(" A1--A2-A3-A4--A5-A6-A7--A8-A9-A10-A11A12A13-A14A15A16-A17A18A19A20---#\n")
}
