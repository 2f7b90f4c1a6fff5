import ./geometry { point }
import ./samples { semi }

const bay = "heading north length 17 width 3.6"
const rig = "rig semi\ntractor wheelbase 6 width 2.5 front 1 rear 1 steering 40"

fn mistake_in(input: [u8]) -> Text {
  _ = parse(input) catch mistake { return "{mistake.line}: {mistake.message}" }
  "none"
}

test "a rig is read with its labels in any order" {
  plan = parse("{rig}\n  trailer fold 70 hitch 0.5 rear 3 front 1 width 2.6 wheelbase 12")
  expect plan.rigs == [semi()]
}

test "obstacles are read, despite comments and a Windows editor" {
  plan = parse(
    "\u{feff}fence f 0,0 9,0 9,9\r\n\r\npost p at 1,2 radius 0.1 # lamp\r\nparked t at 0,0 {bay}"
  )
  expect plan.obstacles.map(obstacle => obstacle.label())
    == ["fence f", "fence f", "post p", "parked trailer t"]
  expect plan.obstacles[1].shape == Shape.segment(point(9.0, 0.0), point(9.0, 9.0))
  expect plan.obstacles[2].shape == Shape.circle(point(1.0, 2.0), 0.1)
}

test "a gate has a post at each end, and may be one-way" {
  plan = parse("""
    gate a at 5,20 heading east width 12
    gate only only in width 4 heading north at 0,0
    gate c at 9,9 heading 30 width 4 only out
    """)
  expect plan.gates.map(gate => gate.only) == [none, :inward, :outward]
  expect plan.obstacles[..2] == [14.0, 26.0].map(y => Obstacle {
    kind: :gate,
    name: "a",
    shape: Shape.circle(point(5.0, y), 0.0),
  })
}

test "a gate has to make sense" {
  gate = "gate g at 0,0 heading east width 9"
  expect mistake_in("{gate}\n{gate}") == "2: there's already a gate named g"
  expect mistake_in("{gate} only") == "1: `only` needs a value"
  expect mistake_in("{gate} only up") == "1: `only` must be followed by `in` or `out`"
  expect mistake_in("{gate} only in only out") == "1: didn't expect `only`"
}

test "a margin is rounded up to the millimeter" {
  expect parse("margin 2.007").margin == 2007
  expect parse("margin 0.0701").margin == 71
}

test "a row is numbered from 1, and its slots may share their lines" {
  slots = parse("row A count 3 step 3.6,0 at 10,5 {bay}").slots
  expect slots.keys() == ["A1", "A2", "A3"]
  expect (slots.values()[2].mouth() - point(17.2, 5.0)).length() < 1e-9
  expect parse("row B count 3 step 5.09,0 at 0,0 heading 45 length 17 width 3.6") succeeds
}

test "no slot can be given twice, by name or by place" {
  expect mistake_in("row A count 2 step 4,0 at 0,0 {bay}\nslot A2 at 50,0 {bay}")
    == "2: there's already a slot or a row named A2"
  expect mistake_in("slot A at 0,0 {bay}\nslot B at 0,0 {bay}") == "2: slot B overlaps slot A"
  expect mistake_in("row A count 2 step 3.5,0 at 0,0 {bay}") == "1: slot A2 overlaps slot A1"
}

test "slots may overlap by just under 2 cm, side by side or end to end" {
  (overlap, mistake) = each((0.019, "none"), (0.021, "2: slot B overlaps slot A"))
  side = each(1.0, -1.0)
  (x, y) = each((side * (3.6 - overlap), 0.0), (0.0, side * (17.0 - overlap)))
  expect mistake_in("slot A at 0,0 {bay}\nslot B at {x},{y} {bay}") == mistake
}

test "a slot can't lie inside another, or across it" {
  other = each("at 0,5 heading north length 2 width 1", "at -8,8 heading east length 17 width 3")
  expect mistake_in("slot A at 0,0 {bay}\nslot B {other}") == "2: slot B overlaps slot A"
  expect mistake_in("slot B {other}\nslot A at 0,0 {bay}") == "2: slot A overlaps slot B"
}

// The stride is only tested for rigs and yards in these ranges.
test "each number is accepted at the ends of its range, and refused beyond them" {
  tractor = "rig r\ntractor"
  route = "route r from 0,0 heading east"
  (start, label, low, high) = each(
    ("{tractor} width 2 front 1 rear 1 steering 40", "wheelbase", 0.5, 50.0),
    ("{tractor} wheelbase 6 front 1 rear 1 steering 40", "width", 0.5, 50.0),
    ("{tractor} wheelbase 6 width 2 rear 1 steering 40", "front", 0.0, 50.0),
    ("{tractor} wheelbase 6 width 2 front 1 steering 40", "rear", 0.0, 50.0),
    ("{tractor} wheelbase 6 width 2 front 1 rear 1", "steering", 1.0, 80.0),
    ("{rig}\ntrailer wheelbase 9 width 2 front 1 rear 1 hitch 0", "fold", 1.0, 120.0),
    ("{rig}\ntrailer wheelbase 9 width 2 front 1 rear 1 fold 70", "hitch", -6.0, 6.0),
    ("slot A at 0,0 heading east width 3", "length", 0.5, 10_000.0),
    ("slot A at 0,0 heading east length 9", "width", 0.5, 10_000.0),
    ("slot A at 0,0 length 9 width 3", "heading", -360.0, 360.0),
    ("gate g at 0,0 heading east", "width", 0.5, 10_000.0),
    ("post p at 0,0", "radius", 0.0, 10_000.0),
    ("{route}\nforward 9,0", "radius", 0.5, 10_000.0),
    ("", "margin", 0.0, 10_000.0),
  )
  for number in [low, high] { expect mistake_in("{start} {label} {number}") == "none" }
  for number in [low - 0.01, high + 0.01] {
    expect mistake_in("{start} {label} {number}").contains(": {label} must be a number from")
  }
}

test "a mistake is reported with its line" {
  expect mistake_in("\nfense f 0,0 1,1") == "2: `fense` isn't a statement"
  expect mistake_in("fence 0,0 1,1 2,2") == "1: `fence` needs a name before its points"
  expect mistake_in("fence f 0,0") == "1: `fence` needs at least two points"
  expect mistake_in("fence f 0,0 1") == "1: expected a point such as 3,4.5, not `1`"
  expect mistake_in("fence f 0,0 1,1e9") == "1: y must be a number from -10000 to 10000, not `1e9`"
  expect mistake_in("post p at 0,0") == "1: `post` needs `radius`"
  expect mistake_in("post p at 0,0 radius") == "1: `radius` needs a value"
  expect mistake_in("post p at 0,0 radius 1 radius 2") == "1: didn't expect `radius`"
  expect mistake_in("margin nan") == "1: margin must be a number from 0 to 10000, not `nan`"
  expect mistake_in("margin 1\nmargin 0") == "2: there's already a margin"
  expect mistake_in("row A count 0") == "1: count must be at least 1"
  expect mistake_in("row A count 9999 step 4,0") == "1: the row is longer than 10000 m"
  expect mistake_in("row A count 3 step 5000,0 at 0,0 {bay}") == "none"
  expect mistake_in("row A count 1.5") == "1: count must be a whole number"
  expect mistake_in("slot A,B at 0,0 {bay}") == "1: the name of a slot can't have a comma"
  expect mistake_in("post") == "1: `post` needs a name"
  expect mistake_in("post \u{1b}") == "1: it has a control character"
  expect mistake_in("post a\u{1b}[2J") == "1: it has a control character"
  expect mistake_in([0xff]) == "1: it isn't UTF-8"
}

test "a rig has to make sense" {
  short = "trailer wheelbase 2 width 2 front 0 rear 0 fold 70"
  expect mistake_in(short) == "1: `trailer` belongs under `rig`"
  expect mistake_in("rig r\n{short}") == "1: a rig begins with a `tractor` line"
  expect mistake_in("{rig}\ntractor") == "3: a rig has only one tractor"
  expect mistake_in("{rig} steering 30") == "2: didn't expect `steering`"
  expect mistake_in("{rig}\n{short} hitch 0 width 3") == "3: didn't expect `width`"
  expect mistake_in("{rig}\n{rig}") == "3: there's already a rig named semi"
  expect mistake_in("{rig}\n{short} hitch -7") == "3: hitch must be a number from -6 to 6, not `-7`"
  expect mistake_in("{rig}\n{short} hitch 2")
    == "3: a trailer's axle must be behind the axle that tows it"
}

test "an entry is placed at each slot that it names, once" {
  plan = parse("""
    entry in for A,A2 from @0,-30 heading 180
      forward 1,2 radius 20
      reverse @3,-4 park
    exit out for B
      forward 0,0
    row A count 2 step 4,0 at 10,0 {bay}
    slot B at 50,0 {bay}
    """)
  expect plan.slots.map((_, slot) => (slot.entries.size, slot.exits.size))
    == [(1, 0), (1, 0), (0, 1)]

  slot = plan.slots.get("A2") else panic("the row has two slots")
  Trip { start, route } = slot.entries[0]
  expect (start.at - point(14.0, -30.0)).length() < 1e-9 and start.facing.x == -1.0
  expect route.legs[0] == Leg { gear: :forward, corner_radius: 20.0, waypoints: [point(1.0, 2.0)] }
  expect route.legs[1].gear is :reverse and route.legs[1].corner_radius == 12.0
  expect (route.legs[1].waypoints[0] - point(17.0, -4.0)).length() < 1e-9
  expect route.legs[1].parks_in == slot.shape
}

test "a route has to make sense" {
  route = "route r from 0,0 heading east"
  slot = "slot A at 0,0 {bay}"
  expect parse("{route}\nforward 9,0").through_routes.size == 1
  expect mistake_in(route) == "1: `route` needs a `forward` or `reverse` line"
  expect mistake_in("forward 1,1") == "1: `forward` belongs under `route` or `entry` or `exit`"
  expect mistake_in("{route}\nforward") == "2: `forward` needs a waypoint"
  expect mistake_in("{route}\nforward park") == "2: a `route` has no slot to park in"
  expect mistake_in("{route}\nforward @1,1") == "2: a `route` has no slot to measure `@1,1` from"
  expect mistake_in("exit e for Z\nforward 1,1") == "1: there's no slot or row `Z`"
  expect mistake_in("{slot}\nexit e for A from 0,0\nforward 1,1") == "2: didn't expect `from`"
  expect mistake_in("{slot}\nexit e for A\nforward park 1,1")
    == "3: `park` must be the last waypoint on its line"
}
