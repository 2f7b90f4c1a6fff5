import random
import ./geometry { point, toward }
import ./model
import ./plans { Kind, Leg }
import ./samples {
  at_origin, between, double, driven_track, extreme, leg, park, post, random_obstacle, semi,
  trailer, truck,
}

fn outcome_of(
  legs: [Leg],
  obstacles: [Obstacle],
  goal: Goal = :pass_through,
  margin: Millimeters = 0,
) -> Outcome {
  attempt(semi(), at_origin(semi()), Route { name: "r", legs }, goal, obstacles, margin).outcome
}

fn Outcome.fault(self) -> Fault? {
  if self is :failed(failure) { failure.fault } else { none }
}

fn Outcome.contact(self) -> (Text, Int)? {
  if @fault() is some(:too_close(found)) { (found.obstacle, found.body) } else { none }
}

fn straight_on() -> Leg { leg(:forward, [(40.0, 0.0)]) }

// Returns a slot whose mouth is 30 m from the origin, in the direction that the gear goes.
fn slot_for(gear: Gear, length: F64) -> Shape {
  Shape.rectangle(point(30.0 * gear.sign, 0.0), point(gear.sign, 0.0), length, 3.6)
}

test "each obstacle nearby is listed once, tightest first" {
  posts = [post("a", 20.0, 3.0005), post("far", 20.0, 9.0), post("b", 25.0, -2.0005)]
  :passed(clearances) = outcome_of([straight_on()], posts) else panic("the way is clear")
  expect clearances.map(found => "{found.obstacle} {found.body} {found.millimeters}")
    == ["post b 1 680", "post a 1 1680"]
}

test "the margin is kept to the millimeter" {
  posts = [post("a", 20.0, 2.0005)]
  expect outcome_of([straight_on()], posts, margin: 680) is :passed(_)
  expect outcome_of([straight_on()], posts, margin: 681).contact() == ("post a", 1)
}

test "the first thing to go wrong is the one that's reported" {
  legs = [straight_on(), leg(:forward, [(41.0, 30.0)])]
  expect outcome_of(legs, []).fault() is some(:overrun(:steering(_)))
  expect outcome_of(legs, [post("b", 30.0, 0.0), post("a", 20.0, 0.0)]).contact() == ("post a", 0)
}

test "a trailer hits a post that its tractor went around" {
  turn = leg(:forward, [(30.0, 0.0), (30.0, 40.0)])
  expect outcome_of([turn], [post("inside", 24.0, 7.0)]).contact() == ("post inside", 1)
}

test "each leg's corners are rounded to its own radius" {
  turn = leg(:forward, [(70.0, 0.0), (70.0, 40.0)])
  expect outcome_of([straight_on(), turn], []) is :passed(_)
  expect outcome_of([straight_on(), Leg { ..turn, corner_radius: 3.0 }], []).fault()
    is some(:overrun(:steering(_)))
}

// Returns an obstacle whose nearest point is at x = 12, this far north of the x axis.
fn obstacle_north(kind: Kind, y: F64) -> Obstacle {
  (spot, north) = (point(12.0, y), point(0.0, 1.0))
  shape = match kind {
    :fence | :gate => Shape.segment(spot, spot + north * 9.0)
    :post => Shape.circle(spot + north * 0.25, 0.25)
    :parked | :full_slot => Shape.rectangle(spot, north, 14.0, 2.6)
  }

  Obstacle { kind, name: "it", shape }
}

test "each body of a double is checked against each kind of obstacle, in either gear" {
  (wide, gear, kind) = (each(0..4), each(Gear.all), each(Kind.all))
  var rig = double()
  if wide == 0 { rig.tractor.width = 4.0 } else { rig.trailers[wide - 1].body.width = 4.0 }

  start = rig.straight_pose(Axle(point(if gear is :forward { 0.0 } else { 40.0 }, 0.0), 0.0))
  route = Route { name: "r", legs: [leg(gear, [(12.0 + 32.0 * gear.sign, 0.0)])] }
  label = "{kind.noun} it"
  in_the_way = [post("far", 0.0, 90.0), obstacle_north(kind, 1.9), post("farther", 0.0, 99.0)]
  expect attempt(rig, start, route, :pass_through, in_the_way, 0).outcome.contact() == (label, wide)

  beside = [obstacle_north(kind, 2.5005)]
  expect attempt(rig, start, route, :pass_through, beside, 0).outcome is :passed([found])
    and (found.obstacle, found.body, found.millimeters) == (label, wide, 480)
}

test "a rig that starts on an obstacle fails before it moves" {
  expect outcome_of([straight_on()], [post("a", -14.49, 0.0)]) is :failed(Failure { step: 0, .. })
}

test "a wide post is hit at its edge, and a fence under the rig where it crosses" {
  tank = Obstacle { kind: :post, name: "tank", shape: Shape.circle(point(30.0, 0.0), 10.0) }
  expect outcome_of([straight_on()], [tank]) is :failed(hit) and hit.at.x.is_near(20.0, 1e-9)

  shape = Shape.segment(point(-6.0, -50.0), point(-6.0, 50.0))
  expect outcome_of([straight_on()], [Obstacle { kind: :fence, name: "f", shape }])
      is :failed(under)
    and under.at.x.is_near(-6.0, 1e-9)
    and under.at.y.abs() < 1.31
}

test "each place that's given is on the obstacle, where it's nearest to the body" (seed: u64) {
  var rng = random.new(seed)
  track = driven_track(edit rng)
  spot = track.start.axles[0].at + point(rng.normal(), rng.normal()) * 5.0
  var obstacle = random_obstacle(edit rng, spot)
  if obstacle.kind is :post { obstacle.shape.radius = extreme(edit rng, 0.0, 5.0) }

  for found in measure(track, [obstacle], rng.below(2) * 1000) {
    body = track.rig.outline(track.pose(found.step), found.body)
    expect obstacle.shape.distance_to(found.at) < 1e-6
    expect body.distance_to(found.at).is_near(body.gap(obstacle.shape), 1e-6)
  }
}

test "parking centers the trailers, or a rigid truck, in a slot with 2 cm to spare" {
  (rig, length) = each((truck(), 8.0), (semi(), 16.0), (double(), 25.25))
  gear = each(Gear.all)
  spare = each(0.02, -0.02)
  slot = slot_for(gear, length + spare)
  route = Route { name: "in", legs: [park(gear, slot)] }
  outcome = attempt(rig, at_origin(rig), route, :enter(slot), [], 0).outcome
  expect if spare > 0.0 { outcome is :passed(_) } else { outcome.fault() is some(:not_parked(_)) }
}

test "a double isn't parked if any one of its trailers is outside the slot" {
  (wide, gear) = (each(0..3), each(Gear.all))
  var rig = double()
  rig.trailers[wide].body.width = 3.7
  slot = slot_for(gear, 26.0)
  route = Route { name: "in", legs: [park(gear, slot)] }
  expect attempt(rig, at_origin(rig), route, :enter(slot), [], 0).outcome.fault()
    == :not_parked(wide + 1)
}

test "a double that backs too far leaves its last trailer outside the slot" {
  route = Route { name: "in", legs: [leg(:reverse, [(-53.8, 0.0)])] }  // Its tail is 2.25 m behind.
  outcome =
    attempt(double(), at_origin(double()), route, :enter(slot_for(:reverse, 26.0)), [], 0).outcome
  expect outcome.fault() == :not_parked(3)
}

test "a rig is in a slot while any one of its bodies is" {
  body = each(0..4)
  var rig = double()
  if body == 0 { rig.tractor.width = 4.0 } else { rig.trailers[body - 1].body.width = 4.0 }

  beside = Shape.rectangle(point(-40.0, 3.7), toward(0.0), 60.0, 3.6)
  route = Route { name: "r", legs: [leg(:forward, [(1.0, 0.0)])] }
  expect attempt(rig, at_origin(rig), route, :enter(beside), [], 0).outcome.fault()
    is some(:starts_in_slot)
  expect attempt(rig, at_origin(rig), route, :leave(beside), [], 0).outcome.fault()
    is some(:still_in_slot)
}

test "an entry starts outside its slot, and an exit ends outside it" {
  slot = Shape.rectangle(point(-15.0, 0.0), toward(0.0), 17.0, 3.6)
  expect outcome_of([], [], :enter(slot)).fault() is some(:starts_in_slot)
  expect outcome_of([leg(:forward, [(16.4, 0.0)])], [], :leave(slot)).fault()
    is some(:still_in_slot)
  expect outcome_of([leg(:forward, [(16.6, 0.0)])], [], :leave(slot)) is :passed(_)
}

// Returns a truck with one to three dollies and trailers. Each trailer is close behind the body
// that tows its dolly, and some overlap it.
fn close_coupled_rig(edit rng: random.Rng) -> Rig {
  var rig = truck()
  for _ in 0..=rng.below(3) {
    tail = rig.body(rig.trailers.size).rear_overhang
    room = [-0.2, 0.04, 0.05, between(edit rng, 0.0, 1.0)][rng.below(4)]
    rig.trailers.push(trailer(1.0 + room, -tail))
    rig.trailers.push(trailer(between(edit rng, 4.0, 9.0), 0.0))
  }

  rig
}

// Returns how such a rig takes a corner on open ground, anywhere in the largest yard.
fn close_coupled_turn(edit rng: random.Rng, gear: Gear) -> Maneuver {
  rig = close_coupled_rig(edit rng)
  at = point(between(edit rng, -10_000.0, 10_000.0), between(edit rng, -10_000.0, 10_000.0))
  start = rig.straight_pose(Axle(at, between(edit rng, -6.0, 6.0)))
  axle = start.axles[driver.leading_body(rig, gear)]
  corner = axle.at + axle.facing * (gear.sign * 12.0)
  end = corner + toward(axle.heading + between(edit rng, -1.5, 1.5)) * (gear.sign * 12.0)
  route = Route { name: "r", legs: [Leg { gear, corner_radius: 12.0, waypoints: [corner, end] }] }
  attempt(rig, start, route, :pass_through, [], rng.below(2) * 1000)
}

test "a rig fails just where a plain model says that it hits itself" (seed: u64, gear: Gear) {
  var rng = random.new(seed)
  maneuver = close_coupled_turn(edit rng, gear)
  if model.self_hit(maneuver.track) is some((step, front, back)) {
    expect maneuver.outcome is :failed(failure)
      and failure.fault == :hits_itself(Hit { step, front, back })
      and failure.step == step
      and failure.at == maneuver.track.pose(step).axles[0].at
  } else {
    expect maneuver.outcome.fault() is not some(:hits_itself(_))
  }
}

test "an obstacle comes first if a rig hits it and itself at the same step" {
  (rig, start) = (double(), at_origin(double()))
  route = Route { name: "r", legs: [leg(:forward, [(30.0, 0.0), (30.0, 22.0), (0.0, 22.0)])] }
  alone = attempt(rig, start, route, :pass_through, [], 0)
  some(:hits_itself(hit)) = alone.outcome.fault() else panic("the turn is too tight")

  delay = each(-1..=1)
  axle = alone.track.pose(hit.step + delay).axles[0]
  spot = axle.at + axle.facing * 7.015  // The bumper is 7 m ahead of the axle.
  expect attempt(rig, start, route, :pass_through, [post("p", spot.x, spot.y)], 0).outcome
      is :failed(failure)
    and failure.step == hit.step + min(delay, 0)
    and (failure.fault is :too_close(_)) == (delay <= 0)
}
