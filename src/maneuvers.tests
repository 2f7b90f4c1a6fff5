import ./geometry { point, toward }
import ./plans { Leg }
import ./samples { at_origin, double, leg, park, post, semi, truck }

fn outcome_of(
  legs: [Leg],
  obstacles: [Obstacle],
  goal: Goal = :pass_through,
  margin: Millimeters = 0,
) -> Outcome {
  attempt(semi(), at_origin(semi()), Route { name: "r", legs }, goal, obstacles, margin).outcome
}

fn Outcome.fault(self) -> Fault? {
  if self is :failed(failure) { failure.fault } else { none }
}

fn Outcome.contact(self) -> (Text, Int)? {
  if @fault() is some(:too_close(found)) { (found.obstacle, found.body) } else { none }
}

fn straight_on() -> Leg { leg(:forward, [(40.0, 0.0)]) }

// Returns a slot whose mouth is 30 m from the origin, in the direction that the gear goes.
fn slot_for(gear: Gear, length: F64) -> Shape {
  Shape.rectangle(point(30.0 * gear.sign, 0.0), point(gear.sign, 0.0), length, 3.6)
}

test "each obstacle nearby is listed once, tightest first" {
  posts = [post("a", 20.0, 3.0005), post("far", 20.0, 9.0), post("b", 25.0, -2.0005)]
  :passed(clearances) = outcome_of([straight_on()], posts) else panic("the way is clear")
  expect clearances.map(found => "{found.obstacle} {found.body} {found.millimeters}")
    == ["post b 1 680", "post a 1 1680"]
}

test "the margin is kept to the millimeter" {
  posts = [post("a", 20.0, 2.0005)]
  expect outcome_of([straight_on()], posts, margin: 680) is :passed(_)
  expect outcome_of([straight_on()], posts, margin: 681).contact() == ("post a", 1)
}

test "the first thing to go wrong is the one that's reported" {
  legs = [straight_on(), leg(:forward, [(41.0, 30.0)])]
  expect outcome_of(legs, []).fault() is some(:overrun(:steering(_)))
  expect outcome_of(legs, [post("b", 30.0, 0.0), post("a", 20.0, 0.0)]).contact() == ("post a", 0)
}

test "a trailer hits a post that its tractor went around" {
  turn = leg(:forward, [(30.0, 0.0), (30.0, 40.0)])
  expect outcome_of([turn], [post("inside", 24.0, 7.0)]).contact() == ("post inside", 1)
}

test "a rig that starts on an obstacle fails before it moves" {
  expect outcome_of([straight_on()], [post("a", -14.49, 0.0)]) is :failed(Failure { step: 0, .. })
}

test "parking centers the trailers, or a rigid truck, in a slot with 2 cm to spare" {
  (rig, length) = each((truck(), 8.0), (semi(), 16.0), (double(), 25.25))
  gear = each(Gear.all)
  spare = each(0.02, -0.02)
  slot = slot_for(gear, length + spare)
  route = Route { name: "in", legs: [park(gear, slot)] }
  outcome = attempt(rig, at_origin(rig), route, :enter(slot), [], 0).outcome
  expect if spare > 0.0 { outcome is :passed(_) } else { outcome.fault() is some(:not_parked(_)) }
}

test "an entry starts outside its slot, and an exit ends outside it" {
  slot = Shape.rectangle(point(-15.0, 0.0), toward(0.0), 17.0, 3.6)
  expect outcome_of([], [], :enter(slot)).fault() is some(:starts_in_slot)
  expect outcome_of([leg(:forward, [(16.4, 0.0)])], [], :leave(slot)).fault()
    is some(:still_in_slot)
  expect outcome_of([leg(:forward, [(16.6, 0.0)])], [], :leave(slot)) is :passed(_)
}
