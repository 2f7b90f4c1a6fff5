// Drives one rig along one route, and judges how that went.
import ./clearance { Millimeters, approach, gap_follows_corners, is_too_close, room }
import ./driver { Lost }
import ./gates { Direction, Gate, are_used, keeps_to_gates }
import ./geometry { Point, Shape }
import ./pairs { Hit, is_first_hit, keeps_apart, keeps_apart_before }
import ./plans { Leg, Obstacle, Route }
import ./rigs { Axle, Pose, Rig }
import ./tracks { Gear, Overrun, Track }

// An obstacle's clearance is listed if it's within this of the margin.
pub const listed_range_mm = 2000

pub type Goal = pass_through | enter(slot: Shape) | leave(slot: Shape)

// The least room between one of the rig's bodies and an obstacle, and when and where that was.
pub data Clearance { obstacle: Text, body: Int, millimeters: Int, step: Int, at: Point }

pub type Fault =
  | overrun(Overrun)
  | lost(Lost)
  | too_close(Clearance)
  | hits_itself(Hit)
  | starts_in_slot
  | not_parked(body: Int)
  | still_in_slot
  | misses_gates(Direction)

// `step` is how many steps the rig had taken.
pub data Failure { fault: Fault, step: Int, at: Point }

// The clearances are the tightest to each obstacle, smallest first.
pub type Outcome = passed(clearances: List<Clearance>) | failed(Failure)

// Obstacles don't affect steering, so the track may go on past the step at which it failed.
pub data Maneuver { route: Text, track: Track, outcome: Outcome }

pub fn Maneuver.has_passed(self) -> Bool { @outcome is :passed(_) }

fn Goal.direction(self) -> Direction? {
  match self {
    :pass_through => none
    :enter(_) => :inward
    :leave(_) => :outward
  }
}

pub fn attempt(
  rig: Rig,
  start: Pose,
  route: Route,
  goal: Goal,
  obstacles: [Obstacle],
  margin: Millimeters,
  gates: [Gate] = [],
) -> Maneuver {
  claim identical(result.track.rig, rig) and identical(result.track.start, start)

  // The driver is given the legs in order, just as the plan has them.
  claim before driver.follow(_, gear, points, radius) {
    route.legs.get(driver.follow.calls.size) is some(next)
      and gear == next.gear
      and identical(radius, next.corner_radius)
      and points.size == next.waypoints.size + (if next.parks_in is none { 0 } else { 1 })
      and every index, waypoint in next.waypoints { identical(points[index], waypoint) }
  }

  // A maneuver passes only if the whole route was driven, and nothing was found to be too close.
  claim if result.outcome is :passed(_) {
    driver.follow never failed
      and Track.advance never failed
      and driver.follow.calls.size == route.legs.size
  }

  claim if result.outcome is :passed(_) {
    every found in measure(result.track, obstacles, margin) {
      found.millimeters > 0 and found.millimeters >= margin
    }
  }

  // If it passes, every body kept the margin from every obstacle, at every step.
  claim if result.outcome is :passed(_) {
    every obstacle in obstacles { keeps_clear(result.track, obstacle.shape, margin) }
  }

  // If it passes, the rig didn't hit itself at any step.
  claim if result.outcome is :passed(_) { keeps_apart(result.track) }

  // If it passes, it lists each obstacle nearby, once, with no more room than there was.
  claim if result.outcome is :passed(listed) {
    lists_each_once(listed)
      and every obstacle in obstacles { is_listed_safely(listed, result.track, obstacle, margin) }
  }

  // The first that it lists is the tightest: no body ever had less room from any obstacle.
  claim if result.outcome is :passed(listed) and listed.first() is some(first) {
    every obstacle in obstacles { keeps_clear(result.track, obstacle.shape, first.millimeters) }
  }

  // Every clearance that it reports was really there, so no rig is stopped by a false alarm.
  claim match result.outcome {
    :passed(listed) => every found in listed { is_real(found, result.track, obstacles) }
    :failed(failure) => if failure.fault is :too_close(found) {
      is_real(found, result.track, obstacles) and found.millimeters < max(margin, 1)
    }
  }

  // An entry that passes goes from clear of its slot to inside it, and an exit ends clear of it.
  claim if result.outcome is :passed(_) { meets_goal(result.track, goal) }

  // Where there are gates, an entry that passes comes in by one, and an exit leaves by one.
  claim if result.outcome is :passed(_) and goal.direction() is some(direction) {
    keeps_to_gates(result.track, gates, direction)
  }

  // A maneuver fails only if the driver gave up, an obstacle was too close, the rig really hit
  // itself just where it says, or it missed its goal or else the gates.
  claim if result.outcome is :failed(failure) {
    match failure.fault {
      :overrun(_) | :lost(_) => driver.follow failed _
      :too_close(_) => true
      :hits_itself(hit) => is_first_hit(hit, result.track)
        and failure.step == hit.step
        and identical(failure.at, result.track.pose(hit.step).axles[0].at)
      :starts_in_slot | :not_parked(_) | :still_in_slot => not meets_goal(result.track, goal)
      :misses_gates(direction) => goal.direction() == direction
        and not keeps_to_gates(result.track, gates, direction)
        and meets_goal(result.track, goal)
        and failure.step == result.track.steps.size
    }
  }

  // Whatever it fails for, the rig hadn't already hit itself.
  claim if result.outcome is :failed(failure) { keeps_apart_before(result.track, failure.step) }

  var track = Track(rig, start)
  halt = drive(edit track, route)
  clearances = measure(track, obstacles, margin)
  failure = bad_start(track, goal)
    else sooner(first_contact(clearances, margin), self_contact(track))
    else halt
    else bad_end(track, goal)
    else missed_gates(track, goal, gates)
  outcome: Outcome = if failure is some(first) {
    :failed(first)
  } else {
    :passed(tightest(clearances))
  }

  Maneuver { route: route.name, track, outcome }
}

// No body ever touches the obstacle, or comes inside the margin.
pub spec fn keeps_clear(track: Track, obstacle: Shape, margin: Int) -> Bool {
  opaque
  every body in 0..=track.rig.trailers.size {
    if track.outlines(body) returns outlines and gap_follows_corners(outlines, obstacle) {
      every outline in outlines { room(outline, obstacle) >= max(margin, 1) }
    }
  }
}

// Whenever a body is in range of the obstacle, it has at least the room that's listed for it.
spec fn is_listed_safely(
  listed: [Clearance],
  track: Track,
  obstacle: Obstacle,
  margin: Int,
) -> Bool {
  every body in 0..=track.rig.trailers.size {
    if track.outlines(body) returns outlines and gap_follows_corners(outlines, obstacle.shape) {
      every outline in outlines {
        room(outline, obstacle.shape) > margin + listed_range_mm or any found in listed {
          found.obstacle == obstacle.label() and found.millimeters <= room(outline, obstacle.shape)
        }
      }
    }
  }
}

spec fn lists_each_once(listed: [Clearance]) -> Bool {
  every later in 0..listed.size {
    every earlier in 0..later { listed[earlier].obstacle != listed[later].obstacle }
  }
}

// The body had just that much room, at that step, from an obstacle of that name.
spec fn is_real(found: Clearance, track: Track, obstacles: [Obstacle]) -> Bool {
  0 <= found.body <= track.rig.trailers.size
    and 0 <= found.step <= track.steps.size
    and if track.outlines(found.body) returns outlines {
      any obstacle in obstacles {
        obstacle.label() == found.obstacle
          and found.millimeters == room(outlines[found.step], obstacle.shape)
      }
    }
}

pub spec fn meets_goal(track: Track, goal: Goal) -> Bool {
  opaque
  match goal {
    :pass_through => true
    :enter(slot) => stands_clear(track, 0, slot) and ends_inside(track, slot)
    :leave(slot) => stands_clear(track, track.steps.size, slot)
  }
}

// After this many steps, no body touches the slot.
spec fn stands_clear(track: Track, steps: Int, slot: Shape) -> Bool {
  every body in 0..=track.rig.trailers.size {
    if track.rig.outline(track.pose(steps), body) returns outline { outline.gap(slot) > 0.0 }
  }
}

// Every trailer ends inside the slot, and so does a tractor that has none.
spec fn ends_inside(track: Track, slot: Shape) -> Bool {
  every body in 0..=track.rig.trailers.size {
    if track.rig.outline(track.pose(track.steps.size), body) returns outline {
      slot.encloses(outline) or (body == 0 and track.rig.trailers.size > 0)
    }
  }
}

// Drives each leg in turn, and returns why the rig stopped short, if it did.
fn drive(edit track: Track, route: Route) -> Failure? {
  claim identical(track.rig, old track.rig) and identical(track.start, old track.start)
  claim match result {
    some(failure) => failure.fault is :overrun(_) | :lost(_) and driver.follow failed _
    none => driver.follow never failed
      and Track.advance never failed
      and driver.follow.calls.size == route.legs.size
  }

  for leg in route.legs {
    waypoints = waypoints_of(track.rig, leg)
    driver.follow(edit track, leg.gear, waypoints, leg.corner_radius) catch e {
      fault: Fault = match e {
        Overrun(overrun) => :overrun(overrun)
        Lost(lost) => :lost(lost)
      }

      return Failure { fault, step: track.steps.size, at: track.end().axles[0].at }
    }
  }

  none
}

pub fn waypoints_of(rig: Rig, leg: Leg) -> List<Point> {
  var waypoints = copy leg.waypoints
  if leg.parks_in is some(slot) { waypoints.push(parking_spot(rig, leg.gear, slot)) }
  waypoints
}

// Returns where the leading axle stops, for a rig that comes in by the mouth to be centered.
pub fn parking_spot(rig: Rig, gear: Gear, slot: Shape) -> Point {
  pose = rig.straight_pose(Axle(geometry.point(0.0, 0.0), 0.0))
  var back = F64.infinity(), front = -F64.infinity()
  for body in first_parked_body(rig)..rig.body_count() {
    outline = rig.outline(pose, body)
    back = min(back, outline.center.x - outline.half_length)
    front = max(front, outline.center.x + outline.half_length)
  }

  past_center = pose.axles[driver.leading_body(rig, gear)].at.x - (back + front) / 2.0
  slot.center + slot.axis * (gear.sign * past_center)
}

// A tractor may stand outside the slot, unless it has no trailer to leave there.
pub fn first_parked_body(rig: Rig) -> Int {
  if rig.trailers.is_empty() { 0 } else { 1 }
}

fn measure(track: Track, obstacles: [Obstacle], margin: Millimeters) -> List<Clearance> {
  // Every body is searched against every obstacle, and nothing that's found is dropped.
  claim every body in 0..=track.rig.trailers.size {
    every obstacle in obstacles {
      if approach(track.outlines(body), obstacle.shape, margin, listed_range_mm) is some(found) {
        any listed in result {
          listed.obstacle == obstacle.label() and listed.millimeters == found.clearance
        }
      }
    }
  }

  claim every found in result { is_real(found, track, obstacles) }
  claim every found in result { found.millimeters <= margin + listed_range_mm }

  // Unless something is found to be too close, nothing is, and no room is overstated.
  claim every obstacle in obstacles {
    if every found in result { found.millimeters >= max(margin, 1) } {
      keeps_clear(track, obstacle.shape, margin)
        and is_listed_safely(result, track, obstacle, margin)
    }
  } by {
    clearance.track_closes_gradually(track, obstacle.shape)
  }

  var clearances = List<Clearance>()
  for body in 0..track.rig.body_count() {
    outlines = track.outlines(body)
    for obstacle in obstacles {
      found = approach(outlines, obstacle.shape, margin, listed_range_mm) else continue
      clearances.push(Clearance {
        obstacle: obstacle.label(),
        body,
        millimeters: found.clearance,
        step: found.step,
        at: obstacle.shape.nearest_point_to(outlines[found.step]),
      })
    }
  }

  clearances
}

fn first_contact(clearances: [Clearance], margin: Millimeters) -> Failure? {
  claim (result is none) == every found in clearances { found.millimeters >= max(margin, 1) }
  claim if result is some(failure) {
    failure.fault is :too_close(first)
      and first.millimeters < max(margin, 1)
      and any found in clearances { identical(found, first) }
  }

  contacts = clearances.filter(found => is_too_close(found.millimeters, margin))
  first = try contacts.min_by(contact => contact.step)
  Failure { fault: :too_close(first), step: first.step, at: first.at }
}

fn self_contact(track: Track) -> Failure? {
  hit = try pairs.first_hit(track)
  Failure { fault: :hits_itself(hit), step: hit.step, at: track.pose(hit.step).axles[0].at }
}

// The first wins a tie.
fn sooner(first: Failure?, second: Failure?) -> Failure? {
  match (first, second) {
    (some(a), some(b)) if b.step < a.step => second
    else => first else second
  }
}

fn tightest(clearances: [Clearance]) -> List<Clearance> {
  claim lists_each_once(result)
  claim if result.first() is some(first) {
    every found in clearances { first.millimeters <= found.millimeters }
  }

  claim every kept in result {
    any found in clearances { identical(found, kept) }
  }

  claim every found in clearances {
    any kept in result {
      kept.obstacle == found.obstacle and kept.millimeters <= found.millimeters
    }
  }

  sorted = clearances.sorted_by(other => other.millimeters)
  var by_obstacle = Map<Text, Clearance>()
  for index, found in sorted {
    invariant every label, kept in by_obstacle {
      kept.obstacle == label and (any seen in sorted[..index] { identical(seen, kept) })
    }

    invariant every seen in sorted[..index] {
      by_obstacle.get(seen.obstacle) is some(kept) and kept.millimeters <= seen.millimeters
    }

    invariant if index == 0 {
      by_obstacle.is_empty()
    } else {
      by_obstacle.values().first() is some(first) and first.millimeters == sorted[0].millimeters
    }

    if not by_obstacle.has(found.obstacle) { by_obstacle[found.obstacle] = found }
  }

  by_obstacle.values()
}

fn bad_start(track: Track, goal: Goal) -> Failure? {
  claim (result is none) == if goal is :enter(slot) { stands_clear(track, 0, slot) } else { true }
  claim if result is some(failure) { failure.fault is :starts_in_slot }

  :enter(slot) = goal else return none
  if is_clear_of(track.rig, track.start, slot) { return none }
  Failure { fault: :starts_in_slot, step: 0, at: track.start.axles[0].at }
}

fn bad_end(track: Track, goal: Goal) -> Failure? {
  claim (result is none) == match goal {
    :pass_through => true
    :enter(slot) => ends_inside(track, slot)
    :leave(slot) => stands_clear(track, track.steps.size, slot)
  }

  claim if result is some(failure) { failure.fault is :not_parked(_) | :still_in_slot }

  rig = track.rig
  end = track.end()
  fault: Fault = match goal {
    :pass_through => return none
    :enter(slot) => :not_parked(try body_outside(rig, end, slot))
    :leave(slot) => if is_clear_of(rig, end, slot) { return none } else { :still_in_slot }
  }

  Failure { fault, step: track.steps.size, at: end.axles[0].at }
}

fn missed_gates(track: Track, goal: Goal, gates: [Gate]) -> Failure? {
  direction = try goal.direction()
  if are_used(gates, track, direction) { return none }
  Failure { fault: :misses_gates(direction), step: track.steps.size, at: track.end().axles[0].at }
}

fn body_outside(rig: Rig, pose: Pose, slot: Shape) -> Int? {
  for body in first_parked_body(rig)..rig.body_count() {
    if not slot.encloses(rig.outline(pose, body)) { return body }
  }

  none
}

fn is_clear_of(rig: Rig, pose: Pose, slot: Shape) -> Bool {
  rig.outlines(pose).all(outline => outline.gap(slot) > 0.0)
}
