// Decides which slots a rig can use.
import ./gates { Direction, Gate, keeps_to_gates }
import ./geometry { Shape }
import ./maneuvers { Maneuver, attempt, keeps_clear, meets_goal }
import ./pairs { keeps_apart }
import ./plans { Finding, Obstacle, Plan, Route, Slot, Trip }
import ./rigs { Pose, Rig }
import ./tracks { Track }

// One way into a slot and, if it got in, each way out from where it stopped.
pub data Visit { entry: Maneuver, exits: List<Maneuver> }

pub type Verdict = usable | trapped | unreachable | untried

// What became of one slot. It has `found` visits only if it was searched for.
pub data Check { drawn: List<Visit>, found: List<Visit>?, verdict: Verdict }

// Tries every slot, and returns the verdict on each. Tracks are large, so each slot's visits are
// shown to `observe` and then dropped.
pub fn check_slots(
  plan: Plan,
  rig: Rig,
  findings: Map<Text, Finding>,
  observe: fn(Str, Check),
) -> Map<Text, Verdict> {
  // Each slot has exactly one verdict, so none can be counted twice.
  claim every name: Text { result.has(name) == plan.slots.has(name) }

  // Every entry and exit is tried with all the other slots full, and the plan's own margin.
  claim before attempt(_, _, _, goal, present, margin, _) {
    margin == plan.margin
      and goal is :enter(target) | :leave(target)
      and every _, other in plan.slots {
        identical(other.shape, target)
          or any obstacle in present { identical(obstacle.shape, other.shape) }
      }
  }

  // Each slot's verdict is the rule's verdict on its own entries and exits.
  claim every name, slot in plan.slots {
    result.get(name) == check_slot(plan, rig, name, slot, findings.get(name)).verdict
  }

  var verdicts = Map<Text, Verdict>()
  for name, slot in plan.slots {
    check = check_slot(plan, rig, name, slot, findings.get(name))
    observe(name, check)
    verdicts[name] = check.verdict
  }

  verdicts
}

// With no finding, the slot wasn't searched for.
pub fn check_slot(plan: Plan, rig: Rig, name: Str, slot: Slot, finding: read Finding?) -> Check {
  // Found routes are tried just as drawn ones are.
  claim identical(result.drawn, visits_to(plan, rig, name, slot))
  claim match finding {
    some(proposed) => result.found is some(visits)
      and identical(visits, visits_to(plan, rig, name, proposed.routes_for(slot.shape)))
    none => result.found is none and result.verdict == verdict_on(result.drawn)
  }

  // A search never makes a verdict worse, and makes it better just as far as its routes pass.
  claim if result.found is some(found) {
    (before, added) = (verdict_on(result.drawn), verdict_on(found))
    (result.verdict is :usable) == (before is :usable or added is :usable)
      and (result.verdict is :usable | :trapped)
        == (before is :usable | :trapped or added is :usable | :trapped)
      and result.verdict is not :untried
  }

  // No rig is sent to a slot unless it can park there and get away again, by the gates if there are
  // any, and hit nothing.
  claim if result.verdict is :usable {
    has_safe_round_trip(plan, rig, name, slot.shape, result.drawn)
      or (result.found is some(found) and has_safe_round_trip(plan, rig, name, slot.shape, found))
  }

  drawn = visits_to(plan, rig, name, slot)
  proposed = finding else return Check { verdict: verdict_on(drawn), drawn, found: none }
  found = visits_to(plan, rig, name, proposed.routes_for(slot.shape))
  Check { verdict: after_search(verdict_on(drawn), verdict_on(found)), drawn, found }
}

table after_search(drawn: Verdict, found: Verdict) -> Verdict {
  :usable  | _        => :usable
  _        | :usable  => :usable
  :trapped | _        => :trapped
  _        | :trapped => :trapped
  _        | _        => :unreachable
}

pub fn check_through_route(plan: Plan, rig: Rig, trip: Trip) -> Maneuver {
  // A route passes only if the rig keeps the plan's margin from everything, with every slot full.
  claim if result.outcome is :passed(_) { is_safe(result.track, plan, none) }
  claim identical(result.track.rig, rig)
    and identical(result.track.start, rig.straight_pose(trip.start))

  // It's this route that is tried, and against nothing more than that.
  claim identical(
    result,
    attempt(
      rig,
      rig.straight_pose(trip.start),
      trip.route,
      :pass_through,
      obstacles_with_full_slots(plan, none),
      plan.margin,
    ),
  )

  obstacles = obstacles_with_full_slots(plan, none)
  attempt(rig, rig.straight_pose(trip.start), trip.route, :pass_through, obstacles, plan.margin)
}

// The rig keeps the plan's margin from each of its obstacles, and from each slot but the empty one.
// Nor does it hit itself.
spec fn is_safe(track: Track, plan: Plan, empty_slot: Str?) -> Bool {
  keeps_apart(track)
    and (every obstacle in plan.obstacles { keeps_clear(track, obstacle.shape, plan.margin) })
    and every name, slot in plan.slots {
      empty_slot == name or keeps_clear(track, slot.shape, plan.margin)
    }
}

spec fn is_open(gate: Gate, direction: Direction) -> Bool {
  gate.only is none or gate.only == direction
}

// The rig uses a gate if there is one, and keeps the margin from those that it may not use.
spec fn obeys_gates(track: Track, plan: Plan, direction: Direction) -> Bool {
  keeps_to_gates(track, plan.gates, direction) and every gate in plan.gates {
    is_open(gate, direction) or keeps_clear(track, gate.opening(), plan.margin)
  }
}

spec fn has_safe_round_trip(plan: Plan, rig: Rig, name: Str, slot: Shape, visits: [Visit]) -> Bool {
  any tried in visits {
    any exit in tried.exits {
      is_safe_round_trip(plan, rig, name, slot, tried.entry.track, exit.track)
    }
  }
}

// The rig gets into the slot, and then out again from just where it stopped.
spec fn is_safe_round_trip(
  plan: Plan,
  rig: Rig,
  name: Str,
  slot: Shape,
  way_in: Track,
  way_out: Track,
) -> Bool {
  identical(way_in.rig, rig)
    and meets_goal(way_in, :enter(slot))
    and is_safe(way_in, plan, name)
    and obeys_gates(way_in, plan, :inward)
    and identical(way_out.rig, rig)
    and identical(way_out.start, way_in.end())
    and meets_goal(way_out, :leave(slot))
    and is_safe(way_out, plan, name)
    and obeys_gates(way_out, plan, :outward)
}

// Tries each of a slot's entries, with all the other slots full.
pub fn visits_to(plan: Plan, rig: Rig, name: Str, slot: Slot) -> List<Visit> {
  claim result.size == slot.entries.size
  claim every index, trip in slot.entries {
    identical(result[index], visit(plan, rig, name, slot, trip))
  }

  claim every tried in result {
    every exit in tried.exits {
      if exit.outcome is :passed(_) {
        is_safe_round_trip(plan, rig, name, slot.shape, tried.entry.track, exit.track)
      }
    }
  }

  slot.entries.map(entry => visit(plan, rig, name, slot, entry))
}

fn obstacles_with_full_slots(plan: Plan, empty_slot: Str?) -> List<Obstacle> {
  claim every obstacle in plan.obstacles {
    any listed in result { identical(listed, obstacle) }
  }

  claim every name, slot in plan.slots {
    empty_slot == name or any listed in result { identical(listed.shape, slot.shape) }
  }

  // Nothing is put in the rig's way that isn't there, least of all the slot that it's using.
  claim every listed in result {
    (any obstacle in plan.obstacles { identical(listed, obstacle) })
      or (listed.kind is :full_slot
        and empty_slot != listed.name
        and plan.slots.get(listed.name) is some(slot)
        and identical(listed.shape, slot.shape))
  }

  var obstacles = copy plan.obstacles
  for name, slot in plan.slots {
    if empty_slot != name {
      obstacles.push(Obstacle { kind: :full_slot, name, shape: slot.shape })
    }
  }

  obstacles
}

// Returns all that's in the way of a slot's entries, or of its exits. With no slot, all are full.
pub fn obstacles_for(plan: Plan, slot: Str?, direction: Direction) -> List<Obstacle> {
  claim every obstacle in obstacles_with_full_slots(plan, slot) {
    any listed in result { identical(listed, obstacle) }
  }

  // A gate is a fence just if it's for the other direction only.
  claim every gate in plan.gates {
    is_open(gate, direction) or any listed in result { identical(listed.shape, gate.opening()) }
  }

  claim every listed in result {
    (any obstacle in obstacles_with_full_slots(plan, slot) { identical(listed, obstacle) })
      or any gate in plan.gates {
        not is_open(gate, direction) and identical(listed.shape, gate.opening())
      }
  }

  var obstacles = obstacles_with_full_slots(plan, slot)
  for gate in plan.gates {
    if not gate.allows(direction) {
      obstacles.push(Obstacle { kind: :gate, name: gate.name, shape: gate.opening() })
    }
  }

  obstacles
}

// Tries one way into a slot, with all the other slots full.
pub fn try_entry(plan: Plan, rig: Rig, name: Str, slot: Shape, trip: Trip) -> Maneuver {
  claim identical(result.track.rig, rig)
  claim if result.outcome is :passed(_) {
    meets_goal(result.track, :enter(slot))
      and is_safe(result.track, plan, name)
      and obeys_gates(result.track, plan, :inward)
  }

  // It's this route that is tried, and against nothing more than that.
  claim identical(
    result,
    attempt(
      rig,
      rig.straight_pose(trip.start),
      trip.route,
      :enter(slot),
      obstacles_for(plan, name, :inward),
      plan.margin,
      plan.gates,
    ),
  )

  (start, obstacles) = (rig.straight_pose(trip.start), obstacles_for(plan, name, :inward))
  attempt(rig, start, trip.route, :enter(slot), obstacles, plan.margin, plan.gates)
}

// Tries one way out of a slot, with all the other slots full.
pub fn try_exit(
  plan: Plan,
  rig: Rig,
  name: Str,
  slot: Shape,
  start: Pose,
  route: Route,
) -> Maneuver {
  claim identical(result.track.rig, rig) and identical(result.track.start, start)
  claim if result.outcome is :passed(_) {
    meets_goal(result.track, :leave(slot))
      and is_safe(result.track, plan, name)
      and obeys_gates(result.track, plan, :outward)
  }

  // It's this route that is tried, and against nothing more than that.
  claim identical(
    result,
    attempt(
      rig,
      start,
      route,
      :leave(slot),
      obstacles_for(plan, name, :outward),
      plan.margin,
      plan.gates,
    ),
  )

  obstacles = obstacles_for(plan, name, :outward)
  attempt(rig, start, route, :leave(slot), obstacles, plan.margin, plan.gates)
}

fn visit(plan: Plan, rig: Rig, name: Str, slot: Slot, trip: Trip) -> Visit {
  // Every exit is tried after an entry that passed, from just where the rig stopped.
  claim result.exits.size == if result.entry.outcome is :passed(_) { slot.exits.size } else { 0 }
  claim every exit in result.exits { identical(exit.track.start, result.entry.track.end()) }

  // They are this slot's own routes, driven by this rig.
  claim identical(result.entry, try_entry(plan, rig, name, slot.shape, trip))
  claim every index, exit in result.exits {
    identical(
      exit,
      try_exit(plan, rig, name, slot.shape, result.entry.track.end(), slot.exits[index]),
    )
  }

  // An exit that passes completes a round trip that kept clear of every obstacle, and of itself.
  claim every exit in result.exits {
    if exit.outcome is :passed(_) {
      is_safe_round_trip(plan, rig, name, slot.shape, result.entry.track, exit.track)
    }
  }

  entry = try_entry(plan, rig, name, slot.shape, trip)
  var exits = List<Maneuver>()
  if entry.has_passed() {
    for route in slot.exits {
      exits.push(try_exit(plan, rig, name, slot.shape, entry.track.end(), route))
    }
  }

  Visit { entry, exits }
}

pub fn verdict_on(visits: [Visit]) -> Verdict {
  // A slot is usable just if some entry passed, and so did an exit that followed that entry.
  claim (result is :usable) == any tried in visits {
    tried.entry.outcome is :passed(_) and any exit in tried.exits { exit.outcome is :passed(_) }
  }

  // The other verdicts say how far the rig got.
  claim (result is :untried) == visits.is_empty()
  claim (result is :usable | :trapped) == any tried in visits { tried.entry.outcome is :passed(_) }

  if visits.is_empty() { return :untried }
  if visits.any(tried => tried.is_round_trip()) { return :usable }
  if visits.any(tried => tried.entry.has_passed()) { :trapped } else { :unreachable }
}

fn Visit.is_round_trip(self) -> Bool {
  @entry.has_passed() and @exits.any(exit => exit.has_passed())
}
