// Decides which slots a rig can use.
import ./clearance { Millimeters }
import ./maneuvers { Maneuver, attempt }
import ./plans { Obstacle, Plan, Slot, Trip }
import ./rigs { Rig }

// One way into a slot and, if it got in, each way out from where it stopped.
pub data Visit { entry: Maneuver, exits: List<Maneuver> }

pub type Verdict = usable | trapped | unreachable | untried

// Tries every slot, and returns the verdict on each. Tracks are large, so each slot's visits are
// shown to `observe` and then dropped.
pub fn check_slots(plan: Plan, rig: Rig, observe: fn(Str, [Visit])) -> Map<Text, Verdict> {
  // Each slot has exactly one verdict, so none can be counted twice.
  claim every name: Text { result.has(name) == plan.slots.has(name) }

  // Every entry and exit is tried with all the other slots full, and the plan's own margin.
  claim before attempt(_, _, _, goal, present, margin) {
    margin == plan.margin
      and goal is :enter(target) | :leave(target)
      and every _, other in plan.slots {
        identical(other.shape, target)
          or any obstacle in present { identical(obstacle.shape, other.shape) }
      }
  }

  var verdicts = Map<Text, Verdict>()
  for name, slot in plan.slots {
    obstacles = obstacles_with_full_slots(plan, name)
    visits = slot.entries.map(entry => visit(rig, slot, entry, obstacles, plan.margin))
    observe(name, visits)
    verdicts[name] = verdict_on(visits)
  }

  verdicts
}

pub fn check_through_route(plan: Plan, rig: Rig, trip: Trip) -> Maneuver {
  obstacles = obstacles_with_full_slots(plan, none)
  attempt(rig, rig.straight_pose(trip.start), trip.route, :pass_through, obstacles, plan.margin)
}

fn obstacles_with_full_slots(plan: Plan, empty_slot: Str?) -> List<Obstacle> {
  claim every obstacle in plan.obstacles {
    any listed in result { identical(listed, obstacle) }
  }

  claim every name, slot in plan.slots {
    empty_slot == name or any listed in result { identical(listed.shape, slot.shape) }
  }

  var obstacles = copy plan.obstacles
  for name, slot in plan.slots {
    if empty_slot != name {
      obstacles.push(Obstacle { kind: :full_slot, name, shape: slot.shape })
    }
  }

  obstacles
}

fn visit(rig: Rig, slot: Slot, trip: Trip, obstacles: [Obstacle], margin: Millimeters) -> Visit {
  // Every exit is tried after an entry that passed, from just where the rig stopped.
  claim result.exits.size == if result.entry.outcome is :passed(_) { slot.exits.size } else { 0 }
  claim every exit in result.exits { identical(exit.track.start, result.entry.track.end()) }

  start = rig.straight_pose(trip.start)
  entry = attempt(rig, start, trip.route, :enter(slot.shape), obstacles, margin)
  var exits = List<Maneuver>()
  if entry.has_passed() {
    for route in slot.exits {
      exits.push(attempt(rig, entry.track.end(), route, :leave(slot.shape), obstacles, margin))
    }
  }

  Visit { entry, exits }
}

fn verdict_on(visits: [Visit]) -> Verdict {
  // A slot is usable just if some entry passed, and so did an exit that followed that entry.
  claim (result is :usable) == any tried in visits {
    tried.entry.outcome is :passed(_) and any exit in tried.exits { exit.outcome is :passed(_) }
  }

  // No rig is sent where every way out has failed.
  claim if every tried in visits {
    every exit in tried.exits { exit.outcome is :failed(_) }
  } {
    result is not :usable
  }

  if visits.is_empty() { return :untried }
  if visits.any(tried => tried.is_round_trip()) { return :usable }
  if visits.any(tried => tried.entry.has_passed()) { :trapped } else { :unreachable }
}

fn Visit.is_round_trip(self) -> Bool {
  @entry.has_passed() and @exits.any(exit => exit.has_passed())
}
