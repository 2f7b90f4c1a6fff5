import ./parser
import ./samples { lane_yard, sleeper, van }
import ./stands { parked }
import ./survey
import ./tracks { Gear }

fn sketches_for(text: Str, direction: Direction, gear: Gear) -> List<Sketch> {
  plan = parser.parse(text)
  rig = plan.rigs[0]
  slot = plan.slots.values()[0].shape
  full = Ground(rig, survey.obstacles_for(plan, none, direction).map(it => it.shape), plan.margin)
  vacant = Ground(rig, survey.obstacles_for(plan, "A", direction).map(it => it.shape), plan.margin)
  var roots = parked(rig, slot, gear)
  if direction is :outward { roots = [Node { pose: roots[0].pose }] }
  var local = Tree(vacant, if direction is :inward { :backward } else { :onward }, 0.5, roots, [])
  local.grow(vacant, 1500)
  var roads = Roads(full, plan.gates, direction, [slot])
  roads.grow(10_000)
  roads.sketches(slot, local, 3)
}

test "a sketch of an entry starts square outside the gate, and parks in the gear that's asked for" {
  gear = each(Gear.all)
  sketches = sketches_for(van + lane_yard, :inward, gear)
  expect sketches.size == 3
  expect sketches[0].legs.size == if gear is :forward { 1 } else { 2 }
  for sketch in sketches {
    expect sketch.start.axles[0].heading == 0.0 and sketch.start.axles[0].at.x < -5.0
    expect sketch.legs.last() is some(last) and last.gear == gear and last.parks_in is not none
  }
}

test "a sketch of an exit ends beyond the way out" {
  [leg] =
    sketches_for(van + lane_yard, :outward, :reverse)[0].legs else panic("it drives straight out")
  expect leg.gear is :forward and leg.waypoints[leg.waypoints.size - 1].x > 41.5
}

test "there's no sketch into a slot that's fenced off, or too short" {
  expect sketches_for("{van}{lane_yard}fence f 10,-9 10,12", :inward, :reverse).is_empty()
  expect sketches_for(van + lane_yard.replace("length 8", "length 6"), :inward, :reverse).is_empty()
}

test "no road out begins in a wing of the yard, and just noses through the gate" {
  plan = parser.parse(
    sleeper + """
      fence north 0,26 0,70 120,70 120,25
      fence south 0,26 0,-40 180,-40 180,10 120,10 120,13
      fence lane 128,10 128,26 120,26
      gate out at 120,19 heading west width 12
      """
  )
  ground = Ground(plan.rigs[0], plan.obstacles.map(it => it.shape), 150)
  var roads = Roads(ground, plan.gates, :outward, [plan.gates[0].opening()])
  roads.grow(30_000)
  expect roads.tree.nodes.all(node => node.gate_ahead is not none)
}
