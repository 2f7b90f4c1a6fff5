import random
import ./readouts { report_on }
import ./samples { at_origin, between, close_double, double, driven_track, trailer, truck }

// Returns a truck with a dolly and a trailer, which is this far behind the truck.
fn drawbar_rig(room: F64) -> Rig {
  Rig { ..truck(), trailers: [trailer(1.0 + room, -1.0), trailer(6.0, 0.0)] }
}

fn left_turn(rig: Rig, start: Axle) -> Track {
  var track = Track(rig, rig.straight_pose(start))
  for _ in 0..1000 { _ = track.advance(:forward, 0.05, 1.0) }
  track
}

test "two bodies hit at 4 cm and no more, even at the start of a track" {
  (gap, is_hit) = each((-0.5, true), (0.0, true), (0.04, true), (0.040001, false))
  var pose = at_origin(double())
  pose.axles[3].at.x += 0.75 - gap
  expect first_hit(Track(double(), pose))
    == if is_hit { Hit { step: 0, front: 1, back: 3 } } else { none }
}

test "a pair that's within 4 cm when straight is never tested, wherever the rig stands" (
  seed: u64,
) {
  var rng = random.new(seed)
  at = point(between(edit rng, -10_000.0, 10_000.0), between(edit rng, -10_000.0, 10_000.0))
  start = Axle(at, between(edit rng, -6.0, 6.0))
  for room in [-0.3, 0.0, 0.04] {
    expect first_hit(left_turn(drawbar_rig(room), start)) is none
  }

  expect first_hit(left_turn(drawbar_rig(0.0401), start)) is some(Hit { front: 0, back: 2, .. })
}

test "a rig's other pairs are still tested" {
  var rig = drawbar_rig(-0.3)
  rig.trailers.extend([trailer(1.2, -1.5), trailer(6.0, 0.0)])
  expect first_hit(left_turn(rig, Axle(point(0.0, 0.0), 0.0)))
    is some(Hit { front: 2, back: 4, .. })
}

test "between steps, two bodies are less than 4 cm closer than at the nearer step" (seed: u64) {
  var rng = random.new(seed)
  track = driven_track(edit rng)
  rig = track.rig
  for index, step in track.steps {
    for tenth in 1..10 {
      distance = step.distance * F64(tenth) / 10.0
      finer = rig.outlines(rig.roll(track.pose(index), step.curvature, distance))
      seen = rig.outlines(track.pose(index + tenth / 5))
      for front in 0..seen.size {
        for back in front + 2..seen.size {
          expect finer[front].gap(finer[back]) > seen[front].gap(seen[back]) - 0.04
        }
      }
    }
  }
}

const u_turn = "route u-turn from 0,0 heading east\nforward radius 9 30,0 30,18 0,18\n"

test "a double fails where its trailers meet, and its ground is drawn up to there" {
  printed = report_on(close_double + u_turn)
  expect printed.contains("FAILED at 30.0,9.5: trailer 1 hits trailer 3\n")
  expect printed.starts_with("""
    == Rig double ==

           |                              ::
           |                              X:
           |                            ..::
           |                         ...::::
         0 |............::::::::::::::::::
           +---|---------|---------|--------

    """)
}

test "a rig is trapped if its only exit brings its trailers 1 cm apart" {
  printed = report_on(
    close_double + """
      slot S at 0,0 heading south length 28 width 4
      entry back for S from 0,30 heading north
        reverse park
      exit right for S
        forward radius 7 0,36 40,36
      """
  )
  expect printed.contains("FAILED at 8.4,36.2: trailer 1 hits trailer 3\n")
  expect printed.ends_with("double  usable   0 of 1\ndouble  trapped  1 of 1  S\n")
}

test "a truck can back into the trailer behind its dolly" {
  printed = report_on("""
    rig full
      tractor wheelbase 5 width 2.5 front 1.3 rear 2.2 steering 45
      trailer wheelbase 2.4 width 2.4 front 0 rear 0.5 hitch -1.6 fold 80
      trailer wheelbase 5 width 2.5 front 1.2 rear 1.2 hitch 0 fold 80
    route back from 0,0 heading east
      reverse radius 7 -30,0 -30,-25
    """)
  expect printed.contains("FAILED at -17.7,0.5: tractor hits trailer 2\n")
}

test "a lowboy's neck passes over its tractor" {
  printed = report_on("""
    rig lowboy
      tractor wheelbase 5 width 2.5 front 1.2 rear 1.5 steering 45
      trailer wheelbase 4 width 2.5 front 0.3 rear 0.8 hitch 0.2 fold 75
      trailer wheelbase 12 width 2.6 front 1 rear 1.5 hitch 1.6 fold 75
    route turn from 0,0 heading east
      forward 30,0 30,30
    """)
  expect printed.contains("route turn     23.7°  18.4° 36.3°  all over 2.00\n")
}

test "a rig hits a post or itself, whichever comes first" {
  (at, failure) = each(
    ("12,0", "11.9,0.0: tractor hits post lamp"),
    ("12,18", "30.0,9.5: trailer 1 hits trailer 3"),
  )
  printed = report_on("{close_double}{u_turn}post lamp at {at} radius 0.1")
  expect printed.contains("FAILED at {failure}\n")
}
