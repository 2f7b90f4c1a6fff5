import ./samples { at_origin, double, semi }

test "a rig goes on round in a full turn, in either gear, without folding" {
  (rig, distance) = each((semi(), 4.0), (semi(), -4.0), (double(), -4.0))
  steering = Steering(rig, 0.9)
  var pose = at_origin(rig)
  for _ in 0..40 { pose = try (try steering.roll(pose, 0.8, distance)).last() }
  expect pose.axles[0].heading.abs() > 3.2
}
