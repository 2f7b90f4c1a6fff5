import ./samples { semi }

test "a rig that's short of steering isn't said to have what it needs" {
  rig = Rig { ..semi(), steering_limit: 35.61.to_radians() }
  expect describe(:overrun(:steering(35.65.to_radians())), rig)
    == "needs 35.7° of steering or more, and has 35.6°"
}
