import ./samples { trailer }

test "a single hitch settles in the lag, whatever its offset" {
  expect rates([trailer(12.0, each(-2.0, 0.0, 0.9))], 2.5) == [0.4]
}

test "two hitches on their axles get the rates that are worked out by hand" {
  // Their polynomial is s² + (front - 1/4) s + front back, and the goal is s² + s + 1/3.
  expect rates([trailer(8.0, 0.0), trailer(4.0, 0.0)], 3.0) is some([front, back])
    and front.is_near(1.25, 1e-12)
    and back.is_near(1.0 / 3.75, 1e-12)
}
