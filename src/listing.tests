import random
import ./samples { between, semi }

test "a rig that's short of steering isn't said to have what it needs" {
  rig = Rig { ..semi(), steering_limit: 35.61.to_radians() }
  expect describe(:overrun(:steering(35.65.to_radians())), rig)
    == "needs 35.7° of steering or more, and has 35.6°"
}

fn angles_in(message: Str) -> List<F64> {
  message.words().filter_map(word => word.strip_suffix("°")?.to_float())
}

test "a limit never reads high, and what's past it reads higher" (seed: u64) {
  var rng = random.new(seed), rig = semi()
  limit = F64(100 + rng.below(7901)) / 100.0
  needed = limit + between(edit rng, 0.001, 0.2)
  rig.steering_limit = limit.to_radians()
  rig.trailers[0].hitch_limit = limit.to_radians()

  expect angles_in(describe(:overrun(:steering(needed.to_radians())), rig)) is [needs, has]
    and limit - 0.1 < has <= limit
    and needed <= needs < needed + 0.1
  expect angles_in(describe(:overrun(:hitch(0)), rig)) is [fold] and limit - 0.1 < fold <= limit
}

test "a brief clearance has one decimal, never reads high, and is less than a tenth low" {
  for millimeters in 0..=12_000 {
    expect meters(millimeters, :brief).cut('.') is (whole, some(decimal))
      and decimal.size == 1
      and "{whole}{decimal}00".to_int() is some(shown)
      and shown <= millimeters < shown + 100
  }
}
