import random
import ./readouts { report_on }
import ./samples { between, close_double, semi }

test "a rig that's short of steering isn't said to have what it needs" {
  rig = Rig { ..semi(), steering_limit: 35.61.to_radians() }
  expect describe(:overrun(:steering(35.65.to_radians())), rig)
    == "needs 35.7° of steering or more, and has 35.6°"
}

fn angles_in(message: Str) -> List<F64> {
  message.words().filter_map(word => word.strip_suffix("°")?.to_float())
}

test "a limit never reads high, and what's past it reads higher" (seed: u64) {
  var rng = random.new(seed), rig = semi()
  limit = F64(100 + rng.below(7901)) / 100.0
  needed = limit + between(edit rng, 0.001, 0.2)
  rig.steering_limit = limit.to_radians()
  rig.trailers[0].hitch_limit = limit.to_radians()

  expect angles_in(describe(:overrun(:steering(needed.to_radians())), rig)) is [needs, has]
    and limit - 0.1 < has <= limit
    and needed <= needs < needed + 0.1
  expect angles_in(describe(:overrun(:hitch(0)), rig)) is [fold] and limit - 0.1 < fold <= limit
}

test "a brief clearance has one decimal, never reads high, and is less than a tenth low" {
  for millimeters in 0..=12_000 {
    expect meters(millimeters, :brief).cut('.') is (whole, some(decimal))
      and decimal.size == 1
      and "{whole}{decimal}00".to_int() is some(shown)
      and shown <= millimeters < shown + 100
  }
}

test "with nothing near, the room is the margin plus 2 m, though a rig's own bodies are closer" {
  route = "route u-turn from 0,0 heading east\nforward radius 30 40,0 40,60 0,60"
  expect report_on("margin 1\n{close_double}{route}")
    .contains("route u-turn      8.0°  16.9° 6.4° 18.4°  all over 3.00\n")
}

test "the room with nothing near is rounded down, and anything closer is listed" {
  (y, room) =
    each(("3.6", "all over 2.15"), ("3.4265", "all over 2.15"), ("3.4255", "2.15 post lamp"))
  printed = report_on("""
    margin 0.155
    post lamp at 10,{y} radius 0
    rig truck
      tractor wheelbase 6 width 2.5 front 1.2 rear 0.9 steering 42
    route by from 0,0 heading east
      forward 20,0
    """)
  expect printed.contains("route by      0.0°         {room}\n")
}
