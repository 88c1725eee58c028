fn fixes_of(pairs: [(F64, F64)]) -> List<Fix> {
  pairs.map(((time, travel)) => Fix { time, travel })
}

test "a braking truck is followed between the detectors, on any clock" {
  clock = each(0.0, -50.0, 1.8e9)

  // The truck has gone 10 t - t^2 meters.
  fixes = fixes_of([(clock, 0.0), (clock + 0.5, 4.75), (clock + 3.0, 21.0), (clock + 4.0, 24.0)])
  motion = fit(fixes) else panic("the fixes are exact")
  expect motion.travel(clock + 2.0).is_near(16.0, 1e-9)
  expect motion.mean_speed().is_near(6.0, 1e-9)
}

// The braking truck stops at 5 s, after 25 m. The other is the same drive, played backward.
test "a truck doesn't go backward before it sets off, or after it stops" {
  braking = fit(fixes_of([(0.0, 0.0), (0.5, 4.75), (3.0, 21.0), (4.0, 24.0)]))
    else panic("the fixes are exact")
  expect braking.distance(-1.0, 1.0).is_near(20.0, 1e-9)
  expect braking.distance(3.0, each(5.0, 7.0, 100.0)).is_near(4.0, 1e-9)

  setting_off = fit(fixes_of([(-4.0, 0.0), (-3.0, 3.0), (-0.5, 19.25), (0.0, 24.0)]))
    else panic("the fixes are exact")
  expect setting_off.distance(-1.0, 1.0).is_near(20.0, 1e-9)
  expect setting_off.distance(each(-5.0, -7.0, -100.0), -3.0).is_near(4.0, 1e-9)
}

test "two fixes give a constant speed" {
  motion = fit(fixes_of([(1.0, 0.0), (3.0, 20.0)])) else panic("the fixes are exact")
  expect motion.travel(1.5).is_near(5.0, 1e-9)
}

test "a truck that waited on the bridge has no motion" {
  expect fit(fixes_of([(0.0, 0.0), (0.4, 4.0), (6.0, 20.0), (6.4, 24.0)])) is none
}

test "a motion may not overshoot and come back" {
  expect fit(fixes_of([(0.0, 0.0), (0.5, 4.75), (3.0, 21.0), (6.0, 24.0)])) is none
}

test "fixes that take no time have no motion" {
  expect fit([]) is none
  expect fit(fixes_of([(1.0, 0.0), (1.0, 20.0)])) is none
}

test "a motion may not start by reversing" {
  expect fit(fixes_of([(0.0, 0.0), (2.0, 2.0), (3.0, 6.0), (4.0, 12.0)])) is none
}

// No change of speed or acceleration takes up any of this pattern of misses.
test "a pulse may miss the motion by up to 0.3 m" {
  miss = each(0.29, 0.31)
  fixes =
    fixes_of([(0.0, -miss / 3.0), (1.0, 10.0 + miss), (2.0, 20.0 - miss), (3.0, 30.0 + miss / 3.0)])
  expect (fit(fixes) is none) == (miss > 0.3)
}
