import random
import ./test_bridge { Drive, bridge_length, tipper, true_strain, van }

test "a crossing is strain against position, without the gauge's zero or drift" {
  is_from_b = each(false, true)
  drive = Drive { is_from_b, acceleration: each(0.0, -0.8, 1.5), zero: -300.0, drift: 4.0 }
  crossing = accept(drive.run(), bridge_length)
  expect (crossing.direction == :b_to_a) == is_from_b
  expect crossing.points.sum(point => point.stretch).is_near(17.15, 0.15)
  for point in crossing.points {
    expect point.strain.is_near(true_strain(tipper, point.travel, is_from_b), 0.3)
  }
}

test "too many axles or too few are rejected" {
  expect accept(Run { ..Drive {}.run(), truck: van }, bridge_length) fails :axle_count(2, 3, 3)
  expect accept(
    Run { ..Drive { truck: van }.run(), truck: tipper },
    bridge_length,
  ) fails :axle_count(3, 2, 2)
}

test "one detector's wrong count is enough" {
  var missed = Drive {}.run(), bounced = Drive {}.run()
  missed.samples.truncate(missed.samples.size - 45)
  bounced.samples[5].detector_a = 1.0
  expect accept(missed, bridge_length) fails :axle_count(3, 3, 2)
  expect accept(bounced, bridge_length) fails :axle_count(3, 4, 3)
}

test "an empty recording has no axles" {
  expect accept(Run { ..Drive { truck: van }.run(), samples: [] }, bridge_length) fails :axle_count(
    2,
    0,
    0,
  )
}

test "another truck with as many axles is rejected by its spacings" {
  declared = Vehicle { ..tipper, axle_spacings_m: [1.35, 3.8] }
  expect accept(Run { ..Drive {}.run(), truck: declared }, bridge_length) fails :unsteady_motion
}

// A twentieth of the bridge is 0.6 m, and the rows are 0.08 m apart.
test "rows may be missing for up to a twentieth of the bridge" {
  var run = Drive {}.run()
  run.samples.remove_range(140, 146)
  expect accept(run, bridge_length) succeeds
  run.samples.remove(140)
  expect accept(run, bridge_length) fails :rows_missing(_)
}

// The truck speeds up from a walk, is steady, or brakes almost to a stop. The gap is near either
// end or in the middle, and clear of the pulses.
test "a gap is judged and reported by how far the truck really went" (seed: u64) {
  var rng = random.new(seed)
  (speed, acceleration) = each((1.0, 3.0), (8.0, 0.0), (12.0, -3.0))
  from = each(0.8, 8.0, 12.8) + rng.float()
  to = from + 0.2 + 0.9 * rng.float()
  drive = Drive { speed, acceleration, is_from_b: rng.below(2) == 0 }
  var run = drive.run()
  first = run.samples.partition_point(sample => drive.travel(sample.time_s) < from)
  end = run.samples.partition_point(sample => drive.travel(sample.time_s) < to)
  gap = drive.travel(run.samples[end].time_s) - drive.travel(run.samples[first - 1].time_s)
  run.samples.remove_range(first, end)
  if gap < 0.599 { expect accept(run, bridge_length) succeeds }
  if gap > 0.601 {
    expect accept(run, bridge_length) fails :rows_missing(meters) and meters.is_near(gap, 0.001)
  }
}

// The rows are 0.32 m apart, so one that's lost leaves over a twentieth of the bridge.
test "a slow logger's rows may be up to three times as far apart as usual" {
  var run = Drive { rate: 25.0 }.run()
  run.samples.remove(35)
  expect accept(run, bridge_length) succeeds
  run.samples.remove_range(35, 37)
  expect accept(run, bridge_length) fails :rows_missing(_)
}

// The rows are 0.25 m apart, and the axles are on the detectors in rows 12, 20, 60 and 68.
test "a steady truck may go exactly three times as far as usual, anywhere" {
  truck = Vehicle { axle_loads_kn: [40, 70], axle_spacings_m: [2] }
  var run = Drive { truck, rate: 32.0, detectors: :switches }.run()
  row = each(22..57)
  run.samples.remove_range(row, row + 2)
  expect accept(run, bridge_length) succeeds
}

// The rows are up to 0.7 m apart at the fast end.
test "a change of speed doesn't make a slow logger's rows missing" {
  (speed, acceleration) = each((1.0, 3.0), (12.0, -3.0))
  expect accept(Drive { speed, acceleration, rate: 16.0 }.run(), bridge_length) succeeds
}

test "a gap that hides the last pulse is rejected" {
  var run = Drive { truck: Vehicle { axle_loads_kn: [90], axle_spacings_m: [] } }.run()
  run.samples.remove_range(170, 222)
  expect accept(run, bridge_length) fails :rows_missing(_)
}

test "rows may be missing while the bridge is empty" {
  var run = Drive {}.run()
  run.samples.remove_range(1, 25)
  expect accept(run, bridge_length) succeeds
}

// The bridge is empty in the first and last rows.
test "one reading at or beyond either end of the range is enough, in any row" {
  var run = Run { ..Drive {}.run(), gauge_range: [-200.0, 200.0] }
  row = each(0, 140, run.samples.size - 1)
  sign = each(-1.0, 1.0)
  run.samples[row].strain_ue = sign * 199.999
  expect accept(run, bridge_length) succeeds
  run.samples[row].strain_ue = sign * each(200.0, 200.001)
  expect accept(run, bridge_length) fails :clipped
}

test "clipping is the reason given for a run that's also unsteady, incomplete or dead" {
  var with_gap = Drive {}.run()
  with_gap.samples.remove_range(140, 160)
  unsteady = Run { ..Drive {}.run(), truck: Vehicle { ..tipper, axle_spacings_m: [1.35, 3.8] } }
  run = each(unsteady, with_gap, Drive { gain: 0.0 }.run())
  expect accept(run, bridge_length) fails :unsteady_motion | :rows_missing(_) | :no_response
  expect accept(Run { ..run, gauge_range: [0.0, 200.0] }, bridge_length) fails :clipped
}

test "a dead gauge is rejected" {
  drive = Drive { gain: 0.0, zero: 123.4, noise: each(0.0, 2.0) }
  expect accept(drive.run(), bridge_length) fails :no_response
}

// The tipper's RMS strain is about 92 times the gain, and the noise's is 1. Together they come to
// 1.8 at the first gain, and 2.2 at the second.
test "the strain under the truck has to be twice the empty bridge's" {
  (gain, is_enough) = each((0.016, false), (0.021, true))
  var run = Drive { gain }.run()
  for row in 0..run.samples.size {
    run.samples[row].strain_ue += if row % 2 == 0 { 1.0 } else { -1.0 }
  }

  if is_enough {
    expect accept(run, bridge_length) succeeds
  } else {
    expect accept(run, bridge_length) fails :no_response
  }
}

// As floats, 1.4 - 0.4 is just under 1. The gauge is still in every row but one.
test "a peak of exactly 1 microstrain is enough, whatever the gauge's zero" (tenths: i16) {
  zero = each(4, Int(tenths))
  sign = each(1, -1)
  var run = Drive { gain: 0.0, zero: F64(zero) / 10.0, speed: 16.0 }.run()
  run.samples[70].strain_ue = F64(zero + 10 * sign) / 10.0
  expect accept(run, bridge_length) succeeds
  run.samples[70].strain_ue -= F64(sign) * 1e-6
  expect accept(run, bridge_length) fails :too_faint
}

test "a strain on the empty bridge doesn't count toward the peak" {
  run = Drive { gain: 0.005 }.run()
  disturbed = Sample { time_s: -1.8, strain_ue: 50.0, detector_a: 0.0, detector_b: 0.0 }
  expect accept(Run { ..run, samples: [disturbed] + run.samples }, bridge_length) fails :too_faint
}

// The truck is on the bridge from 0.4 s to 2.5 s.
test "what the gauge read over 2 s from the crossing doesn't move its zero" {
  run = Drive {}.run()
  disturbed = Sample { time_s: -1.8, strain_ue: 50.0, detector_a: 0.0, detector_b: 0.0 }
  longer = Run { ..run, samples: [disturbed] + run.samples + [Sample { ..disturbed, time_s: 4.7 }] }
  for point in accept(longer, bridge_length).points {
    expect point.strain.is_near(true_strain(tipper, point.travel), 0.3)
  }
}
