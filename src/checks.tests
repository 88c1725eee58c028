import ./crossings { Run }
import ./limits { HighLimit }
import ./test_bridge { Drive, bridge_length, tipper, trailer_of, van }

const north: Lane = :named("north")
const south: Lane = :named("south")

// Its true peak is 80 microstrain, of which this smoothing takes off about 1.3.
const one_axle = trailer_of([100], [])
const smoothing: Smoothing = 0.12

fn gauge_of(drives: [Drive], high: HighLimit) -> ScreenedGauge {
  ScreenedGauge {
    column: "gauge",
    limits: Limits { low: -high, high },
    screening: recovery.screen(drives.map(drive => drive.run()), bridge_length),
  }
}

// It records about 62 microstrain, so it's the trailer that reaches the limits.
const empty_tipper = Vehicle { ..tipper, axle_loads_kn: [24, 38, 38] }

fn driven_twice(gain: F64, second_gain: F64, truck: Vehicle = empty_tipper) -> List<Drive> {
  [Drive { truck, speed: 14.0, gain }, Drive { truck, speed: 16.0, gain: second_gain }]
}

// The gains average 1, so the line peaks at about 79, and the stronger crossing's own at about 85.
// The misfit is under 9%.
fn gauge_that_gives(verdict: Verdict, sign: F64 = 1.0) -> ScreenedGauge {
  drives = driven_twice(0.92 * sign, 1.08 * sign)
  match verdict {
    :failed => gauge_of(drives, 75.0)
    :unknown => gauge_of(drives[..1], 1000.0)
    :marginal => gauge_of(drives, 83.0)
    :passed => gauge_of(drives, 90.0)
  }
}

test "a lane has the gravest of its gauges' verdicts, in tension or compression" {
  verdicts = [each(Verdict.all), each(Verdict.all)]
  gauges = [gauge_that_gives(verdicts[0]), gauge_that_gives(verdicts[1], -1.0)]
  gravest_first: List<Verdict> = [:failed, :unknown, :marginal, :passed]
  expect check_lane(gauges, :unnamed, smoothing, one_axle, 0).verdict
    == gravest_first.first_where(verdict => verdicts.has(verdict))
}

// The crossings agree. A quarter of the smoothing gives 79.7, which is too little growth to warn
// of.
test "the lighter fit makes a lane marginal, even where predict wouldn't warn of it" {
  gauge = gauge_of(driven_twice(1.0, 1.0), 79.3)
  recovered = recovery.recover(gauge.screening, :unnamed, smoothing)
  peak = prediction.predict(recovered, one_axle, 0).peak
  expect prediction.sharper_peak(recovered, one_axle, 0, peak) is none
  expect recovered.own_lines.all(own => gauge.limits.allow(sliding.find_envelope(own, one_axle)))
  expect check_lane([gauge], :unnamed, smoothing, one_axle, 0).verdict == :marginal
}

// Averaged with the south lane, the north's 79 would be 73.
test "a lane isn't helped by another that strains the gauge less" {
  gauge = gauge_of(
    [
      Drive { truck: empty_tipper, lane: north, speed: 13.0 },
      Drive { truck: empty_tipper, lane: south, speed: 14.0, gain: 0.85 },
      Drive { truck: empty_tipper, lane: north, speed: 15.0 },
      Drive { truck: empty_tipper, lane: south, speed: 16.0, gain: 0.85 },
    ],
    76.0,
  )
  expect check_lane([gauge], north, smoothing, one_axle, 0).verdict == :failed
  expect check_lane([gauge], south, smoothing, one_axle, 0).verdict == :passed
}

test "any gauge with a result can make its lane an extrapolation" {
  tested = gauge_of(driven_twice(1.0, 1.0, tipper), 1000.0)
  vans = [Drive { truck: van, speed: 14.0 }, Drive { truck: van, speed: 16.0 }]
  lighter = gauge_of(vans, 1000.0)
  (gauges, expected) = each(
    ([tested, tested], false),
    ([tested, lighter], true),
    ([lighter, tested], true),
    ([tested, gauge_of(vans[..1], 1000.0)], false),
  )
  expect check_lane(gauges, :unnamed, smoothing, tipper, 0).is_extrapolation == expected
}

// The stronger crossing's 85 reaches the limit of 90 at about 6%, and the line's 79 at about 14%.
test "an overload takes a lane from a pass through marginal to a fail, in tension or compression" {
  gauge = gauge_that_gives(:passed, each(1.0, -1.0))
  (overload, verdict): (Overload, Verdict) =
    each((5, :passed), (7, :marginal), (13, :marginal), (15, :failed))
  expect check_lane([gauge], :unnamed, smoothing, one_axle, overload).verdict == verdict
}

// The crossings' own lines go from 78.7 to 157.4, and the lighter fit from 79.7 to 159.4.
test "an overload raises the lighter fit too" {
  gauge = gauge_of(driven_twice(1.0, 1.0), 158.6)
  expect check_lane([gauge], :unnamed, smoothing, one_axle, 100).verdict == :marginal
}

test "the least overload makes the test truck itself an extrapolation" {
  gauge = gauge_of(driven_twice(1.0, 1.0, tipper), 1000.0)
  expect check_lane([gauge], :unnamed, smoothing, tipper, 0.1).is_extrapolation
}

// The line is midway between the two gains, so it misses the weaker by half of their difference.
// Both misfits would be printed as 10.0%.
test "the misfit is held to a tenth before it's rounded" {
  (gain, verdict): (F64, Verdict) = each((1.1992, :passed), (1.2006, :marginal))
  gauge = gauge_of(driven_twice(1.0, gain), 1000.0)
  expect check_lane([gauge], :unnamed, smoothing, one_axle, 0).verdict == verdict
}

type Percent = Int where 55 <= it <= 190

// Either gauge may be the faulty one, in either crossing. The trailer is far within the limits.
test "a lane passes only if no gauge read over a fifth more in one crossing than the other" (
  percent: Percent,
  is_first_crossing: Bool,
  is_first_gauge: Bool,
) {
  gain = (F64(percent) + 0.5) / 100.0
  drives = if is_first_crossing { driven_twice(gain, 1.0) } else { driven_twice(1.0, gain) }
  var gauges: List<ScreenedGauge> = [
    gauge_of(driven_twice(1.0, 1.0), 1000.0),
    gauge_of(drives, 1000.0),
  ]
  if is_first_gauge { gauges.reverse() }
  expected: Verdict = if 1.0 / 1.2 < gain < 1.2 { :passed } else { :marginal }
  expect check_lane(gauges, :unnamed, smoothing, one_axle, 0).verdict == expected
}

type LoadedRow = Int where 25 <= it <= 120

// The tipper gives up to 16 microstrain at this gain, and the trailer 8. One reading under it is
// set near a limit, which is too brief for the fit to follow. All are in tenths of a microstrain.
test "a lane passes only if no reading under a truck was past a limit, whatever the zero" (
  row: LoadedRow,
  zero: i16,
  is_low: Bool,
  is_first_crossing: Bool,
) {
  beyond = each(0, 1)
  drives =
    [14.0, 15.0].map(speed => Drive { speed, gain: 0.1, zero: F64(zero) / 10.0, rate: 1000.0 })
  var runs = drives.map(drive => drive.run())
  reading = Int(zero) + if is_low { -23 - beyond } else { 173 + beyond }
  runs[if is_first_crossing { 0 } else { 1 }].samples[10 * row].strain_ue = F64(reading) / 10.0
  gauge = ScreenedGauge {
    column: "gauge",
    limits: Limits { low: -2.3, high: 17.3 },
    screening: recovery.screen(runs, bridge_length),
  }

  expected: Verdict = if beyond == 0 { :passed } else { :marginal }
  expect check_lane([gauge], :unnamed, smoothing, one_axle, 10).verdict == expected
}

// The tipper records 156 microstrain, which is past the limit.
test "a rejected crossing's recorded strain doesn't count" {
  miscounted = Run { ..Drive {}.run(), truck: van }
  runs = driven_twice(1.0, 1.0).map(drive => drive.run()) + [miscounted]
  gauge = ScreenedGauge { ..gauge_of([], 90.0), screening: recovery.screen(runs, bridge_length) }
  expect check_lane([gauge], :unnamed, smoothing, one_axle, 0).verdict == :passed
}
