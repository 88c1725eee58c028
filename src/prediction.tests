import random
import ./crossings { Run }
import ./recordings { GaugeRange, Reading, Sample }
import ./test_bridge { Drive, Hum, bridge_length, tipper, trailer_of, van }
import ./vehicles { AxleLoad }

const low_loader = Vehicle {
  axle_loads_kn: [70, 110, 110, 120, 120, 120, 120],
  axle_spacings_m: [3.6, 1.4, 8, 1.5, 1.5, 1.5],
}

fn predicted(runs: [Run], trailer: Vehicle, overload: Overload = 0) -> Prediction {
  predict(recovery.recover(recovery.screen(runs, bridge_length), :unnamed, 0.12), trailer, overload)
}

// With an inner axle over the gauge, the rear bogie gives 120 * (0.5 + 0.8 + 0.65 + 0.5) = 294.
test "noisy crossings predict the real strain under a long trailer" {
  runs = [
    Drive { noise: 1.0, seed: 1, zero: 50.0 }.run(),
    Drive { noise: 1.0, seed: 2, truck: van, is_from_b: true, drift: 1.0 }.run(),
  ]
  peak = predicted(runs, low_loader).peak
  expect peak.strain.is_near(294.0, 2.0)

  // The two directions tie. Smoothing moves a lopsided corner, by less than its own length.
  true_travel = if peak.position.direction == :a_to_b { 20.0 } else { 22.5 }
  expect peak.position.travel().is_near(true_travel, 0.12)
}

test "a crossing that reads a tenth higher disagrees by a tenth of the strain" {
  runs = [Drive {}.run(), Drive { gain: 1.1 }.run(), Drive { gain: 1.05 }.run()]
  prediction = predicted(runs, low_loader)
  gap = prediction.disagreement
  expect gap.strain.is_near(0.1 * prediction.peak.strain / 1.05, 0.01)  // The mean gain is 1.05.
  expect gap.highest == 1 and gap.lowest == 0
}

test "a heavier load is an extrapolation even if it strains the bridge less" {
  spread_out = Vehicle { axle_loads_kn: [63, 63, 63, 63], axle_spacings_m: [13, 13, 13] }
  runs = [Drive {}.run(), Drive { speed: 10.0 }.run()]
  heavier = predicted(runs, spread_out)
  tested = predicted(runs, tipper)
  expect heavier.peak.strain < tested.peak.strain / 2.0
  expect heavier.excess.is_extrapolation() and not tested.excess.is_extrapolation()
}

// The loads are whole kN, so the overloaded ones can be declared exactly.
test "an overload predicts what declaring the heavier axles would" (
  loads: [u8; 2],
  overload: Overload,
) {
  gain = each(1.0, -1.0)
  runs = [Drive { gain }.run(), Drive { gain: 1.1 * gain, speed: 10.0 }.run()]
  declared = trailer_of(loads.map(load => AxleLoad.units((1 + Int(load) / 2) * 1_000_000)), [2])
  heavier =
    declared.axle_loads_kn.map(load => AxleLoad.units(load.units * (1000 + overload.units) / 1000))
  expected = predicted(runs, trailer_of(heavier, [2]))
  raised = predicted(runs, declared, overload)
  expect raised.peak.strain.is_near(expected.peak.strain, 1e-9)
  expect raised.disagreement.strain.is_near(expected.disagreement.strain, 1e-9)
  expect raised.excess == expected.excess
}

test "a truck whose crossing was rejected wasn't tested" {
  runs = [
    Drive { truck: van }.run(),
    Drive { truck: van, speed: 10.0 }.run(),
    Run { ..Drive {}.run(), truck: low_loader },
  ]
  expect predicted(runs, tipper).excess.is_extrapolation()
}

// Each kind of damage is done to one sample, or from it onward.
type Damage =
  | spike(Reading)
  | pulse_at_a(Reading)
  | pulse_at_b(Reading)
  | dropout(u8)
  | pause(u16)
  | cut

fn damage(edit run: Run, place: u16, kind: Damage) {
  index = Int(place) % run.samples.size
  match kind {
    :spike(level) => run.samples[index].strain_ue = level
    :pulse_at_a(level) => run.samples[index].detector_a = level
    :pulse_at_b(level) => run.samples[index].detector_b = level
    :dropout(count) => run.samples.remove_range(index + 1, min(index + 1 + count, run.samples.size))
    :pause(ms) => for edit sample in run.samples[index..] { sample.time_s += F64(ms) / 1000.0 }
    :cut => run.samples.truncate(index + 1)
  }
}

// Smoothing alone moves the true peak of 294 by less than 2.
test "a damaged recording is rejected or refused, or its error shows as disagreement" (
  damages: [(u16, Damage); 2],
) {
  var damaged = Drive { speed: 10.0, noise: 0.5 }.run()
  for (place, kind) in damages { damage(edit damaged, place, kind) }
  screening = recovery.screen([Drive {}.run(), damaged], bridge_length)
  if screening.rejected.is_empty() {
    recovered = recovery.recover(screening, :unnamed, 0.12) catch :poor_fit(worst) {
      expect worst.misfit > 0.5
      return
    }

    prediction = predict(recovered, low_loader, 0)
    expect (prediction.peak.strain - 294.0).abs() <= prediction.disagreement.strain + 2.0
  } else {
    expect screening.accepted.size == 1
  }
}

// The bridge is empty at that row, so the spike moves the gauge's zero.
test "a spike that spoils the gauge's zero gives no result" {
  var damaged = Drive { speed: 10.0, noise: 0.5 }.run()
  damage(edit damaged, 263, :spike(693.0))
  expect predicted([Drive {}.run(), damaged], low_loader) fails :poor_fit(_)
}

// The rows are lost while the front axle is from `from` to `to` meters past the end where it came
// on.
fn with_rows_lost(drive: Drive, from: F64, to: F64) -> Run {
  run = drive.run()
  kept = run.samples.filter(sample => not (from < drive.speed * sample.time_s - 3.0 < to))
  Run { ..run, samples: kept }
}

test "there's no prediction from recordings that both lack the middle of the bridge" {
  drive = Drive { truck: van, is_from_b: true }
  runs = [drive, Drive { ..drive, speed: 8.1 }].map(one => with_rows_lost(one, 4.0, 11.4))
  expect predicted(runs, low_loader) fails :too_few_crossings(0)
}

// Both recordings have the same gap, so they can't be counted on to disagree.
test "recordings with a gap are rejected, or give the same peak as without it to within 2.5%" (
  seed: u64,
  is_from_b: Bool,
) {
  var rng = random.new(seed)
  from = 15.0 * rng.float()
  to = from + each(1.0, 8.0) * rng.float()
  drive = Drive { truck: each(van, trailer_of([90], [])), is_from_b }
  drives = [drive, Drive { ..drive, speed: 8.1 }]
  runs = drives.map(one => with_rows_lost(one, from, to))
  if recovery.screen(runs, bridge_length).rejected.is_empty() {
    whole = predicted(drives.map(one => one.run()), low_loader).peak.strain
    expect predicted(runs, low_loader).peak.strain.is_near(whole, 0.025 * whole)
  }
}

fn clipped(run: Run, range: GaugeRange) -> Run {
  samples = run.samples.map(s => Sample { ..s, strain_ue: s.strain_ue.clamp(range[0], range[1]) })
  Run { ..run, gauge_range: range, samples }
}

// The van strains the gauge by up to 75 microstrain, and the tipper by up to 160. The gauge has
// `room` above its zero and twice that below, and may be in tension or compression.
test "a gauge with a stated range predicts just what an unlimited one would from the same drives" (
  room: u8,
  zero: i16,
  is_in_compression: Bool,
) {
  range: GaugeRange = [F64(zero) - 2.0 * F64(room) - 1.0, F64(zero) + F64(room) + 1.0]
  drive = Drive { truck: van, zero: F64(zero), gain: if is_in_compression { -1.0 } else { 1.0 } }
  runs = [
    Drive { ..drive, truck: tipper },
    drive,
    Drive { ..drive, speed: 10.0, is_from_b: true },
  ].map(one => one.run())
  unharmed = runs.filter(run => clipped(run, range).samples == run.samples)
  limited = runs.map(run => clipped(run, range))
  if unharmed.size < 2 {
    expect predicted(limited, tipper) fails :too_few_crossings(_)
  } else {
    expect predicted(limited, tipper) == predicted(unharmed, tipper)
  }
}

// The tipper's true peak is 156 microstrain, and its file's unit may be up to a million times too
// big. Only the vans are left if it's rejected, so the tipper is then an extrapolation.
test "a crossing that never reaches 1 microstrain has no effect, and its truck wasn't tested" (
  seed: u64,
  zero: i16,
  is_in_compression: Bool,
) {
  var rng = random.new(seed)
  peak = 0.99 * F64(10).pow(-each(0.1, 4.0) * rng.float())
  sign = if is_in_compression { -1.0 } else { 1.0 }
  van_drive = Drive { truck: van, gain: sign, speed: 14.0 }
  vans: List<Run> = [van_drive.run(), Drive { ..van_drive, speed: 16.0 }.run()]
  var runs = copy vans
  runs.insert(rng.below(3), Drive { gain: sign * peak / 156.0, zero: F64(zero), drift: 2.0 }.run())
  prediction = predicted(runs, tipper)
  expect prediction == predicted(vans, tipper) and prediction.excess.is_extrapolation()
}

// The faulty gauge may be dead, weak, too strong or wired backward, and it wanders by up to 3
// microstrain. At half the true gain it takes a quarter off the true peak of 294, and at twice that
// gain it adds half. The smoothing and the wander move that by under 2%.
test "a faulty gauge beside a good one gives no result, or takes at most a quarter off the peak" (
  seed: u64,
  is_from_b: Bool,
) {
  var rng = random.new(seed)
  gain = each(0.0, -2.0, 1.0, 3.0) * rng.float()
  wander = Hum { amplitude: 3.0 * rng.float(), hertz: 0.1 + 0.3 * rng.float(), phase: rng.float() }
  runs = [Drive {}.run(), Drive { speed: 10.0, is_from_b, gain, hum: wander }.run()]
  prediction = predicted(runs, low_loader) catch :poor_fit(_) | :too_few_crossings(1) {
    expect not (0.55 <= gain <= 1.9)
    return
  }

  expect 0.73 * 294.0 <= prediction.peak.strain <= 1.52 * 294.0
}
