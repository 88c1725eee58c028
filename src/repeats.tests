import ./crossings { Run }
import ./shared_noise { measure }
import ./test_bridge { Detectors, Drive, Hum, bridge_length, tipper }
import ./vehicles { Vehicle }

// The order in which the two are listed mustn't matter.
fn is_repeat(one: Run, other: Run) -> Bool {
  first = measure(crossings.accept(one, bridge_length))
  second = measure(crossings.accept(other, bridge_length))
  expect is_same_recording(first, second) == is_same_recording(second, first)
  is_same_recording(first, second)
}

fn trimmed(run: Run, front: Int, back: Int) -> Run {
  Run { ..run, samples: copy run.samples[front..run.samples.size - back] }
}

fn with_strains(run: Run, strain: fn(Sample) -> F64) -> Run {
  Run { ..run, samples: run.samples.map(sample => Sample { ..sample, strain_ue: strain(sample) }) }
}

test "a copy that's trimmed, or has another zero, is a repeat" {
  original = Drive { noise: each(0.0, 1.0) }.run()
  shift = each(0.0, -5.0, 1234.567)
  zeroed = with_strains(original, sample => sample.strain_ue + shift)
  expect is_repeat(original, trimmed(zeroed, each(0, 1, 30), each(0, 1, 30)))
}

test "two copies are repeats even if neither holds all of the other" {
  original = Drive { noise: each(0.0, 1.0) }.run()
  expect is_repeat(trimmed(original, 30, 0), trimmed(original, 0, 30))
}

type Edit = recalibrated | inverted | detrended | rounded | retouched | row_lost | halved | turned

fn edited(run: Run, change: Edit) -> Run {
  var changed = copy run
  match change {
    :recalibrated => return with_strains(run, sample => 1.03 * sample.strain_ue + 2.0)
    :inverted => return with_strains(run, sample => -sample.strain_ue)
    :detrended => return with_strains(run, sample => sample.strain_ue - 3.0 * sample.time_s)
    :rounded => return with_strains(run, sample => sample.strain_ue.round())
    :retouched => changed.samples[120].strain_ue += 10.0
    :row_lost => changed.samples.remove(120)
    :halved => changed.samples = run.samples.chunks(2).map(pair => pair[0])
    :turned => for edit sample in changed.samples {
      sample = Sample { ..sample, detector_a: sample.detector_b, detector_b: sample.detector_a }
    }
  }

  changed
}

// The rounding is a quarter of the noise. At a half, a rare copy gets through, because a third of a
// second of empty bridge can understate the noise.
test "an edited copy is known by its noise" (seed: u64) {
  original = Drive { noise: 4.0, seed, acceleration: 0.3 }.run()
  for change in Edit.all {
    expect is_repeat(original, trimmed(edited(original, change), 3, 7))
  }
}

fn thinned(run: Run, one_in: Int) -> Run {
  Run { ..run, samples: run.samples.chunks(one_in).map(rows => rows[0]) }
}

fn remeasured(run: Run) -> Run {
  Run { ..run, truck: Vehicle { ..tipper, axle_spacings_m: [3.7, 1.3] } }
}

// Each strain becomes the mean of those within `reach` rows of it.
fn averaged(run: Run, reach: Int) -> Run {
  samples = List.filled_by(run.samples.size, row => {
    near = run.samples[max(row - reach, 0)..min(row + reach + 1, run.samples.size)]
    Sample { ..run.samples[row], strain_ue: near.sum(sample => sample.strain_ue) / F64(near.size) }
  })

  Run { ..run, samples }
}

test "a thinned copy is a repeat, even if thinning moves its pulses" {
  original = Drive { noise: 1.0, rate: 1000.0, detectors: :switches }.run()
  expect is_repeat(original, thinned(original, 10))
}

test "a recalibrated copy is a repeat, even if its truck was measured again" {
  original = Drive { noise: 1.0 }.run()
  expect is_repeat(original, remeasured(edited(original, :recalibrated)))
}

test "a copy with one spike taken out is a repeat" {
  cleaned = Drive { noise: 1.0 }.run()
  var original = copy cleaned
  original.samples[120].strain_ue += 200.0
  expect is_repeat(original, cleaned)
}

test "a filtered copy is known by its detectors' noise" {
  original = Drive { noise: 1.0, detectors: :noisy }.run()
  expect is_repeat(original, averaged(original, 2))
}

test "a recalibrated copy is a repeat, even if its sampling rate was corrected" {
  original = Drive { noise: 1.0 }.run()
  var corrected = edited(original, :recalibrated)
  for edit sample in corrected.samples { sample.time_s *= 1.024 }
  expect is_repeat(original, corrected)
}

test "a copy that's interpolated between the rows is a repeat" {
  original = Drive { noise: 1.0 }.run()
  samples = List.filled_by(original.samples.size - 1, row => {
    [one, next] = original.samples[row..row + 2] else panic("there are two rows")
    Sample {
      time_s: (one.time_s + next.time_s) / 2.0,
      strain_ue: (one.strain_ue + next.strain_ue) / 2.0,
      detector_a: (one.detector_a + next.detector_a) / 2.0,
      detector_b: (one.detector_b + next.detector_b) / 2.0,
    }
  })

  expect is_repeat(original, Run { ..original, samples })
}

test "noise is only compared over 30 readings or more" {
  (speed, readings) = each((41.0, 29), (40.0, 30))
  truck = Vehicle { axle_loads_kn: [10], axle_spacings_m: [] }
  original = Drive { truck, speed, noise: 0.5 }.run()
  expect crossings.accept(original, bridge_length).points.size == readings
  expect is_repeat(original, edited(original, :recalibrated)) == (readings >= 30)
}

type Multiple = Int where 1 <= it <= 10

// A logger runs at a multiple of 100 Hz, and a copy may be thinned as far as that.
data Logger { multiple: Multiple, detectors: Detectors, seed: u64 }

fn Logger.drive(self) -> Drive {
  Drive { noise: 4.0, seed: @seed, rate: 100.0 * F64(@multiple), detectors: @detectors }
}

fn Logger.passed_on(self, run: Run, one_in: Multiple, clock: i32) -> Run {
  var passed = thinned(trimmed(run, 3, 7), min(one_in, @multiple))
  for edit sample in passed.samples { sample.time_s += F64(clock) }
  passed
}

test "an edited copy is a repeat from any logger, however it's thinned, timed and declared" (
  logger: Logger,
  change: Edit,
  one_in: Multiple,
  clock: i32,
  spike: i16,
) {
  cleaned = logger.drive().run()
  var original = copy cleaned
  original.samples[130 * logger.multiple].strain_ue += F64(spike) / 100.0
  most = if change is :halved { Multiple(1) } else { one_in }  // At 50 Hz, it can lose no more.
  expect is_repeat(original, remeasured(logger.passed_on(edited(cleaned, change), most, clock)))
}

test "whatever is done to the strain, noisy detectors give a copy away" (
  drawn: Logger,
  reach: Multiple,
  one_in: Multiple,
  clock: i32,
) {
  logger = Logger { ..drawn, detectors: :noisy }
  original = logger.drive().run()
  coarse = with_strains(original, sample => 20.0 * (sample.strain_ue / 20.0).round())
  for changed in [averaged(original, reach), coarse] {
    expect is_repeat(original, logger.passed_on(changed, one_in, clock))
  }
}

test "another drive at the same speed is no repeat from any logger, even if it's thinned" (
  logger: Logger,
  one_in: Multiple,
) {
  other = Drive { ..logger.drive(), seed: logger.seed +% 1 }.run()
  expect not is_repeat(logger.drive().run(), logger.passed_on(other, one_in, 0))
}

test "drives at one speed aren't repeats on a coarse logger, even if its zero flickers" (
  seed: u64,
) {
  drive = Drive { noise: each(0.05, 0.3), zero: each(0.0, 0.5), gain: each(0.05, 1.0), seed }
  other = Drive { ..drive, speed: 8.02, seed: seed +% 1 }
  expect not is_repeat(edited(drive.run(), :rounded), edited(other.run(), :rounded))
}

test "two drives whose few coarse steps nearly coincide aren't repeats" {
  drive = Drive { noise: 0.05, zero: 0.5, gain: 0.05, seed: 16951793093556887536 }
  other = Drive { ..drive, speed: 8.02, seed: drive.seed + 1 }
  expect not is_repeat(edited(drive.run(), :rounded), edited(other.run(), :rounded))
}

test "a deck that rings doesn't make two drives repeats" {
  start = each(1.0, 2.55)  // The truck leaves at 2.5 s.
  runs = [1, 2].map(seed => with_strains(Drive { noise: 0.1, seed: u64(seed) }.run(), sample => {
    sample.strain_ue + if sample.time_s > start { 10.0 * (90.0 * sample.time_s).sin() } else { 0.0 }
  }))

  expect not is_repeat(runs[0], runs[1])
}

test "drives at one speed that differ only in their noise aren't repeats" (seed: u64) {
  noise = each(0.001, 1.0, 10.0)
  expect not is_repeat(Drive { noise, seed }.run(), Drive { noise, seed: seed +% 1 }.run())
}

test "drives without noise aren't repeats just because the empty bridge reads the same" {
  other = each(Drive { speed: 8.001 }, Drive { is_from_b: true })
  expect not is_repeat(Drive {}.run(), other.run())
}

test "two drives that pick up the same mains hum aren't repeats" {
  drive = Drive { noise: 0.2, hum: Hum { amplitude: 3.0, hertz: 60.0 } }
  expect not is_repeat(drive.run(), Drive { ..drive, speed: 8.01, seed: 1 }.run())
}

type Hertz = Int where 10 <= it <= 120

test "two drives aren't repeats, whatever steady interference they share" (
  seed: u64,
  hertz: Hertz,
  phase: u8,
) {
  hum = Hum { amplitude: 5.0, hertz: F64(hertz) + 0.02, phase: F64(phase) / 256.0 }
  drive = Drive { noise: each(0.05, 0.5), hum, seed }
  other = Drive { ..drive, hum: Hum { ..hum, phase: each(hum.phase, 0.0) }, seed: seed +% 1 }
  expect not is_repeat(drive.run(), other.run())
}
