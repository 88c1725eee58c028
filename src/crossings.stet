// Turns a recording into a crossing, which is strain against position, or else rejects it.
import ./gauge_zero { Zero }
import ./lanes { Lane }
import ./lines { BridgeLength, Direction }
import ./motion { Fix, Motion }
import ./pulses { pulse_times }
import ./recordings { GaugeRange, Sample }
import ./vehicles { Vehicle, in_meters }

// The strain under the truck has to be more than this many times that of the empty bridge, in RMS.
const least_signal_to_noise = 2.0

// In microstrain. A crossing that never reaches this is likely to be in another unit.
pub const least_peak = 1.0

// Smoothing has to make up the line where rows are missing. Under a gauge at midspan, a gap of this
// fraction of the bridge takes about 2.5% off the line's peak.
const widest_gap = 0.05

// Rows are only missing where they're over this many times as far apart as usual.
const most_uneven = 3.0

// One drive of a test truck over the bridge, as it was recorded. The survey needn't state the
// gauge's range.
pub data Run {
  name: Text,
  truck: Vehicle,
  lane: Lane,
  gauge_range: GaugeRange?,
  samples: List<Sample>,
}

// What makes a run unusable, whatever the other runs are.
pub type Flaw =
  | axle_count(declared: Int, at_a: Int, at_b: Int)
  | clipped
  | unsteady_motion
  | rows_missing(meters: F64)
  | no_response
  | too_faint

// A strain above the gauge's zero, when the front axle had gone `travel` meters. `stretch` is the
// distance that this point stands for, so that a slow crossing doesn't count for more than a fast
// one.
pub data Point { travel: F64, stretch: F64, strain: F64 }

// The strain to hold against a limit. Decimal readings aren't exact as floats, so 1.4 on a zero of
// 0.4 would otherwise fall short of 1. No gauge resolves the places that this drops.
pub fn Point.recorded(self) -> F64 { @strain.round_to(9) }

// Only `accept` makes one of these, and lines are fitted to nothing else. The truck was on the
// bridge for the samples `first..end`.
pub type Crossing {
  pub readonly run: Run,
  pub readonly first: Int,
  pub readonly end: Int,
  pub readonly direction: Direction,
  pub readonly motion: Motion,
  pub readonly points: List<Point>,
  zero: Zero,
}
  claim has_declared_axle_count(@run) and stays_in_range(@run)
  claim 0 <= @first < @end <= @run.samples.size
  claim any point in @points { point.recorded().abs() >= 1.0 }

// The strain above the gauge's zero in any of the recording's rows.
pub fn Crossing.strain_in(self, row: Int) -> F64 { @zero.strain_above(@run.samples[row]) }

pub spec fn has_declared_axle_count(run: Run) -> Bool {
  pulse_times(run.samples, :a).size == run.truck.axle_loads_kn.size
    and pulse_times(run.samples, :b).size == run.truck.axle_loads_kn.size
}

// Every reading in the file is strictly inside the gauge's range, if the survey states one.
pub spec fn stays_in_range(run: Run) -> Bool {
  range = run.gauge_range else return true
  every sample in run.samples { range[0] < sample.strain_ue < range[1] }
}

// Fails with the first flaw that applies.
pub fn accept(take run: Run, length: BridgeLength) -> Crossing {
  claim (fails Flaw.axle_count(_, _, _)) == not has_declared_axle_count(old run)
  claim (fails Flaw.clipped) == (has_declared_axle_count(old run) and not stays_in_range(old run))
  claim if succeeds { identical(result.run, old run) }

  at_a = pulse_times(run.samples, :a)
  at_b = pulse_times(run.samples, :b)
  declared = run.truck.axle_count()
  if at_a.size != declared or at_b.size != declared {
    fail Flaw.axle_count(declared, at_a.size, at_b.size)
  }

  if is_clipped(run) { fail Flaw.clipped }

  (direction, fitted) = fit_motion(run.truck, at_a, at_b, length) else fail Flaw.unsteady_motion
  (first, end) = rows_during(fitted, run.samples) else fail Flaw.no_response
  if find_gap(run.samples[first - 1..end + 1], fitted, length) is some(meters) {
    fail Flaw.rows_missing(meters)
  }

  (zero, noise) = gauge_zero.around(run.samples, first, end)
  if is_dead(zero.mean_square(run.samples[first..end]), noise) { fail Flaw.no_response }

  points = points_of(run.samples, first, end, fitted, zero)
  if is_faint(points) { fail Flaw.too_faint }

  Crossing { run, first, end, direction, motion: fitted, points, zero }
}

fn is_clipped(run: Run) -> Bool {
  run.gauge_range is some([low, high])
    and run.samples.any(sample => sample.strain_ue <= low or sample.strain_ue >= high)
}

// Takes the times of each axle's pulses. Returns none if no steady drive fits them.
fn fit_motion(
  truck: Vehicle,
  at_a: [F64],
  at_b: [F64],
  length: BridgeLength,
) -> (Direction, Motion)? {
  if at_a[0] < at_b[0] {
    (:a_to_b, try motion.fit(fixes_from(truck, at_a, at_b, length)))
  } else {
    (:b_to_a, try motion.fit(fixes_from(truck, at_b, at_a, length)))
  }
}

fn fixes_from(truck: Vehicle, entries: [F64], exits: [F64], length: BridgeLength) -> List<Fix> {
  var fixes = List<Fix>()
  for index, axle in truck.axles() {
    fixes.push(Fix { time: entries[index], travel: axle.offset })
    fixes.push(Fix { time: exits[index], travel: axle.offset + in_meters(length) })
  }

  fixes
}

// Returns the rows `first..end` in which the truck was on the bridge, or none if it crossed between
// two rows. Every pulse is inside the recording, so there are rows both before and after these.
fn rows_during(fitted: Motion, samples: [Sample]) -> (Int, Int)? {
  first = samples.partition_point(sample => sample.time_s <= fitted.start)
  end = samples.partition_point(sample => sample.time_s < fitted.end)
  if first < end { (first, end) } else { none }
}

// Returns about how far the truck went with nothing recorded, if that's too far. A gap that reaches
// past the first or last pulse counts in full, since it has moved that pulse.
fn find_gap(samples: [Sample], fitted: Motion, length: BridgeLength) -> F64? {
  var strides = List.filled_by(samples.size - 1, row => {
    fitted.distance(samples[row].time_s, samples[row + 1].time_s)
  })

  strides.sort_by(stride => stride)
  longest = strides[strides.size - 1]
  allowed = max(widest_gap * in_meters(length), most_uneven * strides[strides.size / 2])

  // Floats' rounding in the fit mustn't reject a gap that's exactly as wide as is allowed.
  if longest - allowed > 1e-9 { longest } else { none }
}

// Takes the mean squares of the strains under the truck and on the empty bridge. A dead gauge would
// otherwise pass for a very stiff bridge.
fn is_dead(signal: F64, noise: F64) -> Bool { signal <= least_signal_to_noise.powi(2) * noise }

fn points_of(samples: [Sample], first: Int, end: Int, fitted: Motion, zero: Zero) -> List<Point> {
  var points = List<Point>()
  for index in first..end {
    previous = fitted.travel(max(samples[index - 1].time_s, fitted.start))
    next = fitted.travel(min(samples[index + 1].time_s, fitted.end))
    points.push(Point {
      travel: fitted.travel(samples[index].time_s),
      stretch: (next - previous) / 2.0,
      strain: zero.strain_above(samples[index]),
    })
  }

  points
}

fn is_faint(points: [Point]) -> Bool {
  not points.any(point => point.recorded().abs() >= least_peak)
}
