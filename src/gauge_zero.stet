// What a gauge reads on the empty bridge.
import math
import ./recordings { Sample }

// The zero is taken from this many seconds on each side of the crossing.
const window = 2.0

// It drifts with temperature, by `drift` each second.
pub type Zero { time: F64, strain: F64, drift: F64 }

// Returns the zero for a crossing in the rows `first..end`, and the mean square of the empty
// bridge's strains above it, which is the gauge's noise.
pub fn around(samples: [Sample], first: Int, end: Int) -> (Zero, F64) {
  before = samples[..first].filter(s => s.time_s >= samples[first - 1].time_s - window)
  after = samples[end..].filter(s => s.time_s <= samples[end].time_s + window)
  zero = Zero.between(before, after)
  (zero, zero.mean_square(before + after))
}

fn Zero.between(before: [Sample], after: [Sample]) -> Zero {
  time = mean(before, sample => sample.time_s)
  strain = mean(before, sample => sample.strain_ue)
  rise = mean(after, sample => sample.strain_ue) - strain
  Zero { time, strain, drift: rise / (mean(after, sample => sample.time_s) - time) }
}

pub fn Zero.strain_above(self, sample: Sample) -> F64 {
  sample.strain_ue - @strain - @drift * (sample.time_s - @time)
}

pub fn Zero.mean_square(self, samples: [Sample]) -> F64 {
  mean(samples, sample => @strain_above(sample).powi(2))
}

// Summing differences from the first value keeps the digits of Unix times, and is exact for a gauge
// that's stuck.
fn mean(samples: [Sample], value: fn(Sample) -> F64) -> F64 {
  first = value(samples[0])
  first + math.sum_of(samples, sample => value(sample) - first) / F64(samples.size)
}
