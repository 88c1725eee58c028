// Finds the pulses that axles leave in a recording's detector channels.
import ./recordings { Sample }

// A pulse has to rise and then fall by this fraction of its channel's whole range. It needn't fall
// back to rest, so close axles whose pulses overlap are still told apart.
const pulse_swing = 0.2

pub type Detector = a | b

fn level_of(sample: Sample, detector: Detector) -> F64 {
  match detector {
    :a => sample.detector_a
    :b => sample.detector_b
  }
}

// Returns the time at which each axle passed the detector. This deliberately isn't told how many
// axles to expect, so that its count is independent of the declared one.
pub fn pulse_times(samples: [Sample], detector: Detector) -> List<F64> {
  levels = samples.map(sample => level_of(sample, detector))
  highest = levels.max_by(level => level) else return []
  lowest = levels.min_by(level => level) else return []
  swing = pulse_swing * (highest - lowest)
  find_tops(levels, swing).map(top => {
    rise = edge_time(samples, levels, top, -1, swing)
    fall = edge_time(samples, levels, top, 1, swing)
    (rise + fall) / 2.0
  })
}

// Returns the index of each peak from which the level drops by more than `swing` on both sides.
fn find_tops(levels: [F64], swing: F64) -> List<Int> {
  var tops = List<Int>(), trough = F64.infinity(), top: Int? = none
  for index, level in levels {
    if top is some(highest) {
      if level > levels[highest] {
        top = index
      } else if levels[highest] - level > swing {
        tops.push(highest)
        top = none
        trough = level
      }
    } else if level - trough > swing {
      top = index
    } else {
      trough = min(trough, level)
    }
  }

  tops
}

// Walks away from a pulse's top, by `step`, to the time when the level is `swing` below it. Timing
// a pulse by its two edges also works if it's flat on top, and is finer than the sampling interval.
fn edge_time(samples: [Sample], levels: [F64], top: Int, step: Int, swing: F64) -> F64 {
  var inner = top
  while levels[top] - levels[inner + step] <= swing { inner += step }
  outer = inner + step
  fraction = (swing - (levels[top] - levels[inner])) / (levels[inner] - levels[outer])
  samples[inner].time_s + fraction * (samples[outer].time_s - samples[inner].time_s)
}
