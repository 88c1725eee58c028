// Tells when two files hold one recording. A copy may have been trimmed, zeroed, recalibrated,
// rounded or thinned, and may have another clock or another declared truck.
import ./crossings { Crossing }
import ./recordings { Sample }
import ./shared_noise { Measured, predicts_noise }

// In microstrain. This allows for floats' rounding, and is far below what a gauge can resolve.
const rounding = 1e-6

pub fn is_same_recording(one: Measured, other: Measured) -> Bool {
  claim if is_excerpt(one.crossing.run.samples, other.crossing.run.samples) { result }
  claim if is_excerpt(other.crossing.run.samples, one.crossing.run.samples) { result }

  appears_in(one.crossing, other.crossing.run.samples)
    or appears_in(other.crossing, one.crossing.run.samples)
    or predicts_noise(one.crossing, other)
    or predicts_noise(other.crossing, one)
}

// The strains of `part` are those of some consecutive rows of `whole`, plus a constant. Decimal
// readings aren't exact as floats, so they may be off by 1e-7.
pub spec fn is_excerpt(part: [Sample], whole: [Sample]) -> Bool {
  any skipped in 0..=whole.size - part.size {
    any constant: F64 { is_excerpt_at(part, whole, skipped, constant) }
  }
}

spec fn is_excerpt_at(part: [Sample], whole: [Sample], skipped: Int, constant: F64) -> Bool {
  0 <= skipped <= whole.size - part.size and every row in 0..part.size {
    (part[row].strain_ue - whole[skipped + row].strain_ue - constant).abs() <= 1e-7
  }
}

// Looks only for the readings under the truck, since two copies may have been trimmed differently.
fn appears_in(crossing: Crossing, samples: [Sample]) -> Bool {
  claim if is_excerpt(crossing.run.samples, samples) { result }

  loaded = crossing.run.samples[crossing.first..crossing.end]
  prove every skipped in 0..=samples.size - crossing.run.samples.size {
    every constant: F64 {
      if is_excerpt_at(crossing.run.samples, samples, skipped, constant) {
        matches_at(loaded, samples, skipped + crossing.first)
      }
    }
  } by {
    excerpt_matches(crossing.run.samples, samples, skipped, constant, crossing.first, crossing.end)
  }

  // Two quiet stretches match wherever they're lined up, so the first step is looked at before
  // them.
  step = first_step(loaded)
  any start in 0..=samples.size - loaded.size {
    row_matches(loaded, samples, start, step)
      and row_matches(loaded, samples, start, max(step - 1, 0))
      and matches_at(loaded, samples, start)
  }
}

// The first row whose strain has changed, or the last if none has.
fn first_step(loaded: [Sample]) -> Int {
  require loaded.size > 0
  claim 0 <= result < loaded.size

  loaded.find_where(sample => (sample.strain_ue - loaded[0].strain_ue).abs() > 2.0 * rounding)
    else (loaded.size - 1)
}

fn matches_at(loaded: [Sample], samples: [Sample], start: Int) -> Bool {
  require loaded.size > 0, 0 <= start <= samples.size - loaded.size

  every row in 0..loaded.size { row_matches(loaded, samples, start, row) }
}

fn row_matches(loaded: [Sample], samples: [Sample], start: Int, row: Int) -> Bool {
  require 0 <= row < loaded.size, 0 <= start <= samples.size - loaded.size

  shift = loaded[0].strain_ue - samples[start].strain_ue
  (loaded[row].strain_ue - samples[start + row].strain_ue - shift).abs() <= rounding
}

proof fn excerpt_matches(
  part: [Sample],
  whole: [Sample],
  skipped: Int,
  constant: F64,
  first: Int,
  end: Int,
) {
  require is_excerpt_at(part, whole, skipped, constant), 0 <= first < end <= part.size
  require whole.size <= 1 << 48
  claim matches_at(part[first..end], whole, skipped + first)
}
