import ./crossings { Run }
import ./test_bridge { Drive, bridge_length }

// The order in which the two are listed mustn't matter.
fn is_repeat(one: Run, other: Run) -> Bool {
  first = crossings.accept(one, bridge_length)
  second = crossings.accept(other, bridge_length)
  expect is_same_recording(first, second) == is_same_recording(second, first)
  is_same_recording(first, second)
}

fn trimmed(run: Run, front: Int, back: Int) -> Run {
  Run { ..run, samples: copy run.samples[front..run.samples.size - back] }
}

fn with_strains(run: Run, strain: fn(Sample) -> F64) -> Run {
  Run { ..run, samples: run.samples.map(sample => Sample { ..sample, strain_ue: strain(sample) }) }
}

test "a copy that's trimmed, or has another zero, is a repeat" {
  original = Drive { noise: each(0.0, 1.0) }.run()
  shift = each(0.0, -5.0, 1234.567)
  zeroed = with_strains(original, sample => sample.strain_ue + shift)
  expect is_repeat(original, trimmed(zeroed, each(0, 1, 30), each(0, 1, 30)))
}

test "two copies are repeats even if neither holds all of the other" {
  original = Drive { noise: each(0.0, 1.0) }.run()
  expect is_repeat(trimmed(original, 30, 0), trimmed(original, 0, 30))
}

test "drives at one speed that differ only in their noise aren't repeats" (seed: u64) {
  noise = each(0.001, 1.0, 10.0)
  expect not is_repeat(Drive { noise, seed }.run(), Drive { noise, seed: seed +% 1 }.run())
}

test "drives without noise aren't repeats just because the empty bridge reads the same" {
  other = each(Drive { speed: 8.001 }, Drive { is_from_b: true })
  expect not is_repeat(Drive {}.run(), other.run())
}
