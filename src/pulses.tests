// The levels are a second apart.
fn pulses_in(levels: [F64]) -> List<F64> {
  samples = List.filled_by(levels.size, index => Sample {
    time_s: F64(index),
    strain_ue: 0.0,
    detector_a: 0.0,
    detector_b: levels[index],
  })

  pulse_times(samples, :b).map(time => time.round_to(6))
}

test "pulses are counted and timed" {
  expect pulses_in([]) == []
  expect pulses_in([3.0, 3.0, 3.0]) == []
  expect pulses_in([0.0, 5.0, 5.0, 0.0, 0.0, 5.0, 0.0]) == [1.5, 5.0]  // square pulses

  // a light axle, on a channel with an offset
  expect pulses_in([70.0, 73.0, 70.0, 80.0, 70.0]) == [1.0, 3.0]
  expect pulses_in([0.0, 6.0, 10.0, 6.0, 10.0, 6.0, 0.0]) == [2.0, 4.0]  // two pulses that overlap
  expect pulses_in([0.0, 1.0, 0.0, 10.0, 9.0, 10.0, 0.0, 1.0, 0.0]) == [4.0]  // noise
  expect pulses_in([5.0, 0.0, 5.0, 0.0, 5.0]) == [2.0]  // pulses that the recording cuts off
}

test "pulses come in order and inside the recording" (levels: List<i8>) {
  times = pulses_in(levels.map(level => F64(level)))
  for index, time in times {
    expect 0.0 < time < F64(levels.size - 1)
    if index > 0 { expect times[index - 1] < time }
  }
}
