const header = "time_s,strain_ue,detector_a,detector_b\n"

test "columns are found by name, and others are ignored" {
  text = "\u{feff}detector_b, detector_a,note,strain_ue,time_s\r\n4, 3,dry,-2.5,1e-2\r\n"
  expect parse(text) == [Sample { time_s: 0.01, strain_ue: -2.5, detector_a: 3.0, detector_b: 4.0 }]
}

test "time has to go forward" {
  time = each("0.1", "0.05")
  expect parse("{header}0,0,0,0\n0.1,0,0,0\n{time},0,0,0\n") fails TimeOutOfOrder { line: 4 }
}

test "a reading has to be a number in range" {
  cell = each("", "x", "NaN", "inf", "1e300")
  expect parse("{header}0,{cell},0,0\n") fails csv.RecordError { column: "strain_ue", line: 2, .. }
}

// The levels are a second apart.
fn pulses_in(levels: [F64]) -> List<F64> {
  samples = List.filled_by(levels.size, index => Sample {
    time_s: F64(index),
    strain_ue: 0.0,
    detector_a: 0.0,
    detector_b: levels[index],
  })

  pulse_times(samples, :b).map(time => time.round_to(6))
}

test "pulses are counted and timed" {
  expect pulses_in([]) == []
  expect pulses_in([3.0, 3.0, 3.0]) == []
  expect pulses_in([0.0, 5.0, 5.0, 0.0, 0.0, 5.0, 0.0]) == [1.5, 5.0]  // square pulses

  // a light axle, on a channel with an offset
  expect pulses_in([70.0, 73.0, 70.0, 80.0, 70.0]) == [1.0, 3.0]
  expect pulses_in([0.0, 6.0, 10.0, 6.0, 10.0, 6.0, 0.0]) == [2.0, 4.0]  // two pulses that overlap
  expect pulses_in([0.0, 1.0, 0.0, 10.0, 9.0, 10.0, 0.0, 1.0, 0.0]) == [4.0]  // noise
  expect pulses_in([5.0, 0.0, 5.0, 0.0, 5.0]) == [2.0]  // pulses that the recording cuts off
}

test "pulses come in order and inside the recording" (levels: List<i8>) {
  times = pulses_in(levels.map(level => F64(level)))
  for index, time in times {
    expect 0.0 < time < F64(levels.size - 1)
    if index > 0 { expect times[index - 1] < time }
  }
}

test "a gauge is read from its own column, whatever is in the default one" {
  text = "time_s,strain_ue, west ,east,detector_a,detector_b\n1,broken,2,3,4,5\n"
  (column, strain_ue) = each(("west", 2.0), ("east", 3.0))
  expect parse(text, column)
    == [Sample { time_s: 1.0, strain_ue, detector_a: 4.0, detector_b: 5.0 }]
}

test "a fault in a gauge's column is reported by that column's name" {
  text = each("{header}0,0,0,0\n", "time_s,west,detector_a,detector_b\n0,x,0,0\n")
  expect parse(text, "west") fails csv.RecordError { column: "west", line: 2, .. }
}
