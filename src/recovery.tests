import ./test_bridge { Drive, bridge_length, van }

fn recovered(runs: [Run]) -> Recovery { recover(screen(runs, bridge_length), 0.12) }

fn miscounted() -> Run { Run { ..Drive { gain: 5.0 }.run("miscounted"), truck: van } }

test "a rejected crossing has no effect on the line" {
  first = Drive {}.run()
  second = Drive { speed: 11.0 }.run()
  expect recovered([first, miscounted(), second]).line == recovered([first, second]).line
  expect screen([first, miscounted(), second], bridge_length).rejected
    == [Rejected { name: "miscounted", reason: :unusable(:axle_count(2, 3, 3)) }]
}

test "one good crossing isn't enough" {
  expect recovered([]) fails :too_few_crossings(0)
  expect recovered([Drive {}.run()]) fails :too_few_crossings(1)
  expect recovered([Drive {}.run(), miscounted()]) fails :too_few_crossings(1)
}

test "a copy of a recording isn't a second crossing, even on another clock" {
  var again = Drive {}.run("copy")
  for edit sample in again.samples { sample.time_s += 60.0 }
  runs = [Drive {}.run("original"), again]
  expect screen(runs, bridge_length).rejected
    == [Rejected { name: "copy", reason: :repeat_of("original") }]
  expect recovered(runs) fails :too_few_crossings(1)
}

test "a recording that was rejected under the wrong truck still counts under the right one" {
  run = Drive {}.run()
  expect screen([Run { ..run, truck: van }, run], bridge_length).accepted.size == 1
}
