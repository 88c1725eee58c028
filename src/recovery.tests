import ./test_bridge { Drive, bridge_length, van }

fn recovered(runs: [Run], lane: Lane = :unnamed) -> Recovery {
  recover(screen(runs, bridge_length), lane, 0.12)
}

fn miscounted() -> Run { Run { ..Drive { gain: 5.0 }.run("miscounted"), truck: van } }

test "a rejected crossing has no effect on the line" {
  first = Drive {}.run()
  second = Drive { speed: 11.0 }.run()
  expect recovered([first, miscounted(), second]).line == recovered([first, second]).line
  expect screen([first, miscounted(), second], bridge_length).rejected
    == [Rejection { name: "miscounted", lane: :unnamed, reason: :flawed(:axle_count(2, 3, 3)) }]
}

test "one good crossing isn't enough" {
  expect recovered([]) fails :too_few_crossings(0)
  expect recovered([Drive {}.run()]) fails :too_few_crossings(1)
  expect recovered([Drive {}.run(), miscounted()]) fails :too_few_crossings(1)
}

test "a copy of a recording isn't a second crossing, even on another clock" {
  var again = Drive {}.run("copy")
  for edit sample in again.samples { sample.time_s += 60.0 }
  runs = [Drive {}.run("original"), again]
  expect screen(runs, bridge_length).rejected
    == [Rejection { name: "copy", lane: :unnamed, reason: :repeat_of("original") }]
  expect recovered(runs) fails :too_few_crossings(1)
}

test "a recording that was rejected under the wrong truck still counts under the right one" {
  run = Drive {}.run()
  expect screen([Run { ..run, truck: van }, run], bridge_length).accepted.size == 1
}

test "a clipped copy is rejected as clipped, and doesn't make its original a repeat" {
  original = Run { ..Drive {}.run("original"), gauge_range: [-200.0, 200.0] }
  var spiked = Run { ..original, name: "spiked" }
  spiked.samples[0].strain_ue = 200.0
  expect screen(each([original, spiked], [spiked, original]), bridge_length).rejected
    == [Rejection { name: "spiked", lane: :unnamed, reason: :flawed(:clipped) }]
}

test "a faint copy is rejected as faint, and doesn't make its original a repeat" {
  original = Drive { noise: 1.0 }.run("original")
  var faint = Run { ..original, name: "faint" }
  for edit sample in faint.samples { sample.strain_ue /= 1000.0 }
  expect screen(each([original, faint], [faint, original]), bridge_length).rejected
    == [Rejection { name: "faint", lane: :unnamed, reason: :flawed(:too_faint) }]
}

// The line is midway between the two gains, so it misses the weaker by half of their difference.
// Both misfits would be printed as 50.0%.
test "the misfit is held to a half before it's rounded" {
  weaker = Drive {}.run("weaker")
  expect recovered([weaker, Drive { gain: 1.9996 }.run()]) succeeds
  expect recovered([weaker, Drive { gain: 2.0008 }.run()]) fails :poor_fit(Miss {
    name: "weaker",
    ..,
  })
}

test "a faulty crossing isn't dropped, however many good ones there are" {
  good = [6.0, 7.0, 8.0, 9.0, 10.0].map(speed => Drive { speed }.run())
  expect recovered(good + [Drive { gain: 0.1 }.run("weak")]) fails :poor_fit(Miss {
    name: "weak",
    ..,
  })
}

test "too few crossings is the refusal, however badly the line would fit" {
  expect recover(screen([Drive {}.run()], bridge_length), :unnamed, 100) fails :too_few_crossings(1)
}

type Listed = light | usual | heavy | trimmed_heavy | miscounted | dead
type Listing = List<Listed> where it.size <= 6

fn run_of(listed: Listed) -> Run {
  heavy = Drive { speed: 12.0, gain: 1.5 }.run(listed.name)
  match listed {
    :light => Drive { speed: 16.0, gain: 0.8, is_from_b: true }.run(listed.name)
    :usual => Drive { speed: 14.0 }.run(listed.name)
    :heavy => heavy
    :trimmed_heavy => Run { ..heavy, samples: copy heavy.samples[2..] }
    :miscounted => miscounted()
    :dead => Drive { gain: 0.0 }.run(listed.name)
  }
}

table true_gain(listed: Listed) -> F64? {
  :light                   => 0.8
  :usual                   => 1.0
  :heavy or :trimmed_heavy => 1.5
  :miscounted or :dead     => none
}

// One truck makes every drive, so the line's height is the mean gain of the drives that count.
test "the line comes from each good drive once, in whatever order they're listed" (
  listing: Listing,
) {
  var gains = List<F64>(), names = List<Text>()
  for listed in listing {
    if true_gain(listed) is some(gain) and not gains.has(gain) {
      gains.push(gain)
      names.push(listed.name)
    }
  }

  runs = listing.map(listed => run_of(listed))
  if gains.size < 2 {
    expect recovered(runs) fails :too_few_crossings(_)
    return
  }

  recovery = recovered(runs)
  expect recovery.crossings.map(crossing => crossing.run.name) == names
  expect recovery.line.at(8.0).is_near(0.4 * gains.sum(gain => gain) / F64(gains.size), 0.002)
  for index, own in recovery.own_lines { expect own.at(8.0).is_near(0.4 * gains[index], 0.002) }
}

const north: Lane = :named("north")
const south: Lane = :named("south")

// Each drive has its own speed, so none is a repeat. The south lane reads a third of the north's.
test "a lane's line is the one that it would have if there were no other lane" (
  is_north: [Bool; 5],
) {
  runs = List.filled_by(
    5,
    index => Drive {
      lane: if is_north[index] { north } else { south },
      gain: if is_north[index] { 1.0 } else { 0.33 },
      speed: 12.0 + F64(index),
    }.run("{index}"),
  )

  for lane in [north, south] {
    own = runs.filter(run => run.lane == lane)
    if own.size < 2 {
      expect recovered(runs, lane) fails :too_few_crossings(count) and count == own.size
    } else {
      expect recovered(runs, lane) == recovered(own, lane)
    }
  }
}

test "a repeat is rejected in its own lane, though its original is in another" {
  screening =
    screen([Drive { lane: north }.run("a"), Drive { lane: south }.run("b")], bridge_length)
  expect screening.rejected_in(north) == [] and screening.accepted_in(south) == []
  expect screening.rejected_in(south)
    == [Rejection { name: "b", lane: south, reason: :repeat_of("a") }]
}
