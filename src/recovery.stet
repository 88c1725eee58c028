// Decides which runs count, and recovers a lane's influence line if there are enough of them in
// that lane and it fits them all.
import ./crossings { Crossing, Flaw, Run, has_declared_axle_count, stays_in_range }
import ./fitting { Miss, Smoothing }
import ./lanes { Lane }
import ./lines { BridgeLength, Line }
import ./repeats { is_excerpt, is_same_recording }
import ./shared_noise { Measured, into_crossings, measure }

// A run is rejected for a flaw of its own, or for repeating the accepted one with this name.
pub type RejectionReason = flawed(Flaw) | repeat_of(Text)

pub data Rejection { name: Text, lane: Lane, reason: RejectionReason }

// This covers every lane, since a repeat is rejected even if its original is in another one.
pub type Screening {
  pub readonly length: BridgeLength,
  pub readonly accepted: List<Crossing>,
  pub readonly rejected: List<Rejection>,
}
  claim are_distinct(@accepted)

pub fn Screening.accepted_in(self, lane: Lane) -> List<Crossing> {
  @accepted.filter(crossing => crossing.run.lane == lane)
}

pub fn Screening.rejected_in(self, lane: Lane) -> List<Rejection> {
  @rejected.filter(each => each.lane == lane)
}

// No recording is another one over again, whole or trimmed, even with a different zero.
spec fn are_distinct(given: [Crossing]) -> Bool {
  every later in 0..given.size {
    every earlier in 0..later {
      not is_excerpt(given[earlier].run.samples, given[later].run.samples)
        and not is_excerpt(given[later].run.samples, given[earlier].run.samples)
    }
  }
}

// The crossings that count, in the order listed. They're those of the runs with no flaw, apart from
// any that repeats one that already counts.
pub spec fn counted(runs: [Run], length: BridgeLength) -> [Measured] {
  run = runs.last() else return []
  earlier = counted(runs[..runs.size - 1], length)
  if crossings.accept(run, length) returns crossing {
    measured = measure(crossing)
    if not earlier.any(each => is_same_recording(each, measured)) { return earlier + [measured] }
  }

  earlier
}

// Wherever a run is listed that has the wrong axle count, reached the end of the gauge's range or
// is too faint, the same crossings count as without it.
pub proof fn faulty_run_is_ignored(before: [Run], run: Run, after: [Run], length: BridgeLength) {
  require not has_declared_axle_count(run)
    or not stays_in_range(run)
    or crossings.accept(run, length) fails Flaw.too_faint
  claim identical(counted(before + [run] + after, length), counted(before + after, length))

  if after.size > 0 {
    faulty_run_is_ignored(before, run, after[..after.size - 1], length)
  }
}

pub fn screen(runs: [Run], length: BridgeLength) -> Screening {
  claim identical(result.accepted, counted(runs, length).map(each => each.crossing))
    and result.length == length
  claim result.accepted.size + result.rejected.size == runs.size
  claim every run in runs {
    if not has_declared_axle_count(run) or not stays_in_range(run) {
      result.rejected.any(each => each.name == run.name)
    }
  }

  var kept = List<Measured>(), rejected = List<Rejection>()
  for index, run in runs {
    // Whether a run counts depends only on the runs before it.
    invariant identical(kept, counted(runs[..index], length))

    crossing = crossings.accept(run, length) catch flaw {
      rejected.push(Rejection { name: run.name, lane: run.lane, reason: :flawed(flaw) })
      continue
    }

    measured = measure(crossing)
    if kept.first_where(earlier => is_same_recording(earlier, measured)) is some(first) {
      original = first.crossing.run.name
      rejected.push(Rejection { name: run.name, lane: run.lane, reason: :repeat_of(original) })
    } else {
      kept.push(measured)
    }
  }

  Screening { length, accepted: into_crossings(kept), rejected }
}

// Beyond this there's no result. The recordings can't always settle which crossing is at fault, so
// none is dropped to get one.
const largest_misfit = 0.5

// Why a gauge has no line in a lane, and so no result there.
pub type NoLine = too_few_crossings(accepted: Int) | unsolvable | poor_fit(Miss)

// Only `recover` makes one of these, and every prediction needs one. `line` is fitted to all of the
// crossings together, and each of `own_lines` to the crossing with the same index.
pub type Recovery {
  pub readonly lane: Lane,
  pub readonly crossings: List<Crossing>,
  pub readonly smoothing: Smoothing,
  pub readonly line: Line,
  pub readonly own_lines: List<Line>,
}
  claim @crossings.size >= 2 and are_distinct(@crossings)
  claim every crossing in @crossings { crossing.run.lane == @lane }
  claim @own_lines.size == @crossings.size
    and every own in @own_lines { own.length == @line.length }
  claim every crossing in @crossings { fitting.misfit(@line, crossing) <= 0.5 }

pub fn recover(screening: Screening, lane: Lane, smoothing: Smoothing) -> Recovery {
  spec own_lane = screening.accepted.filter(crossing => crossing.run.lane == lane)
  claim (fails NoLine.too_few_crossings(_)) == (own_lane.size < 2)
  claim (fails NoLine.poor_fit(_))
    == (own_lane.size >= 2
      and fitting.fit(own_lane, screening.length, smoothing) is some(line)
      and not every crossing in own_lane { fitting.misfit(line, crossing) <= 0.5 })
  claim if succeeds {
    result.lane == lane and identical(result.crossings, own_lane)
  }

  claim if succeeds {
    fitting.fit(own_lane, screening.length, smoothing) is some(line)
      and identical(result.line, line)
  }

  claim if succeeds {
    result.own_lines.size == own_lane.size and every index, own in result.own_lines {
      fitting.fit(own_lane[index..index + 1], screening.length, smoothing) is some(line)
        and identical(own, line)
    }
  }

  accepted = screening.accepted_in(lane)
  if accepted.size < 2 { fail NoLine.too_few_crossings(accepted.size) }

  line = fitting.fit(accepted, screening.length, smoothing) else fail NoLine.unsolvable
  if not accepted.all(crossing => fitting.misfit(line, crossing) <= largest_misfit) {
    fail NoLine.poor_fit(fitting.worst_miss(line, accepted))
  }

  var own_lines = List<Line>()
  for index in 0..accepted.size {
    alone = accepted[index..index + 1]
    own_lines.push(fitting.fit(alone, screening.length, smoothing) else fail NoLine.unsolvable)
  }

  Recovery { lane, crossings: accepted, smoothing, line, own_lines }
}

pub fn Recovery.lighter_smoothing(self) -> Smoothing { @smoothing.div(4, :up) }

// The same crossings fitted again, to show what smoothing has rounded off. The limit on the misfit
// doesn't cover this line. Returns none if it can't be solved.
pub fn Recovery.lighter_line(self) -> Line? {
  fitting.fit(@crossings, @line.length, @lighter_smoothing())
}
