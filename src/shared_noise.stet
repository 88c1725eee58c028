// Knows an edited copy by its noise. However alike two drives are, one can't predict the other's.
// This compares the steps from each reading to the next, so that the gauge's zero doesn't matter.
import ./crossings { Crossing }
import ./motion { fix_tolerance }
import ./noise { typical_step }

// With fewer readings than this, two real crossings' noise might agree by chance.
const fewest_readings = 30

// This many steps are enough to tell, however long the crossing is.
const most_steps = 200

// The gain is taken from this many of the greatest strains.
const gain_readings = 15

// A step that's missed by more than this many times the noise counts as no worse, so that a few
// retouched readings can't outweigh the rest.
const step_error_cap = 3.0

// Noise below this is just floats' rounding.
const least_noise = 1e-5

type Channel = gauge | detector_a | detector_b

// What a channel read in one of the recording's rows. The gauge's is above its zero.
fn level(crossing: Crossing, channel: Channel, row: Int) -> F64 {
  match channel {
    :gauge => crossing.strain_in(row)
    :detector_a => crossing.run.samples[row].detector_a
    :detector_b => crossing.run.samples[row].detector_b
  }
}

// A crossing, and the typical step from one row to the next that's due to noise in each channel.
// That's slow to measure, so it's kept while the crossing is compared with others.
pub type Measured { pub readonly crossing: Crossing, noises: List<F64> }

pub fn measure(take crossing: Crossing) -> Measured {
  claim identical(result.crossing, old crossing)

  noises = Channel.all.map(channel => {
    levels = List.filled_by(crossing.run.samples.size, row => level(crossing, channel, row))
    typical_step(levels, crossing.first, crossing.end)
  })

  Measured { crossing, noises }
}

// Drops the noises, without copying the crossings.
pub fn into_crossings(take measured: List<Measured>) -> List<Crossing> {
  claim identical(result, (old measured).map(each => each.crossing))

  var bare = List<Crossing>()
  for each in take measured { bare.push(take each.crossing) }
  bare
}

// A copy predicts a channel to within this fraction of its noise, on average. Another drive can't
// do better than 1, and typically gets 1.5. Nobody tidies a detector's readings, and coarse ones
// agree more easily by chance, so those have to be all but equal.
table unexplained_noise(channel: Channel) -> F64 {
  :gauge                     => 0.5
  :detector_a or :detector_b => 0.05
}

// Turns the target's time into the source's. The two clocks agree that `from` is `to`.
type Timing { from: F64, to: F64, rate: F64 = 1.0 }

fn Timing.convert(self, time: F64) -> F64 { @to + (time - @from) * @rate }

pub fn predicts_noise(source: Crossing, measured: Measured) -> Bool {
  target = measured.crossing
  readings = target.end - target.first
  if readings < fewest_readings { return false }

  count = min(readings - 1, most_steps)
  rows = List.filled_by(count, index => target.first + index * (readings - 1) / count)
  gain = gain_between(source, target, rows)
  possible_timings(source, target).any(timing => Channel.all.any(channel => {
    channel_gain = if channel is :gauge { gain } else { 1.0 }
    noise = measured.noises[Int(channel)]
    predicts_steps(source, target, rows, timing, channel, channel_gain, noise)
  }))
}

// The timing by which the two crossings start and end together.
fn timing_by_pulses(source: Crossing, target: Crossing) -> Timing {
  rate = (source.motion.end - source.motion.start) / (target.motion.end - target.motion.start)
  Timing { from: target.motion.start, to: source.motion.start, rate }
}

// Noise only lines up if the rows do, but thinning moves a pulse by many rows. So the target's
// first row is tried on each of the source's that leaves both ends of the crossing about in place.
fn possible_timings(source: Crossing, target: Crossing) -> List<Timing> {
  from = target.run.samples[target.first].time_s
  by_start = from - target.motion.start + source.motion.start
  by_end = from - target.motion.end + source.motion.end
  slack = fix_tolerance / source.motion.mean_speed()
  samples = source.run.samples
  first = samples.partition_point(sample => sample.time_s < max(by_start, by_end) - slack)
  var timings: List<Timing> = [timing_by_pulses(source, target), Timing { from, to: from }]
  for sample in samples[first..] {
    if sample.time_s > min(by_start, by_end) + slack { break }
    timings.push(Timing { from, to: sample.time_s })
  }

  timings
}

// What the source's strains would be multiplied by, if the target were a recalibrated copy.
fn gain_between(source: Crossing, target: Crossing, rows: [Int]) -> F64 {
  timing = timing_by_pulses(source, target)
  by_strain = rows.sorted_by(row => level(target, :gauge, row).abs())
  gains = by_strain.last_items(gain_readings).map(row => {
    time = timing.convert(target.run.samples[row].time_s)
    level(target, :gauge, row) / level_at(source, :gauge, time)
  })

  gains.sorted_by(gain => gain)[gains.size / 2]
}

fn predicts_steps(
  source: Crossing,
  target: Crossing,
  rows: [Int],
  timing: Timing,
  channel: Channel,
  gain: F64,
  noise: F64,
) -> Bool {
  if noise < least_noise or not gain.is_finite() { return false }

  var missed = 0.0
  for row in rows {
    before = level_at(source, channel, timing.convert(target.run.samples[row].time_s))
    after = level_at(source, channel, timing.convert(target.run.samples[row + 1].time_s))
    wanted = level(target, channel, row + 1) - level(target, channel, row)
    missed += min((wanted - gain * (after - before)).abs() / noise, step_error_cap)
    if missed >= unexplained_noise(channel) * F64(rows.size) { return false }
  }

  true
}

// A channel is taken to be straight between rows, and level outside the recording.
fn level_at(crossing: Crossing, channel: Channel, time: F64) -> F64 {
  samples = crossing.run.samples
  next = samples.partition_point(sample => sample.time_s <= time).clamp(1, samples.size - 1)
  fraction = (time - samples[next - 1].time_s) / (samples[next].time_s - samples[next - 1].time_s)
  before = level(crossing, channel, next - 1)
  before + fraction.clamp(0.0, 1.0) * (level(crossing, channel, next) - before)
}
