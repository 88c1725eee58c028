// The strains that a trailer may add at a gauge, in microstrain, and how much of them it uses.
import ./crossings { Crossing }
import ./lines { Line }
import ./overloads { raise_envelope }
import ./sliding { Envelope, Peak, Position, find_envelope, is_envelope }
import ./statics { stays_between }
import ./vehicles { Overload, Vehicle }

pub type LowLimit = F64 where -1e6 <= it <= -1.0, "must be from -1,000,000 to -1"
pub type HighLimit = F64 where 1.0 <= it <= 1e6, "must be from 1 to 1,000,000"

pub data Limits { low: LowLimit, high: HighLimit }

// What a trailer asks of a gauge by one line, with its overload. `share` is the greatest fraction
// of a limit that it uses, and `position` is where.
pub data Demand { envelope: Envelope, share: F64, position: Position }

pub fn Limits.demand(self, line: Line, trailer: Vehicle, overload: Overload) -> Demand {
  claim is_envelope(result.envelope, line, trailer, overload)
  claim @allow(result.envelope) == is_within(self, line, trailer, overload)

  declared = find_envelope(line, trailer)
  proof overloads.envelope_stays_the_envelope(declared, line, trailer, overload)
  @raised_demand(declared, overload)
}

// The position is the declared loads', since rounding the raised strains could break a tie between
// the limits, and so move it.
pub fn Limits.raised_demand(self, declared: Envelope, overload: Overload) -> Demand {
  envelope = raise_envelope(declared, overload)
  Demand {
    envelope,
    share: @share_of(@governing_end(envelope).strain),
    position: @governing_end(declared).position,
  }
}

// The limits differ, so the smaller strain can have the greater share. The high limit wins a tie.
fn Limits.governing_end(self, envelope: Envelope) -> Peak {
  Envelope { least, greatest } = envelope
  if @share_of(least.strain) > @share_of(greatest.strain) { least } else { greatest }
}

fn Limits.share_of(self, strain: F64) -> F64 {
  strain / if strain < 0.0 { @low } else { @high }
}

// Whether the share is at most 100%. Comparing the strains themselves leaves nothing to round.
pub fn Limits.allow(self, envelope: Envelope) -> Bool {
  @low <= envelope.least.strain and envelope.greatest.strain <= @high
}

// No position, in either direction, takes the line's raised strain past either limit.
pub spec fn is_within(limits: Limits, line: Line, trailer: Vehicle, overload: Overload) -> Bool {
  stays_between(line, trailer, overload, :a_to_b, limits.low, limits.high)
    and stays_between(line, trailer, overload, :b_to_a, limits.low, limits.high)
}

// A strain past a limit, and the crossing that recorded it.
pub data Breach { name: Text, strain: F64 }

// The one with the greatest share of its limit. The first crossing wins a tie, and then the high
// limit.
pub fn Limits.worst_breach(self, crossings: [Crossing]) -> Breach? {
  claim (result is none) == were_recorded_within(self, crossings)

  crossings
    .filter_map(crossing => @breach_in(crossing))
    .max_by(breach => @rounded_share_of(breach.strain))
}

fn Limits.breach_in(self, crossing: Crossing) -> Breach? {
  past = crossing.points.filter(point => not (@low <= point.recorded() <= @high))
  worst = try past.max_by(point => (@rounded_share_of(point.recorded()), point.strain))
  Breach { name: crossing.run.name, strain: worst.recorded() }
}

// This is rounded so that shares tie if they do as decimals, like 10.8 of 10 and 32.4 of 30.
fn Limits.rounded_share_of(self, strain: F64) -> F64 { @share_of(strain).round_to(12) }

// No strain under any of these trucks was past either limit.
pub spec fn were_recorded_within(limits: Limits, crossings: [Crossing]) -> Bool {
  every crossing in crossings {
    every point in crossing.points { limits.low <= point.recorded() <= limits.high }
  }
}
