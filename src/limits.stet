// The strains that a trailer may add at a gauge, in microstrain, and how much of them it uses.
import ./crossings { Crossing }
import ./lines { Line }
import ./overloads { stays_between }
import ./sliding { Envelope, Position }
import ./vehicles { Overload, Vehicle }

pub type LowLimit = F64 where -1e6 <= it <= -1.0, "must be from -1,000,000 to -1"
pub type HighLimit = F64 where 1.0 <= it <= 1e6, "must be from 1 to 1,000,000"

pub data Limits { low: LowLimit, high: HighLimit }

// The fraction of a limit that the trailer uses at this position.
pub data Share { fraction: F64, position: Position }

// The limits differ, so the smaller strain can have the greater share. The high limit wins a tie.
pub fn Limits.share(self, envelope: Envelope) -> Share {
  of_low = Share { fraction: envelope.least.strain / @low, position: envelope.least.position }
  of_high = Share {
    fraction: envelope.greatest.strain / @high,
    position: envelope.greatest.position,
  }

  if of_low.fraction > of_high.fraction { of_low } else { of_high }
}

// Whether the share is at most 100%. Comparing the strains themselves leaves nothing to round.
pub fn Limits.allow(self, envelope: Envelope) -> Bool {
  @low <= envelope.least.strain and envelope.greatest.strain <= @high
}

// No position, in either direction, takes the line's raised strain past either limit.
pub spec fn is_within(limits: Limits, line: Line, trailer: Vehicle, overload: Overload) -> Bool {
  stays_between(line, trailer, overload, :a_to_b, limits.low, limits.high)
    and stays_between(line, trailer, overload, :b_to_a, limits.low, limits.high)
}

// No strain under any of these trucks was past either limit.
pub spec fn were_recorded_within(limits: Limits, crossings: [Crossing]) -> Bool {
  every crossing in crossings {
    every point in crossing.points { limits.low <= point.recorded() <= limits.high }
  }
}
