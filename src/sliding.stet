// Slides a trailer along an influence line, a millimeter at a time and in both directions. Lengths
// and spacings are whole millimeters, so every position at which an axle comes on or off is tried.
// This finds the declared loads' strains, so its claims have an overload of 0.
import ./lines { Direction, Line }
import ./statics { never_exceeds, stays_between }
import ./vehicles { Meters, Overload, Vehicle, in_meters }

// `travel_mm` is how far the front axle is past the end where it came on.
pub data Position { direction: Direction, travel_mm: Int }
pub data Peak { strain: F64, position: Position }

pub fn Position.travel(self) -> F64 { in_meters(Meters.units(@travel_mm)) }

// The whole passage from A to B comes before the one from B to A.
fn Position.is_before(self, other: Position) -> Bool {
  if @direction == other.direction { @travel_mm < other.travel_mm } else { @direction is :a_to_b }
}

// How far the front axle has gone when the rear one leaves the bridge.
pub fn passage_mm(line: Line, trailer: Vehicle) -> Int {
  line.length.units + trailer.wheelbase().units
}

pub spec fn defined_strain(line: Line, trailer: Vehicle, position: Position) -> F64 {
  statics.strain(line, trailer, position.direction, position.travel_mm)
}

// Unlike `Line.strain`, this places the axles in whole numbers, so that rounding can't move one on
// or off the bridge, or make the two directions differ at one spot.
pub fn strain_at(line: Line, trailer: Vehicle, position: Position) -> F64 {
  claim identical(result, defined_strain(line, trailer, position))
  claim result.is_finite()

  length_mm = line.length.units
  var total = 0.0, gone_mm = position.travel_mm
  for index, load in trailer.axle_loads_kn {
    invariant gone_mm
      == position.travel_mm - trailer.axle_spacings_m[..max(index - 1, 0)].sum().units
    invariant identical(
      total,
      statics.from_front_axles(line, trailer, position.direction, position.travel_mm, index),
    )

    if index > 0 { gone_mm -= trailer.axle_spacings_m[index - 1].units }
    if not (0 < gone_mm < length_mm) { continue }
    spot_mm = match position.direction {
      :a_to_b => gone_mm
      :b_to_a => length_mm - gone_mm
    }

    total += F64(load.units) * height_at(line, spot_mm)
  }

  // A NaN loses every comparison, so it would be passed over silently.
  strain = total / 1e6
  if not strain.is_finite() { panic("a line's ordinates are finite") }
  strain
}

fn height_at(line: Line, spot_mm: Int) -> F64 {
  require 0 < spot_mm < line.length.units
  claim identical(result, statics.height(line, spot_mm))

  scaled = spot_mm * (line.ordinates.size - 1)
  node = scaled / line.length.units
  fraction = F64(scaled % line.length.units) / F64(line.length.units)
  line.ordinates[node] * (1.0 - fraction) + line.ordinates[node + 1] * fraction
}

// The least and greatest strains in a trailer's passage, each with the position that gives it.
pub data Envelope { least: Peak, greatest: Peak }

// The passage starts with the bridge empty, so zero is always inside the envelope. If positions
// tie, the first wins.
pub fn find_envelope(line: Line, trailer: Vehicle) -> Envelope {
  claim is_envelope(result, line, trailer, 0)

  var envelope = find_envelope_one_way(line, trailer, :a_to_b)
  backward = find_envelope_one_way(line, trailer, :b_to_a)
  if backward.least.strain < envelope.least.strain { envelope.least = backward.least }
  if backward.greatest.strain > envelope.greatest.strain { envelope.greatest = backward.greatest }
  envelope
}

// Each end's position gives its strain, and no position gives one outside them, with the overload.
pub spec fn is_envelope(
  envelope: Envelope,
  line: Line,
  trailer: Vehicle,
  overload: Overload,
) -> Bool {
  low = envelope.least.strain
  high = envelope.greatest.strain
  are_reached(envelope, line, trailer, overload)
    and stays_between(line, trailer, overload, :a_to_b, low, high)
    and stays_between(line, trailer, overload, :b_to_a, low, high)
}

spec fn are_reached(envelope: Envelope, line: Line, trailer: Vehicle, overload: Overload) -> Bool {
  is_reached(envelope.least, line, trailer, overload)
    and is_reached(envelope.greatest, line, trailer, overload)
}

spec fn is_reached(peak: Peak, line: Line, trailer: Vehicle, overload: Overload) -> Bool {
  identical(peak.strain, statics.raised(defined_strain(line, trailer, peak.position), overload))
}

// Without `inline`, `predict` takes about 2% longer on a long bridge.
inline fn find_envelope_one_way(line: Line, trailer: Vehicle, direction: Direction) -> Envelope {
  claim are_reached(result, line, trailer, 0)
  claim stays_between(line, trailer, 0, direction, result.least.strain, result.greatest.strain)

  end_mm = passage_mm(line, trailer)
  start = Position { direction, travel_mm: 0 }
  empty = Peak { strain: strain_at(line, trailer, start), position: start }
  var envelope = Envelope { least: empty, greatest: empty }
  proof statics.none_off_the_bridge(line, trailer, direction, 0, trailer.axle_loads_kn.size)
  for travel_mm in 0..end_mm {
    invariant envelope.least.strain <= 0.0 <= envelope.greatest.strain
    invariant are_reached(envelope, line, trailer, 0)
    invariant every done in 0..travel_mm {
      envelope.least.strain
        <= statics.strain(line, trailer, direction, done)
        <= envelope.greatest.strain
    }

    position = Position { direction, travel_mm }
    strain = strain_at(line, trailer, position)
    if strain > envelope.greatest.strain {
      envelope.greatest = Peak { strain, position }
    } else if strain < envelope.least.strain {
      envelope.least = Peak { strain, position }
    }
  }

  // The positions that weren't tried have no axle on the bridge.
  prove every other: Int {
    if not (0 <= other < end_mm) { statics.strain(line, trailer, direction, other) == 0.0 }
  } by {
    statics.none_off_the_bridge(line, trailer, direction, other, trailer.axle_loads_kn.size)
  }

  envelope
}

// Finds the strain of greatest magnitude, whether in tension or compression. It's an end of the
// envelope, and if the two ends tie, it's the one that comes first.
pub fn find_peak(line: Line, trailer: Vehicle) -> Peak {
  claim is_peak(result, line, trailer, 0)

  Envelope { least, greatest } = find_envelope(line, trailer)
  if -least.strain > greatest.strain { return least }
  if -least.strain < greatest.strain { return greatest }
  if least.position.is_before(greatest.position) { least } else { greatest }
}

// The peak's position gives its strain, and no position gives a greater one, with the overload.
pub spec fn is_peak(peak: Peak, line: Line, trailer: Vehicle, overload: Overload) -> Bool {
  is_reached(peak, line, trailer, overload)
    and never_exceeds(line, trailer, overload, :a_to_b, peak.strain)
    and never_exceeds(line, trailer, overload, :b_to_a, peak.strain)
}
