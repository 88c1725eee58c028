// What the claims mean by a trailer's strain at a position, and by an overload. This is never
// built. It calls none of the program's own functions, so that a slip in those can't change it too.
import ./lines { Direction, Line }
import ./vehicles { Overload, Vehicle }

// The sum of each axle's load times the line under it, when the front axle is `travel_mm` past the
// end where it came on. A load's units are millionths of a kN.
pub spec fn strain(line: Line, trailer: Vehicle, direction: Direction, travel_mm: Int) -> F64 {
  from_front_axles(line, trailer, direction, travel_mm, trailer.axle_loads_kn.size) / 1e6
}

pub spec fn from_front_axles(
  line: Line,
  trailer: Vehicle,
  direction: Direction,
  travel_mm: Int,
  count: Int,
) -> F64 {
  if not (0 < count <= trailer.axle_loads_kn.size) { return 0.0 }

  ahead = from_front_axles(line, trailer, direction, travel_mm, count - 1)
  gone_mm = travel_mm - trailer.axle_spacings_m[..count - 1].sum().units
  if gone_mm <= 0 or gone_mm >= line.length.units { return ahead }

  spot_mm = if direction is :a_to_b { gone_mm } else { line.length.units - gone_mm }
  ahead + F64(trailer.axle_loads_kn[count - 1].units) * height(line, spot_mm)
}

// The line is straight between its nodes, which are evenly spaced from end A to end B.
pub spec fn height(line: Line, spot_mm: Int) -> F64 {
  length_mm = line.length.units
  if not (0 < spot_mm < length_mm) { return 0.0 }

  intervals = line.ordinates.size - 1
  left = spot_mm * intervals / length_mm
  fraction = F64(spot_mm * intervals % length_mm) / F64(length_mm)
  line.ordinates[left] * (1.0 - fraction) + line.ordinates[left + 1] * fraction
}

// The strain with an overload, from the one under the declared loads. An overload's units are
// thousandths.
pub spec fn raised(declared: F64, overload: Overload) -> F64 {
  if overload.units == 0 { declared } else { declared * F64(1000 + overload.units) / 1000.0 }
}

// No position in this direction takes the strain, with the overload, outside `low` to `high`.
pub spec fn stays_between(
  line: Line,
  trailer: Vehicle,
  overload: Overload,
  direction: Direction,
  low: F64,
  high: F64,
) -> Bool {
  every travel_mm: Int {
    low <= raised(strain(line, trailer, direction, travel_mm), overload) <= high
  }
}

// No position in this direction gives a strain, with the overload, of a greater magnitude than
// this.
pub spec fn never_exceeds(
  line: Line,
  trailer: Vehicle,
  overload: Overload,
  direction: Direction,
  peak: F64,
) -> Bool {
  every travel_mm: Int {
    raised(strain(line, trailer, direction, travel_mm), overload).abs() <= peak.abs()
  }
}

// Whether a declared weight plus its overload is above a tested weight.
pub spec fn outweighs(declared: Int, overload: Overload, tested: Int) -> Bool {
  declared * overload.units > 1000 * (tested - declared)
}

// There's no strain before the front axle comes on, or after the rear one leaves.
pub proof fn none_off_the_bridge(
  line: Line,
  trailer: Vehicle,
  direction: Direction,
  travel_mm: Int,
  count: Int,
) {
  require travel_mm <= 0 or travel_mm >= line.length.units + trailer.axle_spacings_m.sum().units
  claim identical(from_front_axles(line, trailer, direction, travel_mm, count), 0.0)
  decreases max(count, 0)

  if count > 0 {
    none_off_the_bridge(line, trailer, direction, travel_mm, count - 1)
  }
}

// Rounding can make two raised strains equal, but it never swaps them.
pub proof fn raising_keeps_order(one: F64, other: F64, overload: Overload) {
  claim if one <= other { raised(one, overload) <= raised(other, overload) }
  claim if one.abs() <= other.abs() { raised(one, overload).abs() <= raised(other, overload).abs() }
}
