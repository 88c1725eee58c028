// Slides a trailer along each crossing's own line, to see how far apart their strains get.
import ./lines { Direction, Line }
import ./sliding { Position, defined_strain, passage_mm, strain_at }
import ./statics
import ./vehicles { Vehicle }

// The line with the index `highest` gives `strain` more than the one with the index `lowest`.
pub data Gap { strain: F64, highest: Int, lowest: Int }

// Finds the most by which two of the lines differ about the trailer's strain at any one position.
pub fn find_widest_gap(own_lines: [Line], trailer: Vehicle) -> Gap {
  require own_lines.size >= 2, every line in own_lines { line.length == own_lines[0].length }
  claim is_widest_gap(result, own_lines, trailer)

  forward = find_widest_gap_one_way(own_lines, trailer, :a_to_b)
  backward = find_widest_gap_one_way(own_lines, trailer, :b_to_a)
  if backward.strain > forward.strain { backward } else { forward }
}

// The gap's two lines differ by that much somewhere, and no two lines differ by more anywhere.
pub spec fn is_widest_gap(gap: Gap, own_lines: [Line], trailer: Vehicle) -> Bool {
  is_reached(gap, own_lines, trailer)
    and (every travel_mm: Int {
      agree_within(gap.strain, own_lines, trailer, :a_to_b, travel_mm)
    })
    and every travel_mm: Int {
      agree_within(gap.strain, own_lines, trailer, :b_to_a, travel_mm)
    }
}

spec fn is_reached(gap: Gap, own_lines: [Line], trailer: Vehicle) -> Bool {
  any position: Position { is_reached_at(gap, own_lines, trailer, position) }
}

spec fn is_reached_at(gap: Gap, own_lines: [Line], trailer: Vehicle, position: Position) -> Bool {
  0 <= gap.highest < own_lines.size
    and 0 <= gap.lowest < own_lines.size
    and gap.highest != gap.lowest
    and gap.strain
      == defined_strain(own_lines[gap.highest], trailer, position)
        - defined_strain(own_lines[gap.lowest], trailer, position)
}

spec fn agree_within(
  limit: F64,
  own_lines: [Line],
  trailer: Vehicle,
  direction: Direction,
  travel_mm: Int,
) -> Bool {
  every one in own_lines {
    every other in own_lines {
      statics.strain(one, trailer, direction, travel_mm)
          - statics.strain(other, trailer, direction, travel_mm)
        <= limit
    }
  }
}

fn find_widest_gap_one_way(own_lines: [Line], trailer: Vehicle, direction: Direction) -> Gap {
  require own_lines.size >= 2, every line in own_lines { line.length == own_lines[0].length }
  claim is_reached(result, own_lines, trailer)
  claim every travel_mm: Int {
    agree_within(result.strain, own_lines, trailer, direction, travel_mm)
  }

  end_mm = passage_mm(own_lines[0], trailer)
  var widest = Gap { strain: 0.0, highest: 0, lowest: 1 }
  spec var reached = Position { direction, travel_mm: 0 }

  // Every line gives 0 before the trailer comes on, so the first gap is a real one.
  proof statics.none_off_the_bridge(own_lines[0], trailer, direction, 0, trailer.axle_loads_kn.size)
  proof statics.none_off_the_bridge(own_lines[1], trailer, direction, 0, trailer.axle_loads_kn.size)
  for travel_mm in 0..end_mm {
    invariant widest.strain >= 0.0 and is_reached_at(widest, own_lines, trailer, reached)
    invariant every done in 0..travel_mm {
      agree_within(widest.strain, own_lines, trailer, direction, done)
    }

    position = Position { direction, travel_mm }
    gap = gap_at(own_lines, trailer, position)
    if gap.strain > widest.strain {
      widest = gap
      spec reached = position
    }
  }

  // The positions that weren't tried have no axle on the bridge.
  prove every other: Int {
    every line in own_lines {
      if not (0 <= other < end_mm) {
        identical(statics.strain(line, trailer, direction, other), 0.0)
      }
    }
  } by {
    statics.none_off_the_bridge(line, trailer, direction, other, trailer.axle_loads_kn.size)
  }

  widest
}

fn gap_at(own_lines: [Line], trailer: Vehicle, position: Position) -> Gap {
  require own_lines.size >= 2
  claim if result.strain > 0.0 { is_reached_at(result, own_lines, trailer, position) }
  claim agree_within(result.strain, own_lines, trailer, position.direction, position.travel_mm)

  var high = strain_at(own_lines[0], trailer, position), low = high, highest = 0, lowest = 0
  for index in 1..own_lines.size {
    invariant 0 <= highest < index and 0 <= lowest < index and high.is_finite() and low.is_finite()
    invariant identical(high, defined_strain(own_lines[highest], trailer, position))
    invariant identical(low, defined_strain(own_lines[lowest], trailer, position))
    invariant every line in own_lines[..index] {
      low <= defined_strain(line, trailer, position) <= high
    }

    strain = strain_at(own_lines[index], trailer, position)
    if strain > high {
      high = strain
      highest = index
    } else if strain < low {
      low = strain
      lowest = index
    }
  }

  prove every one in own_lines {
    every other in own_lines {
      defined_strain(one, trailer, position) - defined_strain(other, trailer, position)
        <= high - low
    }
  } by {
    differ_within(
      defined_strain(one, trailer, position),
      defined_strain(other, trailer, position),
      low,
      high,
    )
  }

  Gap { strain: high - low, highest, lowest }
}

proof fn differ_within(one: F64, other: F64, low: F64, high: F64) {
  require low.is_finite(), high.is_finite(), low <= one <= high, low <= other <= high
  claim one - other <= high - low

  // Rounding keeps the order of differences.
  prove one - other <= high - other
}
