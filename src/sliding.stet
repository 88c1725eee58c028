// Slides a trailer along an influence line, a millimeter at a time and in both directions. Lengths
// and spacings are whole millimeters, so every position at which an axle comes on or off is tried.
import ./lines { Direction, Line }
import ./vehicles { Axle, Meters, Vehicle, in_meters }

// `travel_mm` is how far the front axle is past the end where it came on.
pub data Position { direction: Direction, travel_mm: Int }
pub data Peak { strain: F64, position: Position }

pub fn Position.travel(self) -> F64 { in_meters(Meters.units(@travel_mm)) }

// How far the front axle has gone when the rear one leaves the bridge.
fn passage_mm(line: Line, trailer: Vehicle) -> Int { line.length.units + trailer.wheelbase().units }

fn strain_at(line: Line, axles: [Axle], position: Position) -> F64 {
  strain = line.strain(axles, position.direction, position.travel())

  // A NaN loses every comparison, so it would be passed over silently.
  if strain.is_nan() { panic("a line's ordinates are finite") }
  strain
}

// Finds the strain of greatest magnitude, whether in tension or compression. If positions tie, the
// first wins, and A to B comes before B to A.
pub fn find_peak(line: Line, trailer: Vehicle) -> Peak {
  claim is_peak(result, line, trailer)

  axles = trailer.axles()
  forward = find_peak_one_way(line, axles, :a_to_b, passage_mm(line, trailer))
  backward = find_peak_one_way(line, axles, :b_to_a, passage_mm(line, trailer))
  if backward.strain.abs() > forward.strain.abs() { backward } else { forward }
}

// The peak's position gives its strain, and no position gives a greater one.
pub spec fn is_peak(peak: Peak, line: Line, trailer: Vehicle) -> Bool {
  identical(peak.strain, strain_at(line, trailer.axles(), peak.position))
    and never_exceeds(line, trailer.axles(), :a_to_b, passage_mm(line, trailer), peak.strain)
    and never_exceeds(line, trailer.axles(), :b_to_a, passage_mm(line, trailer), peak.strain)
}

spec fn never_exceeds(
  line: Line,
  axles: [Axle],
  direction: Direction,
  end_mm: Int,
  peak: F64,
) -> Bool {
  every travel_mm in 0..end_mm {
    strain_at(line, axles, Position { direction, travel_mm }).abs() <= peak.abs()
  }
}

fn find_peak_one_way(line: Line, axles: [Axle], direction: Direction, end_mm: Int) -> Peak {
  claim identical(result.strain, strain_at(line, axles, result.position))
  claim never_exceeds(line, axles, direction, end_mm, result.strain)

  start = Position { direction, travel_mm: 0 }
  var peak = Peak { strain: strain_at(line, axles, start), position: start }
  for travel_mm in 0..end_mm {
    position = Position { direction, travel_mm }
    strain = strain_at(line, axles, position)
    if strain.abs() > peak.strain.abs() { peak = Peak { strain, position } }
  }

  peak
}

// The line with the index `highest` gives `strain` more than the one with the index `lowest`.
pub data Gap { strain: F64, highest: Int, lowest: Int }

// Finds the most by which two of the lines differ about the trailer's strain at any one position.
// The lines all have to be of one length.
pub fn find_widest_gap(rivals: [Line], trailer: Vehicle) -> Gap {
  require rivals.size >= 2

  axles = trailer.axles()
  var widest = Gap { strain: 0.0, highest: 0, lowest: 1 }, strains = List<F64>()
  for direction in Direction.all {
    for travel_mm in 0..passage_mm(rivals[0], trailer) {
      strains.clear()
      for line in rivals {
        strains.push(strain_at(line, axles, Position { direction, travel_mm }))
      }

      highest = strains.find_max_by(strain => strain) else panic("there are lines")
      lowest = strains.find_min_by(strain => strain) else panic("there are lines")
      gap = strains[highest] - strains[lowest]
      if gap > widest.strain { widest = Gap { strain: gap, highest, lowest } }
    }
  }

  widest
}
