import ./test_bridge { trailer_of }
import ./vehicles { AxleLoad, Spacing }

test "the peak on a triangular line has the heavy axle over the apex" {
  line = Line { length: 8, ordinates: [0.0, 1.0, 0.0] }
  expect find_peak(line, trailer_of([40, 100], [2]))
    == Peak { strain: 120.0, position: Position { direction: :a_to_b, travel_mm: 6000 } }
}

test "the worse direction is the one that's reported" {
  line = Line { length: 8, ordinates: [0.0, 0.25, 0.5, 1.0, 0.0] }
  expect find_peak(line, trailer_of([40, 100], [2]))
    == Peak { strain: 120.0, position: Position { direction: :b_to_a, travel_mm: 4000 } }
}

test "compression is the peak when it's greater than tension" {
  line = Line { length: 4, ordinates: [0.0, 1.0, 0.0, -2.0, 0.0] }
  expect find_peak(line, trailer_of([10], [])).strain == -20.0
}

test "if tension and compression tie, the one that comes first is the peak" {
  sign = each(1.0, -1.0)
  line = Line { length: 4, ordinates: [0.0, sign, 0.0, -sign, 0.0] }
  expect find_peak(line, trailer_of([10], []))
    == Peak { strain: 10.0 * sign, position: Position { direction: :a_to_b, travel_mm: 1000 } }
}

// From B, the opposite strain is reached after only 3 m.
test "a tie of tension and compression goes to A to B, though the trailer has gone further" {
  sign = each(1.0, -1.0)
  heights = [0.0, 0.0, 0.0, 0.0, 0.0, 0.25, 1.0, 0.0, 0.0, -1.0, -0.25, 0.0, 0.0]
  line = Line { length: 12, ordinates: heights.map(height => sign * height) }
  trailer = trailer_of([100, 40], [1])
  envelope = find_envelope(line, trailer)
  expect envelope.least.strain == -envelope.greatest.strain
  expect envelope.least.position.direction != envelope.greatest.position.direction
  expect find_peak(line, trailer)
    == Peak { strain: 110.0 * sign, position: Position { direction: :a_to_b, travel_mm: 6000 } }
}

test "a trailer longer than the bridge can peak after its front has left" {
  line = Line { length: 4, ordinates: [0.0, 1.0, 0.0] }
  expect find_peak(line, trailer_of([10, 20, 90], [10, 10]))
    == Peak { strain: 90.0, position: Position { direction: :a_to_b, travel_mm: 22_000 } }
}

// The apex is a third of a millimeter from the nearest position, and the line falls 3 in a meter.
test "a corner between two millimeters is missed by no more than half a millimeter's slope" {
  line = Line { length: 1, ordinates: [0.0, 1.0, 0.0, 0.0] }
  expect find_peak(line, trailer_of([100], [])).strain.is_near(100.0, 100.0 * 3.0 * 0.0005)
}

test "one axle ties in the two directions, and A to B is reported" (inner: [i8; 6]) {
  line = Line { length: 1.234, ordinates: [0.0] + inner.map(height => F64(height) / 7.0) + [0.0] }
  expect find_peak(line, trailer_of([95.5], [])).position.direction == :a_to_b
}

test "the ends of the envelope can come from different directions" {
  line = Line { length: 8, ordinates: [0.0, -1.0, -0.25, 0.0, 0.0, 0.0, 0.25, 1.0, 0.0] }
  expect find_envelope(line, trailer_of([40, 100], [1])) == Envelope {
    least: Peak { strain: -110.0, position: Position { direction: :a_to_b, travel_mm: 2000 } },
    greatest: Peak { strain: 110.0, position: Position { direction: :b_to_a, travel_mm: 2000 } },
  }
}

test "the envelope counts the empty bridge, even if the line is nowhere zero" {
  envelope = find_envelope(Line { length: 4, ordinates: [1.0, 1.0] }, trailer_of([10], []))
  expect envelope.least
    == Peak { strain: 0.0, position: Position { direction: :a_to_b, travel_mm: 0 } }
}

test "of the positions that tie for an end of the envelope, the first from A is reported" {
  line = Line { length: 5, ordinates: [0.0, 1.0, -1.0, -1.0, 1.0, 0.0] }
  envelope = find_envelope(line, trailer_of([10], []))
  expect envelope.greatest.position == Position { direction: :a_to_b, travel_mm: 1000 }
  expect envelope.least.position == Position { direction: :a_to_b, travel_mm: 2000 }
}

type Small = Int where 1 <= it <= 30

// A sum of straight pieces peaks at a corner, where some axle is over some node. So this model
// tries only those positions, in whole numbers. Nodes and axles are on a grid of 0.1 m.
test "the peak and the envelope match a search of the corners" (
  inner: [i8; 6],
  front_load: Small,
  rear: [(Small, Small); 3],
) {
  heights = [0] + inner.map(height => Int(height)) + [0]
  var axles: List<(Int, Int)> = [(front_load, 0)]
  for (load, gap) in rear { axles.push((load, axles[axles.size - 1].1 + gap)) }

  var least = 0, greatest = 0
  for front in -100..110 {
    for sign in [-1, 1] {
      strain = axles.sum(((load, offset)) => load * (heights.get(front + sign * offset) else 0))
      least = min(least, strain)
      greatest = max(greatest, strain)
    }
  }

  line = Line { length: 0.7, ordinates: heights.map(height => F64(height)) }
  trailer = Vehicle {
    axle_loads_kn: axles.map(((load, _)) => AxleLoad.units(load * 1_000_000)),
    axle_spacings_m: rear.map(((_, gap)) => Spacing.units(gap * 100)),
  }

  expect find_peak(line, trailer).strain.abs().is_near(F64(max(greatest, -least)), 1e-6)
  envelope = find_envelope(line, trailer)
  expect envelope.least.strain.is_near(F64(least), 1e-6)
  expect envelope.greatest.strain.is_near(F64(greatest), 1e-6)
}
