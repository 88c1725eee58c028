// An influence line, and the strain that it gives under a vehicle. A spot on the bridge is a number
// of meters from its end A, toward its end B.
import ./vehicles { Axle, Meters, in_meters }

pub type BridgeLength = Meters where 0.5 <= it <= 2000

pub table Direction | label: Str {
  a_to_b            | "A to B"
  b_to_a            | "B to A"
}

// The spot that's reached by driving this far from the end where a vehicle comes on.
pub fn Direction.spot(self, travel: F64, length: F64) -> F64 {
  match self {
    :a_to_b => travel
    :b_to_a => length - travel
  }
}

// The ordinates are the microstrain per kN at evenly spaced nodes, from end A to end B. The line is
// straight between nodes.
pub data Line { length: BridgeLength, ordinates: List<F64> } where ordinates.size >= 2

// A spot that's `fraction` of the way from node `node` to the next one.
pub data Between { node: Int, fraction: F64 }

// Returns none for a spot that isn't between the bridge's ends.
pub fn locate(spot: F64, length: F64, intervals: Int) -> Between? {
  require intervals >= 1

  if not (0.0 < spot < length) { return none }
  scaled = spot / length * F64(intervals)
  node = scaled.to_int_clamped(0, intervals - 1)  // Rounding can carry a spot onto the last node.
  Between { node, fraction: scaled - F64(node) }
}

pub fn Line.node_spot(self, node: Int) -> F64 {
  in_meters(@length) * F64(node) / F64(@ordinates.size - 1)
}

// The strain from 1 kN at this spot. A load that's off the bridge causes none.
pub fn Line.at(self, spot: F64) -> F64 {
  Between { node, fraction } = locate(spot, in_meters(@length), @ordinates.size - 1) else return 0.0
  @ordinates[node] * (1.0 - fraction) + @ordinates[node + 1] * fraction
}

// The strain when the front axle is `travel` meters past the end where it came on. This is for test
// trucks, which are recorded at any distance. A trailer is only tried at whole millimeters, so
// `sliding.strain_at` places its axles exactly, which the claims and the rule for ties rely on.
pub fn Line.strain(self, axles: [Axle], direction: Direction, travel: F64) -> F64 {
  length = in_meters(@length)
  var total = 0.0
  for axle in axles {
    total += axle.load * @at(direction.spot(travel - axle.offset, length))
  }

  total
}
