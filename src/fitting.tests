import random
import ./test_bridge { Drive, bridge_length, true_line, van }
import ./vehicles { Vehicle }

fn crossings_of(drives: [Drive]) -> List<Crossing> {
  drives.map(drive => crossings.accept(drive.run(), bridge_length))
}

fn fitted(drives: [Drive], smoothing: Smoothing = default_smoothing(bridge_length)) -> Line {
  fit(crossings_of(drives), bridge_length, smoothing) else panic("the test bridge can be solved")
}

fn worst_error(line: Line) -> F64 {
  var worst = 0.0
  for node, ordinate in line.ordinates {
    worst = max(worst, (ordinate - true_line(line.node_spot(node))).abs())
  }

  worst
}

test interval_count {
  0.5   => 200
  20    => 200
  50.01 => 501
  200   => 2000
  2000  => 2000
}

type Speed = Int where 5 <= it <= 20

// The true line's peak is 0.8, so this is within 2% of it.
test "the true line comes back at any speed, in either direction" (
  speed: Speed,
  is_from_b: Bool,
  is_braking: Bool,
) {
  acceleration = if is_braking { -0.4 } else { 0.7 }
  drive = Drive { speed: F64(speed), acceleration, is_from_b }
  expect worst_error(fitted([drive, Drive { ..drive, truck: van }])) < 0.016
}

test "axles of equal load and spacing are untangled" {
  truck = Vehicle { axle_loads_kn: [80, 80, 80, 80], axle_spacings_m: [1.5, 1.5, 1.5] }
  expect worst_error(fitted([Drive { truck }])) < 0.016
}

test "a truck longer than the bridge is untangled" {
  truck = Vehicle { axle_loads_kn: [60, 100, 80], axle_spacings_m: [4, 11] }
  expect worst_error(fitted([Drive { truck }])) < 0.016
}

test "smoothing holds back noise" {
  drives = [Drive { noise: 4.0, seed: 1 }, Drive { noise: 4.0, seed: 2, is_from_b: true }]
  expect worst_error(fitted(drives)) < 0.04
  expect worst_error(fitted(drives, smoothing: 0.001)) > 0.08
}

test "a slow crossing counts for no more than a fast one" {
  line = fitted([Drive { speed: 2.0, gain: 1.2 }, Drive { speed: 10.0, gain: 0.8 }])
  expect worst_error(line) < 0.016
}

test "misfit is the share of the strain that the line doesn't explain" {
  line = fitted([Drive {}])
  expect misfit(line, crossings_of([Drive { gain: 2.0 }])[0]).is_near(0.5, 0.001)
}

test "the worst miss is the greatest misfit, and the first listed of a tie" {
  line = fitted([Drive {}])
  given = [("good", 1.0), ("first", 0.5), ("second", 0.5), ("strong", 1.5)].map(((name, gain)) => {
    crossings.accept(Drive { gain }.run(name), bridge_length)
  })

  expect worst_miss(line, given) == Miss { name: "first", misfit: misfit(line, given[2]) }
}

// What the fit should minimize, worked out directly.
fn objective(line: Line, given: [Crossing], smoothing: F64) -> F64 {
  step = 12.0 / F64(line.ordinates.size - 1)
  var bending = 0.0, total = 0.0
  for node in 1..line.ordinates.size - 1 {
    change = line.ordinates[node - 1] - 2.0 * line.ordinates[node] + line.ordinates[node + 1]
    bending += (change / step / step).powi(2) * step
  }

  for crossing in given {
    axles = crossing.run.truck.axles()
    for axle in axles { total += smoothing.powi(4) * axle.load.powi(2) * bending }
    for point in crossing.points {
      error = line.strain(axles, crossing.direction, point.travel) - point.strain
      total += error * error * point.stretch
    }
  }

  total
}

test "nudging any ordinate makes the fit worse" (seed: u64) {
  drives = [Drive { noise: 3.0, seed }, Drive { truck: van, speed: 14.0, is_from_b: true }]
  given = crossings_of(drives)
  line = fitted(drives, smoothing: 0.3)
  var rng = random.new(seed)
  node = rng.between(1, line.ordinates.size - 2)
  for nudge in [-1e-6, 1e-6] {
    var nudged = copy line
    nudged.ordinates[node] += nudge
    expect objective(nudged, given, 0.3) > objective(line, given, 0.3)
  }
}
