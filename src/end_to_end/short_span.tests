// Recordings from an 8 m span, small enough to check by hand. The gauge is 3 m from end A, and the
// true peak under the heavy trailer is 127.2 microstrain.
import ../test_bridge { trailer_of }
import ../vehicles { Vehicle }
import ./harness { Gauge, Recording, Row, Survey }

pub const lorry = trailer_of([50, 100], [2])
pub const van = trailer_of([30, 45], [2.5])

// The light trailer is between the van and the lorry, in gross weight and on one axle.
pub const light = trailer_of([45, 80], [3])
pub const heavy = trailer_of([80, 120, 120], [3, 1.5])
pub const heavier = trailer_of([80, 120, 130], [3, 1.5])

// `at_a` and `at_b` are the rows in which an axle is on each detector.
fn recording(truck: Vehicle, at_a: [Int], at_b: [Int], strains: Str) -> Recording {
  rows = List.filled_by(strains.words().count(), row => Row {
    time_s: F64(row) / 10.0,
    strains: [],
    detector_a: F64(at_a.count(at => at == row)),
    detector_b: F64(at_b.count(at => at == row)),
  })

  Recording { truck, rows }.reading(strains)
}

// These four have the true strains. The trucks are slower from B.
pub const lorry_from_a = recording(
  lorry,
  [3, 7],
  [19, 23],
  "0 0 0 0 5 10 15 20 35 50 57 64 71 78 69 60 51 42 33 24 18 12 6 0 0 0 0",
)

pub const lorry_from_b = recording(
  lorry,
  [19, 23],
  [3, 7],
  "0 0 0 0 3 6 9 12 21 30 39 48 57 66 67 68 69 70 55 40 30 20 10 0 0 0 0",
).at_rate(8)

pub const van_from_a = recording(
  van,
  [3, 8],
  [19, 24],
  "0 0 0 0 3 6 9 12 15 22.5 25.2 27.9 30.6 33.3 36 31.5 27 22.5 18 13.5 10.8 8.1 5.4 2.7 0 0 0 0",
)

pub const van_from_b = recording(
  van,
  [19, 24],
  [3, 8],
  "0 0 0 0 1.8 3.6 5.4 7.2 9 13.5 18 22.5 27 31.5 31.2 30.9 30.6 30.3 30 22.5 18 13.5 9 4.5 0 0 0 0",
).at_rate(8)

// It's declared as the lorry, which has two.
pub const three_axles_from_a = recording(
  lorry,
  [3, 7, 10],
  [19, 23, 26],
  "0 0 0 0 5 10 15 20 34 48 54 69 84 99 99.6 100.2 100.8 87 73.2 59.4 48.6 37.8 27 16.2 10.8 5.4"
    + " 0 0 0 0",
)

// A survey of the lorry's crossing from A, and one from B by a gauge at this gain.
pub fn lorry_both_ways(gain_from_b: F64 = 1.02) -> Survey {
  Survey { crossings: [("a.csv", lorry_from_a), ("b.csv", lorry_from_b.at_gain(gain_from_b))] }
}

pub const west_and_east: List<Gauge> = [Gauge { column: "west" }, Gauge { column: "east" }]

// The north lane is nearer to the west gauge, and the south lane to the east one.
pub const north_from_a = lorry_from_a.in_lane("north").at_gains([1.0, 0.3])
pub const north_from_b = lorry_from_b.in_lane("north").at_gains([1.02, 0.31])
pub const south_from_a = lorry_from_a.in_lane("south").at_gains([0.4, 0.8])
pub const south_from_b = lorry_from_b.in_lane("south").at_gains([0.41, 0.82])

pub const two_girders = Survey {
  crossings: [
    ("a.csv", south_from_a),
    ("b.csv", north_from_a),
    ("c.csv", south_from_b),
    ("d.csv", north_from_b),
  ],
  gauges: west_and_east,
}

pub const deck: List<Gauge> = [Gauge { column: "deck" }]

pub const in_compression = Survey {
  crossings: [("a.csv", lorry_from_a.at_gain(-1.0)), ("b.csv", lorry_from_b.at_gain(-1.01))],
}

// These are from a gauge whose line is positive in the half nearer to A, and negative in the other.
pub const in_both_signs = Survey {
  crossings: [
    (
      "a.csv",
      lorry_from_a.reading(
        "0 0 0 0 7.1 14.4 22.1 30.5 35.1 41.3 49.7 60.9 38.1 19 3.9 -7 -13.7 -16.7 -16.6 -14.1 -12.1"
          + " -8.8 -4.6 0 0 0 0"
      ),
    ),
    (
      "b.csv",
      lorry_from_b.reading(
        "0 0 0 0 -2.4 -4.5 -6.2 -7.2 -12 -15.2 -16.2 -14.3 -8.9 0.3 13.6 31.1 33.8 40.3 50 62.2 45"
          + " 29.3 14.4 0 0 0 0"
      ),
    ),
  ],
}
