// Recordings from an 8 m span, small enough to check by hand. The gauge is 3 m from end A, and the
// true peak under the heavy trailer is 127.2 microstrain.
import json
import server/scenarios { write_file }

// `at_a` and `at_b` are the rows in which an axle is on each detector. `strains` are the first
// gauge's, and `east` the second's.
pub data Recording {
  truck: Text,
  rows_per_second: Int,
  at_a: List<Int>,
  at_b: List<Int>,
  strains: Text,
  east: Text? = none,
  lane: Text? = none,
}

pub const lorry_from_a = Recording {
  truck: "lorry",
  rows_per_second: 10,
  at_a: [3, 7],
  at_b: [19, 23],
  strains: "0 0 0 0 5 10 15 20 35 50 57 64 71 78 69 60 51 42 33 24 18 12 6 0 0 0 0",
}

pub const lorry_from_b = Recording {
  truck: "lorry",
  rows_per_second: 8,
  at_a: [19, 23],
  at_b: [3, 7],
  strains: "0 0 0 0 3.1 6.1 9.2 12.2 21.4 30.6 39.8 49 58.1 67.3 68.3 69.4 70.4 71.4 56.1 40.8"
    + " 30.6 20.4 10.2 0 0 0 0",
}

pub const van_from_a = Recording {
  truck: "van",
  rows_per_second: 10,
  at_a: [3, 8],
  at_b: [19, 24],
  strains: "0 0 0 0 3.1 6.2 9.3 12.4 15.5 23.2 26 28.7 31.5 34.3 37.1 32.4 27.8 23.2 18.5 13.9 11.1"
    + " 8.3 5.6 2.8 0 0 0 0",
}

pub const van_from_b = Recording {
  truck: "van",
  rows_per_second: 8,
  at_a: [19, 24],
  at_b: [3, 8],
  strains: "0 0 0 0 1.8 3.6 5.4 7.2 9 13.5 18 22.5 27 31.5 31.2 30.9 30.6 30.3 30 22.5 18 13.5 9"
    + " 4.5 0 0 0 0",
}

// The north lane is nearer to the west gauge, and the south lane to the east one.
pub const north_from_a = lorry_from_a.in_lane("north").reading(
  lorry_from_a.strains,
  "0 0 0 0 1.5 3 4.5 6 10.5 15 17.1 19.2 21.3 23.4 20.7 18 15.3 12.6 9.9 7.2 5.4 3.6 1.8 0 0 0 0",
)

pub const north_from_b = lorry_from_b.in_lane("north").reading(
  lorry_from_b.strains,
  "0 0 0 0 0.9 1.9 2.8 3.7 6.5 9.3 12.1 14.9 17.7 20.5 20.8 21.1 21.4 21.7 17.1 12.4 9.3 6.2 3.1"
    + " 0 0 0 0",
)

pub const south_from_a = lorry_from_a.in_lane("south").reading(
  "0 0 0 0 2 4 6 8 14 20 22.8 25.6 28.4 31.2 27.6 24 20.4 16.8 13.2 9.6 7.2 4.8 2.4 0 0 0 0",
  "0 0 0 0 4 8 12 16 28 40 45.6 51.2 56.8 62.4 55.2 48 40.8 33.6 26.4 19.2 14.4 9.6 4.8 0 0 0 0",
)

pub const south_from_b = lorry_from_b.in_lane("south").reading(
  "0 0 0 0 1.2 2.5 3.7 4.9 8.6 12.3 16 19.7 23.4 27.1 27.5 27.9 28.3 28.7 22.5 16.4 12.3 8.2 4.1"
    + " 0 0 0 0",
  "0 0 0 0 2.5 4.9 7.4 9.8 17.2 24.6 32 39.4 46.7 54.1 54.9 55.8 56.6 57.4 45.1 32.8 24.6 16.4 8.2"
    + " 0 0 0 0",
)

// The same drive, with other readings from the gauges.
pub fn Recording.reading(self, strains: Str, east: Str? = none) -> Recording {
  Recording { ..self, strains, east }
}

pub fn Recording.in_lane(self, lane: Str) -> Recording { Recording { ..self, lane } }

fn Recording.csv(self, columns: Str) -> Text {
  var text = "time_s,{columns},detector_a,detector_b\n"
  for row, strain in @strains.words().list() {
    time = F64(row) / F64(@rows_per_second)
    cells = if @east is some(east) { "{strain},{east.words().list()[row]}" } else { "{strain}" }
    text.add("{time},{cells},{@at_a.count(at => at == row)},{@at_b.count(at => at == row)}\n")
  }

  text
}

data Entry is json.Json { file: Text, truck: Text, lane: Text? }

pub data Gauge is json.Json { column: Text = "west", limits_ue: [Int; 2] = [-60, 120] }

pub const west_and_east: List<Gauge> = [Gauge {}, Gauge { column: "east" }]

const trucks = `{"lorry": {"axle_loads_kn": [50, 100], "axle_spacings_m": [2]},`
  + ` "van": {"axle_loads_kn": [30, 45], "axle_spacings_m": [2.5]}}`

// Writes the survey s, and seven trailers. `range` is in JSON.
pub fn write_survey(listed: [(Str, Recording)], range: Str? = none, gauges: [Gauge] = []) {
  columns = if gauges.is_empty() {
    "strain_ue"
  } else {
    gauges.map(gauge => gauge.column).join(",")
  }

  for (file, recording) in listed { write_file("s/{file}", recording.csv(columns)) }
  entries = listed.map(((file, recording)) => {
    json.encode(Entry { file, truck: recording.truck, lane: recording.lane })
  })

  var stated = if range is some(ends) { "\"gauge_range_ue\": {ends}, " } else { "" }
  if not gauges.is_empty() { stated.add("\"gauges\": {json.encode(copy gauges)}, ") }
  write_file(
    "s/survey.json",
    "\{\"length_m\": 8, {stated}\"trucks\": {trucks}, \"crossings\": [{entries.join(", ")}]}",
  )
  write_file("heavy.json", `{"axle_loads_kn": [80, 120, 120], "axle_spacings_m": [3, 1.5]}`)
  write_file("heavier.json", `{"axle_loads_kn": [80, 120, 130], "axle_spacings_m": [3, 1.5]}`)
  write_file("heaviest.json", `{"axle_loads_kn": [5000], "axle_spacings_m": []}`)
  write_file("axle.json", `{"axle_loads_kn": [92], "axle_spacings_m": []}`)
  write_file("light.json", `{"axle_loads_kn": [45, 80], "axle_spacings_m": [3]}`)
  write_file("lorry.json", `{"axle_loads_kn": [50, 100], "axle_spacings_m": [2]}`)
  write_file("van.json", `{"axle_loads_kn": [30, 45], "axle_spacings_m": [2.5]}`)
}
