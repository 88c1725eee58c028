// Recordings from an 8 m span, small enough to check by hand. The gauge is 3 m from end A, and the
// true peak under the heavy trailer is 127.2 microstrain.
import json
import server/scenarios { write_file }

// `at_a` and `at_b` are the rows in which an axle is on each detector.
pub data Recording {
  truck: Text,
  rows_per_second: Int,
  at_a: List<Int>,
  at_b: List<Int>,
  strains: Text,
  lane: Text? = none,
}

pub const lorry_from_a = Recording {
  truck: "lorry",
  rows_per_second: 10,
  at_a: [3, 7],
  at_b: [19, 23],
  strains: "0 0 0 0 5 10 15 20 35 50 57 64 71 78 69 60 51 42 33 24 18 12 6 0 0 0 0",
}

pub const lorry_from_b = Recording {
  truck: "lorry",
  rows_per_second: 8,
  at_a: [19, 23],
  at_b: [3, 7],
  strains: "0 0 0 0 3.1 6.1 9.2 12.2 21.4 30.6 39.8 49 58.1 67.3 68.3 69.4 70.4 71.4 56.1 40.8"
    + " 30.6 20.4 10.2 0 0 0 0",
}

pub const van_from_a = Recording {
  truck: "van",
  rows_per_second: 10,
  at_a: [3, 8],
  at_b: [19, 24],
  strains: "0 0 0 0 3.1 6.2 9.3 12.4 15.5 23.2 26 28.7 31.5 34.3 37.1 32.4 27.8 23.2 18.5 13.9 11.1"
    + " 8.3 5.6 2.8 0 0 0 0",
}

pub const van_from_b = Recording {
  truck: "van",
  rows_per_second: 8,
  at_a: [19, 24],
  at_b: [3, 8],
  strains: "0 0 0 0 1.8 3.6 5.4 7.2 9 13.5 18 22.5 27 31.5 31.2 30.9 30.6 30.3 30 22.5 18 13.5 9"
    + " 4.5 0 0 0 0",
}

// The same drive, with other readings from the gauge.
pub fn Recording.reading(self, strains: Str) -> Recording { Recording { ..self, strains } }

pub fn Recording.in_lane(self, lane: Str) -> Recording { Recording { ..self, lane } }

fn Recording.csv(self) -> Text {
  var text = "time_s,strain_ue,detector_a,detector_b\n"
  for row, strain in @strains.words().list() {
    time = F64(row) / F64(@rows_per_second)
    text.add("{time},{strain},{@at_a.count(at => at == row)},{@at_b.count(at => at == row)}\n")
  }

  text
}

data Entry is json.Json { file: Text, truck: Text, lane: Text? }

const trucks = `{"lorry": {"axle_loads_kn": [50, 100], "axle_spacings_m": [2]},`
  + ` "van": {"axle_loads_kn": [30, 45], "axle_spacings_m": [2.5]}}`

// Writes the survey s, and the trailers heavy.json and light.json. `range` is in JSON.
pub fn write_survey(listed: [(Str, Recording)], range: Str? = none) {
  for (file, recording) in listed { write_file("s/{file}", recording.csv()) }
  entries = listed.map(((file, recording)) => {
    json.encode(Entry { file, truck: recording.truck, lane: recording.lane })
  })

  stated = if range is some(ends) { "\"gauge_range_ue\": {ends}, " } else { "" }
  write_file(
    "s/survey.json",
    "\{\"length_m\": 8, {stated}\"trucks\": {trucks}, \"crossings\": [{entries.join(", ")}]}",
  )
  write_file("heavy.json", `{"axle_loads_kn": [80, 120, 120], "axle_spacings_m": [3, 1.5]}`)
  write_file("light.json", `{"axle_loads_kn": [45, 80], "axle_spacings_m": [3]}`)
}
