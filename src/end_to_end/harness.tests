// Describes a survey as a value, and runs the command on it. The other files here have the tests,
// by subject, apart from short_span.tests and simulated_span.tests, which have the recordings.
import json { Json }
import server/scenarios { CommandResult }
import ../main { run_main }
import ../vehicles { Vehicle }

// There's a strain for each gauge. They're text, so that a test can spoil one.
pub data Row { time_s: F64, strains: List<Text>, detector_a: F64, detector_b: F64 }

// A file's rows, and what survey.json declares about it.
pub data Recording { truck: Vehicle, lane: Text? = none, rows: List<Row> }

pub fn Recording.in_lane(self, lane: Str) -> Recording { Recording { ..self, lane } }

pub fn Recording.declared_as(self, truck: Vehicle) -> Recording { Recording { ..self, truck } }

// The same rows, at this many a second, as if the truck had gone at another speed.
pub fn Recording.at_rate(self, rows_per_second: Int) -> Recording {
  var retimed = copy self
  for index, edit row in retimed.rows { row.time_s = F64(index) / F64(rows_per_second) }
  retimed
}

// The same drive, with one gauge that read these strains. They have spaces between them.
pub fn Recording.reading(self, strains: Str) -> Recording {
  cells = strains.words().list()
  rows = List.filled_by(@rows.size, index => Row { ..@rows[index], strains: [cells[index]] })
  Recording { ..self, rows }
}

// The same drive, with these cells in place of each strain.
pub fn Recording.with_cells(self, cells: fn(F64) -> List<Text>) -> Recording {
  rows = @rows.map(row => {
    strains =
      row.strains.flat_map(cell => cells(cell.to_float() else panic("a strain is a number")))
    Row { ..row, strains }
  })

  Recording { ..self, rows }
}

// The same drive, as read to 0.1 microstrain by a gauge at each of these gains.
pub fn Recording.at_gains(self, gains: [F64]) -> Recording {
  @with_cells(strain => gains.map(gain => (gain * strain).to_fixed(1)))
}

pub fn Recording.at_gain(self, gain: F64) -> Recording { @at_gains([gain]) }

// The same drive, with gauges that can't read more than this on either side of 0.
pub fn Recording.clipped_at(self, most: F64) -> Recording {
  @with_cells(strain => ["{strain.clamp(-most, most)}"])
}

fn Recording.csv(self, columns: [Text]) -> Text {
  var text = "time_s,{columns.join(",")},detector_a,detector_b\n"
  for row in @rows {
    text.add("{row.time_s},{row.strains.join(",")},{row.detector_a},{row.detector_b}\n")
  }

  text
}

pub data Gauge is Json { column: Text = "west", limits_ue: [Int; 2] = [-60, 120] }

// Each crossing has its file's name. The length is the short span's, unless it's given, and `range`
// is in JSON. A file in `verbatim` has that text in place of its recording's rows.
pub data Survey {
  crossings: List<(Text, Recording)> = [],
  length_m: Int = 8,
  range: Text? = none,
  gauges: List<Gauge> = [],
  verbatim: List<(Text, Text)> = [],
}

data Entry is Json { file: Text, truck: Text, lane: Text? }

fn Survey.plan(self) -> Text {
  var trucks = Map<Text, Vehicle>(), entries = List<Entry>()
  for (file, recording) in @crossings {
    truck = "truck of {recording.truck.axle_loads_kn} at {recording.truck.axle_spacings_m}"
    trucks[truck] = recording.truck
    entries.push(Entry { file, truck, lane: recording.lane })
  }

  var fields: List<Text> = ["\"length_m\": {@length_m}"]
  if @range is some(ends) { fields.push("\"gauge_range_ue\": {ends}") }
  if not @gauges.is_empty() { fields.push("\"gauges\": {json.encode(@gauges)}") }
  fields.push("\"trucks\": {json.encode(trucks)}, \"crossings\": {json.encode(entries)}")
  "\{{fields.join(", ")}}"
}

// Runs a command such as "predict --lane north". It's given this survey, as the folder s, and then
// the trailer, as t.json, unless the command is `line`.
pub fn Survey.run(self, command: Str, trailer: Vehicle? = none) -> CommandResult {
  var columns = @gauges.map(gauge => gauge.column)
  if columns.is_empty() { columns.push("strain_ue") }

  var files: List<(Text, Text)> = [("s/survey.json", @plan())]
  for (file, recording) in @crossings { files.push(("s/{file}", recording.csv(columns))) }
  for (file, text) in @verbatim { files.push(("s/{file}", text)) }
  if trailer is some(vehicle) { files.push(("t.json", json.encode(vehicle))) }

  (name, options) = command.cut(' ')
  operands = if name == "line" { "s" } else { "s t.json" }
  run_main("{name} {operands} {options else ""}", files)
}

// A command that stopped with these messages.
pub fn failure(exit_code: u8, messages: [Str]) -> CommandResult {
  CommandResult { exit_code, stderr: messages.map(message => "influence: {message}\n").join("") }
}

// A command that printed this report, and no messages.
pub fn printed(exit_code: u8, report: Str) -> CommandResult {
  CommandResult { exit_code, stdout: "{report}\n" }
}

// The message for having only this many accepted crossings in a survey, or else in a named lane.
pub fn too_few(accepted: Int, place: Str = "survey") -> Text {
  "no result: it takes at least 2 accepted crossings, and this {place} has {accepted}"
}
