const header = "time_s,strain_ue,detector_a,detector_b\n"

fn parse(text: Str, column: GaugeColumn = default_column) -> List<Sample> {
  parse_gauges(text, [column])[0]
}

test "columns are found by name, and others are ignored" {
  text = "\u{feff}detector_b, detector_a,note,strain_ue,time_s\r\n4, 3,dry,-2.5,1e-2\r\n"
  expect parse(text) == [Sample { time_s: 0.01, strain_ue: -2.5, detector_a: 3.0, detector_b: 4.0 }]
}

test "time has to go forward" {
  time = each("0.1", "0.05")
  expect parse("{header}0,0,0,0\n0.1,0,0,0\n{time},0,0,0\n") fails TimeOutOfOrder { line: 4 }
}

test "a reading has to be a number in range" {
  cell = each("", "x", "NaN", "inf", "1e300")
  expect parse("{header}0,{cell},0,0\n") fails csv.RecordError { column: "strain_ue", line: 2, .. }
}

test "a gauge is read from its own column, whatever is in the default one" {
  text = "time_s,strain_ue, west ,east,detector_a,detector_b\n1,broken,2,3,4,5\n"
  (column, strain_ue) = each(("west", 2.0), ("east", 3.0))
  expect parse(text, column)
    == [Sample { time_s: 1.0, strain_ue, detector_a: 4.0, detector_b: 5.0 }]
}

test "a fault in a gauge's column is reported by that column's name" {
  text = each("{header}0,0,0,0\n", "time_s,west,detector_a,detector_b\n0,x,0,0\n")
  expect parse(text, "west") fails csv.RecordError { column: "west", line: 2, .. }
}

test "a message says what's wrong with the leftmost bad cell, unless a column is missing" {
  (rows, message) = each(
    ("{header}0, ,x,0", "strain_ue: is empty, but must be a number"),
    ("{header}0,0,1e400,", "detector_a: must be a number"),
    (
      "detector_b,detector_a,strain_ue,time_s\n-inf,x,x,x",
      "detector_b: must be from -1e12 to 1e12",
    ),
    (
      "time_s,strain,detector_a,b\nx,0,0,0",
      "strain_ue: there's no column with this name (no field matches 'strain' or 'b')",
    ),
  )
  expect outcome(() => [parse(rows)]) == "{message}, on line 2"
}

// A slow model, which has the CSV library read one gauge's rows as records.
fn parse_by_library(text: Str, column: GaugeColumn) -> List<Sample> {
  var reader = csv.named_reader(text, ','), samples = List<Sample>()
  reader.rename_columns(name => name.trim())

  // A Sample is read from the default column, so the gauge's own takes its place.
  reader.rename_columns(name => {
    if name == column { default_column } else if name == default_column { "" } else { name }
  })

  while reader.next() {
    sample = reader.decode<Sample>(csv.RecordOptions { trim_cells: true }) catch e {
      if column == default_column { fail e }
      at_fault = if e.column == default_column { column } else { e.column }
      fail csv.RecordError { ..e, column: at_fault, hint: "" }
    }

    if samples.last() is some(previous) and sample.time_s <= previous.time_s {
      fail TimeOutOfOrder { line: reader.line }
    }

    samples.push(sample)
  }

  samples
}

const odd_cells: List<Text> = [
  "",
  "x",
  "NaN",
  "inf",
  "1e12",
  "1e13",
  "1e400",
  "1e-400",
  " 7\t",
  "+.5",
  "5.",
  "1_0",
  "0x10",
  "\"2\"",
  "\"2\n\"",
  "\"1,5\"",
  "\u{c}2",
  "\u{a0}2",
  "1,2",
  "\"",
]

// The samples, or else the message.
fn outcome<E: Shown>(read: fn() -> List<List<Sample>> fails E) -> Text {
  "{read()}" catch e { "{e}" }
}

// Odd cells go anywhere, even in the header, so a column may be missing or have several faults.
test "reading the gauges together gives the samples or the fault of reading each in turn" (
  oddities: [(u8, u8); 2],
) {
  columns: List<GaugeColumn> =
    each(["west", "east", "strain_ue"], ["strain_ue", "west"], ["east", "west"])
  var rows: List<List<Text>> = [
    ["east", "time_s", " west ", "detector_a", "strain_ue", "detector_b"],
  ]
  for row in 0..3 {
    rows.push(List.filled_by(6, place => "{10 * row + place}.25"))
  }

  for (spot, odd) in oddities[..each(0, 1, 2)] {
    rows[3 - Int(spot) / 6 % 4][Int(spot) % 6] = odd_cells[Int(odd) % odd_cells.size]
  }

  text = rows.map(cells => cells.join(",")).join("\n")
  expect outcome(() => parse_gauges(text, columns))
    == outcome(() => columns.map(column => parse_by_library(text, column)))
}

test "a later gauge's cell is read as strictly as the first's" {
  text = "time_s,west,east,detector_a,detector_b\n0,1,{each(odd_cells)},0,0\n"
  expect outcome(() => parse_gauges(text, ["west", "east"]))
    == outcome(() => [parse_by_library(text, "west"), parse_by_library(text, "east")])
}

test "a recording with no rows needs no gauge's column" {
  expect parse_gauges(header, ["west", "east"]) == [[], []]
}
