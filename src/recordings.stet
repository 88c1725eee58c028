// Reads a logger's recording of one crossing.
import csv

// This leaves room for Unix times and raw counts, and keeps sums of squares finite.
pub type Reading = F64 where -1e12 <= it <= 1e12, "must be from -1e12 to 1e12"

// The lowest and highest strains that a gauge can read. It clips any that are beyond them.
pub type GaugeRange = [Reading; 2] where it[0] < it[1], "the low end must be less than the high end"

pub data Sample { time_s: Reading, strain_ue: Reading, detector_a: Reading, detector_b: Reading }

Sample is csv.Csv

// The name of a column that holds a gauge's strains.
pub type GaugeColumn = Text
  where it is not "" | "time_s" | "detector_a" | "detector_b",
    "can't be empty, or time's or a detector's"

pub const default_column: GaugeColumn = "strain_ue"

// Reads each gauge's samples from a CSV file with a header row. The gauges share the first one's
// times and detectors, so that the file needn't be read again for each. If several have faults, the
// first listed gauge's is reported.
pub fn parse_gauges(text: Str, columns: [GaugeColumn]) -> List<List<Sample>> {
  require columns.size > 0

  first = parse(text, columns[0])
  if columns.size == 1 { return [first] }

  others = columns[1..]
  var parsed = List<List<Sample>>()
  for index, strains in read_strains(text, others) {
    parsed.push(
      if strains.size == first.size {
        List.filled_by(first.size, row => Sample { ..first[row], strain_ue: strains[row] })
      } else {
        parse(text, others[index])  // This says what's wrong with the column.
      }
    )
  }

  [first] + parsed
}

// Reads these columns in one pass. One that's missing or has a bad cell comes out short.
fn read_strains(text: Str, columns: [GaugeColumn]) -> List<List<Reading>> {
  var reader = reader_of(text), strains = List.filled(columns.size, List<Reading>())
  places = Map.of_pairs(List.filled_by(reader.names.size, place => (reader.names[place], place)))
  wanted = columns.map(column => places.get(column))
  while reader.next() {
    for index, found in wanted {
      place = found else continue
      number = reader.row[place].trim_chars(padding).to_float() else continue
      if Reading.of(number) is some(strain) { strains[index].push(strain) }
    }
  }

  strains
}

// What `trim_cells` takes off.
const padding = ascii_set(" \t")

fn reader_of(text: Str) -> csv.Reader {
  var reader = csv.named_reader(text, ',')
  reader.rename_columns(name => name.trim())
  reader
}

// Reads one gauge's samples. They're in order of time.
fn parse(text: Str, column: GaugeColumn = default_column) -> List<Sample> {
  var reader = reader_of(text), samples = List<Sample>()

  // A Sample is read from the default column, so the gauge's own takes its place.
  reader.rename_columns(name => {
    if name == column { default_column } else if name == default_column { "" } else { name }
  })

  while reader.next() {
    sample = reader.decode<Sample>(csv.RecordOptions { trim_cells: true }) catch e {
      if column == default_column { fail e }

      // The message has to use the file's names, and the hint would list the renamed ones.
      at_fault = if e.column == default_column { column } else { e.column }
      fail csv.RecordError { ..e, column: at_fault, hint: "" }
    }

    if samples.last() is some(previous) and sample.time_s <= previous.time_s {
      fail TimeOutOfOrder { line: reader.line }
    }

    samples.push(sample)
  }

  samples
}

pub data TimeOutOfOrder { line: Int }

pub TimeOutOfOrder is Shown {
  fn text(self) -> LogLine { "line {@line}: time_s isn't later than in the row before" }
}
