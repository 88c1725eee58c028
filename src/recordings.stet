// Reads a logger's recording of one crossing.
import csv
import error

// This leaves room for Unix times and raw counts, and keeps sums of squares finite.
pub type Reading = F64 where -1e12 <= it <= 1e12, "must be from -1e12 to 1e12"

// The lowest and highest strains that a gauge can read. It clips any that are beyond them.
pub type GaugeRange = [Reading; 2] where it[0] < it[1], "the low end must be less than the high end"

pub data Sample { time_s: Reading, strain_ue: Reading, detector_a: Reading, detector_b: Reading }

// This is only for the hint about a missing column. `Column.reading` reads the cells.
Sample is csv.Csv

// The name of a column that holds a gauge's strains.
pub type GaugeColumn = Text
  where it is not "" | "time_s" | "detector_a" | "detector_b",
    "can't be empty, or time's or a detector's"

pub const default_column: GaugeColumn = "strain_ue"

// Reads each gauge's samples from a CSV file with a header row, in one pass. They're in order of
// time. If several gauges have faults, the first listed one's is reported, and a fault in the rows,
// the times or the detectors counts as the first gauge's.
pub fn parse_gauges(text: Str, gauges: [GaugeColumn]) -> List<List<Sample>> {
  require gauges.size > 0

  var reader = csv.named_reader(text, ',')
  reader.rename_columns(name => name.trim())
  places = Map.of_pairs(List.filled_by(reader.names.size, place => (reader.names[place], place)))
  first_columns = SampleColumns(places, gauges[0])
  var samples = List<Sample>()
  var others = gauges[1..].map(gauge => OtherGauge { column: Column(places, gauge, gauge) })
  while reader.next() {
    sample = first_columns.sample(reader)
    if samples.last() is some(previous) and sample.time_s <= previous.time_s {
      fail TimeOutOfOrder { line: reader.line }
    }

    samples.push(sample)
    for edit other in others { other.read(reader) }
  }

  var parsed = others.map(other => other.samples_like(samples))
  parsed.insert(0, samples)
  parsed
}

// A column that's needed for `gauge`. Its place in the header is none if it's missing, which is
// only a fault if the file has a row.
type Column { name: Text, gauge: GaugeColumn, place: Int? }

fn Column.new(places: Map<Text, Int>, name: Str, gauge: GaugeColumn) -> Column {
  Column { name, gauge, place: places.get(name) }
}

const padding = ascii_set(" \t")

// The number in the reader's current row. This alone says what makes a good cell.
fn Column.reading(self, reader: csv.Reader) -> Reading {
  place = @place else fail @missing(reader)
  cell = reader.row[place].trim_chars(padding)
  if cell.is_empty() { fail @fault(reader, "is empty, but must be a number") }
  number = cell.to_float() else cell.to_inf_or_nan() else fail @fault(reader, "must be a number")
  Reading.of(number) else fail @fault(reader, "must be from -1e12 to 1e12")
}

fn Column.fault(self, reader: csv.Reader, message: error.Sentence) -> csv.RecordError {
  csv.RecordError { column: @name, line: reader.line, message }
}

// The library's message lists the file's unused columns, in case one is misspelled. It only knows a
// Sample's names, so any other gauge goes without that hint.
fn Column.missing(self, reader: csv.Reader) -> csv.RecordError {
  if @gauge == default_column {
    _ = reader.decode<Sample>() catch e { return e }
  }

  @fault(reader, "there's no column with this name")
}

// The columns of a Sample's fields. They're read in the order of `order`, so that a missing one is
// reported first, and then the leftmost bad cell.
type SampleColumns { columns: List<Column>, order: List<Int> }

fn SampleColumns.new(places: Map<Text, Int>, gauge: GaugeColumn) -> SampleColumns {
  names: List<Text> = ["time_s", gauge, "detector_a", "detector_b"]
  columns = names.map(name => Column(places, name, gauge))
  order = [0, 1, 2, 3].sorted_by(field => columns[field].place else -1)
  SampleColumns { columns, order }
}

fn SampleColumns.sample(self, reader: csv.Reader) -> Sample {
  var readings: [Reading; 4] = [0.0; 4]
  for field in @order { readings[field] = @columns[field].reading(reader) }
  [time_s, strain_ue, detector_a, detector_b] = readings
  Sample { time_s, strain_ue, detector_a, detector_b }
}

// A gauge that's listed after the first. Its fault is held back until the whole file has been read,
// since an earlier gauge may have one in a later row.
type OtherGauge { column: Column, strains: List<Reading> = [], fault: csv.RecordError? = none }

fn OtherGauge.read(edit self, reader: csv.Reader) {
  if @fault is not none { return }
  @strains.push(@column.reading(reader)) catch e { @fault = e }
}

// The first gauge's times and detectors, with this one's strains.
fn OtherGauge.samples_like(self, first: [Sample]) -> List<Sample> {
  if @fault is some(fault) { fail fault }
  List.filled_by(first.size, row => Sample { ..first[row], strain_ue: @strains[row] })
}

pub data TimeOutOfOrder { line: Int }

pub TimeOutOfOrder is Shown {
  fn text(self) -> LogLine { "line {@line}: time_s isn't later than in the row before" }
}
