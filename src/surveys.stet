// Reads a survey's folder, and a proposed trailer's file.
import io
import json { Json }
import ./crossings { Run }
import ./lanes { Lane, LaneName }
import ./limits { HighLimit, Limits, LowLimit }
import ./lines { BridgeLength }
import ./recordings { GaugeColumn, GaugeRange }
import ./vehicles { Vehicle }

// The contents of survey.json.
data Plan {
  length_m: BridgeLength,
  gauge_range_ue: GaugeRange?,
  gauges: GaugeEntries?,
  trucks: Map<Text, Vehicle>,
  crossings: Entries,
}

data GaugeEntry { column: GaugeColumn, limits_ue: (LowLimit, HighLimit) }

type GaugeEntries = List<GaugeEntry>
  where not it.is_empty(), "can't be empty",
    Set.of(it.map(entry => entry.column)).size == it.size, "a column is repeated"

data Entry { file: Text, truck: Text, lane: LaneName? }

type Entries = List<Entry>
  where it.all(entry => entry.lane is none) or it.all(entry => entry.lane is not none),
    "either all of them name a lane, or none does"

// A null range is bad input, since taking it for no range would let clipping go unnoticed.
Plan is Json { null_is_none = false }
Entry is Json { null_is_none = false }

// `runs` has every crossing, as this gauge recorded it. A survey that lists no gauges has just one,
// with no limits.
pub data Gauge { column: GaugeColumn, limits: Limits?, runs: List<Run> = [] }

// The lanes and gauges are in the order that they were first listed.
pub data Survey { length: BridgeLength, lanes: List<Lane>, gauges: List<Gauge> }

// The message names the file or the option, and says what's wrong with it.
pub data BadInput { message: Text }

pub fn read_survey(folder: Path) -> Survey {
  plan_path: Path = "{folder}/survey.json"
  plan = read_json<Plan>(plan_path)
  var gauges = gauges_of(plan), lanes = List<Lane>()
  columns = gauges.map(gauge => gauge.column)
  for entry in plan.crossings {
    truck = plan.trucks.get(entry.truck)
      else fail bad_input(plan_path, "no truck is named {json.quote(entry.truck)}")
    path = folder.resolve_inside(entry.file) catch _ {
      fail bad_input(plan_path, "{json.quote(entry.file)} isn't inside the survey's folder")
    }

    text = read_text(path)
    lane: Lane = if entry.lane is some(name) { :named(name) } else { :unnamed }
    lanes.push_unique(lane)
    parsed = recordings.parse_gauges(text, columns) catch e { fail bad_input(path, "{e}") }
    for index, samples in take parsed {
      gauges[index].runs.push(Run {
        name: entry.file,
        truck,
        lane,
        gauge_range: plan.gauge_range_ue,
        samples,
      })
    }
  }

  if lanes.is_empty() { lanes.push(:unnamed) }
  Survey { length: plan.length_m, lanes, gauges }
}

fn gauges_of(plan: Plan) -> List<Gauge> {
  listed = plan.gauges else return [Gauge { column: recordings.default_column, limits: none }]
  listed.map(entry => {
    (low, high) = entry.limits_ue
    Gauge { column: entry.column, limits: Limits { low, high } }
  })
}

pub fn read_trailer(path: Path) -> Vehicle { read_json<Vehicle>(path) }

fn read_json<T: Json + Owned>(path: Path) -> T {
  text = read_text(path)
  json.decode_strict<T>(text) catch e { fail bad_input(path, "{e}") }
}

fn read_text(path: Path) -> Text {
  io.read_text(path) catch e { fail BadInput { message: "{e.unquoted()}" } }
}

fn bad_input(path: Path, problem: Str) -> BadInput { BadInput { message: "{path}: {problem}" } }
