// Reads a survey's folder, and a proposed trailer's file.
import io
import json { Json }
import ./crossings { Run }
import ./lines { BridgeLength }
import ./recordings { GaugeRange }
import ./vehicles { Vehicle }

// The contents of survey.json.
data Plan {
  length_m: BridgeLength,
  gauge_range_ue: GaugeRange?,
  trucks: Map<Text, Vehicle>,
  crossings: List<Entry>,
}

data Entry { file: Text, truck: Text }

// A null range is bad input, since taking it for no range would let clipping go unnoticed.
Plan is Json { null_is_none = false }

pub data Survey { length: BridgeLength, runs: List<Run> }

// The message names the file, and says what's wrong with it.
pub data BadInput { message: Text }

pub fn read_survey(folder: Path) -> Survey {
  plan_path: Path = "{folder}/survey.json"
  plan = read_json<Plan>(plan_path)
  var runs = List<Run>()
  for entry in plan.crossings {
    truck = plan.trucks.get(entry.truck)
      else fail bad_input(plan_path, "no truck is named {json.quote(entry.truck)}")
    path = folder.resolve_inside(entry.file) catch _ {
      fail bad_input(plan_path, "{json.quote(entry.file)} isn't inside the survey's folder")
    }

    text = read_text(path)
    samples = recordings.parse(text) catch e { fail bad_input(path, "{e}") }
    runs.push(Run { name: entry.file, truck, gauge_range: plan.gauge_range_ue, samples })
  }

  Survey { length: plan.length_m, runs }
}

pub fn read_trailer(path: Path) -> Vehicle { read_json<Vehicle>(path) }

fn read_json<T: Json + Owned>(path: Path) -> T {
  text = read_text(path)
  json.decode_strict<T>(text) catch e { fail bad_input(path, "{e}") }
}

fn read_text(path: Path) -> Text {
  io.read_text(path) catch e { fail BadInput { message: "{e.unquoted()}" } }
}

fn bad_input(path: Path, problem: Str) -> BadInput { BadInput { message: "{path}: {problem}" } }
