// Words the results for the assessor.
import printf
import ./lines { Line }
import ./motion
import ./recovery { Reason, Refusal, Rejected }

// The line as CSV.
pub fn line_table(line: Line) -> Text {
  var rows = "position_m,strain_ue_per_kn\n"
  for node, ordinate in line.ordinates {
    rows.add("{line.node_spot(node).to_fixed(4)},{ordinate.to_fixed(6)}\n")
  }

  rows
}

// A name comes from the survey's file, so it mustn't be able to forge a line of the report.
fn shown(name: Str) -> Text { printf.replace_control_chars(name) }

pub fn rejection(rejected: Rejected) -> Text {
  "{shown(rejected.name)} is rejected: {explanation(rejected.reason)}"
}

fn explanation(reason: Reason) -> Text {
  match reason {
    :unusable(:axle_count(declared, at_a, at_b)) =>
      "{declared.with_noun("axle", "axles")} declared, but {at_a} detected at A and {at_b} at B"
    :unusable(:unsteady_motion) =>
      "no steady drive puts the declared axles within {motion.fix_tolerance} m of their pulses"
    :unusable(:no_response) => "the strain doesn't stand out from the gauge's noise"
    :repeat_of(original) => "it has the same strain readings as {shown(original)}"
  }
}

pub fn refusal(reason: Refusal) -> Text {
  match reason {
    :too_few_crossings(accepted) =>
      "no result: it takes at least 2 accepted crossings, and this survey has {accepted}"
    :unsolvable => "no result: the recordings don't determine a line with this --smoothing"
  }
}
