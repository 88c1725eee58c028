// Words the results for the assessor.
import printf
import unicode
import ./checks { Finding, LaneCheck, Strains }
import ./crossings { least_peak }
import ./fitting { Miss }
import ./lanes { Lane }
import ./limits { Breach, Demand }
import ./lines { Line }
import ./motion
import ./prediction { Prediction, SharperPeak, is_heavier_than_tested }
import ./recovery { RejectionReason, Recovery, NoLine, Rejection }
import ./sliding { Position }
import ./vehicles { Excess, Kilonewtons, Overload, Vehicle }

pub fn assessment(
  recovered: Recovery,
  rejected: [Rejection],
  trailer: Vehicle,
  overload: Overload,
) -> Text {
  claim result.starts_with("EXTRAPOLATION") == is_heavier_than_tested(trailer, overload, recovered)

  predicted = prediction.predict(recovered, trailer, overload)
  label(predicted.excess) + details(predicted, recovered, rejected, trailer, overload)
}

fn label(excess: Excess) -> Text {
  claim result.size >= "EXTRAPOLATION".size
  claim result.starts_with("EXTRAPOLATION") == excess.is_extrapolation()

  match (excess.in_gross_weight, excess.in_axle_load) {
    (true, true) => "EXTRAPOLATION: the gross weight and an axle load are above any tested"
    (true, false) => "EXTRAPOLATION: the gross weight is above any tested"
    (false, true) => "EXTRAPOLATION: an axle load is above any tested"
    (false, false) => "Within the tested weights"
  }
}

fn details(
  predicted: Prediction,
  recovered: Recovery,
  rejected: [Rejection],
  trailer: Vehicle,
  overload: Overload,
) -> Text {
  var text = "\n"
  if poor_fit_warning(recovered) is some(warning) { text.add("{warning}\n") }
  if prediction.sharper_peak(recovered, trailer, overload, predicted.peak) is some(sharper) {
    text.add("{rounded_peak_warning(sharper)}\n")
  }

  text.add("\n{summary(predicted, recovered, trailer, overload)}\n{crossing_table(recovered)}")
  if not rejected.is_empty() { text.add("\n") }
  for each in rejected { text.add("{rejection_text(each)}\n") }
  text
}

// Too much smoothing flattens every crossing's line alike, so the disagreement doesn't show it. The
// misfit shows a broad loss, and `prediction.sharper_peak` looks for a narrow one.
pub fn poor_fit_warning(recovered: Recovery) -> Text? {
  miss_warning(fitting.worst_miss(recovered.line, recovered.crossings))
}

fn miss_warning(worst: Miss) -> Text? {
  if worst.is_quiet() { return none }
  "WARNING: {miss_text(worst)}. Check the smoothing and the declared loads."
}

fn miss_text(miss: Miss) -> Text {
  "the line misses {shown(miss.name)} by {percent(miss.misfit)}"
}

fn rounded_peak_warning(sharper: SharperPeak) -> Text {
  "WARNING: smoothing may understate the peak. With --smoothing"
    + " {sharper.smoothing.text().without_trailing_zeros()} it's {sharper.strain.to_fixed(1)} microstrain."
}

fn summary(
  predicted: Prediction,
  recovered: Recovery,
  trailer: Vehicle,
  overload: Overload,
) -> Text {
  allowance = if overload == 0 { "" } else { ", plus {overload_text(overload)}" }
  rows: List<List<Text>> = [
    ["Peak strain", "{predicted.peak.strain.to_fixed(1)} microstrain"],
    ["Position", position_text(predicted.peak.position)],
    ["Disagreement", disagreement_text(predicted, recovered)],
    ["Trailer", weights_text([trailer]) + allowance],
    ["Tested up to", weights_text(prediction.tested_trucks(recovered))],
    ["Influence line", line_text(recovered)],
  ]
  unicode.format_table(rows, [:left, :left])
}

fn position_text(position: Position) -> Text {
  entrance = match position.direction {
    :a_to_b => "A"
    :b_to_a => "B"
  }

  "driving {position.direction.label}, front axle {position.travel().to_fixed(3)} m past end {entrance}"
}

fn disagreement_text(predicted: Prediction, recovered: Recovery) -> Text {
  gap = predicted.disagreement
  peak = predicted.peak.strain.abs()
  share = if peak > 0.0 { " ({percent(gap.strain / peak)} of the peak)" } else { "" }
  highest = shown(recovered.crossings[gap.highest].run.name)
  lowest = shown(recovered.crossings[gap.lowest].run.name)
  "{gap.strain.to_fixed(1)} microstrain{share}, between {highest} and {lowest}"
}

fn weights_text(fleet: [Vehicle]) -> Text {
  gross = fleet.map(vehicle => vehicle.gross_weight()).max() else panic("there's a vehicle")
  axle = fleet.map(vehicle => vehicle.heaviest_axle()).max() else panic("there's a vehicle")
  "{kilonewtons(gross)} gross, heaviest axle {kilonewtons(axle)}"
}

fn overload_text(overload: Overload) -> Text {
  "{overload.text().without_trailing_zeros()}% overload"
}

fn line_text(recovered: Recovery) -> Text {
  line = recovered.line
  node = line.ordinates.find_max_by(ordinate => ordinate.abs()) else panic("a line has nodes")
  "peak {line.ordinates[node].to_fixed(4)} microstrain/kN, {line.node_spot(node).to_fixed(2)} m from A"
    + " (smoothing {recovered.smoothing.text().without_trailing_zeros()} m)"
}

fn crossing_table(recovered: Recovery) -> Text {
  var rows: List<List<Text>> = [
    ["Crossing", "Direction", "Gross", "Speed", "Recorded peak", "Misfit"],
  ]
  for crossing in recovered.crossings {
    peak = crossing.points.max_by(point => point.strain.abs()) else panic("a crossing has points")
    rows.push([
      shown(crossing.run.name),
      crossing.direction.label,
      kilonewtons(crossing.run.truck.gross_weight()),
      "{(crossing.motion.mean_speed() * 3.6).to_fixed(1)} km/h",
      peak.strain.to_fixed(1),
      percent(fitting.misfit(recovered.line, crossing)),
    ])
  }

  unicode.format_table(rows, [:left, :left, :right, :right, :right, :right])
}

fn kilonewtons(weight: Kilonewtons) -> Text { "{weight.text().without_trailing_zeros()} kN" }

fn percent(fraction: F64) -> Text { "{(100.0 * fraction).to_fixed(1)}%" }

pub fn verdicts(checked: [LaneCheck], overload: Overload) -> Text {
  heading = if overload == 0 { "" } else { "With {overload_text(overload)}\n\n" }
  heading + checked.map(lane => lane_text(lane)).join("\n")
}

fn lane_text(checked: LaneCheck) -> Text {
  extrapolation = if checked.is_extrapolation { ", EXTRAPOLATION" } else { "" }
  "Lane {shown(checked.lane.label())}: {checked.verdict.label}{extrapolation}\n"
    + checked.findings.map(finding => finding_text(finding, checked.lane)).join("")
}

fn finding_text(finding: Finding, lane: Lane) -> Text {
  var text = "  {shown(finding.column)}: "
  match finding.outcome {
    :predicted(strains) => {
      text.add("{strains_text(strains)}\n")
      if miss_warning(strains.worst_miss) is some(warning) { text.add("    {warning}\n") }
      if strains.worst_breach is some(breach) { text.add("    {breach_warning(breach)}\n") }
    }
    :no_result(reason) => text.add("{no_result_text(reason, lane)}\n")
  }

  for each in finding.rejected { text.add("    {rejection_text(each)}\n") }
  text
}

fn breach_warning(breach: Breach) -> Text {
  "WARNING: {shown(breach.name)} recorded {breach.strain.to_fixed(1)} microstrain,"
    + " which is past the limit."
}

fn strains_text(strains: Strains) -> Text {
  Demand { envelope, share, position } = strains.demand
  "{strain_text(envelope.least.strain)} to {strain_text(envelope.greatest.strain)} microstrain,"
    + " {percent(share)} of limit (at worst {percent(strains.worst_share())}),"
    + " {position_text(position)}"
}

fn strain_text(strain: F64) -> Text {
  rounded = strain.to_fixed(1)
  if rounded == "-0.0" { "0.0" } else { rounded }
}

// The line as CSV.
pub fn line_table(line: Line) -> Text {
  var rows = "position_m,strain_ue_per_kn\n"
  for node, ordinate in line.ordinates {
    rows.add("{line.node_spot(node).to_fixed(4)},{ordinate.to_fixed(6)}\n")
  }

  rows
}

// A name comes from the survey's file, so it mustn't be able to forge a line of the report.
fn shown(name: Str) -> Text { printf.replace_control_chars(name) }

pub fn rejection_text(rejection: Rejection) -> Text {
  "{shown(rejection.name)} is rejected: {explanation(rejection.reason)}"
}

fn explanation(reason: RejectionReason) -> Text {
  match reason {
    :flawed(:axle_count(declared, at_a, at_b)) =>
      "{declared.with_noun("axle", "axles")} declared, but {at_a} detected at A and {at_b} at B"
    :flawed(:clipped) => "the gauge reached the end of its range"
    :flawed(:unsteady_motion) =>
      "no steady drive puts the declared axles within {motion.fix_tolerance} m of their pulses"
    :flawed(:rows_missing(meters)) =>
      "nothing was recorded while the truck went {meters.to_fixed(1)} m"
    :flawed(:no_response) => "the strain doesn't stand out from the gauge's noise"
    :flawed(:too_faint) => "the strain never reaches {least_peak} microstrain"
    :repeat_of(original) => "it records the same drive as {shown(original)}"
  }
}

pub fn no_result_text(reason: NoLine, lane: Lane) -> Text {
  place = match lane {
    :unnamed => "survey"
    :named(_) => "lane"
  }

  match reason {
    :too_few_crossings(accepted) =>
      "no result: it takes at least 2 accepted crossings, and this {place} has {accepted}"
    :unsolvable => "no result: the recordings don't determine a line with this --smoothing"
    :poor_fit(worst) =>
      "no result: {miss_text(worst)}. Check that crossing, the smoothing and the declared loads."
  }
}
