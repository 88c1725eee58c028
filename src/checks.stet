// Checks a trailer against every gauge's limits in a lane, and gives the lane its verdict.
import ./fitting { Miss, Smoothing }
import ./lanes { Lane }
import ./limits { Limits }
import ./prediction
import ./recovery { Recovery, Refusal, Rejected, Screening }
import ./sliding { Envelope, find_envelope }
import ./vehicles { Vehicle }

pub data ScreenedGauge { column: Text, limits: Limits, screening: Screening }

// `envelope` is from the lane's line. `rivals` are from each crossing's own line and the lighter
// fit.
pub data Strains {
  envelope: Envelope,
  rivals: List<Envelope>,
  worst_miss: Miss,
  is_extrapolation: Bool,
}

pub type Outcome = predicted(Strains) | refused(Refusal)

// What one gauge says about one lane.
pub data Finding { column: Text, limits: Limits, outcome: Outcome, rejected: List<Rejected> }

pub table Verdict | label: Str {
  failed          | "FAIL"
  unknown         | "UNKNOWN"
  marginal        | "MARGINAL"
  passed          | "PASS"
}

// Only `check_lane` makes one of these.
pub type LaneCheck {
  pub readonly lane: Lane,
  pub readonly verdict: Verdict,
  pub readonly is_extrapolation: Bool,
  pub readonly findings: List<Finding>,
}

pub fn check_lane(
  gauges: [ScreenedGauge],
  lane: Lane,
  smoothing: Smoothing,
  trailer: Vehicle,
) -> LaneCheck {
  require gauges.size > 0

  findings = gauges.map(gauge => check_gauge(gauge, lane, smoothing, trailer))
  LaneCheck {
    lane,
    verdict: lane_verdict(findings),
    is_extrapolation: findings.any(finding => finding.is_extrapolation()),
    findings,
  }
}

fn lane_verdict(findings: [Finding]) -> Verdict {
  if findings.any(finding => finding.verdict() is :failed) { return :failed }
  if findings.any(finding => finding.verdict() is :unknown) { return :unknown }
  if findings.any(finding => finding.verdict() is :marginal) { return :marginal }
  :passed
}

fn Finding.verdict(self) -> Verdict {
  :predicted(strains) = @outcome else return :unknown
  if not @limits.allow(strains.envelope) { return :failed }
  if strains.rivals.all(rival => @limits.allow(rival)) { :passed } else { :marginal }
}

fn Finding.is_extrapolation(self) -> Bool {
  @outcome is :predicted(strains) and strains.is_extrapolation
}

fn check_gauge(
  gauge: ScreenedGauge,
  lane: Lane,
  smoothing: Smoothing,
  trailer: Vehicle,
) -> Finding {
  outcome = Outcome.predicted(
    strains_of(recovery.recover(gauge.screening, lane, smoothing), trailer)
  ) catch refusal {
    Outcome.refused(refusal)
  }

  Finding {
    column: gauge.column,
    limits: gauge.limits,
    outcome,
    rejected: gauge.screening.rejected_in(lane),
  }
}

fn strains_of(recovered: Recovery, trailer: Vehicle) -> Strains {
  var rivals = recovered.own_lines.map(own => find_envelope(own, trailer))
  if recovered.lighter_line() is some(lighter) { rivals.push(find_envelope(lighter, trailer)) }
  Strains {
    envelope: find_envelope(recovered.line, trailer),
    rivals,
    worst_miss: fitting.worst_miss(recovered.line, recovered.crossings),
    is_extrapolation: trailer.excess_over(prediction.tested_trucks(recovered)).is_extrapolation(),
  }
}

// The greatest share from the lane's line or any of its rivals.
pub fn Strains.worst_share(self, limits: Limits) -> F64 {
  var worst = limits.share(@envelope).fraction
  for rival in @rivals { worst = max(worst, limits.share(rival).fraction) }
  worst
}
