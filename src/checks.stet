// Checks a trailer against every gauge's limits in a lane, and gives the lane its verdict.
import ./fitting { Miss, Smoothing }
import ./lanes { Lane }
import ./limits { Breach, Demand, Limits, is_within, were_recorded_within }
import ./prediction { is_heavier_than_tested }
import ./recovery { Recovery, NoLine, Rejection, Screening }
import ./sliding { is_envelope }
import ./vehicles { Overload, Vehicle }

pub data ScreenedGauge { column: Text, limits: Limits, screening: Screening }

// `demand` is by the lane's line. `by_other_fits` has one for each crossing's own line and the
// lighter fit. `worst_breach` is from the recordings, so an overload leaves it alone.
pub data Strains {
  demand: Demand,
  by_other_fits: List<Demand>,
  worst_miss: Miss,
  worst_breach: Breach?,
  is_extrapolation: Bool,
}

pub type Outcome = predicted(Strains) | no_result(NoLine)

// What one gauge says about one lane.
pub data Finding { column: Text, limits: Limits, outcome: Outcome, rejected: List<Rejection> }

pub table Verdict | label: Str {
  failed          | "FAIL"
  unknown         | "UNKNOWN"
  marginal        | "MARGINAL"
  passed          | "PASS"
}

// Only `check_lane` makes one of these.
pub type LaneCheck {
  pub readonly lane: Lane,
  pub readonly verdict: Verdict,
  pub readonly is_extrapolation: Bool,
  pub readonly findings: List<Finding>,
}

// The verdict that a lane would get from this gauge alone.
spec fn earned(
  gauge: ScreenedGauge,
  lane: Lane,
  smoothing: Smoothing,
  trailer: Vehicle,
  overload: Overload,
) -> Verdict {
  if recovery.recover(gauge.screening, lane, smoothing) returns recovered {
    if not is_within(gauge.limits, recovered.line, trailer, overload) { return :failed }
    return if other_fits_are_within(gauge.limits, recovered, trailer, overload)
        and fits_closely(recovered)
        and were_recorded_within(gauge.limits, recovered.crossings) {
      :passed
    } else {
      :marginal
    }
  }

  :unknown
}

spec fn other_fits_are_within(
  limits: Limits,
  recovered: Recovery,
  trailer: Vehicle,
  overload: Overload,
) -> Bool {
  (every own in recovered.own_lines { is_within(limits, own, trailer, overload) })
    and if recovered.lighter_line() is some(lighter) {
      is_within(limits, lighter, trailer, overload)
    }
}

// The line misses none of the lane's crossings by over 10%.
spec fn fits_closely(recovered: Recovery) -> Bool {
  every crossing in recovered.crossings { fitting.misfit(recovered.line, crossing) <= 0.1 }
}

spec fn is_untested(
  gauge: ScreenedGauge,
  lane: Lane,
  smoothing: Smoothing,
  trailer: Vehicle,
  overload: Overload,
) -> Bool {
  recovery.recover(gauge.screening, lane, smoothing) returns recovered
    and is_heavier_than_tested(trailer, overload, recovered)
}

// The finding has this gauge's name and limits, and the envelope of its line in this lane.
spec fn is_finding_of(
  finding: Finding,
  gauge: ScreenedGauge,
  lane: Lane,
  smoothing: Smoothing,
  trailer: Vehicle,
  overload: Overload,
) -> Bool {
  finding.column == gauge.column
    and identical(finding.limits, gauge.limits)
    and if finding.outcome is :predicted(strains) {
      recovery.recover(gauge.screening, lane, smoothing) returns recovered
        and is_envelope(strains.demand.envelope, recovered.line, trailer, overload)
    }
}

pub fn check_lane(
  gauges: [ScreenedGauge],
  lane: Lane,
  smoothing: Smoothing,
  trailer: Vehicle,
  overload: Overload,
) -> LaneCheck {
  require gauges.size > 0

  // The harm: a trailer is never passed in a lane where some gauge is unknown or overstrained.
  claim if result.verdict is :passed {
    every gauge in gauges {
      recovery.recover(gauge.screening, lane, smoothing) returns recovered
        and is_within(gauge.limits, recovered.line, trailer, overload)
    }
  }

  // Nor is it passed if a gauge's own recordings don't bear out its line, or went past a limit.
  claim if result.verdict is :passed {
    every gauge in gauges {
      recovery.recover(gauge.screening, lane, smoothing) returns recovered
        and every crossing in gauge.screening.accepted {
          if crossing.run.lane == lane {
            fitting.misfit(recovered.line, crossing) <= 0.1 and every point in crossing.points {
              gauge.limits.low <= point.recorded() <= gauge.limits.high
            }
          }
        }
    }
  }

  claim result.findings.size == gauges.size and every index, gauge in gauges {
    is_finding_of(result.findings[index], gauge, lane, smoothing, trailer, overload)
  }

  claim result.lane == lane
    and result.verdict
      == if any gauge in gauges { earned(gauge, lane, smoothing, trailer, overload) is :failed } {
        Verdict.failed
      } else if any gauge in gauges {
        earned(gauge, lane, smoothing, trailer, overload) is :unknown
      } {
        Verdict.unknown
      } else if any gauge in gauges {
        earned(gauge, lane, smoothing, trailer, overload) is :marginal
      } {
        Verdict.marginal
      } else {
        Verdict.passed
      }

  claim result.is_extrapolation
    == any gauge in gauges { is_untested(gauge, lane, smoothing, trailer, overload) }

  findings = gauges.map(gauge => check_gauge(gauge, lane, smoothing, trailer, overload))
  LaneCheck {
    lane,
    verdict: lane_verdict(findings),
    is_extrapolation: findings.any(finding => finding.is_extrapolation()),
    findings,
  }
}

fn lane_verdict(findings: [Finding]) -> Verdict {
  if findings.any(finding => finding.verdict() is :failed) { return :failed }
  if findings.any(finding => finding.verdict() is :unknown) { return :unknown }
  if findings.any(finding => finding.verdict() is :marginal) { return :marginal }
  :passed
}

fn Finding.verdict(self) -> Verdict {
  :predicted(strains) = @outcome else return :unknown
  if not @limits.allow(strains.demand.envelope) { return :failed }
  if not strains.worst_miss.is_quiet() or strains.worst_breach is not none { return :marginal }
  if strains.by_other_fits.all(other => @limits.allow(other.envelope)) {
    :passed
  } else {
    :marginal
  }
}

fn Finding.is_extrapolation(self) -> Bool {
  @outcome is :predicted(strains) and strains.is_extrapolation
}

fn check_gauge(
  gauge: ScreenedGauge,
  lane: Lane,
  smoothing: Smoothing,
  trailer: Vehicle,
  overload: Overload,
) -> Finding {
  claim is_finding_of(result, gauge, lane, smoothing, trailer, overload)
  claim result.verdict() == earned(gauge, lane, smoothing, trailer, overload)
  claim result.is_extrapolation() == is_untested(gauge, lane, smoothing, trailer, overload)

  outcome = Outcome.predicted(
    strains_of(recovery.recover(gauge.screening, lane, smoothing), gauge.limits, trailer, overload)
  ) catch no_line {
    Outcome.no_result(no_line)
  }

  Finding {
    column: gauge.column,
    limits: gauge.limits,
    outcome,
    rejected: gauge.screening.rejected_in(lane),
  }
}

fn strains_of(
  recovered: Recovery,
  limits: Limits,
  trailer: Vehicle,
  overload: Overload,
) -> Strains {
  claim is_envelope(result.demand.envelope, recovered.line, trailer, overload)
  claim limits.allow(result.demand.envelope) == is_within(limits, recovered.line, trailer, overload)
  claim result.by_other_fits.all(other => limits.allow(other.envelope))
    == other_fits_are_within(limits, recovered, trailer, overload)
  claim result.worst_miss.is_quiet() == fits_closely(recovered)
  claim (result.worst_breach is none) == were_recorded_within(limits, recovered.crossings)
  claim result.is_extrapolation == is_heavier_than_tested(trailer, overload, recovered)

  var by_other_fits = recovered.own_lines.map(own => limits.demand(own, trailer, overload))
  if recovered.lighter_line() is some(lighter) {
    by_other_fits.push(limits.demand(lighter, trailer, overload))
  }

  Strains {
    demand: limits.demand(recovered.line, trailer, overload),
    by_other_fits,
    worst_miss: fitting.worst_miss(recovered.line, recovered.crossings),
    worst_breach: limits.worst_breach(recovered.crossings),
    is_extrapolation: trailer.excess_over(prediction.tested_trucks(recovered), overload)
      .is_extrapolation(),
  }
}

// The greatest share by the lane's line or any of the other fits.
pub fn Strains.worst_share(self) -> F64 {
  var worst = @demand.share
  for other in @by_other_fits { worst = max(worst, other.share) }
  worst
}
