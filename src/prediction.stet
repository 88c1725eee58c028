// What a recovered line says about a proposed trailer.
import ./disagreement { Gap, find_widest_gap, is_widest_gap }
import ./fitting { Smoothing }
import ./recovery { Recovery }
import ./sliding { Peak, is_peak }
import ./vehicles { Excess, Vehicle }

// `disagreement` is between the crossings' own lines, so its indexes are those of the crossings.
pub type Prediction {
  pub readonly peak: Peak,
  pub readonly disagreement: Gap,
  pub readonly excess: Excess,
}

// A truck counts as tested only if one of its crossings was accepted.
pub fn tested_trucks(recovered: Recovery) -> List<Vehicle> {
  recovered.crossings.map(crossing => crossing.run.truck)
}

spec fn outweighs_every_truck(trailer: Vehicle, recovered: Recovery) -> Bool {
  every crossing in recovered.crossings {
    crossing.run.truck.axle_loads_kn.sum() < trailer.axle_loads_kn.sum()
  }
}

spec fn outweighs_every_axle(trailer: Vehicle, recovered: Recovery) -> Bool {
  any proposed in trailer.axle_loads_kn {
    every crossing in recovered.crossings {
      every load in crossing.run.truck.axle_loads_kn { load < proposed }
    }
  }
}

pub spec fn is_heavier_than_tested(trailer: Vehicle, recovered: Recovery) -> Bool {
  outweighs_every_truck(trailer, recovered) or outweighs_every_axle(trailer, recovered)
}

pub fn predict(recovered: Recovery, trailer: Vehicle) -> Prediction {
  claim is_peak(result.peak, recovered.line, trailer)
  claim is_widest_gap(result.disagreement, recovered.own_lines, trailer)
  claim result.excess.is_extrapolation() == is_heavier_than_tested(trailer, recovered)

  Prediction {
    peak: sliding.find_peak(recovered.line, trailer),
    disagreement: find_widest_gap(recovered.own_lines, trailer),
    excess: trailer.excess_over(tested_trucks(recovered), 0),
  }
}

// A peak that grows by more than this fraction with less smoothing has been rounded off by more
// than an ordinary span's is.
const largest_quiet_growth = 0.02

pub data SharperPeak { smoothing: Smoothing, strain: F64 }

// Smoothing rounds off every crossing's line alike, and a narrow corner adds little to the misfit,
// so neither that nor the disagreement shows the loss. Fitting again with a quarter of it does.
pub fn sharper_peak(recovered: Recovery, trailer: Vehicle, peak: Peak) -> SharperPeak? {
  strain = sliding.find_peak(try recovered.lighter_line(), trailer).strain
  if strain.abs() <= (1.0 + largest_quiet_growth) * peak.strain.abs() { return none }
  SharperPeak { smoothing: recovered.lighter_smoothing(), strain }
}
