// What a recovered line says about a proposed trailer.
import ./disagreement { Gap, find_widest_gap, is_widest_gap }
import ./fitting { Smoothing }
import ./overloads { raise, raise_peak }
import ./recovery { Recovery }
import ./sliding { Peak, is_peak }
import ./statics
import ./vehicles { Excess, Overload, Vehicle }

// `disagreement` is between the crossings' own lines, so its indexes are those of the crossings.
pub type Prediction {
  pub readonly peak: Peak,
  pub readonly disagreement: Gap,
  pub readonly excess: Excess,
}

// A truck counts as tested only if one of its crossings was accepted.
pub fn tested_trucks(recovered: Recovery) -> List<Vehicle> {
  recovered.crossings.map(crossing => crossing.run.truck)
}

spec fn outweighs_every_truck(trailer: Vehicle, overload: Overload, recovered: Recovery) -> Bool {
  every crossing in recovered.crossings {
    statics.outweighs(
      trailer.axle_loads_kn.sum().units,
      overload,
      crossing.run.truck.axle_loads_kn.sum().units,
    )
  }
}

spec fn outweighs_every_axle(trailer: Vehicle, overload: Overload, recovered: Recovery) -> Bool {
  any proposed in trailer.axle_loads_kn {
    every crossing in recovered.crossings {
      every load in crossing.run.truck.axle_loads_kn {
        statics.outweighs(proposed.units, overload, load.units)
      }
    }
  }
}

pub spec fn is_heavier_than_tested(
  trailer: Vehicle,
  overload: Overload,
  recovered: Recovery,
) -> Bool {
  outweighs_every_truck(trailer, overload, recovered)
    or outweighs_every_axle(trailer, overload, recovered)
}

pub fn predict(recovered: Recovery, trailer: Vehicle, overload: Overload) -> Prediction {
  claim is_peak(result.peak, recovered.line, trailer, overload)
  claim result.peak.position == sliding.find_peak(recovered.line, trailer).position

  spec declared = find_widest_gap(recovered.own_lines, trailer)
  claim is_widest_gap(declared, recovered.own_lines, trailer)
    and identical(result.disagreement, Gap {
      ..declared,
      strain: statics.raised(declared.strain, overload),
    })

  claim result.excess.is_extrapolation() == is_heavier_than_tested(trailer, overload, recovered)

  peak = sliding.find_peak(recovered.line, trailer)
  proof overloads.peak_stays_the_peak(peak, recovered.line, trailer, overload)
  gap = find_widest_gap(recovered.own_lines, trailer)
  Prediction {
    peak: raise_peak(peak, overload),
    disagreement: Gap { ..gap, strain: raise(gap.strain, overload) },
    excess: trailer.excess_over(tested_trucks(recovered), overload),
  }
}

// A peak that grows by more than this fraction with less smoothing has been rounded off by more
// than an ordinary span's is.
const largest_quiet_growth = 0.02

pub data SharperPeak { smoothing: Smoothing, strain: F64 }

// Smoothing rounds off every crossing's line alike, and a narrow corner adds little to the misfit,
// so neither that nor the disagreement shows the loss. Fitting again with a quarter of it does.
pub fn sharper_peak(
  recovered: Recovery,
  trailer: Vehicle,
  overload: Overload,
  peak: Peak,
) -> SharperPeak? {
  strain = raise(sliding.find_peak(try recovered.lighter_line(), trailer).strain, overload)
  if strain.abs() <= (1.0 + largest_quiet_growth) * peak.strain.abs() { return none }
  SharperPeak { smoothing: recovered.lighter_smoothing(), strain }
}
