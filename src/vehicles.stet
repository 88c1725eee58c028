// Test trucks and proposed trailers. Weights are exact decimals, so that rounding can never decide
// whether one vehicle is heavier than another.
import json { Json }
import ./statics

pub type Kilonewtons = Decimal(6)
pub type Meters = Decimal(3)

// These ranges are far beyond any road vehicle, but catch newtons or millimeters given by mistake.
pub type AxleLoad = Kilonewtons where 0 < it <= 5000
pub type Spacing = Meters where 0 < it <= 100

// The percentage by which each of a trailer's axles is taken to be over its declared load.
pub type Overload = Decimal(1) where 0 <= it <= 100

// Both lists run from front to rear. Each spacing is the distance from one axle to the next.
pub data Vehicle { axle_loads_kn: List<AxleLoad>, axle_spacings_m: List<Spacing> }
  where axle_loads_kn.size == axle_spacings_m.size + 1, "needs one more axle load than spacings"

pub Vehicle is Json

// An axle's load in kN, and its distance behind the front axle in meters.
pub data Axle { load: F64, offset: F64 }

pub fn in_meters(length: Meters) -> F64 { F64(length.units) / 1e3 }

pub fn Vehicle.axle_count(self) -> Size { @axle_loads_kn.size }

pub fn Vehicle.gross_weight(self) -> Kilonewtons { @axle_loads_kn.sum() }

pub fn Vehicle.heaviest_axle(self) -> AxleLoad {
  claim @axle_loads_kn.has(result)
  claim every load in @axle_loads_kn { load <= result }

  @axle_loads_kn.max() else panic("a vehicle has an axle")
}

// The distance from the front axle to the rear one.
pub fn Vehicle.wheelbase(self) -> Meters { @axle_spacings_m.sum() }

pub fn Vehicle.axles(self) -> List<Axle> {
  var axles = List<Axle>(), offset: Meters = 0
  for index, load in @axle_loads_kn {
    if index > 0 { offset += @axle_spacings_m[index - 1] }
    axles.push(Axle { load: F64(load.units) / 1e6, offset: in_meters(offset) })
  }

  axles
}

// The ways in which a proposed load is heavier than every truck that was tested.
pub data Excess { in_gross_weight: Bool, in_axle_load: Bool }

pub fn Excess.is_extrapolation(self) -> Bool { @in_gross_weight or @in_axle_load }

pub fn Vehicle.excess_over(self, tested: [Vehicle], overload: Overload) -> Excess {
  claim result.in_gross_weight == every truck in tested {
    statics.outweighs(@axle_loads_kn.sum().units, overload, truck.axle_loads_kn.sum().units)
  }

  claim result.in_axle_load == any proposed in @axle_loads_kn {
    every truck in tested {
      every load in truck.axle_loads_kn { statics.outweighs(proposed.units, overload, load.units) }
    }
  }

  gross_weight = with_overload(@gross_weight(), overload)
  heaviest_axle = with_overload(@heaviest_axle(), overload)
  Excess {
    in_gross_weight: tested.all(truck => with_overload(truck.gross_weight(), 0) < gross_weight),
    in_axle_load: tested.all(truck => with_overload(truck.heaviest_axle(), 0) < heaviest_axle),
  }
}

// In billionths of a kN, so that nothing is rounded.
fn with_overload(weight: Kilonewtons, overload: Overload) -> i128 {
  i128(weight.units) * (1000 + overload.units)
}
