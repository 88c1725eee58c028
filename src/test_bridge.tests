// A simulated bridge whose true influence line is known. It uses none of the program's arithmetic.
import math { tau }
import random
import ./crossings { Run }
import ./lanes { Lane }
import ./lines { BridgeLength }
import ./recordings { Sample }
import ./vehicles { AxleLoad, Spacing, Vehicle }

pub const bridge_length: BridgeLength = 12

pub const van = Vehicle { axle_loads_kn: [40, 70], axle_spacings_m: [3.2] }
pub const tipper = Vehicle { axle_loads_kn: [60, 95, 95], axle_spacings_m: [3.8, 1.35] }

pub fn trailer_of(loads: [AxleLoad], spacings: [Spacing]) -> Vehicle {
  Vehicle { axle_loads_kn: copy loads, axle_spacings_m: copy spacings }
}

// A simple span, whose gauge is 4 m from end A and reads 0.8 microstrain per kN there.
pub fn true_line(spot: F64) -> F64 { max(0.0, min(0.2 * spot, 0.1 * (12.0 - spot))) }

fn spots_of(truck: Vehicle, travel: F64, is_from_b: Bool) -> List<F64> {
  List.filled_by(truck.axle_loads_kn.size, axle => {
    gone = travel - F64(truck.axle_spacings_m[..axle].sum().units) / 1000.0
    if is_from_b { 12.0 - gone } else { gone }
  })
}

pub fn true_strain(truck: Vehicle, travel: F64, is_from_b: Bool = false) -> F64 {
  var strain = 0.0
  for axle, spot in spots_of(truck, travel, is_from_b) {
    strain += F64(truck.axle_loads_kn[axle].units) / 1e6 * true_line(spot)
  }

  strain
}

pub data Drive {
  truck: Vehicle = tipper,
  lane: Lane = :unnamed,
  speed: F64 = 8.0,
  acceleration: F64 = 0.0,
  is_from_b: Bool = false,
  gain: F64 = 1.0,
  zero: F64 = 0.0,
  drift: F64 = 0.0,
  noise: F64 = 0.0,
  hum: Hum = Hum {},
  seed: u64 = 0,
  rate: F64 = 100.0,
  detectors: Detectors = :perfect,
}

// A switch reads only 0 or 1, so it can't time an axle more finely than the sampling does.
pub type Detectors = perfect | noisy | flickering | switches

// Interference from the mains or an engine. The phase is in turns.
pub data Hum { amplitude: F64 = 0.0, hertz: F64 = 50.0, phase: F64 = 0.0 }

fn Hum.at(self, time: F64) -> F64 { @amplitude * (tau * (@hertz * time + @phase)).sin() }

fn Drive.detect(self, spots: [F64], detector: F64, edit rng: random.Rng) -> F64 {
  level = spots.sum(spot => (-((spot - detector) / 0.25).powi(2)).exp())
  match @detectors {
    :perfect => level
    :noisy => (100.0 * level + 1.5 * rng.normal()).round()
    :flickering => (100.0 * level + 0.4 + 0.2 * rng.normal()).round()
    :switches => level.round()
  }
}

// How far the front axle is past the end where it came on.
pub fn Drive.travel(self, time: F64) -> F64 { -3.0 + time * (@speed + time * @acceleration / 2.0) }

// Records from 3 m before the bridge until the rear axle is 3 m beyond it.
pub fn Drive.run(self, name: Str = "run") -> Run {
  var rng = random.new(@seed), samples = List<Sample>()
  loop {
    time = F64(samples.size) / @rate
    travel = @travel(time)
    if travel > 15.0 + F64(@truck.axle_spacings_m.sum().units) / 1000.0 { break }
    spots = spots_of(@truck, travel, @is_from_b)
    strain = @gain * true_strain(@truck, travel, @is_from_b)
    samples.push(Sample {
      time_s: time,
      strain_ue: strain + @zero + @drift * time + @noise * rng.normal() + @hum.at(time),
      detector_a: @detect(spots, 0.0, edit rng),
      detector_b: @detect(spots, 12.0, edit rng),
    })
  }

  Run { name, truck: @truck, lane: @lane, gauge_range: none, samples }
}
