// Recordings from the 12 m bridge that test_bridge.tests simulates.
import ../test_bridge { Drive, van }
import ./harness { Recording, Row, Survey }

pub fn simulated(drive: Drive) -> Recording {
  rows = drive.run().samples.map(sample => Row {
    time_s: sample.time_s,
    strains: ["{sample.strain_ue}"],
    detector_a: sample.detector_a,
    detector_b: sample.detector_b,
  })

  Recording { truck: drive.truck, rows }
}

pub fn tipper_drive() -> Recording { simulated(Drive {}) }

pub fn slower_tipper_drive(gain: F64) -> Recording { simulated(Drive { speed: 6.0, gain }) }

pub fn van_drive() -> Recording {
  simulated(Drive { truck: van, speed: 10.0, is_from_b: true })
}

// A survey of the tipper's drive, as 1.csv, and then these crossings.
pub fn tipper_and(others: [(Text, Recording)]) -> Survey {
  var survey = Survey { crossings: [("1.csv", tipper_drive())], length_m: 12 }
  survey.crossings.extend(others)
  survey
}
