import ./checks { Outcome }
import ./limits { Limits }
import ./sliding { Envelope, Peak }

const hundred_each_way = Limits { low: -100.0, high: 100.0 }

fn strains_between(least: F64, greatest: F64) -> Strains {
  position = Position { direction: :b_to_a, travel_mm: 1500 }
  envelope = Envelope {
    least: Peak { strain: least, position },
    greatest: Peak { strain: greatest, position },
  }

  Strains {
    demand: hundred_each_way.raised_demand(envelope, 0),
    by_other_fits: [],
    worst_miss: Miss { name: "a.csv", misfit: 0.2 },
    worst_breach: Breach { name: "c\n.csv", strain: -100.04 },
    is_extrapolation: false,
  }
}

test "a strain or a share that rounds to zero has no sign" {
  expect strains_text(strains_between(each(0.0, -0.049), 0.0))
    .starts_with("0.0 to 0.0 microstrain, 0.0% of limit (at worst 0.0%), ")
  expect strains_text(strains_between(-0.051, 0.0)).starts_with("-0.1 to 0.0 ")
}

test "under a gauge come its warnings and then its rejections" {
  finding = Finding {
    column: "west",
    limits: hundred_each_way,
    outcome: Outcome.predicted(strains_between(-1.0, 2.0)),
    rejected: [Rejection { name: "b.csv", lane: :unnamed, reason: :flawed(:clipped) }],
  }

  expect finding_text(finding, :unnamed).lines()[1..] == [
    "    WARNING: the line misses a.csv by 20.0%. Check the smoothing and the declared loads.",
    "    WARNING: {shown("c\n.csv")} recorded -100.0 microstrain, which is past the limit.",
    "    b.csv is rejected: the gauge reached the end of its range",
  ]
}

test "an overload doesn't move the position, even if the two shares tie" {
  var declared = strains_between(-1.0, 3.0).demand.envelope
  declared.greatest.position = Position { direction: :a_to_b, travel_mm: 2500 }
  demand = Limits { low: -10.0, high: 30.0 }.raised_demand(declared, Overload.units(each(0..100)))
  strains = Strains { ..strains_between(0.0, 0.0), demand }
  expect strains_text(strains).ends_with("2.500 m past end A")
}
