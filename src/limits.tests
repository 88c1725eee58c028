import ./crossings
import ./test_bridge { Drive, bridge_length }

const at_least = Position { direction: :b_to_a, travel_mm: 1 }
const at_greatest = Position { direction: :a_to_b, travel_mm: 2 }

fn between(least: F64, greatest: F64) -> Envelope {
  Envelope {
    least: Peak { strain: least, position: at_least },
    greatest: Peak { strain: greatest, position: at_greatest },
  }
}

test "the smaller strain can govern, and the high limit wins a tie" {
  (least, share, position) =
    each((-7.5, 0.75, at_least), (-2.5, 0.5, at_greatest), (-5.0, 0.5, at_greatest))
  envelope = between(least, 100.0)
  expect Limits { low: -10.0, high: 200.0 }.raised_demand(envelope, 0)
    == Demand { envelope, share, position }
}

test "a strain at its limit is allowed, and the very next float is over 100%" (thousandths: u16) {
  limit = 1.0 + F64(thousandths) / 1000.0
  limits = Limits { low: -limit, high: limit }
  expect limits.allow(between(-limit, limit))
  expect limits.raised_demand(between(-limit, limit), 0).share == 1.0

  beyond = F64.from_bits(limit.bits() + 1)
  envelope = each(between(-beyond, 0.0), between(0.0, beyond))
  expect not limits.allow(envelope) and limits.raised_demand(envelope, 0).share > 1.0
}

// The gauge reads 0 under the truck, apart from these strains.
fn crossing_with(name: Str, strains: [F64]) -> Crossing {
  var run = Drive { gain: 0.0, speed: 16.0 }.run(name)
  for index, strain in strains { run.samples[60 + index].strain_ue = strain }
  crossings.accept(run, bridge_length)
}

test "the worst breach has the greatest share, and a tie goes to the first crossing, then the high limit" {
  (first, second, expected): (List<F64>, List<F64>, Breach?) = each(
    ([-10.0, 30.0], [30.0], none),
    ([40.0, -14.0], [41.0], Breach { name: "a", strain: -14.0 }),
    ([31.0, 33.0, 32.0], [5.0], Breach { name: "a", strain: 33.0 }),
    ([40.0], [30.0, -14.0], Breach { name: "b", strain: -14.0 }),
    ([-20.0], [60.0], Breach { name: "a", strain: -20.0 }),
    ([-20.0, 60.0, -20.0], [60.0], Breach { name: "a", strain: 60.0 }),
  )
  listed = [crossing_with("a", first), crossing_with("b", second)]
  expect Limits { low: -10.0, high: 30.0 }.worst_breach(listed) == expected
}

test "shares that are equal as decimals tie" {
  tenths = each(101..130)
  high = F64(3 * tenths) / 10.0
  listed = [crossing_with("a", [F64(-tenths) / 10.0, high])]
  expect Limits { low: -10.0, high: 30.0 }.worst_breach(listed)
    == Breach { name: "a", strain: high }
}
