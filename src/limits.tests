import ./sliding { Peak }

const at_least = Position { direction: :b_to_a, travel_mm: 1 }
const at_greatest = Position { direction: :a_to_b, travel_mm: 2 }

fn between(least: F64, greatest: F64) -> Envelope {
  Envelope {
    least: Peak { strain: least, position: at_least },
    greatest: Peak { strain: greatest, position: at_greatest },
  }
}

test "the smaller strain can govern, and the high limit wins a tie" {
  limits = Limits { low: -10.0, high: 200.0 }
  expect limits.share(between(-7.5, 100.0)) == Share { fraction: 0.75, position: at_least }
  expect limits.share(between(-2.5, 100.0)) == Share { fraction: 0.5, position: at_greatest }
  expect limits.share(between(-5.0, 100.0)) == Share { fraction: 0.5, position: at_greatest }
}

test "a strain at its limit is allowed, and the very next float is over 100%" (thousandths: u16) {
  limit = 1.0 + F64(thousandths) / 1000.0
  limits = Limits { low: -limit, high: limit }
  expect limits.allow(between(-limit, limit))
  expect limits.share(between(-limit, limit)).fraction == 1.0

  beyond = F64.from_bits(limit.bits() + 1)
  envelope = each(between(-beyond, 0.0), between(0.0, beyond))
  expect not limits.allow(envelope) and limits.share(envelope).fraction > 1.0
}
