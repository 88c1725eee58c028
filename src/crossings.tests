import ./test_bridge { Drive, bridge_length, tipper, true_strain, van }

test "a crossing is strain against position, without the gauge's zero or drift" {
  is_from_b = each(false, true)
  drive = Drive { is_from_b, acceleration: each(0.0, -0.8, 1.5), zero: -300.0, drift: 4.0 }
  crossing = accept(drive.run(), bridge_length)
  expect (crossing.direction == :b_to_a) == is_from_b
  expect crossing.points.sum(point => point.stretch).is_near(17.15, 0.15)
  for point in crossing.points {
    expect point.strain.is_near(true_strain(tipper, point.travel, is_from_b), 0.3)
  }
}

test "too many axles or too few are rejected" {
  expect accept(Run { ..Drive {}.run(), truck: van }, bridge_length) fails :axle_count(2, 3, 3)
  expect accept(
    Run { ..Drive { truck: van }.run(), truck: tipper },
    bridge_length,
  ) fails :axle_count(3, 2, 2)
}

test "one detector's wrong count is enough" {
  var missed = Drive {}.run(), bounced = Drive {}.run()
  missed.samples.truncate(missed.samples.size - 45)
  bounced.samples[5].detector_a = 1.0
  expect accept(missed, bridge_length) fails :axle_count(3, 3, 2)
  expect accept(bounced, bridge_length) fails :axle_count(3, 4, 3)
}

test "an empty recording has no axles" {
  expect accept(Run { name: "", truck: van, samples: [] }, bridge_length) fails :axle_count(2, 0, 0)
}

test "another truck with as many axles is rejected by its spacings" {
  declared = Vehicle { ..tipper, axle_spacings_m: [1.35, 3.8] }
  expect accept(Run { ..Drive {}.run(), truck: declared }, bridge_length) fails :unsteady_motion
}

test "a dead gauge is rejected" {
  drive = Drive { gain: 0.0, zero: 123.4, noise: each(0.0, 2.0) }
  expect accept(drive.run(), bridge_length) fails :no_response
}
