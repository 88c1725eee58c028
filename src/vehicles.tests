fn loaded(loads: [AxleLoad]) -> Vehicle {
  Vehicle { axle_loads_kn: copy loads, axle_spacings_m: List.filled(loads.size - 1, Spacing(1.5)) }
}

test "a vehicle is read with its axles' offsets" {
  truck = json.decode<Vehicle>(`{"axle_loads_kn": [60, 95.5, 90], "axle_spacings_m": [3.5, 1.25]}`)
  expect truck.gross_weight() == 245.5 and truck.wheelbase() == 4.75
  expect truck.axles() == [
    Axle { load: 60.0, offset: 0.0 },
    Axle { load: 95.5, offset: 3.5 },
    Axle { load: 90.0, offset: 4.75 },
  ]
}

test "an impossible vehicle is refused" {
  text = each(
    `{"axle_loads_kn": [], "axle_spacings_m": []}`,
    `{"axle_loads_kn": [60, 90], "axle_spacings_m": []}`,
    `{"axle_loads_kn": [60, 0], "axle_spacings_m": [3]}`,
    `{"axle_loads_kn": [60, 90000], "axle_spacings_m": [3]}`,
    `{"axle_loads_kn": [60, 90], "axle_spacings_m": [-3]}`,
    `{"axle_loads_kn": [60, 90], "axle_spacings_m": [3500]}`,
  )
  expect json.decode<Vehicle>(text) fails json.Error { .. }
}

test "a load is heavier by its gross weight or by one axle" {
  tested = [loaded([50, 110]), loaded([60, 90, 90])]
  expect loaded([80, 80, 80.000001]).excess_over(tested, 0)
    == Excess { in_gross_weight: true, in_axle_load: false }
  expect loaded([110.000001]).excess_over(tested, 0)
    == Excess { in_gross_weight: false, in_axle_load: true }
  expect not loaded([110, 110, 20]).excess_over(tested, 0).is_extrapolation()
}

test "an equal weight isn't heavier, even where floats would round up" {
  expect not loaded([0.1, 0.2]).excess_over([loaded([0.3])], 0).is_extrapolation()
}

test "an overload counts toward the gross weight and each axle, with no rounding" {
  (loads, overload, in_gross_weight, in_axle_load): (List<AxleLoad>, Overload, Bool, Bool) = each(
    ([100, 50], 10, false, false),
    ([100, 50], 10.1, false, true),
    ([100, 100], 10, false, false),
    ([100, 99, 1.000001], 10, true, false),
    ([109.89011], 0.1, false, true),  // That's 110.00000011.
    ([109.890109], 0.1, false, false),
    ([5000, 5000], 100, true, true),
  )
  expect loaded(loads).excess_over([loaded([110, 110])], overload)
    == Excess { in_gross_weight, in_axle_load }
}

test "a trailer with a million of the heaviest axles can have any overload" {
  heaviest = loaded(List.filled(1_000_000, AxleLoad(5000)))
  expect not heaviest.excess_over([heaviest], 0).is_extrapolation()
  expect heaviest.excess_over([heaviest], 100).in_gross_weight
}
