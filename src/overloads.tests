test "a strain grows by the overload, whatever its sign" {
  sign = each(1.0, -1.0)
  (overload, raised): (Overload, F64) = each((0.1, 100.1), (7.5, 107.5), (10, 110.0), (100, 200.0))
  expect raise(sign * 100.0, overload) == sign * raised
}

test "no overload leaves every digit of a strain as it was" (strain: F64) {
  expect raise(strain, 0).bits() == strain.bits()
}
