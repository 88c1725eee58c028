import ./test_bridge { trailer_of }

test "lines with equal peaks in different places still disagree" {
  own_lines = [
    Line { length: 3, ordinates: [0.0, 0.75, 0.75, 0.0] },
    Line { length: 3, ordinates: [0.0, 1.0, 0.25, 0.0] },
    Line { length: 3, ordinates: [0.0, 0.5, 1.0, 0.0] },
  ]
  expect find_widest_gap(own_lines, trailer_of([100], []))
    == Gap { strain: 75.0, highest: 2, lowest: 1 }
}

test "equal lines have no gap" {
  line = Line { length: 3, ordinates: [0.0, 1.0, 0.0] }
  expect find_widest_gap([line, line], trailer_of([100, 50], [1])).strain == 0.0
}

test "the lines may disagree most from B to A, after the front axle has left" {
  own_lines = [
    Line { length: 8, ordinates: [0.0, 0.0, 0.0, 0.0, 0.0] },
    Line { length: 8, ordinates: [0.0, 0.25, 0.5, 1.0, 0.0] },
  ]
  expect find_widest_gap(own_lines, trailer_of([1, 40, 100], [20, 2]))
    == Gap { strain: 120.0, highest: 1, lowest: 0 }
}
