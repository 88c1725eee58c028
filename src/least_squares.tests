import random

fn term(unknown: Int, coefficient: F64) -> Term { Term { unknown, coefficient } }

test "one unknown is the weighted mean of its targets" {
  var problem = Problem(1, 0)
  problem.add_equation([term(0, 1.0)], 2.0, 3.0)
  problem.add_equation([term(0, 1.0)], 10.0, 1.0)
  expect problem.solve() == [4.0]
}

test "equations that don't determine every unknown have no solution" {
  var problem = Problem(2, 1)
  problem.add_equation([term(0, 0.1), term(1, 0.3)], 1.0, 1.0)
  problem.add_equation([term(0, 0.2), term(1, 0.6)], 3.0, 1.0)
  expect problem.solve() is none
  expect Problem(1, 0).solve() is none
}

type Count = Int where 1 <= it <= 20

// The terms may name one unknown twice, as they do when two axles are next to the same node.
test "the squared error has no slope at the solution" (seed: u64, unknowns: Count, width: Count) {
  var rng = random.new(seed), problem = Problem(unknowns, width - 1)
  var equations = List<(List<Term>, F64, F64)>()
  for first in 0..unknowns {
    last = min(first + width, unknowns) - 1
    mixed = List.filled_by(4, _ => term(rng.between(first, last), rng.normal()))
    equations.push((mixed, rng.normal(), rng.float()))
    equations.push(([term(first, 1.0)], rng.normal(), 0.1))
  }

  for (terms, target, weight) in equations { problem.add_equation(terms, target, weight) }
  values = problem.solve() else panic("every unknown has an equation of its own")

  var slopes = List.filled(unknowns, 0.0)
  for (terms, target, weight) in equations {
    error = terms.sum(t => t.coefficient * values[t.unknown]) - target
    for t in terms { slopes[t.unknown] += weight * t.coefficient * error }
  }

  expect slopes.all(slope => slope.abs() < 1e-9)
}
