// Untangles overlapping axles. Each point of a crossing says that its strain is the sum of each
// axle's load times the line at that axle's spot. The fitted line minimizes
//
//     the sum, over the crossings, of the integral of (predicted strain - recorded strain)^2
//       + smoothing^4 * the sum of every crossing's squared axle loads * the integral of line''^2
//
// The penalty is scaled so that smoothing is a length, and means the same whatever the trucks
// weigh, the number of crossings or the sampling rate. The line is zero at both ends of the bridge.
import math
import ./crossings { Crossing }
import ./least_squares { Problem, Term }
import ./lines { Between, BridgeLength, Line }
import ./vehicles { Axle, Meters, in_meters }

pub type Smoothing = Meters where 0 < it <= 100

// Smoothing rounds off the line's peak, which is the unsafe direction, so the default is light.
pub fn default_smoothing(length: BridgeLength) -> Smoothing { min(length.div(100, :up), 0.2) }

// Nodes are 0.1 m apart, except that a short bridge needs them closer, and a long one can't afford
// it.
fn interval_count(length: BridgeLength) -> Int { length.units.ceil_div(100).clamp(200, 2000) }

// The unknowns are the ordinates of the nodes between the two ends.
type Grid { length: F64, intervals: Int } where intervals >= 2

fn Grid.step(self) -> F64 { @length / F64(@intervals) }

fn Grid.add_term(self, edit terms: List<Term>, node: Int, coefficient: F64) {
  if 0 < node < @intervals { terms.push(Term { unknown: node - 1, coefficient }) }
}

// Returns none if the equations are too nearly singular to solve with this smoothing.
pub fn fit(crossings: [Crossing], length: BridgeLength, smoothing: Smoothing) -> Line? {
  // Each crossing goes into the problem once, and nothing else does.
  claim before add_points(crossing: added) {
    add_points.calls.size < crossings.size and identical(added, crossings[add_points.calls.size])
  }

  claim if result is some(line) {
    add_points.calls.size == crossings.size and line.length == length
  }

  grid = Grid { length: in_meters(length), intervals: interval_count(length) }
  longest_wheelbase = try crossings.map(crossing => crossing.run.truck.wheelbase()).max()
  reach = (min(longest_wheelbase, length).units * grid.intervals).ceil_div(length.units) + 2
  var problem = Problem(grid.intervals - 1, reach), squared_loads = 0.0
  for crossing in crossings {
    axles = crossing.run.truck.axles()
    add_points(edit problem, grid, crossing, axles)
    squared_loads += math.sum_of(axles, axle => axle.load * axle.load)
  }

  add_curvature_penalty(edit problem, grid, in_meters(smoothing).powi(4) * squared_loads)
  inner = try problem.solve()
  Line { length, ordinates: [0.0] + inner + [0.0] }
}

fn add_points(edit problem: Problem, grid: Grid, crossing: Crossing, axles: [Axle]) {
  var terms = List<Term>()
  for point in crossing.points {
    terms.clear()
    for axle in axles {
      spot = crossing.direction.spot(point.travel - axle.offset, grid.length)
      Between { node, fraction } = lines.locate(spot, grid.length, grid.intervals) else continue
      grid.add_term(edit terms, node, axle.load * (1.0 - fraction))
      grid.add_term(edit terms, node + 1, axle.load * fraction)
    }

    problem.add_equation(terms, point.strain, point.stretch)
  }
}

fn add_curvature_penalty(edit problem: Problem, grid: Grid, weight: F64) {
  for node in 1..grid.intervals {
    var terms = List<Term>()
    grid.add_term(edit terms, node - 1, 1.0)
    grid.add_term(edit terms, node, -2.0)
    grid.add_term(edit terms, node + 1, 1.0)
    problem.add_equation(terms, 0.0, weight / grid.step().powi(3))
  }
}

// The RMS of what the line leaves unexplained in a crossing, as a fraction of its RMS strain.
pub fn misfit(line: Line, crossing: Crossing) -> F64 {
  axles = crossing.run.truck.axles()
  unexplained = math.sum_of(crossing.points, point => {
    point.stretch * (line.strain(axles, crossing.direction, point.travel) - point.strain).powi(2)
  })

  recorded = math.sum_of(crossing.points, point => point.stretch * point.strain.powi(2))
  (unexplained / recorded).sqrt()
}

pub data Miss { name: Text, misfit: F64 }

// A greater misfit gets a warning, and keeps its lane from passing.
const largest_quiet_misfit = 0.1

pub fn Miss.is_quiet(self) -> Bool { @misfit <= largest_quiet_misfit }

// The crossing with the greatest misfit, or the first of those that tie.
pub fn worst_miss(line: Line, crossings: [Crossing]) -> Miss {
  require crossings.size > 0

  worst = crossings.max_by(crossing => misfit(line, crossing)) else panic("there's a crossing")
  Miss { name: worst.run.name, misfit: misfit(line, worst) }
}
