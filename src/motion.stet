// Converts time to position. Each pulse says where the truck was at one moment, and a motion with
// constant acceleration is fitted through those fixes.
import ./least_squares { Problem, Term }

// The most, in meters, by which a pulse may miss the fitted motion.
pub const fix_tolerance = 0.3

// At this time, the front axle was `travel` meters past the end where it came on.
pub data Fix { time: F64, travel: F64 }

// The coefficients are those of a polynomial in the fraction of the time from `start` to `end`, so
// that the fit doesn't depend on the logger's clock.
pub type Motion { pub readonly start: F64, pub readonly end: F64, coefficients: List<F64> }

// Returns none unless a truck that keeps moving forward, with constant acceleration, meets every
// fix. A truck with one axle gives only two fixes, so its speed is taken to be constant.
pub fn fit(fixes: [Fix]) -> Motion? {
  start = (try fixes.min_by(fix => fix.time)).time
  end = (try fixes.max_by(fix => fix.time)).time
  if start == end { return none }

  term_count = min(fixes.size, 3)
  var problem = Problem(term_count, term_count - 1)
  for fix in fixes {
    progress = (fix.time - start) / (end - start)
    terms = List.filled_by(term_count, power => Term {
      unknown: power,
      coefficient: progress.powi(power),
    })

    problem.add_equation(terms, fix.travel, 1.0)
  }

  var coefficients = try problem.solve()
  coefficients.grow_to(3, 0.0)
  motion = Motion { start, end, coefficients }
  meets_fixes = fixes.all(fix => (motion.travel(fix.time) - fix.travel).abs() <= fix_tolerance)
  if meets_fixes and motion.keeps_going_forward() { motion } else { none }
}

// The speed changes linearly, so it's enough to look at the start and the end.
fn Motion.keeps_going_forward(self) -> Bool {
  @coefficients[1] > 0.0 and @coefficients[1] + 2.0 * @coefficients[2] > 0.0
}

pub fn Motion.travel(self, time: F64) -> F64 {
  progress = (time - @start) / (@end - @start)
  @coefficients[0] + progress * (@coefficients[1] + progress * @coefficients[2])
}

// How far the truck went between two times, which may be outside the fixes.
pub fn Motion.distance(self, from: F64, to: F64) -> F64 {
  @travel(@while_moving(to)) - @travel(@while_moving(from))
}

// The polynomial turns back where the speed is zero, but a truck would be standing still there.
fn Motion.while_moving(self, time: F64) -> F64 {
  if @coefficients[2] == 0.0 { return time }
  at_rest = @start - (@end - @start) * @coefficients[1] / (2.0 * @coefficients[2])
  if @coefficients[2] > 0.0 { max(time, at_rest) } else { min(time, at_rest) }
}

// In meters per second.
pub fn Motion.mean_speed(self) -> F64 { (@travel(@end) - @travel(@start)) / (@end - @start) }
