// The linear algebra behind one step of the fit.
import ../model { Coefficients, term_count }

// The normal equations, `rows * step = downhill`, of the step that would be best if the errors were
// linear in the coefficients.
pub data Equations { rows: [Coefficients; term_count], downhill: Coefficients }

// Returns a step in the `free` coefficients alone. More damping gives a shorter and safer one. The
// damped matrix is positive definite, so elimination needs no pivoting.
pub fn Equations.solve(self, free: [Int], damping: F64) -> Coefficients {
  var rows = @rows, step = Coefficients {}
  for i in free {
    rows[i].values[i] += damping
    step.values[i] = @downhill.values[i]
  }

  for pivot in free {
    for i in free {
      if i == pivot { continue }
      factor = rows[i].values[pivot] / rows[pivot].values[pivot]
      rows[i] -= rows[pivot] * factor
      step.values[i] -= step.values[pivot] * factor
    }
  }

  for i in free { step.values[i] /= rows[i].values[i] }
  step
}
