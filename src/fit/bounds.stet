// Keeps every step of the fit within the coefficients' bounds.
//
// On logarithmic scales, the rate's slope against the bandwidth is always between `link` and
// `link + coupling`. Both are kept from -1 to 1, so a link k times as fast changes the rate by at
// most k times. Every other coefficient is kept at 0 or more, so that the model has a single
// valley.
import ./equations { Equations }
import ../model { Coefficients, Term }
import ../samples { Span }

const max_power = 1.0

// Returns the values that a term's coefficient may have, while the others stay as they are.
fn range(coefficients: Coefficients, term: Term) -> Span {
  if not term.is_bandwidth_power { return Span { low: 0.0, high: F64.infinity() } }

  other_power = if term is :coupling { coefficients.of(:link) } else { 0.0 }
  Span { low: -max_power - other_power, high: max_power - other_power }
}

type Bound = low | high

// Returns the bound that a coefficient is at, if the equations don't pull it away from there.
fn pressed_bound(coefficients: Coefficients, term: Term, equations: Equations) -> Bound? {
  allowed = range(coefficients, term)
  (value, pull) = (coefficients.of(term), equations.downhill.of(term))
  if value == allowed.low and pull <= 0.0 { return :low }
  if value == allowed.high and pull >= 0.0 { :high } else { none }
}

// Returns the equations for a step that takes from `coupling` whatever it adds to `link`.
fn keeping_sum_of_powers(equations: Equations) -> Equations {
  (link, coupling) = (Int(Term.link), Int(Term.coupling))
  var rows = equations.rows, downhill = equations.downhill
  rows[link] -= rows[coupling]
  for edit row in rows { row.values[link] -= row.values[coupling] }
  downhill.values[link] -= downhill.values[coupling]
  Equations { rows, downhill }
}

// The steps that may be taken from `start`, one for each damping. A coefficient that's pressing
// against a bound is held there, so that the others can move. The coupling's bounds move with the
// link's power, so to stay on one, it has to move too.
pub type BoundedSteps {
  start: Coefficients,
  equations: Equations,
  free: List<Int>,
  coupling_held_at: Bound?,
}

pub fn BoundedSteps.new(start: Coefficients, terms: [Term], unbounded: Equations) -> BoundedSteps {
  coupling_held_at = if terms.has(:coupling) {
    pressed_bound(start, :coupling, unbounded)
  } else {
    none
  }

  equations = if coupling_held_at is none { unbounded } else { keeping_sum_of_powers(unbounded) }
  free = terms.filter(term => pressed_bound(start, term, equations) is none).map(term => Int(term))
  BoundedSteps { start, equations, free, coupling_held_at }
}

// Returns where the step with this damping ends. The link's power is settled before the coupling,
// whose bounds depend on it.
pub fn BoundedSteps.end_at(self, damping: F64) -> Coefficients {
  var end = @start + @equations.solve(@free, damping)
  for term in Term.all {
    allowed = range(end, term)
    end.values[Int(term)] = match (term, @coupling_held_at) {
      (:coupling, some(:low)) => allowed.low
      (:coupling, some(:high)) => allowed.high
      else => end.of(term).clamp(allowed.low, allowed.high)
    }
  }

  end
}
