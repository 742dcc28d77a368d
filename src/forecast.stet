// The predicted dirty rate of every throttle, at the bandwidth that's being planned for.
import ./migration { DirtyRate, Throttle, max_throttle }

pub const throttle_count = max_throttle + 1

pub type Rates = [DirtyRate; throttle_count]

// The rates form a single valley, which is what lets the planner do without a search. `best` is the
// gentlest throttle at the bottom of it.
pub type Forecast { pub readonly rates: Rates, pub readonly best: Throttle }
  claim every rate in @rates { @rates[@best] <= rate }
  claim every gentler in 0..@best { @rates[gentler] > @rates[@best] }
  claim falls_over(@rates, 0, @best)

pub spec fn falls_over(rates: Rates, first: Throttle, last: Throttle) -> Bool {
  every low in first..=last {
    every high in low..=last { rates[low] >= rates[high] }
  }
}

// Takes rates that fall as far as `bottom` and rise after it. Rounding can leave a dent in such a
// curve where it's nearly flat, so a dent is filled in, which only makes the forecast more careful.
pub fn Forecast.new(predicted: Rates, bottom: Throttle) -> Forecast {
  claim every throttle, rate in result.rates { rate >= predicted[throttle] }
  claim if falls_over(predicted, 0, bottom) and predicted.all(rate => rate >= predicted[bottom]) {
    result.rates == predicted
  }

  var rates = predicted, best = bottom
  for throttle in reverse 0..bottom {
    invariant throttle <= best <= bottom and rates[best] == rates[bottom]

    rates[throttle] = max(rates[throttle], rates[throttle + 1])
    if rates[throttle] == rates[bottom] { best = throttle }
  }

  for throttle in bottom + 1..throttle_count {
    rates[throttle] = max(rates[throttle], rates[bottom])
  }

  Forecast { rates, best }
}
