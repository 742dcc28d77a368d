// The predicted dirty rate of every throttle, at the bandwidth that's being planned for.
import ./migration { DirtyRate, Migration, Throttle, max_throttle }

pub const throttle_count = max_throttle + 1

// Rounding can put a rate out by a bit per second, and floats by far less than this part of it.
const rounding_parts = 1_000_000_000

pub type Rates = [DirtyRate; throttle_count]

// The rates form a single valley, which is what lets the planner do without a search. `best` is the
// gentlest throttle at the bottom of it.
pub type Forecast { pub readonly rates: Rates, pub readonly best: Throttle }
  claim every rate in @rates { @rates[@best] <= rate }
  claim every gentler in 0..@best { @rates[gentler] > @rates[@best] }
  claim falls_over(@rates, 0, @best)

pub spec fn falls_over(rates: Rates, first: Throttle, last: Throttle) -> Bool {
  every low in first..=last {
    every high in low..=last { rates[low] >= rates[high] }
  }
}

// Returns the gentlest throttle that has the lowest rate, of those up to the cap.
pub fn Forecast.best_up_to(self, cap: Throttle) -> Throttle {
  claim never panics
  claim terminates
  claim result <= min(cap, @best)
  claim every throttle in 0..=cap { @rates[result] <= @rates[throttle] }
  claim every gentler in 0..result { @rates[gentler] > @rates[result] }

  @rates[..cap + 1].find_min_by(rate => rate) else panic("0 is under any cap")
}

// Returns whether memory is dirtied at least as fast as the link copies it, at every throttle up to
// the cap.
pub fn Forecast.always_outruns(self, migration: Migration) -> Bool {
  claim result == every throttle in 0..=migration.cap { @rates[throttle] >= migration.bandwidth }

  @rates[@best_up_to(migration.cap)] >= migration.bandwidth
}

// Takes rates that form a single valley. Rounding can leave a dent in such a curve where it's
// nearly flat, so a dent on the way down is filled in, which only makes the forecast more careful.
// A deeper one is a bug in the model, and the quickest plan might be to stay in it.
pub fn Forecast.new(predicted: Rates) -> Forecast {
  claim every throttle, rate in result.rates {
    0 <= rate - predicted[throttle] <= 1 + predicted[throttle] / rounding_parts
  }

  claim if falls_over(predicted, 0, result.best) { result.rates == predicted }

  // The bottom is the lowest of the rates that were given, and isn't filled in.
  claim every rate in predicted { result.rates[result.best] <= rate }
  claim every gentler in 0..result.best { predicted[gentler] > predicted[result.best] }

  best = predicted.find_min_by(rate => rate) else panic("there are throttles")
  var rates = predicted
  for throttle in reverse 0..best {
    invariant every i, rate in rates {
      0 <= rate - predicted[i] <= if i < throttle { 0 } else { 1 + predicted[i] / rounding_parts }
    }

    dent = rates[throttle + 1] - rates[throttle]
    if dent > 1 + rates[throttle] / rounding_parts { panic("the model has a single valley") }
    if dent > 0 { rates[throttle] += dent }
  }

  Forecast { rates, best }
}
