// A smooth model of the dirty rate against throttle and bandwidth.
//
// With t as the throttle from 0 to 1, and b as the bandwidth over a typical one:
//
//     writes = baseline * e^(-decay * t)
//            + guest * (1 - t)^(1 + bend) * b^coupling
//            + rebound * t^(2 + onset)
//     rate   = b^link * writes / (1 + saturation * writes)
//
// Only the powers of b may be negative. So `writes` is convex in t, and the rate, which rises with
// it, has a single valley. The planner relies on that, so a new term has to keep it.
// fit/bounds.stet keeps those signs, and limits the powers of b.
import extra/dual { Elementary }
import ./forecast { Forecast, Rates, throttle_count }
import ./migration { Migration, Throttle, bits_per_byte }

pub table Term | is_bandwidth_power: Bool {
  baseline     | false  // writes that go on with the vCPUs stopped, such as those of devices
  guest        | false  // writes by the vCPUs
  link         | true   // how the whole rate follows the bandwidth
  bend         | false  // how much more the first steps of throttle do than the last
  saturation   | false  // writes that land on a page that's already dirty
  rebound      | false  // writes that throttling causes, such as retries
  coupling     | true   // how the vCPUs' part follows the bandwidth
  decay        | false  // how the baseline fades under throttle
  onset        | false  // how late and how sharply the rebound sets in
}

pub const term_count = Term.all.size

// One number for each Term, in the table's order.
pub data Coefficients { values: [F64; term_count] = [0.0; term_count] }

pub Coefficients is vector

pub fn Coefficients.of(self, term: Term) -> F64 { @values[Int(term)] }

// Coefficients are relative to these units, which keeps them near 1 on any machine.
pub data Units {
  dirty_rate: F64,  // pages per second
  bandwidth: F64,   // megabits per second
}

pub fn Units.log_bandwidth(self, megabits: F64) -> F64 { megabits.ln() - @bandwidth.ln() }

pub data Model { coefficients: Coefficients, units: Units }

pub type RateTooLarge {}

pub RateTooLarge is Shown {
  fn text(self) -> LogLine {
    "the dirty rate that's predicted at this bandwidth is too large to count"
  }
}

// Going by the logarithm would make the derivatives NaN at a base of 0.
fn power<T: Elementary>(base: T, exponent: T) -> T {
  if base.real() > 0.0 { (exponent * base.ln()).exp() } else { T(0.0) }
}

// The formula above. It gives derivatives with respect to whichever arguments are duals' variables.
pub fn relative_rate<T: Elementary>(
  coefficients: [T; term_count],
  percent: T,
  log_bandwidth: F64,
) -> T {
  [baseline, guest, link, bend, saturation, rebound, coupling, decay, onset] = coefficients
  throttle = percent / 100.0
  writes = baseline * (-decay * throttle).exp()
    + guest * power(1.0 - throttle, 1.0 + bend) * (coupling * log_bandwidth).exp()
    + rebound * power(throttle, 2.0 + onset)

  crowding = 1.0 + saturation * writes
  if not crowding.real().is_finite() { return crowding }  // Dividing would hide it as a rate of 0.
  (link * log_bandwidth).exp() * writes / crowding
}

// Returns pages per second.
pub fn Model.dirty_rate(self, percent: F64, megabits: F64) -> F64 {
  @units.dirty_rate * relative_rate(@coefficients.values, percent, @units.log_bandwidth(megabits))
}

// The model's own rate at a throttle, to the nearest bit per second, if that can be counted.
pub spec fn Model.own_rate(self, migration: Migration, throttle: Throttle) -> Int? {
  pages = @dirty_rate(F64(throttle), F64(migration.bandwidth) / 1e6)
  (pages * (F64(migration.page_bytes) * 8.0)).round().to_int(low: 0)
}

// A rate that's too large to count, or whose formula overflows, counts as the largest that can be.
pub spec fn Model.counted_rate(self, migration: Migration, throttle: Throttle) -> Int {
  @own_rate(migration, throttle) else Int.max_value()
}

// Tries every throttle, since the derivative can't find the valley's bottom: where the model is
// saturated, it cancels to 0 long before the rate falls.
pub fn Model.forecast(self, migration: Migration) -> Forecast {
  claim fails == every throttle in 0..100 { @own_rate(migration, throttle) is none }

  // The forecast is the model's own rate, or above it by no more than a rounding error.
  claim if succeeds {
    every throttle, rate in result.rates {
      own = @counted_rate(migration, throttle)
      own <= rate <= own + 1 + own / 1_000_000_000
    }
  }

  // It's exactly the model's own if that never rises on the way to the best throttle.
  claim every own: Rates {
    if succeeds
        and (every throttle, rate in own { @counted_rate(migration, throttle) == rate })
        and forecast.falls_over(own, 0, result.best) {
      every throttle, rate in own { result.rates[throttle] == rate }
    }
  }

  // The best throttle is the gentlest of those at which the model's own rate is lowest.
  claim if succeeds {
    @counted_rate(migration, result.best) == result.rates[result.best]
      and every throttle in 0..100 {
        @counted_rate(migration, throttle)
          >= result.rates[result.best] + if throttle < result.best { 1 } else { 0 }
      }
  }

  megabits = migration.megabits()
  page_bits = F64(migration.page_bytes) * F64(bits_per_byte)
  var rates: Rates = [Int.max_value(); throttle_count], is_any_counted = false
  for throttle in 0..throttle_count {
    bits = @dirty_rate(F64(throttle), megabits) * page_bits
    rates[throttle] = bits.round().to_int(low: 0) else continue
    is_any_counted = true
  }

  if not is_any_counted { fail RateTooLarge {} }
  Forecast(rates)
}
