import ./forecast { Rates, throttle_count }
import ./migration { DirtyRate }

pub const header = "throttle_percent,bandwidth_mbps,dirty_pages_per_sec\n"

pub fn rates_by(rate_at: fn(Int) -> DirtyRate) -> Rates {
  var rates: Rates = [0; throttle_count]
  for throttle in 0..throttle_count { rates[throttle] = rate_at(throttle) }
  rates
}
