import ./forecast { Rates, throttle_count }
import ./migration { DirtyRate, Migration }

pub const header = "throttle_percent,bandwidth_mbps,dirty_pages_per_sec\n"

pub const page_bits = 4096 * 8

// This link carries 1,000 pages a second, so a page takes a millisecond. A test that needs another
// migration says just how it differs from this one.
pub const base_job = Migration {
  pages: 5_000,
  page_bytes: 4096,
  bandwidth: 1_000 * page_bits,
  downtime: 300ms,
  max_step: 10,
  max_rounds: 30,
}

pub fn rates_by(rate_at: fn(Int) -> DirtyRate) -> Rates {
  var rates: Rates = [0; throttle_count]
  for throttle in 0..throttle_count { rates[throttle] = rate_at(throttle) }
  rates
}
