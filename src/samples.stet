// The operator's measurements, which are read from CSV.
import csv
import system
import ./fraction { Fraction }

pub type Percent = F64 where 0.0 <= it <= 100.0, "has to be from 0 to 100"
pub type Megabits = F64 where it > 0.0 and it.is_finite(), "has to be a finite number above 0"
pub type PageRate = F64 where it >= 0.0 and it.is_finite(), "has to be a finite number, 0 or more"

pub data Sample { throttle: Percent, bandwidth: Megabits, dirty_rate: PageRate }

Sample is csv.Csv {
  throttle as "throttle_percent", bandwidth as "bandwidth_mbps", dirty_rate as "dirty_pages_per_sec"
}

pub type Samples = List<Sample> where it.size >= 2

pub spec fn is_unsampled_throttle(measured: Samples, throttle: F64) -> Bool {
  measured.all(sample => sample.throttle < throttle)
    or measured.all(sample => sample.throttle > throttle)
}

pub type TooFewThrottles {}

pub TooFewThrottles is Shown {
  fn text(self) -> LogLine { "samples at two or more different throttles are needed" }
}

// The lowest and the highest of some measurements.
pub data Span { low: F64, high: F64 }

pub Span is Shown {
  fn text(self) -> Text {
    if @low == @high { "{@low}" } else { "{@low} to {@high}" }
  }
}

pub fn Span.covers(self, value: F64) -> Bool { @low <= value <= @high }

pub fn span(samples: Samples, measure: fn(Sample) -> F64) -> Span {
  // It reaches no further than the measurements do.
  claim if samples.all(sample => measure(sample).is_finite()) {
    samples.any(sample => measure(sample) == result.low)
      and samples.any(sample => measure(sample) == result.high)
  }

  // And it covers them all.
  claim if samples.all(sample => measure(sample).is_finite()) {
    every sample in samples { result.low <= measure(sample) <= result.high }
  }

  var low = F64.infinity(), high = -F64.infinity()
  for at, sample in samples {
    invariant if at == 0 { low == F64.infinity() and high == -F64.infinity() }
    invariant if at > 0 and samples.all(each => measure(each).is_finite()) {
      samples.any(each => measure(each) == low) and samples.any(each => measure(each) == high)
    }

    low = min(low, measure(sample))
    high = max(high, measure(sample))
  }

  Span { low, high }
}

pub fn throttle_span(measured: Samples) -> Span { span(measured, sample => sample.throttle) }

pub fn bandwidth_span(measured: Samples) -> Span { span(measured, sample => sample.bandwidth) }

pub fn highest_rate(measured: Samples) -> PageRate {
  top = measured.max_by(sample => sample.dirty_rate) else panic("there are samples")
  top.dirty_rate
}

// A rate is quiet if it's under one part in this many of the highest, which is 1%. The fit gives
// such rates little weight.
pub const quiet_parts = 100

// This goes by the numbers as they're written, since as floats 0.57 is under 1% of 57.
pub fn is_quiet(rate: PageRate, highest: PageRate) -> Bool {
  Fraction.as_written(rate).mul_int(quiet_parts).is_below(Fraction.as_written(highest))
}

// The decoder can only allow repeated names in every column or in none. It still finds those that
// differ by the spaces around them.
fn check_needed_columns(text: Str) {
  var header = csv.reader(text, ',')
  if not header.next() { return }

  if csv.column_names<Sample>().any(needed => header.row.count(name => name == needed) > 1) {
    fail csv.ParseError { line: header.line, kind: :duplicate_column }
  }
}

pub fn parse(text: Str) -> Samples {
  check_needed_columns(text)
  options = csv.Options {
    header_rules: csv.HeaderRules { duplicate_names: :first },
    max_row_bytes: system.no_limit,
  }

  samples = csv.decode_with<Sample>(text, options, records: csv.RecordOptions { trim_cells: true })
  if samples.all(sample => sample.throttle == samples[0].throttle) { fail TooFewThrottles {} }
  samples
}
