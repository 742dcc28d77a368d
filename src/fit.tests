import random
import ./fit/least_squares { misfit, quiet_rate }
import ./fit/terms { fit_terms }
import ./model { Term }
import ./samples { Sample }

// Made-up machines. The formula can only approximate the first four.
type Machine = exponential | square_root | working_set | bowl | thrashing | additive | line | power

// Returns pages per second.
fn Machine.dirty_rate(self, percent: F64, megabits: F64) -> F64 {
  t = percent / 100.0
  link = megabits / 10_000.0
  400_000.0 * match self {
    :exponential => (-3.0 * t).exp() * (1.0 + 0.1 * link.ln())
    :square_root => (1.0 - t).sqrt()
    :working_set => 1.0 - (-3.0 * (1.0 - t) / link.sqrt()).exp()
    :bowl => 0.15 + 2.5 * (t - 0.6).powi(2)
    :thrashing => 1.0 - t + 0.8 * t.powi(12)
    :additive => 1.0 - t + 0.05 * link
    :line => 1.0 - t
    :power => (0.02 + (1.0 - t).pow(1.6)) * link.pow(-0.2)
  }
}

const grid = [0.0, 10.0, 20.0, 30.0, 40.0, 50.0, 60.0, 70.0, 80.0, 90.0, 99.0]

fn measure(throttles: [F64], rate_at: fn(F64, F64) -> F64) -> Samples {
  var measured = List<Sample>()
  for bandwidth in [2_500.0, 10_000.0, 25_000.0] {
    for throttle in throttles {
      measured.push(Sample { throttle, bandwidth, dirty_rate: rate_at(throttle, bandwidth) })
    }
  }

  measured
}

// Adds up to 5% either way.
fn measure_with_noise(machine: Machine, throttles: [F64], seed: u64) -> Samples {
  var rng = random.new(seed)
  measure(throttles, (percent, megabits) => {
    machine.dirty_rate(percent, megabits) * (0.95 + 0.1 * rng.float())
  })
}

// Returns the largest relative error at throttles and a bandwidth that weren't sampled.
fn Machine.error_between_samples(self, model: Model) -> F64 {
  errors = [5.0, 35.0, 65.0, 85.0, 95.0].map(percent => {
    (model.dirty_rate(percent, 5_000.0) / @dirty_rate(percent, 5_000.0) - 1.0).abs()
  })

  errors.max() else panic("there are throttles")
}

test "a machine that follows the formula is recovered exactly" {
  machine: Machine = each(:thrashing, :additive, :line, :power)
  fitted = fit(measure(grid, (percent, megabits) => machine.dirty_rate(percent, megabits)))
  expect fitted.worst_error < 1e-6 and machine.error_between_samples(fitted.model) < 1e-6
}

test "every machine is predicted closely from noisy samples" {
  machine = each(Machine.all)
  fitted = fit(measure_with_noise(machine, grid, 1))

  // No term drops as steeply as a square root does just short of 100%, with or without noise.
  tolerance = if machine is :square_root { 0.1 } else { 0.05 }
  expect machine.error_between_samples(fitted.model) < tolerance
}

test "noise on a straight line doesn't bend it" {
  fitted = fit(measure_with_noise(:line, grid[..7], each(1, 2, 3, 4, 5)))
  expect fitted.model.coefficients.values[2..].all(value => value == 0.0)
}

// Returns the lowest value of a function that has one valley, by golden-section search.
fn least(from: F64, to: F64, value_at: fn(F64) -> F64) -> F64 {
  ratio = (5.0.sqrt() - 1.0) / 2.0
  var near = from, far = to, best = from + (to - from) * ratio
  var lowest = value_at(best)
  for _ in 0..30 {
    trial = near + (best - near) * ratio
    value = value_at(trial)
    if value < lowest {
      far = best
      best = trial
      lowest = value
    } else {
      near = far
      far = trial
    }
  }

  lowest
}

// A slow model of the rule for a few samples. Returns the typical error of the best line that never
// rises and isn't below zero at 100%, when it's multiplied by this power of the bandwidth.
fn best_line_error(measured: Samples, link: F64) -> F64 {
  highest = measured.map(sample => sample.dirty_rate).max() else panic("there are samples")
  quiet = highest / 100.0
  least(0.0, 4.0 * highest, at_100 => least(0.0, 8.0 * highest, fall => {
    squares = measured.sum(sample => {
      line = at_100 + fall * (1.0 - sample.throttle / 100.0)
      rate = line * (sample.bandwidth / 10_000.0).pow(link)
      ((rate + quiet) / (sample.dirty_rate + quiet)).ln().powi(2)
    })

    (squares / F64(measured.size)).sqrt()
  }))
}

// Returns 2 to 11 samples in no order, from a machine that may be flat, straight or curved, with up
// to 8% noise.
fn draw_few_samples(seed: u64, bandwidths: [F64]) -> Samples {
  var rng = random.new(seed)
  hardest = [20.0, 40.0, 60.0, 100.0][rng.below(4)]
  idle = [0.0, 0.2, 1.0, 100.0][rng.below(4)]
  bend = [1.0, 1.0, 0.7, 1.5][rng.below(4)]
  link = rng.float() - 0.5
  noise = 0.08 * rng.float()
  List.filled_by(2 + rng.below(10), i => {
    throttle = hardest * if i < 2 { F64(1 - i) } else { rng.float() }
    bandwidth = bandwidths[rng.below(bandwidths.size)]
    rate = (idle + (1.0 - throttle / 100.0).pow(bend)) * (bandwidth / 10_000.0).pow(link)
    Sample {
      throttle,
      bandwidth,
      dirty_rate: 9e5 * rate * (1.0 + noise * (2.0 * rng.float() - 1.0)),
    }
  })
}

// Expects a model that's straight at every throttle, and fits as well as the best line. It may be
// flat instead, but not if the slope removes most of the error.
fn expect_line(fitted: Fit, line_error: F64) {
  at_0 = fitted.model.dirty_rate(0.0, 10_000.0)
  at_100 = fitted.model.dirty_rate(100.0, 10_000.0)
  expect at_0 >= at_100 >= 0.0
  for percent in 1..100 {
    on_line = at_0 + (at_100 - at_0) * F64(percent) / 100.0
    expect fitted.model.dirty_rate(F64(percent), 10_000.0).is_near(on_line, at_0 * 1e-9)
  }

  expect fitted.typical_error
    <= if at_0 > at_100 { line_error + 1e-6 } else { 2.1 * (line_error + 0.001) }
}

test "under twelve samples, the best line is the model whenever it's within 5%" (seed: u64) {
  bandwidths =
    each<List<F64>>([10_000.0], [9_900.0, 10_000.0, 10_100.0], [2_500.0, 10_000.0, 25_000.0])
  measured = draw_few_samples(seed, bandwidths)
  line_error = best_line_error(measured, 0.0)
  if line_error <= 0.05 {
    fitted = fit(measured)
    expect_line(fitted, line_error)
    expect fitted.model.dirty_rate(50.0, 1_000.0) == fitted.model.dirty_rate(50.0, 100_000.0)
  }
}

test "if a few samples' line misses 5%, a power of the bandwidth times one is tried" (seed: u64) {
  measured = draw_few_samples(seed, [2_500.0, 10_000.0, 25_000.0])
  if best_line_error(measured, 0.0) > 0.05 {
    scaled_error = least(-1.0, 1.0, link => best_line_error(measured, link))
    if scaled_error <= 0.05 { expect_line(fit(measured), scaled_error) }
  }
}

fn at_one_bandwidth(throttles: [F64], rate_at: fn(F64) -> F64) -> Samples {
  throttles.map(throttle => Sample { throttle, bandwidth: 10_000.0, dirty_rate: rate_at(throttle) })
}

test "a gentle curve is followed from twelve samples, and not from eleven" {
  count = each(11, 12)
  throttles = List.filled_by(count, i => 4.0 * F64(i))
  fitted = fit(at_one_bandwidth(throttles, percent => 10_000.0 + (100.0 - percent).powi(2)))
  expect (fitted.worst_error < 0.001) == (count == 12)
}

// The first dip leaves the best line 4.9% off, and the second 5.1%.
test "a few samples get a curve only once their line misses 5%" {
  (dip, is_line) = each((70.5, true), (73.0, false))
  measured = at_one_bandwidth([0.0, 40.0, 80.0], percent => {
    1000.0 - 8.0 * percent - if percent == 40.0 { dip } else { 0.0 }
  })

  line_error = best_line_error(measured, 0.0)
  expect line_error.is_near(if is_line { 0.049 } else { 0.051 }, 0.0005)
  expect fit(measured).typical_error.is_near(if is_line { line_error } else { 0.0 }, 0.001)
}

test "a slope that's only noise is left out of a few samples' line" {
  link = each(0.0, 0.5)
  readings = [(0.0, 1.01), (20.0, 0.98), (40.0, 1.02), (60.0, 0.98)]
  model = fit([5_000.0, 20_000.0].flat_map(bandwidth => readings.map(((throttle, noise)) => Sample {
    throttle,
    bandwidth,
    dirty_rate: noise * bandwidth.pow(link),
  }))).model

  expect model.dirty_rate(99.0, 5_000.0) == model.dirty_rate(0.0, 5_000.0)
  expect (model.dirty_rate(0.0, 20_000.0) / model.dirty_rate(0.0, 5_000.0)).is_near(
    4.0.pow(link),
    0.01,
  )
}

// These bandwidths fall as the throttle rises, but are so close that they count as one.
test "a wobble in the bandwidth doesn't explain away a close line's slope" {
  model = fit([
    Sample { throttle: 0.0, bandwidth: 10_000.0, dirty_rate: 863_000.0 },
    Sample { throttle: 20.0, bandwidth: 9_958.0, dirty_rate: 728_000.0 },
    Sample { throttle: 40.0, bandwidth: 9_894.0, dirty_rate: 564_000.0 },
  ]).model

  expect model.dirty_rate(99.0, 10_000.0).is_near(120_000.0, 5_000.0)
}

// These rates are in proportion to the bandwidth, so a flat rate times that would fit them exactly.
// But a close line's only rival is a constant rate.
test "clearly different bandwidths don't explain away a close line's slope" {
  model = fit([
    Sample { throttle: 0.0, bandwidth: 8_630.0, dirty_rate: 863_000.0 },
    Sample { throttle: 20.0, bandwidth: 7_280.0, dirty_rate: 728_000.0 },
    Sample { throttle: 40.0, bandwidth: 5_640.0, dirty_rate: 564_000.0 },
  ]).model

  expect model.dirty_rate(99.0, 10_000.0).is_near(120_000.0, 5_000.0)
}

// Returns 2 to 24 samples with up to 15% noise, at bandwidths from `lowest` to `ratio` times that.
fn draw_samples(seed: u64, lowest: F64, ratio: F64) -> Samples {
  var rng = random.new(seed)
  machine = Machine.all[rng.below(Machine.all.size)]
  noise = 0.15 * rng.float()
  List.filled_by(2 + rng.below(23), _ => {
    throttle = 99.0 * rng.float()
    share = 1.0 + (ratio - 1.0) * rng.float()
    rate = machine.dirty_rate(throttle, 10_000.0 * share)
    Sample {
      throttle,
      bandwidth: lowest * share,
      dirty_rate: rate * (1.0 + noise * (2.0 * rng.float() - 1.0)),
    }
  })
}

test "close bandwidths predict just what identical ones do, at every bandwidth" (seed: u64) {
  set_time_limit(120s)
  (lowest, ratio) = each((9_400.0, 1.01), (13.0, 1.249), (1e12, 1.000_001))
  measured = draw_samples(seed, lowest, ratio)
  fitted = fit(measured)
  expected = fit(measured.map(sample => Sample { ..sample, bandwidth: 9_410.0 }))
  expect fitted.typical_error == expected.typical_error
  expect fitted.worst_error == expected.worst_error
  for percent in 0..100 {
    rate = expected.model.dirty_rate(F64(percent), 9_410.0)
    for megabits in [1e-6, lowest, lowest * ratio, 9e12] {
      expect fitted.model.dirty_rate(F64(percent), megabits) == rate
    }
  }
}

// The throttles and bandwidths are rounded, so that some samples tie in one or both.
test "the samples get exactly the same fit in any order" (seed: u64) {
  set_time_limit(120s)
  measured = draw_samples(seed, 1_000.0, each(1.2, 3.0)).map(sample => Sample {
    ..sample,
    throttle: (sample.throttle / 11.0).round() * 11.0,
    bandwidth: (sample.bandwidth / 200.0).round() * 200.0,
  })

  var rng = random.new(seed), shuffled = copy measured
  rng.shuffle(edit shuffled)
  expect fit(shuffled) == fit(measured)
}

// Returns whether the fit notices that a machine's rate is in proportion to these bandwidths.
fn follows_bandwidth(bandwidths: [F64]) -> Bool {
  model = fit(bandwidths.flat_map(bandwidth => [0.0, 40.0, 80.0].map(throttle => Sample {
    throttle,
    bandwidth,
    dirty_rate: (100.0 - throttle) * (bandwidth / bandwidths[0]),
  }))).model

  model.dirty_rate(50.0, bandwidths[0]) != model.dirty_rate(50.0, bandwidths[0] / 2.0)
}

// Many such pairs, as 0.28 and 0.35 are, come out a little under 1.25 times apart as floats.
test "the bandwidth counts from exactly 1.25 times the lowest, as they're written" (digits: u32) {
  exponent = each(-300, -3, -2, 0, 290)
  lowest = F64.from_decimal(Int(digits) + 1, exponent)
  highest = F64.from_decimal((Int(digits) + 1) * 125, exponent - 2)
  expect follows_bandwidth([lowest, highest])
  expect not follows_bandwidth([lowest, highest.nextafter(0.0)])
}

test "it's the lowest and the highest bandwidth that are compared, in any order" {
  expect follows_bandwidth([9_000.0, 10_000.0, 8_000.0])
  expect follows_bandwidth([9_000.0, 8_000.0, 8_500.0, 10_000.0, 9_500.0])
  expect follows_bandwidth([1e300, 1e290])
  expect not follows_bandwidth([9_000.0, 9_999.0, 8_000.0])
  expect not follows_bandwidth([F64.max_value(), 1.5e308])
}

// Returns 3 to 16 samples that tempt the fit to make much of the bandwidth. It may drift with the
// throttle, and the baseline and the vCPUs may each follow it by a power of up to 4 either way.
fn draw_tempting_samples(seed: u64) -> Samples {
  var rng = random.new(seed)
  spread = [1.4, 2.5, 10.0][rng.below(3)]
  drift = [0.0, 0.0, 0.9, 1.0][rng.below(4)]
  (idle_power, guest_power) = (8.0 * rng.float() - 4.0, 8.0 * rng.float() - 4.0)
  idle = [0.0, 0.1, 1.0][rng.below(3)]
  noise = [0.0, 0.05, 0.5][rng.below(3)]
  List.filled_by(3 + rng.below(14), _ => {
    t = rng.float()
    link = spread.pow(drift * t + (1.0 - drift) * rng.float())
    rate = idle * link.pow(idle_power) + (1.0 - t) * link.pow(guest_power)
    Sample {
      throttle: 100.0 * t,
      bandwidth: 8_000.0 * link,
      dirty_rate: 4e5 * rate * (1.0 + noise * (2.0 * rng.float() - 1.0)),
    }
  })
}

test "a link k times as fast changes no rate by more than k times" (seed: u64) {
  set_time_limit(120s)
  model = fit(draw_tempting_samples(seed)).model
  for percent in 0..100 {
    for megabits in [1e-6, 100.0, 8_000.0, 10_000.0, 25_000.0, 1e6, 1e11] {
      for k in [1.01, 2.0, 90.0] {
        slow = model.dirty_rate(F64(percent), megabits)
        fast = model.dirty_rate(F64(percent), megabits * k)
        expect max(slow, fast) <= k * min(slow, fast) * (1.0 + 1e-9)
      }
    }
  }
}

test "a few samples' line takes the best power from -1 to 1, if theirs is steeper" (seed: u64) {
  power = each(-1.2, 1.2)
  measured = draw_few_samples(seed, [8_000.0, 9_000.0, 11_000.0]).map(sample => Sample {
    ..sample,
    dirty_rate: sample.dirty_rate * (sample.bandwidth / 10_000.0).pow(power),
  })

  if not has_one_bandwidth(measured) and best_line_error(measured, 0.0) > 0.05 {
    scaled_error = least(-1.0, 1.0, link => best_line_error(measured, link))
    if scaled_error <= 0.05 {
      fitted = fit(measured)
      expect_line(fitted, scaled_error)
      expect fitted.typical_error >= scaled_error - 1e-4
    }
  }
}

test "vCPUs that follow the bandwidth too steeply leave the baseline's power to be fitted" {
  (idle_power, guest_power) = each((0.0, 1.5), (-0.5, 1.2), (0.5, -1.5), (0.3, -2.0))
  points = measure(grid, (percent, megabits) => {
    link = megabits / 10_000.0
    link.pow(idle_power) + (1.0 - percent / 100.0) * link.pow(guest_power)
  })
    .map(sample => Point {
      percent: sample.throttle,
      log_bandwidth: (sample.bandwidth / 10_000.0).ln(),
      log_rate: (sample.dirty_rate + quiet_rate).ln(),
    })

  best = fit_terms(points, [:baseline, :guest, :link, :coupling])
  power = best.coefficients.of(:link) + best.coefficients.of(:coupling)
  expect power.is_near(guest_power.clamp(-1.0, 1.0), 1e-12)

  // No other power of the baseline does better, with the vCPUs' where it is.
  var nudged = copy best.coefficients
  nudge = each(-0.001, 0.001)
  nudged.values[Int(Term.link)] += nudge
  nudged.values[Int(Term.coupling)] -= nudge
  expect misfit(points, nudged) > best.misfit
}

// Returns 3 to 6 evenly spread throttles' samples at each bandwidth, with up to 5% noise. They come
// from a valley whose two sides may each be gentle, steep or a cliff.
fn draw_valley(seed: u64, bandwidths: [F64]) -> Samples {
  var rng = random.new(seed), measured = List<Sample>()
  gaps = 2 + rng.below(4)
  bottom = 99.0 * rng.float()
  (fall, rise) = (20.0 * rng.float(), 20.0 * rng.float())
  bend = [0.1, 1.0, 2.0][rng.below(3)]
  link = rng.float() - 0.5
  for bandwidth in bandwidths {
    for i in 0..=gaps {
      throttle = F64(99 * i / gaps)
      side = ((throttle - bottom).abs() / 100.0).pow(bend)
        * if throttle < bottom { fall } else { rise }
      rate = 1e5 * (1.0 + side) * (bandwidth / 10_000.0).pow(link)
      measured.push(Sample { throttle, bandwidth, dirty_rate: rate * (0.95 + 0.1 * rng.float()) })
    }
  }

  measured
}

test "no throttle between the samples promises under half of the lowest one" (seed: u64) {
  set_time_limit(120s)
  bandwidths = each<List<F64>>([10_000.0], [4_000.0, 10_000.0, 25_000.0])
  measured = draw_valley(seed, bandwidths)
  fitted = fit(measured)
  quiet = samples.span(measured, sample => sample.dirty_rate).high / 100.0
  for bandwidth in bandwidths {
    on_link = measured.filter(sample => sample.bandwidth == bandwidth)
    lowest = samples.span(on_link, sample => sample.dirty_rate).low

    // The model may be under that sample by the worst error, which the operator is told of.
    admitted = (lowest + quiet) / fitted.worst_error.exp() - quiet
    for percent in 0..100 {
      expect fitted.model.dirty_rate(F64(percent), bandwidth) >= admitted / 2.0
    }
  }
}

test "two samples give the line through them, at any bandwidth" {
  fitted = fit([
    Sample { throttle: 0.0, bandwidth: 1000.0, dirty_rate: 900.0 },
    Sample { throttle: 50.0, bandwidth: 1000.0, dirty_rate: 500.0 },
  ])
  expect fitted.model.dirty_rate(75.0, each(1000.0, 40_000.0)).is_near(300.0, 1e-6)
}

test "a rate that ignores the throttle is flat, even at 0" {
  rate = each(0.0, 0.25, 70_000.0)
  fitted = fit(measure(grid, (_, _) => rate))
  expect fitted.model.dirty_rate(each(0.0, 99.0), 5_000.0).is_near(rate, 1e-6)
}

// Now and then noise lines up into a slope that no fit could tell from a real one.
test "noise seldom makes a useless throttle look useful" {
  var rng = random.new(1), fooled = 0
  link = each(0.0, 0.2)
  for _ in 0..20 {
    model =
      fit(measure(grid, (_, megabits) => megabits.pow(link) * (0.95 + 0.1 * rng.float()))).model
    if model.dirty_rate(99.0, 5_000.0) < model.dirty_rate(0.0, 5_000.0) { fooled += 1 }
  }

  expect fooled <= 1
}

test "samples of stopped vCPUs are used" {
  fitted = fit(measure([0.0, 50.0, 100.0], (percent, _) => (100.0 - percent).powi(2)))
  expect fitted.model.dirty_rate(80.0, 5_000.0).is_near(400.0, 1e-3)
}

test "samples that disagree are reported as a large error" {
  fitted = fit([
    Sample { throttle: 0.0, bandwidth: 1000.0, dirty_rate: 4000.0 },
    Sample { throttle: 90.0, bandwidth: 1000.0, dirty_rate: 800.0 },
    Sample { throttle: 90.0, bandwidth: 1000.0, dirty_rate: 400.0 },
  ])
  gap = (840.0 / 440.0).ln() / 2.0
  expect fitted.worst_error.is_near(gap, 1e-4)
  expect fitted.typical_error.is_near(gap * (2.0 / 3.0).sqrt(), 1e-4)
}

// The model has a single valley only while its coefficients keep their signs.
test "whatever the samples, the coefficients are finite and keep their signs" (
  readings: [(u8, u8, u16); 5],
) {
  fitted = fit(readings.map(((throttle, bandwidth, rate)) => Sample {
    throttle: F64(throttle % 101),
    bandwidth: F64(bandwidth) + 1.0,
    dirty_rate: F64(rate),
  }))

  for term in Term.all {
    value = fitted.model.coefficients.values[Int(term)]
    expect value.is_finite() and (value >= 0.0 or term.is_bandwidth_power)
  }
}
