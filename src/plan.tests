import random
import ./forecast { Rates }
import ./helpers { base_job, page_bits, rates_by }

const job = Migration { ..base_job, pages: 8_000, max_step: 25 }

// Builds a forecast from rates in pages per second.
fn valley(rate_at: fn(Int) -> Int) -> Forecast {
  Forecast(rates_by(throttle => rate_at(throttle) * page_bits))
}

// The machine dirties `unthrottled` pages a second, less the share that its throttle withholds.
fn proportional(unthrottled: Int) -> Forecast {
  valley(throttle => unthrottled * (100 - throttle) / 100)
}

fn Plan.steps(self) -> List<(Int, Int)> { @rounds.map(round => (round.throttle, round.left)) }

test "a plan climbs by whole steps, and ends with the first round that fits" {
  plan = quickest(job, proportional(1_000))
  expect plan.steps() == [(25, 6_000), (50, 3_000), (75, 750), (99, 8)]
  expect plan.is_reachable() and plan.total_pages() == 17_758
}

test "a pause of exactly the budget fits" {
  expect quickest(Migration { ..job, downtime: 750ms }, proportional(1_000)).rounds.size == 3
  expect quickest(Migration { ..job, downtime: 750ms - 1us }, proportional(1_000)).rounds.size == 4
}

test "a plan goes on through rounds that gain nothing, to a throttle that does" {
  plan = quickest(job, proportional(8_000))
  expect plan.steps() == [(25, 8_000), (50, 8_000), (75, 8_000), (99, 640), (99, 52)]
}

test "a plan stops climbing where more throttle would dirty more" {
  plan = quickest(job, valley(throttle => 200 + (throttle - 40).abs() * 20))
  expect plan.steps() == [(25, 4_000), (40, 800), (40, 160)]
}

test "memory that already fits the budget gets one round" {
  plan = quickest(Migration { ..job, pages: 100 }, proportional(8_000))
  expect plan.is_reachable() and plan.steps() == [(25, 100)]
}

test "the last round that's allowed can be the one that fits" {
  expect quickest(Migration { ..job, max_rounds: 4 }, proportional(1_000)).is_reachable()
  closest = quickest(Migration { ..job, max_rounds: 3 }, proportional(1_000))
  expect not closest.is_reachable() and closest.steps() == [(25, 6_000), (50, 3_000), (75, 750)]
}

test "the closest plan has no rounds that gain nothing at its end" {
  endless = Migration { ..job, max_rounds: Int.max_value(), max_step: Int.max_value() }
  hopeless = quickest(endless, proportional(100_000))
  expect not hopeless.is_reachable() and hopeless.steps() == [(99, 8_000)]

  no_pause = quickest(Migration { ..endless, downtime: 0s }, proportional(1_000))
  expect not no_pause.is_reachable() and no_pause.steps() == [(99, 80), (99, 1)]
}

test "a step of 0 never throttles" {
  plan = quickest(Migration { ..job, max_step: 0 }, proportional(100))
  expect plan.steps() == [(0, 800), (0, 80)]
}

test "a plan stops climbing at its cap" {
  plan = quickest(Migration { ..job, cap: 60 }, proportional(1_000))
  expect plan.steps() == [(25, 6_000), (50, 3_000), (60, 1_200), (60, 480), (60, 192)]
  expect quickest(Migration { ..job, cap: 0 }, proportional(100)).steps() == [(0, 800), (0, 80)]
}

test "a plan doesn't throttle for a gain that's beyond its cap" {
  cliff = valley(throttle => if throttle <= 50 { 100 } else { 10 })
  expect quickest(Migration { ..job, cap: 50 }, cliff).steps() == [(0, 800), (0, 80)]
}

test "a total time of exactly the deadline is in time" {
  (deadline, verdict) =
    each((17_758ms, Verdict.reachable), (17_758ms - 1us, Verdict.late), (0s, Verdict.late))
  plan = quickest(Migration { ..job, deadline }, proportional(1_000))
  expect plan.verdict == verdict and plan.rounds == quickest(job, proportional(1_000)).rounds
}

test "a deadline changes nothing if no plan fits the budget" {
  short = Migration { ..job, max_rounds: 3 }
  expect quickest(Migration { ..short, deadline: each(0s, 1h) }, proportional(1_000))
    == quickest(short, proportional(1_000))
}

test "a deadline gets the lowest cap that meets it" {
  (deadline, cap) = each((17_758ms, 99), (17_765ms, 98), (18_872ms, 60), (18_872ms - 1us, 61))
  plan = choose(Migration { ..job, deadline }, proportional(1_000))
  expect plan == quickest(Migration { ..job, cap }, proportional(1_000))
}

// At 0%, a round gains only 30 billionths, so that plan has hundreds of millions of rounds.
test "a cap whose plan is very long isn't followed past the deadline" {
  huge = Migration { ..job, pages: 1 << 40, max_rounds: Int.max_value(), deadline: 1_000_000h }
  cliff = Forecast(rates_by(throttle => if throttle == 0 { huge.bandwidth - 1 } else { 0 }))
  expect choose(huge, cliff).steps() == [(1, 0)]
}

test "the guest loses each round's throttled share, and all of the pause" {
  expect quickest(job, proportional(1_000)).lost_micros(job) == 8_000_500
  expect quickest(Migration { ..job, max_step: 0 }, proportional(100)).lost_micros(job) == 80_000
}

// A page takes a third of a microsecond here, so rounding each part up would give 3.
test "the loss is rounded up once" {
  fast = Migration { ..job, bandwidth: 3_000_000 * page_bits }
  (second_throttle, micros) = each((1, 1), (50, 1), (51, 2))
  rounds: List<Round> = [
    Round { throttle: 50, sent: 2, left: 2 },
    Round { throttle: second_throttle, sent: 2, left: 1 },
  ]
  expect Plan { rounds, verdict: :reachable }.lost_micros(fast) == micros
}

// Outcomes sort from best to worst: the pages over the budget, and then all the pages sent.
data Outcome { excess: Int, total: Int }
Outcome is Ordered

// A world that's small enough to try every plan in. Its rates are in pages per second.
data World { pages: Int, budget: Int, step: Int, cap: Int, rates: Rates }

fn World.best_outcome(self, throttle_before: Int, sent: Int, rounds: Int) -> Outcome {
  var outcomes = List<Outcome>()
  for throttle in 0..=min(throttle_before + @step, @cap) {
    left = min((sent * @rates[throttle]).ceil_div(1_000), @pages)
    outcomes.push(Outcome { excess: max(left - @budget, 0), total: sent + left })
    if left > @budget and rounds > 1 {
      rest = @best_outcome(throttle, left, rounds - 1)
      outcomes.push(Outcome { ..rest, total: sent + rest.total })
    }
  }

  outcomes.min() else panic("a throttle of 0 is always allowed")
}

table Limits | step: Int | rounds: Int {
  fixed      | 0         | 6
  creeping   | 1         | 6
  gentle     | 3         | 4
  brisk      | 20        | 2
  free       | 99        | 1
}

test "no plan is better, of all that the limits allow" (
  limits: Limits,
  pages: u16,
  budget: u8,
  bottom: Throttle,
  lowest: u8,
  slope: u8,
  drawn_cap: Throttle,
) {
  cap = each(99, drawn_cap, drawn_cap % 10)
  rates = rates_by(throttle => Int(lowest) * 5 + (throttle - bottom).abs() * slope / 4)
  world = World { pages: Int(pages) + 1, budget, step: limits.step, cap, rates }
  migration = Migration {
    ..job,
    pages: world.pages,
    downtime: Duration.from_ms(budget),
    max_step: limits.step,
    max_rounds: limits.rounds,
    cap,
  }

  plan = quickest(migration, valley(throttle => world.rates[throttle]))
  best = world.best_outcome(0, world.pages, limits.rounds)
  expect plan.is_reachable() == (best.excess == 0)
  expect max(plan.pages_left() - budget, 0) == best.excess and plan.total_pages() == best.total
  expect plan.rounds.all(round => round.throttle <= cap)
}

// How a plan that fits the budget turns out. These sort from gentlest to hardest, and then by time.
data Success { highest: Int, total: Int }
Success is Ordered

// Returns every plan that fits the budget, of those that begin as `so_far` does.
fn World.successes(
  self,
  so_far: Success,
  throttle_before: Int,
  sent: Int,
  rounds: Int,
) -> List<Success> {
  var found = List<Success>()
  for throttle in 0..=min(throttle_before + @step, @cap) {
    left = min((sent * @rates[throttle]).ceil_div(1_000), @pages)
    next = Success { highest: max(so_far.highest, throttle), total: so_far.total + left }
    if left <= @budget {
      found.push(next)
    } else if rounds > 1 {
      found.append(@successes(next, throttle, left, rounds - 1))
    }
  }

  found
}

test "a deadline's plan and a suggested cap are the gentlest, of all plans" (
  limits: Limits,
  seed: u64,
) {
  var rng = random.new(seed)
  (bottom, lowest, slope, terrace) =
    (rng.below(100), rng.below(300), rng.below(40), 1 + rng.below(4))
  rates = rates_by(throttle => lowest + (throttle - bottom).abs() / terrace * slope)
  world = World {
    pages: 1 + rng.below(1_000),
    budget: rng.below(300),
    step: limits.step,
    cap: 99,
    rates,
  }

  successes =
    world.successes(Success { highest: 0, total: world.pages }, 0, world.pages, limits.rounds)

  // The deadline and the cap are just what some plan needs, or just short of it.
  model = rng.choice(successes) else Success { highest: 50, total: 1_000 }
  deadline_ms = model.total - each(0, 1)
  cap = each(99, model.highest, max(model.highest - 1, 0))
  migration = Migration {
    ..job,
    pages: world.pages,
    downtime: Duration.from_ms(world.budget),
    max_step: limits.step,
    max_rounds: limits.rounds,
    cap,
    deadline: Duration.from_ms(deadline_ms),
  }

  forecast = valley(throttle => rates[throttle])
  plan = choose(migration, forecast)
  highest = plan.rounds.map(round => round.throttle).max() else panic("a plan has a round")
  allowed = successes.filter(success => success.highest <= cap)
  needed = successes.filter(success => success.total <= deadline_ms).min()?.highest
  expect suggested_cap(migration, forecast)
    == if needed is some(higher) and higher > cap { needed } else { none }
  if allowed.filter(success => success.total <= deadline_ms).min() is some(gentlest) {
    expect plan.is_reachable()
      and highest == gentlest.highest
      and plan.total_pages() == gentlest.total
  } else if allowed.map(success => success.total).min() is some(total) {
    expect plan.verdict == :late and highest <= cap and plan.total_pages() == total
  } else {
    expect plan.verdict == :over_budget
      and plan == choose(Migration { ..migration, deadline: none }, forecast)
  }
}
