// Chooses a throttle for each copy round.
//
// A round that leaves fewer pages makes every later round shorter, and the forecast is a single
// valley. So the quickest plan climbs as fast as it may to the lowest rate that its cap allows, and
// stays there.
part proofs/plan

import ./forecast { Forecast }
import ./migration { Migration, Pages, Throttle, max_throttle }

pub data Round { throttle: Throttle, sent: Pages, left: Pages }

// A late plan fits the budget, but misses the deadline.
pub type Verdict = reachable | late | over_budget

// A plan that isn't reachable is the closest one.
pub data Plan { rounds: List<Round>, verdict: Verdict } where rounds.size > 0

pub fn Plan.is_reachable(self) -> Bool { @verdict is :reachable }

// Returns the pages that are sent while the machine is paused.
pub fn Plan.pages_left(self) -> Pages { @rounds[@rounds.size - 1].left }

// Returns all of the pages that cross the link, including those of the pause.
pub fn Plan.total_pages(self) -> i128 { @rounds.sum(round => i128(round.sent)) + @pages_left() }

// Returns the time that each vCPU is held back: its throttle's share of each round, and the pause.
pub fn Plan.lost_micros(self, migration: Migration) -> i128 {
  throttled = @rounds.sum(round => i128(round.sent) * round.throttle)
  migration.micros_to_send_hundredths(throttled + i128(@pages_left()) * 100)
}

fn next_round(migration: Migration, forecast: Forecast, best: Throttle, previous: Round) -> Round {
  throttle = previous.throttle + min(migration.max_step, best - previous.throttle)
  left = migration.pages_dirtied(previous.left, forecast.rates[throttle])
  Round { throttle, sent: previous.left, left }
}

// The machine starts unthrottled, with all of its memory to send.
spec fn follows_on(migration: Migration, forecast: Forecast, rounds: [Round]) -> Bool {
  every i, round in rounds {
    round.throttle <= migration.max_step + (if i == 0 { 0 } else { rounds[i - 1].throttle })
      and round.sent == (if i == 0 { migration.pages } else { rounds[i - 1].left })
      and round.left == migration.left_after(round.sent, forecast.rates[round.throttle])
  }
}

pub fn quickest(migration: Migration, forecast: Forecast) -> Plan {
  claim never panics
  claim follows_on(migration, forecast, result.rounds)
  claim 1 <= result.rounds.size <= migration.max_rounds

  // The plan ends with the first round that fits, and is over budget only if there isn't one.
  claim every i, round in result.rounds {
    migration.fits_budget(round.left)
      == (result.verdict is not :over_budget and i == result.rounds.size - 1)
  }

  // If it fits, it's reachable just if it meets the deadline.
  claim if result.verdict is not :over_budget {
    result.is_reachable() == migration.meets_deadline(result.total_pages())
  }

  // The workload is never slowed by more than the cap, or than lowers the dirty rate.
  claim every round in result.rounds { round.throttle <= migration.cap }
  claim every round in result.rounds { round.throttle <= forecast.best_up_to(migration.cap) }

  // A round whose rate is no slower than the link, such as one that's too large to count, leaves
  // the whole memory.
  claim every round in result.rounds {
    if forecast.rates[round.throttle] >= migration.bandwidth { round.left == migration.pages }
  }

  // These say which plan it is, for the proof that no other is better.
  claim is_steepest(migration, forecast, result.rounds)
  claim if result.verdict is :over_budget {
    is_soonest_closest(migration, forecast, result.rounds.size, migration.max_rounds)
  }

  best = forecast.best_up_to(migration.cap)
  budget = migration.pages_in_budget()
  var rounds = List<Round>(), useful_rounds = 1
  var previous = Round { throttle: 0, sent: 0, left: migration.pages }
  while rounds.size < migration.max_rounds {
    invariant 1 <= useful_rounds <= max(rounds.size, 1) and rounds.size <= migration.max_rounds

    // `previous` is the latest round, or the state before the first.
    invariant previous.throttle
      == if rounds.is_empty() { 0 } else { rounds[rounds.size - 1].throttle }
    invariant previous.left
      == if rounds.is_empty() { migration.pages } else { rounds[rounds.size - 1].left }

    invariant is_steepest(migration, forecast, rounds)
    invariant previous.throttle == steepest_throttle(migration, forecast, rounds.size)
    invariant if rounds.size > 0 {
      is_soonest_closest(migration, forecast, useful_rounds, rounds.size)
    }

    proof steepest_never_grows(migration, forecast, rounds.size, rounds.size + 1)
    round = next_round(migration, forecast, best, previous)
    rounds.push(round)
    if round.left <= budget {
      var plan = Plan { rounds, verdict: :reachable }
      if not migration.is_in_time(plan.total_pages()) { plan.verdict = :late }
      return plan
    }

    if round.left < round.sent {
      useful_rounds = rounds.size
    } else if round.throttle == previous.throttle {
      proof stall_lasts(migration, forecast, rounds.size, migration.max_rounds)
      break  // Every later round would be the same as this one.
    }

    previous = round
  }

  rounds.truncate(useful_rounds)
  Plan { rounds, verdict: :over_budget }
}

// Returns whether the quickest plan is reachable. Under a low cap it can be far longer than the
// plan that's shown, so this keeps none of its rounds, and stops at the deadline.
fn is_within_reach(migration: Migration, forecast: Forecast) -> Bool {
  claim result == steepest_ever_gets_there(migration, forecast)

  best = forecast.best_up_to(migration.cap)
  budget = migration.pages_in_budget()
  var previous = Round { throttle: 0, sent: 0, left: migration.pages }
  var total = i128(migration.pages)
  for done in 0..migration.max_rounds {
    invariant previous.throttle == steepest_throttle(migration, forecast, done)
    invariant previous.left == steepest_left(migration, forecast, done)
    invariant total == steepest_total(migration, forecast, done)
    invariant every rounds in 1..=done { not steepest_gets_there(migration, forecast, rounds) }

    round = next_round(migration, forecast, best, previous)
    total += round.left
    prove total == steepest_total(migration, forecast, done + 1)
    if not migration.is_in_time(total) {
      proof late_stays_late(migration, forecast, done + 1)
      return false
    }

    if round.left <= budget { return true }

    if round.left == round.sent and round.throttle == previous.throttle {
      proof stalled_stays_over_budget(migration, forecast, done + 1)
      return false
    }

    previous = round
  }

  false
}

// Returns the lowest cap under which the migration is reachable, whatever its own cap is. A higher
// cap allows every plan that a lower one does, so it's found by halving.
fn lowest_cap(migration: Migration, forecast: Forecast) -> Throttle? {
  claim every cap: Throttle {
    steepest_ever_gets_there(migration.with_cap(cap), forecast)
      == (result is some(lowest) and lowest <= cap)
  }

  var low = 0, high = max_throttle + 1
  while low < high {
    invariant 0 <= low <= high <= 100
    invariant every cap: Throttle {
      if steepest_ever_gets_there(migration.with_cap(cap), forecast) {
        cap >= low
      } else {
        cap < high
      }
    }

    middle = (low + high) / 2
    proof higher_caps_get_there(migration, forecast, middle)
    if is_within_reach(migration.with_cap(middle), forecast) {
      high = middle
    } else {
      low = middle + 1
    }
  }

  Throttle.of(low)
}

// Returns the plan to show. That's the quickest, unless a lower cap would still meet a deadline.
pub fn choose(migration: Migration, forecast: Forecast) -> Plan {
  claim follows_on(migration, forecast, result.rounds)
  claim 1 <= result.rounds.size <= migration.max_rounds

  // It ends with the first round that fits, and is reachable just if there's one and it's in time.
  claim every i, round in result.rounds {
    migration.fits_budget(round.left)
      == (result.verdict is not :over_budget and i == result.rounds.size - 1)
  }

  claim result.is_reachable()
    == (migration.fits_budget(result.pages_left())
      and migration.meets_deadline(result.total_pages()))

  // Not even the closest plan goes above the cap, or harder than lowers the dirty rate.
  claim every round in result.rounds { round.throttle <= migration.cap }
  claim every round in result.rounds { round.throttle <= forecast.best_up_to(migration.cap) }

  // A round whose rate is no slower than the link, such as one that's too large to count, leaves
  // the whole memory.
  claim every round in result.rounds {
    if forecast.rates[round.throttle] >= migration.bandwidth { round.left == migration.pages }
  }

  // Only a deadline that's met makes it any other plan than the quickest.
  claim if migration.deadline is none or not result.is_reachable() {
    result == quickest(migration, forecast)
  }

  // This is for the proofs about rivals and caps.
  claim result.is_reachable() == steepest_ever_gets_there(migration, forecast)

  proof quickest_gets_there(migration, forecast)
  if migration.deadline is not none
      and lowest_cap(migration, forecast) is some(cap)
      and cap < migration.cap {
    quickest(migration.with_cap(cap), forecast)
  } else {
    quickest(migration, forecast)
  }
}

// Returns the lowest cap that would do, if the migration's own is all that makes it unreachable.
pub fn suggested_cap(migration: Migration, forecast: Forecast) -> Throttle? {
  if migration.cap == max_throttle { return none }

  cap = try lowest_cap(migration, forecast)
  if cap > migration.cap { cap } else { none }
}

// A rival is any list of throttles within the limits, which needn't stop once it fits the budget.
pub spec fn is_allowed(migration: Migration, rival: [Throttle]) -> Bool {
  1 <= rival.size <= migration.max_rounds and keeps_step_and_cap(migration, rival)
}

spec fn keeps_step_and_cap(migration: Migration, rival: [Throttle]) -> Bool {
  every i, throttle in rival {
    throttle <= migration.max_step + (if i == 0 { 0 } else { rival[i - 1] })
      and throttle <= migration.cap
  }
}

// The pages that a rival leaves for its pause.
pub spec fn rival_left(migration: Migration, forecast: Forecast, rival: [Throttle]) -> Int {
  claim 0 <= result <= migration.pages

  last = rival.last() else return migration.pages
  migration.left_after(
    rival_left(migration, forecast, rival[..rival.size - 1]),
    forecast.rates[last],
  )
}

// The pages that a rival sends in its rounds and its pause. The link's speed is fixed, so this
// stands for its total time.
spec fn rival_total(migration: Migration, forecast: Forecast, rival: [Throttle]) -> Int {
  if rival.is_empty() { return migration.pages }
  rival_total(migration, forecast, rival[..rival.size - 1]) + rival_left(migration, forecast, rival)
}

// The rival fits the budget and meets any deadline.
pub spec fn gets_there(migration: Migration, forecast: Forecast, rival: [Throttle]) -> Bool {
  migration.fits_budget(rival_left(migration, forecast, rival))
    and migration.meets_deadline(rival_total(migration, forecast, rival))
}

pub proof fn no_rival_is_better(migration: Migration, forecast: Forecast, rival: [Throttle]) {
  require is_allowed(migration, rival)

  spec plan = quickest(migration, forecast)
  spec left = rival_left(migration, forecast, rival)
  spec is_as_quick = plan.total_pages() <= rival_total(migration, forecast, rival)

  // If any plan fits the budget, ours does, and no later.
  claim if migration.fits_budget(left) { plan.verdict is not :over_budget and is_as_quick }

  // Otherwise none comes closer than ours, or as close in less time.
  claim if plan.verdict is :over_budget {
    plan.pages_left() < left or (plan.pages_left() == left and is_as_quick)
  }

  steepest_beats(migration, forecast, rival)
  total_is_steepest(migration, forecast, plan.rounds)
  steepest_never_grows(migration, forecast, rival.size, migration.max_rounds)
  if plan.rounds.size <= rival.size {
    total_never_shrinks(migration, forecast, plan.rounds.size, rival.size)
  } else {
    steepest_never_grows(migration, forecast, rival.size, plan.rounds.size - 1)

    // A shorter rival leaves at least what ours did at that point, when ours still had to go on.
    prove plan.rounds[rival.size - 1].left <= left
  }
}

// No plan meets a deadline with a lower highest throttle than ours, or sooner with the same one.
pub proof fn no_rival_is_gentler(
  migration: Migration,
  forecast: Forecast,
  rival: [Throttle],
  highest: Throttle,
) {
  require is_allowed(migration, rival) and gets_there(migration, forecast, rival)
  require every throttle in rival { throttle <= highest }

  spec plan = choose(migration, forecast)
  claim plan.is_reachable()
  claim if migration.deadline is not none {
    every round in plan.rounds { round.throttle <= highest }
  }

  claim if any round in plan.rounds { round.throttle >= highest } {
    plan.total_pages() <= rival_total(migration, forecast, rival)
  }

  capped = migration.with_cap(min(highest, migration.cap))
  no_rival_is_better(migration, forecast, rival)
  no_rival_is_better(capped, forecast, rival)
  steepest_beats(capped, forecast, rival)
  prove steepest_gets_there(capped, forecast, rival.size)
  if migration.deadline is not none {
    lowest = lowest_cap(migration, forecast) else 99
    prove plan == quickest(migration.with_cap(lowest), forecast)
  }
}

// A suggested cap is reachable, and no lower one is. If there's none, raising the cap doesn't help.
pub proof fn suggestion_is_lowest(migration: Migration, forecast: Forecast, cap: Throttle) {
  spec is_reachable = choose(migration, forecast).is_reachable()
  spec would_be = choose(migration.with_cap(cap), forecast).is_reachable()
  claim if suggested_cap(migration, forecast) is some(suggested) {
    not is_reachable and suggested > migration.cap and would_be == (cap >= suggested)
  } else {
    is_reachable or not would_be
  }
}
