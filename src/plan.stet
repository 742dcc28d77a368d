// Chooses a throttle for each copy round.
//
// A round that leaves fewer pages makes every later round shorter, and the forecast is a single
// valley. So the quickest plan climbs as fast as it may to the lowest rate that its cap allows, and
// stays there.
part proofs/plan, proofs/steepest

import ./forecast { Forecast }
import ./migration { Migration, Pages, Throttle, max_throttle }

pub data Round { throttle: Throttle, sent: Pages, left: Pages }

// A late plan fits the budget, but misses the deadline.
pub type Verdict = reachable | late | over_budget

// A plan that isn't reachable is the closest one.
pub data Plan { rounds: List<Round>, verdict: Verdict } where rounds.size > 0

pub fn Plan.is_reachable(self) -> Bool { @verdict is :reachable }

// Returns the pages that are sent while the machine is paused.
pub fn Plan.pages_left(self) -> Pages { @rounds[@rounds.size - 1].left }

// Returns all of the pages that cross the link, including those of the pause.
pub fn Plan.total_pages(self) -> i128 { @rounds.sum(round => i128(round.sent)) + @pages_left() }

// Returns the time that each vCPU is held back: its throttle's share of each round, and the pause.
pub fn Plan.lost_micros(self, migration: Migration) -> i128 {
  throttled = @rounds.sum(round => i128(round.sent) * round.throttle)
  migration.micros_to_send_hundredths(throttled + i128(@pages_left()) * 100)
}

fn next_round(migration: Migration, forecast: Forecast, best: Throttle, previous: Round) -> Round {
  throttle = previous.throttle + min(migration.max_step, best - previous.throttle)
  left = migration.pages_dirtied(previous.left, forecast.rates[throttle])
  Round { throttle, sent: previous.left, left }
}

pub fn quickest(migration: Migration, forecast: Forecast) -> Plan {
  claim never panics
  claim follows_on(migration, forecast, result.rounds)
  claim 1 <= result.rounds.size <= migration.max_rounds

  // The plan ends with the first round that fits, and is over budget only if there isn't one.
  claim every i, round in result.rounds {
    migration.fits_budget(round.left)
      == (result.verdict is not :over_budget and i == result.rounds.size - 1)
  }

  // If it fits, it's reachable just if it meets the deadline.
  claim if result.verdict is not :over_budget {
    result.is_reachable() == migration.meets_deadline(result.total_pages())
  }

  // The workload is never slowed by more than the cap, or than lowers the dirty rate.
  claim every round in result.rounds { round.throttle <= migration.cap }
  claim every round in result.rounds { round.throttle <= forecast.best_up_to(migration.cap) }

  // A round whose rate is no slower than the link, such as one that's too large to count, leaves
  // the whole memory.
  claim every round in result.rounds {
    if forecast.rates[round.throttle] >= migration.bandwidth { round.left == migration.pages }
  }

  // These say which plan it is, for the proof that no other is better.
  claim is_steepest(migration, forecast, result.rounds)
  claim if result.verdict is :over_budget {
    is_soonest_closest(migration, forecast, result.rounds.size, migration.max_rounds)
  }

  best = forecast.best_up_to(migration.cap)
  budget = migration.pages_in_budget()
  var rounds = List<Round>(), useful_rounds = 1
  var previous = Round { throttle: 0, sent: 0, left: migration.pages }
  while rounds.size < migration.max_rounds {
    invariant 1 <= useful_rounds <= max(rounds.size, 1) and rounds.size <= migration.max_rounds

    // `previous` is the latest round, or the state before the first.
    invariant previous.throttle
      == if rounds.is_empty() { 0 } else { rounds[rounds.size - 1].throttle }
    invariant previous.left
      == if rounds.is_empty() { migration.pages } else { rounds[rounds.size - 1].left }

    invariant is_steepest(migration, forecast, rounds)
    invariant previous.throttle == steepest_throttle(migration, forecast, rounds.size)
    invariant if rounds.size > 0 {
      is_soonest_closest(migration, forecast, useful_rounds, rounds.size)
    }

    proof steepest_never_grows(migration, forecast, rounds.size, rounds.size + 1)
    round = next_round(migration, forecast, best, previous)
    rounds.push(round)
    if round.left <= budget {
      var plan = Plan { rounds, verdict: :reachable }
      if not migration.is_in_time(plan.total_pages()) { plan.verdict = :late }
      return plan
    }

    if round.left < round.sent {
      useful_rounds = rounds.size
    } else if round.throttle == previous.throttle {
      proof stall_lasts(migration, forecast, rounds.size, migration.max_rounds)
      break  // Every later round would be the same as this one.
    }

    previous = round
  }

  rounds.truncate(useful_rounds)
  Plan { rounds, verdict: :over_budget }
}

// Returns whether the quickest plan is reachable. Under a low cap it can be far longer than the
// plan that's shown, so this keeps none of its rounds, and stops at the deadline.
fn is_within_reach(migration: Migration, forecast: Forecast) -> Bool {
  claim result == steepest_ever_gets_there(migration, forecast)

  best = forecast.best_up_to(migration.cap)
  budget = migration.pages_in_budget()
  var previous = Round { throttle: 0, sent: 0, left: migration.pages }
  var total = i128(migration.pages)
  for done in 0..migration.max_rounds {
    invariant previous.throttle == steepest_throttle(migration, forecast, done)
    invariant previous.left == steepest_left(migration, forecast, done)
    invariant total == steepest_total(migration, forecast, done)
    invariant every rounds in 1..=done { not steepest_gets_there(migration, forecast, rounds) }

    round = next_round(migration, forecast, best, previous)
    total += round.left
    prove total == steepest_total(migration, forecast, done + 1)
    if not migration.is_in_time(total) {
      proof late_stays_late(migration, forecast, done + 1)
      return false
    }

    if round.left <= budget { return true }

    if round.left == round.sent and round.throttle == previous.throttle {
      proof stalled_stays_over_budget(migration, forecast, done + 1)
      return false
    }

    previous = round
  }

  false
}

// Returns the lowest cap under which the migration is reachable, whatever its own cap is. A higher
// cap allows every plan that a lower one does, so it's found by halving.
fn lowest_cap(migration: Migration, forecast: Forecast) -> Throttle? {
  claim every cap: Throttle {
    steepest_ever_gets_there(migration.with_cap(cap), forecast)
      == (result is some(lowest) and lowest <= cap)
  }

  var low = 0, high = max_throttle + 1
  while low < high {
    invariant 0 <= low <= high <= 100
    invariant every cap: Throttle {
      if steepest_ever_gets_there(migration.with_cap(cap), forecast) {
        cap >= low
      } else {
        cap < high
      }
    }

    middle = (low + high) / 2
    proof one_cap_settles_one_side(migration, forecast, middle)
    if is_within_reach(migration.with_cap(middle), forecast) {
      high = middle
    } else {
      low = middle + 1
    }
  }

  Throttle.of(low)
}

// Returns the plan to show. That's the quickest, unless a lower cap would still meet a deadline.
pub fn choose(migration: Migration, forecast: Forecast) -> Plan {
  claim follows_on(migration, forecast, result.rounds)
  claim 1 <= result.rounds.size <= migration.max_rounds

  // It ends with the first round that fits, and is reachable just if there's one and it's in time.
  claim every i, round in result.rounds {
    migration.fits_budget(round.left)
      == (result.verdict is not :over_budget and i == result.rounds.size - 1)
  }

  claim result.is_reachable()
    == (migration.fits_budget(result.pages_left())
      and migration.meets_deadline(result.total_pages()))

  // Not even the closest plan goes above the cap, or harder than lowers the dirty rate.
  claim every round in result.rounds { round.throttle <= migration.cap }
  claim every round in result.rounds { round.throttle <= forecast.best_up_to(migration.cap) }

  // A round whose rate is no slower than the link, such as one that's too large to count, leaves
  // the whole memory.
  claim every round in result.rounds {
    if forecast.rates[round.throttle] >= migration.bandwidth { round.left == migration.pages }
  }

  // Only a deadline that's met makes it any other plan than the quickest.
  claim if migration.deadline is none or not result.is_reachable() {
    result == quickest(migration, forecast)
  }

  // This is for the proofs about rivals and caps.
  claim result.is_reachable() == steepest_ever_gets_there(migration, forecast)

  proof quickest_gets_there(migration, forecast)
  if migration.deadline is not none
      and lowest_cap(migration, forecast) is some(cap)
      and cap < migration.cap {
    quickest(migration.with_cap(cap), forecast)
  } else {
    quickest(migration, forecast)
  }
}

// Returns the lowest cap that would do, if the migration's own is all that makes it unreachable.
pub fn suggested_cap(migration: Migration, forecast: Forecast) -> Throttle? {
  if migration.cap == max_throttle { return none }

  cap = try lowest_cap(migration, forecast)
  if cap > migration.cap { cap } else { none }
}
