// The steepest plan climbs to the best throttle under its cap as fast as it may, and never stops.
// After any number of rounds, it has left no more pages than a rival, and has sent no more.
part of plan

spec fn steepest_throttle(migration: Migration, forecast: Forecast, rounds: Int) -> Int {
  claim 0 <= result <= forecast.best_up_to(migration.cap)

  if rounds <= 0 { return 0 }
  min(
    steepest_throttle(migration, forecast, rounds - 1) + migration.max_step,
    forecast.best_up_to(migration.cap),
  )
}

spec fn steepest_left(migration: Migration, forecast: Forecast, rounds: Int) -> Int {
  claim 0 <= result <= migration.pages

  if rounds <= 0 { return migration.pages }
  rate = forecast.rates[steepest_throttle(migration, forecast, rounds)]
  migration.left_after(steepest_left(migration, forecast, rounds - 1), rate)
}

spec fn steepest_total(migration: Migration, forecast: Forecast, rounds: Int) -> Int {
  if rounds <= 0 { return migration.pages }
  steepest_total(migration, forecast, rounds - 1) + steepest_left(migration, forecast, rounds)
}

spec fn is_steepest(migration: Migration, forecast: Forecast, rounds: [Round]) -> Bool {
  every i, round in rounds {
    round.sent == steepest_left(migration, forecast, i)
      and round.left == steepest_left(migration, forecast, i + 1)
  }
}

// The steepest plan gains nothing between `rounds` and `limit`, but did in the round before.
spec fn is_soonest_closest(
  migration: Migration,
  forecast: Forecast,
  rounds: Int,
  limit: Int,
) -> Bool {
  left = steepest_left(migration, forecast, rounds)
  left == steepest_left(migration, forecast, limit)
    and (rounds == 1 or left < steepest_left(migration, forecast, rounds - 1))
}

proof fn less_leaves_less(
  migration: Migration,
  sent: Int,
  rate: Int,
  more_sent: Int,
  more_rate: Int,
) {
  require 0 <= sent <= more_sent, 0 <= rate <= more_rate
  claim migration.left_after(sent, rate) <= migration.left_after(more_sent, more_rate)
}

proof fn steepest_never_grows(migration: Migration, forecast: Forecast, earlier: Int, later: Int) {
  require 0 <= earlier <= later
  claim steepest_left(migration, forecast, later) <= steepest_left(migration, forecast, earlier)
  decreases later

  if 0 < earlier < later {
    steepest_never_grows(migration, forecast, earlier, later - 1)
    steepest_never_grows(migration, forecast, later - 2, later - 1)
  }
}

proof fn total_never_shrinks(migration: Migration, forecast: Forecast, earlier: Int, later: Int) {
  require 0 <= earlier <= later
  claim steepest_total(migration, forecast, earlier) <= steepest_total(migration, forecast, later)
}

// Once a round changes neither the throttle nor the pages left, no later one does.
proof fn stall_lasts(migration: Migration, forecast: Forecast, stalled: Int, later: Int) {
  require 1 <= stalled <= later
  require steepest_throttle(migration, forecast, stalled)
    == steepest_throttle(migration, forecast, stalled - 1)
  require steepest_left(migration, forecast, stalled)
    == steepest_left(migration, forecast, stalled - 1)
  claim steepest_left(migration, forecast, later) == steepest_left(migration, forecast, stalled)
  decreases later - stalled

  if stalled < later { stall_lasts(migration, forecast, stalled + 1, later) }
}

proof fn total_is_steepest(migration: Migration, forecast: Forecast, rounds: [Round]) {
  require is_steepest(migration, forecast, rounds)
  claim rounds.sum(round => i128(round.sent)) + steepest_left(migration, forecast, rounds.size)
    == steepest_total(migration, forecast, rounds.size)

  if rounds.size > 0 {
    total_is_steepest(migration, forecast, rounds[..rounds.size - 1])
  }
}

proof fn steepest_beats(migration: Migration, forecast: Forecast, rival: [Throttle]) {
  require keeps_step_and_cap(migration, rival)
  claim steepest_left(migration, forecast, rival.size) <= rival_left(migration, forecast, rival)
  claim steepest_total(migration, forecast, rival.size) <= rival_total(migration, forecast, rival)
  claim if rival.last() is some(last) {
    min(last, forecast.best_up_to(migration.cap))
      <= steepest_throttle(migration, forecast, rival.size)
  }

  if rival.last() is some(last) {
    before = rival[..rival.size - 1]
    steepest_beats(migration, forecast, before)
    less_leaves_less(
      migration,
      steepest_left(migration, forecast, before.size),
      forecast.rates[steepest_throttle(migration, forecast, rival.size)],
      rival_left(migration, forecast, before),
      forecast.rates[last],
    )
  }
}

spec fn steepest_gets_there(migration: Migration, forecast: Forecast, rounds: Int) -> Bool {
  migration.fits_budget(steepest_left(migration, forecast, rounds))
    and migration.meets_deadline(steepest_total(migration, forecast, rounds))
}

spec fn steepest_ever_gets_there(migration: Migration, forecast: Forecast) -> Bool {
  any rounds in 1..=migration.max_rounds { steepest_gets_there(migration, forecast, rounds) }
}

proof fn late_stays_late(migration: Migration, forecast: Forecast, late: Int) {
  require late >= 0 and not migration.meets_deadline(steepest_total(migration, forecast, late))
  claim every later in late..=migration.max_rounds {
    not steepest_gets_there(migration, forecast, later)
  } by {
    total_never_shrinks(migration, forecast, late, later)
  }
}

proof fn stalled_stays_over_budget(migration: Migration, forecast: Forecast, stalled: Int) {
  require stalled >= 1 and not migration.fits_budget(steepest_left(migration, forecast, stalled))
  require steepest_throttle(migration, forecast, stalled)
    == steepest_throttle(migration, forecast, stalled - 1)
  require steepest_left(migration, forecast, stalled)
    == steepest_left(migration, forecast, stalled - 1)
  claim every later in stalled..=migration.max_rounds {
    not steepest_gets_there(migration, forecast, later)
  } by {
    stall_lasts(migration, forecast, stalled, later)
  }
}

proof fn quickest_gets_there(migration: Migration, forecast: Forecast) {
  spec plan = quickest(migration, forecast)
  claim plan.is_reachable() == steepest_ever_gets_there(migration, forecast)

  size = plan.rounds.size
  total_is_steepest(migration, forecast, plan.rounds)

  match plan.verdict {
    :reachable => {}
    :late => late_stays_late(migration, forecast, size)
    :over_budget => {
      prove every rounds in 1..=migration.max_rounds {
        not steepest_gets_there(migration, forecast, rounds)
      } by {
        steepest_never_grows(migration, forecast, rounds, migration.max_rounds)
      }
    }
  }
}

proof fn higher_cap_is_no_worse(
  migration: Migration,
  forecast: Forecast,
  low: Throttle,
  high: Throttle,
  rounds: Int,
) {
  require low <= high and rounds >= 0

  spec gentle = migration.with_cap(low)
  spec hard = migration.with_cap(high)
  claim steepest_throttle(gentle, forecast, rounds) <= steepest_throttle(hard, forecast, rounds)
  claim steepest_left(hard, forecast, rounds) <= steepest_left(gentle, forecast, rounds)
  claim steepest_total(hard, forecast, rounds) <= steepest_total(gentle, forecast, rounds)

  decreases rounds

  if rounds > 0 {
    higher_cap_is_no_worse(migration, forecast, low, high, rounds - 1)
    less_leaves_less(
      migration,
      steepest_left(hard, forecast, rounds - 1),
      forecast.rates[steepest_throttle(hard, forecast, rounds)],
      steepest_left(gentle, forecast, rounds - 1),
      forecast.rates[steepest_throttle(gentle, forecast, rounds)],
    )
  }
}

proof fn raising_the_cap_still_gets_there(
  migration: Migration,
  forecast: Forecast,
  low: Throttle,
  high: Throttle,
) {
  require low <= high
  claim if steepest_ever_gets_there(migration.with_cap(low), forecast) {
    steepest_ever_gets_there(migration.with_cap(high), forecast)
  }

  prove every rounds in 1..=migration.max_rounds {
    if steepest_gets_there(migration.with_cap(low), forecast, rounds) {
      steepest_gets_there(migration.with_cap(high), forecast, rounds)
    }
  } by {
    higher_cap_is_no_worse(migration, forecast, low, high, rounds)
  }
}

// If the tried cap gets there, so does every higher one. If it doesn't, nor does any lower one.
proof fn one_cap_settles_one_side(migration: Migration, forecast: Forecast, tried: Throttle) {
  claim every cap: Throttle {
    if steepest_ever_gets_there(migration.with_cap(min(cap, tried)), forecast) {
      steepest_ever_gets_there(migration.with_cap(max(cap, tried)), forecast)
    }
  } by {
    raising_the_cap_still_gets_there(migration, forecast, min(cap, tried), max(cap, tried))
  }
}
