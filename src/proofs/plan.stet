// What a valid plan is, and that no other within the limits is better than ours. The lemmas that
// these proofs rest on are in steepest.stet.
part of plan

// The machine starts unthrottled, with all of its memory to send.
spec fn follows_on(migration: Migration, forecast: Forecast, rounds: [Round]) -> Bool {
  every i, round in rounds {
    round.throttle <= migration.max_step + (if i == 0 { 0 } else { rounds[i - 1].throttle })
      and round.sent == (if i == 0 { migration.pages } else { rounds[i - 1].left })
      and round.left == migration.left_after(round.sent, forecast.rates[round.throttle])
  }
}

// A rival is any list of throttles within the limits, which needn't stop once it fits the budget.
pub spec fn is_allowed(migration: Migration, rival: [Throttle]) -> Bool {
  1 <= rival.size <= migration.max_rounds and keeps_step_and_cap(migration, rival)
}

spec fn keeps_step_and_cap(migration: Migration, rival: [Throttle]) -> Bool {
  every i, throttle in rival {
    throttle <= migration.max_step + (if i == 0 { 0 } else { rival[i - 1] })
      and throttle <= migration.cap
  }
}

// The pages that a rival leaves for its pause.
pub spec fn rival_left(migration: Migration, forecast: Forecast, rival: [Throttle]) -> Int {
  claim 0 <= result <= migration.pages

  last = rival.last() else return migration.pages
  migration.left_after(
    rival_left(migration, forecast, rival[..rival.size - 1]),
    forecast.rates[last],
  )
}

// The pages that a rival sends in its rounds and its pause. The link's speed is fixed, so this
// stands for its total time.
spec fn rival_total(migration: Migration, forecast: Forecast, rival: [Throttle]) -> Int {
  if rival.is_empty() { return migration.pages }
  rival_total(migration, forecast, rival[..rival.size - 1]) + rival_left(migration, forecast, rival)
}

// The rival fits the budget and meets any deadline.
pub spec fn gets_there(migration: Migration, forecast: Forecast, rival: [Throttle]) -> Bool {
  migration.fits_budget(rival_left(migration, forecast, rival))
    and migration.meets_deadline(rival_total(migration, forecast, rival))
}

pub proof fn no_rival_is_better(migration: Migration, forecast: Forecast, rival: [Throttle]) {
  require is_allowed(migration, rival)

  spec plan = quickest(migration, forecast)
  spec left = rival_left(migration, forecast, rival)
  spec is_as_quick = plan.total_pages() <= rival_total(migration, forecast, rival)

  // If any plan fits the budget, ours does, and no later.
  claim if migration.fits_budget(left) { plan.verdict is not :over_budget and is_as_quick }

  // Otherwise none comes closer than ours, or as close in less time.
  claim if plan.verdict is :over_budget {
    plan.pages_left() < left or (plan.pages_left() == left and is_as_quick)
  }

  steepest_beats(migration, forecast, rival)
  total_is_steepest(migration, forecast, plan.rounds)
  steepest_never_grows(migration, forecast, rival.size, migration.max_rounds)
  if plan.rounds.size <= rival.size {
    total_never_shrinks(migration, forecast, plan.rounds.size, rival.size)
  } else {
    steepest_never_grows(migration, forecast, rival.size, plan.rounds.size - 1)

    // A shorter rival leaves at least what ours did at that point, when ours still had to go on.
    prove plan.rounds[rival.size - 1].left <= left
  }
}

// No plan meets a deadline with a lower highest throttle than ours, or sooner with the same one.
pub proof fn no_rival_is_gentler(
  migration: Migration,
  forecast: Forecast,
  rival: [Throttle],
  highest: Throttle,
) {
  require is_allowed(migration, rival) and gets_there(migration, forecast, rival)
  require every throttle in rival { throttle <= highest }

  spec plan = choose(migration, forecast)
  claim plan.is_reachable()
  claim if migration.deadline is not none {
    every round in plan.rounds { round.throttle <= highest }
  }

  claim if any round in plan.rounds { round.throttle >= highest } {
    plan.total_pages() <= rival_total(migration, forecast, rival)
  }

  capped = migration.with_cap(min(highest, migration.cap))
  no_rival_is_better(migration, forecast, rival)
  no_rival_is_better(capped, forecast, rival)
  steepest_beats(capped, forecast, rival)
  prove steepest_gets_there(capped, forecast, rival.size)
  if migration.deadline is not none {
    lowest = lowest_cap(migration, forecast) else 99
    prove plan == quickest(migration.with_cap(lowest), forecast)
  }
}

// A suggested cap is reachable, and no lower one is. If there's none, raising the cap doesn't help.
pub proof fn suggestion_is_lowest(migration: Migration, forecast: Forecast, cap: Throttle) {
  spec is_reachable = choose(migration, forecast).is_reachable()
  spec would_be = choose(migration.with_cap(cap), forecast).is_reachable()
  claim if suggested_cap(migration, forecast) is some(suggested) {
    not is_reachable and suggested > migration.cap and would_be == (cap >= suggested)
  } else {
    is_reachable or not would_be
  }
}
