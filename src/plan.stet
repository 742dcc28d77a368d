// Chooses a throttle for each copy round.
//
// A round that leaves fewer pages makes every later round shorter, and the forecast is a single
// valley. So the quickest plan climbs to the valley's bottom as fast as it may, and stays there.
import ./forecast { Forecast }
import ./migration { Migration, Pages, Throttle }

pub data Round { throttle: Throttle, sent: Pages, left: Pages }

// A plan that isn't reachable is the closest one.
pub data Plan { rounds: List<Round>, is_reachable: Bool } where rounds.size > 0

// Returns the pages that are sent while the machine is paused.
pub fn Plan.pages_left(self) -> Pages { @rounds[@rounds.size - 1].left }

// Returns all of the pages that cross the link, including those of the pause.
pub fn Plan.total_pages(self) -> i128 { @rounds.sum(round => i128(round.sent)) + @pages_left() }

fn next_round(migration: Migration, forecast: Forecast, previous: Round) -> Round {
  throttle = previous.throttle + min(migration.max_step, forecast.best - previous.throttle)
  left = migration.pages_dirtied(previous.left, forecast.rates[throttle])
  Round { throttle, sent: previous.left, left }
}

// The machine starts unthrottled, with all of its memory to send.
spec fn follows_on(migration: Migration, forecast: Forecast, rounds: [Round]) -> Bool {
  every i, round in rounds {
    round.throttle <= migration.max_step + (if i == 0 { 0 } else { rounds[i - 1].throttle })
      and round.sent == (if i == 0 { migration.pages } else { rounds[i - 1].left })
      and round.left == migration.left_after(round.sent, forecast.rates[round.throttle])
  }
}

pub fn quickest(migration: Migration, forecast: Forecast) -> Plan {
  claim never panics
  claim follows_on(migration, forecast, result.rounds)
  claim 1 <= result.rounds.size <= migration.max_rounds

  // The plan ends with the first round that fits, and is reachable only if there is one.
  claim every i, round in result.rounds {
    migration.fits_budget(round.left) == (result.is_reachable and i == result.rounds.size - 1)
  }

  budget = migration.pages_in_budget()
  var rounds = List<Round>(), useful_rounds = 1
  var previous = Round { throttle: 0, sent: 0, left: migration.pages }
  while rounds.size < migration.max_rounds {
    invariant follows_on(migration, forecast, rounds)
    invariant every done in rounds { not migration.fits_budget(done.left) }
    invariant 1 <= useful_rounds <= max(rounds.size, 1) and rounds.size <= migration.max_rounds
    invariant previous.throttle
      == if rounds.is_empty() { 0 } else { rounds[rounds.size - 1].throttle }
    invariant previous.left
      == if rounds.is_empty() { migration.pages } else { rounds[rounds.size - 1].left }

    round = next_round(migration, forecast, previous)
    rounds.push(round)
    if round.left <= budget { return Plan { rounds, is_reachable: true } }

    if round.left < round.sent {
      useful_rounds = rounds.size
    } else if round.throttle == previous.throttle {
      break  // Every later round would be the same as this one.
    }

    previous = round
  }

  rounds.truncate(useful_rounds)
  Plan { rounds, is_reachable: false }
}
