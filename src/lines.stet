// Goes through a plan again without the model, on straight lines between the samples.
import ./forecast { throttle_count }
import ./fraction { Fraction }
import ./migration { Migration, Pages, Throttle, bits_per_byte }
import ./plan { Plan }
import ./samples { Percent, Sample, Samples }

// Which of the rates at a sampled throttle the lines go through.
type Edge = lowest | highest

spec fn Edge.prefers(self, found: Sample, other: Sample) -> Bool {
  match self {
    :lowest => found.dirty_rate <= other.dirty_rate
    :highest => found.dirty_rate >= other.dirty_rate
  }
}

fn Edge.rank(self, sample: Sample) -> F64 {
  match self {
    :lowest => sample.dirty_rate
    :highest => -sample.dirty_rate
  }
}

// Returns the edge's sample of the nearest throttle that isn't above `percent`.
fn sample_below(measured: Samples, edge: Edge, percent: Percent) -> Sample? {
  claim (result is none) == measured.all(sample => sample.throttle > percent)
  claim if result is some(found) {
    measured.has(found) and found.throttle <= percent and every sample in measured {
      not (found.throttle < sample.throttle <= percent)
        and (sample.throttle != found.throttle or edge.prefers(found, sample))
    }
  }

  measured
    .filter(sample => sample.throttle <= percent)
    .min_by(sample => (-sample.throttle, edge.rank(sample)))
}

// Returns the edge's sample of the nearest throttle that isn't below `percent`.
fn sample_above(measured: Samples, edge: Edge, percent: Percent) -> Sample? {
  claim (result is none) == measured.all(sample => sample.throttle < percent)
  claim if result is some(found) {
    measured.has(found) and found.throttle >= percent and every sample in measured {
      not (percent <= sample.throttle < found.throttle)
        and (sample.throttle != found.throttle or edge.prefers(found, sample))
    }
  }

  measured
    .filter(sample => sample.throttle >= percent)
    .min_by(sample => (sample.throttle, edge.rank(sample)))
}

// Returns pages per second, or none outside the sampled throttles.
fn dirty_rate(measured: Samples, edge: Edge, throttle: Throttle) -> Fraction? {
  claim (result is none) == samples.is_unsampled_throttle(measured, F64(throttle))

  below = try sample_below(measured, edge, F64(throttle))
  above = try sample_above(measured, edge, F64(throttle))
  first_rate = Fraction.as_written(below.dirty_rate)
  if below.throttle == above.throttle { return first_rate }

  start = Fraction.as_written(below.throttle)
  rise = Fraction.as_written(above.dirty_rate).sub(first_rate)
  slope = rise.div(Fraction.as_written(above.throttle).sub(start))
  first_rate.add(slope.mul(Fraction(throttle).sub(start)))
}

// Returns each throttle's pages dirtied per page sent, or none for one outside the sampled ones.
fn shares(migration: Migration, measured: Samples, edge: Edge) -> List<Fraction?> {
  link = Fraction(migration.bandwidth).div(Fraction(migration.page_bytes).mul_int(bits_per_byte))
  List.filled_by(
    throttle_count,
    throttle => dirty_rate(measured, edge, throttle).map(rate => rate.div(link)),
  )
}

// This counts as `Migration.pages_dirtied` does, but at a rate that isn't rounded.
fn pages_dirtied(migration: Migration, sent: Pages, share: Fraction) -> Pages {
  share.mul_int(sent).ceil_up_to(migration.pages)
}

// Returns the pages that the last round leaves at the lowest rates, or none if any round is outside
// the sampled throttles.
pub fn left_at_lowest_rates(migration: Migration, measured: Samples, chosen: Plan) -> Pages? {
  claim (result is none)
    == chosen.rounds.any(round => samples.is_unsampled_throttle(measured, F64(round.throttle)))

  lowest = shares(migration, measured, :lowest)
  var left = migration.pages
  for round in chosen.rounds {
    left = pages_dirtied(migration, left, try lowest[round.throttle])
  }

  left
}

// Returns whether a plan is within the sampled throttles, and any round fits the budget at the
// highest rates, if its last throttle is kept going up to the limit on rounds.
pub fn fits_at_highest_rates(migration: Migration, measured: Samples, chosen: Plan) -> Bool {
  claim if result {
    not chosen.rounds.any(round => samples.is_unsampled_throttle(measured, F64(round.throttle)))
  }

  highest = shares(migration, measured, :highest)
  if chosen.rounds.any(round => highest[round.throttle] is none) { return false }

  budget = migration.pages_in_budget()
  last = chosen.rounds.size - 1
  var sent = migration.pages
  for at in 0..migration.max_rounds {
    share = highest[chosen.rounds[min(at, last)].throttle] else panic("it's a sampled throttle")
    left = pages_dirtied(migration, sent, share)
    if left <= budget { return true }

    // Once a round at the last throttle gains nothing, no later one does.
    if at >= last and left >= sent { break }
    sent = left
  }

  false
}
