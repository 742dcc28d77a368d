// Warns the operator of each reason to doubt a plan's predictions.
import ./fit { Fit }
import ./forecast { Forecast }
import ./fraction { Fraction }
import ./lines
import ./migration { Migration, Positive, Throttle, bits_per_byte, bits_per_megabit }
import ./plan { Plan }
import ./samples { Megabits, Sample, Samples, is_unsampled_throttle }

const poor_fit = 0.1  // A typical error above this earns a warning.

spec fn is_unsampled_bandwidth(measured: Samples, megabits: F64) -> Bool {
  measured.all(sample => sample.bandwidth < megabits)
    or measured.all(sample => sample.bandwidth > megabits)
}

spec fn uses_unsampled_throttle(measured: Samples, chosen: Plan) -> Bool {
  chosen.rounds.any(round => is_unsampled_throttle(measured, F64(round.throttle)))
}

spec fn gives_up_short_of(measured: Samples, chosen: Plan, cap: Throttle) -> Bool {
  not chosen.is_reachable() and measured.all(sample => sample.throttle < F64(cap))
}

spec fn line_if(is_due: Bool, warning: [u8]) -> [u8] {
  if is_due { "Warning: ".bytes + warning + ".\n".bytes } else { [] }
}

// The fit's error gives quiet samples as little weight as the fit does, so it can't reveal this.
fn are_mostly_quiet(measured: Samples) -> Bool {
  claim any top in measured {
    measured.all(sample => sample.dirty_rate <= top.dirty_rate)
      and result
        == (2 * measured.count(sample => samples.is_quiet(sample.dirty_rate, top.dirty_rate))
          > measured.size)
  }

  highest = samples.highest_rate(measured)
  measured.count(sample => samples.is_quiet(sample.dirty_rate, highest)) > measured.size / 2
}

// Returns a line for each reason to doubt the model, whatever the plan is.
fn about_fit(measured: Samples, fitted: Fit) -> Text {
  claim result
    == line_if(
      are_mostly_quiet(measured),
      "most samples are under 1% of the highest, so the fit gives them little weight",
    ) + line_if(fitted.typical_error > 0.1, "the model fits the samples poorly")

  var text = ""
  if are_mostly_quiet(measured) {
    text.add(
      "Warning: most samples are under 1% of the highest, so the fit gives them little weight.\n"
    )
  }

  if fitted.typical_error > poor_fit { text.add("Warning: the model fits the samples poorly.\n") }
  text
}

// Returns a line for each reason. The link's speed is in `megabits` as the operator gave it, since
// rounding could take it into the sampled range, or out of it. `cap` is the highest throttle that
// the verdict speaks of, which is the suggested cap if there is one, and otherwise the operator's.
pub fn warnings(
  megabits: Megabits,
  measured: Samples,
  fitted: Fit,
  chosen: Plan,
  cap: Throttle,
) -> Text {
  spec sampled_throttles = samples.throttle_span(measured)
  spec sampled_bandwidths = samples.bandwidth_span(measured)
  spec doubts_throttles =
    uses_unsampled_throttle(measured, chosen) or gives_up_short_of(measured, chosen, cap)

  // Each warning is given once if it's due, with the true sampled range, and otherwise not at all.
  claim result
    == about_fit(measured, fitted)
      + line_if(doubts_throttles, "this extrapolates from samples at {sampled_throttles}% throttle")
      + line_if(
        is_unsampled_bandwidth(measured, megabits),
        "this extrapolates from samples at {sampled_bandwidths} Mbit/s",
      )

  // No plan that uses a throttle outside the sampled ones goes without a warning of it.
  claim if uses_unsampled_throttle(measured, chosen) { result.contains("% throttle.\n") }

  // "Unreachable" always comes with the warning about throttles, unless the samples reach the cap.
  claim if not chosen.is_reachable() and measured.all(sample => sample.throttle < F64(cap)) {
    result.contains("% throttle.\n")
  }

  // A link that's faster or slower than every sample always gets the one about bandwidths.
  claim if is_unsampled_bandwidth(measured, megabits) { result.contains(" Mbit/s.\n") }

  var text = about_fit(measured, fitted)

  // Calling the budget unreachable rules out every throttle up to the cap, even if the plan stops
  // short of it.
  throttles = samples.throttle_span(measured)
  is_sampled = chosen.rounds.all(round => throttles.covers(F64(round.throttle)))
    and (chosen.is_reachable() or throttles.high >= F64(cap))
  prove is_sampled == not doubts_throttles
  if not is_sampled {
    text.add("Warning: this extrapolates from samples at {throttles}% throttle.\n")
  }

  bandwidths = samples.bandwidth_span(measured)
  prove bandwidths.covers(megabits) == not is_unsampled_bandwidth(measured, megabits)
  if not bandwidths.covers(megabits) {
    text.add("Warning: this extrapolates from samples at {bandwidths} Mbit/s.\n")
  }

  text
}

// This goes by the numbers as they're written, since rounding could make or break a tie.
pub fn is_slower_than_link(sample: Sample, megabits: Megabits, page_bytes: Positive) -> Bool {
  dirtied = Fraction.as_written(sample.dirty_rate).mul_int(page_bytes).mul_int(bits_per_byte)
  dirtied.is_below(Fraction.as_written(megabits).mul(Fraction.as_written(bits_per_megabit)))
}

// Returns a line if the samples themselves, without the model, speak against the verdict.
pub fn contradiction(
  megabits: Megabits,
  migration: Migration,
  measured: Samples,
  predicted: Forecast,
  chosen: Plan,
) -> Text {
  spec is_long = lines.left_at_lowest_rates(migration, measured, chosen) is some(left)
    and migration.is_over_twice_budget(left)
  spec blames_link = chosen.verdict is :over_budget
    and every throttle in 0..=migration.cap { predicted.rates[throttle] >= migration.bandwidth }

  spec has_slow_sample = any sample in measured {
    sample.throttle <= F64(migration.cap)
      and is_slower_than_link(sample, megabits, migration.page_bytes)
  }

  claim result
    == if chosen.is_reachable() {
      line_if(is_long, "on straight lines between the samples, the pause is over twice the budget")
    } else if blames_link and has_slow_sample {
      line_if(true, "a sample dirties memory more slowly than the link copies it")
    } else {
      line_if(
        chosen.verdict is :over_budget and lines.fits_at_highest_rates(migration, measured, chosen),
        "on straight lines between the samples, the pause fits the budget",
      )
    }

  if chosen.is_reachable() {
    if lines.left_at_lowest_rates(migration, measured, chosen) is some(left)
        and migration.micros_to_send(left) > 2 * i128(migration.downtime.micros()) {
      return "Warning: on straight lines between the samples, the pause is over twice the budget.\n"
    }
  } else if chosen.verdict is :over_budget and predicted.always_outruns(migration) {
    usable = measured.filter(sample => sample.throttle <= F64(migration.cap))
    if usable.any(sample => is_slower_than_link(sample, megabits, migration.page_bytes)) {
      return "Warning: a sample dirties memory more slowly than the link copies it.\n"
    }
  }

  if chosen.verdict is :over_budget and lines.fits_at_highest_rates(migration, measured, chosen) {
    return "Warning: on straight lines between the samples, the pause fits the budget.\n"
  }

  ""
}
