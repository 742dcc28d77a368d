// Warns the operator of each reason to doubt a plan's predictions.
part proofs/doubts

import ./fit { Fit }
import ./forecast { Forecast }
import ./fraction { Fraction }
import ./lines
import ./migration { Migration, Positive, Throttle, bits_per_byte, bits_per_megabit }
import ./plan { Plan }
import ./samples { Megabits, Sample, Samples, is_unsampled_throttle }

const poor_fit = 0.1  // A typical error above this earns a warning.

// What the operator asked, and what was made of it.
pub data Evidence {
  migration: Migration,
  // The link's speed as it was given, since rounding could take it into the sampled range, or out.
  megabits: Megabits,
  measured: read Samples,
  fitted: Fit,
  predicted: Forecast,
  chosen: read Plan,
  suggested_cap: Throttle?,
}

// The warnings, in the order that they're printed. The last three say that the samples themselves,
// without the model, speak against the verdict, and at most one of those is due.
pub fn Evidence.warnings(self) -> Text {
  // Each is given once if it's due, with the true sampled range, and otherwise not at all.
  claim result == @due_about_model() + @due_against_verdict()

  throttles = samples.throttle_span(@measured)
  bandwidths = samples.bandwidth_span(@measured)
  denies_slow_sample = @denies_slow_sample()
  warn_if(
    are_mostly_quiet(@measured),
    "most samples are under 1% of the highest, so the fit gives them little weight",
  )
    + warn_if(@fitted.typical_error > poor_fit, "the model fits the samples poorly")
    + warn_if(
      @leaves_sampled_throttles(),
      "this extrapolates from samples at {throttles}% throttle",
    )
    + warn_if(@leaves_sampled_links(), "this extrapolates from samples at {bandwidths} Mbit/s")
    + warn_if(
      @pauses_long_on_lines(),
      "on straight lines between the samples, the pause is over twice the budget",
    )
    + warn_if(denies_slow_sample, "a sample dirties memory more slowly than the link copies it")
    + warn_if(
      not denies_slow_sample and @fits_on_lines(),
      "on straight lines between the samples, the pause fits the budget",
    )
}

fn warn_if(is_due: Bool, warning: Str) -> Text {
  claim result == line_if(is_due, warning)

  if is_due { "Warning: {warning}.\n" } else { "" }
}

// The fit's error gives quiet samples as little weight as the fit does, so it can't reveal this.
fn are_mostly_quiet(measured: Samples) -> Bool {
  claim any top in measured {
    measured.all(sample => sample.dirty_rate <= top.dirty_rate)
      and result
        == (2 * measured.count(sample => samples.is_quiet(sample.dirty_rate, top.dirty_rate))
          > measured.size)
  }

  highest = samples.highest_rate(measured)
  measured.count(sample => samples.is_quiet(sample.dirty_rate, highest)) > measured.size / 2
}

// "Unreachable" rules out every throttle up to the cap, even if the plan stops short of it, and a
// suggested cap speaks of a higher one still.
fn Evidence.leaves_sampled_throttles(self) -> Bool {
  claim result == (@uses_unsampled_throttle() or @gives_up_short_of_a_cap())

  sampled = samples.throttle_span(@measured)
  highest_named = max(@migration.cap, @suggested_cap else 0)
  @chosen.rounds.any(round => not sampled.covers(F64(round.throttle)))
    or (not @chosen.is_reachable() and sampled.high < F64(highest_named))
}

fn Evidence.leaves_sampled_links(self) -> Bool {
  claim result == @uses_unsampled_link()

  not samples.bandwidth_span(@measured).covers(@megabits)
}

fn Evidence.pauses_long_on_lines(self) -> Bool {
  claim result == @promises_too_much()

  @chosen.is_reachable()
    and lines.left_at_lowest_rates(@migration, @measured, @chosen) is some(left)
    and @migration.micros_to_send(left) > 2 * i128(@migration.downtime.micros())
}

// The reason that's given is "at every throttle", but a sample up to the cap says otherwise.
fn Evidence.denies_slow_sample(self) -> Bool {
  claim result == (@blames_link() and @has_slow_sample())

  @chosen.verdict is :over_budget
    and @predicted.always_outruns(@migration)
    and @measured.any(sample => {
      sample.throttle <= F64(@migration.cap)
        and is_slower_than_link(sample, @megabits, @migration.page_bytes)
    })
}

// This goes by the numbers as they're written, since rounding could make or break a tie.
pub fn is_slower_than_link(sample: Sample, megabits: Megabits, page_bytes: Positive) -> Bool {
  dirtied = Fraction.as_written(sample.dirty_rate).mul_int(page_bytes).mul_int(bits_per_byte)
  dirtied.is_below(Fraction.as_written(megabits).mul(Fraction.as_written(bits_per_megabit)))
}

fn Evidence.fits_on_lines(self) -> Bool {
  @chosen.verdict is :over_budget and lines.fits_at_highest_rates(@migration, @measured, @chosen)
}
