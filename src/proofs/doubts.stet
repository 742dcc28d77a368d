// Just when each warning is due, said apart from the code that gives it.
part of doubts

spec fn Evidence.due_about_model(self) -> [u8] {
  opaque

  line_if(
    are_mostly_quiet(@measured),
    "most samples are under 1% of the highest, so the fit gives them little weight",
  )
    + line_if(@fitted.typical_error > 0.1, "the model fits the samples poorly")
    + line_if(
      @uses_unsampled_throttle() or @gives_up_short_of_a_cap(),
      "this extrapolates from samples at {samples.throttle_span(@measured)}% throttle",
    )
    + line_if(
      @uses_unsampled_link(),
      "this extrapolates from samples at {samples.bandwidth_span(@measured)} Mbit/s",
    )
}

spec fn Evidence.due_against_verdict(self) -> [u8] {
  is_denied = @blames_link() and @has_slow_sample()
  line_if(
    @promises_too_much(),
    "on straight lines between the samples, the pause is over twice the budget",
  )
    + line_if(is_denied, "a sample dirties memory more slowly than the link copies it")
    + line_if(
      @chosen.verdict is :over_budget
        and not is_denied
        and lines.fits_at_highest_rates(@migration, @measured, @chosen),
      "on straight lines between the samples, the pause fits the budget",
    )
}

spec fn line_if(is_due: Bool, warning: [u8]) -> [u8] {
  if is_due { "Warning: ".bytes + warning + ".\n".bytes } else { [] }
}

spec fn Evidence.uses_unsampled_throttle(self) -> Bool {
  @chosen.rounds.any(round => is_unsampled_throttle(@measured, F64(round.throttle)))
}

spec fn Evidence.stops_short_of(self, cap: Throttle) -> Bool {
  @measured.all(sample => sample.throttle < F64(cap))
}

spec fn Evidence.gives_up_short_of_a_cap(self) -> Bool {
  not @chosen.is_reachable()
    and (@stops_short_of(@migration.cap) or (@suggested_cap is some(cap) and @stops_short_of(cap)))
}

spec fn Evidence.uses_unsampled_link(self) -> Bool {
  @measured.all(sample => sample.bandwidth < @megabits)
    or @measured.all(sample => sample.bandwidth > @megabits)
}

spec fn Evidence.promises_too_much(self) -> Bool {
  @chosen.is_reachable()
    and lines.left_at_lowest_rates(@migration, @measured, @chosen) is some(left)
    and @migration.is_over_twice_budget(left)
}

spec fn Evidence.blames_link(self) -> Bool {
  @chosen.verdict is :over_budget
    and every throttle in 0..=@migration.cap { @predicted.rates[throttle] >= @migration.bandwidth }
}

spec fn Evidence.has_slow_sample(self) -> Bool {
  any sample in @measured {
    sample.throttle <= F64(@migration.cap)
      and is_slower_than_link(sample, @megabits, @migration.page_bytes)
  }
}

// At most one of the last three warnings is due, so the one that is ends the text.
pub proof fn long_pause_comes_last(evidence: Evidence) {
  spec job = evidence.migration
  claim if evidence.warnings() returns text
      and evidence.chosen.is_reachable()
      and lines.left_at_lowest_rates(job, evidence.measured, evidence.chosen) returns some(left)
      and job.is_over_twice_budget(left) {
    text.ends_with(
      "Warning: on straight lines between the samples, the pause is over twice the budget.\n"
    )
  }

  if evidence.warnings() returns text and evidence.promises_too_much() {
    last = "Warning: on straight lines between the samples, the pause is over twice the budget.\n"
    prove evidence.due_against_verdict() == last
    prove text == evidence.due_about_model() + last
  }
}

pub proof fn slow_sample_comes_last(evidence: Evidence, at: Int) {
  require 0 <= at < evidence.measured.size

  spec job = evidence.migration
  spec sample = evidence.measured[at]
  claim if evidence.warnings() returns text
      and evidence.chosen.verdict is :over_budget
      and evidence.predicted.always_outruns(job)
      and sample.throttle <= F64(job.cap)
      and is_slower_than_link(sample, evidence.megabits, job.page_bytes) returns true {
    text.ends_with("Warning: a sample dirties memory more slowly than the link copies it.\n")
  }

  if evidence.warnings() returns text and evidence.blames_link() and evidence.has_slow_sample() {
    last = "Warning: a sample dirties memory more slowly than the link copies it.\n"
    prove evidence.due_against_verdict() == last
    prove text == evidence.due_about_model() + last
    prove text.ends_with(last)
  }
}
