// What the operator can rely on in the text and the exit code that they get.
part of answer

// --brief changes neither the verdict, the throttles nor the exit code, and loses no warning. So
// what is proved of the report below holds for a script that reads the line.
pub proof fn brief_agrees_with_report(options: Options, measured: Samples) {
  require not options.brief

  spec job = options.migration()
  spec fitted = fit.fit(measured)
  spec briefly = Options { ..options, brief: true }
  claim if Answer(options, measured) returns full
      and Answer(briefly, measured) returns line
      and fitted.model.forecast(job) returns predicted {
    shown = plan.choose(job, predicted)
    needed = plan.suggested_cap(job, predicted)
    word = if full.stdout.starts_with("Reachable") { "reachable" } else { "unreachable" }
    full.stdout == report.describe(job, fitted, predicted, shown, needed) + line.stderr
      and line.stdout == word + report.throttles_text(shown.rounds) + "\n"
      and line.exit_code == full.exit_code
  }

  prove identical(briefly.migration(), job)
  if Answer(options, measured) returns full
      and Answer(briefly, measured) returns line
      and fitted.model.forecast(job) returns predicted {
    shown = plan.choose(job, predicted)
    prove line.stdout == report.brief(shown)
    prove full.stdout.starts_with("Reachable") == (full.stdout[0] == 'R')
    prove (full.stdout[0] == 'R') == shown.is_reachable()
  }
}

// The operator is never told to give up if some plan within their limits would get there in time.
pub proof fn never_gives_up_wrongly(options: Options, measured: Samples, rival: [Throttle]) {
  require plan.is_allowed(options.migration(), rival)

  spec job = options.migration()
  claim if Answer(options, measured) returns given
      and fit.fit(measured).model.forecast(job) returns predicted
      and plan.gets_there(job, predicted, rival) {
    given.stdout.starts_with(if options.brief { "reachable" } else { "Reachable" })
      and given.exit_code == 0
  }

  if fit.fit(measured).model.forecast(job) returns predicted {
    if plan.gets_there(job, predicted, rival) {
      plan.no_rival_is_gentler(job, predicted, rival, 99)
    }
  }
}

// A report only begins with "at every throttle" if that's the planner's reason.
proof fn at_every_throttle_is_meant(options: Options, measured: Samples) {
  require not options.brief

  spec job = options.migration()
  claim if Answer(options, measured) returns given
      and given.stdout.starts_with("Unreachable: at every throttle")
      and fit.fit(measured).model.forecast(job) returns predicted {
    plan.choose(job, predicted).verdict is :over_budget and predicted.always_outruns(job)
  }

  if Answer(options, measured) returns given
      and fit.fit(measured).model.forecast(job) returns predicted {
    // The verdicts differ at their first letter. So does this reason from the others, which begin
    // with "no", and its first letter comes after the 13 of "Unreachable: ".
    has_its_initials = given.stdout[0] == 'U' and given.stdout[13] == 'a'

    // So those two letters are enough to tell which reason was given.
    prove if given.stdout.starts_with("Unreachable: at every throttle") { has_its_initials }
    prove if has_its_initials {
      plan.choose(job, predicted).verdict is :over_budget and predicted.always_outruns(job)
    }
  }
}

// The operator is never told that no throttle would do, if the model has one under their cap that
// the link outruns. A cap that's short of the valley's bottom goes by the forecast, whose dents are
// filled in.
pub proof fn never_blames_the_link_wrongly(
  options: Options,
  measured: Samples,
  throttle: Throttle,
) {
  require not options.brief and throttle <= options.max_throttle

  spec job = options.migration()
  claim if Answer(options, measured) returns given
      and given.stdout.starts_with("Unreachable: at every throttle")
      and fit.fit(measured).model.forecast(job) returns predicted {
    rate = fit.fit(measured).model.counted_rate(job, throttle)
    rate + (if job.cap < predicted.best { 1 + rate / 1_000_000_000 } else { 0 }) >= job.bandwidth
  }

  at_every_throttle_is_meant(options, measured)
}

// Running the command again with the suggested cap gives "Reachable", and with a lower one doesn't.
pub proof fn suggested_cap_is_lowest(options: Options, measured: Samples, cap: Throttle) {
  require not options.brief

  spec job = options.migration()
  spec again = Options { ..options, max_throttle: cap }
  claim if fit.fit(measured).model.forecast(job) returns predicted
      and plan.suggested_cap(job, predicted) returns some(suggested)
      and Answer(again, measured) returns given {
    given.stdout.starts_with("Reachable") == (cap >= suggested)
  }

  prove identical(again.migration(), job.with_cap(cap))
  if fit.fit(measured).model.forecast(job) returns predicted
      and Answer(again, measured) returns given
      and fit.fit(measured).model.forecast(again.migration()) returns repeated {
    // The cap doesn't change the forecast.
    prove identical(repeated, predicted)

    // So the planner's own proof carries over.
    plan.suggestion_is_lowest(job, predicted, cap)
    prove given.stdout.starts_with("Reachable") == (given.stdout[0] == 'R')
  }
}

// "Reachable" never goes unwarned if straight lines between the samples double the budget.
pub proof fn never_promises_unwarned(options: Options, measured: Samples) {
  require not options.brief

  spec job = options.migration()
  claim if Answer(options, measured) returns given
      and given.stdout.starts_with("Reachable")
      and fit.fit(measured).model.forecast(job) returns predicted
      and lines.left_at_lowest_rates(job, measured, plan.choose(job, predicted)) returns some(left)
      and job.is_over_twice_budget(left) {
    given.stdout.ends_with(
      "Warning: on straight lines between the samples, the pause is over twice the budget.\n"
    )
  }

  if Answer(options, measured) returns given
      and fit.fit(measured).model.forecast(job) returns predicted {
    chosen = plan.choose(job, predicted)

    // The two verdicts differ at their first letter.
    prove if given.stdout.starts_with("Reachable") { given.stdout[0] == 'R' }
    prove if given.stdout[0] == 'R' { chosen.is_reachable() }
    evidence = Evidence {
      migration: job,
      megabits: options.bandwidth,
      measured,
      fitted: fit.fit(measured),
      predicted,
      chosen,
      suggested_cap: plan.suggested_cap(job, predicted),
    }

    prove given.stdout.ends_with(evidence.warnings())
    doubts.long_pause_comes_last(evidence)
  }
}

// "At every throttle" never goes unwarned if a sample at or below the cap is slower than the link.
pub proof fn never_denies_a_sample_unwarned(options: Options, measured: Samples, at: Int) {
  require not options.brief
  require 0 <= at < measured.size and measured[at].throttle <= F64(options.max_throttle)

  spec job = options.migration()
  claim if Answer(options, measured) returns given
      and given.stdout.starts_with("Unreachable: at every throttle")
      and doubts.is_slower_than_link(measured[at], options.bandwidth, job.page_bytes) {
    given.stdout.ends_with(
      "Warning: a sample dirties memory more slowly than the link copies it.\n"
    )
  }

  if Answer(options, measured) returns given
      and fit.fit(measured).model.forecast(job) returns predicted {
    chosen = plan.choose(job, predicted)
    at_every_throttle_is_meant(options, measured)
    evidence = Evidence {
      migration: job,
      megabits: options.bandwidth,
      measured,
      fitted: fit.fit(measured),
      predicted,
      chosen,
      suggested_cap: plan.suggested_cap(job, predicted),
    }

    prove given.stdout.ends_with(evidence.warnings())
    doubts.slow_sample_comes_last(evidence, at)
  }
}
