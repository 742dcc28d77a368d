// Works out all that the command prints, and its exit code, from the options and the samples.
part proofs/answer

import ./doubts { Evidence }
import ./fit
import ./lines
import ./migration { Throttle }
import ./options { Options }
import ./plan
import ./report
import ./samples { Samples }

const exit_unreachable: u8 = 1

pub data Answer { stdout: Text, stderr: Text, exit_code: u8 }

pub fn Answer.new(options: Options, measured: Samples) -> Answer {
  // It reports the plan that's chosen for these options and these samples' model, and fails only if
  // there's no forecast. It exits with 0 just if that plan's pause fits the budget, and its
  // total time meets any deadline.
  spec asked = options.migration()
  spec their_fit = fit.fit(measured)
  claim if their_fit.model.forecast(asked) returns rates {
    shown = plan.choose(asked, rates)
    needed = plan.suggested_cap(asked, rates)
    gets_there = asked.fits_budget(shown.pages_left()) and asked.meets_deadline(shown.total_pages())
    due = Evidence {
      migration: asked,
      megabits: options.bandwidth,
      measured,
      fitted: their_fit,
      predicted: rates,
      chosen: shown,
      suggested_cap: needed,
    }.warnings()

    succeeds
      and result.exit_code == (if gets_there { 0 } else { 1 })
      and if options.brief {
        result.stdout == report.brief(shown) and result.stderr == due
      } else {
        result.stdout == report.describe(asked, their_fit, rates, shown, needed) + due
          and result.stderr == ""
      }
  } else {
    fails
  }

  // Valid samples always get a plan, or the closest one, if any throttle's rate can be counted.
  claim fails == every throttle in 0..100 { their_fit.model.own_rate(asked, throttle) is none }

  // A script that goes by the exit code and an operator who reads the first word never disagree.
  claim if succeeds and not options.brief {
    (result.exit_code == 0 and result.stdout.starts_with("Reachable"))
      or (result.exit_code == 1 and result.stdout.starts_with("Unreachable"))
  }

  claim if succeeds and options.brief {
    (result.exit_code == 0 and result.stdout.starts_with("reachable"))
      or (result.exit_code == 1 and result.stdout.starts_with("unreachable"))
  }

  job = options.migration()
  fitted = fit.fit(measured)
  predicted = fitted.model.forecast(job)
  chosen = plan.choose(job, predicted)
  suggested_cap = plan.suggested_cap(job, predicted)
  megabits = options.bandwidth
  evidence = Evidence {
    migration: job,
    megabits,
    measured,
    fitted,
    predicted,
    chosen,
    suggested_cap,
  }

  warnings = evidence.warnings()
  exit_code = if chosen.is_reachable() { 0 } else { exit_unreachable }
  if options.brief {
    return Answer { stdout: report.brief(chosen), stderr: warnings, exit_code }
  }

  stdout = report.describe(job, fitted, predicted, chosen, suggested_cap) + warnings
  Answer { stdout, stderr: "", exit_code }
}
