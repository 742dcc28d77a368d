// Works out all that the command prints, and its exit code, from the options and the samples.
import ./doubts
import ./fit
import ./options { Options }
import ./plan
import ./report
import ./samples { Samples }

const exit_unreachable: u8 = 1

pub data Answer { text: Text, exit_code: u8 }

pub fn Answer.new(options: Options, measured: Samples) -> Answer {
  // It reports the quickest plan for these options and these samples' model, and fails only if
  // there's no forecast. It exits with 0 just if that plan's pause fits the budget.
  spec asked = options.migration()
  spec their_fit = fit.fit(measured)
  claim if their_fit.model.forecast(asked) returns rates {
    quickest = plan.quickest(asked, rates)
    succeeds
      and result.text
        == report.describe(asked, their_fit, rates, quickest)
          + doubts.warnings(options.bandwidth, measured, their_fit, quickest)
      and result.exit_code == if asked.fits_budget(quickest.pages_left()) { 0 } else { 1 }
  } else {
    fails
  }

  // A script that goes by the exit code and an operator who reads the first word never disagree.
  claim if succeeds {
    (result.exit_code == 0 and result.text.starts_with("Reachable"))
      or (result.exit_code == 1 and result.text.starts_with("Unreachable"))
  }

  job = options.migration()
  fitted = fit.fit(measured)
  predicted = fitted.model.forecast(job)
  chosen = plan.quickest(job, predicted)
  Answer {
    text: report.describe(job, fitted, predicted, chosen)
      + doubts.warnings(options.bandwidth, measured, fitted, chosen),
    exit_code: if chosen.is_reachable { 0 } else { exit_unreachable },
  }
}
