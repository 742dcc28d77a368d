// The warnings that the model may be wrong. The one about an unsampled link is in bandwidth.tests.
import random
import server/scenarios { CommandResult, run_command }
import ../helpers { header }
import ../main {
  Reading, draw_readings, large_job, line_sampled_to_60, long_pause, small_job, small_job_at,
  small_machine, warnings_for, with_tool,
}

const little_weight =
  "most samples are under 1% of the highest, so the fit gives them little weight."

type Trend = flat | falling | rising | valley

fn Trend.dirty_rate(self, percent: F64) -> F64 {
  match self {
    :flat => 2000.0
    :falling => 2000.0 - 19.0 * percent
    :rising => 2000.0 + 20.0 * percent
    :valley => 1200.0 + (percent - 30.0).powi(2)
  }
}

test "a poor fit is warned of before unsampled throttles, and they before the link" with scenarios {
  rows = "10,30,211\n10,30,307\n90,30,211\n90,30,307\n"
  options = "{small_machine} --downtime 300ms"
  expected = """
    Reachable in 3 rounds.

    round  throttle  dirty pages/s  pages sent  pages left          time  pause if last
        1        0%            255       8,192       2,086  8,192.000 ms   2,086.000 ms
        2        0%            255       2,086         532  2,086.000 ms     532.000 ms
        3        0%            255         532         136    532.000 ms     136.000 ms

    Final pause: 136.000 ms, for a budget of 300.000 ms
    Total time:  10,946.000 ms, with the pause
    Guest loses: 136.000 ms per vCPU, with the pause
    Link speed:  1,000 pages/s
    Fit error:   18.5% typical, 18.5% at worst
    Warning: the model fits the samples poorly.
    Warning: this extrapolates from samples at 10 to 90% throttle.
    Warning: this extrapolates from samples at 30 Mbit/s.

    """
  with_tool(() => {
    expect run_command("- {options}", input: header + rows) == CommandResult { stdout: expected }
  })
}

// ---- Most samples are under 1% of the highest ----

test "a glitched rate that hides the others earns a warning" with scenarios {
  rows = "0,10000,4294967295\n20,10000,333500\n40,10000,225500\n60,10000,138000\n"
    + "80,10000,66300\n99,10000,13600\n"
  expected = """
    Reachable in 7 rounds.

    round  throttle  dirty pages/s  pages sent  pages left           time  pause if last
        1       20%        344,308   4,194,304   4,194,304  13,743.896 ms  13,743.896 ms
        2       40%        206,308   4,194,304   2,835,478  13,743.896 ms   9,291.295 ms
        3       54%        144,150   2,835,478   1,339,342   9,291.295 ms   4,388.756 ms
        4       54%        144,150   1,339,342     632,640   4,388.756 ms   2,073.035 ms
        5       54%        144,150     632,640     298,829   2,073.035 ms     979.203 ms
        6       54%        144,150     298,829     141,153     979.203 ms     462.531 ms
        7       54%        144,150     141,153      66,674     462.531 ms     218.478 ms

    Final pause: 218.478 ms, for a budget of 300.000 ms
    Total time:  44,901.087 ms, with the pause, for a deadline of 45,000.000 ms
    Guest loses: 17,750.017 ms per vCPU, with the pause
    Link speed:  305,176 pages/s
    Fit error:   0.0% typical, 0.1% at worst
    Warning: {little_weight}

    """
  with_tool(() => {
    expect run_command("- {large_job} --max-step 20 --deadline 45s", input: header + rows)
      == CommandResult { stdout: expected }
  })
}

test "the example database earns the 1% warning if its first rate is a glitch" with scenarios {
  rows = "0,5000,4294967295\n20,5000,301600\n40,5000,208900\n"
    + "60,5000,129800\n80,5000,59700\n99,5000,12200\n"
    + "0,10000,420000\n20,10000,333500\n40,10000,225500\n"
    + "60,10000,138000\n80,10000,66300\n99,10000,13600\n"
    + "0,25000,492600\n20,25000,364300\n40,25000,257500\n"
    + "60,25000,153200\n80,25000,72500\n99,25000,15600\n"
  with_tool(() => {
    expect warnings_for("{large_job} --max-step 20 --deadline 45s", rows)[0] == little_weight
  })
}

test "the 1% warning takes more than half of the rows, strictly under 1% as written"
    with scenarios {
  (rates, is_due) = each<(List<Text>, Bool)>(
    (["57", "0.57", "0.57"], false),
    (["57", "0.569999999999999", "0.569999999999999"], true),
    (["7", "0.07", "0.07"], false),
    (["1000", "1000", "0", "0"], false),
    (["0", "1000", "0", "1000", "0"], true),
    (["0", "0", "0"], false),
    (["0", "0", "5e-324"], true),
  )
  rows = List.filled_by(rates.size, i => "{20 * i},32.768,{rates[i]}\n")
  with_tool(() => {
    expect warnings_for(small_job, rows.join("")).has(little_weight) == is_due
  })
}

// The rates are hundredths of a page, and many that are exactly 1% of the highest come out under it
// as floats.
test "any samples are warned of first, just when most are under 1% of the highest" (seed: u64)
    with scenarios {
  set_time_limit(120s)
  var rng = random.new(seed)
  edge = 1 + rng.below(3_000)
  highest = 100 * edge
  var readings = draw_readings(edit rng, [0, edge - 1, edge - 1, edge - 1, edge, edge + 1])
  readings.insert(rng.below(readings.size), Reading { ..readings[0], rate: highest })
  is_due = 2 * readings.count(reading => 100 * reading.rate < highest) > readings.size
  rows = readings.map(reading => "{reading.throttle},{reading.megabits},{reading.rate}e-2\n")
  with_tool(() => {
    printed = warnings_for(small_job_at(each("32.768", "0.01")), rows.join(""))
    expect printed.count(warning => warning == little_weight) == if is_due { 1 } else { 0 }
    if is_due { expect printed[0] == little_weight }
  })
}

// ---- A poor fit ----

test "samples with a hump, which the model can't follow, earn a warning" with scenarios {
  with_tool(() => {
    expect warnings_for(small_job, "0,32.768,300\n50,32.768,900\n99,32.768,100\n")
      == ["the model fits the samples poorly."]
  })
}

// ---- Unsampled throttles ----

test "a throttle beyond the samples earns a warning if the verdict relies on it" with scenarios {
  rows = "0,32.768,2000\n60,32.768,800\n"
  warning = "this extrapolates from samples at 0 to 60% throttle."
  with_tool(() => {
    expect warnings_for("{small_machine} --downtime 7s --max-step 60", rows) == []
    expect warnings_for("{small_machine} --downtime 7s --max-step 61", rows) == [warning]
    expect warnings_for("{small_job} --max-step 60 --max-rounds 1", rows) == [warning]
  })
}

test "samples that look flat as far as 40% are unreachable with a warning" with scenarios {
  rows = "0,32.768,1970\n20,32.768,1985\n40,32.768,1960\n"
  expected = """
    Unreachable: at every throttle, memory is dirtied at least as fast as the link copies it.
    The closest plan has 1 round.

    round  throttle  dirty pages/s  pages sent  pages left          time  pause if last
        1        0%          1,972       8,192       8,192  8,192.000 ms   8,192.000 ms

    Final pause: 8,192.000 ms, for a budget of 300.000 ms
    Total time:  16,384.000 ms, with the pause
    Guest loses: 8,192.000 ms per vCPU, with the pause
    Link speed:  1,000 pages/s
    Fit error:   0.5% typical, 0.7% at worst
    Warning: this extrapolates from samples at 0 to 40% throttle.

    """
  with_tool(() => {
    expect run_command("- {small_machine} --downtime 300ms", input: header + rows)
      == CommandResult { exit_code: 1, stdout: expected }
  })
}

test "a valley in a few samples is followed, with a warning of the throttles beyond them"
    with scenarios {
  rows = "0,32.768,2200\n20,32.768,1560\n40,32.768,1240\n50,32.768,1200\n80,32.768,1560\n"
  expected = """
    Unreachable: at every throttle, memory is dirtied at least as fast as the link copies it.
    The closest plan has 1 round.

    round  throttle  dirty pages/s  pages sent  pages left          time  pause if last
        1       50%          1,200       8,192       8,192  8,192.000 ms   8,192.000 ms

    Final pause: 8,192.000 ms, for a budget of 300.000 ms
    Total time:  16,384.000 ms, with the pause
    Guest loses: 12,288.000 ms per vCPU, with the pause
    Link speed:  1,000 pages/s
    Fit error:   0.0% typical, 0.0% at worst
    Warning: this extrapolates from samples at 0 to 80% throttle.

    """
  with_tool(() => {
    expect run_command("- {small_machine} --downtime 300ms --max-step 50", input: header + rows)
      == CommandResult { exit_code: 1, stdout: expected }
  })
}

test "samples that are flat as far as 99% are unreachable with no warning" with scenarios {
  rows = "0,32.768,1970\n50,32.768,1985\n99,32.768,1960\n"
  expected = """
    Unreachable: at every throttle, memory is dirtied at least as fast as the link copies it.
    The closest plan has 1 round.

    round  throttle  dirty pages/s  pages sent  pages left          time  pause if last
        1        0%          1,972       8,192       8,192  8,192.000 ms   8,192.000 ms

    Final pause: 8,192.000 ms, for a budget of 300.000 ms
    Total time:  16,384.000 ms, with the pause
    Guest loses: 8,192.000 ms per vCPU, with the pause
    Link speed:  1,000 pages/s
    Fit error:   0.5% typical, 0.7% at worst

    """
  with_tool(() => {
    expect run_command("- {small_machine} --downtime 300ms", input: header + rows)
      == CommandResult { exit_code: 1, stdout: expected }
  })
}

test "a guest with idle time isn't called hopeless without a warning" with scenarios {
  rows = "0,10000,600000\n20,10000,605000\n40,10000,598000\n"
  with_tool(() => {
    expect warnings_for(large_job, rows) == ["this extrapolates from samples at 0 to 40% throttle."]
  })
}

// One round is too few for any of these machines. Its throttle is sampled if the samples start
// at 0.
test "whatever the model, \"unreachable\" warns once of throttles left unsampled" with scenarios {
  trend = each(Trend.all)
  lowest = each(0.0, 15.0)
  highest = each(40.0, 98.0, 98.5, 99.0, 100.0)
  rows =
    [highest, lowest, 20.0, 30.0].map(percent => "{percent},32.768,{trend.dirty_rate(percent)}\n")
  warning = "Warning: this extrapolates from samples at {lowest} to {highest}% throttle.\n"
  with_tool(() => {
    result = run_command("- {small_job} --max-rounds 1", input: header + rows.join(""))
    expect result.exit_code == 1
    expect result.stdout.count(warning) == if lowest > 0.0 or highest < 99.0 { 1 } else { 0 }
  })
}

test "\"unreachable\" warns of throttles only if the samples stop short of the cap" with scenarios {
  rows = "0,32.768,2000\n60,32.768,2000\n"
  with_tool(() => {
    expect warnings_for("{small_job} --max-throttle {each(0, 60)}", rows) == []
    expect warnings_for("{small_job} --max-throttle 61", rows)
      == ["this extrapolates from samples at 0 to 60% throttle."]
  })
}

test "a gentle plan is warned of just if its own throttles weren't sampled" with scenarios {
  with_tool(() => {
    expect warnings_for("{small_job} --max-step 20 --deadline 40s", line_sampled_to_60) == []
    expect warnings_for("{small_job} --deadline 1m", "10,32.768,600\n99,32.768,66\n")
      == ["this extrapolates from samples at 10 to 99% throttle."]
  })
}

test "a late plan is warned of unsampled throttles, but not of straight lines" with scenarios {
  rows = "0,10000,400000\n50,10000,20000\n90,10000,20000\n"
  with_tool(() => {
    expect warnings_for(large_job, rows) == [long_pause]
    expect warnings_for("{large_job} --deadline 1s", rows)
      == ["this extrapolates from samples at 0 to 90% throttle."]
  })
}

test "a suggested cap earns the warning about throttles just if it wasn't sampled" with scenarios {
  options = "{small_machine} --downtime 300ms --max-step 20 --max-throttle 30 --deadline"
  with_tool(() => {
    expect warnings_for("{options} 36289ms", line_sampled_to_60) == []
    expect warnings_for("{options} 36288ms", line_sampled_to_60)
      == ["this extrapolates from samples at 0 to 60% throttle."]
  })
}
