// The last three warnings, that the samples themselves speak against the verdict.
import random
import server/scenarios { CommandResult, run_command }
import ../helpers { header }
import ../main {
  Reading, draw_readings, large_job, large_job_at, long_pause, numbers_in, run_on, slow_sample,
  small_job, small_job_at, small_machine, throttles_in, warnings_for, with_tool,
}

const lines_fit = "on straight lines between the samples, the pause fits the budget."

// The link that these were sampled on carries 4,883 pages a second.
const slow_only_at_99 = "0,160,1000000\n50,160,500000\n90,160,95000\n99,160,3500\n"

// Returns the pages that these rounds of `small_machine` leave on straight lines between the
// readings, or none if one of them is outside the readings. `pick` chooses among the rates at one
// throttle.
fn left_by_hand(readings: [Reading], throttles: [Int], pick: fn([Int]) -> Int?) -> Int? {
  sampled = readings.map(reading => reading.throttle)
  var left = 8_192
  for throttle in throttles {
    low = try sampled.filter(at => at <= throttle).min_by(at => throttle - at)
    high = try sampled.filter(at => at >= throttle).min_by(at => at - throttle)
    low_rate = try pick(readings.filter(reading => reading.throttle == low).map(each => each.rate))
    high_rate =
      try pick(readings.filter(reading => reading.throttle == high).map(each => each.rate))
    width = max(high - low, 1)
    area = low_rate * width + (high_rate - low_rate) * (throttle - low)
    left = min((left * area).ceil_div(width * 1_000), 8_192)
  }

  left
}

test "a warning of the samples against the verdict comes after all the others" with scenarios {
  poor_fit = "the model fits the samples poorly."
  throttles = "this extrapolates from samples at 0 to 90% throttle."
  bandwidth = "this extrapolates from samples at 20 Mbit/s."
  with_tool(() => {
    expect warnings_for(small_job, "0,20,5000\n30,20,9000\n45,20,900\n60,20,9000\n90,20,5000\n")
      == [poor_fit, throttles, bandwidth, slow_sample]
    expect warnings_for(small_job, "0,20,1100\n30,20,100\n45,20,900\n60,20,100\n90,20,900\n")
      == [poor_fit, bandwidth, long_pause]
  })
}

// ---- "Reachable", but on straight lines the pause is over twice the budget ----

test "a plan that counts on a dip under every sample earns a warning" with scenarios {
  rows = "0,10000,1600000\n33,10000,1600000\n66,10000,320000\n99,10000,320000\n"
  expected = """
    Reachable in 20 rounds.

    round  throttle  dirty pages/s  pages sent  pages left           time  pause if last
        1       10%      1,600,282   4,194,304   4,194,304  13,743.896 ms  13,743.896 ms
        2       20%      1,600,249   4,194,304   4,194,304  13,743.896 ms  13,743.896 ms
        3       30%      1,599,990   4,194,304   4,194,304  13,743.896 ms  13,743.896 ms
        4       40%      1,597,277   4,194,304   4,194,304  13,743.896 ms  13,743.896 ms
        5       50%      1,555,289   4,194,304   4,194,304  13,743.896 ms  13,743.896 ms
        6       60%        917,276   4,194,304   4,194,304  13,743.896 ms  13,743.896 ms
        7       70%        233,284   4,194,304   3,206,236  13,743.896 ms  10,506.195 ms
        8       72%        227,493   3,206,236   2,390,082  10,506.195 ms   7,831.821 ms
        9       72%        227,493   2,390,082   1,781,682   7,831.821 ms   5,838.216 ms
       10       72%        227,493   1,781,682   1,328,152   5,838.216 ms   4,352.089 ms
       11       72%        227,493   1,328,152     990,069   4,352.089 ms   3,244.259 ms
       12       72%        227,493     990,069     738,045   3,244.259 ms   2,418.426 ms
       13       72%        227,493     738,045     550,175   2,418.426 ms   1,802.814 ms
       14       72%        227,493     550,175     410,127   1,802.814 ms   1,343.905 ms
       15       72%        227,493     410,127     305,729   1,343.905 ms   1,001.813 ms
       16       72%        227,493     305,729     227,906   1,001.813 ms     746.803 ms
       17       72%        227,493     227,906     169,893     746.803 ms     556.706 ms
       18       72%        227,493     169,893     126,647     556.706 ms     414.997 ms
       19       72%        227,493     126,647      94,409     414.997 ms     309.360 ms
       20       72%        227,493      94,409      70,377     309.360 ms     230.612 ms

    Final pause: 230.612 ms, for a budget of 300.000 ms
    Total time:  136,805.277 ms, with the pause
    Guest loses: 67,778.045 ms per vCPU, with the pause
    Link speed:  305,176 pages/s
    Fit error:   0.0% typical, 0.0% at worst
    Warning: on straight lines between the samples, the pause is over twice the budget.

    """
  with_tool(() => {
    expect run_command("- {large_job}", input: header + rows) == CommandResult { stdout: expected }
  })
}

test "a plan that counts on a steep fall where nothing was sampled earns a warning" with scenarios {
  rows = "0,10000,400000\n50,10000,20000\n99,10000,20000\n"
  expected = """
    Reachable in 2 rounds.

    round  throttle  dirty pages/s  pages sent  pages left           time  pause if last
        1       10%         32,477   4,194,304     446,357  13,743.896 ms   1,462.623 ms
        2       20%         20,274     446,357      29,653   1,462.623 ms      97.167 ms

    Final pause: 97.167 ms, for a budget of 300.000 ms
    Total time:  15,303.685 ms, with the pause
    Guest loses: 1,764.082 ms per vCPU, with the pause
    Link speed:  305,176 pages/s
    Fit error:   0.0% typical, 0.0% at worst
    Warning: on straight lines between the samples, the pause is over twice the budget.

    """
  with_tool(() => {
    expect run_command("- {large_job}", input: header + rows) == CommandResult { stdout: expected }
  })
}

// The straight lines leave 6,390, 1,657 and then 227 pages, which take 227 ms.
test "a pause of exactly twice the budget earns no warning, and any more does" with scenarios {
  rows = "0,32.768,1500\n50,32.768,300\n99,32.768,100\n"
  (budget, warning) = each(("113.500", ""), ("113.499", "Warning: {long_pause}\n"))
  expected = """
    Reachable in 3 rounds.

    round  throttle  dirty pages/s  pages sent  pages left          time  pause if last
        1       30%            614       8,192       5,033  8,192.000 ms   5,033.000 ms
        2       60%            207       5,033       1,042  5,033.000 ms   1,042.000 ms
        3       90%            102       1,042         107  1,042.000 ms     107.000 ms

    Final pause: 107.000 ms, for a budget of {budget} ms
    Total time:  14,374.000 ms, with the pause
    Guest loses: 6,522.200 ms per vCPU, with the pause
    Link speed:  1,000 pages/s
    Fit error:   0.0% typical, 0.0% at worst

    """
  with_tool(() => {
    expect run_command(
      "- {small_machine} --downtime {budget}ms --max-step 30",
      input: header + rows,
    ) == CommandResult { stdout: expected + warning }
  })
}

test "the check for a long pause goes by the lowest rate at each throttle" with scenarios {
  rows = "0,32.768,1210\n50,32.768,690\n99,32.768,205\n"
    + "0,131.072,3330\n50,131.072,1960\n99,131.072,570\n"
  options = "--memory 33554432B --page-size 4096 --bandwidth 32.768 --downtime 300ms --max-step 33"
  expected = """
    Reachable in 4 rounds.

    round  throttle  dirty pages/s  pages sent  pages left          time  pause if last
        1       33%            868       8,192       7,113  8,192.000 ms   7,113.000 ms
        2       66%            536       7,113       3,816  7,113.000 ms   3,816.000 ms
        3       99%            205       3,816         781  3,816.000 ms     781.000 ms
        4       99%            205         781         160    781.000 ms     160.000 ms

    Final pause: 160.000 ms, for a budget of 300.000 ms
    Total time:  20,062.000 ms, with the pause
    Guest loses: 12,108.970 ms per vCPU, with the pause
    Link speed:  1,000 pages/s
    Fit error:   0.6% typical, 1.0% at worst

    """
  with_tool(() => {
    expect run_command("- {options}", input: header + rows) == CommandResult { stdout: expected }
  })
}

// At 0% the model is right, and it's only on the way down that it falls too soon.
test "the straight lines check the gentle plan, and not the quickest" with scenarios {
  rows = "0,10000,200000\n50,10000,10000\n99,10000,10000\n"
  with_tool(() => {
    expect warnings_for(large_job, rows) == [long_pause]
    expect warnings_for("{large_job} --deadline 1h", rows) == []
  })
}

test "any reachable plan is warned of just when straight lines double its budget" (seed: u64)
    with scenarios {
  set_time_limit(120s)
  var rng = random.new(seed)
  readings = draw_readings(edit rng, [0, 20, 100, 300, 700, 1_050, 1_500, 5_000])
  budget_ms = [0, 10, 100, 300, 2_000][rng.below(5)]
  options = "{small_machine} --downtime {budget_ms}ms --max-step {10 + rng.below(40)}"
  with_tool(() => {
    result = run_on(readings, options)
    throttles = throttles_in(result.stdout)

    // A page takes a millisecond.
    is_due = result.exit_code == 0
      and left_by_hand(readings, throttles, rates => rates.min()) is some(left)
      and left > 2 * budget_ms
    expect result.stdout.count(long_pause) == if is_due { 1 } else { 0 }
    if is_due { expect result.stdout.ends_with("\nWarning: {long_pause}\n") }
  })
}

// ---- "At every throttle", but a sample is slower than the link ----

test "\"at every throttle\" earns a warning if a sample is slower than the link" with scenarios {
  rows = "0,140,1000000\n50,140,500000\n90,140,95000\n99,140,3500\n"
  expected = """
    Unreachable: at every throttle, memory is dirtied at least as fast as the link copies it.
    The closest plan has 1 round.

    round  throttle  dirty pages/s  pages sent  pages left            time   pause if last
        1       10%        890,079   4,194,304   4,194,304  981,706.811 ms  981,706.811 ms

    Final pause: 981,706.811 ms, for a budget of 300.000 ms
    Total time:  1,963,413.622 ms, with the pause
    Guest loses: 1,079,877.492 ms per vCPU, with the pause
    Link speed:  4,272 pages/s
    Fit error:   6.9% typical, 8.7% at worst
    Warning: a sample dirties memory more slowly than the link copies it.

    """
  with_tool(() => {
    expect run_command("- {large_job_at("140")}", input: header + rows)
      == CommandResult { exit_code: 1, stdout: expected }
  })
}

test "a sample that's just as fast as the link earns no warning" with scenarios {
  rows = "0,32.768,1040\n50,32.768,1050\n99,32.768,1000\n"
  expected = """
    Unreachable: at every throttle, memory is dirtied at least as fast as the link copies it.
    The closest plan has 1 round.

    round  throttle  dirty pages/s  pages sent  pages left          time  pause if last
        1       10%          1,046       8,192       8,192  8,192.000 ms   8,192.000 ms

    Final pause: 8,192.000 ms, for a budget of 300.000 ms
    Total time:  16,384.000 ms, with the pause
    Guest loses: 9,011.200 ms per vCPU, with the pause
    Link speed:  1,000 pages/s
    Fit error:   1.4% typical, 1.9% at worst

    """
  with_tool(() => {
    expect run_command("- {small_machine} --downtime 300ms", input: header + rows)
      == CommandResult { exit_code: 1, stdout: expected }
  })
}

// The last two links aren't a whole number of bits per second, and round opposite ways.
test "a sample is compared with the link as both are written" with scenarios {
  (options, equal, slower) = each(
    (small_job_at("32.768"), "1000", "999.999999999999"),
    (small_job_at("32.768") + " --page-size 8KiB", "500", "499.999999999999"),
    (small_job_at("3.2800768"), "100.1", "100.099999999999"),
    (small_job_at("3.2866304"), "100.3", "100.299999999999"),
  )
  rows = "0,32.768,1050\n50,32.768,1060\n99,32.768,1050\n"
  with_tool(() => {
    expect not warnings_for(options, "{rows}50,32.768,{equal}\n").has(slow_sample)
    expect warnings_for(options, "{rows}50,32.768,{slower}\n").has(slow_sample)
  })
}

test "a slow sample counts at any bandwidth, but not above 99%" with scenarios {
  rows = "0,32.768,1040\n50,32.768,1050\n99,32.768,1040\n"
  with_tool(() => {
    expect warnings_for(small_job, "{rows}99,8,999\n") == [slow_sample]
    expect warnings_for(small_job, "{rows}{each("99.001", "100")},32.768,999\n") == []
  })
}

test "a slow sample counts only at or below the cap" with scenarios {
  rows = "0,32.768,1040\n50,32.768,1050\n99,32.768,1040\n40,32.768,999\n"
  with_tool(() => {
    expect warnings_for("{small_job} --max-throttle 40", rows) == [slow_sample]
    expect warnings_for("{small_job} --max-throttle 39", rows) == []
  })
}

// The model never gains on the link, but all of the memory fits the budget.
test "a late plan doesn't blame the link, so a slow sample earns no warning" with scenarios {
  rows = "0,32.768,1040\n50,32.768,1050\n99,32.768,1040\n40,32.768,999\n"
  with_tool(() => {
    printed =
      run_command("- {small_machine} --downtime 9s --deadline 16s", input: header + rows).stdout
    expect printed.starts_with("Unreachable: no plan that fits") and not printed.contains("Warning")
  })
}

test "any \"at every throttle\" is warned of just when a sample denies it" (seed: u64)
    with scenarios {
  set_time_limit(120s)
  var rng = random.new(seed)
  readings = draw_readings(edit rng, [900, 999, 1_000, 1_001, 1_500, 1_500, 5_000, 200_000])

  // In 9 s, all of the memory fits the budget, even if the link never gains on the dirtying.
  downtime = ["300ms", "300ms", "9s"][rng.below(3)]
  cap = each(99, [0, 32, 33, 50, 98][rng.below(5)])
  options = "{small_machine} --downtime {downtime} --max-throttle {cap}"
  with_tool(() => {
    printed = run_on(readings, options).stdout
    is_due = printed.starts_with("Unreachable: at every throttle")
      and readings.any(reading => reading.throttle <= cap and reading.rate < 1_000)
    expect printed.count(slow_sample) == if is_due { 1 } else { 0 }
    if is_due { expect printed.ends_with("\nWarning: {slow_sample}\n") }
  })
}

// ---- Over budget, but on straight lines the pause fits ----

test "\"unreachable\" earns a warning if the measured rate gets there" with scenarios {
  expected = """
    Unreachable: no plan fits the budget within 30 rounds, with a step of 99.
    The closest plan has 30 rounds.

    round  throttle  dirty pages/s  pages sent  pages left            time   pause if last
        1       99%          4,460   4,194,304   3,831,251  858,993.460 ms  784,640.205 ms
        2       99%          4,460   3,831,251   3,499,623  784,640.205 ms  716,722.791 ms
        3       99%          4,460   3,499,623   3,196,701  716,722.791 ms  654,684.365 ms
        4       99%          4,460   3,196,701   2,919,999  654,684.365 ms  598,015.796 ms
        5       99%          4,460   2,919,999   2,667,248  598,015.796 ms  546,252.391 ms
        6       99%          4,460   2,667,248   2,436,375  546,252.391 ms  498,969.600 ms
        7       99%          4,460   2,436,375   2,225,486  498,969.600 ms  455,779.533 ms
        8       99%          4,460   2,225,486   2,032,851  455,779.533 ms  416,327.885 ms
        9       99%          4,460   2,032,851   1,856,891  416,327.885 ms  380,291.277 ms
       10       99%          4,460   1,856,891   1,696,161  380,291.277 ms  347,373.773 ms
       11       99%          4,460   1,696,161   1,549,344  347,373.773 ms  317,305.652 ms
       12       99%          4,460   1,549,344   1,415,235  317,305.652 ms  289,840.128 ms
       13       99%          4,460   1,415,235   1,292,735  289,840.128 ms  264,752.128 ms
       14       99%          4,460   1,292,735   1,180,838  264,752.128 ms  241,835.623 ms
       15       99%          4,460   1,180,838   1,078,627  241,835.623 ms  220,902.810 ms
       16       99%          4,460   1,078,627     985,263  220,902.810 ms  201,781.863 ms
       17       99%          4,460     985,263     899,980  201,781.863 ms  184,315.904 ms
       18       99%          4,460     899,980     822,079  184,315.904 ms  168,361.780 ms
       19       99%          4,460     822,079     750,921  168,361.780 ms  153,788.621 ms
       20       99%          4,460     750,921     685,923  153,788.621 ms  140,477.031 ms
       21       99%          4,460     685,923     626,551  140,477.031 ms  128,317.645 ms
       22       99%          4,460     626,551     572,318  128,317.645 ms  117,210.727 ms
       23       99%          4,460     572,318     522,779  117,210.727 ms  107,065.140 ms
       24       99%          4,460     522,779     477,528  107,065.140 ms   97,797.735 ms
       25       99%          4,460     477,528     436,194   97,797.735 ms   89,332.532 ms
       26       99%          4,460     436,194     398,438   89,332.532 ms   81,600.103 ms
       27       99%          4,460     398,438     363,950   81,600.103 ms   74,536.960 ms
       28       99%          4,460     363,950     332,447   74,536.960 ms   68,085.146 ms
       29       99%          4,460     332,447     303,671   68,085.146 ms   62,191.821 ms
       30       99%          4,460     303,671     277,386   62,191.821 ms   56,808.653 ms

    Final pause: 56,808.653 ms, for a budget of 300.000 ms
    Total time:  9,324,359.066 ms, with the pause
    Guest loses: 9,231,683.562 ms per vCPU, with the pause
    Link speed:  4,883 pages/s
    Fit error:   6.9% typical, 8.7% at worst
    Warning: on straight lines between the samples, the pause fits the budget.

    """
  with_tool(() => {
    expect run_command("- {large_job_at("160")} --max-step 99", input: header + slow_only_at_99)
      == CommandResult { exit_code: 1, stdout: expected }
  })
}

test "\"unreachable\" earns a warning if the model ignores a sample at 100%" with scenarios {
  rows = "0,10000,400000\n25,10000,400000\n50,10000,400000\n75,10000,400000\n100,10000,0\n"
  with_tool(() => {
    expect run_command("- {large_job} --max-step 99 --brief", input: header + rows)
      == CommandResult {
        exit_code: 1,
        stdout: "unreachable 99\n",
        stderr: "Warning: {lines_fit}\n",
      }
  })
}

test "a fit on straight lines goes by the limit on rounds, and not by the deadline" with scenarios {
  options = "{large_job_at("160")} --max-step 99 {each("", "--deadline 1s")}"
  with_tool(() => {
    expect warnings_for("{options} --max-rounds 24", slow_only_at_99) == [lines_fit]
    expect warnings_for("{options} --max-rounds 23", slow_only_at_99) == []
  })
}

// One reading makes a hump that the model can't follow, so it's often too high at the others.
fn check_drawn_hump(edit rng: random.Rng) {
  var readings = draw_readings(edit rng, [0, 100, 300, 700, 900])
  readings.push(Reading { throttle: 50, megabits: "32.768", rate: [1_500, 5_000][rng.below(2)] })
  budget_ms = [0, 10, 300, 2_000][rng.below(4)]
  max_rounds = [1, 2, 3, 4, 8, 30][rng.below(6)]
  options = [
    "{small_machine} --downtime {budget_ms}ms --max-rounds {max_rounds}",
    "--max-throttle {[99, 99, 50, 85][rng.below(4)]}",
    "--max-step {[99, 99, 10, 33][rng.below(4)]}",
    ["", "--deadline 1s"][rng.below(2)],
  ]
  printed = run_on(readings, options.join(" ")).stdout
  var throttles = throttles_in(printed)
  throttles.grow_to(max_rounds, throttles[throttles.size - 1])
  lefts = List.filled_by(max_rounds, last => {
    left_by_hand(readings, throttles[..last + 1], rates => rates.max())
  })

  // A page takes a millisecond.
  pause_micros = numbers_in(printed.split_text("Final pause:").list()[1])[0]
  is_due = pause_micros > budget_ms * 1_000
    and lefts.all(left => left is not none)
    and lefts.any(left => left is some(pages) and pages <= budget_ms)
    and not printed.contains(slow_sample)
  expect printed.count(lines_fit) == if is_due { 1 } else { 0 }
  if is_due { expect printed.ends_with("\nWarning: {lines_fit}\n") }
}

// The warning is due for about one in ten, so each run draws several.
test "any plan that's over budget is warned of just when straight lines get there" (seed: u64)
    with scenarios {
  set_time_limit(120s)
  var rng = random.new(seed)
  with_tool(() => {
    for _ in 0..8 { check_drawn_hump(edit rng) }
  })
}
