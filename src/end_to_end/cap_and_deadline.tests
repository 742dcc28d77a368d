// Plans under --max-throttle and --deadline, and the cap that's suggested.
import random
import server/scenarios { CommandResult, run_command }
import ../helpers { header }
import ../main {
  Reading, job_with_step_20, line_sampled_to_60, line_sampled_to_99, run_on, small_job,
  small_job_at, throttles_in, with_tool,
}

fn suggested_cap(printed: Str) -> Int? {
  rest = try printed.lines()[2].strip_prefix("It would be reachable with --max-throttle ")
  rest.trim_suffix(".").to_int()
}

// ---- The cap ----

test "a plan holds at the cap" with scenarios {
  expected = """
    Reachable in 10 rounds.

    round  throttle  dirty pages/s  pages sent  pages left          time  pause if last
        1       20%          1,157       8,192       8,192  8,192.000 ms   8,192.000 ms
        2       40%            897       8,192       7,349  8,192.000 ms   7,349.000 ms
        3       60%            637       7,349       4,682  7,349.000 ms   4,682.000 ms
        4       60%            637       4,682       2,983  4,682.000 ms   2,983.000 ms
        5       60%            637       2,983       1,901  2,983.000 ms   1,901.000 ms
        6       60%            637       1,901       1,211  1,901.000 ms   1,211.000 ms
        7       60%            637       1,211         772  1,211.000 ms     772.000 ms
        8       60%            637         772         492    772.000 ms     492.000 ms
        9       60%            637         492         314    492.000 ms     314.000 ms
       10       60%            637         314         201    314.000 ms     201.000 ms

    Final pause: 201.000 ms, for a budget of 300.000 ms
    Total time:  36,289.000 ms, with the pause
    Guest loses: 16,938.600 ms per vCPU, with the pause
    Link speed:  1,000 pages/s
    Fit error:   0.0% typical, 0.0% at worst

    """
  with_tool(() => {
    expect run_command("- {job_with_step_20} --max-throttle 60", input: header + line_sampled_to_60)
      == CommandResult { stdout: expected }
  })
}

test "\"at every throttle\" goes by the throttles up to the cap, and names it" with scenarios {
  expected = """
    Unreachable: at every throttle up to 30%, memory is dirtied at least as fast as the link copies it.
    The closest plan has 1 round.
    It would be reachable with --max-throttle 41.

    round  throttle  dirty pages/s  pages sent  pages left          time  pause if last
        1       20%          1,157       8,192       8,192  8,192.000 ms   8,192.000 ms

    Final pause: 8,192.000 ms, for a budget of 300.000 ms
    Total time:  16,384.000 ms, with the pause
    Guest loses: 9,830.400 ms per vCPU, with the pause
    Link speed:  1,000 pages/s
    Fit error:   0.0% typical, 0.0% at worst

    """
  with_tool(() => {
    expect run_command("- {job_with_step_20} --max-throttle 30", input: header + line_sampled_to_60)
      == CommandResult { exit_code: 1, stdout: expected }
  })
}

test "too few rounds under a cap are unreachable, and the reason names the cap" with scenarios {
  expected = """
    Unreachable: no plan fits the budget within 8 rounds, with a step of 20 and a cap of 50%.
    The closest plan has 8 rounds.
    It would be reachable with --max-throttle 65.

    round  throttle  dirty pages/s  pages sent  pages left          time  pause if last
        1       20%          1,157       8,192       8,192  8,192.000 ms   8,192.000 ms
        2       40%            897       8,192       7,349  8,192.000 ms   7,349.000 ms
        3       50%            767       7,349       5,637  7,349.000 ms   5,637.000 ms
        4       50%            767       5,637       4,324  5,637.000 ms   4,324.000 ms
        5       50%            767       4,324       3,317  4,324.000 ms   3,317.000 ms
        6       50%            767       3,317       2,545  3,317.000 ms   2,545.000 ms
        7       50%            767       2,545       1,953  2,545.000 ms   1,953.000 ms
        8       50%            767       1,953       1,498  1,953.000 ms   1,498.000 ms

    Final pause: 1,498.000 ms, for a budget of 300.000 ms
    Total time:  43,007.000 ms, with the pause
    Guest loses: 18,975.700 ms per vCPU, with the pause
    Link speed:  1,000 pages/s
    Fit error:   0.0% typical, 0.0% at worst
    Warning: this extrapolates from samples at 0 to 60% throttle.

    """
  with_tool(() => {
    expect run_command(
      "- {job_with_step_20} --max-throttle 50 --max-rounds 8",
      input: header + line_sampled_to_60,
    ) == CommandResult { exit_code: 1, stdout: expected }
  })
}

test "a cap of 99 is the same as none" with scenarios {
  options = each("{small_job}", "{small_job} --max-rounds 2", small_job_at("0.1"))
  with_tool(() => {
    expect run_command("line.csv {options} --max-throttle 99") == run_command("line.csv {options}")
  })
}

// ---- The deadline ----

test "a deadline gets the gentlest plan, which may take exactly that long" with scenarios {
  expected = """
    Reachable in 11 rounds.

    round  throttle  dirty pages/s  pages sent  pages left          time  pause if last
        1       20%          1,157       8,192       8,192  8,192.000 ms   8,192.000 ms
        2       40%            897       8,192       7,349  8,192.000 ms   7,349.000 ms
        3       57%            676       7,349       4,968  7,349.000 ms   4,968.000 ms
        4       57%            676       4,968       3,359  4,968.000 ms   3,359.000 ms
        5       57%            676       3,359       2,271  3,359.000 ms   2,271.000 ms
        6       57%            676       2,271       1,536  2,271.000 ms   1,536.000 ms
        7       57%            676       1,536       1,039  1,536.000 ms   1,039.000 ms
        8       57%            676       1,039         703  1,039.000 ms     703.000 ms
        9       57%            676         703         476    703.000 ms     476.000 ms
       10       57%            676         476         322    476.000 ms     322.000 ms
       11       57%            676         322         218    322.000 ms     218.000 ms

    Final pause: 218.000 ms, for a budget of 300.000 ms
    Total time:  38,625.000 ms, with the pause, for a deadline of 38,625.000 ms
    Guest loses: 17,686.310 ms per vCPU, with the pause
    Link speed:  1,000 pages/s
    Fit error:   0.0% typical, 0.0% at worst

    """
  with_tool(() => {
    expect run_command(
      "- {job_with_step_20} --deadline 38625ms",
      input: header + line_sampled_to_99,
    ) == CommandResult { stdout: expected }
  })
}

test "a deadline that a plan misses by a microsecond takes a harder throttle" with scenarios {
  expected = """
    Reachable in 10 rounds.

    round  throttle  dirty pages/s  pages sent  pages left          time  pause if last
        1       20%          1,157       8,192       8,192  8,192.000 ms   8,192.000 ms
        2       40%            897       8,192       7,349  8,192.000 ms   7,349.000 ms
        3       58%            663       7,349       4,873  7,349.000 ms   4,873.000 ms
        4       58%            663       4,873       3,231  4,873.000 ms   3,231.000 ms
        5       58%            663       3,231       2,143  3,231.000 ms   2,143.000 ms
        6       58%            663       2,143       1,421  2,143.000 ms   1,421.000 ms
        7       58%            663       1,421         943  1,421.000 ms     943.000 ms
        8       58%            663         943         626    943.000 ms     626.000 ms
        9       58%            663         626         416    626.000 ms     416.000 ms
       10       58%            663         416         276    416.000 ms     276.000 ms

    Final pause: 276.000 ms, for a budget of 300.000 ms
    Total time:  37,662.000 ms, with the pause, for a deadline of 38,624.999 ms
    Guest loses: 17,372.360 ms per vCPU, with the pause
    Link speed:  1,000 pages/s
    Fit error:   0.0% typical, 0.0% at worst

    """
  with_tool(() => {
    expect run_command(
      "- {job_with_step_20} --deadline 38624999us --max-throttle 90",
      input: header + line_sampled_to_99,
    ) == CommandResult { stdout: expected }
  })
}

test "a machine that's in time without a throttle gets none" with scenarios {
  rows = "0,32.768,613\n50,32.768,363\n99,32.768,118\n"
  expected = """
    Reachable in 7 rounds.

    round  throttle  dirty pages/s  pages sent  pages left          time  pause if last
        1        0%            613       8,192       5,022  8,192.000 ms   5,022.000 ms
        2        0%            613       5,022       3,079  5,022.000 ms   3,079.000 ms
        3        0%            613       3,079       1,888  3,079.000 ms   1,888.000 ms
        4        0%            613       1,888       1,158  1,888.000 ms   1,158.000 ms
        5        0%            613       1,158         710  1,158.000 ms     710.000 ms
        6        0%            613         710         436    710.000 ms     436.000 ms
        7        0%            613         436         268    436.000 ms     268.000 ms

    Final pause: 268.000 ms, for a budget of 300.000 ms
    Total time:  20,753.000 ms, with the pause, for a deadline of 60,000.000 ms
    Guest loses: 268.000 ms per vCPU, with the pause
    Link speed:  1,000 pages/s
    Fit error:   0.0% typical, 0.0% at worst

    """
  with_tool(() => {
    expect run_command("- {job_with_step_20} --deadline 1m", input: header + rows)
      == CommandResult { stdout: expected }
  })
}

test "if no plan is in time, the quickest that fits is shown" with scenarios {
  expected = """
    Unreachable: no plan that fits the budget meets the deadline.
    The closest plan has 10 rounds.
    It would be reachable with --max-throttle 75.

    round  throttle  dirty pages/s  pages sent  pages left          time  pause if last
        1       20%          1,157       8,192       8,192  8,192.000 ms   8,192.000 ms
        2       40%            897       8,192       7,349  8,192.000 ms   7,349.000 ms
        3       60%            637       7,349       4,682  7,349.000 ms   4,682.000 ms
        4       60%            637       4,682       2,983  4,682.000 ms   2,983.000 ms
        5       60%            637       2,983       1,901  2,983.000 ms   1,901.000 ms
        6       60%            637       1,901       1,211  1,901.000 ms   1,211.000 ms
        7       60%            637       1,211         772  1,211.000 ms     772.000 ms
        8       60%            637         772         492    772.000 ms     492.000 ms
        9       60%            637         492         314    492.000 ms     314.000 ms
       10       60%            637         314         201    314.000 ms     201.000 ms

    Final pause: 201.000 ms, for a budget of 300.000 ms
    Total time:  36,289.000 ms, with the pause, for a deadline of 32,000.000 ms
    Guest loses: 16,938.600 ms per vCPU, with the pause
    Link speed:  1,000 pages/s
    Fit error:   0.0% typical, 0.0% at worst

    """
  with_tool(() => {
    expect run_command(
      "- {job_with_step_20} --max-throttle 60 --deadline 32s",
      input: header + line_sampled_to_99,
    ) == CommandResult { exit_code: 1, stdout: expected }
  })
}

test "if no plan fits the budget, a deadline changes only the total time's line" with scenarios {
  options = each("{small_job} --max-rounds 2", "{small_job} --max-step 0", small_job_at("0.1"))
  with_tool(() => {
    without = run_command("line.csv {options}").stdout
    expected = without.replace("pause\nGuest", "pause, for a deadline of 1,000.000 ms\nGuest")
    expect run_command("line.csv {options} --deadline 1s")
      == CommandResult { exit_code: 1, stdout: expected }
  })
}

// ---- The suggested cap ----

test "a cap is suggested only if it would meet the deadline too" with scenarios {
  command = "line.csv {small_job} --max-step 99 --max-throttle 50"
  with_tool(() => {
    expect suggested_cap(run_command("{command} --deadline 8365ms").stdout) == 99
    expect suggested_cap(run_command("{command} --deadline 8364ms").stdout) is none
  })
}

// As an operator could, this runs the command again with the caps that its answer speaks of.
test "any suggested cap, and any deadline's throttle, is the lowest that does" (seed: u64)
    with scenarios {
  set_time_limit(120s)
  var rng = random.new(seed)
  rate = 500 + rng.below(2_500)
  readings = [0, 50, 99].map(throttle => Reading {
    throttle,
    megabits: "32.768",
    rate: rate * (110 - throttle) / 110,
  })

  limits = "{small_job} --max-step {5 + rng.below(60)} --max-rounds {3 + rng.below(30)}"
  deadline = each("", "--deadline {10 + rng.below(80)}s")
  cap = rng.below(100)
  with_tool(() => {
    result = run_on(readings, "{limits} {deadline} --max-throttle {cap}")
    highest = throttles_in(result.stdout).max() else panic("a plan has a round")
    expect highest <= cap
    if suggested_cap(result.stdout) is some(higher) {
      expect result.exit_code == 1 and higher > cap
      expect run_on(readings, "{limits} {deadline} --max-throttle {higher}").exit_code == 0
      expect run_on(readings, "{limits} {deadline} --max-throttle {higher - 1}").exit_code == 1
    } else if result.exit_code == 1 {
      expect run_on(readings, "{limits} {deadline}").exit_code == 1
    } else if deadline != "" {
      capped = run_on(readings, "{limits} --max-throttle {highest}")
      expect throttles_in(capped.stdout) == throttles_in(result.stdout)
      if highest > 0 {
        expect run_on(readings, "{limits} {deadline} --max-throttle {highest - 1}").exit_code == 1
      }
    }
  })
}
