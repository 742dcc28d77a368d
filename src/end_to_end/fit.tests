// How the shape of the samples decides the plan.
import server/scenarios { CommandResult, run_command }
import ../helpers { header }
import ../main { large_job, large_job_at, small_machine, with_tool }

test "the order of the rows doesn't change the verdict" with scenarios {
  rising = "0,1000,106867\n33,1000,76471\n66,1000,37919\n99,1000,91674\n"
  falling = "99,1000,91674\n66,1000,37919\n33,1000,76471\n0,1000,106867\n"
  command = "- {large_job_at("1000")}"
  with_tool(() => {
    expected = run_command(command, input: header + rising)
    expect expected.exit_code == 1
    expect run_command(command, input: header + falling) == expected
  })
}

// ---- A few samples keep their straight line ----

test "a few steadily falling samples aren't called hopeless" with scenarios {
  rows = "0,10000,863000\n20,10000,728000\n40,10000,564000\n"
  with_tool(() => {
    result = run_command("- {large_job}", input: header + rows)
    expect result.exit_code == 0 and result.stdout.starts_with("Reachable in 13 rounds.")
  })
}

test "three samples near a line get that line's plan" with scenarios {
  rows = "0,32.768,2830\n20,32.768,2385\n40,32.768,1850\n"
  expected = """
    Reachable in 12 rounds.

    round  throttle  dirty pages/s  pages sent  pages left          time  pause if last
        1       10%          2,603       8,192       8,192  8,192.000 ms   8,192.000 ms
        2       20%          2,355       8,192       8,192  8,192.000 ms   8,192.000 ms
        3       30%          2,107       8,192       8,192  8,192.000 ms   8,192.000 ms
        4       40%          1,859       8,192       8,192  8,192.000 ms   8,192.000 ms
        5       50%          1,611       8,192       8,192  8,192.000 ms   8,192.000 ms
        6       60%          1,363       8,192       8,192  8,192.000 ms   8,192.000 ms
        7       70%          1,115       8,192       8,192  8,192.000 ms   8,192.000 ms
        8       80%            867       8,192       7,103  8,192.000 ms   7,103.000 ms
        9       90%            619       7,103       4,397  7,103.000 ms   4,397.000 ms
       10       99%            396       4,397       1,740  4,397.000 ms   1,740.000 ms
       11       99%            396       1,740         689  1,740.000 ms     689.000 ms
       12       99%            396         689         273    689.000 ms     273.000 ms

    Final pause: 273.000 ms, for a budget of 300.000 ms
    Total time:  79,738.000 ms, with the pause
    Guest loses: 42,914.640 ms per vCPU, with the pause
    Link speed:  1,000 pages/s
    Fit error:   0.9% typical, 1.2% at worst
    Warning: this extrapolates from samples at 0 to 40% throttle.

    """
  with_tool(() => {
    expect run_command("- {small_machine} --downtime 300ms", input: header + rows)
      == CommandResult { stdout: expected }
  })
}

test "a line that would go below zero ends at zero instead" with scenarios {
  rows = "0,32.768,3040\n20,32.768,2350\n40,32.768,1635\n60,32.768,1205\n"
  expected = """
    Reachable in 5 rounds.

    round  throttle  dirty pages/s  pages sent  pages left          time  pause if last
        1       20%          2,341       8,192       8,192  8,192.000 ms   8,192.000 ms
        2       40%          1,756       8,192       8,192  8,192.000 ms   8,192.000 ms
        3       60%          1,170       8,192       8,192  8,192.000 ms   8,192.000 ms
        4       80%            585       8,192       4,795  8,192.000 ms   4,795.000 ms
        5       99%             29       4,795         141  4,795.000 ms     141.000 ms

    Final pause: 141.000 ms, for a budget of 300.000 ms
    Total time:  37,704.000 ms, with the pause
    Guest loses: 21,272.050 ms per vCPU, with the pause
    Link speed:  1,000 pages/s
    Fit error:   4.2% typical, 7.0% at worst
    Warning: this extrapolates from samples at 0 to 60% throttle.

    """
  with_tool(() => {
    expect run_command("- {small_machine} --downtime 300ms --max-step 20", input: header + rows)
      == CommandResult { stdout: expected }
  })
}

test "a few samples that dip at the end don't promise a steep fall" with scenarios {
  rows = "0,32.768,1970\n20,32.768,1930\n40,32.768,1567\n"
  expected = """
    Unreachable: no plan fits the budget within 6 rounds, with a step of 20.
    The closest plan has 6 rounds.

    round  throttle  dirty pages/s  pages sent  pages left          time  pause if last
        1       20%          1,821       8,192       8,192  8,192.000 ms   8,192.000 ms
        2       40%          1,608       8,192       8,192  8,192.000 ms   8,192.000 ms
        3       60%          1,394       8,192       8,192  8,192.000 ms   8,192.000 ms
        4       80%          1,181       8,192       8,192  8,192.000 ms   8,192.000 ms
        5       99%            978       8,192       8,012  8,192.000 ms   8,012.000 ms
        6       99%            978       8,012       7,836  8,012.000 ms   7,836.000 ms

    Final pause: 7,836.000 ms, for a budget of 300.000 ms
    Total time:  56,808.000 ms, with the pause
    Guest loses: 40,261.960 ms per vCPU, with the pause
    Link speed:  1,000 pages/s
    Fit error:   4.1% typical, 5.7% at worst
    Warning: this extrapolates from samples at 0 to 40% throttle.

    """
  with_tool(() => {
    expect run_command(
      "- {small_machine} --downtime 300ms --max-step 20 --max-rounds 6",
      input: header + rows,
    ) == CommandResult { exit_code: 1, stdout: expected }
  })
}

// ---- Plateaus and valleys ----

// These fit a model that's saturated, and so all but flat, until about 70%.
test "a rate that only falls after a long plateau isn't called hopeless" with scenarios {
  rows = "0,10000,650000\n40,10000,650000\n80,10000,650000\n90,10000,130000\n99,10000,130000\n"
  options = large_job_at("16000")
  with_tool(() => {
    result = run_command("- {options}", input: header + rows)
    expect result.stdout.starts_with("Reachable in 11 rounds.") and result.exit_code == 0
  })
}

// At 50%, a link that's 1.25 times as fast has five times the rate, which no model may follow.
test "a plateau that ends later on a faster link isn't called hopeless, but fits poorly"
    with scenarios {
  rows = "0,8000,651001\n25,8000,645682\n50,8000,127000\n74,8000,128189\n99,8000,123488\n"
    + "0,10000,648061\n25,10000,619285\n50,10000,642669\n74,10000,130533\n99,10000,127401\n"
  options = large_job_at("16000")
  with_tool(() => {
    result = run_command("- {options}", input: header + rows)
    expect result.stdout.starts_with("Reachable in 9 rounds.") and result.exit_code == 0
    expect result.stdout.contains("\nWarning: the model fits the samples poorly.\n")
  })
}

// The link carries 30,518 pages a second, and no sample comes near that.
test "three samples of a valley don't promise a deeper one somewhere else" with scenarios {
  rows = "0,1000,254000\n50,1000,45000\n99,1000,228000\n"
  options = "{large_job_at("1000")} --max-step 99"
  with_tool(() => {
    result = run_command("- {options}", input: header + rows)
    expect result.exit_code == 1 and result.stdout.starts_with("Unreachable: at every throttle")
    expect result.stdout.contains("\n    1       49%") and not result.stdout.contains("Warning")
  })
}

// The link carries 305,176 pages a second, which is slower than every sample.
test "two equal samples after a sudden drop don't promise a valley between them" with scenarios {
  rows = [0, 10, 20, 30, 40, 50, 60, 70, 80].map(throttle => "{throttle},10000,1600000\n").join("")
    + "90,10000,320000\n99,10000,320000\n"
  with_tool(() => {
    result = run_command("- {large_job}", input: header + rows)
    expect result.exit_code == 1 and not result.stdout.contains("Warning")
  })
}

// ---- Rates that are too large to count ----

test "a rate that's too large to count at a gentle throttle doesn't refuse the rest"
    with scenarios {
  rows = "60,1000,22500\n60,10000,22400\n80,1000,12100\n80,10000,14000\n"
    + "99,1000,7800\n99,10000,8600\n"
  command = "- --memory 16GiB --bandwidth 1000 --brief"
  with_tool(() => {
    expect run_command("{command} --downtime 300ms --max-step 99", input: header + rows)
      == CommandResult { stdout: "reachable 99 99 99 99 99\n" }
    expect run_command(
      "{command} --downtime 35s --max-step 80 --max-throttle 80",
      input: header + rows,
    ) == CommandResult { stdout: "reachable 80 80\n" }
  })
}

test "a round at a rate that's too large to count leaves the whole memory" with scenarios {
  input = "{header}70,10000,7400000\n80,10000,0\n"
  command = "- {large_job} --max-step 20 --max-throttle 70"
  with_tool(() => {
    expect run_command("{command} --brief", input: input) == CommandResult {
      exit_code: 1,
      stdout: "unreachable 20\n",
      stderr: "Warning: the model fits the samples poorly.\n"
        + "Warning: this extrapolates from samples at 70 to 80% throttle.\n",
    }

    printed = run_command("{command} --max-step 0", input: input).stdout
    expect printed.contains(" 0%  281,474,976,710,656   4,194,304   4,194,304 ")
  })
}
