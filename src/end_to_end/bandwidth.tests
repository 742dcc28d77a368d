// What the sampled bandwidths do to the plan, and the warning about a link outside them.
import server/scenarios { CommandResult, run_command }
import ../helpers { header }
import ../main {
  large_job, numbers_in, small_job, small_job_at, small_machine, warnings_for, with_tool,
}

// ---- Close bandwidths count as one ----

test "measured bandwidths that differ by 1% don't wreck the plan" with scenarios {
  measured = "0,9470,876000\n30,9430,477000\n60,9410,246000\n90,9410,164000\n"
  typed = "0,9410,876000\n30,9410,477000\n60,9410,246000\n90,9410,164000\n"
  command = "- {large_job}"
  with_tool(() => {
    expected = run_command(command, input: header + typed).stdout
    expect expected.starts_with("Reachable in 13 rounds.")
    expect run_command(command, input: header + measured)
      == CommandResult { stdout: expected.replace("at 9410 Mbit/s", "at 9410 to 9470 Mbit/s") }
  })
}

test "four samples whose bandwidths wobble get the plan of one bandwidth" with scenarios {
  rows = "0,30.8,2657\n30,30.8,1765\n60,30.7,1344\n90,30.9,422\n"
  expected = """
    Reachable in 6 rounds.

    round  throttle  dirty pages/s  pages sent  pages left          time  pause if last
        1       20%          2,184       8,192       8,192  8,192.000 ms   8,192.000 ms
        2       40%          1,684       8,192       8,192  8,192.000 ms   8,192.000 ms
        3       60%          1,183       8,192       8,192  8,192.000 ms   8,192.000 ms
        4       80%            683       8,192       5,598  8,192.000 ms   5,598.000 ms
        5       99%            208       5,598       1,165  5,598.000 ms   1,165.000 ms
        6       99%            208       1,165         243  1,165.000 ms     243.000 ms

    Final pause: 243.000 ms, for a budget of 300.000 ms
    Total time:  39,774.000 ms, with the pause
    Guest loses: 23,322.370 ms per vCPU, with the pause
    Link speed:  1,000 pages/s
    Fit error:   7.8% typical, 12.5% at worst
    Warning: this extrapolates from samples at 0 to 90% throttle.
    Warning: this extrapolates from samples at 30.7 to 30.9 Mbit/s.

    """
  with_tool(() => {
    expect run_command("- {small_machine} --downtime 300ms --max-step 20", input: header + rows)
      == CommandResult { stdout: expected }
  })
}

test "close bandwidths say nothing about a link that's much faster" with scenarios {
  rows = "0,13.2,2244\n30,13.2,1458\n60,13.2,1163\n90,13,550\n"
  expected = """
    Reachable in 7 rounds.

    round  throttle  dirty pages/s  pages sent  pages left          time  pause if last
        1       25%          1,703       8,192       8,192  8,192.000 ms   8,192.000 ms
        2       50%          1,262       8,192       8,192  8,192.000 ms   8,192.000 ms
        3       75%            821       8,192       6,728  8,192.000 ms   6,728.000 ms
        4       99%            398       6,728       2,678  6,728.000 ms   2,678.000 ms
        5       99%            398       2,678       1,066  2,678.000 ms   1,066.000 ms
        6       99%            398       1,066         425  1,066.000 ms     425.000 ms
        7       99%            398         425         170    425.000 ms     170.000 ms

    Final pause: 170.000 ms, for a budget of 300.000 ms
    Total time:  35,643.000 ms, with the pause
    Guest loses: 23,246.030 ms per vCPU, with the pause
    Link speed:  1,000 pages/s
    Fit error:   6.5% typical, 10.1% at worst
    Warning: this extrapolates from samples at 0 to 90% throttle.
    Warning: this extrapolates from samples at 13 to 13.2 Mbit/s.

    """
  with_tool(() => {
    expect run_command("- {small_machine} --downtime 300ms --max-step 25", input: header + rows)
      == CommandResult { stdout: expected }
  })
}

test "close bandwidths on both sides of the planned one change nothing, and earn no warning"
    with scenarios {
  rows = "0,32.7,3383\n20,32.9,3021\n40,32.6,1881\n60,32.6,1459\n80,32.9,840\n99,32.6,339\n"
  expected = """
    Reachable in 5 rounds.

    round  throttle  dirty pages/s  pages sent  pages left          time  pause if last
        1       33%          2,290       8,192       8,192  8,192.000 ms   8,192.000 ms
        2       66%          1,310       8,192       8,192  8,192.000 ms   8,192.000 ms
        3       99%            330       8,192       2,701  8,192.000 ms   2,701.000 ms
        4       99%            330       2,701         891  2,701.000 ms     891.000 ms
        5       99%            330         891         294    891.000 ms     294.000 ms

    Final pause: 294.000 ms, for a budget of 300.000 ms
    Total time:  28,462.000 ms, with the pause
    Guest loses: 20,070.240 ms per vCPU, with the pause
    Link speed:  1,000 pages/s
    Fit error:   7.1% typical, 12.0% at worst

    """
  with_tool(() => {
    expect run_command("- {small_machine} --downtime 300ms --max-step 33", input: header + rows)
      == CommandResult { stdout: expected }
  })
}

test "twelve samples whose bandwidths wobble get the plan of one bandwidth" with scenarios {
  rows = "0,30.9,2069\n8,30.9,1929\n16,30.6,1753\n24,30.6,1705\n32,30.8,1643\n40,30.9,1466\n"
    + "48,31.1,1214\n56,30.8,1174\n64,30.9,987\n72,30.7,905\n80,31,752\n88,30.9,618\n"
  expected = """
    Reachable in 8 rounds.

    round  throttle  dirty pages/s  pages sent  pages left          time  pause if last
        1       20%          1,750       8,192       8,192  8,192.000 ms   8,192.000 ms
        2       40%          1,418       8,192       8,192  8,192.000 ms   8,192.000 ms
        3       60%          1,085       8,192       8,192  8,192.000 ms   8,192.000 ms
        4       80%            753       8,192       6,168  8,192.000 ms   6,168.000 ms
        5       99%            437       6,168       2,697  6,168.000 ms   2,697.000 ms
        6       99%            437       2,697       1,179  2,697.000 ms   1,179.000 ms
        7       99%            437       1,179         516  1,179.000 ms     516.000 ms
        8       99%            437         516         226    516.000 ms     226.000 ms

    Final pause: 226.000 ms, for a budget of 300.000 ms
    Total time:  43,554.000 ms, with the pause
    Guest loses: 27,064.400 ms per vCPU, with the pause
    Link speed:  1,000 pages/s
    Fit error:   3.0% typical, 5.7% at worst
    Warning: this extrapolates from samples at 0 to 88% throttle.
    Warning: this extrapolates from samples at 30.6 to 31.1 Mbit/s.

    """
  with_tool(() => {
    expect run_command("- {small_machine} --downtime 300ms --max-step 20", input: header + rows)
      == CommandResult { stdout: expected }
  })
}

test "a real effect of the bandwidth is missed just short of 1.25 times" with scenarios {
  rows = "0,32,1774\n40,32,1144\n80,32,515\n0,39.9,2129\n40,39.9,1373\n80,39.9,618\n"
  expected = """
    Reachable in 6 rounds.

    round  throttle  dirty pages/s  pages sent  pages left          time  pause if last
        1       20%          1,598       8,192       8,192  8,192.000 ms   8,192.000 ms
        2       40%          1,254       8,192       8,192  8,192.000 ms   8,192.000 ms
        3       60%            909       8,192       7,447  8,192.000 ms   7,447.000 ms
        4       80%            564       7,447       4,202  7,447.000 ms   4,202.000 ms
        5       99%            237       4,202         995  4,202.000 ms     995.000 ms
        6       99%            237         995         236    995.000 ms     236.000 ms

    Final pause: 236.000 ms, for a budget of 300.000 ms
    Total time:  37,456.000 ms, with the pause
    Guest loses: 21,169.030 ms per vCPU, with the pause
    Link speed:  1,000 pages/s
    Fit error:   8.9% typical, 9.0% at worst
    Warning: this extrapolates from samples at 0 to 80% throttle.

    """
  with_tool(() => {
    expect run_command("- {small_machine} --downtime 300ms --max-step 20", input: header + rows)
      == CommandResult { stdout: expected }
  })
}

// ---- Clearly different bandwidths have a limited effect ----

test "a real effect of the bandwidth is followed at 1.25 times" with scenarios {
  rows = "0,32,1774\n40,32,1144\n80,32,515\n0,40,2129\n40,40,1373\n80,40,618\n"
  expected = """
    Reachable in 6 rounds.

    round  throttle  dirty pages/s  pages sent  pages left          time  pause if last
        1       20%          1,488       8,192       8,192  8,192.000 ms   8,192.000 ms
        2       40%          1,167       8,192       8,192  8,192.000 ms   8,192.000 ms
        3       60%            846       8,192       6,930  8,192.000 ms   6,930.000 ms
        4       80%            525       6,930       3,639  6,930.000 ms   3,639.000 ms
        5       99%            220       3,639         802  3,639.000 ms     802.000 ms
        6       99%            220         802         177    802.000 ms     177.000 ms

    Final pause: 177.000 ms, for a budget of 300.000 ms
    Total time:  36,124.000 ms, with the pause
    Guest loses: 19,947.990 ms per vCPU, with the pause
    Link speed:  1,000 pages/s
    Fit error:   0.0% typical, 0.0% at worst
    Warning: this extrapolates from samples at 0 to 80% throttle.

    """
  with_tool(() => {
    expect run_command("- {small_machine} --downtime 300ms --max-step 20", input: header + rows)
      == CommandResult { stdout: expected }
  })
}

test "0.28 and 0.35 are 1.25 times apart as they're written, so their effect is followed"
    with scenarios {
  rows = "0,0.28,1774\n40,0.28,1144\n80,0.28,515\n0,0.35,2129\n40,0.35,1373\n80,0.35,618\n"
  options = "--memory 270KiB --page-size 35 --bandwidth 0.28 --downtime 300ms --max-step 40 --max-throttle 80"
  expected = """
    Reachable in 6 rounds.

    round  throttle  dirty pages/s  pages sent  pages left          time  pause if last
        1       40%          1,144       7,900       7,900  7,900.000 ms   7,900.000 ms
        2       80%            515       7,900       4,069  7,900.000 ms   4,069.000 ms
        3       80%            515       4,069       2,096  4,069.000 ms   2,096.000 ms
        4       80%            515       2,096       1,080  2,096.000 ms   1,080.000 ms
        5       80%            515       1,080         557  1,080.000 ms     557.000 ms
        6       80%            515         557         287    557.000 ms     287.000 ms

    Final pause: 287.000 ms, for a budget of 300.000 ms
    Total time:  23,889.000 ms, with the pause
    Guest loses: 16,008.600 ms per vCPU, with the pause
    Link speed:  1,000 pages/s
    Fit error:   0.0% typical, 0.0% at worst

    """
  with_tool(() => {
    expect run_command("- {options}", input: header + rows) == CommandResult { stdout: expected }
  })
}

test "a few samples at two bandwidths get a line times a power of the bandwidth" with scenarios {
  rows =
    "0,32.768,2900\n25,32.768,2150\n50,32.768,1560\n0,65.536,3560\n25,65.536,2610\n50,65.536,1900\n"
  expected = """
    Reachable in 7 rounds.

    round  throttle  dirty pages/s  pages sent  pages left          time  pause if last
        1       20%          2,334       8,192       8,192  8,192.000 ms   8,192.000 ms
        2       40%          1,807       8,192       8,192  8,192.000 ms   8,192.000 ms
        3       60%          1,281       8,192       8,192  8,192.000 ms   8,192.000 ms
        4       80%            755       8,192       6,183  8,192.000 ms   6,183.000 ms
        5       99%            255       6,183       1,575  6,183.000 ms   1,575.000 ms
        6       99%            255       1,575         402  1,575.000 ms     402.000 ms
        7       99%            255         402         103    402.000 ms     103.000 ms

    Final pause: 103.000 ms, for a budget of 300.000 ms
    Total time:  41,031.000 ms, with the pause
    Guest loses: 24,565.400 ms per vCPU, with the pause
    Link speed:  1,000 pages/s
    Fit error:   1.9% typical, 2.8% at worst
    Warning: this extrapolates from samples at 0 to 50% throttle.

    """
  with_tool(() => {
    expect run_command("- {small_machine} --downtime 300ms --max-step 20", input: header + rows)
      == CommandResult { stdout: expected }
  })
}

test "a few samples' line takes a power of the bandwidth that's at most 1" with scenarios {
  rows =
    "0,32.768,1417\n50,32.768,767\n99,32.768,130\n0,65.536,2990\n50,65.536,1620\n99,65.536,275\n"
  expected = """
    Reachable in 5 rounds.

    round  throttle  dirty pages/s  pages sent  pages left          time  pause if last
        1       20%          1,189       8,192       8,192  8,192.000 ms   8,192.000 ms
        2       40%            922       8,192       7,553  8,192.000 ms   7,553.000 ms
        3       60%            655       7,553       4,947  7,553.000 ms   4,947.000 ms
        4       80%            388       4,947       1,919  4,947.000 ms   1,919.000 ms
        5       99%            134       1,919         258  1,919.000 ms     258.000 ms

    Final pause: 258.000 ms, for a budget of 300.000 ms
    Total time:  31,061.000 ms, with the pause
    Guest loses: 15,562.410 ms per vCPU, with the pause
    Link speed:  1,000 pages/s
    Fit error:   2.6% typical, 2.7% at worst

    """
  with_tool(() => {
    expect run_command("- {small_machine} --downtime 300ms --max-step 20", input: header + rows)
      == CommandResult { stdout: expected }
  })
}

test "a few samples' line takes a power of the bandwidth that's at least -1" with scenarios {
  rows = "0,32.768,1417\n50,32.768,767\n99,32.768,130\n0,65.536,671\n50,65.536,364\n99,65.536,62\n"
  options = "{small_machine} --downtime 300ms --max-step 20"
  expected = """
    Reachable in 5 rounds.

    round  throttle  dirty pages/s  pages sent  pages left          time  pause if last
        1       20%          1,127       8,192       8,192  8,192.000 ms   8,192.000 ms
        2       40%            874       8,192       7,159  8,192.000 ms   7,159.000 ms
        3       60%            621       7,159       4,444  7,159.000 ms   4,444.000 ms
        4       80%            368       4,444       1,634  4,444.000 ms   1,634.000 ms
        5       99%            127       1,634         208  1,634.000 ms     208.000 ms

    Final pause: 208.000 ms, for a budget of 300.000 ms
    Total time:  29,829.000 ms, with the pause
    Guest loses: 14,591.460 ms per vCPU, with the pause
    Link speed:  1,000 pages/s
    Fit error:   2.4% typical, 2.7% at worst

    """
  with_tool(() => {
    expect run_command("- {options}", input: header + rows) == CommandResult { stdout: expected }
  })
}

test "a bandwidth that drifts as the throttle rises doesn't take all of the credit" with scenarios {
  input = "{header}0,11500,880000\n33,10500,420000\n66,9500,200000\n99,8600,96000\n"
  with_tool(() => {
    expect run_command("- {large_job}", input: input).exit_code == 0
    expect run_command(
      "- --memory 16GiB --bandwidth 10000 --downtime 11s --max-step 66 --max-throttle 66 --brief",
      input: input,
    ) == CommandResult { stdout: "reachable 66\n" }
  })
}

test "a link between two sampled ones doesn't get a rate that's far above both" with scenarios {
  rows = "70,9450,442\n70,12000,561\n49,12000,724\n30,9450,535\n20,9450,474\n9,9400,404\n"
    + "70,12000,561\n90,9450,320\n"
  with_tool(() => {
    first_round = run_command("- {large_job}", input: header + rows).stdout.lines()[3]
    expect 320 <= numbers_in(first_round)[2] <= 724
  })
}

// ---- The warning about an unsampled link ----

test "a bandwidth beyond the samples earns a warning" with scenarios {
  with_tool(() => {
    expect warnings_for(small_job, "0,20,900\n99,20,9\n0,40,900\n") == []
    expect warnings_for(small_job, "0,20,900\n99,20,9\n")
      == ["this extrapolates from samples at 20 Mbit/s."]
  })
}

test "close bandwidths earn a warning just outside their true range" with scenarios {
  rows = "0,9430,900\n50,9470,450\n99,9410,9\n"
  warning = "this extrapolates from samples at 9410 to 9470 Mbit/s."
  with_tool(() => {
    for inside in ["9410", "9450", "9470"] {
      expect warnings_for("{small_job_at(inside)} --max-step 99", rows) == []
    }

    for outside in ["1", "9409.999999", "9470.000001", "9e12"] {
      expect warnings_for("{small_job_at(outside)} --max-step 99", rows) == [warning]
    }
  })
}

test "the bandwidth's warning goes by the number as it's given, and not to the nearest bit"
    with scenarios {
  (sampled, planned, is_warned) = each(
    ("9470", "9470.0000004", true),
    ("9470", "9469.9999996", true),
    ("941.1234567", "941.1234567", false),
    ("941.1234562", "941.1234562", false),
  )
  warning = "this extrapolates from samples at {sampled} Mbit/s."
  with_tool(() => {
    printed = warnings_for(small_job_at(planned), "0,{sampled},900\n99,{sampled},9\n")
    expect if is_warned { printed == [warning] } else { printed.is_empty() }
  })
}
