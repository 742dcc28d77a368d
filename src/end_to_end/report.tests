// The report: its verdicts, its table and its totals.
import server/scenarios { CommandResult, run_command, start_command }
import ../helpers { header }
import ../main { line_csv, numbers_in, small_job, small_machine, with_tool }
import ../migration { Throttle }

test "a reachable plan is printed round by round" with scenarios {
  expected = """
    Reachable in 3 rounds.

    round  throttle  dirty pages/s  pages sent  pages left          time  pause if last
        1       30%          1,401       8,192       8,192  8,192.000 ms   8,192.000 ms
        2       60%            801       8,192       6,562  8,192.000 ms   6,562.000 ms
        3       90%            201       6,562       1,319  6,562.000 ms   1,319.000 ms

    Final pause: 1,319.000 ms, for a budget of 1,319.000 ms
    Total time:  24,265.000 ms, with the pause
    Guest loses: 14,597.600 ms per vCPU, with the pause
    Link speed:  1,000 pages/s
    Fit error:   0.0% typical, 0.0% at worst

    """
  options = "{small_machine} --downtime 1319ms --max-step 30"
  with_tool(() => {
    expect run_command("line.csv {options}") == CommandResult { stdout: expected }
    expect run_command("- {options}", input: line_csv) == CommandResult { stdout: expected }
  })
}

test "too few rounds are unreachable, and the closest plan is shown" with scenarios {
  expected = """
    Unreachable: no plan fits the budget within 2 rounds, with a step of 30.
    The closest plan has 2 rounds.

    round  throttle  dirty pages/s  pages sent  pages left          time  pause if last
        1       30%          1,401       8,192       8,192  8,192.000 ms   8,192.000 ms
        2       60%            801       8,192       6,562  8,192.000 ms   6,562.000 ms

    Final pause: 6,562.000 ms, for a budget of 500.000 ms
    Total time:  22,946.000 ms, with the pause
    Guest loses: 13,934.800 ms per vCPU, with the pause
    Link speed:  1,000 pages/s
    Fit error:   0.0% typical, 0.0% at worst

    """
  with_tool(() => {
    expect run_command("line.csv {small_job} --max-step 30 --max-rounds 2")
      == CommandResult { exit_code: 1, stdout: expected }
  })
}

test "a budget that holds all of the memory still gets one round" with scenarios {
  rows = "0,32.768,1417\n30,32.768,1027\n60,32.768,637\n99,32.768,130\n"
  options = "{small_machine} --downtime 8192ms"
  expected = """
    Reachable in 1 round.

    round  throttle  dirty pages/s  pages sent  pages left          time  pause if last
        1       10%          1,287       8,192       8,192  8,192.000 ms   8,192.000 ms

    Final pause: 8,192.000 ms, for a budget of 8,192.000 ms
    Total time:  16,384.000 ms, with the pause
    Guest loses: 9,011.200 ms per vCPU, with the pause
    Link speed:  1,000 pages/s
    Fit error:   0.0% typical, 0.0% at worst

    """
  with_tool(() => {
    expect run_command("- {options}", input: header + rows) == CommandResult { stdout: expected }
  })
}

test "a budget of 0s is unreachable, and the closest plan ends at one page" with scenarios {
  rows = "0,32.768,1424\n30,32.768,1034\n60,32.768,644\n99,32.768,137\n"
  options = "{small_machine} --downtime 0s --max-step 99"
  expected = """
    Unreachable: no plan fits the budget within 30 rounds, with a step of 99.
    The closest plan has 5 rounds.

    round  throttle  dirty pages/s  pages sent  pages left          time  pause if last
        1       99%            137       8,192       1,123  8,192.000 ms   1,123.000 ms
        2       99%            137       1,123         154  1,123.000 ms     154.000 ms
        3       99%            137         154          22    154.000 ms      22.000 ms
        4       99%            137          22           4     22.000 ms       4.000 ms
        5       99%            137           4           1      4.000 ms       1.000 ms

    Final pause: 1.000 ms, for a budget of 0.000 ms
    Total time:  9,496.000 ms, with the pause
    Guest loses: 9,401.050 ms per vCPU, with the pause
    Link speed:  1,000 pages/s
    Fit error:   0.0% typical, 0.0% at worst

    """
  with_tool(() => {
    expect run_command("- {options}", input: header + rows)
      == CommandResult { exit_code: 1, stdout: expected }
  })
}

test "a machine that throttling doesn't slow is unreachable, and isn't throttled" with scenarios {
  with_tool(() => {
    result = run_command("- {small_job}", input: "{header}0,32.768,5000\n99,32.768,5000\n")
    expect result.exit_code == 1
    expect result.stdout.starts_with("Unreachable: at every throttle, memory is dirtied at least")
    expect result.stdout.contains("has 1 round.") and result.stdout.contains("\n    1        0%")
  })
}

test "the throttle stops at 99, or where more would dirty more" with scenarios {
  bowl = header + "0,32.768,2000\n20,32.768,1360\n40,32.768,1040\n50,32.768,1000\n80,32.768,1360\n"
  with_tool(() => {
    expect run_command("line.csv {small_job} --max-step 500").stdout.contains("\n    1       99%")
    expect run_command("- {small_job} --max-step 500", input: bowl).stdout
      .contains("\n    1       50%")
  })
}

test "memory is counted in pages of the given size, rounded up" with scenarios {
  with_tool(() => {
    sizes = "--memory 6401KiB --page-size 64KiB"
    printed =
      run_command("line.csv {sizes} --bandwidth 32.768 --downtime 500ms --max-step 99").stdout
    expect printed.contains("99%             21         101          34  1,616.000 ms")
  })
}

test "a reader that goes away ends the tool with 141" with scenarios {
  with_tool(() => {
    process = start_command("line.csv {small_job} {each("", "--brief")}")
    process.close_output()
    expect process.wait_for_exit(1m) == 141
  })
}

// ---- Any straight line, checked by hand ----

// A machine whose dirty rate is a straight line, and what its operator asks for. Rates and the link
// are in pages per second.
data Case {
  idle_rate: Int where 0 <= it <= 1_500,
  rate_per_percent: Int where 1 <= it <= 60,
  link: Int where 1 <= it <= 3_000,
  pages: Int where 1 <= it <= 10_000_000,
  page_kib: Int where 1 <= it <= 2_048,
  budget_ms: Int where 0 <= it <= 5_000,
  step: Int where 0 <= it <= 120,
  max_rounds: Int where 1 <= it <= 40,
  max_throttle: Throttle?,
}

fn Case.cap(self) -> Int { @max_throttle else 99 }

fn Case.dirty_rate(self, throttle: Int) -> Int { @idle_rate + @rate_per_percent * (100 - throttle) }

fn Case.micros(self, pages: Int) -> Int { (pages * 1_000_000).ceil_div(@link) }

fn Case.run(self) -> CommandResult {
  megabits = "{@link * @page_kib * 1024 * 8}e-6"
  rows = [50, 100, 0].map(throttle => "{throttle},{megabits},{@dirty_rate(throttle)}\n")
  run_command(
    "- --memory {@pages * @page_kib}KiB --page-size {@page_kib}KiB --bandwidth {megabits}"
      + " --downtime {@budget_ms}ms --max-step {@step} --max-rounds {@max_rounds}"
      + (@max_throttle.map(cap => " --max-throttle {cap}") else ""),
    input: header + rows.join(""),
  )
}

// Checks the rows as an operator would by hand, and returns what each round leaves.
fn Case.check_table(self, lines: [Text]) -> List<Int> {
  var lefts = List<Int>(), throttle_before = 0
  for index, text in lines[1..] {
    expect text.size == lines[0].size
    [number, throttle, rate, sent, left, time, pause] = numbers_in(text) else panic("a bad row")
    expect number == index + 1 and 0 <= throttle <= min(throttle_before + @step, @cap())
    expect rate == @dirty_rate(throttle) and sent == (lefts.last() else @pages)
    expect time == @micros(sent) and pause == @micros(left)

    // The fit is only exact to a few bits per second, and a part of a page counts as a page.
    dirtied = min(F64(sent * rate) / F64(@link), F64(@pages))
    expect dirtied * (1.0 - 1e-6) <= F64(left) <= dirtied * (1.0 + 1e-6) + 1.0

    lefts.push(left)
    throttle_before = throttle
  }

  lefts
}

// This covers what the proofs take as given: reading the input, the fit, and the table's layout.
test "what's printed for any straight line adds up, and keeps the limits" (case: Case)
    with scenarios {
  with_tool(() => {
    result = case.run()
    parts = result.stdout.split_text("\n\n").map(part => part.lines().map(text => "{text}"))
    [verdict, rows, summary] = parts else panic("the report has three parts")
    lefts = case.check_table(rows)
    expect 1 <= lefts.size <= case.max_rounds
    expect numbers_in(verdict[min(verdict.size - 1, 1)]) == [lefts.size]

    budget = case.budget_ms * 1_000
    pause = case.micros(lefts[lefts.size - 1])
    expect lefts[..lefts.size - 1].all(left => case.micros(left) > budget)
    expect result.exit_code == if pause <= budget { 0 } else { 1 }
    expect verdict[0].starts_with(if pause <= budget { "Reachable in " } else { "Unreachable: " })
    if pause > budget and case.dirty_rate(case.cap()) != case.link {
      expect verdict[0].contains("at every throttle") == (case.dirty_rate(case.cap()) > case.link)
    }

    throttled = rows[1..].map(text => numbers_in(text)).sum(cells => cells[1] * cells[3])
    lost = ((throttled + 100 * lefts[lefts.size - 1]) * 10_000).ceil_div(case.link)

    // The samples cover the plan, so no warning follows these lines.
    expect summary.map(text => numbers_in(text))
      == [[pause, budget], [case.micros(case.pages + lefts.sum())], [lost], [case.link], [0, 0]]
  })
}
