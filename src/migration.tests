import ./helpers { base_job }

test "a round leaves what was dirtied while it ran" {
  expect base_job.pages_dirtied(4_000, base_job.bandwidth / 4) == 1_000
  expect base_job.pages_dirtied(4_000, 0) == 0
}

test "part of a page counts as a page" {
  expect base_job.pages_dirtied(4_001, base_job.bandwidth / 4) == 1_001
  expect base_job.pages_dirtied(1, 1) == 1
}

test "no more pages are dirty than the machine has" {
  expect base_job.pages_dirtied(4_000, base_job.bandwidth * 2) == 5_000
  expect base_job.pages_dirtied(Int.max_value(), Int.max_value()) == 5_000
}

test "the budget holds the pages that take no longer than it" {
  expect base_job.micros_to_send(300) == 300_000
  expect base_job.pages_in_budget() == 300
  expect Migration { ..base_job, downtime: 300ms - 1us }.pages_in_budget() == 299
  expect Migration { ..base_job, downtime: 0s }.pages_in_budget() == 0
}

test "a time is never rounded down" {
  expect Migration { ..base_job, bandwidth: base_job.bandwidth - 1 }.micros_to_send(1) == 1_001
}
