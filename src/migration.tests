// This link carries 1,000 pages a second.
const small = Migration {
  pages: 5_000,
  page_bytes: 4096,
  bandwidth: 32_768_000,
  downtime: 300ms,
  max_step: 10,
  max_rounds: 30,
}

test "a round leaves what was dirtied while it ran" {
  expect small.pages_dirtied(4_000, small.bandwidth / 4) == 1_000
  expect small.pages_dirtied(4_000, 0) == 0
}

test "part of a page counts as a page" {
  expect small.pages_dirtied(4_001, small.bandwidth / 4) == 1_001
  expect small.pages_dirtied(1, 1) == 1
}

test "no more pages are dirty than the machine has" {
  expect small.pages_dirtied(4_000, small.bandwidth * 2) == 5_000
  expect small.pages_dirtied(Int.max_value(), Int.max_value()) == 5_000
}

test "the budget holds the pages that take no longer than it" {
  expect small.micros_to_send(300) == 300_000
  expect small.pages_in_budget() == 300
  expect Migration { ..small, downtime: 300ms - 1us }.pages_in_budget() == 299
  expect Migration { ..small, downtime: 0s }.pages_in_budget() == 0
}

test "a time is never rounded down" {
  expect Migration { ..small, bandwidth: small.bandwidth - 1 }.micros_to_send(1) == 1_001
}
