import ./helpers { base_job }
import ./plan { Round }

const job = Migration { ..base_job, pages: 9_000, max_step: 99 }

// Each point is a throttle and its rate.
fn samples_at(points: [(F64, F64)]) -> Samples {
  points.map(((throttle, dirty_rate)) => Sample { throttle, bandwidth: 32.768, dirty_rate })
}

// The rounds' own pages and the verdict are the model's, and don't count.
fn plan_at(throttles: [Throttle]) -> Plan {
  rounds = throttles.map(throttle => Round { throttle, sent: 0, left: 0 })
  Plan { rounds, verdict: :over_budget }
}

fn left_after(points: [(F64, F64)], throttles: [Throttle]) -> Pages? {
  left_at_lowest_rates(job, samples_at(points), plan_at(throttles))
}

fn fits_within(max_rounds: Int, points: [(F64, F64)], throttles: [Throttle]) -> Bool {
  fits_at_highest_rates(Migration { ..job, max_rounds }, samples_at(points), plan_at(throttles))
}

test "each round leaves its own share of the one before, rounded up" {
  points = [(0.0, 900.0), (50.0, 400.0), (99.0, 1.0)]
  expect left_after(points, [0]) == 8_100
  expect left_after(points, [10, 50]) == 2_880
  expect left_after(points, [10, 50, 99]) == 3
  expect left_after(points, [10, 50, 99, 99]) == 1
}

test "a round that gets within any budget doesn't end the count" {
  expect left_after([(0.0, 1.0), (50.0, 5_000.0)], [0, 50, 50]) == 225
}

test "no round leaves more than the whole memory, however high its rate" {
  points = [(0.0, each(1_001.0, 1e20, F64.max_value())), (50.0, 100.0)]
  expect left_after(points, [0, 0]) == 9_000
  expect left_after(points, [0, 0, 50]) == 900
}

test "the lowest rate at a throttle counts, on either side and wherever its row is" {
  var points = [(0.0, 900.0), (0.0, 500.0), (0.0, 700.0), (40.0, 300.0), (40.0, 100.0)]
  if each(false, true) { points.reverse() }
  expect [0, 20, 40].map(throttle => left_after(points, [throttle])) == [4_500, 2_700, 900]
}

test "a throttle of -0 is the same as one of 0" {
  (first, second) = each((0.0, -0.0), (-0.0, 0.0))
  expect left_after([(first, 900.0), (second, 500.0), (40.0, 100.0)], [20]) == 2_700
}

// The first would leave a page more if it were taken to the nearest bit, and the second as a float.
test "rates aren't rounded" {
  expect left_after([(0.0, 0.0), (3.0, 1_000.0)], [1]) == 3_000
  expect left_after([(0.7, 0.0), (1.7, 1_000.0)], [1]) == 2_700
}

test "only a rate of 0 leaves nothing" {
  expect left_after([(0.0, 5e-324), (50.0, 0.0)], [49]) == 1
  expect left_after([(0.0, 5e-324), (50.0, 0.0)], [50]) == 0
}

test "there are no lines outside the sampled throttles" {
  points = [(9.5, 500.0), (60.5, 500.0)]
  expect left_after(points, [10, 60]) == 2_250
  expect left_after(points, [9, 60]) is none and left_after(points, [10, 61]) is none
}

// The rounds leave 8,100, 2,700, 900 and then 300 pages, which take all of the budget.
test "the last throttle is kept going, up to the limit on rounds" {
  points = [(0.0, 900.0), (10.0, 1_000.0), (13.0, 0.0)]
  expect fits_within(4, points, [0, 12]) and not fits_within(3, points, [0, 12])
}

test "it's the highest rate at a throttle that has to fit, on either side and in any row" {
  var points = [(0.0, 1.0), (0.0, 40.0), (0.0, 2.0), (40.0, 30.0), (40.0, 3.0)]
  if each(false, true) { points.reverse() }
  expect [0, 26, 27, 40].map(throttle => fits_within(1, points, [throttle]))
    == [false, false, true, true]
}

test "any round may fit, though later ones don't, but all have to be within the samples" {
  points = [(0.0, 1.0), (50.0, 5_000.0)]
  expect fits_within(30, points, [0, 50, 50, 50, 50])
  expect not fits_within(30, points, [0, 50, 51])
}

test "a round that gains nothing ends the count only at the last throttle" {
  points = [(0.0, 5_000.0), (50.0, 1.0)]
  expect fits_within(3, points, [0, 0, 50])
}

// At 999 pages a second, rounding up stops the gain at 999 pages.
test "a count that has stalled doesn't go on to the limit" {
  points = [(0.0, 500.0), (50.0, each(999.0, 1_000.0, 1_000.000_001))]
  expect not fits_within(Int.max_value(), points, [0, 50])
}
