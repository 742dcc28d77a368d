import sim
import tasks
import ./helpers { rates_by }

test "a valley is kept as it is" {
  bottom = each(0, 1, 60, 99)
  valley = rates_by(throttle => 100 + (throttle - bottom).abs())
  forecast = Forecast(valley)
  expect forecast.rates == valley and forecast.best == bottom
}

test "of throttles that are equally good, the gentlest is best" {
  expect Forecast(rates_by(throttle => max(40 - throttle, 5))).best == 35
  expect Forecast(rates_by(_ => 5)).best == 0
}

test "under a cap, the best throttle is the gentlest that has the lowest rate up to it" {
  terraced = Forecast(rates_by(throttle => 100 + (throttle / 20 - 3).abs()))
  expect [0, 19, 20, 39, 59, 60, 99].map(cap => terraced.best_up_to(cap))
    == [0, 0, 20, 20, 40, 60, 60]
}

test "a dent on the way down is filled in, and one that's the lowest rate is the bottom" {
  var dented = rates_by(throttle => 100 + (throttle - 50).abs())
  dented[10] = 138
  dented[51] = 99
  forecast = Forecast(dented)
  expect forecast.rates[10] == 139 and forecast.rates[51] == 99 and forecast.best == 51
}

test "a dent that's deeper than rounding is never planned over" {
  (level, depth, is_rounding) =
    each((100, 1, true), (100, 2, false), (5_000_000_010, 6, true), (5_000_000_010, 7, false))
  var rates = rates_by(throttle => if throttle < 50 { level } else { 0 })
  rates[10] -= depth
  if not is_rounding { sim.allow_panics(1) }
  filled: Int? = tasks.isolated(() => Forecast(rates).rates[10]) catch _ { none }
  expect filled == if is_rounding { level } else { none }
}
