import ./helpers { rates_by }

test "a valley is kept as it is" {
  bottom = each(0, 1, 60, 99)
  valley = rates_by(throttle => 100 + (throttle - bottom).abs())
  forecast = Forecast(valley)
  expect forecast.rates == valley and forecast.best == bottom
}

test "of throttles that are equally good, the gentlest is best" {
  expect Forecast(rates_by(throttle => max(40 - throttle, 5))).best == 35
  expect Forecast(rates_by(_ => 5)).best == 0
}

test "a dent on the way down is filled in, and one that's the lowest rate is the bottom" {
  var dented = rates_by(throttle => 100 + (throttle - 50).abs())
  dented[10] = 138
  dented[51] = 99
  forecast = Forecast(dented)
  expect forecast.rates[10] == 139 and forecast.rates[51] == 99 and forecast.best == 51
}
