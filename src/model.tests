import ./helpers { base_job, page_bits }

const gigabit = Migration { ..base_job, bandwidth: 1_000_000_000 }

fn model_of(terms: [(Term, F64)]) -> Model {
  var coefficients = Coefficients {}
  for (term, value) in terms { coefficients.values[Int(term)] = value }
  Model { coefficients, units: Units { dirty_rate: 1000.0, bandwidth: 1000.0 } }
}

test "each term does what the formula says" {
  (term, value, expected) = each(
    (Term.baseline, 0.1, 350.0),
    (Term.guest, 2.0, 500.0),
    (Term.link, -0.5, 125.0),
    (Term.bend, 1.0, 62.5),
    (Term.saturation, 1.0, 200.0),
    (Term.rebound, 0.16, 340.0),
    (Term.coupling, 0.5, 500.0),
  )
  expect model_of([(:guest, 1.0), (term, value)]).dirty_rate(75.0, 4000.0).is_near(expected, 1e-9)
}

test "stopped vCPUs leave the baseline" {
  expect model_of([(:baseline, 0.5), (:guest, 1.0), (:bend, 0.5)]).dirty_rate(100.0, 1000.0)
    == 500.0
}

test "a rate that keeps falling is best at 99" {
  predicted = model_of([(:guest, 1.0)]).forecast(gigabit)
  expect predicted.best == 99
  expect predicted.rates[0] == 1000 * page_bits and predicted.rates[99] == 10 * page_bits
}

test "a throttle that doesn't help isn't used" {
  expect model_of([(:baseline, 1.0)]).forecast(gigabit).best == 0
  expect model_of([(:baseline, 1.0), (:rebound, 1.0)]).forecast(gigabit).best == 0
}

test "a valley's bottom goes to the nearer whole percent" {
  (guest, best) = each((1.208, 60), (1.212, 61), (0.012, 1), (1.968, 98), (1.972, 99))
  expect model_of([(:guest, guest), (:rebound, 1.0)]).forecast(gigabit).best == best
}

test "a model is refused if no throttle's rate can be counted" {
  expect model_of([(:guest, 1e300)]).forecast(gigabit) fails RateTooLarge {}
}

test "one rate that can be counted is enough, and the others count as the largest" {
  (term, size, counted) = each((Term.guest, 2e13, 99), (Term.rebound, 1e300, 0))
  predicted = model_of([(term, size)]).forecast(gigabit)
  expect predicted.best == counted
  for throttle, rate in predicted.rates { expect (rate < Int.max_value()) == (throttle == counted) }
}

test "a rate whose saturation overflows is too large, and doesn't come out as 0" {
  predicted = model_of([(:guest, 1e308), (:saturation, 2.0)]).forecast(gigabit)
  expect predicted.rates[0] == Int.max_value() and predicted.rates[99] == 500 * page_bits
}

fn expect_own_rates(model: Model, megabits: Int) {
  predicted = model.forecast(Migration { ..gigabit, bandwidth: megabits * 1_000_000 })
  for throttle, rate in predicted.rates {
    exact = model.dirty_rate(F64(throttle), F64(megabits)) * F64(page_bits)
    expect (F64(rate) - exact).abs() <= 1.0
  }
}

// If the model had a second valley, or its bottom were missed, the forecast would be filled in.
test "the forecast is the model's own rate at every throttle" (
  sizes: [u8; term_count],
  megabits: u8,
) {
  terms = Term.all.map(term => {
    size = F64(sizes[Int(term)]) / 64.0
    (term, if term.is_bandwidth_power { size / 2.0 - 1.0 } else { size })
  })

  expect_own_rates(model_of(terms), (Int(megabits) + 1) * 20)
}

// Samples that drop like a step are fitted with terms as steep as these. The coupling goes far
// beyond any fit's, which is within 2 of 0, since the single valley mustn't depend on that limit.
test "the forecast is the model's own rate even if it's saturated at most throttles" (
  sizes: [u8; term_count],
  megabits: u8,
) {
  terms = Term.all.map(term => {
    share = F64(sizes[Int(term)]) / 255.0
    (
      term,
      match term {
        :guest | :rebound => 1e8.pow(share) - 1.0
        :bend | :decay | :onset => 80.0 * share
        :coupling => 130.0 * share - 65.0
        :link => share - 0.5
        :baseline | :saturation => 0.1 + share
      },
    )
  })

  expect_own_rates(model_of(terms), (Int(megabits) + 1) * 20)
}
