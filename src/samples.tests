const header = "throttle_percent,bandwidth_mbps,dirty_pages_per_sec\n"

fn complaint(text: Str) -> Text {
  _ = parse(text) catch e { return "{e}" }
  "accepted"
}

test "columns are found by name, and others are ignored" {
  text =
    "dirty_pages_per_sec,host,throttle_percent,bandwidth_mbps\r\n9e3,a,0,1000\r\n0, b, 12.5, 2.5"
  expect parse(text) == [
    Sample { throttle: 0.0, bandwidth: 1000.0, dirty_rate: 9000.0 },
    Sample { throttle: 12.5, bandwidth: 2.5, dirty_rate: 0.0 },
  ]
}

test "one throttle says nothing about throttling" {
  expect parse(header) fails TooFewThrottles {}
  expect parse("{header}20,1000,5\n20,2000,6\n") fails TooFewThrottles {}
}

test "a bad cell is named by its line and column" {
  (row, column) = each(
    ("101,1000,5", "throttle_percent"),
    ("-1,1000,5", "throttle_percent"),
    ("NaN,1000,5", "throttle_percent"),
    ("50,0,5", "bandwidth_mbps"),
    ("50,1e999,5", "bandwidth_mbps"),
    ("50,1000,-5", "dirty_pages_per_sec"),
    ("50,1000,inf", "dirty_pages_per_sec"),
    ("50,1000,", "dirty_pages_per_sec"),
  )
  message = complaint("{header}0,1000,9\n{row}\n")
  expect message.contains("line 3") and message.contains(column)
}

test "a span runs from the lowest to the highest, in any order" {
  throttles = span(parse("{header}50,1,1\n80,1,1\n10,1,1\n"), sample => sample.throttle)
  expect throttles == Span { low: 10.0, high: 80.0 }
  expect throttles.covers(10.0) and throttles.covers(80.0) and not throttles.covers(81.0)
}
