import ./helpers { header }

fn complaint(text: Str) -> Text {
  _ = parse(text) catch e { return "{e}" }
  "accepted"
}

test "columns are found by name, and others are ignored" {
  text =
    "dirty_pages_per_sec,host,throttle_percent,bandwidth_mbps\r\n9e3,a,0,1000\r\n0, b, 12.5, 2.5"
  expect parse(text) == [
    Sample { throttle: 0.0, bandwidth: 1000.0, dirty_rate: 9000.0 },
    Sample { throttle: 12.5, bandwidth: 2.5, dirty_rate: 0.0 },
  ]
}

const needed = ["throttle_percent", "bandwidth_mbps", "dirty_pages_per_sec"]

// Returns a file of two samples, which has the needed columns and each of `others` at its place.
fn with_columns(others: [(Text, u8)]) -> Text {
  var columns: List<[Text; 3]> = [
    [needed[0], "0", "50"],
    [needed[1], "1000", "1000"],
    [needed[2], "900", "400"],
  ]
  for (name, place) in others {
    columns.insert(Int(place) % (columns.size + 1), [name, "7", "x"])
  }

  [0, 1, 2].map(row => columns.map(cells => cells[row]).join(",") + "\n").join("")
}

const unused = ["time", "time", " time", "\"time\"", "\"a,\nb\"", "", " ", "Throttle_percent"]

fn unused_columns(picks: [(u8, u8)]) -> List<(Text, u8)> {
  picks.map(((name, place)) => ("{unused[Int(name) % unused.size]}", place))
}

test "other columns change nothing, whatever their names and places" (picks: List<(u8, u8)>) {
  expect parse(with_columns(unused_columns(picks))) == parse(with_columns([]))
}

test "a needed column is never taken from two" (picks: List<(u8, u8)>, place: u8) {
  name = each(needed)
  again = each("{name}", "\"{name}\"", " {name}\t")
  message = complaint(with_columns(unused_columns(picks) + [(again, place)]))
  expect message.contains(if again.has(' ') { "appears twice" } else { "have the same name" })
}

test "another column may be of any length" {
  expect parse(with_columns([("n".repeat(2_000_000), 0)])) == parse(with_columns([]))
}

test "one throttle says nothing about throttling" {
  expect parse(header) fails TooFewThrottles {}
  expect parse("{header}20,1000,5\n20,2000,6\n") fails TooFewThrottles {}
}

test "a bad cell is named by its line and column" {
  (row, column) = each(
    ("101,1000,5", "throttle_percent"),
    ("-1,1000,5", "throttle_percent"),
    ("NaN,1000,5", "throttle_percent"),
    ("50,0,5", "bandwidth_mbps"),
    ("50,1e999,5", "bandwidth_mbps"),
    ("50,1000,-5", "dirty_pages_per_sec"),
    ("50,1000,inf", "dirty_pages_per_sec"),
    ("50,1000,", "dirty_pages_per_sec"),
  )
  message = complaint("{header}0,1000,9\n{row}\n")
  expect message.contains("line 3") and message.contains(column)
}

test "a span runs from the lowest to the highest, in any order" {
  throttles = span(parse("{header}50,1,1\n80,1,1\n10,1,1\n"), sample => sample.throttle)
  expect throttles == Span { low: 10.0, high: 80.0 }
  expect throttles.covers(10.0) and throttles.covers(80.0) and not throttles.covers(81.0)
}
