// Words a plan for the operator.
import unicode
import ./fit { Fit }
import ./forecast { Forecast }
import ./migration { DirtyRate, Migration, bits_per_byte }
import ./plan { Plan }

spec fn time_text(micros: Int) -> [u8] {
  decimal_with_commas(micros / 1000) + ".".bytes + zero_padded(micros % 1000, 3) + " ms".bytes
}

// Times are exact to the microsecond, so a pause that's over its budget never looks equal to it.
fn milliseconds(micros: i128) -> Text {
  require micros >= 0
  claim result == time_text(micros)

  "{micros / 1000}".with_commas() + ".{Int(micros % 1000).zero_pad(3)} ms"
}

fn percent(share: F64) -> Text { "{(share * 100.0).to_fixed(1)}%" }

// Returns the rate to the nearest whole page, with a half rounded up.
fn pages_per_second(migration: Migration, rate: DirtyRate) -> Int {
  claim -4 * migration.page_bytes
    <= rate - result * 8 * migration.page_bytes
    < 4 * migration.page_bytes

  page_bits = i128(migration.page_bytes) * bits_per_byte
  Int((page_bits / 2 + rate) / page_bits)
}

fn verdict(migration: Migration, predicted: Forecast, chosen: Plan) -> Text {
  rounds = chosen.rounds.size.with_noun("round", "rounds")
  if chosen.is_reachable { return "Reachable in {rounds}." }

  reason = if predicted.rates[predicted.best] >= migration.bandwidth {
    "at every throttle, memory is dirtied at least as fast as the link copies it"
  } else {
    limit = migration.max_rounds.with_noun("round", "rounds")
    "no plan fits the budget within {limit}, with a step of {migration.max_step}"
  }

  "Unreachable: {reason}.\nThe closest plan has {rounds}."
}

fn round_table(migration: Migration, predicted: Forecast, chosen: Plan) -> Text {
  var rows: List<List<Text>> = [
    ["round", "throttle", "dirty pages/s", "pages sent", "pages left", "time", "pause if last"],
  ]

  for index, round in chosen.rounds {
    rows.push([
      "{index + 1}",
      "{round.throttle}%",
      pages_per_second(migration, predicted.rates[round.throttle]).with_commas(),
      round.sent.with_commas(),
      round.left.with_commas(),
      milliseconds(migration.micros_to_send(round.sent)),
      milliseconds(migration.micros_to_send(round.left)),
    ])
  }

  unicode.format_table(rows, List.filled(rows[0].size, unicode.Align.right))
}

pub fn describe(migration: Migration, fitted: Fit, predicted: Forecast, chosen: Plan) -> Text {
  pause = milliseconds(migration.micros_to_send(chosen.pages_left()))
  """
    {verdict(migration, predicted, chosen)}

    {round_table(migration, predicted, chosen)}
    Final pause: {pause}, for a budget of {milliseconds(migration.downtime.micros())}
    Total time:  {milliseconds(migration.micros_to_send(chosen.total_pages()))}, with the pause
    Link speed:  {pages_per_second(migration, migration.bandwidth).with_commas()} pages/s
    Fit error:   {percent(fitted.typical_error)} typical, {percent(fitted.worst_error)} at worst

    """
}
