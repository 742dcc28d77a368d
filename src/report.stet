// Words a plan for the operator, or for their script.
import unicode
import ./fit { Fit }
import ./forecast { Forecast }
import ./migration { DirtyRate, Migration, Throttle, bits_per_byte, max_throttle }
import ./plan { Plan, Round }

spec fn time_text(micros: Int) -> [u8] {
  decimal_with_commas(micros / 1000) + "." + zero_padded(micros % 1000, 3) + " ms"
}

// Times are exact to the microsecond, so a pause that's over its budget never looks equal to it.
fn milliseconds(micros: i128) -> Text {
  require micros >= 0
  claim result == time_text(micros)

  "{micros / 1000}".with_commas() + ".{Int(micros % 1000).zero_pad(3)} ms"
}

fn percent(share: F64) -> Text { "{(share * 100.0).to_fixed(1)}%" }

spec fn rate_text(migration: Migration, rate: DirtyRate) -> [u8] {
  decimal_with_commas(pages_per_second(migration, rate))
}

// Returns the rate to the nearest whole page, with a half rounded up.
fn pages_per_second(migration: Migration, rate: DirtyRate) -> Int {
  claim -4 * migration.page_bytes
    <= rate - result * 8 * migration.page_bytes
    < 4 * migration.page_bytes

  page_bits = i128(migration.page_bytes) * bits_per_byte
  Int((page_bits / 2 + rate) / page_bits)
}

spec fn rounds_text(count: Int) -> [u8] {
  decimal_with_commas(count) + if count == 1 { " round" } else { " rounds" }
}

spec fn reason_text(migration: Migration, predicted: Forecast, chosen: Plan) -> [u8] {
  if chosen.verdict is :late { return "no plan that fits the budget meets the deadline" }

  cap = signed_decimal(migration.cap) + "%"
  if every throttle in 0..=migration.cap { predicted.rates[throttle] >= migration.bandwidth } {
    "at every throttle"
      + (if migration.cap < 99 { " up to " + cap } else { "" })
      + ", memory is dirtied at least as fast as the link copies it"
  } else {
    "no plan fits the budget within "
      + rounds_text(migration.max_rounds)
      + ", with a step of "
      + signed_decimal(migration.max_step)
      + (if migration.cap < 99 { " and a cap of " + cap } else { "" })
  }
}

// Says why a plan is unreachable.
fn reason(migration: Migration, predicted: Forecast, chosen: Plan) -> Text {
  claim result == reason_text(migration, predicted, chosen)

  if chosen.verdict is :late { return "no plan that fits the budget meets the deadline" }

  is_capped = migration.cap < max_throttle
  if predicted.always_outruns(migration) {
    up_to = if is_capped { " up to {migration.cap}%" } else { "" }
    "at every throttle{up_to}, memory is dirtied at least as fast as the link copies it"
  } else {
    limit = migration.max_rounds.with_noun("round", "rounds")
    and_cap = if is_capped { " and a cap of {migration.cap}%" } else { "" }
    "no plan fits the budget within {limit}, with a step of {migration.max_step}{and_cap}"
  }
}

spec fn verdict_text(migration: Migration, predicted: Forecast, chosen: Plan) -> [u8] {
  rounds = rounds_text(chosen.rounds.size)
  if chosen.is_reachable() { return "Reachable in " + rounds + "." }

  "Unreachable: "
    + reason_text(migration, predicted, chosen)
    + ".\nThe closest plan has "
    + rounds
    + "."
}

fn verdict(migration: Migration, predicted: Forecast, chosen: Plan) -> Text {
  claim result == verdict_text(migration, predicted, chosen)

  rounds = chosen.rounds.size.with_noun("round", "rounds")
  if chosen.is_reachable() { return "Reachable in {rounds}." }

  "Unreachable: {reason(migration, predicted, chosen)}.\nThe closest plan has {rounds}."
}

spec fn suggestion_text(suggested_cap: Throttle?) -> [u8] {
  cap = suggested_cap else return []
  "\nIt would be reachable with --max-throttle " + signed_decimal(cap) + "."
}

fn suggestion(suggested_cap: Throttle?) -> Text {
  claim result == suggestion_text(suggested_cap)

  cap = suggested_cap else return ""
  "\nIt would be reachable with --max-throttle {cap}."
}

// The cells of a round's row, in the order of the headings.
spec fn shows_round(
  cells: [Text],
  migration: Migration,
  rate: DirtyRate,
  number: Int,
  round: Round,
) -> Bool {
  cells.size == 7
    and cells[0] == signed_decimal(number)
    and cells[1] == signed_decimal(round.throttle) + "%"
    and cells[2] == rate_text(migration, rate)
    and cells[3] == decimal_with_commas(round.sent)
    and cells[4] == decimal_with_commas(round.left)
    and cells[5] == time_text(migration.sending_micros(round.sent))
    and cells[6] == time_text(migration.sending_micros(round.left))
}

const headings: List<Text> = [
  "round", "throttle", "dirty pages/s", "pages sent", "pages left", "time", "pause if last",
]

fn round_cells(migration: Migration, rate: DirtyRate, number: Int, round: Round) -> List<Text> {
  claim shows_round(result, migration, rate, number, round)

  [
    "{number}",
    "{round.throttle}%",
    pages_per_second(migration, rate).with_commas(),
    round.sent.with_commas(),
    round.left.with_commas(),
    milliseconds(migration.micros_to_send(round.sent)),
    milliseconds(migration.micros_to_send(round.left)),
  ]
}

fn table_rows(migration: Migration, predicted: Forecast, chosen: Plan) -> List<List<Text>> {
  claim result.size == 1 + chosen.rounds.size and result[0] == headings
  claim every i, round in chosen.rounds {
    shows_round(result[i + 1], migration, predicted.rates[round.throttle], i + 1, round)
  }

  var rows: List<List<Text>> = [headings]
  for index, round in chosen.rounds {
    rows.push(round_cells(migration, predicted.rates[round.throttle], index + 1, round))
  }

  rows
}

fn round_table(migration: Migration, predicted: Forecast, chosen: Plan) -> Text {
  unicode.format_table(
    table_rows(migration, predicted, chosen),
    List.filled(headings.size, unicode.Align.right),
  )
}

spec fn deadline_text(migration: Migration) -> [u8] {
  deadline = migration.deadline else return []
  ", for a deadline of " + time_text(deadline.micros())
}

fn for_deadline(migration: Migration) -> Text {
  claim result == deadline_text(migration)

  deadline = migration.deadline else return ""
  ", for a deadline of {milliseconds(deadline.micros())}"
}

fn summary(migration: Migration, fitted: Fit, chosen: Plan) -> Text {
  spec left = chosen.rounds[chosen.rounds.size - 1].left
  spec sent = chosen.rounds.sum(round => i128(round.sent))
  spec throttled = chosen.rounds.sum(round => i128(round.sent) * round.throttle)
  claim result
    == "Final pause: "
      + time_text(migration.sending_micros(left))
      + ", for a budget of "
      + time_text(migration.downtime.micros())
      + "\nTotal time:  "
      + time_text(migration.sending_micros(sent + left))
      + ", with the pause"
      + deadline_text(migration)
      + "\nGuest loses: "
      + time_text(migration.hundredths_micros(throttled + 100 * i128(left)))
      + " per vCPU, with the pause\nLink speed:  "
      + rate_text(migration, migration.bandwidth)
      + " pages/s\nFit error:   "
      + percent(fitted.typical_error)
      + " typical, "
      + percent(fitted.worst_error)
      + " at worst\n"

  pause = milliseconds(migration.micros_to_send(chosen.pages_left()))
  total = milliseconds(migration.micros_to_send(chosen.total_pages()))
  """
    Final pause: {pause}, for a budget of {milliseconds(migration.downtime.micros())}
    Total time:  {total}, with the pause{for_deadline(migration)}
    Guest loses: {milliseconds(chosen.lost_micros(migration))} per vCPU, with the pause
    Link speed:  {pages_per_second(migration, migration.bandwidth).with_commas()} pages/s
    Fit error:   {percent(fitted.typical_error)} typical, {percent(fitted.worst_error)} at worst

    """
}

pub fn describe(
  migration: Migration,
  fitted: Fit,
  predicted: Forecast,
  chosen: Plan,
  suggested_cap: Throttle?,
) -> Text {
  claim result
    == verdict_text(migration, predicted, chosen)
      + suggestion_text(suggested_cap)
      + "\n\n"
      + unicode.format_table(
        table_rows(migration, predicted, chosen),
        List.filled(7, unicode.Align.right),
      )
      + "\n"
      + summary(migration, fitted, chosen)

  """
    {verdict(migration, predicted, chosen)}{suggestion(suggested_cap)}

    {round_table(migration, predicted, chosen)}
    {summary(migration, fitted, chosen)}
    """
}

pub spec fn throttles_text(rounds: [Round]) -> [u8] {
  rounds.flat_map(round => " " + signed_decimal(round.throttle))
}

// Returns the verdict and each round's throttle, on one line that a script can split at its spaces.
pub fn brief(chosen: Plan) -> Text {
  spec word = if chosen.verdict is :reachable { "reachable" } else { "unreachable" }
  claim result == word + throttles_text(chosen.rounds) + "\n"

  var line = if chosen.is_reachable() { "reachable" } else { "unreachable" }
  for round in chosen.rounds { line.add(" {round.throttle}") }
  line + "\n"
}
