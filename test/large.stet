// Runs both kinds of search on many options, and on long tables, in the built package.

import random
import stoplooking { ExpiringSearch, Forecast, Fraction, LastingSearch, Option, Outcome }

// This is the slowest kind to forecast. A rare jackpot puts the threshold above every other value,
// and all options can come to nothing, so no row can be left out.
fn long_shot(rows: Size, edit rng: random.Rng) -> Option {
  var table = List.filled_by(rows, _ => {
    Outcome { value: rng.below(100_000), weight: 1 + rng.below(100) }
  })

  table.push(Outcome { value: 100_000_000, weight: 1 })
  table.push(Outcome { value: 0, weight: 1 })
  Option(rng.below(2), table)
}

fn check_chances(forecast: Forecast) {
  var total = forecast.chance_of_walking_away()
  for option in 0..forecast.option_count() { total = total.add(forecast.chance_of(option)) }
  if total != Fraction(1) { panic("the chances don't add up to one") }
}

fn revise_if_open(edit search: ExpiringSearch, option: Size, value: Int) {
  is_open = option == search.options.size - 1
  search.revise(option, value) catch :expired(_) {
    if is_open { panic("the last offer should still be open") }
    return
  }

  if not is_open { panic("an expired offer was revised") }
}

// Raises every open offer to one value, and then drops each below the fallback, in the order in
// which the lasting search inspected them.
fn check_revisions(edit lasting: LastingSearch, edit expiring: ExpiringSearch, inspected: [Size]) {
  for option in reverse inspected {
    lasting.revise(option, 1)
    revise_if_open(edit expiring, option, 1)
  }

  if expiring.next_action() != :choose(inspected.size - 1) { panic("just the last offer is open") }
  for option in inspected {
    if lasting.next_action() != :choose(option) { panic("the first recorded should win a tie") }
    lasting.revise(option, -1)
    revise_if_open(edit expiring, option, -1)
  }

  if lasting.next_action() != :walk_away or expiring.next_action() != :walk_away {
    panic("every offer was revised to below the fallback")
  }
}

fn check(count: Size, rows: Size) {
  var rng = random.new(1)
  options = List.filled_by(count, _ => long_shot(rows, edit rng))
  var lasting = LastingSearch(options, 0), expiring = ExpiringSearch(options, 0)

  with_recall = lasting.forecast()
  without_recall = expiring.forecast()
  check_chances(with_recall)
  check_chances(without_recall)
  if with_recall.expected_gain.compare(without_recall.expected_gain) <= 0 {
    panic("keeping offers should gain more")
  }

  var inspected = List<Size>()
  while lasting.next_action() is :inspect(option) {
    lasting.record(option, -1)
    inspected.push(option)
  }

  while expiring.next_action() is :inspect(option) { expiring.record(option, -1) }
  if lasting.found.has(none) or expiring.found.has(none) { panic("an option was left out") }
  if lasting.next_action() != :walk_away or expiring.next_action() != :walk_away {
    panic("every offer was below the fallback")
  }

  check_revisions(edit lasting, edit expiring, inspected)
}

fn main() {
  check(count: 2000, rows: 20)
  check(count: 10, rows: 20_000)
}
