// Runs large searches whose odds are written with large weights or repeated rows, in the built
// package. They should cost no more than when the odds are written plainly.

import stoplooking { ExpiringSearch, Forecast, Fraction, LastingSearch, Option, Outcome }

// A forecast's memory follows the length of its numbers, and each coin needs only one bit of that.
fn check_coin_forecast(forecast: Forecast) {
  if forecast.expected_gain.to_fixed(4) != "90.0000" or forecast.chance_of(1) != Fraction(1, 4) {
    panic("the coins' forecast is wrong")
  }

  bits = forecast.chance_of(1).denominator().magnitude.bit_length()
  if bits > forecast.option_count() + 1 { panic("the coins' chances take {bits} bits each") }
}

fn check_coins(rows: [(Int, Int)]) {
  coins = List.filled(20_000, Option(5, rows.map(((value, weight)) => Outcome { value, weight })))
  lasting = LastingSearch(coins, 0)
  expiring = ExpiringSearch(coins, 0)
  if lasting.next_action() != :inspect(0) or expiring.next_action() != :inspect(0) {
    panic("the first coin should be inspected")
  }

  check_coin_forecast(lasting.forecast())
  check_coin_forecast(expiring.forecast())
}

// The rows go round five values.
fn past_sales(rows: Size, weigh: fn(Size) -> Int) -> LastingSearch {
  options = List.filled_by(12, at => {
    table = List.filled_by(rows, row => Outcome { value: row % 5 * 1000 + at, weight: weigh(row) })
    Option(100, table, can_take_unseen: at == 0)
  })

  LastingSearch(options, 0)
}

fn time_to_answer(search: LastingSearch) -> Duration {
  start = Clock.monotonic()
  if search.next_action() != :inspect(11) { panic("the last option should be inspected") }
  if search.forecast().expected_gain.to_fixed(4) != "3471.3686" { panic("the gain is wrong") }
  Clock.monotonic() - start
}

fn check_past_sales() {
  repeated = past_sales(5000, _ => 1)
  if repeated.forecast().expected_gain != Fraction(847_502_092_166, 244_140_625) {
    panic("the gain from past sales isn't exact")
  }

  // The extra second allows for a busy machine.
  limit = time_to_answer(past_sales(5, _ => 1)) * 3 + 1s
  if time_to_answer(repeated) > limit { panic("repeated rows took too long") }

  too_heavy_to_merge = past_sales(5000, row => Int.max_value() - row * row % 997)
  if time_to_answer(too_heavy_to_merge) > limit { panic("heavy repeated rows took too long") }
}

fn main() {
  check_coins([(0, 1), (100, 1)])
  check_coins([(0, 500_000), (100, 500_000)])
  check_coins([(0, 499_999), (100, 500_000), (0, 1)])
  check_past_sales()
}
