// Time and memory follow the length of the numbers, so those mustn't grow without need.

import stoplooking { Fraction, LastingSearch, Option, Outcome }

test "a running total of a forecast's chances doesn't get longer with each one" {
  ticket = Option(0, [Outcome { value: 0, weight: 2 }, Outcome { value: 1, weight: 1 }])
  forecast = LastingSearch(List.filled(30, ticket), none).forecast()

  var total = Fraction(1, 2)
  for at in 0..30 { total = total.add(forecast.chance_of(at)) }

  expect total == Fraction(3, 2)
  expect total.denominator().to_int() is some(denominator) and denominator <= 2 * 3.pow(30)
}
