// Only a table's odds should matter, and not how they're written.

import stoplooking { ExpiringSearch, Fraction, LastingSearch, Option, Outcome }

const most = Int.max_value()

// Each row is a value and its weight.
fn option_of(cost: Int, rows: [(Int, Int)]) -> Option {
  Option(cost, rows.map(((value, weight)) => Outcome { value, weight }))
}

fn gain_alone(option: Option) -> Text {
  gain = LastingSearch([option], 0).forecast().expected_gain
  expect ExpiringSearch([option], 0).forecast().expected_gain == gain
  "{gain}"
}

test "scaled, repeated and weightless rows give the same answers" {
  safe = option_of(15, [(100, 30), (55, 50), (100, 20), (999, 0)])
  risky = option_of(20, [(0, 7), (240, 3), (0, 5)])
  expect safe.threshold == Fraction(70) and risky.threshold == Fraction(140)

  search = LastingSearch([safe, risky], 0)
  expect search.next_action() == :inspect(1)
  expect search.forecast().expected_gain == Fraction(78)
  expect search.forecast().chance_of(0) == Fraction(4, 5)
}

test "one value's weights can add up to more than the largest Int" {
  likely = option_of(10, [(100, most), (100, most), (0, most)])
  expect likely.threshold == Fraction(85) and likely.average() == Fraction(200, 3)
  expect gain_alone(likely) == "170/3"

  almost_sure = option_of(0, [(1, most), (1, most), (0, 1)])
  expect almost_sure.threshold == Fraction(1)
  expect "{almost_sure.average()}" == "18446744073709551614/18446744073709551615"
  expect gain_alone(almost_sure) == "18446744073709551614/18446744073709551615"
}

test "a refusal counts the rows as they were given" {
  expect option_of(5, [(7, 2), (7, 2), (7, -1)]) fails :negative_weight(2)
}
