// Only a table's odds should matter, and not how they're written.

import big { Integer }
import random
import stoplooking { ExpiringSearch, Fraction, LastingSearch, Option }
import ./helpers { option_of }

const most = Int.max_value()

fn gain_alone(option: Option) -> Text {
  gain = LastingSearch([option], 0).forecast().expected_gain
  expect ExpiringSearch([option], 0).forecast().expected_gain == gain
  "{gain}"
}

test "scaled, repeated and weightless rows give the same answers" {
  safe = option_of(15, [(100, 30), (55, 50), (100, 20), (999, 0)])
  risky = option_of(20, [(0, 7), (240, 3), (0, 5)])
  expect safe.threshold == Fraction(70) and risky.threshold == Fraction(140)

  search = LastingSearch([safe, risky], 0)
  expect search.next_action() == :inspect(1)
  expect search.forecast().expected_gain == Fraction(78)
  expect search.forecast().chance_of(0) == Fraction(4, 5)
}

test "one value's weights can add up to more than the largest Int" {
  likely = option_of(10, [(100, most), (100, most), (0, most)])
  expect likely.threshold == Fraction(85) and likely.average() == Fraction(200, 3)
  expect gain_alone(likely) == "170/3"

  almost_sure = option_of(0, [(1, most), (1, most), (0, 1)])
  expect almost_sure.threshold == Fraction(1)
  expect "{almost_sure.average()}" == "18446744073709551614/18446744073709551615"
  expect gain_alone(almost_sure) == "18446744073709551614/18446744073709551615"
}

test "a refusal counts the rows as they were given" {
  expect option_of(5, [(7, 2), (7, 2), (7, -1)]) fails :negative_weight(2)
}

test "an option keeps the fewest rows and the least weights that give its odds" {
  expect rows_kept([(55, 50), (100, 30), (100, 20), (999, 0)]) == [(100, 1), (55, 1)]
  expect rows_kept([(1, 6), (2, 10), (3, 15)]) == [(3, 15), (2, 10), (1, 6)]
  expect rows_kept([(7, most), (7, most), (7, 1)]) == [(7, 1)]
  expect rows_kept([(1, most), (1, most), (0, most)]) == [(1, 2), (0, 1)]
  expect rows_kept([(1, most), (1, most), (0, 2)]) == [(1, most), (0, 1)]
  expect rows_kept([(1, most), (1, most), (0, 1)]) == [(1, most), (1, most), (0, 1)]
  expect rows_kept([(1, 5), (0, 1), (1, most - 1)]) == [(1, most), (1, 4), (0, 1)]
}

fn rows_kept(rows: [(Int, Int)]) -> List<(Int, Int)> {
  option_of(0, rows).outcomes.map(row => (row.value, row.weight))
}

fn random_weight(edit rng: random.Rng) -> Int {
  match rng.below(4) {
    0 => most - rng.below(3)
    1 => 1 + (rng.below(most) >> rng.below(63))
    else => 1 + rng.below(6)
  }
}

// Multiplies each weight by the scale, splits it among rows at random, and shuffles them all.
fn rewritten(rows: [(Int, Int)], scale: Int, edit rng: random.Rng) -> List<(Int, Int)> {
  var parts: List<(Int, Int)> = [(rng.below(8), 0)]
  for (value, weight) in rows {
    var left = i128(weight) * scale
    while left > 0 {
      limit = Int(min(left, most))
      part = if rng.below(2) == 0 { limit } else { rng.below(limit) }
      parts.push((value, part))
      left -= part
    }
  }

  rng.shuffle(edit parts)
  parts
}

fn chance_in(rows: [(Int, Int)], wanted: Int) -> Fraction {
  var share = Integer.from_int(0), total = Integer.from_int(0)
  for (value, weight) in rows {
    if value == wanted { share = share.add_int(weight) }
    total = total.add_int(weight)
  }

  Fraction.of(share, total)
}

// A search sees only the option, so equal ones give the same answers, time and memory.
test "however its odds are written, a table makes the same option, with the same chances" {
  var rng = random.new(1)
  for _ in 0..3000 {
    rows = List.filled_by(1 + rng.below(6), _ => (rng.below(5), random_weight(edit rng)))
    scale = 1 + rng.below(if rows.all(row => row.1 <= 6) { most } else { 6 })
    other = rewritten(rows, scale, edit rng)
    expect option_of(1, other) == option_of(1, rows)

    kept = rows_kept(other)
    expect kept.size <= min(rows.size, other.size)
    for value in 0..8 { expect chance_in(kept, value) == chance_in(rows, value) }
  }
}
