// An option's table of possible values: its rows, their sums, and its simplest form.

import big { Integer }

part proofs/odds, proofs/simplest

// One row of an option's table. Its chance is its weight divided by the table's total weight.
pub data Outcome { value: Int, weight: Int }

// No table's weights add up to this, since a list has at most 2^56 rows, and an Int is below 2^63.
internal const total_weight_limit: i128 = 1 << 120

pub spec fn weight_of(rows: [Outcome]) -> Int { rows.sum(row => row.weight) }
pub spec fn weighted_value_of(rows: [Outcome]) -> Int { rows.sum(row => row.weight * row.value) }

internal fn Outcome.weighted_value(self) -> Integer { Integer.from_int(@value).mul_int(@weight) }

internal fn sum_weights(outcomes: [Outcome]) -> Integer {
  claim result.value() == weight_of(outcomes)

  var total = Integer.from_int(0)
  for outcome in outcomes { total = total.add_int(outcome.weight) }

  total
}

// Multiplies a number by a sum of one table's weights. Advice uses this in place of `Integer.mul`,
// which is recursive, and so can't be proved never to panic.
internal fn times_weight(number: Integer, weight: Integer) -> Integer {
  proved require 0 <= weight.value() < total_weight_limit
  claim result.value() == number.value() * weight.value()

  if weight.to_int() is some(small) { return number.mul_int(small) }

  wide = weight.to_i128() else panic("a table's weights add up to less than the limit")
  high = number.mul_int(Int(wide / (1 << 62)))
  high.mul_int(1 << 62).add(number.mul_int(Int(wide % (1 << 62))))
}

pub spec fn is_distribution(table: [Outcome]) -> Bool {
  table.all(row => row.weight >= 0) and table.any(row => row.weight > 0)
}

// Whether two tables give each value the same chance.
pub spec fn have_same_odds(a: [Outcome], b: [Outcome]) -> Bool {
  every value: Int {
    weight_at(a, value) * weight_of(b) == weight_at(b, value) * weight_of(a)
  }
}

pub spec fn weight_at(table: [Outcome], value: Int) -> Int {
  table.sum(row => if row.value == value { row.weight } else { 0 })
}

internal spec fn is_descending(outcomes: [Outcome]) -> Bool {
  every i in 0..outcomes.size {
    every j in 0..i { outcomes[j].value >= outcomes[i].value }
  }
}

pub spec fn is_simplest(table: [Outcome]) -> Bool { is_packed(table) and is_in_lowest_terms(table) }

// Whether every weight is positive, the rows descend, and a value is repeated only after a row
// that's full.
spec fn is_packed(table: [Outcome]) -> Bool {
  every i, row in table {
    row.weight > 0 and every j in 0..i {
      table[j].value > row.value
        or (table[j].value == row.value and table[j].weight == Int.max_value())
    }
  }
}

// Whether the values' weights have no common factor.
spec fn is_in_lowest_terms(table: [Outcome]) -> Bool {
  every factor: Factor { factor.value == 1 or not factor.divides_each_weight(table) }
}

// A value, and the weight of all of its rows, which may be more than an Int can hold.
data MergedRow { value: Int, weight: i128 }

// Returns the table with the same odds that has the least weights and the fewest rows, with the
// highest value first. A search's work grows with the number of rows and with the length of their
// weights, so this keeps it from depending on how the odds were written.
internal fn simplest_form(table: [Outcome]) -> List<Outcome> {
  proved require is_distribution(table)
  claim have_same_odds(result, table) and is_simplest(result)
  claim result.size > 0

  var possible = table.filter(row => row.weight > 0)
  possible.sort_with((a, b) => a.value > b.value)

  // So far, each value has the weight that it was given.
  proof same_weights(table, possible)
  merged = merge_repeats(possible)
  factor = common_factor(merged)
  reduced = divide_weights(merged, factor)
  outcomes = split_to_fit(reduced)
  prove every value: Int {
    weight_at(outcomes, value) * factor == weight_at(table, value)
  } by {
    weights_scale(reduced, factor, merged, value)
  }

  prove every other: Factor { other.value == 1 or not other.divides_each_weight(outcomes) } by {
    if other.divides_each_weight(outcomes) {
      no_factor_is_left(other, outcomes, reduced, factor, merged)
    }
  }

  proof scaling_keeps_odds(outcomes, table, factor)

  // The table has some weight, so a row is left.
  prove weight_of(table) > 0
  outcomes
}

fn merge_repeats(sorted: [Outcome]) -> List<MergedRow> {
  proved require is_descending(sorted) and every row in sorted { row.weight > 0 }
  claim are_merged(result) and weigh_the_same(result, sorted)
  claim result.is_empty() == sorted.is_empty()

  var merged = List<MergedRow>()
  for done, row in sorted {
    invariant merged.last()?.value == sorted[..done].last()?.value
    invariant every each in merged { each.weight <= done * (1 << 63) }

    if merged.last()?.value == row.value {
      merged[merged.size - 1].weight += row.weight
    } else {
      merged.push(MergedRow { value: row.value, weight: row.weight })
    }
  }

  merged
}

fn common_factor(rows: [MergedRow]) -> i128 {
  proved require rows.size > 0 and are_merged(rows)
  claim result > 0 and divides_all(result, rows)
  claim every other: Factor {
    if divides_all(other.value, rows) { divides(other.value, result) }
  }

  var factor = rows[0].weight
  for row in rows { factor = gcd(row.weight, factor) }

  factor
}

// An i128 has no `gcd` of its own, and the one in `big` isn't proved.
fn gcd(a: i128, b: i128) -> i128 {
  proved require a > 0 and b > 0
  claim result > 0 and divides(result, a) and divides(result, b)
  claim every factor: Factor { divides(factor.value, result) == factor.is_common(a, b) }

  var kept = a, rest = b
  while rest > 0 {
    decreases rest
    invariant kept > 0 and rest >= 0
    invariant every factor: Factor { factor.is_common(kept, rest) == factor.is_common(a, b) }

    (kept, rest) = (rest, kept % rest)
  }

  kept
}

fn divide_weights(rows: [MergedRow], factor: i128) -> List<MergedRow> {
  proved require are_merged(rows) and factor > 0 and divides_all(factor, rows)
  claim are_merged(result) and is_scaled(result, factor, rows)

  rows.map(row => MergedRow { value: row.value, weight: row.weight / factor })
}

// A weight that's too large for one row fills as many as it needs.
fn split_to_fit(rows: [MergedRow]) -> List<Outcome> {
  proved require are_merged(rows)
  claim is_packed(result) and weigh_the_same(rows, result)

  var outcomes = List<Outcome>()
  for row in rows { row.add_to(edit outcomes) }

  outcomes
}

fn MergedRow.add_to(self, edit outcomes: List<Outcome>) {
  proved require @weight > 0
    and is_packed(outcomes)
    and every row in outcomes { row.value > @value }
  claim is_packed(outcomes) and every row in outcomes { row.value >= @value }
  claim has_gained(outcomes, old outcomes, @value, @weight)

  var left = @weight
  while left > 0 {
    decreases left
    invariant left >= 0 and has_gained(outcomes, old outcomes, @value, @weight - left)

    weight = Int(min(left, Int.max_value()))
    outcomes.push(Outcome { value: @value, weight })
    left -= weight
  }
}
