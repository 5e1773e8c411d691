// Why a table's simplest form has the same odds, and so the same average and threshold.

part of table

// Whether each value has one row, with the highest first.
spec fn are_merged(rows: [MergedRow]) -> Bool {
  every i, row in rows {
    row.weight > 0 and every j in 0..i { rows[j].value > row.value }
  }
}

spec fn merged_weight_at(rows: [MergedRow], value: Int) -> Int {
  rows.sum(row => if row.value == value { row.weight } else { 0 })
}

spec fn weigh_the_same(rows: [MergedRow], table: [Outcome]) -> Bool {
  every value: Int { merged_weight_at(rows, value) == weight_at(table, value) }
}

spec fn has_gained(table: [Outcome], earlier: [Outcome], at: Int, weight: Int) -> Bool {
  every value: Int {
    weight_at(table, value) == weight_at(earlier, value) + if value == at { weight } else { 0 }
  }
}

spec fn is_scaled(rows: [MergedRow], factor: Int, scaled: [MergedRow]) -> Bool {
  rows.size == scaled.size and every at, row in rows {
    row.value == scaled[at].value and row.weight * factor == scaled[at].weight
  }
}

spec fn divides(factor: Int, number: Int) -> Bool { factor > 0 and number % factor == 0 }

spec fn divides_all(factor: Int, rows: [MergedRow]) -> Bool {
  every row in rows { divides(factor, row.weight) }
}

proof fn divides_multiple(factor: Int, times: Int) {
  require factor > 0
  claim divides(factor, factor * times)
}

// A factor may be larger than any that `every factor: Int` would cover.
spec data Factor { value: Int }

spec fn Factor.is_common(self, a: Int, b: Int) -> Bool { divides(@value, a) and divides(@value, b) }

spec fn Factor.divides_each_weight(self, table: [Outcome]) -> Bool {
  every value: Int { divides(@value, weight_at(table, value)) }
}

// Dropping the rows that can't happen, and sorting the rest, changes no value's weight.
proof fn same_weights(table: [Outcome], kept: [Outcome]) {
  require every row in table { row.weight >= 0 }
  require is_permutation(kept, table.filter(row => row.weight > 0))
  claim every value: Int { weight_at(kept, value) == weight_at(table, value) }
}

proof fn weights_scale(rows: [MergedRow], factor: Int, scaled: [MergedRow], value: Int) {
  require is_scaled(rows, factor, scaled)
  claim merged_weight_at(rows, value) * factor == merged_weight_at(scaled, value)

  if rows.size > 0 {
    weights_scale(rows[..rows.size - 1], factor, scaled[..rows.size - 1], value)
  }
}

internal spec fn weighted_sum(table: [Outcome], worth: fn(Int) -> Int) -> Int {
  table.sum(row => row.weight * worth(row.value))
}

spec fn all_but(table: [Outcome], value: Int) -> [Outcome] {
  table.filter(row => row.value != value)
}

proof fn leave_out_value(table: [Outcome], value: Int, worth: fn(Int) -> Int) {
  claim weighted_sum(table, worth)
    == weighted_sum(all_but(table, value), worth) + weight_at(table, value) * worth(value)
  claim every other: Int {
    weight_at(all_but(table, value), other)
      == if other == value { 0 } else { weight_at(table, other) }
  }

  if table.size > 0 { leave_out_value(table[..table.size - 1], value, worth) }
}

// If each value's weights are in one ratio, so is any sum that's weighted by them.
proof fn sums_in_ratio(
  a: [Outcome],
  a_scale: Int,
  b: [Outcome],
  b_scale: Int,
  worth: fn(Int) -> Int,
) {
  require every value: Int {
    weight_at(a, value) * a_scale == weight_at(b, value) * b_scale
  }

  decreases a.size + b.size
  claim weighted_sum(a, worth) * a_scale == weighted_sum(b, worth) * b_scale

  if a.size + b.size > 0 {
    value = if a.size > 0 { a[0].value } else { b[0].value }
    leave_out_value(a, value, worth)
    leave_out_value(b, value, worth)
    sums_in_ratio(all_but(a, value), a_scale, all_but(b, value), b_scale, worth)
  }
}

proof fn scaling_keeps_odds(table: [Outcome], scaled: [Outcome], factor: Int) {
  require every value: Int { weight_at(table, value) * factor == weight_at(scaled, value) }
  claim have_same_odds(table, scaled)
  claim weight_of(table) * factor == weight_of(scaled)

  sums_in_ratio(table, factor, scaled, 1, _ => 1)
}

internal proof fn same_odds_same_mean(a: [Outcome], b: [Outcome], worth: fn(Int) -> Int) {
  require have_same_odds(a, b)
  claim weighted_sum(a, worth) * weight_of(b) == weighted_sum(b, worth) * weight_of(a)

  sums_in_ratio(a, weight_of(b), b, weight_of(a), worth)
}

internal spec fn can_happen(table: [Outcome], value: Int) -> Bool {
  any row in table { row.value == value and row.weight > 0 }
}

proof fn what_can_happen_has_weight(table: [Outcome], value: Int) {
  require every row in table { row.weight >= 0 }
  claim weight_at(table, value) >= 0 and can_happen(table, value) == (weight_at(table, value) > 0)
}

internal proof fn same_odds_same_values(a: [Outcome], b: [Outcome], value: Int) {
  require is_distribution(a) and is_distribution(b) and have_same_odds(a, b)
  claim can_happen(a, value) == can_happen(b, value)

  what_can_happen_has_weight(b, value)
}

internal proof fn weight_is_bounded(table: [Outcome]) {
  claim weight_of(table) <= table.size * (1 << 63)

  if table.size > 0 { weight_is_bounded(table[..table.size - 1]) }
}
