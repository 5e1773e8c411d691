// Why the threshold that's computed is the right one, and is short.

part of option

// If just the first rows reach a fraction, the improvement on it is linear in their sums.
proof fn improvement_of_prefix(table: [Outcome], count: Int, numerator: Int, denominator: Int) {
  require 0 < count <= table.size and denominator > 0 and is_descending(table)
  require table[count - 1].value * denominator >= numerator
  require count == table.size or table[count].value * denominator < numerator
  claim improvement(table, numerator, denominator)
    == weighted_value_of(table[..count]) * denominator - weight_of(table[..count]) * numerator

  all_reach(table[..count], numerator, denominator)
  none_reach(table[count..], numerator, denominator)
}

proof fn all_reach(table: [Outcome], numerator: Int, denominator: Int) {
  require every row in table { row.value * denominator >= numerator }
  claim improvement(table, numerator, denominator)
    == weighted_value_of(table) * denominator - weight_of(table) * numerator

  if table.size > 0 { all_reach(table[..table.size - 1], numerator, denominator) }
}

proof fn none_reach(table: [Outcome], numerator: Int, denominator: Int) {
  require every row in table { row.value * denominator < numerator }
  claim improvement(table, numerator, denominator) == 0
}

proof fn same_odds_same_threshold(
  threshold: Fraction,
  cost: Int,
  kept: [Outcome],
  table: [Outcome],
) {
  require is_distribution(kept) and is_distribution(table) and have_same_odds(kept, table)
  require is_threshold(threshold, cost, kept)
  claim is_threshold(threshold, cost, table)

  numerator = threshold.numerator().value()
  denominator = threshold.denominator().value()
  same_odds_same_mean(kept, table, value => max(value * denominator - numerator, 0))
  kept_total = weight_of(kept)
  total = weight_of(table)
  prove kept_total > 0
  prove improvement(kept, numerator, denominator) * total
    == improvement(table, numerator, denominator) * kept_total
  prove improvement(table, numerator, denominator) == cost * total * denominator
  prove every row in kept { row.weight == 0 or can_happen(table, row.value) } by {
    same_odds_same_values(kept, table, row.value)
  }
}

// The more that's in hand, the less improvement there is to expect. It's strictly less while some
// outcome is still out of reach.
proof fn improvement_falls(table: [Outcome], low: Int, high: Int, denominator: Int) {
  require low <= high and every row in table { row.weight > 0 }
  claim improvement(table, high, denominator) <= improvement(table, low, denominator)
  claim if low < high and any row in table { row.value * denominator >= high } {
    improvement(table, high, denominator) < improvement(table, low, denominator)
  }

  if table.size > 0 {
    improvement_falls(table[..table.size - 1], low, high, denominator)
  }
}

proof fn improvement_scales(table: [Outcome], in_hand: Int, denominator: Int) {
  require denominator > 0
  claim improvement(table, in_hand * denominator, denominator)
    == improvement(table, in_hand, 1) * denominator

  if table.size > 0 {
    improvement_scales(table[..table.size - 1], in_hand, denominator)
  }
}

proof fn threshold_decides(threshold: Fraction, cost: Int, table: [Outcome], in_hand: Int) {
  require is_threshold(threshold, cost, table) and every row in table { row.weight > 0 }
  claim is_worth_inspecting(cost, table, in_hand)
    == (in_hand * threshold.denominator().value() < threshold.numerator().value())

  numerator = threshold.numerator().value()
  denominator = threshold.denominator().value()
  scaled = in_hand * denominator
  improvement_scales(table, in_hand, denominator)
  improvement_falls(table, min(scaled, numerator), max(scaled, numerator), denominator)
}

proof fn fits_three_limbs(number: Integer) {
  require -(1 << 192) < number.value() < (1 << 192)
  claim number.magnitude.limbs.size <= 3

  limbs = number.magnitude.limbs
  if limbs.size > 3 { big.value_split_at_limb(limbs, limbs.size - 1) }
}
