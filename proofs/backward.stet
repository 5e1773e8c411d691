// Facts about working backward.

part of backward

// If the accepted rows are just the first ones, the sums over them are sums over that prefix.
pub proof fn accepted_prefix(table: [Outcome], count: Int, going_on: Worth?) {
  require 0 <= count <= table.size
  require every at, row in table { is_as_good(row.value, going_on) == (at < count) }
  claim accepted_weight(table, going_on) == table[..count].sum(row => row.weight)
  claim accepted_value(table, going_on) == table[..count].sum(row => row.weight * row.value)

  if table.size > 0 {
    accepted_prefix(table[..table.size - 1], min(count, table.size - 1), going_on)
  }
}

// Each accepted row gives its own value, and the rest give what going on is worth.
pub proof fn split_by_acceptance(table: [Outcome], going_on: Worth) {
  claim better_of_each(table, going_on)
    == accepted_value(table, going_on) * going_on.denominator
      + (table.sum(row => row.weight) - accepted_weight(table, going_on)) * going_on.numerator

  if table.size > 0 { split_by_acceptance(table[..table.size - 1], going_on) }
}
