// Facts about working backward.

part of backward

// If the accepted rows are just the first ones, the sums over them are sums over that prefix.
pub proof fn accepted_prefix(table: [Outcome], count: Int, going_on: Ratio?) {
  require 0 <= count <= table.size
  require every at, row in table { is_as_good(row.value, going_on) == (at < count) }
  claim accepted_weight(table, going_on) == weight_of(table[..count])
  claim accepted_value(table, going_on) == weighted_value_of(table[..count])

  if table.size > 0 {
    accepted_prefix(table[..table.size - 1], min(count, table.size - 1), going_on)
  }
}

// Each accepted row gives its own value, and the rest give what going on is worth.
pub proof fn split_by_acceptance(table: [Outcome], going_on: Ratio) {
  claim better_of_each(table, going_on)
    == accepted_value(table, going_on) * going_on.denominator
      + (weight_of(table) - accepted_weight(table, going_on)) * going_on.numerator

  if table.size > 0 { split_by_acceptance(table[..table.size - 1], going_on) }
}

// Ratios are in one order.
pub proof fn ratios_are_ordered(a: Ratio?, b: Ratio, c: Ratio) {
  require b.denominator > 0 and c.denominator > 0 and if a is some(known) { known.denominator > 0 }
  claim if is_less(a, b) { is_less(a, c) or is_less(c, b) }
}

// Going on is worth at least what it is from any later option.
pub proof fn earlier_is_no_worse(
  options: [Option],
  from: Int,
  at: Int,
  fallback: Int?,
  bar: Ratio,
) {
  require 0 <= from <= at <= options.size and bar.denominator > 0
  require not is_less(best_worth(options, at, fallback), bar)
  decreases at - from
  claim not is_less(best_worth(options, from, fallback), bar)

  if from < at { earlier_is_no_worse(options, from + 1, at, fallback, bar) }
}

// Going on is worth at least the fallback, and each average that can still be had.
pub proof fn nothing_free_is_better(options: [Option], from: Int, fallback: Int?) {
  require 0 <= from <= options.size

  spec best = best_worth(options, from, fallback)
  claim if fallback is some(value) {
    not is_less(best, Ratio { numerator: value, denominator: 1 })
  }

  claim every at in from..options.size {
    if options[at].can_take_unseen { not is_less(best, worth_unseen(options[at])) }
  } by {
    // That option can be reached for free, by passing over those before it.
    earlier_is_no_worse(options, from, at, fallback, worth_unseen(options[at]))
  }

  if best_worth(options, options.size, fallback) is some(last) {
    earlier_is_no_worse(options, from, options.size, fallback, last)
  }
}
