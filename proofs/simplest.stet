// Why the form that's computed is the simplest, and why the same odds have only one such form.

part of table

proof fn one_row_has_the_weight(rows: [MergedRow], at: Int) {
  require are_merged(rows) and 0 <= at < rows.size
  claim merged_weight_at(rows, rows[at].value) == rows[at].weight
}

// A factor that was left would have made the greatest one greater.
proof fn no_factor_is_left(
  left: Factor,
  table: [Outcome],
  reduced: [MergedRow],
  greatest: Int,
  merged: [MergedRow],
) {
  require are_merged(reduced) and weigh_the_same(reduced, table) and left.divides_each_weight(table)
  require greatest > 0 and is_scaled(reduced, greatest, merged)
  require every other: Factor {
    if divides_all(other.value, merged) { divides(other.value, greatest) }
  }

  claim left.value == 1

  both = Factor { value: left.value * greatest }
  prove every at in 0..merged.size { divides(both.value, merged[at].weight) } by {
    one_row_has_the_weight(reduced, at)
  }

  // So that product is a common factor, and can't be more than the greatest.
  prove divides(both.value, greatest)
}

proof fn remainder_also_fits(total: Int, weight: Int, other: Int) {
  require other > 0 and divides(total, weight * other)
  claim divides(total, weight * (total % other))
  claim if total % other == 0 { divides(total / other, weight) }

  times = weight * other / total
  divides_multiple(total, weight - (total / other) * times)
}

// Whether the table's odds can be written in whole weights that have this total.
spec fn fits_total(table: [Outcome], total: Int) -> Bool {
  every value: Int { divides(weight_of(table), weight_at(table, value) * total) }
}

// If a lower total would do, so would each remainder in Euclid's algorithm, and the last of those
// would leave a common factor.
proof fn total_is_least(table: [Outcome], other: Int) {
  require is_in_lowest_terms(table) and other > 0 and fits_total(table, other)
  decreases other
  claim weight_of(table) <= other

  total = weight_of(table)
  if total > other {
    if total % other == 0 {
      factor = Factor { value: total / other }
      prove every value: Int { divides(factor.value, weight_at(table, value)) } by {
        remainder_also_fits(total, weight_at(table, value), other)
      }
    } else {
      total_is_least(table, total % other)
    }
  }
}

proof fn no_total_is_lower(simplest: [Outcome], other: [Outcome]) {
  require is_distribution(simplest) and is_distribution(other)
  require is_in_lowest_terms(simplest) and have_same_odds(simplest, other)
  claim 0 < weight_of(simplest) <= weight_of(other)

  total_is_least(simplest, weight_of(other))
}

// Both begin with the highest value that has any weight, and with as much of that weight as fits.
proof fn weights_decide_rows(a: [Outcome], b: [Outcome]) {
  require is_packed(a) and is_packed(b)
  require every value: Int { weight_at(a, value) == weight_at(b, value) }
  decreases a.size
  claim a == b

  if a.size > 0 { what_can_happen_has_weight(a, a[0].value) }

  if b.size > 0 {
    what_can_happen_has_weight(b, b[0].value)
    weights_decide_rows(a[1..], b[1..])
  }
}

internal proof fn one_simplest_form(a: [Outcome], b: [Outcome]) {
  require a.size > 0 and b.size > 0 and is_simplest(a) and is_simplest(b) and have_same_odds(a, b)
  claim a == b

  no_total_is_lower(a, b)
  no_total_is_lower(b, a)
  weights_decide_rows(a, b)
}

internal proof fn same_odds_pass_on(a: [Outcome], b: [Outcome], c: [Outcome]) {
  require is_distribution(b) and have_same_odds(a, b) and have_same_odds(b, c)
  claim have_same_odds(a, c)
}
