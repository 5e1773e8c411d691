// Puts a table in its simplest form. A search's work grows with the number of rows and with the
// length of their weights, so this keeps it from depending on how the odds were written.

import ./option { Outcome }

// Whether two tables give each value the same chance.
pub spec fn have_same_odds(a: [Outcome], b: [Outcome]) -> Bool {
  every value: Int {
    weight_at(a, value) * b.sum(row => row.weight) == weight_at(b, value) * a.sum(row => row.weight)
  }
}

pub spec fn weight_at(table: [Outcome], value: Int) -> Int {
  table.sum(row => if row.value == value { row.weight } else { 0 })
}

// A value, and the weight of all of its rows, which may be more than an Int can hold.
data MergedRow { value: Int, weight: i128 }

// Returns the table with the same odds that has the least weights and the fewest rows, with the
// highest value first.
internal fn simplest_form(table: [Outcome]) -> List<Outcome> {
  var possible = table.filter(row => row.weight > 0)
  possible.sort_with((a, b) => a.value > b.value)
  split_to_fit(in_lowest_terms(merge_repeats(possible)))
}

fn merge_repeats(sorted: [Outcome]) -> List<MergedRow> {
  var merged = List<MergedRow>()
  for row in sorted {
    if merged.last()?.value == row.value {
      merged[merged.size - 1].weight += row.weight
    } else {
      merged.push(MergedRow { value: row.value, weight: row.weight })
    }
  }

  merged
}

fn in_lowest_terms(rows: [MergedRow]) -> List<MergedRow> {
  var factor: i128 = 0
  for row in rows { factor = gcd(row.weight, factor) }

  rows.map(row => MergedRow { value: row.value, weight: row.weight / factor })
}

// An i128 has no `gcd` of its own, and the one in `big` isn't proved.
fn gcd(a: i128, b: i128) -> i128 {
  var kept = a, rest = b
  while rest > 0 { (kept, rest) = (rest, kept % rest) }

  kept
}

// A weight that's too large for one row fills as many as it needs.
fn split_to_fit(rows: [MergedRow]) -> List<Outcome> {
  var outcomes = List<Outcome>()
  for row in rows {
    var left = row.weight
    while left > 0 {
      weight = Int(min(left, Int.max_value()))
      outcomes.push(Outcome { value: row.value, weight })
      left -= weight
    }
  }

  outcomes
}
