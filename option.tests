import ./tests/helpers { option_of }

fn threshold(cost: Int, rows: [(Int, Int)]) -> Text { "{option_of(cost, rows).threshold}" }

test "a threshold is where the expected improvement equals the cost" {
  expect threshold(15, [(100, 1), (55, 1)]) == "70"
  expect threshold(20, [(240, 1), (0, 4)]) == "140"
  expect threshold(1, [(0, 1), (10, 2)]) == "17/2"
  expect threshold(2, [(-900, 1), (-1200, 3)]) == "-908"
}

test "a high cost puts the threshold below every value" {
  expect threshold(100, [(10, 1), (20, 1)]) == "-85"
  expect threshold(3, [(10, 7)]) == "7"
}

test "a free option's threshold is the highest value that can happen" {
  expect threshold(0, [(3, 1), (99, 0), (8, 2), (8, 1)]) == "8"
}

test "the largest and smallest Ints don't overflow" {
  most = Int.max_value()
  expect threshold(1, [(most, most), (Int.min_value(), most)]) == "{most - 2}"
  expect threshold(most, [(Int.min_value(), most)]) == "-18446744073709551615"
}

test "a table that isn't a distribution is refused, as is a negative cost" {
  expect threshold(-1, [(5, 1)]) fails :negative_cost
  expect threshold(1, [(5, 2), (6, -1)]) fails :negative_weight(1)
  expect threshold(1, [(5, 0)]) fails :no_possible_value
  expect Option(1, []) fails :no_possible_value
}

test "inspecting is pointless from the threshold up" (cost: u8, rows: List<(i8, u8)>) {
  table = rows.map(((value, weight)) => Outcome { value, weight })
  total = table.sum(row => row.weight)
  if total == 0 { return }

  option = Option(cost, table)
  for in_hand in -400..130 {
    improvement = table.sum(row => row.weight * max(row.value - in_hand, 0))
    expect option.is_pointless(in_hand) == (improvement <= cost * total)
  }
}

test "every option has an exact average, and a mark doesn't change its threshold" {
  can_take_unseen = each(false, true)
  option = option_of(15, [(100, 1), (55, 1), (999, 0)], can_take_unseen)
  expect option.can_take_unseen == can_take_unseen
  expect "{option.threshold} and {option.average()}" == "70 and 155/2"
}

test "an option is unmarked unless its caller marks it" {
  expect not option_of(1, [(5, 1)]).can_take_unseen
}

test "an average is weighted, and doesn't overflow" {
  most = Int.max_value()
  expect option_of(0, [(240, 1), (0, 4)]).average() == Fraction(48)
  expect option_of(0, [(most, most), (Int.min_value(), most)]).average() == Fraction(-1, 2)
}
