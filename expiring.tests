import ./tests/helpers { marked, option_of, summary, unmarked }

fn die(cost: Int) -> Option {
  option_of(cost, [(1, 1), (2, 1), (3, 1), (4, 1), (5, 1), (6, 1)])
}

fn three_rolls() -> ExpiringSearch { ExpiringSearch([die(0), die(0), die(0)], none) }

test "with three rolls of a die, keep a 5 at first, then a 4, then anything" {
  expect three_rolls().plan.map(step => step.lowest_acceptable) == [some(5), some(4), none]

  var search = three_rolls()
  expect search.next_action() == :inspect(0)
  search.record(0, 4)
  expect search.next_action() == :inspect(1)
  search.record(1, 4)
  expect search.next_action() == :choose(1)
}

test "an expired offer isn't chosen, though it was better" {
  var search = three_rolls()
  search.record(0, 6)
  search.record(2, 1)
  expect search.next_action() == :choose(2)
  expect search.has_expired(0) and search.has_expired(1) and not search.has_expired(2)
}

test "an option that isn't worth its cost is passed over" {
  // The last roll is worth 3.5, and the first could add only 0.75 to that.
  expect ExpiringSearch([die(1), die(0)], none).next_action() == :inspect(1)
}

test "an option that would just break even is passed over" {
  coin = option_of(1, [(0, 1), (10, 1)])
  expect ExpiringSearch([coin], 7).next_action() == :inspect(0)
  expect ExpiringSearch([coin], 8).next_action() == :walk_away
}

test "an offer that's exactly as good as going on is chosen" {
  value = each(2, 3)
  var search = ExpiringSearch([die(0)], 3)
  search.record(0, value)
  expect search.next_action() == if value == 3 { :choose(0) } else { :walk_away }
}

test "an option that's inspected or passed over can't be recorded" {
  var search = three_rolls()
  search.record(1, 2)
  expect search.record(1, 6) fails :already_inspected(1)
  expect search.record(0, 6) fails :expired(0)
  expect search.record(3, 6) fails :no_such_option(3)
  expect search.next_action() == :inspect(2)
}

test "any offer is taken if going on is worth less than every Int" {
  ruinous = option_of(Int.max_value(), [(Int.min_value(), 1)])
  var search = ExpiringSearch([die(0), ruinous], none)
  search.record(0, Int.min_value())
  expect search.next_action() == :choose(0)
}

test "going on can be worth the highest Int" {
  var search = ExpiringSearch([die(0), option_of(0, [(Int.max_value(), 3)])], none)
  search.record(0, Int.max_value() - 1)
  expect search.next_action() == :inspect(1)
}

test "a search with no options needs a fallback" {
  expect ExpiringSearch([], 5).next_action() == :walk_away
  expect ExpiringSearch([], none) fails NothingToChoose {}
}

test "the forecast follows the search" {
  var search = three_rolls()
  expect summary(search.forecast()) == "gain 14/3, chances 1/3 1/3 1/3, walk away 0"
  search.record(0, 4)
  expect summary(search.forecast()) == "gain 17/4, chances 0 1/2 1/2, walk away 0"
  search.record(1, 6)
  expect summary(search.forecast()) == "gain 6, chances 0 1 0, walk away 0"
}

test "the forecast has the chance of walking away" {
  forecast = ExpiringSearch([die(2), die(0)], 3).forecast()
  expect summary(forecast) == "gain 4, chances 0 2/3, walk away 1/3"
}

test "an open offer that reaches the fallback is chosen if nothing later is worth inspecting" {
  value = each(2, 3, 4)
  var search = ExpiringSearch([die(9), die(9)], 3)
  expect search.next_action() == :walk_away
  search.record(0, value)
  expect search.next_action() == if value >= 3 { :choose(0) } else { :walk_away }
}

test "a marked option is taken unseen, until it has been inspected" {
  var search = ExpiringSearch([marked(15, [100, 55])], 0)
  expect search.next_action() == :take_unseen(0)
  expect summary(search.forecast()) == "gain 155/2, chances 1 (1 unseen), walk away 0"
  search.record(0, 55)
  expect search.next_action() == :choose(0)
  expect summary(search.forecast()) == "gain 40, chances 1, walk away 0"

  plain = ExpiringSearch([unmarked(15, [100, 55])], 0)
  expect plain.next_action() == :inspect(0)
  expect summary(plain.forecast()) == "gain 125/2, chances 1, walk away 0"
}

test "passing an option over wins a tie with taking it unseen" {
  twins = List.filled(2, marked(30, [40, 80]))
  tied = ExpiringSearch(twins, 60)
  expect tied.next_action() == :walk_away
  expect summary(tied.forecast()) == "gain 60, chances 0 0, walk away 1"

  search = ExpiringSearch(twins, 59)
  expect search.plan[0] == Step { is_worth_inspecting: false, lowest_acceptable: 60 }
  expect search.next_action() == :take_unseen(1)
  expect summary(search.forecast()) == "gain 60, chances 0 1 (1 unseen), walk away 0"
}

test "taking an option unseen wins a tie with inspecting it" {
  tied = ExpiringSearch([marked(10, [0, 100])], 20)
  expect tied.next_action() == :take_unseen(0) and not tied.plan[0].is_worth_inspecting
  expect summary(tied.forecast()) == "gain 50, chances 1 (1 unseen), walk away 0"

  cheaper = ExpiringSearch([marked(9, [0, 100])], 20)
  expect cheaper.next_action() == :inspect(0)
  expect summary(cheaper.forecast()) == "gain 51, chances 1/2, walk away 1/2"
}

fn look_then_leap() -> ExpiringSearch {
  ExpiringSearch([unmarked(5, [20, 100]), marked(10, [40, 81])], 0)
}

test "the lowest acceptable offer allows for taking a later option unseen" {
  search = look_then_leap()
  expect search.plan == [
    Step { is_worth_inspecting: true, lowest_acceptable: 61 },
    Step { is_worth_inspecting: false, is_taken_unseen: true, lowest_acceptable: 0 },
  ]
  expect summary(search.forecast()) == "gain 301/4, chances 1/2 1/2 (1/2 unseen), walk away 0"

  var low = look_then_leap(), high = look_then_leap()
  low.record(0, 60)
  expect low.next_action() == :take_unseen(1) and low.forecast().expected_gain == Fraction(111, 2)
  high.record(0, 61)
  expect high.next_action() == :choose(0) and high.forecast().expected_gain == Fraction(56)
}

test "an expired option isn't taken unseen" {
  var search = ExpiringSearch([marked(10, [80, 100]), unmarked(5, [0, 60])], 10)
  expect search.next_action() == :take_unseen(0)
  expect summary(search.forecast()) == "gain 90, chances 1 (1 unseen) 0, walk away 0"
  search.record(1, 0)
  expect search.next_action() == :walk_away
  expect summary(search.forecast()) == "gain 5, chances 0 0, walk away 1"
}

test "there's no limit on the number of marked options" {
  search = ExpiringSearch(List.filled(13, marked(0, [0, 1])), none)
  expect search.next_action() == :inspect(0) and search.plan[12].is_taken_unseen
}

test "a revision can restart a search that had stopped, and stop it again" {
  options = [unmarked(5, [20, 100]), unmarked(5, [0, 80]), unmarked(10, [40, 80])].list()
  var search = ExpiringSearch(options, 0)
  search.record(0, 20)
  search.record(1, 80)
  expect search.next_action() == :choose(1) and search.forecast().expected_gain == Fraction(70)
  search.revise(1, 49)
  expect search.next_action() == :inspect(2)
  expect summary(search.forecast()) == "gain 40, chances 0 0 1, walk away 0"
  search.revise(1, 50)
  expect search.next_action() == :choose(1) and search.forecast().expected_gain == Fraction(40)
  expect search.plan == ExpiringSearch(options, 0).plan
}

test "a revised offer has to reach the fallback" {
  var search = ExpiringSearch([unmarked(5, [0, 100])], 20)
  search.record(0, 100)
  search.revise(0, 19)
  expect search.next_action() == :walk_away
  expect summary(search.forecast()) == "gain 15, chances 0, walk away 1"
  search.revise(0, 20)
  expect search.next_action() == :choose(0)
  expect summary(search.forecast()) == "gain 15, chances 1, walk away 0"
}

test "only a recorded offer can be revised, and no other value changes" {
  var search = ExpiringSearch(List.filled(2, unmarked(5, [0, 100])), 0)
  search.record(0, 100)
  expect search.revise(1, 200) fails :not_inspected(1)
  expect search.revise(2, 200) fails :no_such_option(2)
  expect search.revise(-1, 200) fails :no_such_option(-1)
  expect search.next_action() == :choose(0) and search.forecast().expected_gain == Fraction(95)
  search.revise(0, 95)
  expect search.found == [some(95), none]
  expect search.next_action() == :choose(0) and search.forecast().expected_gain == Fraction(90)
}

test "neither an expired offer nor an option that was passed over can be revised" {
  var search = three_rolls()
  search.record(0, 2)
  search.record(2, 1)
  expect search.revise(0, 100) fails :expired(0)
  expect search.revise(1, 100) fails :not_inspected(1)
  expect search.found == [some(2), none, some(1)]
  expect search.has_expired(0) and search.next_action() == :choose(2)
  expect summary(search.forecast()) == "gain 1, chances 0 0 1, walk away 0"
}

test "revising an expired offer is refused, whatever the new value" {
  var search = ExpiringSearch(List.filled(2, unmarked(5, [0, 100])), 0)
  search.record(0, 0)
  search.record(1, -1)
  expect search.revise(0, 1000) fails :expired(0)
  expect search.revise(0, 0) fails :expired(0)
  expect search.found[0] == 0 and search.next_action() == :walk_away
  expect summary(search.forecast()) == "gain -10, chances 0 0, walk away 1"
  search.revise(1, 1000)
  expect search.next_action() == :choose(1) and search.forecast().expected_gain == Fraction(990)
}

test "an offer can be revised until it expires, and the other reasons for refusing come first" {
  var search = ExpiringSearch(List.filled(4, unmarked(5, [0, 100])), 0)
  search.record(0, 10)
  expect search.next_action() == :inspect(1)
  search.revise(0, 20)
  search.record(2, 30)
  expect search.revise(0, 50) fails :expired(0)
  expect search.revise(1, 50) fails :not_inspected(1)
  expect search.revise(3, 50) fails :not_inspected(3)
  expect search.revise(4, 50) fails :no_such_option(4)
  expect search.revise(-1, 50) fails :no_such_option(-1)
  expect search.found[0] == 20
  expect search.next_action() == :inspect(3) and search.forecast().expected_gain == Fraction(35)
  search.revise(2, 45)
  expect search.next_action() == :choose(2) and search.forecast().expected_gain == Fraction(35)
}
