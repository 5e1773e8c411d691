import ./tests/either { Search, expiring }
import ./tests/helpers { marked, option_of, summary, unmarked }

fn die(cost: Int) -> Option {
  option_of(cost, [(1, 1), (2, 1), (3, 1), (4, 1), (5, 1), (6, 1)])
}

fn three_rolls() -> Search { expiring([die(0), die(0), die(0)], none) }

test "with three rolls of a die, keep a 5 at first, then a 4, then anything" {
  var search = three_rolls()
  expect search.as_expiring().plan.map(step => step.lowest_acceptable) == [some(5), some(4), none]
  expect search.next_action() == :inspect(0)
  search.record(0, 4)
  expect search.next_action() == :inspect(1)
  search.record(1, 4)
  expect search.next_action() == :choose(1)
}

test "an expired offer isn't chosen, though it was better" {
  search = three_rolls().after(0, 6).after(2, 1)
  expect search.next_action() == :choose(2)
  expect [0, 1, 2].map(at => search.as_expiring().has_expired(at)) == [true, true, false]
}

test "an option that isn't worth its cost is passed over" {
  // The last roll is worth 3.5, and the first could add only 0.75 to that.
  expect expiring([die(1), die(0)], none).next_action() == :inspect(1)
}

test "an option that would just break even is passed over" {
  coin = option_of(1, [(0, 1), (10, 1)])
  expect expiring([coin], 7).next_action() == :inspect(0)
  expect expiring([coin], 8).next_action() == :walk_away
}

test "an offer that's exactly as good as going on is chosen" {
  value = each(2, 3)
  search = expiring([die(0)], 3).after(0, value)
  expect search.next_action() == if value == 3 { :choose(0) } else { :walk_away }
}

test "an option that's inspected or passed over can't be recorded" {
  var search = three_rolls().after(1, 2)
  expect search.record(1, 6) fails :already_inspected(1)
  expect search.record(0, 6) fails :expired(0)
  expect search.record(3, 6) fails :no_such_option(3)
  expect search.next_action() == :inspect(2)
}

test "any offer is taken if going on is worth less than every Int" {
  ruinous = option_of(Int.max_value(), [(Int.min_value(), 1)])
  search = expiring([die(0), ruinous], none).after(0, Int.min_value())
  expect search.next_action() == :choose(0)
}

test "going on can be worth the highest Int" {
  search = expiring([die(0), option_of(0, [(Int.max_value(), 3)])], none)
  expect search.after(0, Int.max_value() - 1).next_action() == :inspect(1)
}

test "the forecast follows the search" {
  var search = three_rolls()
  expect summary(search.forecast()) == "gain 14/3, chances 1/3 1/3 1/3, walk away 0"
  search.record(0, 4)
  expect summary(search.forecast()) == "gain 17/4, chances 0 1/2 1/2, walk away 0"
  search.record(1, 6)
  expect summary(search.forecast()) == "gain 6, chances 0 1 0, walk away 0"
}

test "the forecast has the chance of walking away" {
  forecast = expiring([die(2), die(0)], 3).forecast()
  expect summary(forecast) == "gain 4, chances 0 2/3, walk away 1/3"
}

test "an open offer that reaches the fallback is chosen if nothing later is worth inspecting" {
  value = each(2, 3, 4)
  var search = expiring([die(9), die(9)], 3)
  expect search.next_action() == :walk_away
  search.record(0, value)
  expect search.next_action() == if value >= 3 { :choose(0) } else { :walk_away }
}

test "passing an option over wins a tie with taking it unseen" {
  twins = List.filled(2, marked(30, [40, 80]))
  tied = expiring(twins, 60)
  expect tied.next_action() == :walk_away
  expect summary(tied.forecast()) == "gain 60, chances 0 0, walk away 1"

  search = expiring(twins, 59)
  expect search.as_expiring().plan[0] == Step { is_worth_inspecting: false, lowest_acceptable: 60 }
  expect search.next_action() == :take_unseen(1)
  expect summary(search.forecast()) == "gain 60, chances 0 1 (1 unseen), walk away 0"
}

test "an option that's taken unseen in a tie isn't also worth inspecting" {
  expect not ExpiringSearch([marked(10, [0, 100])], 20).plan[0].is_worth_inspecting
}

fn look_then_leap() -> Search { expiring([unmarked(5, [20, 100]), marked(10, [40, 81])], 0) }

test "the lowest acceptable offer allows for taking a later option unseen" {
  search = look_then_leap()
  expect search.as_expiring().plan == [
    Step { is_worth_inspecting: true, lowest_acceptable: 61 },
    Step { is_worth_inspecting: false, is_taken_unseen: true, lowest_acceptable: 0 },
  ]
  expect summary(search.forecast()) == "gain 301/4, chances 1/2 1/2 (1/2 unseen), walk away 0"
  expect search.after(0, 60).advice() == "take_unseen(1) for 111/2"
  expect search.after(0, 61).advice() == "choose(0) for 56"
}

test "an expired option isn't taken unseen" {
  var search = expiring([marked(10, [80, 100]), unmarked(5, [0, 60])], 10)
  expect search.next_action() == :take_unseen(0)
  expect summary(search.forecast()) == "gain 90, chances 1 (1 unseen) 0, walk away 0"
  search.record(1, 0)
  expect search.next_action() == :walk_away
  expect summary(search.forecast()) == "gain 5, chances 0 0, walk away 1"
}

test "there's no limit on the number of marked options" {
  search = expiring(List.filled(13, marked(0, [0, 1])), none)
  expect search.next_action() == :inspect(0) and search.as_expiring().plan[12].is_taken_unseen
}

test "a revision can restart a search that had stopped, and stop it again" {
  options = [unmarked(5, [20, 100]), unmarked(5, [0, 80]), unmarked(10, [40, 80])].list()
  var search = expiring(options, 0).after(0, 20).after(1, 80)
  expect search.advice() == "choose(1) for 70"
  search.revise(1, 49)
  expect search.next_action() == :inspect(2)
  expect summary(search.forecast()) == "gain 40, chances 0 0 1, walk away 0"
  search.revise(1, 50)
  expect search.advice() == "choose(1) for 40"
  expect search.as_expiring().plan == ExpiringSearch(options, 0).plan
}

test "neither an expired offer nor an option that was passed over can be revised" {
  var search = three_rolls().after(0, 2).after(2, 1)
  expect search.revise(0, 100) fails :expired(0)
  expect search.revise(1, 100) fails :not_inspected(1)
  expect search.found() == [some(2), none, some(1)]
  expect search.as_expiring().has_expired(0) and search.next_action() == :choose(2)
  expect summary(search.forecast()) == "gain 1, chances 0 0 1, walk away 0"
}

test "revising an expired offer is refused, whatever the new value" {
  var search = expiring(List.filled(2, unmarked(5, [0, 100])), 0).after(0, 0).after(1, -1)
  expect search.revise(0, 1000) fails :expired(0)
  expect search.revise(0, 0) fails :expired(0)
  expect search.found()[0] == 0 and search.next_action() == :walk_away
  expect summary(search.forecast()) == "gain -10, chances 0 0, walk away 1"
  search.revise(1, 1000)
  expect search.advice() == "choose(1) for 990"
}

test "an offer can be revised until it expires, and the other reasons for refusing come first" {
  var search = expiring(List.filled(4, unmarked(5, [0, 100])), 0).after(0, 10)
  expect search.next_action() == :inspect(1)
  search.revise(0, 20)
  search.record(2, 30)
  expect search.revise(0, 50) fails :expired(0)
  expect search.revise(1, 50) fails :not_inspected(1)
  expect search.revise(3, 50) fails :not_inspected(3)
  expect search.revise(4, 50) fails :no_such_option(4)
  expect search.revise(-1, 50) fails :no_such_option(-1)
  expect search.found()[0] == 20
  expect search.advice() == "inspect(3) for 35"
  search.revise(2, 45)
  expect search.advice() == "choose(2) for 35"
}

test "a copy from before a record is untouched by it" {
  var search = expiring(List.filled(3, unmarked(5, [0, 100])), 0)
  before = copy search
  search.record(2, -1)
  expect search.as_expiring().has_expired(0) and search.as_expiring().has_expired(1)
  expect search.advice() == "walk_away for -5"

  for at in 0..3 { expect not before.as_expiring().has_expired(at) }
  expect before.advice() == "inspect(0) for 315/4"
  expect before.after(0, -1).advice() == "inspect(1) for 125/2"
}

test "a step accepts an offer that's as good as going on, or any if there's nothing to go on to" {
  plan = ExpiringSearch(List.filled(2, unmarked(5, [0, 100])), none).plan
  expect plan[0].accepts(45) and not plan[0].accepts(44)
  expect plan[1].accepts(Int.min_value())
}

test "a second record is refused as already inspected, though the option has also expired" {
  var search = expiring(List.filled(2, unmarked(5, [0, 100])), none).after(0, 10).after(1, 20)
  expect search.as_expiring().has_expired(0)
  expect search.record(0, 30) fails :already_inspected(0)
}
