import sim
import tasks
import ./fraction { Fraction }
import ./tests/either { Search, lasting }
import ./tests/helpers { marked, option_of, summary, unmarked }

// Weitzman's own example, without its discounting. The thresholds are 70 and 140.
fn two_projects(fallback: Int?) -> Search {
  safe = option_of(15, [(100, 1), (55, 1)])
  risky = option_of(20, [(240, 1), (0, 4)])
  lasting([safe, risky], fallback)
}

test "the highest threshold comes first, though its mean is lower and it costs more" {
  var search = two_projects(0)
  expect search.next_action() == :inspect(1)
  search.record(1, 0)
  expect search.next_action() == :inspect(0)
  search.record(0, 55)
  expect search.next_action() == :choose(0)
}

test "it stops exactly when the value in hand reaches the remaining threshold" {
  value = each(69, 70, 71)
  var search = two_projects(0)
  search.record(1, value)
  expect search.next_action() == if value >= 70 { :choose(1) } else { :inspect(0) }
}

test "an earlier offer can still be chosen, and wins a tie with a later one" {
  var search = two_projects(0)
  search.record(1, 60)
  search.record(0, each(55, 60))
  expect search.next_action() == :choose(1) and search.as_lasting().in_hand() == 60
}

test "a fallback counts as a value in hand" {
  expect two_projects(139).next_action() == :inspect(1)
  expect two_projects(140).next_action() == :walk_away
}

test "an offer wins a tie with the fallback" {
  value = each(99, 100)
  var search = two_projects(100)
  search.record(1, value)
  expect search.next_action() == if value == 100 { :choose(1) } else { :walk_away }
}

test "with no fallback, even a loss is chosen" {
  var search = lasting([option_of(50, [(-10, 1)])], none)
  expect search.next_action() == :inspect(0) and search.as_lasting().in_hand() is none
  search.record(0, -10)
  expect search.next_action() == :choose(0)
}

test "equal thresholds are inspected as they were listed" {
  coin = option_of(1, [(0, 1), (10, 1)])
  var search = lasting([coin, coin, coin], 0)
  search.record(1, 0)
  expect search.next_action() == :inspect(0)
  search.record(0, 0)
  expect search.next_action() == :inspect(2)
}

test "a second inspection is refused, and changes nothing" {
  var search = two_projects(0)
  search.record(1, 0)
  expect search.record(1, 240) fails :already_inspected(1)
  expect search.record(2, 240) fails :no_such_option(2)
  expect search.record(-1, 240) fails :no_such_option(-1)
  expect search.as_lasting().in_hand() == 0 and search.next_action() == :inspect(0)
}

test "the forecast follows the search, and counts what has been spent" {
  var search = two_projects(0)
  expect summary(search.forecast()) == "gain 78, chances 4/5 1/5, walk away 0"
  search.record(1, 0)
  expect summary(search.forecast()) == "gain 85/2, chances 1 0, walk away 0"
  search.record(0, 55)
  expect summary(search.forecast()) == "gain 20, chances 1 0, walk away 0"
}

test "the forecast has the chance of walking away" {
  expect summary(two_projects(60).forecast()) == "gain 80, chances 2/5 1/5, walk away 2/5"
  expect summary(two_projects(140).forecast()) == "gain 140, chances 0 0, walk away 1"
}

test "the forecast gives a tie to the offer that's seen first" {
  coin = option_of(1, [(0, 1), (10, 1)])
  forecast = lasting([coin, coin], none).forecast()
  expect summary(forecast) == "gain 6, chances 3/4 1/4, walk away 0"
}

test "a forecast is exact past the range of an Int" {
  most = Int.max_value()
  huge = option_of(most, [(Int.min_value(), most), (Int.min_value(), most)])
  var search = lasting([huge, huge], none)
  search.record(0, Int.min_value())
  search.record(1, Int.min_value())
  expect summary(search.forecast()) == "gain -27670116110564327422, chances 1 0, walk away 0"
}

test "with any marked option, a search may have 12 options at most" {
  var options = List.filled(13, unmarked(0, [0, 1]))
  expect lasting(options, none).next_action() == :inspect(0)

  options[each(1, 12)] = marked(0, [0, 1])
  expect lasting(options, none) fails TooManyOptions { count: 13, limit: 12 }
  expect LastingSearch(options[1..], none).options.size == 12
}

test "the best option to inspect needn't have the highest threshold" {
  search = lasting([marked(12, [60, 200]), marked(4, [20, 140])], 0)
  expect search.as_lasting().options.map(option => "{option.threshold}") == ["176", "132"]
  expect search.next_action() == :inspect(1)
  expect summary(search.forecast()) == "gain 140, chances 3/4 (1/2 unseen) 1/4, walk away 0"
  expect search.after(1, 20).advice() == "take_unseen(0) for 126"
  expect search.after(1, 140).advice() == "inspect(0) for 154"

  plain = lasting([unmarked(12, [60, 200]), unmarked(4, [20, 140])], 0)
  expect plain.advice() == "inspect(0) for 136"
}

test "an offer has to reach a marked option's average, as well as its threshold" {
  search = lasting([unmarked(5, [0, 100]), marked(30, [40, 80])], 0)
  expect search.as_lasting().options[1].threshold == Fraction(30)
    and search.next_action() == :inspect(0)
  expect summary(search.forecast()) == "gain 75, chances 1/2 1/2 (1/2 unseen), walk away 0"
  expect search.after(0, 59).advice() == "take_unseen(1) for 55"
  expect search.after(0, 60).advice() == "choose(0) for 55"
}

test "walking away wins a tie with taking an option unseen, and then the first listed does" {
  twins = List.filled(2, marked(30, [40, 80]))
  expect lasting(twins, 60).advice() == "walk_away for 60"
  expect lasting(twins, 59).advice() == "take_unseen(0) for 60"

  higher_threshold_last = lasting([marked(30, [40, 80]), marked(25, [40, 80])], 59)
  expect higher_threshold_last.advice() == "take_unseen(0) for 60"
}

test "of a dozen free coins, just the last is taken unseen" {
  search = lasting(List.filled(12, marked(0, [0, 1])), none)
  expect search.advice() == "inspect(0) for 4095/4096"

  forecast = search.forecast()
  for at in 0..11 {
    expect forecast.chance_of(at) == Fraction(1, 2 << at)
    expect forecast.chance_of_taking_unseen(at) == Fraction(0)
  }

  expect forecast.chance_of(11) == Fraction(1, 2048)
  expect forecast.chance_of_taking_unseen(11) == Fraction(1, 2048)
}

test "asking for either chance of an unknown option panics" {
  sim.allow_panics(2)
  forecast = lasting([marked(15, [100, 55])], 0).forecast()
  expect tasks.isolated(() => forecast.chance_of(1)) fails _
  expect tasks.isolated(() => forecast.chance_of_taking_unseen(1)) fails _
}

test "a revision can restart a search that had stopped, and stop it again" {
  var search = lasting([unmarked(15, [100, 55]), unmarked(20, [240, 0])], 0).after(1, 240)
  expect search.advice() == "choose(1) for 220"
  search.revise(1, 24)
  expect search.next_action() == :inspect(0)
  expect summary(search.forecast()) == "gain 85/2, chances 1 0, walk away 0"
  search.revise(1, 69)
  expect search.next_action() == :inspect(0)
  expect summary(search.forecast()) == "gain 99/2, chances 1/2 1/2, walk away 0"
  search.revise(1, 70)
  expect search.advice() == "choose(1) for 50"
}

test "of equal offers, the first recorded wins, however they were revised" {
  coins = List.filled(3, unmarked(5, [0, 100]))
  var search = lasting(coins, 0).after(2, 60).after(0, 60).after(1, 90)
  expect search.advice() == "choose(1) for 75"
  search.revise(1, 60)
  expect search.advice() == "choose(2) for 45"
  search.revise(2, 10)
  expect search.advice() == "choose(0) for 45"
  search.revise(2, 60)
  expect search.advice() == "choose(2) for 45"
}

test "a revised offer is weighed against taking an option unseen" {
  var search = lasting([marked(12, [60, 200]), marked(4, [20, 140])], 0).after(1, 140)
  expect search.advice() == "inspect(0) for 154"
  search.revise(1, 20)
  expect search.advice() == "take_unseen(0) for 126"
  expect search.revise(0, 200) fails :not_inspected(0)
  search.revise(1, 176)
  expect search.advice() == "choose(1) for 172"
}

test "with no fallback, an offer that's revised to the lowest Int is still chosen" {
  var search = lasting([unmarked(5, [0, 100])], none).after(0, Int.max_value())
  search.revise(0, Int.min_value())
  expect search.advice() == "choose(0) for -9223372036854775813"
}

test "an offer can still be revised after a later one is recorded" {
  var search = lasting(List.filled(2, unmarked(5, [0, 100])), 0).after(0, 0).after(1, -1)
  search.revise(0, 1000)
  expect search.advice() == "choose(0) for 990"
}

test "more inspections can be recorded after the advice to walk away" {
  search = two_projects(140)
  expect search.next_action() == :walk_away
  expect search.after(0, 100).advice() == "walk_away for 125"
  expect search.after(0, 100).after(1, 240).advice() == "choose(1) for 205"
}
