import sim
import tasks
import ./tests/helpers { marked, option_of, summary, unmarked }

// Weitzman's own example, without its discounting. The thresholds are 70 and 140.
fn two_projects(fallback: Int?) -> LastingSearch {
  safe = option_of(15, [(100, 1), (55, 1)])
  risky = option_of(20, [(240, 1), (0, 4)])
  LastingSearch([safe, risky], fallback)
}

test "the highest threshold comes first, though its mean is lower and it costs more" {
  var search = two_projects(0)
  expect search.next_action() == :inspect(1)
  search.record(1, 0)
  expect search.next_action() == :inspect(0)
  search.record(0, 55)
  expect search.next_action() == :choose(0)
}

test "it stops exactly when the value in hand reaches the remaining threshold" {
  value = each(69, 70, 71)
  var search = two_projects(0)
  search.record(1, value)
  expect search.next_action() == if value >= 70 { :choose(1) } else { :inspect(0) }
}

test "an earlier offer can still be chosen, and wins a tie with a later one" {
  var search = two_projects(0)
  search.record(1, 60)
  search.record(0, each(55, 60))
  expect search.next_action() == :choose(1) and search.in_hand() == 60
}

test "a fallback counts as a value in hand" {
  expect two_projects(139).next_action() == :inspect(1)
  expect two_projects(140).next_action() == :walk_away
}

test "an offer wins a tie with the fallback" {
  value = each(99, 100)
  var search = two_projects(100)
  search.record(1, value)
  expect search.next_action() == if value == 100 { :choose(1) } else { :walk_away }
}

test "with no fallback, even a loss is chosen" {
  var search = LastingSearch([option_of(50, [(-10, 1)])], none)
  expect search.next_action() == :inspect(0) and search.in_hand() is none
  search.record(0, -10)
  expect search.next_action() == :choose(0)
}

test "equal thresholds are inspected as they were listed" {
  coin = option_of(1, [(0, 1), (10, 1)])
  var search = LastingSearch([coin, coin, coin], 0)
  search.record(1, 0)
  expect search.next_action() == :inspect(0)
  search.record(0, 0)
  expect search.next_action() == :inspect(2)
}

test "a second inspection is refused, and changes nothing" {
  var search = two_projects(0)
  search.record(1, 0)
  expect search.record(1, 240) fails :already_inspected(1)
  expect search.record(2, 240) fails :no_such_option(2)
  expect search.record(-1, 240) fails :no_such_option(-1)
  expect search.in_hand() == 0 and search.next_action() == :inspect(0)
}

test "a search with no options needs a fallback" {
  expect LastingSearch([], 5).next_action() == :walk_away
  expect LastingSearch([], none) fails NothingToChoose {}
}

test "the forecast follows the search, and counts what has been spent" {
  var search = two_projects(0)
  expect summary(search.forecast()) == "gain 78, chances 4/5 1/5, walk away 0"
  search.record(1, 0)
  expect summary(search.forecast()) == "gain 85/2, chances 1 0, walk away 0"
  search.record(0, 55)
  expect summary(search.forecast()) == "gain 20, chances 1 0, walk away 0"
}

test "the forecast has the chance of walking away" {
  expect summary(two_projects(60).forecast()) == "gain 80, chances 2/5 1/5, walk away 2/5"
  expect summary(two_projects(140).forecast()) == "gain 140, chances 0 0, walk away 1"
}

test "the forecast gives a tie to the offer that's seen first" {
  coin = option_of(1, [(0, 1), (10, 1)])
  forecast = LastingSearch([coin, coin], none).forecast()
  expect summary(forecast) == "gain 6, chances 3/4 1/4, walk away 0"
}

test "a forecast is exact past the range of an Int" {
  most = Int.max_value()
  huge = option_of(most, [(Int.min_value(), most), (Int.min_value(), most)])
  var search = LastingSearch([huge, huge], none)
  search.record(0, Int.min_value())
  search.record(1, Int.min_value())
  expect summary(search.forecast()) == "gain -27670116110564327422, chances 1 0, walk away 0"
}

test "with any marked option, a search may have 12 options at most" {
  var options = List.filled(13, unmarked(0, [0, 1]))
  expect LastingSearch(options, none).next_action() == :inspect(0)

  options[each(1, 12)] = marked(0, [0, 1])
  expect LastingSearch(options, none) fails TooManyOptions { count: 13, limit: 12 }
  expect LastingSearch(options[1..], none).options.size == 12
}

fn LastingSearch.after(take self, option: Int, value: Int) -> LastingSearch {
  @record(option, value)
  self
}

fn LastingSearch.advice(self) -> Text { "{@next_action()} for {@forecast().expected_gain}" }

test "the best option to inspect needn't have the highest threshold" {
  search = LastingSearch([marked(12, [60, 200]), marked(4, [20, 140])], 0)
  expect search.options.map(option => "{option.threshold}") == ["176", "132"]
  expect search.next_action() == :inspect(1)
  expect summary(search.forecast()) == "gain 140, chances 3/4 (1/2 unseen) 1/4, walk away 0"
  expect search.after(1, 20).advice() == "take_unseen(0) for 126"
  expect search.after(1, 140).advice() == "inspect(0) for 154"

  plain = LastingSearch([unmarked(12, [60, 200]), unmarked(4, [20, 140])], 0)
  expect plain.advice() == "inspect(0) for 136"
}

test "a marked option is taken unseen, until it has been inspected" {
  search = LastingSearch([marked(15, [100, 55])], 0)
  expect search.next_action() == :take_unseen(0)
  expect summary(search.forecast()) == "gain 155/2, chances 1 (1 unseen), walk away 0"
  expect search.after(0, 55).next_action() == :choose(0)
  expect summary(search.after(0, 55).forecast()) == "gain 40, chances 1, walk away 0"
  expect LastingSearch([unmarked(15, [100, 55])], 0).advice() == "inspect(0) for 125/2"
}

test "an offer has to reach a marked option's average, as well as its threshold" {
  search = LastingSearch([unmarked(5, [0, 100]), marked(30, [40, 80])], 0)
  expect search.options[1].threshold == Fraction(30) and search.next_action() == :inspect(0)
  expect summary(search.forecast()) == "gain 75, chances 1/2 1/2 (1/2 unseen), walk away 0"
  expect search.after(0, 59).advice() == "take_unseen(1) for 55"
  expect search.after(0, 60).advice() == "choose(0) for 55"
}

test "walking away wins a tie with taking an option unseen, and then the first listed does" {
  twins = List.filled(2, marked(30, [40, 80]))
  expect LastingSearch(twins, 60).advice() == "walk_away for 60"
  expect LastingSearch(twins, 59).advice() == "take_unseen(0) for 60"

  higher_threshold_last = LastingSearch([marked(30, [40, 80]), marked(25, [40, 80])], 59)
  expect higher_threshold_last.advice() == "take_unseen(0) for 60"
}

test "taking an option unseen wins a tie with inspecting it" {
  expect LastingSearch([marked(10, [0, 100])], 20).advice() == "take_unseen(0) for 50"

  cheaper = LastingSearch([marked(9, [0, 100])], 20)
  expect cheaper.next_action() == :inspect(0)
  expect summary(cheaper.forecast()) == "gain 51, chances 1/2, walk away 1/2"
}

test "of a dozen free coins, just the last is taken unseen" {
  search = LastingSearch(List.filled(12, marked(0, [0, 1])), none)
  expect search.advice() == "inspect(0) for 4095/4096"

  forecast = search.forecast()
  for at in 0..11 {
    expect forecast.chance_of(at) == Fraction(1, 2 << at)
    expect forecast.chance_of_taking_unseen(at) == Fraction(0)
  }

  expect forecast.chance_of(11) == Fraction(1, 2048)
  expect forecast.chance_of_taking_unseen(11) == Fraction(1, 2048)
}

test "asking for either chance of an unknown option panics" {
  sim.allow_panics(2)
  forecast = LastingSearch([marked(15, [100, 55])], 0).forecast()
  expect tasks.isolated(() => forecast.chance_of(1)) fails _
  expect tasks.isolated(() => forecast.chance_of_taking_unseen(1)) fails _
}

test "a revision can restart a search that had stopped, and stop it again" {
  var search = LastingSearch([unmarked(15, [100, 55]), unmarked(20, [240, 0])], 0).after(1, 240)
  expect search.advice() == "choose(1) for 220"
  search.revise(1, 24)
  expect search.next_action() == :inspect(0)
  expect summary(search.forecast()) == "gain 85/2, chances 1 0, walk away 0"
  search.revise(1, 69)
  expect search.next_action() == :inspect(0)
  expect summary(search.forecast()) == "gain 99/2, chances 1/2 1/2, walk away 0"
  search.revise(1, 70)
  expect search.advice() == "choose(1) for 50"
}

test "of equal offers, the first recorded wins, however they were revised" {
  coins = List.filled(3, unmarked(5, [0, 100]))
  var search = LastingSearch(coins, 0).after(2, 60).after(0, 60).after(1, 90)
  expect search.advice() == "choose(1) for 75"
  search.revise(1, 60)
  expect search.advice() == "choose(2) for 45"
  search.revise(2, 10)
  expect search.advice() == "choose(0) for 45"
  search.revise(2, 60)
  expect search.advice() == "choose(2) for 45"
}

test "a revised offer has to reach the fallback" {
  var search = LastingSearch([unmarked(5, [0, 100])], 20).after(0, 100)
  search.revise(0, 19)
  expect search.next_action() == :walk_away
  expect summary(search.forecast()) == "gain 15, chances 0, walk away 1"
  search.revise(0, 20)
  expect search.next_action() == :choose(0)
  expect summary(search.forecast()) == "gain 15, chances 1, walk away 0"
}

test "a revised offer is weighed against taking an option unseen" {
  var search = LastingSearch([marked(12, [60, 200]), marked(4, [20, 140])], 0).after(1, 140)
  expect search.advice() == "inspect(0) for 154"
  search.revise(1, 20)
  expect search.advice() == "take_unseen(0) for 126"
  expect search.revise(0, 200) fails :not_inspected(0)
  search.revise(1, 176)
  expect search.advice() == "choose(1) for 172"
}

test "only a recorded offer can be revised, and no other value changes" {
  var search = LastingSearch(List.filled(2, unmarked(5, [0, 100])), 0).after(0, 100)
  expect search.revise(1, 200) fails :not_inspected(1)
  expect search.revise(2, 200) fails :no_such_option(2)
  expect search.revise(-1, 200) fails :no_such_option(-1)
  expect search.advice() == "choose(0) for 95"
  search.revise(0, 95)
  expect search.found == [some(95), none] and search.advice() == "choose(0) for 90"
  expect search.record(0, 100) fails :already_inspected(0)
}

test "with no fallback, an offer that's revised to the lowest Int is still chosen" {
  var search = LastingSearch([unmarked(5, [0, 100])], none).after(0, Int.max_value())
  search.revise(0, Int.min_value())
  expect search.advice() == "choose(0) for -9223372036854775813"
}

test "an offer can still be revised after a later one is recorded" {
  var search = LastingSearch(List.filled(2, unmarked(5, [0, 100])), 0)
  search.record(0, 0)
  search.record(1, -1)
  search.revise(0, 1000)
  expect search.next_action() == :choose(0) and search.forecast().expected_gain == Fraction(990)
}
