// Lets a test treat the two kinds of search alike, and has the cases that cover both.

import stoplooking {
  Action, ExpiringSearch, Forecast, Fraction, LastingSearch, NothingToChoose, Option,
}
import ./helpers { marked, option_of, summary, unmarked }

pub type Search = lasting(LastingSearch) | expiring(ExpiringSearch)

pub fn lasting(options: [Option], fallback: Int?) -> Search {
  :lasting(LastingSearch(options, fallback))
}

pub fn expiring(options: [Option], fallback: Int?) -> Search {
  :expiring(ExpiringSearch(options, fallback))
}

// The test that calls this runs once with each kind.
pub fn either_kind(options: [Option], fallback: Int?) -> Search {
  if each(false, true) { expiring(options, fallback) } else { lasting(options, fallback) }
}

pub fn Search.as_lasting(self) -> read LastingSearch {
  :lasting(search) = self else panic("this isn't a lasting search")
  search
}

pub fn Search.as_expiring(self) -> read ExpiringSearch {
  :expiring(search) = self else panic("this isn't an expiring search")
  search
}

pub fn Search.next_action(self) -> Action {
  match self {
    :lasting(search) => search.next_action()
    :expiring(search) => search.next_action()
  }
}

pub fn Search.forecast(self) -> Forecast {
  match self {
    :lasting(search) => search.forecast()
    :expiring(search) => search.forecast()
  }
}

pub fn Search.record(edit self, option: Int, value: Int) {
  match edit self {
    :lasting(search) => search.record(option, value)
    :expiring(search) => search.record(option, value)
  }
}

pub fn Search.revise(edit self, option: Int, value: Int) {
  match edit self {
    :lasting(search) => search.revise(option, value)
    :expiring(search) => search.revise(option, value)
  }
}

pub fn Search.found(self) -> [Int?] {
  match self {
    :lasting(search) => search.found
    :expiring(search) => search.found
  }
}

// Returns the search with one more value recorded.
pub fn Search.after(take self, option: Int, value: Int) -> Search {
  @record(option, value)
  self
}

pub fn Search.advice(self) -> Text { "{@next_action()} for {@forecast().expected_gain}" }

test "a search with no options needs a fallback" {
  expect either_kind([], 5).next_action() == :walk_away
  expect either_kind([], none) fails NothingToChoose {}
}

test "with no options, walking away is certain" {
  forecast = either_kind([], 5).forecast()
  expect forecast.option_count() == 0 and forecast.expected_gain == Fraction(5)
  expect forecast.chance_of_walking_away() == Fraction(1)
}

test "a marked option is taken unseen, until it has been inspected" {
  search = either_kind([marked(15, [100, 55])], 0)
  expect search.next_action() == :take_unseen(0)
  expect summary(search.forecast()) == "gain 155/2, chances 1 (1 unseen), walk away 0"
  expect search.after(0, 55).next_action() == :choose(0)
  expect summary(search.after(0, 55).forecast()) == "gain 40, chances 1, walk away 0"
  expect either_kind([unmarked(15, [100, 55])], 0).advice() == "inspect(0) for 125/2"
}

test "taking an option unseen wins a tie with inspecting it" {
  expect either_kind([marked(10, [0, 100])], 20).advice() == "take_unseen(0) for 50"

  cheaper = either_kind([marked(9, [0, 100])], 20)
  expect cheaper.next_action() == :inspect(0)
  expect summary(cheaper.forecast()) == "gain 51, chances 1/2, walk away 1/2"
}

test "a revised offer has to reach the fallback" {
  var search = either_kind([unmarked(5, [0, 100])], 20).after(0, 100)
  search.revise(0, 19)
  expect search.next_action() == :walk_away
  expect summary(search.forecast()) == "gain 15, chances 0, walk away 1"
  search.revise(0, 20)
  expect search.next_action() == :choose(0)
  expect summary(search.forecast()) == "gain 15, chances 1, walk away 0"
}

test "only a recorded offer can be revised, and no other value changes" {
  var search = either_kind(List.filled(2, unmarked(5, [0, 100])), 0).after(0, 100)
  expect search.revise(1, 200) fails :not_inspected(1)
  expect search.revise(2, 200) fails :no_such_option(2)
  expect search.revise(-1, 200) fails :no_such_option(-1)
  expect search.advice() == "choose(0) for 95"
  search.revise(0, 95)
  expect search.found() == [some(95), none] and search.advice() == "choose(0) for 90"
  expect search.record(0, 100) fails :already_inspected(0)
}

test "a marked price is kept in reserve if it lasts, and taken at once if it would expire" {
  prices = [marked(40, [-2000, -2200]), option_of(60, [(-1500, 1), (-2600, 3)])]
  search = lasting(prices, none)
  expect search.next_action() == :inspect(1)
  expect summary(search.forecast()) == "gain -2010, chances 3/4 (3/4 unseen) 1/4, walk away 0"
  expect search.after(1, -2101).advice() == "inspect(0) for -4301/2"
  expect expiring(prices, none).advice() == "take_unseen(0) for -2100"
}

test "a forecast with a mark is exact when a value's weight is more than the largest Int" {
  most = Int.max_value()
  search = either_kind([option_of(0, [(1, most), (1, most), (0, 1)]), marked(1, [0, 1])], 0)
  expect search.advice() == "inspect(0) for 36893488147419103229/36893488147419103230"

  forecast = search.forecast()
  expect "{forecast.chance_of(1)}" == "1/18446744073709551615"
  expect forecast.chance_of_taking_unseen(1) == forecast.chance_of(1)
}
