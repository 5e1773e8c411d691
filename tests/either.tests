// Lets a test treat the two kinds of search alike.

import stoplooking { Action, ExpiringSearch, Forecast, LastingSearch }

pub type Search = lasting(LastingSearch) | expiring(ExpiringSearch)

pub fn Search.next_action(self) -> Action {
  match self {
    :lasting(search) => search.next_action()
    :expiring(search) => search.next_action()
  }
}

pub fn Search.forecast(self) -> Forecast {
  match self {
    :lasting(search) => search.forecast()
    :expiring(search) => search.forecast()
  }
}

pub fn Search.record(edit self, option: Int, value: Int) {
  match edit self {
    :lasting(search) => search.record(option, value)
    :expiring(search) => search.record(option, value)
  }
}

pub fn Search.revise(edit self, option: Int, value: Int) {
  match edit self {
    :lasting(search) => search.revise(option, value)
    :expiring(search) => search.revise(option, value)
  }
}

pub fn Search.found(self) -> [Int?] {
  match self {
    :lasting(search) => search.found
    :expiring(search) => search.found
  }
}

// Returns the search with one more value recorded.
pub fn Search.after(take self, option: Int, value: Int) -> Search {
  @record(option, value)
  self
}
