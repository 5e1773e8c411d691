// Three everyday searches: getting quotes for a roof, selling a car to buyers who won't wait, and
// buying a boat, with or without a survey.

import stoplooking { ExpiringSearch, Forecast, LastingSearch, Option, Outcome }

// Each row is a value in dollars, and its weight.
fn option(cost: Int, rows: [(Int, Int)], can_take_unseen: Bool = false) -> Option {
  Option(cost, rows.map(((value, weight)) => Outcome { value, weight }), can_take_unseen)
}

fn print_forecast(names: [Str], forecast: Forecast) {
  Console.print("  Expected net gain: {forecast.expected_gain.to_fixed(2)}")
  for at, name in names {
    Console.print("  Chance of {name}: {forecast.chance_of(at)}")
  }

  Console.print("  Chance of walking away: {forecast.chance_of_walking_away()}")
}

// A price is a negative value. The roof has to be mended, so there's no fallback.
fn hire_a_roofer() {
  names = ["Alder", "Birch", "Cedar"]
  roofers = [
    option(40, [(-2000, 1), (-2200, 1)]),
    option(60, [(-1500, 1), (-2600, 3)]),
    option(50, [(-1800, 1), (-2100, 1), (-2500, 1)]),
  ]

  var search = LastingSearch(roofers.list(), fallback: none)
  Console.print("Hiring a roofer")
  for at, roofer in roofers {
    Console.print("  Threshold of {names[at]}: {roofer.threshold}")
  }

  print_forecast(names, search.forecast())

  quotes = [-2200, -2600, -2080]
  while search.next_action() is :inspect(at) {
    Console.print("  {names[at]} quotes {quotes[at]}")
    search.record(at, quotes[at])
  }

  if search.next_action() is :choose(at) { Console.print("  Hire {names[at]}") }
}

// A dealer will pay 4,000 at any time.
fn sell_a_car() {
  names = ["Monday's buyer", "Tuesday's buyer", "Friday's buyer"]
  buyers = [
    option(30, [(3500, 1), (4400, 2), (5200, 1)]),
    option(200, [(3900, 1), (4500, 1)]),
    option(30, [(3600, 1), (5000, 1)]),
  ]

  var search = ExpiringSearch(buyers.list(), fallback: 4000)
  Console.print("Selling a car")
  for at, step in search.plan {
    if not step.is_worth_inspecting {
      Console.print("  Don't meet {names[at]}")
    } else if step.lowest_acceptable is some(lowest) {
      Console.print("  Take {lowest} or more from {names[at]}")
    }
  }

  print_forecast(names, search.forecast())

  bids = [4400, 4500, 5000]
  while search.next_action() is :inspect(at) {
    Console.print("  {names[at]} bids {bids[at]}")
    search.record(at, bids[at])
  }

  buyer = if search.next_action() is :choose(at) { names[at] } else { "the dealer" }
  Console.print("  Sell to {buyer}")
}

// Either boat can be bought without a survey.
fn buy_a_boat() {
  names = ["the sloop", "the ketch"]
  boats = [
    option(120, [(600, 1), (2000, 1)], can_take_unseen: true),
    option(40, [(200, 1), (1400, 1)], can_take_unseen: true),
  ]

  var search = LastingSearch(boats.list(), fallback: 0)
  Console.print("Buying a boat")
  forecast = search.forecast()
  print_forecast(names, forecast)
  Console.print("  Chance of {names[0]} with no survey: {forecast.chance_of_taking_unseen(0)}")

  surveys = [2000, 200]
  while search.next_action() is :inspect(at) {
    Console.print("  The survey values {names[at]} at {surveys[at]}")
    search.record(at, surveys[at])
  }

  if search.next_action() is :take_unseen(at) {
    Console.print("  Buy {names[at]} unseen, as it averages {boats[at].average()}")
  }
}

fn main() {
  hire_a_roofer()
  sell_a_car()
  buy_a_boat()
}
