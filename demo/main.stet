// Two everyday searches: getting quotes for a roof, and selling a car to buyers who won't wait.

import stoplooking { ExpiringSearch, Forecast, LastingSearch, Option, Outcome }

// Each row is a value in dollars, and its weight.
fn option(cost: Int, rows: [(Int, Int)]) -> Option {
  Option(cost, rows.map(((value, weight)) => Outcome { value, weight }))
}

fn print_forecast(names: [Str], forecast: Forecast) {
  Console.print("  Expected net gain: {forecast.expected_gain.to_fixed(2)}")
  for at, name in names {
    Console.print("  Chance of {name}: {forecast.chance_of(at)}")
  }

  Console.print("  Chance of walking away: {forecast.chance_of_walking_away()}")
}

// A price is a negative value. The roof has to be mended, so there's no fallback.
fn hire_a_roofer() {
  names = ["Alder", "Birch", "Cedar"]
  roofers = [
    option(40, [(-2000, 1), (-2200, 1)]),
    option(60, [(-1500, 1), (-2600, 3)]),
    option(50, [(-1800, 1), (-2100, 1), (-2500, 1)]),
  ]

  var search = LastingSearch(roofers.list(), fallback: none)
  Console.print("Hiring a roofer")
  for at, roofer in roofers {
    Console.print("  Threshold of {names[at]}: {roofer.threshold}")
  }

  print_forecast(names, search.forecast())

  quotes = [-2200, -2600, -2080]
  while search.next_action() is :inspect(at) {
    Console.print("  {names[at]} quotes {quotes[at]}")
    search.record(at, quotes[at])
  }

  if search.next_action() is :choose(at) { Console.print("  Hire {names[at]}") }
}

// A dealer will pay 4,000 at any time.
fn sell_a_car() {
  names = ["Monday's buyer", "Tuesday's buyer", "Friday's buyer"]
  buyers = [
    option(30, [(3500, 1), (4400, 2), (5200, 1)]),
    option(200, [(3900, 1), (4500, 1)]),
    option(30, [(3600, 1), (5000, 1)]),
  ]

  var search = ExpiringSearch(buyers.list(), fallback: 4000)
  Console.print("Selling a car")
  for at, step in search.plan {
    if not step.is_worth_inspecting {
      Console.print("  Don't meet {names[at]}")
    } else if step.lowest_acceptable is some(lowest) {
      Console.print("  Take {lowest} or more from {names[at]}")
    }
  }

  print_forecast(names, search.forecast())

  bids = [4400, 4500, 5000]
  while search.next_action() is :inspect(at) {
    Console.print("  {names[at]} bids {bids[at]}")
    search.record(at, bids[at])
  }

  buyer = if search.next_action() is :choose(at) { names[at] } else { "the dealer" }
  Console.print("  Sell to {buyer}")
}

fn main() {
  hire_a_roofer()
  sell_a_car()
}
