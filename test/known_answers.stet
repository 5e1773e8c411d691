// Compares forecasts on thousands of options, and on long tables, with answers from formulas.

import big { Integer }
import stoplooking { ExpiringSearch, Fraction, LastingSearch, Option, Outcome }

fn power(base: Int, exponent: Size) -> Integer { Integer.from_int(base).pow(exponent) }

fn check(what: Str, actual: Fraction, numerator: Integer, denominator: Integer) {
  if actual.numerator().mul(denominator) != numerator.mul(actual.denominator()) {
    panic("{what} is wrong")
  }
}

// Each ticket costs 3, and one in 1,000 wins 10,000. Both kinds of search buy them until one wins.
// That gains 10,000 - 3 * 1,000 for each search that ends in a win.
fn check_lottery(count: Size) {
  ticket = Option(3, [Outcome { value: -1, weight: 999 }, Outcome { value: 10_000, weight: 1 }])
  tickets = List.filled(count, ticket)
  all = power(1000, count)
  all_lose = power(999, count)

  for forecast in [LastingSearch(tickets, 0).forecast(), ExpiringSearch(tickets, 0).forecast()] {
    check("the lottery's gain", forecast.expected_gain, all.sub(all_lose).mul_int(7000), all)
    check("the chance of no winner", forecast.chance_of_walking_away(), all_lose, all)
    for at in 0..count {
      check("ticket {at}'s chance", forecast.chance_of(at), power(999, at), power(1000, at + 1))
    }
  }
}

fn free_dice(count: Size, sides: Size) -> List<Option> {
  List.filled(count, Option(0, List.filled_by(sides, at => Outcome { value: at + 1, weight: 1 })))
}

// The highest roll is kept, and the first of them if there's a tie. So a die is chosen if those
// before it rolled less, and those after it rolled no more.
fn check_lasting_dice(count: Size, sides: Size) {
  forecast = LastingSearch(free_dice(count, sides), none).forecast()
  all = power(sides, count)
  var gain = Integer.from_int(0)
  for at in 0..count {
    var ways = Integer.from_int(0)
    for roll in 1..=sides {
      ways_with_roll = power(roll - 1, at).mul(power(roll, count - 1 - at))
      ways = ways.add(ways_with_roll)
      gain = gain.add(ways_with_roll.mul_int(roll))
    }

    check("lasting die {at}'s chance", forecast.chance_of(at), ways, all)
  }

  check("the lasting dice's gain", forecast.expected_gain, gain, all)
  if forecast.chance_of_walking_away() != Fraction(0) { panic("there's no walking away") }
}

// This is Cayley's problem. If the rolls to come are worth w, and r of the sides are below w, one
// more roll makes them worth (r * w + the sum of the other sides) / sides.
fn check_expiring_dice(count: Size, sides: Size) {
  search = ExpiringSearch(free_dice(count, sides), none)
  var worth = Integer.from_int(0), scale = Integer.from_int(1), rejected = List.filled(count, 0)
  for at in reverse 0..count {
    var below = 0
    while scale.mul_int(below + 1).compare(worth) < 0 { below += 1 }
    rejected[at] = below
    worth = worth.mul_int(below).add(scale.mul_int((sides * (sides + 1) - below * (below + 1)) / 2))
    scale = scale.mul_int(sides)
  }

  forecast = search.forecast()
  check("the expiring dice's gain", forecast.expected_gain, worth, scale)
  if forecast.chance_of_walking_away() != Fraction(0) { panic("there's no walking away") }

  var reaching = Integer.from_int(1)
  for at, below in rejected {
    if (search.plan[at].lowest_acceptable else 1) != below + 1 { panic("cutoff {at} is wrong") }
    accepting = reaching.mul_int(sides - below)
    check("expiring die {at}'s chance", forecast.chance_of(at), accepting, power(sides, at + 1))
    reaching = reaching.mul_int(below)
  }
}

fn main() {
  check_lottery(count: 3000)
  check_lasting_dice(count: 1000, sides: 20)
  check_lasting_dice(count: 10, sides: 20_000)
  check_expiring_dice(count: 2000, sides: 20)
  check_expiring_dice(count: 10, sides: 20_000)
}
