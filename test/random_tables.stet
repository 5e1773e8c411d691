// Compares large lasting forecasts on random tables with a model that follows the search forward,
// and keeps the chance of each offer's being in the lead. It knows nothing of capped values. To be
// quick, it works modulo a prime, which a wrong answer would get past once in two billion times.

import big { Integer }
import random
import stoplooking { Fraction, LastingSearch, Option, Outcome }

const prime = 2_147_483_647

// A lead with no option is the fallback, or with no value either, is having nothing yet.
data Lead { option: Size?, value: Int?, share: Int }

// The shares and the gain are out of `total`.
data Model { leads: List<Lead>, gain: Int, total: Int }

// The weight of the rows below each value, from 0 to one past the highest.
fn weights_below(option: Option, highest: Size) -> List<Int> {
  var below = List.filled(highest + 2, 0)
  for row in option.outcomes { below[row.value + 1] += row.weight }
  for value in 1..below.size { below[value] += below[value - 1] }
  below
}

// Inspects an option after each lead that doesn't reach its threshold.
fn Model.inspect(edit self, at: Size, option: Option, highest: Size) {
  below = weights_below(option, highest)
  weight = below[highest + 1]
  var stop_from = 0
  while not option.is_pointless(stop_from) { stop_from += 1 }

  // At first this has the share of the leads that each value is the least to take over from.
  var beaten_by = List.filled(highest + 2, 0)
  for edit lead in @leads {
    if lead.value is some(value) and value >= stop_from {
      lead.share = lead.share * weight % prime
      continue
    }

    // An offer wins a tie with the fallback, and loses one with an earlier offer.
    least = (lead.value else 0) + if lead.option is none { 0 } else { 1 }
    beaten_by[least] += lead.share
    lead.share = lead.share * below[least] % prime
  }

  for value in 1..beaten_by.size {
    beaten_by[value] = (beaten_by[value] + beaten_by[value - 1]) % prime
  }

  for row in option.outcomes {
    @leads.push(Lead {
      option: at,
      value: row.value,
      share: beaten_by[row.value] * row.weight % prime,
    })
  }

  inspecting = beaten_by[highest + 1]
  @gain = (@gain - option.cost * inspecting).floor_mod(prime) * weight % prime
  @total = @total * weight % prime
}

fn follow(options: [Option], fallback: Int?, highest: Size) -> Model {
  var order = List<Size>.filled_by(options.size, at => at)
  order.sort_with((a, b) => options[a].threshold.compare(options[b].threshold) > 0)

  var model = Model { leads: [Lead { option: none, value: fallback, share: 1 }], gain: 0, total: 1 }
  for at in order { model.inspect(at, options[at], highest) }
  model.gain = (model.gain + model.leads.sum(lead => (lead.value else 0) * lead.share)) % prime
  model
}

fn remainder(number: Integer) -> Int {
  division = number.div_rem_floor(Integer.from_int(prime)) else panic("a prime isn't zero")
  division.remainder.to_int() else panic("a remainder is below the prime")
}

fn check(what: Str, actual: Fraction, share: Int, total: Int) {
  denominator = remainder(actual.denominator())
  if denominator == 0 or total == 0 { panic("any answer would pass for {what}") }
  if remainder(actual.numerator()) * total % prime != share % prime * denominator % prime {
    panic("{what} is wrong")
  }
}

// The costs spread the thresholds among the values. Any option can come to 0, so a search can reach
// them all, and some are listed twice, so that thresholds tie.
fn random_options(count: Size, rows: Size, highest: Size) -> List<Option> {
  var rng = random.new(1), options = List<Option>()
  while options.size < count {
    var table = List.filled_by(rows, _ => {
      Outcome { value: rng.below(highest + 1), weight: rng.below(100) }
    })

    table.push(Outcome { value: 0, weight: 1 })
    option = Option(rng.below(highest / 4), table)
    for _ in 0..=rng.below(2) { options.push(option) }
  }

  options
}

fn compare(count: Size, rows: Size, highest: Size) {
  options = random_options(count, rows, highest)
  for fallback in [none, some(0), some(highest / 2)] {
    forecast = LastingSearch(copy options, fallback).forecast()
    model = follow(options, fallback, highest)
    check("the gain", forecast.expected_gain, model.gain, model.total)
    check("walking away", forecast.chance_of_walking_away(), model.leads[0].share, model.total)

    var shares = List.filled(options.size, 0)
    for lead in model.leads {
      if lead.option is some(at) { shares[at] += lead.share }
    }

    for at, share in shares {
      check("option {at}'s chance", forecast.chance_of(at), share, model.total)
    }
  }
}

fn main() {
  compare(count: 2000, rows: 20, highest: 200)
  compare(count: 10, rows: 20_000, highest: 10_000)
}
