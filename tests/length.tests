// Time and memory follow the length of the numbers, so those mustn't grow without need.

import big { Integer }
import stoplooking { ExpiringSearch, Fraction, LastingSearch, Option, Outcome }

type Small = Int where 1 <= it <= 40

fn is_no_longer(fraction: Fraction, denominator: Integer) -> Bool {
  fraction.denominator().compare(denominator) <= 0
}

test "a running total of a forecast's chances doesn't get longer with each one" {
  ticket = Option(0, [Outcome { value: 0, weight: 2 }, Outcome { value: 1, weight: 1 }])
  forecast = LastingSearch(List.filled(30, ticket), none).forecast()

  var total = Fraction(1, 2)
  for at in 0..30 { total = total.add(forecast.chance_of(at)) }

  expect total == Fraction(3, 2)
  expect total.denominator().to_int() is some(denominator) and denominator <= 2 * 3.pow(30)
}

// Each pair adds two of the fractions so far, so sums are added to sums too.
test "sums in any order need only their terms' least common denominator" (
  terms: List<(Int, Small)>,
  pairs: List<(u8, u8)>,
) {
  var fractions: List<Fraction> = [Fraction(0)], least_common = 1
  for (numerator, denominator) in terms {
    least_common *= denominator / least_common.gcd(denominator)
    total = fractions[fractions.size - 1].add(Fraction(numerator, denominator))
    expect is_no_longer(total, Integer.from_int(least_common))
    fractions.extend([Fraction(numerator, denominator), total])
  }

  for (a, b) in pairs {
    sum = fractions[a % fractions.size].add(fractions[b % fractions.size])
    expect is_no_longer(sum, Integer.from_int(least_common))
    fractions.push(sum)
  }
}

test "thresholds and forecasts need only the product of their options' total weights" (
  tables: List<(u8, [(i16, Small); 3])>,
  fallback: Int?,
) {
  if tables.is_empty() and fallback is none { return }

  var options = List<Option>(), product = Integer.from_int(1)
  for (cost, rows) in tables {
    option = Option(cost, rows.map(((value, weight)) => Outcome { value, weight }))
    expect is_no_longer(option.threshold, option.total_weight)
    product = product.mul(option.total_weight)
    options.push(option)
  }

  lasting = LastingSearch(options, fallback).forecast()
  for forecast in [lasting, ExpiringSearch(options, fallback).forecast()] {
    expect is_no_longer(forecast.expected_gain, product)
    expect is_no_longer(forecast.chance_of_walking_away(), product)
    for at in 0..tables.size { expect is_no_longer(forecast.chance_of(at), product) }
  }
}
