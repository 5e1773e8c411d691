// Compares the package with trying every plan and every combination of outcomes. The model knows
// nothing of thresholds, and its arithmetic is in plain Ints.

import stoplooking { Forecast, Fraction, LastingSearch, Option, Outcome }

// The numbers are small so that ties are common.
type Value = Int where -4 <= it <= 8
type Weight = Int where 0 <= it <= 3
type Cost = Int where 0 <= it <= 3
type Position = Int where 0 <= it <= 3
data Sketch { cost: Cost, rows: [(Value, Weight); 3] } where rows.any(row => row.1 > 0)

// The search has the sketches up to `last`. The records are made first, whatever the advice is.
data Case {
  sketches: [Sketch; 4],
  last: Position,
  fallback: Value?,
  records: List<(Position, Value)>,
} where records.size <= 2

fn Case.listed(self) -> [Sketch] { @sketches[..@last + 1] }

fn Sketch.total(self) -> Int { @rows.sum(row => row.1) }

fn Sketch.option(self) -> Option {
  Option(@cost, @rows.map(((value, weight)) => Outcome { value, weight }))
}

fn scale(sketches: [Sketch]) -> Int {
  var product = 1
  for sketch in sketches { product *= sketch.total() }
  product
}

fn better(a: Int?, b: Int) -> Int { max(a else b, b) }

// The most that any plan can expect, times the scale of the options that are left.
fn best_lasting(left: [Sketch], in_hand: Int?) -> Int {
  var best = in_hand.map(value => value * scale(left))
  for at, sketch in left {
    others = left[..at] + left[at + 1..]
    found =
      sketch.rows.sum(((value, weight)) => weight * best_lasting(others, better(in_hand, value)))
    best = better(best, found - sketch.cost * scale(left))
  }

  best else panic("there's nothing to choose")
}

// One value for each option, and the weight of that combination.
data World { values: List<Int>, weight: Int }

fn worlds(sketches: [Sketch]) -> List<World> {
  sketch = sketches.first() else return [World { values: [], weight: 1 }]
  var all = List<World>()
  for rest in worlds(sketches[1..]) {
    for (value, weight) in sketch.rows {
      if weight > 0 {
        all.push(World { values: [Int(value)] + rest.values, weight: weight * rest.weight })
      }
    }
  }

  all
}

data Ending { chosen: Size?, gain: Int }

// Follows the advice to the end, and checks that each step is allowed.
fn play(case: Case, world: World, take search: LastingSearch, take seen: Map<Int, Int>) -> Ending {
  while search.next_action() is :inspect(option) {
    expect not seen.has(option)
    seen[option] = world.values[option]
    search.record(option, world.values[option])
  }

  spent = seen.keys().sum(option => case.sketches[option].cost)
  chosen = if search.next_action() is :choose(option) { some(option) } else { none }
  value = if chosen is some(option) {
    seen[option]
  } else {
    case.fallback else panic("no fallback")
  }

  expect value >= (case.fallback else value) and seen.all((_, other) => other <= value)
  Ending { chosen, gain: value - spent }
}

fn expect_forecast_comes_true(case: Case, search: LastingSearch, seen: Map<Int, Int>) {
  var gain = 0, walked_away = 0, chosen = List.filled(case.listed().size, 0)
  for world in worlds(case.listed()) {
    ending = play(case, world, search, seen)
    gain += ending.gain * world.weight
    if ending.chosen is some(option) {
      chosen[option] += world.weight
    } else {
      walked_away += world.weight
    }
  }

  forecast = search.forecast()
  total = scale(case.listed())
  expect forecast.expected_gain == Fraction(gain, total)
  expect forecast.chance_of_walking_away() == Fraction(walked_away, total)
  for option, weight in chosen { expect forecast.chance_of(option) == Fraction(weight, total) }
}

test "lasting offers: the forecast comes true, and no plan gains more" (case: Case) {
  var search = LastingSearch(case.listed().map(sketch => sketch.option()), case.fallback)
  var seen = Map<Int, Int>(), in_hand: Int? = case.fallback, spent = 0
  for (option, value) in case.records {
    if option > case.last or seen.has(option) { continue }
    search.record(option, value)
    seen[option] = value
    in_hand = better(in_hand, value)
    spent += case.sketches[option].cost
  }

  expect_forecast_comes_true(case, search, seen)

  var left = List<Sketch>()
  for option, sketch in case.listed() {
    if not seen.has(option) { left.push(sketch) }
  }

  best = best_lasting(left, in_hand) - spent * scale(left)
  expect search.forecast().expected_gain == Fraction(best, scale(left))
}
