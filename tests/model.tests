// Compares the package with trying every plan and every combination of outcomes. The model knows
// nothing of thresholds, and its arithmetic is in plain Ints.

import random
import stoplooking { ExpiringSearch, Fraction, LastingSearch, Option, Outcome }
import ./either { Search }

// The numbers are small so that ties are common.
type Value = Int where -4 <= it <= 8
type Weight = Int where 0 <= it <= 3
type Cost = Int where 0 <= it <= 3
type Position = Int where 0 <= it <= 3
data Sketch { cost: Cost, rows: [(Value, Weight); 3] } where rows.any(row => row.1 > 0)

// The search has the sketches up to `last`. The records are made first, whatever the advice is.
data Case {
  sketches: [Sketch; 4],
  last: Position,
  fallback: Value?,
  records: List<(Position, Value)>,
} where records.size <= 2

fn Case.listed(self) -> [Sketch] { @sketches[..@last + 1] }

fn Case.options(self) -> List<Option> { @listed().map(sketch => sketch.option()) }

fn Sketch.total(self) -> Int { @rows.sum(row => row.1) }

fn Sketch.option(self) -> Option {
  Option(@cost, @rows.map(((value, weight)) => Outcome { value, weight }))
}

fn scale(sketches: [Sketch]) -> Int {
  var product = 1
  for sketch in sketches { product *= sketch.total() }
  product
}

fn better(a: Int?, b: Int) -> Int { max(a else b, b) }

// The most that any plan can expect, times the scale of the options that are left.
fn best_lasting(left: [Sketch], in_hand: Int?) -> Int {
  var best = in_hand.map(value => value * scale(left))
  for at, sketch in left {
    others = left[..at] + left[at + 1..]
    found =
      sketch.rows.sum(((value, weight)) => weight * best_lasting(others, better(in_hand, value)))
    best = better(best, found - sketch.cost * scale(left))
  }

  best else panic("there's nothing to choose")
}

// The same, if only the next option can be inspected or passed over, and its offer can't be kept.
fn best_expiring(left: [Sketch], fallback: Int?) -> Int? {
  sketch = left.first() else return fallback
  going_on = best_expiring(left[1..], fallback)
  found = sketch.rows.sum(((value, weight)) => weight * better(going_on, value * scale(left[1..])))
  better(going_on.map(worth => worth * sketch.total()), found - sketch.cost * scale(left))
}

// One value for each option, and the weight of that combination.
data World { values: List<Int>, weight: Int }

fn worlds(sketches: [Sketch]) -> List<World> {
  sketch = sketches.first() else return [World { values: [], weight: 1 }]
  var all = List<World>()
  for rest in worlds(sketches[1..]) {
    for (value, weight) in sketch.rows {
      if weight > 0 {
        all.push(World { values: [Int(value)] + rest.values, weight: weight * rest.weight })
      }
    }
  }

  all
}

data Ending { chosen: Size?, gain: Int }

// What has been inspected, in order.
data History { do_offers_expire: Bool, seen: Map<Int, Int> = Map() }

fn History.has_expired(self, option: Int) -> Bool {
  @do_offers_expire and @seen.any((other, _) => other > option)
}

fn History.can_inspect(self, option: Int) -> Bool {
  not @seen.has(option) and not @has_expired(option)
}

fn History.spent(self, case: Case) -> Int { @seen.keys().sum(option => case.sketches[option].cost) }

fn History.in_hand(self, case: Case) -> Int? {
  var best: Int? = case.fallback
  for option, value in @seen {
    if not @has_expired(option) { best = better(best, value) }
  }

  best
}

// Makes the case's records, and checks that just the wrong ones are refused.
fn begin(case: Case, edit search: Search) -> History {
  var history = History { do_offers_expire: search is :expiring(_) }
  for (option, value) in case.records {
    if option <= case.last and history.can_inspect(option) {
      search.record(option, value)
      history.seen[option] = value
    } else {
      expect search.record(option, value) fails _
    }
  }

  history
}

// Follows the advice to the end, and checks that each step is allowed.
fn play(case: Case, world: World, take search: Search, take history: History) -> Ending {
  while search.next_action() is :inspect(option) {
    expect history.can_inspect(option)
    history.seen[option] = world.values[option]
    search.record(option, world.values[option])
  }

  value = history.in_hand(case) else panic("it stopped with nothing in hand")
  gain = value - history.spent(case)
  if search.next_action() is :choose(option) {
    expect not history.has_expired(option) and history.seen.get(option) == value
    return Ending { chosen: option, gain }
  }

  expect case.fallback is some(fallback) and fallback == value
  Ending { chosen: none, gain }
}

fn expect_forecast_comes_true(case: Case, search: Search, history: History) {
  var gain = 0, walked_away = 0, chosen = List.filled(case.listed().size, 0)
  for world in worlds(case.listed()) {
    ending = play(case, world, search, history)
    gain += ending.gain * world.weight
    if ending.chosen is some(option) {
      chosen[option] += world.weight
    } else {
      walked_away += world.weight
    }
  }

  forecast = search.forecast()
  total = scale(case.listed())
  expect forecast.expected_gain == Fraction(gain, total)
  expect forecast.chance_of_walking_away() == Fraction(walked_away, total)
  for option, weight in chosen { expect forecast.chance_of(option) == Fraction(weight, total) }
}

fn check_lasting(case: Case) {
  var search = Search.lasting(LastingSearch(case.options(), case.fallback))
  history = begin(case, edit search)
  expect_forecast_comes_true(case, search, history)

  left = case.still_to_inspect(history)
  best = best_lasting(left, history.in_hand(case)) - history.spent(case) * scale(left)
  expect search.forecast().expected_gain == Fraction(best, scale(left))
}

fn check_expiring(case: Case) {
  var search = Search.expiring(ExpiringSearch(case.options(), case.fallback))
  history = begin(case, edit search)
  expect_forecast_comes_true(case, search, history)

  left = case.still_to_inspect(history)
  var best = best_expiring(left, case.fallback)
  if history.in_hand(case) is some(value) { best = better(best, value * scale(left)) }
  net = (best else panic("there's nothing to choose")) - history.spent(case) * scale(left)
  expect search.forecast().expected_gain == Fraction(net, scale(left))
}

fn Case.still_to_inspect(self, history: History) -> List<Sketch> {
  var left = List<Sketch>()
  for option, sketch in @listed() {
    if history.can_inspect(option) { left.push(sketch) }
  }

  left
}

test "lasting offers: the forecast comes true, and no plan gains more" (case: Case) {
  check_lasting(case)
}

test "expiring offers: the forecast comes true, and no plan gains more" (case: Case) {
  check_expiring(case)
}

fn random_value(edit rng: random.Rng) -> Value { rng.below(13) - 4 }

fn random_sketch(edit rng: random.Rng) -> Sketch {
  Sketch {
    cost: rng.below(3),
    rows: [
      (random_value(edit rng), rng.below(4)),
      (random_value(edit rng), 1 + rng.below(3)),
      (random_value(edit rng), rng.below(4)),
    ],
  }
}

// Generated cases lean toward the ends of their ranges, so these are spread evenly.
test "both kinds agree with the model on 10,000 random cases" {
  var rng = random.new(1)
  for _ in 0..10_000 {
    case = Case {
      sketches: [
        random_sketch(edit rng),
        random_sketch(edit rng),
        random_sketch(edit rng),
        random_sketch(edit rng),
      ],
      last: rng.below(4),
      fallback: if rng.below(2) == 0 { none } else { random_value(edit rng) },
      records: List.filled_by(rng.below(3), _ => (Position(rng.below(4)), random_value(edit rng))),
    }

    check_lasting(case)
    check_expiring(case)
  }
}
