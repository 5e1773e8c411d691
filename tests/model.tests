// Compares the package with trying every plan and every combination of outcomes. The model uses
// thresholds only to break ties, and its arithmetic is in plain Ints.

import random
import stoplooking { Action, Fraction, Option, Outcome }
import ./either { Search, expiring, lasting }

// The numbers are small so that ties are common.
type Value = Int where -4 <= it <= 8
type Weight = Int where 0 <= it <= 3
type Cost = Int where 0 <= it <= 3
type Position = Int where 0 <= it <= 3

data Sketch { cost: Cost, rows: [(Value, Weight); 3], is_marked: Bool }
  where rows.any(row => row.1 > 0)

// The search has the sketches up to `last`. The records are made first, whatever the advice is.
data Case {
  sketches: [Sketch; 4],
  last: Position,
  fallback: Value?,
  records: List<(Position, Value)>,
} where records.size <= 2

// These are tried after a case's records.
type Change = record(Position, Value) | revise(Position, Value)

fn Case.listed(self) -> [Sketch] { @sketches[..@last + 1] }

fn Case.options(self) -> List<Option> { @listed().map(sketch => sketch.option()) }

fn Case.unmarked(self) -> Case {
  var case = copy self
  for edit sketch in case.sketches { sketch.is_marked = false }
  case
}

fn Sketch.total(self) -> Int { @rows.sum(row => row.1) }

fn Sketch.weighted_sum(self) -> Int { @rows.sum(row => row.0 * row.1) }

fn Sketch.option(self) -> Option {
  Option(@cost, @rows.map(((value, weight)) => Outcome { value, weight }), @is_marked)
}

fn scale(sketches: [Sketch]) -> Int {
  var product = 1
  for sketch in sketches { product *= sketch.total() }
  product
}

fn better(a: Int?, b: Int) -> Int { max(a else b, b) }

// The most that any plan can expect, times the scale of the options that are left.
fn best_lasting(left: [Sketch], in_hand: Int?) -> Int {
  var best = in_hand.map(value => value * scale(left))
  for at, sketch in left {
    best = better(best, inspecting_any(left, at, in_hand))
    if sketch.is_marked { best = better(best, taking_unseen(left, at)) }
  }

  best else panic("there's nothing to choose")
}

fn inspecting_any(left: [Sketch], at: Size, in_hand: Int?) -> Int {
  others = left[..at] + left[at + 1..]
  found =
    left[at].rows.sum(((value, weight)) => weight * best_lasting(others, better(in_hand, value)))
  found - left[at].cost * scale(left)
}

// The same, if the options come in order, and an offer can't be kept.
fn best_expiring(left: [Sketch], fallback: Int?) -> Int? {
  sketch = left.first() else return fallback
  going_on = best_expiring(left[1..], fallback)
  best = better(going_on.map(worth => worth * sketch.total()), inspecting_first(left, going_on))
  if sketch.is_marked { max(best, taking_unseen(left, 0)) } else { best }
}

fn inspecting_first(left: [Sketch], going_on: Int?) -> Int {
  found = left[0].rows.sum(((value, weight)) => weight * better(going_on, value * scale(left[1..])))
  found - left[0].cost * scale(left)
}

fn taking_unseen(left: [Sketch], at: Size) -> Int {
  left[at].weighted_sum() * scale(left) / left[at].total()
}

// An action, and the most that can be expected after it, times the scale of what's left.
data Plan { action: Action, worth: Int }

// The plans are given in the order in which they win ties.
fn first_of_best(plans: [Plan]) -> Action? {
  plans.first_where(plan => plans.all(other => other.worth <= plan.worth))?.action
}

fn settling_plans(case: Case, history: History) -> List<Plan> {
  left = case.still_to_inspect(history)
  var plans = List<Plan>()
  for option, value in history.seen {
    if not history.has_expired(option) {
      plans.push(Plan { action: :choose(option), worth: value * scale(left) })
    }
  }

  if case.fallback is some(value) {
    plans.push(Plan { action: :walk_away, worth: value * scale(left) })
  }

  plans
}

fn lasting_advice(case: Case, history: History) -> Action? {
  left = case.still_to_inspect(history)
  options = List<Size>.filled_by(case.listed().size, at => at).filter(at => history.can_inspect(at))
  var plans = settling_plans(case, history), inspections = List<(Fraction, Plan)>()
  for at, sketch in left {
    if sketch.is_marked {
      plans.push(Plan { action: :take_unseen(options[at]), worth: taking_unseen(left, at) })
    }

    worth = inspecting_any(left, at, history.in_hand(case))
    inspections.push((sketch.option().threshold, Plan { action: :inspect(options[at]), worth }))
  }

  inspections.sort_with((a, b) => a.0.compare(b.0) > 0)
  first_of_best(plans + inspections.map(each => each.1))
}

// Passing over wins ties, so walking away comes before the last option, and that before the others.
fn expiring_advice(case: Case, history: History) -> Action? {
  left = case.still_to_inspect(history)
  var plans = settling_plans(case, history)
  for at, sketch in reverse left {
    option = case.listed().size - left.size + at
    if sketch.is_marked {
      plans.push(Plan { action: :take_unseen(option), worth: taking_unseen(left, at) })
    }

    worth = inspecting_first(left[at..], best_expiring(left[at + 1..], case.fallback))
    plans.push(Plan { action: :inspect(option), worth: worth * scale(left[..at]) })
  }

  first_of_best(plans)
}

// One value for each option, and the weight of that combination.
data World { values: List<Int>, weight: Int }

fn worlds(sketches: [Sketch]) -> List<World> {
  sketch = sketches.first() else return [World { values: [], weight: 1 }]
  var all = List<World>()
  for rest in worlds(sketches[1..]) {
    for (value, weight) in sketch.rows {
      if weight > 0 {
        all.push(World { values: [Int(value)] + rest.values, weight: weight * rest.weight })
      }
    }
  }

  all
}

data Ending { chosen: Size?, gain: Int, is_unseen: Bool = false }

// What has been inspected, in order.
data History { do_offers_expire: Bool, seen: Map<Int, Int> = Map() }

fn History.has_expired(self, option: Int) -> Bool {
  @do_offers_expire and @seen.any((other, _) => other > option)
}

fn History.can_inspect(self, option: Int) -> Bool {
  not @seen.has(option) and not @has_expired(option)
}

fn History.can_revise(self, option: Int) -> Bool { @seen.has(option) and not @has_expired(option) }

fn History.spent(self, case: Case) -> Int { @seen.keys().sum(option => case.sketches[option].cost) }

fn History.in_hand(self, case: Case) -> Int? {
  var best: Int? = case.fallback
  for option, value in @seen {
    if not @has_expired(option) { best = better(best, value) }
  }

  best
}

// Makes the case's records and then the changes, and checks that just the wrong ones are refused.
fn begin(case: Case, changes: [Change], edit search: Search) -> History {
  var history = History { do_offers_expire: search is :expiring(_) }
  for change in case.records.map(((option, value)) => Change.record(option, value)) + changes {
    match change {
      :record(option, value) if option <= case.last and history.can_inspect(option) => {
        search.record(option, value)
        history.seen[option] = value
      }
      :revise(option, value) if history.can_revise(option) => {
        search.revise(option, value)
        history.seen[option] = value  // It keeps its place in the order.
      }
      :record(option, value) => expect search.record(option, value) fails _
      :revise(option, value) => expect search.revise(option, value) fails _
    }

    for option, value in search.found() { expect value == history.seen.get(option) }
  }

  history
}

// Follows the advice to the end, and checks that each step is allowed.
fn play(case: Case, world: World, take search: Search, take history: History) -> Ending {
  while search.next_action() is :inspect(option) {
    expect history.can_inspect(option)
    history.seen[option] = world.values[option]
    search.record(option, world.values[option])
  }

  // What's taken unseen is worth its true value, so this doesn't rely on averages.
  if search.next_action() is :take_unseen(option) {
    expect case.sketches[option].is_marked and history.can_inspect(option)
    net = world.values[option] - history.spent(case)
    return Ending { chosen: option, gain: net, is_unseen: true }
  }

  value = history.in_hand(case) else panic("it stopped with nothing in hand")
  gain = value - history.spent(case)
  if search.next_action() is :choose(option) {
    expect not history.has_expired(option) and history.seen.get(option) == value
    return Ending { chosen: option, gain }
  }

  expect case.fallback is some(fallback) and fallback == value
  Ending { chosen: none, gain }
}

fn expect_forecast_comes_true(case: Case, search: Search, history: History) {
  var gain = 0, walked_away = 0, chosen = List.filled(case.listed().size, 0)
  var unseen = List.filled(case.listed().size, 0)
  for world in worlds(case.listed()) {
    ending = play(case, world, search, history)
    gain += ending.gain * world.weight
    if ending.chosen is some(option) {
      chosen[option] += world.weight
      if ending.is_unseen { unseen[option] += world.weight }
    } else {
      walked_away += world.weight
    }
  }

  forecast = search.forecast()
  total = scale(case.listed())
  expect forecast.expected_gain == Fraction(gain, total)
  expect forecast.chance_of_walking_away() == Fraction(walked_away, total)
  for option, weight in chosen { expect forecast.chance_of(option) == Fraction(weight, total) }
  for option, weight in unseen {
    expect forecast.chance_of_taking_unseen(option) == Fraction(weight, total)
  }
}

fn check_lasting(case: Case, changes: [Change] = []) {
  var search = lasting(case.options(), case.fallback)
  history = begin(case, changes, edit search)
  expect_forecast_comes_true(case, search, history)
  expect search.next_action() == lasting_advice(case, history)

  left = case.still_to_inspect(history)
  best = best_lasting(left, history.in_hand(case)) - history.spent(case) * scale(left)
  expect search.forecast().expected_gain == Fraction(best, scale(left))
}

fn check_expiring(case: Case, changes: [Change] = []) {
  var search = expiring(case.options(), case.fallback)
  history = begin(case, changes, edit search)
  expect_forecast_comes_true(case, search, history)
  expect search.next_action() == expiring_advice(case, history)

  left = case.still_to_inspect(history)
  var best = best_expiring(left, case.fallback)
  if history.in_hand(case) is some(value) { best = better(best, value * scale(left)) }
  net = (best else panic("there's nothing to choose")) - history.spent(case) * scale(left)
  expect search.forecast().expected_gain == Fraction(net, scale(left))
}

fn Case.still_to_inspect(self, history: History) -> List<Sketch> {
  var left = List<Sketch>()
  for option, sketch in @listed() {
    if history.can_inspect(option) { left.push(sketch) }
  }

  left
}

test "lasting offers: the forecast comes true, and no plan gains more" (case: Case) {
  check_lasting(case.unmarked())
  check_lasting(case)
}

test "expiring offers: the forecast comes true, and no plan gains more" (case: Case) {
  check_expiring(case.unmarked())
  check_expiring(case)
}

fn random_value(edit rng: random.Rng) -> Value { rng.below(13) - 4 }

fn random_sketch(edit rng: random.Rng) -> Sketch {
  Sketch {
    cost: rng.below(3),
    rows: [
      (random_value(edit rng), rng.below(4)),
      (random_value(edit rng), 1 + rng.below(3)),
      (random_value(edit rng), rng.below(4)),
    ],
    is_marked: rng.below(3) > 0,
  }
}

fn random_case(edit rng: random.Rng) -> Case {
  Case {
    sketches: [
      random_sketch(edit rng),
      random_sketch(edit rng),
      random_sketch(edit rng),
      random_sketch(edit rng),
    ],
    last: rng.below(4),
    fallback: if rng.below(2) == 0 { none } else { random_value(edit rng) },
    records: List.filled_by(rng.below(3), _ => (Position(rng.below(4)), random_value(edit rng))),
  }
}

// Generated cases lean toward the ends of their ranges, so these are spread evenly.
test "both kinds agree with the model on 10,000 random cases, with and without marks" {
  set_time_limit(120s)
  var rng = random.new(1)
  for _ in 0..10_000 {
    case = random_case(edit rng)
    check_lasting(case.unmarked())
    check_lasting(case)
    check_expiring(case.unmarked())
    check_expiring(case)
  }
}

fn random_change(edit rng: random.Rng) -> Change {
  option = Position(rng.below(4))
  value = random_value(edit rng)
  if rng.below(4) == 0 { :record(option, value) } else { :revise(option, value) }
}

test "they also agree after a random mix of records and revisions" {
  set_time_limit(120s)
  var rng = random.new(2)
  for _ in 0..10_000 {
    case = random_case(edit rng)
    changes = List.filled_by(1 + rng.below(12), _ => random_change(edit rng))
    check_lasting(case.unmarked(), changes)
    check_lasting(case, changes)
    check_expiring(case.unmarked(), changes)
    check_expiring(case, changes)
  }
}
