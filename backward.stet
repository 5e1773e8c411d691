// What it means to work backward through options whose offers expire. These definitions are only
// for claims. They go through every row of a table, and share no code with the search.

import ./option { Option }
import ./table { Outcome, weight_of, weighted_value_of }

part proofs/backward

// An exact number, such as an expected value or a chance. Where an expected value is optional, none
// means that there would be nothing to choose, which is worse than any value.
pub spec data Ratio { numerator: Int, denominator: Int }

pub spec fn is_less(a: Ratio?, b: Ratio) -> Bool {
  if a is some(known) {
    known.numerator * b.denominator < b.numerator * known.denominator
  } else {
    true
  }
}

pub spec fn is_as_good(offer: Int, going_on: Ratio?) -> Bool {
  if going_on is some(worth) { offer * worth.denominator >= worth.numerator } else { true }
}

// The most that can be expected from the options from `at` on, net of what they cost to inspect.
pub spec fn best_worth(options: [Option], at: Int, fallback: Int?) -> Ratio? {
  decreases options.size - at
  claim if result is some(worth) { worth.denominator > 0 }
  claim (result is none) == (fallback is none and not 0 <= at < options.size)

  if not 0 <= at < options.size {
    return if fallback is some(value) { Ratio { numerator: value, denominator: 1 } } else { none }
  }

  option = options[at]
  going_on = best_worth(options, at + 1, fallback)
  if should_inspect(option, going_on) { return worth_of_inspecting(option, going_on) }
  if should_take_unseen(option, going_on) { worth_unseen(option) } else { going_on }
}

// Inspecting has to beat passing the option over, and taking it unseen if that's allowed.
pub spec fn should_inspect(option: Option, going_on: Ratio?) -> Bool {
  inspecting = worth_of_inspecting(option, going_on)
  is_less(going_on, inspecting)
    and (not option.can_take_unseen or is_less(worth_unseen(option), inspecting))
}

pub spec fn should_take_unseen(option: Option, going_on: Ratio?) -> Bool {
  option.can_take_unseen
    and is_less(going_on, worth_unseen(option))
    and not is_less(worth_unseen(option), worth_of_inspecting(option, going_on))
}

pub spec fn worth_unseen(option: Option) -> Ratio {
  claim result.denominator > 0

  Ratio { numerator: weighted_value_of(option.outcomes), denominator: weight_of(option.outcomes) }
}

// What it's worth to pay for an inspection, and then take the better of its offer and going on.
pub spec fn worth_of_inspecting(option: Option, going_on: Ratio?) -> Ratio {
  claim result.denominator > 0 or (going_on is some(worth) and worth.denominator <= 0)

  weight = weight_of(option.outcomes)
  if going_on is some(worth) {
    Ratio {
      numerator: better_of_each(option.outcomes, worth) - option.cost * weight * worth.denominator,
      denominator: weight * worth.denominator,
    }
  } else {
    Ratio {
      numerator: weighted_value_of(option.outcomes) - option.cost * weight,
      denominator: weight,
    }
  }
}

pub spec fn better_of_each(table: [Outcome], going_on: Ratio) -> Int {
  table.sum(row => row.weight * max(row.value * going_on.denominator, going_on.numerator))
}

// The weight of the rows whose offers are as good as going on.
pub spec fn accepted_weight(table: [Outcome], going_on: Ratio?) -> Int {
  table.sum(row => if is_as_good(row.value, going_on) { row.weight } else { 0 })
}

// The weighted sum of those offers.
pub spec fn accepted_value(table: [Outcome], going_on: Ratio?) -> Int {
  table.sum(row => if is_as_good(row.value, going_on) { row.weight * row.value } else { 0 })
}

// The chance that someone who follows the best plan from option `from` on gets as far as `at`,
// which takes turning down each offer that's inspected on the way, and taking none unseen.
pub spec fn chance_of_reaching(options: [Option], from: Int, at: Int, fallback: Int?) -> Ratio {
  decreases at
  claim result.denominator > 0

  if not 0 <= from < at <= options.size { return Ratio { numerator: 1, denominator: 1 } }

  before = chance_of_reaching(options, from, at - 1, fallback)
  if is_taken_unseen(options, at - 1, fallback) { return Ratio { numerator: 0, denominator: 1 } }
  if not is_inspected(options, at - 1, fallback) { return before }

  table = options[at - 1].outcomes
  weight = weight_of(table)
  turned_down = weight - accepted_weight(table, best_worth(options, at, fallback))
  Ratio { numerator: before.numerator * turned_down, denominator: before.denominator * weight }
}

// The chance that they get as far as `at`, and then take it unseen, or inspect it and accept its
// offer.
pub spec fn chance_of_accepting(options: [Option], from: Int, at: Int, fallback: Int?) -> Ratio {
  if at >= from and is_taken_unseen(options, at, fallback) {
    return chance_of_reaching(options, from, at, fallback)
  }

  if at < from or not is_inspected(options, at, fallback) {
    return Ratio { numerator: 0, denominator: 1 }
  }

  reaching = chance_of_reaching(options, from, at, fallback)
  table = options[at].outcomes
  Ratio {
    numerator: reaching.numerator * accepted_weight(table, best_worth(options, at + 1, fallback)),
    denominator: reaching.denominator * weight_of(table),
  }
}

pub spec fn is_inspected(options: [Option], at: Int, fallback: Int?) -> Bool {
  0 <= at < options.size and should_inspect(options[at], best_worth(options, at + 1, fallback))
}

pub spec fn is_taken_unseen(options: [Option], at: Int, fallback: Int?) -> Bool {
  0 <= at < options.size and should_take_unseen(options[at], best_worth(options, at + 1, fallback))
}

// Whether `numerator / denominator` has this value.
pub spec fn is_equal(numerator: Int, denominator: Int, value: Ratio) -> Bool {
  numerator * value.denominator == value.numerator * denominator
}
