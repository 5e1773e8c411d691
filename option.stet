// An option that can be inspected at a cost, and its threshold.

import big { Integer }
import ./fraction { Fraction }

// One row of an option's table. Its chance is its weight divided by the table's total weight.
pub data Outcome { value: Int, weight: Int }

// A row is a position in the table that was given, from 0.
pub type OptionError = negative_cost | negative_weight(Size) | no_possible_value

OptionError is Shown {
  fn text(self) -> Text {
    match self {
      :negative_cost => "the cost of inspecting an option can't be negative"
      :negative_weight(row) => "row {row} of the table has a negative weight"
      :no_possible_value => "the table needs a value whose weight is more than 0"
    }
  }
}

pub type Option {
  pub readonly cost: Int,
  // The rows that can happen, with the highest value first.
  pub readonly outcomes: List<Outcome>,
  pub readonly total_weight: Integer,
  // The least value in hand that makes inspecting this option pointless.
  pub readonly threshold: Fraction,
}

// Values and the cost are in one unit, such as cents, and a higher value is better. The rows may be
// in any order, and may repeat a value.
pub fn Option.new(cost: Int, table: [Outcome]) -> Option fails OptionError {
  if cost < 0 { fail :negative_cost }
  if table.find_where(row => row.weight < 0) is some(at) { fail :negative_weight(at) }

  var outcomes = table.filter(row => row.weight > 0)
  if outcomes.is_empty() { fail :no_possible_value }
  outcomes.sort_with((a, b) => a.value > b.value)

  total_weight = weight_of(outcomes)
  threshold = find_threshold(outcomes, total_weight.mul_int(cost))
  Option { cost, outcomes, total_weight, threshold }
}

fn weight_of(outcomes: [Outcome]) -> Integer {
  var total = Integer.from_int(0)
  for outcome in outcomes { total = total.add_int(outcome.weight) }
  total
}

// At the threshold, the outcomes above it beat it by just enough to cover the cost. So it's their
// weighted mean, less the cost spread over their weight. Outcomes join that mean from the highest
// down, for as long as they reach it.
fn find_threshold(outcomes: [Outcome], weighted_cost: Integer) -> Fraction {
  var weight = Integer.from_int(0), payoff = weighted_cost.neg()
  for outcome in outcomes {
    if weight.mul_int(outcome.value).compare(payoff) < 0 { break }
    weight = weight.add_int(outcome.weight)
    payoff = payoff.add(outcome.weighted_value())
  }

  Fraction.of(payoff, weight)
}

fn Outcome.weighted_value(self) -> Integer { Integer.from_int(@value).mul_int(@weight) }
