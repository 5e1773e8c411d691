// An option that can be inspected at a cost, and its threshold.

import big { Integer }
import ./fraction { Fraction }
import ./table {
  Outcome, can_happen, have_same_odds, is_descending, is_distribution, is_simplest,
  one_simplest_form, same_odds_pass_on, same_odds_same_mean, same_odds_same_values, simplest_form,
  sum_weights, total_weight_limit, weight_is_bounded, weight_of, weighted_value_of,
}

part proofs/average, proofs/threshold

// A row is a position in the table that was given, from 0.
pub type OptionError = negative_cost | negative_weight(Size) | no_possible_value

OptionError is Shown {
  fn text(self) -> Text {
    match self {
      :negative_cost => "the cost of inspecting an option can't be negative"
      :negative_weight(row) => "row {row} of the table has a negative weight"
      :no_possible_value => "the table needs a value whose weight is more than 0"
    }
  }
}

pub type Option {
  pub readonly cost: Int,
  // A row for each value that can happen, with the highest first, and the weights in lowest terms.
  // A weight that's still too large for an Int takes several rows, all but the last of them full.
  pub readonly outcomes: List<Outcome>,
  // The sum of those weights.
  pub readonly total_weight: Integer,
  // The least value in hand that makes inspecting this option pointless.
  pub readonly threshold: Fraction,
  // Whether it's marked as one that may be taken without an inspection.
  pub readonly can_take_unseen: Bool,
}
  claim @cost >= 0 and @outcomes.size > 0 and is_simplest(@outcomes)
  claim @total_weight.value() == weight_of(@outcomes)
  claim 0 < @total_weight.value() < total_weight_limit
  claim is_threshold(@threshold, @cost, @outcomes)
  claim @threshold.is_short()
  claim every in_hand: Int {
    @threshold.is_reached_by(in_hand) == not is_worth_inspecting(@cost, @outcomes, in_hand)
  }

// Whether the expected improvement on the value in hand is more than the cost. Both sides are
// multiplied by the total weight.
pub spec fn is_worth_inspecting(cost: Int, table: [Outcome], in_hand: Int) -> Bool {
  improvement(table, in_hand, 1) > cost * weight_of(table)
}

// The weighted sum of how far the values exceed a fraction, times its denominator.
pub spec fn improvement(table: [Outcome], numerator: Int, denominator: Int) -> Int {
  table.sum(row => row.weight * max(row.value * denominator - numerator, 0))
}

// At a threshold, the expected improvement equals the cost. A free option meets that anywhere above
// its highest value too, so the second condition picks the least such point.
pub spec fn is_threshold(threshold: Fraction, cost: Int, table: [Outcome]) -> Bool {
  numerator = threshold.numerator().value()
  denominator = threshold.denominator().value()

  improvement(table, numerator, denominator) == cost * weight_of(table) * denominator
    and any row in table { row.weight > 0 and row.value * denominator >= numerator }
}

// Values and the cost are in one unit, such as cents, and a higher value is better. The rows may be
// in any order, and may repeat a value.
pub fn Option.new(cost: Int, table: [Outcome], can_take_unseen: Bool = false) -> Option
    fails OptionError {
  claim never panics
  claim fails == (cost < 0 or table.any(row => row.weight < 0) or table.all(row => row.weight == 0))
  claim if succeeds {
    result.cost == cost and result.can_take_unseen == can_take_unseen
  }

  claim if succeeds { have_same_odds(result.outcomes, table) }
  claim if succeeds { is_threshold(result.threshold, cost, table) }
  claim if succeeds {
    result.average().numerator().value() * weight_of(table)
      == weighted_value_of(table) * result.average().denominator().value()
  }

  // A refusal gives a true reason.
  claim if fails :negative_cost { cost < 0 }
  claim if fails :negative_weight(at) { at < table.size and table[at].weight < 0 }
  claim if fails :no_possible_value { table.all(row => row.weight == 0) }

  if cost < 0 { fail :negative_cost }
  if table.find_where(row => row.weight < 0) is some(at) { fail :negative_weight(at) }
  if table.all(row => row.weight == 0) { fail :no_possible_value }

  outcomes = simplest_form(table)
  total_weight = sum_weights(outcomes)
  proof weight_is_bounded(outcomes)
  threshold = find_threshold(outcomes, cost)
  proof same_odds_same_mean(outcomes, table, value => value)
  proof same_odds_same_threshold(threshold, cost, outcomes, table)
  prove every in_hand: Int {
    threshold.is_reached_by(in_hand) == not is_worth_inspecting(cost, outcomes, in_hand)
  } by {
    threshold_decides(threshold, cost, outcomes, in_hand)
  }

  Option { cost, outcomes, total_weight, threshold, can_take_unseen }
}

// A search sees only an option's own rows, so it can't tell how their odds were written.
pub proof fn same_odds_same_rows(a: Option, a_table: [Outcome], b: Option, b_table: [Outcome]) {
  require is_distribution(a_table) and have_same_odds(a.outcomes, a_table)
  require is_distribution(b_table) and have_same_odds(b.outcomes, b_table)
  require have_same_odds(a_table, b_table)
  claim a.outcomes == b.outcomes and a.total_weight.value() == b.total_weight.value()

  // The odds pass from one option's rows, through its table, to the other table.
  same_odds_pass_on(a.outcomes, a_table, b_table)

  // From there they pass to the other option's rows.
  same_odds_pass_on(a.outcomes, b_table, b.outcomes)
  one_simplest_form(a.outcomes, b.outcomes)
}

// Returns the table's average, which is what it's worth to take the option unseen.
pub fn Option.average(self) -> Fraction {
  claim result.numerator().value() == weighted_value_of(@outcomes)
  claim result.denominator().value() == weight_of(@outcomes)

  var total = Integer.from_int(0)
  for outcome in @outcomes { total = total.add(outcome.weighted_value()) }

  Fraction.of(total, @total_weight)
}

// Whether its average is more than what's in hand. Having nothing is worse than any average.
pub spec fn Option.averages_above(self, in_hand: Int?) -> Bool {
  value = in_hand else return true
  weighted_value_of(@outcomes) > value * weight_of(@outcomes)
}

pub spec fn Option.has_higher_average(self, other: Option) -> Bool {
  weighted_value_of(@outcomes) * weight_of(other.outcomes)
    > weighted_value_of(other.outcomes) * weight_of(@outcomes)
}

// Whether inspecting this option isn't worth its cost to someone who has this value in hand.
pub fn Option.is_pointless(self, in_hand: Int) -> Bool {
  claim result == not is_worth_inspecting(@cost, @outcomes, in_hand)

  @threshold.is_at_most(in_hand)
}

// Returns the outcomes that pass a test. A value that's above one that passes has to pass too.
internal fn Option.top_outcomes(self, is_high_enough: fn(Int) -> Bool) -> [Outcome] {
  @outcomes[..@outcomes.partition_point(outcome => is_high_enough(outcome.value))]
}

// At the threshold, the outcomes above it beat it by just enough to cover the cost. So it's their
// weighted mean, less the cost spread over their weight. Outcomes join that mean from the highest
// down, for as long as they reach it.
fn find_threshold(outcomes: [Outcome], cost: Int) -> Fraction {
  proved require cost >= 0 and outcomes.size > 0 and is_descending(outcomes)
  proved require every outcome in outcomes { outcome.weight > 0 }
  claim is_threshold(result, cost, outcomes)
  claim result.is_short()

  spec weighted_cost = weight_of(outcomes) * cost
  proof weight_is_bounded(outcomes)
  var weight = Integer.from_int(0), payoff = sum_weights(outcomes).mul_int(-cost), count = 0
  while count < outcomes.size and weight.mul_int(outcomes[count].value).compare(payoff) >= 0 {
    invariant weight.value() == weight_of(outcomes[..count])
    invariant payoff.value() == weighted_value_of(outcomes[..count]) - weighted_cost
    invariant if count == 0 {
      weight.value() == 0 and payoff.value() <= 0
    } else {
      weight.value() > 0 and outcomes[count - 1].value * weight.value() >= payoff.value()
    }

    // There are at most 2^56 rows, and each weight times a value or the cost is within 2^126.
    invariant -(1 << 182) - count * (1 << 126) <= payoff.value() <= count * (1 << 126)

    weight = weight.add_int(outcomes[count].weight)
    payoff = payoff.add(outcomes[count].weighted_value())
    count += 1
  }

  proof improvement_of_prefix(outcomes, count, payoff.value(), weight.value())
  proof fits_three_limbs(payoff)
  proof fits_three_limbs(weight)
  Fraction.of(payoff, weight)
}
