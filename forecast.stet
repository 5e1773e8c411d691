// How a search will end if its advice is followed from here on.

import big { Integer }
import ./fraction { Fraction, divide_exactly }
import ./option { Option }
import ./search { Offer }
import ./table { Outcome, sum_weights, weight_of, weighted_value_of }

part proofs/tally

// An ending's chance is its share of the total. They have one denominator, so it's kept only once.
pub type Forecast {
  // The expected value of what's chosen, or of the fallback, less the cost of every inspection.
  // That includes the inspections that have been recorded already.
  pub readonly expected_gain: Fraction,
  shares: List<Integer>,
  // The part of each option's share in which it's taken unseen.
  unseen_shares: List<Integer>,
  walk_away_share: Integer,
  total: Integer,
}
  claim @shares.sum(share => share.value()) + @walk_away_share.value() == @total.value()
  claim @total.value() > 0 and @walk_away_share.value() >= 0
  claim every share in @shares { share.value() >= 0 }
  claim are_parts_of(@unseen_shares, @shares)

internal spec fn are_parts_of(parts: [Integer], shares: [Integer]) -> Bool {
  parts.size == shares.size and every at, part in parts { 0 <= part.value() <= shares[at].value() }
}

// For claims, each ending's chance is its share divided by `total_share`.
pub spec fn Forecast.share_of(self, option: Int) -> Int {
  if 0 <= option < @shares.size { @shares[option].value() } else { 0 }
}

pub spec fn Forecast.unseen_share_of(self, option: Int) -> Int {
  if 0 <= option < @unseen_shares.size { @unseen_shares[option].value() } else { 0 }
}

pub spec fn Forecast.share_of_walking_away(self) -> Int { @walk_away_share.value() }
pub spec fn Forecast.total_share(self) -> Int { @total.value() }

// The cost of the inspections that have been recorded.
pub spec fn spent(options: [Option], found: [Int?]) -> Int {
  range_list(0, min(options.size, found.size))
    .sum(at => if found[at] is none { 0 } else { options[at].cost })
}

internal fn Forecast.of(
  take expected_gain: Fraction,
  take shares: List<Integer>,
  take unseen_shares: List<Integer>,
  take walk_away_share: Integer,
  take total: Integer,
) -> Forecast {
  proved require shares.sum(share => share.value()) + walk_away_share.value() == total.value()
  proved require total.value() > 0 and walk_away_share.value() >= 0
  proved require are_parts_of(unseen_shares, shares)

  Forecast { expected_gain, shares, unseen_shares, walk_away_share, total }
}

// Returns the chance that the search ends with this option, whether or not it was inspected.
pub fn Forecast.chance_of(self, option: Size) -> Fraction {
  require option < @option_count()
  claim result.numerator() == @shares[option] and result.denominator() == @total

  Fraction.of(@shares[option], @total)
}

// Returns the part of `chance_of(option)` in which the option is taken unseen.
pub fn Forecast.chance_of_taking_unseen(self, option: Size) -> Fraction {
  require option < @option_count()
  claim result.numerator() == @unseen_shares[option] and result.denominator() == @total

  Fraction.of(@unseen_shares[option], @total)
}

pub fn Forecast.chance_of_walking_away(self) -> Fraction {
  claim result.numerator() == @walk_away_share and result.denominator() == @total

  Fraction.of(@walk_away_share, @total)
}

pub fn Forecast.option_count(self) -> Size { @shares.size }

// One way for an option to be chosen, which is that its value is among some of its outcomes. A
// search describes its future as a list of these, and the first that comes true decides the ending.
internal data Win {
  option: Size,
  // The weight of those outcomes.
  weight: Integer,
  // The weight of the option's outcomes that no earlier Win has ruled out, including these.
  out_of: Integer,
  // What it adds to the expected gain, times its weight.
  payoff: Integer,
  is_unseen: Bool = false,
} where weight.sign() >= 0 and weight.compare(out_of) <= 0 and out_of.sign() > 0

// Returns the Win in which an option is inspected and chosen on the spot, as it is for the given
// outcomes. This is where the cost of inspecting it is charged, for all of its outcomes.
internal fn Win.on_sight(at: Size, option: Option, accepted: [Outcome]) -> Win {
  claim result.option == at and result.out_of.value() == option.total_weight.value()
  claim result.weight.value() == weight_of(accepted) and not result.is_unseen
  claim result.payoff.value()
    == weighted_value_of(accepted) - option.cost * option.total_weight.value()

  var payoff = option.total_weight.mul_int(-option.cost)
  for outcome in accepted { payoff = payoff.add(outcome.weighted_value()) }
  Win { option: at, weight: sum_weights(accepted), out_of: option.total_weight, payoff }
}

// Returns the Win in which an option is taken unseen, whatever its value is.
internal fn Win.unseen(at: Size, option: Option) -> Win {
  average = option.average()
  weight = average.denominator()
  Win { option: at, weight, out_of: weight, payoff: average.numerator(), is_unseen: true }
}

// Adds up the wins. If none of them comes true, the search ends with the offer that's held, or else
// with the fallback.
internal fn tally(
  options: [Option],
  found: [Int?],
  wins: [Win],
  held: Offer?,
  fallback: Int?,
) -> Forecast {
  proved require found.size == options.size
  proved require held is not none or fallback is not none or any win in wins { is_certain(win) }

  spec whole = result.total_share()
  spec left = undecided_after(wins, wins.size, whole)
  claim result.option_count() == options.size and divides_evenly(wins, wins.size, whole)
  claim every option in 0..options.size {
    result.share_of(option)
      == share_after(wins, wins.size, whole, option)
        + if held is some(offer) and offer.option == option { left } else { 0 }
  }

  claim every option in 0..options.size {
    result.unseen_share_of(option) == unseen_after(wins, wins.size, whole, option)
  }

  claim result.share_of_walking_away() == if held is none { left } else { 0 }
  claim if held is none and fallback is none { left == 0 }
  claim result.expected_gain.denominator().value() == whole
  claim result.expected_gain.numerator().value()
    == payoff_after(wins, wins.size, whole)
      + left * (held?.value else fallback else 0)
      - spent(options, found) * whole

  possible = up_to_certainty(wins)
  total = common_denominator(options.size, possible)
  var shares = List.filled(options.size, Integer.from_int(0))
  var unseen_shares = List.filled(options.size, Integer.from_int(0))
  var gain = cost_so_far(options, found).mul(total).neg(), undecided = copy total
  for at, win in possible {
    invariant undecided.value() == undecided_after(wins, at, total.value())
    invariant divides_evenly(wins, at, total.value())
    invariant gain.value()
      == payoff_after(wins, at, total.value()) - spent(options, found) * total.value()
    invariant every option, share in shares {
      share.value() == share_after(wins, at, total.value(), option)
    }

    invariant every option, share in unseen_shares {
      share.value() == unseen_after(wins, at, total.value(), option)
    }

    invariant are_parts_of(unseen_shares, shares)
    invariant if at > 0 and is_certain(wins[at - 1]) { undecided.value() == 0 }
    invariant shares.size == options.size
    invariant shares.sum(share => share.value()) + undecided.value() == total.value()
    invariant undecided.value() >= 0 and every share in shares { share.value() >= 0 }

    // This is the product of the weights that the other options have left.
    others = divide_exactly(undecided, win.out_of)
    proof one_more_win(wins, at, total.value(), others.value())
    share = others.mul(win.weight)
    shares[win.option] = shares[win.option].add(share)
    if win.is_unseen {
      unseen_shares[win.option] = unseen_shares[win.option].add(share)
    }

    undecided = undecided.sub(share)
    gain = gain.add(others.mul(win.payoff))
  }

  proof nothing_after_certainty(wins, possible.size, wins.size, total.value())

  // This shows that the panic below is never reached.
  prove held is not none or fallback is not none or undecided.value() == 0
  if not undecided.is_zero() {
    value = held?.value else fallback else panic("with nothing in hand, some win is certain")
    gain = gain.add(undecided.mul_int(value))
  }

  if held is some(offer) {
    shares[offer.option] = shares[offer.option].add(undecided)
    undecided = Integer.from_int(0)
  }

  Forecast {
    expected_gain: Fraction.of(gain, total),
    shares,
    unseen_shares,
    walk_away_share: undecided,
    total,
  }
}

// Nothing after a certain win can happen, and leaving it out keeps the numbers short.
fn up_to_certainty(wins: [Win]) -> [Win] {
  claim result.size <= wins.size and result == wins[..result.size]
  claim (result.size > 0 and is_certain(wins[result.size - 1]))
    or (result.size == wins.size and every win in wins { not is_certain(win) })

  prove every win in wins { is_certain(win) == (win.weight == win.out_of) } by {
    win.weight.equals_by_value(win.out_of)
  }

  if wins.find_where(win => win.weight == win.out_of) is some(last) {
    wins[..last + 1]
  } else {
    wins
  }
}

// Multiplies the total weights of the options that can win.
fn common_denominator(option_count: Size, wins: [Win]) -> Integer {
  claim result.value() > 0

  var product = Integer.from_int(1), is_counted = List.filled(option_count, false)
  for win in wins {
    if not is_counted[win.option] { product = product.mul(win.out_of) }
    is_counted[win.option] = true
  }

  product
}

internal fn cost_so_far(options: [Option], found: [Int?]) -> Integer {
  proved require found.size == options.size
  claim result.value() == spent(options, found)

  var cost = Integer.from_int(0)
  for at, option in options {
    invariant cost.value()
      == range_list(0, at).sum(each => if found[each] is none { 0 } else { options[each].cost })

    if found[at] is not none { cost = cost.add_int(option.cost) }
  }

  cost
}
