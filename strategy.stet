// Every way to go through offers that expire, and the rule that none beats working backward. This
// is what makes `best_worth` the right thing for the search's claims to rest on.

import ./backward { Ratio, best_worth, better_of_each, worth_of_inspecting, worth_unseen }
import ./option { Option }
import ./table { Outcome, weight_of, weighted_value_of }

part proofs/optimal

// What to do at the next option. To settle is to take the better of the open offer and the
// fallback. After an inspection, there's a strategy for each row of the table, so a strategy may
// depend on all that it has seen.
pub spec type Strategy = settle | take_unseen | pass_over(Strategy) | inspect(List<Strategy>)

// Whether it keeps to the options that there are, and always ends with something to settle for.
pub spec fn can_follow(
  strategy: Strategy,
  options: [Option],
  at: Int,
  has_something: Bool,
) -> Bool {
  decreases options.size - at

  if not 0 <= at < options.size { return strategy is :settle and has_something }
  match strategy {
    :settle => has_something
    :take_unseen => options[at].can_take_unseen
    :pass_over(rest) => can_follow(rest, options, at + 1, has_something)
    :inspect(replies) => replies.size == options[at].outcomes.size
      and every reply in replies { can_follow(reply, options, at + 1, true) }
  }
}

// The product of the total weights of the options from `at` on.
pub spec fn scale_from(options: [Option], at: Int) -> Int {
  decreases options.size - at
  claim result > 0

  if not 0 <= at < options.size { return 1 }
  weight_of(options[at].outcomes) * scale_from(options, at + 1)
}

// What a strategy can expect to gain from option `at` on, times `scale_from(options, at)`.
pub spec fn gain_of(
  strategy: Strategy,
  options: [Option],
  at: Int,
  in_hand: Int?,
  fallback: Int?,
) -> Int {
  decreases options.size - at

  if not 0 <= at < options.size { return in_hand else 0 }
  table = options[at].outcomes
  match strategy {
    :settle => (in_hand else 0) * scale_from(options, at)
    :take_unseen => weighted_value_of(table) * scale_from(options, at + 1)
    :pass_over(rest) => weight_of(table) * gain_of(rest, options, at + 1, in_hand, fallback)
    :inspect(replies) => {
      found = range_list(0, min(table.size, replies.size)).sum(row => {
        table[row].weight
          * gain_of(replies[row], options, at + 1, better_of(table[row].value, fallback), fallback)
      })

      found - options[at].cost * scale_from(options, at)
    }
  }
}

spec fn better_of(offer: Int, fallback: Int?) -> Int { max(offer, fallback else offer) }

// No strategy gains more than the better of what's in hand and what working backward gives.
pub proof fn no_strategy_gains_more(
  strategy: Strategy,
  options: [Option],
  at: Int,
  in_hand: Int?,
  fallback: Int?,
) {
  require 0 <= at <= options.size and can_follow(strategy, options, at, in_hand is not none)
  decreases options.size - at
  claim is_within(
    gain_of(strategy, options, at, in_hand, fallback),
    scale_from(options, at),
    in_hand,
    best_worth(options, at, fallback),
  )

  if at < options.size {
    scale = scale_from(options, at + 1)
    going_on = best_worth(options, at + 1, fallback)
    table = options[at].outcomes
    match strategy {
      :settle => {}
      :take_unseen => taking_is_within(options, at, fallback)
      :pass_over(rest) => {
        no_strategy_gains_more(rest, options, at + 1, in_hand, fallback)
        passing_is_within(
          gain_of(rest, options, at + 1, in_hand, fallback),
          options,
          at,
          in_hand,
          fallback,
        )
      }
      :inspect(replies) => {
        gains = range_list(0, table.size).map(
          row => gain_of(
            replies[row],
            options,
            at + 1,
            better_of(table[row].value, fallback),
            fallback,
          )
        )
        prove every row in 0..table.size {
          is_within(gains[row], scale, better_of(table[row].value, fallback), going_on)
        } by {
          no_strategy_gains_more(
            replies[row],
            options,
            at + 1,
            better_of(table[row].value, fallback),
            fallback,
          )
        }

        prove gain_of(strategy, options, at, in_hand, fallback)
          == weighted(table, gains, table.size) - options[at].cost * scale_from(options, at)
        inspecting_is_within(gains, options, at, fallback)
      }
    }
  }
}

// Whether `gain / scale` is at most what's in hand, or at most what going on is worth.
pub spec fn is_within(gain: Int, scale: Int, in_hand: Int?, going_on: Ratio?) -> Bool {
  (in_hand is some(value) and gain <= value * scale)
    or (going_on is some(worth) and gain * worth.denominator <= worth.numerator * scale)
}
