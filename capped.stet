// Forecasts a lasting search that follows Weitzman's plan, in which nothing is taken unseen.
//
// There are too many paths to walk. But cap each option's value at its threshold, and the option
// that this plan chooses is always the one whose capped value is highest. The expected net gain is
// the expected highest capped value too, since what a cap takes off is on average just the cost. So
// it's enough to go through the capped values once, from the highest down.

import big { Integer }
import ./forecast { Forecast, Win, is_certain, no_win_no_share, tally }
import ./fraction { Fraction }
import ./leader { takes_lead }
import ./option { Option }
import ./search { Offer }
import ./table { weight_of }

// `to_inspect` has the options that the plan may come to, in the order in which it inspects them.
internal fn tally_capped_values(
  options: [Option],
  found: [Int?],
  to_inspect: [Size],
  held: Offer?,
  fallback: Int?,
) -> Forecast {
  proved require found.size == options.size and every at in to_inspect { at < options.size }
  proved require held is not none or fallback is not none or to_inspect.size > 0
  claim every at in 0..options.size {
    result.share_of(at) == 0 or to_inspect.has(at) or held?.option == at
  }

  claim every at in 0..options.size { result.unseen_share_of(at) == 0 }

  // This is only for speed, once a search has stopped.
  if to_inspect.is_empty() { return tally(options, found, [], held, fallback) }

  var contenders = List<Contender>()
  for done, at in to_inspect {
    invariant every each in contenders {
      to_inspect.has(each.win.option) and not each.win.is_unseen
    }

    invariant if done > 0 and held is none and fallback is none {
      any each in contenders { is_certain(each.win) }
    }

    invariant if done == 0 { contenders.size == 0 }

    add_contenders(at, options[at], held, fallback, edit contenders)
  }

  // The sort is stable, so of equal offers, the one that's inspected first wins.
  contenders.sort_with((a, b) => a.beats(b))
  wins = contenders.map(each => each.win)

  forecast = tally(options, found, wins, held, fallback)
  prove every at in 0..options.size {
    if not to_inspect.has(at) and held?.option != at { forecast.share_of(at) == 0 }
  } by {
    no_win_no_share(wins, wins.size, forecast.total_share(), at)
  }

  forecast
}

type Contender { capped_value: Fraction, is_capped: Bool, win: Win }

// An offer that equals a threshold stops the search before that option is inspected.
fn Contender.beats(self, other: Contender) -> Bool {
  order = @capped_value.compare(other.capped_value)
  order > 0 or (order == 0 and other.is_capped and not @is_capped)
}

// Adds each capped value of an option that would beat what's in hand, from the highest down.
fn add_contenders(
  at: Size,
  option: Option,
  held: Offer?,
  fallback: Int?,
  edit contenders: List<Contender>,
) {
  spec earlier = old contenders
  claim contenders.size > earlier.size and every index, each in contenders {
    if index < earlier.size {
      identical(each, earlier[index])
    } else {
      each.win.option == at and not each.win.is_unseen
    }
  }

  claim if held is none and fallback is none { is_certain(contenders[contenders.size - 1].win) }

  capped = option.top_outcomes(value => option.threshold.is_at_most(value))
  on_sight = Win.on_sight(at, option, capped)
  var out_of = on_sight.out_of.sub(on_sight.weight)
  contenders.push(Contender { capped_value: option.threshold, is_capped: true, win: on_sight })

  for done, outcome in option.outcomes[capped.size..] {
    invariant out_of.value() == weight_of(option.outcomes[capped.size + done..])

    if not takes_lead(outcome.value, held, fallback) { break }
    weight = Integer.from_int(outcome.weight)
    win = Win { option: at, weight, out_of, payoff: outcome.weighted_value() }
    contenders.push(Contender { capped_value: Fraction(outcome.value), is_capped: false, win })
    out_of = out_of.sub(weight)
  }
}
