// A search in which every offer stays available. The best plan is Weitzman's: inspect in order of
// threshold, and stop once the best value in hand reaches the next one.

import big { Integer }
import ./forecast { Forecast, Win, tally }
import ./fraction { Fraction }
import ./option { Option }
import ./search { Action, NothingToChoose, Offer, RecordError, check_uninspected }

pub type LastingSearch {
  pub readonly options: List<Option>,
  // What walking away is worth. If it's none, some option has to be chosen.
  pub readonly fallback: Int?,
  // Each option's value, once it has been inspected.
  pub readonly found: List<Int?>,
  // The offer to choose if the search stopped now, unless the fallback is better than all of them.
  leader: Offer?,
  // The options, with the highest threshold first.
  order: List<Size>,
  // The position in `order` of the first option that hasn't been inspected.
  next: Size,
}

pub fn LastingSearch.new(take options: List<Option>, fallback: Int?) -> LastingSearch
    fails NothingToChoose {
  if options.is_empty() and fallback is none { fail NothingToChoose {} }

  order = by_falling_threshold(options)
  found = List<Int?>.filled(options.size, none)
  LastingSearch { options, fallback, found, leader: none, order, next: 0 }
}

// The sort is stable, so options with equal thresholds are inspected as they were listed.
fn by_falling_threshold(options: [Option]) -> List<Size> {
  var order = List<Size>.filled_by(options.size, option => option)
  order.sort_with((a, b) => options[a].threshold.compare(options[b].threshold) > 0)
  order
}

// Returns the best value that can be had without inspecting anything more, counting the fallback.
pub fn LastingSearch.in_hand(self) -> Int? { @leader?.value else @fallback }

// A new offer loses a tie with an earlier one, and wins a tie with the fallback.
fn LastingSearch.would_lead(self, value: Int) -> Bool {
  if @leader is some(leader) { return value > leader.value }
  if @fallback is some(fallback) { value >= fallback } else { true }
}

pub fn LastingSearch.next_action(self) -> Action {
  if @order.get(@next) is some(option) and not @is_pointless(option) { return :inspect(option) }
  if @leader is some(offer) { :choose(offer.option) } else { :walk_away }
}

fn LastingSearch.is_pointless(self, option: Size) -> Bool {
  @in_hand() is some(value) and @options[option].is_pointless(value)
}

// Records what an inspection found. The option needn't be the one that was advised, and the value
// needn't be in its table.
pub fn LastingSearch.record(edit self, option: Int, value: Int) fails RecordError {
  check_uninspected(@found, option)

  @found[option] = value
  if @would_lead(value) { @leader = Offer { option, value } }
  while @next < @order.size and @found[@order[@next]] is not none { @next += 1 }
}

// Returns how the search will end if its advice is followed from here on.
//
// There are too many paths to walk. But cap each option's value at its threshold, and the option
// that's chosen is always the one whose capped value is highest. The expected net gain is the
// expected highest capped value too, since what a cap takes off is on average just the cost. So
// it's enough to go through the capped values once, from the highest down.
pub fn LastingSearch.forecast(self) -> Forecast {
  var contenders = List<Contender>()
  for option in @order[@next..] {
    if @is_pointless(option) { break }
    if @found[option] is none { @add_contenders(option, edit contenders) }
  }

  // The sort is stable, so of equal offers, the one that's inspected first wins.
  contenders.sort_with((a, b) => a.beats(b))
  tally(@options, @found, contenders.map(each => each.win), @leader, @fallback)
}

type Contender { capped_value: Fraction, is_capped: Bool, win: Win }

// An offer that equals a threshold stops the search before that option is inspected.
fn Contender.beats(self, other: Contender) -> Bool {
  order = @capped_value.compare(other.capped_value)
  order > 0 or (order == 0 and other.is_capped and not @is_capped)
}

// Adds each capped value of an option that would beat what's in hand, from the highest down.
fn LastingSearch.add_contenders(self, at: Size, edit contenders: List<Contender>) {
  option = @options[at]
  capped = option.top_outcomes(value => option.threshold.is_at_most(value))
  on_sight = Win.on_sight(at, option, capped)
  var out_of = on_sight.out_of.sub(on_sight.weight)
  contenders.push(Contender { capped_value: option.threshold, is_capped: true, win: on_sight })

  for outcome in option.outcomes[capped.size..] {
    if not @would_lead(outcome.value) { break }
    weight = Integer.from_int(outcome.weight)
    win = Win { option: at, weight, out_of, payoff: outcome.weighted_value() }
    contenders.push(Contender { capped_value: Fraction(outcome.value), is_capped: false, win })
    out_of = out_of.sub(weight)
  }
}
