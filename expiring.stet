// A search in which the options come in a fixed order, and an offer expires as soon as a later
// option is inspected. An option can be passed over for free, and the fallback never expires.

import big { Integer }
import ./backward {
  Ratio, accepted_prefix, accepted_value, accepted_weight, best_worth, chance_of_accepting,
  chance_of_reaching, is_as_good, is_equal, is_inspected, is_less, nothing_free_is_better,
  ratios_are_ordered, should_inspect, should_take_unseen, split_by_acceptance, worth_of_inspecting,
  worth_unseen,
}
import ./forecast {
  Forecast, Win, divides_evenly, is_certain, payoff_after, share_after, spent, tally,
  undecided_after, unit_of, unseen_after,
}
import ./fraction { Fraction }
import ./option { Option }
import ./search {
  Action, NothingToChoose, Offer, RecordError, ReviseError, check_inspected, check_uninspected,
}
import ./table { Outcome, weight_of }

part proofs/endings, proofs/plan

pub type ExpiringSearch {
  pub readonly options: List<Option>,
  // What walking away is worth. If it's none, some option has to be chosen.
  pub readonly fallback: Int?,
  // Each option's value, once it has been inspected.
  pub readonly found: List<Int?>,
  // What to do at each option. It doesn't depend on what was found before, which has expired.
  pub readonly plan: List<Step>,
  // The last offer that was recorded, which is the only one that's still open.
  latest: Offer?,
}
  claim @found.size == @options.size and (@options.size > 0 or @fallback is not none)
  claim @plan.size == @options.size and respects_fallback(@plan, @fallback)
  // The plan is the one that working backward gives.
  claim every at, step in @plan {
    is_best_step(step, @options[at], best_worth(@options, at + 1, @fallback))
  }
  claim if @latest is some(offer) {
    offer.option < @found.size and @found[offer.option] == offer.value
  }
  claim every at, value in @found {
    value is none or (@latest is some(offer) and at <= offer.option)
  }

// No offer below the fallback is accepted. With no fallback, the last option is always taken.
spec fn respects_fallback(plan: [Step], fallback: Int?) -> Bool {
  if fallback is some(value) {
    every step in plan { step.lowest_acceptable is some(lowest) and lowest >= value }
  } else {
    plan.size == 0 or plan[plan.size - 1].always_ends()
  }
}

spec fn Step.always_ends(self) -> Bool { not @is_passed_over() and @lowest_acceptable is none }
spec fn Step.is_passed_over(self) -> Bool { not @is_worth_inspecting and not @is_taken_unseen }

// An option is inspected or taken unseen just if that's best, and an offer is accepted just if it's
// as good as going on.
spec fn is_best_step(step: Step, option: Option, going_on: Ratio?) -> Bool {
  step.is_worth_inspecting == should_inspect(option, going_on)
    and step.is_taken_unseen == should_take_unseen(option, going_on)
    and is_best_bar(step.lowest_acceptable, going_on)
}

spec fn is_best_bar(lowest_acceptable: Int?, going_on: Ratio?) -> Bool {
  every offer: Int {
    is_as_good(offer, going_on)
      == if lowest_acceptable is some(lowest) { offer >= lowest } else { true }
  }
}

// At most one of the two flags is set. If neither is, the option is passed over.
pub data Step {
  is_worth_inspecting: Bool,
  is_taken_unseen: Bool = false,
  // The least offer that's as good as going on. It's none if every offer is.
  lowest_acceptable: Int?,
}

pub fn Step.accepts(self, value: Int) -> Bool {
  claim result == not (@lowest_acceptable is some(lowest) and value < lowest)

  reaches(value, @lowest_acceptable)
}

fn reaches(value: Int, bar: Int?) -> Bool {
  if bar is some(lowest) { value >= lowest } else { true }
}

// The options are listed in the order in which they come.
pub fn ExpiringSearch.new(take options: List<Option>, fallback: Int?) -> ExpiringSearch
    fails NothingToChoose {
  claim fails == ((old options).is_empty() and fallback is none)
  claim if succeeds {
    identical(result.options, old options) and result.fallback == fallback
  }

  claim if succeeds {
    every value in result.found { value is none }
  }

  if options.is_empty() and fallback is none { fail NothingToChoose {} }

  plan = plan_backward(options, fallback)
  found = List<Int?>.filled(options.size, none)
  ExpiringSearch { options, fallback, found, plan, latest: none }
}

spec fn is_at_least(worth: Fraction, whole: Int) -> Bool {
  whole * worth.denominator().value() <= worth.numerator().value()
}

// Starts at the last option, and keeps track of what it's worth to go on past the current one.
fn plan_backward(options: [Option], fallback: Int?) -> List<Step> {
  claim result.size == options.size and respects_fallback(result, fallback)
  claim every at, step in result {
    is_best_step(step, options[at], best_worth(options, at + 1, fallback))
  }

  var plan = List<Step>(), going_on = fallback.map(value => Fraction(value))
  for at, option in reverse options {
    invariant plan.size == options.size - at
    invariant as_ratio(going_on) == best_worth(options, at, fallback)
    invariant every done, step in plan {
      is_best_step(
        step,
        options[options.size - 1 - done],
        best_worth(options, options.size - done, fallback),
      )
    }

    invariant if fallback is some(value) {
      going_on is some(worth) and is_at_least(worth, value) and respects_fallback(plan, fallback)
    } else if plan.size == 0 {
      going_on is none
    } else {
      plan[0].always_ends()
    }

    lowest_acceptable = if going_on is some(worth) { round_up(worth) } else { none }
    win = win_from(at, option, lowest_acceptable)
    proof worth_by_best_bar(win, at, option, lowest_acceptable, as_ratio(going_on))
    proof nothing_free_is_better(options, at, fallback)
    decision = decide(option, win, going_on)
    plan.push(Step {
      is_worth_inspecting: decision is :inspect(_),
      is_taken_unseen: decision is :take_unseen(_),
      lowest_acceptable,
    })

    match take decision {
      :inspect(worth) | :take_unseen(worth) => going_on = worth
      :pass_over => {}
    }
  }

  plan.reverse()
  plan
}

// What to do at an option, and what that's worth. Passing it over is worth the same as going on.
type Decision = pass_over | take_unseen(Fraction) | inspect(Fraction)

// Picks the move that's worth most. A tie goes to passing over, and then to taking the option
// unseen, so each move here has to beat those below it. The Win is that of inspecting the option.
fn decide(option: Option, win: Win, going_on: Fraction?) -> Decision {
  proved require worth_of_win(win, as_ratio(going_on))
    == worth_of_inspecting(option, as_ratio(going_on))
  claim (result is :inspect(_)) == should_inspect(option, as_ratio(going_on))
  claim (result is :take_unseen(_)) == should_take_unseen(option, as_ratio(going_on))
  claim if result is :inspect(worth) {
    as_ratio(worth) == worth_of_inspecting(option, as_ratio(going_on))
  }

  claim if result is :take_unseen(worth) { as_ratio(worth) == worth_unseen(option) }

  unseen = if option.can_take_unseen { some(option.average()) } else { none }
  surplus = surplus_over(going_on, win)
  proof if as_ratio(going_on) is some(exact) { surplus_decides(win, exact) }
  if going_on is none or surplus.sign() > 0 {
    inspecting = with_surplus(going_on, surplus, win)
    prove as_ratio(inspecting) == worth_of_win(win, as_ratio(going_on))
    if beats(inspecting, unseen) { return :inspect(inspecting) }
  }

  if take unseen is some(worth) and beats(worth, going_on) { return :take_unseen(worth) }
  :pass_over
}

// A rival that's none is a move that can't be made.
fn beats(worth: Fraction, rival: Fraction?) -> Bool {
  if rival is some(other) { worth.compare(other) > 0 } else { true }
}

// Returns how much more it's worth to try for a Win than to go on at once, times the Win's `out_of`
// and the denominator of going on. Its sign compares the two without multiplying long fractions.
// With nothing to go on to, it's measured from 0.
fn surplus_over(going_on: Fraction?, win: Win) -> Integer {
  worth = going_on else return win.payoff
  worth.denominator().mul(win.payoff).sub(worth.numerator().mul(win.weight))
}

// Adds that surplus to going on, which gives what it's worth to try for the Win.
fn with_surplus(going_on: Fraction?, take surplus: Integer, win: Win) -> Fraction {
  worth = going_on else return Fraction.of(surplus, win.out_of)
  Fraction.of(worth.numerator().mul(win.out_of).add(surplus), worth.denominator().mul(win.out_of))
}

fn win_from(at: Size, option: Option, lowest_acceptable: Int?) -> Win {
  claim is_win_from(result, at, option, lowest_acceptable)
  claim if lowest_acceptable is none { is_certain(result) }

  accepted = option.top_outcomes(value => reaches(value, lowest_acceptable))
  proof accepted_prefix(option.outcomes, accepted.size, whole_as_ratio(lowest_acceptable))
  Win.on_sight(at, option, accepted)
}

// Going on is never worth more than the highest Int. But costs can take it below the lowest, and
// then this returns none, since every offer beats it.
fn round_up(worth: Fraction) -> Int? {
  claim every value: Int { reaches(value, result) == worth.is_reached_by(value) }
  claim every value: Int {
    if is_at_least(worth, value) { result is some(lowest) and lowest >= value }
  }

  whole = worth.numerator().div_rounded(worth.denominator(), :ceiling)
    else panic("a denominator is positive")
  if not whole.negative {
    return whole.to_int() else panic("no plan beats its best outcome")
  }

  whole.to_int()
}

// Whether it's too late to inspect or choose this option.
pub fn ExpiringSearch.has_expired(self, option: Int) -> Bool {
  claim result == any later, value in @found { later > option and value is not none }

  @latest is some(offer) and option < offer.option
}

pub fn ExpiringSearch.next_action(self) -> Action {
  claim never panics
  claim if result is :inspect(at) {
    at < @options.size and @found[at] is none and not @has_expired(at)
  }

  claim if result is :choose(at) {
    at < @options.size and @found[at] is not none and not @has_expired(at)
  }

  claim if result is :take_unseen(at) { @can_take_unseen(at) }

  // It doesn't settle for less than the average of an option that could be taken unseen.
  claim every at, option in @options {
    if result is not :inspect(_) and @can_take_unseen(at) {
      not is_less(@worth_of_ending(result), worth_unseen(option))
    }
  }

  // What's taken unseen is worth as much as the fallback, and more than the open offer.
  claim if result is :take_unseen(at) and whole_as_ratio(@fallback) is some(fallback) {
    not is_less(worth_unseen(@options[at]), fallback)
  }

  claim if result is :take_unseen(taken) {
    every at, found in @found {
      if found is some(value) and not @has_expired(at) {
        not is_as_good(value, worth_unseen(@options[taken]))
      }
    }
  }

  // It doesn't settle for less than the fallback, or walk away when there's none.
  claim if result is :choose(at) and @fallback is some(fallback) {
    @found[at] is some(value) and value >= fallback
  }

  claim if result is :walk_away { @fallback is not none }

  // It doesn't walk away from an open offer that's as good as the fallback.
  claim if result is :walk_away and @fallback is some(fallback) {
    every at, found in @found {
      if found is some(value) and not @has_expired(at) { value < fallback }
    }
  }

  // The open offer is chosen exactly when it's as good as going on.
  claim every at, found in @found {
    if found is some(value) and not @has_expired(at) {
      (result == :choose(at)) == is_as_good(value, best_worth(@options, at + 1, @fallback))
    }
  }

  // Otherwise it's about the first option to come that the plan doesn't pass over, if there is one.
  claim if result is :inspect(at) { @plan[at].is_worth_inspecting }
  claim if result is :take_unseen(at) { @plan[at].is_taken_unseen }
  claim every at, step in @plan {
    if not step.is_passed_over() and @found[at] is none and not @has_expired(at) {
      result is :choose(_) or (result is :inspect(next) | :take_unseen(next) and next <= at)
    }
  }

  proof nothing_free_is_better(@options, @first_to_come(), @fallback)
  if @accepted_offer() is some(offer) {
    proof accepted_beats_averages(@options, @first_to_come(), @fallback, offer.value)
    return :choose(offer.option)
  }

  for option in @first_to_come()..@options.size {
    if @plan[option].is_worth_inspecting { return :inspect(option) }
    proof passing_keeps_worth(self, @first_to_come(), option)
    if @plan[option].is_taken_unseen { return :take_unseen(option) }
  }

  proof passing_keeps_worth(self, @first_to_come(), @options.size)

  :walk_away
}

spec fn ExpiringSearch.can_take_unseen(self, at: Int) -> Bool {
  0 <= at < @options.size
    and @options[at].can_take_unseen
    and @found[at] is none
    and not @has_expired(at)
}

spec fn ExpiringSearch.worth_of_ending(self, action: Action) -> Ratio? {
  match action {
    :choose(at) if at < @found.size => whole_as_ratio(@found[at])
    :take_unseen(at) if at < @options.size => worth_unseen(@options[at])
    :walk_away => whole_as_ratio(@fallback)
    else => none
  }
}

fn ExpiringSearch.accepted_offer(self) -> Offer? {
  offer = try @latest
  if @plan[offer.option].accepts(offer.value) { offer } else { none }
}

fn ExpiringSearch.first_to_come(self) -> Size {
  claim result <= @options.size
  claim every at in 0..@options.size {
    (at >= result) == (@found[at] is none and not @has_expired(at))
  }

  if @latest is some(offer) { offer.option + 1 } else { 0 }
}

// Records what an inspection found, which makes every earlier option expire. The option needn't be
// the one that was advised, and the value needn't be in its table.
pub fn ExpiringSearch.record(edit self, option: Int, value: Int) fails RecordError {
  claim never panics
  claim succeeds
    == (0 <= option < @options.size
      and (old @found)[option] is none
      and not (old self).has_expired(option))
  claim if succeeds {
    @found == (old @found).with_item_at(option, some(value))
  } else {
    identical(self, old self)
  }

  claim identical(@options, old @options) and @fallback == old @fallback

  // A refusal gives the true reason.
  claim if fails :no_such_option(at) { at == option and not 0 <= at < @options.size }
  claim if fails :already_inspected(at) { at == option and @found.get(at) is some(some(_)) }
  claim if fails :expired(at) {
    at == option and @found.get(at) is some(none) and @has_expired(at)
  }

  check_uninspected(@found, option)
  if @has_expired(option) { fail RecordError.expired(option) }

  @found[option] = value
  @latest = Offer { option, value }
}

// Replaces the value of the offer that's still open, at no cost. The value needn't be in its table.
pub fn ExpiringSearch.revise(edit self, option: Int, value: Int) fails ReviseError {
  claim never panics
  claim succeeds
    == (0 <= option < @options.size
      and (old @found)[option] is not none
      and not (old self).has_expired(option))
  claim if succeeds {
    @found == (old @found).with_item_at(option, some(value))
  } else {
    identical(self, old self)
  }

  claim spent(@options, @found) == spent(old @options, old @found)
  claim identical(@options, old @options) and @fallback == old @fallback
  claim @plan == old @plan
  claim every at in 0..@options.size { @has_expired(at) == (old self).has_expired(at) }

  // One that's accepted is never ignored.
  claim if succeeds and is_as_good(value, best_worth(@options, option + 1, @fallback)) {
    @next_action() == :choose(option)
  }

  // A refusal gives the true reason.
  claim if fails :no_such_option(at) { at == option and not 0 <= at < @options.size }
  claim if fails :not_inspected(at) { at == option and @found.get(at) is some(none) }
  claim if fails :expired(at) {
    at == option and @found.get(at) is some(some(_)) and @has_expired(at)
  }

  check_inspected(@found, option)
  if @has_expired(option) { fail ReviseError.expired(option) }

  @found[option] = value
  @latest = Offer { option, value }
}

// Returns how the search will end if its advice is followed from here on.
pub fn ExpiringSearch.forecast(self) -> Forecast {
  claim result.option_count() == @options.size

  // An ending that can't happen has no chance.
  claim every at in 0..@options.size {
    if @has_expired(at) { result.share_of(at) == 0 }
  }

  claim if @fallback is none { result.share_of_walking_away() == 0 }
  claim every at in 0..@options.size {
    if not @can_take_unseen(at) { result.unseen_share_of(at) == 0 }
  }

  // All of an option's chance is unseen if that's the plan, and otherwise none of it is.
  claim every at, step in @plan {
    result.unseen_share_of(at)
      == if step.is_taken_unseen and @found[at] is none { result.share_of(at) } else { 0 }
  }

  // Once the advice is to choose, that ending is certain. Until then, each ending has the chance
  // that following the best plan gives it.
  spec total = result.total_share()
  claim if @next_action() is :choose(at) { result.share_of(at) == total }
  claim if @next_action() is not :choose(_) {
    every at in 0..@options.size {
      is_equal(
        result.share_of(at),
        total,
        chance_of_accepting(@options, @first_to_come(), at, @fallback),
      )
    }
  }

  claim if @next_action() is not :choose(_) {
    is_equal(
      result.share_of_walking_away(),
      total,
      chance_of_reaching(@options, @first_to_come(), @options.size, @fallback),
    )
  }

  // The gain is the better of the open offer and going on, less what's been spent.
  spec scale = result.expected_gain.denominator().value()
  spec gross = result.expected_gain.numerator().value() + spent(@options, @found) * scale
  claim if @next_action() is :choose(at) {
    @found[at] is some(value) and gross == value * scale
  } else {
    best_worth(@options, @first_to_come(), @fallback) is some(worth)
      and is_equal(gross, scale, worth)
  }

  if @accepted_offer() is some(offer) { return tally(@options, @found, [], offer, @fallback) }

  var wins = List<Win>()
  for at in @first_to_come()..@options.size {
    invariant wins.size == @wins_before(at) and @has_wins(wins, at)
    invariant if @fallback is none and at == @options.size and at > @first_to_come() {
      wins.size > 0 and is_certain(wins[wins.size - 1])
    }

    step = @plan[at]
    if step.is_worth_inspecting {
      win = win_from(at, @options[at], step.lowest_acceptable)
      proof worth_by_best_bar(
        win,
        at,
        @options[at],
        step.lowest_acceptable,
        best_worth(@options, at + 1, @fallback),
      )
      wins.push(win)
    } else if step.is_taken_unseen {
      wins.push(Win.unseen(at, @options[at]))
    }
  }

  forecast = tally(@options, @found, wins, none, @fallback)

  proof rest_of_gain(self, wins, forecast.total_share(), @first_to_come())
  proof reaching_is_undecided(self, wins, forecast.total_share(), @options.size)
  prove every at in 0..@options.size {
    is_equal(
      forecast.share_of(at),
      forecast.total_share(),
      chance_of_accepting(@options, @first_to_come(), at, @fallback),
    )
  } by {
    accepting_is_share(self, wins, forecast.total_share(), at)
  }

  prove every at, step in @plan {
    forecast.unseen_share_of(at)
      == if step.is_taken_unseen and at >= @first_to_come() { forecast.share_of(at) } else { 0 }
  } by {
    share_is_from_one_win(self, wins, forecast.total_share(), at, @plan.size)
  }

  forecast
}
