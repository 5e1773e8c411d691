// A search in which every offer stays available. The best plan is Weitzman's: inspect in order of
// threshold, and stop once the best value in hand reaches the next one. That isn't so while a
// marked option's average beats what's in hand, and then lookahead.stet finds the plan.

import ./capped { tally_capped_values }
import ./forecast { Forecast, cost_so_far, spent }
import ./leader {
  are_the_inspected, find_leader, is_at_most, is_first_of_equals, is_leader, takes_lead,
}
import ./lookahead { Candidate, best_plan, max_candidates }
import ./option { Option, is_worth_inspecting, reached_averages_are_lower }
import ./order { by_falling_threshold, is_threshold_order, lower_thresholds_are_reached }
import ./playout { play_out }
import ./search {
  Action, NothingToChoose, Offer, RecordError, ReviseError, check_inspected, check_uninspected,
}

pub data TooManyOptions { count: Size, limit: Size }

TooManyOptions is Shown {
  fn text(self) -> Text {
    "a lasting search with a marked option can have at most {@limit} options, and this has {@count}"
  }
}

pub type LastingSearch {
  pub readonly options: List<Option>,
  // What walking away is worth. If it's none, some option has to be chosen.
  pub readonly fallback: Int?,
  // Each option's value, once it has been inspected.
  pub readonly found: List<Int?>,
  // The inspected options, in the order in which they were recorded.
  recorded: List<Size>,
  // The offer to choose if the search stopped now, unless the fallback is better than all of them.
  leader: Offer?,
  // The options, with the highest threshold first.
  order: List<Size>,
  // The position in `order` of the first option that hasn't been inspected.
  next: Size,
  // Whether any option is marked as one that may be taken unseen.
  has_marks: Bool,
}
  claim @found.size == @options.size and (@options.size > 0 or @fallback is not none)
  claim is_threshold_order(@order, @options)
  claim @next <= @order.size and every at in 0..@next { @found[@order[at]] is not none }
  claim @next == @order.size or @found[@order[@next]] is none
  claim are_the_inspected(@recorded, @found)
  claim is_leader(@leader, @found, @fallback)
  claim if @leader is some(offer) { is_first_of_equals(offer, @recorded, @found) }
  claim @has_marks == any option in @options { option.can_take_unseen }
  claim not @has_marks or @options.size <= max_candidates

pub fn LastingSearch.new(take options: List<Option>, fallback: Int?) -> LastingSearch
    fails NothingToChoose | TooManyOptions {
  spec has_nothing = (old options).is_empty() and fallback is none
  spec has_too_many = (old options).size > 12 and (old options).any(each => each.can_take_unseen)
  claim fails == (has_nothing or has_too_many)
  claim if fails NothingToChoose {} { has_nothing }
  claim if fails TooManyOptions { count, limit } {
    has_too_many and count == (old options).size and limit == 12
  }

  claim if succeeds {
    identical(result.options, old options) and result.fallback == fallback
  }

  claim if succeeds {
    every value in result.found { value is none }
  }

  if options.is_empty() and fallback is none { fail NothingToChoose {} }

  has_marks = options.any(option => option.can_take_unseen)
  if has_marks and options.size > max_candidates {
    fail TooManyOptions { count: options.size, limit: max_candidates }
  }

  order = by_falling_threshold(options)
  found = List<Int?>.filled(options.size, none)
  LastingSearch { options, fallback, found, recorded: [], leader: none, order, next: 0, has_marks }
}

// Returns the best value that can be had without inspecting anything more, counting the fallback.
pub fn LastingSearch.in_hand(self) -> Int? {
  claim if result is some(best) {
    (@fallback == best or @found.has(best))
      and is_at_most(@fallback, best)
      and every value in @found { is_at_most(value, best) }
  } else {
    @fallback is none and every value in @found { value is none }
  }

  @leader?.value else @fallback
}

pub fn LastingSearch.next_action(self) -> Action {
  claim never panics
  claim terminates

  // It settles for what's in hand exactly when that reaches every remaining threshold, and every
  // remaining marked option's average.
  spec settles = result is :choose(_) | :walk_away
  claim settles == every at, option in @options {
    @found[at] is not none
      or (@in_hand() is some(best)
        and option.threshold.is_reached_by(best)
        and not (option.can_take_unseen and option.averages_above(best)))
  }

  // It never settles for that while an inspection would pay for itself.
  claim if settles and @in_hand() is some(best) {
    every at, option in @options {
      @found[at] is not none or not is_worth_inspecting(option.cost, option.outcomes, best)
    }
  }

  // What it asks for is new, and would pay for itself.
  claim if result is :inspect(next) { next < @options.size and @found[next] is none }
  claim if result is :inspect(next) and @in_hand() is some(best) {
    is_worth_inspecting(@options[next].cost, @options[next].outcomes, best)
  }

  // Unless a marked average beats what's in hand, it has the highest threshold that remains.
  spec marks_matter = any at in 0..@options.size { @beats_hand_unseen(at) }
  claim if result is :inspect(next) and not marks_matter {
    every at, option in @options {
      @found[at] is not none or not @options[next].threshold.is_below(option.threshold)
    }
  }

  // Of those with that threshold, it's the first that was listed.
  claim if result is :inspect(next) and not marks_matter {
    every at in 0..next {
      @found[at] is not none or @options[at].threshold.is_below(@options[next].threshold)
    }
  }

  // What it takes unseen is marked and uninspected, and its average beats what's in hand. No other
  // such option has a higher average, and of those with the same, it's the first that was listed.
  claim if result is :take_unseen(taken) { @beats_hand_unseen(taken) }
  claim if result is :take_unseen(taken) {
    every at, option in @options {
      if @can_take_unseen(at) {
        not option.has_higher_average(@options[taken])
          and (at >= taken or @options[taken].has_higher_average(option))
      }
    }
  }

  // What it settles for exists, and is the best that's in hand.
  claim if result is :choose(at) {
    at < @options.size and @found[at] is not none and @found[at] == @in_hand()
  }

  claim if result is :choose(at) { @leader is some(leader) and leader.option == at }
  claim if result is :choose(option) and @found[option] is some(value) {
    is_first_of_equals(Offer { option, value }, @recorded, @found)
  }

  claim if result is :walk_away { @fallback is not none and @fallback == @in_hand() }

  // It doesn't walk away from an offer that's as good as the fallback.
  claim if result is :walk_away and @fallback is some(fallback) {
    every found in @found {
      if found is some(value) { value < fallback }
    }
  }

  proof if @next < @order.size and @in_hand() is some(best) {
    lower_thresholds_are_reached(@options, @options[@order[@next]].threshold, best)
  }

  if @has_better_unseen() {
    candidates = @candidates()
    return match best_plan(candidates, @in_hand()).first_move() {
      :take_unseen(place) => {
        proof reached_averages_are_lower(@options, candidates[place].option, @in_hand())
        :take_unseen(candidates[place].at)
      }
      :inspect(place) => :inspect(candidates[place].at)
      :settle => panic("taking an option unseen beats what's in hand")
    }
  }

  if @order.get(@next) is some(option) and not @is_pointless(option) { return :inspect(option) }
  if @leader is some(offer) { :choose(offer.option) } else { :walk_away }
}

fn LastingSearch.is_pointless(self, option: Size) -> Bool {
  @in_hand() is some(value) and @options[option].is_pointless(value)
}

// Inspecting never lowers what's in hand, so if this is false, the plan can ignore the marks.
fn LastingSearch.has_better_unseen(self) -> Bool {
  claim result == any at in 0..@options.size { @beats_hand_unseen(at) }

  @has_marks and @order.any(at => @is_better_unseen(at))
}

spec fn LastingSearch.can_take_unseen(self, at: Int) -> Bool {
  0 <= at < @options.size and @options[at].can_take_unseen and @found[at] is none
}

spec fn LastingSearch.beats_hand_unseen(self, at: Int) -> Bool {
  @can_take_unseen(at) and @options[at].averages_above(@leader?.value else @fallback)
}

// Whether an option can be taken unseen, for more than what's in hand.
fn LastingSearch.is_better_unseen(self, at: Size) -> Bool {
  proved require at < @options.size
  claim result == @beats_hand_unseen(at)

  option = @options[at]
  option.can_take_unseen
    and @found[at] is none
    and not (@in_hand() is some(value) and option.average().is_at_most(value))
}

fn LastingSearch.candidates(self) -> List<Candidate> {
  claim result.size <= @options.size and every each in result { @is_candidate(each) }
  claim every at in 0..@options.size {
    if @beats_hand_unseen(at) {
      any each in result { each.at == at }
    }
  }

  var candidates = List<Candidate>()
  for done, at in @order {
    invariant candidates.size <= done and every each in candidates { @is_candidate(each) }
    invariant every earlier in @order[..done] {
      if @beats_hand_unseen(earlier) {
        any each in candidates { each.at == earlier }
      }
    }

    if @is_better_unseen(at) or (@found[at] is none and not @is_pointless(at)) {
      candidates.push(Candidate(at, @options[at], @leader, @fallback))
    }
  }

  candidates
}

spec fn LastingSearch.is_candidate(self, each: Candidate) -> Bool {
  (@is_contending(each.at) or @beats_hand_unseen(each.at))
    and identical(each.option, @options[each.at])
    and (@leader is not none
      or @fallback is not none
      or each.leading_count == each.option.outcomes.size)
}

// Records what an inspection found. The option needn't be the one that was advised, and the value
// needn't be in its table.
pub fn LastingSearch.record(edit self, option: Int, value: Int) fails RecordError {
  claim never panics
  claim succeeds == (0 <= option < @options.size and (old @found)[option] is none)
  claim if succeeds {
    @found == (old @found).with_item_at(option, some(value))
  } else {
    identical(self, old self)
  }

  claim identical(@options, old @options) and @fallback == old @fallback

  // A refusal gives the true reason.
  claim if fails :no_such_option(at) { at == option and not 0 <= at < @options.size }
  claim if fails :already_inspected(at) { at == option and @found.get(at) is some(some(_)) }
  claim never fails :expired(_)

  // Of equal offers, the one that was recorded first stays in the lead.
  claim if old @leader is some(leader) and value <= leader.value { @leader == old @leader }
  claim if succeeds { @recorded == old @recorded + [option] }

  check_uninspected(@found, option)

  if takes_lead(value, @leader, @fallback) { @leader = Offer { option, value } }
  @found[option] = value
  @recorded.push(option)
  while @next < @order.size and @found[@order[@next]] is not none {
    decreases @order.size - @next

    @next += 1
  }
}

// Replaces the value of an offer that was recorded, at no cost. The value needn't be in its table.
pub fn LastingSearch.revise(edit self, option: Int, value: Int) fails ReviseError {
  claim never panics
  claim succeeds == (0 <= option < @options.size and (old @found)[option] is not none)
  claim if succeeds {
    @found == (old @found).with_item_at(option, some(value))
  } else {
    identical(self, old self)
  }

  claim spent(@options, @found) == spent(old @options, old @found)
  claim identical(@options, old @options) and @fallback == old @fallback
  claim @recorded == old @recorded

  // One that's accepted is never ignored.
  claim if succeeds { @in_hand() is some(best) and best >= value }

  // A refusal gives the true reason.
  claim if fails :no_such_option(at) { at == option and not 0 <= at < @options.size }
  claim if fails :not_inspected(at) { at == option and @found.get(at) is some(none) }
  claim never fails :expired(_)

  check_inspected(@found, option)

  @found[option] = value
  if takes_lead(value, @leader, @fallback) {
    // No other offer equals it, so its own turn shows that it's the first.
    prove @recorded.find(option) is some(turn)
      and every at in @recorded[..turn] { @found[at] != value }
    @leader = Offer { option, value }
  } else if @leader is some(leader) and (leader.option == option or leader.value == value) {
    @leader = find_leader(@recorded, @found, @fallback)
  }
}

// Returns how the search will end if its advice is followed from here on. While the advice comes
// from looking ahead, playout.stet follows that plan. Otherwise the plan goes by thresholds alone,
// and capped.stet has a quicker way.
pub fn LastingSearch.forecast(self) -> Forecast {
  claim result.option_count() == @options.size

  // An ending that can't happen has no chance: choosing an offer that's been beaten or an option
  // that's worth neither inspecting nor taking unseen, taking one unseen that's unmarked or
  // inspected, or walking away from an offer that's as good as the fallback.
  claim every at in 0..@options.size {
    if not @can_still_win(at) { result.share_of(at) == 0 }
  }

  claim every at in 0..@options.size {
    if not @can_take_unseen(at) { result.unseen_share_of(at) == 0 }
  }

  claim if @fallback is none
      or any found in @found { found is some(value) and is_at_most(@fallback, value) } {
    result.share_of_walking_away() == 0
  }

  // Once the advice is to settle for what's in hand, that ending is certain, and so is the gain.
  claim if @next_action() is :choose(at) { result.share_of(at) == result.total_share() }
  claim if @next_action() is :walk_away { result.share_of_walking_away() == result.total_share() }
  claim if @next_action() is :choose(_) | :walk_away and @in_hand() is some(best) {
    result.expected_gain.numerator().value()
      == (best - spent(@options, @found)) * result.expected_gain.denominator().value()
  }

  if @has_better_unseen() {
    play_out(@options.size, @candidates(), @leader, @fallback, cost_so_far(@options, @found))
  } else {
    tally_capped_values(@options, @found, @options_to_inspect(), @leader, @fallback)
  }
}

// Returns the options that it would pay to inspect, with the highest threshold first.
fn LastingSearch.options_to_inspect(self) -> List<Size> {
  claim every at in result { @is_contending(at) }
  claim result.is_empty() == (@next == @order.size or @is_pointless(@order[@next]))

  var to_inspect = List<Size>()
  for done, at in @order[@next..] {
    invariant every each in to_inspect { @is_contending(each) }
    invariant to_inspect.is_empty() == (done == 0)
    invariant done == 0 or not @is_pointless(@order[@next])

    if @is_pointless(at) { break }
    if @found[at] is none { to_inspect.push(at) }
  }

  to_inspect
}

spec fn LastingSearch.can_still_win(self, at: Int) -> Bool {
  @is_contending(at) or @beats_hand_unseen(at) or (@leader is some(offer) and offer.option == at)
}

// Whether an option is yet to be inspected, and would pay for that.
spec fn LastingSearch.is_contending(self, at: Int) -> Bool {
  0 <= at < @options.size
    and @found[at] is none
    and if (@leader?.value else @fallback) is some(best) {
      is_worth_inspecting(@options[at].cost, @options[at].outcomes, best)
    } else {
      true
    }
}
