// What a lasting search advises, and how following that will end. The best plan is Weitzman's:
// inspect in order of threshold, and stop once the best value in hand reaches the next one. That
// isn't so while a marked option's average beats what's in hand, and then lookahead.stet finds the
// plan.

part of lasting

pub fn LastingSearch.next_action(self) -> Action {
  claim never panics
  claim terminates

  // It settles for what's in hand exactly when that reaches every remaining threshold, and every
  // remaining marked option's average.
  spec settles = result is :choose(_) | :walk_away
  claim settles == every at, option in @options {
    @found[at] is not none
      or (@in_hand() is some(best)
        and option.threshold.is_reached_by(best)
        and not (option.can_take_unseen and option.averages_above(best)))
  }

  // It never settles for that while an inspection would pay for itself.
  claim if settles and @in_hand() is some(best) {
    every at, option in @options {
      @found[at] is not none or not is_worth_inspecting(option.cost, option.outcomes, best)
    }
  }

  // What it asks for is new, and would pay for itself.
  claim if result is :inspect(next) { next < @options.size and @found[next] is none }
  claim if result is :inspect(next) and @in_hand() is some(best) {
    is_worth_inspecting(@options[next].cost, @options[next].outcomes, best)
  }

  // Unless a marked average beats what's in hand, it has the highest threshold that remains.
  spec marks_matter = any at in 0..@options.size { @pays_to_take_unseen(at) }
  claim if result is :inspect(next) and not marks_matter {
    every at, option in @options {
      @found[at] is not none or not @options[next].threshold.is_below(option.threshold)
    }
  }

  // Of those with that threshold, it's the first that was listed.
  claim if result is :inspect(next) and not marks_matter {
    every at in 0..next {
      @found[at] is not none or @options[at].threshold.is_below(@options[next].threshold)
    }
  }

  // What it takes unseen is marked and uninspected, and its average beats what's in hand. No other
  // such option has a higher average, and of those with the same, it's the first that was listed.
  claim if result is :take_unseen(taken) { @pays_to_take_unseen(taken) }
  claim if result is :take_unseen(taken) {
    every at, option in @options {
      if @can_take_unseen(at) {
        not option.has_higher_average(@options[taken])
          and (at >= taken or @options[taken].has_higher_average(option))
      }
    }
  }

  // What it settles for exists, and is the best that's in hand.
  claim if result is :choose(at) {
    at < @options.size and @found[at] is not none and @found[at] == @in_hand()
  }

  claim if result is :choose(at) { @leader is some(leader) and leader.option == at }
  claim if result is :choose(option) and @found[option] is some(value) {
    is_first_of_equals(Offer { option, value }, @recorded, @found)
  }

  claim if result is :walk_away { @fallback is not none and @fallback == @in_hand() }

  // It doesn't walk away from an offer that's as good as the fallback.
  claim if result is :walk_away and @fallback is some(fallback) {
    every found in @found {
      if found is some(value) { value < fallback }
    }
  }

  proof if @next < @order.size and @in_hand() is some(best) {
    lower_thresholds_are_reached(@options, @options[@order[@next]].threshold, best)
  }

  if @needs_lookahead() {
    candidates = @candidates()
    return match best_plan(candidates, @in_hand()).first_move() {
      :take_unseen(place) => {
        proof reached_averages_are_lower(@options, candidates[place].option, @in_hand())
        :take_unseen(candidates[place].at)
      }
      :inspect(place) => :inspect(candidates[place].at)
      :settle => panic("taking an option unseen beats what's in hand")
    }
  }

  if @order.get(@next) is some(option) and @threshold_beats_hand(option) { return :inspect(option) }
  if @leader is some(offer) { :choose(offer.option) } else { :walk_away }
}

// Returns how the search will end if its advice is followed from here on. While the advice comes
// from looking ahead, playout.stet follows that plan. Otherwise the plan goes by thresholds alone,
// and capped.stet has a quicker way.
pub fn LastingSearch.forecast(self) -> Forecast {
  claim result.option_count() == @options.size

  // An ending that can't happen has no chance: choosing an offer that's been beaten or an option
  // that's worth neither inspecting nor taking unseen, taking one unseen that's unmarked or
  // inspected, or walking away from an offer that's as good as the fallback.
  claim every at in 0..@options.size {
    if not @may_end_with(at) { result.share_of(at) == 0 }
  }

  claim every at in 0..@options.size {
    if not @can_take_unseen(at) { result.unseen_share_of(at) == 0 }
  }

  claim if @fallback is none
      or any found in @found { found is some(value) and is_at_most(@fallback, value) } {
    result.share_of_walking_away() == 0
  }

  // Once the advice is to settle for what's in hand, that ending is certain, and so is the gain.
  claim if @next_action() is :choose(at) { result.share_of(at) == result.total_share() }
  claim if @next_action() is :walk_away { result.share_of_walking_away() == result.total_share() }
  claim if @next_action() is :choose(_) | :walk_away and @in_hand() is some(best) {
    result.expected_gain.numerator().value()
      == (best - spent(@options, @found)) * result.expected_gain.denominator().value()
  }

  if @needs_lookahead() {
    play_out(@options.size, @candidates(), @leader, @fallback, cost_so_far(@options, @found))
  } else {
    tally_capped_values(@options, @found, @options_to_inspect(), @leader, @fallback)
  }
}

// Returns the options that it would pay to inspect, with the highest threshold first.
fn LastingSearch.options_to_inspect(self) -> List<Size> {
  claim every at in result { @pays_to_inspect(at) }
  claim (result.size > 0) == (@next < @order.size and @pays_to_inspect(@order[@next]))

  var to_inspect = List<Size>()
  for done, at in @order[@next..] {
    invariant every each in to_inspect { @pays_to_inspect(each) }
    invariant to_inspect.is_empty() == (done == 0)
    invariant done == 0 or @threshold_beats_hand(@order[@next])

    if not @threshold_beats_hand(at) { break }
    if @found[at] is none { to_inspect.push(at) }
  }

  to_inspect
}

// Returns the options that it would pay to inspect or to take unseen, in the same order.
fn LastingSearch.candidates(self) -> List<Candidate> {
  claim result.size <= @options.size and every each in result { @is_valid_candidate(each) }
  claim every at in 0..@options.size {
    if @pays_to_take_unseen(at) {
      any each in result { each.at == at }
    }
  }

  var candidates = List<Candidate>()
  for done, at in @order {
    invariant candidates.size <= done and every each in candidates { @is_valid_candidate(each) }
    invariant every earlier in @order[..done] {
      if @pays_to_take_unseen(earlier) {
        any each in candidates { each.at == earlier }
      }
    }

    if @unseen_average_beats_hand(at) or (@found[at] is none and @threshold_beats_hand(at)) {
      candidates.push(Candidate(at, @options[at], @leader, @fallback))
    }
  }

  candidates
}

// Inspecting never lowers what's in hand, so if this is false, the plan can ignore the marks.
fn LastingSearch.needs_lookahead(self) -> Bool {
  claim result == any at in 0..@options.size { @pays_to_take_unseen(at) }

  @has_marks and @order.any(at => @unseen_average_beats_hand(at))
}

fn LastingSearch.unseen_average_beats_hand(self, at: Size) -> Bool {
  proved require at < @options.size
  claim result == @pays_to_take_unseen(at)

  option = @options[at]
  option.can_take_unseen
    and @found[at] is none
    and not (@in_hand() is some(value) and option.average().is_at_most(value))
}

// This doesn't ask whether the option has been inspected.
fn LastingSearch.threshold_beats_hand(self, at: Size) -> Bool {
  not (@in_hand() is some(value) and @options[at].is_pointless(value))
}

// The rest of this file has the terms that the claims use. A move "pays" if it can still be made,
// and is expected to gain more than settling for what's in hand.

spec fn LastingSearch.pays_to_inspect(self, at: Int) -> Bool {
  0 <= at < @options.size
    and @found[at] is none
    and if (@leader?.value else @fallback) is some(best) {
      is_worth_inspecting(@options[at].cost, @options[at].outcomes, best)
    } else {
      true
    }
}

spec fn LastingSearch.pays_to_take_unseen(self, at: Int) -> Bool {
  @can_take_unseen(at) and @options[at].averages_above(@leader?.value else @fallback)
}

spec fn LastingSearch.can_take_unseen(self, at: Int) -> Bool {
  0 <= at < @options.size and @options[at].can_take_unseen and @found[at] is none
}

spec fn LastingSearch.may_end_with(self, at: Int) -> Bool {
  @pays_to_inspect(at)
    or @pays_to_take_unseen(at)
    or (@leader is some(offer) and offer.option == at)
}

// Whether some move pays on a candidate's option, and the candidate is true to that option. With
// nothing in hand, all of its rows have to lead.
spec fn LastingSearch.is_valid_candidate(self, each: Candidate) -> Bool {
  (@pays_to_inspect(each.at) or @pays_to_take_unseen(each.at))
    and identical(each.option, @options[each.at])
    and (@leader is not none
      or @fallback is not none
      or each.leading_count == each.option.outcomes.size)
}
