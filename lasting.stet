// A search in which every offer stays available. This file keeps its state, and its advice and
// forecast are in lasting_advice.stet.

import ./capped { tally_capped_values }
import ./forecast { Forecast, cost_so_far, spent }
import ./leader {
  are_the_inspected, find_leader, is_at_most, is_first_of_equals, is_leader, takes_lead,
}
import ./lookahead { Candidate, best_plan, max_candidates }
import ./option { Option, is_worth_inspecting, reached_averages_are_lower }
import ./order { by_falling_threshold, is_threshold_order, lower_thresholds_are_reached }
import ./playout { play_out }
import ./search {
  Action, NothingToChoose, Offer, RecordError, ReviseError, check_inspected, check_uninspected,
}

part lasting_advice

pub data TooManyOptions { count: Size, limit: Size }

TooManyOptions is Shown {
  fn text(self) -> Text {
    "a lasting search with a marked option can have at most {@limit} options, and this has {@count}"
  }
}

pub type LastingSearch {
  pub readonly options: List<Option>,
  // What walking away is worth. If it's none, some option has to be chosen.
  pub readonly fallback: Int?,
  // Each option's value, once it has been inspected.
  pub readonly found: List<Int?>,
  // The inspected options, in the order in which they were recorded.
  recorded: List<Size>,
  // The offer to choose if the search stopped now, unless the fallback is better than all of them.
  leader: Offer?,
  // The options, with the highest threshold first.
  order: List<Size>,
  // The position in `order` of the first option that hasn't been inspected.
  next: Size,
  // Whether any option is marked as one that may be taken unseen.
  has_marks: Bool,
}
  claim @found.size == @options.size and (@options.size > 0 or @fallback is not none)
  claim is_threshold_order(@order, @options)
  claim @next <= @order.size and every at in 0..@next { @found[@order[at]] is not none }
  claim @next == @order.size or @found[@order[@next]] is none
  claim are_the_inspected(@recorded, @found)
  claim is_leader(@leader, @found, @fallback)
  claim if @leader is some(offer) { is_first_of_equals(offer, @recorded, @found) }
  claim @has_marks == any option in @options { option.can_take_unseen }
  claim not @has_marks or @options.size <= max_candidates

pub fn LastingSearch.new(take options: List<Option>, fallback: Int?) -> LastingSearch
    fails NothingToChoose | TooManyOptions {
  spec has_nothing = (old options).is_empty() and fallback is none
  spec has_too_many = (old options).size > 12 and (old options).any(each => each.can_take_unseen)
  claim fails == (has_nothing or has_too_many)
  claim if fails NothingToChoose {} { has_nothing }
  claim if fails TooManyOptions { count, limit } {
    has_too_many and count == (old options).size and limit == 12
  }

  claim if succeeds {
    identical(result.options, old options) and result.fallback == fallback
  }

  claim if succeeds {
    every value in result.found { value is none }
  }

  if options.is_empty() and fallback is none { fail NothingToChoose {} }

  has_marks = options.any(option => option.can_take_unseen)
  if has_marks and options.size > max_candidates {
    fail TooManyOptions { count: options.size, limit: max_candidates }
  }

  order = by_falling_threshold(options)
  found = List<Int?>.filled(options.size, none)
  LastingSearch { options, fallback, found, recorded: [], leader: none, order, next: 0, has_marks }
}

// Returns the best of the recorded offers and the fallback. Taking a marked option unseen may be
// worth more.
pub fn LastingSearch.in_hand(self) -> Int? {
  claim if result is some(best) {
    (@fallback == best or @found.has(best))
      and is_at_most(@fallback, best)
      and every value in @found { is_at_most(value, best) }
  } else {
    @fallback is none and every value in @found { value is none }
  }

  @leader?.value else @fallback
}

// Records what an inspection found. The option needn't be the one that was advised, and the value
// needn't be in its table.
pub fn LastingSearch.record(edit self, option: Int, value: Int) fails RecordError {
  claim never panics
  claim succeeds == (0 <= option < @options.size and (old @found)[option] is none)
  claim if succeeds {
    @found == (old @found).with_item_at(option, some(value))
  } else {
    identical(self, old self)
  }

  claim identical(@options, old @options) and @fallback == old @fallback

  // A refusal gives the true reason.
  claim if fails :no_such_option(at) { at == option and not 0 <= at < @options.size }
  claim if fails :already_inspected(at) { at == option and @found.get(at) is some(some(_)) }
  claim never fails :expired(_)

  // Of equal offers, the one that was recorded first stays in the lead.
  claim if old @leader is some(leader) and value <= leader.value { @leader == old @leader }
  claim if succeeds { @recorded == old @recorded + [option] }

  check_uninspected(@found, option)

  if takes_lead(value, @leader, @fallback) { @leader = Offer { option, value } }
  @found[option] = value
  @recorded.push(option)
  while @next < @order.size and @found[@order[@next]] is not none {
    decreases @order.size - @next

    @next += 1
  }
}

// Replaces the value of an offer that was recorded, at no cost. The value needn't be in its table.
pub fn LastingSearch.revise(edit self, option: Int, value: Int) fails ReviseError {
  claim never panics
  claim succeeds == (0 <= option < @options.size and (old @found)[option] is not none)
  claim if succeeds {
    @found == (old @found).with_item_at(option, some(value))
  } else {
    identical(self, old self)
  }

  claim spent(@options, @found) == spent(old @options, old @found)
  claim identical(@options, old @options) and @fallback == old @fallback
  claim @recorded == old @recorded

  // One that's accepted is never ignored.
  claim if succeeds { @in_hand() is some(best) and best >= value }

  // A refusal gives the true reason.
  claim if fails :no_such_option(at) { at == option and not 0 <= at < @options.size }
  claim if fails :not_inspected(at) { at == option and @found.get(at) is some(none) }
  claim never fails :expired(_)

  check_inspected(@found, option)

  @found[option] = value
  if takes_lead(value, @leader, @fallback) {
    // No other offer equals it, so its own turn shows that it's the first.
    prove @recorded.find(option) is some(turn)
      and every at in @recorded[..turn] { @found[at] != value }
    @leader = Offer { option, value }
  } else if @leader is some(leader) and (leader.option == option or leader.value == value) {
    @leader = find_leader(@recorded, @found, @fallback)
  }
}
