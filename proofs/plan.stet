// Why the plan that's computed is the one that working backward gives.

part of expiring

spec fn as_ratio(fraction: Fraction?) -> Ratio? {
  known = fraction else return none
  Ratio { numerator: known.numerator().value(), denominator: known.denominator().value() }
}

spec fn whole_as_ratio(whole: Int?) -> Ratio? {
  if whole is some(known) { Ratio { numerator: known, denominator: 1 } } else { none }
}

// Whether this is the Win in which an option is inspected, and chosen if its offer reaches a bar.
spec fn is_win_from(win: Win, at: Int, option: Option, bar: Int?) -> Bool {
  is_win_over(win, at, option, whole_as_ratio(bar))
}

spec fn is_win_over(win: Win, at: Int, option: Option, going_on: Ratio?) -> Bool {
  weight = weight_of(option.outcomes)
  win.option == at
    and not win.is_unseen
    and win.out_of.value() == weight
    and win.weight.value() == accepted_weight(option.outcomes, going_on)
    and win.payoff.value() == accepted_value(option.outcomes, going_on) - option.cost * weight
}

spec fn is_unseen_win(win: Win, at: Int, option: Option) -> Bool {
  win.option == at
    and win.is_unseen
    and is_certain(win)
    and worth_of_win(win, none) == worth_unseen(option)
}

// What it's worth to try for a Win, and go on if it doesn't come true.
spec fn worth_of_win(win: Win, going_on: Ratio?) -> Ratio {
  worth = going_on
    else return Ratio { numerator: win.payoff.value(), denominator: win.out_of.value() }
  Ratio {
    numerator: win.payoff.value() * worth.denominator
      + (win.out_of.value() - win.weight.value()) * worth.numerator,
    denominator: win.out_of.value() * worth.denominator,
  }
}

proof fn same_rows_accepted(table: [Outcome], bar: Int?, going_on: Ratio?) {
  require is_best_bar(bar, going_on)
  claim accepted_weight(table, whole_as_ratio(bar)) == accepted_weight(table, going_on)
  claim accepted_value(table, whole_as_ratio(bar)) == accepted_value(table, going_on)

  if table.size > 0 { same_rows_accepted(table[..table.size - 1], bar, going_on) }
}

proof fn worth_by_best_bar(win: Win, at: Int, option: Option, bar: Int?, going_on: Ratio?) {
  require is_win_from(win, at, option, bar) and is_best_bar(bar, going_on)
  claim is_win_over(win, at, option, going_on)
  claim worth_of_win(win, going_on) == worth_of_inspecting(option, going_on)

  same_rows_accepted(option.outcomes, bar, going_on)
  win_is_worth_inspecting(win, at, option, going_on)
}

proof fn win_is_worth_inspecting(win: Win, at: Int, option: Option, going_on: Ratio?) {
  require is_win_over(win, at, option, going_on)
  claim worth_of_win(win, going_on) == worth_of_inspecting(option, going_on)

  if going_on is some(worth) { split_by_acceptance(option.outcomes, worth) }
}

proof fn surplus_decides(win: Win, going_on: Ratio) {
  require going_on.denominator > 0
  claim is_less(going_on, worth_of_win(win, going_on))
    == (going_on.denominator * win.payoff.value() > going_on.numerator * win.weight.value())
}

// Passing over the options that the plan does leaves going on worth the same.
proof fn passing_keeps_worth(search: ExpiringSearch, from: Int, end: Int) {
  require 0 <= from <= end <= search.plan.size
  require every at in from..end { search.plan[at].is_passed_over() }
  decreases end - from
  claim best_worth(search.options, from, search.fallback)
    == best_worth(search.options, end, search.fallback)

  if from < end { passing_keeps_worth(search, from + 1, end) }
}

proof fn accepted_beats_averages(options: [Option], from: Int, fallback: Int?, offer: Int) {
  require 0 <= from <= options.size and is_as_good(offer, best_worth(options, from, fallback))
  claim every at in from..options.size {
    if options[at].can_take_unseen {
      not is_less(whole_as_ratio(offer), worth_unseen(options[at]))
    }
  } by {
    nothing_free_is_better(options, from, fallback)
    if best_worth(options, from, fallback) is some(going_on) {
      ratios_are_ordered(whole_as_ratio(offer), worth_unseen(options[at]), going_on)
    }
  }
}
