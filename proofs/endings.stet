// Why an expiring search's forecast has the chances and the gain that working backward gives.

part of expiring

// How many options the plan doesn't pass over from the first to come up to `at`, which is where the
// Win of option `at` is in the list.
spec fn ExpiringSearch.wins_before(self, at: Int) -> Int {
  decreases at
  claim result >= 0

  if not @first_to_come() < at <= @plan.size { return 0 }
  @wins_before(at - 1) + if @plan[at - 1].is_passed_over() { 0 } else { 1 }
}

// Whether the list begins with a Win for each option before `end` that isn't passed over.
spec fn ExpiringSearch.has_wins(self, wins: [Win], end: Int) -> Bool {
  end <= @plan.size and every at in @first_to_come()..end {
    if @plan[at].is_worth_inspecting {
      @wins_before(at) < wins.size
        and is_win_over(
          wins[@wins_before(at)],
          at,
          @options[at],
          best_worth(@options, at + 1, @fallback),
        )
    } else if @plan[at].is_taken_unseen {
      @wins_before(at) < wins.size and is_unseen_win(wins[@wins_before(at)], at, @options[at])
    } else {
      true
    }
  }
}

// The wins that a forecast is made from, with a total that they divide evenly.
spec fn ExpiringSearch.is_tallied(self, wins: [Win], total: Int) -> Bool {
  @has_wins(wins, @plan.size)
    and wins.size == @wins_before(@plan.size)
    and divides_evenly(wins, wins.size, total)
}

proof fn reaching_is_undecided(search: ExpiringSearch, wins: [Win], total: Int, at: Int) {
  require search.is_tallied(wins, total) and search.first_to_come() <= at <= search.plan.size
  decreases at
  claim is_equal(
    undecided_after(wins, search.wins_before(at), total),
    total,
    chance_of_reaching(search.options, search.first_to_come(), at, search.fallback),
  )

  if at > search.first_to_come() {
    reaching_is_undecided(search, wins, total, at - 1)
    if search.plan[at - 1].is_worth_inspecting {
      index = search.wins_before(at - 1)
      win = wins[index]
      unit = unit_of(wins, index, total)
      before = chance_of_reaching(search.options, search.first_to_come(), at - 1, search.fallback)
      turned_down = win.out_of.value() - win.weight.value()

      part_of_chance(unit, win.out_of.value(), turned_down, total, before)
    }
  }
}

proof fn part_of_chance(unit: Int, out_of: Int, weight: Int, total: Int, chance: Ratio) {
  require is_equal(unit * out_of, total, chance)
  claim is_equal(unit * weight, total, Ratio {
    numerator: chance.numerator * weight,
    denominator: chance.denominator * out_of,
  })
}

// An option has one Win at most, so that's all of its share.
proof fn share_is_from_one_win(
  search: ExpiringSearch,
  wins: [Win],
  total: Int,
  option: Int,
  end: Int,
) {
  require search.is_tallied(wins, total) and search.first_to_come() <= end <= search.plan.size
  decreases end
  claim share_after(wins, search.wins_before(end), total, option)
    == if search.first_to_come() <= option < end and not search.plan[option].is_passed_over() {
      unit_of(wins, search.wins_before(option), total)
        * wins[search.wins_before(option)].weight.value()
    } else {
      0
    }

  claim unseen_after(wins, search.wins_before(end), total, option)
    == if search.first_to_come() <= option < end and search.plan[option].is_taken_unseen {
      share_after(wins, search.wins_before(end), total, option)
    } else {
      0
    }

  if end > search.first_to_come() { share_is_from_one_win(search, wins, total, option, end - 1) }
}

proof fn accepting_is_share(search: ExpiringSearch, wins: [Win], total: Int, at: Int) {
  require search.is_tallied(wins, total) and 0 <= at < search.plan.size
  claim is_equal(
    share_after(wins, wins.size, total, at),
    total,
    chance_of_accepting(search.options, search.first_to_come(), at, search.fallback),
  )

  share_is_from_one_win(search, wins, total, at, search.plan.size)
  if at >= search.first_to_come() { reaching_is_undecided(search, wins, total, at) }
  if at >= search.first_to_come() and search.plan[at].is_worth_inspecting {
    index = search.wins_before(at)
    win = wins[index]
    reaching = chance_of_reaching(search.options, search.first_to_come(), at, search.fallback)

    part_of_chance(
      unit_of(wins, index, total),
      win.out_of.value(),
      win.weight.value(),
      total,
      reaching,
    )
  }
}

// What the wins from some option on add to the gain is what going on from there is worth, times the
// chance of getting there.
proof fn rest_of_gain(search: ExpiringSearch, wins: [Win], total: Int, at: Int) {
  require search.is_tallied(wins, total) and search.first_to_come() <= at <= search.plan.size
  require search.fallback is not none or undecided_after(wins, wins.size, total) == 0
  decreases search.plan.size - at
  claim if best_worth(search.options, at, search.fallback) is some(worth) {
    is_equal(
      search.gain_from(wins, total, at),
      undecided_after(wins, search.wins_before(at), total),
      worth,
    )
  } else {
    search.gain_from(wins, total, at) == 0
  }

  if at < search.plan.size {
    rest_of_gain(search, wins, total, at + 1)
    going_on = best_worth(search.options, at + 1, search.fallback)
    if search.plan[at].is_worth_inspecting {
      index = search.wins_before(at)
      win = wins[index]
      unit = unit_of(wins, index, total)
      win_is_worth_inspecting(win, at, search.options[at], going_on)
      prove best_worth(search.options, at, search.fallback) == worth_of_win(win, going_on)
      prove undecided_after(wins, index, total) == unit * win.out_of.value()
      prove undecided_after(wins, index + 1, total)
        == unit * (win.out_of.value() - win.weight.value())
      prove search.gain_from(wins, total, at)
        == unit * win.payoff.value() + search.gain_from(wins, total, at + 1)
    } else if search.plan[at].is_taken_unseen {
      index = search.wins_before(at)
      unit = unit_of(wins, index, total)
      prove best_worth(search.options, at, search.fallback) == worth_of_win(wins[index], none)
      prove undecided_after(wins, index + 1, total) == 0
      prove search.gain_from(wins, total, at + 1) == 0
      prove search.gain_from(wins, total, at) == unit * wins[index].payoff.value()
    }
  }
}

spec fn ExpiringSearch.gain_from(self, wins: [Win], total: Int, at: Int) -> Int {
  payoff_after(wins, wins.size, total)
    - payoff_after(wins, @wins_before(at), total)
    + undecided_after(wins, wins.size, total) * (@fallback else 0)
}
