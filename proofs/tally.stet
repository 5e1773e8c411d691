// What a list of wins adds up to. Each of these is a chance or a gain times `total`, after the
// first `count` wins have been tried.

part of forecast

internal spec fn is_certain(win: Win) -> Bool { win.weight.value() == win.out_of.value() }

// The chance that none of them came true.
internal spec fn undecided_after(wins: [Win], count: Int, total: Int) -> Int {
  decreases count

  if not 0 < count <= wins.size { return total }
  win = wins[count - 1]
  undecided_after(wins, count - 1, total) / max(win.out_of.value(), 1)
    * (win.out_of.value() - win.weight.value())
}

// The chance that's given to each unit of a win's weight.
internal spec fn unit_of(wins: [Win], at: Int, total: Int) -> Int {
  if not 0 <= at < wins.size { return 0 }
  undecided_after(wins, at, total) / max(wins[at].out_of.value(), 1)
}

internal spec fn divides_evenly(wins: [Win], count: Int, total: Int) -> Bool {
  0 <= count <= wins.size and every at in 0..count {
    unit_of(wins, at, total) * wins[at].out_of.value() == undecided_after(wins, at, total)
  }
}

// The chance that one of them chose this option.
internal spec fn share_after(wins: [Win], count: Int, total: Int, option: Int) -> Int {
  decreases count

  if not 0 < count <= wins.size { return 0 }
  win = wins[count - 1]
  share = if win.option == option {
    unit_of(wins, count - 1, total) * win.weight.value()
  } else {
    0
  }

  share_after(wins, count - 1, total, option) + share
}

// The part of that in which it was taken unseen.
internal spec fn unseen_after(wins: [Win], count: Int, total: Int, option: Int) -> Int {
  decreases count
  claim if every win in wins { not win.is_unseen } { result == 0 }

  if not 0 < count <= wins.size { return 0 }
  win = wins[count - 1]
  share = if win.option == option and win.is_unseen {
    unit_of(wins, count - 1, total) * win.weight.value()
  } else {
    0
  }

  unseen_after(wins, count - 1, total, option) + share
}

internal spec fn payoff_after(wins: [Win], count: Int, total: Int) -> Int {
  decreases count

  if not 0 < count <= wins.size { return 0 }
  payoff_after(wins, count - 1, total)
    + unit_of(wins, count - 1, total) * wins[count - 1].payoff.value()
}

proof fn one_more_win(wins: [Win], at: Int, total: Int, unit: Int) {
  require 0 <= at < wins.size
  require unit * wins[at].out_of.value() == undecided_after(wins, at, total)
  claim unit_of(wins, at, total) == unit
  claim undecided_after(wins, at + 1, total)
    == undecided_after(wins, at, total) - unit * wins[at].weight.value()
  claim if is_certain(wins[at]) { undecided_after(wins, at + 1, total) == 0 }
}

// Once the ending is certain, later wins add nothing.
proof fn nothing_after_certainty(wins: [Win], last: Int, count: Int, total: Int) {
  require 0 <= last <= count <= wins.size and divides_evenly(wins, last, total)
  require last == count or undecided_after(wins, last, total) == 0
  decreases count
  claim undecided_after(wins, count, total) == undecided_after(wins, last, total)
  claim payoff_after(wins, count, total) == payoff_after(wins, last, total)
  claim every option: Int {
    share_after(wins, count, total, option) == share_after(wins, last, total, option)
      and unseen_after(wins, count, total, option) == unseen_after(wins, last, total, option)
  }

  claim divides_evenly(wins, count, total)

  if last < count { nothing_after_certainty(wins, last, count - 1, total) }
}

// An option that's in no win gets no share.
internal proof fn no_win_no_share(wins: [Win], count: Int, total: Int, option: Int) {
  require every win in wins { win.option != option }
  decreases count
  claim share_after(wins, count, total, option) == 0

  if count > 0 { no_win_no_share(wins, count - 1, total, option) }
}
