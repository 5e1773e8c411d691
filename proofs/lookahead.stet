// Why looking ahead gives sensible moves, and never panics.

part of lookahead

spec fn is_best_if_any(best: Int?, candidates: [Candidate], subset: Subset, end: Int) -> Bool {
  if best is some(place) {
    is_best_to_take(place, candidates, subset, end)
  } else {
    every place in 0..end { not can_take(candidates, subset, place) }
  }
}

spec fn is_best_unseen(unseen: Unseen?, candidates: [Candidate], subset: Subset) -> Bool {
  is_best_if_any(unseen?.place, candidates, subset, candidates.size)
}

// Its losing weight stays within what `times_weight` takes, however many of its rows win.
spec fn Prospect.is_in_range(self) -> Bool {
  (every row in @rows { row.weight > 0 })
    and 0 <= weight_of(@rows) <= @losing_weight.value() < total_weight_limit
}

spec fn are_in_range(prospects: [Prospect], subset_count: Int) -> Bool {
  every each in prospects {
    each.is_in_range() and each.winning_worths.size == subset_count
  }
}

spec fn are_prospects(prospects: [Prospect], candidates: [Candidate]) -> Bool {
  prospects.size == candidates.size
    and candidates.size <= max_candidates
    and are_in_range(prospects, 1 << candidates.size)
}

spec fn row_count(prospects: [Prospect]) -> Int { prospects.sum(each => each.rows.size) }

spec fn Prospect.starts_at(self, value: Int) -> Bool { @rows.size > 0 and @rows[0].value == value }

proof fn ranks_are_ordered(a: Candidate, b: Candidate, c: Candidate) {
  claim if a.outranks(b) and b.outranks(c) { a.outranks(c) }
}

proof fn outranks_the_rest(candidates: [Candidate], winner: Candidate, rival: Candidate) {
  require winner.outranks(rival)
  claim every other in candidates {
    if other.outranks(winner) { other.outranks(rival) }
  } by {
    ranks_are_ordered(other, winner, rival)
  }
}

// Whatever reaches the highest average reaches them all.
proof fn best_average_decides(
  unseen: Unseen?,
  candidates: [Candidate],
  subset: Subset,
  in_hand: Int?,
) {
  require is_best_unseen(unseen, candidates, subset)
  claim is_sensible(:settle, candidates, subset, in_hand)
    or (unseen is some(best) and candidates[best.place].option.averages_above(in_hand))

  if unseen is some(best) and not candidates[best.place].option.averages_above(in_hand) {
    prove every place, each in candidates {
      not (can_take(candidates, subset, place) and each.option.averages_above(in_hand))
    } by {
      reached_average_is_lower(candidates[best.place].option, each.option, in_hand)
    }
  }
}
