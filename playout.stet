// Forecasts a lasting search by following the plan from lookahead.stet.
//
// There are too many paths to walk. But the lead only passes to a higher offer, so this goes
// through the values from the lowest up, and joins the paths that come to the same inspection.

import big { Integer }
import ./forecast { Forecast, are_parts_of }
import ./fraction { Fraction, divide_exactly }
import ./lookahead {
  Candidate, Move, Subset, best_plan, max_candidates, takes_only_marked, without,
}
import ./search { Offer }
import ./table { Outcome, sum_weights, weight_of }

part proofs/playout

// As in a Forecast, a share is a chance times the product of the candidates' total weights.
type Playout { shares: List<Integer>, unseen_shares: List<Integer>, pending: List<Pending> }
  claim are_parts_of(@unseen_shares, @shares)

// The paths in which one candidate is inspected and takes the lead, and that are yet to be
// followed.
type Pending {
  // The rows that they find, with the highest value first, and the weight of those rows.
  rows: [Outcome],
  weight: Integer,
  // For each subset that's left afterward, the share that goes to each unit of a row's weight.
  units: List<Integer>,
}
  claim @weight.value() == weight_of(@rows) and @weight.value() >= 0
  claim every row in @rows { row.weight > 0 }
  claim every unit in @units { unit.value() >= 0 }

// The paths in which an option has just taken the lead, with the same value and candidates left.
type Lead { option: Size, left: Subset, share: Integer }
  claim @share.value() >= 0

internal fn play_out(
  option_count: Size,
  candidates: [Candidate],
  held: Offer?,
  fallback: Int?,
  spent: Integer,
) -> Forecast {
  proved require candidates.size <= max_candidates
  proved require if held is none and fallback is none {
    every each in candidates { each.leading_count == each.option.outcomes.size }
  }

  proved require any each in candidates {
    each.option.can_take_unseen and each.option.averages_above(held?.value else fallback)
  }

  claim result.option_count() == option_count
  claim every at in 0..option_count {
    result.share_of(at) == 0 or is_among(at, candidates) or held?.option == at
  }

  claim every at in 0..option_count {
    result.unseen_share_of(at) == 0 or is_marked_among(at, candidates)
  }

  claim if held is not none or fallback is none { result.share_of_walking_away() == 0 }

  var plan = best_plan(candidates, held?.value else fallback)
  var playout = Playout {
    shares: zeros(option_count),
    unseen_shares: zeros(option_count),
    pending: candidates.map(candidate => Pending.of(candidate, plan.moves.size)),
  }

  prove playout.total() == 0
  var walk_away_share = Integer.from_int(0)
  unbeaten = playout.follow(candidates, plan.moves, plan.moves.size - 1, plan.scale)
  prove every at, share in playout.shares { share.value() == 0 or is_among(at, candidates) }
  if held is some(offer) {
    playout.credit(offer.option, unbeaten)
  } else {
    walk_away_share = unbeaten
  }

  while lowest_value(playout.pending) is some(value) {
    invariant playout.total() + walk_away_share.value() == plan.scale.value()
    invariant playout.fits(candidates) and playout.shares.size == option_count
    invariant every moves in plan.later_moves { takes_only_marked(moves, candidates) }

    // Only a candidate or the offer that's held ever gets a share.
    invariant every at, share in playout.shares {
      share.value() == 0 or is_among(at, candidates) or held?.option == at
    }

    moves = plan.later_moves.pop() else panic("the plan has moves for each value that can lead")
    playout.follow_leads(candidates, moves, value)
  }

  prove every each in playout.pending { each.share() == 0 }
  gain = Fraction.of(plan.worth.sub(spent.mul(plan.scale)), plan.scale)
  Forecast.of(gain, playout.shares, playout.unseen_shares, walk_away_share, plan.scale)
}

internal spec fn is_among(at: Int, candidates: [Candidate]) -> Bool {
  any each in candidates { each.at == at }
}

internal spec fn is_marked_among(at: Int, candidates: [Candidate]) -> Bool {
  any each in candidates { each.at == at and each.option.can_take_unseen }
}

fn zeros(count: Size) -> List<Integer> { List.filled(count, Integer.from_int(0)) }

fn Pending.of(candidate: Candidate, subset_count: Size) -> Pending {
  claim result.share() == 0 and result.weight.value() <= candidate.option.total_weight.value()
  claim if candidate.leading_count == candidate.option.outcomes.size {
    result.weight.value() == candidate.option.total_weight.value()
  }

  rows = candidate.leading_rows()
  Pending { rows, weight: sum_weights(rows), units: zeros(subset_count) }
}

fn lowest_value(pending: [Pending]) -> Int? {
  claim if result is none {
    every each in pending { each.rows.size == 0 }
  }

  pending.filter_map(each => each.rows.last()?.value).min()
}

// Follows the paths in which an offer of this value takes the lead. They're all taken out first,
// since an offer that's found along the way has to be higher than this to lead.
fn Playout.follow_leads(edit self, candidates: [Candidate], moves: [Move], value: Int) {
  proved require @fits(candidates) and takes_only_marked(moves, candidates)
  claim @fits(candidates) and @total() == (old self).total()
  claim differ_only_in(candidates, @shares, old @shares)

  var leads = List<Lead>()
  for place, candidate in candidates {
    invariant @fits(candidates) and @total() + share_of(leads) == (old self).total()
    invariant every lead in leads { is_among(lead.option, candidates) }

    @pending[place].take_leads(candidate.at, value, edit leads)
  }

  for done, lead in leads {
    invariant @fits(candidates) and @total() + share_of(leads[done..]) == (old self).total()

    unbeaten = @follow(candidates, moves, lead.left, lead.share)
    @credit(lead.option, unbeaten)
  }
}

fn Pending.take_leads(edit self, option: Size, value: Int, edit leads: List<Lead>) {
  claim @share() + share_of(leads) == (old self).share() + share_of(old leads)
  claim @weight.value() <= (old @weight).value()
  claim leads.size >= (old leads).size and every at, lead in leads {
    lead.option == if at < (old leads).size { (old leads)[at].option } else { option }
  }

  count = @rows.partition_point(row => row.value > value)
  if count == @rows.size { return }

  weight = sum_weights(@rows[count..])
  for left, unit in @units {
    invariant share_of(leads)
      == share_of(old leads) + weight.value() * @units[..left].sum(each => each.value())

    if not unit.is_zero() { leads.push(Lead { option, left, share: unit.mul(weight) }) }
  }

  @weight = @weight.sub(weight)
  @rows = @rows[..count]
}

// Makes the moves for one value in hand, and returns the part of the share that settles for it.
fn Playout.follow(
  edit self,
  candidates: [Candidate],
  moves: [Move],
  take left: Subset,
  take share: Integer,
) -> Integer {
  proved require @fits(candidates) and takes_only_marked(moves, candidates) and share.value() >= 0
  claim @fits(candidates) and differ_only_in(candidates, @shares, old @shares)
  claim result.value() >= 0
  claim @total() + result.value() == (old self).total() + (old share).value()
  claim if (old self).always_leads(candidates) and moves[old left] is not :settle {
    result.value() == 0
  }

  while moves[left] is :inspect(place) {
    invariant @fits(candidates) and share.value() >= 0
    invariant @total() + share.value() == (old self).total() + (old share).value()
    invariant left == old left or old left < moves.size
    invariant if (old self).always_leads(candidates) {
      @always_leads(candidates) and (left == old left or share.value() == 0)
    }

    left = without(left, place)
    share = @pending[place].inspect(candidates[place].option.total_weight, left, share)
  }

  :take_unseen(place) = moves[left] else return share
  option = candidates[place].at
  @credit(option, share)
  @unseen_shares[option] = @unseen_shares[option].add(share)
  Integer.from_int(0)
}

// Keeps the part of a share in which the candidate takes the lead, and returns the rest.
fn Pending.inspect(edit self, total_weight: Integer, left: Subset, share: Integer) -> Integer {
  proved require share.value() >= 0 and total_weight.value() > 0
  proved require @weight.value() <= total_weight.value()
  claim @share() + result.value() == (old self).share() + share.value()
  claim result.value() >= 0 and @weight.value() == (old @weight).value()
  claim if @weight.value() == total_weight.value() { result.value() == 0 }

  unit = divide_exactly(share, total_weight)
  @units[left] = @units[left].add(unit)
  share.sub(unit.mul(@weight))
}

fn Playout.credit(edit self, option: Size, share: Integer) {
  proved require share.value() >= 0
  claim @total() == (old self).total() + share.value()
  claim @shares.size == (old @shares).size
    and every at, each in @shares { at == option or each.value() == (old @shares)[at].value() }

  @shares[option] = @shares[option].add(share)
}
