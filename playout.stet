// Forecasts a lasting search by following the plan from lookahead.stet.
//
// There are too many paths to walk. But the lead only passes to a higher offer, so this goes
// through the values from the lowest up, and joins the paths that come to the same inspection.

import big { Integer }
import ./forecast { Forecast }
import ./fraction { Fraction, divide_exactly }
import ./lookahead { Candidate, Move, Subset, best_plan, without }
import ./option { Outcome, weight_of }
import ./search { Offer }

// As in a Forecast, a share is a chance times the product of the candidates' total weights.
type Playout { shares: List<Integer>, unseen_shares: List<Integer>, pending: List<Pending> }

// The paths in which one candidate is inspected and takes the lead, and that are yet to be
// followed.
type Pending {
  // The rows that they find, with the highest value first, and the weight of those rows.
  rows: [Outcome],
  weight: Integer,
  // For each subset that's left afterward, the share that goes to each unit of a row's weight.
  units: List<Integer>,
}

// The paths in which an option has just taken the lead, with the same value and candidates left.
type Lead { option: Size, left: Subset, share: Integer }

internal fn play_out(
  option_count: Size,
  candidates: [Candidate],
  held: Offer?,
  fallback: Int?,
  spent: Integer,
) -> Forecast {
  var plan = best_plan(candidates, held?.value else fallback)
  var playout = Playout {
    shares: zeros(option_count),
    unseen_shares: zeros(option_count),
    pending: candidates.map(candidate => Pending.of(candidate, plan.moves.size)),
  }

  var walk_away_share = Integer.from_int(0)
  unbeaten = playout.follow(candidates, plan.moves, plan.moves.size - 1, plan.scale)
  if held is some(offer) {
    playout.credit(offer.option, unbeaten)
  } else {
    walk_away_share = unbeaten
  }

  while lowest_value(playout.pending) is some(value) {
    moves = plan.later_moves.pop() else panic("the plan has moves for each value that can lead")
    playout.follow_leads(candidates, moves, value)
  }

  gain = Fraction.of(plan.worth.sub(spent.mul(plan.scale)), plan.scale)
  Forecast.of(gain, playout.shares, playout.unseen_shares, walk_away_share, plan.scale)
}

fn zeros(count: Size) -> List<Integer> { List.filled(count, Integer.from_int(0)) }

fn Pending.of(candidate: Candidate, subset_count: Size) -> Pending {
  rows = candidate.leading_rows
  Pending { rows, weight: weight_of(rows), units: zeros(subset_count) }
}

fn lowest_value(pending: [Pending]) -> Int? {
  pending.filter_map(each => each.rows.last()?.value).min()
}

// Follows the paths in which an offer of this value takes the lead. They're all taken out first,
// since an offer that's found along the way has to be higher than this to lead.
fn Playout.follow_leads(edit self, candidates: [Candidate], moves: [Move], value: Int) {
  var leads = List<Lead>()
  for place, candidate in candidates { @pending[place].take_leads(candidate.at, value, edit leads) }

  for lead in leads {
    unbeaten = @follow(candidates, moves, lead.left, lead.share)
    @credit(lead.option, unbeaten)
  }
}

fn Pending.take_leads(edit self, option: Size, value: Int, edit leads: List<Lead>) {
  count = @rows.partition_point(row => row.value > value)
  if count == @rows.size { return }

  weight = weight_of(@rows[count..])
  for left, unit in @units {
    if not unit.is_zero() { leads.push(Lead { option, left, share: unit.mul(weight) }) }
  }

  @weight = @weight.sub(weight)
  @rows = @rows[..count]
}

// Makes the moves for one value in hand, and returns the part of the share that settles for it.
fn Playout.follow(
  edit self,
  candidates: [Candidate],
  moves: [Move],
  take left: Subset,
  take share: Integer,
) -> Integer {
  while moves[left] is :inspect(place) {
    left = without(left, place)
    share = @pending[place].inspect(candidates[place].option.total_weight, left, share)
  }

  :take_unseen(place) = moves[left] else return share
  option = candidates[place].at
  @credit(option, share)
  @unseen_shares[option] = @unseen_shares[option].add(share)
  Integer.from_int(0)
}

// Keeps the part of a share in which the candidate takes the lead, and returns the rest.
fn Pending.inspect(edit self, total_weight: Integer, left: Subset, share: Integer) -> Integer {
  unit = divide_exactly(share, total_weight)
  @units[left] = @units[left].add(unit)
  share.sub(unit.mul(@weight))
}

fn Playout.credit(edit self, option: Size, share: Integer) {
  @shares[option] = @shares[option].add(share)
}
