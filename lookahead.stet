// The best plan for a lasting search in which an option may be worth taking unseen. No order of
// inspection is always best there, so this works out the best move for every subset of the options
// and every value that could be in hand.
//
// The value in hand only rises. So it goes through those values from the highest down, and keeps
// running totals of what the higher ones are worth. That takes time in proportion to the number of
// rows, and not to its square.

import big { Integer }
import ./fraction { Fraction }
import ./leader { takes_lead }
import ./option { Option, reached_average_is_lower }
import ./search { Offer }
import ./table {
  Outcome, sum_weights, times_weight, total_weight_limit, weight_of, weighted_value_of,
}

part proofs/lookahead

// Each further candidate doubles the work.
internal const max_candidates = 12

// An uninspected option that the search could still end with. Candidates are listed in the order in
// which they win a tie to be inspected, and a candidate's place is its position in that list.
internal type Candidate {
  // Its position among the search's options.
  pub readonly at: Size,
  pub readonly option: read Option,
  average: Fraction,
  // How many of its rows would take the lead from what's in hand.
  pub readonly leading_count: Size,
}
  claim @average.numerator().value() == weighted_value_of(@option.outcomes)
  claim @average.denominator().value() == @option.total_weight.value()
  claim @leading_count <= @option.outcomes.size

internal fn Candidate.new(at: Size, option: Option, held: Offer?, fallback: Int?) -> Candidate {
  leading_count = option.top_outcomes(value => takes_lead(value, held, fallback)).size
  Candidate { at, option, average: option.average(), leading_count }
}

internal fn Candidate.leading_rows(self) -> [Outcome] {
  claim every row in result { row.weight > 0 }
  claim weight_of(result) <= @option.total_weight.value()

  @option.outcomes[..@leading_count]
}

// Some of the candidates, with a bit for each place. It's also an index into lists of all subsets.
internal type Subset = Size

internal fn is_member(subset: Subset, place: Size) -> Bool { ((subset >> place) & 1) == 1 }
internal fn without(subset: Subset, place: Size) -> Subset { subset - (1 << place) }

// To settle is to end with what's in hand. A place is kept in a byte, as there are many moves.
internal type Move = settle | take_unseen(u8) | inspect(u8)

// What's proved of each move. That it's the best one is only tested.
internal spec fn is_sensible(
  move: Move,
  candidates: [Candidate],
  subset: Subset,
  in_hand: Int?,
) -> Bool {
  match move {
    :settle => every place, each in candidates {
      not (can_take(candidates, subset, place) and each.option.averages_above(in_hand))
    }
    :take_unseen(place) => is_best_to_take(place, candidates, subset, candidates.size)
      and candidates[place].option.averages_above(in_hand)
    :inspect(place) => place < candidates.size
      and not (in_hand is some(value) and candidates[place].option.threshold.is_reached_by(value))
  }
}

internal spec fn can_take(candidates: [Candidate], subset: Subset, place: Int) -> Bool {
  0 <= place < min(candidates.size, max_candidates)
    and is_member(subset, place)
    and candidates[place].option.can_take_unseen
}

// Whether it has the highest average of those before `end` that can be taken, and wins any tie.
internal spec fn is_best_to_take(
  place: Int,
  candidates: [Candidate],
  subset: Subset,
  end: Int,
) -> Bool {
  can_take(candidates, subset, place) and every other in 0..end {
    not (can_take(candidates, subset, other) and candidates[other].outranks(candidates[place]))
  }
}

internal spec fn Candidate.outranks(self, other: Candidate) -> Bool {
  @option.has_higher_average(other.option)
    or (@at < other.at and not other.option.has_higher_average(@option))
}

internal spec fn takes_only_marked(moves: [Move], candidates: [Candidate]) -> Bool {
  every move in moves {
    if move is :take_unseen(place) {
      place < candidates.size and candidates[place].option.can_take_unseen
    }
  }
}

// The best move for each subset of the candidates that could be left.
internal data Plan {
  // With what's in hand now.
  moves: List<Move>,
  // With each value of the candidates' leading rows in hand, from the highest down.
  later_moves: List<List<Move>>,
  // It can expect `worth / scale`, where the scale is the product of the candidates' total weights.
  worth: Integer,
  scale: Integer,
}

internal fn Plan.first_move(self) -> Move { @moves[@moves.size - 1] }

// To keep them whole, worths are multiplied by their subset's scale, which is the product of its
// members' total weights. This one is none if there would be nothing to settle for.
type Choice { move: Move, worth: Integer? }

// The member of a subset that's best to take unseen, whatever is in hand.
type Unseen { place: u8, worth: Integer }

// What it's worth to inspect one candidate, with some value in hand.
type Prospect {
  // The leading rows that don't beat that value.
  rows: [Outcome],
  // The weight of all the rows that don't beat it.
  losing_weight: Integer,
  // For each subset of the others, what the rows that do beat it lead to, less the cost.
  winning_worths: List<Integer>,
}

internal fn best_plan(candidates: [Candidate], in_hand: Int?) -> Plan {
  proved require 0 < candidates.size <= max_candidates
  claim never panics
  claim terminates
  claim result.moves.size == 1 << candidates.size and result.scale.value() > 0
  claim every place in 0..candidates.size { is_member(result.moves.size - 1, place) }
  claim is_sensible(result.first_move(), candidates, result.moves.size - 1, in_hand)
  claim takes_only_marked(result.moves, candidates)
  claim every moves in result.later_moves { takes_only_marked(moves, candidates) }

  subset_count = 1 << candidates.size
  scales = List<Integer>.filled_by(subset_count, subset => scale_of(candidates, subset))
  best_unseen = List<Unseen?>.filled_by(subset_count, subset => Unseen.best_of(candidates, subset))
  var prospects = candidates.map(candidate => Prospect.of(candidate, scales))
  var later_moves = List<List<Move>>()
  while prospects.filter_map(prospect => prospect.rows.first()?.value).max() is some(value) {
    decreases row_count(prospects)
    invariant every moves in later_moves { takes_only_marked(moves, candidates) }

    choices = best_choices(candidates, scales, best_unseen, prospects, value)
    later_moves.push(choices.map(choice => choice.move))
    add_rows_to_all(edit prospects, value, choices)
  }

  choices = best_choices(candidates, scales, best_unseen, prospects, in_hand)
  all = subset_count - 1
  prove every place in 0..candidates.size { is_member(all, place) }

  worth = choices[all].worth else panic("a candidate can be chosen")
  Plan { moves: choices.map(choice => choice.move), later_moves, worth, scale: scales[all] }
}

fn Unseen.best_of(candidates: [Candidate], subset: Subset) -> Unseen? {
  proved require candidates.size <= max_candidates
  claim is_best_unseen(result, candidates, subset)

  place = try best_to_take(candidates, subset)
  worth = scaled(candidates[place].average.numerator(), candidates, without(subset, place))
  Unseen { place: u8(place), worth }
}

fn scale_of(candidates: [Candidate], subset: Subset) -> Integer {
  proved require candidates.size <= max_candidates
  claim result.value() > 0

  scaled(Integer.from_int(1), candidates, subset)
}

// Multiplies a number by the total weight of each member.
fn scaled(take number: Integer, candidates: [Candidate], subset: Subset) -> Integer {
  proved require candidates.size <= max_candidates
  claim if (old number).value() > 0 { result.value() > 0 }

  for place, candidate in candidates {
    if is_member(subset, place) { number = times_weight(number, candidate.option.total_weight) }
  }

  number
}

// Returns the place of the marked member with the highest average, or in a tie, the first listed.
fn best_to_take(candidates: [Candidate], subset: Subset) -> Size? {
  proved require candidates.size <= max_candidates
  claim is_best_if_any(result, candidates, subset, candidates.size)

  var best: Size? = none
  for place, candidate in candidates {
    invariant is_best_if_any(best, candidates, subset, place)

    if not is_member(subset, place) or not candidate.option.can_take_unseen { continue }
    if best is some(rival) and not candidate.is_taken_before(candidates[rival]) { continue }
    proof if best is some(rival) { outranks_the_rest(candidates, candidate, candidates[rival]) }
    best = place
  }

  best
}

// Of two that could be taken unseen, the higher average comes first, and then the first listed.
fn Candidate.is_taken_before(self, other: Candidate) -> Bool {
  claim result == @outranks(other)

  order = times_weight(@average.numerator(), other.option.total_weight)
    .compare(times_weight(other.average.numerator(), @option.total_weight))
  order > 0 or (order == 0 and @at < other.at)
}

// This starts with a value in hand that no row beats.
fn Prospect.of(candidate: Candidate, scales: [Integer]) -> Prospect {
  claim result.is_in_range() and result.winning_worths.size == scales.size

  weight = candidate.option.total_weight
  cost = candidate.option.cost
  winning_worths = scales.map(scale => times_weight(scale, weight).mul_int(-cost))
  Prospect { rows: candidate.leading_rows(), losing_weight: weight, winning_worths }
}

fn add_rows_to_all(edit prospects: List<Prospect>, value: Int, choices: [Choice]) {
  proved require prospects.size <= max_candidates and are_in_range(prospects, choices.size)
  proved require any each in prospects { each.starts_at(value) }
  claim prospects.size == (old prospects).size and are_in_range(prospects, choices.size)
  claim row_count(prospects) < row_count(old prospects)

  for place in 0..prospects.size { prospects[place].add_rows(place, value, choices) }
}

// Counts the rows that have this value as winning. The choices are the best with that value in
// hand.
fn Prospect.add_rows(edit self, place: Size, value: Int, choices: [Choice]) {
  proved require @is_in_range() and @winning_worths.size == choices.size and place < max_candidates
  claim @is_in_range() and @winning_worths.size == choices.size
  claim @rows.size <= (old @rows).size
  claim if (old self).starts_at(value) { @rows.size < (old @rows).size }

  count = @rows.find_where(row => row.value != value) else @rows.size
  if count == 0 { return }

  weight = sum_weights(@rows[..count])
  for rest, edit total in @winning_worths {
    if not is_member(rest, place) and choices[rest].worth is some(worth) {
      total = total.add(times_weight(worth, weight))
    }
  }

  @losing_weight = @losing_weight.sub(weight)
  @rows = @rows[count..]
}

// Returns the best choice for each subset, with this value in hand. A choice has to be strictly
// better to replace another, so they're tried in the order in which they win ties.
fn best_choices(
  candidates: [Candidate],
  scales: [Integer],
  best_unseen: [Unseen?],
  prospects: [Prospect],
  in_hand: Int?,
) -> List<Choice> {
  proved require are_prospects(prospects, candidates) and scales.size == 1 << candidates.size
  proved require best_unseen.size == scales.size
  proved require every subset, unseen in best_unseen { is_best_unseen(unseen, candidates, subset) }
  claim result.size == scales.size
  claim every subset, choice in result { is_sensible(choice.move, candidates, subset, in_hand) }
  claim every subset, choice in result {
    if candidates.size > 0 and is_member(subset, 0) { choice.worth is not none }
  }

  // From its threshold up, a plan that inspects an option does no better than one that ignores it.
  is_pointless = candidates.map(each => in_hand is some(value) and each.option.is_pointless(value))
  is_reached = candidates.map(each => in_hand is some(value) and each.average.is_at_most(value))

  var choices = List<Choice>()
  for subset, to_take in best_unseen {
    invariant choices.size == subset
    invariant every done, choice in choices { is_sensible(choice.move, candidates, done, in_hand) }
    invariant every done, choice in choices {
      if candidates.size > 0 and is_member(done, 0) { choice.worth is not none }
    }

    proof best_average_decides(to_take, candidates, subset, in_hand)
    var best = if to_take is some(unseen) and not is_reached[unseen.place] {
      Choice { move: :take_unseen(unseen.place), worth: unseen.worth }
    } else {
      Choice { move: :settle, worth: in_hand.map(value => scales[subset].mul_int(value)) }
    }

    for place, prospect in prospects {
      invariant is_sensible(best.move, candidates, subset, in_hand)
      invariant if in_hand is not none or (place > 0 and is_member(subset, 0)) {
        best.worth is not none
      }

      if not is_member(subset, place) or is_pointless[place] { continue }
      rest = without(subset, place)
      worth = prospect.worth(rest, choices[rest])
      if best.worth is some(to_beat) and worth.compare(to_beat) <= 0 { continue }
      best = Choice { move: :inspect(u8(place)), worth }
    }

    choices.push(best)
  }

  choices
}

// With nothing in hand no row loses, so it doesn't matter if there's nothing to do after a loss.
fn Prospect.worth(self, rest: Subset, after_losing: Choice) -> Integer {
  proved require @is_in_range()

  worth = after_losing.worth else return @winning_worths[rest]
  @winning_worths[rest].add(times_weight(worth, @losing_weight))
}
