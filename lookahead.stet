// The best plan for a lasting search in which an option may be worth taking unseen. No order of
// inspection is always best there, so this works out the best move for every subset of the options
// and every value that could be in hand.
//
// The value in hand only rises. So it goes through those values from the highest down, and keeps
// running totals of what the higher ones are worth. That takes time in proportion to the number of
// rows, and not to its square.

import big { Integer }
import ./fraction { Fraction }
import ./option { Option, Outcome, times_weight }

// An uninspected option that the search could still end with. Candidates are listed in the order in
// which they win a tie to be inspected, and a candidate's place is its position in that list.
internal data Candidate {
  // Its position among the search's options.
  at: Size,
  option: read Option,
  average: Fraction,
  // The rows that would take the lead from what's in hand, with the highest value first.
  leading_rows: [Outcome],
}

// Some of the candidates, with a bit for each place. It's also an index into lists of all subsets.
internal type Subset = Size

internal fn is_member(subset: Subset, place: Size) -> Bool { ((subset >> place) & 1) == 1 }
internal fn without(subset: Subset, place: Size) -> Subset { subset - (1 << place) }

// To settle is to end with what's in hand. A place is kept in a byte, as there are many moves.
internal type Move = settle | take_unseen(u8) | inspect(u8)

// The best move for each subset of the candidates that could be left.
internal data Plan {
  // With what's in hand now.
  moves: List<Move>,
  // With each value of the candidates' leading rows in hand, from the highest down.
  later_moves: List<List<Move>>,
  // It can expect `worth / scale`, where the scale is the product of the candidates' total weights.
  worth: Integer,
  scale: Integer,
}

internal fn Plan.first_move(self) -> Move { @moves[@moves.size - 1] }

// To keep them whole, worths are multiplied by their subset's scale. It's none if there would be
// nothing to settle for.
type Choice { move: Move, worth: Integer? }

// What's known of a subset whatever is in hand.
type Stock {
  // The product of its members' total weights.
  scale: Integer,
  best_unseen: Unseen?,
}

type Unseen { place: u8, worth: Integer }

// What it's worth to inspect one candidate, with some value in hand.
type Prospect {
  // The leading rows that don't beat that value.
  rows: [Outcome],
  // The weight of all the rows that don't beat it.
  losing_weight: Integer,
  // For each subset of the others, what the rows that do beat it lead to, less the cost.
  winning_worths: List<Integer>,
}

internal fn best_plan(candidates: [Candidate], in_hand: Int?) -> Plan {
  stocks = List<Stock>.filled_by(1 << candidates.size, subset => Stock.of(candidates, subset))
  var prospects = candidates.map(candidate => Prospect.of(candidate, stocks))
  var later_moves = List<List<Move>>()
  while prospects.filter_map(prospect => prospect.rows.first()?.value).max() is some(value) {
    choices = best_choices(candidates, stocks, prospects, value)
    later_moves.push(choices.map(choice => choice.move))
    for place, edit prospect in prospects { prospect.add_rows(place, value, choices) }
  }

  choices = best_choices(candidates, stocks, prospects, in_hand)
  all = stocks.size - 1
  worth = choices[all].worth else panic("a candidate can be chosen")
  Plan { moves: choices.map(choice => choice.move), later_moves, worth, scale: stocks[all].scale }
}

fn Stock.of(candidates: [Candidate], subset: Subset) -> Stock {
  scale = scaled(Integer.from_int(1), candidates, subset)
  place = best_to_take(candidates, subset) else return Stock { scale, best_unseen: none }
  worth = scaled(candidates[place].average.numerator(), candidates, without(subset, place))
  Stock { scale, best_unseen: Unseen { place: u8(place), worth } }
}

// Multiplies a number by the total weight of each member.
internal fn scaled(take number: Integer, candidates: [Candidate], subset: Subset) -> Integer {
  for place, candidate in candidates {
    if is_member(subset, place) { number = times_weight(number, candidate.option.total_weight) }
  }

  number
}

// Returns the place of the marked member with the highest average, or in a tie, the first listed.
fn best_to_take(candidates: [Candidate], subset: Subset) -> Size? {
  var best: Size? = none
  for place, candidate in candidates {
    if not is_member(subset, place) or not candidate.option.can_take_unseen { continue }
    if best is some(rival) and not candidate.is_better_unseen(candidates[rival]) { continue }
    best = place
  }

  best
}

fn Candidate.is_better_unseen(self, other: Candidate) -> Bool {
  order = times_weight(@average.numerator(), other.option.total_weight)
    .compare(times_weight(other.average.numerator(), @option.total_weight))
  order > 0 or (order == 0 and @at < other.at)
}

// This starts with a value in hand that no row beats.
fn Prospect.of(candidate: Candidate, stocks: [Stock]) -> Prospect {
  weight = candidate.option.total_weight
  cost = candidate.option.cost
  winning_worths = stocks.map(stock => times_weight(stock.scale, weight).mul_int(-cost))
  Prospect { rows: candidate.leading_rows, losing_weight: weight, winning_worths }
}

// Counts the rows that have this value as winning. The choices are the best with that value in
// hand.
fn Prospect.add_rows(edit self, place: Size, value: Int, choices: [Choice]) {
  while @rows.first() is some(row) and row.value == value {
    for rest, edit total in @winning_worths {
      if not is_member(rest, place) and choices[rest].worth is some(worth) {
        total = total.add(worth.mul_int(row.weight))
      }
    }

    @losing_weight = @losing_weight.sub_int(row.weight)
    @rows = @rows[1..]
  }
}

// Returns the best choice for each subset, with this value in hand. A choice has to be strictly
// better to replace another, so they're tried in the order in which they win ties.
fn best_choices(
  candidates: [Candidate],
  stocks: [Stock],
  prospects: [Prospect],
  in_hand: Int?,
) -> List<Choice> {
  // From its threshold up, a plan that inspects an option does no better than one that ignores it.
  is_pointless = candidates.map(each => in_hand is some(value) and each.option.is_pointless(value))
  is_reached = candidates.map(each => in_hand is some(value) and each.average.is_at_most(value))

  var choices = List<Choice>()
  for subset, stock in stocks {
    var best = if stock.best_unseen is some(unseen) and not is_reached[unseen.place] {
      Choice { move: :take_unseen(unseen.place), worth: unseen.worth }
    } else {
      Choice { move: :settle, worth: in_hand.map(value => stock.scale.mul_int(value)) }
    }

    for place, prospect in prospects {
      if not is_member(subset, place) or is_pointless[place] { continue }
      rest = without(subset, place)
      worth = prospect.worth(rest, choices[rest])
      if best.worth is some(to_beat) and worth.compare(to_beat) <= 0 { continue }
      best = Choice { move: :inspect(u8(place)), worth }
    }

    choices.push(best)
  }

  choices
}

// With nothing in hand no row loses, so it doesn't matter if there's nothing to do after a loss.
fn Prospect.worth(self, rest: Subset, after_losing: Choice) -> Integer {
  worth = after_losing.worth else return @winning_worths[rest]
  @winning_worths[rest].add(times_weight(worth, @losing_weight))
}
