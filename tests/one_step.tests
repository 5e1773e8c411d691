// Looks one step ahead from each state of a search. The forecast has to be the average of those
// after the advised step, and no other step may lead to a higher gain. Unlike trying every plan,
// that's quick enough for a dozen options, with numbers from the whole range of an Int.

import big { Integer }
import random
import stoplooking { Fraction, Option, Outcome }
import ./either { Search, expiring, lasting }
import ./figures { average_figures, figures_of }

fn figures_after(search: Search, at: Size, option: Option) -> List<Fraction> {
  average_figures(option, option.outcomes.map(row => search.after(at, row.value).forecast()))
}

// What the test itself knows of a search.
type Seen {
  options: List<Option>,
  fallback: Int?,
  do_offers_expire: Bool,
  offers: Map<Size, Int> = Map(),
}

fn Seen.is_open(self, at: Size) -> Bool {
  not @do_offers_expire or @offers.all((other, _) => other <= at)
}

fn Seen.net_gain(self, value: Int) -> Fraction {
  var gain = Integer.from_int(value)
  for at, _ in @offers { gain = gain.sub_int(@options[at].cost) }
  Fraction.of(gain, Integer.from_int(1))
}

fn Seen.still_to_inspect(self) -> List<Size> {
  List<Size>.filled_by(@options.size, at => at).filter(at => not @offers.has(at) and @is_open(at))
}

fn Seen.figures_of_ending(self, chosen: Size?) -> List<Fraction> {
  value = if chosen is some(at) { @offers.get(at) } else { @fallback }
  var certain = List.filled(2 * @options.size + 2, Fraction(0))
  certain[0] = @net_gain(value else panic("it stopped with nothing"))
  certain[if chosen is some(at) { at + 2 } else { 1 }] = Fraction(1)
  certain
}

fn Seen.figures_of_taking_unseen(self, at: Size) -> List<Fraction> {
  expect @options[at].can_take_unseen and @still_to_inspect().has(at)
  var certain = List.filled(2 * @options.size + 2, Fraction(0))
  certain[0] = @net_gain(0).add(@options[at].average())
  certain[at + 2] = Fraction(1)
  certain[@options.size + at + 2] = Fraction(1)
  certain
}

fn check_step(search: Search, seen: Seen) {
  forecast = search.forecast()
  expected = match search.next_action() {
    :inspect(at) => figures_after(search, at, seen.options[at])
    :choose(at) => seen.figures_of_ending(at)
    :walk_away => seen.figures_of_ending(none)
    :take_unseen(at) => seen.figures_of_taking_unseen(at)
  }

  expect figures_of(forecast) == expected

  var other_gains = List<Fraction>()
  for at in seen.still_to_inspect() {
    other_gains.push(figures_after(search, at, seen.options[at])[0])
    if seen.options[at].can_take_unseen { other_gains.push(seen.figures_of_taking_unseen(at)[0]) }
  }

  for at, value in seen.offers {
    if seen.is_open(at) { other_gains.push(seen.net_gain(value)) }
  }

  if seen.fallback is some(value) { other_gains.push(seen.net_gain(value)) }
  expect other_gains.all(gain => gain.compare(forecast.expected_gain) <= 0)
}

// Goes on until nothing is left to inspect. It mostly follows the advice and the tables.
fn check_walk(take seen: Seen, edit rng: random.Rng) {
  var search = if seen.do_offers_expire {
    expiring(seen.options, seen.fallback)
  } else {
    lasting(seen.options, seen.fallback)
  }

  loop {
    check_step(search, seen)
    var at = rng.choice(seen.still_to_inspect()) else return
    if search.next_action() is :inspect(advised) and rng.below(4) > 0 { at = advised }

    row = rng.choice(seen.options[at].outcomes) else panic("a table has a row")
    value = if rng.below(4) > 0 { row.value } else { random_value(63, edit rng) }
    search.record(at, value)
    seen.offers[at] = value
  }
}

// It has up to this many bits, and is often at or near an end of that range.
fn random_amount(bits: Int, edit rng: random.Rng) -> Int {
  most = Int.max_value() >> (63 - bits)
  match rng.below(4) {
    0 => rng.below(2)
    1 => most - rng.below(2)
    else => rng.below(most)
  }
}

fn random_value(bits: Int, edit rng: random.Rng) -> Int {
  amount = random_amount(bits, edit rng)
  if rng.below(2) == 0 { amount } else { -amount - 1 }
}

fn random_option(
  value_bits: Int,
  weight_bits: Int,
  may_mark: Bool,
  edit rng: random.Rng,
) -> Option {
  var table = List.filled_by(rng.below(7), _ => {
    Outcome {
      value: random_value(value_bits, edit rng),
      weight: random_amount(weight_bits, edit rng),
    }
  })

  table.push(Outcome { value: random_value(value_bits, edit rng), weight: 1 })
  cost = random_amount(value_bits, edit rng) >> rng.below(6)
  Option(cost, table, can_take_unseen: may_mark and rng.below(4) > 0)
}

test "each forecast is the average of the next, and no other step gains more" {
  set_time_limit(120s)
  has_marks = each(false, true)
  value_bits = each(4, 32, 63)
  weight_bits = each(2, 63)
  var rng = random.new(if has_marks { value_bits + weight_bits } else { value_bits * weight_bits })
  for count in 1..=12 {
    options =
      List.filled_by(count, _ => random_option(value_bits, weight_bits, has_marks, edit rng))

    // With marks, each lasting option doubles the work, so the rest are left to test/marked.stet.
    lasting_options = copy options.first_items(if has_marks { 7 } else { count })
    for fallback in [none, some(random_value(value_bits, edit rng))] {
      check_walk(Seen { options: lasting_options, fallback, do_offers_expire: false }, edit rng)
      check_walk(Seen { options, fallback, do_offers_expire: true }, edit rng)
    }
  }
}
