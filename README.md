# When to Stop Looking

Getting another quote or running another trial costs something, and might turn up nothing better.
This Stet package tells you which option to inspect next, and when to settle for the best one seen.
You give it each option's inspection cost and a table of its possible values. It also forecasts your
net gain and each option's chance of being chosen. All of its arithmetic is exact.

## A first search
Add the package to your project with `stet add PATH/TO/THIS/FOLDER local/stoplooking`. Then save this
as src/main.stet, and run it with `stet run src/main.stet`.

```stet
import local/stoplooking { ExpiringSearch, LastingSearch, Option, Outcome }

fn main() {
  // Each has a cost to inspect, and then a table. A row's chance is its share of the weights.
  safe = Option(15, [Outcome { value: 100, weight: 1 }, Outcome { value: 55, weight: 1 }])
  risky = Option(20, [Outcome { value: 240, weight: 1 }, Outcome { value: 0, weight: 4 }])

  // Here you can inspect them in any order, and go back to an earlier one.
  var search = LastingSearch([safe, risky], fallback: 0)
  forecast = search.forecast()
  Console.print("{forecast.expected_gain}, {forecast.chance_of(0)}")  // 78, 4/5

  true_values = [100, 0]
  while search.next_action() is :inspect(option) { search.record(option, true_values[option]) }
  Console.print("{search.next_action()}")  // choose(0)

  // Here they come in the order listed, and you can't go back.
  var in_turn = ExpiringSearch([risky, safe], fallback: 0)
  Console.print("{in_turn.next_action()}")  // inspect(0)
  Console.print("{in_turn.plan[0].accepts(63)}, {in_turn.plan[0].accepts(62)}")  // true, false
  in_turn.record(0, 62)
  in_turn.record(1, 55)
  Console.print("{in_turn.has_expired(0)}, {in_turn.next_action()}")  // true, choose(1)
}
```

Values and costs are whole numbers in one unit, such as cents. A higher value is better, so give a
price as a negative value. The options are taken to be independent, and each is named by its position
in the list, from 0. The *fallback* is what walking away is worth, and with `none`, something has to
be chosen. For three everyday examples, run `stet run demo/main.stet` in this folder.

An *offer* is a value that you've recorded, and it's *open* until it expires. In a `LastingSearch`,
none ever does. In an `ExpiringSearch`, an option expires when you inspect a later one, and passing
one over is free. What's *in hand* is the best of the open offers and the fallback.

## The calls
| Call | What it does |
|-|-|
| `option.threshold` | This is the least value in hand that makes inspecting the option pointless. |
| `option.average()` | It returns the average of the option's table. |
| `search.next_action()` | It advises `:inspect(option)`, `:choose(option)`, `:take_unseen(option)` or `:walk_away`. The last three are *endings*. |
| `search.record(option, value)` | It records what you found. You needn't have followed the advice, and the value needn't be in the table. It fails if the option is unknown, already inspected or expired, with the first of those reasons that's true. |
| `search.revise(option, value)` | It replaces a recorded value with any other, for free and as often as you like. It fails if the option is unknown, not inspected or expired, with the first of those reasons that's true. |
| `search.forecast()` | It says how following the advice from here will end, by `expected_gain`, `chance_of(option)`, `chance_of_taking_unseen(option)` and `chance_of_walking_away()`. The gain is net of all inspections, including those already recorded. |
| `search.found` | This lists each option's recorded value, or none if it hasn't been inspected. |
| `search.in_hand()` | In a lasting search, it returns what's in hand, or none if there's nothing yet. |
| `search.has_expired(option)` | In an expiring search, it says whether it's too late to inspect or choose the option. |
| `search.plan` | In an expiring search, this has a `Step` for each option, which is passed over unless `is_worth_inspecting` or `is_taken_unseen` is set. `step.accepts(value)` says whether an offer is as good as going on, and `lowest_acceptable` is the least that is, or none if all are. |

Thresholds, averages, gains and chances are `Fraction`s, which print as `4/5` and have `==`,
`compare`, `add`, `to_fixed(places)` and `to_float()`.

### Revising an offer
If a seller comes back with a new figure, or you mistyped one, revise it. The advice and the forecast
then use the new value, even if the advice had been to stop. Of equal offers, the one that was first
recorded wins, and revising doesn't change that order. To try it, add this to the end of `main`:

```stet
search.revise(1, 120)
Console.print("{search.next_action()}, {search.forecast().expected_gain}")  // choose(1), 85
```

### Taking an option unseen
An option has to be inspected before you can have it, unless you *mark* it with
`can_take_unseen: true`. Taking it unseen costs nothing, is worth its table's average, and is possible
until it's inspected or expires. Its threshold stays the same, and `chance_of` counts both ways of
ending with it. Either kind of search can mix marked and unmarked options. This also goes in `main`:

```stet
marked = Option(15, safe.outcomes, can_take_unseen: true)
alone = LastingSearch([marked], fallback: 0)
Console.print("{alone.next_action()}, {alone.forecast().expected_gain}")  // take_unseen(0), 155/2
```

### Writing a table
Only the odds matter, so weights can be counts or percentages, and past sales can be one row each. A
longer table takes longer to make into an option. After that, the same odds give the same answers in
the same time and memory. `option.outcomes` gives the table back with the highest value first,
repeated values merged and the weights in lowest terms, and `option.total_weight` is their sum.

## Limits
**A record made for the wrong option can't be withdrawn.** In an expiring search, it also makes every
earlier option expire. To be able to go back, keep a copy first, with `before = copy search`.

**A lasting search with any marked option can have 12 options at most,** and making a larger one
fails with `TooManyOptions`. While a marked average beats what's in hand, the time for each piece of
advice or forecast doubles with each option left, and grows with the number of different values.
For 12 marked options, it's about 0.4 s with 20 values each, 8 s with 500, and **over a minute with
5,000.** An expiring search has no such limit or cost.

**Forecasts stay exact, and nothing refuses one that's too large for memory.** Their time and memory
grow with the square of the number of options, as does the time to make an expiring search. With 20
values each, a lasting forecast took 0.03 s for 1,000 options. For 10,000 it took 3 s and 190 MB, or
30 s and 860 MB with 19-digit weights. **40,000 options with odds of 1 in 1,000 take about 2 GB.**
Printing 10,000 chances as fractions can take a minute, where `to_fixed(4)` takes 0.03 s.

A revision takes constant time, unless it lowers or equals a lasting search's best offer. Then it
goes through the recorded offers once.

## What's proved
These are the rules that you're most likely to rely on:

1. No option is inspected twice: it's never advised again, and a second record is refused.
2. An expired option is never chosen, inspected or taken unseen.
3. The chances of all endings add up to exactly one, and none is negative.
4. Inspecting an option beats keeping what's in hand exactly when that's below its threshold.
5. A lasting search settles for what's in hand exactly when that reaches the threshold of every
   uninspected option, and the average of each of those that's marked.
6. No advised ending is worth less than the fallback, an open offer or an option that you could take
   unseen. An unseen option counts as its average.
7. An expiring search gives the best advice and a true forecast. No strategy can expect more, and
   each chance and the gain are exactly those of following its plan. **For a lasting search, both of
   those are only tested.**

The proofs cover every input, for calls that return, and still hold after revisions. They take the
arithmetic of Stet's `big` package as given. They also rely on checks that are made as the code runs,
each of which would panic rather than give a wrong answer: that going on is never worth more than the
highest Int, that sharing out chances or dividing by a common factor leaves no remainder, and in most
forecasts, that each step's chance is from 0 to 1.

Some smaller rules are proved too, and `stet prove --list-claims` lists every claim.
- An option keeps its table's odds and exact average, and the same odds give the very same rows.
- Only an option that's marked, uninspected and not expired is taken unseen. With no fallback, the
  advice is never to walk away.
- A revision is accepted exactly when its offer is open. It changes no other value, nor what's been
  spent, and a refused one changes nothing.
- Making an option, asking for advice, and recording or revising a value never panic, and every
  refusal gives a true reason.
- Fractions are compared and added exactly.

## What's only tested
- No plan gains more than following a lasting search's advice. It's proved to inspect the highest
  threshold first, except while you could take an option unseen for more than what's in hand. Whether
  it inspects then, and which option, is only tested.
- A lasting search's expected gain and chances are right while its advice is to inspect or to take an
  option unseen. They're proved once it chooses an offer or walks away.
- Making a search, forecasting and working with fractions don't panic.
- Large weights and repeated rows add nothing to a search's time or to the length of its numbers. A
  sum has the least common denominator, and a forecast's is at most the product of the tables' total
  weights. No time or memory is proved.
- A reduced fraction is in lowest terms, and fractions print and convert to floats correctly.

The tests compare the advice and forecasts for up to 4 options with trying every plan
(tests/model.tests). For up to 12, they check each forecast against the package's own forecasts a step
later (tests/one_step.tests). A lasting search with marks gets that for up to 7 options, and for just
the first advised step with 12 (test/marked.stet). Forecasts for thousands of unmarked options are
compared with exact formulas (test/known_answers.stet), and lasting ones with a separate model too
(test/random_tables.stet).
