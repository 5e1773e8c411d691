# When to Stop Looking

A Stet package that decides which costly option to inspect next, and when to settle for the best one
seen. You give each option's inspection cost and a table of its possible values. It gives each
option's threshold, the next action, the expected net gain and each option's chance of being chosen.
All of its arithmetic is exact.

## Using it
Add it to your project with `stet add PATH/TO/THIS/FOLDER local/stoplooking`.

```stet
import local/stoplooking { LastingSearch, Option, Outcome }

fn main() {
  // Each has a cost to inspect, and then a table. A row's chance is its share of the weights.
  safe = Option(15, [Outcome { value: 100, weight: 1 }, Outcome { value: 55, weight: 1 }])
  risky = Option(20, [Outcome { value: 240, weight: 1 }, Outcome { value: 0, weight: 4 }])
  Console.print("{safe.threshold} and {risky.threshold}")  // 70 and 140

  // The fallback is what walking away is worth. With none, something has to be chosen.
  var search = LastingSearch([safe, risky], fallback: 0)
  forecast = search.forecast()
  Console.print("{forecast.expected_gain}, {forecast.chance_of(0)}")  // 78, 4/5

  true_values = [100, 0]
  while search.next_action() is :inspect(option) { search.record(option, true_values[option]) }
  Console.print("{search.next_action()}")  // choose(0)
}
```

Values and costs are whole numbers in one unit, such as cents. A higher value is better, so give a
price as a negative value. An option is named by its position in the list, from 0. The options are
taken to be independent, and one has to be inspected before it can be chosen, unless you mark it as
shown below. demo/main.stet has an example of each kind of search, and one with marked options.

| Search | When to use it |
|-|-|
| `LastingSearch(options, fallback)` | Offers stay available, and can be inspected in any order. |
| `ExpiringSearch(options, fallback)` | Options come in the order listed, and each expires when a later one is inspected. Its `plan` has a step for each, with `is_worth_inspecting`, `is_taken_unseen` and the `lowest_acceptable` offer. If neither flag is set, the option is passed over. |

| Call | What it does |
|-|-|
| `option.threshold` | The least value in hand that makes inspecting the option pointless. |
| `option.average()` | The exact average of its table. |
| `option.outcomes`, `option.total_weight` | Its table in the simplest form, as described below, and the sum of those weights. |
| `search.next_action()` | Returns `:inspect(option)`, `:choose(option)`, `:take_unseen(option)` or `:walk_away`. |
| `search.record(option, value)` | Records what you found. You needn't have followed the advice, and the value needn't be in the table. It fails if the option is unknown, already inspected or expired. |
| `search.revise(option, value)` | Replaces a value that you recorded. It fails with a `ReviseError`, which is the first that's true of `:no_such_option(option)`, `:not_inspected(option)` and `:expired(option)`. |
| `search.forecast()` | How the search ends if you follow the advice from here: `expected_gain`, `chance_of(option)`, `chance_of_taking_unseen(option)` and `chance_of_walking_away()`. The gain is net of all inspections, including those already recorded. |

Thresholds, averages, gains and chances are `Fraction`s, which print as `4/5` and have `==`,
`compare`, `add`, `to_fixed(places)` and `to_float()`.

### Writing a table
Only the odds matter, so weights can be counts or percentages, and past sales can be one row each. A
longer table takes longer to make into an option. After that, tables with the same odds give the same
answers, in the same time and memory.

That's because an option keeps its table in the simplest form, which is what `option.outcomes` gives
you. It has one row for each value that can happen, with the highest first, and weights that have no
common factor. So 55 with weight 50, and 100 with weights 30 and 20, read back as 100 and 55 with
weight 1 each, and a `total_weight` of 2. If a value's weight is still more than the largest Int, it
takes several rows in a run, and all but the last of them have that largest weight. A refusal counts
the rows as you gave them.

### Revising an offer
If a seller comes back with a new figure, or you mistyped one, revise it. That's free in either kind
of search, and you can do it again. The value can be higher or lower, and needn't be in the table.
The advice and the forecast then use the new value, even if the advice had been to stop.

```stet
var search = LastingSearch([safe, risky], fallback: 0)
search.record(1, 240)
Console.print("{search.next_action()}")  // choose(1)

search.revise(1, 24)
Console.print("{search.next_action()}, {search.forecast().expected_gain}")  // inspect(0), 85/2
```

Of equal offers, the one that was first recorded wins, and revising doesn't change that order.
Revising an expired offer is refused, whatever the new value, since a revision never reopens one.

**A record made for the wrong option can't be withdrawn.** In an expiring search, it also makes every
earlier option expire. To go back, keep a copy of the search from before it:

```stet
before = copy search
search.record(0, 55)
search = before
```

### Taking an option unseen
Mark an option with `can_take_unseen: true` if you could take it without inspecting it. That costs
nothing, is worth its table's average, and is an ending. It's possible until the option is
inspected or expires. Either kind of search can hold both marked and unmarked options.

```stet
table = [Outcome { value: 100, weight: 1 }, Outcome { value: 55, weight: 1 }]
search = LastingSearch([Option(15, table, can_take_unseen: true)], fallback: 0)
Console.print("{search.next_action()}")  // take_unseen(0)

// chance_of covers both ways of ending with an option, and this is the unseen part of it.
forecast = search.forecast()
Console.print("{forecast.expected_gain}, {forecast.chance_of_taking_unseen(0)}")  // 155/2, 1
```

**A lasting search with any marked option can have 12 options at most.** Making a larger one fails
with `TooManyOptions`. The best option to inspect may no longer have the highest threshold, so while
a marked average beats what's in hand, each call of `next_action` or `forecast` goes through every
subset of the options that are left. Its time doubles with each of them, and grows in proportion to
the number of different values. **12 marked options of 5,000 different values each take over a minute
for one piece of advice.** An expiring search has no such limit or cost.

| 12 marked options, with | One forecast | That, and following the advice to the end |
|-|-|-|
| 20 values each, and weights up to 100 | 0.4 s | 1 s and 6 MB |
| 20 values each, and 19-digit weights | 1 s | 2 s and 9 MB |
| 500 values each, and weights up to 100 | 8 s | 20 s and 60 MB |

### Large searches
There's no other limit on size. **Forecasts stay exact, and nothing refuses one that's too large for
memory.** 40,000 options with odds of 1 in 1,000 take about 2 GB.

Each option makes the exact numbers longer, by the digits of its `total_weight`. So a forecast's time
and memory grow with the square of the number of options, as does the time to make an expiring search.
These are for the hardest tables that we tried, of 20 values each:

| Job | 1,000 options | 10,000 options |
|-|-|-|
| A lasting forecast, with weights up to 100 | 0.03 s | 3 s and 190 MB |
| Printing all of its chances as fractions | 0.1 s | 1 minute |
| Printing them with `to_fixed(4)` | 0.001 s | 0.03 s |
| A lasting forecast, with 19-digit weights | 0.3 s | 30 s and 860 MB |

A revision takes constant time, unless it lowers or equals a lasting search's best offer. Then it
goes through the recorded offers once, which takes about 0.1 ms for 100,000 of them.

## What's proved
The proofs cover every input, for calls that return, and still hold after revisions. They take the
arithmetic of Stet's `big` package as given.

**An expiring search is proved to give the best advice and a true forecast. For a lasting search, both
are only tested,** apart from the rules below.

Here an *offer* is a value that you've recorded, and it's *open* unless it has expired. What's *in
hand* is the best of the open offers and the fallback. An *ending* is choosing an offer, taking an
option unseen or walking away.

**Both kinds of search**
- At an option's threshold, what you can expect to gain by inspecting it equals its cost. Inspecting
  it beats keeping what's in hand exactly when that's below the threshold.
- An option's rows give each value the chance that your table did, and are in the simplest form. Two
  tables with the same odds give the very same rows and total weight.
- No option is inspected twice: it's never advised again, and a second record is refused.
- Making an option, asking for advice, and recording or revising a value never panic.
- When an option, a search, a record or a revision is refused, the reason that's given is true.
- A revision is accepted exactly when its offer has been recorded and hasn't expired, and replaces
  that value. It changes no other value, nor what's been spent, the options or the fallback. A refused
  one changes nothing.
- The advice is never to choose an offer that's below the fallback or another open offer, nor to walk
  away from an open offer that's as good as the fallback.
- The advice is never to end with less than the average of an option that you could take unseen.
  What it takes unseen averages at least the fallback, and more than every open offer.
- The advice is to take an option unseen only if it's marked, uninspected and hasn't expired. Any
  other has no chance of being taken unseen. `chance_of_taking_unseen` never exceeds `chance_of`.
- An option's average is exact.
- With no fallback, the advice is never to walk away, and the chance of that is 0.
- The chances of all endings add up to exactly one, and none is negative.
- Fractions are compared and added exactly, and reducing one keeps its value.

**When offers stay available**
- The advice is to settle for what's in hand exactly when that reaches the threshold of every
  uninspected option, and the average of each of those that's marked.
- It only asks to inspect an option whose threshold is above what's in hand. It picks the highest
  threshold, and the first listed in a tie, unless you could take an option unseen for more than
  what's in hand.
- Of equal offers, the one that was recorded first is chosen. Of marked options with equal averages,
  the first listed that remains is the one that's taken unseen.
- A search is refused for its size exactly when it has more than 12 options, and one is marked.
- A forecast gives no chance to an offer that's been beaten, to an option that's worth neither
  inspecting nor taking unseen, or to walking away from an offer that's as good as the fallback.
- Once the advice is to choose an offer or walk away, that ending's chance is 1, and the gain is its
  value less what's been spent.

**When offers expire**
- An expired option is never chosen or inspected, and its chance is 0.
- A revision changes neither the plan nor which options have expired.
- At each option, the plan does whichever is worth most, by working backward (backward.stet). In a
  tie it prefers passing the option over, then taking it unseen if it's marked, then inspecting it.
- An offer is acceptable exactly when it's as good as going on.
- The advice is to choose the open offer if it's acceptable. If not, it's the plan's step for the next
  option that isn't passed over, or to walk away if there's none.
- Each chance and the expected gain are exactly those of following that plan.
- No strategy can expect more, even one that depends on all that it has seen (strategy.stet).

## What's checked at run time
The proofs rely on these checks, each of which would panic rather than give a wrong answer.
- Whenever an expiring search is made, that going on is never worth more than the highest Int.
- In every forecast, that sharing out the chances leaves no remainder, and in most, that each step's
  chance is from 0 to 1.
- Whenever fractions are reduced or brought to one denominator, that the common factor divides
  exactly.

## What's only tested
- That no plan gains more than following a lasting search's advice.
- A lasting search's expected gain, and the size of each chance, while its advice is to inspect or to
  take an option unseen.
- Whether a lasting search inspects, and which option, while you could take one unseen for more than
  what's in hand.
- That making a search, forecasting and working with fractions don't panic.
- That large weights and repeated rows add nothing to a search's time or to the length of its numbers
  (test/same_odds.stet). No time or memory is proved.
- That a reduced fraction is in lowest terms, printing one, and converting it to a float.
- That a sum has the least common denominator, and a forecast's is at most the product of the tables'
  total weights.

Forecasts are compared with these, for both kinds of search unless it says otherwise:

| Where | On what | Compared with |
|-|-|-|
| tests/model.tests | Up to 4 options of 3 rows, with small numbers that often tie, with and without marks and revisions | Trying every plan and every combination of outcomes. The advice is compared too |
| tests/one_step.tests | Up to 12 options of 7 rows, with numbers from the whole range of an Int, with and without marks. A lasting search with marks has up to 7 | The package's own forecasts after each possible next step |
| test/marked.stet | A lasting search of 12 marked options of 20 rows | The package's own forecasts after the advised step |
| test/known_answers.stet | 1,000 to 3,000 identical unmarked options, and tables of 20,000 rows | Exact formulas |
| test/random_tables.stet | Lasting searches of 2,000 random unmarked options, and tables of 20,000 rows | A model that follows the search forward, modulo a large prime |
