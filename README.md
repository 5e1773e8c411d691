# When to Stop Looking

A Stet package that decides which costly option to inspect next, and when to settle for the best one
seen. You give each option's inspection cost and a table of its possible values. It gives each
option's threshold, the next action, the expected net gain and each option's chance of being chosen.
All of its arithmetic is exact.

## Using it
Add it to your project with `stet add PATH/TO/THIS/FOLDER local/stoplooking`.

```stet
import local/stoplooking { LastingSearch, Option, Outcome }

fn main() {
  // Each has a cost to inspect, and then a table. A row's chance is its share of the weights.
  safe = Option(15, [Outcome { value: 100, weight: 1 }, Outcome { value: 55, weight: 1 }])
  risky = Option(20, [Outcome { value: 240, weight: 1 }, Outcome { value: 0, weight: 4 }])
  Console.print("{safe.threshold} and {risky.threshold}")  // 70 and 140

  // The fallback is what walking away is worth. With none, something has to be chosen.
  var search = LastingSearch([safe, risky], fallback: 0)
  forecast = search.forecast()
  Console.print("{forecast.expected_gain}, {forecast.chance_of(0)}")  // 78, 4/5

  true_values = [100, 0]
  while search.next_action() is :inspect(option) { search.record(option, true_values[option]) }
  Console.print("{search.next_action()}")  // choose(0)
}
```

Values and costs are whole numbers in one unit, such as cents. A higher value is better, so give a
price as a negative value. An option is named by its position in the list, from 0. The options are
taken to be independent, and one has to be inspected before it can be chosen.
demo/main.stet has an example of each kind of search.

| Search | When to use it |
|-|-|
| `LastingSearch(options, fallback)` | Offers stay available, and can be inspected in any order. |
| `ExpiringSearch(options, fallback)` | Options come in the order listed, and each expires when a later one is inspected. Its `plan` says which are worth inspecting, and the lowest offer to accept from each. |

| Call | What it does |
|-|-|
| `option.threshold` | The least value in hand that makes inspecting the option pointless. |
| `search.next_action()` | Returns `:inspect(option)`, `:choose(option)` or `:walk_away`. |
| `search.record(option, value)` | Records what you found. You needn't have followed the advice, and the value needn't be in the table. It fails if the option is unknown, already inspected or expired. |
| `search.forecast()` | How the search ends if you follow the advice from here: `expected_gain`, `chance_of(option)` and `chance_of_walking_away()`. The gain is net of all inspections, including those already recorded. |

Thresholds, gains and chances are `Fraction`s, which print as `4/5` and have `==`, `compare`, `add`,
`to_fixed(places)` and `to_float()`.

There's no limit on size, but each option makes the exact numbers longer, by the digits of its total
weight. So a forecast's time and memory grow with the square of the number of options, as does the
time to make an expiring search. These are for the hardest tables that we tried, of 20 rows each:

| Job | 1,000 options | 10,000 options |
|-|-|-|
| A lasting forecast, with weights up to 100 | 0.03 s | 3 s and 190 MB |
| Printing all of its chances as fractions | 0.1 s | 1 minute |
| Printing them with `to_fixed(4)` | 0.001 s | 0.03 s |
| A lasting forecast, with 19-digit weights | 0.3 s | 30 s and 860 MB |

## What's proved
The proofs cover every input, for calls that return. They take the arithmetic of Stet's `big` package
as given.

**Both kinds of search**
- At an option's threshold, the expected improvement equals the cost exactly. Inspecting is worth
  its cost for every value in hand below the threshold, and for no other.
- No option is inspected twice: it's never advised again, and a second record is refused.
- Making an option, asking for advice and recording a value never panic.
- When an option or a record is refused, the reason that's given is true.
- The advice is never to choose an offer that's below the fallback or another open offer, nor to walk
  away from an open offer that's as good as the fallback.
- With no fallback, the advice is never to walk away, and the chance of that is 0.
- The chances of all endings add up to exactly one, and none is negative.
- Fractions are compared and added exactly, and reducing one keeps its value.

**When offers stay available**
- The search stops exactly when the best value in hand reaches every remaining threshold. Until then
  it asks for the option with the highest threshold that remains, or in a tie, the first listed.
- Of equal offers, the one that was recorded first is chosen.
- A forecast gives no chance to an offer that's been beaten, to an option that isn't worth
  inspecting, or to walking away from an offer that's as good as the fallback.
- Once the advice is to stop, that ending's chance is 1, and the gain is its value less what's been
  spent. The proofs stop there: until then, the other chances and the gain are only tested.

**When offers expire**
- An expired option is never chosen or inspected, and its chance is 0.
- The plan is the one that working backward gives, as backward.stet defines it. An option is worth
  inspecting exactly when that beats passing it over, and an offer is acceptable exactly when it's as
  good as going on.
- The advice is to choose the open offer if it's acceptable, or else to inspect the first option to
  come that's worth it, or else to walk away.
- Each chance and the expected gain are exactly those of following that plan.
- No strategy can expect more, even one that depends on all that it has seen (strategy.stet).

## What's checked at run time
The proofs rely on these checks, each of which would panic rather than give a wrong answer.
- Whenever an expiring search is made, that going on is never worth more than the highest Int.
- In every forecast, that each step's weights are in range and divide exactly.
- Whenever fractions are reduced or brought to one denominator, that the common factor divides
  exactly.

## What's only tested
- For a lasting search that hasn't stopped: the chance of each ending that can happen, the expected
  gain, and that no other plan gains more.
- That making a search, forecasting and working with fractions don't panic.
- That a reduced fraction is in lowest terms, printing one, and converting it to a float.
- That a sum has the least common denominator, and a forecast's is at most the product of the tables'
  total weights.

Forecasts are compared with these, for both kinds of search unless it says otherwise:

| Where | On what | Compared with |
|-|-|-|
| tests/model.tests | Up to 4 options of 3 rows, with small numbers that often tie | Trying every plan and every combination of outcomes |
| tests/one_step.tests | Up to 12 options of 7 rows, with numbers from the whole range of an Int | The package's own forecasts after each possible next step |
| test/known_answers.stet | 1,000 to 3,000 identical options, and tables of 20,000 rows | Exact formulas |
| test/random_tables.stet | Lasting searches of 2,000 random options, and tables of 20,000 rows | A model that follows the search forward, modulo a large prime |
