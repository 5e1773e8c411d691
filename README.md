# When to Stop Looking

A Stet package that decides which costly option to inspect next, and when to settle for the best one
seen. You give each option's inspection cost and a table of its possible values. It gives each
option's threshold, the next action, the expected net gain and each option's chance of being chosen.
All of its arithmetic is exact.

## Using it
Add it to your project with `stet add PATH/TO/THIS/FOLDER local/stoplooking`.

```stet
import local/stoplooking { LastingSearch, Option, Outcome }

fn main() {
  // Each has a cost to inspect, and then a table. A row's chance is its share of the weights.
  safe = Option(15, [Outcome { value: 100, weight: 1 }, Outcome { value: 55, weight: 1 }])
  risky = Option(20, [Outcome { value: 240, weight: 1 }, Outcome { value: 0, weight: 4 }])
  Console.print("{safe.threshold} and {risky.threshold}")  // 70 and 140

  // The fallback is what walking away is worth. With none, something has to be chosen.
  var search = LastingSearch([safe, risky], fallback: 0)
  forecast = search.forecast()
  Console.print("{forecast.expected_gain}, {forecast.chance_of(0)}")  // 78, 4/5

  true_values = [100, 0]
  while search.next_action() is :inspect(option) { search.record(option, true_values[option]) }
  Console.print("{search.next_action()}")  // choose(0)
}
```

Values and costs are whole numbers in one unit, such as cents. A higher value is better, so give a
price as a negative value. An option is named by its position in the list, from 0. The options are
taken to be independent, and one has to be inspected before it can be chosen.
demo/main.stet has an example of each kind of search.

| Search | When to use it |
|-|-|
| `LastingSearch(options, fallback)` | Offers stay available, and can be inspected in any order. |
| `ExpiringSearch(options, fallback)` | Options come in the order listed, and each expires when a later one is inspected. Its `plan` says which are worth inspecting, and the lowest offer to accept from each. |

| Call | What it does |
|-|-|
| `option.threshold` | The least value in hand that makes inspecting the option pointless. |
| `search.next_action()` | Returns `:inspect(option)`, `:choose(option)` or `:walk_away`. |
| `search.record(option, value)` | Records what you found. You needn't have followed the advice, and the value needn't be in the table. It fails if the option is unknown, already inspected or expired. |
| `search.forecast()` | How the search ends if you follow the advice from here: `expected_gain`, `chance_of(option)` and `chance_of_walking_away()`. The gain is net of all inspections, including those already recorded. |

Thresholds, gains and chances are `Fraction`s, which print as `4/5` and have `==`, `compare`, `add`,
`to_fixed(places)` and `to_float()`.

There's no limit on size, but exact chances grow longer with each option, so a forecast's time and
memory grow with the square of their number. On the hardest tables that we tried, of 20 rows each, a
lasting forecast took 0.03 s for 1,000 options, and 3 s and 190 MB for 10,000.

## What's proved
- At an option's threshold, the expected improvement equals the cost exactly. Inspecting is worth
  its cost for every value in hand below the threshold, and for no other.
- When offers stay available, the search stops exactly when the best value in hand reaches every
  remaining threshold. Until then it asks for an option with the highest threshold that remains, and
  at the end it settles for the best that's in hand. This relies on the options being sorted by
  threshold, which is checked whenever a search is made.
- No option is inspected twice: it's never advised again, and a second record is refused.
- An expired option is never chosen or inspected. An offer below the fallback is never chosen, and
  with no fallback, the advice is never to walk away.
- The chances of all endings add up to exactly one, and none is negative. This relies on each step's
  weights being in range and dividing exactly, which is checked in every forecast.

## What's only tested
That each chance and the expected gain are right, that no other plan gains more, and which expiring
offers are inspected and accepted. On small searches of both kinds, these are compared with trying
every plan and every combination of outcomes (tests/model.tests). Adding, reducing and printing
fractions are only tested too.
