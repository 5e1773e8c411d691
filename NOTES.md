# Notes

## Open questions
- **Can one search mix offers that stay available with offers that expire?** SPEC.md describes each
  kind alone, and thresholds don't give the best plan for a mix. So a search is of one kind.
- **When does an offer expire?** SPEC.md gives only an order. Here an offer expires as soon as a
  later one is inspected, and one can be passed over for free without inspecting it.
- **Is it possible to choose nothing?** SPEC.md doesn't say. Here the caller gives a fallback, which
  is what walking away is worth, or gives none, and then something has to be chosen.

## Rules that must always hold
1. An option's threshold is the value in hand that makes inspecting it pointless: from there up,
   and only from there up, what I can expect to gain by looking doesn't exceed what it costs.
2. When earlier options stay available, I'm told to stop exactly when the best value in hand
   reaches every remaining threshold.
3. No option is inspected twice.
4. An expired offer is never chosen.
5. The chances of all endings add up to exactly one.
6. Following the advice gains what the forecast says on average, and no other plan gains more.
7. I'm never told to settle for less than something else that I could still have for free.

## Other rules
- An inspection that would only break even isn't advised.
- An offer wins a tie with the fallback, and an expiring one wins a tie with going on.
- A row whose weight is 0 is ignored, and rows may repeat a value. A negative cost or weight is
  refused, and so is a table with no weight at all.
- A search with no options walks away, and is refused if it has no fallback.
- Choosing doesn't close a search. More inspections can be recorded after the advice to stop.
- Asking for the chance of an option that doesn't exist panics, and so does making a fraction whose
  denominator isn't positive.
