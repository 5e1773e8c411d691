# Notes

## Open questions
None.

## Rules that must always hold
1. An option's threshold is the value in hand that makes inspecting it pointless: from there up,
   and only from there up, what I can expect to gain by looking doesn't exceed what it costs.
2. When earlier options stay available, I'm told to settle for an inspected offer or the fallback
   exactly when the best of those reaches every remaining threshold, and every remaining marked
   option's average.
3. No option is inspected twice.
4. An expired offer is never chosen.
5. The chances of all endings add up to exactly one.
6. Following the advice gains what the forecast says on average, and no other plan gains more.
7. I'm never told to settle for less than something else that I could still have for free, which
   includes the average of an option that I could take unseen.
8. I'm only told to take an option unseen if I marked it, and it's neither inspected nor expired.
   Any other has no chance of being taken unseen.
9. A revision changes no other option's value, and never what I've spent.
10. A revision is accepted exactly when its offer has been recorded and hasn't expired, and a refused
    one changes nothing.
11. Two tables that give each value the same chance give the same thresholds, averages, advice and
    forecasts, and searching with them takes about the same time and memory.

## Other rules
- A search is of one kind: all of its offers stay available, or all of them expire.
- An offer expires when a later one is inspected, and passing one over is free.
- Walking away needs a fallback. With none, something has to be chosen.
- Forecasts are exact at any size, and none is refused for the memory that it would take.
- Taking a marked option unseen costs nothing, is worth its table's average, and is an ending. Once
  it's inspected, only the recorded value counts. A mark changes neither the threshold nor what may
  be recorded.
- A lasting search with any marked option is refused if it has more than 12 options.
- Of equally good actions, a lasting search prefers an inspected offer, then walking away, then
  taking one unseen (the first listed), then inspecting (the highest threshold, then the first
  listed).
- Of equally good steps, an expiring plan prefers to pass an option over, then to take it unseen,
  then to inspect it.
- An inspection that would only break even isn't advised.
- An offer wins a tie with the fallback, and an expiring one wins a tie with going on.
- A row whose weight is 0 is ignored, and rows may repeat a value. A negative cost or weight is
  refused, and so is a table with no weight at all.
- A search with no options walks away, and is refused if it has no fallback.
- Choosing, or taking an option unseen, doesn't close a search. More inspections can be recorded
  after the advice to stop.
- Any open offer can be revised for free, to any value, and any number of times. The advice and
  the forecast are then as if I'd recorded that value in the first place, even after advice to stop.
- Of equal offers, the one first recorded wins. Revising doesn't change that order.
- A revision never reopens an offer, nor makes one expire.
- Revising is refused if the option doesn't exist, hasn't been inspected or has expired, and the
  reason is the first of those that's true. One that was passed over, or that I was told to take
  unseen, hasn't been inspected.
- Asking for either chance of an option that doesn't exist panics, and so does making a fraction
  whose denominator isn't positive.
