# Notes

## Open questions
None.

## Rules that must always hold
1. An option's threshold is the value in hand that makes inspecting it pointless: from there up,
   and only from there up, what I can expect to gain by looking doesn't exceed what it costs.
2. When earlier options stay available, I'm told to settle for an inspected offer or the fallback
   exactly when the best of those reaches every remaining threshold, and every remaining marked
   option's average.
3. No option is inspected twice.
4. An expired offer is never chosen.
5. The chances of all endings add up to exactly one.
6. Following the advice gains what the forecast says on average, and no other plan gains more.
7. I'm never told to settle for less than something else that I could still have for free, which
   includes the average of an option that I could take unseen.
8. I'm only told to take an option unseen if I marked it, and it's neither inspected nor expired.
   Any other has no chance of being taken unseen.
9. A revision is accepted exactly when its offer has been recorded and hasn't expired. The search is
   then just as if I'd recorded that value in the first place. A refused one changes nothing.
10. Two tables that give each value the same chance give the same thresholds, averages, advice and
    forecasts, and searching with them takes about the same time and memory.

## Other rules
- Of equally good actions, a lasting search prefers an inspected offer, then walking away, then
  taking one unseen (the first listed), then inspecting (the highest threshold, then the first
  listed).
- Of equally good actions, an expiring search prefers the open offer, then passing an option over or
  walking away, then taking it unseen, then inspecting it.
- A row whose weight is 0 is ignored. A negative cost or weight is refused, and so is a table with no
  weight at all. A refusal counts the rows as I gave them.
- If a value's weight in lowest terms is more than the largest Int, `option.outcomes` has several rows
  in a run for it, and all but the last of them have that largest weight.
- A search with no options walks away, and is refused if it has no fallback.
- No advice closes a search, so more inspections can be recorded after the advice to stop. An option
  that was passed over, or that I was told to take unseen, hasn't been inspected.
- Asking for either chance of an option that doesn't exist panics, and so does making a fraction
  whose denominator isn't positive.
