# Reviews

## 2027-01-08, at 999d26d
**No bug found.**

### What I tried
All of it went through a built program that imports the package.
- 30,000 random sets of 1 to 7 options, and 80 of 9 to 12, as both kinds of search, against a separate
  model that tries every plan in exact fractions. They had many ties, free inspections, repeated and
  weightless rows, negative prices, numbers at both ends of an Int, and some, all or no marks. After
  each random record or revision, allowed or refused, the advice, the gain, every chance and the
  refusal's reason agreed. So did every threshold and average.
- 60,000 pairs of fractions, printed, added, compared, rounded and converted to floats, and chances
  too small for a float. All agreed with Python's.
- Empty searches, refused tables, 13 options with one mark, revising a copy, the demo and README.md's
  examples.
- Tables of 1,000,000 rows, 200,000 options with one row, 20,000 identical options, 3,000 long shots
  with 18-digit weights, and 100,000 records and then revisions. Each took under 3 s.

### For the owner to decide
README.md or NOTES.md already names both of these, but they could hurt a user.

1. **Revising an expired offer succeeds, and the advice ignores it.** Make an expiring search of two
   options, each costing 5 and worth 0 or 100, with a fallback of 0. Record 0 for option 0, and -1 for
   option 1. The first seller comes back, so revise option 0 to 1,000. The call succeeds, but the
   advice is still to walk away, for a gain of -10. That follows SPEC.md, where an expired offer is
   never chosen. But the ticket says to choose a revised offer that's good enough, and the call gives
   no sign that this one doesn't count. Should it stay so, be refused, or reopen the offer?
2. **Long tables make a lasting search with marks take minutes.** Take 12 marked options that each
   cost 1 and have 5,000 rows, of weight 1 and random values below 1,000,000, with a fallback of 0. One
   `next_action` took 105 s and 470 MB, and a forecast does that work again. That's in line with
   README.md, whose table stops at 500 rows, but someone who lists past sales as rows could get there.
   Repeated values count too: with one option marked, 5,000 rows of just 5 values took 3.6 s, against
   0.01 s for 5 weighted rows. Is that acceptable, with a limit on options and none on rows?

## 2027-01-08, at de94de3
**No bug found.** This second review looked where the one above didn't.

### What I tried
All of it went through a separate project that added the package by README.md's `stet add` line.
- Following the advice down every path of 30,000 random searches of up to 12 options, of both kinds,
  with and without marks, records and revisions. The 98,000 paths added up to exactly the forecast
  gains and chances. None inspected an option twice or ended with an expired one.
- 600 lasting searches of 13 to 150 options, full of ties, after records and revisions. Their forecasts
  agreed with a separate model that follows the search forward in exact fractions.
- Changing one thing in each of 4,000 searches. The advice and the chances stayed the same when I
  shifted the values to either end of an Int, changed the unit, or split and shuffled the rows. The
  gain never fell for a new mark, a lower cost or offers that last, and reversing a lasting search's
  options didn't change it.
- Releasing a caller, matching on its failures, `==` on unreduced fractions inside lists, tuples and
  records, rounding to a million places, and 32 tasks that each work on a copy of one search.
- README.md's times for forecasts and revisions, which were about right. Forecasting 1,000 options of
  1,000 rows took 3 s, and so did 100,000 records against an expiring search's advice, asking again
  after each. Adding up or sorting 10,000 chances took under 1 s.

### For the owner to decide
The two above are still open, and here are two more.

3. **A large forecast can fill memory within seconds.** Take 40,000 options that each cost 3 and are
   worth 0 with weight 999 or 10,000 with weight 1, and a fallback of 0. One forecast of either kind
   took 1.9 GB in under 4 s. README.md says that memory grows with the square, so 100,000 would need
   about 12 GB, and nothing refuses that. How the weights are written counts too. A lasting forecast of
   20,000 options, each costing 5 and worth 0 or 100, took 44 MB with both weights 1, but 950 MB with
   both 500,000, though the chances are the same. Is that an acceptable price for exact forecasts?
4. **A value that's recorded for the wrong option can't be taken back.** Make an expiring search of
   three options, each costing 5 and worth 0 or 100, with a fallback of 0. Record 10 for option 2, when
   you meant option 0. Options 0 and 1 expire, so recording or revising option 0 is refused, and the
   advice is to choose 2, for a gain of 5. The right record gives "inspect 1", for 125/2. That follows
   the rules, and the ticket only asks to mend a mistyped value. But a caller who kept no copy has to
   make the search again and repeat every record. Should there be a way to withdraw a record?

## What the owner decided
All four points are settled. Revising an expired offer is now refused (1), and how a table's odds are
written no longer affects a search's cost (part of 2 and 3). The rest stays, and README.md says so.
