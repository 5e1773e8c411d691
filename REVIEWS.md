# Reviews

## 2027-01-08, at 999d26d
**No bug found.**

### What I tried
All of it went through a built program that imports the package.
- 30,000 random sets of 1 to 7 options, and 80 of 9 to 12, as both kinds of search, against a separate
  model that tries every plan in exact fractions. They had many ties, free inspections, repeated and
  weightless rows, negative prices, numbers at both ends of an Int, and some, all or no marks. After
  each random record or revision, allowed or refused, the advice, the gain, every chance and the
  refusal's reason agreed. So did every threshold and average.
- 60,000 pairs of fractions, printed, added, compared, rounded and converted to floats, and chances
  too small for a float. All agreed with Python's.
- Empty searches, refused tables, 13 options with one mark, revising a copy, the demo and README.md's
  examples.
- Tables of 1,000,000 rows, 200,000 options with one row, 20,000 identical options, 3,000 long shots
  with 18-digit weights, and 100,000 records and then revisions. Each took under 3 s.

### For the owner to decide
README.md or NOTES.md already names both of these, but they could hurt a user.

1. **Revising an expired offer succeeds, and the advice ignores it.** Make an expiring search of two
   options, each costing 5 and worth 0 or 100, with a fallback of 0. Record 0 for option 0, and -1 for
   option 1. The first seller comes back, so revise option 0 to 1,000. The call succeeds, but the
   advice is still to walk away, for a gain of -10. That follows SPEC.md, where an expired offer is
   never chosen. But the ticket says to choose a revised offer that's good enough, and the call gives
   no sign that this one doesn't count. Should it stay so, be refused, or reopen the offer?
2. **Long tables make a lasting search with marks take minutes.** Take 12 marked options that each
   cost 1 and have 5,000 rows, of weight 1 and random values below 1,000,000, with a fallback of 0. One
   `next_action` took 105 s and 470 MB, and a forecast does that work again. That's in line with
   README.md, whose table stops at 500 rows, but someone who lists past sales as rows could get there.
   Repeated values count too: with one option marked, 5,000 rows of just 5 values took 3.6 s, against
   0.01 s for 5 weighted rows. Is that acceptable, with a limit on options and none on rows?
