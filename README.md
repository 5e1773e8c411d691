# When to Stop Looking

A Stet package that decides which costly option to inspect next, and when to settle for the best one
seen. SPEC.md describes it.
