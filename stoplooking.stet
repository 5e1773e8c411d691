// Decides which costly option to inspect next, and when to settle for the best one seen.

pub module

import ./fraction

pub type Fraction = fraction.Fraction
