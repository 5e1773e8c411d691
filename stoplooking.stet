// Decides which costly option to inspect next, and when to settle for the best one seen.

pub module

import ./fraction
import ./option

pub type Fraction = fraction.Fraction
pub type Outcome = option.Outcome
pub type Option = option.Option
pub type OptionError = option.OptionError
