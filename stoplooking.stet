// Decides which costly option to inspect next, and when to settle for the best one seen.

pub module

import ./expiring
import ./forecast
import ./fraction
import ./lasting
import ./option
import ./search
import ./table

pub type Fraction = fraction.Fraction
pub type Outcome = table.Outcome
pub type Option = option.Option
pub type OptionError = option.OptionError
pub type LastingSearch = lasting.LastingSearch
pub type ExpiringSearch = expiring.ExpiringSearch
pub type Step = expiring.Step
pub type Action = search.Action
pub type Forecast = forecast.Forecast
pub type NothingToChoose = search.NothingToChoose
pub type TooManyOptions = lasting.TooManyOptions
pub type RecordError = search.RecordError
pub type ReviseError = search.ReviseError
