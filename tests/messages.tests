import stoplooking { NothingToChoose, OptionError, RecordError, ReviseError, TooManyOptions }

test "a refusal says what's wrong, and names the row or the option" {
  expect "{OptionError.negative_cost}" == "the cost of inspecting an option can't be negative"
  expect "{OptionError.negative_weight(2)}" == "row 2 of the table has a negative weight"
  expect "{OptionError.no_possible_value}" == "the table needs a value whose weight is more than 0"
  expect "{NothingToChoose {}}" == "a search needs at least one option, or a fallback"
  too_many = TooManyOptions { count: 13, limit: 12 }
  expect "{too_many}"
    == "a lasting search with a marked option can have at most 12 options, and this has 13"
  expect "{RecordError.no_such_option(-1)}" == "there's no option -1"
  expect "{RecordError.already_inspected(1)}" == "option 1 has already been inspected"
  expect "{RecordError.expired(0)}" == "option 0 expired when a later one was inspected"
  expect "{ReviseError.no_such_option(-1)}" == "there's no option -1"
  expect "{ReviseError.not_inspected(1)}" == "option 1 hasn't been inspected"
  expect "{ReviseError.expired(0)}" == "option 0 has expired, so its offer can't be revised"
}
