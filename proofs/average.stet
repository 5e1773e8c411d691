// An average that beats what's in hand is higher than any that doesn't.

part of option

internal proof fn reached_average_is_lower(lower: Option, higher: Option, in_hand: Int?) {
  claim if higher.averages_above(in_hand) and not lower.averages_above(in_hand) {
    higher.has_higher_average(lower)
  }
}

internal proof fn reached_averages_are_lower(options: [Option], higher: Option, in_hand: Int?) {
  require higher.averages_above(in_hand)
  claim every option in options {
    option.averages_above(in_hand) or higher.has_higher_average(option)
  } by {
    reached_average_is_lower(option, higher, in_hand)
  }
}
