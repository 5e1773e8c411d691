// Whatever reaches a threshold reaches every lower one, which takes some algebra to see.

part of order

proof fn lower_is_reached(lower: Fraction, higher: Fraction, in_hand: Int) {
  claim if higher.is_reached_by(in_hand) and not higher.is_below(lower) {
    lower.is_reached_by(in_hand)
  }
}

internal proof fn lower_thresholds_are_reached(options: [Option], highest: Fraction, in_hand: Int) {
  claim every option in options {
    if highest.is_reached_by(in_hand) and not highest.is_below(option.threshold) {
      option.threshold.is_reached_by(in_hand)
    }
  } by {
    lower_is_reached(option.threshold, highest, in_hand)
  }
}
