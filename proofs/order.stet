// Thresholds can be sorted, and whatever reaches one reaches every lower one. Both take some
// algebra to see.

part of lasting

proof fn lower_is_reached(lower: Fraction, higher: Fraction, in_hand: Int) {
  claim if higher.is_reached_by(in_hand) and not higher.is_below(lower) {
    lower.is_reached_by(in_hand)
  }
}

proof fn lower_thresholds_are_reached(options: [Option], highest: Fraction, in_hand: Int) {
  claim every option in options {
    if highest.is_reached_by(in_hand) and not highest.is_below(option.threshold) {
      option.threshold.is_reached_by(in_hand)
    }
  } by {
    lower_is_reached(option.threshold, highest, in_hand)
  }
}

proof fn fractions_are_ordered(low: Fraction, other: Fraction, high: Fraction) {
  claim if low.is_below(high) { low.is_below(other) or other.is_below(high) }
}

proof fn thresholds_are_ordered(options: [Option]) {
  claim every low in options {
    every other in options {
      every high in options {
        if low.threshold.is_below(high.threshold) {
          low.threshold.is_below(other.threshold) or other.threshold.is_below(high.threshold)
        }
      }
    }
  } by {
    fractions_are_ordered(low.threshold, other.threshold, high.threshold)
  }
}
