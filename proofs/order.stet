// Thresholds are compared by cross-multiplying, so it takes some algebra to put them in order.

part of lasting

proof fn not_below_is_transitive(a: Fraction, b: Fraction, c: Fraction) {
  claim if not a.is_below(b) and not b.is_below(c) { not a.is_below(c) }
}

proof fn stays_falling(order: [Size], at: Int, options: [Option]) {
  require 0 < at < order.size and every option in order { option < options.size }
  require is_falling(order[..at], options)
  require not options[order[at - 1]].threshold.is_below(options[order[at]].threshold)
  claim is_falling(order[..at + 1], options)

  previous = options[order[at - 1]].threshold
  added = options[order[at]].threshold
  prove every earlier in 0..at { not options[order[earlier]].threshold.is_below(added) } by {
    not_below_is_transitive(options[order[earlier]].threshold, previous, added)
  }
}

proof fn lower_is_reached(lower: Fraction, higher: Fraction, in_hand: Int) {
  claim if higher.is_reached_by(in_hand) and not higher.is_below(lower) {
    lower.is_reached_by(in_hand)
  }
}

proof fn lower_thresholds_are_reached(options: [Option], highest: Fraction, in_hand: Int) {
  claim every option in options {
    if highest.is_reached_by(in_hand) and not highest.is_below(option.threshold) {
      option.threshold.is_reached_by(in_hand)
    }
  } by {
    lower_is_reached(option.threshold, highest, in_hand)
  }
}
