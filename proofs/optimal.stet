// Why no strategy beats working backward.

part of strategy

spec fn weighted(table: [Outcome], gains: [Int], count: Int) -> Int {
  range_list(0, min(count, min(table.size, gains.size))).sum(row => table[row].weight * gains[row])
}

spec fn is_at_most(gain: Int, scale: Int, worth: Ratio) -> Bool {
  gain * worth.denominator <= worth.numerator * scale
}

// One more option never makes going on worth less.
proof fn worth_never_falls(gain: Int, scale: Int, options: [Option], at: Int, fallback: Int?) {
  require scale > 0 and 0 <= at < options.size
  require is_within(gain, scale, none, best_worth(options, at + 1, fallback))
  claim is_within(gain, scale, none, best_worth(options, at, fallback))
}

proof fn within_higher(gain: Int, scale: Int, lower: Ratio, higher: Ratio?) {
  require scale > 0 and lower.denominator > 0 and is_at_most(gain, scale, lower)
  require higher is some(worth)
    and worth.denominator > 0
    and is_at_most(lower.numerator, lower.denominator, worth)
  claim is_within(gain, scale, none, higher)
}

proof fn taking_is_within(options: [Option], at: Int, fallback: Int?) {
  require 0 <= at < options.size and options[at].can_take_unseen

  spec gain = worth_unseen(options[at]).numerator * scale_from(options, at + 1)
  claim is_within(gain, scale_from(options, at), none, best_worth(options, at, fallback))

  within_higher(
    gain,
    scale_from(options, at),
    worth_unseen(options[at]),
    best_worth(options, at, fallback),
  )
}

proof fn fallback_is_within(options: [Option], at: Int, fallback: Int?) {
  require 0 <= at <= options.size
  decreases options.size - at
  claim if fallback is some(value) { is_within(value, 1, none, best_worth(options, at, fallback)) }

  if at < options.size and fallback is some(value) {
    fallback_is_within(options, at + 1, fallback)
    worth_never_falls(value, 1, options, at, fallback)
  }
}

proof fn passing_is_within(gain: Int, options: [Option], at: Int, in_hand: Int?, fallback: Int?) {
  require 0 <= at < options.size
  require is_within(
    gain,
    scale_from(options, at + 1),
    in_hand,
    best_worth(options, at + 1, fallback),
  )
  claim is_within(
    weight_of(options[at].outcomes) * gain,
    scale_from(options, at),
    in_hand,
    best_worth(options, at, fallback),
  )

  scale = scale_from(options, at + 1)
  if not is_within(gain, scale, in_hand, none) {
    worth_never_falls(gain, scale, options, at, fallback)
  }
}

// After an inspection, the most to be had is the better of its offer and going on.
proof fn reply_is_bounded(gain: Int, scale: Int, offer: Int, fallback: Int?, going_on: Ratio) {
  require scale > 0 and going_on.denominator > 0
  require is_within(gain, scale, better_of(offer, fallback), going_on)
  require if fallback is some(value) { is_within(value, 1, none, going_on) }
  claim gain * going_on.denominator <= max(offer * going_on.denominator, going_on.numerator) * scale
}

proof fn replies_are_bounded(
  table: [Outcome],
  gains: [Int],
  count: Int,
  scale: Int,
  fallback: Int?,
  going_on: Ratio?,
) {
  require scale > 0 and 0 <= count <= table.size and gains.size == table.size
  require every row in table { row.weight > 0 }
  require every row in 0..table.size {
    is_within(gains[row], scale, better_of(table[row].value, fallback), going_on)
  }

  require if going_on is some(worth) { worth.denominator > 0 }
  require if fallback is some(value) { is_within(value, 1, none, going_on) }
  decreases count
  claim if going_on is some(worth) {
    weighted(table, gains, count) * worth.denominator
      <= better_of_each(table[..count], worth) * scale
  } else {
    weighted(table, gains, count) <= weighted_value_of(table[..count]) * scale
  }

  if count > 0 {
    replies_are_bounded(table, gains, count - 1, scale, fallback, going_on)
    row = table[count - 1]
    gain = gains[count - 1]
    prove weighted(table, gains, count) == weighted(table, gains, count - 1) + row.weight * gain
    if going_on is some(worth) { reply_is_bounded(gain, scale, row.value, fallback, worth) }
  }
}

proof fn inspecting_is_within(gains: [Int], options: [Option], at: Int, fallback: Int?) {
  require 0 <= at < options.size and gains.size == options[at].outcomes.size
  require every row in 0..gains.size {
    is_within(
      gains[row],
      scale_from(options, at + 1),
      better_of(options[at].outcomes[row].value, fallback),
      best_worth(options, at + 1, fallback),
    )
  }

  claim is_within(
    weighted(options[at].outcomes, gains, gains.size) - options[at].cost * scale_from(options, at),
    scale_from(options, at),
    none,
    best_worth(options, at, fallback),
  )

  option = options[at]
  scale = scale_from(options, at + 1)
  going_on = best_worth(options, at + 1, fallback)
  fallback_is_within(options, at + 1, fallback)
  replies_are_bounded(option.outcomes, gains, gains.size, scale, fallback, going_on)
  found = weighted(option.outcomes, gains, gains.size)
  inspection_is_bounded(option, found, scale, going_on)
  within_higher(
    found - option.cost * scale_from(options, at),
    scale_from(options, at),
    worth_of_inspecting(option, going_on),
    best_worth(options, at, fallback),
  )
}

proof fn inspection_is_bounded(option: Option, found: Int, scale: Int, going_on: Ratio?) {
  require if going_on is some(worth) {
    found * worth.denominator <= better_of_each(option.outcomes, worth) * scale
  } else {
    found <= weighted_value_of(option.outcomes) * scale
  }

  claim is_at_most(
    found - option.cost * (weight_of(option.outcomes) * scale),
    weight_of(option.outcomes) * scale,
    worth_of_inspecting(option, going_on),
  )
}
