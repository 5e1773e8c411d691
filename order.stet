// Puts a lasting search's options in order of threshold, with the highest first.

import ./fraction { Fraction }
import ./option { Option }

part proofs/order

// The sort is stable, so options with equal thresholds are inspected as they were listed.
internal fn by_falling_threshold(options: [Option]) -> List<Size> {
  claim is_threshold_order(result, options)

  var order = List<Size>.filled_by(options.size, option => option)
  prove is_strict_weak_order(
    order,
    (a, b) => options[a].threshold.compare(options[b].threshold) > 0,
  )
  order.sort_with((a, b) => options[a].threshold.compare(options[b].threshold) > 0)
  order
}

// Whether the order has every option, no threshold in it is below a later one, and options with
// equal thresholds are as they were listed.
internal spec fn is_threshold_order(order: [Size], options: [Option]) -> Bool {
  order.size == options.size
    and (every option in order { option < options.size })
    and (every option in 0..options.size { order.has(option) })
    and is_falling(order, options)
}

spec fn is_falling(order: [Size], options: [Option]) -> Bool {
  every later in 0..order.size {
    every earlier in 0..later {
      order[earlier] < options.size
        and order[later] < options.size
        and not options[order[earlier]].threshold.is_below(options[order[later]].threshold)
        and (order[earlier] < order[later]
          or options[order[later]].threshold.is_below(options[order[earlier]].threshold))
    }
  }
}
