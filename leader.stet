// Which of a lasting search's offers is in the lead. That's the one to choose if the search stopped
// now, and there's none if the fallback is better than all of them.

import ./search { Offer }

// An offer loses a tie with an earlier one, and wins a tie with the fallback.
internal fn takes_lead(value: Int, leader: Offer?, fallback: Int?) -> Bool {
  if leader is some(offer) { return value > offer.value }
  if fallback is some(lowest) { value >= lowest } else { true }
}

// The offers are weighed in the order in which they were recorded, since that settles ties.
internal fn find_leader(recorded: [Size], found: [Int?], fallback: Int?) -> Offer? {
  proved require are_the_inspected(recorded, found)
  claim is_leader(result, found, fallback)
  claim if result is some(offer) { is_first_of_equals(offer, recorded, found) }

  var leader: Offer? = none
  for done, option in recorded {
    invariant every at in recorded[..done] {
      found[at] is some(value) and not takes_lead(value, leader, fallback)
    }

    invariant if leader is some(offer) {
      is_first_of_equals(offer, recorded, found)
        and found[offer.option] == offer.value
        and is_at_most(fallback, offer.value)
    }

    value = found[option] else panic("a recorded option has a value")
    if takes_lead(value, leader, fallback) { leader = Offer { option, value } }
  }

  leader
}

internal spec fn is_leader(leader: Offer?, found: [Int?], fallback: Int?) -> Bool {
  if leader is some(offer) {
    offer.option < found.size
      and found[offer.option] == offer.value
      and is_at_most(fallback, offer.value)
      and every value in found { is_at_most(value, offer.value) }
  } else {
    every value in found {
      if value is some(seen) { not is_at_most(fallback, seen) }
    }
  }
}

internal spec fn are_the_inspected(recorded: [Size], found: [Int?]) -> Bool {
  (every at in recorded { at < found.size and found[at] is not none })
    and every at, value in found { value is none or recorded.has(at) }
}

// Whether no equal offer was recorded before this one.
internal spec fn is_first_of_equals(offer: Offer, recorded: [Size], found: [Int?]) -> Bool {
  any turn in 0..recorded.size {
    recorded[turn] == offer.option
      and every at in recorded[..turn] { at < found.size and found[at] != offer.value }
  }
}

// Having no value is worse than having any.
internal spec fn is_at_most(value: Int?, limit: Int) -> Bool {
  if value is some(known) { known <= limit } else { true }
}
