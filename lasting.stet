// A search in which every offer stays available. The best plan is Weitzman's: inspect in order of
// threshold, and stop once the best value in hand reaches the next one.

import ./option { Option }
import ./search { Action, NothingToChoose, Offer, RecordError, check_uninspected }

pub type LastingSearch {
  pub readonly options: List<Option>,
  // What walking away is worth. If it's none, some option has to be chosen.
  pub readonly fallback: Int?,
  // Each option's value, once it has been inspected.
  pub readonly found: List<Int?>,
  // The best offer so far. Of equal ones, it's the first that was recorded.
  best: Offer?,
  // The options, with the highest threshold first.
  order: List<Size>,
  // The position in `order` of the first option that hasn't been inspected.
  next: Size,
}

pub fn LastingSearch.new(take options: List<Option>, fallback: Int?) -> LastingSearch
    fails NothingToChoose {
  if options.is_empty() and fallback is none { fail NothingToChoose {} }

  order = by_falling_threshold(options)
  found = List<Int?>.filled(options.size, none)
  LastingSearch { options, fallback, found, best: none, order, next: 0 }
}

// The sort is stable, so options with equal thresholds are inspected as they were listed.
fn by_falling_threshold(options: [Option]) -> List<Size> {
  var order = List<Size>.filled_by(options.size, option => option)
  order.sort_with((a, b) => options[a].threshold.compare(options[b].threshold) > 0)
  order
}

// Returns the best value that can be had without inspecting anything more, counting the fallback.
pub fn LastingSearch.in_hand(self) -> Int? { @leading_offer()?.value else @fallback }

// Returns the offer to choose if the search stopped now. An offer wins a tie with the fallback.
fn LastingSearch.leading_offer(self) -> Offer? {
  best = try @best
  if @fallback is some(fallback) and fallback > best.value { none } else { best }
}

pub fn LastingSearch.next_action(self) -> Action {
  if @order.get(@next) is some(option) and not @is_pointless(option) { return :inspect(option) }
  if @leading_offer() is some(offer) { :choose(offer.option) } else { :walk_away }
}

fn LastingSearch.is_pointless(self, option: Size) -> Bool {
  @in_hand() is some(value) and @options[option].is_pointless(value)
}

// Records what an inspection found. The option needn't be the one that was advised, and the value
// needn't be in its table.
pub fn LastingSearch.record(edit self, option: Int, value: Int) fails RecordError {
  check_uninspected(@found, option)

  @found[option] = value
  if not (@best is some(best) and best.value >= value) { @best = Offer { option, value } }
  while @next < @order.size and @found[@order[@next]] is not none { @next += 1 }
}
