// Runs the largest lasting searches that can have a marked option, and a long expiring one, in the
// built package.

import random
import stoplooking { ExpiringSearch, Forecast, LastingSearch, Option, Outcome }
import /tests/figures { average_figures, figures_of }

// Cheap inspections and distinct values are the slowest to plan for, as no move can be left out.
fn marked_options(count: Size, rows: Size, max_cost: Int) -> List<Option> {
  var rng = random.new(1)
  List.filled_by(count, _ => {
    table = List.filled_by(rows, _ => {
      Outcome { value: rng.below(1_000_000), weight: 1 + rng.below(100) }
    })

    Option(1 + rng.below(max_cost), table, can_take_unseen: true)
  })
}

// Every offer is below the fallback, so the search goes on as long as it can.
fn check_speed() {
  start = Clock.monotonic()
  var search = LastingSearch(marked_options(count: 12, rows: 20, max_cost: 1), 0)
  if search.forecast().expected_gain.is_at_most(0) { panic("looking should gain something") }
  while search.next_action() is :inspect(at) { search.record(at, -1) }
  if search.next_action() is not :take_unseen(_) or search.found.count(each => each is none) != 1 {
    panic("just the last option should be taken unseen")
  }

  if Clock.monotonic() - start > 10s { panic("a dozen marked options took too long") }
}

// The forecast has to be the average of those after the advised inspection.
fn check_first_step(options: [Option]) {
  search = LastingSearch(options, none)
  :inspect(at) = search.next_action() else panic("it should begin by inspecting")

  next_forecasts = options[at].outcomes.map(row => {
    var after = copy search
    after.record(at, row.value)
    after.forecast()
  })

  if figures_of(search.forecast()) != average_figures(options[at], next_forecasts) {
    panic("the forecast isn't the average of the next ones")
  }
}

fn unmarked(options: [Option]) -> List<Option> {
  options.map(option => Option(option.cost, option.outcomes))
}

fn check_marks_gain(with_marks: Forecast, without_marks: Forecast) {
  if with_marks.expected_gain.compare(without_marks.expected_gain) <= 0 {
    panic("being free to skip an inspection should gain more")
  }
}

fn main() {
  check_speed()
  check_first_step(marked_options(count: 12, rows: 20, max_cost: 100_000))

  long = marked_options(count: 3, rows: 20_000, max_cost: 100_000)
  check_marks_gain(LastingSearch(long, 0).forecast(), LastingSearch(unmarked(long), 0).forecast())

  many = marked_options(count: 2000, rows: 20, max_cost: 100_000_000)
  check_marks_gain(ExpiringSearch(many, 0).forecast(), ExpiringSearch(unmarked(many), 0).forecast())
}
