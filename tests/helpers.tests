// Short ways for a test to write an option, and to read a forecast.

import stoplooking { Forecast, Option, Outcome }

// Each row is a value and its weight.
pub fn option_of(cost: Int, rows: [(Int, Int)], can_take_unseen: Bool = false) -> Option {
  Option(cost, rows.map(((value, weight)) => Outcome { value, weight }), can_take_unseen)
}

// In these two, each value has a weight of 1.
pub fn marked(cost: Int, values: [Int]) -> Option {
  option_of(cost, values.map(value => (value, 1)), can_take_unseen: true)
}

pub fn unmarked(cost: Int, values: [Int]) -> Option {
  option_of(cost, values.map(value => (value, 1)))
}

// An option's chance of being taken unseen is left out if it's 0.
pub fn summary(forecast: Forecast) -> Text {
  chances = List<Text>.filled_by(forecast.option_count(), at => {
    chance = forecast.chance_of(at)
    unseen = forecast.chance_of_taking_unseen(at)
    if unseen.numerator().is_zero() { "{chance}" } else { "{chance} ({unseen} unseen)" }
  })

  walk_away = forecast.chance_of_walking_away()
  "gain {forecast.expected_gain}, chances {chances.join(" ")}, walk away {walk_away}"
}
