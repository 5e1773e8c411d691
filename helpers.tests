import ./forecast { Forecast }
import ./option { Option, Outcome }

// Each row is a value and its weight.
pub fn option_of(cost: Int, rows: [(Int, Int)]) -> Option {
  Option(cost, rows.map(((value, weight)) => Outcome { value, weight }))
}

pub fn summary(forecast: Forecast) -> Text {
  chances = List<Text>.filled_by(forecast.option_count(), at => "{forecast.chance_of(at)}")
  walk_away = forecast.chance_of_walking_away()
  "gain {forecast.expected_gain}, chances {chances.join(" ")}, walk away {walk_away}"
}
