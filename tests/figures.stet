// Lists a forecast's numbers, so that tests can average and compare them. This isn't a .tests file,
// since the scripts in test/ couldn't import one.

import stoplooking { Forecast, Fraction, Option }

// The gain, then the chance of walking away, each option's chance, and the unseen part of each.
pub fn figures_of(forecast: Forecast) -> List<Fraction> {
  count = forecast.option_count()
  chances = List<Fraction>.filled_by(count, at => forecast.chance_of(at))
  unseen = List<Fraction>.filled_by(count, at => forecast.chance_of_taking_unseen(at))
  [forecast.expected_gain, forecast.chance_of_walking_away()] + chances + unseen
}

// Averages the figures that inspecting an option leads to, given the forecast after each row.
pub fn average_figures(option: Option, next_forecasts: [Forecast]) -> List<Fraction> {
  var averages = figures_of(next_forecasts[0]).map(_ => Fraction(0))
  for at, row in option.outcomes {
    for index, figure in figures_of(next_forecasts[at]) {
      weighted = figure.numerator().mul_int(row.weight)
      part = Fraction.of(weighted, figure.denominator().mul(option.total_weight))
      averages[index] = averages[index].add(part)
    }
  }

  averages
}
