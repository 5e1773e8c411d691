import ./option { Option, Outcome }

// Each row is a value and its weight.
pub fn option_of(cost: Int, rows: [(Int, Int)]) -> Option {
  Option(cost, rows.map(((value, weight)) => Outcome { value, weight }))
}
