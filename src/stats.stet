import math

pub fn mean(values: [F64]) -> F64 {
  require values.size >= 1

  math.sum(values) / F64(values.size)
}

// The sample standard deviation, which divides by one less than the number of values.
pub fn standard_deviation(values: [F64]) -> F64 {
  require values.size >= 2

  center = mean(values)
  squares = math.sum(values.map(value => (value - center) * (value - center)))
  (squares / F64(values.size - 1)).sqrt()
}

// Of an even number of values, this is halfway between the middle two.
pub fn median(values: [F64]) -> F64 {
  require values.size >= 1

  ordered = values.sorted()
  (ordered[(values.size - 1) / 2] + ordered[values.size / 2]) / 2.0
}
