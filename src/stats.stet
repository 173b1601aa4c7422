import math

pub fn mean(values: [F64]) -> F64 {
  require values.size >= 1

  math.sum(values) / F64(values.size)
}

// The sample standard deviation, which divides by one less than the number of values.
pub fn standard_deviation(values: [F64]) -> F64 {
  require values.size >= 2

  center = mean(values)
  squares = math.sum(values.map(value => (value - center) * (value - center)))
  (squares / F64(values.size - 1)).sqrt()
}

// Fewer than half of the values are below the lower middle one, and at most half are above it.
spec fn is_low_middle(middle: F64, values: [F64]) -> Bool {
  2 * values.count(value => value < middle) < values.size
    and 2 * values.count(value => value > middle) <= values.size
}

spec fn is_high_middle(middle: F64, values: [F64]) -> Bool {
  2 * values.count(value => value < middle) <= values.size
    and 2 * values.count(value => value > middle) < values.size
}

// Of an even number of values, this is halfway between the middle two.
pub fn median(values: [F64]) -> F64 {
  require values.size >= 1

  claim if every value in values { not value.is_nan() } {
    any low in values {
      any high in values {
        is_low_middle(low, values)
          and is_high_middle(high, values)
          and identical(result, (low + high) / 2.0)
      }
    }
  }

  ordered = values.sorted()
  proof if every value in values { not value.is_nan() } {
    ranks(values, ordered, (values.size - 1) / 2)
    ranks(values, ordered, values.size / 2)
    spec low = ordered[(values.size - 1) / 2]
    spec high = ordered[values.size / 2]
    prove is_low_middle(low, values)
    prove is_high_middle(high, values)
  }

  (ordered[(values.size - 1) / 2] + ordered[values.size / 2]) / 2.0
}

proof fn ranks(values: [F64], ordered: [F64], at: Int) {
  require is_permutation(ordered, values), 0 <= at < ordered.size
  require every i in 0..ordered.size {
    every j in 0..=i { ordered[j] <= ordered[i] }
  }

  claim values.count(value => value < ordered[at]) <= at
  claim values.count(value => value > ordered[at]) < values.size - at

  // Nothing from `at` onward is below it.
  prove ordered[at..].count(value => value < ordered[at]) == 0

  // Nothing up to `at` is above it.
  prove ordered[..at + 1].count(value => value > ordered[at]) == 0
}
