expect mean([1.0, 2.0, 6.0]) == 3.0
expect standard_deviation([5.0, 10.0, 15.0]) == 5.0

// A large background doesn't swamp a small spread.
expect standard_deviation([1e12, 1e12 + 1.0, 1e12 + 2.0]) == 1.0

expect median([7.0]) == 7.0
expect median([9.0, -1.0, 2.0]) == 2.0
expect median([100.0, 1.0, 4.0, 2.0]) == 3.0
expect median([5.0, 1.0, 5.0, 1.0]) == 3.0
expect median([1e30, -1e30, 2.0, 2.0, 2.0]) == 2.0
