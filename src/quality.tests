const usual = Criteria { full_effect: :higher, min_controls: 3, min_z_prime: 0.5, min_score: 50.0 }

// Each kind has a standard deviation of 5.
fn controls_at(no_effect: F64, full_effect: F64) -> Controls {
  Controls {
    no_effect: [no_effect - 5.0, no_effect, no_effect + 5.0],
    full_effect: [full_effect - 5.0, full_effect, full_effect + 5.0],
  }
}

expect controls_at(10.0, 130.0).z_prime() == 0.75
expect controls_at(130.0, 10.0).z_prime() == 0.75
expect controls_at(10.0, 25.0).z_prime() == -1.0
expect controls_at(10.0, 10.0).z_prime() is none
expect Controls { no_effect: [1.0], full_effect: [9.0, 9.0] }.z_prime() is none

test "a plate passes at the minimum, and not just below it" {
  expect judge(controls_at(10.0, 70.0), usual) is :accepted
  expect judge(controls_at(10.0, 69.999), usual) is :poor_separation
}

test "each kind of control has to have enough usable wells" {
  good = controls_at(10.0, 500.0)
  few: List<F64> = each([], [10.0], [10.0, 10.0])
  expect judge(Controls { ..good, no_effect: few }, usual) is :too_few_controls
  expect judge(Controls { ..good, full_effect: few }, usual) is :too_few_controls
}

test "controls that separate the wrong way are rejected" {
  falling = Criteria { ..usual, full_effect: :lower }
  expect judge(controls_at(500.0, 10.0), usual) is :reversed_controls
  expect judge(controls_at(500.0, 10.0), falling) is :accepted
  expect judge(controls_at(10.0, 500.0), falling) is :reversed_controls
}

test "a reader that's stuck on one value never passes, however its sums round" {
  value = each(0.0, 0.1, 0.7, 1e-30, 1e30, 65535.0)
  criteria = Criteria {
    ..usual,
    full_effect: each(Direction.all),
    min_controls: 2,
    min_z_prime: 0.0,
  }

  for no_effect in 2..30 {
    for full_effect in 2..30 {
      controls = Controls {
        no_effect: List.filled(no_effect, value),
        full_effect: List.filled(full_effect, value),
      }

      expect judge(controls, criteria) is :poor_separation
    }
  }
}

test "the verdict doesn't depend on the reader's units" {
  unit = each(1e-30, 1.0, 1e27)
  for (full_effect, verdict) in [(71.0, Verdict.accepted), (69.0, Verdict.poor_separation)] {
    plain = controls_at(10.0, full_effect)
    scaled = Controls {
      no_effect: plain.no_effect.map(value => value * unit),
      full_effect: plain.full_effect.map(value => value * unit),
    }

    expect judge(scaled, usual) == verdict
  }
}

test "each kind of control brings its own mean and its own spread" {
  // The means are 10 and 110, the medians 9 and 110, and the standard deviations 2 and 8.
  controls = Controls { no_effect: [9.0, 13.0, 9.0, 9.0], full_effect: [102.0, 118.0, 110.0] }
  expect controls.z_prime() == 0.7
}

test "a plate that fails in several ways is given the first reason" {
  backwards = controls_at(25.0, 10.0)
  expect judge(backwards, usual) is :poor_separation
  expect judge(backwards, Criteria { ..usual, min_controls: 4 }) is :too_few_controls
}

type Counts = List<u16> where 2 <= it.size <= 64

// This takes no mean and adds no floats: the variance is half the mean squared gap between two.
fn deviation_by_pairs(counts: [u16]) -> F64 {
  squares = counts.sum(a => counts.sum(b => (Int(a) - Int(b)).pow(2)))
  (F64(squares) / F64(2 * counts.size * (counts.size - 1))).sqrt()
}

test "Z′ and the verdict agree with whole-number arithmetic" (
  no_effect: Counts,
  full_effect: Counts,
  shift: i32,
) {
  pairs = no_effect.size * full_effect.size
  rise = no_effect.sum(low => full_effect.sum(high => Int(high) + Int(shift) - Int(low)))
  controls = Controls {
    no_effect: no_effect.map(count => F64(count)),
    full_effect: full_effect.map(count => F64(Int(count) + Int(shift))),
  }

  criteria = Criteria { ..usual, min_controls: 2, full_effect: each(Direction.all) }
  is_accepted = judge(controls, criteria) is :accepted
  if rise == 0 {
    expect controls.z_prime() is none and not is_accepted
    return
  }

  spread = deviation_by_pairs(no_effect) + deviation_by_pairs(full_effect)
  expected = 1.0 - 3.0 * spread * F64(pairs) / F64(rise.abs())
  margin = 1e-6 * max(expected.abs(), 1.0)  // The smallest window is 1/4096, between means of 2^16.
  expect controls.z_prime() is some(z_prime) and (z_prime - expected).abs() <= margin
  if (expected - criteria.min_z_prime).abs() > margin {
    is_right_way = (rise > 0) == (criteria.full_effect is :higher)
    expect is_accepted == (is_right_way and expected > criteria.min_z_prime)
  }
}
