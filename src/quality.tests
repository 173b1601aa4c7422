const usual = Criteria { full_effect: :higher, min_controls: 3, min_z_prime: 0.5, min_score: 50.0 }

// Each kind has a standard deviation of 5.
fn controls_at(no_effect: F64, full_effect: F64) -> Controls {
  Controls {
    no_effect: [no_effect - 5.0, no_effect, no_effect + 5.0],
    full_effect: [full_effect - 5.0, full_effect, full_effect + 5.0],
  }
}

expect controls_at(10.0, 130.0).z_prime() == 0.75
expect controls_at(130.0, 10.0).z_prime() == 0.75
expect controls_at(10.0, 25.0).z_prime() == -1.0
expect controls_at(10.0, 10.0).z_prime() is none
expect Controls { no_effect: [1.0], full_effect: [9.0, 9.0] }.z_prime() is none

test "a plate passes at the minimum, and not just below it" {
  expect judge(controls_at(10.0, 70.0), usual) is :accepted
  expect judge(controls_at(10.0, 69.999), usual) is :poor_separation
}

test "each kind of control has to have enough usable wells" {
  good = controls_at(10.0, 500.0)
  few: List<F64> = each([], [10.0], [10.0, 10.0])
  expect judge(Controls { ..good, no_effect: few }, usual) is :too_few_controls
  expect judge(Controls { ..good, full_effect: few }, usual) is :too_few_controls
}

test "controls that separate the wrong way are rejected" {
  falling = Criteria { ..usual, full_effect: :lower }
  expect judge(controls_at(500.0, 10.0), usual) is :reversed_controls
  expect judge(controls_at(500.0, 10.0), falling) is :accepted
  expect judge(controls_at(10.0, 500.0), falling) is :reversed_controls
}

test "a reader that's stuck on one value never passes, however its sums round" {
  value = each(0.0, 0.1, 0.7, 1e-30, 1e30, 65535.0)
  criteria = Criteria {
    ..usual,
    full_effect: each(Direction.all),
    min_controls: 2,
    min_z_prime: 0.0,
  }

  for no_effect in 2..30 {
    for full_effect in 2..30 {
      controls = Controls {
        no_effect: List.filled(no_effect, value),
        full_effect: List.filled(full_effect, value),
      }

      expect judge(controls, criteria) is :poor_separation
    }
  }
}

test "the verdict doesn't depend on the reader's units" {
  unit = each(1e-30, 1.0, 1e27)
  for (full_effect, verdict) in [(71.0, Verdict.accepted), (69.0, Verdict.poor_separation)] {
    plain = controls_at(10.0, full_effect)
    scaled = Controls {
      no_effect: plain.no_effect.map(value => value * unit),
      full_effect: plain.full_effect.map(value => value * unit),
    }

    expect judge(scaled, usual) == verdict
  }
}
