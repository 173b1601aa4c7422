// Every list of two to four readings that are at most three floats above `base`.
fn crowded_readings(base: F64) -> List<List<F64>> {
  var lists = List<List<F64>>()
  for size in 2..=4 {
    for digits in 0..4.pow(size) {
      lists.push(
        List.filled_by(size, at => F64.from_bits(base.bits() + u64(digits / 4.pow(at) % 4)))
      )
    }
  }

  lists
}

// The report relies on this, and rounding matters most where the controls all but coincide.
test "controls that pass give a scale that runs the agreed way, even a last digit apart" {
  lists = crowded_readings(each(1e-30, 0.1, 0.9999999999999999, 9e29))
  criteria = Criteria { full_effect: :higher, min_controls: 2, min_z_prime: 0.0, min_score: 50.0 }
  var accepted = 0
  for no_effect in lists {
    for full_effect in lists {
      controls = Controls { no_effect, full_effect }
      if quality.judge(controls, criteria) is not :accepted { continue }
      accepted += 1
      expect scale_of(controls) is some(scale) and scale.full_effect > scale.no_effect
    }
  }

  expect accepted > 0
}
