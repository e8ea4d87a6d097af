const policy = Policy { threshold: 550, required: 30, max_gap: 10 }

fn hot(at: Time) -> Sample { Sample { at, temperature: 550 } }
fn cold(at: Time) -> Sample { Sample { at, temperature: 549 } }

// Returns the current and the longest stretch.
fn lengths(samples: [Sample], now: Int) -> (Int, Int) {
  credit = assess(samples, policy, now)
  (credit.current, credit.longest)
}

test "credit runs from the first hot reading to the last" {
  expect lengths([], 0) == (0, 0)
  expect lengths([hot(5)], 9) == (0, 0)
  expect lengths([hot(5), hot(15), hot(20)], 25) == (15, 15)
  expect lengths([hot(5), hot(5), hot(15), hot(15)], 15) == (10, 10)
}

test "a gap or a silence breaks a stretch once it's over the limit" {
  expect lengths([hot(0), hot(10), hot(21), hot(24)], 24) == (3, 10)
  expect lengths([hot(0), hot(10)], 20) == (10, 10)
  expect lengths([hot(0), hot(10)], 21) == (0, 10)
}

test "a cold reading breaks a stretch, and outweighs a hot one in the same second" {
  expect lengths([hot(0), hot(4), cold(5)], 5) == (0, 4)
  expect lengths([hot(0), hot(4), cold(5), hot(6), hot(8)], 8) == (2, 4)
  expect lengths([hot(0), hot(4), cold(5), hot(5), hot(6), hot(8)], 8) == (2, 4)
}

test "a hot reading counts once its time has come, and a cold one at once" {
  expect lengths([hot(0), hot(5), hot(10)], 9) == (5, 5)
  expect lengths([hot(0), hot(5), cold(10)], 9) == (0, 5)
}

test "the requirement is met by one stretch, and not by several together" {
  long = [hot(0), hot(10), hot(20), hot(30), cold(31)]
  expect assess(long, policy, 99).is_met
  expect not assess([hot(0), hot(10), hot(20), hot(29)], policy, 29).is_met
  expect not assess([hot(0), hot(10), hot(20), cold(21), hot(22), hot(32)], policy, 32).is_met
}

test "the longest stretch is the earliest of those that tie, and may be one reading" {
  expect find_stretches([cold(1), hot(1), hot(10)], policy, 9).longest is none
  expect find_stretches([hot(1), hot(20)], policy, 20).longest == Stretch { first: 1, last: 1 }
  expect find_stretches([hot(1), hot(3), cold(4), hot(5), hot(7)], policy, 7)
    == Stretches { current: Stretch { first: 5, last: 7 }, longest: Stretch { first: 1, last: 3 } }
}

test "the ends of time don't overflow" {
  end = u32.max_value()
  lax = Policy { threshold: 550, required: end, max_gap: end }
  expect assess([hot(0), hot(end)], lax, end) == Credit { current: end, longest: end, is_met: true }
}
