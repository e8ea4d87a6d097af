const policy = Policy { threshold: 550, required: 5, max_gap: 10, periods: 2 }

fn hot(at: Int) -> Sample { Sample { at: u32(at), temperature: 550 } }
fn cold(at: Int) -> Sample { Sample { at: u32(at), temperature: 549 } }

fn history_of(turns: [Time], samples: [Sample], now: Int) -> History {
  Timeline { beginning: 0, turns, samples }.history(policy, now)
}

// Says why the stretch from second 1 to second 5 ended.
fn ended_by(turns: [Time], later: [Sample], now: Int) -> Ending {
  history_of(turns, [hot(1), hot(5)] + later, now).listed[0].ended_by
}

test "a cold reading or a turn ends a stretch only if it comes within the longest gap" {
  expect ended_by([], [cold(15)], 99) == :cold and ended_by([], [cold(16)], 99) == :silence
  expect ended_by([15], [], 99) == :turn and ended_by([16], [], 99) == :silence
  expect ended_by([], [], 15) == :going and ended_by([], [], 16) == :silence
}

test "a cold reading comes before a turn, if it's in the period" {
  expect ended_by([8], [cold(7)], 99) == :cold
  expect ended_by([8], [cold(each(8, 9))], 99) == :turn
}

test "a stretch isn't going once there's a later one, or a turn or a cold reading is dated ahead" {
  expect ended_by([], [hot(20), hot(24)], 24) == :silence
  expect ended_by([16], [], 5) == :silence and ended_by([], [cold(16)], 5) == :silence
  expect ended_by([], [hot(6)], 5) == :going
}

test "a reading in the same second as a turn is in neither period" {
  history = history_of([6], [hot(1), hot(5), hot(6), hot(7), hot(11)], 11)
  expect history.listed.map(period => period.longest)
    == [Stretch { first: 1, last: 5 }, Stretch { first: 7, last: 11 }]
  expect history.streak == 0
}

// Returns the history of 60 periods, of which these are met.
fn with_met(numbers: [Int]) -> History {
  samples = numbers.flat_map(number => [hot(10 * number + 1), hot(10 * number + 6)])
  history_of(List.filled_by(59, i => u32(10 * i + 10)), samples, 600)
}

test "the streak is the most periods in a row that are met, listed or not" {
  for (met, streak) in [([0, 2, 4], 1), ([0, 1, 3], 2), ([0, 58, 59], 2), ([49, 50, 51], 3)] {
    history = with_met(met)
    expect history.streak == streak and history.has_passed == (streak >= 2)
    expect history.count == 60 and history.listed.size == 50
  }
}

test "the ends of time don't overflow" {
  end = u32.max_value()
  lax = Policy { threshold: 550, required: end - 2, max_gap: end }
  history =
    Timeline { beginning: 0, turns: [end], samples: [hot(1), hot(end - 1)] }.history(lax, end)
  expect history.has_passed
  expect history.listed.map(period => period.ended_by) == [:turn, :no_stretch]
}

// ## Repeats

const with_turn_window = Policy { ..policy, turn_window: 4 }

fn bounds(history: History) -> List<(Time, Time?)> {
  history.listed.map(period => (period.start, period.end))
}

test "a turn within the turn window of the one before ends no period, even if that's a repeat too" {
  history =
    Timeline { beginning: 0, turns: [2, 10, 14, 18, 23], samples: [] }.history(with_turn_window, 99)
  expect history.count == 4 and bounds(history) == [(0, 2), (2, 10), (10, 23), (23, none)]
}

test "a period's time at heat starts after the last repeat" {
  samples = [hot(11), hot(13), hot(14), hot(15), hot(16)]
  turns: List<Time> = if each(true, false) { [10, 14] } else { [10, 14, 20] }
  history = Timeline { beginning: 0, turns, samples }.history(with_turn_window, 20)
  expect history.listed[1].start == 10
  expect history.listed[1].longest == Stretch { first: 15, last: 16 } and history.streak == 0
}

test "the widest turn window doesn't overflow" {
  end = u32.max_value()
  lax = Policy { threshold: 550, required: end, max_gap: end, turn_window: end - 1 }
  history = Timeline { beginning: 0, turns: [1, end - 1, end], samples: [] }.history(lax, end)
  expect bounds(history) == [(0, 1), (1, none)]
}
