// So little is required that drawn piles often pass.
fn lenient(turn_window: u32) -> Policy {
  Policy { ..policy, required: turn_window + 1, periods: 2, turn_window }
}

const turn_windows: List<u32> = [0, 1, 3]

// What's reported for one second. Drawn reports alone are seldom hot for long enough to pass.
type Second = silent | hot | hotter | turned

fn windrow(seconds: [Second], pile: Pile) -> List<Record> {
  var reports = List<Report>()
  for at, second in seconds {
    match second {
      :silent => {}
      :hot => reports.push(:reading(u8(at), :hot))
      :hotter => reports.push(:reading(u8(at), :hotter))
      :turned => reports.push(:turn(u8(at)))
    }
  }

  reports.map(report => report.record(pile))
}

fn State.expect_agreement(self, pile: Pile, asked: Policy, now: Int) {
  answer = @credit(pile, asked, now)
  latest = @history(pile, asked, now).listed.last() else panic("there's always a period")
  expect credit.length_of(latest.longest) == answer.longest and latest.is_met == answer.is_met
}

// ## A slow model

// README.md's rules for a period, tried on every pair of seconds. It shares no code with the
// server.
fn model_period(
  records: [Record],
  start: Time,
  end: Time?,
  now: Int,
  required: Int,
) -> history.Period {
  repeats = records.filter(record => record.event is :turn and start < record.at < (end else 99))
  turned_at = repeats.map(record => record.at).max() else start
  inside = records.filter(record => turned_at < record.at < (end else 99) and not is_faulty(record))
  var longest: credit.Stretch? = none
  for first in 1..=now {
    for last in first..=now {
      if longest is some(best) and last - first <= best.last - best.first { continue }
      if stayed_hot(inside, first, last) {
        longest = credit.Stretch { first: u32(first), last: u32(last) }
      }
    }
  }

  best = longest
    else return history.Period { start, end, longest, is_met: false, ended_by: :no_stretch }
  later_cold = inside.filter(record => record.at > best.last and is_cold(record))
  ended_by: history.Ending = if later_cold.any(record => record.at - best.last <= 2) {
    :cold
  } else if end is some(turn) and turn - best.last <= 2 {
    :turn
  } else if end is none and now - best.last <= 2 and later_cold.is_empty() {
    :going
  } else {
    :silence
  }

  history.Period { start, end, longest, is_met: best.last - best.first >= required, ended_by }
}

// The records are those that are stored, including any from before the beginning.
fn model_history(
  records: [Record],
  pile: Pile,
  asked: Policy,
  now: Int,
  beginning: Time,
) -> History {
  turns = records.filter(record => record.pile == pile and record.event is :turn)
  mine = records.filter(record => record.pile == pile and record.at > beginning)
  var periods = List<history.Period>(), start = beginning
  for at in 1..=12 {
    is_repeat = turns.any(turn => 0 < at - turn.at <= asked.turn_window)
    if mine.any(record => record.event is :turn and record.at == at) and not is_repeat {
      periods.push(model_period(mine, start, u32(at), now, asked.required))
      start = u32(at)
    }
  }

  periods.push(model_period(mine, start, none, now, asked.required))
  var streak: Size = 0
  for to in 0..=periods.size {
    for from in 0..to {
      if periods[from..to].all(period => period.is_met) {
        streak = max(streak, periods[from..to].size)
      }
    }
  }

  History { count: periods.size, streak, has_passed: streak >= 2, listed: periods }
}

// ## Tests against it

test "a history matches the model and the credit, whatever the order of the reports" (
  seconds: [Second; 13],
  reports: List<Report>,
  middle: Pile,
  drawn_now: Small,
  drawn_since: Small,
) {
  records = windrow(seconds, middle) + reports.map(report => report.record(middle))
  var forward = State {}, backward_twice = State {}
  for record in records { expect forward.receive(record, 0, roomy).outcome == :stored }
  for record in (records + records).reversed() {
    expect backward_twice.receive(record, 0, roomy).outcome == :stored
  }

  for (now, since) in [(12, u32(0)), (Int(drawn_now), u32(0)), (12, u32(drawn_since))] {
    for pile in with_neighbors(middle) {
      for asked in turn_windows.map(lenient) {
        expected = model_history(records, pile, asked, now, since)
        expect forward.history(pile, asked, now, since) == expected
        expect backward_twice.history(pile, asked, now, since) == expected
        forward.expect_agreement(pile, asked, now)
      }
    }
  }
}

test "in a small store, a history begins after what's missing, and losing a record adds no streak" (
  seconds: [Second; 13],
  steps: List<Step<Report>>,
) {
  records = windrow(seconds, 1)
  var yard = Yard { capacity: max(records.size, 1), now: 12 }
  var turns = records.filter(record => record.event is :turn), dropped_through: Time = 0
  for record in records { expect yard.report(record) == :stored }
  policies = turn_windows.map(lenient)
  for step in steps {
    before = policies.map(asked => yard.state.history(1, asked, 12))
    var has_news = false
    match step {
      :send(report) => {
        record = report.record(1)
        has_news = yard.report(record) == :stored and record.pile == 1
        if report is :turn(_) { turns.push(record) }
      }
      :upkeep(upkeep) => yard.apply(upkeep, lower_to: max(yard.capacity - 1, 1))
    }

    for record in yard.confirmed {
      if record.pile == 1 and not yard.state.has(record) {
        dropped_through = max(dropped_through, record.at)
      }
    }

    var beginning = dropped_through
    if turns.max_by(turn => turn.at) is some(latest) and not yard.state.has(latest) {
      beginning = max(beginning, latest.at)
    }

    stored = yard.confirmed.filter(record => yard.state.has(record))
    for i, asked in policies {
      after = yard.state.history(1, asked, 12)
      expect after == model_history(stored, 1, asked, 12, beginning)
      expect has_news or after.streak <= before[i].streak
      yard.state.expect_agreement(1, asked, 12)
    }
  }
}

test "a turn at or before the beginning makes a repeat, behind readings or at second 0" {
  var state = State {}
  for record in windrow([:turned, :hot, :hot, :turned], 1) {
    expect state.receive(record, 12, roomy).outcome == :stored
  }

  since = u32(each(0..3))
  expect state.history(1, lenient(3), 12, since).count == 1
  expect state.history(1, lenient(2), 12, since).count == 2
}
