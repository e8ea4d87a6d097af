// What follows from the claims in the other parts, for whoever relies on the server. None of this
// is run.
part of state

// ## Forwarding

pub proof fn new_state_is_valid() { claim State {}.is_valid() }

// Once there's no batch left to send or to make, every record has been delivered.
pub proof fn an_idle_server_owes_nothing(state: State, record: Record) {
  require state.is_valid(), state.batches.size() == 0, state.next_batch_size() == 0

  claim state.records.row(record.key()) is some(:delivered) | none
}

// ## Credit

// No stretch at heat that gets credit begins before a stored turn, whichever was reported first.
pub proof fn a_turn_restarts_credit(state: State, turn: Record, policy: Policy, now: Int) {
  require state.is_valid(), turn.event is :turn, state.has(turn)

  spec answer = state.credit(turn.pile, policy, now)
  claim every length in [answer.current, answer.longest] { length == 0 or length < now - turn.at }
}

// Whatever else a change does, such as dropping records to make room, or storing a duplicate, a
// turn, or a cold or faulty reading, a pile's credit goes up only if it has a new hot reading.
pub proof fn only_heat_adds_credit(
  before: State,
  after: State,
  pile: Pile,
  policy: Policy,
  now: Int,
) {
  // `State.rules` proves these two of every change.
  require forgets_exactly(before, after), after.turned_at(pile) >= before.turned_at(pile)
  require every key: Key {
    if after.has_reading(pile, key) and temperature_of(key) >= policy.threshold {
      before.has_reading(pile, key)
    }
  }

  claim after.credit(pile, policy, now).longest <= before.credit(pile, policy, now).longest
  claim after.credit(pile, policy, now).current <= before.credit(pile, policy, now).current

  prove every first: Int, last: Int {
    if after.shows_heat(pile, policy, first, last) { before.shows_heat(pile, policy, first, last) }
  }

  prove every last: Int {
    if after.is_past_cutoffs(pile, last) and after.shows_no_break(pile, policy, last, now) {
      before.shows_no_break(pile, policy, last, now)
    }
  }
}

// Readings above 100 degrees make no difference to a pile's credit, either way.
pub proof fn faults_count_for_nothing(
  one: State,
  other: State,
  pile: Pile,
  policy: Policy,
  now: Int,
  after: Time,
) {
  require one.cutoffs.row(pile) == other.cutoffs.row(pile)
  require every key: Key {
    temperature_of(key) > 1_000 or one.records.row(key) == other.records.row(key)
  }

  claim one.credit(pile, policy, now, after) == other.credit(pile, policy, now, after)

  prove every first: Int, last: Int {
    one.shows_heat(pile, policy, first, last) == other.shows_heat(pile, policy, first, last)
  }

  prove every last: Int {
    one.shows_no_break(pile, policy, last, now) == other.shows_no_break(pile, policy, last, now)
  }
}

// ## Histories

// The last period says what an ordinary answer does.
pub proof fn a_history_agrees_with_credit(
  state: State,
  pile: Pile,
  policy: Policy,
  now: Int,
  after: Time,
) {
  require state.knows_its_turns()

  spec answer = state.credit(pile, policy, now, max(state.cutoffs_of(pile).latest(), after))
  claim every period in state.history(pile, policy, now, after).listed {
    if period.end is none {
      credit.length_of(period.longest) == answer.longest and period.is_met == answer.is_met
    }
  }

  cutoff = max(state.cutoffs_of(pile).latest(), after)
  timeline = state.timeline_of(pile, state.beginning_of(pile, after), policy.turn_window)
  prove timeline.start_of(timeline.turns.size) == cutoff
  prove every first: Int, last: Int {
    if cutoff < first {
      credit.stayed_hot(timeline.samples, policy, first, last)
        == state.shows_heat(pile, policy, first, last)
    }
  }

  prove every first: Int, last: Int {
    timeline.has_heat(timeline.turns.size, policy, now, first, last)
      == (cutoff < first and last <= now and state.shows_heat(pile, policy, first, last))
  }
}

// A change that stores no new record of a pile never makes it pass, whatever it drops or refuses.
// Nor does remembering a refused report, which moves `since` to `later`.
pub proof fn losing_records_passes_no_pile(
  before: State,
  after: State,
  pile: Pile,
  policy: Policy,
  now: Int,
  since: Time,
  later: Time,
) {
  // `State.rules` proves these three of every change.
  require before.knows_its_turns()
  require forgets_exactly(before, after), after.turned_at(pile) >= before.turned_at(pile)
  require since <= later
  require every key: Key {
    if pile_of(key) == pile and after.records.row(key) is not none {
      before.records.row(key) is not none
    }
  }

  spec was = before.history(pile, policy, now, since)
  spec left = after.history(pile, policy, now, later)
  claim left.streak <= was.streak and (was.has_passed or not left.has_passed)

  whole = before.timeline_of(pile, before.beginning_of(pile, since), policy.turn_window)
  tail = after.timeline_of(pile, after.beginning_of(pile, later), policy.turn_window)

  // Whatever was lost is no later than the new beginning.
  prove tail.is_tail_of(whole)
  history.a_later_beginning_adds_no_streak(whole, tail, policy, now)
}
