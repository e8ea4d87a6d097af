// A pile's credit, by what's stored.
part of state

// Whether this time is later than the pile's turn, and than any record of it that was dropped.
spec fn State.is_past_cutoffs(self, pile: Pile, at: Int) -> Bool {
  at > @turned_at(pile) and at > @forgotten_through(pile)
}

// By what's stored, the pile was at heat from one of its readings to another: it hasn't been turned
// since, none in that time was cold, and each was followed by a later one soon enough.
spec fn State.shows_heat(self, pile: Pile, policy: Policy, first: Int, last: Int) -> Bool {
  @is_past_cutoffs(pile, first)
    and first <= last
    and (any key: Key { @has_reading(pile, key) and time_of(key) == first })
    and (any key: Key { @has_reading(pile, key) and time_of(key) == last })
    and every key: Key {
      if @has_reading(pile, key) {
        (if first <= time_of(key) <= last { temperature_of(key) >= policy.threshold })
          and (if first <= time_of(key) < last {
            any next: Key {
              @has_reading(pile, next)
                and time_of(key) < time_of(next) <= time_of(key) + policy.max_gap
            }
          })
      }
    }
}

// Since its reading at `last`, the pile hasn't been cold, or silent for too long.
spec fn State.shows_no_break(self, pile: Pile, policy: Policy, last: Int, now: Int) -> Bool {
  now - last <= policy.max_gap and every key: Key {
    if @has_reading(pile, key) and time_of(key) > last { temperature_of(key) >= policy.threshold }
  }
}

// Credit is never stored, so it can't depend on the order of the reports, or on an earlier policy.
// It counts only the readings that are later than `after`, as well as the pile's stored cutoffs.
pub fn State.credit(self, pile: Pile, policy: Policy, now: Int, after: Time = 0) -> Credit {
  // Credit is only given for time that this pile's stored readings show it stayed hot.
  claim result.longest == 0 or any last: Int {
    last <= now
      and last - result.longest > after
      and @shows_heat(pile, policy, last - result.longest, last)
  }

  claim result.current == 0 or any last: Int {
    last <= now
      and last - result.current > after
      and @shows_heat(pile, policy, last - result.current, last)
      and @shows_no_break(pile, policy, last, now)
  }

  // It's given for all of that time.
  claim every first: Int, last: Int {
    if after < first and last <= now and @shows_heat(pile, policy, first, last) {
      last - first <= result.longest
        and (if @shows_no_break(pile, policy, last, now) { last - first <= result.current })
    }
  }

  claim result.is_met == (result.longest >= policy.required)

  // Whatever is stored, a pile's credit is less than the time since it was turned.
  claim every length in [result.current, result.longest] {
    length == 0 or length < now - @turned_at(pile)
  }

  // Nor does it reach back across a dropped record, which may have been a cold reading.
  claim every length in [result.current, result.longest] {
    length == 0 or length < now - @forgotten_through(pile)
  }

  samples = @timeline_of(pile, max(@cutoffs_of(pile).latest(), after)).samples
  prove every first: Int, last: Int {
    credit.stayed_hot(samples, policy, first, last)
      == (after < first and @shows_heat(pile, policy, first, last))
  } by {
    same_heat(self, pile, after, samples, policy, first, last)
  }

  prove every last: Int {
    if after < last and @is_past_cutoffs(pile, last) {
      credit.is_still_hot(samples, policy, last, now) == @shows_no_break(pile, policy, last, now)
    }
  }

  credit.assess(samples, policy, now)
}

proof fn same_heat(
  state: State,
  pile: Pile,
  after: Time,
  samples: [Sample],
  policy: Policy,
  first: Int,
  last: Int,
) {
  require state.has_samples(pile, max(state.cutoffs_of(pile).latest(), after), samples)
  claim if credit.stayed_hot(samples, policy, first, last) {
    after < first and state.shows_heat(pile, policy, first, last)
  }

  claim if after < first and state.shows_heat(pile, policy, first, last) {
    credit.stayed_hot(samples, policy, first, last)
  }
}
