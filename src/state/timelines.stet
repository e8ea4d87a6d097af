// Reads a pile's turns and readings out of the table, for its credit or its history.
part of state

// Whether this is the key of a stored reading of the pile that isn't a probe's fault.
spec fn State.has_reading(self, pile: Pile, key: Key) -> Bool {
  @records.row(key) is not none
    and pile_of(key) == pile
    and not is_turn(key)
    and temperature_of(key) <= 1_000
}

// The samples are all of the pile's readings that are later than `after`, and no others.
spec fn State.has_samples(self, pile: Pile, after: Time, samples: [Sample]) -> Bool {
  (every sample in samples {
    after < sample.at and any key: Key {
      @has_reading(pile, key)
        and time_of(key) == sample.at
        and temperature_of(key) == sample.temperature
    }
  })
    and every key: Key {
      if @has_reading(pile, key) and after < time_of(key) {
        samples.has(Sample { at: time_of(key), temperature: temperature_of(key) })
      }
    }
}

fn turn_key(pile: Pile, at: Time) -> Key { Record { pile, at, event: :turn }.key() }

spec fn State.has_turn(self, pile: Pile, at: Time) -> Bool {
  @records.row((pile, at, true, 0, 0)) is not none
}

// The timeline has all of the pile's turns and readings since its beginning, and no others.
spec fn State.has_timeline(self, pile: Pile, timeline: Timeline) -> Bool {
  timeline.is_in_order()
    and @has_samples(pile, timeline.beginning, timeline.samples)
    and every at: Time {
      timeline.turns.has(at) == (timeline.beginning < at and @has_turn(pile, at))
    }
}

// A turn at this time has an earlier stored turn of its pile at most `turn_window` before it.
spec fn State.is_repeat(self, pile: Pile, at: Time, turn_window: Int) -> Bool {
  any earlier: Time {
    @has_turn(pile, earlier) and earlier < at <= earlier + turn_window
  }
}

// This walks back from the newest row, since a proof can't tell where `from` would start. It goes
// past the cutoff only far enough to tell whether the first turn is a repeat.
fn State.timeline_of(self, pile: Pile, cutoff: Time, turn_window: Seconds = 0) -> Timeline {
  claim result.beginning == cutoff and @has_timeline(pile, result)
  claim every number, turn in result.turns {
    result.ends_at_repeat(number, turn_window) == @is_repeat(pile, turn, turn_window)
  }

  spec var previous: Key = (pile, 0, false, 0, 0)  // the key of the last sample
  var samples = List<Sample>(), turns = List<Time>(), earlier_turn: Time? = none
  for row in @records.all().under(pile).reversed() {
    invariant every sample in samples {
      sample.at > cutoff and any key: Key {
        @has_reading(pile, key)
          and time_of(key) == sample.at
          and temperature_of(key) == sample.temperature
      }
    }

    invariant every key: Key {
      if @has_reading(pile, key) and time_of(key) > cutoff {
        _rest.rows_left().get(key) is not none
          or samples.has(Sample { at: time_of(key), temperature: temperature_of(key) })
      }
    }

    invariant every i in 1..samples.size { credit.is_in_order(samples[i], samples[i - 1]) }
    invariant samples.size == 0
      or (not is_turn(previous)
        and samples[samples.size - 1]
          == Sample { at: time_of(previous), temperature: temperature_of(previous) }
        and pile_of(previous) == pile)
    invariant every key: Key {
      if samples.size > 0 and _rest.rows_left().get(key) is not none { key < previous }
    }

    invariant every turn in turns { turn > cutoff and @has_turn(pile, turn) }
    invariant every at: Time {
      if @has_turn(pile, at) {
        _rest.rows_left().get((pile, at, true, 0, 0)) is not none or turns.has(at)
      }
    }

    invariant earlier_turn is none
    invariant every j in 0..turns.size {
      every i in 0..j { turns[i] > turns[j] }
    }

    invariant every turn in turns {
      every key: Key {
        if _rest.rows_left().get(key) is not none { key < turn_key(pile, turn) }
      }
    }

    key = row.key()
    prove pile_of(key) == pile and @records.row(key) is not none
    Record { at, event, .. } = Record.from_key(key)
    is_at_turn = key == turn_key(pile, at)
    if at <= cutoff {
      first_turn = turns.last() else break
      if first_turn - at > turn_window { break }
      if is_at_turn {
        earlier_turn = at
        break
      }
    } else if is_at_turn {
      turns.push(at)
    } else if event is :reading(_, temperature) and credit.is_plausible(temperature) {
      prove @has_reading(pile, key) and time_of(key) == at and temperature_of(key) == temperature
      spec previous = key
      samples.push(Sample { at, temperature })
    }
  }

  samples.reverse()
  turns.reverse()
  Timeline { beginning: cutoff, turns, samples, earlier_turn }
}
