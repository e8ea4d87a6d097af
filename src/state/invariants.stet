// What every change is proved to keep true. None of this is run.
part of state

// What's true of every state that the server can reach.
spec fn State.is_valid(self) -> Bool {
  @has_only_records()
    and @strands_nothing()
    and @resends_nothing()
    and @knows_its_turns()
    and every number: u64 {
      @batches.row(number) is none or 1 <= number <= @last_batch_number
    }
}

// Each row is a record's, so that record's ack will find it.
spec fn State.has_only_records(self) -> Bool {
  every key: Key {
    @records.row(key) is none or Record.from_key(key).key() == key
  }
}

// A record that has stopped waiting and isn't delivered is in an unacknowledged batch.
spec fn State.strands_nothing(self) -> Bool {
  every key: Key {
    if @records.row(key) == :batched {
      any number: u64 { @is_in_batch(key, number) }
    }
  }
}

// An unacknowledged batch has no record that's waiting, delivered or in another batch.
spec fn State.resends_nothing(self) -> Bool {
  (every key: Key, number: u64 {
    if @is_in_batch(key, number) { @records.row(key) == :batched }
  })
    and every key: Key, number: u64, other: u64 {
      if @is_in_batch(key, number) and @is_in_batch(key, other) { number == other }
    }
}

// No stored turn is later than its pile's `turned_at`.
spec fn State.knows_its_turns(self) -> Bool {
  every key: Key {
    if is_turn(key) and @records.row(key) is not none { @turned_at(pile_of(key)) >= time_of(key) }
  }
}

// A record is marked as delivered just when its batch is dropped, and never goes back a stage.
spec fn moves_forward(before: State, after: State) -> Bool {
  every key: Key {
    if any number: u64 {
      before.is_in_batch(key, number) and after.batches.row(number) is none
    } {
      after.records.row(key) == :delivered
    } else {
      match before.records.row(key) {
        none => after.records.row(key) != :delivered
        some(:waiting) => after.records.row(key) is some(:waiting | :batched)
        some(:batched) => after.records.row(key) == :batched
        some(:delivered) => after.records.row(key) is some(:delivered) | none
      }
    }
  }
}

// A change makes or drops at most one batch. It holds what it edits in memory until it's saved, and
// forwarding has to go on when there's little left.
spec fn moves_one_batch(before: State, after: State) -> Bool {
  every number: u64, other: u64 {
    number == other
      or after.batches.row(number) == before.batches.row(number)
      or after.batches.row(other) == before.batches.row(other)
  }
}

spec fn State.turned_at(self, pile: Pile) -> Int { @cutoffs.row(pile)?.turned_at else 0 }

// The time of the pile's latest dropped record, or -1 if it has had none dropped.
spec fn State.dropped_through(self, pile: Pile) -> Int {
  @cutoffs.row(pile)?.dropped_through() else -1
}

// The same as an answer gives it, with 0 for none.
spec fn State.forgotten_through(self, pile: Pile) -> Int { max(@dropped_through(pile), 0) }

spec fn is_dropped(before: State, after: State, key: Key) -> Bool {
  before.records.row(key) is not none and after.records.row(key) is none
}

// This is the time of the latest record that was dropped, and none just if no record was.
spec fn is_latest_drop(before: State, after: State, time: Time?) -> Bool {
  (every key: Key {
    if is_dropped(before, after, key) { time is some(at) and time_of(key) <= at }
  }) and (time is none or any key: Key { is_dropped(before, after, key) and time_of(key) == time })
}

// Each pile's `dropped_through` has moved up to its latest dropped record, and no further.
spec fn forgets_exactly(before: State, after: State) -> Bool {
  (every key: Key {
    if is_dropped(before, after, key) { after.dropped_through(pile_of(key)) >= time_of(key) }
  })
    and every pile: Pile {
      after.dropped_through(pile) >= before.dropped_through(pile)
        and (after.dropped_through(pile) == before.dropped_through(pile) or any key: Key {
          is_dropped(before, after, key)
            and pile_of(key) == pile
            and time_of(key) == after.dropped_through(pile)
        })
    }
}

spec fn State.is_in_batch(self, key: Key, number: u64) -> Bool {
  @batches.row(number) is some(batch) and batch.records.any(record => record.key() == key)
}
