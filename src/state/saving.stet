// How a change is saved, and the rules that every change has to follow.
part of state

pub const database = saved_state.Database<State>.new()

// A change that has begun gets this long to finish, even during a shutdown.
pub const save_timeout = 10s

// Saves any change but an ack, and returns once it's synced to disk.
pub fn change<T: Copy + Owned>(make_edit: saved_state.Edit<State, T>) -> T {
  claim if succeeds {
    any saved_state.Database<State>.change<T>(_, _) returned saved { identical(saved, result) }
  }

  database.change(
    rules.no_caller(),
    (state, tx) => edit_keeping_batches(edit state, edit tx, make_edit),
  )
}

fn edit_keeping_batches<T: Copy + Owned>(
  edit state: State,
  edit tx: saved_state.Tx,
  make_edit: saved_state.Edit<State, T>,
) -> T {
  // Only an ack drops a batch. This isn't in `State.rules`, which can't see what made a change.
  claim every number: u64 {
    (old state).batches.row(number) is none or state.batches.row(number) is not none
  }

  make_edit(edit state, edit tx)
}

// This is the only way that a batch is dropped, and so that a record is marked as delivered.
pub fn save_ack(ack: Ack) {
  // One change drops one batch, so it goes on until the ack names no more.
  claim if succeeds {
    last saved_state.Database<State>.change<Bool>(_, _) returned false
  }

  loop {
    has_dropped = database.change(rules.no_caller(), (state, tx) => {
      // It goes by this ack, and no other.
      claim every number: u64 {
        state.batches.row(number) == (old state).batches.row(number)
          or (old state).is_named_by(ack, number)
      }

      claim if succeeds and not result {
        every number: u64 { not state.is_named_by(ack, number) }
      }

      // Acks are what make room, so they have to be saved when there's none.
      claim saved_state.Tx.allow_when_full called

      tx.allow_when_full()
      state.acknowledge_one(ack) is not none
    })

    if not has_dropped { return }
  }
}

pub State is saved_state.Stored {
  // This runs after every change, and nothing is saved if a rule is broken.
  fn rules(before: State, after: State, edit tx: saved_state.Tx) {
    only_delivered_go = after.records.all_changes(
      before.records,
      (_, was, now) => now is not none or was == :delivered,
    )
    kept_records = tx.keeps_rule("a record is kept until it's delivered", only_delivered_go)
    proved require kept_records

    batches_are_fixed = after.batches.all_changes(
      before.batches,
      (number, _, now) => now is none
        or before.last_batch_number < number <= after.last_batch_number,
    )
    kept_batches = tx.keeps_rule(
      "a batch never changes, and its number is never used again",
      batches_are_fixed and after.last_batch_number >= before.last_batch_number,
    )
    proved require kept_batches

    cutoffs_advance = after.cutoffs.all_changes(
      before.cutoffs,
      (_, was, now) => now is some(later)
        and later.turned_at >= (was?.turned_at else 0)
        and (later.latest_drop() else 0) >= (was?.latest_drop() else 0),
    )
    kept_cutoffs = tx.keeps_rule("a late report never undoes a turn", cutoffs_advance)
    proved require kept_cutoffs

    cutoffs_keep_up = after.records.all_changes(before.records, (key, _, now) => {
      (pile, at, ..) = key
      match now {
        none => after.cutoffs_of(pile).has_dropped_since(at)
        some(:waiting) if is_turn(key) => after.cutoffs_of(pile).turned_at >= at
        else => true
      }
    })

    kept_up = tx.keeps_rule("credit never runs across a turn or a dropped record", cutoffs_keep_up)
    proved require kept_up

    // These read whole tables, so they're only proved, and never run.
    if not tx.skips_proof {
      proved require forgets_exactly(before, after)
      proved require moves_one_batch(before, after)
      proved require if before.is_valid() { after.is_valid() }
      proved require if before.is_valid() { moves_forward(before, after) }
    }
  }
}
