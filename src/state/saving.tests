// Returns whether the rules allow this edit, when batch 1 was delivered and batch 2 wasn't.
fn is_allowed(make_edit: fn(edit State)) -> Bool {
  var before = with_batches(2)
  before.acknowledge(ack(7, 1, 1))
  before.note_turn(2, 5)

  var after = copy before, tx = saved_state.fake_tx("", Moment.epoch())
  make_edit(edit after)
  saved_state.run_rules(before, after, edit tx)
  tx.broken_rule is none
}

// Drops a record properly, except that it doesn't ask whether the record was delivered.
fn State.drop(edit self, record: Record) {
  @records.remove(record.key())
  @cutoffs.put(record.pile, Cutoffs().with_drop(record.at))
}

test "the rules refuse to drop an undelivered record, to change or reuse a batch, or to undo a turn" {
  other = Batch { epoch: 7, records: [hot(9)] }
  expect is_allowed(state => state.drop(hot(1)))
  expect not is_allowed(state => state.drop(hot(2)))
  expect not is_allowed(state => state.batches.put(each(1, 2, 3), other))
  expect not is_allowed(state => { state.last_batch_number = 1 })
  expect not is_allowed(state => state.cutoffs.put(2, Cutoffs().with_turn(4)))
  expect not is_allowed(state => state.cutoffs.remove(2))
}

test "the rules refuse to drop a record, or to store a turn, without moving the pile's cutoff" {
  expect not is_allowed(state => state.records.remove(hot(1).key()))
  expect is_allowed(
    state => state.records.put(Record { pile: 2, at: 5, event: :turn }.key(), :waiting)
  )
  expect not is_allowed(
    state => state.records.put(Record { pile: 2, at: 6, event: :turn }.key(), :waiting)
  )
}
