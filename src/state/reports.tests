test "a record may be dated a minute ahead, and one that's stored is confirmed whatever the time" {
  var state = State {}
  record = Record { pile: 1, at: 1_000, event: :turn }
  expect state.receive(record, 939, roomy).outcome == :future and state.cutoffs_of(1).turned_at == 0
  expect state.receive(record, 940, roomy).outcome == :stored
  expect state.receive(record, 0, roomy).outcome == :stored
}

test "a turn that there's no room for still restarts the credit" {
  var state = with_batches(4)
  expect state.credit(1, policy, 4).is_met
  expect state.receive(Record { pile: 1, at: 4, event: :turn }, 4, 4).outcome == :full
  expect state.credit(1, policy, 4).longest == 0
}

test "a duplicate of a delivered record isn't forwarded again" {
  var state = with_batches(1)
  state.acknowledge(ack(7, 1, 1))
  expect state.receive(hot(1), 1, roomy).outcome == :stored and state.next_batch_size() == 0
}
