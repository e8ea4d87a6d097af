test "batches take the oldest records first, a hundred at a time" {
  var state = State {}
  for at in reverse 0..150 { expect state.receive(hot(at), 150, roomy).outcome == :stored }
  for _ in 0..3 { state.seal_batch(7) }

  expect state.batches.all().to_list() == [
    (1, Batch { epoch: 7, records: List.filled_by(100, hot) }),
    (2, Batch { epoch: 7, records: List.filled_by(50, i => hot(100 + i)) }),
  ]
}

test "records go out, and later make room, oldest first whatever their piles" {
  records =
    [(9, 1), (2, 2), (5, 3), (1, 4)].map(((pile, at)) => Record { ..hot(at), pile: u16(pile) })
  var state = State {}
  for record in records.reversed() { expect state.receive(record, 4, 4).outcome == :stored }
  state.seal_batch(7)
  expect state.batches.get(1)?.records == records

  state.acknowledge(ack(7, 1, 1))
  for dropped in 1..=4 {
    expect state.receive(hot(10 + dropped), 20, 4).outcome == :stored
    expect records.filter(record => state.has(record)) == records[dropped..]
  }
}

test "an ack removes just the batches that it names, in its own epoch" {
  var state = with_batches(6)
  state.acknowledge(ack(8, 0, u64.max_value()))
  state.acknowledge(Ack { epoch: 7, ranges: [] })
  state.acknowledge(Ack {
    epoch: 7,
    ranges: [record.NumberRange { first: 6, last: 99 }, record.NumberRange { first: 2, last: 3 }],
  })

  expect state.batches.all().keys() == [1, 4, 5]
  expect state.oldest(:delivered, 9) == [hot(2).key(), hot(3).key(), hot(6).key()]
}

test "one lost batch doesn't hold up the others" {
  var state = with_batches(40)
  expect state.batches.size() == 32 and state.next_batch_size() == 0

  state.acknowledge(ack(7, 2, 32))
  state.seal_batch(7)
  expect state.batches.all().keys() == [1, 33]
  expect state.batches.get(33)?.records == List.filled_by(8, i => hot(33 + i))
}
