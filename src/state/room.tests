// ## Making room

test "when storage is full, the oldest delivered record goes, and never an undelivered one" {
  var state = with_batches(4)
  expect state.receive(hot(5), 5, 4).outcome == :full

  state.acknowledge(ack(7, 2, 3))
  expect state.receive(hot(5), 5, 4).outcome == :stored
  expect state.records.all().keys() == [1, 3, 4, 5].map(at => hot(at).key())
  expect state.cutoffs_of(1).latest_drop() == 2
  expect state.receive(hot(6), 6, 4).outcome == :stored
  expect state.receive(hot(7), 7, 4).outcome == :full
}

test "forgetting a cold reading doesn't join the stretches on either side of it" {
  var state = with_batches(1)
  expect state.receive(Record { pile: 1, at: 2, event: :reading(1, 0) }, 2, 2).outcome == :stored
  state.seal_batch(7)
  state.acknowledge(ack(7, 2, 2))
  expect state.receive(hot(3), 3, 2).outcome == :stored
  expect state.credit(1, policy, 3).longest == 0
}

test "in a small store, no confirmed record is lost, and forgetting adds no credit" (
  steps: List<Step<Report>>,
  middle: Pile,
) {
  var yard = Yard { capacity: 5, now: 12 }, at_office = List<Record>()
  for step in steps {
    match step {
      :send(report) => yard.report(report.record(middle))
      :upkeep(upkeep) => at_office.extend(yard.apply(upkeep, lower_to: 3))
    }

    expect yard.state.records.size() <= 5
    for pile in with_neighbors(middle) {
      expect yard.state.credit(pile, policy, 12).longest
        <= model_credit(yard.confirmed, pile, 12).longest
    }
  }

  yard.state.seal_batch(7)
  for batch in yard.state.batches.all().values() { at_office.extend(batch.records) }
  expect Set.of(at_office.map(record => record.key()))
    == Set.of(yard.confirmed.map(record => record.key()))
}

// ## Old reports

const today = 1_000_000

// A hot reading from this many seconds before `today`.
fn ago(seconds: Int, pile: Pile = 1) -> Record { Record { ..hot(today - seconds), pile } }

fn State.seal_all(edit self) {
  while @next_batch_size() > 0 { @seal_batch(7) }
}

// The stranger refills the 300 places for old reports after each batch.
test "during a flood of old reports, a fresh one goes out within 32 batches, and old ones go too" {
  (capacity, now) = (30_000, 1_000_000)
  batches_before = each(0, 1, 30, 31)
  fresh_per_batch = each(0, 2)
  var state = with_batches(batches_before)
  for at in 100_000..100_500 {
    expect state.receive(hot(at), now, capacity).outcome == :stored
  }

  _ = state.deliver_all()
  expect state.shrink_toward(499) is not none

  // With memory short, each takes a place.
  var next_old = 1_000, sent = List<Record>()
  for round in 0..32 {
    while state.receive(hot(next_old), now, capacity, true).outcome is :stored { next_old += 1 }
    for i in 0..if round == 0 { 1 } else { fresh_per_batch } {
      expect state.receive(hot(200_000 + 2 * round + i), now, capacity, true).outcome == :stored
    }

    state.seal_batch(7)
    for batch in state.batches.all().values() { sent.extend(batch.records) }
    state.acknowledge(ack(7, 0, u64.max_value()))
  }

  expect sent.has(hot(200_000))
  expect sent.has(hot(1_000)) and sent.count(record => record.at < 100_000) >= 31 * 100
}

// The replay is at the front of the line for the first batch after the outage. If that's a 32nd
// batch, it takes the newest records.
test "a replay during an outage takes no pass away, wherever the batch numbers stand" {
  set_time_limit(120s)
  has_replay = each(true, false)
  last_batch = each(101, 126, 127, 128)
  capacity = 10_000
  hour = Policy { threshold: 550, required: 3600, max_gap: 1800 }
  var state = State {}, at_office = List<Record>()
  for i in 0..capacity + last_batch - 100 {
    expect state.receive(ago(200_000 - i, 9), today, capacity).outcome == :stored
    if i >= capacity - 1 { _ = state.deliver_all() }
  }

  expect state.last_batch_number == u64(last_batch)
  for seconds in reverse 10_002..=20_000 {
    if has_replay and seconds == 20_000 - 32 {
      expect state.receive(ago(200_000, 9), today, capacity).outcome == :stored
    }

    expect state.receive(ago(seconds), today, capacity).outcome == :stored
    state.seal_batch(7)
  }

  expect state.credit(1, hour, today).longest == 9998 and state.history(1, hour, today).has_passed
  for _ in 0..2 {
    for batch in state.batches.all().values() { at_office.extend(batch.records) }
    state.acknowledge(ack(7, 0, u64.max_value()))
    state.seal_all()
  }

  var refused = List<Record>()
  for seconds in reverse 6802..10_002 {
    if state.receive(ago(seconds), today, capacity).outcome == :full { refused.push(ago(seconds)) }
  }

  expect has_replay or refused.is_empty()
  at_office.extend(state.deliver_all())
  for record in refused {
    expect state.receive(record, today, capacity).outcome == :stored
  }

  at_office.extend(state.deliver_all())

  expect state.credit(1, hour, today) == Credit { current: 0, longest: 9999, is_met: true }
  expect state.cutoffs_of(1).latest_drop() == today - 16_802
  expect state.history(1, hour, today).has_passed
  expect at_office.filter(record => record.pile == 1).sorted_by(record => record.at)
    == List.filled_by(13_199, i => ago(20_000 - i))
}

// The first pile's reading is late, and dropping its next one makes it look like an old report.
test "with no old report, the newest records never go out ahead of the rest" {
  var state = State {}
  expect state.receive(ago(900, 9), today, 200).outcome == :stored
  _ = state.deliver_all()
  state.last_batch_number = 31
  records = [ago(901, 9)] + List.filled_by(199, i => ago(200 - i))
  for record in records { expect state.receive(record, today, 200).outcome == :stored }
  expect state.deliver_all() == records
}

// Pile 9's first reading has been dropped, and its next 999 are delivered. Ten replays are in line.
fn with_replays() -> State {
  var state = State {}
  for i in 0..1000 {
    expect state.receive(ago(5000 - i, 9), today, 1000).outcome == :stored
  }

  _ = state.deliver_all()
  expect state.shrink_toward(999) is not none
  for i in 0..10 {
    expect state.receive(ago(5000 + i, 9), today, 1000).outcome == :stored
  }

  state
}

test "old reports in line don't keep a lower capacity from dropping the oldest of the rest" {
  var state = with_replays()
  while state.shrink_toward(500) is not none {}
  expect state.records.size() == 505
  expect state.cutoffs_of(9).latest_drop() == today - 4496
}

test "a record is spared after an old report only until the collector has caught up" {
  has_caught_up = each(true, false)
  var state = with_replays()
  if has_caught_up { _ = state.deliver_all() }

  // These are earlier than any delivered record, but aren't old, since their pile has lost none.
  outcomes = List.filled_by(20, i => state.receive(ago(9000 - i), today, 1000).outcome)
  expect outcomes.count(outcome => outcome == :stored) == if has_caught_up { 20 } else { 0 }
}

test "sparing lasts from when an old report is stored until the collector has caught up" {
  expect not State {}.is_sparing() and not with_batches(1).is_sparing()

  var state = with_replays()
  expect state.is_sparing()
  _ = state.deliver_all()
  expect not state.is_sparing()
  expect state.receive(ago(0), today, 1000).outcome == :stored and not state.is_sparing()
}

// With no replay, the late one would take the place of the reading at 40, and all three would
// count.
test "after a replay, a late reading waits rather than cut itself off with a newer one" {
  var state = State {}
  for seconds in [50, 40, 20, 10] {
    expect state.receive(ago(seconds), today, 3).outcome == :stored
    _ = state.deliver_all()
  }

  expect state.receive(ago(50), today, 3).outcome == :stored
  expect state.receive(ago(30), today, 3).outcome == :full
  _ = state.deliver_all()
  expect state.receive(ago(30), today, 3).outcome == :stored
  expect state.cutoffs_of(1).latest_drop() == today - 40
}

// ## Drawn bursts of reports

// A capacity, and a hundredth of it.
table Room  | capacity: Int | hundredth: Int {
  tiny      | 3             | 1
  exactly_1 | 100           | 1
  just_over | 101           | 2
  nearly_3  | 299           | 3
}

// One record a second, of every kind, from three piles.
fn nth_record(at: Int) -> Record {
  event: record.Event = match at % 5 {
    0 => :turn
    1 => :reading(1, 0)
    else => :reading(1, 600)
  }

  Record { pile: u16(at % 3), at: u32(at), event }
}

type Amount = records(Small) | twelfths_of_capacity(Small)

fn Amount.count(self, capacity: Int) -> Int {
  match self {
    :records(count) => count
    :twelfths_of_capacity(twelfths) => (capacity * twelfths).ceil_div(12)
  }
}

// What's sent to a yard that's too large to draw its reports one by one.
type Burst = replay(from: Small, count: Small) | fresh(Amount) | late(age: Small)

// Even seconds leave a place for a late report between any two.
fn Yard.report_next(edit self) -> ignorable Outcome {
  @report(nth_record(if @confirmed.last() is some(newest) { Int(newest.at) + 2 } else { 0 }))
}

fn Yard.send(edit self, burst: Burst) {
  match burst {
    :replay(from, count) => {
      for record in copy @confirmed[from..from + count] { @report(record) }
    }
    :fresh(amount) => {
      for _ in 0..amount.count(@capacity) { @report_next() }
    }
    :late(age) => {
      newest = @confirmed.last_items(1 + @capacity * age / 24)
      if not @is_orderly { @report(nth_record(Int(newest[0].at) / 2 * 2 - 1)) }
    }
  }
}

// Every record is delivered, and the oldest 25 have been dropped.
fn full_yard(capacity: Int, is_orderly: Bool) -> Yard {
  var yard = Yard { capacity, now: today, is_orderly }
  for i in 0..25 + capacity {
    if i % capacity == 0 { _ = yard.state.deliver_all() }
    expect yard.report_next() == :stored
  }

  _ = yard.state.deliver_all()
  yard
}

type LongRun = List<Step<Burst>> where it.size <= 84
type ShortRun = List<Step<Burst>> where it.size <= 32

// The capacity stays as it is here, and the collector acknowledges everything or nothing. Otherwise
// a fresh report may also have to wait for a record that's spared.
test "old reports never keep out more than a hundredth of the capacity, and all get through" (
  room: Room,
  steps: LongRun,
) {
  set_time_limit(120s)
  var yard = full_yard(room.capacity, is_orderly: true)
  var caught_up_at = yard.confirmed.size
  for step in steps {
    before = yard.confirmed.size
    match step {
      :send(burst) => yard.send(burst)
      :upkeep(:arrive(_) | :lower_capacity) => continue
      :upkeep(upkeep) => yard.apply(upkeep, lower_to: room.capacity)
    }

    if step is :upkeep(:catch_up) { caught_up_at = before }
    if step is :send(:fresh(amount))
        and yard.confirmed.size - before < amount.count(room.capacity) {
      expect yard.confirmed.size - caught_up_at >= room.capacity - room.hundredth
    }

    for record in yard.confirmed.last_items(room.capacity - room.hundredth) {
      expect yard.state.has(record)
    }
  }

  for record in copy yard.confirmed[..25] {
    _ = yard.state.deliver_all()
    is_duplicate = yard.state.has(record)
    expect yard.report(record) == :stored
    expect is_duplicate or yard.state.deliver_all() == [record]
  }
}

// Late reports and lost batches can cost records by themselves. So a run either has none, or has a
// stranger who sends old reports whenever the collector has caught up.
test "whenever old reports come, all but a hundredth of the capacity count for the newest records" (
  room: Room,
  is_orderly: Bool,
  batches_before: Small,
  steps: ShortRun,
) {
  set_time_limit(120s)
  var yard = full_yard(room.capacity, is_orderly)
  yard.state.last_batch_number = 63 - u64(batches_before % 3)
  for step in steps {
    if not is_orderly and yard.state.unacknowledged_count() == 0 {
      dropped = yard.confirmed.find_where(record => not yard.state.has(record))
        else panic("some are always dropped")
      for record in copy yard.confirmed[dropped..dropped + 2] { yard.report(record) }
    }

    match step {
      :send(burst) => yard.send(burst)
      :upkeep(upkeep) => yard.apply(upkeep, lower_to: max(yard.capacity * 2 / 3, 3))
    }

    for record in yard.confirmed.last_items(yard.capacity - yard.capacity.ceil_div(100)) {
      expect yard.state.has(record)
        and record.at > (yard.state.cutoffs_of(record.pile).latest_drop() else 0)
    }
  }
}

// ## A ledger of outcomes

// What has become of the reports, kept in plain lists.
type Ledger {
  kept: List<Record> = [],
  owed: List<Record> = [],
  dropped: List<Record> = [],
  has_had_old: Bool = false,  // since the collector last had everything
}

fn Ledger.is_old(self, record: Record) -> Bool {
  @dropped.any(gone => gone.pile == record.pile and record.at <= gone.at)
}

// After an old report, a record can go only if it leaves all but a hundredth of the capacity as
// new.
fn Ledger.can_drop(self, record: Record, incoming: Record, capacity: Int) -> Bool {
  as_new = (@kept + [incoming]).count(other => other != record and other.at >= record.at)
  not @owed.has(record) and (not @has_had_old or as_new >= capacity - capacity.ceil_div(100))
}

fn Ledger.outcome(self, record: Record, capacity: Int) -> Outcome {
  if @kept.has(record) { return :stored }
  has_place = @kept.size < capacity or @kept.any(kept => @can_drop(kept, record, capacity))
  if not has_place or (@is_old(record) and 100 * @owed.size >= capacity) { :full } else { :stored }
}

test "a report is refused just when nothing can go, or it's old and enough are unacknowledged" (
  steps: List<Step<Report>>,
  middle: Pile,
  is_raised_again: Bool,
) {
  var yard = Yard { capacity: 3, now: 12 }, ledger = Ledger {}
  for step in steps {
    match step {
      :send(report) => {
        record = report.record(middle)
        expected = ledger.outcome(record, yard.capacity)
        expect yard.report(record) == expected
        if expected == :full {
          expect ledger.kept.all(kept => yard.state.has(kept))
        } else if not ledger.kept.has(record) {
          ledger.kept.push(record)
          ledger.owed.push(record)
          if ledger.is_old(record) { ledger.has_had_old = true }
        }
      }
      :upkeep(upkeep) => {
        arrived = yard.apply(upkeep, lower_to: 2)
        ledger.owed.retain(record => not arrived.has(record))
        expect upkeep is not :catch_up or ledger.owed.is_empty()
        if ledger.owed.is_empty() { ledger.has_had_old = false }
        if upkeep is :lower_capacity and is_raised_again { yard.capacity = 101 }
      }
    }

    expect yard.state.is_sparing() == ledger.has_had_old
    ledger.dropped.extend(ledger.kept.filter(kept => not yard.state.has(kept)))
    ledger.kept.retain(kept => yard.state.has(kept))
  }
}
