import ./record { NumberRange }

const roomy = 1_000_000
const policy = Policy { threshold: 1, required: 3, max_gap: 2 }

// With so few values, generated records often collide.
type Small = u8 where it <= 12

table Heat | tenths: i16 {
  frozen   | -1
  cold     | 0
  hot      | 1
  hotter   | 256
  hottest  | 1_000
  faulty   | 1_001
}

// A report is about one pile, unless it's about a neighbor, whose rows are next to that pile's.
type Report =
  | reading(at: Small, heat: Heat)
  | other_probe(at: Small, heat: Heat)
  | turn(Small)
  | neighbor(is_above: Bool, at: Small, heat: Heat?)

fn Report.record(self, pile: Pile) -> Record {
  match self {
    :reading(at, heat) => Record { pile, at, event: :reading(1, heat.tenths) }
    :other_probe(at, heat) => Record { pile, at, event: :reading(0, heat.tenths) }
    :turn(at) => Record { pile, at, event: :turn }
    :neighbor(is_above, at, heat) => Record {
      pile: if is_above { pile +% 1 } else { pile -% 1 },
      at,
      event: if heat is some(known) { :reading(1, known.tenths) } else { :turn },
    }
  }
}

fn with_neighbors(pile: Pile) -> [Pile; 3] { [pile -% 1, pile, pile +% 1] }

// README.md's rules for credit, tried on every pair of seconds. It shares no code with the server.
fn model_credit(records: [Record], pile: Pile, now: Int) -> Credit {
  mine = records.filter(record => record.pile == pile and not is_faulty(record))
  var current: u32 = 0, longest: u32 = 0
  for first in 1..=now {
    for last in first..=now {
      if not stayed_hot(mine, first, last) { continue }
      longest = max(longest, u32(last - first))
      has_cooled = mine.any(record => record.at > last and is_cold(record))
      if now - last <= 2 and not has_cooled { current = max(current, u32(last - first)) }
    }
  }

  Credit { current, longest, is_met: longest >= 3 }
}

fn is_cold(record: Record) -> Bool { record.event is :reading(_, temperature) and temperature < 1 }

fn is_faulty(record: Record) -> Bool {
  record.event is :reading(_, temperature) and temperature > 1_000
}

fn stayed_hot(records: [Record], first: Int, last: Int) -> Bool {
  if records.any(record => record.event is :turn and record.at >= first) { return false }
  inside = records.filter(record => first <= record.at <= last)
  times = inside.map(record => Int(record.at))
  times.has(first)
    and times.has(last)
    and not inside.any(is_cold)
    and times.all(at => at == last or times.has(at + 1) or times.has(at + 2))
}

test "credit matches the model, whatever the order of the reports" (
  reports: List<Report>,
  middle: Pile,
  now: Small,
) {
  records = reports.map(report => report.record(middle))
  var forward = State {}, backward_twice = State {}
  for record in records {
    expect forward.receive(record, now, roomy).outcome == :stored
  }

  for record in (records + records).reversed() {
    expect backward_twice.receive(record, now, roomy).outcome == :stored
  }

  for pile in with_neighbors(middle) {
    expected = model_credit(records, pile, now)
    expect forward.credit(pile, policy, now) == expected
    expect backward_twice.credit(pile, policy, now) == expected
  }
}

test "a record comes back from its key" (record: Record) {
  expect Record.from_key(record.key()) == record
}

test "a record may be dated a minute ahead, and one that's stored is confirmed whatever the time" {
  var state = State {}
  record = Record { pile: 1, at: 1_000, event: :turn }
  expect state.receive(record, 939, roomy).outcome == :future and state.cutoffs_of(1).turned_at == 0
  expect state.receive(record, 940, roomy).outcome == :stored
  expect state.receive(record, 0, roomy).outcome == :stored
}

// ## Batches

fn hot(at: Int) -> Record { Record { pile: 1, at: u32(at), event: :reading(1, 600) } }

fn ack(epoch: u64, first: u64, last: u64) -> Ack {
  Ack { epoch, ranges: [NumberRange { first, last }] }
}

fn State.acknowledge(edit self, ack: Ack) {
  while @acknowledge_one(ack) is not none {}
}

// Returns a State whose readings are at seconds 1 to `count`, each in a batch of that number while
// another may be in flight.
fn with_batches(count: Int) -> State {
  var state = State {}
  for at in 1..=count {
    expect state.receive(hot(at), at, roomy).outcome == :stored
    state.seal_batch(7)
  }

  state
}

test "batches take the oldest records first, a hundred at a time" {
  var state = State {}
  for at in reverse 0..150 { expect state.receive(hot(at), 150, roomy).outcome == :stored }
  for _ in 0..3 { state.seal_batch(7) }

  expect state.batches.all().to_list() == [
    (1, Batch { epoch: 7, records: List.filled_by(100, hot) }),
    (2, Batch { epoch: 7, records: List.filled_by(50, i => hot(100 + i)) }),
  ]
}

test "records go out, and later make room, oldest first whatever their piles" {
  records =
    [(9, 1), (2, 2), (5, 3), (1, 4)].map(((pile, at)) => Record { ..hot(at), pile: u16(pile) })
  var state = State {}
  for record in records.reversed() { expect state.receive(record, 4, 4).outcome == :stored }
  state.seal_batch(7)
  expect state.batches.get(1)?.records == records

  state.acknowledge(ack(7, 1, 1))
  for dropped in 1..=4 {
    expect state.receive(hot(10 + dropped), 20, 4).outcome == :stored
    expect records.filter(record => state.has(record)) == records[dropped..]
  }
}

test "an ack removes just the batches that it names, in its own epoch" {
  var state = with_batches(6)
  state.acknowledge(ack(8, 0, u64.max_value()))
  state.acknowledge(Ack { epoch: 7, ranges: [] })
  state.acknowledge(Ack {
    epoch: 7,
    ranges: [NumberRange { first: 6, last: 99 }, NumberRange { first: 2, last: 3 }],
  })

  expect state.batches.all().keys() == [1, 4, 5]
  expect state.oldest(:delivered, 9) == [hot(2).key(), hot(3).key(), hot(6).key()]
}

test "one lost batch doesn't hold up the others" {
  var state = with_batches(40)
  expect state.batches.size() == 32 and state.next_batch_size() == 0

  state.acknowledge(ack(7, 2, 32))
  state.seal_batch(7)
  expect state.batches.all().keys() == [1, 33]
  expect state.batches.get(33)?.records == List.filled_by(8, i => hot(33 + i))
}

test "a duplicate of a delivered record isn't forwarded again" {
  var state = with_batches(1)
  state.acknowledge(ack(7, 1, 1))
  expect state.receive(hot(1), 1, roomy).outcome == :stored and state.next_batch_size() == 0
}

// Returns whether the rules allow this edit, when batch 1 was delivered and batch 2 wasn't.
fn is_allowed(make_edit: fn(edit State)) -> Bool {
  var before = with_batches(2)
  before.acknowledge(ack(7, 1, 1))
  before.note_turn(2, 5)

  var after = copy before, tx = saved_state.fake_tx("", Moment.epoch())
  make_edit(edit after)
  saved_state.run_rules(before, after, edit tx)
  tx.broken_rule is none
}

// Drops a record properly, except that it doesn't ask whether the record was delivered.
fn State.drop(edit self, record: Record) {
  @records.remove(record.key())
  @cutoffs.put(record.pile, Cutoffs().with_drop(record.at))
}

test "the rules refuse to drop an undelivered record, to change or reuse a batch, or to undo a turn" {
  other = Batch { epoch: 7, records: [hot(9)] }
  expect is_allowed(state => state.drop(hot(1)))
  expect not is_allowed(state => state.drop(hot(2)))
  expect not is_allowed(state => state.batches.put(each(1, 2, 3), other))
  expect not is_allowed(state => { state.last_batch_number = 1 })
  expect not is_allowed(state => state.cutoffs.put(2, Cutoffs().with_turn(4)))
  expect not is_allowed(state => state.cutoffs.remove(2))
}

test "the rules refuse to drop a record, or to store a turn, without moving the pile's cutoff" {
  expect not is_allowed(state => state.records.remove(hot(1).key()))
  expect is_allowed(
    state => state.records.put(Record { pile: 2, at: 5, event: :turn }.key(), :waiting)
  )
  expect not is_allowed(
    state => state.records.put(Record { pile: 2, at: 6, event: :turn }.key(), :waiting)
  )
}

// ## Making room

test "when storage is full, the oldest delivered record goes, and never an undelivered one" {
  var state = with_batches(4)
  expect state.receive(hot(5), 5, 4).outcome == :full

  state.acknowledge(ack(7, 2, 3))
  expect state.receive(hot(5), 5, 4).outcome == :stored
  expect state.records.all().keys() == [1, 3, 4, 5].map(at => hot(at).key())
  expect state.cutoffs_of(1).latest_drop() == 2
  expect state.receive(hot(6), 6, 4).outcome == :stored
  expect state.receive(hot(7), 7, 4).outcome == :full
}

test "forgetting a cold reading doesn't join the stretches on either side of it" {
  var state = with_batches(1)
  expect state.receive(Record { pile: 1, at: 2, event: :reading(1, 0) }, 2, 2).outcome == :stored
  state.seal_batch(7)
  state.acknowledge(ack(7, 2, 2))
  expect state.receive(hot(3), 3, 2).outcome == :stored
  expect state.credit(1, policy, 3).longest == 0
}

test "a turn that there's no room for still restarts the credit" {
  var state = with_batches(4)
  expect state.credit(1, policy, 4).is_met
  expect state.receive(Record { pile: 1, at: 4, event: :turn }, 4, 4).outcome == :full
  expect state.credit(1, policy, 4).longest == 0
}

// One drawn thing that happens at a yard. Each test says what its senders send.
type Step<Sent> = send(Sent) | upkeep(Upkeep)

type Upkeep =
  | seal
  | arrive(pick: Small)  // One batch reaches the collector, and is acknowledged.
  | catch_up             // Every record does.
  | lower_capacity

// A store, and all that it has ever confirmed.
type Yard {
  state: State = State {},
  capacity: Int,
  now: Int,
  is_orderly: Bool = false,      // whether batches arrive in order, and no report is late
  confirmed: List<Record> = [],  // oldest first
}

fn Yard.report(edit self, record: Record) -> ignorable Outcome {
  outcome = @state.receive(record, @now, @capacity).outcome
  if outcome == :stored and not @confirmed.has(record) {
    @confirmed.insert(@confirmed.partition_point(other => other.at < record.at), record)
  }

  outcome
}

// Returns the records that reach the collector. Each test says how far its capacity is lowered.
fn Yard.apply(edit self, upkeep: Upkeep, lower_to: Int) -> ignorable List<Record> {
  match upkeep {
    :seal => @state.seal_batch(7)
    :arrive(pick) => {
      batches = @state.batches.all().to_list()
      if batches.is_empty() { return [] }
      (number, batch) = batches[if @is_orderly { 0 } else { pick % batches.size }]
      @state.acknowledge(ack(7, number, number))
      return batch.records
    }
    :catch_up => return @state.deliver_all()
    :lower_capacity => {
      @capacity = lower_to
      while @state.shrink_toward(@capacity) is not none {}
    }
  }

  []
}

test "in a small store, no confirmed record is lost, and forgetting adds no credit" (
  steps: List<Step<Report>>,
  middle: Pile,
) {
  var yard = Yard { capacity: 5, now: 12 }, at_office = List<Record>()
  for step in steps {
    match step {
      :send(report) => yard.report(report.record(middle))
      :upkeep(upkeep) => at_office.extend(yard.apply(upkeep, lower_to: 3))
    }

    expect yard.state.records.size() <= 5
    for pile in with_neighbors(middle) {
      expect yard.state.credit(pile, policy, 12).longest
        <= model_credit(yard.confirmed, pile, 12).longest
    }
  }

  yard.state.seal_batch(7)
  for batch in yard.state.batches.all().values() { at_office.extend(batch.records) }
  expect Set.of(at_office.map(record => record.key()))
    == Set.of(yard.confirmed.map(record => record.key()))
}

// ## Old reports

// Plays a collector that acknowledges everything, and returns what it was sent.
fn State.deliver_all(edit self) -> List<Record> {
  var sent = List<Record>()
  while @next_batch_size() > 0 or @batches.size() > 0 {
    @seal_batch(7)
    for batch in @batches.all().values() { sent.extend(batch.records) }
    @acknowledge(ack(7, 0, u64.max_value()))
  }

  sent
}

// A capacity, and a hundredth of it.
table Room  | capacity: Int | hundredth: Int {
  tiny      | 3             | 1
  exactly_1 | 100           | 1
  just_over | 101           | 2
  nearly_3  | 299           | 3
}

// One record a second, of every kind, from three piles.
fn nth_record(at: Int) -> Record {
  event: record.Event = match at % 5 {
    0 => :turn
    1 => :reading(1, 0)
    else => :reading(1, 600)
  }

  Record { pile: u16(at % 3), at: u32(at), event }
}

type Amount = records(Small) | twelfths_of_capacity(Small)

fn Amount.count(self, capacity: Int) -> Int {
  match self {
    :records(count) => count
    :twelfths_of_capacity(twelfths) => (capacity * twelfths).ceil_div(12)
  }
}

// What's sent to a yard that's too large to draw its reports one by one.
type Burst = replay(from: Small, count: Small) | fresh(Amount) | late(age: Small)

// Even seconds leave a place for a late report between any two.
fn Yard.report_next(edit self) -> ignorable Outcome {
  @report(nth_record(if @confirmed.last() is some(newest) { Int(newest.at) + 2 } else { 0 }))
}

fn Yard.send(edit self, burst: Burst) {
  match burst {
    :replay(from, count) => {
      for record in copy @confirmed[from..from + count] { @report(record) }
    }
    :fresh(amount) => {
      for _ in 0..amount.count(@capacity) { @report_next() }
    }
    :late(age) => {
      newest = @confirmed.last_items(1 + @capacity * age / 24)
      if not @is_orderly { @report(nth_record(Int(newest[0].at) / 2 * 2 - 1)) }
    }
  }
}

// Every record is delivered, and the oldest 25 have been dropped.
fn full_yard(capacity: Int, is_orderly: Bool) -> Yard {
  var yard = Yard { capacity, now: today, is_orderly }
  for i in 0..25 + capacity {
    if i % capacity == 0 { _ = yard.state.deliver_all() }
    expect yard.report_next() == :stored
  }

  _ = yard.state.deliver_all()
  yard
}

type LongRun = List<Step<Burst>> where it.size <= 84
type ShortRun = List<Step<Burst>> where it.size <= 32

// The capacity stays as it is here, and the collector acknowledges everything or nothing. Otherwise
// a fresh report may also have to wait for a record that's spared.
test "old reports never keep out more than a hundredth of the capacity, and all get through" (
  room: Room,
  steps: LongRun,
) {
  set_time_limit(120s)
  var yard = full_yard(room.capacity, is_orderly: true)
  var caught_up_at = yard.confirmed.size
  for step in steps {
    before = yard.confirmed.size
    match step {
      :send(burst) => yard.send(burst)
      :upkeep(:arrive(_) | :lower_capacity) => continue
      :upkeep(upkeep) => yard.apply(upkeep, lower_to: room.capacity)
    }

    if step is :upkeep(:catch_up) { caught_up_at = before }
    if step is :send(:fresh(amount))
        and yard.confirmed.size - before < amount.count(room.capacity) {
      expect yard.confirmed.size - caught_up_at >= room.capacity - room.hundredth
    }

    for record in yard.confirmed.last_items(room.capacity - room.hundredth) {
      expect yard.state.has(record)
    }
  }

  for record in copy yard.confirmed[..25] {
    _ = yard.state.deliver_all()
    is_duplicate = yard.state.has(record)
    expect yard.report(record) == :stored
    expect is_duplicate or yard.state.deliver_all() == [record]
  }
}

// The stranger refills the 300 places for old reports after each batch.
test "during a flood of old reports, a fresh one goes out within 32 batches, and old ones go too" {
  (capacity, now) = (30_000, 1_000_000)
  batches_before = each(0, 1, 30, 31)
  fresh_per_batch = each(0, 2)
  var state = with_batches(batches_before)
  for at in 100_000..100_500 {
    expect state.receive(hot(at), now, capacity).outcome == :stored
  }

  _ = state.deliver_all()
  expect state.shrink_toward(499) is not none

  // With memory short, each takes a place.
  var next_old = 1_000, sent = List<Record>()
  for round in 0..32 {
    while state.receive(hot(next_old), now, capacity, true).outcome is :stored { next_old += 1 }
    for i in 0..if round == 0 { 1 } else { fresh_per_batch } {
      expect state.receive(hot(200_000 + 2 * round + i), now, capacity, true).outcome == :stored
    }

    state.seal_batch(7)
    for batch in state.batches.all().values() { sent.extend(batch.records) }
    state.acknowledge(ack(7, 0, u64.max_value()))
  }

  expect sent.has(hot(200_000))
  expect sent.has(hot(1_000)) and sent.count(record => record.at < 100_000) >= 31 * 100
}

const today = 1_000_000

// A hot reading from this many seconds before `today`.
fn ago(seconds: Int, pile: Pile = 1) -> Record { Record { ..hot(today - seconds), pile } }

fn State.seal_all(edit self) {
  while @next_batch_size() > 0 { @seal_batch(7) }
}

// The replay is at the front of the line for the first batch after the outage. If that's a 32nd
// batch, it takes the newest records.
test "a replay during an outage takes no pass away, wherever the batch numbers stand" {
  set_time_limit(120s)
  has_replay = each(true, false)
  last_batch = each(101, 126, 127, 128)
  capacity = 10_000
  hour = Policy { threshold: 550, required: 3600, max_gap: 1800 }
  var state = State {}, at_office = List<Record>()
  for i in 0..capacity + last_batch - 100 {
    expect state.receive(ago(200_000 - i, 9), today, capacity).outcome == :stored
    if i >= capacity - 1 { _ = state.deliver_all() }
  }

  expect state.last_batch_number == u64(last_batch)
  for seconds in reverse 10_002..=20_000 {
    if has_replay and seconds == 20_000 - 32 {
      expect state.receive(ago(200_000, 9), today, capacity).outcome == :stored
    }

    expect state.receive(ago(seconds), today, capacity).outcome == :stored
    state.seal_batch(7)
  }

  expect state.credit(1, hour, today).longest == 9998 and state.history(1, hour, today).has_passed
  for _ in 0..2 {
    for batch in state.batches.all().values() { at_office.extend(batch.records) }
    state.acknowledge(ack(7, 0, u64.max_value()))
    state.seal_all()
  }

  var refused = List<Record>()
  for seconds in reverse 6802..10_002 {
    if state.receive(ago(seconds), today, capacity).outcome == :full { refused.push(ago(seconds)) }
  }

  expect has_replay or refused.is_empty()
  at_office.extend(state.deliver_all())
  for record in refused {
    expect state.receive(record, today, capacity).outcome == :stored
  }

  at_office.extend(state.deliver_all())

  expect state.credit(1, hour, today) == Credit { current: 0, longest: 9999, is_met: true }
  expect state.cutoffs_of(1).latest_drop() == today - 16_802
  expect state.history(1, hour, today).has_passed
  expect at_office.filter(record => record.pile == 1).sorted_by(record => record.at)
    == List.filled_by(13_199, i => ago(20_000 - i))
}

// Late reports and lost batches can cost records by themselves. So a run either has none, or has a
// stranger who sends old reports whenever the collector has caught up.
test "whenever old reports come, all but a hundredth of the capacity count for the newest records" (
  room: Room,
  is_orderly: Bool,
  batches_before: Small,
  steps: ShortRun,
) {
  set_time_limit(120s)
  var yard = full_yard(room.capacity, is_orderly)
  yard.state.last_batch_number = 63 - u64(batches_before % 3)
  for step in steps {
    if not is_orderly and yard.state.unacknowledged_count() == 0 {
      dropped = yard.confirmed.find_where(record => not yard.state.has(record))
        else panic("some are always dropped")
      for record in copy yard.confirmed[dropped..dropped + 2] { yard.report(record) }
    }

    match step {
      :send(burst) => yard.send(burst)
      :upkeep(upkeep) => yard.apply(upkeep, lower_to: max(yard.capacity * 2 / 3, 3))
    }

    for record in yard.confirmed.last_items(yard.capacity - yard.capacity.ceil_div(100)) {
      expect yard.state.has(record)
        and record.at > (yard.state.cutoffs_of(record.pile).latest_drop() else 0)
    }
  }
}

// The first pile's reading is late, and dropping its next one makes it look like an old report.
test "with no old report, the newest records never go out ahead of the rest" {
  var state = State {}
  expect state.receive(ago(900, 9), today, 200).outcome == :stored
  _ = state.deliver_all()
  state.last_batch_number = 31
  records = [ago(901, 9)] + List.filled_by(199, i => ago(200 - i))
  for record in records { expect state.receive(record, today, 200).outcome == :stored }
  expect state.deliver_all() == records
}

// Pile 9's first reading has been dropped, and its next 999 are delivered. Ten replays are in line.
fn with_replays() -> State {
  var state = State {}
  for i in 0..1000 {
    expect state.receive(ago(5000 - i, 9), today, 1000).outcome == :stored
  }

  _ = state.deliver_all()
  expect state.shrink_toward(999) is not none
  for i in 0..10 {
    expect state.receive(ago(5000 + i, 9), today, 1000).outcome == :stored
  }

  state
}

test "old reports in line don't keep a lower capacity from dropping the oldest of the rest" {
  var state = with_replays()
  while state.shrink_toward(500) is not none {}
  expect state.records.size() == 505
  expect state.cutoffs_of(9).latest_drop() == today - 4496
}

test "a record is spared after an old report only until the collector has caught up" {
  has_caught_up = each(true, false)
  var state = with_replays()
  if has_caught_up { _ = state.deliver_all() }

  // These are earlier than any delivered record, but aren't old, since their pile has lost none.
  outcomes = List.filled_by(20, i => state.receive(ago(9000 - i), today, 1000).outcome)
  expect outcomes.count(outcome => outcome == :stored) == if has_caught_up { 20 } else { 0 }
}

test "sparing lasts from when an old report is stored until the collector has caught up" {
  expect not State {}.is_sparing() and not with_batches(1).is_sparing()

  var state = with_replays()
  expect state.is_sparing()
  _ = state.deliver_all()
  expect not state.is_sparing()
  expect state.receive(ago(0), today, 1000).outcome == :stored and not state.is_sparing()
}

// With no replay, the late one would take the place of the reading at 40, and all three would
// count.
test "after a replay, a late reading waits rather than cut itself off with a newer one" {
  var state = State {}
  for seconds in [50, 40, 20, 10] {
    expect state.receive(ago(seconds), today, 3).outcome == :stored
    _ = state.deliver_all()
  }

  expect state.receive(ago(50), today, 3).outcome == :stored
  expect state.receive(ago(30), today, 3).outcome == :full
  _ = state.deliver_all()
  expect state.receive(ago(30), today, 3).outcome == :stored
  expect state.cutoffs_of(1).latest_drop() == today - 40
}

// What has become of the reports, kept in plain lists.
type Ledger {
  kept: List<Record> = [],
  owed: List<Record> = [],
  dropped: List<Record> = [],
  has_had_old: Bool = false,  // since the collector last had everything
}

fn Ledger.is_old(self, record: Record) -> Bool {
  @dropped.any(gone => gone.pile == record.pile and record.at <= gone.at)
}

// After an old report, a record can go only if it leaves all but a hundredth of the capacity as
// new.
fn Ledger.can_drop(self, record: Record, incoming: Record, capacity: Int) -> Bool {
  as_new = (@kept + [incoming]).count(other => other != record and other.at >= record.at)
  not @owed.has(record) and (not @has_had_old or as_new >= capacity - capacity.ceil_div(100))
}

fn Ledger.outcome(self, record: Record, capacity: Int) -> Outcome {
  if @kept.has(record) { return :stored }
  has_place = @kept.size < capacity or @kept.any(kept => @can_drop(kept, record, capacity))
  if not has_place or (@is_old(record) and 100 * @owed.size >= capacity) { :full } else { :stored }
}

test "a report is refused just when nothing can go, or it's old and enough are unacknowledged" (
  steps: List<Step<Report>>,
  middle: Pile,
  is_raised_again: Bool,
) {
  var yard = Yard { capacity: 3, now: 12 }, ledger = Ledger {}
  for step in steps {
    match step {
      :send(report) => {
        record = report.record(middle)
        expected = ledger.outcome(record, yard.capacity)
        expect yard.report(record) == expected
        if expected == :full {
          expect ledger.kept.all(kept => yard.state.has(kept))
        } else if not ledger.kept.has(record) {
          ledger.kept.push(record)
          ledger.owed.push(record)
          if ledger.is_old(record) { ledger.has_had_old = true }
        }
      }
      :upkeep(upkeep) => {
        arrived = yard.apply(upkeep, lower_to: 2)
        ledger.owed.retain(record => not arrived.has(record))
        expect upkeep is not :catch_up or ledger.owed.is_empty()
        if ledger.owed.is_empty() { ledger.has_had_old = false }
        if upkeep is :lower_capacity and is_raised_again { yard.capacity = 101 }
      }
    }

    expect yard.state.is_sparing() == ledger.has_had_old
    ledger.dropped.extend(ledger.kept.filter(kept => not yard.state.has(kept)))
    ledger.kept.retain(kept => yard.state.has(kept))
  }
}

// ## Histories

// So little is required that drawn piles often pass.
fn lenient(turn_window: u32) -> Policy {
  Policy { ..policy, required: turn_window + 1, periods: 2, turn_window }
}

const turn_windows: List<u32> = [0, 1, 3]

// README.md's rules for a period, tried on every pair of seconds. It shares no code with the
// server.
fn model_period(
  records: [Record],
  start: Time,
  end: Time?,
  now: Int,
  required: Int,
) -> history.Period {
  repeats = records.filter(record => record.event is :turn and start < record.at < (end else 99))
  turned_at = repeats.map(record => record.at).max() else start
  inside = records.filter(record => turned_at < record.at < (end else 99) and not is_faulty(record))
  var longest: credit.Stretch? = none
  for first in 1..=now {
    for last in first..=now {
      if longest is some(best) and last - first <= best.last - best.first { continue }
      if stayed_hot(inside, first, last) {
        longest = credit.Stretch { first: u32(first), last: u32(last) }
      }
    }
  }

  best = longest
    else return history.Period { start, end, longest, is_met: false, ended_by: :no_stretch }
  later_cold = inside.filter(record => record.at > best.last and is_cold(record))
  ended_by: history.Ending = if later_cold.any(record => record.at - best.last <= 2) {
    :cold
  } else if end is some(turn) and turn - best.last <= 2 {
    :turn
  } else if end is none and now - best.last <= 2 and later_cold.is_empty() {
    :going
  } else {
    :silence
  }

  history.Period { start, end, longest, is_met: best.last - best.first >= required, ended_by }
}

// The records are those that are stored, including any from before the beginning.
fn model_history(
  records: [Record],
  pile: Pile,
  asked: Policy,
  now: Int,
  beginning: Time,
) -> History {
  turns = records.filter(record => record.pile == pile and record.event is :turn)
  mine = records.filter(record => record.pile == pile and record.at > beginning)
  var periods = List<history.Period>(), start = beginning
  for at in 1..=12 {
    is_repeat = turns.any(turn => 0 < at - turn.at <= asked.turn_window)
    if mine.any(record => record.event is :turn and record.at == at) and not is_repeat {
      periods.push(model_period(mine, start, u32(at), now, asked.required))
      start = u32(at)
    }
  }

  periods.push(model_period(mine, start, none, now, asked.required))
  var streak: Size = 0
  for to in 0..=periods.size {
    for from in 0..to {
      if periods[from..to].all(period => period.is_met) {
        streak = max(streak, periods[from..to].size)
      }
    }
  }

  History { count: periods.size, streak, has_passed: streak >= 2, listed: periods }
}

// What's reported for one second. Drawn reports alone are seldom hot for long enough to pass.
type Second = silent | hot | hotter | turned

fn windrow(seconds: [Second], pile: Pile) -> List<Record> {
  var reports = List<Report>()
  for at, second in seconds {
    match second {
      :silent => {}
      :hot => reports.push(:reading(u8(at), :hot))
      :hotter => reports.push(:reading(u8(at), :hotter))
      :turned => reports.push(:turn(u8(at)))
    }
  }

  reports.map(report => report.record(pile))
}

fn State.expect_agreement(self, pile: Pile, asked: Policy, now: Int) {
  answer = @credit(pile, asked, now)
  latest = @history(pile, asked, now).listed.last() else panic("there's always a period")
  expect credit.length_of(latest.longest) == answer.longest and latest.is_met == answer.is_met
}

test "a history matches the model and the credit, whatever the order of the reports" (
  seconds: [Second; 13],
  reports: List<Report>,
  middle: Pile,
  drawn_now: Small,
  drawn_since: Small,
) {
  records = windrow(seconds, middle) + reports.map(report => report.record(middle))
  var forward = State {}, backward_twice = State {}
  for record in records { expect forward.receive(record, 0, roomy).outcome == :stored }
  for record in (records + records).reversed() {
    expect backward_twice.receive(record, 0, roomy).outcome == :stored
  }

  for (now, since) in [(12, u32(0)), (Int(drawn_now), u32(0)), (12, u32(drawn_since))] {
    for pile in with_neighbors(middle) {
      for asked in turn_windows.map(lenient) {
        expected = model_history(records, pile, asked, now, since)
        expect forward.history(pile, asked, now, since) == expected
        expect backward_twice.history(pile, asked, now, since) == expected
        forward.expect_agreement(pile, asked, now)
      }
    }
  }
}

test "in a small store, a history begins after what's missing, and losing a record adds no streak" (
  seconds: [Second; 13],
  steps: List<Step<Report>>,
) {
  records = windrow(seconds, 1)
  var yard = Yard { capacity: max(records.size, 1), now: 12 }
  var turns = records.filter(record => record.event is :turn), dropped_through: Time = 0
  for record in records { expect yard.report(record) == :stored }
  policies = turn_windows.map(lenient)
  for step in steps {
    before = policies.map(asked => yard.state.history(1, asked, 12))
    var has_news = false
    match step {
      :send(report) => {
        record = report.record(1)
        has_news = yard.report(record) == :stored and record.pile == 1
        if report is :turn(_) { turns.push(record) }
      }
      :upkeep(upkeep) => yard.apply(upkeep, lower_to: max(yard.capacity - 1, 1))
    }

    for record in yard.confirmed {
      if record.pile == 1 and not yard.state.has(record) {
        dropped_through = max(dropped_through, record.at)
      }
    }

    var beginning = dropped_through
    if turns.max_by(turn => turn.at) is some(latest) and not yard.state.has(latest) {
      beginning = max(beginning, latest.at)
    }

    stored = yard.confirmed.filter(record => yard.state.has(record))
    for i, asked in policies {
      after = yard.state.history(1, asked, 12)
      expect after == model_history(stored, 1, asked, 12, beginning)
      expect has_news or after.streak <= before[i].streak
      yard.state.expect_agreement(1, asked, 12)
    }
  }
}

test "a turn at or before the beginning makes a repeat, behind readings or at second 0" {
  var state = State {}
  for record in windrow([:turned, :hot, :hot, :turned], 1) {
    expect state.receive(record, 12, roomy).outcome == :stored
  }

  since = u32(each(0..3))
  expect state.history(1, lenient(3), 12, since).count == 1
  expect state.history(1, lenient(2), 12, since).count == 2
}
