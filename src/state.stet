// The stored data, and the rules that every change to it has to follow.
import server/rules
import server/saved_state
import server/store
import ./credit { Credit, Policy, Sample, Seconds }
import ./history { History, Timeline }
import ./record { Ack, Batch, Key, Outcome, Pile, Record, Time }

// How far ahead of the server's clock a record may be dated, in seconds. Without a limit, one turn
// with a wrong year would keep its pile from ever getting credit.
const max_clock_lead = 60

// The most batches that may be unacknowledged at once. The other records wait for their turn.
const window = 32

const max_forgotten_at_once = 10_000  // This keeps one change small.

// How far a record has got on its way to the collector.
type Stage = waiting | batched | delivered

data RecordIndexes { by_stage: store.Index<(Text, Time)> }

RecordIndexes is store.Indexes<Key, Stage> {
  fn add_keys(edit self, key: Key, stage: Stage) { @by_stage.add((stage.name, key.1)) }
}

// A pile's readings count only if they're later than both of these, which start at 0.
pub data Cutoffs {
  turned_at: Time = 0,

  // The time of the latest record that was dropped to make room. That may have been a cold reading,
  // so no stretch may run across it.
  forgotten_through: Time = 0,

  // Whether that is 0 because a record dated second 0 was dropped, and not because none was.
  forgot_second_0: Bool = false,
}

pub fn Cutoffs.latest(self) -> Time { max(@turned_at, @forgotten_through) }

// Whether a record with this time, or a later one, was dropped to make room.
fn Cutoffs.has_forgotten_since(self, at: Time) -> Bool {
  at <= @forgotten_through and (@forgotten_through > 0 or @forgot_second_0)
}

// Moves each up to the one that refused reports make.
pub fn Cutoffs.including(self, refused: Cutoffs) -> Cutoffs {
  claim result.latest() == max(@latest(), refused.latest())

  Cutoffs {
    ..self,
    turned_at: max(@turned_at, refused.turned_at),
    forgotten_through: max(@forgotten_through, refused.forgotten_through),
  }
}

pub type State {
  records: store.Table<Key, Stage, store.InMemory, RecordIndexes> = store.Table(),
  cutoffs: store.Table<Pile, Cutoffs> = store.Table(),
  pub readonly batches: store.Table<u64, Batch> = store.Table(),  // the unacknowledged ones
  last_batch_number: u64 = 0,

  // Whether an old report has been stored since the last time that a record was stored with nothing
  // unacknowledged. It starts as true, since data from a version without it may have one in line.
  has_had_old_report: Bool = true,
}

pub State is store.Tables

pub const database = saved_state.Database<State>.new()

// A change that has begun gets this long to finish, even during a shutdown.
pub const save_timeout = 10s

// Saves any change but an ack, and returns once it's synced to disk.
pub fn change<T: Copy + Owned>(make_edit: saved_state.Edit<State, T>) -> T {
  claim if succeeds {
    any saved_state.Database<State>.change<T>(_, _) returned saved { identical(saved, result) }
  }

  database.change(
    rules.no_caller(),
    (state, tx) => edit_keeping_batches(edit state, edit tx, make_edit),
  )
}

fn edit_keeping_batches<T: Copy + Owned>(
  edit state: State,
  edit tx: saved_state.Tx,
  make_edit: saved_state.Edit<State, T>,
) -> T {
  // Only an ack drops a batch. This isn't in `State.rules`, which can't see what made a change.
  claim every number: u64 {
    (old state).batches.row(number) is none or state.batches.row(number) is not none
  }

  make_edit(edit state, edit tx)
}

// This is the only way that a batch is dropped, and so that a record is marked as delivered.
pub fn save_ack(ack: Ack) {
  // One change drops one batch, so it goes on until the ack names no more.
  claim if succeeds {
    last saved_state.Database<State>.change<Bool>(_, _) returned false
  }

  loop {
    has_dropped = database.change(rules.no_caller(), (state, tx) => {
      // It goes by this ack, and no other.
      claim every number: u64 {
        state.batches.row(number) == (old state).batches.row(number)
          or (old state).is_named_by(ack, number)
      }

      claim if succeeds and not result {
        every number: u64 { not state.is_named_by(ack, number) }
      }

      // Acks are what make room, so they have to be saved when there's none.
      claim saved_state.Tx.allow_when_full called

      tx.allow_when_full()
      state.acknowledge_one(ack) is not none
    })

    if not has_dropped { return }
  }
}

pub State is saved_state.Stored {
  // This runs after every change, and nothing is saved if a rule is broken.
  fn rules(before: State, after: State, edit tx: saved_state.Tx) {
    only_delivered_go = after.records.all_changes(
      before.records,
      (_, was, now) => now is not none or was == :delivered,
    )
    kept_records = tx.keeps_rule("a record is kept until it's delivered", only_delivered_go)
    proved require kept_records

    batches_are_fixed = after.batches.all_changes(
      before.batches,
      (number, _, now) => now is none
        or before.last_batch_number < number <= after.last_batch_number,
    )
    kept_batches = tx.keeps_rule(
      "a batch never changes, and its number is never used again",
      batches_are_fixed and after.last_batch_number >= before.last_batch_number,
    )
    proved require kept_batches

    cutoffs_advance = after.cutoffs.all_changes(
      before.cutoffs,
      (_, was, now) => now is some(later)
        and later.turned_at >= (was?.turned_at else 0)
        and later.forgotten_through >= (was?.forgotten_through else 0),
    )
    kept_cutoffs = tx.keeps_rule("a late report never undoes a turn", cutoffs_advance)
    proved require kept_cutoffs

    cutoffs_keep_up = after.records.all_changes(before.records, (key, _, now) => {
      (pile, at, is_turn, _, _) = key
      match now {
        none => after.cutoffs_of(pile).forgotten_through >= at
        some(:waiting) if is_turn => after.cutoffs_of(pile).turned_at >= at
        else => true
      }
    })

    kept_up = tx.keeps_rule("credit never runs across a turn or a dropped record", cutoffs_keep_up)
    proved require kept_up

    // These read whole tables, so they're only proved, and never run.
    if not tx.skips_proof {
      proved require forgets_exactly(before, after)
      proved require moves_one_batch(before, after)
      proved require if before.is_valid() { after.is_valid() }
      proved require if before.is_valid() { moves_forward(before, after) }
    }
  }
}

// ## What every change is proved to keep

// What's true of every state that the server can reach.
spec fn State.is_valid(self) -> Bool {
  @has_only_records()
    and @strands_nothing()
    and @resends_nothing()
    and @knows_its_turns()
    and every number: u64 {
      @batches.row(number) is none or 1 <= number <= @last_batch_number
    }
}

pub proof fn new_state_is_valid() { claim State {}.is_valid() }

// Once there's no batch left to send or to make, every record has been delivered.
pub proof fn an_idle_server_owes_nothing(state: State, record: Record) {
  require state.is_valid(), state.batches.size() == 0, state.next_batch_size() == 0

  claim state.records.row(record.key()) is some(:delivered) | none
}

// No stretch at heat that gets credit begins before a stored turn, whichever was reported first.
pub proof fn a_turn_restarts_credit(state: State, turn: Record, policy: Policy, now: Int) {
  require state.is_valid(), turn.event is :turn, state.has(turn)

  spec answer = state.credit(turn.pile, policy, now)
  claim every length in [answer.current, answer.longest] { length == 0 or length < now - turn.at }
}

// Each row is a record's, so that record's ack will find it.
spec fn State.has_only_records(self) -> Bool {
  every key: Key {
    @records.row(key) is none or Record.from_key(key).key() == key
  }
}

// A record that has stopped waiting and isn't delivered is in an unacknowledged batch.
spec fn State.strands_nothing(self) -> Bool {
  every key: Key {
    if @records.row(key) == :batched {
      any number: u64 { @is_in_batch(key, number) }
    }
  }
}

// An unacknowledged batch has no record that's waiting, delivered or in another batch.
spec fn State.resends_nothing(self) -> Bool {
  (every key: Key, number: u64 {
    if @is_in_batch(key, number) { @records.row(key) == :batched }
  })
    and every key: Key, number: u64, other: u64 {
      if @is_in_batch(key, number) and @is_in_batch(key, other) { number == other }
    }
}

// No stored turn is later than its pile's `turned_at`.
spec fn State.knows_its_turns(self) -> Bool {
  every key: Key {
    if key.2 and @records.row(key) is not none { @turned_at(key.0) >= key.1 }
  }
}

// A record is marked as delivered just when its batch is dropped, and never goes back a stage.
spec fn moves_forward(before: State, after: State) -> Bool {
  every key: Key {
    if any number: u64 {
      before.is_in_batch(key, number) and after.batches.row(number) is none
    } {
      after.records.row(key) == :delivered
    } else {
      match before.records.row(key) {
        none => after.records.row(key) != :delivered
        some(:waiting) => after.records.row(key) is some(:waiting | :batched)
        some(:batched) => after.records.row(key) == :batched
        some(:delivered) => after.records.row(key) is some(:delivered) | none
      }
    }
  }
}

// A change makes or drops at most one batch. It holds what it edits in memory until it's saved, and
// forwarding has to go on when there's little left.
spec fn moves_one_batch(before: State, after: State) -> Bool {
  every number: u64, other: u64 {
    number == other
      or after.batches.row(number) == before.batches.row(number)
      or after.batches.row(other) == before.batches.row(other)
  }
}

spec fn State.turned_at(self, pile: Pile) -> Int { @cutoffs.row(pile)?.turned_at else 0 }

spec fn State.forgotten_through(self, pile: Pile) -> Int {
  @cutoffs.row(pile)?.forgotten_through else 0
}

// The same, except that it's -1 for a pile that has had no record dropped.
spec fn State.dropped_through(self, pile: Pile) -> Int {
  if @forgotten_through(pile) > 0 or @cutoffs.row(pile)?.forgot_second_0 == true {
    @forgotten_through(pile)
  } else {
    -1
  }
}

spec fn is_dropped(before: State, after: State, key: Key) -> Bool {
  before.records.row(key) is not none and after.records.row(key) is none
}

// This is the time of the latest record that was dropped, and none just if no record was.
spec fn is_latest_drop(before: State, after: State, time: Time?) -> Bool {
  (every key: Key {
    if is_dropped(before, after, key) { time is some(at) and key.1 <= at }
  }) and (time is none or any key: Key { is_dropped(before, after, key) and key.1 == time })
}

// Each pile's `forgotten_through` has moved up to its latest dropped record, and no further.
spec fn forgets_exactly(before: State, after: State) -> Bool {
  (every key: Key {
    if is_dropped(before, after, key) { after.dropped_through(key.0) >= key.1 }
  })
    and every pile: Pile {
      after.dropped_through(pile) >= before.dropped_through(pile)
        and (after.dropped_through(pile) == before.dropped_through(pile) or any key: Key {
          is_dropped(before, after, key) and key.0 == pile and key.1 == after.dropped_through(pile)
        })
    }
}

// ## Reports

pub fn State.has(self, record: Record) -> Bool { @records.has(record.key()) }

pub fn is_too_far_ahead(record: Record, now: Int) -> Bool { Int(record.at) - max_clock_lead > now }

// The index counts these without visiting them, so a flood of old reports costs little.
fn State.unacknowledged_count(self) -> Int {
  // The store doesn't tell a proof what an index counts.
  tested claim result == @records.all().values().count(stage => stage is not :delivered)

  @records.size() - @records.all_by(it => it.by_stage).under(Stage.delivered.name).count()
}

// How many newer records old reports may cost.
fn hundredth_of(capacity: Int) -> Int { capacity.ceil_div(100) }

// A report is old if it's no later than a dropped record of its pile. It may be a probe's backlog,
// or a stranger's replay, and nothing tells them apart. So old ones get in a few at a time, and as
// they're acknowledged they become the oldest delivered records, whose places the next ones take.
fn State.is_old(self, key: Key) -> Bool { @cutoffs_of(key.0).has_forgotten_since(key.1) }

// `dropped_at` is the time of the record that made way for this one, if any did.
pub data Added { outcome: Outcome, dropped_at: Time? = none }

// Stores a record, unless it's a duplicate or is held back. If there are already `capacity`
// records, or memory is short, it takes the place of the oldest delivered one, unless that's
// spared.
pub fn State.add(
  edit self,
  record: Record,
  now: Int,
  capacity: Int,
  is_memory_short: Bool = false,
) -> Added {
  spec is_new = (old @records).row(record.key()) is none
  spec is_timely = record.at <= now + max_clock_lead
  spec has_room = (old @records).size() < capacity and not is_memory_short
  spec was_old = record.at <= (old self).dropped_through(record.pile)
  spec has_to_wait = was_old and 100 * (old self).unacknowledged_count() >= capacity

  // A record is confirmed only if it's here, and a new one is then on its way to the collector.
  claim (result.outcome is :stored) == (@records.row(record.key()) is not none)
  claim if is_new and result.outcome is :stored { @records.row(record.key()) == :waiting }
  claim if is_timely and has_room and not has_to_wait { result.outcome is :stored }

  claim if (old self).is_valid() { @is_valid() }

  // It's refused only for the reason that's given, and a duplicate changes nothing.
  claim (result.outcome is :future) == (is_new and not is_timely)
  claim result.outcome is not :try_again
  claim (result.outcome is :full)
    == (is_new
      and is_timely
      and (has_to_wait or (not has_room and (old self).has_no_place_for(record, capacity))))

  claim if not is_new or not is_timely { identical(self, old self) }

  // Records are spared from when an old report is stored until the collector has caught up.
  claim @has_had_old_report
    == if is_new and result.outcome is :stored {
      was_old or (old @has_had_old_report and (old self).unacknowledged_count() > 0)
    } else {
      old @has_had_old_report
    }

  claim if result.dropped_at is some(at) { not (old self).spares(at, capacity, record.at) }

  // A turn moves its own pile's `turned_at` up to its own time, and nothing else moves that.
  claim every pile: Pile {
    @turned_at(pile)
      == if is_new and is_timely and record.event is :turn and pile == record.pile {
        max((old self).turned_at(pile), record.at)
      } else {
        (old self).turned_at(pile)
      }
  }

  // No other record is added, and one is dropped only if its place is needed.
  claim every key: Key {
    key == record.key()
      or @records.row(key) == (old @records).row(key)
      or is_dropped(old self, self, key)
  }

  claim @records.size()
    == (old @records).size() + if is_new and result.outcome is :stored and has_room { 1 } else { 0 }
  claim if result.outcome is not :stored or has_room {
    every key: Key { not is_dropped(old self, self, key) }
  }

  claim is_latest_drop(old self, self, result.dropped_at)

  if @has(record) { return Added { outcome: :stored } }
  if is_too_far_ahead(record, now) { return Added { outcome: :future } }

  // The pile's old credit has to go even if there's no room for the report.
  if record.event is :turn { @note_turn(record.pile, record.at) }
  is_old = @is_old(record.key())
  if is_old and @unacknowledged_count() >= hundredth_of(capacity) {
    return Added { outcome: :full }
  }

  has_had_old_report = is_old or (@has_had_old_report and @unacknowledged_count() > 0)
  var dropped_at: Time? = none
  if is_memory_short or @records.size() >= capacity {
    dropped_at = @forget_delivered(1, capacity, record.at)
    if dropped_at is none { return Added { outcome: :full } }
  }

  @has_had_old_report = has_had_old_report
  @records.insert(record.key(), :waiting)
  Added { outcome: :stored, dropped_at }
}

fn State.note_turn(edit self, pile: Pile, at: Time) {
  cutoffs = @cutoffs_of(pile)
  if at > cutoffs.turned_at { @cutoffs.put(pile, Cutoffs { ..cutoffs, turned_at: at }) }
}

// ## Making room

// How many records at a stage are dated before this time. The index counts them without a visit.
fn State.count_before(self, stage: Stage, at: Time) -> Int {
  tested claim result == @records.all().to_list().count(((key, its)) => its == stage and key.1 < at)

  @records.all_by(it => it.by_stage).under(stage.name).before((stage.name, at)).count()
}

// Whether the oldest delivered record, which has this time, has to stay for now. Old reports change
// the order in which records are delivered, so it may be one of the newest of all, and dropping it
// would cut off every earlier record of its pile. So after one, all but a hundredth of the places
// have to be left with records that are at least as new. `incoming` is the time of any record that
// would take its place.
fn State.spares(self, at: Time, capacity: Int, incoming: Time?) -> Bool {
  if not @has_had_old_report { return false }
  as_new = @records.size() - @count_before(:waiting, at) - @count_before(:batched, at)
  left = if incoming is some(time) and time >= at { as_new } else { as_new - 1 }
  left < min(@records.size(), capacity) - hundredth_of(capacity)
}

// No record is delivered, or the oldest that is has to stay.
spec fn State.has_no_place_for(self, record: Record, capacity: Int) -> Bool {
  (every key: Key { @records.row(key) != :delivered })
    or any key in @oldest(:delivered, 1) { @spares(key.1, capacity, record.at) }
}

// Drops up to `count` of the oldest delivered records, and returns the time of the latest. It stops
// at one that's spared.
fn State.forget_delivered(edit self, count: Int, capacity: Int, incoming: Time?) -> Time? {
  claim forgets_exactly(old self, self)
  claim is_latest_drop(old self, self, result)
  claim (old @records).size() - @records.size() <= max(count, 0)
  claim if result is not none { @records.size() < (old @records).size() }
  claim if count > 0 and result is none {
    every key in (old self).oldest(:delivered, count).first_items(1) {
      (old self).spares(key.1, capacity, incoming)
    }
  }

  claim if result is none { identical(self, old self) }
  claim every pile: Pile { @turned_at(pile) == (old self).turned_at(pile) }
  claim every key: Key {
    @records.row(key) == (old @records).row(key)
      or ((old @records).row(key) == :delivered and @records.row(key) is none)
  }

  keys = @oldest(:delivered, count)
  var latest: Time? = none
  for done, key in keys {
    invariant (latest is none) == (done == 0)
    invariant if done == 0 { identical(self, old self) }

    invariant min(done, 1) <= (old @records).size() - @records.size() <= done

    Record { pile, at, .. } = Record.from_key(key)
    if @spares(at, capacity, incoming) { break }
    cutoffs = @cutoffs_of(pile)
    if not cutoffs.has_forgotten_since(at) {
      @cutoffs.put(pile, Cutoffs { ..cutoffs, forgotten_through: at, forgot_second_0: at == 0 })
    }

    @records.remove(key)
    latest = max(at, latest else 0)
  }

  latest
}

// Drops some of the delivered records that are over a capacity which has been lowered. Returns the
// time of the latest, or none if there are no more to drop.
pub fn State.shrink_toward(edit self, capacity: Int) -> Time? {
  claim is_latest_drop(old self, self, result)
  claim if (old self).is_valid() { @is_valid() }

  // It goes on until the capacity is met or nothing more can go, and no further.
  claim @records.size() >= min((old @records).size(), capacity)
  claim if result is not none { @records.size() < (old @records).size() }
  claim result is not none
    or @records.size() <= capacity
    or (every key: Key { @records.row(key) != :delivered })
    or any key: Key {
      @records.row(key) == :delivered and @spares(key.1, capacity, none)
    }

  claim every pile: Pile { @turned_at(pile) == (old self).turned_at(pile) }

  excess = @records.size() - capacity
  if excess <= 0 { return none }
  @forget_delivered(min(excess, max_forgotten_at_once), capacity, none)
}

// ## Batches

// Returns up to `count` of the oldest records at a stage.
fn State.oldest(self, stage: Stage, count: Int) -> List<Key> {
  claim result.size <= max(count, 0)
  claim every key in result { @records.row(key) == stage }
  claim every key: Key {
    if @records.row(key) == stage {
      result.has(key) or result.size >= min(count, max_forgotten_at_once)
    }
  }

  @records.all_by(it => it.by_stage).under(stage.name).limit(count).keys()
}

// Returns how many records a new batch would get, which is 0 while the window is full.
pub fn State.next_batch_size(self) -> Size {
  claim (result > 0)
    == (@batches.size() < window and any key: Key { @records.row(key) == :waiting })

  if @batches.size() >= window { 0 } else { @oldest(:waiting, record.max_batch_size).size }
}

// Returns the records for the next batch, which are usually the oldest that are waiting. But a
// flood of old reports could fill every batch, so once in each window they give way to the newest.
// That's done only while `spares` keeps the newest from being dropped first.
fn State.next_batch_keys(self) -> List<Key> {
  claim result.size <= record.max_batch_size
  claim every key in result { @records.row(key) == :waiting }
  claim every key: Key {
    if @records.row(key) == :waiting { result.has(key) or result.size == record.max_batch_size }
  }

  oldest = @oldest(:waiting, record.max_batch_size)
  gives_way = @has_had_old_report
    and @last_batch_number % window == window - 1
    and oldest.any(key => @is_old(key))
  if not gives_way { return oldest }

  waiting = @records.all_by(it => it.by_stage).under(Stage.waiting.name)
  waiting.reversed().limit(record.max_batch_size).keys().reversed()
}

// Puts waiting records in a new batch, if there are any and the window has room.
pub fn State.seal_batch(edit self, epoch: u64) {
  spec number = old @last_batch_number + 1
  spec is_due = (old @batches).size() < window
    and any key: Key { (old @records).row(key) == :waiting }

  claim if (old self).is_valid() { @is_valid() }

  // It makes one batch if it can, and otherwise changes nothing.
  claim if is_due {
    @last_batch_number == number
      and @batches.row(@last_batch_number)?.epoch == epoch
      and (old @batches).row(@last_batch_number) is none
      and @batches.differs_only_at(old @batches, @last_batch_number)
  } else {
    identical(self, old self)
  }

  // A record stops waiting only by going into the new batch.
  claim every key: Key {
    @records.row(key) == (old @records).row(key)
      or ((old @records).row(key) == :waiting
        and @records.row(key) == :batched
        and @batches.row(@last_batch_number) is some(batch)
        and batch.records.has(Record.from_key(key)))
  }

  // The batch has no other records, and leaves one waiting only if it's full.
  claim if is_due and @batches.row(@last_batch_number) is some(batch) {
    (every record in batch.records {
      any key: Key {
        record == Record.from_key(key)
          and (old @records).row(key) == :waiting
          and @records.row(key) == :batched
      }
    })
      and (batch.records.size == record.max_batch_size
        or every key: Key { @records.row(key) != :waiting })
  }

  if @next_batch_size() == 0 { return }
  keys = @next_batch_keys()
  for done, key in keys {
    invariant every other: Key {
      @records.row(other)
        == if keys[..done].has(other) { some(Stage.batched) } else { (old @records).row(other) }
    }

    @records.put(key, :batched)
  }

  @last_batch_number += 1
  @batches.insert(@last_batch_number, Batch { epoch, records: keys.map(Record.from_key) })
}

spec fn State.is_in_batch(self, key: Key, number: u64) -> Bool {
  @batches.row(number) is some(batch) and batch.records.any(record => record.key() == key)
}

spec fn State.is_named_by(self, ack: Ack, number: u64) -> Bool {
  @batches.row(number)?.epoch == ack.epoch
    and ack.ranges.any(range => range.first <= number <= range.last)
}

// Drops one of the batches that the ack names, and returns its number. An ack may be late or
// repeated, so it's no fault if none of them is here.
fn State.acknowledge_one(edit self, ack: Ack) -> u64? {
  claim if (old self).is_valid() { @is_valid() }

  // Just that batch is dropped, and the rest stay as they were.
  claim match result {
    some(number) => (old self).is_named_by(ack, number)
      and @batches.row(number) is none
      and @batches.differs_only_at(old @batches, number)
    none => identical(self, old self) and every number: u64 { not @is_named_by(ack, number) }
  }

  // Every record in it is marked as delivered, and no other record changes.
  claim every key: Key {
    @records.row(key)
      == if result is some(number) and (old self).is_in_batch(key, number) {
        some(Stage.delivered)
      } else {
        (old @records).row(key)
      }
  }

  numbers = @batches.all().keys()
  for number in numbers {
    if @batches.get(number) is some(batch) and ack.covers(number, batch) {
      @mark_delivered(batch.records)
      @batches.remove(number)
      return number
    }
  }

  none
}

fn State.mark_delivered(edit self, records: [Record]) {
  claim every key: Key {
    @records.row(key)
      == if records.any(record => record.key() == key) {
        some(Stage.delivered)
      } else {
        (old @records).row(key)
      }
  }

  for record in records { @records.put(record.key(), :delivered) }
}

// ## Credit

pub fn State.cutoffs_of(self, pile: Pile) -> Cutoffs {
  claim result.turned_at == @turned_at(pile)
    and result.forgotten_through == @forgotten_through(pile)

  @cutoffs.get(pile) else Cutoffs {}
}

// Whether this is the key of a stored reading of the pile that isn't a probe's fault. Its time is
// then `key.1`, and its temperature is `key.3`.
spec fn State.has_reading(self, pile: Pile, key: Key) -> Bool {
  @records.row(key) is not none and key.0 == pile and not key.2 and key.3 <= 1_000
}

// Whether this time is later than the pile's turn, and than any record of it that was dropped.
spec fn State.is_past_cutoffs(self, pile: Pile, at: Int) -> Bool {
  at > @turned_at(pile) and at > @forgotten_through(pile)
}

// By what's stored, the pile was at heat from one of its readings to another: it hasn't been turned
// since, none in that time was cold, and each was followed by a later one soon enough.
spec fn State.shows_heat(self, pile: Pile, policy: Policy, first: Int, last: Int) -> Bool {
  @is_past_cutoffs(pile, first)
    and first <= last
    and (any key: Key { @has_reading(pile, key) and key.1 == first })
    and (any key: Key { @has_reading(pile, key) and key.1 == last })
    and every key: Key {
      if @has_reading(pile, key) {
        (if first <= key.1 <= last { key.3 >= policy.threshold })
          and (if first <= key.1 < last {
            any next: Key {
              @has_reading(pile, next) and key.1 < next.1 <= key.1 + policy.max_gap
            }
          })
      }
    }
}

// Since its reading at `last`, the pile hasn't been cold, or silent for too long.
spec fn State.shows_no_break(self, pile: Pile, policy: Policy, last: Int, now: Int) -> Bool {
  now - last <= policy.max_gap and every key: Key {
    if @has_reading(pile, key) and key.1 > last { key.3 >= policy.threshold }
  }
}

// Credit is never stored, so it can't depend on the order of the reports, or on an earlier policy.
// It counts only the readings that are later than `after`, as well as the pile's stored cutoffs.
pub fn State.credit(self, pile: Pile, policy: Policy, now: Int, after: Time = 0) -> Credit {
  // Credit is only given for time that this pile's stored readings show it stayed hot.
  claim result.longest == 0 or any last: Int {
    last <= now
      and last - result.longest > after
      and @shows_heat(pile, policy, last - result.longest, last)
  }

  claim result.current == 0 or any last: Int {
    last <= now
      and last - result.current > after
      and @shows_heat(pile, policy, last - result.current, last)
      and @shows_no_break(pile, policy, last, now)
  }

  // It's given for all of that time.
  claim every first: Int, last: Int {
    if after < first and last <= now and @shows_heat(pile, policy, first, last) {
      last - first <= result.longest
        and (if @shows_no_break(pile, policy, last, now) { last - first <= result.current })
    }
  }

  claim result.is_met == (result.longest >= policy.required)

  // Whatever is stored, a pile's credit is less than the time since it was turned.
  claim every length in [result.current, result.longest] {
    length == 0 or length < now - @turned_at(pile)
  }

  // Nor does it reach back across a dropped record, which may have been a cold reading.
  claim every length in [result.current, result.longest] {
    length == 0 or length < now - @forgotten_through(pile)
  }

  samples = @timeline_of(pile, max(@cutoffs_of(pile).latest(), after)).samples
  prove every first: Int, last: Int {
    credit.stayed_hot(samples, policy, first, last)
      == (after < first and @shows_heat(pile, policy, first, last))
  } by {
    same_heat(self, pile, after, samples, policy, first, last)
  }

  prove every last: Int {
    if after < last and @is_past_cutoffs(pile, last) {
      credit.is_still_hot(samples, policy, last, now) == @shows_no_break(pile, policy, last, now)
    }
  }

  credit.assess(samples, policy, now)
}

// Whatever else a change does, such as dropping records to make room, or storing a duplicate, a
// turn, or a cold or faulty reading, a pile's credit goes up only if it has a new hot reading.
pub proof fn only_heat_adds_credit(
  before: State,
  after: State,
  pile: Pile,
  policy: Policy,
  now: Int,
) {
  // `State.rules` proves these two of every change.
  require forgets_exactly(before, after), after.turned_at(pile) >= before.turned_at(pile)
  require every key: Key {
    if after.has_reading(pile, key) and key.3 >= policy.threshold { before.has_reading(pile, key) }
  }

  claim after.credit(pile, policy, now).longest <= before.credit(pile, policy, now).longest
  claim after.credit(pile, policy, now).current <= before.credit(pile, policy, now).current

  prove every first: Int, last: Int {
    if after.shows_heat(pile, policy, first, last) { before.shows_heat(pile, policy, first, last) }
  }

  prove every last: Int {
    if after.is_past_cutoffs(pile, last) and after.shows_no_break(pile, policy, last, now) {
      before.shows_no_break(pile, policy, last, now)
    }
  }
}

// Readings above 100 degrees make no difference to a pile's credit, either way.
pub proof fn faults_count_for_nothing(
  one: State,
  other: State,
  pile: Pile,
  policy: Policy,
  now: Int,
  after: Time,
) {
  require one.cutoffs.row(pile) == other.cutoffs.row(pile)
  require every key: Key {
    key.3 > 1_000 or one.records.row(key) == other.records.row(key)
  }

  claim one.credit(pile, policy, now, after) == other.credit(pile, policy, now, after)

  prove every first: Int, last: Int {
    one.shows_heat(pile, policy, first, last) == other.shows_heat(pile, policy, first, last)
  }

  prove every last: Int {
    one.shows_no_break(pile, policy, last, now) == other.shows_no_break(pile, policy, last, now)
  }
}

proof fn same_heat(
  state: State,
  pile: Pile,
  after: Time,
  samples: [Sample],
  policy: Policy,
  first: Int,
  last: Int,
) {
  require state.has_samples(pile, max(state.cutoffs_of(pile).latest(), after), samples)
  claim if credit.stayed_hot(samples, policy, first, last) {
    after < first and state.shows_heat(pile, policy, first, last)
  }

  claim if after < first and state.shows_heat(pile, policy, first, last) {
    credit.stayed_hot(samples, policy, first, last)
  }
}

// The samples are all of the pile's readings that are later than `after`, and no others.
spec fn State.has_samples(self, pile: Pile, after: Time, samples: [Sample]) -> Bool {
  (every sample in samples {
    after < sample.at and any key: Key {
      @has_reading(pile, key) and key.1 == sample.at and key.3 == sample.temperature
    }
  })
    and every key: Key {
      if @has_reading(pile, key) and after < key.1 {
        samples.has(Sample { at: key.1, temperature: key.3 })
      }
    }
}

fn turn_key(pile: Pile, at: Time) -> Key { Record { pile, at, event: :turn }.key() }

spec fn State.has_turn(self, pile: Pile, at: Time) -> Bool {
  @records.row((pile, at, true, 0, 0)) is not none
}

// The timeline has all of the pile's turns and readings since its beginning, and no others.
spec fn State.has_timeline(self, pile: Pile, timeline: Timeline) -> Bool {
  timeline.is_in_order()
    and @has_samples(pile, timeline.beginning, timeline.samples)
    and every at: Time {
      timeline.turns.has(at) == (timeline.beginning < at and @has_turn(pile, at))
    }
}

// A turn at this time has an earlier stored turn of its pile at most `turn_window` before it.
spec fn State.is_repeat(self, pile: Pile, at: Time, turn_window: Int) -> Bool {
  any earlier: Time {
    @has_turn(pile, earlier) and earlier < at <= earlier + turn_window
  }
}

// This walks back from the newest row, since a proof can't tell where `from` would start. It goes
// past the cutoff only far enough to tell whether the first turn is a repeat.
fn State.timeline_of(self, pile: Pile, cutoff: Time, turn_window: Seconds = 0) -> Timeline {
  claim result.beginning == cutoff and @has_timeline(pile, result)
  claim every number, turn in result.turns {
    result.ends_at_repeat(number, turn_window) == @is_repeat(pile, turn, turn_window)
  }

  spec var previous: Key = (pile, 0, false, 0, 0)  // the key of the last sample
  var samples = List<Sample>(), turns = List<Time>(), earlier_turn: Time? = none
  for row in @records.all().under(pile).reversed() {
    invariant every sample in samples {
      sample.at > cutoff and any key: Key {
        @has_reading(pile, key) and key.1 == sample.at and key.3 == sample.temperature
      }
    }

    invariant every key: Key {
      if @has_reading(pile, key) and key.1 > cutoff {
        _rest.rows_left().get(key) is not none
          or samples.has(Sample { at: key.1, temperature: key.3 })
      }
    }

    invariant every i in 1..samples.size { credit.is_in_order(samples[i], samples[i - 1]) }
    invariant samples.size == 0
      or (not previous.2
        and samples[samples.size - 1] == Sample { at: previous.1, temperature: previous.3 }
        and previous.0 == pile)
    invariant every key: Key {
      if samples.size > 0 and _rest.rows_left().get(key) is not none { key < previous }
    }

    invariant every turn in turns { turn > cutoff and @has_turn(pile, turn) }
    invariant every at: Time {
      if @has_turn(pile, at) {
        _rest.rows_left().get((pile, at, true, 0, 0)) is not none or turns.has(at)
      }
    }

    invariant earlier_turn is none
    invariant every j in 0..turns.size {
      every i in 0..j { turns[i] > turns[j] }
    }

    invariant every turn in turns {
      every key: Key {
        if _rest.rows_left().get(key) is not none { key < turn_key(pile, turn) }
      }
    }

    key = row.key()
    prove key.0 == pile and @records.row(key) is not none
    Record { at, event, .. } = Record.from_key(key)
    is_turn = key == turn_key(pile, at)
    if at <= cutoff {
      first_turn = turns.last() else break
      if first_turn - at > turn_window { break }
      if is_turn {
        earlier_turn = at
        break
      }
    } else if is_turn {
      turns.push(at)
    } else if event is :reading(_, temperature) and credit.is_plausible(temperature) {
      prove @has_reading(pile, key) and key.1 == at and key.3 == temperature
      spec previous = key
      samples.push(Sample { at, temperature })
    }
  }

  samples.reverse()
  turns.reverse()
  Timeline { beginning: cutoff, turns, samples, earlier_turn }
}

// ## Histories

// A history can't reach back across a record that's known to be missing. `turned_at` is such a
// record's time if that turn was refused.
fn State.beginning_of(self, pile: Pile, after: Time) -> Time {
  spec known = max(after, @forgotten_through(pile))
  claim result
    == if @has_turn(pile, @cutoffs_of(pile).turned_at) {
      known
    } else {
      max(known, @turned_at(pile))
    }

  cutoffs = @cutoffs_of(pile)
  is_turn_stored = @records.has(turn_key(pile, cutoffs.turned_at))
  max(after, if is_turn_stored { cutoffs.forgotten_through } else { cutoffs.latest() })
}

// Like credit, a history is never stored, and counts only the records that are later than `after`.
pub fn State.history(self, pile: Pile, policy: Policy, now: Int, after: Time = 0) -> History {
  // No stretch runs across a turn, whether it's stored or not, or across a cold reading. Nor does
  // it reach back to a dropped record, which may have been either.
  claim every period in result.listed {
    if period.longest is some(run) {
      run.first > max(after, @forgotten_through(pile))
        and not (run.first <= @turned_at(pile) <= run.last)
        and (every at: Time {
          if run.first <= at <= run.last { not @has_turn(pile, at) }
        })
        and every key: Key {
          if @has_reading(pile, key) and run.first <= key.1 <= run.last {
            key.3 >= policy.threshold
          }
        }
    }
  }

  // A period ends only at a stored turn that isn't a repeat, and runs across none.
  claim every period in result.listed {
    (if period.end is some(end) {
      @has_turn(pile, end) and not @is_repeat(pile, end, policy.turn_window)
    })
      and every at: Time {
        if @has_turn(pile, at) and period.start < at and (if period.end is some(end) { at < end }) {
          @is_repeat(pile, at, policy.turn_window)
        }
      }
  }

  @timeline_of(pile, @beginning_of(pile, after), policy.turn_window).history(policy, now)
}

// The last period says what an ordinary answer does.
pub proof fn a_history_agrees_with_credit(
  state: State,
  pile: Pile,
  policy: Policy,
  now: Int,
  after: Time,
) {
  require state.knows_its_turns()

  spec answer = state.credit(pile, policy, now, max(state.cutoffs_of(pile).latest(), after))
  claim every period in state.history(pile, policy, now, after).listed {
    if period.end is none {
      credit.length_of(period.longest) == answer.longest and period.is_met == answer.is_met
    }
  }

  cutoff = max(state.cutoffs_of(pile).latest(), after)
  timeline = state.timeline_of(pile, state.beginning_of(pile, after), policy.turn_window)
  prove timeline.start_of(timeline.turns.size) == cutoff
  prove every first: Int, last: Int {
    if cutoff < first {
      credit.stayed_hot(timeline.samples, policy, first, last)
        == state.shows_heat(pile, policy, first, last)
    }
  }

  prove every first: Int, last: Int {
    timeline.has_heat(timeline.turns.size, policy, now, first, last)
      == (cutoff < first and last <= now and state.shows_heat(pile, policy, first, last))
  }
}

// A change that stores no new record of a pile never makes it pass, whatever it drops or refuses.
// Nor does remembering a refused report, which moves `since` to `later`.
pub proof fn losing_records_passes_no_pile(
  before: State,
  after: State,
  pile: Pile,
  policy: Policy,
  now: Int,
  since: Time,
  later: Time,
) {
  // `State.rules` proves these three of every change.
  require before.knows_its_turns()
  require forgets_exactly(before, after), after.turned_at(pile) >= before.turned_at(pile)
  require since <= later
  require every key: Key {
    if key.0 == pile and after.records.row(key) is not none { before.records.row(key) is not none }
  }

  spec was = before.history(pile, policy, now, since)
  spec left = after.history(pile, policy, now, later)
  claim left.streak <= was.streak and (was.has_passed or not left.has_passed)

  whole = before.timeline_of(pile, before.beginning_of(pile, since), policy.turn_window)
  tail = after.timeline_of(pile, after.beginning_of(pile, later), policy.turn_window)

  // Whatever was lost is no later than the new beginning.
  prove tail.is_tail_of(whole)
  history.a_later_beginning_adds_no_streak(whole, tail, policy, now)
}
