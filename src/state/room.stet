// Which new records get a place, and which stored ones give theirs up.
//
// In a full store, a new record takes the place of the oldest delivered one. An old report could
// abuse that, and nothing tells a stranger's replay from a probe's backlog. So three rules limit
// what old reports cost, and still let them all through:
// - They're held back while many records are unacknowledged (`holds_back_old_reports`). So they get
//   in a few at a time, and once delivered they're the oldest, whose places the next ones take.
// - They can't keep fresh records from being forwarded (`lets_newest_go_first`).
// - The newest records aren't dropped for having been delivered out of turn (`spares`).
part of state

const max_dropped_at_once = 10_000  // This keeps one change small.

// Why a record is to be dropped.
type Need = new_record(at: Time) | lower_capacity

// Stores a new record, unless it's held back. If there are already `capacity` records, or memory is
// short, it takes the place of the oldest delivered one, unless that's spared.
fn State.admit(edit self, record: Record, capacity: Int, is_memory_short: Bool) -> Received {
  claim (result.outcome is :full)
    == (((old self).is_old(record.key()) and (old self).holds_back_old_reports(capacity))
      or ((is_memory_short or (old @records).size() >= capacity)
        and (old self).has_no_place_for(record, capacity)))

  // These come first, since dropping a later record of its pile doesn't make this one old.
  is_old = @is_old(record.key())
  if is_old and @holds_back_old_reports(capacity) { return Received { outcome: :full } }
  will_spare = is_old or @is_sparing()

  var dropped_at: Time? = none
  if is_memory_short or @records.size() >= capacity {
    dropped_at = @drop_delivered(1, capacity, :new_record(record.at))
    if dropped_at is none { return Received { outcome: :full } }
  }

  @spare_until_caught_up = will_spare
  @records.insert(record.key(), :waiting)
  Received { outcome: :stored, dropped_at }
}

// ## Old reports

// A report is old if it's no later than a dropped record of its pile.
fn State.is_old(self, key: Key) -> Bool {
  @cutoffs_of(pile_of(key)).has_dropped_since(time_of(key))
}

// How many newer records old reports may cost.
fn hundredth_of(capacity: Int) -> Int { capacity.ceil_div(100) }

fn State.holds_back_old_reports(self, capacity: Int) -> Bool {
  @unacknowledged_count() >= hundredth_of(capacity)
}

// Whether an old report has been stored since the collector last had every record.
fn State.is_sparing(self) -> Bool { @spare_until_caught_up and @unacknowledged_count() > 0 }

// Whether the next batch takes the newest waiting records, and not these oldest ones. A flood of
// old reports could fill every batch, so every 32nd gives way. That's safe only while `spares`
// keeps the newest from then being dropped first.
fn State.lets_newest_go_first(self, oldest: [Key]) -> Bool {
  @last_batch_number % max_batches_in_flight == max_batches_in_flight - 1
    and @is_sparing()
    and oldest.any(key => @is_old(key))
}

// Whether the oldest delivered record, which has this time, has to stay for now. Old reports change
// the order in which records are delivered, so it may be one of the newest of all, and dropping it
// would cut off every earlier record of its pile. So after one, all but a hundredth of the places
// have to be left with records that are at least as new.
fn State.spares(self, at: Time, capacity: Int, need: Need) -> Bool {
  places = min(@records.size(), capacity)

  // `is_sparing` would cost another count for each record that's dropped, and give the same answer:
  // once the collector has caught up, every other record is at least as new.
  @spare_until_caught_up and @count_left_as_new(at, need) < places - hundredth_of(capacity)
}

// If the oldest delivered record, which has this time, were dropped, how many would be left that
// are at least as new.
fn State.count_left_as_new(self, at: Time, need: Need) -> Int {
  // No delivered record is earlier than the oldest one, so these are all of the earlier records.
  earlier = @count_before(:waiting, at) + @count_before(:batched, at)
  others = @records.size() - earlier - 1
  match need {
    :new_record(its_time) => if its_time >= at { others + 1 } else { others }
    :lower_capacity => others
  }
}

// ## Dropping records

// No record is delivered, or the oldest that is has to stay.
spec fn State.has_no_place_for(self, record: Record, capacity: Int) -> Bool {
  (every key: Key { @records.row(key) != :delivered })
    or any key in @oldest(:delivered, 1) { @spares(time_of(key), capacity, :new_record(record.at)) }
}

// Drops up to `count` of the oldest delivered records, and returns the time of the latest. It stops
// at one that's spared.
fn State.drop_delivered(edit self, count: Int, capacity: Int, need: Need) -> Time? {
  claim forgets_exactly(old self, self)
  claim is_latest_drop(old self, self, result)
  claim (old @records).size() - @records.size() <= max(count, 0)
  claim if result is not none { @records.size() < (old @records).size() }
  claim if count > 0 and result is none {
    every key in (old self).oldest(:delivered, count).first_items(1) {
      (old self).spares(time_of(key), capacity, need)
    }
  }

  claim if count == 1 and result is some(at) {
    not (old self).spares(at, capacity, need)
      and every key in (old self).oldest(:delivered, 1) { time_of(key) == at }
  }

  claim if result is none { identical(self, old self) }
  claim every pile: Pile { @turned_at(pile) == (old self).turned_at(pile) }
  claim every key: Key {
    @records.row(key) == (old @records).row(key)
      or ((old @records).row(key) == :delivered and @records.row(key) is none)
  }

  keys = @oldest(:delivered, count)
  var latest: Time? = none
  for done, key in keys {
    invariant (latest is none) == (done == 0)
    invariant if done == 0 { identical(self, old self) }

    invariant min(done, 1) <= (old @records).size() - @records.size() <= done

    Record { pile, at, .. } = Record.from_key(key)
    if @spares(at, capacity, need) { break }
    cutoffs = @cutoffs_of(pile)
    if not cutoffs.has_dropped_since(at) { @cutoffs.put(pile, cutoffs.with_drop(at)) }

    @records.remove(key)
    latest = max(at, latest else 0)
  }

  latest
}

// Drops some of the delivered records that are over a capacity which has been lowered. Returns the
// time of the latest, or none if there are no more to drop.
pub fn State.shrink_toward(edit self, capacity: Int) -> Time? {
  claim is_latest_drop(old self, self, result)
  claim if (old self).is_valid() { @is_valid() }

  // It goes on until the capacity is met or nothing more can go, and no further.
  claim @records.size() >= min((old @records).size(), capacity)
  claim if result is not none { @records.size() < (old @records).size() }
  claim result is not none
    or @records.size() <= capacity
    or (every key: Key { @records.row(key) != :delivered })
    or any key: Key {
      @records.row(key) == :delivered and @spares(time_of(key), capacity, :lower_capacity)
    }

  claim every pile: Pile { @turned_at(pile) == (old self).turned_at(pile) }

  excess = @records.size() - capacity
  if excess <= 0 { return none }
  @drop_delivered(min(excess, max_dropped_at_once), capacity, :lower_capacity)
}
