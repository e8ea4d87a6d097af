// Old reports, and making room for new records.
part of state

const max_forgotten_at_once = 10_000  // This keeps one change small.

// The index counts these without visiting them, so a flood of old reports costs little.
fn State.unacknowledged_count(self) -> Int {
  // The store doesn't tell a proof what an index counts.
  tested claim result == @records.all().values().count(stage => stage is not :delivered)

  @records.size() - @records.all_by(it => it.by_stage).under(Stage.delivered.name).count()
}

// How many newer records old reports may cost.
fn hundredth_of(capacity: Int) -> Int { capacity.ceil_div(100) }

// A report is old if it's no later than a dropped record of its pile. It may be a probe's backlog,
// or a stranger's replay, and nothing tells them apart. So old ones get in a few at a time, and as
// they're acknowledged they become the oldest delivered records, whose places the next ones take.
fn State.is_old(self, key: Key) -> Bool {
  @cutoffs_of(pile_of(key)).has_dropped_since(time_of(key))
}

// How many records at a stage are dated before this time. The index counts them without a visit.
fn State.count_before(self, stage: Stage, at: Time) -> Int {
  tested claim result
    == @records.all().to_list().count(((key, its)) => its == stage and time_of(key) < at)

  @records.all_by(it => it.by_stage).under(stage.name).before((stage.name, at)).count()
}

// Whether the oldest delivered record, which has this time, has to stay for now. Old reports change
// the order in which records are delivered, so it may be one of the newest of all, and dropping it
// would cut off every earlier record of its pile. So after one, all but a hundredth of the places
// have to be left with records that are at least as new. `incoming` is the time of any record that
// would take its place.
fn State.spares(self, at: Time, capacity: Int, incoming: Time?) -> Bool {
  if not @has_had_old_report { return false }
  as_new = @records.size() - @count_before(:waiting, at) - @count_before(:batched, at)
  left = if incoming is some(time) and time >= at { as_new } else { as_new - 1 }
  left < min(@records.size(), capacity) - hundredth_of(capacity)
}

// No record is delivered, or the oldest that is has to stay.
spec fn State.has_no_place_for(self, record: Record, capacity: Int) -> Bool {
  (every key: Key { @records.row(key) != :delivered })
    or any key in @oldest(:delivered, 1) { @spares(time_of(key), capacity, record.at) }
}

// Drops up to `count` of the oldest delivered records, and returns the time of the latest. It stops
// at one that's spared.
fn State.forget_delivered(edit self, count: Int, capacity: Int, incoming: Time?) -> Time? {
  claim forgets_exactly(old self, self)
  claim is_latest_drop(old self, self, result)
  claim (old @records).size() - @records.size() <= max(count, 0)
  claim if result is not none { @records.size() < (old @records).size() }
  claim if count > 0 and result is none {
    every key in (old self).oldest(:delivered, count).first_items(1) {
      (old self).spares(time_of(key), capacity, incoming)
    }
  }

  claim if result is none { identical(self, old self) }
  claim every pile: Pile { @turned_at(pile) == (old self).turned_at(pile) }
  claim every key: Key {
    @records.row(key) == (old @records).row(key)
      or ((old @records).row(key) == :delivered and @records.row(key) is none)
  }

  keys = @oldest(:delivered, count)
  var latest: Time? = none
  for done, key in keys {
    invariant (latest is none) == (done == 0)
    invariant if done == 0 { identical(self, old self) }

    invariant min(done, 1) <= (old @records).size() - @records.size() <= done

    Record { pile, at, .. } = Record.from_key(key)
    if @spares(at, capacity, incoming) { break }
    cutoffs = @cutoffs_of(pile)
    if not cutoffs.has_dropped_since(at) { @cutoffs.put(pile, cutoffs.with_drop(at)) }

    @records.remove(key)
    latest = max(at, latest else 0)
  }

  latest
}

// Drops some of the delivered records that are over a capacity which has been lowered. Returns the
// time of the latest, or none if there are no more to drop.
pub fn State.shrink_toward(edit self, capacity: Int) -> Time? {
  claim is_latest_drop(old self, self, result)
  claim if (old self).is_valid() { @is_valid() }

  // It goes on until the capacity is met or nothing more can go, and no further.
  claim @records.size() >= min((old @records).size(), capacity)
  claim if result is not none { @records.size() < (old @records).size() }
  claim result is not none
    or @records.size() <= capacity
    or (every key: Key { @records.row(key) != :delivered })
    or any key: Key {
      @records.row(key) == :delivered and @spares(time_of(key), capacity, none)
    }

  claim every pile: Pile { @turned_at(pile) == (old self).turned_at(pile) }

  excess = @records.size() - capacity
  if excess <= 0 { return none }
  @forget_delivered(min(excess, max_forgotten_at_once), capacity, none)
}
