// What becomes of a reported record.
part of state

// How far ahead of the server's clock a record may be dated, in seconds. Without a limit, one turn
// with a wrong year would keep its pile from ever getting credit.
const max_clock_lead = 60

pub fn State.has(self, record: Record) -> Bool { @records.has(record.key()) }

pub fn is_too_far_ahead(record: Record, now: Int) -> Bool { Int(record.at) - max_clock_lead > now }

// `dropped_at` is the time of the record that made way for this one, if any did.
pub data Added { outcome: Outcome, dropped_at: Time? = none }

// Stores a record, unless it's a duplicate or is held back. If there are already `capacity`
// records, or memory is short, it takes the place of the oldest delivered one, unless that's
// spared.
pub fn State.add(
  edit self,
  record: Record,
  now: Int,
  capacity: Int,
  is_memory_short: Bool = false,
) -> Added {
  spec is_new = (old @records).row(record.key()) is none
  spec is_timely = record.at <= now + max_clock_lead
  spec has_room = (old @records).size() < capacity and not is_memory_short
  spec was_old = record.at <= (old self).dropped_through(record.pile)
  spec has_to_wait = was_old and 100 * (old self).unacknowledged_count() >= capacity

  // A record is confirmed only if it's here, and a new one is then on its way to the collector.
  claim (result.outcome is :stored) == (@records.row(record.key()) is not none)
  claim if is_new and result.outcome is :stored { @records.row(record.key()) == :waiting }
  claim if is_timely and has_room and not has_to_wait { result.outcome is :stored }

  claim if (old self).is_valid() { @is_valid() }

  // It's refused only for the reason that's given, and a duplicate changes nothing.
  claim (result.outcome is :future) == (is_new and not is_timely)
  claim result.outcome is not :try_again
  claim (result.outcome is :full)
    == (is_new
      and is_timely
      and (has_to_wait or (not has_room and (old self).has_no_place_for(record, capacity))))

  claim if not is_new or not is_timely { identical(self, old self) }

  // Records are spared from when an old report is stored until the collector has caught up.
  claim @has_had_old_report
    == if is_new and result.outcome is :stored {
      was_old or (old @has_had_old_report and (old self).unacknowledged_count() > 0)
    } else {
      old @has_had_old_report
    }

  claim if result.dropped_at is some(at) { not (old self).spares(at, capacity, record.at) }

  // A turn moves its own pile's `turned_at` up to its own time, and nothing else moves that.
  claim every pile: Pile {
    @turned_at(pile)
      == if is_new and is_timely and record.event is :turn and pile == record.pile {
        max((old self).turned_at(pile), record.at)
      } else {
        (old self).turned_at(pile)
      }
  }

  // No other record is added, and one is dropped only if its place is needed.
  claim every key: Key {
    key == record.key()
      or @records.row(key) == (old @records).row(key)
      or is_dropped(old self, self, key)
  }

  claim @records.size()
    == (old @records).size() + if is_new and result.outcome is :stored and has_room { 1 } else { 0 }
  claim if result.outcome is not :stored or has_room {
    every key: Key { not is_dropped(old self, self, key) }
  }

  claim is_latest_drop(old self, self, result.dropped_at)

  if @has(record) { return Added { outcome: :stored } }
  if is_too_far_ahead(record, now) { return Added { outcome: :future } }

  // The pile's old credit has to go even if there's no room for the report.
  if record.event is :turn { @note_turn(record.pile, record.at) }
  is_old = @is_old(record.key())
  if is_old and @unacknowledged_count() >= hundredth_of(capacity) {
    return Added { outcome: :full }
  }

  has_had_old_report = is_old or (@has_had_old_report and @unacknowledged_count() > 0)
  var dropped_at: Time? = none
  if is_memory_short or @records.size() >= capacity {
    dropped_at = @forget_delivered(1, capacity, record.at)
    if dropped_at is none { return Added { outcome: :full } }
  }

  @has_had_old_report = has_had_old_report
  @records.insert(record.key(), :waiting)
  Added { outcome: :stored, dropped_at }
}

fn State.note_turn(edit self, pile: Pile, at: Time) {
  cutoffs = @cutoffs_of(pile)
  if at > cutoffs.turned_at { @cutoffs.put(pile, cutoffs.with_turn(at)) }
}
