// What becomes of a reported record.
part of state

// How far ahead of the server's clock a record may be dated, in seconds. Without a limit, one turn
// with a wrong year would keep its pile from ever getting credit.
const max_clock_lead = 60

pub fn State.has(self, record: Record) -> Bool { @records.has(record.key()) }

pub fn is_too_far_ahead(record: Record, now: Int) -> Bool { Int(record.at) - max_clock_lead > now }

// `dropped_at` is the time of the record that made way for this one, if any did.
pub data Received { outcome: Outcome, dropped_at: Time? = none }

// Does all that a report asks. It's `admit` that decides whether a new record gets a place.
pub fn State.receive(
  edit self,
  record: Record,
  now: Int,
  capacity: Int,
  is_memory_short: Bool = false,
) -> Received {
  spec is_new = (old @records).row(record.key()) is none
  spec is_timely = record.at <= now + max_clock_lead
  spec has_room = (old @records).size() < capacity and not is_memory_short
  spec was_old = record.at <= (old self).dropped_through(record.pile)
  spec has_to_wait = was_old and 100 * (old self).unacknowledged_count() >= capacity

  // A record is confirmed only if it's here, and a new one is then on its way to the collector.
  claim (result.outcome is :stored) == (@records.row(record.key()) is not none)
  claim if is_new and result.outcome is :stored { @records.row(record.key()) == :waiting }
  claim if is_timely and has_room and not has_to_wait { result.outcome is :stored }

  claim if (old self).is_valid() { @is_valid() }

  // It's refused only for the reason that's given, and a duplicate changes nothing.
  claim (result.outcome is :future) == (is_new and not is_timely)
  claim result.outcome is not :try_again
  claim (result.outcome is :full)
    == (is_new
      and is_timely
      and (has_to_wait or (not has_room and (old self).has_no_place_for(record, capacity))))

  claim if not is_new or not is_timely { identical(self, old self) }

  // Records are spared from when an old report is stored until the collector has caught up.
  claim @spare_until_caught_up
    == if is_new and result.outcome is :stored {
      was_old or (old @spare_until_caught_up and (old self).unacknowledged_count() > 0)
    } else {
      old @spare_until_caught_up
    }

  claim if result.dropped_at is some(at) {
    not (old self).spares(at, capacity, :new_record(record.at))
  }

  // A turn moves its own pile's `turned_at` up to its own time, and nothing else moves that.
  claim every pile: Pile {
    @turned_at(pile)
      == if is_new and is_timely and record.event is :turn and pile == record.pile {
        max((old self).turned_at(pile), record.at)
      } else {
        (old self).turned_at(pile)
      }
  }

  // No other record is added, and one is dropped only if its place is needed.
  claim every key: Key {
    key == record.key()
      or @records.row(key) == (old @records).row(key)
      or is_dropped(old self, self, key)
  }

  claim @records.size()
    == (old @records).size() + if is_new and result.outcome is :stored and has_room { 1 } else { 0 }
  claim if result.outcome is not :stored or has_room {
    every key: Key { not is_dropped(old self, self, key) }
  }

  claim is_latest_drop(old self, self, result.dropped_at)

  if @has(record) { return Received { outcome: :stored } }
  if is_too_far_ahead(record, now) { return Received { outcome: :future } }

  // The pile's old credit has to go even if there's no room for the report.
  if record.event is :turn { @note_turn(record.pile, record.at) }
  prove @has_no_place_for(record, capacity) == (old self).has_no_place_for(record, capacity)
  @admit(record, capacity, is_memory_short)
}

fn State.note_turn(edit self, pile: Pile, at: Time) {
  cutoffs = @cutoffs_of(pile)
  if at > cutoffs.turned_at { @cutoffs.put(pile, cutoffs.with_turn(at)) }
}
