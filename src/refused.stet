// Remembers the turns and cold readings that couldn't be stored, so that no answer gives credit
// across them. They can't be on disk, which may be why they were refused, but their senders repeat
// them every few seconds.
import ./credit { Policy }
import ./record { Pile, Record }
import ./state { State, database }

// Each pile needs only its latest, since credit then counts just what came after that.
pub type Breaks { latest: Map<Pile, Record> = Map() }

fn Breaks.get(self, pile: Pile) -> Record? { @latest.get(pile) }
fn Breaks.put(edit self, record: Record) { @latest[record.pile] = record }

pub fn no_breaks() -> Breaks { Breaks {} }

pub shared port Refused = Breaks { get, put }

// Call this for a record that there was no room for, or whose save failed.
pub fn note(record: Record, policy: Policy) {
  spec is_break = match record.event {
    :turn => true
    :reading(_, temperature) => temperature < policy.threshold and temperature <= 1_000
  }

  // A turn or a cold reading is remembered, unless it's dated over a minute ahead or its pile has
  // one that's at least as late.
  claim if is_break {
    Refused.put(record) called
      or (any Clock.now() returned time { record.at > time.seconds() + 60 })
      or any latest_break(_, pile) returned known {
        pile == record.pile and (known?.at else -1) >= record.at
      }
  }

  // Nothing else is, and it never takes the place of a later one.
  claim before Refused.put(noted) {
    noted == record
      and is_break
      and last latest_break(_, pile) returned known
      and pile == record.pile
      and (known?.at else -1) < record.at
  }

  is_hot_or_faulty = record.event is :reading(_, temperature) and temperature >= policy.threshold
  if is_hot_or_faulty or state.is_too_far_ahead(record, Clock.now().seconds()) { return }
  if latest_break(database.state(), record.pile) is some(known) and known.at >= record.at { return }
  Refused.put(record)
}

// Returns the pile's latest refused turn or cold reading, unless that has been stored since.
pub fn latest_break(state: State, pile: Pile) -> Record? {
  record = try Refused.get(pile)
  if state.has(record) { none } else { record }
}
