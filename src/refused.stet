// Remembers the turns and cold readings that couldn't be stored, so that no answer gives credit
// across them. They can't be on disk, which may be why they were refused, but their senders repeat
// them every few seconds.
import ./credit { Policy }
import ./record { Pile, Record, Time }
import ./state { State, database }

type Kind = turn | cold_reading

fn kind_of(record: Record) -> Kind {
  if record.event is :turn { :turn } else { :cold_reading }
}

// Each pile needs only its latest of each kind, since credit then counts just what came after that.
// Neither kind can stand in for the other, since it may be stored first.
pub type RefusedReports { latest: Map<(Pile, Kind), Record> = Map() }

fn RefusedReports.get(self, pile: Pile, kind: Kind) -> Record? { @latest.get((pile, kind)) }

fn RefusedReports.put(edit self, record: Record) {
  // A turn never takes a cold reading's place, nor a cold reading a turn's.
  claim every pile: Pile, kind: Kind {
    @get(pile, kind)
      == if pile == record.pile and (kind is :turn) == (record.event is :turn) {
        some(record)
      } else {
        (old self).get(pile, kind)
      }
  }

  @latest[(record.pile, kind_of(record))] = record
}

pub fn nothing_yet() -> RefusedReports { RefusedReports {} }

pub shared port Refused = RefusedReports { get, put }

// Call this for a record that there was no room for, or whose save failed.
pub fn note(record: Record, policy: Policy) {
  spec has_to_be_noted = match record.event {
    :turn => true
    :reading(_, temperature) => temperature < policy.threshold and temperature <= 1_000
  }

  // A turn or a cold reading is remembered, unless it's dated over a minute ahead or its pile has
  // one of the same kind that's at least as late.
  claim if has_to_be_noted {
    Refused.put(record) called
      or (any Clock.now() returned time { record.at > time.seconds() + 60 })
      or any still_refused(_, pile, kind) returned known {
        pile == record.pile and kind == kind_of(record) and (known?.at else -1) >= record.at
      }
  }

  // Nothing else is, and it never takes the place of a later one.
  claim before Refused.put(noted) {
    noted == record
      and has_to_be_noted
      and last still_refused(_, pile, kind) returned known
      and pile == record.pile
      and kind == kind_of(record)
      and (known?.at else -1) < record.at
  }

  is_hot_or_faulty = record.event is :reading(_, temperature) and temperature >= policy.threshold
  if is_hot_or_faulty or state.is_too_far_ahead(record, Clock.now().seconds()) { return }
  latest = still_refused(database.state(), record.pile, kind_of(record))
  if latest is some(known) and known.at >= record.at { return }
  Refused.put(record)
}

// Returns the pile's latest refused report of this kind, unless that has been stored since.
fn still_refused(state: State, pile: Pile, kind: Kind) -> Record? {
  record = try Refused.get(pile, kind)
  if state.has(record) { none } else { record }
}

// When a pile's refused reports are dated. Each is 0 if none of its kind is remembered.
pub data Times { turn: Time, cold_reading: Time }

pub fn Times.latest(self) -> Time { max(@turn, @cold_reading) }

pub fn times_of(state: State, pile: Pile) -> Times {
  Times {
    turn: still_refused(state, pile, :turn)?.at else 0,
    cold_reading: still_refused(state, pile, :cold_reading)?.at else 0,
  }
}
