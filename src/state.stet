// The stored data, and the rules that every change to it has to follow.
import server/saved_state
import server/store
import ./credit { Credit, Policy, Sample }
import ./record { Key, Outcome, Pile, Record, Time }

// How far ahead of the server's clock a record may be dated, in seconds. Without a limit, one turn
// with a wrong year would keep its pile from ever getting credit.
const max_clock_lead = 60

// How far a record has got on its way to the collector.
type Stage = waiting

// A pile's readings count only if they're later than this. It's 0 if there has been no turn.
pub data Cutoffs { turned_at: Time = 0 }

pub type State {
  records: store.Table<Key, Stage> = store.Table(),
  cutoffs: store.Table<Pile, Cutoffs> = store.Table(),
}

pub State is store.Tables

pub const database = saved_state.Database<State>.new()

pub State is saved_state.Stored {
  fn rules(_before: State, _after: State, edit _tx: saved_state.Tx) {}
}

pub fn State.has(self, record: Record) -> Bool { @records.has(record.key()) }

// ## Reports

// Stores a record, unless it's a duplicate.
pub fn State.add(edit self, record: Record, now: Int) -> Outcome {
  if @has(record) { return :stored }
  if Int(record.at) - max_clock_lead > now { return :future }
  if record.event is :turn { @note_turn(record.pile, record.at) }
  @records.insert(record.key(), :waiting)
  :stored
}

fn State.note_turn(edit self, pile: Pile, at: Time) {
  cutoffs = @cutoffs_of(pile)
  if at > cutoffs.turned_at { @cutoffs.put(pile, Cutoffs { turned_at: at }) }
}

// ## Credit

pub fn State.cutoffs_of(self, pile: Pile) -> Cutoffs { @cutoffs.get(pile) else Cutoffs {} }

// Credit is never stored, so it can't depend on the order of the reports, or on an earlier policy.
pub fn State.credit(self, pile: Pile, policy: Policy, now: Int) -> Credit {
  var samples = List<Sample>()
  for row in @records.all().under(pile).after((pile, @cutoffs_of(pile).turned_at)) {
    Record { at, event, .. } = Record.from_key(row.key())
    if event is :reading(_, temperature) { samples.push(Sample { at, temperature }) }
  }

  credit.assess(samples, policy, now)
}
