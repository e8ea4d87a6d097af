// The stored data. Each job that's done with it has a part of its own, in state/.
import server/rules
import server/saved_state
import server/store
import ./credit { Credit, Policy, Sample, Seconds }
import ./cutoffs { Cutoffs }
import ./history { History, Timeline }
import ./record {
  Ack, Batch, Key, Outcome, Pile, Record, Time, is_turn, pile_of, temperature_of, time_of,
}

part state/saving, state/reports, state/room, state/batches
part state/timelines, state/credits, state/histories
part state/invariants, state/guarantees

// How far a record has got on its way to the collector.
type Stage = waiting | batched | delivered

data RecordIndexes { by_stage: store.Index<(Text, Time)> }

RecordIndexes is store.Indexes<Key, Stage> {
  fn add_keys(edit self, key: Key, stage: Stage) { @by_stage.add((stage.name, time_of(key))) }
}

pub type State {
  records: store.Table<Key, Stage, store.InMemory, RecordIndexes> = store.Table(),
  cutoffs: store.Table<Pile, Cutoffs> = store.Table(),
  pub readonly batches: store.Table<u64, Batch> = store.Table(),  // the unacknowledged ones
  last_batch_number: u64 = 0,

  // Whether the newest records are spared for as long as any record is unacknowledged, which is
  // what `is_sparing` says. Data from a version without it may have an old report in line, so its
  // default is true.
  spare_until_caught_up: Bool = true,
}

pub State is store.Tables { spare_until_caught_up as "has_had_old_report" }

pub fn State.cutoffs_of(self, pile: Pile) -> Cutoffs {
  claim result.turned_at == @turned_at(pile)
    and (result.latest_drop() else -1) == @dropped_through(pile)

  @cutoffs.get(pile) else Cutoffs()
}

// Returns up to `count` of the oldest records at a stage.
fn State.oldest(self, stage: Stage, count: Int) -> List<Key> {
  claim result.size <= max(count, 0)
  claim every key in result { @records.row(key) == stage }
  claim every key: Key {
    if @records.row(key) == stage {
      result.has(key) or result.size >= min(count, max_dropped_at_once)
    }
  }

  @records.all_by(it => it.by_stage).under(stage.name).limit(count).keys()
}

// The index counts these without visiting them, so a flood of old reports costs little.
fn State.unacknowledged_count(self) -> Int {
  // The store doesn't tell a proof what an index counts.
  tested claim result == @records.all().values().count(stage => stage is not :delivered)

  @records.size() - @records.all_by(it => it.by_stage).under(Stage.delivered.name).count()
}

// How many records at a stage are dated before this time. The index counts them without a visit.
fn State.count_before(self, stage: Stage, at: Time) -> Int {
  tested claim result
    == @records.all().to_list().count(((key, its)) => its == stage and time_of(key) < at)

  @records.all_by(it => it.by_stage).under(stage.name).before((stage.name, at)).count()
}
