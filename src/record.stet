// What the yard reports, and what the collector is sent.

pub type Pile = u16
pub type Probe = u16
pub type Time = u32         // in seconds since 1970, in UTC
pub type Temperature = i16  // in tenths of a degree Celsius

pub type Event = reading(probe: Probe, temperature: Temperature) | turn

// A record has no id. Two that say the same thing are the same record.
pub data Record { pile: Pile, at: Time, event: Event }

// A record in a form that can be a table's key. A pile's records sort by time, and the readings of
// one second from the coldest up. It's a tuple because a table can be searched by a tuple's first
// part, and not by a record's first field.
pub type Key = (Pile, Time, Bool, Temperature, Probe)

pub fn pile_of(key: Key) -> Pile { key.0 }
pub fn time_of(key: Key) -> Time { key.1 }
pub fn is_turn(key: Key) -> Bool { key.2 }
pub fn temperature_of(key: Key) -> Temperature { key.3 }

pub fn Record.from_key(key: Key) -> Record {
  (pile, at, _, temperature, probe) = key
  Record { pile, at, event: if is_turn(key) { :turn } else { :reading(probe, temperature) } }
}

pub fn Record.key(self) -> Key {
  // No two records share a key, so none is taken for a duplicate of another.
  claim Record.from_key(result) == self

  // The claims about credit read a stored record from these parts of its key.
  claim pile_of(result) == @pile and time_of(result) == @at and is_turn(result) == (@event is :turn)
  claim if @event is :reading(_, temperature) { temperature_of(result) == temperature }

  match @event {
    :reading(probe, temperature) => (@pile, @at, false, temperature, probe)
    :turn => (@pile, @at, true, 0, 0)
  }
}

// What became of a reported record, and its code in a receipt. Only `stored` confirms it.
pub table Outcome | code: u8 {
  stored          | 0
  full            | 1
  try_again       | 2
  future          | 3
}

pub const max_batch_size = 100

// Batches are numbered from 1. The epoch is a random number for the run of the server that made the
// batch. Numbers start over if the data is replaced or restored from a backup, and without the
// epoch the collector would then acknowledge new batches as ones that it already has.
pub data Batch { epoch: u64, records: List<Record> } where 1 <= records.size <= max_batch_size

// Says that the batches of this epoch in these ranges have arrived, and nothing about any others.
pub data Ack { epoch: u64, ranges: List<NumberRange> }

pub data NumberRange { first: u64, last: u64 } where first <= last

pub fn Ack.covers(self, number: u64, batch: Batch) -> Bool {
  batch.epoch == @epoch and @ranges.any(range => range.first <= number <= range.last)
}
