// What the yard reports, and what the collector is sent.

pub type Pile = u16
pub type Probe = u16
pub type Time = u32         // in seconds since 1970, in UTC
pub type Temperature = i16  // in tenths of a degree Celsius

pub type Event = reading(probe: Probe, temperature: Temperature) | turn

// A record has no id. Two that say the same thing are the same record.
pub data Record { pile: Pile, at: Time, event: Event }

// A record in a form that can be a table's key. A pile's records sort by time, and the readings of
// one second from the coldest up.
pub type Key = (Pile, Time, Bool, Temperature, Probe)

pub fn Record.from_key(key: Key) -> Record {
  (pile, at, is_turn, temperature, probe) = key
  Record { pile, at, event: if is_turn { :turn } else { :reading(probe, temperature) } }
}

pub fn Record.key(self) -> Key {
  match @event {
    :reading(probe, temperature) => (@pile, @at, false, temperature, probe)
    :turn => (@pile, @at, true, 0, 0)
  }
}

// What became of a reported record, and its code in a receipt. Only `stored` confirms it.
pub table Outcome | code: u8 {
  stored          | 0
  full            | 1
  try_again       | 2
  future          | 3
}
