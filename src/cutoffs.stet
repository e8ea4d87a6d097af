// What's saved about a pile besides its records: when it was last turned, and how much of it has
// been dropped to make room. Its credit counts only the readings that are later than both.
import server/store
import ./record { Time }

pub type Cutoffs {
  pub readonly turned_at: Time = 0,

  // These two are the saved form of `latest_drop`. The second was added to tell a drop that's dated
  // second 0 from none at all.
  forgotten_through: Time = 0,
  forgot_second_0: Bool = false,
}

pub Cutoffs is store.Row
pub Cutoffs is Equal

pub fn Cutoffs.new() -> Cutoffs { Cutoffs {} }

// The time of the latest record that was dropped, if any was. That may have been a cold reading, so
// no stretch may run across it.
pub fn Cutoffs.latest_drop(self) -> Time? {
  if @forgotten_through > 0 or @forgot_second_0 { @forgotten_through } else { none }
}

pub fn Cutoffs.latest(self) -> Time { max(@turned_at, @latest_drop() else 0) }

// Whether a record with this time, or a later one, was dropped.
pub fn Cutoffs.has_dropped_since(self, at: Time) -> Bool {
  @latest_drop() is some(latest) and at <= latest
}

pub fn Cutoffs.with_turn(self, at: Time) -> Cutoffs { Cutoffs { ..self, turned_at: at } }

pub fn Cutoffs.with_drop(self, at: Time) -> Cutoffs {
  Cutoffs { ..self, forgotten_through: at, forgot_second_0: at == 0 }
}

// The time of the latest dropped record as the claims read it, which is -1 if there's none.
pub spec fn Cutoffs.dropped_through(self) -> Int {
  if @forgotten_through > 0 or @forgot_second_0 { @forgotten_through } else { -1 }
}
