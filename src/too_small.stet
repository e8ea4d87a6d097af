// Warns the operator when making room drops records that a pile may still need in order to pass.
import ./credit { Policy }
import ./record { Time }

const time_between_warnings = 1h

pub type Pace { warned_at: MonotonicTime? = none }

// Returns whether a warning is due, and if so, counts it as given.
fn Pace.take_turn(edit self, now: MonotonicTime) -> Bool {
  if @warned_at is some(last) and now - last < time_between_warnings { return false }
  @warned_at = now
  true
}

pub fn no_warnings() -> Pace { Pace {} }

pub shared port Warnings = Pace { take_turn }

// Call this once a change that dropped records is saved, with the time of the latest of them.
pub fn note_drop(dropped_at: Time, policy: Policy) {
  is_needed = Clock.now().seconds() - dropped_at < policy.periods * policy.required
  if is_needed and Warnings.take_turn(Clock.monotonic()) {
    Log.line(
      "warning: piles may never reach the required time in enough periods, since records younger than --periods times --duration are being dropped to make room: raise --capacity, or the memory limit if memory is short"
    )
  }
}
