// Warns the operator of settings and clocks that make the answers wrong.
import ./credit { Policy }
import ./record { Pile, Record, Time }

const time_between_warnings = 1h

// Each of these has its own pace.
type Topic = capacity | clock(Pile)

pub type Pace { warned_at: Map<Topic, MonotonicTime> = Map() }

// Returns whether a warning is due, and if so, counts it as given.
fn Pace.count_if_due(edit self, topic: Topic, now: MonotonicTime) -> Bool {
  if @warned_at.get(topic) is some(last) and now - last < time_between_warnings { return false }
  @warned_at[topic] = now
  true
}

pub fn no_warnings() -> Pace { Pace {} }

pub shared port Warnings = Pace { count_if_due }

// Call this once a change that dropped records is saved, with the time of the latest of them. A
// pile may still need such a record in order to pass.
pub fn of_drop(dropped_at: Time, policy: Policy) {
  is_needed = Clock.now().seconds() - dropped_at < policy.periods * policy.required
  if is_needed and Warnings.count_if_due(:capacity, Clock.monotonic()) {
    Log.line(
      "warning: piles may never reach the required time in enough periods, since records younger than --periods times --duration are being dropped to make room: raise --capacity, or the memory limit if memory is short"
    )
  }
}

// Call this for a record that was refused because it's dated too far ahead.
pub fn of_fast_clock(record: Record) {
  if not Warnings.count_if_due(:clock(record.pile), Clock.monotonic()) { return }
  report: LogLine = match record.event {
    :turn => "a turn of pile {record.pile}"
    :reading(probe, _) => "a reading of pile {record.pile} from probe {probe}"
  }

  lead = Int(record.at) - Clock.now().seconds()
  Log.line("warning: {report} is dated {lead} seconds ahead, and was refused: check the clocks")
}
