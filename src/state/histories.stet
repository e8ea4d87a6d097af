// A pile's history, by what's stored.
part of state

// A history can't reach back across a record that's known to be missing. `turned_at` is such a
// record's time if that turn was refused.
fn State.beginning_of(self, pile: Pile, after: Time) -> Time {
  spec known = max(after, @forgotten_through(pile))
  claim result
    == if @has_turn(pile, @cutoffs_of(pile).turned_at) {
      known
    } else {
      max(known, @turned_at(pile))
    }

  cutoffs = @cutoffs_of(pile)
  is_turn_stored = @records.has(turn_key(pile, cutoffs.turned_at))
  max(after, if is_turn_stored { cutoffs.latest_drop() else 0 } else { cutoffs.latest() })
}

// Like credit, a history is never stored, and counts only the records that are later than `after`.
pub fn State.history(self, pile: Pile, policy: Policy, now: Int, after: Time = 0) -> History {
  // No stretch runs across a turn, whether it's stored or not, or across a cold reading. Nor does
  // it reach back to a dropped record, which may have been either.
  claim every period in result.listed {
    if period.longest is some(run) {
      run.first > max(after, @forgotten_through(pile))
        and not (run.first <= @turned_at(pile) <= run.last)
        and (every at: Time {
          if run.first <= at <= run.last { not @has_turn(pile, at) }
        })
        and every key: Key {
          if @has_reading(pile, key) and run.first <= time_of(key) <= run.last {
            temperature_of(key) >= policy.threshold
          }
        }
    }
  }

  // A period ends only at a stored turn that isn't a repeat, and runs across none.
  claim every period in result.listed {
    (if period.end is some(end) {
      @has_turn(pile, end) and not @is_repeat(pile, end, policy.turn_window)
    })
      and every at: Time {
        if @has_turn(pile, at) and period.start < at and (if period.end is some(end) { at < end }) {
          @is_repeat(pile, at, policy.turn_window)
        }
      }
  }

  @timeline_of(pile, @beginning_of(pile, after), policy.turn_window).history(policy, now)
}
