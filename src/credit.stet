// Works out how long a pile has stayed hot, from its readings since it was turned.
import ./record { Temperature, Time }

pub type Seconds = u32

// What the operator asks of a pile.
pub data Policy {
  threshold: Temperature,  // A reading at least this high is hot, and any other is cold.
  required: Seconds,
  max_gap: Seconds,
}

// One reading, from any of the pile's probes.
pub data Sample { at: Time, temperature: Temperature }

pub data Credit {
  current: Seconds,  // the length of the stretch at heat that's still going
  longest: Seconds,  // the length of the longest stretch
  is_met: Bool,      // whether that's as long as the policy requires
}

// Unbroken time at heat, from one hot reading to another.
data Stretch { first: Time, last: Time } where first <= last

fn Stretch.length(self) -> Seconds { @last - @first }

// A hot reading doesn't count if another probe was cold in the same second. Nor does it count
// before its time has come, so that a fast clock can't give credit in advance.
pub fn assess(samples: [Sample], policy: Policy, now: Int) -> Credit {
  require every i in 1..samples.size { is_in_order(samples[i - 1], samples[i]) }

  var latest: Stretch? = none, cold_at: Time? = none, longest: Seconds = 0
  for sample in samples {
    at = sample.at
    if sample.temperature < policy.threshold {
      latest = none
      cold_at = at
    } else if at != cold_at and at <= now {
      first = if latest is some(run) and at - run.last <= policy.max_gap { run.first } else { at }
      stretch = Stretch { first, last: at }
      longest = max(longest, stretch.length())
      latest = stretch
    }
  }

  current = if latest is some(run) and now - run.last <= policy.max_gap { run.length() } else { 0 }
  Credit { current, longest, is_met: longest >= policy.required }
}

// Samples go by time, and those of one second from the coldest up.
fn is_in_order(a: Sample, b: Sample) -> Bool {
  a.at < b.at or (a.at == b.at and a.temperature <= b.temperature)
}
