// Works out how long a pile has stayed hot, from its readings since it was turned.
import ./record { Temperature, Time }

pub type Seconds = u32

// A reading above 100 degrees is a probe's fault, and is neither hot nor cold.
pub fn is_plausible(temperature: Temperature) -> Bool { temperature <= 1_000 }

// No fault is below a threshold, so none is ever taken for a cold reading.
pub type Threshold = Temperature where is_plausible(it)

pub type PeriodCount = Int where 1 <= it <= 1_000

// What the operator asks of a pile.
pub data Policy {
  threshold: Threshold,  // A plausible reading at least this high is hot, and a lower one is cold.
  required: Seconds,
  max_gap: Seconds,
  periods: PeriodCount = 1,  // how many periods in a row need the required time, for a pile to pass
  turn_window: Seconds = 0,  // A turn at most this long after another is a repeat of it.
}
  // The time at heat between a turn and its repeat must never be enough, or dropping the first turn
  // could make a period that's met. Equal values are safe, since the second of a turn doesn't
  // count, so the proofs cover them too. It's only `--turn-window` that has to be less.
  where turn_window <= required

// One plausible reading, from any of the pile's probes.
pub data Sample { at: Time, temperature: Temperature }

pub data Credit {
  current: Seconds,  // the length of the stretch at heat that's still going
  longest: Seconds,  // the length of the longest stretch
  is_met: Bool,      // whether that's as long as the policy requires
}

// How far back an answer's credit can reach. It counts only the readings that are later than both
// of these, and each is 0 if there's no such time.
pub data Horizon {
  turned_at: Time,          // the latest turn, whether it was stored or refused
  forgotten_through: Time,  // the latest dropped record or refused cold reading
}

pub fn Horizon.latest(self) -> Time { max(@turned_at, @forgotten_through) }

// Unbroken time at heat, from one hot reading to another.
pub data Stretch { first: Time, last: Time } where first <= last

pub fn Stretch.length(self) -> Seconds { @last - @first }

pub fn length_of(stretch: Stretch?) -> Seconds { stretch?.length() else 0 }

pub data Stretches {
  current: Stretch?,  // the one that's still going
  longest: Stretch?,  // the earliest, if several tie
}

// The pile was at heat from one reading to another: none in that time was cold, and each was
// followed by a later one soon enough. Neither the order of the samples nor a repeat matters to it.
pub spec fn stayed_hot(samples: [Sample], policy: Policy, first: Int, last: Int) -> Bool {
  first <= last
    and samples.any(sample => sample.at == first)
    and samples.any(sample => sample.at == last)
    and every sample in samples {
      (if first <= sample.at <= last { sample.temperature >= policy.threshold })
        and (if first <= sample.at < last {
          any next in samples { sample.at < next.at <= sample.at + policy.max_gap }
        })
    }
}

// Since the reading at `last`, the pile hasn't been cold, or silent for too long.
pub spec fn is_still_hot(samples: [Sample], policy: Policy, last: Int, now: Int) -> Bool {
  now - last <= policy.max_gap and every sample in samples {
    if sample.at > last { sample.temperature >= policy.threshold }
  }
}

// This is the earliest of the longest stretches up to `now`, and none just if there's no stretch.
pub spec fn is_longest(samples: [Sample], policy: Policy, now: Int, stretch: Stretch?) -> Bool {
  (if stretch is some(best) {
    best.last <= now and stayed_hot(samples, policy, best.first, best.last)
  })
    and every first: Int, last: Int {
      if last <= now and stayed_hot(samples, policy, first, last) {
        is_as_good(stretch, first, last)
      }
    }
}

// The stretch is longer than the one from `first` to `last`, or as long and no later.
pub spec fn is_as_good(stretch: Stretch?, first: Int, last: Int) -> Bool {
  stretch is some(best)
    and (last - first < best.length() or (last - first == best.length() and best.last <= last))
}

pub fn assess(samples: [Sample], policy: Policy, now: Int) -> Credit {
  require every i in 1..samples.size { is_in_order(samples[i - 1], samples[i]) }

  // Credit is only given for time that the pile stayed hot.
  claim result.longest == 0 or any last: Int {
    last <= now and stayed_hot(samples, policy, last - result.longest, last)
  }

  claim result.current == 0 or any last: Int {
    last <= now
      and stayed_hot(samples, policy, last - result.current, last)
      and is_still_hot(samples, policy, last, now)
  }

  // It's given for all of that time.
  claim every first: Int, last: Int {
    if last <= now and stayed_hot(samples, policy, first, last) {
      last - first <= result.longest
        and (if is_still_hot(samples, policy, last, now) { last - first <= result.current })
    }
  }

  claim result.is_met == (result.longest >= policy.required)

  found = find_stretches(samples, policy, now)
  longest = length_of(found.longest)
  Credit { current: length_of(found.current), longest, is_met: longest >= policy.required }
}

// A hot reading doesn't count if another probe was cold in the same second. Nor does it count
// before its time has come, so that a fast clock can't give credit in advance.
pub fn find_stretches(samples: [Sample], policy: Policy, now: Int) -> Stretches {
  require every i in 1..samples.size { is_in_order(samples[i - 1], samples[i]) }

  claim is_longest(samples, policy, now, result.longest)
  claim if result.current is some(run) {
    run.last <= now
      and stayed_hot(samples, policy, run.first, run.last)
      and is_still_hot(samples, policy, run.last, now)
  }

  claim every first: Int, last: Int {
    if last <= now
        and stayed_hot(samples, policy, first, last)
        and is_still_hot(samples, policy, last, now) {
      result.current is some(run) and run.first <= first and last <= run.last
    }
  }

  proof order_is_transitive(samples)
  var latest: Stretch? = none, cold_at: Time? = none, longest: Stretch? = none
  for done, sample in samples {
    invariant if cold_at is some(time) {
      any i in 0..done {
        samples[i].at == time and samples[i].temperature < policy.threshold
      }
    }

    invariant if latest is some(run) {
      run.last <= now
        and stayed_hot(samples, policy, run.first, run.last)
        and is_fresh_start(samples, policy, run.first)
        and (any i in 0..done { samples[i].at == run.last })
        and (if cold_at is some(time) { time < run.first })
    }

    invariant every i in 0..done {
      if samples[i].at <= now and (if cold_at is some(time) { time < samples[i].at }) {
        latest is some(run)
          and samples[i].at <= run.last
          and (samples[i].at >= run.first or run.first - samples[i].at > policy.max_gap)
      }
    }

    invariant if longest is some(best) {
      best.last <= now
        and stayed_hot(samples, policy, best.first, best.last)
        and any i in 0..done { samples[i].at == best.last }
    }

    invariant every i in 0..done {
      every first: Int {
        if samples[i].at <= now and stayed_hot(samples, policy, first, samples[i].at) {
          is_as_good(longest, first, samples[i].at)
        }
      }
    }

    at = sample.at
    if sample.temperature < policy.threshold {
      latest = none
      cold_at = at
    } else if at != cold_at and at <= now {
      first = if latest is some(run) and at - run.last <= policy.max_gap { run.first } else { at }
      prove is_fresh_start(samples, policy, first)
      stretch = Stretch { first, last: at }
      if longest is none or stretch.length() > length_of(longest) { longest = stretch }
      latest = stretch
    }
  }

  is_going = latest is some(run) and now - run.last <= policy.max_gap
  Stretches { current: if is_going { latest } else { none }, longest }
}

// No stretch at heat runs up to this time from an earlier one.
spec fn is_fresh_start(samples: [Sample], policy: Policy, at: Int) -> Bool {
  every first: Int, last: Int {
    if first < at <= last { not stayed_hot(samples, policy, first, last) }
  }
}

proof fn order_is_transitive(samples: [Sample]) {
  require every i in 1..samples.size { is_in_order(samples[i - 1], samples[i]) }

  claim every j in 0..samples.size {
    every i in 0..j { is_in_order(samples[i], samples[j]) }
  }

  if samples.size > 1 { order_is_transitive(samples[..samples.size - 1]) }
}

// Samples go by time, and those of one second from the coldest up.
pub fn is_in_order(a: Sample, b: Sample) -> Bool {
  a.at < b.at or (a.at == b.at and a.temperature <= b.temperature)
}
