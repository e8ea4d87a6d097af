// Splits a pile's readings into periods at its turns, and says whether enough in a row were met.
import ./credit { Policy, Sample, Stretch }
import ./record { Time }

pub const max_listed = 50

// What's stored of a pile since its history's beginning.
pub data Timeline { beginning: Time, turns: List<Time>, samples: List<Sample> }

// Why a period's longest stretch ended, and its code in a packet. The first that applies counts.
pub table Ending | code: u8 {
  no_stretch     | 0
  cold           | 1
  turn           | 2
  going          | 3
  silence        | 4
}

pub data Period {
  start: Time,
  end: Time?,  // The last period has none.
  longest: Stretch?,
  is_met: Bool,
  ended_by: Ending,
}

pub data History {
  count: Size,   // how many periods there are, listed or not
  streak: Size,  // the most of them in a row that are met
  has_passed: Bool,
  listed: List<Period>,  // the oldest ones
}

pub spec fn Timeline.is_in_order(self) -> Bool {
  (every turn in @turns { @beginning < turn })
    and (every j in 0..@turns.size {
      every i in 0..j { @turns[i] < @turns[j] }
    })
    and every i in 1..@samples.size { credit.is_in_order(@samples[i - 1], @samples[i]) }
}

// Periods are numbered from 0, and each turn ends the one that has its number.
pub spec fn Timeline.start_of(self, number: Int) -> Int { @turns.get(number - 1) else @beginning }

// The second of a turn is in neither of its periods.
pub spec fn Timeline.is_inside(self, number: Int, at: Int) -> Bool {
  @start_of(number) < at and if @turns.get(number) is some(end) { at < end }
}

// The pile stayed hot from one reading in this period to another.
pub spec fn Timeline.has_heat(
  self,
  number: Int,
  policy: Policy,
  now: Int,
  first: Int,
  last: Int,
) -> Bool {
  last <= now
    and @is_inside(number, first)
    and @is_inside(number, last)
    and credit.stayed_hot(@samples, policy, first, last)
}

pub spec fn Timeline.meets(self, number: Int, policy: Policy, now: Int) -> Bool {
  policy.required == 0 or any first in @samples {
    any last in @samples {
      @has_heat(number, policy, now, first.at, last.at) and last.at - first.at >= policy.required
    }
  }
}

// The periods from `from` up to `to`, which is left out, each had the required time at heat.
pub spec fn Timeline.has_streak(self, policy: Policy, now: Int, from: Int, to: Int) -> Bool {
  0 <= from <= to <= @turns.size + 1 and every number in from..to { @meets(number, policy, now) }
}

// Why a stretch of this period goes no further than `last`.
spec fn Timeline.ending_at(self, number: Int, policy: Policy, now: Int, last: Int) -> Ending {
  if any sample in @samples {
    @is_inside(number, sample.at)
      and sample.temperature < policy.threshold
      and last < sample.at <= last + policy.max_gap
  } {
    :cold
  } else if @turns.get(number) is some(end) and end <= last + policy.max_gap {
    :turn
  } else if number == @turns.size and credit.is_still_hot(@samples, policy, last, now) {
    :going
  } else {
    :silence
  }
}

// Every field is right for the period with this number.
pub spec fn Timeline.has_period(
  self,
  number: Int,
  policy: Policy,
  now: Int,
  period: Period,
) -> Bool {
  period.start == @start_of(number)
    and period.end == @turns.get(number)
    and period.is_met == (credit.length_of(period.longest) >= policy.required)
    and (every first: Int, last: Int {
      if @has_heat(number, policy, now, first, last) {
        credit.is_as_good(period.longest, first, last)
      }
    })
    and match period.longest {
      none => period.ended_by is :no_stretch
      some(best) => @has_heat(number, policy, now, best.first, best.last)
        and period.ended_by == @ending_at(number, policy, now, best.last)
    }
}

// A pile may have a million periods, so only those that are listed are kept.
pub fn Timeline.history(self, policy: Policy, now: Int) -> History {
  proved require @is_in_order()

  claim result.count == @turns.size + 1 and result.listed.size == min(result.count, 50)
  claim every number, period in result.listed { @has_period(number, policy, now, period) }

  // That many periods in a row had the required time, and no more did.
  claim any to: Int { @has_streak(policy, now, to - result.streak, to) }
  claim every from: Int, to: Int {
    if @has_streak(policy, now, from, to) { to - from <= result.streak }
  }

  claim result.has_passed == (result.streak >= policy.periods)

  spec var streak_ends = 0
  count = @turns.size + 1
  var listed = List<Period>(), in_a_row: Size = 0, streak: Size = 0
  for number in 0..count {
    invariant @has_streak(policy, now, number - in_a_row, number)
    invariant in_a_row == number or not @meets(number - in_a_row - 1, policy, now)

    // The best streak so far ends at `streak_ends`.
    invariant @has_streak(policy, now, streak_ends - streak, streak_ends) and streak_ends <= number
    invariant every from: Int, to: Int {
      if to <= number and @has_streak(policy, now, from, to) { to - from <= streak }
    }

    period = @period(number, policy, now)
    in_a_row = if period.is_met { in_a_row + 1 } else { 0 }
    spec streak_ends = if in_a_row > streak { number + 1 } else { streak_ends }
    streak = max(streak, in_a_row)
    if number < max_listed { listed.push(period) }
  }

  History { count, streak, has_passed: streak >= policy.periods, listed }
}

fn Timeline.period(self, number: Size, policy: Policy, now: Int) -> Period {
  proved require @is_in_order() and number <= @turns.size

  claim @has_period(number, policy, now, result)
  claim result.is_met == @meets(number, policy, now)

  start = if number == 0 { @beginning } else { @turns[number - 1] }
  end = @turns.get(number)
  samples = between(@samples, start, end)
  found = credit.find_stretches(samples, policy, now)
  Period {
    start,
    end,
    longest: found.longest,
    is_met: credit.length_of(found.longest) >= policy.required,
    ended_by: ending(found, samples, end, policy),
  }
}

// Returns the samples that are later than `start` and earlier than `end`.
fn between(samples: [Sample], start: Time, end: Time?) -> [Sample] {
  later = samples[samples.partition_point(sample => sample.at <= start)..]
  if end is some(turn) { later[..later.partition_point(sample => sample.at < turn)] } else { later }
}

fn ending(found: credit.Stretches, samples: [Sample], end: Time?, policy: Policy) -> Ending {
  longest = found.longest else return :no_stretch
  limit = Int(longest.last) + policy.max_gap
  if samples.any(
    sample => longest.last < sample.at <= limit and sample.temperature < policy.threshold
  ) {
    :cold
  } else if end is some(turn) {
    if turn <= limit { :turn } else { :silence }
  } else if found.current == longest {
    :going
  } else {
    :silence
  }
}

// This is what's left of `whole` when its beginning is moved later.
pub spec fn Timeline.is_tail_of(self, whole: Timeline) -> Bool {
  @beginning >= whole.beginning
    and (every at: Time { @turns.has(at) == (at > @beginning and whole.turns.has(at)) })
    and (every sample in @samples { whole.samples.has(sample) })
    and every sample in whole.samples {
      if sample.at > @beginning { @samples.has(sample) }
    }
}

pub proof fn a_later_beginning_adds_no_streak(
  whole: Timeline,
  tail: Timeline,
  policy: Policy,
  now: Int,
) {
  require whole.is_in_order(), tail.is_in_order(), tail.is_tail_of(whole)

  spec skipped = whole.turns.size - tail.turns.size
  claim every from: Int, to: Int {
    if tail.has_streak(policy, now, from, to) {
      whole.has_streak(policy, now, from + skipped, to + skipped)
    }
  }

  same_last_turns(whole, tail, tail.turns.size)
  prove every number in skipped..=whole.turns.size {
    if tail.meets(number - skipped, policy, now) { whole.meets(number, policy, now) }
  } by {
    a_wider_period_is_met(whole, tail, number, number - skipped, policy, now)
  }
}

proof fn a_wider_period_is_met(
  whole: Timeline,
  tail: Timeline,
  wide: Int,
  narrow: Int,
  policy: Policy,
  now: Int,
) {
  require tail.is_tail_of(whole), tail.meets(narrow, policy, now)
  require whole.turns.get(wide) == tail.turns.get(narrow)
  require max(whole.start_of(wide), tail.beginning) <= tail.start_of(narrow)

  claim whole.meets(wide, policy, now)

  prove every first: Int, last: Int {
    if tail.has_heat(narrow, policy, now, first, last) {
      whole.has_heat(wide, policy, now, first, last)
    }
  }
}

proof fn same_last_turns(whole: Timeline, tail: Timeline, count: Int) {
  require whole.is_in_order(), tail.is_in_order(), tail.is_tail_of(whole)
  require 0 <= count <= tail.turns.size

  spec skipped = whole.turns.size - tail.turns.size
  claim count <= whole.turns.size
  claim every i in tail.turns.size - count..tail.turns.size {
    whole.turns.get(i + skipped) == tail.turns[i]
  }

  if count > 0 { same_last_turns(whole, tail, count - 1) }
}
