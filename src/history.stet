// Splits a pile's readings into periods at its turns, and says whether enough in a row were met.
//
// The turns cut a timeline into spans. A span that ends at a repeat is part of a turning, so its
// readings count for nothing. Each other span holds the readings of one period.
import ./credit { Policy, Sample, Seconds, Stretch }
import ./record { Time }

pub const max_listed = 50

// What's stored of a pile since its history's beginning.
pub data Timeline {
  beginning: Time,
  turns: List<Time>,  // including the repeats
  samples: List<Sample>,

  // The latest turn at or before the beginning, if the first of `turns` is a repeat of it.
  earlier_turn: Time? = none,
}

// Why a period's longest stretch ended, and its code in a packet. The first that applies counts.
pub table Ending | code: u8 {
  no_stretch     | 0
  cold           | 1
  turn           | 2
  going          | 3
  silence        | 4
}

// It starts and ends at the first turn of a turning, or else starts at the history's beginning.
pub data Period {
  start: Time,
  end: Time?,  // The last period has none.
  longest: Stretch?,
  is_met: Bool,
  ended_by: Ending,
}

pub data History {
  count: Size,   // how many periods there are, listed or not
  streak: Size,  // the most of them in a row that are met
  has_passed: Bool,
  listed: List<Period>,  // the oldest ones
}

pub spec fn Timeline.is_in_order(self) -> Bool {
  (if @earlier_turn is some(turn) { turn <= @beginning })
    and (every turn in @turns { @beginning < turn })
    and (every j in 0..@turns.size {
      every i in 0..j { @turns[i] < @turns[j] }
    })
    and every i in 1..@samples.size { credit.is_in_order(@samples[i - 1], @samples[i]) }
}

// Spans are numbered from 0, and each turn ends the one that has its number.
pub spec fn Timeline.start_of(self, number: Int) -> Int { @turns.get(number - 1) else @beginning }

pub spec fn Timeline.ends_at_repeat(self, number: Int, turn_window: Int) -> Bool {
  @turns.get(number) is some(end)
    and (@turns.get(number - 1) else @earlier_turn) is some(turn)
    and end <= turn + turn_window
}

// How many periods end before this span.
pub spec fn Timeline.periods_before(self, number: Int, policy: Policy) -> Int {
  if number <= 0 { return 0 }
  @periods_before(number - 1, policy)
    + if @ends_at_repeat(number - 1, policy.turn_window) { 0 } else { 1 }
}

// The second of a turn is in neither of its spans.
pub spec fn Timeline.is_inside(self, number: Int, at: Int) -> Bool {
  @start_of(number) < at and if @turns.get(number) is some(end) { at < end }
}

// The pile stayed hot from one reading in this span to another.
pub spec fn Timeline.has_heat(
  self,
  number: Int,
  policy: Policy,
  now: Int,
  first: Int,
  last: Int,
) -> Bool {
  last <= now
    and @is_inside(number, first)
    and @is_inside(number, last)
    and credit.stayed_hot(@samples, policy, first, last)
}

pub spec fn Timeline.meets(self, number: Int, policy: Policy, now: Int) -> Bool {
  policy.required == 0 or any first in @samples {
    any last in @samples {
      @has_heat(number, policy, now, first.at, last.at) and last.at - first.at >= policy.required
    }
  }
}

// The spans from `from` up to `to`, which is left out, hold this many periods, and each of those
// had the required time at heat.
pub spec fn Timeline.has_streak(
  self,
  policy: Policy,
  now: Int,
  from: Int,
  to: Int,
  length: Int,
) -> Bool {
  0 <= from <= to <= @turns.size + 1
    and length == @periods_before(to, policy) - @periods_before(from, policy)
    and every number in from..to {
      @ends_at_repeat(number, policy.turn_window) or @meets(number, policy, now)
    }
}

// Why a stretch of this span goes no further than `last`.
spec fn Timeline.ending_at(self, number: Int, policy: Policy, now: Int, last: Int) -> Ending {
  if any sample in @samples {
    @is_inside(number, sample.at)
      and sample.temperature < policy.threshold
      and last < sample.at <= last + policy.max_gap
  } {
    :cold
  } else if @turns.get(number) is some(end) and end <= last + policy.max_gap {
    :turn
  } else if number == @turns.size and credit.is_still_hot(@samples, policy, last, now) {
    :going
  } else {
    :silence
  }
}

// Every field but `start` is right for the period whose readings this span holds.
pub spec fn Timeline.has_period(
  self,
  number: Int,
  policy: Policy,
  now: Int,
  period: Period,
) -> Bool {
  period.end == @turns.get(number)
    and period.is_met == (credit.length_of(period.longest) >= policy.required)
    and (every first: Int, last: Int {
      if @has_heat(number, policy, now, first, last) {
        credit.is_as_good(period.longest, first, last)
      }
    })
    and match period.longest {
      none => period.ended_by is :no_stretch
      some(best) => @has_heat(number, policy, now, best.first, best.last)
        and period.ended_by == @ending_at(number, policy, now, best.last)
    }
}

// Each turn between the period's start and its end is a repeat.
pub spec fn Timeline.has_only_repeats(self, period: Period, turn_window: Int) -> Bool {
  every number, turn in @turns {
    if period.start < turn and (if period.end is some(end) { turn < end }) {
      @ends_at_repeat(number, turn_window)
    }
  }
}

// A pile may have a million periods, so only those that are listed are kept.
pub fn Timeline.history(self, policy: Policy, now: Int) -> History {
  proved require @is_in_order()

  claim result.count == @periods_before(@turns.size + 1, policy)
  claim 1 <= result.listed.size == min(result.count, 50)
  claim every index, period in result.listed {
    any number in 0..=@turns.size {
      not @ends_at_repeat(number, policy.turn_window)
        and @periods_before(number, policy) == index
        and @has_period(number, policy, now, period)
    }
  }

  // Each period starts where the one before it ended.
  claim result.listed[0].start == @beginning
  claim every i in 1..result.listed.size { result.listed[i - 1].end == result.listed[i].start }

  // Only a repeat is passed over, and without a turn window there are none.
  claim every period in result.listed { @has_only_repeats(period, policy.turn_window) }
  claim if policy.turn_window == 0 { result.count == @turns.size + 1 }

  // That many periods in a row had the required time, and no more did.
  claim any from: Int, to: Int { @has_streak(policy, now, from, to, result.streak) }
  claim every from: Int, to: Int, length: Int {
    if @has_streak(policy, now, from, to, length) { length <= result.streak }
  }

  claim result.has_passed == (result.streak >= policy.periods)

  // These are spans' numbers. The latest streak starts at `run_from`.
  spec var run_from = 0
  spec var best_from = 0
  spec var best_to = 0
  var listed = List<Period>(), start = @beginning
  var count: Size = 0, in_a_row: Size = 0, streak: Size = 0
  for number in 0..@turns.size + 1 {
    invariant count == @periods_before(number, policy) and listed.size == min(count, 50)

    invariant (listed.first()?.start else start) == @beginning
    invariant if 0 < count <= 50 and number <= @turns.size { listed[count - 1].end == start }

    invariant every i, turn in @turns {
      if i < number and start < turn { @ends_at_repeat(i, policy.turn_window) }
    }

    invariant @has_streak(policy, now, run_from, number, in_a_row)
    invariant every from: Int, length: Int {
      if @has_streak(policy, now, from, number, length) { length <= in_a_row }
    }

    // The prover can find the first of these, but it says what `best_from` and `best_to` are.
    invariant @has_streak(policy, now, best_from, best_to, streak)
    invariant every from: Int, to: Int, length: Int {
      if to <= number and @has_streak(policy, now, from, to, length) { length <= streak }
    }

    prove every from: Int, length: Int {
      if from <= number and @has_streak(policy, now, from, number + 1, length) {
        @has_streak(policy, now, from, number, count - @periods_before(from, policy))
      }
    }

    if @is_repeat(number, policy.turn_window) { continue }
    period = @period(number, start, policy, now)
    if period.end is some(end) { start = end }
    in_a_row = if period.is_met { in_a_row + 1 } else { 0 }
    spec run_from = if period.is_met { run_from } else { number + 1 }
    spec best_from = if in_a_row > streak { run_from } else { best_from }
    spec best_to = if in_a_row > streak { number + 1 } else { best_to }
    streak = max(streak, in_a_row)
    if count < max_listed { listed.push(period) }
    count += 1
  }

  History { count, streak, has_passed: streak >= policy.periods, listed }
}

// Whether there's a turn with this number, and it's a repeat.
fn Timeline.is_repeat(self, number: Size, turn_window: Seconds) -> Bool {
  proved require @is_in_order()

  claim result == @ends_at_repeat(number, turn_window)

  turn = @turns.get(number) else return false
  previous = if number == 0 { @earlier_turn else return false } else { @turns[number - 1] }
  turn - previous <= turn_window
}

fn Timeline.period(self, number: Size, start: Time, policy: Policy, now: Int) -> Period {
  proved require @is_in_order() and number <= @turns.size

  claim result.start == start and @has_period(number, policy, now, result)
  claim result.is_met == @meets(number, policy, now)

  counts_after = if number == 0 { @beginning } else { @turns[number - 1] }
  end = @turns.get(number)
  samples = between(@samples, counts_after, end)
  found = credit.find_stretches(samples, policy, now)
  Period {
    start,
    end,
    longest: found.longest,
    is_met: credit.length_of(found.longest) >= policy.required,
    ended_by: ending(found, samples, end, policy),
  }
}

// Returns the samples that are later than `start` and earlier than `end`.
fn between(samples: [Sample], start: Time, end: Time?) -> [Sample] {
  later = samples[samples.partition_point(sample => sample.at <= start)..]
  if end is some(turn) { later[..later.partition_point(sample => sample.at < turn)] } else { later }
}

fn ending(found: credit.Stretches, samples: [Sample], end: Time?, policy: Policy) -> Ending {
  longest = found.longest else return :no_stretch
  limit = Int(longest.last) + policy.max_gap
  if samples.any(
    sample => longest.last < sample.at <= limit and sample.temperature < policy.threshold
  ) {
    :cold
  } else if end is some(turn) {
    if turn <= limit { :turn } else { :silence }
  } else if found.current == longest {
    :going
  } else {
    :silence
  }
}

// This is what's left of `whole` when its beginning is moved later.
pub spec fn Timeline.is_tail_of(self, whole: Timeline) -> Bool {
  @beginning >= whole.beginning
    and (every at: Time { @turns.has(at) == (at > @beginning and whole.turns.has(at)) })
    and (every sample in @samples { whole.samples.has(sample) })
    and every sample in whole.samples {
      if sample.at > @beginning { @samples.has(sample) }
    }
}

pub proof fn a_later_beginning_adds_no_streak(
  whole: Timeline,
  tail: Timeline,
  policy: Policy,
  now: Int,
) {
  require whole.is_in_order(), tail.is_in_order(), tail.is_tail_of(whole)

  // A turn may have stopped being a repeat, but none has become one.
  require every number, turn in whole.turns {
    if tail.turns.get(0) == turn and tail.ends_at_repeat(0, policy.turn_window) {
      whole.ends_at_repeat(number, policy.turn_window)
    }
  }

  spec skipped = whole.turns.size - tail.turns.size
  claim every from: Int, to: Int, length: Int {
    if tail.has_streak(policy, now, from, to, length) {
      whole.has_streak(policy, now, from + skipped, to + skipped, length)
    }
  }

  same_last_turns(whole, tail, tail.turns.size)
  prove every number in skipped..=whole.turns.size {
    if tail.meets(number - skipped, policy, now) { whole.meets(number, policy, now) }
  } by {
    a_wider_period_is_met(whole, tail, number, number - skipped, policy, now)
  }

  // If the tail's first turn has stopped being a repeat, the period that it now ends is too short.
  prove if whole.ends_at_repeat(skipped, policy.turn_window) { not tail.meets(0, policy, now) }

  prove every from: Int, to: Int, length: Int {
    if tail.has_streak(policy, now, from, to, length) {
      whole.has_streak(policy, now, from + skipped, to + skipped, length)
    }
  } by {
    same_period_count(whole, tail, policy, skipped, from, to)
  }
}

proof fn same_period_count(
  whole: Timeline,
  tail: Timeline,
  policy: Policy,
  skipped: Int,
  from: Int,
  to: Int,
) {
  require 0 <= skipped, 0 <= from <= to
  require every number in from..to {
    tail.ends_at_repeat(number, policy.turn_window)
      == whole.ends_at_repeat(number + skipped, policy.turn_window)
  }

  claim tail.periods_before(to, policy) - tail.periods_before(from, policy)
    == whole.periods_before(to + skipped, policy) - whole.periods_before(from + skipped, policy)

  if from < to {
    same_period_count(whole, tail, policy, skipped, from, to - 1)
  }
}

proof fn a_wider_period_is_met(
  whole: Timeline,
  tail: Timeline,
  wide: Int,
  narrow: Int,
  policy: Policy,
  now: Int,
) {
  require tail.is_tail_of(whole), tail.meets(narrow, policy, now)
  require whole.turns.get(wide) == tail.turns.get(narrow)
  require max(whole.start_of(wide), tail.beginning) <= tail.start_of(narrow)

  claim whole.meets(wide, policy, now)

  prove every first: Int, last: Int {
    if tail.has_heat(narrow, policy, now, first, last) {
      whole.has_heat(wide, policy, now, first, last)
    }
  }
}

proof fn same_last_turns(whole: Timeline, tail: Timeline, count: Int) {
  require whole.is_in_order(), tail.is_in_order(), tail.is_tail_of(whole)
  require 0 <= count <= tail.turns.size

  spec skipped = whole.turns.size - tail.turns.size
  claim count <= whole.turns.size
  claim every i in tail.turns.size - count..tail.turns.size {
    whole.turns.get(i + skipped) == tail.turns[i]
  }

  if count > 0 { same_last_turns(whole, tail, count - 1) }
}
