const policy = Policy { threshold: 1, required: 3, max_gap: 2 }

// With so few values, generated records often collide.
type Small = u8 where it <= 12
type Heat = cold | warm | hot | hotter

type Report =
  | reading(at: Small, heat: Heat)
  | other_probe(at: Small, heat: Heat)
  | turn(Small)
  | other_pile(at: Small, is_turn: Bool)

fn Report.record(self) -> Record {
  match self {
    :reading(at, heat) => Record { pile: 1, at, event: :reading(1, i16(Int(heat))) }
    :other_probe(at, heat) => Record { pile: 1, at, event: :reading(0, i16(Int(heat))) }
    :turn(at) => Record { pile: 1, at, event: :turn }
    :other_pile(at, true) => Record { pile: 0, at, event: :turn }
    :other_pile(at, false) => Record { pile: 2, at, event: :reading(1, 0) }
  }
}

// The spec's words, tried on every pair of seconds. It shares no code with the server.
fn model_credit(records: [Record], now: Int) -> Credit {
  mine = records.filter(record => record.pile == 1)
  var current: u32 = 0, longest: u32 = 0
  for first in 1..=now {
    for last in first..=now {
      if not stayed_hot(mine, first, last) { continue }
      longest = max(longest, u32(last - first))
      has_cooled = mine.any(record => record.at > last and is_cold(record))
      if now - last <= 2 and not has_cooled { current = max(current, u32(last - first)) }
    }
  }

  Credit { current, longest, is_met: longest >= 3 }
}

fn is_cold(record: Record) -> Bool { record.event is :reading(_, temperature) and temperature < 1 }

fn stayed_hot(records: [Record], first: Int, last: Int) -> Bool {
  if records.any(record => record.event is :turn and record.at >= first) { return false }
  inside = records.filter(record => first <= record.at <= last)
  times = inside.map(record => Int(record.at))
  times.has(first)
    and times.has(last)
    and not inside.any(is_cold)
    and times.all(at => at == last or times.has(at + 1) or times.has(at + 2))
}

test "credit matches the model, whatever the order of the reports" (
  reports: List<Report>,
  now: Small,
) {
  records = reports.map(report => report.record())
  var forward = State {}, backward_twice = State {}
  for record in records { expect forward.add(record, now) == :stored }
  for record in (records + records).reversed() { expect backward_twice.add(record, now) == :stored }

  expected = model_credit(records, now)
  expect forward.credit(1, policy, now) == expected
  expect backward_twice.credit(1, policy, now) == expected
}

test "a record comes back from its key" (record: Record) {
  expect Record.from_key(record.key()) == record
}

test "a record may be dated a minute ahead, and one that's stored is confirmed whatever the time" {
  var state = State {}
  record = Record { pile: 1, at: 1_000, event: :turn }
  expect state.add(record, 939) == :future and state.cutoffs_of(1).turned_at == 0
  expect state.add(record, 940) == :stored
  expect state.add(record, 0) == :stored
}
