// What the tests of the parts share. Each part's own tests are beside it, in state/.
import ./record { NumberRange }

const roomy = 1_000_000
const policy = Policy { threshold: 1, required: 3, max_gap: 2 }

fn hot(at: Int) -> Record { Record { pile: 1, at: u32(at), event: :reading(1, 600) } }

fn ack(epoch: u64, first: u64, last: u64) -> Ack {
  Ack { epoch, ranges: [NumberRange { first, last }] }
}

fn State.acknowledge(edit self, ack: Ack) {
  while @acknowledge_one(ack) is not none {}
}

// Plays a collector that acknowledges everything, and returns what it was sent.
fn State.deliver_all(edit self) -> List<Record> {
  var sent = List<Record>()
  while @next_batch_size() > 0 or @batches.size() > 0 {
    @seal_batch(7)
    for batch in @batches.all().values() { sent.extend(batch.records) }
    @acknowledge(ack(7, 0, u64.max_value()))
  }

  sent
}

// Returns a State whose readings are at seconds 1 to `count`, each in a batch of that number while
// another may be in flight.
fn with_batches(count: Int) -> State {
  var state = State {}
  for at in 1..=count {
    expect state.receive(hot(at), at, roomy).outcome == :stored
    state.seal_batch(7)
  }

  state
}

// ## Drawn reports

// With so few values, generated records often collide.
type Small = u8 where it <= 12

table Heat | tenths: i16 {
  frozen   | -1
  cold     | 0
  hot      | 1
  hotter   | 256
  hottest  | 1_000
  faulty   | 1_001
}

// A report is about one pile, unless it's about a neighbor, whose rows are next to that pile's.
type Report =
  | reading(at: Small, heat: Heat)
  | other_probe(at: Small, heat: Heat)
  | turn(Small)
  | neighbor(is_above: Bool, at: Small, heat: Heat?)

fn Report.record(self, pile: Pile) -> Record {
  match self {
    :reading(at, heat) => Record { pile, at, event: :reading(1, heat.tenths) }
    :other_probe(at, heat) => Record { pile, at, event: :reading(0, heat.tenths) }
    :turn(at) => Record { pile, at, event: :turn }
    :neighbor(is_above, at, heat) => Record {
      pile: if is_above { pile +% 1 } else { pile -% 1 },
      at,
      event: if heat is some(known) { :reading(1, known.tenths) } else { :turn },
    }
  }
}

fn with_neighbors(pile: Pile) -> [Pile; 3] { [pile -% 1, pile, pile +% 1] }

// ## A slow model of credit

// README.md's rules for credit, tried on every pair of seconds. It shares no code with the server.
fn model_credit(records: [Record], pile: Pile, now: Int) -> Credit {
  mine = records.filter(record => record.pile == pile and not is_faulty(record))
  var current: u32 = 0, longest: u32 = 0
  for first in 1..=now {
    for last in first..=now {
      if not stayed_hot(mine, first, last) { continue }
      longest = max(longest, u32(last - first))
      has_cooled = mine.any(record => record.at > last and is_cold(record))
      if now - last <= 2 and not has_cooled { current = max(current, u32(last - first)) }
    }
  }

  Credit { current, longest, is_met: longest >= 3 }
}

fn is_cold(record: Record) -> Bool { record.event is :reading(_, temperature) and temperature < 1 }

fn is_faulty(record: Record) -> Bool {
  record.event is :reading(_, temperature) and temperature > 1_000
}

fn stayed_hot(records: [Record], first: Int, last: Int) -> Bool {
  if records.any(record => record.event is :turn and record.at >= first) { return false }
  inside = records.filter(record => first <= record.at <= last)
  times = inside.map(record => Int(record.at))
  times.has(first)
    and times.has(last)
    and not inside.any(is_cold)
    and times.all(at => at == last or times.has(at + 1) or times.has(at + 2))
}

// ## Drawn steps

// One drawn thing that happens at a yard. Each test says what its senders send.
type Step<Sent> = send(Sent) | upkeep(Upkeep)

type Upkeep =
  | seal
  | arrive(pick: Small)  // One batch reaches the collector, and is acknowledged.
  | catch_up             // Every record does.
  | lower_capacity

// A store, and all that it has ever confirmed.
type Yard {
  state: State = State {},
  capacity: Int,
  now: Int,
  is_orderly: Bool = false,      // whether batches arrive in order, and no report is late
  confirmed: List<Record> = [],  // oldest first
}

fn Yard.report(edit self, record: Record) -> ignorable Outcome {
  outcome = @state.receive(record, @now, @capacity).outcome
  if outcome == :stored and not @confirmed.has(record) {
    @confirmed.insert(@confirmed.partition_point(other => other.at < record.at), record)
  }

  outcome
}

// Returns the records that reach the collector. Each test says how far its capacity is lowered.
fn Yard.apply(edit self, upkeep: Upkeep, lower_to: Int) -> ignorable List<Record> {
  match upkeep {
    :seal => @state.seal_batch(7)
    :arrive(pick) => {
      batches = @state.batches.all().to_list()
      if batches.is_empty() { return [] }
      (number, batch) = batches[if @is_orderly { 0 } else { pick % batches.size }]
      @state.acknowledge(ack(7, number, number))
      return batch.records
    }
    :catch_up => return @state.deliver_all()
    :lower_capacity => {
      @capacity = lower_to
      while @state.shrink_toward(@capacity) is not none {}
    }
  }

  []
}
