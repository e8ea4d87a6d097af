// The packets, as README.md lays them out. Numbers are big-endian.
import cursor
import ./credit { Credit, Horizon }
import ./history { History, Period }
import ./record { Ack, Batch, NumberRange, Outcome, Pile, Record, Time }

pub const max_datagram_size = 1_200  // This crosses nearly any network in one piece.

// A packet's first byte.
table Kind      | code: u8 {
  report        | 1
  receipt       | 2
  query         | 3
  answer        | 4
  batch         | 5
  ack           | 6
  history_query | 7
  history       | 8
}

const reading_code: u8 = 1
const turn_code: u8 = 2

// The sender chooses the id, so that it can tell this query's answer from an earlier one's.
pub data Query { id: u32, pile: Pile }

pub data HistoryQuery { id: u32, pile: Pile, since: Time }

pub type Request = report(Record) | query(Query) | history_query(HistoryQuery) | ack(Ack)

type Malformed {}

// Whether the record is at this place in the packet.
spec fn has_record(packet: [u8], at: Int, record: Record) -> Bool {
  packet.be16(at + 1) == record.pile and packet.be32(at + 3) == record.at and match record.event {
    :reading(probe, temperature) => packet.get(at) == 1
      and packet.be16(at + 7) == probe
      and packet.be16(at + 9) == u16.wrap(temperature)
    :turn => packet.get(at) == 2 and packet.be16(at + 7) == 0 and packet.be16(at + 9) == 0
  }
}

// Whether these ranges, and nothing else, follow an ack's epoch.
spec fn has_ranges(packet: [u8], ranges: [NumberRange]) -> Bool {
  packet.size == 9 + 16 * ranges.size and every i, range in ranges {
    packet.be64(9 + 16 * i) == range.first and packet.be64(17 + 16 * i) == range.last
  }
}

// The collector sends only acks, and nobody else may.
pub fn needs_collector_key(datagram: [u8]) -> Bool { datagram.first() == Kind.ack.code }

// Returns none unless the whole packet is one request.
pub fn parse(packet: [u8]) -> Request? {
  // A request is just what its bytes say.
  claim if result is some(request) {
    match request {
      :report(record) => packet.size == 12 and packet[0] == 1 and has_record(packet, 1, record)
      :query(query) => packet.size == 7
        and packet[0] == 3
        and packet.be32(1) == query.id
        and packet.be16(5) == query.pile
      :history_query(query) => packet.size == 11
        and packet[0] == 7
        and packet.be32(1) == query.id
        and packet.be16(5) == query.pile
        and packet.be32(7) == query.since
      :ack(ack) => packet.be64(1) == ack.epoch and packet[0] == 6 and has_ranges(packet, ack.ranges)
    }
  }

  var input = cursor.new(packet)
  request = read_request(edit input) catch _ { return none }
  if input.is_at_end() { request } else { none }
}

fn read_request(edit input: cursor.Cursor) -> Request {
  code = input.u8()
  match Kind.all.first_where(kind => kind.code == code) else fail Malformed {} {
    :report => :report(read_record(edit input))
    :query => :query(Query { id: input.be32(), pile: input.be16() })
    :history_query =>
      :history_query(HistoryQuery { id: input.be32(), pile: input.be16(), since: input.be32() })
    :ack => :ack(read_ack(edit input))
    :receipt | :answer | :batch | :history => fail Malformed {}
  }
}

fn read_ack(edit input: cursor.Cursor) -> Ack {
  var ack = Ack { epoch: input.be64(), ranges: [] }
  while not input.is_at_end() {
    first = input.be64()
    last = input.be64()
    if first > last { fail Malformed {} }
    ack.ranges.push(NumberRange { first, last })
  }

  ack
}

fn read_record(edit input: cursor.Cursor) -> Record {
  code = input.u8()
  pile = input.be16()
  at = input.be32()
  probe = input.be16()
  temperature = i16.wrap(input.be16())
  if code == reading_code {
    return Record { pile, at, event: :reading(probe, temperature) }
  }

  if code != turn_code or probe != 0 or temperature != 0 { fail Malformed {} }
  Record { pile, at, event: :turn }
}

fn put_record(edit packet: List<u8>, record: Record) {
  (code, probe, temperature) = match record.event {
    :reading(probe, temperature) => (reading_code, probe, temperature)
    :turn => (turn_code, u16(0), i16(0))
  }

  packet.push(code)
  packet.put_be16(record.pile)
  packet.put_be32(record.at)
  packet.put_be16(probe)
  packet.put_be16(u16.wrap(temperature))
}

// A receipt repeats its record, so a late one can't be taken for another's.
pub fn receipt(record: Record, outcome: Outcome) -> List<u8> {
  claim result.size == 13 and result[0] == 2 and has_record(result, 1, record)
  claim (result.get(12) == 0) == (outcome is :stored)

  var packet: List<u8> = [Kind.receipt.code]
  put_record(edit packet, record)
  packet.push(outcome.code)
  packet
}

pub fn answer(query: Query, credit: Credit, horizon: Horizon) -> List<u8> {
  claim result.size == 24 and result[0] == 4
  claim result.be32(1) == query.id and result.be16(5) == query.pile
  claim result.be32(7) == credit.current and result.be32(11) == credit.longest
  claim result.get(15) == if credit.is_met { 1 } else { 0 }
  claim result.be32(16) == horizon.turned_at and result.be32(20) == horizon.forgotten_through

  var packet: List<u8> = [Kind.answer.code]
  packet.put_be32(query.id)
  packet.put_be16(query.pile)
  packet.put_be32(credit.current)
  packet.put_be32(credit.longest)
  packet.push(if credit.is_met { 1 } else { 0 })
  packet.put_be32(horizon.turned_at)
  packet.put_be32(horizon.forgotten_through)
  packet
}

// Whether the period is at this place in the packet.
spec fn has_period(packet: [u8], at: Int, period: Period) -> Bool {
  packet.be32(at) == period.start
    and packet.be32(at + 4) == (period.end else 0)
    and packet.be32(at + 8) == (period.longest?.first else 0)
    and packet.be32(at + 12) == (period.longest?.last else 0)
    and packet.get(at + 16) == (if period.is_met { 1 } else { 0 })
    and packet.get(at + 17) == period.ended_by.code
}

pub fn history_answer(query: HistoryQuery, contents: History) -> List<u8> {
  claim result.size == 16 + 18 * contents.listed.size and result[0] == 8
  claim result.be32(1) == query.id and result.be16(5) == query.pile
  claim result.be32(7) == u32.of(contents.count) and result.be32(11) == u32.of(contents.streak)
  claim result.get(15) == if contents.has_passed { 1 } else { 0 }
  claim every i, period in contents.listed { has_period(result, 16 + 18 * i, period) }

  var packet: List<u8> = [Kind.history.code]
  packet.put_be32(query.id)
  packet.put_be16(query.pile)
  packet.put_be32(u32(contents.count))
  packet.put_be32(u32(contents.streak))
  packet.push(if contents.has_passed { 1 } else { 0 })
  for period in contents.listed { put_period(edit packet, period) }
  packet
}

fn put_period(edit packet: List<u8>, period: Period) {
  packet.put_be32(period.start)
  packet.put_be32(period.end else 0)
  packet.put_be32(period.longest?.first else 0)
  packet.put_be32(period.longest?.last else 0)
  packet.push(if period.is_met { 1 } else { 0 })
  packet.push(period.ended_by.code)
}

pub fn batch(number: u64, contents: Batch) -> List<u8> {
  // It has every record of the batch, since its ack will count for them all.
  claim result.size == 17 + 11 * contents.records.size and result[0] == 5
  claim result.be64(1) == contents.epoch and result.be64(9) == number
  claim every i, record in contents.records { has_record(result, 17 + 11 * i, record) }

  var packet: List<u8> = [Kind.batch.code]
  packet.put_be64(contents.epoch)
  packet.put_be64(number)
  for record in contents.records { put_record(edit packet, record) }
  packet
}
