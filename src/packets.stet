// The packets, as README.md lays them out. Numbers are big-endian.
import cursor
import ./credit { Credit }
import ./record { Ack, Batch, NumberRange, Outcome, Pile, Record }
import ./state { Cutoffs }

pub const max_datagram_size = 1_200  // This crosses nearly any network in one piece.

// A packet's first byte.
table Kind | code: u8 {
  report   | 1
  receipt  | 2
  query    | 3
  answer   | 4
  batch    | 5
  ack      | 6
}

const reading_code: u8 = 1
const turn_code: u8 = 2

// The sender chooses the id, so that it can tell this query's answer from an earlier one's.
pub data Query { id: u32, pile: Pile }

pub type Request = report(Record) | query(Query) | ack(Ack)

type Malformed {}

// The collector sends only acks, and nobody else may.
pub fn needs_collector_key(datagram: [u8]) -> Bool { datagram.first() == Kind.ack.code }

// Returns none unless the whole packet is one request.
pub fn parse(packet: [u8]) -> Request? {
  var input = cursor.new(packet)
  request = read_request(edit input) catch _ { return none }
  if input.is_at_end() { request } else { none }
}

fn read_request(edit input: cursor.Cursor) -> Request {
  code = input.u8()
  match Kind.all.first_where(kind => kind.code == code) else fail Malformed {} {
    :report => :report(read_record(edit input))
    :query => :query(Query { id: input.be32(), pile: input.be16() })
    :ack => :ack(read_ack(edit input))
    :receipt | :answer | :batch => fail Malformed {}
  }
}

fn read_ack(edit input: cursor.Cursor) -> Ack {
  var ack = Ack { epoch: input.be64(), ranges: [] }
  while not input.is_at_end() {
    first = input.be64()
    last = input.be64()
    if first > last { fail Malformed {} }
    ack.ranges.push(NumberRange { first, last })
  }

  ack
}

fn read_record(edit input: cursor.Cursor) -> Record {
  code = input.u8()
  pile = input.be16()
  at = input.be32()
  probe = input.be16()
  temperature = i16.wrap(input.be16())
  if code == reading_code {
    return Record { pile, at, event: :reading(probe, temperature) }
  }

  if code != turn_code or probe != 0 or temperature != 0 { fail Malformed {} }
  Record { pile, at, event: :turn }
}

fn put_record(edit packet: List<u8>, record: Record) {
  (code, probe, temperature) = match record.event {
    :reading(probe, temperature) => (reading_code, probe, temperature)
    :turn => (turn_code, u16(0), i16(0))
  }

  packet.push(code)
  packet.put_be16(record.pile)
  packet.put_be32(record.at)
  packet.put_be16(probe)
  packet.put_be16(u16.wrap(temperature))
}

// A receipt repeats its record, so a late one can't be taken for another's.
pub fn receipt(record: Record, outcome: Outcome) -> List<u8> {
  var packet: List<u8> = [Kind.receipt.code]
  put_record(edit packet, record)
  packet.push(outcome.code)
  packet
}

pub fn answer(query: Query, credit: Credit, cutoffs: Cutoffs) -> List<u8> {
  var packet: List<u8> = [Kind.answer.code]
  packet.put_be32(query.id)
  packet.put_be16(query.pile)
  packet.put_be32(credit.current)
  packet.put_be32(credit.longest)
  packet.push(if credit.is_met { 1 } else { 0 })
  packet.put_be32(cutoffs.turned_at)
  packet.put_be32(cutoffs.forgotten_through)
  packet
}

pub fn batch(number: u64, contents: Batch) -> List<u8> {
  var packet: List<u8> = [Kind.batch.code]
  packet.put_be64(contents.epoch)
  packet.put_be64(number)
  for record in contents.records { put_record(edit packet, record) }
  packet
}
