// The packets, as README.md lays them out. Numbers are big-endian.
import cursor
import ./record { Event, Record }

pub const max_datagram_size = 1_200  // This crosses nearly any network in one piece.

// A packet's first byte.
table Kind | code: u8 {
  report   | 1
  receipt  | 2
}

const reading_code: u8 = 1
const turn_code: u8 = 2

pub type Request = report(Record)

// What became of a report. Only `stored` confirms it.
pub table Outcome | code: u8 {
  stored          | 0
  full            | 1
  try_again       | 2
}

type Malformed {}

// Returns none unless the whole packet is one request.
pub fn parse(packet: [u8]) -> Request? {
  var input = cursor.new(packet)
  request = read_request(edit input) catch _ { return none }
  if input.is_at_end() { request } else { none }
}

fn read_request(edit input: cursor.Cursor) -> Request {
  if input.u8() != Kind.report.code { fail Malformed {} }
  :report(read_record(edit input))
}

fn read_record(edit input: cursor.Cursor) -> Record {
  code = input.u8()
  pile = input.be16()
  at = input.be32()
  probe = input.be16()
  temperature = i16.wrap(input.be16())
  if code == reading_code {
    return Record { pile, at, event: :reading(probe, temperature) }
  }

  if code != turn_code or probe != 0 or temperature != 0 { fail Malformed {} }
  Record { pile, at, event: :turn }
}

fn put_record(edit packet: List<u8>, record: Record) {
  (code, probe, temperature) = match record.event {
    :reading(probe, temperature) => (reading_code, probe, temperature)
    :turn => (turn_code, u16(0), i16(0))
  }

  packet.push(code)
  packet.put_be16(record.pile)
  packet.put_be32(record.at)
  packet.put_be16(probe)
  packet.put_be16(u16.wrap(temperature))
}

// A receipt repeats its record, so a late one can't be taken for another's.
pub fn receipt(record: Record, outcome: Outcome) -> List<u8> {
  var packet: List<u8> = [Kind.receipt.code]
  put_record(edit packet, record)
  packet.push(outcome.code)
  packet
}
