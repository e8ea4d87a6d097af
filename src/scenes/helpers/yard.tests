// Plays the probes, the drivers and the operator. It writes and reads packets as README.md
// describes them, without the server's own code.
import cursor
import server/scenarios { udp_connect_to, write_bytes }
import ./signatures { packet_in, signed, yard_key }
import ./time { from_field, to_field, zero }

// Sends a datagram, and returns the reply, which is empty if none came.
pub fn exchange(sender: Str, datagram: [u8]) -> List<u8> {
  udp_connect_to(sender, 8090)
  write_bytes(sender, datagram, 3s).bytes()
}

// ## Reports

pub const stored: u8 = 0
pub const full: u8 = 1
pub const try_again: u8 = 2
pub const future: u8 = 3

fn record_bytes(kind: u8, pile: u16, ago: Duration, probe: u16, tenths: Int) -> List<u8> {
  var bytes: List<u8> = [kind]
  bytes.put_be16(pile)
  bytes.put_be32(to_field(ago))
  bytes.put_be16(probe)
  bytes.put_be16(u16.wrap(tenths))
  bytes
}

// It's hot, unless it's given another temperature.
pub fn reading(ago: Duration, tenths: Int = 600, pile: u16 = 1, probe: u16 = 1) -> List<u8> {
  record_bytes(1, pile, ago, probe, tenths)
}

pub fn readings(times: [Duration]) -> List<List<u8>> { times.map(ago => reading(ago)) }

pub fn cold(ago: Duration, pile: u16 = 1, probe: u16 = 1) -> List<u8> {
  reading(ago, 200, pile, probe)
}

pub fn turn(ago: Duration, pile: u16 = 1) -> List<u8> { record_bytes(2, pile, ago, 0, 0) }

// Returns the receipt's outcome, or none if no receipt came.
pub fn report(record: [u8], sender: Str = "probe") -> u8? {
  receipt = try packet_in(yard_key, exchange(sender, signed(yard_key, concat([[1], record]))))
  outcome = try receipt.last()
  expect receipt == concat([[2], record, [outcome]])
  outcome
}

pub fn report_all(records: [List<u8>]) {
  for record in records { expect report(record) == stored }
}

// ## Answers

pub data Answer {
  current: Duration,
  longest: Duration,
  is_met: Bool = false,
  turned_at: Duration = zero,
  forgotten_through: Duration = zero,
}

pub fn ask(pile: u16 = 1, sender: Str = "operator") -> Answer {
  id_and_pile = concat([[9, 8, 7, 6], pile.be_bytes()])
  datagram = exchange(sender, signed(yard_key, concat([[3], id_and_pile])))
  packet = packet_in(yard_key, datagram) else panic("there was no answer")
  expect packet.starts_with(concat([[4], id_and_pile]))
  var fields = cursor.new(packet[7..])
  answer = Answer {
    current: Duration.from_seconds(fields.be32()),
    longest: Duration.from_seconds(fields.be32()),
    is_met: match fields.u8() {
      0 => false
      1 => true
      else => panic("`met` is neither 0 nor 1")
    },
    turned_at: from_field(fields.be32()),
    forgotten_through: from_field(fields.be32()),
  }

  expect fields.is_at_end()
  answer
}

// ## Histories

pub type Ending = no_stretch | cold | turn | going | silence  // in the order of their codes

// A period's start, end, first, last, met and ended_by.
pub type Period = (Duration, Duration, Duration, Duration, Bool, Ending)

pub data History { periods: Int, streak: Int, has_passed: Bool = false, listed: List<Period> }

pub fn history_query(since: Duration, pile: u16, id: u32 = 0x09080706) -> List<u8> {
  concat([[7], id.be_bytes(), pile.be_bytes(), to_field(since).be_bytes()])
}

fn as_flag(byte: u8) -> Bool {
  expect byte <= 1
  byte == 1
}

pub fn ask_history(
  since: Duration = 12_000s,
  pile: u16 = 1,
  sender: Str = "operator",
  id: u32 = 0x09080706,
) -> History {
  query = history_query(since, pile, id)
  datagram = exchange(sender, signed(yard_key, query))
  packet = packet_in(yard_key, datagram) else panic("there was no history")
  expect packet.starts_with(concat([[8], query[1..7]]))
  var fields = cursor.new(packet[7..])
  var history = History {
    periods: fields.be32(),
    streak: fields.be32(),
    has_passed: as_flag(fields.u8()),
    listed: [],
  }

  while not fields.is_at_end() {
    history.listed.push(
      (
        from_field(fields.be32()),
        from_field(fields.be32()),
        from_field(fields.be32()),
        from_field(fields.be32()),
        as_flag(fields.u8()),
        Ending.all[fields.u8()],
      )
    )
  }

  history
}

pub fn not_passed(streak: Int, listed: [Period]) -> History {
  History { periods: listed.size, streak, listed }
}

pub fn empty_period(start: Duration, end: Duration) -> Period {
  (start, end, zero, zero, false, :no_stretch)
}
