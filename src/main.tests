// These tests run the real main on a simulated network, disk and clock. They write and read packets
// as README.md describes them, without the server's own code.
import codec
import cursor
import runtime
import sha256
import server/scenarios {
  checkpoint, kill, move_clock, power_loss, run_command, send_sigterm, set_disk_fault, start,
  start_command, stored_rows, udp_connect_to, udp_listen_at, wait, write_bytes,
}

with scenarios

const yard_key = "the key of the yard"
const collector_key = "the key of the collector"
const both_keys: List<Text> = ["YARD_KEY={yard_key}", "COLLECTOR_KEY={collector_key}"]

const stored: u8 = 0
const full: u8 = 1
const try_again: u8 = 2
const future: u8 = 3

// A scene begins on 2027-03-01 at 09:00. Its records are dated in minutes from the midnight before.
const midnight = 1_803_859_200

const flags =
  "--listen 127.0.0.1:8090 --collector 127.0.0.1:9000 --threshold 55 --duration 3h --max-gap 1h"

fn arguments(more_flags: Str) -> List<Text> {
  var words = List<Text>()
  for word in "{flags} {more_flags}".words() { words.push(word) }
  words
}

fn with_server(more_flags: Str = "", scene: fn()) {
  scenarios.run(main, settings: both_keys + arguments(more_flags), () => {
    udp_listen_at("collector", 9000)
    scene()
  })
}

// The same, but a pile needs only an hour, and gaps of up to half an hour are tolerated.
fn with_hour_server(more_flags: Str = "", scene: fn()) {
  scenarios.run(main, settings: both_keys + hour_arguments(more_flags), () => {
    udp_listen_at("collector", 9000)
    scene()
  })
}

fn hour_arguments(more_flags: Str) -> List<Text> {
  arguments(more_flags).map(word => word.replace("1h", "30m").replace("3h", "1h"))
}

fn record_bytes(kind: u8, pile: u16, second: Int, probe: u16, tenths: Int) -> List<u8> {
  var bytes: List<u8> = [kind]
  bytes.put_be16(pile)
  bytes.put_be32(u32(midnight + second))
  bytes.put_be16(probe)
  bytes.put_be16(u16.wrap(tenths))
  bytes
}

fn reading(
  minute: Int,
  second: Int = 0,
  tenths: Int = 600,
  pile: u16 = 1,
  probe: u16 = 1,
) -> List<u8> {
  record_bytes(1, pile, 60 * minute + second, probe, tenths)
}

// A reading from this many seconds before the scene began.
fn ago(seconds: Int, tenths: Int = 600, pile: u16 = 1, probe: u16 = 1) -> List<u8> {
  reading(540, -seconds, tenths, pile, probe)
}

fn turn(minute: Int, second: Int = 0, pile: u16 = 1) -> List<u8> {
  record_bytes(2, pile, 60 * minute + second, 0, 0)
}

fn signed(key: Str, packet: [u8]) -> List<u8> {
  concat([packet, sha256.hmac(key, packet).to_send()])
}

// Checks a datagram's signature, and returns its packet, or none if there was no datagram.
fn packet_in(key: Str, datagram: [u8]) -> List<u8>? {
  if datagram.is_empty() { return none }
  packet = datagram[..datagram.size - 32]
  expect datagram == signed(key, packet)
  packet
}

// Sends a datagram, and returns the reply, which is empty if none came.
fn exchange(sender: Str, datagram: [u8]) -> List<u8> {
  udp_connect_to(sender, 8090)
  write_bytes(sender, datagram, 3s).bytes()
}

// Returns the receipt's outcome, or none if no receipt came.
fn report(record: [u8], sender: Str = "probe") -> u8? {
  receipt = try packet_in(yard_key, exchange(sender, signed(yard_key, concat([[1], record]))))
  outcome = try receipt.last()
  expect receipt == concat([[2], record, [outcome]])
  outcome
}

fn report_all(records: [List<u8>]) {
  for record in records { expect report(record) == stored }
}

data Answer {
  current: Duration,
  longest: Duration,
  is_met: Bool = false,
  turned_at: Int = 0,
  forgotten_through: Int = 0,
}

fn ask(pile: u16 = 1, sender: Str = "operator") -> Answer {
  id_and_pile = concat([[9, 8, 7, 6], pile.be_bytes()])
  datagram = exchange(sender, signed(yard_key, concat([[3], id_and_pile])))
  packet = packet_in(yard_key, datagram) else panic("there was no answer")
  expect packet.starts_with(concat([[4], id_and_pile]))
  var fields = cursor.new(packet[7..])
  answer = Answer {
    current: Duration.from_seconds(fields.be32()),
    longest: Duration.from_seconds(fields.be32()),
    is_met: match fields.u8() {
      0 => false
      1 => true
      else => panic("`met` is neither 0 nor 1")
    },
    turned_at: fields.be32(),
    forgotten_through: fields.be32(),
  }

  expect fields.is_at_end()
  answer
}

test "confirmed records survive a power cut, and a duplicate is stored once" {
  with_server(() => {
    for record in [reading(0), turn(0), reading(0)] { expect report(record) == stored }
    power_loss()
    start([])
    expect report(reading(0)) == stored
    expect stored_rows("records").size == 2
  })
}

test "a duplicate isn't confirmed while the first copy is still being saved" {
  with_server(() => {
    set_disk_fault(:slow(5s))
    outcomes = tasks.map_index(3, i => report(reading(0), "probe-{i}"))
    expect outcomes.all(outcome => outcome is none)
  })
}

test "a full disk refuses a new record, and still confirms one that it has" {
  with_server(() => {
    expect report(reading(0)) == stored
    set_disk_fault(:full)
    expect report(reading(1)) == full
    expect report(reading(0)) == stored

    set_disk_fault(:ok)
    expect report(reading(1)) == stored
  })
}

test "a datagram that isn't a request gets no reply" {
  with_server(() => {
    expect exchange("stranger", "hello").is_empty()
    expect exchange("probe", signed(yard_key, "hello")).is_empty()
    expect exchange("probe", signed(yard_key, "")).is_empty()
    expect report(reading(0)) == stored
  })
}

test "a report that's unsigned, forged or damaged isn't stored" {
  with_server(() => {
    packet = concat([[1], reading(0)])
    var damaged = signed(yard_key, packet)
    damaged[11] ^= 1
    for datagram in [packet, signed("the key of a stranger", packet), damaged] {
      expect exchange("stranger", datagram).is_empty()
    }

    expect stored_rows("records").is_empty()
  })
}

test "a query is answered only if it's signed with the yard's key" {
  with_server(() => {
    packet: List<u8> = [3, 9, 8, 7, 6, 0, 1]
    for datagram in [
      packet,
      signed("the key of a stranger", packet),
      signed(collector_key, packet),
    ] {
      expect exchange("stranger", datagram).is_empty()
    }

    expect not exchange("operator", signed(yard_key, packet)).is_empty()
  })
}

test "the server won't start without both keys" {
  (given, missing) = each((both_keys[0], "COLLECTOR_KEY"), (both_keys[1], "YARD_KEY"))
  scenarios.run(main, autostart: false, settings: [given], () => {
    outcome = run_command(flags)
    expect outcome.exit_code == 2 and outcome.stderr.contains(missing)
  })
}

test "the server won't start with equal keys" {
  same_keys: List<Text> = ["YARD_KEY={yard_key}", "COLLECTOR_KEY={yard_key}"]
  scenarios.run(main, autostart: false, settings: same_keys, () => {
    server = start_command(flags)
    expect server.wait_for_exit(5s) == 2 and server.stdout() == ""
    expect server.stderr().contains("YARD_KEY") and server.stderr().contains("COLLECTOR_KEY")
    expect not server.stderr().contains(yard_key)
  })
}

// The ways that a variable can give a key.
type Spelling = plain | hex | base64

fn Spelling.of(self, key: Str) -> Text {
  match self {
    :plain => key
    :hex => "hex:{codec.hex(key)}"
    :base64 => "base64:{codec.base64(key)}"
  }
}

test "however the keys are written, the server starts just when they differ" {
  other_key = each(yard_key, "the key of the yare", "the key of the yard 2")
  variables: List<Text> = [
    "YARD_KEY={each(Spelling.all).of(yard_key)}",
    "COLLECTOR_KEY={each(Spelling.all).of(other_key)}",
  ]

  scenarios.run(main, autostart: false, settings: variables, () => {
    if other_key == yard_key {
      expect start_command(flags).wait_for_exit(5s) == 2
    } else {
      start(arguments(""))
      udp_listen_at("collector", 9000)
      report_all([reading(0)])
      expect packet_in(other_key, write_bytes("collector", [], 2s).bytes()) is not none
    }
  })
}

fn flags_with(listen: Str, collector: Str) -> Text {
  flags.replace("127.0.0.1:8090", "{listen}:8090").replace("127.0.0.1:9000", "{collector}:9000")
}

test "the server won't start if it listens on IPv4 and the collector is on IPv6, or the reverse" {
  (listen, collector) = each(("127.0.0.1", "[::1]"), ("[::1]", "127.0.0.1"))
  scenarios.run(main, autostart: false, settings: both_keys, () => {
    server = start_command(flags_with(listen, collector))
    expect server.wait_for_exit(5s) == 2 and server.stdout() == ""
    expect server.stderr().contains("--listen") and server.stderr().contains("--collector")
  })
}

// test/addresses.py tries the loopback addresses on the built server.
test "listening on every address reaches an IPv4 collector, and an IPv6 one only from [::]" {
  listen = each("", "0.0.0.0", "[::ffff:0.0.0.0]", "[::]", "[0:0::0]")
  collector = each("192.0.2.1", "[::ffff:192.0.2.1]", "[2001:db8::1]", "office.example")
  is_refused = collector == "[2001:db8::1]" and listen != "[::]" and listen != "[0:0::0]"
  scenarios.run(main, autostart: false, settings: both_keys, () => {
    server = start_command(flags_with(listen, collector))
    expect server.wait_for_exit(5s) == if is_refused { some(2) } else { none }
    expect server.stdout().contains("listening") != is_refused
  })
}

test "a shutdown waits for a record that's being saved" {
  with_server(() => {
    since = checkpoint()
    set_disk_fault(:slow(1s))
    (outcome, _) = tasks.all(
      () => report(reading(0)),
      () => {
        wait(100ms)
        send_sigterm()
      },
    )
    expect outcome == stored and since.exit_codes() == [0]
  })
}

test "a pile earns credit, loses it to a late turn, and keeps what it has through a power cut" {
  with_server(() => {
    expect ask() == Answer { current: 0s, longest: 0s }
    report_all([reading(480), reading(300), reading(420, tenths: 550), reading(360, probe: 2)])
    report_all([reading(400, tenths: 200, pile: 2), turn(400, pile: 2)])
    expect ask() == Answer { current: 180m, longest: 180m, is_met: true }

    report_all([turn(360), turn(10)])
    turned_at = midnight + 360 * 60
    expect ask() == Answer { current: 60m, longest: 60m, turned_at }

    power_loss()
    start([])
    expect ask() == Answer { current: 60m, longest: 60m, turned_at }
    move_clock(1h)
    expect ask() == Answer { current: 0s, longest: 60m, turned_at }
  })
}

test "each pile has its own credit, turn and dropped records" {
  with_server("--capacity 9", () => {
    acknowledge(forwarded(reading(400, second: 7, pile: 256)))
    report_all([reading(500, pile: 0), reading(530, second: 1, pile: 0)])
    report_all([reading(505, pile: 256), reading(520, second: 59, pile: 256)])
    report_all([reading(521, tenths: -10, pile: 256), turn(510, second: 30, pile: 65_535)])
    report_all([510, 511, 535].map(minute => reading(minute, second: 30, pile: 65_535)))

    expect ask(0) == Answer { current: 30m + 1s, longest: 30m + 1s }
    expect ask(1) == Answer { current: 0s, longest: 0s }
    expect ask(256)
      == Answer { current: 0s, longest: 15m + 59s, forgotten_through: midnight + 400 * 60 + 7 }
    expect ask(65_535) == Answer { current: 24m, longest: 24m, turned_at: midnight + 510 * 60 + 30 }
  })
}

test "hundreds of piles may be asked about at once" {
  with_server(() => {
    report_all([reading(500, pile: 299), reading(520, pile: 299)])
    answers = tasks.map_index(300, pile => ask(u16(pile), "operator-{pile}"))
    expect answers.map(answer => answer.longest) == List.filled(299, 0s) + [20m]
  })
}

test "the required time and the longest gap are exact to the second" {
  with_server(() => {
    report_all([200, 260, 320].map(minute => reading(minute)))
    report_all([reading(379, second: 59)])
    expect ask() == Answer { current: 0s, longest: 3h - 1s }
    report_all([reading(380)])
    expect ask() == Answer { current: 0s, longest: 3h, is_met: true }

    report_all([reading(440, pile: 2), reading(500, second: 1, pile: 2), reading(501, pile: 2)])
    expect ask(2) == Answer { current: 59s, longest: 59s }
  })
}

test "a record from the future is refused until its time is near" {
  with_server(() => {
    report_all([reading(500), reading(530)])
    expect report(turn(545)) == future
    expect ask() == Answer { current: 30m, longest: 30m }

    move_clock(4m)
    expect report(turn(545)) == stored
    expect ask().longest == 0s
  })
}

test "a record may be dated a minute ahead of the server's clock, and not a second more" {
  with_server(() => {
    expect report(reading(541, second: 1)) == future
    expect report(reading(541)) == stored
  })
}

test "a threshold may be below zero" {
  scenarios.run(main, autostart: false, settings: both_keys, () => {
    start(flags.replace("--threshold 55", "--threshold=-0.5").split(' ').map(word => copy word))
    report_all([reading(500, tenths: -6), reading(510, tenths: -5), reading(530, tenths: 0)])
    expect ask() == Answer { current: 20m, longest: 20m }
  })
}

test "a new policy applies to the readings that are already stored" {
  with_server(() => {
    report_all([reading(490, tenths: 549), reading(510), reading(530)])
    expect ask() == Answer { current: 20m, longest: 20m }

    send_sigterm()
    start(flags.replace("55", "54.9").replace("3h", "40m").split(' ').map(word => copy word))
    expect ask() == Answer { current: 40m, longest: 40m, is_met: true }
  })
}

test "a policy that makes no sense is refused" {
  (good, bad) = each(("55", "5000"), ("55", "55.55"), ("3h", "0s"), ("1h", "1500ms"))
  scenarios.run(main, autostart: false, settings: both_keys, () => {
    expect run_command(flags.replace(good, bad)).exit_code == 2
  })
}

test "--periods is a whole number from 1 to 1000" {
  bad = each("0", "1001", "-1", "1.5", "three")
  scenarios.run(main, autostart: false, settings: both_keys, () => {
    refusal = start_command("{flags} --periods {bad}")
    expect refusal.wait_for_exit(5s) == 2 and refusal.stderr().contains("--periods")
  })
}

test "a threshold may be 100 degrees, and no more" {
  scenarios.run(main, autostart: false, settings: both_keys, () => {
    start(arguments("").map(word => word.replace("55", "100")))
    report_all([reading(500, tenths: 1000), reading(520, tenths: 1000)])
    expect ask() == Answer { current: 20m, longest: 20m }

    send_sigterm()
    refusal = start_command(flags.replace("55", "100.1"))
    expect refusal.wait_for_exit(5s) == 2 and refusal.stderr().contains("--threshold")
  })
}

test "a reading above 100 degrees is forwarded, but adds no credit and fills no gap" {
  with_hour_server(() => {
    broken = [3610, 1810, 10].map(seconds => ago(seconds, tenths: 32_767))
    report_all(broken)
    var office = Office {}
    office.collect(2s)
    expect office.records() == broken
    expect ask() == Answer { current: 0s, longest: 0s }

    report_all([ago(3610, pile: 2), ago(10, pile: 2), ago(1810, tenths: 1001, pile: 2)])
    expect ask(2) == Answer { current: 0s, longest: 0s }
    report_all([ago(1810, tenths: 1000, pile: 2, probe: 2)])
    expect ask(2) == Answer { current: 1h, longest: 1h, is_met: true }
  })
}

// ## Forwarding

data Batch { epoch: u64, number: u64, records: List<List<u8>> }

// Returns the next batch that reaches the collector in this time.
fn next_batch(limit: Duration = 2s) -> Batch? {
  packet = try packet_in(collector_key, write_bytes("collector", [], limit).bytes())
  var fields = cursor.new(packet)
  expect fields.u8() == 5
  Batch {
    epoch: fields.be64(),
    number: fields.be64(),
    records: fields.rest.chunks(11).map(record => copy record),
  }
}

// Reports a record, and returns the batch that then arrives, which has to have just that record.
fn forwarded(record: List<u8>) -> Batch {
  expect report(record) == stored
  batch = next_batch() else panic("no batch came")
  expect batch.records == [record]
  batch
}

fn send_ack(epoch: u64, ranges: [(u64, u64)], key: Str = collector_key) {
  var packet: List<u8> = [6]
  packet.put_be64(epoch)
  for (first, last) in ranges {
    packet.put_be64(first)
    packet.put_be64(last)
  }

  udp_connect_to("acks", 8090)
  expect write_bytes("acks", signed(key, packet), 100ms).bytes().is_empty()
}

fn acknowledge(batch: Batch) { send_ack(batch.epoch, [(batch.number, batch.number)]) }

test "a batch is sent again, less and less often, until it's acknowledged" {
  with_server(() => {
    since = checkpoint()
    batch = forwarded(turn(0))
    for seconds in [2, 4, 8, 16, 32, 60, 60] {
      before = checkpoint().at
      expect next_batch(2m) == batch
      expect (checkpoint().at - before + 500) / 1000 == seconds
    }

    expect since.was_logged("the collector isn't acknowledging")
    acknowledge(batch)
    expect next_batch(2m) is none
    expect since.was_logged("acknowledging batches again")
  })
}

test "a batch is still being sent when the collector first starts, a day later" {
  scenarios.run(main, settings: both_keys + arguments(""), () => {
    report_all([reading(0)])
    wait(24h, jumps: 200)
    udp_listen_at("collector", 9000)
    expect next_batch(61s)?.records == [reading(0)]
    expect report(reading(1)) == stored
  })
}

test "more records than fit in a batch all go out within a second" {
  with_server(() => {
    records = List.filled_by(101, minute => reading(minute))
    outcomes = tasks.map_index(records.size, i => report(records[i], "probe-{i}"))
    expect outcomes.all(outcome => outcome == stored)
    expect next_batch(1s)?.records == records[..100]
    expect next_batch(100ms)?.records == records[100..]
  })
}

test "only the missing batch is sent again, even after a power cut" {
  with_server(() => {
    first = forwarded(reading(1))
    second = forwarded(reading(2, tenths: -50))
    acknowledge(first)
    third = forwarded(reading(3))
    expect [first.number, second.number, third.number] == [1, 2, 3]

    send_ack(first.epoch, [(1, 1), (3, 3)])
    expect next_batch() == second and next_batch(5s) == second
    power_loss()
    start([])
    expect next_batch() == second
    acknowledge(second)
    expect next_batch(2m) is none

    fourth = forwarded(reading(4))
    expect fourth.number == 4 and fourth.epoch != first.epoch
  })
}

test "an ack counts only with the collector's key and the batch's epoch" {
  with_server(() => {
    batch = forwarded(reading(0))
    send_ack(batch.epoch, [(1, 1)], key: yard_key)
    send_ack(batch.epoch ^ 1, [(1, 1)])
    expect next_batch(3s) == batch
    expect exchange("office", signed(collector_key, concat([[1], turn(0)]))).is_empty()
  })
}

test "an ack may have 72 ranges" {
  with_server(() => {
    batch = forwarded(reading(0))
    send_ack(batch.epoch, List.filled_by(72, i => (u64(143 - 2 * i), u64(143 - 2 * i))))
    expect next_batch(10s) is none
  })
}

test "delivered readings still count for credit, and their duplicates aren't forwarded" {
  with_server(() => {
    for minute in [500, 530] { acknowledge(forwarded(reading(minute))) }
    report_all([reading(500), reading(530)])
    expect next_batch(10s) is none
    expect ask() == Answer { current: 30m, longest: 30m }
  })
}

// ## Storage

test "a full store refuses new records until the collector has taken some" {
  with_server("--capacity 3", () => {
    first = forwarded(reading(500))
    report_all([reading(510), reading(520)])
    expect report(reading(530)) == full

    acknowledge(first)
    expect report(reading(530)) == stored
    expect ask() == Answer { current: 20m, longest: 20m, forgotten_through: midnight + 500 * 60 }
  })
}

// This shortage is past three quarters of the limit, where the store saves no new batch. Records
// alone don't take the server that far, as slow/memory.py shows.
test "with memory full, nothing is lost, acks still count, and forwarding resumes once there's room" {
  with_server(() => {
    first = forwarded(reading(500))
    report_all([reading(520)])
    runtime.simulate_memory_shortage(true)
    expect report(reading(530)) == full and report(reading(500)) == stored
    expect ask() == Answer { current: 20m, longest: 20m }
    acknowledge(first)
    expect next_batch(10s) is none

    runtime.simulate_memory_shortage(false)
    expect next_batch()?.records == [reading(520)]
    expect report(reading(530)) == stored
    expect ask() == Answer { current: 30m, longest: 30m }
  })
}

// The earlier turn gives the pile a row of cutoffs, which the store wouldn't add in this shortage.
test "when memory is short, a turn is refused as at capacity, and so still restarts the credit" {
  with_server(() => {
    report_all([turn(400), reading(500), reading(520)])
    runtime.simulate_memory_shortage(true)
    expect report(turn(530)) == full
    expect ask().longest == 0s
  })
}

test "a cold reading that there's no room for still breaks the stretch" {
  with_server("--capacity 4", () => {
    report_all([340, 400, 460, 520].map(minute => reading(minute)))
    expect report(reading(430, tenths: 200, probe: 2)) == full
    expect ask() == Answer { current: 1h, longest: 1h, forgotten_through: midnight + 430 * 60 }
  })
}

test "a turn that a full disk can't take still restarts the credit" {
  with_server(() => {
    report_all([340, 400, 460, 520].map(minute => reading(minute)))
    set_disk_fault(:full)
    expect report(turn(530)) == full
    expect ask() == Answer { current: 0s, longest: 0s, turned_at: midnight + 530 * 60 }
  })
}

test "a refused cold reading hides the credit before it only until it's stored" {
  with_server(() => {
    report_all([340, 400, 460, 520].map(minute => reading(minute)))
    runtime.simulate_memory_shortage(true)
    expect report(reading(530, tenths: 200)) == full
    expect ask() == Answer { current: 0s, longest: 0s, forgotten_through: midnight + 530 * 60 }

    runtime.simulate_memory_shortage(false)
    report_all([reading(530, tenths: 200)])
    expect ask() == Answer { current: 0s, longest: 3h, is_met: true }

    // The one that has been stored doesn't stand in for an earlier one.
    runtime.simulate_memory_shortage(true)
    expect report(reading(430, tenths: 200)) == full
    expect ask() == Answer { current: 0s, longest: 1h, forgotten_through: midnight + 430 * 60 }
  })
}

// After this start the store takes no change at all, so the turn's date isn't what it's refused
// for.
test "a refused turn with a wrong year takes no credit away" {
  with_server(() => {
    report_all([reading(500), reading(520)])
    power_loss()
    set_disk_fault(:full)
    start([])
    expect report(turn(600_000)) == full
    expect ask() == Answer { current: 20m, longest: 20m }
  })
}

test "when several cold readings are refused at once, the latest counts" {
  with_server("--capacity 4", () => {
    report_all([340, 400, 460, 520].map(minute => reading(minute)))
    outcomes = simulate(only: [], () => {
      tasks.map([370, 430, 350], minute => report(reading(minute, tenths: 200), "probe-{minute}"))
    })

    expect outcomes.all(outcome => outcome == full)
    expect ask() == Answer { current: 1h, longest: 1h, forgotten_through: midnight + 430 * 60 }
  })
}

test "a refused cold reading counts even if it's only a second after the last" {
  with_hour_server("--capacity 3", () => {
    report_all([ago(3700), ago(1900), ago(100)])
    nine = midnight + 540 * 60
    expect report(ago(1901, tenths: 200, probe: 2)) == full
    expect ask() == Answer { current: 30m, longest: 30m, forgotten_through: nine - 1901 }
    expect report(ago(1900, tenths: 200, probe: 2)) == full
    expect ask() == Answer { current: 0s, longest: 0s, forgotten_through: nine - 1900 }
  })
}

test "a refused cold reading that's dated up to a minute ahead counts at once" {
  lead = each(1, 30, 60)
  with_hour_server("--capacity 3", () => {
    report_all([ago(3700), ago(1900), ago(100)])
    expect report(ago(-lead, tenths: 200, probe: 2)) == full
    expect ask()
      == Answer { current: 0s, longest: 0s, forgotten_through: midnight + 540 * 60 + lead }
  })
}

test "when several probes want the last place, one gets it" {
  with_server("--capacity 1", () => {
    outcomes = simulate(only: [], () => tasks.map_index(3, i => report(reading(i), "probe-{i}")))
    expect outcomes.count(outcome => outcome == stored) == 1
    expect outcomes.count(outcome => outcome == full) == 2
  })
}

// The cold reading can go as soon as the ack is saved, and the hot one is stored only if it has.
test "while an ack, a report and a query race, credit never runs across a cold reading" {
  with_server("--capacity 3", () => {
    cold = forwarded(reading(510, tenths: 200))
    report_all([reading(500), reading(520)])
    (_, outcome, answer) = simulate(only: [], () => {
      tasks.all(() => acknowledge(cold), () => report(reading(530)), () => ask())
    })

    before = Answer { current: 0s, longest: 0s }
    after = Answer { current: 10m, longest: 10m, forgotten_through: midnight + 510 * 60 }
    expect (outcome == full and answer == before)
      or (outcome == stored and [before, after].has(answer))

    expect report(reading(530)) == stored
    power_loss()
    start([])
    expect ask() == after
    var office = Office {}
    office.collect(3s)
    expect office.records() == [reading(500), reading(520), reading(530)]
  })
}

test "a lower capacity drops delivered records at startup, and keeps the others" {
  with_server(() => {
    acknowledge(forwarded(reading(0)))
    report_all([reading(1), reading(2)])
    send_sigterm()
    start(arguments("--capacity 1"))
    expect stored_rows("records").size == 2
    expect report(reading(3)) == full
  })
}

// ## Too small a capacity

fn warnings(since: scenarios.Checkpoint) -> Int {
  since.log_lines().count(line => line.contains("may never reach") and line.contains("--capacity"))
}

test "dropping a record that's still needed logs a warning, once" {
  with_hour_server("--capacity 3", () => {
    since = checkpoint()
    for (seconds, expected) in [(3610, 0), (2710, 0), (1810, 0), (910, 0), (10, 1), (0, 1)] {
      acknowledge(forwarded(ago(seconds)))
      expect warnings(since) == expected
    }
  })
}

type Squeeze = at_capacity | short_memory | restart

// The store takes no change that adds data in this shortage, so the pile has had a drop before it.
test "whatever drops a record, there's a warning just when it's younger than the required time" {
  squeeze = each(Squeeze.all)
  age = each(3599, 3600)  // when it's dropped, a minute into the scene
  with_hour_server("--capacity 3", () => {
    since = checkpoint()
    for seconds in [9000, 8000, age - 60, 10] { acknowledge(forwarded(ago(seconds))) }
    wait(Moment.from_seconds(midnight + 541 * 60) - Moment.from_ms(checkpoint().at))
    match squeeze {
      :at_capacity => report_all([ago(1), ago(0)])
      :short_memory => {
        start(hour_arguments(""))
        runtime.simulate_memory_shortage(true)
        report_all([ago(1), ago(0)])
      }
      :restart => start(hour_arguments("--capacity 1"))
    }

    expect ask().forgotten_through == midnight + 541 * 60 - age
    expect warnings(since) == if age < 3600 { 1 } else { 0 }
  })
}

test "with several periods, a record is needed for that many times the required time" {
  is_restart = each(true, false)
  age = each(10_799, 10_800)  // when it's dropped, a minute into the scene
  with_hour_server("--capacity 2 --periods 3", () => {
    since = checkpoint()
    for seconds in [age - 60, 10] { acknowledge(forwarded(ago(seconds))) }
    wait(Moment.from_seconds(midnight + 541 * 60) - Moment.from_ms(checkpoint().at))
    if is_restart {
      start(hour_arguments("--capacity 1 --periods 3"))
    } else {
      report_all([ago(0)])
    }

    expect ask().forgotten_through == midnight + 541 * 60 - age
    expect warnings(since) == if age < 10_800 { 1 } else { 0 }
  })
}

test "a thousand periods of the longest duration need every record" {
  scenarios.run(main, autostart: false, settings: both_keys, () => {
    since = checkpoint()
    start(arguments("--capacity 1 --periods 1000").map(word => word.replace("3h", "4294967295s")))
    udp_listen_at("collector", 9000)
    for record in [reading(0, second: -midnight), reading(0)] { acknowledge(forwarded(record)) }
    expect warnings(since) == 1
  })
}

test "the warning comes at the first drop of a run, and then at most once an hour" {
  with_server("--capacity 2", () => {
    since = checkpoint()
    for minute in [530, 531] { acknowledge(forwarded(reading(minute))) }
    start(arguments("--capacity 1"))
    expect warnings(since) == 1

    // Setting the clock isn't time passing.
    move_clock(61m)
    wait(59m)
    acknowledge(forwarded(reading(630)))
    expect warnings(since) == 1
    wait(1m)
    acknowledge(forwarded(reading(620)))
    expect warnings(since) == 2
    acknowledge(forwarded(reading(640)))
    expect warnings(since) == 2

    start([])
    acknowledge(forwarded(reading(610)))
    expect warnings(since) == 3

    // This drops an old one, which doesn't move `forgotten_through`.
    start([])
    acknowledge(forwarded(reading(650)))
    expect warnings(since) == 4
  })
}

test "reports that drop records at once share a warning, and one that isn't saved logs none" {
  with_server("--capacity 3", () => {
    since = checkpoint()
    for minute in [500, 510, 520] { acknowledge(forwarded(reading(minute))) }
    set_disk_fault(:full)
    expect report(reading(530)) == full and warnings(since) == 0

    set_disk_fault(:ok)
    outcomes = simulate(only: [], () => {
      tasks.map_index(3, i => report(reading(530 + i), "probe-{i}"))
    })

    expect outcomes.all(outcome => outcome == stored) and warnings(since) == 1
  })
}

// ## Fast clocks

fn clock_warnings(since: scenarios.Checkpoint) -> List<Text> {
  since.log_lines().filter(line => line.contains("warning") and line.contains("check the clocks"))
}

// A record's time, in the form that `ago` takes, if it's this far ahead of the scene's clock.
fn ahead(seconds: Int) -> Int { zero - checkpoint().at / 1000 - seconds }

test "a report from a fast clock logs a warning, once for each pile in a run" {
  with_hour_server(() => {
    since = checkpoint()
    report_all([ago(3700), ago(1900), ago(100), ago(-60, pile: 3)])
    expect clock_warnings(since).is_empty()

    fast_turn = turn_ago(ahead(3600))
    for _ in 0..11 { expect report(fast_turn) == future }
    expect ask().is_met
    expect report(ago(ahead(600), pile: 2, probe: 7)) == future
    [first, second] = clock_warnings(since) else panic("there should be two warnings")
    expect first.contains("a turn of pile 1 is dated 3600 seconds ahead")
    expect second.contains("a reading of pile 2 from probe 7 is dated 600 seconds ahead")

    start([])
    expect report(fast_turn) == future
    expect clock_warnings(since).size == 3
  })
}

table Lead | seconds: Int {
  allowed  | 60
  too_far  | 61
  years    | 2_000_000_000
}

table Pause | length: Duration {
  brief     | 1s
  half_hour | 30m
  nearly    | 59m + 50s
  hour      | 1h
}

data Dated { pause: Pause, is_last_pile: Bool, probe: u16?, lead: Lead }
type DatedReports = List<Dated> where it.size <= 6

test "each outcome 3 logs a warning, unless its pile has had one within the hour" (
  reports: DatedReports,
) {
  with_hour_server(() => {
    var warned_at = Map<u16, Int>()
    for dated in reports {
      // Waiting for the start of a second keeps the lead exact.
      wait(dated.pause.length + Duration.from_ms(1000 - checkpoint().at % 1000))
      since = checkpoint()
      pile: u16 = if dated.is_last_pile { 65_535 } else { 0 }
      seconds = ahead(dated.lead.seconds)
      (record, name) = match dated.probe {
        some(probe) => (ago(seconds, 600, pile, probe), "pile {pile} from probe {probe}")
        none => (turn(540, -seconds, pile), "turn of pile {pile}")
      }

      expect report(record) == if dated.lead is :allowed { stored } else { future }
      is_quiet = warned_at.get(pile) is some(at) and since.at - at < 3_600_000
      if dated.lead is :allowed or is_quiet {
        expect clock_warnings(since).is_empty()
      } else {
        [line] = clock_warnings(since) else panic("there should be one warning")
        expect line.contains("{name} is dated {dated.lead.seconds} seconds ahead")
        warned_at[pile] = since.at
      }
    }
  })
}

test "fast reports that come at once share a warning, and it doesn't stand in for the capacity's" {
  with_server("--capacity 1", () => {
    since = checkpoint()
    outcomes = simulate(only: [], () => {
      tasks.map_index(3, i => report(reading(600 + i), "probe-{i}"))
    })

    expect outcomes.all(outcome => outcome == future) and clock_warnings(since).size == 1
    for minute in [530, 531] { acknowledge(forwarded(reading(minute))) }
    expect warnings(since) == 1
  })
}

// ## Old reports

test "old reports sent again erase no credit, and all get through while the collector keeps up" {
  set_time_limit(120s)
  with_hour_server("--capacity 200", () => {
    since = checkpoint()
    old_ones = List.filled_by(300, i => ago(200_000 - i, pile: 9))
    later_ones = List.filled_by(197, i => ago(100_000 - i, pile: 9))
    for records in (old_ones + later_ones + [ago(3700), ago(1900), ago(100)]).chunks(100) {
      report_all(records)
      var first_office = Office {}
      first_office.collect(2s)
    }

    met = Answer { current: 1h, longest: 1h, is_met: true }
    expect ask() == met
    expect old_ones.map(record => report(record) else panic("no receipt came"))
      == List.filled(2, stored) + List.filled(298, full)
    expect ask() == met
    expect report(ago(0, pile: 2)) == stored

    var office = Office {}
    for record in old_ones[2..] {
      if report(record) == full {
        office.collect(2s)
        expect report(record) == stored
      }
    }

    office.collect(2s)
    expect office.records() == (old_ones + [ago(0, pile: 2)]).sorted()
    expect ask() == met and warnings(since) == 0
  })
}

test "old reports don't fill the room that a higher capacity makes" {
  set_time_limit(120s)
  with_hour_server("--capacity 200", () => {
    old_ones = List.filled_by(400, i => ago(200_000 - i, pile: 9))
    later_ones = List.filled_by(197, i => ago(100_000 - i, pile: 9))
    for records in (old_ones + later_ones + [ago(3700), ago(1900), ago(100)]).chunks(100) {
      report_all(records)
      var office = Office {}
      office.collect(2s)
    }

    send_sigterm()
    start(hour_arguments("--capacity 600"))
    expect old_ones.map(record => report(record) else panic("no receipt came"))
      == List.filled(6, stored) + List.filled(394, full)
    report_all(List.filled_by(400, i => ago(i, pile: 2)))
    expect ask() == Answer { current: 1h, longest: 1h, is_met: true }
  })
}

test "while memory is short, old reports still get a hundredth of the capacity, even after a restart" {
  with_server("--capacity 200", () => {
    acknowledge(forwarded(reading(100)))
    send_sigterm()
    start(arguments("--capacity 1"))
    acknowledge(forwarded(reading(500)))
    power_loss()
    start(arguments("--capacity 200"))
    for minute in [510, 520, 530] { acknowledge(forwarded(reading(minute))) }

    runtime.simulate_memory_shortage(true)
    expect [98, 99, 100].map(minute => report(reading(minute))) == [stored, stored, full]
    expect report(reading(535)) == stored
  })
}

test "when several old reports come at once, just a hundredth of the capacity get in" {
  with_server("--capacity 4", () => {
    for minute in [100, 340, 400, 460, 520] { acknowledge(forwarded(reading(minute))) }
    outcomes = simulate(only: [], () => tasks.map_index(3, i => report(reading(i), "probe-{i}")))
    expect outcomes.count(outcome => outcome == stored) == 1
    expect outcomes.count(outcome => outcome == full) == 2
    expect ask().longest == 2h
  })
}

// The pile's newest reading gets to the collector first, and its earlier ones come in the outage.
test "whatever needs room after a replay, it waits for the collector and takes no pass away" {
  squeeze = each(Squeeze.all)
  with_hour_server("--capacity 5", () => {
    for i in 0..5 { acknowledge(forwarded(ago(200_000 - i, pile: 9))) }
    acknowledge(forwarded(ago(100)))
    report_all([ago(200_000, pile: 9), ago(5500), ago(3700), ago(1900)])
    power_loss()
    start(hour_arguments(match squeeze {
      :at_capacity => "--capacity 5"
      :short_memory => "--capacity 100"
      :restart => "--capacity 4"
    }))

    runtime.simulate_memory_shortage(squeeze is :short_memory)
    expect report(ago(0, pile: 2)) == full
    expect ask() == Answer { current: 90m, longest: 90m, is_met: true }

    runtime.simulate_memory_shortage(false)
    var office = Office {}
    office.collect(5s)
    report_all([ago(0, pile: 2)])
    expect ask().longest == 90m and ask_history().has_passed
  })
}

// ## Histories

// Times here are in seconds before the scene began, so this is what a field of 0 reads as.
const zero = midnight + 540 * 60

type Ending = no_stretch | cold | turn | going | silence  // in the order of their codes

// A period's start, end, first, last, met and ended_by.
type Period = (Int, Int, Int, Int, Bool, Ending)

data History { periods: Int, streak: Int, has_passed: Bool = false, listed: List<Period> }

fn history_query(since: Int, pile: u16, id: u32 = 0x09080706) -> List<u8> {
  concat([[7], id.be_bytes(), pile.be_bytes(), u32(zero - since).be_bytes()])
}

fn as_flag(byte: u8) -> Bool {
  expect byte <= 1
  byte == 1
}

fn ask_history(
  since: Int = 12_000,
  pile: u16 = 1,
  sender: Str = "operator",
  id: u32 = 0x09080706,
) -> History {
  query = history_query(since, pile, id)
  datagram = exchange(sender, signed(yard_key, query))
  packet = packet_in(yard_key, datagram) else panic("there was no history")
  expect packet.starts_with(concat([[8], query[1..7]]))
  var fields = cursor.new(packet[7..])
  var history = History {
    periods: fields.be32(),
    streak: fields.be32(),
    has_passed: as_flag(fields.u8()),
    listed: [],
  }

  while not fields.is_at_end() {
    history.listed.push(
      (
        zero - Int(fields.be32()),
        zero - Int(fields.be32()),
        zero - Int(fields.be32()),
        zero - Int(fields.be32()),
        as_flag(fields.u8()),
        Ending.all[fields.u8()],
      )
    )
  }

  history
}

fn turn_ago(seconds: Int) -> List<u8> { turn(540, -seconds) }

fn windrow() -> List<List<u8>> {
  [12_000, 8000, 4000].map(turn_ago)
    + [11_900, 10_100, 8300, 7900, 6100, 4300, 3700, 1900, 100].map(seconds => ago(seconds))
}

const first_period: Period = (12_000, 8000, 11_900, 8300, true, :turn)
const second_period: Period = (8000, 4000, 7900, 4300, true, :turn)
const third_period: Period = (4000, zero, 3700, 100, true, :going)

const passed = History {
  periods: 3,
  streak: 3,
  has_passed: true,
  listed: [first_period, second_period, third_period],
}

fn not_passed(streak: Int, listed: [Period]) -> History {
  History { periods: listed.size, streak, listed }
}

test "a windrow that's hot between three turns passes, in any order and after a restart" {
  is_in_order = each(true, false)
  with_hour_server("--periods 3", () => {
    report_all(
      if is_in_order {
        windrow()
      } else {
        windrow().reversed().flat_map(record => [record, record])
      }
    )
    expect ask_history() == passed
    kill()
    start([])
    expect ask_history() == passed

    before_it_was_built: Period = (zero, 12_000, zero, zero, false, :no_stretch)
    expect ask_history(zero)
      == History { ..passed, periods: 4, listed: [before_it_was_built] + passed.listed }

    start(hour_arguments("--periods 4"))
    expect ask_history() == History { ..passed, has_passed: false }
  })
}

test "one period is enough by default, and the next turn doesn't take the pass away" {
  with_hour_server(() => {
    report_all([ago(3700), ago(1900), ago(100), turn_ago(-60)])
    expect not ask().is_met
    expect ask_history() == History {
      periods: 2,
      streak: 1,
      has_passed: true,
      listed: [(12_000, -60, 3700, 100, true, :turn), (-60, zero, zero, zero, false, :no_stretch)],
    }
  })
}

test "late news of a turn splits its period" {
  with_hour_server("--periods 3", () => {
    report_all(windrow() + [turn_ago(6100)])
    expect ask_history() == not_passed(1, [
      first_period,
      (8000, 6100, 7900, 7900, false, :turn),
      (6100, 4000, 4300, 4300, false, :turn),
      third_period,
    ])
  })
}

test "a cold reading fails a period only from inside its stretch, and a faulty one never does" {
  with_hour_server("--periods 3", () => {
    report_all(windrow() + [ago(7000, tenths: 1001, probe: 2)])
    expect ask_history() == passed
    report_all([ago(4200, tenths: 200, probe: 2)])
    expect ask_history() == History {
      ..passed,
      listed: [first_period, (8000, 4000, 7900, 4300, true, :cold), third_period],
    }

    report_all([ago(7000, tenths: 200, probe: 2)])
    expect ask_history()
      == not_passed(1, [first_period, (8000, 4000, 6100, 4300, false, :cold), third_period])
  })
}

test "a pile that was never turned has one period, from `since` on" {
  with_hour_server("--periods 3", () => {
    report_all([9000, 8000, 6199, 5199].map(seconds => ago(seconds)))
    expect ask_history(zero) == not_passed(0, [(zero, zero, 9000, 8000, false, :silence)])
    expect ask_history(9000) == not_passed(0, [(9000, zero, 6199, 5199, false, :silence)])
    expect ask_history(zero, 2) == not_passed(0, [(zero, zero, zero, zero, false, :no_stretch)])

    end_of_time = zero - Int(u32.max_value())
    expect ask_history(end_of_time)
      == not_passed(0, [(end_of_time, zero, zero, zero, false, :no_stretch)])
  })
}

test "a history lists the oldest 50 periods, and the last one's end leads to the rest" {
  with_hour_server("--periods 3", () => {
    turns = List.filled_by(60, i => 6000 - 100 * i)
    report_all(turns.map(turn_ago))
    bounds = [zero] + turns + [zero]
    periods: List<Period> =
      List.filled_by(61, i => (bounds[i], bounds[i + 1], zero, zero, false, Ending.no_stretch))
    expect ask_history(zero) == History { periods: 61, streak: 0, listed: periods[..50] }
    expect ask_history(1100) == History { periods: 11, streak: 0, listed: periods[50..] }
  })
}

test "a history query of the wrong size, or without the yard's key, gets no reply" {
  with_hour_server(() => {
    query = history_query(zero, 1)
    for datagram in [
      signed(yard_key, concat([query, [0]])),
      signed(yard_key, query[..10]),
      signed(collector_key, query),
      query,
    ] {
      expect exchange("stranger", datagram).is_empty()
    }
  })
}

test "a history begins at a refused turn" {
  with_hour_server("--periods 3 --capacity 12", () => {
    report_all(windrow())
    expect report(turn_ago(9000)) == full
    expect ask_history()
      == not_passed(2, [(9000, 8000, 8300, 8300, false, :turn), second_period, third_period])

    expect report(turn_ago(2000)) == full
    expected = not_passed(0, [(2000, zero, 1900, 100, false, :going)])
    expect ask_history() == expected
    start([])
    expect ask_history() == expected
  })
}

test "a history begins at a refused cold reading until that's stored, or at `since` if it's later" {
  with_hour_server("--periods 3", () => {
    report_all(windrow())
    cold = ago(4200, tenths: 200)
    set_disk_fault(:full)
    expect report(cold) == full
    expect ask_history()
      == not_passed(1, [(4200, 4000, zero, zero, false, :no_stretch), third_period])
    expect ask_history(4000) == not_passed(1, [third_period])

    set_disk_fault(:ok)
    report_all([cold])
    expect ask_history().has_passed
  })
}

// This is the exception in rule 13 of NOTES.md.
test "after a restart, a refused turn that isn't the latest counts only once it's sent again" {
  with_hour_server("--periods 3 --capacity 12", () => {
    report_all(windrow())
    expect report(turn_ago(9000)) == full
    start([])
    expect ask_history() == passed
    expect report(turn_ago(9000)) == full
    expect not ask_history().has_passed
  })
}

test "a history begins at its pile's latest dropped record" {
  with_hour_server("--periods 3 --capacity 12", () => {
    since = checkpoint()
    report_all(windrow())
    var office = Office {}
    office.collect(2s)
    report_all([ago(30, pile: 2)])
    expect ask_history() == passed

    report_all([ago(20, pile: 2)])
    expect ask_history()
      == not_passed(2, [(11_900, 8000, 10_100, 8300, false, :turn), second_period, third_period])
    expect warnings(since) == 0
    report_all([ago(10, pile: 2)])
    expect warnings(since) == 1
  })
}

test "histories that race with a turn have all of it or none" {
  with_hour_server("--periods 3", () => {
    report_all(windrow())
    (outcome, histories) = simulate(only: [], () => {
      tasks.all(
        () => report(turn_ago(2000)),
        () => tasks.map_index(3, i => ask_history(sender: "operator-{i}", id: u32(i))),
      )
    })

    after = not_passed(2, [
      first_period,
      second_period,
      (4000, 2000, 3700, 3700, false, :turn),
      (2000, zero, 1900, 100, false, :going),
    ])
    expect outcome == stored and histories.all(history => history == passed or history == after)
    expect ask_history() == after
  })
}

test "queries that differ in any one field are all answered, amid copies that come at once" {
  with_hour_server(() => {
    overheard = history_query(zero, 1)
    others = [
      history_query(zero, 1, id: 1),
      history_query(zero, 2),
      history_query(zero - 1, 1),
      concat([[3], overheard[1..7]]),
    ]

    queries = List.filled(50, overheard) + others
    replies =
      tasks.map_index(queries.size, i => exchange("sender-{i}", signed(yard_key, queries[i])))
    expect replies[..50].any(reply => not reply.is_empty())
    expect replies[50..].all(reply => not reply.is_empty())
    expect ask_history(zero).periods == 1
  })
}

// ## Repeated turns

const window_flags = "--periods 3 --turn-window 2m"

fn windrow_with_repeats() -> List<List<u8>> { windrow() + [7950, 3880].map(turn_ago) }

fn empty_period(start: Int, end: Int) -> Period { (start, end, zero, zero, false, :no_stretch) }

test "a repeat ends no period, in any order and after a restart, but is otherwise a turn" {
  records = windrow_with_repeats()
  is_in_order = each(true, false)
  with_hour_server(window_flags, () => {
    report_all(if is_in_order { records } else { records.reversed() })
    expect ask_history() == passed
    kill()
    start([])
    expect ask_history() == passed
    expect ask().turned_at == zero - 3880
    var office = Office {}
    office.collect(3s)
    expect office.records() == records.sorted()

    send_sigterm()
    start(hour_arguments("--periods 3"))
    expect ask_history() == not_passed(1, [
      first_period,
      empty_period(8000, 7950),
      (7950, 4000, 7900, 4300, true, :turn),
      empty_period(4000, 3880),
      (3880, zero, 3700, 100, true, :going),
    ])
  })
}

test "a turn a second past the window becomes a repeat when one between is reported late" {
  with_hour_server(window_flags, () => {
    report_all(windrow() + [turn_ago(3879)])
    expect ask_history() == not_passed(2, [
      first_period,
      second_period,
      empty_period(4000, 3879),
      (3879, zero, 3700, 100, true, :going),
    ])

    report_all([turn_ago(3940)])
    expect ask_history() == passed
  })
}

test "a turn is a repeat even if the one before it is no later than `since`" {
  with_hour_server(window_flags, () => {
    report_all(windrow_with_repeats())
    expect ask_history(8000) == not_passed(2, [second_period, third_period])
    expect ask_history(7970) == not_passed(2, [(7970, 4000, 7900, 4300, true, :turn), third_period])
  })
}

test "a turn is no repeat of another pile's" {
  with_hour_server(window_flags, () => {
    report_all(windrow() + [turn(540, -3950, pile: 2)])
    expect ask_history(pile: 2)
      == not_passed(0, [empty_period(12_000, 3950), empty_period(3950, zero)])
  })
}

test "a history begins at a refused repeat" {
  with_hour_server("{window_flags} --capacity 12", () => {
    report_all(windrow())
    expect report(turn_ago(7950)) == full
    expect ask_history() == not_passed(2, [(7950, 4000, 7900, 4300, true, :turn), third_period])
  })
}

test "a refused turn makes no repeat of another" {
  with_hour_server("{window_flags} --capacity 12", () => {
    report_all(windrow())
    expect report(turn_ago(8050)) == full
    expect ask_history() == not_passed(2, [empty_period(8050, 8000), second_period, third_period])
  })
}

test "a dropped turn makes no repeat of another" {
  with_hour_server("{window_flags} --capacity 13", () => {
    report_all(windrow() + [turn_ago(11_950)])
    var office = Office {}
    office.collect(2s)
    expect ask_history() == passed

    report_all([ago(30, pile: 2)])
    expect ask_history() == History {
      ..passed,
      periods: 4,
      listed: [
        empty_period(12_000, 11_950),
        (11_950, 8000, 11_900, 8300, true, :turn),
        second_period,
        third_period,
      ],
    }
  })
}

test "the next 50 periods may begin at a turn that was repeated" {
  with_hour_server(window_flags, () => {
    turns = List.filled_by(60, i => 18_000 - 300 * i)
    report_all(turns.map(turn_ago) + turns.map(seconds => turn_ago(seconds - 60)))
    bounds = [zero] + turns + [zero]
    periods = List.filled_by(61, i => empty_period(bounds[i], bounds[i + 1]))
    expect ask_history(zero) == History { periods: 61, streak: 0, listed: periods[..50] }
    expect ask_history(3300) == History { periods: 11, streak: 0, listed: periods[50..] }
  })
}

test "a repeat restarts the time at heat in a history, as it does in an ordinary answer" {
  with_hour_server(window_flags, () => {
    report_all([turn_ago(4000)] + [3950, 3700, 1900, 350].map(seconds => ago(seconds)))
    expect ask_history(4000) == not_passed(1, [(4000, zero, 3950, 350, true, :going)])

    report_all([turn_ago(3900)])
    expect ask() == Answer { current: 3350s, longest: 3350s, turned_at: zero - 3900 }
    expect ask_history(4000) == not_passed(0, [(4000, zero, 3700, 350, false, :going)])

    report_all([turn_ago(10)])
    expect ask_history(4000)
      == not_passed(0, [(4000, 10, 3700, 350, false, :turn), empty_period(10, zero)])
  })
}

test "when several report one turning at once, it ends one period" {
  with_hour_server(window_flags, () => {
    outcomes = simulate(only: [], () => {
      tasks.map([3800, 4000, 3900], seconds => report(turn_ago(seconds), "driver-{seconds}"))
    })

    expect outcomes.all(outcome => outcome == stored)
    expect ask_history() == not_passed(0, [empty_period(12_000, 4000), empty_period(4000, zero)])
  })
}

test "--turn-window may be from 0s to a second less than --duration" {
  (window, periods) = each(("0s", 4), ("3598s", 3), ("3599s", 2))
  with_hour_server("--turn-window {window}", () => {
    report_all([4000, 3999, 400].map(turn_ago))
    expect ask_history().periods == periods
  })
}

test "any other --turn-window is refused" {
  bad = each("1h", "3601s", "1500ms", "500ms", "-1s", "4294967296s", "soon")
  scenarios.run(main, autostart: false, settings: both_keys, () => {
    refusal = start_command("{hour_arguments("").join(" ")} --turn-window {bad}")
    expect refusal.wait_for_exit(5s) == 2 and refusal.stderr().contains("--turn-window")
  })
}

// ## Failures

// What can keep the server from saving.
type Trouble = full_disk | failing_disk | full_memory

fn Trouble.begin(self) {
  match self {
    :full_disk => set_disk_fault(:full)
    :failing_disk => set_disk_fault(:error)
    :full_memory => runtime.simulate_memory_shortage(true)
  }
}

fn Trouble.end(self) {
  if self is :full_memory { runtime.simulate_memory_shortage(false) } else { set_disk_fault(:ok) }
}

// A collector that's there to check what it's sent.
type Office { batches: List<Batch> = [] }

// Acknowledges each batch, until none has come for this long.
fn Office.collect(edit self, quiet: Duration) {
  while next_batch(quiet) is some(batch) {
    expect @batches.all(earlier => earlier.number != batch.number or earlier == batch)
    @batches.push_unique(batch)
    acknowledge(batch)
  }
}

fn Office.records(self) -> List<List<u8>> { @batches.flat_map(batch => batch.records).sorted() }

// This runs many times, each with a different fault inside `simulate`: a crash, a power cut, a full
// disk or a failed sync, at each write and sync in turn.
test "whatever fails, each confirmed record reaches the collector, and in just one batch" {
  set_time_limit(120s)
  with_server(() => {
    records = [reading(500), turn(505), reading(510), reading(530)]
    var office = Office {}
    outcomes = simulate(() => {
      outcomes = tasks.map_index(records.size, i => report(records[i], "probe-{i}"))
      office.collect(2s)
      outcomes
    })

    // The probes send again only what wasn't confirmed.
    for i, outcome in outcomes {
      if outcome != stored { expect report(records[i], "retry") == stored }
    }

    power_loss()
    start([])
    office.collect(3s)
    expect office.records() == records.sorted()
    expect next_batch(5s) is none
    expect ask() == Answer { current: 20m, longest: 20m, turned_at: midnight + 505 * 60 }
  })
}

test "a record whose sync fails isn't confirmed" {
  with_server(() => {
    set_disk_fault(:error)
    expect report(reading(0)) == try_again
    expect next_batch(5s) is none
  })
}

// A new batch has to be saved before it's sent, so it waits for the disk.
test "with the disk full, saved batches are still sent, and the rest follow once there's room" {
  with_server(() => {
    first = forwarded(reading(0))
    report_all([reading(1)])
    set_disk_fault(:full)
    var office = Office {}
    office.collect(5s)
    expect office.batches == [first]

    set_disk_fault(:ok)
    office.collect(70s)
    expect office.records() == [reading(0), reading(1)]
  })
}

test "the server comes back from a power cut while the disk is full" {
  with_server(() => {
    batch = forwarded(reading(500))
    power_loss()
    set_disk_fault(:full)
    start([])
    expect next_batch() == batch
  })
}

// Whatever can be done without saving has to be done, and the rest once saving works again.
test "however it stopped, the server starts with no room to save, and serves what it has" {
  is_clean = each(true, false)
  trouble = each(Trouble.full_disk, Trouble.full_memory)  // The store won't open if syncs fail.
  capacity = each(1, 9)
  with_server(() => {
    acknowledge(forwarded(turn(400)))
    batch = forwarded(reading(500))
    report_all([reading(520)])
    if is_clean { send_sigterm() } else { power_loss() }

    trouble.begin()
    start(arguments("--capacity {capacity}"))
    expect next_batch() == batch
    expect report(reading(520)) == stored
    expect ask().longest == 20m

    trouble.end()
    var office = Office {}
    office.collect(70s)
    expect office.records() == [reading(500), reading(520)]
    expect report(reading(530)) == stored
  })
}

// A report, and the longest stretch that it leaves of one from minute 340 to minute 520.
table News   | longest: Duration {
  early_cold | 120m
  late_cold  | 60m
  early_turn | 120m
  late_turn  | 60m
  hot        | 180m
  faulty     | 180m
  elsewhere  | 180m
}

fn News.record(self) -> List<u8> {
  match self {
    :early_cold => reading(370, tenths: 549, probe: 2)
    :late_cold => reading(430, tenths: 549, probe: 2)
    :early_turn => turn(340)
    :late_turn => turn(440)
    :hot => reading(470, tenths: 550)
    :faulty => reading(470, tenths: 1001)
    :elsewhere => reading(430, tenths: 0, pile: 2)
  }
}

// With no trouble, it's the capacity that's in the way.
test "no credit runs across a refused turn or cold reading, whatever the cause and the order" (
  trouble: Trouble?,
  all_news: [News; 3],
) {
  with_server(if trouble is none { "--capacity 4" } else { "" }, () => {
    report_all([340, 400, 460, 520].map(minute => reading(minute)))
    wait(2s)
    if trouble is some(cause) { cause.begin() }
    var longest = 180m
    for news in all_news {
      expect report(news.record()) == if trouble == :failing_disk { try_again } else { full }
      longest = min(longest, news.longest)
      expect ask().longest == longest
      (_, _, first, last, is_met, _) = ask_history(zero).listed.last() else panic("no period")
      expect first - last == longest.seconds() and is_met == (longest == 3h)
    }

    if trouble is some(cause) {
      cause.end()
      wait(1m)
      report_all(all_news.map(news => news.record()))
      answer = ask()
      expect answer.longest == longest and answer.forgotten_through == 0
    }
  })
}

// ## A refused turn beside a refused cold reading

fn cold_ago(seconds: Int) -> List<u8> { ago(seconds, tenths: 200) }

// Stores an hour at heat, and has a full disk refuse these. There's then room again.
fn refuse_after_an_hour(records: [List<u8>]) {
  report_all([ago(3700), ago(1900), ago(100)])
  set_disk_fault(:full)
  for record in records { expect report(record) == full }
  set_disk_fault(:ok)
}

fn no_credit(turned: Int, forgotten: Int) -> Answer {
  Answer { current: 0s, longest: 0s, turned_at: zero - turned, forgotten_through: zero - forgotten }
}

test "a turn and a cold reading that are refused in the same second are both remembered" {
  records = each([cold_ago(50), turn_ago(50)], [turn_ago(50), cold_ago(50)])
  with_hour_server(() => {
    refuse_after_an_hour(records)
    expect ask() == no_credit(50, 50)

    report_all([cold_ago(50)])
    expect ask() == no_credit(50, zero)
    expect ask_history(zero) == not_passed(0, [empty_period(50, zero)])

    report_all([turn_ago(50)])
    expect ask_history(zero) == History {
      periods: 2,
      streak: 1,
      has_passed: true,
      listed: [(zero, 50, 3700, 100, true, :turn), empty_period(50, zero)],
    }
  })
}

test "a refused turn is still remembered once a later cold reading is stored" {
  with_hour_server(() => {
    refuse_after_an_hour([turn_ago(50), cold_ago(20)])
    expect ask() == no_credit(50, 20)
    expect ask_history(zero) == not_passed(0, [empty_period(20, zero)])

    report_all([cold_ago(20)])
    expect ask() == no_credit(50, zero)
    expect ask_history(zero) == not_passed(0, [empty_period(50, zero)])
  })
}

test "a refused cold reading is still remembered once a later turn is stored" {
  with_hour_server(() => {
    refuse_after_an_hour([cold_ago(1000), turn_ago(50)])
    report_all([turn_ago(50)])
    expect ask() == no_credit(50, 1000)
    expect ask_history(zero)
      == not_passed(0, [(1000, 50, 100, 100, false, :turn), empty_period(50, zero)])
  })
}

// One of a few turns and cold readings, which often tie. It's reported with or without room.
data Attempt { is_turn: Bool, when: When, has_room: Bool }

table When | seconds_ago: Int {
  early    | 1000
  middle   | 50
  late     | 20
}

type Attempts = List<Attempt> where it.size <= 8

// What the server should know of one kind of report, in seconds before the scene began.
type Known { stored: List<Int> = [], refused: Int = zero }

test "a pile's latest refused turn and cold reading each count until that one is stored" (
  attempts: Attempts,
) {
  with_hour_server(() => {
    report_all([ago(3700), ago(1900), ago(100)])
    var turns = Known {}, colds = Known {}
    for attempt in attempts {
      seconds = attempt.when.seconds_ago
      edit known = if attempt.is_turn { turns } else { colds }
      set_disk_fault(if attempt.has_room { :ok } else { :full }, optional: true)
      outcome = report(if attempt.is_turn { turn_ago(seconds) } else { cold_ago(seconds) })
      if attempt.has_room or known.stored.has(seconds) {
        expect outcome == stored
        known.stored.push(seconds)
        if known.refused == seconds { known.refused = zero }
      } else {
        expect outcome == full
        known.refused = min(known.refused, seconds)
      }

      answer = ask()
      expect zero - answer.turned_at == min(turns.refused, turns.stored.min() else zero)
      expect zero - answer.forgotten_through == colds.refused
      expect ask_history(zero).listed[0].0 == min(turns.refused, colds.refused)
    }
  })
}

// ## Limits and corners

test "a second server exits with 3 if the data is in use, and with 1 if the port is" {
  with_hour_server(() => {
    report_all([ago(100)])
    policy = "--collector 127.0.0.1:9000 --threshold 55 --duration 1h --max-gap 30m"
    expect start_command("--listen 127.0.0.1:8091 {policy}").wait_for_exit(1m) == 3
    expect start_command("--listen 127.0.0.1:8090 {policy} --data other").wait_for_exit(1m) == 1

    report_all([ago(50)])
    expect ask() == Answer { current: 50s, longest: 50s }
  })
}

// A scene can't be given a shorter key, so that's for a script.
test "a capacity of 0 is refused, and one of 1 and a key of 16 bytes are enough" {
  (capacity, exit_code) = each((0, some(2)), (1, none))
  variables: List<Text> = ["YARD_KEY={"k".repeat(16)}", both_keys[1]]
  scenarios.run(main, autostart: false, settings: variables, () => {
    server = start_command(hour_arguments("--capacity {capacity}").join(" "))
    expect server.wait_for_exit(5s) == exit_code
    expect server.stdout().contains("listening") == (exit_code is none)
  })
}

test "dropping a record cuts off its pile's others of the same second, which stay stored" {
  with_hour_server("--capacity 4", () => {
    report_all([ago(3700), ago(1900), ago(100), ago(3700, probe: 2)])
    var office = Office {}
    office.collect(2s)
    expect ask() == Answer { current: 1h, longest: 1h, is_met: true }

    acknowledge(forwarded(ago(10, pile: 2)))
    expect ask() == Answer { current: 30m, longest: 30m, forgotten_through: zero - 3700 }
    expect report(ago(3700, probe: 2)) == stored
    expect next_batch(10s) is none
  })
}

test "with no old report, a lost batch in a full store can cost a pile its credit" {
  with_hour_server("--capacity 4", () => {
    report_all([ago(9000, pile: 2), ago(3700), ago(1900)])
    expect next_batch()?.records.size == 3
    acknowledge(forwarded(ago(100)))
    expect ask() == Answer { current: 1h, longest: 1h, is_met: true }

    expect report(ago(10, pile: 2)) == stored
    expect ask() == Answer { current: 0s, longest: 0s, forgotten_through: zero - 100 }
  })
}

test "an old turn that's held back moves `turned_at`, and is forwarded only once it's stored" {
  with_hour_server("--capacity 3", () => {
    for seconds in [5000, 3700, 1900] { acknowledge(forwarded(ago(seconds))) }
    report_all([ago(100)])
    expect report(turn_ago(6000)) == full
    expected = Answer {
      current: 1h,
      longest: 1h,
      is_met: true,
      turned_at: zero - 6000,
      forgotten_through: zero - 5000,
    }

    expect ask() == expected
    start([])
    expect ask() == expected

    var office = Office {}
    office.collect(5s)
    expect office.records() == [ago(100)]
    _ = forwarded(turn_ago(6000))
  })
}

test "a dropped reading of second 0 is old when it's sent again, though no answer shows the drop" {
  with_hour_server("--capacity 3", () => {
    for second in [0, 1800, 3600] { acknowledge(forwarded(ago(zero - second))) }
    expect ask() == Answer { current: 0s, longest: 30m }
    batch = forwarded(ago(10, pile: 2))
    expect ask() == Answer { current: 0s, longest: 30m }

    expect report(ago(zero)) == full
    start([])
    expect report(ago(zero)) == full
    acknowledge(batch)
    expect report(ago(zero)) == stored
  })
}

test "an ack with a range that runs backward counts for nothing" {
  with_hour_server(() => {
    batch = forwarded(ago(100))
    expect batch.number == 1
    send_ack(batch.epoch, [(1, 1), (3, 2)])
    expect next_batch(3s) == batch
    send_ack(batch.epoch, [(1, 1)])
    expect next_batch(2m) is none
  })
}
