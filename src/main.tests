// These tests run the real main on a simulated network, disk and clock. They write and read packets
// as README.md describes them, without the server's own code.
import codec
import cursor
import runtime
import sha256
import server/scenarios {
  checkpoint, kill, move_clock, power_loss, run_command, send_sigterm, set_disk_fault, start,
  start_command, stored_rows, udp_connect_to, udp_listen_at, wait, write_bytes,
}

with scenarios

const yard_key = "the key of the yard"
const collector_key = "the key of the collector"
const both_keys: List<Text> = ["YARD_KEY={yard_key}", "COLLECTOR_KEY={collector_key}"]

const stored: u8 = 0
const full: u8 = 1
const try_again: u8 = 2
const future: u8 = 3

// Every time in a scene is given as how long before the scene began it is, so -1m is a minute in.
const scene_start = Moment.from_seconds(1_803_891_600)  // 09:00 on 2027-03-01

fn to_field(ago: Duration) -> u32 { u32((scene_start - ago).seconds()) }

fn from_field(field: u32) -> Duration { scene_start - Moment.from_seconds(field) }

const zero = from_field(0)  // A packet's field has this time when it has none to give.

fn wait_until(ago: Duration) { wait(scene_start - ago - Moment.from_ms(checkpoint().at)) }

// Returns a command line, with `more` at its end.
fn flags(
  more: Str = "",
  threshold: Str = "55",
  duration: Str = "3h",
  max_gap: Str = "1h",
  listen: Str = "127.0.0.1",
  port: Int = 8090,
  collector: Str = "127.0.0.1",
) -> Text {
  policy = "--threshold {threshold} --duration {duration} --max-gap {max_gap}"
  "--listen {listen}:{port} --collector {collector}:9000 {policy} {more}"
}

// The same, but a pile needs only an hour, and gaps of up to half an hour are tolerated.
fn hour_flags(more: Str = "") -> Text { flags(more, duration: "1h", max_gap: "30m") }

fn without_server(variables: [Text] = both_keys, scene: fn()) {
  scenarios.run(main, autostart: false, settings: variables.map(variable => variable[..]), scene)
}

fn with_server(command: Str, variables: [Text] = both_keys, scene: fn()) {
  scenarios.run(main, settings: variables + words_of(command), () => {
    udp_listen_at("collector", 9000)
    scene()
  })
}

// Stops the server if it's running, and starts it with these flags in place of the earlier ones.
fn restart(command: Str) { start(words_of(command)) }

fn words_of(command: Str) -> List<Text> { command.words().map(word => copy word) }

// The server has to exit with code 2 before it listens, name these settings, and show no key.
fn expect_refusal(command: Str, named: [Str], variables: [Text] = both_keys) {
  without_server(variables, () => {
    server = start_command(command)
    expect server.wait_for_exit(5s) == 2 and server.stdout() == ""
    for name in named { expect server.stderr().contains(name) }
    expect not server.stderr().contains(yard_key) and not server.stderr().contains(collector_key)
  })
}

fn expect_start(command: Str, variables: [Text] = both_keys) {
  without_server(variables, () => {
    server = start_command(command)
    expect server.wait_for_exit(5s) is none and server.stdout().contains("listening")
  })
}

fn record_bytes(kind: u8, pile: u16, ago: Duration, probe: u16, tenths: Int) -> List<u8> {
  var bytes: List<u8> = [kind]
  bytes.put_be16(pile)
  bytes.put_be32(to_field(ago))
  bytes.put_be16(probe)
  bytes.put_be16(u16.wrap(tenths))
  bytes
}

// It's hot, unless it's given another temperature.
fn reading(ago: Duration, tenths: Int = 600, pile: u16 = 1, probe: u16 = 1) -> List<u8> {
  record_bytes(1, pile, ago, probe, tenths)
}

fn readings(times: [Duration]) -> List<List<u8>> { times.map(ago => reading(ago)) }

fn cold(ago: Duration, pile: u16 = 1, probe: u16 = 1) -> List<u8> { reading(ago, 200, pile, probe) }

fn turn(ago: Duration, pile: u16 = 1) -> List<u8> { record_bytes(2, pile, ago, 0, 0) }

fn signed(key: Str, packet: [u8]) -> List<u8> {
  concat([packet, sha256.hmac(key, packet).to_send()])
}

// Checks a datagram's signature, and returns its packet, or none if there was no datagram.
fn packet_in(key: Str, datagram: [u8]) -> List<u8>? {
  if datagram.is_empty() { return none }
  packet = datagram[..datagram.size - 32]
  expect datagram == signed(key, packet)
  packet
}

// Sends a datagram, and returns the reply, which is empty if none came.
fn exchange(sender: Str, datagram: [u8]) -> List<u8> {
  udp_connect_to(sender, 8090)
  write_bytes(sender, datagram, 3s).bytes()
}

// Returns the receipt's outcome, or none if no receipt came.
fn report(record: [u8], sender: Str = "probe") -> u8? {
  receipt = try packet_in(yard_key, exchange(sender, signed(yard_key, concat([[1], record]))))
  outcome = try receipt.last()
  expect receipt == concat([[2], record, [outcome]])
  outcome
}

fn report_all(records: [List<u8>]) {
  for record in records { expect report(record) == stored }
}

data Answer {
  current: Duration,
  longest: Duration,
  is_met: Bool = false,
  turned_at: Duration = zero,
  forgotten_through: Duration = zero,
}

fn ask(pile: u16 = 1, sender: Str = "operator") -> Answer {
  id_and_pile = concat([[9, 8, 7, 6], pile.be_bytes()])
  datagram = exchange(sender, signed(yard_key, concat([[3], id_and_pile])))
  packet = packet_in(yard_key, datagram) else panic("there was no answer")
  expect packet.starts_with(concat([[4], id_and_pile]))
  var fields = cursor.new(packet[7..])
  answer = Answer {
    current: Duration.from_seconds(fields.be32()),
    longest: Duration.from_seconds(fields.be32()),
    is_met: match fields.u8() {
      0 => false
      1 => true
      else => panic("`met` is neither 0 nor 1")
    },
    turned_at: from_field(fields.be32()),
    forgotten_through: from_field(fields.be32()),
  }

  expect fields.is_at_end()
  answer
}

test "confirmed records survive a power cut, and a duplicate is stored once" {
  with_server(flags(), () => {
    for record in [reading(540m), turn(540m), reading(540m)] { expect report(record) == stored }
    power_loss()
    start([])
    expect report(reading(540m)) == stored
    expect stored_rows("records").size == 2
  })
}

test "a duplicate isn't confirmed while the first copy is still being saved" {
  with_server(flags(), () => {
    set_disk_fault(:slow(5s))
    outcomes = tasks.map_index(3, i => report(reading(540m), "probe-{i}"))
    expect outcomes.all(outcome => outcome is none)
  })
}

test "a full disk refuses a new record, and still confirms one that it has" {
  with_server(flags(), () => {
    expect report(reading(540m)) == stored
    set_disk_fault(:full)
    expect report(reading(539m)) == full
    expect report(reading(540m)) == stored

    set_disk_fault(:ok)
    expect report(reading(539m)) == stored
  })
}

test "a datagram that isn't a request gets no reply" {
  with_server(flags(), () => {
    expect exchange("stranger", "hello").is_empty()
    expect exchange("probe", signed(yard_key, "hello")).is_empty()
    expect exchange("probe", signed(yard_key, "")).is_empty()
    expect report(reading(540m)) == stored
  })
}

test "a report that's unsigned, forged or damaged isn't stored" {
  with_server(flags(), () => {
    packet = concat([[1], reading(540m)])
    var damaged = signed(yard_key, packet)
    damaged[11] ^= 1
    for datagram in [packet, signed("the key of a stranger", packet), damaged] {
      expect exchange("stranger", datagram).is_empty()
    }

    expect stored_rows("records").is_empty()
  })
}

test "a query is answered only if it's signed with the yard's key" {
  with_server(flags(), () => {
    packet: List<u8> = [3, 9, 8, 7, 6, 0, 1]
    for datagram in [
      packet,
      signed("the key of a stranger", packet),
      signed(collector_key, packet),
    ] {
      expect exchange("stranger", datagram).is_empty()
    }

    expect not exchange("operator", signed(yard_key, packet)).is_empty()
  })
}

test "the server won't start without both keys" {
  (given, missing) = each((both_keys[0], "COLLECTOR_KEY"), (both_keys[1], "YARD_KEY"))
  expect_refusal(flags(), [missing], [given])
}

test "the server won't start with equal keys" {
  same_keys: List<Text> = ["YARD_KEY={yard_key}", "COLLECTOR_KEY={yard_key}"]
  expect_refusal(flags(), ["YARD_KEY", "COLLECTOR_KEY"], same_keys)
}

// The ways that a variable can give a key.
type Spelling = plain | hex | base64

fn Spelling.of(self, key: Str) -> Text {
  match self {
    :plain => key
    :hex => "hex:{codec.hex(key)}"
    :base64 => "base64:{codec.base64(key)}"
  }
}

test "however the keys are written, the server starts just when they differ" {
  other_key = each(yard_key, "the key of the yare", "the key of the yard 2")
  variables: List<Text> = [
    "YARD_KEY={each(Spelling.all).of(yard_key)}",
    "COLLECTOR_KEY={each(Spelling.all).of(other_key)}",
  ]

  if other_key == yard_key {
    expect_refusal(flags(), ["YARD_KEY", "COLLECTOR_KEY"], variables)
  } else {
    with_server(flags(), variables, () => {
      report_all([reading(540m)])
      expect packet_in(other_key, write_bytes("collector", [], 2s).bytes()) is not none
    })
  }
}

test "the server won't start if it listens on IPv4 and the collector is on IPv6, or the reverse" {
  (listen, collector) = each(("127.0.0.1", "[::1]"), ("[::1]", "127.0.0.1"))
  expect_refusal(flags(listen: listen, collector: collector), ["--listen", "--collector"])
}

// test/addresses.py tries the loopback addresses on the built server.
test "listening on every address reaches an IPv4 collector, and an IPv6 one only from [::]" {
  listen = each("", "0.0.0.0", "[::ffff:0.0.0.0]", "[::]", "[0:0::0]")
  collector = each("192.0.2.1", "[::ffff:192.0.2.1]", "[2001:db8::1]", "office.example")
  command = flags(listen: listen, collector: collector)
  if collector == "[2001:db8::1]" and listen != "[::]" and listen != "[0:0::0]" {
    expect_refusal(command, ["--listen", "--collector"])
  } else {
    expect_start(command)
  }
}

test "a shutdown waits for a record that's being saved" {
  with_server(flags(), () => {
    since = checkpoint()
    set_disk_fault(:slow(1s))
    (outcome, _) = tasks.all(
      () => report(reading(540m)),
      () => {
        wait(100ms)
        send_sigterm()
      },
    )
    expect outcome == stored and since.exit_codes() == [0]
  })
}

test "a pile earns credit, loses it to a late turn, and keeps what it has through a power cut" {
  with_server(flags(), () => {
    expect ask() == Answer { current: 0s, longest: 0s }
    report_all([reading(60m), reading(240m), reading(120m, tenths: 550), reading(180m, probe: 2)])
    report_all([cold(140m, pile: 2), turn(140m, pile: 2)])
    expect ask() == Answer { current: 180m, longest: 180m, is_met: true }

    report_all([turn(180m), turn(530m)])
    expect ask() == Answer { current: 60m, longest: 60m, turned_at: 180m }

    power_loss()
    start([])
    expect ask() == Answer { current: 60m, longest: 60m, turned_at: 180m }
    move_clock(1h)
    expect ask() == Answer { current: 0s, longest: 60m, turned_at: 180m }
  })
}

test "each pile has its own credit, turn and dropped records" {
  with_server(flags("--capacity 9"), () => {
    acknowledge(forwarded(reading(140m - 7s, pile: 256)))
    report_all([reading(40m, pile: 0), reading(10m - 1s, pile: 0)])
    report_all([reading(35m, pile: 256), reading(20m - 59s, pile: 256)])
    report_all([reading(19m, tenths: -10, pile: 256), turn(30m - 30s, pile: 65_535)])
    report_all([30m, 29m, 5m].map(ago => reading(ago - 30s, pile: 65_535)))

    expect ask(0) == Answer { current: 30m + 1s, longest: 30m + 1s }
    expect ask(1) == Answer { current: 0s, longest: 0s }
    expect ask(256) == Answer { current: 0s, longest: 15m + 59s, forgotten_through: 140m - 7s }
    expect ask(65_535) == Answer { current: 24m, longest: 24m, turned_at: 30m - 30s }
  })
}

test "hundreds of piles may be asked about at once" {
  with_server(flags(), () => {
    report_all([reading(40m, pile: 299), reading(20m, pile: 299)])
    answers = tasks.map_index(300, pile => ask(u16(pile), "operator-{pile}"))
    expect answers.map(answer => answer.longest) == List.filled(299, 0s) + [20m]
  })
}

test "the required time and the longest gap are exact to the second" {
  with_server(flags(), () => {
    report_all(readings([340m, 280m, 220m]))
    report_all([reading(161m - 59s)])
    expect ask() == Answer { current: 0s, longest: 3h - 1s }
    report_all([reading(160m)])
    expect ask() == Answer { current: 0s, longest: 3h, is_met: true }

    report_all([reading(100m, pile: 2), reading(40m - 1s, pile: 2), reading(39m, pile: 2)])
    expect ask(2) == Answer { current: 59s, longest: 59s }
  })
}

test "a record from the future is refused until its time is near" {
  with_server(flags(), () => {
    report_all([reading(40m), reading(10m)])
    expect report(turn(-5m)) == future
    expect ask() == Answer { current: 30m, longest: 30m }

    move_clock(4m)
    expect report(turn(-5m)) == stored
    expect ask().longest == 0s
  })
}

test "a record may be dated a minute ahead of the server's clock, and not a second more" {
  with_server(flags(), () => {
    expect report(reading(-1m - 1s)) == future
    expect report(reading(-1m)) == stored
  })
}

test "a threshold may be below zero" {
  with_server(flags(threshold: "-0.5"), () => {
    report_all([reading(40m, tenths: -6), reading(30m, tenths: -5), reading(10m, tenths: 0)])
    expect ask() == Answer { current: 20m, longest: 20m }
  })
}

test "a new policy applies to the readings that are already stored" {
  with_server(flags(), () => {
    report_all([reading(50m, tenths: 549), reading(30m), reading(10m)])
    expect ask() == Answer { current: 20m, longest: 20m }

    send_sigterm()
    restart(flags(threshold: "54.9", duration: "40m"))
    expect ask() == Answer { current: 40m, longest: 40m, is_met: true }
  })
}

test "--threshold is in tenths of a degree, and no more than 100" {
  expect_refusal(flags(threshold: each("5000", "100.1", "55.55")), ["--threshold"])
}

test "--duration and --max-gap are whole seconds, from 1s" {
  bad = each("0s", "1500ms")
  if each(true, false) {
    expect_refusal(flags(duration: bad), ["--duration"])
  } else {
    expect_refusal(flags(max_gap: bad), ["--max-gap"])
  }
}

test "--periods is a whole number from 1 to 1000" {
  bad = each("0", "1001", "-1", "1.5", "three")
  expect_refusal(flags("--periods {bad}"), ["--periods"])
}

test "a threshold may be 100 degrees" {
  with_server(flags(threshold: "100"), () => {
    report_all([reading(40m, tenths: 1000), reading(20m, tenths: 1000)])
    expect ask() == Answer { current: 20m, longest: 20m }
  })
}

test "a reading above 100 degrees is forwarded, but adds no credit and fills no gap" {
  with_server(hour_flags(), () => {
    broken = [3610s, 1810s, 10s].map(ago => reading(ago, tenths: 32_767))
    report_all(broken)
    var office = Office {}
    office.collect(2s)
    expect office.records() == broken
    expect ask() == Answer { current: 0s, longest: 0s }

    report_all([
      reading(3610s, pile: 2),
      reading(10s, pile: 2),
      reading(1810s, tenths: 1001, pile: 2),
    ])
    expect ask(2) == Answer { current: 0s, longest: 0s }
    report_all([reading(1810s, tenths: 1000, pile: 2, probe: 2)])
    expect ask(2) == Answer { current: 1h, longest: 1h, is_met: true }
  })
}

// ## Forwarding

data Batch { epoch: u64, number: u64, records: List<List<u8>> }

// Returns the next batch that reaches the collector in this time.
fn next_batch(limit: Duration = 2s) -> Batch? {
  packet = try packet_in(collector_key, write_bytes("collector", [], limit).bytes())
  var fields = cursor.new(packet)
  expect fields.u8() == 5
  Batch {
    epoch: fields.be64(),
    number: fields.be64(),
    records: fields.rest.chunks(11).map(record => copy record),
  }
}

// Reports a record, and returns the batch that then arrives, which has to have just that record.
fn forwarded(record: List<u8>) -> Batch {
  expect report(record) == stored
  batch = next_batch() else panic("no batch came")
  expect batch.records == [record]
  batch
}

fn send_ack(epoch: u64, ranges: [(u64, u64)], key: Str = collector_key) {
  var packet: List<u8> = [6]
  packet.put_be64(epoch)
  for (first, last) in ranges {
    packet.put_be64(first)
    packet.put_be64(last)
  }

  udp_connect_to("acks", 8090)
  expect write_bytes("acks", signed(key, packet), 100ms).bytes().is_empty()
}

fn acknowledge(batch: Batch) { send_ack(batch.epoch, [(batch.number, batch.number)]) }

test "a batch is sent again, less and less often, until it's acknowledged" {
  with_server(flags(), () => {
    since = checkpoint()
    batch = forwarded(turn(540m))
    for seconds in [2, 4, 8, 16, 32, 60, 60] {
      before = checkpoint().at
      expect next_batch(2m) == batch
      expect (checkpoint().at - before + 500) / 1000 == seconds
    }

    expect since.was_logged("the collector isn't acknowledging")
    acknowledge(batch)
    expect next_batch(2m) is none
    expect since.was_logged("acknowledging batches again")
  })
}

test "a batch is still being sent when the collector first starts, a day later" {
  without_server(() => {
    restart(flags())
    report_all([reading(540m)])
    wait(24h, jumps: 200)
    udp_listen_at("collector", 9000)
    expect next_batch(61s)?.records == [reading(540m)]
    expect report(reading(539m)) == stored
  })
}

test "more records than fit in a batch all go out within a second" {
  with_server(flags(), () => {
    records = List.filled_by(101, i => reading(540m - 1m * i))
    outcomes = tasks.map_index(records.size, i => report(records[i], "probe-{i}"))
    expect outcomes.all(outcome => outcome == stored)
    expect next_batch(1s)?.records == records[..100]
    expect next_batch(100ms)?.records == records[100..]
  })
}

test "only the missing batch is sent again, even after a power cut" {
  with_server(flags(), () => {
    first = forwarded(reading(539m))
    second = forwarded(reading(538m, tenths: -50))
    acknowledge(first)
    third = forwarded(reading(537m))
    expect [first.number, second.number, third.number] == [1, 2, 3]

    send_ack(first.epoch, [(1, 1), (3, 3)])
    expect next_batch() == second and next_batch(5s) == second
    power_loss()
    start([])
    expect next_batch() == second
    acknowledge(second)
    expect next_batch(2m) is none

    fourth = forwarded(reading(536m))
    expect fourth.number == 4 and fourth.epoch != first.epoch
  })
}

test "an ack counts only with the collector's key and the batch's epoch" {
  with_server(flags(), () => {
    batch = forwarded(reading(540m))
    send_ack(batch.epoch, [(1, 1)], key: yard_key)
    send_ack(batch.epoch ^ 1, [(1, 1)])
    expect next_batch(3s) == batch
    expect exchange("office", signed(collector_key, concat([[1], turn(540m)]))).is_empty()
  })
}

test "an ack may have 72 ranges" {
  with_server(flags(), () => {
    batch = forwarded(reading(540m))
    send_ack(batch.epoch, List.filled_by(72, i => (u64(143 - 2 * i), u64(143 - 2 * i))))
    expect next_batch(10s) is none
  })
}

test "delivered readings still count for credit, and their duplicates aren't forwarded" {
  with_server(flags(), () => {
    for ago in [40m, 10m] { acknowledge(forwarded(reading(ago))) }
    report_all([reading(40m), reading(10m)])
    expect next_batch(10s) is none
    expect ask() == Answer { current: 30m, longest: 30m }
  })
}

// ## Storage

test "a full store refuses new records until the collector has taken some" {
  with_server(flags("--capacity 3"), () => {
    first = forwarded(reading(40m))
    report_all([reading(30m), reading(20m)])
    expect report(reading(10m)) == full

    acknowledge(first)
    expect report(reading(10m)) == stored
    expect ask() == Answer { current: 20m, longest: 20m, forgotten_through: 40m }
  })
}

// This shortage is past three quarters of the limit, where the store saves no new batch. Records
// alone don't take the server that far, as slow/memory.py shows.
test "with memory full, nothing is lost, acks still count, and forwarding resumes once there's room" {
  with_server(flags(), () => {
    first = forwarded(reading(40m))
    report_all([reading(20m)])
    runtime.simulate_memory_shortage(true)
    expect report(reading(10m)) == full and report(reading(40m)) == stored
    expect ask() == Answer { current: 20m, longest: 20m }
    acknowledge(first)
    expect next_batch(10s) is none

    runtime.simulate_memory_shortage(false)
    expect next_batch()?.records == [reading(20m)]
    expect report(reading(10m)) == stored
    expect ask() == Answer { current: 30m, longest: 30m }
  })
}

// The earlier turn gives the pile a row of cutoffs, which the store wouldn't add in this shortage.
test "when memory is short, a turn is refused as at capacity, and so still restarts the credit" {
  with_server(flags(), () => {
    report_all([turn(140m), reading(40m), reading(20m)])
    runtime.simulate_memory_shortage(true)
    expect report(turn(10m)) == full
    expect ask().longest == 0s
  })
}

test "a cold reading that there's no room for still breaks the stretch" {
  with_server(flags("--capacity 4"), () => {
    report_all(readings([200m, 140m, 80m, 20m]))
    expect report(cold(110m, probe: 2)) == full
    expect ask() == Answer { current: 1h, longest: 1h, forgotten_through: 110m }
  })
}

test "a turn that a full disk can't take still restarts the credit" {
  with_server(flags(), () => {
    report_all(readings([200m, 140m, 80m, 20m]))
    set_disk_fault(:full)
    expect report(turn(10m)) == full
    expect ask() == Answer { current: 0s, longest: 0s, turned_at: 10m }
  })
}

test "a refused cold reading hides the credit before it only until it's stored" {
  with_server(flags(), () => {
    report_all(readings([200m, 140m, 80m, 20m]))
    runtime.simulate_memory_shortage(true)
    expect report(cold(10m)) == full
    expect ask() == Answer { current: 0s, longest: 0s, forgotten_through: 10m }

    runtime.simulate_memory_shortage(false)
    report_all([cold(10m)])
    expect ask() == Answer { current: 0s, longest: 3h, is_met: true }

    // The one that has been stored doesn't stand in for an earlier one.
    runtime.simulate_memory_shortage(true)
    expect report(cold(110m)) == full
    expect ask() == Answer { current: 0s, longest: 1h, forgotten_through: 110m }
  })
}

// After this start the store takes no change at all, so the turn's date isn't what it's refused
// for.
test "a refused turn with a wrong year takes no credit away" {
  with_server(flags(), () => {
    report_all([reading(40m), reading(20m)])
    power_loss()
    set_disk_fault(:full)
    start([])
    expect report(turn(-10_000h)) == full
    expect ask() == Answer { current: 20m, longest: 20m }
  })
}

test "when several cold readings are refused at once, the latest counts" {
  with_server(flags("--capacity 4"), () => {
    report_all(readings([200m, 140m, 80m, 20m]))
    outcomes = simulate(only: [], () => {
      tasks.map([170m, 110m, 190m], ago => report(cold(ago), "probe-{ago}"))
    })

    expect outcomes.all(outcome => outcome == full)
    expect ask() == Answer { current: 1h, longest: 1h, forgotten_through: 110m }
  })
}

test "a refused cold reading counts even if it's only a second after the last" {
  with_server(hour_flags("--capacity 3"), () => {
    report_all(readings([3700s, 1900s, 100s]))
    expect report(cold(1901s, probe: 2)) == full
    expect ask() == Answer { current: 30m, longest: 30m, forgotten_through: 1901s }
    expect report(cold(1900s, probe: 2)) == full
    expect ask() == Answer { current: 0s, longest: 0s, forgotten_through: 1900s }
  })
}

test "a refused cold reading that's dated up to a minute ahead counts at once" {
  lead = each(1s, 30s, 60s)
  with_server(hour_flags("--capacity 3"), () => {
    report_all(readings([3700s, 1900s, 100s]))
    expect report(cold(-lead, probe: 2)) == full
    expect ask() == Answer { current: 0s, longest: 0s, forgotten_through: -lead }
  })
}

test "when several probes want the last place, one gets it" {
  with_server(flags("--capacity 1"), () => {
    outcomes = simulate(only: [], () => {
      tasks.map([540m, 539m, 538m], ago => report(reading(ago), "probe-{ago}"))
    })

    expect outcomes.count(outcome => outcome == stored) == 1
    expect outcomes.count(outcome => outcome == full) == 2
  })
}

// The cold reading can go as soon as the ack is saved, and the hot one is stored only if it has.
test "while an ack, a report and a query race, credit never runs across a cold reading" {
  with_server(flags("--capacity 3"), () => {
    cold_batch = forwarded(cold(30m))
    report_all([reading(40m), reading(20m)])
    (_, outcome, answer) = simulate(only: [], () => {
      tasks.all(() => acknowledge(cold_batch), () => report(reading(10m)), () => ask())
    })

    before = Answer { current: 0s, longest: 0s }
    after = Answer { current: 10m, longest: 10m, forgotten_through: 30m }
    expect (outcome == full and answer == before)
      or (outcome == stored and [before, after].has(answer))

    expect report(reading(10m)) == stored
    power_loss()
    start([])
    expect ask() == after
    var office = Office {}
    office.collect(3s)
    expect office.records() == [reading(40m), reading(20m), reading(10m)]
  })
}

test "a lower capacity drops delivered records at startup, and keeps the others" {
  with_server(flags(), () => {
    acknowledge(forwarded(reading(540m)))
    report_all([reading(539m), reading(538m)])
    send_sigterm()
    restart(flags("--capacity 1"))
    expect stored_rows("records").size == 2
    expect report(reading(537m)) == full
  })
}

// ## Too small a capacity

fn warnings(since: scenarios.Checkpoint) -> Int {
  since.log_lines().count(line => line.contains("may never reach") and line.contains("--capacity"))
}

test "dropping a record that's still needed logs a warning, once" {
  with_server(hour_flags("--capacity 3"), () => {
    since = checkpoint()
    for (ago, expected) in [(3610s, 0), (2710s, 0), (1810s, 0), (910s, 0), (10s, 1), (0s, 1)] {
      acknowledge(forwarded(reading(ago)))
      expect warnings(since) == expected
    }
  })
}

type Squeeze = at_capacity | short_memory | restart

// The store takes no change that adds data in this shortage, so the pile has had a drop before it.
test "whatever drops a record, there's a warning just when it's younger than the required time" {
  squeeze = each(Squeeze.all)
  age = each(1h - 1s, 1h)  // when it's dropped, a minute into the scene
  with_server(hour_flags("--capacity 3"), () => {
    since = checkpoint()
    for ago in [9000s, 8000s, age - 1m, 10s] { acknowledge(forwarded(reading(ago))) }
    wait_until(-1m)
    match squeeze {
      :at_capacity => report_all([reading(1s), reading(0s)])
      :short_memory => {
        restart(hour_flags())
        runtime.simulate_memory_shortage(true)
        report_all([reading(1s), reading(0s)])
      }
      :restart => restart(hour_flags("--capacity 1"))
    }

    expect ask().forgotten_through == age - 1m
    expect warnings(since) == if age < 1h { 1 } else { 0 }
  })
}

test "with several periods, a record is needed for that many times the required time" {
  is_restart = each(true, false)
  age = each(3h - 1s, 3h)  // when it's dropped, a minute into the scene
  with_server(hour_flags("--capacity 2 --periods 3"), () => {
    since = checkpoint()
    for ago in [age - 1m, 10s] { acknowledge(forwarded(reading(ago))) }
    wait_until(-1m)
    if is_restart {
      restart(hour_flags("--capacity 1 --periods 3"))
    } else {
      report_all([reading(0s)])
    }

    expect ask().forgotten_through == age - 1m
    expect warnings(since) == if age < 3h { 1 } else { 0 }
  })
}

test "a thousand periods of the longest duration need every record" {
  with_server(flags("--capacity 1 --periods 1000", duration: "4294967295s"), () => {
    since = checkpoint()
    for record in [reading(zero), reading(540m)] { acknowledge(forwarded(record)) }
    expect warnings(since) == 1
  })
}

test "the warning comes at the first drop of a run, and then at most once an hour" {
  with_server(flags("--capacity 2"), () => {
    since = checkpoint()
    for ago in [10m, 9m] { acknowledge(forwarded(reading(ago))) }
    restart(flags("--capacity 1"))
    expect warnings(since) == 1

    // Setting the clock isn't time passing.
    move_clock(61m)
    wait(59m)
    acknowledge(forwarded(reading(-90m)))
    expect warnings(since) == 1
    wait(1m)
    acknowledge(forwarded(reading(-80m)))
    expect warnings(since) == 2
    acknowledge(forwarded(reading(-100m)))
    expect warnings(since) == 2

    start([])
    acknowledge(forwarded(reading(-70m)))
    expect warnings(since) == 3

    // This drops an old one, which doesn't move `forgotten_through`.
    start([])
    acknowledge(forwarded(reading(-110m)))
    expect warnings(since) == 4
  })
}

test "reports that drop records at once share a warning, and one that isn't saved logs none" {
  with_server(flags("--capacity 3"), () => {
    since = checkpoint()
    for ago in [40m, 30m, 20m] { acknowledge(forwarded(reading(ago))) }
    set_disk_fault(:full)
    expect report(reading(10m)) == full and warnings(since) == 0

    set_disk_fault(:ok)
    outcomes = simulate(only: [], () => {
      tasks.map_index(3, i => report(reading(10m - 1m * i), "probe-{i}"))
    })

    expect outcomes.all(outcome => outcome == stored) and warnings(since) == 1
  })
}

// ## Fast clocks

fn clock_warnings(since: scenarios.Checkpoint) -> List<Text> {
  since.log_lines().filter(line => line.contains("warning") and line.contains("check the clocks"))
}

// The time that's this far ahead of the second that the scene's clock shows.
fn ahead(lead: Duration) -> Duration { from_field(u32(checkpoint().at / 1000)) - lead }

test "a report from a fast clock logs a warning, once for each pile in a run" {
  with_server(hour_flags(), () => {
    since = checkpoint()
    report_all([reading(3700s), reading(1900s), reading(100s), reading(-60s, pile: 3)])
    expect clock_warnings(since).is_empty()

    fast_turn = turn(ahead(3600s))
    for _ in 0..11 { expect report(fast_turn) == future }
    expect ask().is_met
    expect report(reading(ahead(600s), pile: 2, probe: 7)) == future
    [first, second] = clock_warnings(since) else panic("there should be two warnings")
    expect first.contains("a turn of pile 1 is dated 3600 seconds ahead")
    expect second.contains("a reading of pile 2 from probe 7 is dated 600 seconds ahead")

    start([])
    expect report(fast_turn) == future
    expect clock_warnings(since).size == 3
  })
}

table Lead | seconds: Int {
  allowed  | 60
  too_far  | 61
  years    | 2_000_000_000
}

table Pause | length: Duration {
  brief     | 1s
  half_hour | 30m
  nearly    | 59m + 50s
  hour      | 1h
}

data Dated { pause: Pause, is_last_pile: Bool, probe: u16?, lead: Lead }
type DatedReports = List<Dated> where it.size <= 6

test "each outcome 3 logs a warning, unless its pile has had one within the hour" (
  reports: DatedReports,
) {
  with_server(hour_flags(), () => {
    var warned_at = Map<u16, Int>()
    for dated in reports {
      // Waiting for the start of a second keeps the lead exact.
      wait(dated.pause.length + Duration.from_ms(1000 - checkpoint().at % 1000))
      since = checkpoint()
      pile: u16 = if dated.is_last_pile { 65_535 } else { 0 }
      ago = ahead(Duration.from_seconds(dated.lead.seconds))
      (record, name) = match dated.probe {
        some(probe) => (reading(ago, 600, pile, probe), "pile {pile} from probe {probe}")
        none => (turn(ago, pile), "turn of pile {pile}")
      }

      expect report(record) == if dated.lead is :allowed { stored } else { future }
      is_quiet = warned_at.get(pile) is some(at) and since.at - at < 3_600_000
      if dated.lead is :allowed or is_quiet {
        expect clock_warnings(since).is_empty()
      } else {
        [line] = clock_warnings(since) else panic("there should be one warning")
        expect line.contains("{name} is dated {dated.lead.seconds} seconds ahead")
        warned_at[pile] = since.at
      }
    }
  })
}

test "fast reports that come at once share a warning, and it doesn't stand in for the capacity's" {
  with_server(flags("--capacity 1"), () => {
    since = checkpoint()
    outcomes = simulate(only: [], () => {
      tasks.map_index(3, i => report(reading(-60m - 1m * i), "probe-{i}"))
    })

    expect outcomes.all(outcome => outcome == future) and clock_warnings(since).size == 1
    for ago in [10m, 9m] { acknowledge(forwarded(reading(ago))) }
    expect warnings(since) == 1
  })
}

// ## Old reports

test "old reports sent again erase no credit, and all get through while the collector keeps up" {
  set_time_limit(120s)
  with_server(hour_flags("--capacity 200"), () => {
    since = checkpoint()
    old_ones = List.filled_by(300, i => reading(200_000s - 1s * i, pile: 9))
    later_ones = List.filled_by(197, i => reading(100_000s - 1s * i, pile: 9))
    for records in (old_ones + later_ones + readings([3700s, 1900s, 100s])).chunks(100) {
      report_all(records)
      var first_office = Office {}
      first_office.collect(2s)
    }

    met = Answer { current: 1h, longest: 1h, is_met: true }
    expect ask() == met
    expect old_ones.map(record => report(record) else panic("no receipt came"))
      == List.filled(2, stored) + List.filled(298, full)
    expect ask() == met
    expect report(reading(0s, pile: 2)) == stored

    var office = Office {}
    for record in old_ones[2..] {
      if report(record) == full {
        office.collect(2s)
        expect report(record) == stored
      }
    }

    office.collect(2s)
    expect office.records() == (old_ones + [reading(0s, pile: 2)]).sorted()
    expect ask() == met and warnings(since) == 0
  })
}

test "old reports don't fill the room that a higher capacity makes" {
  set_time_limit(120s)
  with_server(hour_flags("--capacity 200"), () => {
    old_ones = List.filled_by(400, i => reading(200_000s - 1s * i, pile: 9))
    later_ones = List.filled_by(197, i => reading(100_000s - 1s * i, pile: 9))
    for records in (old_ones + later_ones + readings([3700s, 1900s, 100s])).chunks(100) {
      report_all(records)
      var office = Office {}
      office.collect(2s)
    }

    send_sigterm()
    restart(hour_flags("--capacity 600"))
    expect old_ones.map(record => report(record) else panic("no receipt came"))
      == List.filled(6, stored) + List.filled(394, full)
    report_all(List.filled_by(400, i => reading(1s * i, pile: 2)))
    expect ask() == Answer { current: 1h, longest: 1h, is_met: true }
  })
}

test "while memory is short, old reports still get a hundredth of the capacity, even after a restart" {
  with_server(flags("--capacity 200"), () => {
    acknowledge(forwarded(reading(440m)))
    send_sigterm()
    restart(flags("--capacity 1"))
    acknowledge(forwarded(reading(40m)))
    power_loss()
    restart(flags("--capacity 200"))
    for ago in [30m, 20m, 10m] { acknowledge(forwarded(reading(ago))) }

    runtime.simulate_memory_shortage(true)
    expect [442m, 441m, 440m].map(ago => report(reading(ago))) == [stored, stored, full]
    expect report(reading(5m)) == stored
  })
}

test "when several old reports come at once, just a hundredth of the capacity get in" {
  with_server(flags("--capacity 4"), () => {
    for ago in [440m, 200m, 140m, 80m, 20m] { acknowledge(forwarded(reading(ago))) }
    outcomes = simulate(only: [], () => {
      tasks.map([540m, 539m, 538m], ago => report(reading(ago), "probe-{ago}"))
    })

    expect outcomes.count(outcome => outcome == stored) == 1
    expect outcomes.count(outcome => outcome == full) == 2
    expect ask().longest == 2h
  })
}

// The pile's newest reading gets to the collector first, and its earlier ones come in the outage.
test "whatever needs room after a replay, it waits for the collector and takes no pass away" {
  squeeze = each(Squeeze.all)
  with_server(hour_flags("--capacity 5"), () => {
    for i in 0..5 { acknowledge(forwarded(reading(200_000s - 1s * i, pile: 9))) }
    acknowledge(forwarded(reading(100s)))
    report_all([reading(200_000s, pile: 9), reading(5500s), reading(3700s), reading(1900s)])
    power_loss()
    restart(hour_flags(match squeeze {
      :at_capacity => "--capacity 5"
      :short_memory => "--capacity 100"
      :restart => "--capacity 4"
    }))

    runtime.simulate_memory_shortage(squeeze is :short_memory)
    expect report(reading(0s, pile: 2)) == full
    expect ask() == Answer { current: 90m, longest: 90m, is_met: true }

    runtime.simulate_memory_shortage(false)
    var office = Office {}
    office.collect(5s)
    report_all([reading(0s, pile: 2)])
    expect ask().longest == 90m and ask_history().has_passed
  })
}

// ## Histories

type Ending = no_stretch | cold | turn | going | silence  // in the order of their codes

// A period's start, end, first, last, met and ended_by.
type Period = (Duration, Duration, Duration, Duration, Bool, Ending)

data History { periods: Int, streak: Int, has_passed: Bool = false, listed: List<Period> }

fn history_query(since: Duration, pile: u16, id: u32 = 0x09080706) -> List<u8> {
  concat([[7], id.be_bytes(), pile.be_bytes(), to_field(since).be_bytes()])
}

fn as_flag(byte: u8) -> Bool {
  expect byte <= 1
  byte == 1
}

fn ask_history(
  since: Duration = 12_000s,
  pile: u16 = 1,
  sender: Str = "operator",
  id: u32 = 0x09080706,
) -> History {
  query = history_query(since, pile, id)
  datagram = exchange(sender, signed(yard_key, query))
  packet = packet_in(yard_key, datagram) else panic("there was no history")
  expect packet.starts_with(concat([[8], query[1..7]]))
  var fields = cursor.new(packet[7..])
  var history = History {
    periods: fields.be32(),
    streak: fields.be32(),
    has_passed: as_flag(fields.u8()),
    listed: [],
  }

  while not fields.is_at_end() {
    history.listed.push(
      (
        from_field(fields.be32()),
        from_field(fields.be32()),
        from_field(fields.be32()),
        from_field(fields.be32()),
        as_flag(fields.u8()),
        Ending.all[fields.u8()],
      )
    )
  }

  history
}

fn windrow() -> List<List<u8>> {
  [12_000s, 8000s, 4000s].map(ago => turn(ago))
    + readings([11_900s, 10_100s, 8300s, 7900s, 6100s, 4300s, 3700s, 1900s, 100s])
}

const first_period: Period = (12_000s, 8000s, 11_900s, 8300s, true, :turn)
const second_period: Period = (8000s, 4000s, 7900s, 4300s, true, :turn)
const third_period: Period = (4000s, zero, 3700s, 100s, true, :going)

const passed = History {
  periods: 3,
  streak: 3,
  has_passed: true,
  listed: [first_period, second_period, third_period],
}

fn not_passed(streak: Int, listed: [Period]) -> History {
  History { periods: listed.size, streak, listed }
}

test "a windrow that's hot between three turns passes, in any order and after a restart" {
  is_in_order = each(true, false)
  with_server(hour_flags("--periods 3"), () => {
    report_all(
      if is_in_order {
        windrow()
      } else {
        windrow().reversed().flat_map(record => [record, record])
      }
    )
    expect ask_history() == passed
    kill()
    start([])
    expect ask_history() == passed

    before_it_was_built: Period = (zero, 12_000s, zero, zero, false, :no_stretch)
    expect ask_history(zero)
      == History { ..passed, periods: 4, listed: [before_it_was_built] + passed.listed }

    restart(hour_flags("--periods 4"))
    expect ask_history() == History { ..passed, has_passed: false }
  })
}

test "one period is enough by default, and the next turn doesn't take the pass away" {
  with_server(hour_flags(), () => {
    report_all([reading(3700s), reading(1900s), reading(100s), turn(-60s)])
    expect not ask().is_met
    expect ask_history() == History {
      periods: 2,
      streak: 1,
      has_passed: true,
      listed: [
        (12_000s, -60s, 3700s, 100s, true, :turn),
        (-60s, zero, zero, zero, false, :no_stretch),
      ],
    }
  })
}

test "late news of a turn splits its period" {
  with_server(hour_flags("--periods 3"), () => {
    report_all(windrow() + [turn(6100s)])
    expect ask_history() == not_passed(1, [
      first_period,
      (8000s, 6100s, 7900s, 7900s, false, :turn),
      (6100s, 4000s, 4300s, 4300s, false, :turn),
      third_period,
    ])
  })
}

test "a cold reading fails a period only from inside its stretch, and a faulty one never does" {
  with_server(hour_flags("--periods 3"), () => {
    report_all(windrow() + [reading(7000s, tenths: 1001, probe: 2)])
    expect ask_history() == passed
    report_all([cold(4200s, probe: 2)])
    expect ask_history() == History {
      ..passed,
      listed: [first_period, (8000s, 4000s, 7900s, 4300s, true, :cold), third_period],
    }

    report_all([cold(7000s, probe: 2)])
    expect ask_history()
      == not_passed(1, [first_period, (8000s, 4000s, 6100s, 4300s, false, :cold), third_period])
  })
}

test "a pile that was never turned has one period, from `since` on" {
  with_server(hour_flags("--periods 3"), () => {
    report_all(readings([9000s, 8000s, 6199s, 5199s]))
    expect ask_history(zero) == not_passed(0, [(zero, zero, 9000s, 8000s, false, :silence)])
    expect ask_history(9000s) == not_passed(0, [(9000s, zero, 6199s, 5199s, false, :silence)])
    expect ask_history(zero, 2) == not_passed(0, [(zero, zero, zero, zero, false, :no_stretch)])

    end_of_time = from_field(u32.max_value())
    expect ask_history(end_of_time)
      == not_passed(0, [(end_of_time, zero, zero, zero, false, :no_stretch)])
  })
}

test "a history lists the oldest 50 periods, and the last one's end leads to the rest" {
  with_server(hour_flags("--periods 3"), () => {
    turns = List.filled_by(60, i => 6000s - 100s * i)
    report_all(turns.map(ago => turn(ago)))
    bounds = [zero] + turns + [zero]
    periods: List<Period> =
      List.filled_by(61, i => (bounds[i], bounds[i + 1], zero, zero, false, Ending.no_stretch))
    expect ask_history(zero) == History { periods: 61, streak: 0, listed: periods[..50] }
    expect ask_history(1100s) == History { periods: 11, streak: 0, listed: periods[50..] }
  })
}

test "a history query of the wrong size, or without the yard's key, gets no reply" {
  with_server(hour_flags(), () => {
    query = history_query(zero, 1)
    for datagram in [
      signed(yard_key, concat([query, [0]])),
      signed(yard_key, query[..10]),
      signed(collector_key, query),
      query,
    ] {
      expect exchange("stranger", datagram).is_empty()
    }
  })
}

test "a history begins at a refused turn" {
  with_server(hour_flags("--periods 3 --capacity 12"), () => {
    report_all(windrow())
    expect report(turn(9000s)) == full
    expect ask_history()
      == not_passed(2, [(9000s, 8000s, 8300s, 8300s, false, :turn), second_period, third_period])

    expect report(turn(2000s)) == full
    expected = not_passed(0, [(2000s, zero, 1900s, 100s, false, :going)])
    expect ask_history() == expected
    start([])
    expect ask_history() == expected
  })
}

test "a history begins at a refused cold reading until that's stored, or at `since` if it's later" {
  with_server(hour_flags("--periods 3"), () => {
    report_all(windrow())
    set_disk_fault(:full)
    expect report(cold(4200s)) == full
    expect ask_history()
      == not_passed(1, [(4200s, 4000s, zero, zero, false, :no_stretch), third_period])
    expect ask_history(4000s) == not_passed(1, [third_period])

    set_disk_fault(:ok)
    report_all([cold(4200s)])
    expect ask_history().has_passed
  })
}

// This is the exception in rule 13 of NOTES.md.
test "after a restart, a refused turn that isn't the latest counts only once it's sent again" {
  with_server(hour_flags("--periods 3 --capacity 12"), () => {
    report_all(windrow())
    expect report(turn(9000s)) == full
    start([])
    expect ask_history() == passed
    expect report(turn(9000s)) == full
    expect not ask_history().has_passed
  })
}

test "a history begins at its pile's latest dropped record" {
  with_server(hour_flags("--periods 3 --capacity 12"), () => {
    since = checkpoint()
    report_all(windrow())
    var office = Office {}
    office.collect(2s)
    report_all([reading(30s, pile: 2)])
    expect ask_history() == passed

    report_all([reading(20s, pile: 2)])
    expect ask_history() == not_passed(2, [
      (11_900s, 8000s, 10_100s, 8300s, false, :turn),
      second_period,
      third_period,
    ])
    expect warnings(since) == 0
    report_all([reading(10s, pile: 2)])
    expect warnings(since) == 1
  })
}

test "histories that race with a turn have all of it or none" {
  with_server(hour_flags("--periods 3"), () => {
    report_all(windrow())
    (outcome, histories) = simulate(only: [], () => {
      tasks.all(
        () => report(turn(2000s)),
        () => tasks.map_index(3, i => ask_history(sender: "operator-{i}", id: u32(i))),
      )
    })

    after = not_passed(2, [
      first_period,
      second_period,
      (4000s, 2000s, 3700s, 3700s, false, :turn),
      (2000s, zero, 1900s, 100s, false, :going),
    ])
    expect outcome == stored and histories.all(history => history == passed or history == after)
    expect ask_history() == after
  })
}

test "queries that differ in any one field are all answered, amid copies that come at once" {
  with_server(hour_flags(), () => {
    overheard = history_query(zero, 1)
    others = [
      history_query(zero, 1, id: 1),
      history_query(zero, 2),
      history_query(zero - 1s, 1),
      concat([[3], overheard[1..7]]),
    ]

    queries = List.filled(50, overheard) + others
    replies =
      tasks.map_index(queries.size, i => exchange("sender-{i}", signed(yard_key, queries[i])))
    expect replies[..50].any(reply => not reply.is_empty())
    expect replies[50..].all(reply => not reply.is_empty())
    expect ask_history(zero).periods == 1
  })
}

// ## Repeated turns

const repeat_flags = "--periods 3 --turn-window 2m"

fn windrow_with_repeats() -> List<List<u8>> { windrow() + [7950s, 3880s].map(ago => turn(ago)) }

fn empty_period(start: Duration, end: Duration) -> Period {
  (start, end, zero, zero, false, :no_stretch)
}

test "a repeat ends no period, in any order and after a restart, but is otherwise a turn" {
  records = windrow_with_repeats()
  is_in_order = each(true, false)
  with_server(hour_flags(repeat_flags), () => {
    report_all(if is_in_order { records } else { records.reversed() })
    expect ask_history() == passed
    kill()
    start([])
    expect ask_history() == passed
    expect ask().turned_at == 3880s
    var office = Office {}
    office.collect(3s)
    expect office.records() == records.sorted()

    send_sigterm()
    restart(hour_flags("--periods 3"))
    expect ask_history() == not_passed(1, [
      first_period,
      empty_period(8000s, 7950s),
      (7950s, 4000s, 7900s, 4300s, true, :turn),
      empty_period(4000s, 3880s),
      (3880s, zero, 3700s, 100s, true, :going),
    ])
  })
}

test "a turn a second past the turn window becomes a repeat when one between is reported late" {
  with_server(hour_flags(repeat_flags), () => {
    report_all(windrow() + [turn(3879s)])
    expect ask_history() == not_passed(2, [
      first_period,
      second_period,
      empty_period(4000s, 3879s),
      (3879s, zero, 3700s, 100s, true, :going),
    ])

    report_all([turn(3940s)])
    expect ask_history() == passed
  })
}

test "a turn is a repeat even if the one before it is no later than `since`" {
  with_server(hour_flags(repeat_flags), () => {
    report_all(windrow_with_repeats())
    expect ask_history(8000s) == not_passed(2, [second_period, third_period])
    expect ask_history(7970s)
      == not_passed(2, [(7970s, 4000s, 7900s, 4300s, true, :turn), third_period])
  })
}

test "a turn is no repeat of another pile's" {
  with_server(hour_flags(repeat_flags), () => {
    report_all(windrow() + [turn(3950s, pile: 2)])
    expect ask_history(pile: 2)
      == not_passed(0, [empty_period(12_000s, 3950s), empty_period(3950s, zero)])
  })
}

test "a history begins at a refused repeat" {
  with_server(hour_flags("{repeat_flags} --capacity 12"), () => {
    report_all(windrow())
    expect report(turn(7950s)) == full
    expect ask_history() == not_passed(2, [(7950s, 4000s, 7900s, 4300s, true, :turn), third_period])
  })
}

test "a refused turn makes no repeat of another" {
  with_server(hour_flags("{repeat_flags} --capacity 12"), () => {
    report_all(windrow())
    expect report(turn(8050s)) == full
    expect ask_history() == not_passed(2, [empty_period(8050s, 8000s), second_period, third_period])
  })
}

test "a dropped turn makes no repeat of another" {
  with_server(hour_flags("{repeat_flags} --capacity 13"), () => {
    report_all(windrow() + [turn(11_950s)])
    var office = Office {}
    office.collect(2s)
    expect ask_history() == passed

    report_all([reading(30s, pile: 2)])
    expect ask_history() == History {
      ..passed,
      periods: 4,
      listed: [
        empty_period(12_000s, 11_950s),
        (11_950s, 8000s, 11_900s, 8300s, true, :turn),
        second_period,
        third_period,
      ],
    }
  })
}

test "the next 50 periods may begin at a turn that was repeated" {
  with_server(hour_flags(repeat_flags), () => {
    turns = List.filled_by(60, i => 18_000s - 300s * i)
    report_all(turns.map(ago => turn(ago)) + turns.map(ago => turn(ago - 60s)))
    bounds = [zero] + turns + [zero]
    periods = List.filled_by(61, i => empty_period(bounds[i], bounds[i + 1]))
    expect ask_history(zero) == History { periods: 61, streak: 0, listed: periods[..50] }
    expect ask_history(3300s) == History { periods: 11, streak: 0, listed: periods[50..] }
  })
}

test "a repeat restarts the time at heat in a history, as it does in an ordinary answer" {
  with_server(hour_flags(repeat_flags), () => {
    report_all([turn(4000s)] + readings([3950s, 3700s, 1900s, 350s]))
    expect ask_history(4000s) == not_passed(1, [(4000s, zero, 3950s, 350s, true, :going)])

    report_all([turn(3900s)])
    expect ask() == Answer { current: 3350s, longest: 3350s, turned_at: 3900s }
    expect ask_history(4000s) == not_passed(0, [(4000s, zero, 3700s, 350s, false, :going)])

    report_all([turn(10s)])
    expect ask_history(4000s)
      == not_passed(0, [(4000s, 10s, 3700s, 350s, false, :turn), empty_period(10s, zero)])
  })
}

test "when several report one turning at once, it ends one period" {
  with_server(hour_flags(repeat_flags), () => {
    outcomes = simulate(only: [], () => {
      tasks.map([3800s, 4000s, 3900s], ago => report(turn(ago), "driver-{ago}"))
    })

    expect outcomes.all(outcome => outcome == stored)
    expect ask_history() == not_passed(0, [empty_period(12_000s, 4000s), empty_period(4000s, zero)])
  })
}

test "--turn-window may be from 0s to a second less than --duration" {
  (turn_window, periods) = each(("0s", 4), ("3598s", 3), ("3599s", 2))
  with_server(hour_flags("--turn-window {turn_window}"), () => {
    report_all([4000s, 3999s, 400s].map(ago => turn(ago)))
    expect ask_history().periods == periods
  })
}

test "any other --turn-window is refused" {
  bad = each("1h", "3601s", "1500ms", "500ms", "-1s", "4294967296s", "soon")
  expect_refusal(hour_flags("--turn-window {bad}"), ["--turn-window"])
}

// ## Failures

// What can keep the server from saving.
type Trouble = full_disk | failing_disk | full_memory

fn Trouble.begin(self) {
  match self {
    :full_disk => set_disk_fault(:full)
    :failing_disk => set_disk_fault(:error)
    :full_memory => runtime.simulate_memory_shortage(true)
  }
}

fn Trouble.end(self) {
  if self is :full_memory { runtime.simulate_memory_shortage(false) } else { set_disk_fault(:ok) }
}

// A collector that's there to check what it's sent.
type Office { batches: List<Batch> = [] }

// Acknowledges each batch, until none has come for this long.
fn Office.collect(edit self, quiet: Duration) {
  while next_batch(quiet) is some(batch) {
    expect @batches.all(earlier => earlier.number != batch.number or earlier == batch)
    @batches.push_unique(batch)
    acknowledge(batch)
  }
}

fn Office.records(self) -> List<List<u8>> { @batches.flat_map(batch => batch.records).sorted() }

// This runs many times, each with a different fault inside `simulate`: a crash, a power cut, a full
// disk or a failed sync, at each write and sync in turn.
test "whatever fails, each confirmed record reaches the collector, and in just one batch" {
  set_time_limit(120s)
  with_server(flags(), () => {
    records = [reading(40m), turn(35m), reading(30m), reading(10m)]
    var office = Office {}
    outcomes = simulate(() => {
      outcomes = tasks.map_index(records.size, i => report(records[i], "probe-{i}"))
      office.collect(2s)
      outcomes
    })

    // The probes send again only what wasn't confirmed.
    for i, outcome in outcomes {
      if outcome != stored { expect report(records[i], "retry") == stored }
    }

    power_loss()
    start([])
    office.collect(3s)
    expect office.records() == records.sorted()
    expect next_batch(5s) is none
    expect ask() == Answer { current: 20m, longest: 20m, turned_at: 35m }
  })
}

test "a record whose sync fails isn't confirmed" {
  with_server(flags(), () => {
    set_disk_fault(:error)
    expect report(reading(540m)) == try_again
    expect next_batch(5s) is none
  })
}

// A new batch has to be saved before it's sent, so it waits for the disk.
test "with the disk full, saved batches are still sent, and the rest follow once there's room" {
  with_server(flags(), () => {
    first = forwarded(reading(540m))
    report_all([reading(539m)])
    set_disk_fault(:full)
    var office = Office {}
    office.collect(5s)
    expect office.batches == [first]

    set_disk_fault(:ok)
    office.collect(70s)
    expect office.records() == [reading(540m), reading(539m)]
  })
}

test "the server comes back from a power cut while the disk is full" {
  with_server(flags(), () => {
    batch = forwarded(reading(40m))
    power_loss()
    set_disk_fault(:full)
    start([])
    expect next_batch() == batch
  })
}

// Whatever can be done without saving has to be done, and the rest once saving works again.
test "however it stopped, the server starts with no room to save, and serves what it has" {
  is_clean = each(true, false)
  trouble = each(Trouble.full_disk, Trouble.full_memory)  // The store won't open if syncs fail.
  capacity = each(1, 9)
  with_server(flags(), () => {
    acknowledge(forwarded(turn(140m)))
    batch = forwarded(reading(40m))
    report_all([reading(20m)])
    if is_clean { send_sigterm() } else { power_loss() }

    trouble.begin()
    restart(flags("--capacity {capacity}"))
    expect next_batch() == batch
    expect report(reading(20m)) == stored
    expect ask().longest == 20m

    trouble.end()
    var office = Office {}
    office.collect(70s)
    expect office.records() == [reading(40m), reading(20m)]
    expect report(reading(10m)) == stored
  })
}

// A report, and the longest stretch that it leaves of one from 200m to 20m ago.
table News   | longest: Duration {
  early_cold | 120m
  late_cold  | 60m
  early_turn | 120m
  late_turn  | 60m
  hot        | 180m
  faulty     | 180m
  elsewhere  | 180m
}

fn News.record(self) -> List<u8> {
  match self {
    :early_cold => reading(170m, tenths: 549, probe: 2)
    :late_cold => reading(110m, tenths: 549, probe: 2)
    :early_turn => turn(200m)
    :late_turn => turn(100m)
    :hot => reading(70m, tenths: 550)
    :faulty => reading(70m, tenths: 1001)
    :elsewhere => reading(110m, tenths: 0, pile: 2)
  }
}

// With no trouble, it's the capacity that's in the way.
test "no credit runs across a refused turn or cold reading, whatever the cause and the order" (
  trouble: Trouble?,
  all_news: [News; 3],
) {
  with_server(flags(if trouble is none { "--capacity 4" } else { "" }), () => {
    report_all(readings([200m, 140m, 80m, 20m]))
    wait(2s)
    if trouble is some(cause) { cause.begin() }
    var longest = 180m
    for news in all_news {
      expect report(news.record()) == if trouble == :failing_disk { try_again } else { full }
      longest = min(longest, news.longest)
      expect ask().longest == longest
      (_, _, first, last, is_met, _) = ask_history(zero).listed.last() else panic("no period")
      expect first - last == longest and is_met == (longest == 3h)
    }

    if trouble is some(cause) {
      cause.end()
      wait(1m)
      report_all(all_news.map(news => news.record()))
      answer = ask()
      expect answer.longest == longest and answer.forgotten_through == zero
    }
  })
}

// ## A refused turn beside a refused cold reading

// Stores an hour at heat, and has a full disk refuse these. There's then room again.
fn refuse_after_an_hour(records: [List<u8>]) {
  report_all(readings([3700s, 1900s, 100s]))
  set_disk_fault(:full)
  for record in records { expect report(record) == full }
  set_disk_fault(:ok)
}

fn no_credit(turned_at: Duration, forgotten_through: Duration) -> Answer {
  Answer { current: 0s, longest: 0s, turned_at, forgotten_through }
}

test "a turn and a cold reading that are refused in the same second are both remembered" {
  records = each([cold(50s), turn(50s)], [turn(50s), cold(50s)])
  with_server(hour_flags(), () => {
    refuse_after_an_hour(records)
    expect ask() == no_credit(50s, 50s)

    report_all([cold(50s)])
    expect ask() == no_credit(50s, zero)
    expect ask_history(zero) == not_passed(0, [empty_period(50s, zero)])

    report_all([turn(50s)])
    expect ask_history(zero) == History {
      periods: 2,
      streak: 1,
      has_passed: true,
      listed: [(zero, 50s, 3700s, 100s, true, :turn), empty_period(50s, zero)],
    }
  })
}

test "a refused turn is still remembered once a later cold reading is stored" {
  with_server(hour_flags(), () => {
    refuse_after_an_hour([turn(50s), cold(20s)])
    expect ask() == no_credit(50s, 20s)
    expect ask_history(zero) == not_passed(0, [empty_period(20s, zero)])

    report_all([cold(20s)])
    expect ask() == no_credit(50s, zero)
    expect ask_history(zero) == not_passed(0, [empty_period(50s, zero)])
  })
}

test "a refused cold reading is still remembered once a later turn is stored" {
  with_server(hour_flags(), () => {
    refuse_after_an_hour([cold(1000s), turn(50s)])
    report_all([turn(50s)])
    expect ask() == no_credit(50s, 1000s)
    expect ask_history(zero)
      == not_passed(0, [(1000s, 50s, 100s, 100s, false, :turn), empty_period(50s, zero)])
  })
}

// One of a few turns and cold readings, which often tie. It's reported with or without room.
data Attempt { is_turn: Bool, when: When, has_room: Bool }

table When | ago: Duration {
  early    | 1000s
  middle   | 50s
  late     | 20s
}

type Attempts = List<Attempt> where it.size <= 8

// What the server should know of one kind of report.
type Known { stored: List<Duration> = [], refused: Duration = zero }

test "a pile's latest refused turn and cold reading each count until that one is stored" (
  attempts: Attempts,
) {
  with_server(hour_flags(), () => {
    report_all(readings([3700s, 1900s, 100s]))
    var turns = Known {}, colds = Known {}
    for attempt in attempts {
      ago = attempt.when.ago
      edit known = if attempt.is_turn { turns } else { colds }
      set_disk_fault(if attempt.has_room { :ok } else { :full }, optional: true)
      outcome = report(if attempt.is_turn { turn(ago) } else { cold(ago) })
      if attempt.has_room or known.stored.has(ago) {
        expect outcome == stored
        known.stored.push(ago)
        if known.refused == ago { known.refused = zero }
      } else {
        expect outcome == full
        known.refused = min(known.refused, ago)
      }

      answer = ask()
      expect answer.turned_at == min(turns.refused, turns.stored.min() else zero)
      expect answer.forgotten_through == colds.refused
      expect ask_history(zero).listed[0].0 == min(turns.refused, colds.refused)
    }
  })
}

// ## Limits and corners

test "a second server exits with 3 if the data is in use, and with 1 if the port is" {
  with_server(hour_flags(), () => {
    report_all([reading(100s)])
    expect start_command(flags(port: 8091)).wait_for_exit(1m) == 3
    expect start_command(flags("--data other")).wait_for_exit(1m) == 1

    report_all([reading(50s)])
    expect ask() == Answer { current: 50s, longest: 50s }
  })
}

test "a capacity of 0 is refused" { expect_refusal(hour_flags("--capacity 0"), ["--capacity"]) }

// A scene can't be given a shorter key, so that's for a script.
test "a capacity of 1 and a key of 16 bytes are enough" {
  expect_start(hour_flags("--capacity 1"), ["YARD_KEY={"k".repeat(16)}", both_keys[1]])
}

test "dropping a record cuts off its pile's others of the same second, which stay stored" {
  with_server(hour_flags("--capacity 4"), () => {
    report_all([reading(3700s), reading(1900s), reading(100s), reading(3700s, probe: 2)])
    var office = Office {}
    office.collect(2s)
    expect ask() == Answer { current: 1h, longest: 1h, is_met: true }

    acknowledge(forwarded(reading(10s, pile: 2)))
    expect ask() == Answer { current: 30m, longest: 30m, forgotten_through: 3700s }
    expect report(reading(3700s, probe: 2)) == stored
    expect next_batch(10s) is none
  })
}

test "with no old report, a lost batch in a full store can cost a pile its credit" {
  with_server(hour_flags("--capacity 4"), () => {
    report_all([reading(9000s, pile: 2), reading(3700s), reading(1900s)])
    expect next_batch()?.records.size == 3
    acknowledge(forwarded(reading(100s)))
    expect ask() == Answer { current: 1h, longest: 1h, is_met: true }

    expect report(reading(10s, pile: 2)) == stored
    expect ask() == Answer { current: 0s, longest: 0s, forgotten_through: 100s }
  })
}

test "an old turn that's held back moves `turned_at`, and is forwarded only once it's stored" {
  with_server(hour_flags("--capacity 3"), () => {
    for ago in [5000s, 3700s, 1900s] { acknowledge(forwarded(reading(ago))) }
    report_all([reading(100s)])
    expect report(turn(6000s)) == full
    expected = Answer {
      current: 1h,
      longest: 1h,
      is_met: true,
      turned_at: 6000s,
      forgotten_through: 5000s,
    }

    expect ask() == expected
    start([])
    expect ask() == expected

    var office = Office {}
    office.collect(5s)
    expect office.records() == [reading(100s)]
    _ = forwarded(turn(6000s))
  })
}

test "a dropped reading of second 0 is old when it's sent again, though no answer shows the drop" {
  with_server(hour_flags("--capacity 3"), () => {
    for ago in [zero, zero - 1800s, zero - 3600s] { acknowledge(forwarded(reading(ago))) }
    expect ask() == Answer { current: 0s, longest: 30m }
    batch = forwarded(reading(10s, pile: 2))
    expect ask() == Answer { current: 0s, longest: 30m }

    expect report(reading(zero)) == full
    start([])
    expect report(reading(zero)) == full
    acknowledge(batch)
    expect report(reading(zero)) == stored
  })
}

test "an ack with a range that runs backward counts for nothing" {
  with_server(hour_flags(), () => {
    batch = forwarded(reading(100s))
    expect batch.number == 1
    send_ack(batch.epoch, [(1, 1), (3, 2)])
    expect next_batch(3s) == batch
    send_ack(batch.epoch, [(1, 1)])
    expect next_batch(2m) is none
  })
}
