// The scenes, here and in scenes/, run the real main on a simulated network, disk and clock. This
// file has the ways to start it, and tests its settings and how it starts and stops.
import codec
import server/scenarios {
  checkpoint, send_sigterm, set_disk_fault, start, start_command, udp_listen_at, wait, write_bytes,
}
import ./scenes/helpers/signatures { both_keys, collector_key, packet_in, yard_key }
import ./scenes/helpers/yard { Answer, ask, reading, report, report_all, stored }

with scenarios

// ## Starting the server

// Returns a command line, with `more` at its end.
pub fn flags(
  more: Str = "",
  threshold: Str = "55",
  duration: Str = "3h",
  max_gap: Str = "1h",
  listen: Str = "127.0.0.1",
  port: Int = 8090,
  collector: Str = "127.0.0.1",
) -> Text {
  policy = "--threshold {threshold} --duration {duration} --max-gap {max_gap}"
  "--listen {listen}:{port} --collector {collector}:9000 {policy} {more}"
}

// The same, but a pile needs only an hour, and gaps of up to half an hour are tolerated.
pub fn hour_flags(more: Str = "") -> Text { flags(more, duration: "1h", max_gap: "30m") }

pub fn without_server(variables: [Text] = both_keys, scene: fn()) {
  scenarios.run(main, autostart: false, settings: variables.map(variable => variable[..]), scene)
}

pub fn with_server(command: Str, variables: [Text] = both_keys, scene: fn()) {
  scenarios.run(main, settings: variables + words_of(command), () => {
    udp_listen_at("collector", 9000)
    scene()
  })
}

// Stops the server if it's running, and starts it with these flags in place of the earlier ones.
pub fn restart(command: Str) { start(words_of(command)) }

fn words_of(command: Str) -> List<Text> { command.words().map(word => copy word) }

// The server has to exit with code 2 before it listens, name these settings, and show no key.
pub fn expect_refusal(command: Str, named: [Str], variables: [Text] = both_keys) {
  without_server(variables, () => {
    server = start_command(command)
    expect server.wait_for_exit(5s) == 2 and server.stdout() == ""
    for name in named { expect server.stderr().contains(name) }
    expect not server.stderr().contains(yard_key) and not server.stderr().contains(collector_key)
  })
}

fn expect_start(command: Str, variables: [Text] = both_keys) {
  without_server(variables, () => {
    server = start_command(command)
    expect server.wait_for_exit(5s) is none and server.stdout().contains("listening")
  })
}

// ## Keys

test "the server won't start without both keys" {
  (given, missing) = each((both_keys[0], "COLLECTOR_KEY"), (both_keys[1], "YARD_KEY"))
  expect_refusal(flags(), [missing], [given])
}

test "the server won't start with equal keys" {
  same_keys: List<Text> = ["YARD_KEY={yard_key}", "COLLECTOR_KEY={yard_key}"]
  expect_refusal(flags(), ["YARD_KEY", "COLLECTOR_KEY"], same_keys)
}

// The ways that a variable can give a key.
type Spelling = plain | hex | base64

fn Spelling.of(self, key: Str) -> Text {
  match self {
    :plain => key
    :hex => "hex:{codec.hex(key)}"
    :base64 => "base64:{codec.base64(key)}"
  }
}

test "however the keys are written, the server starts just when they differ" {
  other_key = each(yard_key, "the key of the yare", "the key of the yard 2")
  variables: List<Text> = [
    "YARD_KEY={each(Spelling.all).of(yard_key)}",
    "COLLECTOR_KEY={each(Spelling.all).of(other_key)}",
  ]

  if other_key == yard_key {
    expect_refusal(flags(), ["YARD_KEY", "COLLECTOR_KEY"], variables)
  } else {
    with_server(flags(), variables, () => {
      report_all([reading(540m)])
      expect packet_in(other_key, write_bytes("collector", [], 2s).bytes()) is not none
    })
  }
}

// A scene can't be given a shorter key, so that's for a script.
test "a capacity of 1 and a key of 16 bytes are enough" {
  expect_start(hour_flags("--capacity 1"), ["YARD_KEY={"k".repeat(16)}", both_keys[1]])
}

// ## Addresses

test "the server won't start if it listens on IPv4 and the collector is on IPv6, or the reverse" {
  (listen, collector) = each(("127.0.0.1", "[::1]"), ("[::1]", "127.0.0.1"))
  expect_refusal(flags(listen: listen, collector: collector), ["--listen", "--collector"])
}

// test/addresses.py tries the loopback addresses on the built server.
test "listening on every address reaches an IPv4 collector, and an IPv6 one only from [::]" {
  listen = each("", "0.0.0.0", "[::ffff:0.0.0.0]", "[::]", "[0:0::0]")
  collector = each("192.0.2.1", "[::ffff:192.0.2.1]", "[2001:db8::1]", "office.example")
  command = flags(listen: listen, collector: collector)
  if collector == "[2001:db8::1]" and listen != "[::]" and listen != "[0:0::0]" {
    expect_refusal(command, ["--listen", "--collector"])
  } else {
    expect_start(command)
  }
}

// ## Other settings

test "a threshold may be below zero" {
  with_server(flags(threshold: "-0.5"), () => {
    report_all([reading(40m, tenths: -6), reading(30m, tenths: -5), reading(10m, tenths: 0)])
    expect ask() == Answer { current: 20m, longest: 20m }
  })
}

test "a threshold may be 100 degrees" {
  with_server(flags(threshold: "100"), () => {
    report_all([reading(40m, tenths: 1000), reading(20m, tenths: 1000)])
    expect ask() == Answer { current: 20m, longest: 20m }
  })
}

test "--threshold is in tenths of a degree, and no more than 100" {
  expect_refusal(flags(threshold: each("5000", "100.1", "55.55")), ["--threshold"])
}

test "--duration and --max-gap are whole seconds, from 1s" {
  bad = each("0s", "1500ms")
  if each(true, false) {
    expect_refusal(flags(duration: bad), ["--duration"])
  } else {
    expect_refusal(flags(max_gap: bad), ["--max-gap"])
  }
}

test "--periods is a whole number from 1 to 1000" {
  bad = each("0", "1001", "-1", "1.5", "three")
  expect_refusal(flags("--periods {bad}"), ["--periods"])
}

test "a capacity of 0 is refused" { expect_refusal(hour_flags("--capacity 0"), ["--capacity"]) }

// ## Sharing and stopping

test "a second server exits with 3 if the data is in use, and with 1 if the port is" {
  with_server(hour_flags(), () => {
    report_all([reading(100s)])
    expect start_command(flags(port: 8091)).wait_for_exit(1m) == 3
    expect start_command(flags("--data other")).wait_for_exit(1m) == 1

    report_all([reading(50s)])
    expect ask() == Answer { current: 50s, longest: 50s }
  })
}

test "a shutdown waits for a record that's being saved" {
  with_server(flags(), () => {
    since = checkpoint()
    set_disk_fault(:slow(1s))
    (outcome, _) = tasks.all(
      () => report(reading(540m)),
      () => {
        wait(100ms)
        send_sigterm()
      },
    )
    expect outcome == stored and since.exit_codes() == [0]
  })
}
