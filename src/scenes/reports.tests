// Which reports are stored and confirmed.
import tasks
import server/scenarios { move_clock, power_loss, set_disk_fault, start, stored_rows }
import ../main { flags, with_server }
import ./helpers/signatures { signed, yard_key }
import ./helpers/yard {
  Answer, ask, exchange, full, future, reading, report, report_all, stored, turn,
}

with scenarios

test "confirmed records survive a power cut, and a duplicate is stored once" {
  with_server(flags(), () => {
    for record in [reading(540m), turn(540m), reading(540m)] { expect report(record) == stored }
    power_loss()
    start([])
    expect report(reading(540m)) == stored
    expect stored_rows("records").size == 2
  })
}

test "a duplicate isn't confirmed while the first copy is still being saved" {
  with_server(flags(), () => {
    set_disk_fault(:slow(5s))
    outcomes = tasks.map_index(3, i => report(reading(540m), "probe-{i}"))
    expect outcomes.all(outcome => outcome is none)
  })
}

test "a full disk refuses a new record, and still confirms one that it has" {
  with_server(flags(), () => {
    expect report(reading(540m)) == stored
    set_disk_fault(:full)
    expect report(reading(539m)) == full
    expect report(reading(540m)) == stored

    set_disk_fault(:ok)
    expect report(reading(539m)) == stored
  })
}

test "a datagram that isn't a request gets no reply" {
  with_server(flags(), () => {
    expect exchange("stranger", "hello").is_empty()
    expect exchange("probe", signed(yard_key, "hello")).is_empty()
    expect exchange("probe", signed(yard_key, "")).is_empty()
    expect report(reading(540m)) == stored
  })
}

test "a report that's unsigned, forged or damaged isn't stored" {
  with_server(flags(), () => {
    packet = concat([[1], reading(540m)])
    var damaged = signed(yard_key, packet)
    damaged[11] ^= 1
    for datagram in [packet, signed("the key of a stranger", packet), damaged] {
      expect exchange("stranger", datagram).is_empty()
    }

    expect stored_rows("records").is_empty()
  })
}

test "a record from the future is refused until its time is near" {
  with_server(flags(), () => {
    report_all([reading(40m), reading(10m)])
    expect report(turn(-5m)) == future
    expect ask() == Answer { current: 30m, longest: 30m }

    move_clock(4m)
    expect report(turn(-5m)) == stored
    expect ask().longest == 0s
  })
}

test "a record may be dated a minute ahead of the server's clock, and not a second more" {
  with_server(flags(), () => {
    expect report(reading(-1m - 1s)) == future
    expect report(reading(-1m)) == stored
  })
}
