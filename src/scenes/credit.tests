// What an answer says of a pile's credit.
import server/scenarios { move_clock, power_loss, send_sigterm, start }
import ../main { flags, hour_flags, restart, with_server }
import ./helpers/office { Office, acknowledge, forwarded }
import ./helpers/yard { Answer, ask, cold, reading, readings, report_all, turn }

with scenarios

test "a pile earns credit, loses it to a late turn, and keeps what it has through a power cut" {
  with_server(flags(), () => {
    expect ask() == Answer { current: 0s, longest: 0s }
    report_all([reading(60m), reading(240m), reading(120m, tenths: 550), reading(180m, probe: 2)])
    report_all([cold(140m, pile: 2), turn(140m, pile: 2)])
    expect ask() == Answer { current: 180m, longest: 180m, is_met: true }

    report_all([turn(180m), turn(530m)])
    expect ask() == Answer { current: 60m, longest: 60m, turned_at: 180m }

    power_loss()
    start([])
    expect ask() == Answer { current: 60m, longest: 60m, turned_at: 180m }
    move_clock(1h)
    expect ask() == Answer { current: 0s, longest: 60m, turned_at: 180m }
  })
}

test "each pile has its own credit, turn and dropped records" {
  with_server(flags("--capacity 9"), () => {
    acknowledge(forwarded(reading(140m - 7s, pile: 256)))
    report_all([reading(40m, pile: 0), reading(10m - 1s, pile: 0)])
    report_all([reading(35m, pile: 256), reading(20m - 59s, pile: 256)])
    report_all([reading(19m, tenths: -10, pile: 256), turn(30m - 30s, pile: 65_535)])
    report_all([30m, 29m, 5m].map(ago => reading(ago - 30s, pile: 65_535)))

    expect ask(0) == Answer { current: 30m + 1s, longest: 30m + 1s }
    expect ask(1) == Answer { current: 0s, longest: 0s }
    expect ask(256) == Answer { current: 0s, longest: 15m + 59s, forgotten_through: 140m - 7s }
    expect ask(65_535) == Answer { current: 24m, longest: 24m, turned_at: 30m - 30s }
  })
}

test "the required time and the longest gap are exact to the second" {
  with_server(flags(), () => {
    report_all(readings([340m, 280m, 220m]))
    report_all([reading(161m - 59s)])
    expect ask() == Answer { current: 0s, longest: 3h - 1s }
    report_all([reading(160m)])
    expect ask() == Answer { current: 0s, longest: 3h, is_met: true }

    report_all([reading(100m, pile: 2), reading(40m - 1s, pile: 2), reading(39m, pile: 2)])
    expect ask(2) == Answer { current: 59s, longest: 59s }
  })
}

test "a new policy applies to the readings that are already stored" {
  with_server(flags(), () => {
    report_all([reading(50m, tenths: 549), reading(30m), reading(10m)])
    expect ask() == Answer { current: 20m, longest: 20m }

    send_sigterm()
    restart(flags(threshold: "54.9", duration: "40m"))
    expect ask() == Answer { current: 40m, longest: 40m, is_met: true }
  })
}

test "a reading above 100 degrees is forwarded, but adds no credit and fills no gap" {
  with_server(hour_flags(), () => {
    broken = [3610s, 1810s, 10s].map(ago => reading(ago, tenths: 32_767))
    report_all(broken)
    var office = Office {}
    office.collect(2s)
    expect office.records() == broken
    expect ask() == Answer { current: 0s, longest: 0s }

    report_all([
      reading(3610s, pile: 2),
      reading(10s, pile: 2),
      reading(1810s, tenths: 1001, pile: 2),
    ])
    expect ask(2) == Answer { current: 0s, longest: 0s }
    report_all([reading(1810s, tenths: 1000, pile: 2, probe: 2)])
    expect ask(2) == Answer { current: 1h, longest: 1h, is_met: true }
  })
}
