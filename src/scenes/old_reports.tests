// Reports that are no later than a dropped record of their pile.
import runtime
import tasks
import server/scenarios { checkpoint, power_loss, send_sigterm, start }
import ../main { flags, hour_flags, restart, with_server }
import ./helpers/office { Office, acknowledge, forwarded }
import ./helpers/time { zero }
import ./helpers/troubles { Squeeze, capacity_warnings }
import ./helpers/yard {
  Answer, ask, ask_history, full, reading, readings, report, report_all, stored, turn,
}

with scenarios

test "old reports sent again erase no credit, and all get through while the collector keeps up" {
  set_time_limit(120s)
  with_server(hour_flags("--capacity 200"), () => {
    since = checkpoint()
    old_ones = List.filled_by(300, i => reading(200_000s - 1s * i, pile: 9))
    later_ones = List.filled_by(197, i => reading(100_000s - 1s * i, pile: 9))
    for records in (old_ones + later_ones + readings([3700s, 1900s, 100s])).chunks(100) {
      report_all(records)
      var first_office = Office {}
      first_office.collect(2s)
    }

    met = Answer { current: 1h, longest: 1h, is_met: true }
    expect ask() == met
    expect old_ones.map(record => report(record) else panic("no receipt came"))
      == List.filled(2, stored) + List.filled(298, full)
    expect ask() == met
    expect report(reading(0s, pile: 2)) == stored

    var office = Office {}
    for record in old_ones[2..] {
      if report(record) == full {
        office.collect(2s)
        expect report(record) == stored
      }
    }

    office.collect(2s)
    expect office.records() == (old_ones + [reading(0s, pile: 2)]).sorted()
    expect ask() == met and capacity_warnings(since) == 0
  })
}

test "old reports don't fill the room that a higher capacity makes" {
  set_time_limit(120s)
  with_server(hour_flags("--capacity 200"), () => {
    old_ones = List.filled_by(400, i => reading(200_000s - 1s * i, pile: 9))
    later_ones = List.filled_by(197, i => reading(100_000s - 1s * i, pile: 9))
    for records in (old_ones + later_ones + readings([3700s, 1900s, 100s])).chunks(100) {
      report_all(records)
      var office = Office {}
      office.collect(2s)
    }

    send_sigterm()
    restart(hour_flags("--capacity 600"))
    expect old_ones.map(record => report(record) else panic("no receipt came"))
      == List.filled(6, stored) + List.filled(394, full)
    report_all(List.filled_by(400, i => reading(1s * i, pile: 2)))
    expect ask() == Answer { current: 1h, longest: 1h, is_met: true }
  })
}

test "while memory is short, old reports still get a hundredth of the capacity, even after a restart" {
  with_server(flags("--capacity 200"), () => {
    acknowledge(forwarded(reading(440m)))
    send_sigterm()
    restart(flags("--capacity 1"))
    acknowledge(forwarded(reading(40m)))
    power_loss()
    restart(flags("--capacity 200"))
    for ago in [30m, 20m, 10m] { acknowledge(forwarded(reading(ago))) }

    runtime.simulate_memory_shortage(true)
    expect [442m, 441m, 440m].map(ago => report(reading(ago))) == [stored, stored, full]
    expect report(reading(5m)) == stored
  })
}

test "when several old reports come at once, just a hundredth of the capacity get in" {
  with_server(flags("--capacity 4"), () => {
    for ago in [440m, 200m, 140m, 80m, 20m] { acknowledge(forwarded(reading(ago))) }
    outcomes = simulate(only: [], () => {
      tasks.map([540m, 539m, 538m], ago => report(reading(ago), "probe-{ago}"))
    })

    expect outcomes.count(outcome => outcome == stored) == 1
    expect outcomes.count(outcome => outcome == full) == 2
    expect ask().longest == 2h
  })
}

// The pile's newest reading gets to the collector first, and its earlier ones come in the outage.
test "whatever needs room after a replay, it waits for the collector and takes no pass away" {
  squeeze = each(Squeeze.all)
  with_server(hour_flags("--capacity 5"), () => {
    for i in 0..5 { acknowledge(forwarded(reading(200_000s - 1s * i, pile: 9))) }
    acknowledge(forwarded(reading(100s)))
    report_all([reading(200_000s, pile: 9), reading(5500s), reading(3700s), reading(1900s)])
    power_loss()
    restart(hour_flags(match squeeze {
      :at_capacity => "--capacity 5"
      :short_memory => "--capacity 100"
      :restart => "--capacity 4"
    }))

    runtime.simulate_memory_shortage(squeeze is :short_memory)
    expect report(reading(0s, pile: 2)) == full
    expect ask() == Answer { current: 90m, longest: 90m, is_met: true }

    runtime.simulate_memory_shortage(false)
    var office = Office {}
    office.collect(5s)
    report_all([reading(0s, pile: 2)])
    expect ask().longest == 90m and ask_history().has_passed
  })
}

test "an old turn that's held back moves `turned_at`, and is forwarded only once it's stored" {
  with_server(hour_flags("--capacity 3"), () => {
    for ago in [5000s, 3700s, 1900s] { acknowledge(forwarded(reading(ago))) }
    report_all([reading(100s)])
    expect report(turn(6000s)) == full
    expected = Answer {
      current: 1h,
      longest: 1h,
      is_met: true,
      turned_at: 6000s,
      forgotten_through: 5000s,
    }

    expect ask() == expected
    start([])
    expect ask() == expected

    var office = Office {}
    office.collect(5s)
    expect office.records() == [reading(100s)]
    _ = forwarded(turn(6000s))
  })
}

test "a dropped reading of second 0 is old when it's sent again, though no answer shows the drop" {
  with_server(hour_flags("--capacity 3"), () => {
    for ago in [zero, zero - 1800s, zero - 3600s] { acknowledge(forwarded(reading(ago))) }
    expect ask() == Answer { current: 0s, longest: 30m }
    batch = forwarded(reading(10s, pile: 2))
    expect ask() == Answer { current: 0s, longest: 30m }

    expect report(reading(zero)) == full
    start([])
    expect report(reading(zero)) == full
    acknowledge(batch)
    expect report(reading(zero)) == stored
  })
}
