// What's refused and what's dropped when the store is full.
import runtime
import tasks
import server/scenarios { checkpoint, power_loss, send_sigterm, start, stored_rows }
import ../main { flags, hour_flags, restart, with_server }
import ./helpers/office { Office, acknowledge, forwarded, next_batch }
import ./helpers/troubles { capacity_warnings }
import ./helpers/windrow { passed, second_period, third_period, windrow }
import ./helpers/yard {
  Answer, ask, ask_history, cold, full, not_passed, reading, report, report_all, stored,
}

with scenarios

test "a full store refuses new records until the collector has taken some" {
  with_server(flags("--capacity 3"), () => {
    first = forwarded(reading(40m))
    report_all([reading(30m), reading(20m)])
    expect report(reading(10m)) == full

    acknowledge(first)
    expect report(reading(10m)) == stored
    expect ask() == Answer { current: 20m, longest: 20m, forgotten_through: 40m }
  })
}

// This shortage is past three quarters of the limit, where the store saves no new batch. Records
// alone don't take the server that far, as slow/memory.py shows.
test "with memory full, nothing is lost, acks still count, and forwarding resumes once there's room" {
  with_server(flags(), () => {
    first = forwarded(reading(40m))
    report_all([reading(20m)])
    runtime.simulate_memory_shortage(true)
    expect report(reading(10m)) == full and report(reading(40m)) == stored
    expect ask() == Answer { current: 20m, longest: 20m }
    acknowledge(first)
    expect next_batch(10s) is none

    runtime.simulate_memory_shortage(false)
    expect next_batch()?.records == [reading(20m)]
    expect report(reading(10m)) == stored
    expect ask() == Answer { current: 30m, longest: 30m }
  })
}

test "when several probes want the last place, one gets it" {
  with_server(flags("--capacity 1"), () => {
    outcomes = simulate(only: [], () => {
      tasks.map([540m, 539m, 538m], ago => report(reading(ago), "probe-{ago}"))
    })

    expect outcomes.count(outcome => outcome == stored) == 1
    expect outcomes.count(outcome => outcome == full) == 2
  })
}

// The cold reading can go as soon as the ack is saved, and the hot one is stored only if it has.
test "while an ack, a report and a query race, credit never runs across a cold reading" {
  with_server(flags("--capacity 3"), () => {
    cold_batch = forwarded(cold(30m))
    report_all([reading(40m), reading(20m)])
    (_, outcome, answer) = simulate(only: [], () => {
      tasks.all(() => acknowledge(cold_batch), () => report(reading(10m)), () => ask())
    })

    before = Answer { current: 0s, longest: 0s }
    after = Answer { current: 10m, longest: 10m, forgotten_through: 30m }
    expect (outcome == full and answer == before)
      or (outcome == stored and [before, after].has(answer))

    expect report(reading(10m)) == stored
    power_loss()
    start([])
    expect ask() == after
    var office = Office {}
    office.collect(3s)
    expect office.records() == [reading(40m), reading(20m), reading(10m)]
  })
}

test "a lower capacity drops delivered records at startup, and keeps the others" {
  with_server(flags(), () => {
    acknowledge(forwarded(reading(540m)))
    report_all([reading(539m), reading(538m)])
    send_sigterm()
    restart(flags("--capacity 1"))
    expect stored_rows("records").size == 2
    expect report(reading(537m)) == full
  })
}

test "dropping a record cuts off its pile's others of the same second, which stay stored" {
  with_server(hour_flags("--capacity 4"), () => {
    report_all([reading(3700s), reading(1900s), reading(100s), reading(3700s, probe: 2)])
    var office = Office {}
    office.collect(2s)
    expect ask() == Answer { current: 1h, longest: 1h, is_met: true }

    acknowledge(forwarded(reading(10s, pile: 2)))
    expect ask() == Answer { current: 30m, longest: 30m, forgotten_through: 3700s }
    expect report(reading(3700s, probe: 2)) == stored
    expect next_batch(10s) is none
  })
}

test "with no old report, a lost batch in a full store can cost a pile its credit" {
  with_server(hour_flags("--capacity 4"), () => {
    report_all([reading(9000s, pile: 2), reading(3700s), reading(1900s)])
    expect next_batch()?.records.size == 3
    acknowledge(forwarded(reading(100s)))
    expect ask() == Answer { current: 1h, longest: 1h, is_met: true }

    expect report(reading(10s, pile: 2)) == stored
    expect ask() == Answer { current: 0s, longest: 0s, forgotten_through: 100s }
  })
}

test "a history begins at its pile's latest dropped record" {
  with_server(hour_flags("--periods 3 --capacity 12"), () => {
    since = checkpoint()
    report_all(windrow())
    var office = Office {}
    office.collect(2s)
    report_all([reading(30s, pile: 2)])
    expect ask_history() == passed

    report_all([reading(20s, pile: 2)])
    expect ask_history() == not_passed(2, [
      (11_900s, 8000s, 10_100s, 8300s, false, :turn),
      second_period,
      third_period,
    ])
    expect capacity_warnings(since) == 0
    report_all([reading(10s, pile: 2)])
    expect capacity_warnings(since) == 1
  })
}
