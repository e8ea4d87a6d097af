// What the operator is warned of, and how often.
import runtime
import tasks
import server/scenarios { checkpoint, move_clock, set_disk_fault, start, wait }
import ../main { flags, hour_flags, restart, with_server }
import ./helpers/office { acknowledge, forwarded }
import ./helpers/time { from_field, wait_until, zero }
import ./helpers/troubles { Squeeze, capacity_warnings }
import ./helpers/yard { ask, full, future, reading, report, report_all, stored, turn }

with scenarios

// ## Too small a capacity

test "dropping a record that's still needed logs a warning, once" {
  with_server(hour_flags("--capacity 3"), () => {
    since = checkpoint()
    for (ago, expected) in [(3610s, 0), (2710s, 0), (1810s, 0), (910s, 0), (10s, 1), (0s, 1)] {
      acknowledge(forwarded(reading(ago)))
      expect capacity_warnings(since) == expected
    }
  })
}

// The store takes no change that adds data in this shortage, so the pile has had a drop before it.
test "whatever drops a record, there's a warning just when it's younger than the required time" {
  squeeze = each(Squeeze.all)
  age = each(1h - 1s, 1h)  // when it's dropped, a minute into the scene
  with_server(hour_flags("--capacity 3"), () => {
    since = checkpoint()
    for ago in [9000s, 8000s, age - 1m, 10s] { acknowledge(forwarded(reading(ago))) }
    wait_until(-1m)
    match squeeze {
      :at_capacity => report_all([reading(1s), reading(0s)])
      :short_memory => {
        restart(hour_flags())
        runtime.simulate_memory_shortage(true)
        report_all([reading(1s), reading(0s)])
      }
      :restart => restart(hour_flags("--capacity 1"))
    }

    expect ask().forgotten_through == age - 1m
    expect capacity_warnings(since) == if age < 1h { 1 } else { 0 }
  })
}

test "with several periods, a record is needed for that many times the required time" {
  is_restart = each(true, false)
  age = each(3h - 1s, 3h)  // when it's dropped, a minute into the scene
  with_server(hour_flags("--capacity 2 --periods 3"), () => {
    since = checkpoint()
    for ago in [age - 1m, 10s] { acknowledge(forwarded(reading(ago))) }
    wait_until(-1m)
    if is_restart {
      restart(hour_flags("--capacity 1 --periods 3"))
    } else {
      report_all([reading(0s)])
    }

    expect ask().forgotten_through == age - 1m
    expect capacity_warnings(since) == if age < 3h { 1 } else { 0 }
  })
}

test "a thousand periods of the longest duration need every record" {
  with_server(flags("--capacity 1 --periods 1000", duration: "4294967295s"), () => {
    since = checkpoint()
    for record in [reading(zero), reading(540m)] { acknowledge(forwarded(record)) }
    expect capacity_warnings(since) == 1
  })
}

test "the warning comes at the first drop of a run, and then at most once an hour" {
  with_server(flags("--capacity 2"), () => {
    since = checkpoint()
    for ago in [10m, 9m] { acknowledge(forwarded(reading(ago))) }
    restart(flags("--capacity 1"))
    expect capacity_warnings(since) == 1

    // Setting the clock isn't time passing.
    move_clock(61m)
    wait(59m)
    acknowledge(forwarded(reading(-90m)))
    expect capacity_warnings(since) == 1
    wait(1m)
    acknowledge(forwarded(reading(-80m)))
    expect capacity_warnings(since) == 2
    acknowledge(forwarded(reading(-100m)))
    expect capacity_warnings(since) == 2

    start([])
    acknowledge(forwarded(reading(-70m)))
    expect capacity_warnings(since) == 3

    // This drops an old one, which doesn't move `forgotten_through`.
    start([])
    acknowledge(forwarded(reading(-110m)))
    expect capacity_warnings(since) == 4
  })
}

test "reports that drop records at once share a warning, and one that isn't saved logs none" {
  with_server(flags("--capacity 3"), () => {
    since = checkpoint()
    for ago in [40m, 30m, 20m] { acknowledge(forwarded(reading(ago))) }
    set_disk_fault(:full)
    expect report(reading(10m)) == full and capacity_warnings(since) == 0

    set_disk_fault(:ok)
    outcomes = simulate(only: [], () => {
      tasks.map_index(3, i => report(reading(10m - 1m * i), "probe-{i}"))
    })

    expect outcomes.all(outcome => outcome == stored) and capacity_warnings(since) == 1
  })
}

// ## Fast clocks

fn clock_warnings(since: scenarios.Checkpoint) -> List<Text> {
  since.log_lines().filter(line => line.contains("warning") and line.contains("check the clocks"))
}

// The time that's this far ahead of the second that the scene's clock shows.
fn ahead(lead: Duration) -> Duration { from_field(u32(checkpoint().at / 1000)) - lead }

test "a report from a fast clock logs a warning, once for each pile in a run" {
  with_server(hour_flags(), () => {
    since = checkpoint()
    report_all([reading(3700s), reading(1900s), reading(100s), reading(-60s, pile: 3)])
    expect clock_warnings(since).is_empty()

    fast_turn = turn(ahead(3600s))
    for _ in 0..11 { expect report(fast_turn) == future }
    expect ask().is_met
    expect report(reading(ahead(600s), pile: 2, probe: 7)) == future
    [first, second] = clock_warnings(since) else panic("there should be two warnings")
    expect first.contains("a turn of pile 1 is dated 3600 seconds ahead")
    expect second.contains("a reading of pile 2 from probe 7 is dated 600 seconds ahead")

    start([])
    expect report(fast_turn) == future
    expect clock_warnings(since).size == 3
  })
}

table Lead | seconds: Int {
  allowed  | 60
  too_far  | 61
  years    | 2_000_000_000
}

table Pause | length: Duration {
  brief     | 1s
  half_hour | 30m
  nearly    | 59m + 50s
  hour      | 1h
}

data Dated { pause: Pause, is_last_pile: Bool, probe: u16?, lead: Lead }

type DatedReports = List<Dated> where it.size <= 6

test "each outcome 3 logs a warning, unless its pile has had one within the hour" (
  reports: DatedReports,
) {
  with_server(hour_flags(), () => {
    var warned_at = Map<u16, Int>()
    for dated in reports {
      // Waiting for the start of a second keeps the lead exact.
      wait(dated.pause.length + Duration.from_ms(1000 - checkpoint().at % 1000))
      since = checkpoint()
      pile: u16 = if dated.is_last_pile { 65_535 } else { 0 }
      ago = ahead(Duration.from_seconds(dated.lead.seconds))
      (record, name) = match dated.probe {
        some(probe) => (reading(ago, 600, pile, probe), "pile {pile} from probe {probe}")
        none => (turn(ago, pile), "turn of pile {pile}")
      }

      expect report(record) == if dated.lead is :allowed { stored } else { future }
      is_quiet = warned_at.get(pile) is some(at) and since.at - at < 3_600_000
      if dated.lead is :allowed or is_quiet {
        expect clock_warnings(since).is_empty()
      } else {
        [line] = clock_warnings(since) else panic("there should be one warning")
        expect line.contains("{name} is dated {dated.lead.seconds} seconds ahead")
        warned_at[pile] = since.at
      }
    }
  })
}

test "fast reports that come at once share a warning, and it doesn't stand in for the capacity's" {
  with_server(flags("--capacity 1"), () => {
    since = checkpoint()
    outcomes = simulate(only: [], () => {
      tasks.map_index(3, i => report(reading(-60m - 1m * i), "probe-{i}"))
    })

    expect outcomes.all(outcome => outcome == future) and clock_warnings(since).size == 1
    for ago in [10m, 9m] { acknowledge(forwarded(reading(ago))) }
    expect capacity_warnings(since) == 1
  })
}
