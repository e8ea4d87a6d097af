// What a refused turn or cold reading does to its pile's credit and history.
import runtime
import tasks
import server/scenarios { power_loss, set_disk_fault, start, wait }
import ../main { flags, hour_flags, with_server }
import ./helpers/time { zero }
import ./helpers/troubles { Trouble }
import ./helpers/windrow { passed, repeat_flags, second_period, third_period, windrow }
import ./helpers/yard {
  Answer, History, ask, ask_history, cold, empty_period, full, not_passed, reading, readings,
  report, report_all, stored, try_again, turn,
}

with scenarios

// ## Credit

// The earlier turn gives the pile a row of cutoffs, which the store wouldn't add in this shortage.
test "when memory is short, a turn is refused as at capacity, and so still restarts the credit" {
  with_server(flags(), () => {
    report_all([turn(140m), reading(40m), reading(20m)])
    runtime.simulate_memory_shortage(true)
    expect report(turn(10m)) == full
    expect ask().longest == 0s
  })
}

test "a cold reading that there's no room for still breaks the stretch" {
  with_server(flags("--capacity 4"), () => {
    report_all(readings([200m, 140m, 80m, 20m]))
    expect report(cold(110m, probe: 2)) == full
    expect ask() == Answer { current: 1h, longest: 1h, forgotten_through: 110m }
  })
}

test "a turn that a full disk can't take still restarts the credit" {
  with_server(flags(), () => {
    report_all(readings([200m, 140m, 80m, 20m]))
    set_disk_fault(:full)
    expect report(turn(10m)) == full
    expect ask() == Answer { current: 0s, longest: 0s, turned_at: 10m }
  })
}

test "a refused cold reading hides the credit before it only until it's stored" {
  with_server(flags(), () => {
    report_all(readings([200m, 140m, 80m, 20m]))
    runtime.simulate_memory_shortage(true)
    expect report(cold(10m)) == full
    expect ask() == Answer { current: 0s, longest: 0s, forgotten_through: 10m }

    runtime.simulate_memory_shortage(false)
    report_all([cold(10m)])
    expect ask() == Answer { current: 0s, longest: 3h, is_met: true }

    // The one that has been stored doesn't stand in for an earlier one.
    runtime.simulate_memory_shortage(true)
    expect report(cold(110m)) == full
    expect ask() == Answer { current: 0s, longest: 1h, forgotten_through: 110m }
  })
}

// After this start the store takes no change at all, so the turn's date isn't what it's refused
// for.
test "a refused turn with a wrong year takes no credit away" {
  with_server(flags(), () => {
    report_all([reading(40m), reading(20m)])
    power_loss()
    set_disk_fault(:full)
    start([])
    expect report(turn(-10_000h)) == full
    expect ask() == Answer { current: 20m, longest: 20m }
  })
}

test "when several cold readings are refused at once, the latest counts" {
  with_server(flags("--capacity 4"), () => {
    report_all(readings([200m, 140m, 80m, 20m]))
    outcomes = simulate(only: [], () => {
      tasks.map([170m, 110m, 190m], ago => report(cold(ago), "probe-{ago}"))
    })

    expect outcomes.all(outcome => outcome == full)
    expect ask() == Answer { current: 1h, longest: 1h, forgotten_through: 110m }
  })
}

test "a refused cold reading counts even if it's only a second after the last" {
  with_server(hour_flags("--capacity 3"), () => {
    report_all(readings([3700s, 1900s, 100s]))
    expect report(cold(1901s, probe: 2)) == full
    expect ask() == Answer { current: 30m, longest: 30m, forgotten_through: 1901s }
    expect report(cold(1900s, probe: 2)) == full
    expect ask() == Answer { current: 0s, longest: 0s, forgotten_through: 1900s }
  })
}

test "a refused cold reading that's dated up to a minute ahead counts at once" {
  lead = each(1s, 30s, 60s)
  with_server(hour_flags("--capacity 3"), () => {
    report_all(readings([3700s, 1900s, 100s]))
    expect report(cold(-lead, probe: 2)) == full
    expect ask() == Answer { current: 0s, longest: 0s, forgotten_through: -lead }
  })
}

// ## Histories

test "a history begins at a refused turn" {
  with_server(hour_flags("--periods 3 --capacity 12"), () => {
    report_all(windrow())
    expect report(turn(9000s)) == full
    expect ask_history()
      == not_passed(2, [(9000s, 8000s, 8300s, 8300s, false, :turn), second_period, third_period])

    expect report(turn(2000s)) == full
    expected = not_passed(0, [(2000s, zero, 1900s, 100s, false, :going)])
    expect ask_history() == expected
    start([])
    expect ask_history() == expected
  })
}

test "a history begins at a refused cold reading until that's stored, or at `since` if it's later" {
  with_server(hour_flags("--periods 3"), () => {
    report_all(windrow())
    set_disk_fault(:full)
    expect report(cold(4200s)) == full
    expect ask_history()
      == not_passed(1, [(4200s, 4000s, zero, zero, false, :no_stretch), third_period])
    expect ask_history(4000s) == not_passed(1, [third_period])

    set_disk_fault(:ok)
    report_all([cold(4200s)])
    expect ask_history().has_passed
  })
}

// A refused report that the server no longer remembers counts as one that hasn't come yet.
test "after a restart, a refused turn that isn't the latest counts only once it's sent again" {
  with_server(hour_flags("--periods 3 --capacity 12"), () => {
    report_all(windrow())
    expect report(turn(9000s)) == full
    start([])
    expect ask_history() == passed
    expect report(turn(9000s)) == full
    expect not ask_history().has_passed
  })
}

test "a history begins at a refused repeat" {
  with_server(hour_flags("{repeat_flags} --capacity 12"), () => {
    report_all(windrow())
    expect report(turn(7950s)) == full
    expect ask_history() == not_passed(2, [(7950s, 4000s, 7900s, 4300s, true, :turn), third_period])
  })
}

test "a refused turn makes no repeat of another" {
  with_server(hour_flags("{repeat_flags} --capacity 12"), () => {
    report_all(windrow())
    expect report(turn(8050s)) == full
    expect ask_history() == not_passed(2, [empty_period(8050s, 8000s), second_period, third_period])
  })
}

// ## A turn beside a cold reading

// Stores an hour at heat, and has a full disk refuse these. There's then room again.
fn refuse_after_an_hour(records: [List<u8>]) {
  report_all(readings([3700s, 1900s, 100s]))
  set_disk_fault(:full)
  for record in records { expect report(record) == full }
  set_disk_fault(:ok)
}

fn no_credit(turned_at: Duration, forgotten_through: Duration) -> Answer {
  Answer { current: 0s, longest: 0s, turned_at, forgotten_through }
}

test "a turn and a cold reading that are refused in the same second are both remembered" {
  records = each([cold(50s), turn(50s)], [turn(50s), cold(50s)])
  with_server(hour_flags(), () => {
    refuse_after_an_hour(records)
    expect ask() == no_credit(50s, 50s)

    report_all([cold(50s)])
    expect ask() == no_credit(50s, zero)
    expect ask_history(zero) == not_passed(0, [empty_period(50s, zero)])

    report_all([turn(50s)])
    expect ask_history(zero) == History {
      periods: 2,
      streak: 1,
      has_passed: true,
      listed: [(zero, 50s, 3700s, 100s, true, :turn), empty_period(50s, zero)],
    }
  })
}

test "a refused turn is still remembered once a later cold reading is stored" {
  with_server(hour_flags(), () => {
    refuse_after_an_hour([turn(50s), cold(20s)])
    expect ask() == no_credit(50s, 20s)
    expect ask_history(zero) == not_passed(0, [empty_period(20s, zero)])

    report_all([cold(20s)])
    expect ask() == no_credit(50s, zero)
    expect ask_history(zero) == not_passed(0, [empty_period(50s, zero)])
  })
}

test "a refused cold reading is still remembered once a later turn is stored" {
  with_server(hour_flags(), () => {
    refuse_after_an_hour([cold(1000s), turn(50s)])
    report_all([turn(50s)])
    expect ask() == no_credit(50s, 1000s)
    expect ask_history(zero)
      == not_passed(0, [(1000s, 50s, 100s, 100s, false, :turn), empty_period(50s, zero)])
  })
}

// ## Any mix of them

// A report, and the longest stretch that it leaves of one from 200m to 20m ago.
table News   | longest: Duration {
  early_cold | 120m
  late_cold  | 60m
  early_turn | 120m
  late_turn  | 60m
  hot        | 180m
  faulty     | 180m
  elsewhere  | 180m
}

fn News.record(self) -> List<u8> {
  match self {
    :early_cold => reading(170m, tenths: 549, probe: 2)
    :late_cold => reading(110m, tenths: 549, probe: 2)
    :early_turn => turn(200m)
    :late_turn => turn(100m)
    :hot => reading(70m, tenths: 550)
    :faulty => reading(70m, tenths: 1001)
    :elsewhere => reading(110m, tenths: 0, pile: 2)
  }
}

// With no trouble, it's the capacity that's in the way.
test "no credit runs across a refused turn or cold reading, whatever the cause and the order" (
  trouble: Trouble?,
  all_news: [News; 3],
) {
  with_server(flags(if trouble is none { "--capacity 4" } else { "" }), () => {
    report_all(readings([200m, 140m, 80m, 20m]))
    wait(2s)
    if trouble is some(cause) { cause.begin() }
    var longest = 180m
    for news in all_news {
      expect report(news.record()) == if trouble == :failing_disk { try_again } else { full }
      longest = min(longest, news.longest)
      expect ask().longest == longest
      (_, _, first, last, is_met, _) = ask_history(zero).listed.last() else panic("no period")
      expect first - last == longest and is_met == (longest == 3h)
    }

    if trouble is some(cause) {
      cause.end()
      wait(1m)
      report_all(all_news.map(news => news.record()))
      answer = ask()
      expect answer.longest == longest and answer.forgotten_through == zero
    }
  })
}

// One of a few turns and cold readings, which often tie. It's reported with or without room.
data Attempt { is_turn: Bool, when: When, has_room: Bool }

table When | ago: Duration {
  early    | 1000s
  middle   | 50s
  late     | 20s
}

type Attempts = List<Attempt> where it.size <= 8

// What the server should know of one kind of report.
type Known { stored: List<Duration> = [], refused: Duration = zero }

test "a pile's latest refused turn and cold reading each count until that one is stored" (
  attempts: Attempts,
) {
  with_server(hour_flags(), () => {
    report_all(readings([3700s, 1900s, 100s]))
    var turns = Known {}, colds = Known {}
    for attempt in attempts {
      ago = attempt.when.ago
      edit known = if attempt.is_turn { turns } else { colds }
      set_disk_fault(if attempt.has_room { :ok } else { :full }, optional: true)
      outcome = report(if attempt.is_turn { turn(ago) } else { cold(ago) })
      if attempt.has_room or known.stored.has(ago) {
        expect outcome == stored
        known.stored.push(ago)
        if known.refused == ago { known.refused = zero }
      } else {
        expect outcome == full
        known.refused = min(known.refused, ago)
      }

      answer = ask()
      expect answer.turned_at == min(turns.refused, turns.stored.min() else zero)
      expect answer.forgotten_through == colds.refused
      expect ask_history(zero).listed[0].0 == min(turns.refused, colds.refused)
    }
  })
}
