// Turns that repeat an earlier one, within --turn-window.
import tasks
import server/scenarios { kill, send_sigterm, start }
import ../main { expect_refusal, hour_flags, restart, with_server }
import ./helpers/office { Office }
import ./helpers/time { zero }
import ./helpers/windrow {
  first_period, passed, repeat_flags, second_period, third_period, windrow,
}
import ./helpers/yard {
  Answer, History, ask, ask_history, empty_period, not_passed, reading, readings, report,
  report_all, stored, turn,
}

with scenarios

fn windrow_with_repeats() -> List<List<u8>> { windrow() + [7950s, 3880s].map(ago => turn(ago)) }

test "a repeat ends no period, in any order and after a restart, but is otherwise a turn" {
  records = windrow_with_repeats()
  is_in_order = each(true, false)
  with_server(hour_flags(repeat_flags), () => {
    report_all(if is_in_order { records } else { records.reversed() })
    expect ask_history() == passed
    kill()
    start([])
    expect ask_history() == passed
    expect ask().turned_at == 3880s
    var office = Office {}
    office.collect(3s)
    expect office.records() == records.sorted()

    send_sigterm()
    restart(hour_flags("--periods 3"))
    expect ask_history() == not_passed(1, [
      first_period,
      empty_period(8000s, 7950s),
      (7950s, 4000s, 7900s, 4300s, true, :turn),
      empty_period(4000s, 3880s),
      (3880s, zero, 3700s, 100s, true, :going),
    ])
  })
}

test "a turn a second past the turn window becomes a repeat when one between is reported late" {
  with_server(hour_flags(repeat_flags), () => {
    report_all(windrow() + [turn(3879s)])
    expect ask_history() == not_passed(2, [
      first_period,
      second_period,
      empty_period(4000s, 3879s),
      (3879s, zero, 3700s, 100s, true, :going),
    ])

    report_all([turn(3940s)])
    expect ask_history() == passed
  })
}

test "a turn is a repeat even if the one before it is no later than `since`" {
  with_server(hour_flags(repeat_flags), () => {
    report_all(windrow_with_repeats())
    expect ask_history(8000s) == not_passed(2, [second_period, third_period])
    expect ask_history(7970s)
      == not_passed(2, [(7970s, 4000s, 7900s, 4300s, true, :turn), third_period])
  })
}

test "a turn is no repeat of another pile's" {
  with_server(hour_flags(repeat_flags), () => {
    report_all(windrow() + [turn(3950s, pile: 2)])
    expect ask_history(pile: 2)
      == not_passed(0, [empty_period(12_000s, 3950s), empty_period(3950s, zero)])
  })
}

test "a dropped turn makes no repeat of another" {
  with_server(hour_flags("{repeat_flags} --capacity 13"), () => {
    report_all(windrow() + [turn(11_950s)])
    var office = Office {}
    office.collect(2s)
    expect ask_history() == passed

    report_all([reading(30s, pile: 2)])
    expect ask_history() == History {
      ..passed,
      periods: 4,
      listed: [
        empty_period(12_000s, 11_950s),
        (11_950s, 8000s, 11_900s, 8300s, true, :turn),
        second_period,
        third_period,
      ],
    }
  })
}

test "the next 50 periods may begin at a turn that was repeated" {
  with_server(hour_flags(repeat_flags), () => {
    turns = List.filled_by(60, i => 18_000s - 300s * i)
    report_all(turns.map(ago => turn(ago)) + turns.map(ago => turn(ago - 60s)))
    bounds = [zero] + turns + [zero]
    periods = List.filled_by(61, i => empty_period(bounds[i], bounds[i + 1]))
    expect ask_history(zero) == History { periods: 61, streak: 0, listed: periods[..50] }
    expect ask_history(3300s) == History { periods: 11, streak: 0, listed: periods[50..] }
  })
}

test "a repeat restarts the time at heat in a history, as it does in an ordinary answer" {
  with_server(hour_flags(repeat_flags), () => {
    report_all([turn(4000s)] + readings([3950s, 3700s, 1900s, 350s]))
    expect ask_history(4000s) == not_passed(1, [(4000s, zero, 3950s, 350s, true, :going)])

    report_all([turn(3900s)])
    expect ask() == Answer { current: 3350s, longest: 3350s, turned_at: 3900s }
    expect ask_history(4000s) == not_passed(0, [(4000s, zero, 3700s, 350s, false, :going)])

    report_all([turn(10s)])
    expect ask_history(4000s)
      == not_passed(0, [(4000s, 10s, 3700s, 350s, false, :turn), empty_period(10s, zero)])
  })
}

test "when several report one turning at once, it ends one period" {
  with_server(hour_flags(repeat_flags), () => {
    outcomes = simulate(only: [], () => {
      tasks.map([3800s, 4000s, 3900s], ago => report(turn(ago), "driver-{ago}"))
    })

    expect outcomes.all(outcome => outcome == stored)
    expect ask_history() == not_passed(0, [empty_period(12_000s, 4000s), empty_period(4000s, zero)])
  })
}

test "--turn-window may be from 0s to a second less than --duration" {
  (turn_window, periods) = each(("0s", 4), ("3598s", 3), ("3599s", 2))
  with_server(hour_flags("--turn-window {turn_window}"), () => {
    report_all([4000s, 3999s, 400s].map(ago => turn(ago)))
    expect ask_history().periods == periods
  })
}

test "any other --turn-window is refused" {
  bad = each("1h", "3601s", "1500ms", "500ms", "-1s", "4294967296s", "soon")
  expect_refusal(hour_flags("--turn-window {bad}"), ["--turn-window"])
}
