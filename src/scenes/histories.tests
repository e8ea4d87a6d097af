// A pile's periods, streak and verdict.
import tasks
import server/scenarios { kill, start }
import ../main { hour_flags, restart, with_server }
import ./helpers/time { from_field, zero }
import ./helpers/windrow { first_period, passed, second_period, third_period, windrow }
import ./helpers/yard {
  Ending, History, Period, ask, ask_history, cold, not_passed, reading, readings, report,
  report_all, stored, turn,
}

with scenarios

test "a windrow that's hot between three turns passes, in any order and after a restart" {
  is_in_order = each(true, false)
  with_server(hour_flags("--periods 3"), () => {
    report_all(
      if is_in_order {
        windrow()
      } else {
        windrow().reversed().flat_map(record => [record, record])
      }
    )
    expect ask_history() == passed
    kill()
    start([])
    expect ask_history() == passed

    before_it_was_built: Period = (zero, 12_000s, zero, zero, false, :no_stretch)
    expect ask_history(zero)
      == History { ..passed, periods: 4, listed: [before_it_was_built] + passed.listed }

    restart(hour_flags("--periods 4"))
    expect ask_history() == History { ..passed, has_passed: false }
  })
}

test "one period is enough by default, and the next turn doesn't take the pass away" {
  with_server(hour_flags(), () => {
    report_all([reading(3700s), reading(1900s), reading(100s), turn(-60s)])
    expect not ask().is_met
    expect ask_history() == History {
      periods: 2,
      streak: 1,
      has_passed: true,
      listed: [
        (12_000s, -60s, 3700s, 100s, true, :turn),
        (-60s, zero, zero, zero, false, :no_stretch),
      ],
    }
  })
}

test "late news of a turn splits its period" {
  with_server(hour_flags("--periods 3"), () => {
    report_all(windrow() + [turn(6100s)])
    expect ask_history() == not_passed(1, [
      first_period,
      (8000s, 6100s, 7900s, 7900s, false, :turn),
      (6100s, 4000s, 4300s, 4300s, false, :turn),
      third_period,
    ])
  })
}

test "a cold reading fails a period only from inside its stretch, and a faulty one never does" {
  with_server(hour_flags("--periods 3"), () => {
    report_all(windrow() + [reading(7000s, tenths: 1001, probe: 2)])
    expect ask_history() == passed
    report_all([cold(4200s, probe: 2)])
    expect ask_history() == History {
      ..passed,
      listed: [first_period, (8000s, 4000s, 7900s, 4300s, true, :cold), third_period],
    }

    report_all([cold(7000s, probe: 2)])
    expect ask_history()
      == not_passed(1, [first_period, (8000s, 4000s, 6100s, 4300s, false, :cold), third_period])
  })
}

test "a pile that was never turned has one period, from `since` on" {
  with_server(hour_flags("--periods 3"), () => {
    report_all(readings([9000s, 8000s, 6199s, 5199s]))
    expect ask_history(zero) == not_passed(0, [(zero, zero, 9000s, 8000s, false, :silence)])
    expect ask_history(9000s) == not_passed(0, [(9000s, zero, 6199s, 5199s, false, :silence)])
    expect ask_history(zero, 2) == not_passed(0, [(zero, zero, zero, zero, false, :no_stretch)])

    end_of_time = from_field(u32.max_value())
    expect ask_history(end_of_time)
      == not_passed(0, [(end_of_time, zero, zero, zero, false, :no_stretch)])
  })
}

test "a history lists the oldest 50 periods, and the last one's end leads to the rest" {
  with_server(hour_flags("--periods 3"), () => {
    turns = List.filled_by(60, i => 6000s - 100s * i)
    report_all(turns.map(ago => turn(ago)))
    bounds = [zero] + turns + [zero]
    periods: List<Period> =
      List.filled_by(61, i => (bounds[i], bounds[i + 1], zero, zero, false, Ending.no_stretch))
    expect ask_history(zero) == History { periods: 61, streak: 0, listed: periods[..50] }
    expect ask_history(1100s) == History { periods: 11, streak: 0, listed: periods[50..] }
  })
}

test "histories that race with a turn have all of it or none" {
  with_server(hour_flags("--periods 3"), () => {
    report_all(windrow())
    (outcome, histories) = simulate(only: [], () => {
      tasks.all(
        () => report(turn(2000s)),
        () => tasks.map_index(3, i => ask_history(sender: "operator-{i}", id: u32(i))),
      )
    })

    after = not_passed(2, [
      first_period,
      second_period,
      (4000s, 2000s, 3700s, 3700s, false, :turn),
      (2000s, zero, 1900s, 100s, false, :going),
    ])
    expect outcome == stored and histories.all(history => history == passed or history == after)
    expect ask_history() == after
  })
}
