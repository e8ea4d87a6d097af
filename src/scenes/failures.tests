// Crashes, power cuts and disk faults.
import tasks
import server/scenarios { power_loss, send_sigterm, set_disk_fault, start }
import ../main { flags, restart, with_server }
import ./helpers/office { Office, acknowledge, forwarded, next_batch }
import ./helpers/troubles { Trouble }
import ./helpers/yard { Answer, ask, reading, report, report_all, stored, try_again, turn }

with scenarios

// This runs many times, each with a different fault inside `simulate`: a crash, a power cut, a full
// disk or a failed sync, at each write and sync in turn.
test "whatever fails, each confirmed record reaches the collector, and in just one batch" {
  set_time_limit(120s)
  with_server(flags(), () => {
    records = [reading(40m), turn(35m), reading(30m), reading(10m)]
    var office = Office {}
    outcomes = simulate(() => {
      outcomes = tasks.map_index(records.size, i => report(records[i], "probe-{i}"))
      office.collect(2s)
      outcomes
    })

    // The probes send again only what wasn't confirmed.
    for i, outcome in outcomes {
      if outcome != stored { expect report(records[i], "retry") == stored }
    }

    power_loss()
    start([])
    office.collect(3s)
    expect office.records() == records.sorted()
    expect next_batch(5s) is none
    expect ask() == Answer { current: 20m, longest: 20m, turned_at: 35m }
  })
}

test "a record whose sync fails isn't confirmed" {
  with_server(flags(), () => {
    set_disk_fault(:error)
    expect report(reading(540m)) == try_again
    expect next_batch(5s) is none
  })
}

// A new batch has to be saved before it's sent, so it waits for the disk.
test "with the disk full, saved batches are still sent, and the rest follow once there's room" {
  with_server(flags(), () => {
    first = forwarded(reading(540m))
    report_all([reading(539m)])
    set_disk_fault(:full)
    var office = Office {}
    office.collect(5s)
    expect office.batches == [first]

    set_disk_fault(:ok)
    office.collect(70s)
    expect office.records() == [reading(540m), reading(539m)]
  })
}

test "the server comes back from a power cut while the disk is full" {
  with_server(flags(), () => {
    batch = forwarded(reading(40m))
    power_loss()
    set_disk_fault(:full)
    start([])
    expect next_batch() == batch
  })
}

// Whatever can be done without saving has to be done, and the rest once saving works again.
test "however it stopped, the server starts with no room to save, and serves what it has" {
  is_clean = each(true, false)
  trouble = each(Trouble.full_disk, Trouble.full_memory)  // The store won't open if syncs fail.
  capacity = each(1, 9)
  with_server(flags(), () => {
    acknowledge(forwarded(turn(140m)))
    batch = forwarded(reading(40m))
    report_all([reading(20m)])
    if is_clean { send_sigterm() } else { power_loss() }

    trouble.begin()
    restart(flags("--capacity {capacity}"))
    expect next_batch() == batch
    expect report(reading(20m)) == stored
    expect ask().longest == 20m

    trouble.end()
    var office = Office {}
    office.collect(70s)
    expect office.records() == [reading(40m), reading(20m)]
    expect report(reading(10m)) == stored
  })
}
