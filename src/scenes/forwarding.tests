// Batches, and their acks.
import tasks
import server/scenarios { checkpoint, power_loss, start, udp_listen_at, wait }
import ../main { flags, hour_flags, restart, with_server, without_server }
import ./helpers/office { acknowledge, forwarded, next_batch, send_ack }
import ./helpers/signatures { collector_key, signed, yard_key }
import ./helpers/yard { Answer, ask, exchange, reading, report, report_all, stored, turn }

with scenarios

test "a batch is sent again, less and less often, until it's acknowledged" {
  with_server(flags(), () => {
    since = checkpoint()
    batch = forwarded(turn(540m))
    for seconds in [2, 4, 8, 16, 32, 60, 60] {
      before = checkpoint().at
      expect next_batch(2m) == batch
      expect (checkpoint().at - before + 500) / 1000 == seconds
    }

    expect since.was_logged("the collector isn't acknowledging")
    acknowledge(batch)
    expect next_batch(2m) is none
    expect since.was_logged("acknowledging batches again")
  })
}

test "a batch is still being sent when the collector first starts, a day later" {
  without_server(() => {
    restart(flags())
    report_all([reading(540m)])
    wait(24h, jumps: 200)
    udp_listen_at("collector", 9000)
    expect next_batch(61s)?.records == [reading(540m)]
    expect report(reading(539m)) == stored
  })
}

test "more records than fit in a batch all go out within a second" {
  with_server(flags(), () => {
    records = List.filled_by(101, i => reading(540m - 1m * i))
    outcomes = tasks.map_index(records.size, i => report(records[i], "probe-{i}"))
    expect outcomes.all(outcome => outcome == stored)
    expect next_batch(1s)?.records == records[..100]
    expect next_batch(100ms)?.records == records[100..]
  })
}

test "only the missing batch is sent again, even after a power cut" {
  with_server(flags(), () => {
    first = forwarded(reading(539m))
    second = forwarded(reading(538m, tenths: -50))
    acknowledge(first)
    third = forwarded(reading(537m))
    expect [first.number, second.number, third.number] == [1, 2, 3]

    send_ack(first.epoch, [(1, 1), (3, 3)])
    expect next_batch() == second and next_batch(5s) == second
    power_loss()
    start([])
    expect next_batch() == second
    acknowledge(second)
    expect next_batch(2m) is none

    fourth = forwarded(reading(536m))
    expect fourth.number == 4 and fourth.epoch != first.epoch
  })
}

test "an ack counts only with the collector's key and the batch's epoch" {
  with_server(flags(), () => {
    batch = forwarded(reading(540m))
    send_ack(batch.epoch, [(1, 1)], key: yard_key)
    send_ack(batch.epoch ^ 1, [(1, 1)])
    expect next_batch(3s) == batch
    expect exchange("office", signed(collector_key, concat([[1], turn(540m)]))).is_empty()
  })
}

test "an ack may have 72 ranges" {
  with_server(flags(), () => {
    batch = forwarded(reading(540m))
    send_ack(batch.epoch, List.filled_by(72, i => (u64(143 - 2 * i), u64(143 - 2 * i))))
    expect next_batch(10s) is none
  })
}

test "an ack with a range that runs backward counts for nothing" {
  with_server(hour_flags(), () => {
    batch = forwarded(reading(100s))
    expect batch.number == 1
    send_ack(batch.epoch, [(1, 1), (3, 2)])
    expect next_batch(3s) == batch
    send_ack(batch.epoch, [(1, 1)])
    expect next_batch(2m) is none
  })
}

test "delivered readings still count for credit, and their duplicates aren't forwarded" {
  with_server(flags(), () => {
    for ago in [40m, 10m] { acknowledge(forwarded(reading(ago))) }
    report_all([reading(40m), reading(10m)])
    expect next_batch(10s) is none
    expect ask() == Answer { current: 30m, longest: 30m }
  })
}
