// Which queries are answered.
import tasks
import server/scenarios
import ../main { flags, hour_flags, with_server }
import ./helpers/signatures { collector_key, signed, yard_key }
import ./helpers/time { zero }
import ./helpers/yard { ask, ask_history, exchange, history_query, reading, report_all }

with scenarios

test "a query is answered only if it's signed with the yard's key" {
  with_server(flags(), () => {
    packet: List<u8> = [3, 9, 8, 7, 6, 0, 1]
    for datagram in [
      packet,
      signed("the key of a stranger", packet),
      signed(collector_key, packet),
    ] {
      expect exchange("stranger", datagram).is_empty()
    }

    expect not exchange("operator", signed(yard_key, packet)).is_empty()
  })
}

test "a history query of the wrong size, or without the yard's key, gets no reply" {
  with_server(hour_flags(), () => {
    query = history_query(zero, 1)
    for datagram in [
      signed(yard_key, concat([query, [0]])),
      signed(yard_key, query[..10]),
      signed(collector_key, query),
      query,
    ] {
      expect exchange("stranger", datagram).is_empty()
    }
  })
}

test "hundreds of piles may be asked about at once" {
  with_server(flags(), () => {
    report_all([reading(40m, pile: 299), reading(20m, pile: 299)])
    answers = tasks.map_index(300, pile => ask(u16(pile), "operator-{pile}"))
    expect answers.map(answer => answer.longest) == List.filled(299, 0s) + [20m]
  })
}

test "queries that differ in any one field are all answered, amid copies that come at once" {
  with_server(hour_flags(), () => {
    overheard = history_query(zero, 1)
    others = [
      history_query(zero, 1, id: 1),
      history_query(zero, 2),
      history_query(zero - 1s, 1),
      concat([[3], overheard[1..7]]),
    ]

    queries = List.filled(50, overheard) + others
    replies =
      tasks.map_index(queries.size, i => exchange("sender-{i}", signed(yard_key, queries[i])))
    expect replies[..50].any(reply => not reply.is_empty())
    expect replies[50..].all(reply => not reply.is_empty())
    expect ask_history(zero).periods == 1
  })
}
