#!/usr/bin/env python3
"""Repeats each kind of overheard datagram at the built server, as anyone on its network can, and
checks that readings are still confirmed, forwarded and acknowledged meanwhile, and that a repeated
query keeps no other from being answered.
"""
import time

import harness
from harness import NOW, Collector, peer, timed

COUNT = 200_000  # in one pile, so that its query is costly


def check_service(collector, records):
    """The backlog's next batches come only if acks count."""
    harness.report_each(records)
    goal = len(collector.batches) + 70
    collector.collect(lambda: len(collector.batches) >= goal)


def check_queries():
    """These differ from an overheard query in their ids, or else in their piles."""
    for query_id, pile in [(1, 1), (0, 2)]:
        for kind in [peer.QUERY, peer.HISTORY_QUERY]:
            harness.ask_once(kind, query_id, pile)


readings = harness.readings(1, COUNT + 20, 21)
overheard = {
    "query": harness.query_datagram(peer.QUERY, 0, 1),
    "history query": harness.query_datagram(peer.HISTORY_QUERY, 0, 1),
    "report": harness.report_datagram(readings[0]),
    "future report": harness.report_datagram(harness.reading(1, NOW + 366 * 86_400)),
    "ack": peer.sign("COLLECTOR_KEY", peer.ACK + bytes(8) + bytes(16) * 72),
    "junk": bytes(1200),
}

with harness.running(2 * COUNT):
    harness.report_all(readings)
    with Collector() as collector:
        for probe, (name, datagram) in enumerate(overheard.items()):
            with harness.flood([datagram], per_second=2000):
                time.sleep(1)
                timed(name, lambda: check_service(collector, harness.readings(2, 20, 1, probe)))
                if name.endswith("query"):
                    timed("other queries", check_queries)
