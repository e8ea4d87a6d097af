#!/usr/bin/env python3
"""Repeats each kind of overheard datagram at the built server, as anyone on its network can, and
checks that readings are still confirmed, forwarded and acknowledged meanwhile, and that a repeated
query keeps no other from being answered.
"""
import socket
import threading
import time

import backlog
from backlog import PORT, peer
from queries import ask_once

COUNT = 200_000  # in one pile, so that its query is costly


def flood(datagram, is_over):
    """Sends up to 2,000 a second, for at most two minutes."""
    link = socket.socket(type=socket.SOCK_DGRAM)
    for _ in range(12_000):
        for _ in range(20):
            link.sendto(datagram, ("127.0.0.1", PORT))
        if is_over.wait(0.01):
            return


def check_service(collector, records):
    """Each report gets peer.py's five tries. The backlog's next batches come only if acks count."""
    for record in records:
        assert peer.report(PORT, peer.RECORD.pack(*record)) == "stored"
    numbers = set()
    while len(numbers) < 70:
        sender, epoch, number, _ = peer.receive_batch(collector)
        numbers.add(number)
        peer.acknowledge(collector, sender, epoch, number)


def check_queries():
    """These differ from an overheard query in their ids, or else in their piles."""
    for query_id, pile in [(1, 1), (0, 2)]:
        for kind in [peer.QUERY, peer.HISTORY_QUERY]:
            ask_once(kind, query_id, pile)


def main():
    readings = [backlog.reading(index - COUNT) for index in range(COUNT)]
    next_year = backlog.reading(366 * 86_400)
    overheard = {
        "query": peer.sign("YARD_KEY", peer.QUERY + b"\0\0\0\0\0\1"),
        "history query": peer.sign("YARD_KEY", peer.HISTORY_QUERY + b"\0\0\0\0\0\1" + bytes(4)),
        "report": peer.sign("YARD_KEY", peer.REPORT + peer.RECORD.pack(*readings[0])),
        "future report": peer.sign("YARD_KEY", peer.REPORT + peer.RECORD.pack(*next_year)),
        "ack": peer.sign("COLLECTOR_KEY", peer.ACK + bytes(8) + bytes(16) * 72),
        "junk": bytes(1200),
    }

    server = backlog.start_server(2 * COUNT)
    try:
        backlog.report_all(readings)
        collector = socket.socket(type=socket.SOCK_DGRAM)
        collector.bind(("127.0.0.1", PORT + 1))
        collector.settimeout(70)
        for probe, (name, datagram) in enumerate(overheard.items()):
            is_over = threading.Event()
            threading.Thread(target=flood, args=(datagram, is_over), daemon=True).start()
            time.sleep(1)
            records = [(peer.READING, 2, backlog.START + at, probe, 600) for at in range(20)]
            backlog.timed(name, lambda: check_service(collector, records))
            if name.endswith("query"):
                backlog.timed("other queries", check_queries)
            is_over.set()

        server.terminate()
        assert server.wait(20) == 0
    finally:
        server.kill()


if __name__ == "__main__":
    main()
