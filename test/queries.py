#!/usr/bin/env python3
"""Sends one costly query to the built server 1,000 times a second, from eight ports, and checks that
other queries are answered meanwhile without being sent again. The argument is the number of readings
that the costly one goes through.
"""
import sys
import time

import harness
from harness import NOW, ONE_HOUR, ask_once, peer

COUNT = int(sys.argv[1]) if len(sys.argv) > 1 else 86_400
SECONDS = 15

with harness.running(COUNT + 1, ONE_HOUR):
    harness.report_all([*harness.readings(1, COUNT, 1), harness.reading(2, NOW - 5)])
    with harness.flood([harness.query_datagram(peer.HISTORY_QUERY, 0, 1)], per_second=1000, ports=8):
        began = time.monotonic()
        for second in range(2, SECONDS + 1):
            time.sleep(max(began + second - time.monotonic(), 0))
            kind = [peer.QUERY, peer.HISTORY_QUERY][second % 2]
            harness.timed(f"query {second}", lambda: ask_once(kind, second, 2))

    # Queries are answered in order, so no copy is left once another has been answered.
    ask_once(peer.QUERY, SECONDS + 1, 2)
    ask_once(peer.HISTORY_QUERY, 0, 1)
