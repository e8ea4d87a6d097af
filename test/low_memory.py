#!/usr/bin/env python3
"""Starts the built server on a backlog that takes about half of its memory, as after a restart with
its memory full, and checks that forwarding goes on. It's tried with a collector that acknowledges
each batch by itself, and with one that acknowledges all those in flight at once. The argument is
the number of records.
"""
import random
import sys

import harness
from harness import MAX_BATCHES_IN_FLIGHT, NOW, Collector

COUNT = int(sys.argv[1]) if len(sys.argv) > 1 else 140_000
ENOUGH = 15_000  # This is several times what can be in flight.


def collect(batches_per_ack):
    with Collector(timeout=30) as collector:
        collector.collect(lambda: len(collector.records) >= ENOUGH, 60, batches_per_ack)


readings = [harness.reading(ago % 50, NOW - ago) for ago in range(COUNT)]
with harness.running(COUNT):
    harness.report_all(random.Random(1).sample(readings, COUNT))

for batches_per_ack in [1, MAX_BATCHES_IN_FLIGHT]:
    with harness.running(COUNT, STET_MEMORY="16M"):
        harness.timed(f"{batches_per_ack} to an ack", lambda: collect(batches_per_ack))
