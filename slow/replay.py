#!/usr/bin/env python3
"""Fills and drains the built server at the default capacity, and then floods it with reports that it
has dropped. Fresh readings have to be confirmed and forwarded meanwhile, both with the collector away
and with it acknowledging. It takes about eight minutes.
Usage: PROGRAM=/path/to/windrow PORT=7100 slow/replay.py
"""
import sys
import time
from pathlib import Path

sys.path.insert(0, str(Path(__file__).resolve().parent.parent / "test"))
import harness
from harness import PORT, Collector, peer, timed

CAPACITY = 1_000_000
DROPPED = 50_000


def collect(collector, is_done, seconds):
    """`is_done` is given just the records that come from now on, since old ones come again."""
    collector.records.clear()
    collector.collect(lambda: is_done(collector.records), seconds)


def deliver(collector, records):
    harness.report_all(records)
    collect(collector, lambda arrived: len(arrived) == len(records), 600)


def report_fresh(probe):
    records = harness.readings(2, 100, 1, probe)
    harness.report_each(records)
    return set(records)


def check_service(collector):
    time.sleep(5)
    timed("confirm, with the collector away", lambda: report_fresh(1))
    collect(collector, lambda arrived: len(arrived) >= CAPACITY / 50, 60)
    fresh = timed("confirm", lambda: report_fresh(2))
    timed("forward", lambda: collect(collector, fresh.issubset, 20))


readings = harness.readings(1, CAPACITY + DROPPED + 100, 101)
with harness.scratch_folder(), Collector() as collector, harness.running(CAPACITY):
    timed("fill", lambda: deliver(collector, readings[:CAPACITY]))
    timed("drop", lambda: deliver(collector, readings[CAPACITY:]))

    # This is more than can be forwarded.
    with harness.flood([harness.report_datagram(record) for record in readings[:DROPPED]], 10_000):
        check_service(collector)

        # The oldest have made way for 200 fresh readings, and for a hundredth of the capacity.
        forgotten_through = peer.credit(PORT, 1)[4]
        assert forgotten_through < readings[DROPPED + 200 + CAPACITY // 100][2]
