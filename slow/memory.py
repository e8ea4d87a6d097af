#!/usr/bin/env python3
"""Fills the built server's memory long before its capacity, and then drains it during a flood of
history queries, which takes over a minute.
Usage: PROGRAM=/path/to/windrow PORT=7100 slow/memory.py
"""
import sys
from pathlib import Path

sys.path.insert(0, str(Path(__file__).resolve().parent.parent / "test"))
import harness
from harness import NOW, Collector, peer, timed

CAPACITY = 1_000_000


def fill():
    """Reports 128 readings at a time until all are refused, and returns those that were confirmed."""
    confirmed = []
    with harness.open_link(timeout=10) as link:
        for ago in range(CAPACITY, 128, -128):
            for record in harness.readings(1, ago, ago - 127):
                harness.send(link, harness.report_datagram(record))
            receipts = [harness.receive_receipt(link) for _ in range(128)]
            outcomes = {outcome for _, outcome in receipts}
            assert outcomes <= {"stored", "full"}, outcomes
            if outcomes == {"full"}:
                return confirmed
            confirmed += [record for record, outcome in receipts if outcome == "stored"]
    sys.exit("the memory never filled")


with harness.scratch_folder(), harness.running(CAPACITY, STET_MEMORY="16M"):
    confirmed = timed("fill", fill)
    assert 50_000 < len(confirmed) < CAPACITY / 2, len(confirmed)
    query = harness.query_datagram(peer.HISTORY_QUERY, 0, 1)
    with harness.flood([query], per_second=2000), Collector() as collector:
        collected = timed("drain", lambda: collector.collect_with_losses(len(confirmed)))
        assert sorted(collected) == sorted(confirmed)
        assert harness.report(harness.reading(1, NOW)) == "stored"
