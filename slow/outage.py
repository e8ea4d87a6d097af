#!/usr/bin/env python3
"""Replays one dropped report at the built server while the collector is away and a pile's readings
fill the store, and checks that the pile keeps its pass. It takes about a minute and a half.
Usage: PROGRAM=/path/to/windrow PORT=7100 slow/outage.py
"""
import sys
import time
from pathlib import Path

sys.path.insert(0, str(Path(__file__).resolve().parent.parent / "test"))
import harness
from harness import MAX_BATCHES_IN_FLIGHT, NOW, ONE_HOUR, PORT, Collector, peer, readings, report

CAPACITY = 10_000


def deliver(collector, records):
    collector.collect(lambda: collector.records.issuperset(records))
    time.sleep(0.2)  # for the last ack to be saved


def check_pile(longest, forgotten_through):
    answer = peer.credit(PORT, 1)
    assert answer == (0, longest, True, 0, forgotten_through), answer
    assert peer.history_page(PORT, 1, 0)[2]


def run_outage(collector):
    others = readings(9, 200_000, 189_000)
    harness.report_all(others[:CAPACITY])
    deliver(collector, others[:CAPACITY])
    for record in others[CAPACITY:]:
        assert report(record) == "stored"
        deliver(collector, [record])
        if (max(collector.batches) + 1) % MAX_BATCHES_IN_FLIGHT == 0:
            break

    for record in readings(1, 20_000, 20_001 - MAX_BATCHES_IN_FLIGHT):
        assert report(record) == "stored"
        collector.receive(1)
    assert report(others[0]) == "stored"
    harness.report_all(readings(1, 20_000 - MAX_BATCHES_IN_FLIGHT, 10_002))
    check_pile(9998, 0)

    collector.acknowledge()
    collector.receive(MAX_BATCHES_IN_FLIGHT)
    collector.acknowledge()
    refused = [record for record in readings(1, 10_001, 6802) if report(record) != "stored"]
    deliver(collector, set(readings(1, 20_000, 6802)) - set(refused))
    harness.report_each(refused)
    deliver(collector, refused)


with harness.scratch_folder(), Collector() as collector:
    with harness.running(CAPACITY, ONE_HOUR, ends_in_crash=True):
        run_outage(collector)
        check_pile(9999, NOW - 16_802)

    with harness.running(CAPACITY, ONE_HOUR):
        check_pile(9999, NOW - 16_802)
