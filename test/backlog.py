#!/usr/bin/env python3
"""Fills the built server with one pile's readings while the collector is away, kills it, and drains
it over a link that loses batches and acks. The argument is the capacity.
"""
import random
import sys

import harness
from harness import NOW, PORT, Collector, peer, timed

COUNT = int(sys.argv[1]) if len(sys.argv) > 1 else 20_000

*readings, one_more = harness.readings(1, COUNT + 1, 1)
with harness.running(COUNT, ends_in_crash=True):
    timed("report", lambda: harness.report_all(random.Random(1).sample(readings, COUNT)))
    assert harness.report(one_more) == "full"

with harness.running(COUNT):
    assert timed("query", lambda: peer.credit(PORT, 1)) == (COUNT - 1, COUNT - 1, True, 0, 0)
    with Collector() as collector:
        assert sorted(timed("drain", lambda: collector.collect_with_losses(COUNT))) == readings

    assert harness.report(one_more) == "stored"
    assert peer.credit(PORT, 1) == (COUNT - 1, COUNT - 1, True, 0, NOW - COUNT - 1)
