#!/usr/bin/env python3
"""Runs the demo client's `history` against the built server, and then asks about a pile in which
turns and readings alternate. It does both again with a turn window. The argument is the number of
records in that pile.
"""
import subprocess
import sys
import time

import harness
from harness import NOW, PORT, TEN_MINUTES, peer, reading, turn

COUNT = int(sys.argv[1]) if len(sys.argv) > 1 else 20_000
START = NOW - COUNT - 1


def run_client(*words):
    command = [sys.executable, peer.__file__, str(PORT), "history", *words]
    return subprocess.check_output(command, text=True).splitlines()


def empty_periods(bounds):
    return [f"{start} to {end}: no stretch, not met" for start, end in zip(bounds, bounds[1:])]


def check_client():
    turns = [NOW - seconds for seconds in range(6000, 0, -100)]
    harness.report_all([turn(1, at) for at in turns])
    bounds = ["the beginning", *map(time.ctime, turns), "now"]
    lines = empty_periods(bounds)
    assert run_client("1") == [*lines, "periods 61, streak 0, not passed"]

    # Only the first page knows of the period that's met.
    hot = [reading(1, NOW - seconds) for seconds in [20_600, 20_000, 5950, 5850, 50]]
    harness.report_all([*hot, reading(1, NOW - 5940, tenths=200)])
    lines = run_client("1")
    assert lines[0] == (
        f"the beginning to {bounds[1]}: hot for 600s, "
        f"from {time.ctime(NOW - 20_600)} to {time.ctime(NOW - 20_000)}, ended by silence, met"
    )
    assert lines[1].endswith("ended by cold, not met")
    assert lines[2].endswith("ended by a turn, not met")
    assert lines[60].endswith("still going, not met")
    assert lines[61:] == ["periods 61, streak 1, passed"]
    assert run_client("1", "200")[1:] == [*lines[1:61], "periods 61, streak 0, not passed"]


def check_many_periods():
    times = range(START, START + COUNT, 2)
    harness.report_all([record for at in times for record in [reading(2, at), turn(2, at + 1)]])
    oldest = [(at - 1, at + 1, at, at, False, 2) for at in times[:50]]
    page = harness.timed("history", lambda: peer.history_page(PORT, 2, START - 1))
    assert page == (len(times) + 1, 0, False, oldest)


def check_client_with_repeats():
    turns = [NOW - seconds for seconds in range(18_000, 0, -300)]
    harness.report_all([turn(3, at + delay) for delay in [0, 60] for at in turns])
    bounds = ["the beginning", *map(time.ctime, turns), "now"]
    assert run_client("3") == [*empty_periods(bounds), "periods 61, streak 0, not passed"]


def check_many_repeats():
    page = harness.timed("history of one turning", lambda: peer.history_page(PORT, 2, START - 1))
    periods = [(START - 1, START + 1, START, START, False, 2), (START + 1, 0, 0, 0, False, 0)]
    assert page == (2, 0, False, periods)


with harness.running(COUNT + 200):
    check_client()
    check_many_periods()

with harness.running(COUNT + 200, f"{TEN_MINUTES} --turn-window 2m"):
    check_client_with_repeats()
    check_many_repeats()
