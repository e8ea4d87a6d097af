#!/usr/bin/env python3
"""Replays one dropped report at the built server while the collector is away and a pile's readings
fill the store, and checks that the pile keeps its pass. It takes about a minute and a half.
Usage: PROGRAM=/path/to/windrow PORT=7100 slow/outage.py
"""
import os
import socket
import sys
import tempfile
import time
from pathlib import Path

sys.path.insert(0, str(Path(__file__).resolve().parent.parent / "test"))
import backlog
from backlog import PORT, peer

CAPACITY = 10_000
WINDOW = 32
NOW = int(time.time())


def readings(pile, first, last):
    """One a second, from `first` seconds ago through `last`."""
    return [(peer.READING, pile, NOW - seconds, 1, 600) for seconds in range(first, last - 1, -1)]


def report(record):
    return peer.report(PORT, peer.RECORD.pack(*record))


class Office:
    def __init__(self):
        self.link = socket.socket(type=socket.SOCK_DGRAM)
        self.link.bind(("127.0.0.1", PORT + 1))
        self.link.settimeout(70)
        self.numbers, self.records, self.unacknowledged = set(), set(), []

    def receive(self, count):
        """Waits for this many batches that it hasn't had."""
        goal = len(self.numbers) + count
        while len(self.numbers) < goal:
            sender, epoch, number, records = peer.receive_batch(self.link)
            self.numbers.add(number)
            self.records.update(records)
            self.unacknowledged.append((sender, epoch, number))

    def acknowledge(self):
        for batch in sorted(set(self.unacknowledged)):
            peer.acknowledge(self.link, *batch)
        self.unacknowledged.clear()

    def collect(self, records):
        while not self.records.issuperset(records):
            self.receive(1)
            self.acknowledge()
        time.sleep(0.2)  # for the last ack to be saved


def check_pile(longest, forgotten_through):
    answer = peer.credit(PORT, 1)
    assert answer == (0, longest, True, 0, forgotten_through), answer
    assert peer.history_page(PORT, 1, 0)[2]


def run_outage(office):
    others = readings(9, 200_000, 189_000)
    backlog.report_all(others[:CAPACITY])
    office.collect(others[:CAPACITY])
    for record in others[CAPACITY:]:
        assert report(record) == "stored"
        office.collect([record])
        if max(office.numbers) % WINDOW == WINDOW - 1:
            break

    for record in readings(1, 20_000, 20_001 - WINDOW):
        assert report(record) == "stored"
        office.receive(1)
    assert report(others[0]) == "stored"
    backlog.report_all(readings(1, 20_000 - WINDOW, 10_002))
    check_pile(9998, 0)

    office.acknowledge()
    office.receive(WINDOW)
    office.acknowledge()
    refused = [record for record in readings(1, 10_001, 6802) if report(record) != "stored"]
    office.collect(set(readings(1, 20_000, 6802)) - set(refused))
    for record in refused:
        assert report(record) == "stored"
    office.collect(refused)


with tempfile.TemporaryDirectory() as folder:
    os.chdir(folder)
    office = Office()
    for is_restart in [False, True]:
        server = backlog.start_server(CAPACITY, policy="--duration 1h --max-gap 30m")
        try:
            if not is_restart:
                run_outage(office)
            check_pile(9999, NOW - 16_802)
        finally:
            server.kill()
            server.wait()
