#!/usr/bin/env python3
"""Fills and drains the built server at the default capacity, and then floods it with reports that it
has dropped. Fresh readings have to be confirmed and forwarded meanwhile, both with the collector away
and with it acknowledging. It takes about eight minutes.
Usage: PROGRAM=/path/to/windrow PORT=7100 slow/replay.py
"""
import itertools
import multiprocessing
import os
import socket
import sys
import tempfile
import time
from pathlib import Path

sys.path.insert(0, str(Path(__file__).resolve().parent.parent / "test"))
import backlog
from backlog import PORT, peer

CAPACITY = 1_000_000
DROPPED = 50_000


def reading(index):
    return backlog.reading(index - CAPACITY - DROPPED)


def flood():
    """Sends up to 10,000 a second, which is more than can be forwarded, for at most two minutes."""
    link = socket.socket(type=socket.SOCK_DGRAM)
    packets = [peer.REPORT + peer.RECORD.pack(*reading(index)) for index in range(DROPPED)]
    datagrams = itertools.cycle([peer.sign("YARD_KEY", packet) for packet in packets])
    for _ in range(60_000):
        for datagram in itertools.islice(datagrams, 20):
            link.sendto(datagram, ("127.0.0.1", PORT))
        time.sleep(0.002)


def collect(link, is_done, seconds):
    """Acknowledges batches, until `is_done` is true of the records that they've had."""
    deadline, records = time.monotonic() + seconds, set()
    while not is_done(records):
        assert time.monotonic() < deadline, "the records didn't reach the collector"
        sender, epoch, number, batch = peer.receive_batch(link)
        peer.acknowledge(link, sender, epoch, number)
        records.update(batch)


def deliver(link, indexes):
    backlog.report_all([reading(index) for index in indexes])
    collect(link, lambda records: len(records) == len(indexes), 600)


def report_fresh(probe):
    """Each report gets peer.py's five tries."""
    records = {(peer.READING, 2, backlog.START + at, probe, 600) for at in range(100)}
    for record in records:
        assert peer.report(PORT, peer.RECORD.pack(*record)) == "stored"
    return records


def check_service(link):
    time.sleep(5)
    backlog.timed("confirm, with the collector away", lambda: report_fresh(1))
    collect(link, lambda records: len(records) >= CAPACITY / 50, 60)
    fresh = backlog.timed("confirm", lambda: report_fresh(2))
    backlog.timed("forward", lambda: collect(link, fresh.issubset, 20))


def main():
    link = socket.socket(type=socket.SOCK_DGRAM)
    link.bind(("127.0.0.1", PORT + 1))
    link.settimeout(70)
    server = backlog.start_server(CAPACITY)
    stranger = multiprocessing.get_context("fork").Process(target=flood, daemon=True)
    try:
        backlog.timed("fill", lambda: deliver(link, range(CAPACITY)))
        backlog.timed("drop", lambda: deliver(link, range(CAPACITY, CAPACITY + DROPPED)))
        stranger.start()
        check_service(link)

        # The oldest have made way for 200 fresh readings, and for a hundredth of the capacity.
        forgotten_through = peer.credit(PORT, 1)[4]
        assert forgotten_through < reading(DROPPED + 200 + CAPACITY // 100)[2]
        stranger.terminate()
        server.terminate()
        assert server.wait(20) == 0
    finally:
        server.kill()


with tempfile.TemporaryDirectory() as folder:
    os.chdir(folder)
    main()
