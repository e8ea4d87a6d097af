#!/usr/bin/env python3
"""Fills the built server's memory long before its capacity, and then drains it during a flood of
history queries, which takes over a minute.
Usage: PROGRAM=/path/to/windrow PORT=7100 slow/memory.py
"""
import os
import socket
import sys
import tempfile
import threading
from pathlib import Path

sys.path.insert(0, str(Path(__file__).resolve().parent.parent / "test"))
import backlog
from backlog import PORT, peer
from flood import flood

CAPACITY = 1_000_000


def reading(index):
    return backlog.reading(index - CAPACITY)


def fill():
    """Reports 128 readings at a time until all are refused, and returns those that were confirmed."""
    link = socket.socket(type=socket.SOCK_DGRAM)
    link.settimeout(10)
    confirmed = []
    for offset in range(0, CAPACITY, 128):
        for index in range(offset, offset + 128):
            packet = peer.REPORT + peer.RECORD.pack(*reading(index))
            link.sendto(peer.sign("YARD_KEY", packet), ("127.0.0.1", PORT))
        receipts = [peer.verify("YARD_KEY", link.recv(1200)) for _ in range(128)]
        outcomes = {peer.OUTCOMES[receipt[12]] for receipt in receipts}
        assert outcomes <= {"stored", "full"}, outcomes
        if outcomes == {"full"}:
            return confirmed
        confirmed += [peer.RECORD.unpack(receipt[1:12]) for receipt in receipts if receipt[12] == 0]
    sys.exit("the memory never filled")


os.environ["STET_MEMORY"] = "16M"
with tempfile.TemporaryDirectory() as folder:
    os.chdir(folder)
    server = backlog.start_server(CAPACITY)
    try:
        confirmed = backlog.timed("fill", fill)
        assert 50_000 < len(confirmed) < CAPACITY / 2, len(confirmed)
        query = peer.sign("YARD_KEY", peer.HISTORY_QUERY + b"\0\0\0\0\0\1" + bytes(4))
        threading.Thread(target=flood, args=(query, threading.Event()), daemon=True).start()
        collected = backlog.timed("drain", lambda: backlog.collect_all(len(confirmed)))
        assert sorted(collected) == sorted(confirmed)
        assert peer.report(PORT, peer.RECORD.pack(*reading(CAPACITY))) == "stored"
        server.terminate()
        assert server.wait(20) == 0
    finally:
        server.kill()
