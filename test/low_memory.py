#!/usr/bin/env python3
"""Starts the built server on a backlog that takes about half of its memory, as after a restart with
its memory full, and checks that forwarding goes on. It's tried with a collector that acknowledges
each batch by itself, and with one that acknowledges a whole window at once. The argument is the
number of records.
"""
import os
import random
import socket
import struct
import sys
import time

import backlog
from backlog import PORT, peer

COUNT = int(sys.argv[1]) if len(sys.argv) > 1 else 140_000
WINDOW = 32
ENOUGH = 15_000  # This many records take several windows.


def collect(batches_per_ack):
    link = socket.socket(type=socket.SOCK_DGRAM)
    link.bind(("127.0.0.1", PORT + 1))
    link.settimeout(30)
    sizes, unacknowledged = {}, set()
    deadline = time.monotonic() + 60
    while sum(sizes.values()) < ENOUGH:
        assert time.monotonic() < deadline, "the same batches are being sent again and again"
        sender, epoch, number, records = peer.receive_batch(link)
        sizes[number] = len(records)
        unacknowledged.add((epoch, number))
        if len(unacknowledged) >= batches_per_ack:
            acknowledge_all(link, sender, unacknowledged)
            unacknowledged.clear()
    link.close()


def acknowledge_all(link, sender, batches):
    """Sends one ack for each epoch."""
    for epoch in {epoch for epoch, _ in batches}:
        ranges = [struct.pack(">QQ", number, number) for own, number in batches if own == epoch]
        ack = peer.ACK + struct.pack(">Q", epoch) + b"".join(ranges)
        link.sendto(peer.sign("COLLECTOR_KEY", ack), sender)


def run_server(work):
    server = backlog.start_server(COUNT)
    try:
        work()
        server.terminate()
        assert server.wait(20) == 0
    finally:
        server.kill()


now = int(time.time())
readings = [(peer.READING, index % 50, now - index, 1, 600) for index in range(COUNT)]
run_server(lambda: backlog.report_all(random.Random(1).sample(readings, COUNT)))

os.environ["STET_MEMORY"] = "16M"
for batches_per_ack in [1, WINDOW]:
    run_server(lambda: backlog.timed(f"{batches_per_ack} to an ack", lambda: collect(batches_per_ack)))
