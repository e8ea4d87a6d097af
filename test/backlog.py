#!/usr/bin/env python3
"""Fills the built server with one pile's readings while the collector is away, kills it, and drains
it over a link that loses batches and acks. The argument is the capacity.
"""
import os
import random
import socket
import subprocess
import sys
import time
from pathlib import Path

sys.path.insert(0, str(Path(__file__).resolve().parent.parent / "demo"))
import peer

COUNT = int(sys.argv[1]) if len(sys.argv) > 1 else 20_000
PORT = int(os.environ["PORT"])
START = int(time.time()) - COUNT - 1
os.environ.update(YARD_KEY=os.urandom(16).hex(), COLLECTOR_KEY=os.urandom(16).hex())


def start_server(capacity=COUNT, more_flags="", policy="--duration 10m --max-gap 2h"):
    flags = (
        f"--listen 127.0.0.1:{PORT} --collector 127.0.0.1:{PORT + 1} --capacity {capacity} "
        f"--threshold 55 {policy} {more_flags}"
    )
    server = subprocess.Popen([os.environ["PROGRAM"], *flags.split()], stdout=subprocess.PIPE)
    assert server.stdout.readline().startswith(b"listening")
    return server


def reading(index):
    return (peer.READING, 1, START + index, 1, 600)


def report_all(records):
    """Has 128 reports on their way at a time, and repeats those that get no receipt."""
    link = socket.socket(type=socket.SOCK_DGRAM)
    link.settimeout(2)
    for offset in range(0, len(records), 128):
        unconfirmed = {peer.RECORD.pack(*record) for record in records[offset:offset + 128]}
        for _ in range(10):
            for record in unconfirmed:
                link.sendto(peer.sign("YARD_KEY", peer.REPORT + record), ("127.0.0.1", PORT))
            try:
                while unconfirmed:
                    receipt = peer.verify("YARD_KEY", link.recv(1200))
                    assert receipt[:1] == peer.RECEIPT and receipt[12:] == b"\0", receipt
                    unconfirmed.discard(receipt[1:12])
                break
            except TimeoutError:
                continue
        assert not unconfirmed


def collect_all(expected=COUNT):
    """Returns the records of all the batches. One in ten loses its first copy or its first ack."""
    link = socket.socket(type=socket.SOCK_DGRAM)
    link.bind(("127.0.0.1", PORT + 1))
    link.settimeout(70)
    batches, unacknowledged, count = {}, set(), 0
    while count < expected or unacknowledged:
        sender, epoch, number, records = peer.receive_batch(link)
        is_unlucky = number % 10 == 0 and number not in unacknowledged
        unacknowledged.add(number)
        if is_unlucky and number % 20 == 0:
            continue
        if number not in batches:
            count += len(records)
        assert batches.setdefault(number, records) == records
        if not is_unlucky:
            peer.acknowledge(link, sender, epoch, number)
            unacknowledged.remove(number)
    return [record for records in batches.values() for record in records]


def timed(name, work):
    began = time.monotonic()
    result = work()
    print(f"{name}: {time.monotonic() - began:.2f} s", flush=True)
    return result


def main():
    readings = [reading(index) for index in range(COUNT)]
    one_more = peer.RECORD.pack(*reading(COUNT))
    server = start_server()
    try:
        timed("report", lambda: report_all(random.Random(1).sample(readings, COUNT)))
        assert peer.report(PORT, one_more) == "full"

        server.kill()
        server.wait()
        server = timed("restart", start_server)
        assert timed("query", lambda: peer.credit(PORT, 1)) == (COUNT - 1, COUNT - 1, True, 0, 0)
        assert sorted(timed("drain", collect_all)) == readings

        assert peer.report(PORT, one_more) == "stored"
        assert peer.credit(PORT, 1) == (COUNT - 1, COUNT - 1, True, 0, START)
        server.terminate()
        assert server.wait(20) == 0
    finally:
        server.kill()


if __name__ == "__main__":
    main()
