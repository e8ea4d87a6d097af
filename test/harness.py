"""What the scripts here and in slow/ share: the built server, its probes, a collector and a stranger.
It isn't a test. PROGRAM names the server, which listens on PORT, and the collector has the next port.
"""
import contextlib
import itertools
import multiprocessing
import os
import socket
import struct
import subprocess
import sys
import tempfile
import time
from pathlib import Path

PROJECT = Path(__file__).resolve().parent.parent
sys.path.insert(0, str(PROJECT / "demo"))
import peer

PORT = int(os.environ["PORT"])
NOW = int(time.time())
MAX_BATCHES_IN_FLIGHT = 32
ONE_HOUR = "--duration 1h --max-gap 30m"
TEN_MINUTES = "--duration 10m --max-gap 2h"

# Both the server and peer.py take their keys from here.
os.environ.update(YARD_KEY=os.urandom(16).hex(), COLLECTOR_KEY=os.urandom(16).hex())


def timed(name, work):
    began = time.monotonic()
    result = work()
    print(f"{name}: {time.monotonic() - began:.2f} s", flush=True)
    return result


@contextlib.contextmanager
def scratch_folder():
    """`stet test` gives each script an empty folder, but those in slow/ are run by hand."""
    with tempfile.TemporaryDirectory() as folder, contextlib.chdir(folder):
        yield


# The server


@contextlib.contextmanager
def launched(flags, listen="127.0.0.1", collector="127.0.0.1", stderr=None, **variables):
    """Gives the server's process, which may not have started properly, and kills it at the end."""
    flags = f"--listen {listen}:{PORT} --collector {collector}:{PORT + 1} --threshold 55 {flags}"
    command = [os.environ["PROGRAM"], *flags.split()]
    server = subprocess.Popen(command, stdout=subprocess.PIPE, stderr=stderr, env=os.environ | variables)
    try:
        yield server
    finally:
        server.kill()
        server.wait()


def is_listening(server):
    return server.stdout.readline().startswith(b"listening")


@contextlib.contextmanager
def running(capacity, flags=TEN_MINUTES, ends_in_crash=False, **variables):
    """Runs the server for a `with` block. It then has to shut down cleanly, unless it's to crash."""
    with launched(f"--capacity {capacity} {flags}", **variables) as server:
        assert timed("start", lambda: is_listening(server))
        yield
        if not ends_in_crash:
            server.terminate()
            assert server.wait(20) == 0


# The yard


def reading(pile, at, probe=1, tenths=600):
    return (peer.READING, pile, at, probe, tenths)


def readings(pile, first, last, probe=1):
    """One a second, from `first` seconds before the script began through `last`."""
    return [reading(pile, NOW - ago, probe) for ago in range(first, last - 1, -1)]


def turn(pile, at):
    return (peer.TURN, pile, at, 0, 0)


def report_datagram(record):
    return peer.sign("YARD_KEY", peer.REPORT + peer.RECORD.pack(*record))


def query_datagram(kind, query_id, pile):
    """A history query gets a `since` of 0."""
    since = bytes(4) if kind == peer.HISTORY_QUERY else b""
    return peer.sign("YARD_KEY", kind + struct.pack(">IH", query_id, pile) + since)


def open_link(timeout=None, family=socket.AF_INET):
    link = socket.socket(family, socket.SOCK_DGRAM)
    link.settimeout(timeout)
    return link


def send(link, datagram):
    link.sendto(datagram, ("127.0.0.1", PORT))


def receive_receipt(link):
    """Returns the next receipt's record and outcome."""
    receipt = peer.verify("YARD_KEY", link.recv(1200))
    assert receipt[:1] == peer.RECEIPT and len(receipt) == 13, receipt
    return peer.RECORD.unpack(receipt[1:12]), peer.OUTCOMES[receipt[12]]


def report(record):
    """Returns the outcome, after up to five tries."""
    return peer.report(PORT, peer.RECORD.pack(*record))


def report_each(records):
    for record in records:
        assert report(record) == "stored", record


def report_all(records):
    """Has 128 reports on their way at a time, and repeats those that get no receipt."""
    with open_link(timeout=2) as link:
        for offset in range(0, len(records), 128):
            unconfirmed = set(records[offset:offset + 128])
            for _ in range(10):
                for record in unconfirmed:
                    send(link, report_datagram(record))
                with contextlib.suppress(TimeoutError):
                    while unconfirmed:
                        record, outcome = receive_receipt(link)
                        assert outcome == "stored", (record, outcome)
                        unconfirmed.discard(record)
                    break
            assert not unconfirmed


def ask_once(kind, query_id, pile):
    """The answer has to come within two seconds."""
    reply = peer.ANSWER if kind == peer.QUERY else peer.HISTORY
    with open_link(timeout=2) as link:
        send(link, query_datagram(kind, query_id, pile))
        packet = peer.verify("YARD_KEY", link.recv(1200))
        assert packet.startswith(reply + struct.pack(">IH", query_id, pile))


# The office


class Collector:
    """Listens until it's closed, and checks that a batch is the same each time that it comes."""

    def __init__(self, timeout=70, family=socket.AF_INET, host="127.0.0.1"):
        self.link = open_link(timeout, family)
        self.link.bind((host, PORT + 1))
        self.sender = None
        self.batches = {}  # each one's records, by its number
        self.records = set()
        self.unacknowledged = set()  # epochs and numbers

    def __enter__(self):
        return self

    def __exit__(self, *_):
        self.link.close()

    def keep(self, sender, epoch, number, records):
        assert self.batches.setdefault(number, records) == records
        self.sender = sender
        self.records.update(records)
        self.unacknowledged.add((epoch, number))

    def receive(self, count):
        """Waits for this many batches that it hasn't had, and acknowledges none."""
        goal = len(self.batches) + count
        while len(self.batches) < goal:
            self.keep(*peer.receive_batch(self.link))

    def acknowledge(self):
        """Sends one ack for each epoch."""
        for epoch, batches in itertools.groupby(sorted(self.unacknowledged), lambda batch: batch[0]):
            ranges = b"".join(struct.pack(">QQ", number, number) for _, number in batches)
            ack = peer.ACK + struct.pack(">Q", epoch) + ranges
            self.link.sendto(peer.sign("COLLECTOR_KEY", ack), self.sender)
        self.unacknowledged.clear()

    def collect(self, is_done, seconds=600, batches_per_ack=1):
        """Receives and acknowledges batches until `is_done()`, which has to be within this time."""
        deadline = time.monotonic() + seconds
        while not is_done():
            assert time.monotonic() < deadline, "the records didn't reach the collector"
            self.keep(*peer.receive_batch(self.link))
            if len(self.unacknowledged) >= batches_per_ack:
                self.acknowledge()

    def collect_with_losses(self, count):
        """Returns all the batches' records, once it has this many. One batch in ten loses its first
        copy or its first ack, and has to come again.
        """
        unlucky, awaited = set(), set()
        while len(self.records) < count or awaited:
            sender, epoch, number, records = peer.receive_batch(self.link)
            if number % 10 == 0 and number not in unlucky:
                unlucky.add(number)
                awaited.add(number)
                if number % 20 != 0:
                    self.keep(sender, epoch, number, records)
                    self.unacknowledged.clear()
            else:
                awaited.discard(number)
                self.keep(sender, epoch, number, records)
                self.acknowledge()
        return [record for records in self.batches.values() for record in records]


# A stranger


@contextlib.contextmanager
def flood(datagrams, per_second, ports=1):
    """Repeats the datagrams from this many ports during a `with` block, for at most two minutes."""

    def repeat():
        links, began = [open_link() for _ in range(ports)], time.monotonic()
        for count in range(120 * per_second):
            if (early := began + count / per_second - time.monotonic()) > 0:
                time.sleep(early)
            send(links[count % ports], datagrams[count % len(datagrams)])

    stranger = multiprocessing.get_context("fork").Process(target=repeat, daemon=True)
    stranger.start()
    try:
        yield
        assert stranger.exitcode in [None, 0], "the flood failed"
    finally:
        stranger.terminate()
        stranger.join()
