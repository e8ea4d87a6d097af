#!/usr/bin/env python3
"""Plays a probe, an operator or the collector, to try the server with. The keys come from YARD_KEY
and COLLECTOR_KEY, and every port is on 127.0.0.1.

    peer.py PORT reading PILE PROBE CELSIUS WHEN
    peer.py PORT turn PILE WHEN
    peer.py PORT credit PILE
    peer.py PORT history PILE [SINCE_WHEN]
    peer.py PORT collect

WHEN is a number of minutes ago, or a local date and time such as 2025-06-02T08:30.
"""
import hmac
import os
import socket
import struct
import sys
import time
from datetime import datetime

RECORD = struct.Struct(">BHIHh")
PERIOD = struct.Struct(">IIII?B")
READING, TURN = 1, 2
REPORT, RECEIPT, QUERY, ANSWER, BATCH, ACK = (bytes([code]) for code in range(1, 7))
HISTORY_QUERY, HISTORY = b"\x07", b"\x08"
OUTCOMES = ["stored", "full", "try again", "dated in the future"]
ENDINGS = [None, "ended by cold", "ended by a turn", "still going", "ended by silence"]


def sign(key_name, packet):
    return packet + hmac.digest(os.environb[key_name.encode()], packet, "sha256")


def verify(key_name, datagram):
    """Returns the datagram's packet, which is empty if its signature is wrong."""
    packet = datagram[:-32]
    return packet if hmac.compare_digest(sign(key_name, packet), datagram) else b""


def exchange(port, packet, reply_prefix):
    """Sends a packet until its reply comes, and returns what follows the prefix."""
    with socket.socket(type=socket.SOCK_DGRAM) as link:
        link.settimeout(2)
        for _ in range(5):
            link.sendto(sign("YARD_KEY", packet), ("127.0.0.1", port))
            try:
                reply = verify("YARD_KEY", link.recv(1200))
            except TimeoutError:
                continue
            if reply.startswith(reply_prefix):
                return reply[len(reply_prefix):]
    sys.exit("the server didn't answer")


def report(port, record):
    return OUTCOMES[exchange(port, REPORT + record, RECEIPT + record)[0]]


def credit(port, pile):
    """Returns the credit, longest, met, turned_at and forgotten_through."""
    query = os.urandom(4) + struct.pack(">H", pile)
    return struct.unpack(">II?II", exchange(port, QUERY + query, ANSWER + query))


def history_page(port, pile, since):
    """Returns the number of periods, the streak, passed, and the oldest 50 periods."""
    query = os.urandom(4) + struct.pack(">H", pile)
    reply = exchange(port, HISTORY_QUERY + query + struct.pack(">I", since), HISTORY + query)
    return *struct.unpack(">II?", reply[:9]), list(PERIOD.iter_unpack(reply[9:]))


def describe_period(start, end, first, last, is_met, ended_by):
    span = f"{time.ctime(start) if start else 'the beginning'} to {time.ctime(end) if end else 'now'}"
    stretch = "no stretch"
    if ending := ENDINGS[ended_by]:
        stretch = f"hot for {last - first}s, from {time.ctime(first)} to {time.ctime(last)}, {ending}"
    return f"{span}: {stretch}, {'met' if is_met else 'not met'}"


def print_history(port, pile, since):
    """The verdict is the first page's, since a later one counts only from its own beginning."""
    count, streak, has_passed, periods = history_page(port, pile, since)
    while last_end := periods[-1][1]:
        periods += history_page(port, pile, last_end)[3]
    for period in periods:
        print(describe_period(*period))
    print(f"periods {count}, streak {streak}, {'passed' if has_passed else 'not passed'}")


def receive_batch(link):
    """Returns the next batch's sender, epoch, number and records."""
    while True:
        datagram, sender = link.recvfrom(1200)
        packet = verify("COLLECTOR_KEY", datagram)
        if packet.startswith(BATCH):
            return sender, *struct.unpack(">QQ", packet[1:17]), list(RECORD.iter_unpack(packet[17:]))


def acknowledge(link, sender, epoch, number):
    link.sendto(sign("COLLECTOR_KEY", ACK + struct.pack(">QQQ", epoch, number, number)), sender)


def collect(port):
    """Prints the records. A real collector has to save them before it acknowledges them."""
    link = socket.socket(type=socket.SOCK_DGRAM)
    link.bind(("127.0.0.1", port))
    while True:
        sender, epoch, number, records = receive_batch(link)
        for kind, pile, at, probe, tenths in records:
            what = "turned" if kind == TURN else f"probe {probe} read {tenths / 10}"
            print(f"batch {number}: pile {pile} {what} at {time.ctime(at)}", flush=True)
        acknowledge(link, sender, epoch, number)


def parse_time(when):
    """Minutes count from the start of this one, so a command that's repeated in it is a duplicate."""
    if ":" in when:
        return int(datetime.fromisoformat(when).timestamp())
    return (int(time.time()) // 60 - int(when)) * 60


if __name__ == "__main__":
    match sys.argv[1:]:
        case [port, "reading", pile, probe, celsius, when]:
            at, tenths = parse_time(when), round(float(celsius) * 10)
            print(report(int(port), RECORD.pack(READING, int(pile), at, int(probe), tenths)))
        case [port, "turn", pile, when]:
            print(report(int(port), RECORD.pack(TURN, int(pile), parse_time(when), 0, 0)))
        case [port, "credit", pile]:
            current, longest, is_met, _, _ = credit(int(port), int(pile))
            print(f"credit {current}s, longest {longest}s, {'met' if is_met else 'not met'}")
        case [port, "history", pile]:
            print_history(int(port), int(pile), 0)
        case [port, "history", pile, when]:
            print_history(int(port), int(pile), parse_time(when))
        case [port, "collect"]:
            collect(int(port))
        case _:
            sys.exit(__doc__)
