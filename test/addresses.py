#!/usr/bin/env python3
"""Starts the built server with each pair of loopback addresses. It has to forward a reading if both
are really of one IP version, however they're written, and otherwise exit with code 2.
"""
import itertools
import socket
import subprocess

import harness
from harness import NOW, ONE_HOUR, PORT, Collector

IPV4, IPV6 = (socket.AF_INET, "127.0.0.1"), (socket.AF_INET6, "::1")
MEANINGS = {"127.0.0.1": IPV4, "[::ffff:127.0.0.1]": IPV4, "[::1]": IPV6, "[0:0:0:0:0:0:0:1]": IPV6}


def check_forwarding(family, host):
    record = harness.reading(1, NOW)
    with Collector(20, family, host) as collector:
        collector.link.sendto(harness.report_datagram(record), (host, PORT))
        collector.receive(1)
        assert collector.batches == {1: [record]}


def check_pair(listen, collector, is_reachable, folder):
    print(listen, collector, flush=True)
    with harness.launched(f"{ONE_HOUR} --data {folder}", listen, collector, subprocess.PIPE) as server:
        assert harness.is_listening(server) == is_reachable
        if is_reachable:
            check_forwarding(*MEANINGS[listen])
        else:
            message = server.stderr.read()
            assert server.wait(20) == 2 and b"--listen" in message and b"--collector" in message


for number, (listen, collector) in enumerate(itertools.product(MEANINGS, repeat=2)):
    check_pair(listen, collector, MEANINGS[listen] == MEANINGS[collector], f"data{number}")
check_pair("127.0.0.1", "localhost", True, "data")
