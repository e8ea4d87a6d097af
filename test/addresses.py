#!/usr/bin/env python3
"""Starts the built server with each pair of loopback addresses. It has to forward a reading if both
are really of one IP version, however they're written, and otherwise exit with code 2.
"""
import itertools
import os
import socket
import subprocess

from backlog import PORT, peer, reading

IPV4, IPV6 = (socket.AF_INET, "127.0.0.1"), (socket.AF_INET6, "::1")
MEANINGS = {"127.0.0.1": IPV4, "[::ffff:127.0.0.1]": IPV4, "[::1]": IPV6, "[0:0:0:0:0:0:0:1]": IPV6}


def check_forwarding(family, host):
    with socket.socket(family, socket.SOCK_DGRAM) as link:
        link.bind((host, PORT + 1))
        link.settimeout(20)
        link.sendto(peer.sign("YARD_KEY", peer.REPORT + peer.RECORD.pack(*reading(0))), (host, PORT))
        assert peer.receive_batch(link)[3] == [reading(0)]


def check_pair(listen, collector, is_reachable, folder):
    print(listen, collector, flush=True)
    flags = (
        f"--listen {listen}:{PORT} --collector {collector}:{PORT + 1} --data {folder} "
        "--threshold 55 --duration 1h --max-gap 30m"
    )
    command = [os.environ["PROGRAM"], *flags.split()]
    server = subprocess.Popen(command, stdout=subprocess.PIPE, stderr=subprocess.PIPE)
    try:
        assert server.stdout.readline().startswith(b"listening") == is_reachable
        if is_reachable:
            check_forwarding(*MEANINGS[listen])
        else:
            message = server.stderr.read()
            assert server.wait(20) == 2 and b"--listen" in message and b"--collector" in message
    finally:
        server.kill()
        server.wait()


for number, (listen, collector) in enumerate(itertools.product(MEANINGS, repeat=2)):
    check_pair(listen, collector, MEANINGS[listen] == MEANINGS[collector], f"data{number}")
check_pair("127.0.0.1", "localhost", True, "data")
