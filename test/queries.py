#!/usr/bin/env python3
"""Sends one costly query to the built server 1,000 times a second, from eight ports, and checks that
other queries are answered meanwhile without being sent again. The argument is the number of readings
that the costly one goes through.
"""
import socket
import struct
import sys
import threading
import time

import backlog
from backlog import PORT, peer

COUNT = int(sys.argv[1]) if len(sys.argv) > 1 else 86_400
SECONDS = 15


def ask_once(kind, query_id, pile):
    """The answer has to come within two seconds."""
    query = struct.pack(">IH", query_id, pile)
    since, reply = (b"", peer.ANSWER) if kind == peer.QUERY else (bytes(4), peer.HISTORY)
    with socket.socket(type=socket.SOCK_DGRAM) as link:
        link.settimeout(2)
        link.sendto(peer.sign("YARD_KEY", kind + query + since), ("127.0.0.1", PORT))
        assert peer.verify("YARD_KEY", link.recv(1200)).startswith(reply + query)


def flood(datagram, began):
    links = [socket.socket(type=socket.SOCK_DGRAM) for _ in range(8)]
    for count in range(1000 * SECONDS):
        time.sleep(max(began + count / 1000 - time.monotonic(), 0))
        links[count % 8].sendto(datagram, ("127.0.0.1", PORT))


def main():
    now = int(time.time())
    readings = [(peer.READING, 1, now - seconds, 1, 600) for seconds in range(COUNT, 0, -1)]
    overheard = peer.sign("YARD_KEY", peer.HISTORY_QUERY + struct.pack(">IHI", 0, 1, 0))
    server = backlog.start_server(COUNT + 1, policy="--duration 1h --max-gap 30m")
    try:
        backlog.report_all([*readings, (peer.READING, 2, now - 5, 1, 600)])
        began = time.monotonic()
        stranger = threading.Thread(target=flood, args=(overheard, began), daemon=True)
        stranger.start()
        for second in range(2, SECONDS):
            time.sleep(max(began + second - time.monotonic(), 0))
            kind = [peer.QUERY, peer.HISTORY_QUERY][second % 2]
            backlog.timed(f"query {second}", lambda: ask_once(kind, second, 2))

        # Queries are answered in order, so no copy is left once another has been answered.
        stranger.join()
        ask_once(peer.QUERY, SECONDS, 2)
        ask_once(peer.HISTORY_QUERY, 0, 1)
        server.terminate()
        assert server.wait(20) == 0
    finally:
        server.kill()


if __name__ == "__main__":
    main()
