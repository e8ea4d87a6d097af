#!/usr/bin/env python3
"""Starts the built server with a key that's a byte too short, which a scene can't be given, and
with the shortest that's allowed.
"""
import harness

with harness.launched(f"--capacity 1 {harness.ONE_HOUR}", YARD_KEY="k" * 15) as server:
    assert not harness.is_listening(server) and server.wait(20) == 2

with harness.launched(f"--capacity 1 {harness.ONE_HOUR}", YARD_KEY="k" * 16) as server:
    assert harness.is_listening(server)
