#!/usr/bin/env python3
"""Restarts the built server. The other tests of tickets run on simulated random numbers."""
import os
import socket
import subprocess

PORT = int(os.environ["PORT"])


def ask(caller, line):
    print(line, file=caller, flush=True)
    return caller.readline()


def earlier_tickets_are_ignored(earlier):
    """Returns the ticket that this connection was given."""
    caller = socket.create_connection(("127.0.0.1", PORT), timeout=20).makefile("rw")
    ticket = int(ask(caller, "seek a target=0 start=7 low=0 high=9").split()[2])
    assert 0 < ticket < 10**15
    for other in earlier:
        assert ask(caller, f"value a {other} 0") == "ignored a\n"
    assert ask(caller, f"value a {ticket} 0") == "found a input=7 value=0 evaluations=1\n"
    return ticket


tickets = []
for _ in range(5):
    server = subprocess.Popen([os.environ["PROGRAM"], "--listen", f"127.0.0.1:{PORT}"], stdout=subprocess.PIPE)
    try:
        assert server.stdout.readline().startswith(b"listening on")
        for _ in range(10):
            tickets.append(earlier_tickets_are_ignored(tickets))
    finally:
        server.kill()
        server.wait()
