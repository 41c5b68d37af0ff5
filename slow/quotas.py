#!/usr/bin/env python3
"""Fills every quota of one connection at once, which has to fit in its limit on memory.

It takes about six minutes. After `stet build`, run `PROGRAM=tmp/main PORT=9000 slow/quotas.py`.
"""
import os
import socket
import subprocess

PORT = int(os.environ["PORT"])
TERMS = "target=0 start=1 low=0 high=9 evaluations=1000"


def every_quota_fits():
    caller = socket.create_connection(("127.0.0.1", PORT), timeout=60)
    lines = caller.makefile("r")

    def expect_tries(requests):
        caller.sendall("".join(request + "\n" for request in requests).encode())
        replies = [lines.readline().split() for _ in requests]
        assert all(reply[0] == "try" for reply in replies)
        return replies

    for depth in range(16):
        tries = expect_tries([f"seek {i:0994}{'/n' * depth} {TERMS}" for i in range(1000)])
        for _ in range(999):
            tries = expect_tries([f"error {name} {ticket}" for _, name, ticket, _ in tries])

    caller.shutdown(socket.SHUT_WR)
    *endings, last = lines
    assert len(set(endings)) == 16000 and last == "bye disconnected\n"
    assert all(ending.endswith(" disconnected evaluations=999\n") for ending in endings)


server = subprocess.Popen([os.environ["PROGRAM"], "--listen", f"127.0.0.1:{PORT}"], stdout=subprocess.PIPE)
try:
    assert server.stdout.readline().startswith(b"listening on")
    every_quota_fits()
finally:
    server.kill()
