#!/usr/bin/env python3
"""Fills the built server, which is given few file descriptors so that it has few slots."""
import os
import resource
import socket
import subprocess
import time

PORT = int(os.environ["PORT"])
FILES = 128
TERMS = "target=0 start=1 low=0 high=2"


def connect():
    # No slot is freed while a caller is reading, so one that was made to wait would time out.
    return socket.create_connection(("127.0.0.1", PORT), timeout=20).makefile("rw")


def ask(caller, line):
    print(line, file=caller, flush=True)
    return caller.readline()


def ticket_in(reply, name):
    ticket = reply.split()[2]
    assert reply == f"try {name} {ticket} 1\n", reply
    return ticket


def fill():
    """Opens a search on one connection after another, and returns those that got in, with their tickets."""
    callers = []
    for _ in range(FILES):
        caller = connect()
        reply = ask(caller, f"seek a {TERMS}")
        if not reply.startswith("try "):
            assert reply == "bye server_full\n" and caller.read() == "", reply
            return callers
        callers.append((caller, ticket_in(reply, "a")))
    raise AssertionError("the server never filled up")


def a_full_server_says_so_and_goes_on():
    callers = fill()
    assert len(callers) >= FILES // 2
    assert connect().read() == "bye server_full\n"

    for caller, outer in callers:
        inner = ticket_in(ask(caller, f"seek a/b {TERMS}"), "a/b")
        assert ask(caller, f"value a/b {inner} 0") == "found a/b input=1 value=0 evaluations=1\n"
        assert ask(caller, f"value a {outer} 0") == "found a input=1 value=0 evaluations=1\n"

    callers[-1][0].close()
    deadline = time.monotonic() + 20
    while (reply := ask(connect(), "ping")) != "pong\n":
        assert reply == "bye server_full\n" and time.monotonic() < deadline, reply
        time.sleep(0.1)


server = subprocess.Popen(
    [os.environ["PROGRAM"], "--listen", f"127.0.0.1:{PORT}"],
    stdout=subprocess.PIPE,
    preexec_fn=lambda: resource.setrlimit(resource.RLIMIT_NOFILE, (FILES, FILES)),
)
try:
    assert server.stdout.readline().startswith(b"listening on")
    a_full_server_says_so_and_goes_on()
finally:
    server.kill()
