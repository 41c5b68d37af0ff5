#!/usr/bin/env python3
"""Fills the built server, which is given few file descriptors so that it has few slots."""
import time

from harness import Caller, is_try, running_server, ticket_in

FILES = 128
TERMS = "target=0 start=1 low=0 high=2"


def fill():
    """Opens a search on one connection after another, and returns those that got in, with their tickets."""
    callers = []
    for _ in range(FILES):
        # No slot is freed while a caller is reading, so one that was made to wait would time out.
        caller = Caller(timeout=20)
        reply = caller.ask(f"seek a {TERMS}")
        if not is_try(reply):
            assert reply == "bye server_full" and caller.read_to_end() == [], reply
            return callers
        callers.append((caller, ticket_in(reply, "a", 1)))
    raise AssertionError("the server never filled up")


def a_full_server_says_so_and_goes_on():
    callers = fill()
    assert len(callers) >= FILES // 2
    assert Caller(timeout=20).read_to_end() == ["bye server_full"]

    for caller, outer in callers:
        inner = ticket_in(caller.ask(f"seek a/b {TERMS}"), "a/b", 1)
        assert caller.ask(f"value a/b {inner} 0") == "found a/b input=1 value=0 evaluations=1"
        assert caller.ask(f"value a {outer} 0") == "found a input=1 value=0 evaluations=1"

    callers[-1][0].close()
    deadline = time.monotonic() + 20
    while (reply := Caller(timeout=20).ask("ping")) != "pong":
        assert reply == "bye server_full" and time.monotonic() < deadline, reply
        time.sleep(0.1)


with running_server(max_files=FILES):
    a_full_server_says_so_and_goes_on()
