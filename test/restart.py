#!/usr/bin/env python3
"""Restarts the built server. The other tests of tickets run on simulated random numbers."""
from harness import Caller, running_server, ticket_in


def earlier_tickets_are_ignored(earlier):
    """Returns the ticket that this connection was given."""
    caller = Caller(timeout=20)
    ticket = ticket_in(caller.ask("seek a target=0 start=7 low=0 high=9"), "a", 7)
    assert 0 < ticket < 10**15
    for other in earlier:
        assert caller.ask(f"value a {other} 0") == "ignored a"
    assert caller.ask(f"value a {ticket} 0") == "found a input=7 value=0 evaluations=1"
    return ticket


tickets = []
for _ in range(5):
    with running_server():
        for _ in range(10):
            tickets.append(earlier_tickets_are_ignored(tickets))
