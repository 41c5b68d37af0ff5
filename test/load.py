#!/usr/bin/env python3
"""Runs the built server over real sockets, at the largest sizes that it allows."""
import math
import os
import socket
import subprocess
from concurrent.futures import ThreadPoolExecutor
from decimal import ROUND_HALF_UP, Decimal

PORT = int(os.environ["PORT"])


class Caller:
    def __init__(self):
        self.socket = socket.create_connection(("127.0.0.1", PORT), timeout=60)
        self.lines = self.socket.makefile("r")

    def send(self, lines):
        self.socket.sendall("".join(line + "\n" for line in lines).encode())

    def read(self):
        return self.lines.readline().split()

    def ask_all(self, lines):
        """Sends all the lines before it reads any reply."""
        self.send(lines)
        return [self.read() for _ in lines]

    def seek(self, name, terms, formula):
        [reply] = self.ask_all([f"seek {name} {terms}"])
        while reply[0] == "try":
            [reply] = self.ask_all([f"value {name} {reply[2]} {formula(float(reply[3]))!r}"])
        assert reply[0] == "found", reply
        fields = dict(word.split("=") for word in reply[2:])
        return float(fields["input"])


def many_callers_nest_at_once():
    def fourth_power(n):
        caller = Caller()
        limits = "start=1 low=0 high=1e12"

        def root(name, x):
            return caller.seek(name, f"target={x!r} {limits} tolerance={1e-12 * (x + 1)!r}", lambda r: r * r)

        answer = caller.seek("a", f"target={n} {limits}", lambda x: root("a/b", root("a/b", x)))
        assert math.isclose(answer, n**4, rel_tol=1e-5), (n, answer)

    with ThreadPoolExecutor(50) as pool:
        list(pool.map(fourth_power, range(2, 52)))


def longest_searches_fill_a_connection():
    caller = Caller()
    terms = "target=0 start=1 low=-1e308 high=1e308 evaluations=1000"
    replies = caller.ask_all([f"seek s{i} {terms}" for i in range(1000)])
    for _ in range(1000):
        assert all(reply[0] == "try" and abs(float(reply[3])) <= 1e308 for reply in replies)
        replies = caller.ask_all([f"value {name} {ticket} {2 + math.sin(float(x))!r}" for _, name, ticket, x in replies])
    assert all(reply[2] == "no_crossing" and reply[-1] == "evaluations=1000" for reply in replies)


def longest_searches_in_cents_fill_a_connection():
    """Errors hide many crossings, so that none is between steps, and each is looked at every time."""
    def result(x):
        assert abs(float(x)) <= 1e13 and len(x.partition(".")[2]) <= 2, x
        return [1, "nan", -1, "nan"][round(float(x) * 100) % 4]

    caller = Caller()
    terms = "target=0 start=1 low=-1e13 high=1e13 step=0.01 prefer=lowest evaluations=1000"
    replies = caller.ask_all([f"seek s{i} {terms}" for i in range(1000)])
    for _ in range(1000):
        assert all(reply[0] == "try" for reply in replies)
        replies = caller.ask_all([f"value {name} {ticket} {result(x)}" for _, name, ticket, x in replies])
    assert all(reply[0] == "failed" and reply[-1] == "evaluations=1000" for reply in replies)


def answers_are_settled_among_the_most_steps():
    caller = Caller()
    terms = "target=0 start=1e15 low=-1e15 high=1e15 step=1 prefer=lowest"
    firsts = {f"s{i}": (i - 500) * 1_999_999_999_999 for i in range(1000)}
    replies = caller.ask_all([f"seek {name} {terms}" for name in firsts])
    while replies:
        for _, name, *rest in (reply for reply in replies if reply[0] != "try"):
            assert rest[:2] == [f"input={firsts[name]}", "value=0"] and rest[3] == "settled=yes", rest
        tries = [reply for reply in replies if reply[0] == "try"]
        replies = caller.ask_all([f"value {name} {ticket} {max(0, firsts[name] - int(x))}" for _, name, ticket, x in tries])


def longest_searches_are_rounded_on_their_last_evaluation():
    """Each meets the target on its 999th evaluation. Python's decimals say what it rounds to."""
    def answer_all(tries, value):
        return caller.ask_all([f"value {name} {ticket} {value}" for _, name, ticket, _ in tries])

    caller = Caller()
    terms = "target=0 low=-1e6 high=1e6 evaluations=1000"
    replies = caller.ask_all([f"seek s{i} {terms} start={i / 7} decimals={i % 10}" for i in range(100)])
    tried = [set() for _ in replies]
    for _ in range(998):
        for inputs, reply in zip(tried, replies):
            inputs.add(float(reply[3]))
        replies = answer_all(replies, 1)

    for i, (reply, ending) in enumerate(zip(replies, answer_all(replies, 0))):
        full = reply[3]
        short = float(Decimal(full).quantize(Decimal(10) ** -(i % 10), ROUND_HALF_UP))
        if short == float(full):
            expected = f"input={full} value=0 evaluations=999 rounded=yes"
        elif short in tried[i]:
            expected = f"input={full} value=0 evaluations=999 rounded=no"
        else:
            assert ending[0] == "try" and float(ending[3]) == short, (reply, ending)
            expected = f"input={ending[3]} value=0 evaluations=1000 rounded=yes"
            [ending] = answer_all([ending], 0)
        assert " ".join(ending) == f"found s{i} {expected}", (reply, ending)


def check_cells_are_solved_despite_the_longest_errors():
    """Each starts from almost zero, and its first result is a cell's error that fills a whole line."""
    caller = Caller()
    bottoms = {f"s{i}": (1999 + 731 * i) / 100 for i in range(1000)}
    replies = caller.ask_all([f"seek {name} target=0 start=1e-300 low=0 high=1e308" for name in bottoms])
    replies = caller.ask_all([f"value {name} {ticket} #N/A ".ljust(2048, "0") for _, name, ticket, _ in replies])
    while replies:
        for word, name, *rest in (reply for reply in replies if reply[0] != "try"):
            assert word == "found" and round(float(rest[0].removeprefix("input=")), 2) == bottoms[name], rest
        tries = [reply for reply in replies if reply[0] == "try"]
        replies = caller.ask_all([f"value {name} {ticket} {abs(round(float(x), 2) - bottoms[name])}" for _, name, ticket, x in tries])


def deepest_stacks_end_with_diagnoses():
    caller = Caller()
    terms = "target=0 start=1 low=0 high=2"
    for depth in range(16):
        replies = caller.ask_all([f"seek {i:0994}{'/n' * depth} {terms}" for i in range(1000)])
        assert all(reply[0] == "try" for reply in replies)
    assert caller.ask_all([f"seek extra {terms}"]) == [["refused", "extra", "busy"]]

    caller.socket.shutdown(socket.SHUT_WR)
    *endings, last = [line.split() for line in caller.lines]
    assert len({ending[1] for ending in endings}) == len(endings) == 16000
    assert all(ending[2] == "disconnected" for ending in endings) and last == ["bye", "disconnected"]


def shutdown_gives_a_diagnosis(server):
    caller = Caller()
    caller.ask_all(["seek a target=0 start=1 low=0 high=2"])
    server.terminate()
    assert caller.lines.read() == "failed a shutdown evaluations=0\nbye shutdown\n"
    assert server.wait(10) == 0


server = subprocess.Popen([os.environ["PROGRAM"], "--listen", f"127.0.0.1:{PORT}"], stdout=subprocess.PIPE)
try:
    assert server.stdout.readline().startswith(b"listening on")
    many_callers_nest_at_once()
    longest_searches_fill_a_connection()
    longest_searches_in_cents_fill_a_connection()
    answers_are_settled_among_the_most_steps()
    longest_searches_are_rounded_on_their_last_evaluation()
    check_cells_are_solved_despite_the_longest_errors()
    deepest_stacks_end_with_diagnoses()
    shutdown_gives_a_diagnosis(server)
finally:
    server.kill()
