#!/usr/bin/env python3
"""Runs the built server over real sockets, at the largest sizes that it allows."""
import math
from concurrent.futures import ThreadPoolExecutor
from decimal import ROUND_HALF_UP, Decimal

from harness import Caller, input_found, is_try, running_server


def many_callers_nest_at_once():
    def fourth_power(n):
        caller = Caller()

        def solve(name, terms, formula):
            first = caller.ask(f"seek {name} {terms} start=1 low=0 high=1e12")
            return input_found(caller.finish([first], lambda _, x: formula(float(x)))[name])

        def root(x):
            return solve("a/b", f"target={x} tolerance={1e-12 * (x + 1)}", lambda r: r * r)

        answer = solve("a", f"target={n}", lambda x: root(root(x)))
        assert math.isclose(answer, n**4, rel_tol=1e-5), (n, answer)

    with ThreadPoolExecutor(50) as pool:
        list(pool.map(fourth_power, range(2, 52)))


def fill_with_longest_searches(terms, formula):
    """Returns the endings of a thousand searches, each of which has to make a thousand tries."""
    caller = Caller()
    replies = caller.ask_all([f"seek s{i} {terms} evaluations=1000" for i in range(1000)])
    for _ in range(1000):
        replies = caller.answer(replies, formula)
    assert all(reply.startswith("failed ") and reply.endswith(" evaluations=1000") for reply in replies)
    return replies


def longest_searches_fill_a_connection():
    def wave(_, x):
        assert abs(float(x)) <= 1e308, x
        return 2 + math.sin(float(x))

    endings = fill_with_longest_searches("target=0 start=1 low=-1e308 high=1e308", wave)
    assert all(ending.split()[2] == "no_crossing" for ending in endings)


def longest_searches_in_cents_fill_a_connection():
    """Errors hide many crossings, so that none is between steps, and each is looked at every time."""
    def stripes(_, x):
        assert abs(float(x)) <= 1e13 and len(x.partition(".")[2]) <= 2, x
        return [1, "nan", -1, "nan"][round(float(x) * 100) % 4]

    fill_with_longest_searches("target=0 start=1 low=-1e13 high=1e13 step=0.01 prefer=lowest", stripes)


def answers_are_settled_among_the_most_steps():
    caller = Caller()
    terms = "target=0 start=1e15 low=-1e15 high=1e15 step=1 prefer=lowest"
    firsts = {f"s{i}": (i - 500) * 1_999_999_999_999 for i in range(1000)}
    tries = caller.ask_all([f"seek {name} {terms}" for name in firsts])
    endings = caller.finish(tries, lambda name, x: max(0, firsts[name] - int(x)))
    for name, first in firsts.items():
        ending = endings[name]
        assert ending.startswith(f"found {name} input={first} value=0 ") and ending.endswith(" settled=yes"), ending


def longest_searches_are_rounded_on_their_last_evaluation():
    """Each meets the target on its 999th evaluation. Python's decimals say what it rounds to."""
    missed = set()

    def miss(name, x):
        missed.add((name, float(x)))
        return 1

    def meet(_name, _x):
        return 0

    caller = Caller()
    terms = "target=0 low=-1e6 high=1e6 evaluations=1000"
    tries = caller.ask_all([f"seek s{i} {terms} start={i / 7} decimals={i % 10}" for i in range(100)])
    for _ in range(998):
        tries = caller.answer(tries, miss)

    for i, (last_try, reply) in enumerate(zip(tries, caller.answer(tries, meet))):
        full = last_try.split()[3]
        short = float(Decimal(full).quantize(Decimal(10) ** -(i % 10), ROUND_HALF_UP))
        if short == float(full):
            expected = f"input={full} value=0 evaluations=999 rounded=yes"
        elif (f"s{i}", short) in missed:
            expected = f"input={full} value=0 evaluations=999 rounded=no"
        else:
            assert is_try(reply) and float(reply.split()[3]) == short, (last_try, reply)
            expected = f"input={reply.split()[3]} value=0 evaluations=1000 rounded=yes"
            [reply] = caller.answer([reply], meet)
        assert reply == f"found s{i} {expected}", (last_try, reply)


def check_cells_are_solved_despite_the_longest_errors():
    """Each starts from almost zero, and its first result is a cell's error that fills a whole line."""
    caller = Caller()
    bottoms = {f"s{i}": (1999 + 731 * i) / 100 for i in range(1000)}
    tries = caller.ask_all([f"seek {name} target=0 start=1e-300 low=0 high=1e308" for name in bottoms])
    errors = [f"value {name} {ticket} #N/A ".ljust(2048, "0") for _, name, ticket, _ in map(str.split, tries)]
    endings = caller.finish(caller.ask_all(errors), lambda name, x: abs(round(float(x), 2) - bottoms[name]))
    for name, bottom in bottoms.items():
        assert round(input_found(endings[name]), 2) == bottom, endings[name]


def deepest_stacks_end_with_diagnoses():
    caller = Caller()
    terms = "target=0 start=1 low=0 high=2"
    for depth in range(16):
        replies = caller.ask_all([f"seek {i:0994}{'/n' * depth} {terms}" for i in range(1000)])
        assert all(map(is_try, replies))
    assert caller.ask(f"seek extra {terms}") == "refused extra busy"

    *endings, last = caller.hang_up()
    assert len({ending.split()[1] for ending in endings}) == len(endings) == 16000
    assert all(ending.split()[2] == "disconnected" for ending in endings) and last == "bye disconnected"


def shutdown_gives_a_diagnosis(server):
    caller = Caller()
    caller.ask("seek a target=0 start=1 low=0 high=2")
    server.terminate()
    assert caller.read_to_end() == ["failed a shutdown evaluations=0", "bye shutdown"]
    assert server.wait(10) == 0


with running_server() as server:
    many_callers_nest_at_once()
    longest_searches_fill_a_connection()
    longest_searches_in_cents_fill_a_connection()
    answers_are_settled_among_the_most_steps()
    longest_searches_are_rounded_on_their_last_evaluation()
    check_cells_are_solved_despite_the_longest_errors()
    deepest_stacks_end_with_diagnoses()
    shutdown_gives_a_diagnosis(server)
