#!/usr/bin/env python3
"""Fills every quota of one connection at once, which has to fit in its limit on memory.

It takes about six minutes. After `stet build`, run `PROGRAM=tmp/main PORT=9000 slow/quotas.py`.
"""
import sys
from pathlib import Path

sys.path.insert(0, str(Path(__file__).resolve().parent.parent / "test"))
from harness import Caller, is_try, running_server

TERMS = "target=0 start=1 low=0 high=9 evaluations=1000"


def every_quota_fits():
    caller = Caller()
    for depth in range(16):
        tries = caller.ask_all([f"seek {i:0994}{'/n' * depth} {TERMS}" for i in range(1000)])
        for _ in range(999):
            tries = caller.answer(tries, lambda name, x: None)
        assert all(map(is_try, tries))

    *endings, last = caller.hang_up()
    assert len(set(endings)) == 16000 and last == "bye disconnected"
    assert all(ending.endswith(" disconnected evaluations=999") for ending in endings)


with running_server():
    every_quota_fits()
