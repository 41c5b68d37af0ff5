#!/usr/bin/env python3
"""Runs README.md's Python blocks as one program, which has to print what its text blocks show."""
import re
import subprocess
import sys
from pathlib import Path

from harness import PORT, running_server

README = (Path(__file__).resolve().parent.parent / "README.md").read_text(encoding="utf-8")


def blocks(language):
    return "".join(re.findall(rf"^```{language}\n(.*?)^```$", README, re.DOTALL | re.MULTILINE))


with running_server():
    program = blocks("python").replace("9000", str(PORT))
    printed = subprocess.check_output([sys.executable, "-c", program], text=True, timeout=20)
    assert printed and printed == blocks("text"), printed
