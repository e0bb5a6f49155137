#!/usr/bin/env python3
"""Runs README.md's example in one shell, and compares each step's output with what's shown."""
import os
import pathlib
import re
import subprocess
import sys

sys.dont_write_bytecode = True
from harness import CONTROLLER, with_servers

README = pathlib.Path(__file__).resolve().parent.parent / "README.md"
END_OF_STEP = "<end of step>"


def unwrapped(text):
    return re.sub(r"\n *", "", text)


def main():
    steps = re.findall(r"```sh\n(.*?)```\n(?:```json\n(.*?)```)?", README.read_text("utf-8"), re.DOTALL)
    assert len(steps) > 1, "the example wasn't found"

    script = "".join(f"{commands}printf '{END_OF_STEP}'\n" for commands, _ in steps)
    settings = {**os.environ, "ADMIN_TOKEN": CONTROLLER}
    output = subprocess.run(["sh", "-ec", script], env=settings, stdout=subprocess.PIPE, text=True, check=True)
    for (commands, shown), printed in zip(steps, output.stdout.split(END_OF_STEP)):
        assert unwrapped(printed) == unwrapped(shown), (commands, printed)


with_servers(main, limit=None)
