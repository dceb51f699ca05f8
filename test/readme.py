#!/usr/bin/env python3
# Runs the example in README.md, and compares its last reply with the one that's shown there.
import json
import os
import pathlib
import re
import subprocess

from service import ADMIN, running_server


# Whether `shown` is `reply`, with some members of its objects left out.
def abridges(shown, reply):
    if isinstance(shown, dict):
        return all(key in reply and abridges(shown[key], reply[key]) for key in shown)
    if isinstance(shown, list):
        return len(shown) == len(reply) and all(map(abridges, shown, reply))
    return shown == reply


readme = (pathlib.Path(__file__).parent.parent / "README.md").read_text()

# The first block starts the server.
_, example, shown, *_ = re.findall(r"```\w+\n(.*?)```", readme, re.DOTALL)
with running_server():
    printed = subprocess.check_output(["sh", "-ec", example], env={**os.environ, "ADMIN_TOKEN": ADMIN})

replies = [json.loads(line) for line in printed.splitlines() if line]
assert not any("error" in reply for reply in replies), replies
assert abridges(json.loads(shown), replies[-1]), replies[-1]
