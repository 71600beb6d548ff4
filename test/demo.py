#!/usr/bin/env -S python3 -B
"""Runs each `console` example in README.md, and expects the replies that it shows.

The server is killed after each one, so the next also shows that nothing was lost."""
import re
from itertools import groupby
from pathlib import Path

from harness import CAPTAIN, Server

PROJECT = Path(__file__).resolve().parent.parent
README = (PROJECT / "README.md").read_text()
TOKENS = {"captain": CAPTAIN, "finn": "0123456789abcdef-finn"}


def run(server, user, redirection):
    """Does what the shell would for `<<END`, `< file` or `< file | uniq`."""
    if redirection.startswith("<<END"):
        return server.session(TOKENS[user], redirection.splitlines()[1:-1])
    _, file, *pipe = redirection.split()
    replies = server.session(TOKENS[user], (PROJECT / file).read_text().splitlines())
    return [reply for reply, _ in groupby(replies)] if pipe == ["|", "uniq"] else replies


examples = re.findall(r"^console \$(\w+) ([^`]*)```\n```text\n([^`]*)```", README, re.MULTILINE)
assert len(examples) == README.count("\nconsole $") > 0, "an example doesn't show its replies"

with Server(CAST_TOKENS=f"finn:{TOKENS['finn']}") as server:
    for user, redirection, shown in examples:
        replies = run(server, user, redirection)
        assert replies == shown.splitlines(), "\n".join([redirection, *replies])
        server.kill_and_restart()
