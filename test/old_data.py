#!/usr/bin/env -S python3 -B
"""Opens data folders that older programs wrote."""
import shutil
import subprocess
from pathlib import Path

from harness import CAPTAIN, Server


def check(archive, lines, expected):
    shutil.rmtree("data", ignore_errors=True)
    path = Path(__file__).with_name(f"{archive}.tar.gz")
    subprocess.run(["tar", "xzf", path, "--no-same-owner"], check=True)
    with Server() as server:
        replies = server.session(CAPTAIN, lines)
    assert replies == expected.splitlines(), "\n".join(replies)


# This has the demo show, published with three out.
check("before-moments", ["STATUS", "SHEET finn", "TRACK ana", "WHO gangplank", "WHO swan", "PUBLISH 4"], """\
OK captain kim
  out: ana, bex, dev
  proposal: 4
  published: 4, with sheets for cleo, eli, finn, sam
OK friday
  COVER   2:10-2:30 prop gangplank (quay) for dev, right to right in sailor: Set it on the blue spikes
  SKIP    12:05-12:25 lift swan (ball): it goes to eli lifting cleo
OK finn, friday: plan 4
  0:00-2:00 entrance fishwife-1 (quay), left to left in oilskin: Lead the basket line
  8:00-8:10 line last-call (tavern), right to right in sailor: "Time, gentlemen!"
  12:05-12:25 lift swan (ball), lifted by finn, left to right in formal: On the key change
OK
  dev: is out
  finn
  sam: can't change oilskin to sailor and cross left to right (takes 1:25 of 0:10) after fishwife-1
OK proposal 4: ready
  finn lifting ana: ana is out
  eli lifting cleo
OK proposal 4: ready
OK published: 4, with sheets for cleo, eli, finn, sam
""")

# Ana and Cleo are out, and Bex's entrance was TO CUT and has been cut. That counts as chosen.
check("before-forced-cuts", ["IN ana cleo", "PROPOSE"], """\
OK captain kim
OK out: nobody
  s: 2 as usual, 1 cut
OK proposal 3: ready
""")
