#!/usr/bin/env python3
"""Gives one performer a very long sheet, which mustn't make their other lines costly."""
import os
import socket
import subprocess
import threading
import time

DUTIES, CAPTAIN, SAM = 2000, "0123456789abcdef-kim", "0123456789abcdef-sam"
PORT = int(os.environ["PORT"])


def session(token, lines, seconds=15):
    """Returns the replies, which all have to come in that time."""
    script = "\n".join([f"LOGIN {token}", *lines, "QUIT\n"]).encode()
    deadline, replies = time.monotonic() + seconds, []
    with socket.create_connection(("127.0.0.1", PORT), timeout=seconds) as connection:
        threading.Thread(target=connection.sendall, args=[script], daemon=True).start()
        for reply in connection.makefile():
            assert time.monotonic() < deadline, "the server is still busy"
            replies.append(reply.rstrip())
    return replies


def evening():
    yield from ["PERFORMER ann", "PERFORMER sam", "KNOWS sam TRACK ann", "SCENE ball"]
    yield from ["PLACE left", "COSTUME coat 0:10 0:05"]
    for duty in range(DUTIES):
        minute, second = divmod(duty * 10, 60)
        span = f"{minute}:{second:02}-{minute}:{second + 5:02}"
        yield f"LINE d{duty} ball {span} essential ann coat left left {'x' * 500}"
    yield from ["OUT ann", "PROPOSE", "PUBLISH 1"]


with subprocess.Popen(
    [os.environ["PROGRAM"], "--listen", f"127.0.0.1:{PORT}"],
    env=dict(os.environ, CAPTAIN_TOKENS=f"kim:{CAPTAIN}", CAST_TOKENS=f"sam:{SAM}"),
    stdout=subprocess.PIPE,
) as server:
    try:
        server.stdout.readline()
        assert session(CAPTAIN, evening(), seconds=120)[-1] == "OK published: 1, with sheets for sam"
        sheet = session(SAM, [])
        assert len(sheet) == DUTIES + 1 and sheet[-1] == "OK sam, first-night: plan 1"

        # Only SHEET may cost as much as the sheet, since it's answered with one.
        denied = ["ERR denied a performer can only send SHEET or QUIT"]
        for line, reply in [("SHEET ann", denied), ("?", denied), ("# a comment", []), ("", [])]:
            assert session(SAM, [line] * 100_000 + ["SHEET"]) == sheet + reply * 100_000 + sheet
    finally:
        server.terminate()
assert server.returncode == 0
