#!/usr/bin/env python3
"""Gives one performer a very long sheet, which mustn't make their other lines costly."""
import os
import socket
import subprocess

DUTIES, CAPTAIN, SAM = 2000, "0123456789abcdef-kim", "0123456789abcdef-sam"
PORT = int(os.environ["PORT"])


def session(token, lines):
    """Returns the replies, and fails if the server is silent for 15 seconds."""
    with socket.create_connection(("127.0.0.1", PORT), timeout=15) as connection:
        connection.sendall("\n".join([f"LOGIN {token}", *lines, "QUIT\n"]).encode())
        return connection.makefile().read().splitlines()


def evening():
    yield from ["PERFORMER ann", "PERFORMER sam", "KNOWS sam TRACK ann", "SCENE ball"]
    yield from ["PLACE left", "COSTUME coat 0:10 0:05"]
    for duty in range(DUTIES):
        minute, second = divmod(duty * 10, 60)
        span = f"{minute}:{second:02}-{minute}:{second + 5:02}"
        yield f"LINE d{duty} ball {span} essential ann coat left left {'x' * 500}"
    yield from ["OUT ann", "PROPOSE", "PUBLISH 1"]


with subprocess.Popen(
    [os.environ["PROGRAM"], "--listen", f"127.0.0.1:{PORT}"],
    env=dict(os.environ, CAPTAIN_TOKENS=f"kim:{CAPTAIN}", CAST_TOKENS=f"sam:{SAM}"),
    stdout=subprocess.PIPE,
) as server:
    try:
        server.stdout.readline()
        assert session(CAPTAIN, evening())[-1] == "OK published: 1, with sheets for sam"
        sheet = session(SAM, [])
        assert len(sheet) == DUTIES + 1 and sheet[-1] == "OK sam, first-night: plan 1"
        assert session(SAM, [""] * 100_000) == sheet
    finally:
        server.terminate()
assert server.returncode == 0
