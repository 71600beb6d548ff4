#!/usr/bin/env -S python3 -B
"""Fills the built server with strangers, who mustn't keep the company out."""
import time

from harness import CAPTAIN, Server

FILES = 128


def captain_gets_in(server):
    # The listener gives a newcomer 5 seconds before it may lose its place.
    for _ in range(15):
        with server.connect(f"LOGIN {CAPTAIN}\n".encode()) as console:
            if console.makefile().readline() == "OK captain kim\n":
                return True
        time.sleep(1)
    return False


def check_crowd(server, opening):
    strangers = []
    for _ in range(FILES):
        strangers.append(server.connect(opening))
        time.sleep(0.005)  # The server reads each one before the next arrives.
    assert captain_gets_in(server), f"strangers who send {opening[:20]} keep the captain out"
    for stranger in strangers:
        stranger.close()


with Server(max_files=FILES) as server, server.console() as send:
    for comments in [b"", b"\n", b" \r\n# a comment\n", b"#\n" * 10_000]:
        for rest in [b"", f"LOGIN {CAPTAIN}".encode(), b"LOGIN guess\n"]:
            check_crowd(server, comments + rest)

    # Nobody who has signed in loses their place to make room.
    assert send("CAST") == ["OK\n"]
