#!/usr/bin/env python3
"""Fills the built server with strangers, who mustn't keep the company out."""
import os
import resource
import socket
import subprocess
import time

FILES, TOKEN = 128, "0123456789abcdef"
PORT = int(os.environ["PORT"])


def connect(opening):
    connection = socket.create_connection(("127.0.0.1", PORT), timeout=60)
    connection.sendall(opening)
    return connection


def captain_gets_in():
    # The listener gives a newcomer 5 seconds before it may lose its place.
    for _ in range(15):
        with connect(f"LOGIN {TOKEN}\n".encode()) as console:
            if console.makefile().readline() == "OK captain kim\n":
                return True
        time.sleep(1)
    return False


def check_crowd(opening):
    strangers = []
    for _ in range(FILES):
        strangers.append(connect(opening))
        time.sleep(0.005)  # The server reads each one before the next arrives.
    assert captain_gets_in(), f"strangers who send {opening[:20]} keep the captain out"
    for stranger in strangers:
        stranger.close()


with subprocess.Popen(
    [os.environ["PROGRAM"], "--listen", f"127.0.0.1:{PORT}"],
    env=dict(os.environ, CAPTAIN_TOKENS=f"kim:{TOKEN}"),
    stdout=subprocess.PIPE,
    preexec_fn=lambda: resource.setrlimit(resource.RLIMIT_NOFILE, (FILES, FILES)),
) as server:
    try:
        server.stdout.readline()
        with connect(f"LOGIN {TOKEN}\n".encode()) as console:
            replies = console.makefile()
            assert replies.readline() == "OK captain kim\n"
            for comments in [b"", b"\n", b" \r\n# a comment\n", b"#\n" * 10_000]:
                for rest in [b"", f"LOGIN {TOKEN}".encode(), b"LOGIN guess\n"]:
                    check_crowd(comments + rest)

            # Nobody who has signed in loses their place to make room.
            console.sendall(b"CAST\n")
            assert replies.readline() == "OK\n"
    finally:
        server.terminate()
assert server.returncode == 0
