#!/usr/bin/env python3
"""Runs the largest shows that the book holds through the built server."""
import os
import random
import socket
import subprocess
import time
from concurrent.futures import ThreadPoolExecutor

PERFORMERS, DUTIES, TOKEN = 100, 2000, "0123456789abcdef"
NOTE = "x" * 500


def performer(number):
    return f"p{number % PERFORMERS:031}"


def clock(seconds):
    return f"{seconds // 60}:{seconds % 60:02}"


def company():
    """Everyone knows every track, so the search has the most to try."""
    for one in range(PERFORMERS):
        yield f"PERFORMER {performer(one)}"
    for one in range(PERFORMERS):
        for other in range(PERFORMERS):
            yield f"KNOWS {performer(one)} TRACK {performer(other)}"


def book(rng, lifts):
    """Everyone is on in every scene."""
    yield from company()
    for place in range(50):
        yield f"PLACE w{place}"
        for other in range(place):
            yield f"CROSSING w{place} w{other} 0:{rng.randrange(10, 40)}"
    for costume in range(1000):
        yield f"COSTUME c{costume} 0:{rng.randrange(10, 40)} 0:10"
    for scene in range(200):
        yield f"SCENE s{scene} {NOTE}"

    width = 2 if lifts else 1
    for duty in range(DUTIES):
        scene = duty * width // PERFORMERS
        cast = [performer(duty * width + position) for position in range(width)]
        parts = [f"{name} c{rng.randrange(1000)} w{rng.randrange(50)} w{rng.randrange(50)}" for name in cast]
        span = f"{clock(scene * 200)}-{clock(scene * 200 + 100)}"
        need = "essential" if duty % 2 and not lifts else "optional"
        yield f"{'LIFT' if lifts else 'LINE'} d{duty} s{scene} {span} {need} {' '.join(parts)} {NOTE}"
        if lifts:
            yield f"CLEAR d{duty} {' '.join(cast)}"
            for _ in range(99 if scene == 0 else 2):
                yield f"CLEAR d{duty} {' '.join(map(performer, rng.sample(range(PERFORMERS), 2)))}"


def evening(send, lifts):
    for line in book(random.Random(1), lifts):
        send(line)
    assert send("PROPOSE")[-1] == "OK proposal 1: ready\n"

    # With half of the company out, there are just enough left for the essential duties.
    half = [performer(one) for one in range(PERFORMERS // 2)]
    send(f"OUT {' '.join(half)}")
    assert "UNCOVERED" not in send("PROPOSE")[-1]
    for line in ["REVIEW", "REVIEW s0", "WHO d0", "CAST", f"TRACK {half[0]}", "CUT d0", "UNDO d0"]:
        send(line)

    # A cast can be tried and taken back.
    before = [send(f"REVIEW s{scene}")[:-1] for scene in range(40)]
    cast = next(line for line in send("WHO d1")[:-1] if "is out" not in line).split(":")[0]
    send(f"GIVE d1 {cast.replace('lifting', '')}")
    send("UNDO d1")
    assert [send(f"REVIEW s{scene}")[:-1] for scene in range(40)] == before

    # With one out, each scene has to lose one duty.
    send(f"IN {' '.join(half[1:])}")
    send("PROPOSE")
    cuts = [line.split()[4][:-1] for scene in range(40) for line in send(f"REVIEW s{scene}")
            if line.startswith("  TO CUT")]
    assert len(cuts) == (40 if lifts else 20), cuts
    for duty in cuts:
        verdict = send(f"CUT {duty}")[-1]
    send(f"PUBLISH {verdict.split()[2][:-1]}")
    for one in range(PERFORMERS):
        send(f"SHEET {performer(one)}")

    # Everyone knows the leaver's track, but nobody is cleared to lift with the newcomer.
    track = send(f"TRACK {half[0]}")
    send(f"REPLACE {half[0]} newcomer")
    assert send("TRACK newcomer") == track
    assert not any(half[0] in line for line in send("CAST"))
    assert send("PROPOSE")[-1].endswith("40 TO CUT\n" if lifts else "ready\n")
    send("NIGHT next")


def converse(stream, script):
    slowest = {}

    def send(line):
        began = time.monotonic()
        stream.write(line + "\n")
        stream.flush()
        lines = [stream.readline()]
        while lines[-1].startswith(" "):
            lines.append(stream.readline())
        assert lines[-1].startswith("OK"), (line, lines[-1])
        verb = line.split()[0]
        slowest[verb] = max(slowest.get(verb, 0), round(time.monotonic() - began, 3))
        return lines

    send(f"LOGIN {TOKEN}")
    script(send)
    print("slowest, in seconds:", slowest)
    assert max(slowest.values()) < 15


def run(port, script):
    """Gives the script a function that sends a line to a new server, and returns the reply."""
    environment = dict(os.environ, CAPTAIN_TOKENS=f"kim:{TOKEN}", DATA=f"data-{port}")
    command = [os.environ["PROGRAM"], "--listen", f"127.0.0.1:{port}"]
    with subprocess.Popen(command, env=environment, stdout=subprocess.PIPE) as server:
        try:
            server.stdout.readline()
            with socket.create_connection(("127.0.0.1", port), timeout=60) as connection:
                converse(connection.makefile("rw"), script)
        finally:
            server.terminate()
    assert server.returncode == 0


if __name__ == "__main__":
    def run_evening(lifts):
        run(int(os.environ["PORT"]) + lifts, lambda send: evening(send, lifts))

    # Most of the time goes in waiting for the disk, so the two shows run side by side.
    with ThreadPoolExecutor() as pool:
        list(pool.map(run_evening, [False, True]))
