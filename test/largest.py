#!/usr/bin/env -S python3 -B
"""Runs the largest shows that the book holds through the built server."""
import random
from concurrent.futures import ThreadPoolExecutor

from full_book import DUTIES, NOTE, PERFORMERS, clock, company, cut_and_publish, performer
from harness import PORT, Server


def book(rng, lifts):
    """Everyone is on in every scene."""
    yield from company()
    for place in range(50):
        yield f"PLACE w{place}"
        for other in range(place):
            yield f"CROSSING w{place} w{other} 0:{rng.randrange(10, 40)}"
    for costume in range(1000):
        yield f"COSTUME c{costume} 0:{rng.randrange(10, 40)} 0:10"
    for scene in range(200):
        yield f"SCENE s{scene} {NOTE}"

    width = 2 if lifts else 1
    for duty in range(DUTIES):
        scene = duty * width // PERFORMERS
        cast = [performer(duty * width + position) for position in range(width)]
        parts = [f"{name} c{rng.randrange(1000)} w{rng.randrange(50)} w{rng.randrange(50)}" for name in cast]
        span = f"{clock(scene * 200)}-{clock(scene * 200 + 100)}"
        need = "essential" if duty % 2 and not lifts else "optional"
        yield f"{'LIFT' if lifts else 'LINE'} d{duty} s{scene} {span} {need} {' '.join(parts)} {NOTE}"
        if lifts:
            yield f"CLEAR d{duty} {' '.join(cast)}"
            for _ in range(99 if scene == 0 else 2):
                yield f"CLEAR d{duty} {' '.join(map(performer, rng.sample(range(PERFORMERS), 2)))}"


def evening(send, lifts):
    for line in book(random.Random(1), lifts):
        send(line)
    assert send("PROPOSE")[-1] == "OK proposal 1: ready\n"

    # With half of the company out, there are just enough left for the essential duties.
    half = [performer(one) for one in range(PERFORMERS // 2)]
    send(f"OUT {' '.join(half)}")
    assert "UNCOVERED" not in send("PROPOSE")[-1]
    for line in ["REVIEW", "REVIEW s0", "WHO d0", "CAST", f"TRACK {half[0]}", "CUT d0", "UNDO d0"]:
        send(line)

    # A cast can be tried and taken back.
    before = [send(f"REVIEW s{scene}")[:-1] for scene in range(40)]
    cast = next(line for line in send("WHO d1")[:-1] if "is out" not in line).split(":")[0]
    send(f"GIVE d1 {cast.replace('lifting', '')}")
    send("UNDO d1")
    assert [send(f"REVIEW s{scene}")[:-1] for scene in range(40)] == before

    # With one out, each scene has to lose one duty.
    send(f"IN {' '.join(half[1:])}")
    send("PROPOSE")
    cut_and_publish(send, scenes=40, expected_cuts=40 if lifts else 20)

    # Everyone knows the leaver's track, but nobody is cleared to lift with the newcomer.
    track = send(f"TRACK {half[0]}")
    send(f"REPLACE {half[0]} newcomer")
    assert send("TRACK newcomer") == track
    assert not any(half[0] in line for line in send("CAST"))
    assert send("PROPOSE")[-1].endswith("40 TO CUT\n" if lifts else "ready\n")
    send("NIGHT next")


def run(lifts):
    port = PORT + lifts
    with Server(port, DATA=f"data-{port}") as server, server.console() as send:
        evening(send, lifts)


# Most of the time goes in waiting for the disk, so the two shows run side by side.
with ThreadPoolExecutor() as pool:
    list(pool.map(run, [False, True]))
