#!/usr/bin/env -S python3 -B
"""Runs a full book that's mostly moments through the built server."""
from full_book import NOTE, PERFORMERS, clock, company, cut_and_publish, performer
from harness import Server

SCENES = 5


def book():
    """Everyone has an optional entrance in each scene, and three moments in it. Half of the lines
    are essential, so those need half of the company to be on."""
    yield from company()
    yield "PLACE wing"
    yield "COSTUME coat 0:10 0:10"
    for scene in range(SCENES):
        def when(start, end):
            return f"s{scene} {clock(scene * 200 + start)}-{clock(scene * 200 + end)}"

        yield f"SCENE s{scene}"
        for one in range(PERFORMERS):
            name, tag = performer(one), f"{scene}-{one}"
            need = "essential" if one % 2 else "optional"
            pair = f"{name} {performer(one ^ 1)}"
            yield f"ENTRANCE e{tag} {when(0, 100)} optional {name} coat wing wing {NOTE}"
            yield f"MOMENT LINE l{tag} {when(0, 10)} {need} {name} {NOTE}"
            yield f"MOMENT PROP p{tag} {when(10, 20)} optional {name} {NOTE}"
            start = 20 + one % 2 * 10
            yield f"MOMENT LIFT t{tag} {when(start, start + 10)} optional {pair} {NOTE}"
            yield f"CLEAR t{tag} {pair}"
            for other in range(1, PERFORMERS if tag == "0-0" else 3):
                yield f"CLEAR t{tag} {name} {performer(one + other)}"


def evening(send):
    for line in book():
        send(line)
    assert send("PROPOSE")[-1] == "OK proposal 1: ready\n"

    half = [performer(one) for one in range(PERFORMERS // 2)]
    send(f"OUT {' '.join(half)}")
    assert "UNCOVERED" not in send("PROPOSE")[-1]
    for line in ["REVIEW s0", "WHO l0-0", "WHO t0-0", f"TRACK {half[0]}", "CUT e0-99", "UNDO e0-99",
                 f"GIVE p0-0 {performer(99)}", "UNDO p0-0"]:
        send(line)

    # Everyone who's back has their own entrances and moments again.
    send(f"IN {' '.join(half)}")
    assert send("PROPOSE")[:-1] == [f"  s{scene}: 400 as usual\n" for scene in range(SCENES)]

    # With one out, each scene loses their entrance, their line, their prop and two lifts.
    send(f"OUT {half[0]}")
    send("PROPOSE")
    cut_and_publish(send, SCENES, expected_cuts=5 * SCENES)

    # A newcomer has all of those back but the lifts, which they aren't cleared for.
    send(f"REPLACE {half[0]} newcomer")
    assert send("PROPOSE")[:-1] == [f"  s{scene}: 398 as usual, 2 TO CUT\n" for scene in range(SCENES)]


with Server() as server, server.console() as send:
    evening(send)
