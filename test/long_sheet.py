#!/usr/bin/env -S python3 -B
"""Gives one performer a very long sheet, which mustn't make their other lines costly."""
from full_book import DUTIES, NOTE, clock
from harness import CAPTAIN, Server

SAM = "0123456789abcdef-sam"


def evening():
    yield from ["PERFORMER ann", "PERFORMER sam", "KNOWS sam TRACK ann", "SCENE ball"]
    yield from ["PLACE left", "COSTUME coat 0:10 0:05"]
    for duty in range(DUTIES):
        span = f"{clock(duty * 10)}-{clock(duty * 10 + 5)}"
        yield f"LINE d{duty} ball {span} essential ann coat left left {NOTE}"
    yield from ["OUT ann", "PROPOSE", "PUBLISH 1"]


with Server(CAST_TOKENS=f"sam:{SAM}") as server:
    assert server.session(CAPTAIN, evening(), seconds=120)[-1] == "OK published: 1, with sheets for sam"
    sheet = server.session(SAM, [])
    assert len(sheet) == DUTIES + 1 and sheet[-1] == "OK sam, first-night: plan 1"

    # Only SHEET may cost as much as the sheet, since it's answered with one.
    denied = ["ERR denied a performer can only send SHEET or QUIT"]
    for line, reply in [("SHEET ann", denied), ("?", denied), ("# a comment", []), ("", [])]:
        assert server.session(SAM, [line] * 100_000 + ["SHEET"]) == sheet + reply * 100_000 + sheet
