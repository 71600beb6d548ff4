#!/usr/bin/env -S python3 -B
"""Gives back an entrance that has as many moments as the book holds."""
from full_book import DUTIES, clock
from harness import Server


def evening(send):
    for line in ["PERFORMER ana", "PERFORMER dev", "PERFORMER sam", "KNOWS sam TRACK ana", "PLACE left",
                 "COSTUME c 0:10 0:10", "SCENE s", "ENTRANCE solo s 0:00-40:00 essential ana c left left"]:
        send(line)
    for second in range(DUTIES - 1):
        send(f"MOMENT LINE m{second} s {clock(second)}-{clock(second + 1)} essential ana")

    # The second time, someone else is still out.
    for line, tally in [("OUT ana", "recast"), ("IN ana", "as usual"),
                        ("OUT ana dev", "recast"), ("IN ana", "as usual")]:
        send(line)
        overview = send("PROPOSE")
        assert overview[0] == f"  s: 2000 {tally}\n", (line, overview)


with Server() as server, server.console() as send:
    evening(send)
