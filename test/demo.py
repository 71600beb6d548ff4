#!/usr/bin/env -S python3 -B
"""Runs two evenings of the demo through the built server, and reads a sheet after killing it."""
from pathlib import Path

from harness import CAPTAIN, Server

DEMO = Path(__file__).resolve().parent.parent / "demo/harbor-lights.txt"
FINN = "0123456789abcdef-finn"

with Server(CAST_TOKENS=f"finn:{FINN}") as server:
    greeting, *replies = server.session(CAPTAIN, DEMO.read_text().splitlines())
    assert greeting == "OK captain kim" and set(replies) == {"OK"}, replies

    replies = server.session(CAPTAIN, [
        "NIGHT friday", "OUT ana bex dev", "PROPOSE", "CUT fishwife-2", "CUT hornpipe-2", "CUT table-toss",
        "PUBLISH 4"])
    assert replies[-1] == "OK published: 4, with sheets for cleo, eli, finn, sam", replies

    server.kill_and_restart()
    assert server.session(FINN, []) == [
        "  COVER   2:10-2:30 prop gangplank (quay) for dev, right to right in sailor: Set it on the blue spikes",
        "  SKIP    12:05-12:25 lift swan (ball): it goes to eli lifting cleo",
        "OK finn, friday: plan 4"]

    replies = server.session(CAPTAIN, [
        "MOMENT LINE toast tavern 6:10-6:15 essential dev Raise the mug", "KNOWS eli DUTY toast",
        "NIGHT saturday", "OUT dev", "PROPOSE", "CUT hornpipe-2", "CUT table-toss", "PUBLISH 7", "SHEET eli"])
    assert replies[-2:] == [
        "  COVER   6:10-6:15 line toast (tavern) for dev, during hornpipe-1: Raise the mug",
        "OK eli, saturday: plan 7"], replies
