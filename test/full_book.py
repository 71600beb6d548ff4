"""What the scripts that fill the book have in common."""
PERFORMERS, DUTIES = 100, 2000
NOTE = "x" * 500


def performer(number):
    return f"p{number % PERFORMERS:031}"


def clock(seconds):
    return f"{seconds // 60}:{seconds % 60:02}"


def company():
    """Everyone knows every track, so the search has the most to try."""
    for one in range(PERFORMERS):
        yield f"PERFORMER {performer(one)}"
    for one in range(PERFORMERS):
        for other in range(PERFORMERS):
            yield f"KNOWS {performer(one)} TRACK {performer(other)}"


def cut_and_publish(send, scenes, expected_cuts):
    """Approves each cut that's proposed, publishes, and reads everyone's sheet."""
    cuts = [line.split()[4][:-1] for scene in range(scenes) for line in send(f"REVIEW s{scene}")
            if line.startswith("  TO CUT")]
    assert len(cuts) == expected_cuts, cuts
    for duty in cuts:
        verdict = send(f"CUT {duty}")[-1]
    send(f"PUBLISH {verdict.split()[2][:-1]}")
    for one in range(PERFORMERS):
        send(f"SHEET {performer(one)}")
