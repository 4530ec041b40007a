#!/usr/bin/env python3
# Runs the built program, $PROGRAM, on half-hour recordings that begin and end in silence. They're
# long enough that the survey looks at just one window in about forty.
import random
import re

from harness import Program

SECONDS, RATE, WIDTH = 1800, 1000, 2
program = Program(RATE, RATE)
rng = random.Random(1)


def at(seconds):
    return round(seconds * RATE) * WIDTH


for _ in range(4):
    start, end = rng.uniform(10, 300), SECONDS - rng.uniform(10, 300)
    intact = bytes(at(start)) + rng.randbytes(at(end) - at(start)) + bytes(at(SECONDS) - at(end))

    # What's checked runs from where the sound begins to where it ends.
    run = program.align_tracks(intact, intact)
    assert run.returncode == 0, run
    earliest, latest = map(float, re.search(r"checked: (\S+) s to (\S+) s", run.stdout).groups())
    assert earliest < start + 2 and latest > end - 2, (start, end, run)

    # So it's refused if either track has lost samples near either edge, however few.
    for time in (start + rng.uniform(3, 15), end - rng.uniform(3, 15)):
        lost = rng.uniform(0.005, 0.05)
        damaged = intact[:at(time)] + intact[at(time + lost):] + bytes(at(rng.choice((0, 1))))
        for first, second in ((intact, damaged), (damaged, intact)):
            run = program.align_tracks(first, second)
            assert run.returncode == 1 and "off the best line" in run.stderr, (time, lost, run)
