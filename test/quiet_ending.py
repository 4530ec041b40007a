#!/usr/bin/env python3
# Runs the built program, $PROGRAM, on a ten-minute take whose second recorder was paused at 560 s.
# It's long enough that the usual level comes from the loudest window of each section.
import array
import math
import os
import random
import re

from harness import Program, aligned_samples

RATE, SECONDS, PAUSE = 2000, 600, 560
program = Program(RATE, RATE, "--second-channels", "2", "--second-listen", "2")
rng = random.Random(1)


def talk(seconds, level):
    """Syllables of noise, each with its own length and level."""
    samples = []
    while len(samples) < seconds * RATE:
        size, peak = round(rng.uniform(0.1, 0.4) * RATE), level * rng.uniform(0.5, 1)
        samples += (peak * math.sin(math.pi * at / size) * rng.gauss(0, 1) for at in range(size))
    return samples[:seconds * RATE]


def encoded(samples, signs):
    """A channel of s16 samples for each sign."""
    return array.array("h", (round(sample * sign) for sample in samples for sign in signs))


shared = talk(PAUSE, 4000)
for decibels in (12, 20):
    level = 4000 * 10 ** (-decibels / 20)
    first, second = (shared + talk(SECONDS - PAUSE + extra, level) for extra in (0, 5))

    # The second track's two channels cancel, so one has to be chosen.
    run = program.align_tracks(encoded(first, [1]), encoded(second, [1, -1]))
    assert run.returncode == 1 and "different sound at the end" in run.stderr, run
    assert not os.path.exists("out")

    run = program.align("--trim-ends")
    assert run.returncode == 0, run
    start = float(re.search(r"\ntrimmed: (\S+) s to 600.00 s\n$", run.stdout).group(1))
    assert PAUSE - 1 < start < PAUSE + 3, run

    out = aligned_samples()
    assert len(out) == 2 * len(first) and not any(out[2 * round(start * RATE):])
    for at in range((PAUSE - 2) * RATE, (PAUSE - 1) * RATE):
        assert abs(out[2 * at] - first[at]) < 40 and out[2 * at + 1] == -out[2 * at], at
    os.remove("out")
