#!/usr/bin/env python3
# Runs the built program, $PROGRAM, on takes in which one track has bursts of noise. Each has to get
# the verdict that its clean sound calls for.
import array
import random
import re

from harness import Program

RATE = 1000
program = Program(RATE, RATE)
rng = random.Random(1)


def at(seconds):
    return round(seconds * RATE)


def noise(seconds, peak):
    samples = array.array("h", rng.randbytes(2 * at(seconds)))
    return array.array("h", (sample * peak >> 15 for sample in samples))


def record(seconds, pause=0, quiet=0):
    """Two tracks of the same talk. Each has only its own room tone for `pause` s of every 5, and
    for `quiet` s at each end."""
    talk = noise(seconds, 1000)
    tracks = talk, talk[:]
    for track in tracks:
        for time in range(5, seconds - 5, 5):
            track[at(time):at(time + pause)] = noise(pause, 30)
        track[:at(quiet)], track[at(seconds - quiet):] = noise(quiet, 30), noise(quiet, 30)
    return tracks


def rustle(track, times, length, peak):
    for time in times:
        for index, sample in enumerate(noise(length, peak), at(time)):
            track[index] += sample


def slip(track, time, lost, made_up=None):
    if made_up:
        track[at(made_up):at(made_up)] = noise(lost, 0)
    del track[at(time):at(time) + at(lost)]


def draw_take(quiet=0):
    """Ten minutes, with bursts of any length and spacing in either track, but not at its ends."""
    tracks = record(600, pause=rng.choice((0, 1)), quiet=quiet)
    length, clean = rng.uniform(0.5, 4), rng.uniform(2, 4)
    times = [15 + count * (length + clean) for count in range(int(565 / (length + clean)))]
    rustle(rng.choice(tracks), times, length, rng.randint(8000, 30000))
    return tracks


def align_either_way(first, second):
    """The second starts 1 s late, and is the shorter or the longer."""
    return program.align_tracks(first, second[at(1):] + noise(rng.choice((0, 15)), 0))


def expect_gap(run, case):
    assert run.returncode == 1 and "don't agree on one offset and drift" in run.stderr, (case, run)


def expect_aligned(run, case):
    assert run.returncode == 0, (case, run)
    offset, drift = map(float, re.match(r"offset: +(\S+) s\ndrift: +(\S+)", run.stdout).groups())
    assert abs(offset - 1) < 2e-5 and abs(drift) < 0.1, (case, run)


# Either track loses samples, for good or for about five sections of the survey.
for case in range(24):
    tracks = draw_take()
    time, lost = rng.uniform(100, 450), rng.choice((0.01, 0.1, 2, 10))
    slip(rng.choice(tracks), time, lost, made_up=rng.choice((None, time + lost + 35)))
    expect_gap(align_either_way(*tracks), case)

# An hour with a rustle every 20 s loses 100 ms halfway, or 2 s for 25 minutes.
for case in ((1800, 0.1), (1000, 2, 2500)):
    first, second = record(3600)
    rustle(second, range(35, 3560, 20), 1, 16000)
    slip(second, *case)
    expect_gap(program.align_tracks(first, second[at(1):]), case)

# Nothing is lost, and there's no shared sound but what's between the bursts.
for case in range(8):
    expect_aligned(align_either_way(*draw_take(quiet=14)), case)

first, second = record(3600, quiet=30)
rustle(second, range(35, 3560, 20), 1, 16000)
expect_aligned(program.align_tracks(first, second[at(1):]), "an hour")
