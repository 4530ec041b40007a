#!/usr/bin/env python3
# Runs the built program, $PROGRAM, on an hour-long event, in an empty folder.
import array
import math
import os
import random

from harness import Program, aligned_samples, save

SECONDS = 3600
OFFSET, DRIFT_PPM = 12.3456, -37.5
FIRST_RATE, SECOND_RATE = 8000, 11025
PHASES = 256
program = Program(FIRST_RATE, SECOND_RATE)


def click_times():
    rng, time = random.Random(1), 1.0
    while time < SECONDS + OFFSET:
        yield time
        time += 0.006 + 0.03 * rng.random()


def record(rate, start, drift_ppm):
    """What a recorder hears of the clicks, each drawn at its exact place between samples."""
    true_rate, radius = rate * (1 + drift_ppm / 1e6), rate // 400

    def click(phase):
        times = ((at - radius - phase / PHASES) / true_rate for at in range(2 * radius))
        return array.array("h", (
            round(20000 * math.exp(-0.5 * (t / 0.0004) ** 2) * math.cos(math.tau * 900 * t))
            for t in times))

    clicks = [click(phase) for phase in range(PHASES)]
    samples = array.array("h", bytes(2 * SECONDS * rate))
    for time in click_times():
        at, phase = divmod(round((time - start) * true_rate * PHASES), PHASES)
        if radius <= at <= len(samples) - radius:
            samples[at - radius:at + radius] = clicks[phase]

    return samples


first = record(FIRST_RATE, 0, 0)
second = record(SECOND_RATE, OFFSET, DRIFT_PPM)
save(first=first, second=second)

run = program.align("--max-drift", "30")
assert run.returncode == 1 and "-37.50 ppm, which exceeds the limit of 30" in run.stderr, run
assert not os.path.exists("out")

run = program.align()
assert run.returncode == 0, run
report = {line.split(":")[0]: line.split()[1] for line in run.stdout.splitlines()}
assert abs(float(report["offset"]) - OFFSET) < 5e-6 and report["drift"] == "-37.50", run

out = aligned_samples()
assert len(out) == len(first)
for start in (13, SECONDS // 2, SECONDS - 2):
    frames = range(start * FIRST_RATE, (start + 1) * FIRST_RATE)
    error = sum((out[at] - first[at]) ** 2 for at in frames) / sum(first[at] ** 2 for at in frames)
    assert error < 1e-3, f"at {start} s, the tracks differ by {error} of the power"

# The second recorder loses 20 ms, ten seconds before the first one stops.
os.remove("out")
gap = round((SECONDS - OFFSET - 10) * SECOND_RATE)
save(second=second[:gap] + second[gap + SECOND_RATE // 50:])
run = program.align()
assert run.returncode == 1 and "don't agree on one offset and drift" in run.stderr, run
assert not os.path.exists("out")

# A link to a recording isn't the output either.
for link, recording in ((os.symlink, "first"), (os.link, "second")):
    link(recording, "out")
    run = program.align()
    assert run.returncode == 2 and "--out is one of the recordings" in run.stderr, run
    os.remove("out")

# From here on the first track is ten minutes long, and the second is the shorter or the longer.
save(first=first[:600 * FIRST_RATE])
for length in (550, 650):
    # It's paused long before the end or just before, and resumed after the first has stopped.
    end = min(600 - OFFSET, length)
    for pause in (490, end - 4):
        resumed = second[1000 * SECOND_RATE:round((1000 + length - pause) * SECOND_RATE)]
        save(second=second[:round(pause * SECOND_RATE)] + resumed)
        run = program.align()
        assert run.returncode == 1 and "different sound at the end" in run.stderr, run

    # It's at about -110 dBFS.
    save(second=array.array("f", (sample * 1e-9 for sample in second[:length * SECOND_RATE])))
    run = program.align("--second-format", "f32")
    assert run.returncode == 1 and "windows: 0 of " in run.stderr, run
    assert "too few trustworthy windows" in run.stderr, run

assert not os.path.exists("out")
