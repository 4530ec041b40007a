#!/usr/bin/env python3
# Runs the built program, $PROGRAM, on ten-minute interviews with two lavaliers 1.5 m apart.
import array
import math
import os
import random
import re

from harness import Program, aligned_samples, save

RATE, SECONDS, OFFSET, DRIFT_PPM = 4000, 600, 1.0, 42.0
RADIUS = 8
program = Program(RATE, RATE)

# How much later the second microphone hears each seat, and the seat's level in each microphone.
HOST, GUEST, CREW = (0.0043, 1, 0.25), (-0.0043, 0.25, 1), (0, 0.6, 0.6)


def record(seed, usual_turn, crew_until=0):
    """Saves both tracks, and returns them with each turn's seat, start and end."""
    rng, turns, time = random.Random(seed), [(CREW, 0, crew_until)], crew_until
    while time < SECONDS + OFFSET:
        end = time + usual_turn * rng.uniform(0.5, 1.5)
        turns.append((HOST if len(turns) % 2 else GUEST, time, end))
        time = end

    first, second = (array.array("h", bytes(2 * SECONDS * RATE)) for _ in range(2))
    for (delay, first_gain, second_gain), time, end in turns:
        while time < end:
            add_click(first, time, RATE, first_gain)
            heard = time + delay + sway(time)
            add_click(second, heard - OFFSET, RATE * (1 + DRIFT_PPM / 1e6), second_gain)
            time += rng.uniform(0.006, 0.036)

    save(first=first, second=second)
    return first, second, turns


def sway(time):
    """A speaker's head moves a few centimetres."""
    return 0.0001 * math.sin(time)


def add_click(samples, time, true_rate, gain):
    middle = round(time * true_rate)
    if RADIUS <= middle <= len(samples) - RADIUS:
        for at in range(middle - RADIUS, middle + RADIUS):
            t = at / true_rate - time
            click = math.exp(-0.5 * (t / 0.0005) ** 2) * math.cos(math.tau * 800 * t)
            samples[at] += round(10000 * gain * click)


def expect_exit(options, exit_code):
    """Returns what was printed, and the track if one was saved."""
    run = program.align(*options.split())
    assert run.returncode == exit_code and os.path.exists("out") == (exit_code == 0), run
    if exit_code != 0:
        return run.stderr, None

    out = aligned_samples()
    os.remove("out")
    return run.stdout, out


def check_voices(report):
    assert abs(float(re.search(r"drift: +(\S+)", report).group(1)) - DRIFT_PPM) <= 0.2, report
    host, guest = map(float, re.findall(r"voice \d+: (\S+)", report))
    assert abs(host + HOST[0] - OFFSET) < 2e-4 and abs(guest + GUEST[0] - OFFSET) < 2e-4, report


def is_in_step(first, out, time):
    """Whether the half second from this time is, but for the sway, as near as 0.2 ppm allows."""
    frames = range(round(time * RATE), round((time + 0.5) * RATE))
    scores = {by: sum(first[at] * out[at + by] for at in frames) for by in range(-50, 51)}
    best = max(scores, key=scores.get)
    before, peak, after = (scores[best + by] for by in (-1, 0, 1))
    lag = (best + (before - after) / (2 * (before - 2 * peak + after))) / RATE
    return abs(lag - sway(time + 0.25)) <= 0.2e-6 * SECONDS / 2


for seed, usual_turn in enumerate((3, 100)):
    first, second, turns = record(seed, usual_turn)
    assert "--spacing" in expect_exit("", 1)[0]
    assert "--max-drift" in expect_exit("--spacing 1.5 --max-drift 41.7", 1)[0]
    for number, followed in ((1, HOST), (2, GUEST)):
        report, out = expect_exit(f"--spacing 1.5 --follow {number}", 0)
        check_voices(report)
        times = [start + 0.5 for seat, start, _ in turns if seat == followed and 1 < start < 598]
        assert is_in_step(first, out, times[0]) and is_in_step(first, out, times[-1]), report

    # The second recorder loses 4 ms halfway.
    save(second=second[:300 * RATE] + second[300 * RATE + 16:])
    assert "may be a gap" in expect_exit("--spacing 3 --trim-ends", 1)[0]

record(2, 20, crew_until=45)
assert "--trim-ends" in expect_exit("--spacing 1.5", 1)[0]
report, out = expect_exit("--spacing 1.5 --trim-ends", 0)
check_voices(report)
end = float(re.search(r"\ntrimmed: 1.00 s to (\S+) s\n$", report).group(1))
assert 44.5 < end < 47 and not any(out[:round(end * RATE)]), report
