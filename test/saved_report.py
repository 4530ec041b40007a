#!/usr/bin/env python3
# Runs the built program, $PROGRAM, with --report on what a simulated machine doesn't show: links,
# odd names, pipes and devices.
import array
import os
import random
import signal
from pathlib import Path

from harness import Program, save

program = Program(1000, 1000, text=False, timeout=60)
rng = random.Random(1)
sound = array.array("h", (round(rng.gauss(0, 3000)) for _ in range(8000))).tobytes()
save(first=sound, second=sound[2000:], silence=bytes(len(sound)))


def take(name):
    """Removes a file, and returns what it held."""
    contents = Path(name).read_bytes()
    os.remove(name)
    return contents


report, track = program.align().stdout, take("out")
assert report.startswith(b"offset:  +1.0000"), report

for name in ("take 1.wav", "two\nlines", "./-", b"\xff".decode(errors="surrogateescape"), "n" * 255):
    run = program.align("--report", name)
    assert (run.returncode, run.stdout, run.stderr) == (0, report, b""), run
    assert take(name) == report and take("out") == track

# The report never reaches a track through a link, even one that leads to nothing yet.
for link, target, name in (
    (os.symlink, "first", "take"),
    (os.link, "first", "take"),
    (os.symlink, "out", "take"),
    (os.symlink, "take", "out"),
):
    link(target, name)
    for second in ("second", "silence"):
        run = program.align("--report", "take", second=second)
        assert run.returncode == 2 and b"--report" in run.stderr, run
        assert Path("first").read_bytes() == sound and not os.path.exists("out")
    os.remove(name)

# What can't be replaced is a report that can't be written, and doesn't stop the rest.
os.mkdir("folder")
os.mkfifo("pipe")
os.symlink("loop", "loop")
for name in ("folder", "pipe", "loop", "/dev/stdout", "missing/two\nlines", "n" * 256):
    run = program.align("--report", name)
    assert (run.returncode, run.stdout) == (3, report) and take("out") == track, run
    assert run.stderr.count(b"\n") == 1 and b"--report" in run.stderr, run

# The report is kept even if nothing is reading what's printed.
reader, writer = os.pipe()
os.close(reader)
run = program.align("--report", "take", stdout=writer)
assert run.returncode == -signal.SIGPIPE, run
assert take("take") == report and take("out") == track
