#!/usr/bin/env python3
# Runs README.md's example on the built program, $PROGRAM, and expects the report that it shows.
import os
import re
import subprocess
from pathlib import Path

readme = (Path(__file__).resolve().parent.parent / "README.md").read_text(encoding="utf-8")
commands, report = re.search(r"```sh\n(.*?)```.*?```text\n(.*?)```", readme, re.DOTALL).groups()

os.mkdir("tmp")
os.symlink(os.environ["PROGRAM"], "tmp/align")
run = subprocess.run(["sh", "-ec", commands], capture_output=True, text=True)
assert (run.returncode, run.stdout) == (0, report), run
assert os.path.getsize("tmp/aligned.raw") == os.path.getsize("tmp/first.raw")
