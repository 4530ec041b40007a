"""What the scripts share. Each runs in an empty folder, with the built program in $PROGRAM."""
import array
import os
import subprocess
from pathlib import Path


def save(**tracks):
    """Saves each track, which is bytes or an array, in the file that its keyword names."""
    for name, samples in tracks.items():
        Path(name).write_bytes(samples)


def aligned_samples():
    """The track that the last run saved, as s16 samples."""
    return array.array("h", Path("out").read_bytes())


class Program:
    """Aligns the file "second" to the file "first", and saves it as "out"."""

    def __init__(self, first_rate, second_rate, *options, **settings):
        """Every run gets these options, and these settings for subprocess.run."""
        rates = ["--first-rate", str(first_rate), "--second-rate", str(second_rate)]
        self.options = [*rates, *options]
        self.settings = dict(stdout=subprocess.PIPE, stderr=subprocess.PIPE, text=True) | settings

    def align(self, *options, second="second", **settings):
        command = [os.environ["PROGRAM"], "first", second, "-o", "out", *self.options, *options]
        return subprocess.run(command, **(self.settings | settings))

    def align_tracks(self, first, second, *options):
        save(first=first, second=second)
        return self.align(*options)
