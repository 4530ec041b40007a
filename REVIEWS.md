# Reviews

## 2027-01-07, at 92b4ab2
I ran the built program on synthetic speech with echo and hiss: 500 good pairs, and 1,000 interviews of
one to four speakers, most with a gap. I also tried 4,000 short or mangled pairs at odd rates and
options, tones, each format, piped input, a file cut short, an aligned track fed back in, and three
hours with a 5 GB, five-channel track (40 s, 7 GB of memory). For `--report` I tried links, folders,
devices, a full or closed output, and twelve runs sharing a file. Nothing panicked, no recording was
harmed, and I found no new fault in `--report`. I had no real recordings.

### Bugs
Both come when two speakers' offsets are 1 to 2 ms apart, as with microphones 30 cm apart, or two
guests side by side. This makes two speakers who keep still and take turns, with no gap or noise:

```python
import array, math, random
SECONDS, TURN, STEP, PPM = 60, 7.5, 0.0018, 205
rng, time = random.Random(1), 0
first, second = (array.array("h", bytes(8000 * SECONDS)) for _ in range(2))
def click(track, time, rate):
    for at in range(max(round(time * rate) - 8, 0), min(round(time * rate) + 8, len(track))):
        t = at / rate - time
        track[at] += round(10000 * math.exp(-0.5 * (t / 0.0005) ** 2) * math.cos(math.tau * 800 * t))
while time < SECONDS + 1:
    click(first, time, 4000)
    click(second, time - 1 - STEP * (time // TURN % 2), 4000 * (1 + PPM / 1e6))
    time += rng.uniform(0.006, 0.036)
open("a.raw", "wb").write(first), open("b.raw", "wb").write(second)
```

    align a.raw b.raw -o out.raw --first-rate 4000 --second-rate 4000 --spacing 0.5

**1. The right voices are found with the wrong drift, and a drift beyond the limit is accepted.**
- Input: the script and the command as they stand.
- Right answer: a refusal, since the drift is +205 ppm and the limit is 200 (SPEC.md, and rules 3 and
  11 in NOTES.md). The ticket on voices asks for "the drift that fits them most closely". With
  `--tolerance 0.5 --max-drift 300`, the same two voices of 31 and 33 matches fit +205.00 ppm within
  0.002 ms, at +1.000000 s and +1.001800 s.
- What it did: it exited with 0 and saved the track. It reported +192.81 ppm, within 0.329 ms, and
  those two voices at +0.999696 s and +1.001386 s.
- With `PPM = -195`, a good take is refused for a drift of -207.37 ppm. Ten minutes of 50 s turns at
  200.5 ppm are accepted as +199.35. On speech from three speakers with lavaliers 1.5 m apart, all
  three voices were found and the drift was 22 ppm out over 30 s, and 0.9 ppm out over ten minutes,
  where README.md gives 0.2.

**2. Two speakers are taken for one voice, which also hides a drift beyond the limit.**
- Input: the same, with `STEP = 0.0015`.
- Right answer: the same refusal, by rule 11. NOTES.md takes more voices where they "fit far more
  closely", and with `--tolerance 0.5 --max-drift 300` two fit +205.00 ppm within 0.004 ms.
- What it did: it exited with 0, and reported one voice at +195.74 ppm, within 0.995 ms.
- With lavaliers 1.5 m apart, a host, and two guests 1.8 ms apart who have five minutes each, -50 ppm
  was reported as -47.64, and passed `--max-drift 48`. In one-minute takes it was up to 33 ppm out.

In both, the matches stay within `--tolerance` of the saved line or their own. The harm is the wrong
drift and the wrong verdict.

### For the owner to decide
README.md or NOTES.md names most of these. I saw each, and the first five exit with 0.
- **A gap of under 50 ms before an ending that gives no matches.** A 40 ms gap before a 40 s loop left
  the loop 40 ms out of step. A 30 ms gap passed before a minute of talk 18 dB down and mostly
  echo. Only `checked` shows it, by stopping early. Should such an end be refused, or get a warning?
- **A pause before talk that's under the hiss.** A 2 s pause left the last minute out of step.
- **A gap that's near the step between two voices** passed in 11 of about 680 interviews with a gap.
- **A gap of 1.9 ms is taken for drift without `--spacing` too.** In a one-minute take, +50 ppm was
  reported as +4.24.
- **Other sound in the middle is never held against a take.** Five minutes that shared only about ten
  seconds at each end were aligned on 14 matches, and `checked` covered it all.
- **A refusal leaves an earlier run's track at `--out`,** while `--report` is replaced by "No aligned
  track was written". Weeks later, nothing says what that track is or what was trimmed from it.
- **A `--report` folder that holds the link by which a recording is named** stops the run with exit
  code 2, where the ticket asks for the track and 3.
