# Reviews
The bugs below have since been fixed, apart from the 70 s slip. That and the questions for the owner
stay as limits, which README.md and NOTES.md give.

## 2027-01-07, at 92b4ab2
I ran the built program on synthetic speech with echo and hiss: 500 good pairs, and 1,000 interviews of
one to four speakers, most with a gap. I also tried 4,000 short or mangled pairs at odd rates and
options, tones, each format, piped input, a file cut short, an aligned track fed back in, and three
hours with a 5 GB, five-channel track (40 s, 7 GB of memory). For `--report` I tried links, folders,
devices, a full or closed output, and twelve runs sharing a file. Nothing panicked, no recording was
harmed, and I found no new fault in `--report`. I had no real recordings.

### Bugs
Both come when two speakers' offsets are 1 to 2 ms apart, as with microphones 30 cm apart, or two
guests side by side. This makes two speakers who keep still and take turns, with no gap or noise:

```python
import array, math, random
SECONDS, TURN, STEP, PPM = 60, 7.5, 0.0018, 205
rng, time = random.Random(1), 0
first, second = (array.array("h", bytes(8000 * SECONDS)) for _ in range(2))
def click(track, time, rate):
    for at in range(max(round(time * rate) - 8, 0), min(round(time * rate) + 8, len(track))):
        t = at / rate - time
        track[at] += round(10000 * math.exp(-0.5 * (t / 0.0005) ** 2) * math.cos(math.tau * 800 * t))
while time < SECONDS + 1:
    click(first, time, 4000)
    click(second, time - 1 - STEP * (time // TURN % 2), 4000 * (1 + PPM / 1e6))
    time += rng.uniform(0.006, 0.036)
open("a.raw", "wb").write(first), open("b.raw", "wb").write(second)
```

    align a.raw b.raw -o out.raw --first-rate 4000 --second-rate 4000 --spacing 0.5

**1. The right voices are found with the wrong drift, and a drift beyond the limit is accepted.**
- Input: the script and the command as they stand.
- Right answer: a refusal, since the drift is +205 ppm and the limit is 200 (SPEC.md, and rules 3 and
  11 in NOTES.md). The ticket on voices asks for "the drift that fits them most closely". With
  `--tolerance 0.5 --max-drift 300`, the same two voices of 31 and 33 matches fit +205.00 ppm within
  0.002 ms, at +1.000000 s and +1.001800 s.
- What it did: it exited with 0 and saved the track. It reported +192.81 ppm, within 0.329 ms, and
  those two voices at +0.999696 s and +1.001386 s.
- With `PPM = -195`, a good take is refused for a drift of -207.37 ppm. Ten minutes of 50 s turns at
  200.5 ppm are accepted as +199.35. On speech from three speakers with lavaliers 1.5 m apart, all
  three voices were found and the drift was 22 ppm out over 30 s, and 0.9 ppm out over ten minutes,
  where README.md gives 0.2.

**2. Two speakers are taken for one voice, which also hides a drift beyond the limit.**
- Input: the same, with `STEP = 0.0015`.
- Right answer: the same refusal, by rule 11. NOTES.md takes more voices where they "fit far more
  closely", and with `--tolerance 0.5 --max-drift 300` two fit +205.00 ppm within 0.004 ms.
- What it did: it exited with 0, and reported one voice at +195.74 ppm, within 0.995 ms.
- With lavaliers 1.5 m apart, a host, and two guests 1.8 ms apart who have five minutes each, -50 ppm
  was reported as -47.64, and passed `--max-drift 48`. In one-minute takes it was up to 33 ppm out.

In both, the matches stay within `--tolerance` of the saved line or their own. The harm is the wrong
drift and the wrong verdict.

### For the owner to decide
README.md or NOTES.md names most of these. I saw each, and the first five exit with 0.
- **A gap of under 50 ms before an ending that gives no matches.** A 40 ms gap before a 40 s loop left
  the loop 40 ms out of step. A 30 ms gap passed before a minute of talk 18 dB down and mostly
  echo. Only `checked` shows it, by stopping early. Should such an end be refused, or get a warning?
- **A pause before talk that's under the hiss.** A 2 s pause left the last minute out of step.
- **A gap that's near the step between two voices** passed in 11 of about 680 interviews with a gap.
- **A gap of 1.9 ms is taken for drift without `--spacing` too.** In a one-minute take, +50 ppm was
  reported as +4.24.
- **Other sound in the middle is never held against a take.** Five minutes that shared only about ten
  seconds at each end were aligned on 14 matches, and `checked` covered it all.
- **A refusal leaves an earlier run's track at `--out`,** while `--report` is replaced by "No aligned
  track was written". Weeks later, nothing says what that track is or what was trimmed from it.
- **A `--report` folder that holds the link by which a recording is named** stops the run with exit
  code 2, where the ticket asks for the track and 3.

## 2027-01-07, at a5dda52
A second look, where the first didn't go. I tried takes of one and three hours with rustles, beeps and
slips; 500 gaps and pauses 3 to 12 s from an end, some in gated tracks; a take doubled, reordered, cut
into or set inside another; about 2,800 pairs of tones, most outside the compared band; talk under a
loud hum; denormal floats; retiming between five pairs of rates; and odd paths for `--out` and
`--report`. Nothing panicked, and no recording was harmed. All the sound was synthetic. The two bugs
above are still open.

### Bugs
For the first three, this makes an hour that's the same in both tracks, with noise for the talk. The
second track starts 1 s later, and has a one-second rustle every 20 s, 18 dB above the talk. So 95% of
it is clean, shared sound.

```python
import array, random
GAP, QUIET, RUSTLES = 0.1, 0, range(35, 3560, 20)
rng, RATE = random.Random(1), 4000
def noise(seconds, down):
    return array.array("h", (x // down for x in array.array("h", rng.randbytes(2 * RATE * seconds))))
first = noise(3600, 16)
second = first[:]
for track in (first, second) if QUIET else ():
    track[: QUIET * RATE], track[-QUIET * RATE :] = noise(QUIET, 1000), noise(QUIET, 1000)
for time in RUSTLES:
    for at, x in enumerate(noise(1, 2), time * RATE): second[at] += x
del second[1800 * RATE : 1800 * RATE + round(GAP * RATE)]
open("a.raw", "wb").write(first), open("b.raw", "wb").write(second[RATE:])
```

    align a.raw b.raw -o out.raw --first-rate 4000 --second-rate 4000

**1. A rustle now and then hides lost samples, and the track is saved out of step nearly throughout.**
- Input: the script and the command as they stand. The second track has lost 100 ms at 1,800 s.
- Right answer: a refusal for the gap, as it gives with `RUSTLES = []`, or with 10 s of zeros added to
  b.raw. README.md says that lost samples are refused. Its exception is for "a long stretch with no
  shared sound", and here no such stretch is over a second long.
- What it did: it exited with 0, and reported -27.90 ppm, where the truth is 0, and `checked: 1.38 s to
  3599.62 s, within 0.596 ms`. The saved track is 17 ms out at ten minutes, and 50 ms out on each side of
  the gap. The only sign is `19 of 114 trustworthy`.
- On speech with echo, and a rustle every 10 to 30 s, a 50 ms gap passed in all six one-hour takes. With
  that gap, a true +210 ppm was accepted as +196.06, against rule 3. In three hours, a rustle about every
  45 s hid 100 ms. A rustle only 12 dB above the noise hid nothing.

**2. The same rustle gets a good take refused.**
- Input: `GAP, QUIET = 0, 30`, so there's no gap, and there's 30 s of room tone at each end.
- Right answer: +1.000000 s and 0 ppm, since the tracks share 56 minutes of clean, unrepeated sound. It
  gives just that, on 97 matches, if 10 s of zeros are added to b.raw.
- What it did: it exited with 1, for too few trustworthy windows (1 of 54), and said that the tracks
  "need several seconds of the same, unrepeated sound". `--trim-ends` and `--spacing` don't help. All
  three one-hour takes of speech were refused in the same way.

**3. A slip that lasts far longer than README.md's limit is accepted.**
- Input: `RUSTLES = []`, and this line before the `del`, which makes up the 100 ms 70 s later:
  `second[1870 * RATE : 1870 * RATE] = array.array("h", bytes(800))`
- Right answer: a refusal. README.md says that a slip is only missed if it's made up "up to about 40 s
  later, in an hour". The owner accepted this limit for a slip that's "soon made up".
- What it did: it exited with 0, `within 0.001 ms` and `leaving out 1 off the line`, with those 70 s out
  of step by 100 ms. On speech, three such slips in ten passed. With the rustles left in, a slip of 2 s
  that lasted 25 minutes passed, with no match off the line.

**4. A steady tone with nothing else counts as evidence, if it's very low.**
- Input: ten seconds of a 16.2 Hz tone in each track, with both rates given as 8000:

  ```python
  import array, math
  for name, start in ("a.raw", 0), ("b.raw", 1):
      open(name, "wb").write(array.array("h", (
          round(1000 * math.sin(start + math.tau * 16.2 * at / 8000)) for at in range(80000))))
  ```
- Right answer: a refusal with no trustworthy windows, by SPEC.md and rule 1.
- What it did: it exited with 0 and saved a track, at -4.064249 s, on 7 of 19 windows.
- It's unlikely to hurt. Two identical files of 5 or 10 s of mains hum were sometimes accepted too, but
  no pair passed when each track had its own hiss at -80 dBFS. The 16.2 Hz tone was refused at 48 kHz.

### For the owner to decide
- **Should a take be refused, or get a warning, when nearly all of its middle is unmatched?** The first
  review raised this for other sound in the middle. Bug 1 shows that an ordinary take can get there, and
  that `checked` then covers an hour in which only the ends matched.
