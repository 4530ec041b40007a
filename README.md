# align

Two recorders at one interview start at different moments, and their clocks run at slightly
different speeds. This command measures that offset and that drift, and writes the second recording
retimed to the first, so that a sound editor can lay the two side by side. If the evidence is thin,
ambiguous or implausible, it says why and writes no track.

## Try it
Build the program, from the top of this project:

    stet build -o tmp/align

Then make two 20-second recordings of the same clicks, and align them. The second recorder starts
1.5 seconds late, and its clock runs 50 parts per million (ppm) fast.

```sh
python3 - <<'END'
import array, math, random

def record(name, start, drift_ppm):
    rate = 8000 * (1 + drift_ppm / 1e6)
    samples = array.array("h", [0] * 160_000)
    rng, time = random.Random(1), 0
    while time < 30:
        time += rng.uniform(0.01, 0.05)
        middle = (time - start) * rate
        for at in range(max(int(middle) - 12, 0), min(int(middle) + 12, len(samples))):
            samples[at] = round(9000 * math.exp(-(at - middle) ** 2 / 8))
    with open(name, "wb") as file:
        file.write(samples)

record("tmp/first.raw", start=0, drift_ppm=0)
record("tmp/second.raw", start=1.5, drift_ppm=50)
END
tmp/align tmp/first.raw tmp/second.raw --first-rate 8000 --second-rate 8000 -o tmp/aligned.raw
```

It saves tmp/aligned.raw, and prints this report:

```text
offset:  +1.500000 s
drift:   +49.98 ppm
overlap: 1.50 s to 20.00 s
checked: 1.88 s to 19.62 s, within 0.002 ms
windows: 36 of 39 trustworthy (0 silent, 3 ambiguous, 0 unmatched)
used:    36, leaving out 0 off the line
```

A positive offset means that the second recorder started later, and a positive drift means that its
clock runs faster. To find them, the program looks for short *windows* of one track in the other,
and fits a line through the *matches* that it trusts. `checked` runs from the first match to the
last, and says how close they are to the line. All times are the first track's.

## What's proved, and what's only tested
The proofs are about what's done with the measurements. The measuring itself is only tested: reading
each file by its rate, format and channels, choosing the windows, finding their matches and where
the tracks differ or are silent or a bare tone, and fitting the line or the voices (one line for
each speaker). So "drift" here means the fitted drift, which may not be the true one.

These things are proved:
- A window is trustworthy exactly when it's neither silent, unmatched nor ambiguous, and only such
  windows' matches are judged.
- A track is saved only for an accepted alignment of the two tracks that were measured, and to a file
  that was found to be neither recording. What's in the saved track is only tested.
- An accepted alignment meets every condition under "How it decides", by your `--max-drift`,
  `--tolerance` and `--spacing`. src/rules.stet states those conditions apart from the code.
- A fit that meets them all is accepted, unless two matches are at exactly the same moment. That your
  `--max-drift` and `--trim-ends` aren't made stricter on the way to that decision is only tested.
- Each voice's matches are within `--tolerance` of its line, and no voice's drift is beyond
  `--max-drift`. The track follows the voice that `--follow` names, or else the first with the most
  matches. That voices are numbered by their first matches, and share no match, is only tested.
- Nothing is trimmed without `--trim-ends`. With it, an accepted track is trimmed at just the ends
  that differ in over four windows or are beyond a split, and the report is given the same parts. The
  step that silences them zeroes exactly those times. Choosing the split, putting the whole track
  through that step, and printing the times are only tested.
- If you choose a channel, the measuring is given that channel's number. That it then hears that
  channel, and no other, is only tested.
- A report is saved only with `--report`, and to a file that was found to be neither recording nor
  `--out`. The text that's sent to it is the whole report or explanation that's printed. That the file
  then holds just that text, and the exit code if it can't be written, are only tested.
- A report of an alignment is saved only after the step that saves the track has ended with no error.
  That a failed write always gives that step an error is only tested.
- Nothing but saving the track and saving the report changes a file.

It's checked at run time, by the limits in package.stet, that only `--out` and `--report` are written.

These things are only tested, on synthetic recordings of up to an hour:
- The offset and drift are right, to 20 µs at both ends, even under an echo that's as loud as the
  direct sound. The aligned track matches the first at its start and its end.
- Two speakers a metre apart are refused by default, and aligned to within `--tolerance 6`.
- With `--spacing` and two lavaliers 1.5 m apart, the drift is right to 0.2 ppm over ten minutes, and
  the followed voice is in step at both ends. A gap of 2.5 to 12 ms that isn't the step between two
  voices is refused or trimmed. Trimming the crew loses under two seconds of the interview.
- Two or three speakers who keep still, 1 to 3 ms apart, get the true drift.
- Bursts of noise in either track don't hide a gap, or get a good take refused, if there's clean sound
  between them and at each end.
- Silence, tones, loops, unrelated tracks, lost samples and a paused recorder are refused, with the
  reason. That includes a pause under a mains buzz, or before talk that's up to 20 dB quieter.
- Silence, padding, hiss, a shared tone or one track's hum at the ends isn't taken for a pause.
- A trimmed part is digital silence, and none of its sound reaches the rest. A gap just before it is
  still refused.
- A chosen channel gets the verdict and the report that it would alone, and all channels are written.
- A link never lets an output replace a recording, or the report replace a track. A crash or a failing
  disk never leaves part of a track or a report, or a new report without its track. Two runs that
  share a report leave the whole of one's.

## Files and options
A track is a file of raw, little-endian, interleaved samples with no header. The aligned track has the
first's rate and length, and the second's format and channels, so it starts where the first does.
It's silent where the second recorder wasn't running, and leaves out what the first one missed.

| Option | Default | |
|-|-|-|
| `--first-rate`, `--second-rate` | required | nominal sample rates, from 100 to 1,000,000 Hz |
| `--first-format`, `--second-format` | `s16` | or `s24`, `s32`, `f32` |
| `--first-channels`, `--second-channels` | 1 | |
| `--first-listen N`, `--second-listen N` | | measure only that track's channel N, counting from 1, and not the average of its channels. All of the second's are still written |
| `--max-drift PPM` | 200 | a larger drift, either way, is refused |
| `--tolerance MS` | 1 | how far a match may be from its line |
| `--trim-ends` | | an end where the tracks differ, or that's beyond a split, is made silent, and isn't refused |
| `--spacing METRES` | | the distance between the microphones, above 0 and at most 8, for speakers who sit apart |
| `--follow N` | | with `--spacing`, retime by voice N, and not by the one with the most matches |
| `--report FILE` | | also save the report, or the explanation of a refusal, in FILE |

The program exits with 0 if it aligned the tracks, 1 if it refused, 2 for a bad option or input, and
3 if it couldn't write. Two three-hour mono tracks at 48 kHz take 35 to 50 s on four cores, and 3 GB
of memory.

With `--trim-ends`, the aligned track keeps its length. The report ends with a line for each end that
was made silent, as in `trimmed: 560.21 s to 600.00 s`. An end that would pass anyway isn't trimmed.

With `--report`, FILE gets the report or the explanation exactly as it's printed, in place of whatever
it held. Naming a recording or `--out`, or a link to one, is a bad option.

## Speakers who sit apart
Each speaker is a different distance from the two microphones, so their matches fall milliseconds
apart. With `--spacing`, the matches are divided into *voices*: parallel lines with one drift, and an
offset each. They're numbered by their first matches, and listed after `used`:

```text
voice 1: +0.996996 s, 22 used, 1.76 s to 30.23 s
voice 2: +1.004000 s, 35 used, 4.31 s to 26.68 s
```

The track is retimed on one line: that of the voice with the most matches (the earlier, in a tie), or
the one that `--follow` names. `offset` and `overlap` are that voice's, and the other speakers stay
out of step by the difference in their offsets. `checked` and `used` cover every voice that's kept.
If two close speakers come out as one voice, a lower `--tolerance` parts them.

Lost samples shift the matches too, but for good. So between every two neighbouring matches, some
voice has to have a match on each side. Otherwise that's a *split*, and is refused. Crew who talk only
before or after the interview make one too, so `--trim-ends` trims an end whose split is in the first
or last fifth, up to the window of the nearest kept match.

## How it decides
The overlap is divided into *sections*, each at most about a 96th of it. A half-second window from each
section of the shorter track is slid along the whole of the other. A window is discarded if it's
*silent* (it or its match is below -80 dBFS), *unmatched* (its best correlation is under 0.2) or
*ambiguous* (another match has 70% of the best one's strength, or it or its match has nothing above
-80 dBFS but one steady tone). A line is fitted through the rest, and it's accepted only if:

- at least five matches are on it;
- in the overlap, the first and last matches are on it, and those off it are lone strays, at most
  one in ten;
- outside the overlap, no two matches agree on another offset. A match that's off the line counts as
  outside if the line says that the other track is silent there, as it is where it's padded, or if
  it's in a trimmed part;
- no match is before all of those on it in both tracks, or after them all in both;
- its drift is within the limit;
- it has a match in the first fifth of the overlap, and one in the last fifth;
- before its first match, and after its last, the tracks differ in at most four windows, or that end
  is trimmed.

With `--spacing`, a match is "on the line" if it's on any kept voice's, and a trimmed voice's matches
aren't held against it. The voices also have to have one drift, and offsets that span at most 6 ms for
each metre. There can be no split among the kept matches, and the followed voice needs five matches.

## Limits
The program hasn't been tried on real microphones' recordings.

**What it can work with**
- The tracks have to share about three seconds of sound, or more at rates below 4 kHz.
- It can measure a drift of up to about 9,000 ppm, whatever `--max-drift` is. Beyond that, as with a
  wrong nominal rate, no windows match, and the refusal says that there are too few.
- It compares only sound from 80 to 1,680 Hz, and less at rates below 4 kHz. Channels are averaged
  for that unless one is chosen, so two in opposite polarity cancel.
- It recognizes WAV, Wave64, CAF and AIFF headers as bad input. Any other is taken for samples.
- The line follows the strongest sound. So a speaker's distance from the microphones goes into the
  offset, and so does the delay of an echo that's much louder than the direct sound. With a raised
  `--tolerance`, a change of speaker can tilt the line within it, which shows as drift.
- Clean sound between bursts of noise counts if it fills about a window, and is within 3 s of the line.
  Further off, it's only found if one of three blind tries in its section lands on it. Bursts before
  the first match or after the last count as different sound at that end.
- Retiming is done in 32-bit floats, with no dither. In an integer format, a peak that falls above
  full scale between the old samples is clipped.

**Pauses and gaps.** Lost samples are never mended. In these cases they aren't refused either, so the
track is saved with a part that's out of step:
- A pause is missed within about three seconds of where the sound begins or ends, or longer at rates
  below 1 kHz, since five windows have to differ.
- A pause beyond the outermost matches is missed where a track is silent. It's also missed where both
  are quiet, and one has no sound that comes and goes within 20 dB of its usual level and above its
  hiss or buzz.
- `--trim-ends` leaves what lies between a pause and the first window that's seen to differ. That's
  under a second of loud talk, a few seconds of talk near the 20 dB limit, and all of a stretch that
  the item above covers.
- A gap of under 50 ms is missed beyond the outermost matches. Those reach to about a second from where
  the shared sound ends, but not into a loop of music or faint, echoing talk. `checked` says how far.
- Samples that are lost in the middle are missed if they're made up before a second window sees it.
  That can be three sections later: nearly two minutes in an hour, or 20 s in ten minutes. It's longer
  still where a section has no clean, shared sound. The only sign, if any, is a match that's left out.
- A gap of up to about twice `--tolerance` is taken for drift, with or without `--spacing`. One of
  1.9 ms can put the drift out by about 50 ppm in a minute, or 5 ppm in ten.
- A gap in a long stretch with no shared sound is taken for drift too, if there's only a little of that
  at each end. It can be as large as `--max-drift` allows, which is 0.7 s in an hour by default.
- Any gap that's taken for drift can hide a true drift that's beyond `--max-drift`.
- Other sound in the middle is never held against a take, however much of it there is. `checked` covers
  it even if nothing matched there. Only the `windows` line shows it, with few of them trustworthy.

**Voices.** With `--spacing`, a voice is known only by its timing, and not by its sound.
- A gap can pass if it's within a millisecond or two of the step between two voices. It puts one
  speaker on the other's line, and the track is out of step by that much on one side. Give the true
  spacing, since a larger one leaves room for the third voice that the gap makes.
- Samples that are lost and later made up look like one more speaker, if the step is within the span.
- A speaker who never returns looks like a gap, unless another voice spans the change. So one long
  question and then one long answer are refused, and so is a lone speaker who moves for good. In the
  first or last fifth, `--trim-ends` trims that talk as it would the crew's.
- Crew at a speaker's offset, or who are heard again later, make no split, and aren't trimmed.
- Speakers who are too close, or sway too much, may stay one voice. Two who keep still are told apart
  if their offsets differ by more than `--tolerance`, so lower it to part them. If they sway, it can
  take fifteen times their sway, as in 1.5 ms for 0.1 ms each way, but never much over twice
  `--tolerance`. It takes more in a take of under a minute, or with four or more voices in a row.
- The step between such speakers tilts the line, by up to about twice the step over the length of the
  take. At the default `--tolerance`, that's 12 ppm in a minute for two who keep still, since their
  drift is right from 0.6 ms apart, and up to about 65 ppm for two who sway. In ten minutes it's a
  tenth of that. So a drift that's beyond `--max-drift` by less can be accepted, and one within it
  refused. A gap that's as small fits within the voices in the same way.
- A speaker who sways blurs the drift. It's right to 0.2 ppm over ten minutes if their timing sways by
  0.1 ms, but was up to 0.4 ppm out at 0.3 to 0.6 ms.
