# align

Measures the offset and clock drift between two recordings of one event, and writes the second
retimed to the first. If the evidence is thin, ambiguous or implausible, it says why and writes
no track.

    stet build -o tmp/align
    tmp/align camera.raw recorder.raw --first-rate 48000 --second-rate 44100 -o aligned.raw

```text
offset:  +12.345684 s
drift:   -31.70 ppm
overlap: 12.35 s to 3600.00 s
checked: 12.72 s to 3599.62 s, within 0.025 ms
windows: 113 of 122 trustworthy (0 silent, 9 ambiguous, 0 unmatched)
used:    113, leaving out 0 off the line
```

Times are the first track's. A positive offset means that the second recorder started later, and a
positive drift that its clock runs faster.

The tracks are raw, little-endian, interleaved samples with no header. The aligned track has the
first's rate and length, and the second's format and channels, so it starts where the first does.
It's silent where the second recorder wasn't running, and leaves out what the first one missed.

| Option | Default | |
|-|-|-|
| `--first-rate`, `--second-rate` | required | nominal sample rates, from 100 to 1,000,000 Hz |
| `--first-format`, `--second-format` | `s16` | or `s24`, `s32`, `f32` |
| `--first-channels`, `--second-channels` | 1 | |
| `--first-listen N`, `--second-listen N` | | measure only that track's channel N, counting from 1, and not the average of its channels. All of the second's are still written |
| `--max-drift PPM` | 200 | a larger drift, either way, is refused |
| `--tolerance MS` | 1 | how far a match may be from its line |
| `--trim-ends` | | an end where the tracks differ, or that's beyond a split, is made silent, and isn't refused |
| `--spacing METRES` | | the distance between the microphones, above 0 and at most 8, for speakers who sit apart |
| `--follow N` | | with `--spacing`, retime by voice N, and not by the one with the most matches |
| `--report FILE` | | also save the report, or the explanation of a refusal, in FILE |

With `--trim-ends`, the aligned track keeps its length, and is digital silence from the differing
window nearest the matches out to that end. The report ends with a line for each such end, as in
`trimmed: 560.21 s to 600.00 s`. An end that would pass anyway isn't trimmed.

With `--report`, FILE gets the report or the explanation exactly as it's printed, in place of whatever
it held. Naming a recording or `--out` is a bad option. A bad option or input, or a track that
can't be saved, leaves it alone. If FILE can't be written, the rest goes ahead, and a last line on
standard error says why. The exit code is then 3, or still 1 for a refusal.

It exits with 0 if it aligned the tracks, 1 if it refused, 2 for a bad option or input, and 3 if it
couldn't write. Two three-hour mono tracks at 48 kHz take 35 s on four cores, and 3 GB of memory.
With `--spacing` they take 40 s, or 50 s if there's a split. A rustle in every section takes about 50 s too.

## Speakers who sit apart
Each speaker is a different distance from the two microphones, so their matches fall milliseconds
apart. With `--spacing`, the matches are divided into *voices*: parallel lines with one drift, and an
offset each. They're numbered by their first matches, and listed after `used`:

```text
voice 1: +0.996996 s, 22 used, 1.76 s to 30.23 s
voice 2: +1.004000 s, 35 used, 4.31 s to 26.68 s
```

The track is retimed on one line: that of the voice with the most matches (the earlier, in a tie), or
the one that `--follow` names. `offset` and `overlap` are that voice's, and the other speakers stay
out of step by the difference in their offsets. `checked` and `used` cover every voice that's kept.

Lost samples shift the matches too, but for good. So between every two neighbouring matches, some
voice has to have a match on each side. Otherwise that's a *split*, and is refused. Crew who talk only
before or after the interview make one too, so `--trim-ends` trims an end whose split is in the first
or last fifth, up to the window of the nearest kept match.

A voice is known only by its timing, and not by its sound. That sets these limits:
- **A gap that's near the step between two voices** can pass, if it's within a millisecond or two of it.
  It puts one speaker on the other's line, which then seems to span it, and the track is out of step by
  that much on one side. Give the true spacing, since a larger one leaves room for the third voice that
  the gap makes.
- **A speaker who never returns** looks like a gap, unless another voice spans the change. So one long
  question and then one long answer are refused, and so is a lone speaker who moves for good. In the
  first or last fifth, `--trim-ends` trims that talk as it would the crew's.
- **Speakers who are too close, or sway too much,** may stay one voice. Two who keep still are told
  apart if their offsets differ by more than `--tolerance`. If they sway, it can take fifteen times their
  sway, as in 1.5 ms for a sway of 0.1 ms each way, but never much over twice `--tolerance`. It takes more
  in a take of under a minute, or with four or more voices that follow one another.
- **The step between such speakers tilts the line,** by up to about twice the step over the length of
  the take. At the default `--tolerance`, that's 12 ppm in a minute for two who keep still, since their
  drift is right from 0.6 ms apart, and up to about 65 ppm for two who sway. In ten minutes it's a
  tenth of that. So a drift that's beyond `--max-drift` by less can be accepted, and one within it refused.
- **A gap that's as small** fits within the voices in the same way, and can be taken for drift.
- **Samples that are lost and later made up** look like one more speaker, if the step is within the
  span.
- **Crew at a speaker's offset,** or who are heard again later, make no split, and aren't trimmed.
- **A speaker who sways** blurs the drift. It's right to 0.2 ppm over ten minutes if their timing
  sways by 0.1 ms, but was up to 0.4 ppm out at 0.3 to 0.6 ms.

## How it decides
Both tracks are reduced to mono at 4 kHz, with their spectra flattened. About 120 half-second
windows of the shorter track, or as many as fit, are each slid along the whole of the other. A
window is discarded if it's *silent* (it or its match is below -80 dBFS), *unmatched* (its best
correlation is under 0.2) or *ambiguous* (another match has 70% of the best one's strength, or it or
its match has nothing above -80 dBFS but one steady tone, in the band that's compared).

Each window is the loudest of its section, which is at most about a 96th of the overlap. If that one is
drowned, as by a rustle in either track, a clean one stands in for it, so long as some other window
agrees on its offset. One more window is added at each end if the shared sound goes further. A line is
fitted through those that aren't discarded, and it's accepted only if:

- at least five matches are on it;
- in the overlap, the first and last matches are on it, and those off it are lone strays, at most
  one in ten;
- outside the overlap, no two matches agree on another offset. A match that's off the line counts as
  outside if the line says that the other track is silent there, as it is where it's padded, or if
  it's in a trimmed part;
- no match is before all of those on it in both tracks, or after them all in both;
- its drift is within the limit;
- it has a match in the first fifth of the overlap, and one in the last fifth;
- before its first match, and after its last, the tracks differ in at most four windows, or that end
  is trimmed.

With `--spacing`, up to twice as many windows are tried, so that each microphone's speaker is heard,
and a few more beside a split. A match is then "on the line" if it's on any kept voice's, and a trimmed
voice's matches aren't held against it. Also:

- the voices have one drift, and their offsets span at most 6 ms for each metre;
- there's no split among the kept matches;
- the followed voice has at least five matches.

Every window beyond the matches is tried. The tracks differ there if one is loud and the other has
something else. They also differ if both have sound that comes and goes, down to **20 dB below their
usual level**, and it isn't the same sound. Quiet sound in just one track doesn't count, and nor does
steady hiss that isn't loud. A tone or a buzz that both have doesn't make the rest the same.

## What's proved, and what's tested
The proofs are about what's done with the measurements. The measuring itself is only tested: reading
each file by its rate, format and channels, choosing the windows, finding their matches and where the
tracks differ or are silent or a bare tone, and fitting the line or the voices. So "drift" here means the fitted
drift, which may not be the true one.

Proved:
- A window is trustworthy exactly when it's neither silent, unmatched nor ambiguous, and only such
  windows' matches are judged.
- A track is saved only for an accepted alignment of the two tracks that were measured, and to a file
  that was found to be neither recording. What's in the saved track is only tested.
- An accepted alignment meets every condition under "How it decides", by your `--max-drift`,
  `--tolerance` and `--spacing`. src/rules.stet states those conditions apart from the code.
- A fit that meets them all is accepted, unless two matches are at exactly the same moment. That your
  `--max-drift` and `--trim-ends` aren't made stricter on the way to that decision is only tested.
- Each voice's matches are within `--tolerance` of its line, and no voice's drift is beyond
  `--max-drift`. The track follows the voice that `--follow` names, or else the first with the most
  matches. That voices are numbered by their first matches, and share no match, is only tested.
- Nothing is trimmed without `--trim-ends`. With it, an accepted track is trimmed at just the ends
  that differ in over four windows or are beyond a split, and the report is given the same parts. The
  step that silences them zeroes exactly those times. Choosing the split, putting the whole track
  through that step, and printing the times are only tested.
- If you choose a channel, the measuring is given that channel's number. That it then hears that
  channel, and no other, is only tested.
- A report is saved only with `--report`, and to a file that was found to be neither recording nor
  `--out`. The text that's sent to it is the whole report or explanation that's printed. That the file
  then holds just that text, and the exit code if it can't be written, are only tested.
- A report of an alignment is saved only after the step that saves the track has ended with no error.
  That a failed write always gives that step an error is only tested.
- Nothing but saving the track and saving the report changes a file.

Checked at run time: nothing but `--out` and `--report` can be written, by the limits in package.stet.

Only tested, on synthetic recordings of up to an hour with a known offset and drift:
- The offset and drift are right (to 20 µs at both ends, in the tests), and the aligned track
  matches the first at its start and its end.
- That holds under a room's echo that's as loud as the direct sound. Two speakers a metre apart,
  one at each microphone, are refused by default, and aligned to within `--tolerance 6`.
- With `--spacing` and two lavaliers 1.5 m apart, the drift is right to 0.2 ppm over ten minutes, and
  the followed voice is in step at both ends. A gap of 2.5 to 12 ms that isn't the step between two
  voices is refused or trimmed. Trimming the crew loses under two seconds of the interview.
- Two or three speakers who keep still, 1 to 3 ms apart, get the true drift. In a minute it's right to
  1 ppm for two at 1.5 or 1.8 ms.
- Bursts of noise in either track don't hide a gap, or get a good take refused, if there's clean sound
  between them and at each end.
- Silence in either track, tones of any pitch, loops, unrelated tracks, lost samples and a paused recorder are
  refused, with the reason. That includes a pause under a mains buzz, one before talk that's up to
  20 dB quieter, and a gap of under 50 ms a few seconds before a long silence at the end.
- Silence, hiss, a shared tone or one track's hum at the ends isn't taken for a pause, and a track
  that's padded with zeros is aligned.
- A trimmed part is digital silence, and none of its sound reaches the rest. A gap just before it is
  still refused.
- A chosen channel gets the verdict and the report that it would alone, and all channels are written.
- A link to a recording is never the output, and a crash or a failing disk never leaves part of a
  track at `--out`.
- A link to a track is never the report, and a crash or a failing disk never leaves part of a report,
  or a new one without its track. Two runs that share a report leave the whole of one's.

Known to be missed, so that a track is saved with a part that's out of step:
- a pause within about three seconds of where the sound begins or ends;
- a pause beyond the outermost matches, where a track is silent, or both are quiet and one has no
  sound that comes and goes within 20 dB of its usual level and above its hiss or buzz. The report's
  `checked` line says how far the matches reach;
- with `--trim-ends`, what lies between a pause and the first window that's seen to differ. That's
  under a second of loud talk, a few seconds of talk near the 20 dB limit, and all of a stretch that
  the line above covers;
- samples that are lost in the middle, and made up again before a second window sees it. That can be
  three sections later: nearly two minutes in an hour, or 20 s in ten minutes. It's longer still where
  a section has no clean, shared sound. The only sign is a match that's left out as off the line, if that;
- a gap of under 50 ms beyond the outermost matches, as before a loop of music or faint, echoing talk
  at the end;
- a gap of up to about twice `--tolerance`, anywhere. It's taken for drift, which 1.9 ms can put out by
  about 50 ppm in a minute, or 5 ppm in ten;
- a gap in a long stretch with no shared sound, if there's only a little of that at each end. It's taken
  for drift, so it can be as large as `--max-drift` allows: 0.7 s in an hour, by default;
- with `--spacing`, the gaps that are listed under "Speakers who sit apart".

A gap that's taken for drift can also hide a true drift that's beyond `--max-drift`.

Other sound in the middle is never held against a take, however much of it there is. `checked` runs
from the first match to the last, even if nothing matched in between. The `windows` line is what shows
that, with few of them trustworthy.

It hasn't been tried on real microphones' recordings.
