# Notes

## Rules that must always hold
1. Silence is never evidence, in either track, or in the channel that I chose, whatever the other
   channels hold. Nor is a sound that matches in several places, or a steady tone of any pitch.
2. Tracks are never aligned on too few trustworthy windows.
3. A drift beyond my limit is never accepted, and dividing the matches into voices never hides one.
4. An accepted alignment, trimmed or not, holds at the end of the recording as well as at the start.
   If there are several voices, it's the followed one that's in step at both.
5. With `--spacing`, a step in timing that no voice spans is always refused or trimmed.
6. Bursts of noise in one track never hide a gap that the clean sound between them shows.
7. No sound is ever written from a part that the report calls trimmed.
8. A refusal tells me why, and writes no track.
9. My recordings are never overwritten, and I never get half an aligned track.
10. A saved report is the whole of what one run printed as its report or explanation, and never a
    part of it. A run never saves a report of an alignment unless it has saved the track.

## Other rules
### Windows
- Tracks are compared in mono at 4 kHz at most, with their spectra flattened. Only the band that's
  compared counts toward a bare tone, or toward how loud a window is at an end.
- About 120 windows are tried, or as many as fit. Each is the loudest of its section. If that one is
  drowned, as by a rustle in either track, a clean one stands in for it, so long as some other window
  agrees on its offset. One more is added at each end if the shared sound goes further.
- With `--spacing`, up to twice as many are tried, so that each microphone's speaker is heard, and a
  few more beside a split.
- Sound that only one track has can match by chance. If that's the first or last match, it's refused
  as off the line, unless most of its window's sound falls where the other track is silent or not
  running. If the match itself is then mostly on silence too, its window is left out of the report.
  In an end that differs, the refusal is for that difference. Even with `--trim-ends`, a false match
  is refused if it's beyond all the others in both tracks, or just short of the trimmed part.
- Padding may take up nearly all of the first or last fifth. A twentieth of a second of shared sound
  there can be enough.

### Ends
- Every window beyond the matches is tried. The tracks differ there if one is loud and the other has
  something else. They also differ if both have sound that comes and goes, and it isn't the same
  sound. Quiet sound in just one track doesn't count, and nor does steady hiss that isn't loud. Where
  either track is silent, the two never differ.
- A window is loud if it has half of its track's usual power, or a tenth in sound that isn't steady.
  So a long stretch of hiss at either end is refused if it's as loud as the speech, and a rumble or a
  hum below 80 Hz isn't.
- Quieter sound that both tracks have counts in a window down to 23 dB below the usual power, so that
  talk 20 dB down is caught. Tones that beat can count as coming and going. It's taken for the same
  sound if its pitches change alike, even if hiss and echo keep it from matching.
- A tone or a buzz that both tracks have doesn't make the rest the same. Where it makes a window's
  match ambiguous, they differ if their loud sound doesn't come and go at the same times and pitches.
- The fifths that need a match are those of the whole overlap, whatever is trimmed. So an end that
  differs for more than a fifth is refused even with `--trim-ends`.
- A trimmed part takes in the whole of the differing window nearest the matches, and doesn't reach
  back to the last match. Its edge, there or at a split, is moved inward to a hundredth of a second,
  so the report gives it exactly. It's a hard cut, with no fade.

### Voices
- The matches are divided into as few voices as fit, unless more fit far more closely. Otherwise a
  wrong drift could fold three small gaps, or one speaker and two remarks, into two voices, and two
  close speakers would tilt one line. That holds for a step of one to two times `--tolerance` too, so
  it's a split if no voice spans it. Speakers who are closer than that share a voice, but the drift is
  fitted to them apart where that fits far more closely.
- A voice's offset is the mean of its matches', moved only as far as it takes to have them all within
  the tolerance. It's never moved to fit the span. If the offsets span too much, the voices that hold
  the most matches within the span stay, and the others' matches are strays.
- A split is in the first or last fifth if both of its times are. The kept matches are then fitted
  again by themselves. The report counts a trimmed voice's matches among those that are off the line.
- Before a split is refused or trimmed, each voice is looked for in every window. One that's only
  found across the split that way has to be heard in three windows there, or a cough could hide a gap.

### Refusals
- A refusal for too few windows suggests `--first-listen` or `--second-listen` for each track whose
  channels were averaged.
- Without `--spacing`, a refusal for a match up to 48 ms off the line suggests it. With it, every
  refusal for a stray names it, and gives the distance from the nearest voice's line.
- A refusal for different sound at an end suggests `--trim-ends`. One for a split does so only if the
  split is in the first or last fifth, and the kept matches pass the other rules.
- A refusal gives a drift to two decimals, and a distance from the line to three. It adds more only
  where those don't show that the figure is beyond its limit.

### Files
- A file that ends partway through a frame is bad input. So is a float sample that's NaN or beyond
  ±1e12, in any channel, chosen or not. An empty track is refused as having too few windows.
- A track in the opposite polarity is aligned, and keeps its polarity and level.
- A refusal leaves an existing output file as it was. An accepted run replaces it. So an earlier
  run's track can be left beside a `--report` that says that none was written.
- The report is printed after the track is saved. If it can't be, the track stays, and the exit code
  is 101. `--out` has to be a file, and not a pipe or standard output.
- `--report` is saved just before the printing, so it's kept even if that fails. A bad option or
  input, or a track that can't be saved, leaves it alone.
- If `--report` can't be written, the rest goes ahead, and a last line on standard error says why. The
  exit code is then 3, or 1 for a refusal. A folder, a pipe or a device other than /dev/null can't be
  written. But if it's a folder that holds a link to a track elsewhere, the limits in package.stet
  deny that track, and the run fails. For a recording, that's with exit code 2.
- On a disk that ignores case, `--report` and `--out` that differ only in case aren't seen to be one
  file until it exists. An accepted track is then kept, and the report counts as unwritable.
- A run that's interrupted while it saves leaves a hidden `.NAME.*.saving~` beside the track or the
  report. The next save to that file removes it. One that's interrupted between the two leaves the new
  track beside the earlier report.
