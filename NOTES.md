# Notes

## Rules that must always hold
1. Silence is never evidence, in either track, or in the channel that I chose, whatever the other
   channels hold. Nor is a sound that matches in several places, or a steady tone of any pitch.
2. Tracks are never aligned on too few trustworthy windows.
3. A drift beyond my limit is never accepted, and dividing the matches into voices never hides one.
4. An accepted alignment, trimmed or not, holds at the end of the recording as well as at the start.
   If there are several voices, it's the followed one that's in step at both.
5. With `--spacing`, a step in timing that no voice spans is always refused or trimmed.
6. Bursts of noise in one track never hide a gap that the clean sound between them shows.
7. No sound is ever written from a part that the report calls trimmed.
8. A refusal tells me why, and writes no track.
9. My recordings are never overwritten, and I never get half an aligned track.
10. A saved report is the whole of what one run printed as its report or explanation, and never a
    part of it. A run never saves a report of an alignment unless it has saved the track.

## Other rules
- A drift of up to about 9,000 ppm can be measured, whatever `--max-drift` is. Beyond that, as with
  a wrong nominal rate, no windows match, and the refusal says that there are too few.
- The tracks have to share about three seconds, or more at rates below 4 kHz.
- Only sound from 80 to 1,680 Hz is compared, and less at rates below 4 kHz. Channels are averaged
  for that unless one is chosen, so two in opposite polarity cancel.
- A refusal for too few windows suggests `--first-listen` or `--second-listen` for each track whose
  channels were averaged. A float that isn't a sample is bad input in any channel, chosen or not.
- Clean sound between bursts counts if it fills about a window, and is within 3 s of the line. Further
  off, it's only found if one of three probes in its section lands on it. Bursts before the first match
  or after the last still count as different sound at that end.
- A track in the opposite polarity is aligned, and keeps its polarity and level.
- The line follows the strongest sound. So a speaker's distance from the microphones goes into the
  offset, and so does the delay of an echo that's much louder than the direct sound. With a raised
  `--tolerance`, a change of speaker can tilt the line within it, which shows as drift.
- Without `--spacing`, a refusal for a match up to 48 ms off the line suggests it. With it, every
  refusal for a stray names it, and gives the distance from the nearest voice's line.
- The matches are divided into as few voices as fit, unless more fit far more closely. Otherwise a
  wrong drift could fold three small gaps, or one speaker and two remarks, into two voices, and two
  close speakers would tilt one line. That holds for a step of one to two times `--tolerance` too, so
  it's a split if no voice spans it. Speakers who are closer than that share a voice, but the drift is
  fitted to them apart where that fits far more closely.
- A voice's offset is the mean of its matches', moved only as far as it takes to have them all within
  the tolerance. It's never moved to fit the span. If the offsets span too much, the voices that hold
  the most matches within the span stay, and the others' matches are strays.
- A split is in the first or last fifth if both of its times are. Only then does its refusal suggest
  `--trim-ends`, and only if the kept matches pass the other rules. They're fitted again by
  themselves, and their fifths are still those of the whole overlap.
- Before a split is refused or trimmed, each voice is looked for in every window. One that's only
  found across the split that way has to be heard in three windows there, or a cough could hide a gap.
- The matches of a trimmed voice are among those that the report leaves out as off the line.
- Lost samples are never mended. They're refused if they put a match off the line. The matches reach
  to about a second from where the tracks stop having the same sound, unless an untrimmed loop comes
  after it. Beyond them, a gap or a pause is only seen if it's over 50 ms, and leaves five windows
  that differ. That takes longer at rates below 1 kHz. So the report says which times were checked.
- A window is loud if it has half of its track's usual power, or a tenth in sound that isn't steady.
  Only the band that's compared counts. So a long stretch of hiss at either end is refused if it's
  as loud as the speech, and a rumble or a hum below 80 Hz isn't. Where either track is silent, the
  two never differ.
- Quieter sound that both tracks have counts in a window down to 23 dB below the usual power, so that
  talk 20 dB down is caught. Tones that beat can count as coming and going. It's taken for the same
  sound if its pitches change alike, even if hiss and echo keep it from matching. Talk that's no
  louder than the hiss or buzz over it needn't be seen.
- Where a window's match is ambiguous, as under a buzz, the tracks differ if their loud sound
  doesn't come and go at the same times and pitches.
- Sound that only one track has can match by chance. If that's the first or last match, it's refused
  as off the line, unless most of its window's sound falls where the other track is silent or not
  running. If the match itself is then mostly on silence too, its window is left out of the report.
  In an end that differs, the refusal is for that difference. Even with `--trim-ends`, a false match
  is refused if it's beyond all the others in both tracks, or just short of the trimmed part.
- Padding may take up nearly all of the first or last fifth. A twentieth of a second of shared sound
  there can be enough.
- A refusal for different sound at an end suggests `--trim-ends`. The fifths that need a match are
  those of the whole overlap, so an end that differs for more than a fifth is refused even with it.
- A trimmed part takes in the whole of the differing window nearest the matches, and doesn't reach
  back to the last match. At a split it ends at the nearest kept match's window. That edge is moved
  inward to a hundredth of a second, so the report gives it exactly. It's a hard cut, with no fade.
- A refusal gives a drift to two decimals, and a distance from the line to three. It adds more only
  where those don't show that the figure is beyond its limit.
- A refusal leaves an existing output file as it was. An accepted run replaces it. So an earlier
  run's track can be left beside a `--report` that says that none was written.
- A run that's interrupted while it saves leaves a hidden `.NAME.*.saving~` beside the track or the
  report. The next save to that file removes it. One that's interrupted between the two leaves the new
  track beside the earlier report.
- The report is printed after the track is saved. If it can't be, the track stays, and the exit code
  is 101. `--out` has to be a file, and not a pipe or standard output.
- `--report` is saved just before the printing, so it's kept even if that fails. A folder, a pipe or a
  device other than /dev/null counts as a FILE that can't be written. But if it's a folder that holds
  a link to a track elsewhere, the limits deny that track, and the run fails. For a recording, that's
  with exit code 2.
- `--report` can't name a recording or `--out`, or a link to one. That exits with 2, and writes nothing.
- On a disk that ignores case, `--report` and `--out` that differ only in case aren't seen to be one
  file until it exists. An accepted track is then kept, and the report counts as unwritable.
- A WAV, Wave64, CAF or AIFF file, a file that ends partway through a frame, and a float sample
  that's NaN or beyond ±1e12 are bad input. Any other header is taken for samples. An empty track
  is refused as having too few windows.
- Retiming is done in 32-bit floats, with no dither. In an integer format, a peak that falls above
  full scale between the old samples is clipped.
