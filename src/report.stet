// What the editor reads. Times are in seconds on the first track.
import ./measure { Measurement }
import ./parallels { Voice }
import ./pcm { Layout }
import ./span { Span }
import ./verdict { Alignment, Limits, Refusal }
import ./voices { extent }

// As many decimals as `to_fixed` takes.
type Places = Int where 0 <= it <= 100

pub fn accepted(alignment: Alignment, measurement: Measurement, limits: Limits) -> Text {
  times = alignment.support.map(found => found.first).sorted()
  misses = alignment.support.map(found => alignment.voices.miss(found))
  worst_miss = misses.max() else panic("an alignment has support")
  strays = measurement.evidence.matches.size - alignment.support.size
  trimmed = alignment.trimmed.map(part => "\ntrimmed: {seconds(part.start)} to {seconds(part.end)}")
  """
    offset:  {signed(alignment.line.offset, 6)} s
    drift:   {signed(alignment.line.drift_ppm, 2)} ppm
    overlap: {seconds(alignment.overlap.start)} to {seconds(alignment.overlap.end)}
    checked: {seconds(times[0])} to {seconds(times[times.size - 1])}, within {milliseconds(worst_miss)}
    {windows(measurement)}
    used:    {alignment.support.size}, leaving out {strays} off the line
    """
    + (if limits.spacing is none { "" } else { voice_lines(alignment.voices.kept) })
    + trimmed.join("")
}

// Each begins with a line break.
fn voice_lines(kept: [Voice]) -> Text {
  var lines = ""
  for at, voice in kept {
    heard = extent(voice.matches)
    lines.add("\nvoice {at + 1}: {signed(voice.line.offset, 6)} s, {voice.matches.size} used, ")
    lines.add("{seconds(heard.start)} to {seconds(heard.end)}")
  }

  lines
}

pub fn refused(
  refusal: Refusal,
  measurement: Measurement,
  limits: Limits,
  first: Layout,
  second: Layout,
) -> Text {
  advice = if refusal is :too_few_windows {
    channel_advice("first", first) + channel_advice("second", second)
  } else {
    ""
  }

  "refused: {reason(refusal, limits)}\n{advice}{windows(measurement)}\nNo aligned track was written."
}

// A line for a track whose channels were averaged, and nothing for any other.
fn channel_advice(track: Str, layout: Layout) -> Text {
  if layout.channels == 1 or layout.listen is not none { return "" }
  "The {track} track's {layout.channels} channels were averaged. To measure just one, give --{track}-listen N.\n"
}

fn reason(refusal: Refusal, limits: Limits) -> Text {
  match refusal {
    :too_few_windows => """
      too few trustworthy windows: at least {verdict.min_windows} have to agree.
      The tracks need several seconds of the same, unrepeated sound. Check their rates and formats too.
      """
    :no_line => "the trustworthy windows don't agree on any offset and drift."
    :off_line(time, miss) =>
      off_line_reason(time, miss, limits.tolerance) + spacing_advice(miss, limits)
    :split(between) => split_reason(between)
    :split_near_an_end(between) => split_reason(between)
      + "\nCrew who talk before or after the interview do that too. To silence that end and align the rest, give --trim-ends."
    :cannot_follow(kept) => why_not_followed(limits.follow, kept.size) + voice_lines(kept)
    :too_much_drift(drift_ppm) => drift_reason(drift_ppm, limits.max_drift_ppm)
    :start_unchecked(overlap, time) => """
      nothing shows that the alignment holds at the start.
      The tracks overlap from {seconds(overlap.start)} to {seconds(overlap.end)}, but the first trustworthy window is at {seconds(time)}.
      """
    :end_unchecked(overlap, time) => """
      nothing shows that the alignment holds at the end.
      The tracks overlap from {seconds(overlap.start)} to {seconds(overlap.end)}, but the last trustworthy window is at {seconds(time)}.
      """
    :start_differs(time, count) => """
      the tracks have different sound at the start.
      The first trustworthy window is at {seconds(time)}, and {count} windows before it differ.
      A recorder may have been paused. To silence that part and align the rest, give --trim-ends.
      """
    :end_differs(time, count) => """
      the tracks have different sound at the end.
      The last trustworthy window is at {seconds(time)}, and {count} windows after it differ.
      A recorder may have been paused. To silence that part and align the rest, give --trim-ends.
      """
  }
}

fn off_line_reason(time: F64, miss: F64, tolerance: F64) -> Text {
  places = enough_places(3, tried => {
    as_printed(miss * 1000.0, tried) > as_printed(tolerance * 1000.0, tried)
  })

  """
    the trustworthy windows don't agree on one offset and drift.
    The one at {seconds(time)} is {milliseconds(miss, places)} off the best line, and --tolerance is {milliseconds(tolerance, places)}.
    A track may have a gap or an edit, or the sound may have moved between the microphones.
    """
}

fn drift_reason(drift_ppm: F64, limit_ppm: F64) -> Text {
  places = enough_places(2, tried => as_printed(drift_ppm.abs(), tried) > limit_ppm)
  "the drift is {signed(drift_ppm, places)} ppm, which exceeds the limit of {limit_ppm} ppm (--max-drift)."
}

// The fewest decimals, from `usual` up, that show a figure to be beyond its limit.
fn enough_places(usual: Places, is_shown: fn(Places) -> Bool) -> Places {
  for places in usual..=100 {
    if is_shown(places) { return places }
  }

  usual
}

fn as_printed(value: F64, places: Places) -> F64 {
  value.to_fixed(places).to_float() else panic("a printed number reads back")
}

fn split_reason(between: Span) -> Text {
  """
    the timing steps between {seconds(between.start)} and {seconds(between.end)}, and no voice is heard on both sides of that.
    There may be a gap in a track, or one speaker may have taken over from another for good.
    """
}

fn why_not_followed(follow: Int?, voice_count: Int) -> Text {
  needed = "the {verdict.min_windows} matches that it takes to follow"
  match follow {
    none => "no voice has {needed} one."
    some(number) if number > voice_count => "there's no voice {number} to follow (--follow)."
    some(number) => "voice {number} doesn't have {needed} it (--follow)."
  }
}

// A line on a match that's this many seconds off, or nothing if no speaker could explain that.
fn spacing_advice(miss: F64, limits: Limits) -> Text {
  if limits.bounds() is some(bounds) {
    "\nThe voices' offsets may span {milliseconds(bounds.span)}. If the microphones were further apart, raise --spacing."
  } else if miss <= verdict.widest_span {
    "\nIf the speakers sit apart, give the distance between the microphones as --spacing METRES."
  } else {
    ""
  }
}

fn windows(measurement: Measurement) -> Text {
  examined = measurement.windows
  silent = examined.count(window => window.finding is :silent)
  ambiguous = examined.count(window => window.finding is :ambiguous)
  unmatched = examined.count(window => window.finding is :unmatched)
  "windows: {measurement.evidence.matches.size} of {examined.size} trustworthy"
    + " ({silent} silent, {ambiguous} ambiguous, {unmatched} unmatched)"
}

fn seconds(time: F64) -> Text { "{time.to_fixed(2)} s" }

fn milliseconds(time: F64, places: Places = 3) -> Text { "{(time * 1000.0).to_fixed(places)} ms" }

fn signed(value: F64, places: Places) -> Text {
  (if as_printed(value, places) < 0.0 { "-" } else { "+" }) + value.abs().to_fixed(places)
}

expect signed(1.5, 2) == "+1.50"
expect signed(-0.25, 2) == "-0.25"
expect signed(-0.001, 2) == "+0.00"
