// Deals with the windows beside a silence in one track, such as the zeros that it's padded with.
import ./guide { Guide, speakers_tolerance }
import ./span { End }
import ./surveyor { Stretcher, Surveyor }
import ./trust { Window }
import ./verdict

const silence_parts = 8

// Such a window has no true match to find.
pub fn faces_silence(surveyor: Surveyor, window: Window, guide: Guide) -> Bool {
  falls_on_silence(surveyor, window, guide.searched_time(window.time))
}

// The last instant of sound beside a silence draws false matches, as a click would. They come first
// or last in both tracks, so they'd pass for a gap, though they're mostly a match with silence.
pub fn is_drawn_to_an_edge(surveyor: Surveyor, window: Window, guide: Guide) -> Bool {
  window.pair() is some(pair)
    and not guide.has(pair)
    and faces_silence(surveyor, window, guide)
    and falls_on_silence(surveyor, window, pair.searched)
}

// Where padding takes up nearly all of a fifth, what sound is left there can fall between two
// windows' middles. So one is put just inside it, in place of those whose samples it shares.
pub fn add_match_in_fifth(surveyor: Surveyor, guide: Guide, end: End, edit windows: List<Window>) {
  overlap = surveyor.overlap(guide)
  inner_edge = overlap.at(end) - end.outward * verdict.end_share * (overlap.end - overlap.start)
  if guide.matched_times(windows).any(time => not end.is_beyond(inner_edge, time)) { return }

  // judge's own line may put the fifth a little further out.
  time = inner_edge + end.outward * speakers_tolerance
  step = end.outward * surveyor.window_seconds()
  has_sound = not is_either_silent(surveyor, time + 0.25 * step, guide)
  is_padded =
    overlap.has(time + 1.75 * step) and is_either_silent(surveyor, time + 1.5 * step, guide)
  if not (has_sound and is_padded) { return }

  window = surveyor.examine(surveyor.start_at(time), Stretcher.new(guide.pace()))
  if window.finding is :matched(_) {
    windows.retain(other => (other.start - window.start).abs() >= surveyor.window_size)
    windows.push(window)
  }
}

// Whether either signal is silent for half a window, around this time of the source.
fn is_either_silent(surveyor: Surveyor, time: F64, guide: Guide) -> Bool {
  (size, inset) = (surveyor.window_size / 2, surveyor.window_size / 4)
  surveyor.source.is_silent(surveyor.start_at(time) + inset, size)
    or surveyor.searched.is_silent(surveyor.start_at(guide.searched_time(time)) + inset, size)
}

// Whether most of a window's sound falls on silence, if its middle is laid at this time of the
// searched signal. It's weighed in parts, since a silence can begin partway through a window.
fn falls_on_silence(surveyor: Surveyor, window: Window, time: F64) -> Bool {
  lag = surveyor.start_at(time)
  size = surveyor.window_size / silence_parts
  var total = 0.0, on_silence = 0.0
  for part in 0..silence_parts {
    power = surveyor.source.power(window.start + part * size, size)
    total += power
    if surveyor.searched.is_silent(lag + part * size, size) { on_silence += power }
  }

  on_silence > total / 2.0
}
