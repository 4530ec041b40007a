// Takes windows from one signal, looks for each in the other, and says which are evidence.
import parallel
import ./correlate { Correlation, Correlator }
import ./line { Line }
import ./resample { Resampler, padded, whole }
import ./signal { Signal }

pub const min_strength = 0.2

// A rival with this share of the best match's strength, or more, is nearly equal to it.
pub const rival_share = 0.7

// Only :matched is evidence. It has the time of the match's middle in the searched signal.
pub type Finding = silent | unmatched | ambiguous | matched(time: F64)

// `start` is the window's first sample, and `time` is its middle. Each time is in seconds, by its
// own track's clock.
pub type Window {
  pub readonly start: Int,
  pub readonly time: F64,
  pub readonly reading: Reading,
  pub readonly finding: Finding,
}
  claim (@finding is :matched(_)) == is_trustworthy(@reading)

// What's measured of a window. Flattening hides how loud a track is, so the powers are as recorded.
pub data Reading {
  power: F64,
  correlation: Correlation?,
  match_power: F64,  // the searched signal's power under the best match
}

// A window is evidence just when it has a strong match with no close rival, and both it and that
// match are above -80 dBFS.
pub spec fn is_trustworthy(reading: Reading) -> Bool {
  reading.power >= 1e-8
    and reading.match_power >= 1e-8
    and reading.correlation is some(found)
    and found.best >= 0.2
    and found.rival < 0.7 * found.best
}

pub data Span { start: F64, end: F64 }

pub fn Span.has(self, time: F64) -> Bool { @start <= time <= @end }

pub type Surveyor {
  pub readonly source: read Signal,
  pub readonly searched: read Signal,
  pub readonly window_size: Size,
  pub readonly correlator: Correlator,
}

pub fn Surveyor.new(source: Signal, searched: Signal) -> Surveyor {
  require source.rate == searched.rate

  window_size = max(source.rate / 2, 256)  // half a second, unless the rate is very low
  Surveyor { source, searched, window_size, correlator: Correlator.new(searched.flat, window_size) }
}

// Examines a window in each section of a span of the source, in order. There are about
// `section_count` sections if the span is long enough, and some short ones near its ends. Each
// window is first stretched by `pace`, the searched signal's seconds for each of the source's.
pub fn Surveyor.survey(self, span: Span, section_count: Int, pace: F64) -> List<Window> {
  slots = @slots(span)
  resampler = stretcher(pace)
  parallel.map(sections(slots.size, section_count), ((from, to)) => {
    loudest = slots[from..to].max_by(slot => @source.power(slot, @window_size))
      else panic("no section is empty")
    @examine(loudest, resampler, pace)
  })
}

// A speaker who's near the other microphone is never the loudest in the source. So this examines
// the window of each section that the line lays on the searched signal's loudest, unless it's one
// of those that `survey` examined.
pub fn Surveyor.survey_other_side(
  self,
  span: Span,
  section_count: Int,
  fitted: Line,
  surveyed: [Window],
) -> List<Window> {
  slots = @slots(span)
  loudest = parallel.map(sections(slots.size, section_count), ((from, to)) => {
    slots[from..to].max_by(slot => @searched.power(@lag_at(slot, fitted), @window_size))
      else panic("no section is empty")
  })

  resampler = stretcher(fitted.pace())
  parallel.map(
    loudest.filter(slot => not surveyed.any(window => window.start == slot)),
    slot => @examine(slot, resampler, fitted.pace()),
  )
}

// Where the line lays a window of the source in the searched signal, or as near that as it fits.
pub fn Surveyor.lag_at(self, start: Int, fitted: Line) -> Int {
  require @window_size <= @searched.size()

  time = (F64(start) + F64(@window_size) / 2.0) / F64(@source.rate)
  @start_at(fitted.second_time(time)).clamp(0, @searched.size() - @window_size)
}

// Where each window starts, for as many as fit in a span of the source.
pub fn Surveyor.slots(self, span: Span) -> List<Int> {
  rate = F64(@source.rate)
  start = whole(max(span.start * rate, 0.0)) + signal.frame_size
  end = whole(min(span.end * rate, F64(@source.size()))) - signal.frame_size
  slot_starts(start, end, @window_size)
}

pub fn Surveyor.window_seconds(self) -> F64 { F64(@window_size) / F64(@source.rate) }

// Where a window starts, in either signal, if its middle is at this time.
pub fn Surveyor.start_at(self, time: F64) -> Int {
  whole(time * F64(@source.rate) - F64(@window_size) / 2.0)
}

pub fn stretcher(pace: F64) -> Resampler { Resampler.new(1.0 / pace, 16) }

// The source's window that starts here, stretched about its middle by `stretcher(pace)`.
pub fn Surveyor.stretched(self, start: Int, resampler: Resampler, pace: F64) -> List<F32> {
  half = F64(@window_size) / 2.0
  resampler.run(F64(start) + half - half / pace, @window_size, (from, to) => {
    padded(@source.flat, from, to)
  })
}

// Looks for the window that starts here in the whole of the searched signal.
pub fn Surveyor.examine(self, start: Int, resampler: Resampler, pace: F64) -> Window {
  rate = F64(@source.rate)
  half = F64(@window_size) / 2.0
  correlation = @correlator.slide(@stretched(start, resampler, pace))
  reading = Reading {
    power: @source.power(start, @window_size),
    correlation,
    match_power: correlation.map(found => @searched.power(found.lag, @window_size)) else 0.0,
  }

  Window { start, time: (F64(start) + half) / rate, reading, finding: assess(reading, half, rate) }
}

// `half` is the distance from a window's start to its middle, in samples.
fn assess(reading: Reading, half: F64, rate: F64) -> Finding {
  claim (result is :matched(_)) == is_trustworthy(reading)

  // Neither digital silence, in either track, nor a tie ever is.
  claim if reading.power == 0.0 { result is :silent }
  claim if reading.match_power == 0.0 { result is not :matched(_) }
  claim if reading.correlation is some(found) and found.rival >= found.best {
    result is not :matched(_)
  }

  // Each test is written so that a NaN fails it.
  if not (reading.power >= signal.silence) { return :silent }
  found = reading.correlation else return :unmatched
  if not (found.best >= min_strength) { return :unmatched }
  if not (reading.match_power >= signal.silence) { return :silent }
  prove rival_share * found.best <= found.best by bits
  if not (found.rival < rival_share * found.best) { return :ambiguous }
  :matched((found.position + half) / rate)
}

// Spreads as many windows as fit from `start` to `end`, so that no sample is evidence twice.
fn slot_starts(start: Int, end: Int, window_size: Size) -> List<Int> {
  count = max(end - start, 0) / window_size
  List.filled_by(count, slot => start + slot * (end - start - window_size) / max(count - 1, 1))
}

// Divides 0..slot_count into ranges. They get shorter toward both ends, down to one slot, so that
// a short overlap is found and the very end of a long recording is checked.
fn sections(slot_count: Size, section_count: Int) -> List<(Int, Int)> {
  longest = max(slot_count.ceil_div(section_count), 1)
  var ranges = List<(Int, Int)>(), from = 0
  while from < slot_count {
    size = (min(from, slot_count - from) / 2).clamp(1, longest)
    ranges.push((from, from + size))
    from += size
  }

  ranges
}
