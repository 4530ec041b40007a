// Takes a window from one signal, the source, and looks for it in the other. A slot is a place for
// a window, given by its first sample.
import ./correlate { Correlator }
import ./guide { Guide }
import ./resample { Resampler, floor_to_int, padded }
import ./signal { Signal }
import ./span { Span }
import ./trust { Reading, Window }

pub type Surveyor {
  pub readonly source: read Signal,
  pub readonly searched: read Signal,
  pub readonly window_size: Size,
  pub readonly correlator: Correlator,
}

pub fn Surveyor.new(source: Signal, searched: Signal) -> Surveyor {
  require source.rate == searched.rate

  window_size = max(source.rate / 2, 256)  // half a second, unless the rate is very low
  Surveyor { source, searched, window_size, correlator: Correlator.new(searched.flat, window_size) }
}

pub fn Surveyor.overlap(self, guide: Guide) -> Span {
  guide.overlap(@source.seconds, @searched.seconds)
}

// Where the line lays a window of the source in the searched signal, or as near that as it fits.
pub fn Surveyor.lag_at(self, start: Int, guide: Guide) -> Int {
  require @window_size <= @searched.size()

  @start_at(guide.searched_time(@middle(F64(start)))).clamp(0, @searched.size() - @window_size)
}

// Where each window starts, for as many as fit in a span of the source.
pub fn Surveyor.slots(self, span: Span) -> List<Int> {
  rate = F64(@source.rate)
  start = floor_to_int(max(span.start * rate, 0.0)) + signal.frame_size
  end = floor_to_int(min(span.end * rate, F64(@source.size()))) - signal.frame_size
  slot_starts(start, end, @window_size)
}

pub fn Surveyor.window_seconds(self) -> F64 { F64(@window_size) / F64(@source.rate) }

// The time of a window's middle, in either signal, if it starts here. That may be between samples.
pub fn Surveyor.middle(self, start: F64) -> F64 {
  (start + F64(@window_size) / 2.0) / F64(@source.rate)
}

// Where a window starts, in either signal, if its middle is at this time.
pub fn Surveyor.start_at(self, time: F64) -> Int {
  floor_to_int(time * F64(@source.rate) - F64(@window_size) / 2.0)
}

// Stretches the source's windows by a pace: the searched signal's seconds for each of the source's.
pub type Stretcher { pace: F64, resampler: Resampler }

pub fn Stretcher.new(pace: F64) -> Stretcher {
  Stretcher { pace, resampler: Resampler.new(1.0 / pace, 16) }
}

// The source's window that starts here, stretched about its middle.
pub fn Surveyor.stretched(self, start: Int, stretcher: Stretcher) -> List<F32> {
  half = F64(@window_size) / 2.0
  stretcher.resampler.run(F64(start) + half - half / stretcher.pace, @window_size, (from, to) => {
    padded(@source.flat, from, to)
  })
}

// Looks for the window that starts here in the whole of the searched signal.
pub fn Surveyor.examine(self, start: Int, stretcher: Stretcher) -> Window {
  correlation = @correlator.slide(@stretched(start, stretcher))
  reading = Reading {
    power: @source.power(start, @window_size),
    correlation,
    match_time: correlation.map(found => @middle(found.position)) else 0.0,
    match_power: correlation.map(found => @searched.power(found.lag, @window_size)) else 0.0,
    beside_tone: min(
      @source.power_beside_tone(start, @window_size),
      correlation.map(found => @searched.power_beside_tone(found.lag, @window_size)) else 0.0,
    ),
  }

  Window.new(start, @middle(F64(start)), reading)
}

// Spreads as many windows as fit from `start` to `end`, so that no sample is evidence twice.
fn slot_starts(start: Int, end: Int, window_size: Size) -> List<Int> {
  count = max(end - start, 0) / window_size
  List.filled_by(count, slot => start + slot * (end - start - window_size) / max(count - 1, 1))
}
