// Lays two signals together by a line, and finds where they hold the same sound, and where
// different. The survey can't tell different sound from a quiet room, since neither gives it a
// match.
import math
import parallel
import ./correlate { Correlation }
import ./line { Line }
import ./resample { whole }
import ./signal { Signal }
import ./survey { Span, Surveyor, Window }

// The same sound is looked for this many seconds either side of the line, for a far-off speaker.
const reach = 0.05

// A window is loud if it has this share of its track's usual power. Hiss is steady, and so is a
// room's hum, so the part that comes and goes needs less.
const steady_share = 0.5
const changing_share = 0.1

// A match this strong leaves no room for other sound, even if it's ambiguous.
const whole_match = 0.85

// Two windows change alike if their changes have at least this correlation.
const min_agreement = 0.3

// The power that's usual for the event's sound in each signal. Here a power is only that of the
// band that's compared, since a rumble or a hum below it says nothing about the event.
pub data Levels { source: F64, searched: F64 }

// The median over the trustworthy windows. There has to be one.
pub fn Levels.of(surveyor: Surveyor, windows: [Window]) -> Levels {
  matched = windows.filter(window => window.finding is :matched(_))
  lags = matched.filter_map(window => window.reading.correlation?.lag)
  Levels {
    source: median_power(
      surveyor.source,
      matched.map(window => window.start),
      surveyor.window_size,
    ),
    searched: median_power(surveyor.searched, lags, surveyor.window_size),
  }
}

fn median_power(signal: Signal, starts: [Int], size: Size) -> F64 {
  require starts.size > 0

  starts.map(start => Sound.of(signal, start, size).power()).sorted()[starts.size / 2]
}

// It's :same if there's one clear match near the line, and :different if one signal is loud and the
// other has something else.
pub type Likeness = same | different | unknown

// `start` and `time` are the source's, as in a Window.
pub data Comparison { start: Int, time: F64, likeness: Likeness }

// Compares each window of a span, in order.
pub fn along(surveyor: Surveyor, span: Span, fitted: Line, usual: Levels) -> List<Comparison> {
  require surveyor.window_size <= surveyor.searched.size()

  (source, searched, size) = (surveyor.source, surveyor.searched, surveyor.window_size)
  rate = F64(source.rate)
  half = F64(size) / 2.0
  stretcher = survey.stretcher(fitted.pace())
  parallel.map(surveyor.slots(span), start => {
    time = (F64(start) + half) / rate
    lag = whole(fitted.second_time(time) * rate - half).clamp(0, searched.size() - size)

    // Silence isn't evidence of a difference either: a microphone that's off would miss any sound.
    if source.power(start, size) < signal.silence or searched.power(lag, size) < signal.silence {
      return Comparison { start, time, likeness: :unknown }
    }

    window = surveyor.stretched(start, stretcher, fitted.pace())
    near = surveyor.correlator.slide_near(window, lag, whole(reach * rate))
    (here, there) = (Sound.of(source, start, size), Sound.of(searched, lag, size))
    Comparison { start, time, likeness: likeness(here, there, usual, near) }
  })
}

fn likeness(source: Sound, searched: Sound, usual: Levels, near: Correlation) -> Likeness {
  if near.best < survey.min_strength {
    is_loud = source.is_loud(usual.source) or searched.is_loud(usual.searched)
    return if is_loud { :different } else { :unknown }
  }

  if near.rival < survey.rival_share * near.best { return :same }

  // A buzz matches at every cycle, whatever is said over it. So an ambiguous match only vouches for
  // the steady sound, and the rest has to come and go alike.
  is_different = near.best < whole_match
    and (source.is_changing(usual.source) or searched.is_changing(usual.searched))
    and agreement(source.changes(), searched.changes()) < min_agreement
  if is_different { :different } else { :unknown }
}

// The power at each frequency, in each piece of a window.
type Sound { pieces: List<List<F64>> }

fn Sound.of(signal: Signal, start: Int, size: Size) -> Sound {
  Sound { pieces: signal.spectra(start, size) }
}

fn Sound.power(self) -> F64 { @pieces.sum(piece => piece.sum()) / F64(@pieces.size) }

fn Sound.is_loud(self, usual: F64) -> Bool {
  @power() >= steady_share * usual or @is_changing(usual)
}

// The steady part is taken to be the quietest piece.
fn Sound.is_changing(self, usual: F64) -> Bool {
  steady = @pieces.map(piece => piece.sum()).min() else panic("there are pieces")
  @power() - steady >= changing_share * usual
}

// How far each frequency's level is from its mean, in each piece. Steady sound leaves nothing. A
// level is the fourth root of a power, so that two loud tones that beat can't outweigh the rest.
fn Sound.changes(self) -> List<F64> {
  var changes = List<F64>()
  for frequency in 0..@pieces[0].size {
    levels = @pieces.map(piece => piece[frequency].sqrt().sqrt())
    mean = levels.sum() / F64(levels.size)
    changes.append(levels.map(level => level - mean))
  }

  changes
}

// It's 1 if two lists are in proportion, and about 0 if they're unrelated.
fn agreement(a: [F64], b: [F64]) -> F64 {
  spread = (math.dot(a, a) * math.dot(b, b)).sqrt()
  if spread > 0.0 { math.dot(a, b) / spread } else { 0.0 }
}
