// Lays two signals together by a line, and finds where they hold the same sound, and where
// different. The survey can't tell different sound from a quiet room, since neither gives it a
// match.
import math
import parallel
import ./correlate { Correlation }
import ./guide { Guide }
import ./resample { floor_to_int }
import ./signal { Signal }
import ./span { Span }
import ./surveyor { Stretcher, Surveyor }
import ./trust { Window }

// The same sound is looked for this many seconds either side of the line, for a far-off speaker.
const far_speaker_radius = 0.05

// A window is loud if it has this share of its track's usual power. Hiss is steady, and so is a
// room's hum, so the part that comes and goes needs less.
const steady_share = 0.5
const changing_share = 0.1

// Quieter sound counts if both tracks have some that comes and goes, down to 20 dB below their
// usual power. Talk at that level has many windows that are 3 dB lower still.
const quiet_share = 0.005

// Hiss wavers too, but each of its frequencies does so by itself. Its `unison` is about 3.5, and
// over this in about one window in a thousand.
const min_unison = 11.0

// Notes are too narrow for unison. But between them the power falls to this share, as hiss's
// doesn't.
const lull_share = 0.1

// A match this strong leaves no room for other sound, even if it's ambiguous.
const whole_match = 0.85

// Two windows change alike if their changes have at least this similarity.
const min_similarity = 0.3
const min_pitch_similarity = 0.2

// The power that's usual for the event's sound in each signal. Here a power is only that of the
// band that's compared, since a rumble or a hum below it says nothing about the event.
pub data Levels { source: F64, searched: F64 }

// The median over the trustworthy windows. There has to be one.
pub fn Levels.of(surveyor: Surveyor, windows: [Window]) -> Levels {
  matched = windows.filter(window => window.finding is :matched(_))
  lags = matched.filter_map(window => window.reading.correlation?.lag)
  Levels {
    source: median_power(
      surveyor.source,
      matched.map(window => window.start),
      surveyor.window_size,
    ),
    searched: median_power(surveyor.searched, lags, surveyor.window_size),
  }
}

fn median_power(signal: Signal, starts: [Int], size: Size) -> F64 {
  require starts.size > 0

  starts.map(start => Sound.of(signal, start, size).power()).sorted()[starts.size / 2]
}

// It's :same if there's one clear match near the line. It's :different if one signal is loud and
// the other has something else, or if each has its own sound that comes and goes.
pub type Likeness = same | different | unknown

// `start` and `time` are the source's, as in a Window. `match_time` is the searched signal's, for
// the best match near the line, if neither is silent.
pub data Comparison { start: Int, time: F64, likeness: Likeness, match_time: F64? = none }

// Compares each window of a span, in order.
pub fn along(surveyor: Surveyor, span: Span, guide: Guide, usual: Levels) -> List<Comparison> {
  require surveyor.window_size <= surveyor.searched.size()

  (source, searched, size) = (surveyor.source, surveyor.searched, surveyor.window_size)
  stretcher = Stretcher.new(guide.pace())
  parallel.map(surveyor.slots(span), start => {
    time = surveyor.middle(F64(start))
    lag = surveyor.lag_at(start, guide)

    // Silence isn't evidence of a difference either: a microphone that's off would miss any sound.
    if source.is_silent(start, size) or searched.is_silent(lag, size) {
      return Comparison { start, time, likeness: :unknown }
    }

    window = surveyor.stretched(start, stretcher)
    near = surveyor.correlator.slide_near(
      window,
      lag,
      floor_to_int(far_speaker_radius * F64(source.rate)),
    )
    (here, there) = (Sound.of(source, start, size), Sound.of(searched, lag, size))
    Comparison {
      start,
      time,
      likeness: likeness(here, there, usual, near),
      match_time: surveyor.middle(near.position),
    }
  })
}

fn likeness(source: Sound, searched: Sound, usual: Levels, near: Correlation) -> Likeness {
  if near.best < trust.min_strength {
    is_loud = source.is_loud(usual.source) or searched.is_loud(usual.searched)
    return if is_loud or has_own_sound_in_each(source, searched, usual) {
      :different
    } else {
      :unknown
    }
  }

  if near.rival < trust.rival_share * near.best { return :same }
  if near.best >= whole_match { return :unknown }

  // A buzz matches at every cycle, whatever is said over it. So an ambiguous match only vouches for
  // the steady sound, and the rest has to come and go alike.
  is_changing = source.is_changing(usual.source) or searched.is_changing(usual.searched)
  is_different = (is_changing and similarity(source.changes(), searched.changes()) < min_similarity)
    or has_own_sound_in_each(source, searched, usual)
  if is_different { :different } else { :unknown }
}

// Hiss and echo can keep a quiet sound from matching itself, but its pitches still change alike.
fn has_own_sound_in_each(source: Sound, searched: Sound, usual: Levels) -> Bool {
  source.comes_and_goes(usual.source)
    and searched.comes_and_goes(usual.searched)
    and similarity(source.pitch_changes(), searched.pitch_changes()) < min_pitch_similarity
}

// The power at each frequency, in each piece of a window.
type Sound { pieces: List<List<F64>> }

fn Sound.of(signal: Signal, start: Int, size: Size) -> Sound {
  Sound { pieces: signal.spectra(start, size) }
}

fn Sound.power(self) -> F64 { @pieces.sum(piece => piece.sum()) / F64(@pieces.size) }

fn Sound.is_loud(self, usual: F64) -> Bool {
  @power() >= steady_share * usual or @is_changing(usual)
}

// The steady part is taken to be the quietest piece.
fn Sound.steady_power(self) -> F64 {
  @pieces.map(piece => piece.sum()).min() else panic("there are pieces")
}

fn Sound.is_changing(self, usual: F64) -> Bool {
  @power() - @steady_power() >= changing_share * usual
}

// At this level, how much the power changes isn't enough to tell a sound from hiss.
fn Sound.comes_and_goes(self, usual: F64) -> Bool {
  @power() - @steady_power() >= quiet_share * usual
    and (@unison() >= min_unison or @steady_power() <= lull_share * @power())
}

// How much the frequencies rise and fall together, against how much each does by itself. It's the
// F ratio of an analysis of variance by piece.
fn Sound.unison(self) -> F64 {
  (together, apart) = (@swells(), @pitch_changes())
  frequencies = F64(@pieces[0].size)
  frequencies * (frequencies - 1.0) * math.dot(together, together) / math.dot(apart, apart)
}

// How far each frequency's level is from its mean, in each piece. Steady sound leaves nothing. A
// level is the fourth root of a power, so that two loud tones that beat can't outweigh the rest.
fn Sound.changes(self) -> List<F64> {
  var changes = List<F64>()
  for frequency in 0..@pieces[0].size {
    levels = @pieces.map(piece => piece[frequency].sqrt().sqrt())
    mean = levels.sum() / F64(levels.size)
    changes.append(levels.map(level => level - mean))
  }

  changes
}

// For each piece, the mean of its frequencies' changes.
fn Sound.swells(self) -> List<F64> {
  var swells = List.filled(@pieces.size, 0.0)
  for at, change in @changes() { swells[at % swells.size] += change / F64(@pieces[0].size) }
  swells
}

// The changes without the swells, which two different sounds can have in common by chance.
fn Sound.pitch_changes(self) -> List<F64> {
  (changes, swells) = (@changes(), @swells())
  List.filled_by(changes.size, at => changes[at] - swells[at % swells.size])
}

// It's 1 if two lists are in proportion, and about 0 if they're unrelated.
fn similarity(a: [F64], b: [F64]) -> F64 {
  spread = (math.dot(a, a) * math.dot(b, b)).sqrt()
  if spread > 0.0 { math.dot(a, b) / spread } else { 0.0 }
}
