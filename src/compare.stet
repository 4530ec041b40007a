// Lays two signals together by a line, and finds where they hold different sound. The survey can't
// tell that from a quiet room, since neither gives it a match.
import parallel
import ./line { Line }
import ./resample { whole }
import ./signal { Signal }
import ./survey { Span, Surveyor }

// The same sound is looked for this many seconds either side of the line, for a far-off speaker.
const reach = 0.05

// A window is loud if it has this share of its track's usual power. Hiss is steady, and so is a
// room's hum, so the part that comes and goes needs less.
const steady_share = 0.5
const changing_share = 0.1

// A window's steady part is taken to be the quietest of this many pieces.
const pieces = 8

// The power that's usual for the event's sound in each signal.
pub data Levels { source: F64, searched: F64 }

// Returns the middle of each window of a span where one signal is loud, and the other has something
// else. Silence isn't evidence of that either: a microphone that's off would miss any sound.
pub fn mismatches(surveyor: Surveyor, span: Span, fitted: Line, usual: Levels) -> List<F64> {
  require surveyor.window_size <= surveyor.searched.size()

  (source, searched, size) = (surveyor.source, surveyor.searched, surveyor.window_size)
  rate = F64(source.rate)
  half = F64(size) / 2.0
  stretcher = survey.stretcher(fitted.pace())
  found = parallel.map(surveyor.slots(span), start => {
    time = (F64(start) + half) / rate
    lag = whole(fitted.second_time(time) * rate - half).clamp(0, searched.size() - size)
    is_mismatch = source.power(start, size) >= signal.silence
      and searched.power(lag, size) >= signal.silence
      and (is_loud(source, start, size, usual.source)
        or is_loud(searched, lag, size, usual.searched))
      and surveyor.correlator.strength_near(
        surveyor.stretched(start, stretcher, fitted.pace()),
        lag,
        whole(reach * rate),
      ) < survey.min_strength
    (time, is_mismatch)
  })

  found.filter_map(((time, is_mismatch)) => if is_mismatch { time } else { none })
}

fn is_loud(signal: Signal, start: Int, size: Size, usual: F64) -> Bool {
  power = signal.power(start, size)
  piece = size / pieces
  steady = List.filled_by(pieces, at => signal.power(start + at * piece, piece)).min()
    else panic("there are pieces")
  power >= steady_share * usual or power - steady >= changing_share * usual
}
