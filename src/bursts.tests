import random
import ./guide { exact_guide }
import ./helpers { add_rustle, noise, track_of }
import ./signal { Signal }
import ./span { Span }
import ./survey

fn in_step() -> Guide { exact_guide(0.0, 0.0) }

// Surveys 30 s at 1 kHz. Two of the sections run from 10.2 s to 14.7 s, and on to 21.9 s.
fn surveyed_along(source: [F32], searched: [F32]) -> List<Window> {
  signals = [source, searched].map(samples => Signal.new(track_of(samples, 1000, :f32), 1000))
  survey.along(Surveyor.new(signals[0], signals[1]), Span { start: 0.0, end: 30.0 }, 4, in_step())
}

test "a burst gives way to clean sound, even if it's faint enough to match" {
  talk = noise(1, 30_000, 0.01)
  var rustled = copy talk, rng = random.new(2)
  add_rustle(edit rustled[17_000..18_000], each(0.025, 0.2), edit rng)
  expect surveyed_along(rustled, talk).all(window => window.strength() > 0.5)
}

test "a window that stands in for a burst counts only if another agrees with it" {
  // The searched signal has just one or both of two quiet stretches, 5 s late.
  var source = noise(1, 30_000, 0.1), searched = noise(2, 30_000, 0.1)
  starts: List<Int> = each([17_000], [11_000, 17_000])
  for start in starts {
    quiet = noise(start, 2000, 0.01)
    source[start..start + 2000].copy_from(quiet)
    searched[start + 5000..start + 7000].copy_from(quiet)
  }

  leads = surveyed_along(source, searched).filter_map(window => lead_of(window, in_step()))
  expect leads.size == if starts.size == 1 { 0 } else { 2 }
  expect leads.all(lead => lead.is_near(5.0, 1e-4))
}
