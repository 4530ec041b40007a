// Narrows each split between voices, so that less is trimmed and a gap is placed more exactly.
import ./compare { Comparison, Levels }
import ./guide { Guide, VoiceGuide, voices_and_splits }
import ./parallels { Bounds }
import ./span { End, Span }
import ./survey
import ./surveyor { Surveyor }
import ./trust { Pair, Window }

// A voice is only looked for across a split if it's heard in this many windows there. Some cough or
// knock could have its offset by chance, and would hide a gap. Fewer are a second of talk to lose.
const windows_across_a_split = 3

// The survey skips most windows, so a voice can be heard well beyond its matches. If there's a
// split, every window is compared, and each voice gets a match as far toward it as it's heard.
pub fn narrow(
  surveyor: Surveyor,
  guide: Guide,
  usual: Levels,
  bounds: Bounds,
  edit windows: List<Window>,
) {
  (voices, splits) = voices_and_splits(windows, bounds) else return
  if splits.is_empty() { return }

  compared = compare.along(surveyor, surveyor.overlap(guide), guide, usual)
  for voice in voices {
    for end in End.all {
      candidates = heard_toward_a_split(voice, end, splits, compared) else continue
      if survey.match_toward(end, surveyor, guide, candidates, windows) is some(window) {
        windows.push(window)
      }
    }
  }
}

// The windows where a voice is heard beyond one end of its matches, if there's a split that way.
fn heard_toward_a_split(
  voice: VoiceGuide,
  end: End,
  splits: [Span],
  compared: [Comparison],
) -> List<Comparison>? {
  outermost = voice.matched.at(end)
  nearest = try end.inward(splits).last_where(split => end.is_beyond(split.at(end), outermost))
  heard = compared.filter(window => {
    end.is_beyond(window.time, outermost) and is_heard(voice.guide, window)
  })

  short_of_it = heard.filter(window => end.is_beyond(nearest.at(end), window.time))
  if heard.size - short_of_it.size >= windows_across_a_split { heard } else { short_of_it }
}

fn is_heard(voice: Guide, window: Comparison) -> Bool {
  window.likeness is :same
    and window.match_time is some(searched)
    and voice.has(Pair { source: window.time, searched })
}
