// Looks for the line in two passes. The first finds roughly where the signals overlap. The second
// puts its windows there, stretched by the rough drift so that their matches are sharp.
import ./guide { Guide }
import ./parallels { Bounds }
import ./span { Span }
import ./survey
import ./surveyor { Surveyor }
import ./trust { Window }

// Drift blurs a window's match, so the first pass tries these in turn until it finds a line. They
// don't depend on the editor's limit, so that a refusal can say what the drift really is.
const trial_drifts_ppm = [0, 2000, -2000, 4000, -4000, 6000, -6000, 8000, -8000]

const rough_sections = 32
const rough_tolerance = 0.002
const min_rough_matches = 3
const fine_sections = 96

// A trial that finds no line tries up to this many quieter windows, and unrelated tracks pay for
// them all. Real clocks are within reach of the unstretched trial, so that one looks hardest.
const unstretched_probes = 96
const stretched_probes = 16

// A window that's stretched wrongly by this much moves its match by at most 2.5 microseconds.
const harmless_ppm = 10.0

// Returns the windows that were examined for the line. If there's no line, they're those of the
// unstretched trial. With `bounds`, the other microphone's speaker is looked for too.
pub fn for_the_line(surveyor: Surveyor, bounds: Bounds?) -> List<Window> {
  everywhere = Span { start: 0.0, end: surveyor.source.seconds }

  var unstretched = List<Window>()
  for drift_ppm in trial_drifts_ppm {
    pace = 1.0 + F64(drift_ppm) / 1e6
    rough = survey.loudest_windows(surveyor, everywhere, rough_sections, pace)
    proposed = rough_guide(rough) else {
      count = if drift_ppm == 0 { unstretched_probes } else { stretched_probes }
      rough_guide(rough + survey.under_bursts(surveyor, everywhere, rough_sections, pace, count))
    }

    if proposed is some(found) {
      // A window outside the overlap is kept, since a match there speaks against the line.
      overlap = surveyor.overlap(found)
      outside = rough.filter(window => not overlap.has(window.time))
      fine = fine_survey(surveyor, overlap, found)
      if bounds is not none and Guide.for_all_speakers(fine, bounds) is some(guide) {
        return outside + fine + survey.other_side(surveyor, overlap, fine_sections, guide, fine)
      }

      return outside + fine
    }

    if drift_ppm == 0 { unstretched = rough }
  }

  unstretched
}

fn fine_survey(surveyor: Surveyor, overlap: Span, rough: Guide) -> List<Window> {
  windows = survey.along(surveyor, overlap, fine_sections, rough)

  // On a short track, blurred windows can give a drift that's far enough out to bias these too.
  better = rough_guide(windows) else return windows
  if better.drift_ppm().is_near(rough.drift_ppm(), harmless_ppm) { return windows }
  survey.along(surveyor, overlap, fine_sections, better)
}

fn rough_guide(windows: [Window]) -> Guide? {
  guide = try Guide.fit(windows, rough_tolerance)
  if guide.matched_times(windows).size >= min_rough_matches { guide } else { none }
}
