// Chooses which windows to examine. A survey divides a span into sections, and takes about one
// window from each.
import parallel
import ./bursts
import ./compare { Comparison }
import ./guide { Guide }
import ./span { End, Span }
import ./surveyor { Stretcher, Surveyor }
import ./trust { Window }

// This many windows are tried for a match toward an end. Each takes a search of the whole track,
// and a loop of music would fail them all.
const tries_toward_an_end = 8

// Examines the loudest window in each section of a span of the source, in order. There are about
// `section_count` sections if the span is long enough, and some short ones near its ends. Each
// window is first stretched by `pace`, the searched signal's seconds for each of the source's.
pub fn loudest_windows(
  surveyor: Surveyor,
  span: Span,
  section_count: Int,
  pace: F64,
) -> List<Window> {
  stretcher = Stretcher.new(pace)
  parallel.map(
    source_sections(surveyor, span, section_count),
    slots => surveyor.examine(slots[0], stretcher),
  )
}

// Examines up to `count` quieter windows, in case the loudest are bursts of noise.
pub fn under_bursts(
  surveyor: Surveyor,
  span: Span,
  section_count: Int,
  pace: F64,
  count: Int,
) -> List<Window> {
  picked = bursts.quieter_slots(surveyor, source_sections(surveyor, span, section_count), count)
  stretcher = Stretcher.new(pace)
  parallel.map(picked, slot => surveyor.examine(slot, stretcher))
}

// Like `loudest_windows`, but a window that's drowned by noise gives way to a clean one of its
// section.
pub fn along(surveyor: Surveyor, span: Span, section_count: Int, guide: Guide) -> List<Window> {
  bursts.loudest_or_clean(surveyor, source_sections(surveyor, span, section_count), guide, [])
}

// A speaker who's near the other microphone is never the loudest in the source. So this goes by
// how loud the searched signal is where the line lays each window. It skips a section whose loudest
// has been surveyed.
pub fn other_side(
  surveyor: Surveyor,
  span: Span,
  section_count: Int,
  guide: Guide,
  surveyed: [Window],
) -> List<Window> {
  taken = Set.of(surveyed.map(window => window.start))
  ranked = loudest_first(surveyor.slots(span), section_count, slot => {
    surveyor.searched.power(surveyor.lag_at(slot, guide), surveyor.window_size)
  })

  untaken = ranked
    .filter(slots => not taken.has(slots[0]))
    .map(slots => slots.filter(slot => not taken.has(slot)))
  bursts.loudest_or_clean(surveyor, untaken, guide, surveyed)
}

// Looks for one more match among some windows that have been compared, which are in order. It's the
// one that's furthest toward an end of them, whether that's at the overlap's end or at a split.
pub fn match_toward(
  end: End,
  surveyor: Surveyor,
  guide: Guide,
  compared: [Comparison],
  surveyed: [Window],
) -> Window? {
  // No sample is evidence twice.
  taken = surveyed.filter(window => window.finding is :matched(_))
  candidates = end.inward(compared).filter(window => {
    window.likeness is :same
      and taken.all(other => (other.start - window.start).abs() >= surveyor.window_size)
  })

  stretcher = Stretcher.new(guide.pace())
  for candidate in candidates.first_items(tries_toward_an_end) {
    window = surveyor.examine(candidate.start, stretcher)
    if window.finding is :matched(_) { return window }
  }

  none
}

fn source_sections(surveyor: Surveyor, span: Span, section_count: Int) -> List<List<Int>> {
  loudest_first(
    surveyor.slots(span),
    section_count,
    slot => surveyor.source.power(slot, surveyor.window_size),
  )
}

// Each section's slots, in the order of their powers.
fn loudest_first(slots: [Int], section_count: Int, power: pure fn(Int) -> F64) -> List<List<Int>> {
  powers = parallel.map(slots, power)
  sections(slots.size, section_count).map(((from, to)) => {
    List.filled_by(to - from, at => from + at).sorted_by(at => -powers[at]).map(at => slots[at])
  })
}

// Divides 0..slot_count into ranges. They get shorter toward both ends, down to one slot, so that
// a short overlap is found and the very end of a long recording is checked.
fn sections(slot_count: Size, section_count: Int) -> List<(Int, Int)> {
  longest = max(slot_count.ceil_div(section_count), 1)
  var ranges = List<(Int, Int)>(), from = 0
  while from < slot_count {
    size = (min(from, slot_count - from) / 2).clamp(1, longest)
    ranges.push((from, from + size))
    from += size
  }

  ranges
}
