// Chooses which windows of a span to examine. It divides the span into sections, and takes about
// one window from each.
import parallel
import ./line { Line }
import ./resample { whole }
import ./signal
import ./span { Span }
import ./surveyor { Stretcher, Surveyor }
import ./trust { Window }

// A section's clean sound is looked for this many seconds either side of the line. Beyond that,
// only a probe can find it, which is a window that's picked blind.
const reach = 3.0
const probes_per_section = 3

// Noise that drowns a match leaves the clean sound with less than this share of its power.
const burst_share = 0.25

// Two windows agree if their matches are the same distance from the line, to this many seconds.
// It takes in the step between any two voices.
const agreement = 0.05

// How many seconds a window's match is after where the line puts it.
fn lead_of(window: Window, fitted: Line) -> F64? {
  :matched(time) = window.finding else return none
  time - fitted.second_time(window.time)
}

// Examines the loudest window in each section of a span of the source, in order. There are about
// `section_count` sections if the span is long enough, and some short ones near its ends. Each
// window is first stretched by `pace`, the searched signal's seconds for each of the source's.
pub fn loudest_windows(
  surveyor: Surveyor,
  span: Span,
  section_count: Int,
  pace: F64,
) -> List<Window> {
  stretcher = Stretcher.new(pace)
  parallel.map(
    source_sections(surveyor, span, section_count),
    slots => surveyor.examine(slots[0], stretcher),
  )
}

// Examines up to `count` probes, spread over the sections. Each is much quieter than its section's
// loudest window, in case that's a burst of noise.
pub fn under_bursts(
  surveyor: Surveyor,
  span: Span,
  section_count: Int,
  pace: F64,
  count: Int,
) -> List<Window> {
  quieter = source_sections(surveyor, span, section_count)
    .map(slots => under_a_burst(surveyor, slots))
    .filter(slots => slots.size > 0)

  var picked = List<Int>()
  for at, slots in quieter {
    picked += probes(slots, at * count / quieter.size, (at + 1) * count / quieter.size)
  }

  stretcher = Stretcher.new(pace)
  parallel.map(picked, slot => surveyor.examine(slot, stretcher))
}

// The slots are loudest first.
fn under_a_burst(surveyor: Surveyor, slots: [Int]) -> List<Int> {
  ceiling = burst_share * surveyor.source.power(slots[0], surveyor.window_size)
  slots.filter(
    slot => signal.silence <= surveyor.source.power(slot, surveyor.window_size) < ceiling
  )
}

// Like `loudest_windows`, but a window that's drowned by noise gives way to a clean one of its
// section.
pub fn along(surveyor: Surveyor, span: Span, section_count: Int, fitted: Line) -> List<Window> {
  examine_each(surveyor, source_sections(surveyor, span, section_count), fitted, [])
}

// A speaker who's near the other microphone is never the loudest in the source. So this goes by
// how loud the searched signal is where the line lays each window. It skips a section whose loudest
// has been surveyed.
pub fn other_side(
  surveyor: Surveyor,
  span: Span,
  section_count: Int,
  fitted: Line,
  surveyed: [Window],
) -> List<Window> {
  taken = Set.of(surveyed.map(window => window.start))
  ranked = loudest_first(surveyor.slots(span), section_count, slot => {
    surveyor.searched.power(surveyor.lag_at(slot, fitted), surveyor.window_size)
  })

  untaken = ranked
    .filter(slots => not taken.has(slots[0]))
    .map(slots => slots.filter(slot => not taken.has(slot)))
  examine_each(surveyor, untaken, fitted, surveyed)
}

fn source_sections(surveyor: Surveyor, span: Span, section_count: Int) -> List<List<Int>> {
  loudest_first(
    surveyor.slots(span),
    section_count,
    slot => surveyor.source.power(slot, surveyor.window_size),
  )
}

// Returns a window for each section. Every further try is another chance of a false match, so a
// stand-in for the loudest is only taken if some other window agrees with it.
fn examine_each(
  surveyor: Surveyor,
  ranked: [List<Int>],
  fitted: Line,
  surveyed: [Window],
) -> List<Window> {
  stretcher = Stretcher.new(fitted.pace())
  tried = parallel.filled_by(ranked.size, section => {
    loudest = surveyor.examine(ranked[section][0], stretcher)
    (loudest, stand_in(surveyor, loudest, ranked[section], section, stretcher, fitted))
  })

  all = surveyed + tried.map(((loudest, clean)) => clean else loudest)
  leads = all.filter_map(window => lead_of(window, fitted))
  tried.map(((loudest, clean)) => {
    window = clean else return loudest
    lead = lead_of(window, fitted) else panic("a stand-in has a match")
    if leads.count(other => other.is_near(lead, agreement)) > 1 { window } else { loudest }
  })
}

// Returns a window of the section whose match is over twice as strong as its loudest's. A weak
// match gives way too, or a rustle's power would be taken for its track's usual level.
fn stand_in(
  surveyor: Surveyor,
  loudest: Window,
  slots: [Int],
  section: Int,
  stretcher: Stretcher,
  fitted: Line,
) -> Window? {
  needed = 2.0 * loudest.strength()
  if needed >= 1.0 { return none }

  audible = slots.filter(slot => not surveyor.source.is_silent(slot, surveyor.window_size))
  var tries = try clear_slots(surveyor, audible, stretcher, fitted)
  if loudest.finding is not :matched(_) {
    (from, to) = (section * probes_per_section, (section + 1) * probes_per_section)
    for slot in probes(audible[1..], from, to) { tries.push_unique(slot) }
  }

  for slot in tries.filter(slot => slot != loudest.start) {
    window = surveyor.examine(slot, stretcher)
    if window.strength() > needed { return window }
  }

  none
}

// Returns the first slot whose match near the line is at least half as clear as any other's, and
// then the clearest.
fn clear_slots(surveyor: Surveyor, slots: [Int], stretcher: Stretcher, fitted: Line) -> List<Int>? {
  radius = whole(reach * F64(surveyor.source.rate))
  clarities = slots.map(slot => {
    window = surveyor.stretched(slot, stretcher)
    surveyor.correlator.clarity_near(window, surveyor.lag_at(slot, fitted), radius)
  })

  clearest = try clarities.find_max_by(clarity => clarity)
  first = try clarities.find_where(clarity => clarity >= clarities[clearest] / 2.0)
  if first == clearest { [slots[first]] } else { [slots[first], slots[clearest]] }
}

// Each section's slots, in the order of their powers.
fn loudest_first(slots: [Int], section_count: Int, power: pure fn(Int) -> F64) -> List<List<Int>> {
  powers = parallel.map(slots, power)
  sections(slots.size, section_count).map(((from, to)) => {
    List.filled_by(to - from, at => from + at).sorted_by(at => -powers[at]).map(at => slots[at])
  })
}

// Picks a survey's probes from..to among a section's slots, which are loudest first. Steps of the
// golden ratio give each probe another rank, so that no level is missed in every section. Talk is
// louder than its pauses, so half of them are in the loudest quarter.
fn probes(slots: [Int], from: Int, to: Int) -> List<Int> {
  var picked = List<Int>()
  if slots.is_empty() { return picked }
  for step in from..to {
    share = F64(step) * (5.0.sqrt() - 1.0) / 2.0 % 1.0
    picked.push_unique(slots[whole(share * share * F64(slots.size))])
  }

  picked
}

// Divides 0..slot_count into ranges. They get shorter toward both ends, down to one slot, so that
// a short overlap is found and the very end of a long recording is checked.
fn sections(slot_count: Size, section_count: Int) -> List<(Int, Int)> {
  longest = max(slot_count.ceil_div(section_count), 1)
  var ranges = List<(Int, Int)>(), from = 0
  while from < slot_count {
    size = (min(from, slot_count - from) / 2).clamp(1, longest)
    ranges.push((from, from + size))
    from += size
  }

  ranges
}
