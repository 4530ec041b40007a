// Finds the clean sound between bursts of noise. A rustle is the loudest thing in its section, so
// it's just what a survey would choose. Here a section is a list of slots, loudest first.
import parallel
import ./correlate
import ./guide { Guide }
import ./resample { floor_to_int }
import ./signal
import ./surveyor { Stretcher, Surveyor }
import ./trust { Window }

// A section's clean sound is looked for this many seconds either side of the line. Beyond that,
// only a probe can find it, which is a window that's picked blind.
const clean_sound_radius = 3.0
const probes_per_section = 3

// Noise that drowns a match leaves the clean sound with less than this share of its power.
const burst_share = 0.25

// A stand-in's match has to be over this many times as strong as that of the window it replaces.
const stand_in_gain = 2.0

// Two windows agree if their matches are the same distance from the line, to this many seconds.
// It takes in the step between any two voices.
const lead_tolerance = 0.05

// Picks up to `count` probes, spread over the sections. Each is much quieter than its section's
// loudest window, in case that's a burst.
pub fn quieter_slots(surveyor: Surveyor, sections: [List<Int>], count: Int) -> List<Int> {
  quieter = sections.map(slots => under_a_burst(surveyor, slots)).filter(slots => slots.size > 0)

  var picked = List<Int>()
  for at, slots in quieter {
    picked += probes(slots, at * count / quieter.size, (at + 1) * count / quieter.size)
  }

  picked
}

fn under_a_burst(surveyor: Surveyor, slots: [Int]) -> List<Int> {
  (source, size) = (surveyor.source, surveyor.window_size)
  ceiling = burst_share * source.power(slots[0], size)
  slots.filter(slot => signal.silence <= source.power(slot, size) < ceiling)
}

// Returns a window for each section: its loudest, or a clean one that stands in for it. Every
// further try is another chance of a false match, so a stand-in is only taken if some other window
// agrees with it, of these or of those that were `surveyed` before.
pub fn loudest_or_clean(
  surveyor: Surveyor,
  sections: [List<Int>],
  guide: Guide,
  surveyed: [Window],
) -> List<Window> {
  stretcher = Stretcher.new(guide.pace())
  tried = parallel.filled_by(sections.size, at => {
    loudest = surveyor.examine(sections[at][0], stretcher)

    // A probe's number sets its rank. If every section began at 0, they'd all try the same three
    // ranks, and clean sound at any other level would be missed throughout.
    first_probe = at * probes_per_section
    (loudest, stand_in(surveyor, loudest, sections[at], first_probe, stretcher, guide))
  })

  all = surveyed + tried.map(((loudest, clean)) => clean else loudest)
  leads = all.filter_map(window => lead_of(window, guide))
  tried.map(((loudest, clean)) => {
    window = clean else return loudest
    lead = lead_of(window, guide) else panic("a stand-in has a match")
    if leads.count(other => other.is_near(lead, lead_tolerance)) > 1 { window } else { loudest }
  })
}

// How many seconds a window's match is after where the line puts it.
fn lead_of(window: Window, guide: Guide) -> F64? {
  :matched(time) = window.finding else return none
  time - guide.searched_time(window.time)
}

// Returns a window of the section whose match is much stronger than its loudest's. A weak match
// gives way too, or a rustle's power would be taken for its track's usual level.
fn stand_in(
  surveyor: Surveyor,
  loudest: Window,
  slots: [Int],
  first_probe: Int,
  stretcher: Stretcher,
  guide: Guide,
) -> Window? {
  // No match is stronger than a perfect one, so a section whose loudest is clean needs no search.
  to_beat = stand_in_gain * loudest.strength()
  if to_beat >= correlate.perfect_strength { return none }

  audible = slots.filter(slot => not surveyor.source.is_silent(slot, surveyor.window_size))
  var tries = try clear_slots(surveyor, audible, stretcher, guide)
  if loudest.finding is not :matched(_) {
    for slot in probes(audible[1..], first_probe, first_probe + probes_per_section) {
      tries.push_unique(slot)
    }
  }

  for slot in tries.filter(slot => slot != loudest.start) {
    window = surveyor.examine(slot, stretcher)
    if window.strength() > to_beat { return window }
  }

  none
}

// Returns the first slot whose match near the line is at least half as clear as any other's, and
// then the clearest.
fn clear_slots(surveyor: Surveyor, slots: [Int], stretcher: Stretcher, guide: Guide) -> List<Int>? {
  radius = floor_to_int(clean_sound_radius * F64(surveyor.source.rate))
  clarities = slots.map(slot => {
    window = surveyor.stretched(slot, stretcher)
    surveyor.correlator.clarity_near(window, surveyor.lag_at(slot, guide), radius)
  })

  clearest = try clarities.find_max_by(clarity => clarity)
  first = try clarities.find_where(clarity => clarity >= clarities[clearest] / 2.0)
  if first == clearest { [slots[first]] } else { [slots[first], slots[clearest]] }
}

// Picks the probes that are numbered from..to. Steps of the golden ratio give each number another
// rank among the slots. Talk is louder than its pauses, so half of them are in the loudest quarter.
fn probes(slots: [Int], from: Int, to: Int) -> List<Int> {
  var picked = List<Int>()
  if slots.is_empty() { return picked }
  for number in from..to {
    share = F64(number) * (5.0.sqrt() - 1.0) / 2.0 % 1.0
    picked.push_unique(slots[floor_to_int(share * share * F64(slots.size))])
  }

  picked
}
