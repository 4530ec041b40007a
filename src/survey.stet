// Takes windows from one signal, and looks for each in the other.
import parallel
import ./correlate { Correlator }
import ./line { Line }
import ./resample { Resampler, padded, whole }
import ./signal { Signal }
import ./span { Span }
import ./trust { Reading, Window }

// A section's clean sound is looked for this many seconds either side of the line. Beyond that,
// only a probe can find it, which is a window that's picked blind.
const reach = 3.0
const probes_per_section = 3

// Noise that drowns a match leaves the clean sound with less than this share of its power.
const burst_share = 0.25

// Two windows agree if their matches are the same distance from the line, to this many seconds.
// It takes in the step between any two voices.
const agreement = 0.05

// How many seconds a window's match is after where the line puts it.
fn lead_of(window: Window, fitted: Line) -> F64? {
  :matched(time) = window.finding else return none
  time - fitted.second_time(window.time)
}

pub type Surveyor {
  pub readonly source: read Signal,
  pub readonly searched: read Signal,
  pub readonly window_size: Size,
  pub readonly correlator: Correlator,
}

pub fn Surveyor.new(source: Signal, searched: Signal) -> Surveyor {
  require source.rate == searched.rate

  window_size = max(source.rate / 2, 256)  // half a second, unless the rate is very low
  Surveyor { source, searched, window_size, correlator: Correlator.new(searched.flat, window_size) }
}

// Examines the loudest window in each section of a span of the source, in order. There are about
// `section_count` sections if the span is long enough, and some short ones near its ends. Each
// window is first stretched by `pace`, the searched signal's seconds for each of the source's.
pub fn Surveyor.survey(self, span: Span, section_count: Int, pace: F64) -> List<Window> {
  stretcher = Stretcher.new(pace)
  parallel.map(@source_sections(span, section_count), slots => @examine(slots[0], stretcher))
}

// Examines up to `count` probes, spread over the sections. Each is much quieter than its section's
// loudest window, in case that's a burst of noise.
pub fn Surveyor.survey_under_bursts(
  self,
  span: Span,
  section_count: Int,
  pace: F64,
  count: Int,
) -> List<Window> {
  quieter = @source_sections(span, section_count)
    .map(slots => @under_a_burst(slots))
    .filter(slots => slots.size > 0)

  var picked = List<Int>()
  for at, slots in quieter {
    picked += probes(slots, at * count / quieter.size, (at + 1) * count / quieter.size)
  }

  stretcher = Stretcher.new(pace)
  parallel.map(picked, slot => @examine(slot, stretcher))
}

// The slots are loudest first.
fn Surveyor.under_a_burst(self, slots: [Int]) -> List<Int> {
  ceiling = burst_share * @source.power(slots[0], @window_size)
  slots.filter(slot => signal.silence <= @source.power(slot, @window_size) < ceiling)
}

// Like `survey`, but a window that's drowned by noise gives way to a clean one of its section.
pub fn Surveyor.survey_along(self, span: Span, section_count: Int, fitted: Line) -> List<Window> {
  @examine_each(@source_sections(span, section_count), fitted, [])
}

// A speaker who's near the other microphone is never the loudest in the source. So this goes by
// how loud the searched signal is where the line lays each window. It skips a section whose loudest
// has been surveyed.
pub fn Surveyor.survey_other_side(
  self,
  span: Span,
  section_count: Int,
  fitted: Line,
  surveyed: [Window],
) -> List<Window> {
  taken = Set.of(surveyed.map(window => window.start))
  ranked = loudest_first(@slots(span), section_count, slot => {
    @searched.power(@lag_at(slot, fitted), @window_size)
  })

  untaken = ranked
    .filter(slots => not taken.has(slots[0]))
    .map(slots => slots.filter(slot => not taken.has(slot)))
  @examine_each(untaken, fitted, surveyed)
}

fn Surveyor.source_sections(self, span: Span, section_count: Int) -> List<List<Int>> {
  loudest_first(@slots(span), section_count, slot => @source.power(slot, @window_size))
}

// Returns a window for each section. Every further try is another chance of a false match, so a
// stand-in for the loudest is only taken if some other window agrees with it.
fn Surveyor.examine_each(
  self,
  ranked: [List<Int>],
  fitted: Line,
  surveyed: [Window],
) -> List<Window> {
  stretcher = Stretcher.new(fitted.pace())
  tried = parallel.filled_by(ranked.size, section => {
    loudest = @examine(ranked[section][0], stretcher)
    (loudest, @stand_in(loudest, ranked[section], section, stretcher, fitted))
  })

  all = surveyed + tried.map(((loudest, stand_in)) => stand_in else loudest)
  leads = all.filter_map(window => lead_of(window, fitted))
  tried.map(((loudest, stand_in)) => {
    window = stand_in else return loudest
    lead = lead_of(window, fitted) else panic("a stand-in has a match")
    if leads.count(other => other.is_near(lead, agreement)) > 1 { window } else { loudest }
  })
}

// Returns a window of the section whose match is over twice as strong as its loudest's. A weak
// match gives way too, or a rustle's power would be taken for its track's usual level.
fn Surveyor.stand_in(
  self,
  loudest: Window,
  slots: [Int],
  section: Int,
  stretcher: Stretcher,
  fitted: Line,
) -> Window? {
  needed = 2.0 * loudest.strength()
  if needed >= 1.0 { return none }

  audible = slots.filter(slot => not @source.is_silent(slot, @window_size))
  var tries = try @clear_slots(audible, stretcher, fitted)
  if loudest.finding is not :matched(_) {
    (from, to) = (section * probes_per_section, (section + 1) * probes_per_section)
    for slot in probes(audible[1..], from, to) { tries.push_unique(slot) }
  }

  for slot in tries.filter(slot => slot != loudest.start) {
    window = @examine(slot, stretcher)
    if window.strength() > needed { return window }
  }

  none
}

// Returns the first slot whose match near the line is at least half as clear as any other's, and
// then the clearest.
fn Surveyor.clear_slots(self, slots: [Int], stretcher: Stretcher, fitted: Line) -> List<Int>? {
  radius = whole(reach * F64(@source.rate))
  clarities = slots.map(slot => {
    window = @stretched(slot, stretcher)
    @correlator.clarity_near(window, @lag_at(slot, fitted), radius)
  })

  clearest = try clarities.find_max_by(clarity => clarity)
  first = try clarities.find_where(clarity => clarity >= clarities[clearest] / 2.0)
  if first == clearest { [slots[first]] } else { [slots[first], slots[clearest]] }
}

// Where the line lays a window of the source in the searched signal, or as near that as it fits.
pub fn Surveyor.lag_at(self, start: Int, fitted: Line) -> Int {
  require @window_size <= @searched.size()

  @start_at(fitted.second_time(@middle(F64(start)))).clamp(0, @searched.size() - @window_size)
}

// Where each window starts, for as many as fit in a span of the source.
pub fn Surveyor.slots(self, span: Span) -> List<Int> {
  rate = F64(@source.rate)
  start = whole(max(span.start * rate, 0.0)) + signal.frame_size
  end = whole(min(span.end * rate, F64(@source.size()))) - signal.frame_size
  slot_starts(start, end, @window_size)
}

pub fn Surveyor.window_seconds(self) -> F64 { F64(@window_size) / F64(@source.rate) }

// The time of a window's middle, in either signal, if it starts here. That may be between samples.
pub fn Surveyor.middle(self, start: F64) -> F64 {
  (start + F64(@window_size) / 2.0) / F64(@source.rate)
}

// Where a window starts, in either signal, if its middle is at this time.
pub fn Surveyor.start_at(self, time: F64) -> Int {
  whole(time * F64(@source.rate) - F64(@window_size) / 2.0)
}

// Stretches the source's windows by a pace: the searched signal's seconds for each of the source's.
pub type Stretcher { pace: F64, resampler: Resampler }

pub fn Stretcher.new(pace: F64) -> Stretcher {
  Stretcher { pace, resampler: Resampler.new(1.0 / pace, 16) }
}

// The source's window that starts here, stretched about its middle.
pub fn Surveyor.stretched(self, start: Int, stretcher: Stretcher) -> List<F32> {
  half = F64(@window_size) / 2.0
  stretcher.resampler.run(F64(start) + half - half / stretcher.pace, @window_size, (from, to) => {
    padded(@source.flat, from, to)
  })
}

// Looks for the window that starts here in the whole of the searched signal.
pub fn Surveyor.examine(self, start: Int, stretcher: Stretcher) -> Window {
  correlation = @correlator.slide(@stretched(start, stretcher))
  reading = Reading {
    power: @source.power(start, @window_size),
    correlation,
    match_time: correlation.map(found => @middle(found.position)) else 0.0,
    match_power: correlation.map(found => @searched.power(found.lag, @window_size)) else 0.0,
    beside_tone: min(
      @source.power_beside_tone(start, @window_size),
      correlation.map(found => @searched.power_beside_tone(found.lag, @window_size)) else 0.0,
    ),
  }

  Window.new(start, @middle(F64(start)), reading)
}

// Spreads as many windows as fit from `start` to `end`, so that no sample is evidence twice.
fn slot_starts(start: Int, end: Int, window_size: Size) -> List<Int> {
  count = max(end - start, 0) / window_size
  List.filled_by(count, slot => start + slot * (end - start - window_size) / max(count - 1, 1))
}

// Each section's slots, in the order of their powers.
fn loudest_first(slots: [Int], section_count: Int, power: pure fn(Int) -> F64) -> List<List<Int>> {
  powers = parallel.map(slots, power)
  sections(slots.size, section_count).map(((from, to)) => {
    List.filled_by(to - from, at => from + at).sorted_by(at => -powers[at]).map(at => slots[at])
  })
}

// Picks a survey's probes from..to among a section's slots, which are loudest first. Steps of the
// golden ratio give each probe another rank, so that no level is missed in every section. Talk is
// louder than its pauses, so half of them are in the loudest quarter.
fn probes(slots: [Int], from: Int, to: Int) -> List<Int> {
  var picked = List<Int>()
  if slots.is_empty() { return picked }
  for step in from..to {
    share = F64(step) * (5.0.sqrt() - 1.0) / 2.0 % 1.0
    picked.push_unique(slots[whole(share * share * F64(slots.size))])
  }

  picked
}

// Divides 0..slot_count into ranges. They get shorter toward both ends, down to one slot, so that
// a short overlap is found and the very end of a long recording is checked.
fn sections(slot_count: Size, section_count: Int) -> List<(Int, Int)> {
  longest = max(slot_count.ceil_div(section_count), 1)
  var ranges = List<(Int, Int)>(), from = 0
  while from < slot_count {
    size = (min(from, slot_count - from) / 2).clamp(1, longest)
    ranges.push((from, from + size))
    from += size
  }

  ranges
}
