// Decides whether the evidence is good enough to align by.
import ./line { Line, Match }
import ./parallels { Bounds, Voice }
import ./rules
import ./span { End, Span }
import ./voices { Voices, extent }

part proofs/strays

pub const min_windows = 5

// There has to be evidence within this share of the overlap from each of its ends.
pub const end_share = 0.2

// In the overlap, at most one match in this many may be off the line.
const matches_per_stray = 10

// Beyond the outermost match, this many mismatches are let off, for the bump of a hand that starts
// or stops a recorder.
const max_mismatches = 4

// False matches are scattered over the whole track, so they're seldom within this many seconds of
// one line. A rival's matches can be further from it than the tolerance, as its drift isn't fitted.
const rival_tolerance = 0.02

// Sound takes nearly 3 ms to cross a metre, and it may reach either microphone first.
const seconds_per_metre = 0.006

// The metres between the microphones, as the editor gives them.
const max_spacing = 8.0
pub type Spacing = F64 where 0.0 < it <= max_spacing, "has to be above 0, and at most 8"

// The most seconds that the voices' offsets may span, at any spacing.
pub const widest_span = seconds_per_metre * max_spacing

pub data Limits {
  max_drift_ppm: F64,
  tolerance: F64,  // how many seconds a match may be from the line
  // whether an end that differs or is split off is trimmed, and not refused
  trims_ends: Bool = false,
  spacing: F64? = none,  // the metres between the microphones, if there may be several voices
  follow: Int? = none,   // the number of the voice to retime by, if it isn't the busiest
}

// What the voices have to keep within, if there may be several.
pub fn Limits.bounds(self) -> Bounds? {
  @spacing.map(metres => Bounds { tolerance: @tolerance, span: seconds_per_metre * metres })
}

pub data Evidence {
  matches: List<Match>,              // those of the trustworthy windows
  mismatches: List<F64> = [],        // the first track's times at which the second has other sound
  facing_silence: List<Match> = [],  // the matches of windows where the other track is silent
  window_length: F64,                // a mismatch's time is the middle of its window
  first_length: F64,                 // in seconds
  second_length: F64,
}

// Times are the first track's.
pub type Refusal =
  | too_few_windows
  | no_line
  | off_line(time: F64, miss: F64)
  | split(between: Span)
  | split_near_an_end(between: Span)
  | cannot_follow(voices: List<Voice>)
  | too_much_drift(drift_ppm: F64)
  | start_unchecked(overlap: Span, time: F64)
  | end_unchecked(overlap: Span, time: F64)
  | start_differs(time: F64, windows: Int)
  | end_differs(time: F64, windows: Int)

// Only this module can make one, and saving a track takes one.
pub type Alignment {
  pub readonly line: Line,  // the followed voice's
  pub readonly voices: Voices,
  pub readonly overlap: Span,
  pub readonly support: List<Match>,  // the matches that are on the voices' lines
  pub readonly trimmed: List<Span>,   // the ends that are to be silent, earliest first
}

// The claims follow "How it decides" in README.md, and src/rules.stet has their terms.
pub fn judge(evidence: Evidence, limits: Limits) -> Alignment {
  // The alignment has the editor's tolerance, the matches that are within it, and its overlap.
  claim if succeeds { identical(result.voices.tolerance, limits.tolerance) }
  claim if succeeds {
    identical(result.support, rules.support(evidence, result.voices))
  }

  claim if succeeds {
    identical(result.overlap.start, rules.overlap_start(result.line))
      and identical(result.overlap.end, rules.overlap_end(result.line, evidence))
  }

  // Tracks are never aligned on too few matches, or if those off the line speak against it.
  claim if succeeds { result.support.size >= 5 }
  claim if succeeds {
    rules.is_uncontradicted(result.line, evidence, result.voices)
  }

  // No voice's drift is beyond the limit, so neither is that of the one that's followed.
  claim if succeeds {
    every voice in result.voices.kept {
      -limits.max_drift_ppm <= voice.line.drift_ppm <= limits.max_drift_ppm
    }
  }

  // The alignment holds at both ends: it has a match in the first fifth and the last, and no end
  // that differs is written.
  claim if succeeds {
    rules.reaches_both_ends(result.line, evidence, result.voices)
  }

  claim if succeeds and rules.is_ordinary(evidence) {
    rules.leaves_no_end_differing(result.line, evidence, result.voices, result.trimmed)
  }

  // Just the ends that differ or are split off are trimmed, and only with --trim-ends.
  claim if succeeds {
    identical(result.trimmed, rules.trimmed_ends(result.line, evidence, result.voices))
  }

  claim if succeeds and not limits.trims_ends {
    rules.ends_are_alike(evidence, result.voices) and result.trimmed.is_empty()
  }

  // There's one line, or with --spacing, parallel ones within 6 ms for each metre. Each fits its
  // voice's matches, and the track follows the right one.
  claim if succeeds and limits.spacing is none { rules.is_one_line(result.voices, result.line) }
  claim if succeeds and limits.spacing is some(metres) {
    rules.are_parallel(result.voices, 0.006 * metres)
  }

  claim if succeeds { rules.voices_fit(result.voices, evidence.matches) }
  claim if succeeds { rules.follows(result.line, result.voices, limits.follow) }

  // A step that no voice spans is refused or trimmed, and only what's beyond it counts as crew.
  claim if succeeds { rules.is_unsplit(result.voices, evidence.matches) }
  claim if succeeds { rules.crew_are_split_off(result.voices) }

  // It refuses for no other reason: the fitted line is accepted if it meets all those rules.
  claim if limits.spacing is none
      and limits.follow is none
      and line.fit(evidence.matches, limits.tolerance) is some(best)
      and rules.has_no_ties(evidence.matches)
      and rules.is_acceptable(
        best,
        evidence,
        Voices.single(best, evidence.matches, limits.tolerance),
        limits,
      ) {
    succeeds and identical(result.line, best)
  }

  // The same goes for the voices that are found, whatever the options.
  claim if voices_in(evidence, limits) is some(found)
      and found.chosen(limits.follow) is some(voice)
      and voice.matches.size >= 5
      and rules.has_no_ties(evidence.matches)
      and rules.is_unsplit(found, evidence.matches)
      and rules.is_acceptable(voice.line, evidence, found, limits) {
    succeeds and identical(result.line, voice.line)
  }

  if evidence.matches.size < min_windows { fail Refusal.too_few_windows }
  voiced = voices_in(evidence, limits) else fail Refusal.no_line

  // If there's no such voice, a refusal that no choice would mend comes first.
  followed = voiced.chosen(limits.follow)
  fitted = (followed else voiced.busiest()).line
  overlap = fitted.overlap(evidence.first_length, evidence.second_length)
  support = voiced.agreeing(evidence.matches)
  prove identical(support, rules.support(evidence, voiced))

  // These are found even if they won't be trimmed, so that a false match in one can't hide the real
  // reason for the refusal.
  trimmed = trimmed_ends(evidence, fitted, voiced)
  if contradiction(evidence, fitted, trimmed, voiced) is some(stray) {
    fail Refusal.off_line(stray.first, voiced.miss(stray))
  }

  if support.size < min_windows { fail Refusal.too_few_windows }
  if voiced.splits(evidence.matches).first() is some(between) { fail Refusal.split(between) }
  if not (-limits.max_drift_ppm <= fitted.drift_ppm <= limits.max_drift_ppm) {
    fail Refusal.too_much_drift(fitted.drift_ppm)
  }

  check_ends_are_reached(support, overlap)
  if not limits.trims_ends {
    if (voiced.early_split else voiced.late_split) is some(between) {
      fail Refusal.split_near_an_end(between)
    }

    check_ends_are_alike(support, evidence.mismatches)
  }

  if not (followed is some(voice) and voice.matches.size >= min_windows) {
    fail Refusal.cannot_follow(voiced.kept)
  }

  Alignment { line: fitted, voices: voiced, overlap, support, trimmed }
}

fn voices_in(evidence: Evidence, limits: Limits) -> Voices? {
  claim if result is some(voiced) {
    identical(voiced.tolerance, limits.tolerance) and rules.voices_fit(voiced, evidence.matches)
  }

  claim if result is some(voiced) { rules.crew_are_split_off(voiced) }
  claim if result is some(voiced) and limits.spacing is some(metres) {
    rules.are_parallel(voiced, 0.006 * metres)
  }

  claim if limits.spacing is none {
    identical(
      result,
      line.fit(evidence.matches, limits.tolerance)
        .map(best => Voices.single(best, evidence.matches, limits.tolerance)),
    )
  }

  bounds = limits.bounds() else {
    fitted = try line.fit(evidence.matches, limits.tolerance)
    return Voices.single(fitted, evidence.matches, limits.tolerance)
  }

  all = try Voices.find(evidence.matches, bounds)
  overlap = all.busiest().line.overlap(evidence.first_length, evidence.second_length)
  all.without_crew(evidence.matches, bounds, overlap, end_share * (overlap.end - overlap.start))
}

// Returns a match that shows the line to be wrong.
fn contradiction(evidence: Evidence, fitted: Line, trimmed: [Span], voiced: Voices) -> Match? {
  proved require identical(trimmed, rules.trimmed_ends(fitted, evidence, voiced))
  claim if result is none { rules.is_uncontradicted(fitted, evidence, voiced) }
  claim if rules.has_no_ties(evidence.matches)
      and rules.is_uncontradicted(fitted, evidence, voiced) {
    result is none
  }

  inside = evidence.matches.filter(found => is_inside(found, evidence, fitted, trimmed, voiced))
  outside = evidence.matches.filter(
    found => not is_inside(found, evidence, fitted, trimmed, voiced) and not voiced.crew.has(found)
  )
  prove identical(inside, rules.inside(fitted, evidence, voiced))
  prove identical(outside, rules.outside(fitted, evidence, voiced))
  break_in_line(inside, voiced)
    else rival_alignment(outside, fitted, voiced)
    else beyond_a_gap(evidence.matches, voiced)
}

// A stray counts as outside the overlap wherever else its window had no true match to find. The
// window may have come from either track.
fn is_inside(
  found: Match,
  evidence: Evidence,
  fitted: Line,
  trimmed: [Span],
  voiced: Voices,
) -> Bool {
  overlap = fitted.overlap(evidence.first_length, evidence.second_length)
  has_no_true_match = evidence.facing_silence.has(found)
    or trimmed.any(end => end.has(found.first) or end.has(fitted.first_time(found.second)))
  overlap.has(found.first) and (voiced.has(found) or not has_no_true_match)
}

// An echo or a beep can send one window astray, so a few lone strays are let off. Two in a row mean
// a gap in a track, and so may the first or last, which has nothing beyond it to vouch for the
// line.
fn break_in_line(matches: [Match], voiced: Voices) -> Match? {
  proved require every found in matches { not found.first.is_nan() }
  claim if result is none { rules.is_unbroken(matches, voiced) }
  claim if rules.has_no_ties(matches) and rules.is_unbroken(matches, voiced) { result is none }

  inside = matches.sorted_by(found => found.first)
  is_stray = inside.map(found => not voiced.has(found))
  are_many = is_stray.count(stray => stray) * matches_per_stray > inside.size
  prove if rules.has_no_ties(matches) and rules.is_unbroken(matches, voiced) {
    strays_are_lone(inside, voiced)
  } by {
    strays_that_keep_the_rules_are_lone(matches, inside, voiced)
  }

  for at, found in inside {
    invariant every i in 0..at {
      if is_stray[i] {
        not are_many and 0 < i < inside.size - 1 and not is_stray[i + 1]
      }
    }

    is_outermost = at == 0 or at == inside.size - 1
    if is_stray[at] and (are_many or is_outermost or is_stray[at + 1]) { return found }
  }

  proof lone_strays_keep_the_rules(matches, inside, voiced)
  none
}

// Outside the overlap a window has no true match, and now and then it finds a false one. But two
// that agree on another offset are no accident.
fn rival_alignment(outside: [Match], fitted: Line, voiced: Voices) -> Match? {
  claim if result is none { rules.has_no_rival(fitted, outside, voiced) }
  claim if rules.has_no_ties(outside) and rules.has_no_rival(fitted, outside, voiced) {
    result is none
  }

  strays = outside.filter(found => not voiced.has(found)).sorted_by(found => found.first)
  spec is_good = rules.has_no_ties(outside) and rules.has_no_rival(fitted, outside, voiced)

  // With no ties, each pair that the loop tries is one that the rule speaks of.
  prove if is_good {
    every j in 0..strays.size {
      every i in 0..j { strays[i].first < strays[j].first }
    }
  }

  prove if is_good { rules.has_no_rival(fitted, strays, voiced) }
  for at, found in strays {
    rival = Line { ..fitted, offset: found.first - found.second / fitted.pace() }
    if strays[at + 1..].any(other => rival.miss(other) <= max(voiced.tolerance, rival_tolerance)) {
      return found
    }
  }

  none
}

// A long gap near an end can leave just one match beyond it, which the line puts outside the
// overlap. It comes first or last in both tracks, which a false match seldom does.
fn beyond_a_gap(matches: [Match], voiced: Voices) -> Match? {
  claim (result is none) == rules.spans_every_match(matches, voiced)

  support = matches.filter(found => voiced.has(found) or voiced.crew.has(found))
  matches.first_where(stray => {
    support.all(found => is_before(stray, found)) or support.all(found => is_before(found, stray))
  })
}

fn is_before(a: Match, b: Match) -> Bool { a.first < b.first and a.second < b.second }

// A line that's only known in one part of the recording could be far out in another.
fn check_ends_are_reached(support: [Match], overlap: Span) {
  require support.size > 0
  claim succeeds == rules.is_near_both_ends(support, overlap.start, overlap.end)

  fifth = end_share * (overlap.end - overlap.start)
  if not support.any(found => found.first <= overlap.start + fifth) {
    fail Refusal.start_unchecked(overlap, extent(support).start)
  }

  if not support.any(found => found.first >= overlap.end - fifth) {
    fail Refusal.end_unchecked(overlap, extent(support).end)
  }
}

// A recorder that was paused leaves no stray, if the other one missed all that it recorded after
// that. The line is then right up to the last match, and wrong from there on. So this returns the
// mismatches that are beyond all the matches at one end, if there are too many to let off.
fn differences_at(end: End, support: [Match], mismatches: [F64]) -> List<F64>? {
  beyond = mismatches.filter(time => support.all(found => end.is_beyond(time, found.first)))
  if are_too_many(beyond) { beyond } else { none }
}

// Whether an end that has these mismatches differs.
pub fn are_too_many(mismatches: [F64]) -> Bool { mismatches.size > max_mismatches }

fn check_ends_are_alike(support: [Match], mismatches: [F64]) {
  require support.size > 0

  if differences_at(:early, support, mismatches) is some(times) {
    fail Refusal.start_differs(extent(support).start, times.size)
  }

  if differences_at(:late, support, mismatches) is some(times) {
    fail Refusal.end_differs(extent(support).end, times.size)
  }
}

// Each end that differs, from the differing window that's nearest the matches, and each that's
// beyond a split, up to the nearest kept match's window. An end that's both gets the longer. The
// edge is moved inward to a hundredth of a second, so that the report gives it exactly.
fn trimmed_ends(evidence: Evidence, fitted: Line, voiced: Voices) -> List<Span> {
  claim identical(result, rules.trimmed_ends(fitted, evidence, voiced))
  claim result.is_empty()
    == (rules.ends_are_alike(evidence, voiced)
      and voiced.early_split is none
      and voiced.late_split is none)
  claim if rules.is_ordinary(evidence) {
    rules.leaves_no_end_differing(fitted, evidence, voiced, result)
  }

  support = voiced.agreeing(evidence.matches)
  prove identical(support, rules.support(evidence, voiced))
  overlap = fitted.overlap(evidence.first_length, evidence.second_length)
  early = differences_at(:early, support, evidence.mismatches)
  late = differences_at(:late, support, evidence.mismatches)
  prove (early is none)
    == (evidence.mismatches.count(time => support.all(found => time < found.first)) <= 4)
  prove (late is none)
    == (evidence.mismatches.count(time => support.all(found => time > found.first)) <= 4)
  half = evidence.window_length / 2.0

  var early_edge = voiced.early_split.map(split => up_to_a_hundredth(split.end - half))
  if early is some(times) and times.max() is some(time) {
    edge = up_to_a_hundredth(time + half)
    if not (early_edge is some(other) and other > edge) { early_edge = edge }
    prove if rules.is_ordinary(evidence) {
      -1e6 <= time <= 1e6 and times.all(other => other <= time)
    }

    prove if rules.is_ordinary(evidence) { time <= up_to_a_hundredth(time + half) }
  }

  var late_edge = voiced.late_split.map(split => down_to_a_hundredth(split.start + half))
  if late is some(times) and times.min() is some(time) {
    edge = down_to_a_hundredth(time - half)
    if not (late_edge is some(other) and other < edge) { late_edge = edge }
    prove if rules.is_ordinary(evidence) {
      -1e6 <= time <= 1e6 and times.all(other => other >= time)
    }

    prove if rules.is_ordinary(evidence) { time >= down_to_a_hundredth(time - half) }
  }

  var ends = List<Span>()
  if early_edge is some(end) { ends.push(Span { start: overlap.start, end }) }
  if late_edge is some(start) { ends.push(Span { start, end: overlap.end }) }
  ends
}

fn up_to_a_hundredth(time: F64) -> F64 { (time * 100.0).ceil() / 100.0 }
fn down_to_a_hundredth(time: F64) -> F64 { (time * 100.0).floor() / 100.0 }
