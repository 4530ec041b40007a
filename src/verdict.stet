// Decides whether the evidence is good enough to align by.
import ./line { Line, Match }
import ./survey { Span }

pub const min_windows = 5

// There has to be evidence within this share of the overlap from each of its ends.
const end_share = 0.2

// At most one match in this many may be off the line.
const matches_per_stray = 10

pub data Limits {
  max_drift_ppm: F64,
  tolerance: F64,  // how many seconds a match may be from the line
}

// The trustworthy windows' matches, and each track's length in seconds.
pub data Evidence { matches: List<Match>, first_length: F64, second_length: F64 }

// Times are the first track's.
pub type Refusal =
  | too_few_windows
  | no_line
  | off_line(time: F64, miss: F64)
  | too_much_drift(drift_ppm: F64)
  | start_unchecked(overlap: Span, time: F64)
  | end_unchecked(overlap: Span, time: F64)

// Only this module can make one, and saving a track takes one.
pub type Alignment {
  pub readonly line: Line,
  pub readonly overlap: Span,
  pub readonly support: List<Match>,  // the matches that are on the line
}

spec fn fifth(span: Span) -> F64 { 0.2 * (span.end - span.start) }

pub fn judge(evidence: Evidence, limits: Limits) -> Alignment {
  claim if evidence.matches.size < 5 { fails }
  claim if succeeds {
    -limits.max_drift_ppm <= result.line.drift_ppm <= limits.max_drift_ppm
  }

  claim if succeeds { result.support.size >= 5 }
  claim if succeeds {
    identical(result.support, result.line.agreeing(evidence.matches, limits.tolerance))
  }

  // The line is confirmed in both the first and the last fifth of the time that the tracks share.
  claim if succeeds {
    identical(result.overlap, result.line.overlap(evidence.first_length, evidence.second_length))
      and result.support.any(found => found.first <= result.overlap.start + fifth(result.overlap))
      and result.support.any(found => found.first >= result.overlap.end - fifth(result.overlap))
  }

  if evidence.matches.size < min_windows { fail Refusal.too_few_windows }
  fitted = line.fit(evidence.matches, limits.tolerance) else fail Refusal.no_line
  overlap = fitted.overlap(evidence.first_length, evidence.second_length)
  in_order = evidence.matches.sorted_by(found => found.first)
  if contradiction(in_order, fitted, overlap, limits.tolerance) is some(stray) {
    fail Refusal.off_line(stray.first, fitted.miss(stray))
  }

  support = fitted.agreeing(evidence.matches, limits.tolerance)
  if support.size < min_windows { fail Refusal.too_few_windows }
  if not (-limits.max_drift_ppm <= fitted.drift_ppm <= limits.max_drift_ppm) {
    fail Refusal.too_much_drift(fitted.drift_ppm)
  }

  check_ends(support, overlap)
  Alignment { line: fitted, overlap, support }
}

// Returns a match that shows the line to be wrong. An echo or a beep can send one window astray, so
// a few lone strays are let off. Two in a row mean a gap in a track or a rival alignment, and so
// may the overlap's first or last match, which has nothing beyond it to vouch for the line.
fn contradiction(in_order: [Match], fitted: Line, overlap: Span, tolerance: F64) -> Match? {
  is_stray = in_order.map(found => not (fitted.miss(found) <= tolerance))
  are_many = is_stray.count(stray => stray) * matches_per_stray > in_order.size
  first_inside = in_order.find_where(found => overlap.has(found.first))
  last_inside = in_order.find_last_where(found => overlap.has(found.first))
  for at, found in in_order {
    is_outermost = first_inside == at or last_inside == at
    if is_stray[at] and (are_many or is_outermost or is_stray.get(at + 1) == true) { return found }
  }

  none
}

// A line that's only known in one part of the recording could be far out in another.
fn check_ends(support: [Match], overlap: Span) {
  require support.size > 0

  reach = end_share * (overlap.end - overlap.start)
  times = support.map(found => found.first)
  if not support.any(found => found.first <= overlap.start + reach) {
    fail Refusal.start_unchecked(overlap, times.min() else panic("there's a match"))
  }

  if not support.any(found => found.first >= overlap.end - reach) {
    fail Refusal.end_unchecked(overlap, times.max() else panic("there's a match"))
  }
}
