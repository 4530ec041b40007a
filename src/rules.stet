// The terms of the claims on `verdict.judge`. They're written from README.md, and call none of the
// code that they check, so that one slip can't change both. Don't merge them with it.
import ./line { Line, Match }
import ./verdict { Evidence }

// The match is within the tolerance of where the line puts that moment in the second track.
pub spec fn is_on(fitted: Line, found: Match, tolerance: F64) -> Bool {
  (found.second - (found.first - fitted.offset) * (1.0 + fitted.drift_ppm / 1e6)).abs() <= tolerance
}

// The overlap runs from when the later recorder starts until either one stops.
pub spec fn overlap_start(fitted: Line) -> F64 { max(fitted.offset, 0.0) }

pub spec fn overlap_end(fitted: Line, evidence: Evidence) -> F64 {
  min(
    fitted.offset + evidence.second_length / (1.0 + fitted.drift_ppm / 1e6),
    evidence.first_length,
  )
}

pub spec fn support(fitted: Line, evidence: Evidence, tolerance: F64) -> [Match] {
  evidence.matches.filter(found => is_on(fitted, found, tolerance))
}

// The line has a match in the first fifth of the overlap, and one in the last.
pub spec fn reaches_both_ends(fitted: Line, evidence: Evidence, tolerance: F64) -> Bool {
  (start, end) = (overlap_start(fitted), overlap_end(fitted, evidence))
  on_line = support(fitted, evidence, tolerance)
  on_line.any(found => found.first <= start + 0.2 * (end - start))
    and on_line.any(found => found.first >= end - 0.2 * (end - start))
}

// The tracks differ in at most four windows before the line's first match, and four after its last.
pub spec fn ends_are_alike(fitted: Line, evidence: Evidence, tolerance: F64) -> Bool {
  on_line = support(fitted, evidence, tolerance)
  evidence.mismatches.count(time => on_line.all(found => time < found.first)) <= 4
    and evidence.mismatches.count(time => on_line.all(found => time > found.first)) <= 4
}
