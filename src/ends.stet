// Checks the ends of the overlap, beyond the survey's outermost matches.
import ./compare { Comparison, Levels }
import ./guide { Guide }
import ./span { End, Span }
import ./survey
import ./surveyor { Surveyor }
import ./trust { Window }
import ./verdict

// Every window between one end of the overlap and the nearest match on the guide, in order.
pub type Margin { end: End, compared: List<Comparison> }

// `matched` runs from the first match on the guide to the last.
pub fn Margin.new(
  surveyor: Surveyor,
  guide: Guide,
  usual: Levels,
  matched: Span,
  end: End,
) -> Margin {
  overlap = surveyor.overlap(guide)
  beyond = match end {
    :early => Span { start: overlap.start, end: matched.start }
    :late => Span { start: matched.end, end: overlap.end }
  }

  Margin { end, compared: compare.along(surveyor, beyond, guide, usual) }
}

// The source's times of the windows where the signals have different sound, in order.
pub fn Margin.mismatches(self) -> List<F64> {
  @compared.filter(window => window.likeness is :different).map(window => window.time)
}

// If the sound stops well before the overlap does, the survey's last match can be a whole section
// short of that. A small gap in between would only show in a match that's further out.
pub fn Margin.further_matches(
  self,
  surveyor: Surveyor,
  guide: Guide,
  surveyed: [Window],
) -> List<Window> {
  var found = List<Window>()
  if survey.match_toward(@end, surveyor, guide, @compared, surveyed) is some(window) {
    found.push(window)
  }

  // An end that differs may be trimmed, and what's left has to be checked to its own end. So if
  // nothing was found on the guide, the search starts again from that part's inner edge.
  mismatches = @end.inward(@mismatches())
  if verdict.are_too_many(mismatches) and guide.matched_times(found).is_empty() {
    inner_edge = mismatches[mismatches.size - 1]
    left = @compared.filter(window => @end.is_beyond(inner_edge, window.time))
    if survey.match_toward(@end, surveyor, guide, left, surveyed + found) is some(window) {
      found.push(window)
    }
  }

  found
}
