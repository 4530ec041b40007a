// The line that the source and the searched signal are laid together by, while they're measured.
//
// A Line relates a first clock to a second. The source may be either of the editor's tracks, so a
// Line whose first clock is the source's must not get out. This module keeps them all private.
import ./line { Line, Match }
import ./parallels { Bounds }
import ./span { Span }
import ./trust { Pair, Window }
import ./voices { Voices }

// A guide for all the speakers takes in their matches up to this many seconds from its line.
pub const speakers_tolerance = 0.02

// A match is on the guide if it's within `tolerance` seconds of the line.
pub type Guide { line: Line, tolerance: F64 }

fn as_match(pair: Pair) -> Match { Match { first: pair.source, second: pair.searched } }

fn matches_in(windows: [Window]) -> List<Match> {
  windows.filter_map(window => window.pair().map(pair => as_match(pair)))
}

// Returns none if no two of the windows' matches are on a plausible line.
pub fn Guide.fit(windows: [Window], tolerance: F64) -> Guide? {
  Guide { line: try line.fit(matches_in(windows), tolerance), tolerance }
}

// With `bounds` there may be several voices, and the line is midway between the outermost two.
pub fn Guide.for_all_speakers(windows: [Window], bounds: Bounds?) -> Guide? {
  of_voices = bounds else return Guide.fit(windows, speakers_tolerance)
  lines = parallels.fit(matches_in(windows), of_voices)
  lowest = try lines.min_by(fitted => fitted.offset)
  highest = try lines.max_by(fitted => fitted.offset)
  half = (highest.offset - lowest.offset) / 2.0
  Guide {
    line: Line { ..lowest, offset: lowest.offset + half },
    tolerance: speakers_tolerance + half,
  }
}

// The searched signal's seconds for each of the source's.
pub fn Guide.pace(self) -> F64 { @line.pace() }

pub fn Guide.drift_ppm(self) -> F64 { @line.drift_ppm }

pub fn Guide.searched_time(self, source_time: F64) -> F64 { @line.second_time(source_time) }

// The part of the source that the searched signal covers too.
pub fn Guide.overlap(self, source_seconds: F64, searched_seconds: F64) -> Span {
  @line.overlap(source_seconds, searched_seconds)
}

pub fn Guide.has(self, pair: Pair) -> Bool { @line.miss(as_match(pair)) <= @tolerance }

// The source's times of the windows whose matches are on the guide.
pub fn Guide.matched_times(self, windows: [Window]) -> List<F64> {
  @line.agreeing(matches_in(windows), @tolerance).map(found => found.first)
}

// From the first of those times to the last.
pub fn Guide.matched_span(self, windows: [Window]) -> Span? {
  times = @matched_times(windows)
  Span { start: try times.min(), end: try times.max() }
}

// A voice's own guide, and the source's times from its first match to its last.
pub data VoiceGuide { guide: Guide, matched: Span }

// The voices among the windows' matches, and the splits between them, in the source's times.
pub fn voices_and_splits(windows: [Window], bounds: Bounds) -> (List<VoiceGuide>, List<Span>)? {
  matches = matches_in(windows)
  voiced = try Voices.find(matches, bounds)
  guides = voiced.kept.map(voice => VoiceGuide {
    guide: Guide { line: voice.line, tolerance: bounds.tolerance },
    matched: voices.extent(voice.matches),
  })

  (guides, voiced.splits(matches))
}
