// The matches that lie on each speaker's line.
import ./line { Line, Match }

pub data Voice { line: Line, matches: List<Match> }

pub data Voices {
  kept: List<Voice>,
  tolerance: F64,  // how many seconds a match may be from its voice's line
}

// Without --spacing, all the matches have to be on one line.
pub fn Voices.single(fitted: Line, matches: [Match], tolerance: F64) -> Voices {
  Voices { kept: [Voice { line: fitted, matches: fitted.agreeing(matches, tolerance) }], tolerance }
}

pub fn Voices.has(self, found: Match) -> Bool {
  @kept.any(voice => voice.line.miss(found) <= @tolerance)
}

pub fn Voices.agreeing(self, matches: [Match]) -> List<Match> {
  matches.filter(found => @has(found))
}

// How many seconds a match is from the nearest line.
pub fn Voices.miss(self, found: Match) -> F64 {
  @kept.map(voice => voice.line.miss(found)).min() else panic("there's a voice")
}
