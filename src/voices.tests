// These go through `verdict.judge`, on matches that are made up.
import ./verdict { Evidence, Limits }

const limits = Limits { max_drift_ppm: 200.0, tolerance: 0.001, spacing: 3.0 }

// A match every 2 s from 11 s on, one for each character, in an overlap that begins at 10 s. A
// digit is a speaker whose offset is that many times 3 ms later, and an x is a false match.
fn heard(turns: Str, drift_ppm: F64 = 20.0) -> Evidence {
  matches = List.filled_by(turns.size, at => {
    first = 11.0 + 2.0 * F64(at)
    late = turns[at].to_digit(10).map(digit => 0.003 * F64(digit))
    second = late.map(by => (first - 10.0 - by) * (1.0 + drift_ppm / 1e6))
    Match { first, second: second else F64(turns.size) + 0.137 * F64(at) }
  })

  length = 10.0 + 2.0 * F64(turns.size)
  Evidence { matches, window_length: 0.5, first_length: length, second_length: length }
}

// Each voice's digit and number of matches.
fn summary(kept: [Voice]) -> Text {
  kept.map(voice => "{digit_of(voice.line)}:{voice.matches.size}").join(" ")
}

fn digit_of(fitted: Line) -> F64 { ((fitted.offset - 10.0) / 0.003).round_to(3).abs() }

test "voices are in the order of their first matches, and the busiest is followed" {
  var evidence = heard("22200011100002220000")
  if each(false, true) { evidence.matches.reverse() }
  alignment = verdict.judge(evidence, limits)
  expect summary(alignment.voices.kept) == "2:6 0:11 1:3"
  expect digit_of(alignment.line) == 0.0 and alignment.line.drift_ppm.is_near(20.0, 1e-6)
  expect alignment.support.size == 20 and alignment.overlap.start == alignment.line.offset
}

test "in a tie, the earlier voice is followed" {
  expect digit_of(verdict.judge(heard("1100110010"), limits).line) == 1.0
  expect digit_of(verdict.judge(heard("0011001101"), limits).line) == 0.0
}

test "the followed voice needs five matches" {
  expect verdict.judge(heard("001122001122"), limits) fails :cannot_follow(_)
  expect verdict.judge(heard("0011220011220"), limits) succeeds
}

test "a voice is followed by its number, if it's there and has five matches" {
  evidence = heard("22200011100002210000002")
  alignment = verdict.judge(evidence, Limits { ..limits, follow: 1 })
  expect digit_of(alignment.line) == 2.0 and alignment.overlap.start == alignment.line.offset
  expect verdict.judge(evidence, Limits { ..limits, follow: each(3, 4) }) fails :cannot_follow(_)
}

test "any voice's match serves for a fifth, and for finding the ends that differ" {
  evidence = heard("11111000000000001111")
  five: List<F64> = [12.0, 13.5, 14.0, 15.5, 16.0]
  expect verdict.judge(Evidence { ..evidence, mismatches: five }, limits) succeeds
  before = five.map(time => 10.0 + time / 20.0)
  expect verdict.judge(Evidence { ..evidence, mismatches: before }, limits) fails :start_differs(
    _,
    5,
  )
}

test "the drift limit applies to the voices' drift" {
  turns = each("00110011001100110011", "00000000010111111111", "00000000000000000000")
  expect verdict.judge(heard(turns, each(199.9, -199.9)), limits) succeeds
  expect verdict.judge(heard(turns, each(200.1, -200.1)), limits) fails :too_much_drift(_)
}

test "the offsets span at most 6 ms for each metre" {
  evidence = heard("00330033003300330000")
  expect verdict.judge(evidence, Limits { ..limits, spacing: 1.51 }) succeeds
  expect verdict.judge(evidence, Limits { ..limits, spacing: 1.49 }) fails :off_line(_, _)
}

test "a match outside the span is a stray, which is let off only if it's lone and enclosed" {
  alignment = verdict.judge(heard("0011001x001190110011"), limits)
  expect summary(alignment.voices.kept) == "0:9 1:9" and alignment.support.size == 18
  turns = each("00110011991100110011", "90110011001100110011", "0x110091001x00110011")
  expect verdict.judge(heard(turns), limits) fails :off_line(_, _)
}

test "a step that no voice spans is a split, between the two matches beside it" {
  (turns, start) = each(
    ("00000000001111111111", 29.0),
    ("00220022001133113311", 29.0),
    ("0022002200x133113311", 29.0),
    ("00000111111111222222", 19.0),
  )
  end = start + if turns.has('x') { 4.0 } else { 2.0 }
  expect verdict.judge(heard(turns), limits) fails :split(Span { start, end })
}

test "one match on the far side is enough to span a step, and so is a chain of voices" {
  turns = each("00000000001111111110", "00000101111112122222", "00000000001000000000")
  expect verdict.judge(heard(turns), limits) succeeds
}

test "a match that's within the tolerance of two lines doesn't join them" {
  var evidence = heard("00000000001111111111")
  for edit found in evidence.matches[10..] { found.second += 0.0013 }

  // The lines are now 1.7 ms apart, and two matches are too far apart for one line.
  evidence.matches[9].second += 0.0005
  evidence.matches[10].second -= 0.0005
  evidence.matches[4].second -= 0.0008
  expect verdict.judge(evidence, limits) fails :split(_)
}

type Turns = List<Bool> where 10 <= it.size <= 60
type Tenths = Int where 25 <= it <= 120

// The speakers are 15 ms apart, so no such gap puts one on the other's line.
test "two speakers are never accepted if a track has lost 2.5 to 12 ms" (
  turns: Turns,
  place: u8,
  lost: Tenths,
  is_lost_by_first: Bool,
) {
  var evidence = heard(turns.map(is_guest => if is_guest { "5" } else { "0" }).join(""))
  for edit found in evidence.matches[1 + Int(place) % (turns.size - 1)..] {
    if is_lost_by_first { found.second += F64(lost) / 1e4 } else { found.first += F64(lost) / 1e4 }
  }

  expect verdict.judge(evidence, Limits { ..limits, spacing: each(3.0, 8.0) }) fails
}
