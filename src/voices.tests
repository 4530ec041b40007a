// These go through `verdict.judge`, on matches that are made up.
import ./helpers { trimmed_text }
import ./verdict { Evidence, Limits }

const limits = Limits { max_drift_ppm: 200.0, tolerance: 0.001, spacing: 3.0 }

// A match every 2 s from 11 s on, one for each character, in an overlap that begins at 10 s. A
// digit is a speaker whose offset is that many times 3 ms later, and an x is a false match.
fn heard(turns: Str, drift_ppm: F64 = 20.0) -> Evidence {
  matches = List.filled_by(turns.size, at => {
    first = 11.0 + 2.0 * F64(at)
    late = turns[at].to_digit(10).map(digit => 0.003 * F64(digit))
    second = late.map(by => (first - 10.0 - by) * (1.0 + drift_ppm / 1e6))
    Match { first, second: second else F64(turns.size) + 0.137 * F64(at) }
  })

  length = 10.0 + 2.0 * F64(turns.size)
  Evidence { matches, window_length: 0.5, first_length: length, second_length: length }
}

// Each voice's digit and number of matches.
fn summary(kept: [Voice]) -> Text {
  kept.map(voice => "{digit_of(voice.line)}:{voice.matches.size}").join(" ")
}

fn digit_of(fitted: Line) -> F64 { ((fitted.offset - 10.0) / 0.003).round_to(3).abs() }

test "voices are in the order of their first matches, and the busiest is followed" {
  var evidence = heard("22200011100002220000")
  if each(false, true) { evidence.matches.reverse() }
  alignment = verdict.judge(evidence, limits)
  expect summary(alignment.voices.kept) == "2:6 0:11 1:3"
  expect digit_of(alignment.line) == 0.0 and alignment.line.drift_ppm.is_near(20.0, 1e-6)
  expect alignment.support.size == 20 and alignment.overlap.start == alignment.line.offset
}

test "in a tie, the earlier voice is followed" {
  expect digit_of(verdict.judge(heard("1100110010"), limits).line) == 1.0
  expect digit_of(verdict.judge(heard("0011001101"), limits).line) == 0.0
}

test "the followed voice needs five matches" {
  expect verdict.judge(heard("001122001122"), limits) fails :cannot_follow(_)
  expect verdict.judge(heard("0011220011220"), limits) succeeds
}

test "a voice is followed by its number, if it's there and has five matches" {
  evidence = heard("22200011100002210000002")
  alignment = verdict.judge(evidence, Limits { ..limits, follow: 1 })
  expect digit_of(alignment.line) == 2.0 and alignment.overlap.start == alignment.line.offset
  expect verdict.judge(evidence, Limits { ..limits, follow: each(3, 4) }) fails :cannot_follow(_)
}

test "any voice's match serves for a fifth, and for finding the ends that differ" {
  evidence = heard("11111000000000001111")
  five: List<F64> = [12.0, 13.5, 14.0, 15.5, 16.0]
  expect verdict.judge(Evidence { ..evidence, mismatches: five }, limits) succeeds
  before = five.map(time => 10.0 + time / 20.0)
  expect verdict.judge(Evidence { ..evidence, mismatches: before }, limits) fails :start_differs(
    _,
    5,
  )
}

test "the drift limit applies to the voices' drift" {
  turns = each("00110011001100110011", "00000000010111111111", "00000000000000000000")
  expect verdict.judge(heard(turns, each(199.9, -199.9)), limits) succeeds
  expect verdict.judge(heard(turns, each(200.1, -200.1)), limits) fails :too_much_drift(_)
}

test "the offsets span at most 6 ms for each metre" {
  evidence = heard("00330033003300330000")
  expect verdict.judge(evidence, Limits { ..limits, spacing: 1.51 }) succeeds
  expect verdict.judge(evidence, Limits { ..limits, spacing: 1.49 }) fails :off_line(_, _)
}

test "a match outside the span is a stray, which is let off only if it's lone and enclosed" {
  alignment = verdict.judge(heard("0011001x001190110011"), limits)
  expect summary(alignment.voices.kept) == "0:9 1:9" and alignment.support.size == 18
  turns = each("00110011991100110011", "90110011001100110011", "0x110091001x00110011")
  expect verdict.judge(heard(turns), limits) fails :off_line(_, _)
}

test "a step that no voice spans is a split, between the two matches beside it" {
  (turns, start) = each(
    ("00000000001111111111", 29.0),
    ("00220022001133113311", 29.0),
    ("0022002200x133113311", 29.0),
    ("00000111111111222222", 19.0),
  )
  end = start + if turns.has('x') { 4.0 } else { 2.0 }
  expect verdict.judge(heard(turns), limits) fails :split(Span { start, end })
}

test "a step that's within the tolerance is no split, and one that's beyond it is" {
  var evidence = heard("0".repeat(60))
  step = each(0.0009, 0.0011, 0.0019)
  for edit found in evidence.matches[30..] { found.second += step }
  if step < 0.001 {
    expect verdict.judge(evidence, limits).line.drift_ppm.is_near(20.0, 1e-3)
  } else {
    expect verdict.judge(evidence, limits) fails :split(_)
  }
}

test "one match on the far side is enough to span a step, and so is a chain of voices" {
  turns = each("00000000001111111110", "00000101111112122222", "00000000001000000000")
  expect verdict.judge(heard(turns), limits) succeeds
}

test "a match that's within the tolerance of two lines doesn't join them" {
  var evidence = heard("00000000001111111111")
  for edit found in evidence.matches[10..] { found.second += 0.0013 }

  // The lines are now 1.7 ms apart, and two matches are too far apart for one line.
  evidence.matches[9].second += 0.0005
  evidence.matches[10].second -= 0.0005
  evidence.matches[4].second -= 0.0008
  expect verdict.judge(evidence, limits) fails :split(_)
}

const trimming = Limits { ..limits, trims_ends: true }

test "a split in the first or last fifth is refused as such, or trimmed to the nearest kept window" {
  (turns, start, parts) = each(
    ("44400220002200220020", 15.0, "10 to 16.75"),
    ("34400220002200220020", 15.0, "10 to 16.75"),
    ("00220002200220020443", 43.0, "43.25 to 50"),
    ("40022000220022002033", 11.0, "10 to 12.75, 45.25 to 50"),
  )
  between = Span { start, end: start + 2.0 }
  expect verdict.judge(heard(turns), limits) fails :split_near_an_end(between)
  expect trimmed_text(heard(turns), trimming) == parts
}

test "a split outside the first and last fifths is refused, with --trim-ends or without" {
  turns = each("44440022002200220020", "00220022002200204444", "44002200220113311331")
  expect verdict.judge(heard(turns), each(limits, trimming)) fails :split(_)
}

test "crew who are heard again aren't trimmed" {
  expect trimmed_text(heard("44400220002200220044"), trimming) == ""
}

test "the kept voices are numbered and counted without the crew" {
  alignment = verdict.judge(heard("44422002200220000000"), Limits { ..trimming, follow: 1 })
  expect summary(alignment.voices.kept) == "2:6 0:11" and alignment.support.size == 17
  expect digit_of(alignment.line) == 2.0
}

test "the kept matches have to pass by themselves" {
  // The crew's matches would make up ten for each stray.
  expect verdict.judge(heard("44400x00000000x00000"), trimming) fails :off_line(_, _)

  // They'd bring the drift within the limit.
  var evidence = heard("44400000000000000000", 200.1)
  evidence.matches[2].second -= 0.0009
  expect verdict.judge(evidence, trimming) fails :too_much_drift(_)
}

test "a stray among the crew is judged as one in any trimmed part is" {
  expect trimmed_text(heard(each("x44", "494", "44x") + "00220002200220020"), trimming)
    == "10 to 16.75"
  turns = each("944", "499") + "00220002200220020"
  expect verdict.judge(heard(turns), trimming) fails :off_line(_, _)
}

test "an end that's split off and also differs is trimmed once, by the longer" {
  evidence = heard("44400220002200220333")
  four: List<F64> = [10.1, 10.2, 10.3, 10.4, 49.6, 49.7, 49.8, 49.9]
  expect trimmed_text(Evidence { ..evidence, mismatches: four + [10.5, 49.5] }, trimming)
    == "10 to 16.75, 43.25 to 50"
  expect trimmed_text(Evidence { ..evidence, mismatches: four + [16.625, 43.375] }, trimming)
    == "10 to 16.88, 43.12 to 50"
}

type Turns = List<Bool> where 10 <= it.size <= 60
type Tenths = Int where 25 <= it <= 120

// The speakers are 15 ms apart, so no such gap puts one on the other's line.
test "two speakers are never accepted if a track has lost 2.5 to 12 ms" (
  turns: Turns,
  place: u8,
  lost: Tenths,
  is_lost_by_first: Bool,
) {
  var evidence = heard(turns.map(is_guest => if is_guest { "5" } else { "0" }).join(""))
  for edit found in evidence.matches[1 + Int(place) % (turns.size - 1)..] {
    if is_lost_by_first { found.second += F64(lost) / 1e4 } else { found.first += F64(lost) / 1e4 }
  }

  expect verdict.judge(evidence, Limits { ..limits, spacing: each(3.0, 8.0) }) fails
}

test "with --trim-ends, all that's kept of two speakers is on one side of a gap" (
  turns: Turns,
  place: u8,
  lost: Tenths,
) {
  var evidence = heard(turns.map(is_guest => if is_guest { "5" } else { "0" }).join(""))
  at = 1 + Int(place) % (turns.size - 1)
  for edit found in evidence.matches[at..] { found.second += F64(lost) / 1e4 }
  alignment = verdict.judge(evidence, Limits { ..trimming, spacing: 8.0 }) catch _ { return }
  beside = [evidence.matches[at - 1], evidence.matches[at]]
  expect beside.any(found => alignment.trimmed.any(part => part.has(found.first)))
}
