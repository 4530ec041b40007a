import random

const bounds = Bounds { tolerance: 0.001, span: 0.018 }

// A match for each offset, which is in milliseconds after 1 s, at even steps through ten minutes.
fn matches_at(offsets: [F64], drift_ppm: F64 = 100.0) -> List<Match> {
  List.filled_by(offsets.size, at => {
    first = 2.0 + 598.0 * F64(at) / F64(offsets.size)
    Match { first, second: (first - 1.0 - offsets[at] / 1000.0) * (1.0 + drift_ppm / 1e6) }
  })
}

// The lines' offsets, in milliseconds after 1 s, lowest first.
fn offsets_of(lines: [Line]) -> List<F64> {
  lines.map(fitted => ((fitted.offset - 1.0) * 1000.0).round_to(2)).sorted_by(offset => offset)
}

fn has_drift(lines: [Line], drift_ppm: F64, error: F64 = 1e-3) -> Bool {
  lines.size > 0 and lines.all(fitted => fitted.drift_ppm.is_near(drift_ppm, error))
}

fn in_turns(offsets: [F64], turn: Int) -> List<F64> {
  List.filled_by(120, at => offsets[at / turn % offsets.size])
}

test "each speaker gets a line, and they share the true drift, however long the turns are" {
  (drift_ppm, step) = (each(0.0, -37.5, 8000.0), each(2.1, 7.0, 17.9))
  lines = fit(matches_at(in_turns([0.0, step], each(1, 7, 60, 119)), drift_ppm), bounds)
  expect offsets_of(lines) == [0.0, step] and has_drift(lines, drift_ppm)
}

test "speakers who fit on one line get two, if those fit far more closely" {
  expect offsets_of(fit(matches_at(in_turns([0.0, 1.5, 1.5, 0.0], 1)), bounds)) == [0.0, 1.5]
  expect offsets_of(fit(matches_at(in_turns([0.0, 0.0, 1.8, 0.0, 0.0], 1)), bounds)) == [0.0, 1.8]
}

test "a speaker who sways gets just one, which is as near their mean as it can be" {
  // These fill the range from 0 to 1 evenly, and the second half is the first's mirror image.
  sway = List.filled_by(120, at => F64(min(at, 119 - at) * 7 % 60) / 59.0)
  expect offsets_of(fit(matches_at(sway.map(share => 1.5 * share)), bounds)) == [0.75]
  expect offsets_of(fit(matches_at(sway.map(share => 1.8 * share * share)), bounds)) == [0.8]
}

test "speakers who are within the tolerance of each other get one line, but don't tilt it" {
  step = each(0.6, 0.9)
  lines = fit(matches_at(in_turns([0.0, step], each(15, 60))), bounds)
  expect offsets_of(lines) == [step / 2.0] and has_drift(lines, 100.0)
}

test "a lower tolerance parts speakers who'd share a line" {
  step = each(0.6, 0.9)
  lines = fit(matches_at(in_turns([0.0, step], 15)), Bounds { ..bounds, tolerance: 0.0005 })
  expect offsets_of(lines) == [0.0, step] and has_drift(lines, 100.0)
}

test "a speaker isn't cut in two to fill another's line" {
  offsets = in_turns([0.0, 1.9, 2.1, 2.1, 1.9, 0.0], 1)
  expect offsets_of(fit(matches_at(offsets), bounds)) == [0.0, 2.0]
}

test "the span keeps the lines with the most matches, and a stray doesn't pull on them" {
  var offsets = in_turns([0.0, 7.0, 7.0, 14.0, 14.0, 14.0], 2)
  offsets[each(0, 50, 119)] = each(-4.0, 18.5, 90_000.0)
  lines = fit(matches_at(offsets), Bounds { ..bounds, span: 0.009 })
  expect offsets_of(lines) == [7.0, 14.0] and has_drift(lines, 100.0)
}

test "two remarks don't tilt a speaker into two lines that take them in" {
  var offsets = List.filled(each(12, 30, 120), 0.0)
  offsets[2] = 3.0
  offsets[offsets.size - 3] = -3.0
  lines = fit(matches_at(offsets), bounds)
  expect offsets_of(lines) == [-3.0, 0.0, 3.0] and has_drift(lines, 100.0)
}

test "small gaps aren't folded into two lines at a lower drift" {
  (gaps, lost) = (each(1..=6), each(2.2, 3.0))
  offsets = List.filled_by(120, at => lost * F64(at * (gaps + 1) / 120))
  lines = fit(matches_at(offsets, 205.0), Bounds { ..bounds, span: 0.048 })
  expect lines.size == gaps + 1 and has_drift(lines, 205.0)
}

test "there's no line through one match, one moment, or matches that run backwards" {
  one = Match { first: 1.0, second: 5.0 }
  expect fit([], bounds).is_empty()
  expect fit([one], bounds).is_empty()
  expect fit([one, one], bounds).is_empty()
  expect fit([one, Match { first: 2.0, second: 4.0 }], bounds).is_empty()
}

test "any tolerance gives lines or none, and no panic" {
  matches = matches_at(in_turns([0.0, 7.0], 5))
  expect fit(matches, Bounds { ..bounds, tolerance: each(1e300, F64.infinity()) }).size == 1
  _ = fit(matches, Bounds { ..bounds, tolerance: each(1e-300, 1e-15) })
}

type Speakers = Int where 1 <= it <= 4
type Tenths = Int where 0 <= it <= 9

// Speakers are 5 ms apart, and each match sways by up to `sway` tenths of the tolerance.
test "speakers who sway get one line each, with every match on one" (
  seed: u16,
  speakers: Speakers,
  sway: Tenths,
  drift: i8,
) {
  var rng = random.new(seed), speaker = 0
  offsets = List.filled_by(120, at => {
    if rng.below(3) == 0 or at % 8 == 0 { speaker = (speaker + 1) % speakers }
    5.0 * F64(speaker) + 0.1 * F64(sway) * (2.0 * rng.float() - 1.0)
  })

  matches = matches_at(offsets, 3.0 * F64(drift))
  lines = fit(matches, bounds)
  expect lines.size == speakers and has_drift(lines, 3.0 * F64(drift), 0.001 + 0.15 * F64(sway))
  expect matches.all(found => lines.any(fitted => fitted.miss(found) <= bounds.tolerance))
}

type Several = Int where 2 <= it <= 3
type Hundredths = Int where 100 <= it <= 300  // Closer speakers may stay one voice.
type Steps = Int where 0 <= it <= 2
type Turn = Int where 1 <= it <= 40

// Neighbouring speakers are `step` hundredths of a millisecond apart. A gap halfway takes up to two
// such steps, so it may put one on another's line.
test "speakers who keep still get the true drift, however they take turns" (
  speakers: Several,
  step: Hundredths,
  turn: Turn,
  steps_lost: Steps,
  drift: i8,
) {
  seats = List.filled_by(speakers, seat => F64(seat * step) / 100.0)
  var offsets = in_turns(seats, turn)
  for edit offset in offsets[60..] { offset += F64(steps_lost * step) / 100.0 }
  expect has_drift(fit(matches_at(offsets, 3.0 * F64(drift)), bounds), 3.0 * F64(drift))
}

type Close = Int where 0 <= it <= 30
type Sway = Int where 0 <= it <= 5

// In tenths of a millisecond. Each millisecond is 1.67 ppm of these ten minutes.
test "two speakers tilt the line by at most twice their step, and their sway" (
  seed: u16,
  step: Close,
  sway: Sway,
  turn: Turn,
) {
  var rng = random.new(seed)
  offsets = in_turns([0.0, F64(step) / 10.0], 2 * turn)
    .map(offset => { offset + 0.1 * F64(sway) * (2.0 * rng.float() - 1.0) })

  expect has_drift(fit(matches_at(offsets), bounds), 100.0, 0.001 + F64(2 * step + sway) / 6.0)
}
