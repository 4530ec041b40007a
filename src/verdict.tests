import ./helpers { trimmed_text }

const limits = Limits { max_drift_ppm: 100.0, tolerance: 0.001 }

// The second track starts at 10 s, so the overlap is 10 s to 110 s.
fn evidence_at(times: [Int], drift_ppm: F64 = 20.0) -> Evidence {
  matches = times.map(time => {
    Match { first: F64(time), second: (F64(time) - 10.0) * (1.0 + drift_ppm / 1e6) }
  })

  Evidence { matches, window_length: 0.5, first_length: 110.0, second_length: 200.0 }
}

// Twenty matches, from 12 s to 107 s, with those at some indexes 50 ms late.
fn with_strays(indexes: [Int]) -> Evidence {
  var evidence = evidence_at(List.filled_by(20, at => 12 + 5 * at))
  for at in indexes { evidence.matches[at].second += 0.05 }
  evidence
}

// The time that a refusal points the editor to.
fn refused_at(evidence: Evidence) -> F64? {
  _ = judge(evidence, limits) catch refusal {
    return match refusal {
      :off_line(time, _) | :start_unchecked(_, time) | :end_unchecked(_, time) => time
      :start_differs(time, _) | :end_differs(time, _) => time
      else => none
    }
  }

  none
}

test "five windows are enough, in any order, and four aren't" {
  alignment = judge(evidence_at([60, 105, 15, 80, 40]), limits)
  expect alignment.line.offset.is_near(10.0, 1e-9)
  expect alignment.line.drift_ppm.is_near(20.0, 1e-6)
  expect judge(evidence_at([15, 40, 80, 105]), limits) fails :too_few_windows
  expect judge(evidence_at([]), limits) fails :too_few_windows
}

test "the drift limit holds in both directions" {
  sign = each(1.0, -1.0)
  expect judge(evidence_at([15, 40, 60, 80, 105], sign * 99.9), limits) succeeds
  expect judge(evidence_at([15, 40, 60, 80, 105], sign * 100.1), limits) fails :too_much_drift(_)
}

test "evidence has to reach both ends" {
  expect judge(evidence_at([29, 40, 60, 80, 91]), limits) succeeds
  expect judge(evidence_at([31, 40, 60, 80, 91]), limits) fails :start_unchecked(_, _)
  expect refused_at(evidence_at([31, 40, 60, 80, 91])) == 31.0
  expect judge(evidence_at([29, 40, 60, 80, 89]), limits) fails :end_unchecked(_, _)
  expect refused_at(evidence_at([29, 40, 60, 80, 89])) == 89.0
}

test "four mismatches beyond each outermost match are let off, and five aren't" {
  good = evidence_at([29, 40, 60, 80, 91])
  early: List<F64> = [11.0, 12.0, 13.0, 28.0]
  late: List<F64> = [92.0, 95.0, 99.0, 109.0]
  between: List<F64> = [30.0, 31.0, 32.0, 33.0, 34.0, 90.0]
  expect judge(Evidence { ..good, mismatches: early + between + late }, limits) succeeds
  expect judge(Evidence { ..good, mismatches: early + [20.0] }, limits) fails :start_differs(_, 5)
  expect refused_at(Evidence { ..good, mismatches: early + [20.0] }) == 29.0
  expect judge(Evidence { ..good, mismatches: late + [97.0] }, limits) fails :end_differs(_, 5)
  expect refused_at(Evidence { ..good, mismatches: late + [97.0] }) == 91.0
}

const trimming = Limits { ..limits, trims_ends: true }
const early_five: List<F64> = [11.0, 20.123, 12.0, 13.0, 14.0]
const late_five: List<F64> = [99.0, 95.127, 100.0, 101.0, 109.0]

fn with_both_ends_differing() -> Evidence {
  Evidence { ..evidence_at([29, 40, 60, 80, 91]), mismatches: late_five + [50.0] + early_five }
}

test "each end that differs is trimmed, from the far side of the window nearest the matches" {
  both = with_both_ends_differing()
  expect trimmed_text(both, trimming) == "10 to 20.38, 94.87 to 110"
  expect trimmed_text(Evidence { ..both, mismatches: early_five + late_five[1..] }, trimming)
    == "10 to 20.38"
  expect trimmed_text(Evidence { ..both, mismatches: early_five[1..] + late_five }, trimming)
    == "94.87 to 110"
  expect trimmed_text(Evidence { ..both, mismatches: early_five[1..] + late_five[1..] }, trimming)
    == ""
}

test "a stray in a trimmed part is judged as one outside the overlap is" {
  // Its window is in the trimmed part of the first track, or of the second.
  var evidence = with_both_ends_differing()
  evidence.matches.push(
    each(Match { first: 100.0, second: 40.0 }, Match { first: 50.0, second: 90.0 })
  )
  expect judge(evidence, trimming) succeeds
  expect judge(evidence, limits) fails :start_differs(_, _)

  stray = evidence.matches[5]
  rival = Match { first: stray.first + 2.0, second: stray.second + 2.0 }
  evidence.matches.push(each(rival, Match { first: 105.0, second: 99.0 }))
  expect judge(evidence, trimming) fails :off_line(_, _)
}

test "trimming lifts no other refusal" {
  both = with_both_ends_differing()
  with_matches = [
    evidence_at([29, 40, 80, 91]),
    evidence_at([29, 40, 60, 80, 91], 101.0),
    evidence_at([31, 40, 60, 80, 91]),
    evidence_at([29, 40, 60, 80, 89]),
  ].map(other => Evidence { ..both, matches: other.matches })
  expect judge(with_matches[0], trimming) fails :too_few_windows
  expect judge(with_matches[1], trimming) fails :too_much_drift(_)
  expect judge(with_matches[2], trimming) fails :start_unchecked(_, _)
  expect judge(with_matches[3], trimming) fails :end_unchecked(_, _)

  // This stray is between the last match and the trimmed part.
  matches = both.matches + [Match { first: 93.0, second: 40.0 }]
  expect judge(Evidence { ..both, matches }, trimming) fails :off_line(_, _)
}

test "a few lone strays are left out" {
  alignment = judge(with_strays([4, 11]), limits)
  expect alignment.support.size == 18
  expect alignment.line.drift_ppm.is_near(20.0, 1e-6)
}

test "strays that are many, adjacent or outermost are refused" {
  expect refused_at(with_strays([4, 8, 11])) == 32.0
  expect refused_at(with_strays([4, 5])) == 32.0
  expect refused_at(with_strays([0])) == 12.0
  expect refused_at(with_strays([19])) == 107.0
}

test "a jump is refused wherever it comes" {
  from = each(1..20)
  expect judge(with_strays(List.filled_by(20 - from, at => from + at)), limits) fails :off_line(
    _, _,
  )
}

test "outside the overlap, chance matches are let off, but two that agree are a rival alignment" {
  var evidence = with_strays([])
  evidence.matches.push(Match { first: 1.0, second: 150.0 })
  expect judge(evidence, limits) succeeds
  evidence.matches.push(Match { first: 3.0, second: 70.0 })
  evidence.matches.push(Match { first: 4.0, second: 190.0 })
  expect judge(evidence, limits) succeeds
  evidence.matches.push(Match { first: 6.0, second: 155.0 })
  expect refused_at(evidence) == 1.0
}

test "a stray that faces silence is judged as one outside the overlap is" {
  var evidence = with_strays([])
  for found in [Match { first: 108.0, second: 30.0 }, Match { first: 109.0, second: 70.0 }] {
    evidence.matches.push(found)
    expect judge(evidence, limits) fails :off_line(_, _)
    evidence.facing_silence.push(found)
    expect judge(evidence, limits) succeeds
  }

  // One agrees with another, and one is after every match on the line in both tracks.
  (found, time) = each(
    (Match { first: 109.5, second: 31.5 }, 108.0),
    (Match { first: 109.5, second: 98.0 }, 109.5),
  )
  evidence.matches.push(found)
  evidence.facing_silence.push(found)
  expect refused_at(evidence) == time
}

test "a match that's on the line counts as ever, though it faces silence" {
  evidence = with_strays([1, 18])
  facing_silence = [evidence.matches[0], evidence.matches[19]]
  expect judge(Evidence { ..evidence, facing_silence }, limits) succeeds
}

test "matches that all point at one place have no line" {
  matches = List.filled_by(6, at => Match { first: F64(at), second: 3.0 })
  expect judge(
    Evidence { matches, window_length: 0.5, first_length: 6.0, second_length: 6.0 },
    limits,
  ) fails :no_line
}

// A match for each error, which moves it by up to 0.25 ms, at even steps through the overlap.
fn evidence_for(truth: Line, length: F64, errors: [i8]) -> Evidence {
  (start, end) = (max(truth.offset, 0.0), length + min(truth.offset, 0.0))
  matches = List.filled_by(errors.size, at => {
    first = start + (end - start) * (F64(at) + 0.5) / F64(errors.size)
    second = (first - truth.offset) * (1.0 + truth.drift_ppm / 1e6)
    Match { first, second: second + F64(errors[at]) / 128.0 * 0.00025 }
  })

  Evidence { matches, window_length: 0.5, first_length: length, second_length: length }
}

type Errors = List<i8> where 5 <= it.size <= 40

test "any good evidence is accepted, and its line holds at both ends" (
  offset: i8,
  drift: i8,
  minutes: u8,
  errors: Errors,
) {
  truth = Line { offset: F64(offset), drift_ppm: 0.7 * F64(drift) }
  alignment = judge(evidence_for(truth, 300.0 + 60.0 * F64(minutes), errors), limits)
  expect alignment.support.size == errors.size
  for time in [alignment.overlap.start, alignment.overlap.end] {
    expect alignment.line.second_time(time).is_near(truth.second_time(time), 0.0005)
  }
}

test "no evidence is accepted if either track has lost 20 ms or more between two matches" (
  offset: i8,
  errors: Errors,
  place: u8,
  lost_ms: u16,
  is_lost_by_first: Bool,
) {
  // From the gap on, the track that didn't lose anything is that much further along.
  var evidence = evidence_for(Line { offset: F64(offset), drift_ppm: 20.0 }, 600.0, errors)
  lost = 0.02 + F64(lost_ms) / 1000.0
  for edit found in evidence.matches[1 + Int(place) % (errors.size - 1)..] {
    if is_lost_by_first { found.second += lost } else { found.first += lost }
  }

  if is_lost_by_first { evidence.second_length += lost } else { evidence.first_length += lost }
  expect judge(evidence, limits) fails
}

test "one match beyond a long gap is refused, though the line puts it outside the overlap" {
  var early = with_strays([])
  early.matches.push(Match { first: 3.0, second: 1.0 })
  expect refused_at(early) == 3.0

  var late = Evidence { ..with_strays([]), first_length: 200.0, second_length: 100.0 }
  late.matches.push(Match { first: 150.0, second: 99.0 })
  expect refused_at(late) == 150.0
}
