// Twenty matches over an hour, for a second recorder that starts at `offset`.
fn matches_on(offset: F64, drift_ppm: F64) -> List<Match> {
  List.filled_by(20, at => {
    second = 180.0 * F64(at)
    Match { first: offset + second / (1.0 + drift_ppm / 1e6), second }
  })
}

test "wrong matches don't move the line" (offset: i8, drift: i8, wrong: [(u8, i8); 6]) {
  var matches = matches_on(F64(offset), F64(drift))
  for (at, seconds) in wrong { matches[Int(at) % 20].second += F64(seconds) }
  line = fit(matches, 0.001) else panic("most of them agree")
  expect line.offset.is_near(F64(offset), 1e-9)
  expect line.drift_ppm.is_near(F64(drift), 1e-6)
}

test "small errors are averaged" {
  var matches = matches_on(2.0, 50.0)
  for at, edit found in matches {
    found.second += if at % 4 is 0 | 3 { 0.0004 } else { -0.0004 }
  }

  line = fit(matches, 0.001) else panic("they agree")
  expect line.offset.is_near(2.0, 1e-6)
  expect line.drift_ppm.is_near(50.0, 1e-3)
}

test "there's no line through one match, one moment, or matches that run backwards" {
  one = Match { first: 1.0, second: 5.0 }
  expect fit([], 0.001) is none
  expect fit([one], 0.001) is none
  expect fit([one, one], 0.001) is none
  expect fit([one, Match { first: 2.0, second: 4.0 }], 0.001) is none
}

test "the overlap ends where either track does" {
  expect Line { offset: 2.0, drift_ppm: 0.0 }.overlap(10.0, 20.0) == Span { start: 2.0, end: 10.0 }
  early = Line { offset: -2.0, drift_ppm: 10_000.0 }.overlap(10.0, 10.1)
  expect early.start == 0.0 and early.end.is_near(8.0, 1e-9)
}
