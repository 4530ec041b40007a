const limits = Limits { max_drift_ppm: 200.0, tolerance: 0.001 }

// The word that follows some text in an explanation.
fn word_after(explanation: Str, lead: Str) -> Text {
  rest = explanation.cut_text(lead).1 else panic("the explanation has it")
  rest.cut(' ').0
}

fn number(word: Str) -> F64 { word.to_float() else panic("it's a number") }

fn places_in(word: Str) -> Int { word.cut('.').1?.size else 0 }

type Power = Int where 0 <= it <= 12
type Digits = Int where 1 <= it <= 999

// A limit of up to 65.535, and a figure that's over it by anything from 1e-13 to 100.
fn beyond_a_limit(thousandths: u16, excess: Digits, power: Power) -> (F64, F64) {
  limit = F64(thousandths) / 1000.0
  (limit + F64(excess) / 10.0 * 0.1.powi(power), limit)
}

test "a refused drift is printed as beyond the limit, with no more decimals than that takes" (
  thousandths: u16,
  excess: Digits,
  power: Power,
  is_negative: Bool,
) {
  (drift, limit) = beyond_a_limit(thousandths, excess, power)
  explanation = reason(:too_much_drift(if is_negative { -drift } else { drift }), Limits {
    ..limits,
    max_drift_ppm: limit,
  })

  printed = word_after(explanation, if is_negative { "the drift is -" } else { "the drift is +" })
  places = places_in(printed)
  expect number(printed) > number(word_after(explanation, "the limit of "))
  expect places >= 2 and printed == drift.to_fixed(places)
  for fewer in 2..places { expect number(drift.to_fixed(fewer)) <= limit }
}

test "a match that's off the line is printed as beyond the tolerance" (
  thousandths: u16,
  excess: Digits,
  power: Power,
) {
  (miss, tolerance) = beyond_a_limit(thousandths, excess, power)
  explanation =
    reason(:off_line(5.0, miss / 1000.0), Limits { ..limits, tolerance: tolerance / 1000.0 })

  printed = word_after(explanation, "5.00 s is ")
  expect number(printed) > number(word_after(explanation, "--tolerance is "))
  expect places_in(printed) >= 3
  if miss > tolerance + 0.001 { expect places_in(printed) == 3 }
}

test "a drift that two decimals show to be beyond the limit gets just two, at any limit" {
  (drift_ppm, max_drift_ppm, printed) = each(
    (200.004, 200.0, "+200.004"),
    (-200.006, 200.0, "-200.01"),
    (199.997, 199.996, "+200.00"),
    (-2.2e-10, 0.0, "-0.0000000002"),
    (3e-20, 1e-300, "+0.00000000000000000003"),
  )

  explanation = reason(:too_much_drift(drift_ppm), Limits { ..limits, max_drift_ppm })
  expect word_after(explanation, "the drift is ") == printed
}
