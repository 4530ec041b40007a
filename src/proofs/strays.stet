part of verdict

// Once the matches are in order, the rules on strays come down to each one's neighbours.
spec fn strays_are_lone(fitted: Line, in_order: [Match], tolerance: F64) -> Bool {
  every at in 0..in_order.size {
    if not rules.is_on(fitted, in_order[at], tolerance) {
      0 < at < in_order.size - 1 and rules.is_on(fitted, in_order[at + 1], tolerance)
    }
  }
}

spec fn is_in_order(matches: [Match]) -> Bool {
  every j in 0..matches.size {
    every i in 0..=j { matches[i].first <= matches[j].first }
  }
}

proof fn lone_strays_keep_the_rules(
  fitted: Line,
  matches: [Match],
  in_order: [Match],
  tolerance: F64,
) {
  require is_permutation(in_order, matches), is_in_order(in_order)
  require strays_are_lone(fitted, in_order, tolerance)
  claim rules.strays_are_enclosed(fitted, matches, tolerance)
  claim rules.strays_are_apart(fitted, matches, tolerance)

  prove rules.strays_are_enclosed(fitted, in_order, tolerance)
  prove rules.strays_are_apart(fitted, in_order, tolerance)
}

proof fn strays_that_keep_the_rules_are_lone(
  fitted: Line,
  matches: [Match],
  in_order: [Match],
  tolerance: F64,
) {
  require is_permutation(in_order, matches), is_in_order(in_order)
  require rules.has_no_ties(matches), rules.is_unbroken(fitted, matches, tolerance)
  claim strays_are_lone(fitted, in_order, tolerance)

  prove every j in 0..in_order.size {
    every i in 0..j { in_order[i].first < in_order[j].first }
  }

  prove rules.strays_are_enclosed(fitted, in_order, tolerance)
  prove rules.strays_are_apart(fitted, in_order, tolerance)
  prove if in_order.size > 0 {
    rules.is_on(fitted, in_order[0], tolerance)
      and rules.is_on(fitted, in_order[in_order.size - 1], tolerance)
  }

  prove every at in 1..in_order.size {
    rules.is_on(fitted, in_order[at - 1], tolerance) or rules.is_on(fitted, in_order[at], tolerance)
  }
}
