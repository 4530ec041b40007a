part of verdict

// Once the matches are in order, the rules on strays come down to each one's neighbours.
spec fn strays_are_lone(in_order: [Match], voiced: Voices) -> Bool {
  every at in 0..in_order.size {
    if not rules.is_on(voiced, in_order[at]) {
      0 < at < in_order.size - 1 and rules.is_on(voiced, in_order[at + 1])
    }
  }
}

spec fn is_in_order(matches: [Match]) -> Bool {
  every j in 0..matches.size {
    every i in 0..=j { matches[i].first <= matches[j].first }
  }
}

proof fn lone_strays_keep_the_rules(matches: [Match], in_order: [Match], voiced: Voices) {
  require is_permutation(in_order, matches), is_in_order(in_order)
  require strays_are_lone(in_order, voiced)
  claim rules.strays_are_enclosed(matches, voiced)
  claim rules.strays_are_apart(matches, voiced)

  prove rules.strays_are_enclosed(in_order, voiced)
}

proof fn strays_that_keep_the_rules_are_lone(matches: [Match], in_order: [Match], voiced: Voices) {
  require is_permutation(in_order, matches), is_in_order(in_order)
  require rules.has_no_ties(matches), rules.is_unbroken(matches, voiced)
  claim strays_are_lone(in_order, voiced)

  prove every j in 0..in_order.size {
    every i in 0..j { in_order[i].first < in_order[j].first }
  }

  prove rules.strays_are_enclosed(in_order, voiced)
  prove rules.strays_are_apart(in_order, voiced)

  prove every at in 1..in_order.size {
    rules.is_on(voiced, in_order[at - 1]) or rules.is_on(voiced, in_order[at])
  }
}
