// Lemmas for the claims in survey.stet.
part of survey

proof fn exhibits_in_order(candidates: [Candidate], groups: [Group]) {
  require candidates.size == groups.size,
    every at, group in groups { candidates[at].group == group }
  claim candidates.flat_map(it => it.exhibits())
    == groups.flat_map(group => group.evidence).map(item => Exhibit.of(item))

  if groups.size > 0 {
    exhibits_in_order(candidates[..groups.size - 1], groups[..groups.size - 1])
  }
}

spec fn notes(
  earlier: [Ruled],
  later: [Ruled],
  made: Holding,
  uncut: Uncut,
  division: Division,
) -> Bool {
  later.size == earlier.size and every a, group in later {
    every b: Int {
      group.is_apart(a, b) == (earlier[a].is_apart(a, b) or separates(made, uncut, division, a, b))
    }
  }
}

proof fn follows_one_more(
  earlier: [Ruled],
  later: [Ruled],
  uncut: Uncut,
  division: Division,
  rulings: [(Text, Holding)],
  done: Int,
) {
  require 0 <= done < rulings.size, follows_rulings(earlier, uncut, division, rulings[..done])
  require notes(earlier, later, rulings[done].1, uncut, division)
  claim follows_rulings(later, uncut, division, rulings[..done + 1])
}

proof fn subset_is_no_larger(part: Set<Int>, whole: Set<Int>) {
  claim if whole.has_all(part) { part.size <= whole.size }

  // Each member of the part is a different member of the whole.
  if whole.has_all(part) { pigeonhole(part.keys(), at => at, whole.keys()) }
}

proof fn settled_pack_accounts_for_wolves(survey: Survey, rulings: [(Text, Holding)], at: Int) {
  require follows_rulings(survey.ruled, survey.uncut, survey.division, rulings)
  require survey.is_settled(at), not survey.division.groups[at].is_weak(survey.criteria)
  claim accounts_for_wolves(survey.uncut, survey.division, rulings, at)

  prove every other: Int {
    every wolf: Text {
      if other != at and share(survey.division, at, other, wolf) {
        are_ruled_distinct(survey.uncut, survey.division, rulings, at, other)
      }
    }
  }
}

proof fn waiting_one_more(rulings: [(Text, Holding)], done: Int, uncut: Uncut, division: Division) {
  require 0 <= done < rulings.size
  claim waiting_among(rulings[..done + 1], uncut, division)
    == waiting_among(rulings[..done], uncut, division)
      + if is_waiting(rulings[done].1, uncut, division) { [rulings[done].0] } else { [] }
}
