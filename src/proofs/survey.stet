// Lemmas for the claims in survey.stet.
part of survey

proof fn exhibits_in_order(candidates: [Candidate], groups: [Group]) {
  require candidates.size == groups.size,
    every at, group in groups { candidates[at].group == group }
  claim candidates.flat_map(it => it.exhibits())
    == groups.flat_map(group => group.evidence).map(item => Exhibit.of(item))

  if groups.size > 0 {
    exhibits_in_order(candidates[..groups.size - 1], groups[..groups.size - 1])
  }
}

spec fn notes(earlier: [Ruled], later: [Ruled], made: Holding, grouping: Grouping) -> Bool {
  later.size == earlier.size and every a, group in later {
    every b: Int {
      group.is_apart(a, b) == (earlier[a].is_apart(a, b) or grouping.separates(made, a, b))
    }
  }
}

proof fn follows_one_more(earlier: [Ruled], later: [Ruled], grouping: Grouping, done: Int) {
  require 0 <= done < grouping.rulings.size
  require follows_rulings(earlier, grouping, grouping.rulings[..done])
  require notes(earlier, later, grouping.rulings[done], grouping)
  claim follows_rulings(later, grouping, grouping.rulings[..done + 1])
}

proof fn subset_is_no_larger(part: Set<Int>, whole: Set<Int>) {
  claim if whole.has_all(part) { part.size <= whole.size }

  // Each member of the part is a different member of the whole.
  if whole.has_all(part) { pigeonhole(part.keys(), at => at, whole.keys()) }
}

proof fn settled_pack_accounts_for_wolves(survey: Survey, at: Int) {
  require follows_rulings(survey.ruled, survey.grouping, survey.grouping.rulings)
  require survey.is_settled(at)
  require not survey.grouping.division.groups[at].is_weak(survey.grouping.criteria)
  claim survey.grouping.accounts_for_wolves(at)

  prove every other: Int {
    every wolf: Text {
      if other != at and survey.grouping.share(at, other, wolf) {
        survey.grouping.are_ruled_distinct(at, other)
      }
    }
  }
}
