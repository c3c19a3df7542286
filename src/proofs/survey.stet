// Terms and lemmas for the claims in survey.stet.
part of survey

pub spec fn Survey.has_waiting_split(self) -> Bool {
  any made in @grouping.rulings { @grouping.is_waiting(made) }
}

// Whether a group is ruled distinct from each neighbor that needs that, and not from itself.
spec fn Survey.is_settled(self, at: Int) -> Bool {
  @grouping.division.groups.get(at) is some(group)
    and @docket.by_group.get(at) is some(ruled)
    and not ruled.is_apart(at, at)
    and every other, neighbor in @grouping.division.groups {
      if other != at and need_ruling(group, neighbor, @grouping.criteria) {
        ruled.is_apart(at, other)
      }
    }
}

spec fn shows(entry: Entry, group: Group) -> Bool {
  entry.evidence == group.evidence.map(item => Exhibit.of(item))
}

proof fn exhibits_in_order(candidates: [Candidate], groups: [Group]) {
  require candidates.size == groups.size,
    every at, group in groups { candidates[at].group == group }
  claim candidates.flat_map(it => it.exhibits())
    == groups.flat_map(group => group.evidence).map(item => Exhibit.of(item))

  if groups.size > 0 {
    exhibits_in_order(candidates[..groups.size - 1], groups[..groups.size - 1])
  }
}

proof fn subset_is_no_larger(part: Set<Int>, whole: Set<Int>) {
  claim if whole.has_all(part) { part.size <= whole.size }

  // Each member of the part is a different member of the whole.
  if whole.has_all(part) { pigeonhole(part.keys(), at => at, whole.keys()) }
}

proof fn settled_pack_accounts_for_wolves(survey: Survey, at: Int) {
  require survey.is_settled(at)
  require not survey.grouping.division.groups[at].is_weak(survey.grouping.criteria)
  claim survey.grouping.accounts_for_wolves(at)

  prove every other: Int {
    every wolf: Text {
      if other != at and survey.grouping.share(at, other, wolf) {
        survey.grouping.are_ruled_distinct(at, other)
      }
    }
  }
}
