// Terms and lemmas for the claims in docket.stet.
part of docket

// Whether it has just the separations, contradictions and waiting splits of this grouping.
pub spec fn Docket.is_of(self, grouping: Grouping) -> Bool {
  @ids.size == grouping.rulings.size
    and follows_rulings(@by_group, grouping, grouping.rulings)
    and @waiting_splits == waiting_among(@ids.size, @ids, grouping)
    and @waiting_splits.is_empty() == not grouping.rulings.any(made => grouping.is_waiting(made))
}

spec fn follows_rulings(ruled: [Ruled], grouping: Grouping, rulings: [Holding]) -> Bool {
  ruled.size == grouping.division.groups.size and every a, group in ruled {
    every b: Int {
      group.is_apart(a, b) == any made in rulings { grouping.separates(made, a, b) }
    }
  }
}

// Whether the group at `own` is ruled distinct from `other`. From itself, that's a contradiction.
pub spec fn Ruled.is_apart(self, own: Int, other: Int) -> Bool {
  if own == other {
    @is_contradicted
  } else {
    any at in @distinct_from { at == other }
  }
}

// The ids of the waiting splits, among the first `count` rulings.
spec fn waiting_among(count: Int, ids: [Text], grouping: Grouping) -> List<Text> {
  range_list(0, count).filter_map(at => {
    if grouping.is_waiting(try grouping.rulings.get(at)) { ids.get(at) } else { none }
  })
}

spec fn notes(earlier: [Ruled], later: [Ruled], made: Holding, grouping: Grouping) -> Bool {
  later.size == earlier.size and every a, group in later {
    every b: Int {
      group.is_apart(a, b) == (earlier[a].is_apart(a, b) or grouping.separates(made, a, b))
    }
  }
}

proof fn follows_one_more(earlier: [Ruled], later: [Ruled], grouping: Grouping, done: Int) {
  require 0 <= done < grouping.rulings.size
  require follows_rulings(earlier, grouping, grouping.rulings[..done])
  require notes(earlier, later, grouping.rulings[done], grouping)
  claim follows_rulings(later, grouping, grouping.rulings[..done + 1])
}
