// Lemmas for the claims in division.stet.
part of division

pub proof fn counts_add_up(parts: [List<Evidence>], item: Evidence) {
  claim parts.flat_map(part => part).count_of(item) == parts.sum(part => part.count_of(item))
}

proof fn parts_share_no_id(parts: [List<Evidence>]) {
  require parts.flat_map(part => part).all_distinct(item => item.id)
  claim every j in 0..parts.size {
    every i in 0..j {
      every a in parts[i] {
        every b in parts[j] { a.id != b.id }
      }
    }
  }

  if parts.last() is some(last) {
    earlier = parts[..parts.size - 1]
    parts_share_no_id(earlier)
  }
}

proof fn finds_its_evidence(division: Division) {
  claim every id: Text {
    (division.find(id) is not none) == division.evidence().any(item => item.id == id)
  }

  claim every item in division.evidence() {
    division.find(item.id) is some(at) and division.groups[at].evidence.has(item)
  }

  claim every group in division.groups {
    every item in group.evidence { division.evidence().has(item) }
  }
}

// ## Joining groups

spec fn Division.label_of(self, id: Str, labels: [Size]) -> Int? {
  Int(try labels.get(try @find(id)))
}

spec fn Division.has_evidence_of(self, earlier: Division) -> Bool {
  is_permutation(@evidence(), earlier.evidence())
    and every id: Text { (@find(id) is none) == (earlier.find(id) is none) }
}

spec fn Division.regroups(self, earlier: Division, labels: [Size]) -> Bool {
  @has_evidence_of(earlier) and every a: Text {
    every b: Text {
      if earlier.find(a) is some(i) and earlier.find(b) is some(j) {
        @are_together(a, b) == (labels.get(i) == labels.get(j))
      }
    }
  }
}

proof fn follows_labels(
  earlier: Division,
  labels: [Size],
  parts: Map<Int, List<Evidence>>,
  later: Division,
) {
  require labels.size == earlier.groups.size
  require is_permutation(parts.values().flat_map(part => part), earlier.evidence())
  require is_permutation(later.evidence(), earlier.evidence())
  require every label, part in parts {
    every item in part { earlier.label_of(item.id, labels) == label }
  }

  require every at, part in parts.values() {
    every item in part { later.find(item.id) == at }
  }

  claim later.regroups(earlier, labels)

  finds_its_evidence(earlier)
  finds_its_evidence(later)
  permutation_has_same_items(later.evidence(), earlier.evidence())
  permutation_has_same_items(parts.values().flat_map(part => part), earlier.evidence())
  prove later.has_evidence_of(earlier)
  prove every part in parts.values() {
    every item in part {
      later.find(item.id) is some(at) and parts.keys().get(at) == earlier.label_of(item.id, labels)
    }
  }

  prove every item in parts.values().flat_map(part => part) {
    later.find(item.id) is some(at) and parts.keys().get(at) == earlier.label_of(item.id, labels)
  }

  prove every id: Text {
    if later.find(id) is some(at) { parts.keys().get(at) == earlier.label_of(id, labels) }
  }
}

// The first of the groups that a chain of these pairs joins to this one.
spec fn root(pairs: [(Int, Int)], at: Int) -> Int {
  (first, second) = pairs.last() else return at
  earlier = pairs[..pairs.size - 1]
  (a, b, own) = (root(earlier, first), root(earlier, second), root(earlier, at))
  if own == a or own == b { min(a, b) } else { own }
}

spec fn Division.joins(self, earlier: Division, pairs: [(Int, Int)]) -> Bool {
  @has_evidence_of(earlier) and every a: Text {
    every b: Text {
      if earlier.find(a) is some(i) and earlier.find(b) is some(j) {
        @are_together(a, b) == (root(pairs, i) == root(pairs, j))
      }
    }
  }
}

proof fn pairs_share_a_root(pairs: [(Int, Int)]) {
  claim every (first, second) in pairs { root(pairs, first) == root(pairs, second) }

  if pairs.size > 0 { pairs_share_a_root(pairs[..pairs.size - 1]) }
}

// Whatever each pair has in common, a group has in common with its root.
proof fn root_is_alike<T: Exact>(pairs: [(Int, Int)], at: Int, feature: fn(Int) -> T) {
  require every (first, second) in pairs { identical(feature(first), feature(second)) }
  claim identical(feature(root(pairs, at)), feature(at))

  if pairs.last() is some((first, second)) {
    earlier = pairs[..pairs.size - 1]
    root_is_alike(earlier, first, feature)
    root_is_alike(earlier, second, feature)
    root_is_alike(earlier, at, feature)
  }
}

// ## Applying rulings

spec fn Division.is_merged_by(self, ruling: Holding, needs_both: Bool, rulings: [Holding]) -> Bool {
  @upholds_merger(ruling, rulings)
    and (not needs_both or ruling.is_signed_by_both())
    and not @are_together(ruling.first_report, ruling.second_report)
}

spec fn Division.has_reaches_of(self, earlier: Division) -> Bool {
  every id: Text {
    every country: Country { @is_in(id, country) == earlier.is_in(id, country) }
  }
}

spec fn Division.sets_apart_as(self, earlier: Division, rulings: [Holding]) -> Bool {
  every id: Text {
    if earlier.find(id) is some(was) and @find(id) is some(at) {
      @is_set_apart(at, rulings) == earlier.is_set_apart(was, rulings)
    }
  }
}

spec fn Division.applies(self, earlier: Division, rulings: [Holding], needs_both: Bool) -> Bool {
  @has_evidence_of(earlier)
    and @keeps_together(earlier)
    and (every ruling in rulings {
      if earlier.is_merged_by(ruling, needs_both, rulings) {
        @are_together(ruling.first_report, ruling.second_report)
      }
    })
    and (every ids: Set<Text> {
      if earlier.keeps_apart(ids) and not @keeps_apart(ids) {
        any ruling in rulings {
          earlier.is_merged_by(ruling, needs_both, rulings) and crosses(ruling, ids)
        }
      }
    })
    and ((@has_reaches_of(earlier) and @sets_apart_as(earlier, rulings)) or any ruling in rulings {
      earlier.is_merged_by(ruling, needs_both, rulings) and ruling.is_signed_by_both()
    })
}

proof fn applies_by_pairs(
  earlier: Division,
  later: Division,
  rulings: [Holding],
  needs_both: Bool,
  pairs: [(Int, Int)],
) {
  require later.joins(earlier, pairs)
  require every ruling in rulings {
    if earlier.is_merged_by(ruling, needs_both, rulings) {
      any pair in pairs { earlier.sides(ruling) == pair }
    }
  }

  require every pair in pairs {
    any ruling in rulings {
      earlier.is_merged_by(ruling, needs_both, rulings) and earlier.sides(ruling) == pair
    }
  }

  claim later.applies(earlier, rulings, needs_both)

  pairs_share_a_root(pairs)
  prove every ids: Set<Text> {
    if earlier.keeps_apart(ids) and not any ruling in rulings {
      earlier.is_merged_by(ruling, needs_both, rulings) and crosses(ruling, ids)
    } {
      later.keeps_apart(ids)
    }
  } by {
    prove every id: Text {
      if earlier.find(id) is some(at) { earlier.is_among(at, ids) == ids.has(id) }
    } by {
      is_among_as_its_reports(earlier, id, ids)
    }

    stays_apart(earlier, later, pairs, ids)
  }

  if not any ruling in rulings {
    earlier.is_merged_by(ruling, needs_both, rulings) and ruling.is_signed_by_both()
  } {
    // A ruling that one country can uphold alone is on two groups in that country, and neither is
    // set apart.
    keeps_reaches(earlier, later, pairs)
    keeps_set_apart(earlier, later, pairs, rulings)
  }
}

spec fn Division.is_among(self, at: Int, ids: Set<Text>) -> Bool {
  @groups.get(at) is some(group) and ids.has(group.evidence[0].id)
}

proof fn is_among_as_its_reports(division: Division, id: Str, ids: Set<Text>) {
  require division.keeps_apart(ids)
  claim if division.find(id) is some(at) { division.is_among(at, ids) == ids.has(id) }
}

proof fn stays_apart(earlier: Division, later: Division, pairs: [(Int, Int)], ids: Set<Text>) {
  require later.joins(earlier, pairs), earlier.keeps_apart(ids)
  require every (first, second) in pairs {
    earlier.is_among(first, ids) == earlier.is_among(second, ids)
  }

  claim later.keeps_apart(ids)

  prove every id: Text {
    if earlier.find(id) is some(at) { earlier.is_among(root(pairs, at), ids) == ids.has(id) }
  } by {
    root_is_alike(pairs, earlier.find(id) else 0, it => earlier.is_among(it, ids))
  }
}

proof fn keeps_reaches(earlier: Division, later: Division, pairs: [(Int, Int)]) {
  require later.joins(earlier, pairs)
  require every (first, second) in pairs {
    earlier.reaches.get(first) == earlier.reaches.get(second)
  }

  claim later.has_reaches_of(earlier)

  prove every at: Int {
    earlier.reaches.get(root(pairs, at)) == earlier.reaches.get(at)
  } by {
    root_is_alike(pairs, at, it => earlier.reaches.get(it))
  }

  prove every id: Text {
    every country: Country { later.is_in(id, country) == earlier.is_in(id, country) }
  } by {
    keeps_country(earlier, later, id, :norway)
    keeps_country(earlier, later, id, :sweden)  // The same goes for both countries.
  }
}

proof fn keeps_country(earlier: Division, later: Division, id: Str, country: Country) {
  require later.has_evidence_of(earlier), later.keeps_together(earlier)
  require every other: Text {
    if later.are_together(id, other) {
      earlier.find(id) is some(i)
        and earlier.find(other) is some(j)
        and earlier.reaches.get(i) == earlier.reaches.get(j)
    }
  }

  claim later.is_in(id, country) == earlier.is_in(id, country)

  permutation_has_same_items(later.evidence(), earlier.evidence())
  finds_its_evidence(earlier)
  finds_its_evidence(later)
  if earlier.find(id) is some(i) and later.find(id) is some(at) {
    prove every item in earlier.groups[i].evidence { later.groups[at].evidence.has(item) } by {
      prove earlier.are_together(id, item.id) and later.evidence().has(item)
    }

    prove every item in later.groups[at].evidence { earlier.reaches[i].includes(item.country) } by {
      prove later.are_together(id, item.id) and earlier.evidence().has(item)
    }
  }
}

proof fn keeps_set_apart(
  earlier: Division,
  later: Division,
  pairs: [(Int, Int)],
  rulings: [Holding],
) {
  require later.joins(earlier, pairs)
  require every (first, second) in pairs {
    earlier.is_set_apart(first, rulings) == earlier.is_set_apart(second, rulings)
  }

  claim later.sets_apart_as(earlier, rulings)

  prove every at: Int {
    earlier.is_set_apart(root(pairs, at), rulings) == earlier.is_set_apart(at, rulings)
  } by {
    root_is_alike(pairs, at, it => earlier.is_set_apart(it, rulings))
  }
}

// The second round takes no group over the border, and adds to none that's set apart. So it changes
// no ruling's standing.
proof fn upholds_the_same(
  linked: Division,
  halfway: Division,
  merged: Division,
  rulings: [Holding],
) {
  require halfway.applies(linked, rulings, true), merged.applies(halfway, rulings, false)
  claim every ruling in rulings {
    merged.upholds_merger(ruling, rulings) == halfway.upholds_merger(ruling, rulings)
  }
}
