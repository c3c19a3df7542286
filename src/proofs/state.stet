// Lemmas for the claims in state_census.stet.
part of state

proof fn lists_each_once(ids: [Text], evidence: [Evidence], exhibits: [Exhibit], id: Text) {
  require ids.strictly_sorted((a, b) => a < b), evidence.map(item => item.id) == ids
  require is_permutation(exhibits, evidence.map(item => Exhibit.of(item)))
  claim exhibits.count(it => it.id == id) == if ids.has(id) { 1 } else { 0 }

  permutation_count_of(exhibits.map(it => it.id), ids, id)
  prove exhibits.count(it => it.id == id) == exhibits.map(it => it.id).count_of(id)
  prove ids.all_distinct(it => it)
}

proof fn same_dossier(a: State, b: State, season_id: Str) {
  require a.agrees_on(season_id, b)
  claim if a.dossier(season_id) returns first and b.dossier(season_id) returns second {
    identical(first, second)
  }

  same_evidence(a, b, season_id)
  same_rulings(a, b, season_id)
  same_signatures(a, b, season_id)
}

proof fn same_evidence(a: State, b: State, season_id: Str) {
  require a.agrees_on(season_id, b)
  claim if a.evidence(season_id) returns first and b.evidence(season_id) returns second {
    identical(first, second)
  }

  if a.evidence(season_id) returns first and b.evidence(season_id) returns second {
    same_members_sorted(a.verified_ids(season_id), b.verified_ids(season_id), (x, y) => x < y)
    prove first.size == second.size
  }
}

proof fn same_rulings(a: State, b: State, season_id: Str) {
  require a.agrees_on(season_id, b)
  claim if a.rulings_in(season_id) returns first and b.rulings_in(season_id) returns second {
    identical(first, second)
  }

  if a.rulings_in(season_id) returns first and b.rulings_in(season_id) returns second {
    same_members_sorted(first, second, (x, y) => x.0 < y.0)
  }
}

proof fn same_signatures(a: State, b: State, season_id: Str) {
  require a.agrees_on(season_id, b)
  claim if a.signatures_in(season_id) returns first and b.signatures_in(season_id) returns second {
    identical(first, second)
  }

  if a.signatures_in(season_id) returns first and b.signatures_in(season_id) returns second {
    same_members_sorted(first, second, (x, y) => x.0 < y.0)
  }
}

proof fn same_dot(a: State, b: State, season_id: Str, entry: Entry, is_pack: Bool) {
  require a.agrees_on(season_id, b)
  require every item in entry.evidence { a.is_verified(season_id, item.id) }
  claim if a.dot(season_id, entry, is_pack) returns first
      and b.dot(season_id, entry, is_pack) returns second {
    identical(first, second)
  }
}
