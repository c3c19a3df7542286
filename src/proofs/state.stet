// Lemmas for the claims in state_census.stet.
part of state

proof fn lists_each_once(ids: [Text], evidence: [Evidence], exhibits: [Exhibit], id: Text) {
  require ids.strictly_sorted((a, b) => a < b), evidence.map(item => item.id) == ids
  require is_permutation(exhibits, evidence.map(item => Exhibit.of(item)))
  claim exhibits.count(it => it.id == id) == if ids.has(id) { 1 } else { 0 }

  permutation_map(exhibits, evidence.map(item => Exhibit.of(item)), it => it.id)
  prove evidence.map(item => Exhibit.of(item)).map(it => it.id) == ids
  permutation_count_of(exhibits.map(it => it.id), ids, id)
  prove exhibits.count(it => it.id == id) == exhibits.map(it => it.id).count_of(id)
  prove ids.all_distinct(it => it)
  prove ids.count_of(id) <= 1
}
