// A season's rulings as they stand: what each comes to, and what they say about each group.
part proofs/docket

import ./grouping { Grouping }
import ./neighborhood { Neighborhood }
import ./ruling { Case, Holding }

// What the signed rulings say about one group.
pub data Ruled {
  ids: List<Text> = [],
  distinct_from: Set<Int> = Set(),
  is_contradicted: Bool = false,
  is_unsupported: Bool = false,
}

pub type Docket {
  pub readonly ids: List<Text>,  // of the grouping's rulings, in their order
  pub readonly cases: Map<Text, Case>,
  pub readonly by_group: List<Ruled>,
  pub readonly waiting_splits: List<Text>,
}

pub fn Docket.new(take ids: List<Text>, grouping: Grouping, near: Neighborhood) -> Docket {
  proved require ids.size == grouping.rulings.size, near.has_wolves_of(grouping.division.groups)
  claim result.is_of(grouping) and result.ids == old ids

  var cases = Map<Text, Case>(), waiting_splits = List<Text>()
  var by_group = List.filled(grouping.division.groups.size, Ruled {})
  for done, case in grouping.cases(grouping.rulings) {
    invariant follows_rulings(by_group, grouping, grouping.rulings[..done])
    invariant waiting_splits == waiting_among(done, ids, grouping)
    invariant waiting_splits.is_empty()
      == not grouping.rulings[..done].any(it => grouping.is_waiting(it))

    (id, made) = (ids[done], grouping.rulings[done])
    spec earlier = by_group
    note_ruling(edit by_group, id, made, case, grouping, near)
    proof follows_one_more(earlier, by_group, grouping, done)
    cases[id] = case
    if made.waits(case) { waiting_splits.push(id) }
  }

  Docket { ids, cases, by_group, waiting_splits }
}

// Notes what a ruling with this case says about its groups.
fn note_ruling(
  edit ruled: List<Ruled>,
  id: Str,
  made: Holding,
  case: Case,
  grouping: Grouping,
  near: Neighborhood,
) {
  proved require near.has_wolves_of(grouping.division.groups), grouping.agrees_with(made, case)
  claim notes(old ruled, ruled, made, grouping)

  (first, second) = grouping.division.sides(made) else return
  match (case.standing, made.verdict) {
    (:in_force, :same) => {}
    (:in_force, :distinct | :split) => {
      if made.covers_all(near.shared_wolves(first, second)) {
        ruled[first].distinct_from.add(second)
        ruled[second].distinct_from.add(first)
      }
    }
    (:contradicted, _) => ruled[first].is_contradicted = true
    (:unsupported, _) => ruled[first].is_unsupported = true
    (:unsigned | :lapsed, _) => return
  }

  ruled[first].ids.push(id)
  if second != first { ruled[second].ids.push(id) }
}
