// What a season shows besides its census. This is stored when it closes.
import bitset { BitSet }
import ./ruling { Case }
import ./survey { Survey }

// A season's 20,000 groups may all be neighbors, and one change may store 64 MiB. So a pair takes
// one bit, which comes to 25 MB at most.
pub data Minutes {
  groups: List<Text>,               // their ids, in order
  earlier_neighbors: List<BitSet>,  // by position in `groups`
  cases: Map<Text, Case>,           // by ruling

  // These were in force, but their groups shared a wolf that kept them from being separated.
  outgrown_rulings: Set<Text> = Set(),
}

pub fn Minutes.of(survey: Survey) -> Minutes {
  groups = survey.grouping.division.groups
  Minutes {
    groups: groups.map(group => group.id()),
    earlier_neighbors: List.filled_by(
      groups.size,
      at => survey.neighborhood.between(at, :every_neighbor, 0, at),
    ),
    cases: survey.docket.cases,
    outgrown_rulings: outgrown_in(survey),
  }
}

fn outgrown_in(survey: Survey) -> Set<Text> {
  var found = Set<Text>()
  for at, id in survey.docket.ids {
    made = survey.grouping.rulings[at]
    if made.verdict is :same or survey.case(id)?.standing != :in_force { continue }
    (first, second) = survey.grouping.division.sides(made) else panic("it hasn't lapsed")
    if not survey.are_distinct(first, second) { found.add(id) }
  }

  found
}

pub fn Minutes.neighbors_of(self, group_id: Str) -> List<Text> {
  at = @groups.find_where(id => id == group_id) else panic("the minutes have each group")
  var found = List<Text>()
  for other, id in @groups {
    if @earlier_neighbors[max(at, other)].has(min(at, other)) { found.push(id) }
  }

  found
}
