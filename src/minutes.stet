// What a season shows besides its census. This is stored when it closes.
import bitset { BitSet }
import ./ruling { Case }

// A season's 20,000 groups may all be neighbors, and one change may store 64 MiB. So a pair takes
// one bit, which comes to 25 MB at most.
pub data Minutes {
  groups: List<Text>,               // their ids, in order
  earlier_neighbors: List<BitSet>,  // by position in `groups`
  cases: Map<Text, Case>,           // by ruling

  // These were in force, but their groups shared a wolf that kept them from being separated.
  outgrown_rulings: Set<Text> = Set(),
}

pub fn Minutes.neighbors_of(self, group_id: Str) -> List<Text> {
  at = @groups.find_where(id => id == group_id) else panic("the minutes have each group")
  var found = List<Text>()
  for other, id in @groups {
    if @earlier_neighbors[max(at, other)].has(min(at, other)) { found.push(id) }
  }

  found
}
