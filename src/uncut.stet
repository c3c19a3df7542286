// A season as it would be if no part were cut anywhere. Splits are judged by this, so that none can
// change who has to sign another.
import ./cutting
import ./division { Division }
import ./evidence { Evidence }
import ./group { Group }
import ./jurisdiction { Jurisdiction }
import ./neighborhood { Neighborhood, has_border_neighbor }
import ./people { Reach }
import ./ruling { Holding }
import ./season { Criteria }

pub type Uncut {
  criteria: Criteria,
  pub readonly parts: Division,
  pub readonly merged: Division,
  jurisdiction: Jurisdiction,     // over the merged groups
  facing_border: Map<Int, Bool>,  // `faces_border`, for just the groups that splits cite
}
  claim every at, faces in @facing_border {
    faces == has_border_neighbor(@merged.groups, at, @criteria)
  }

// Whether this is a split that has all the signatures that it needs, and hasn't lapsed.
pub spec fn Uncut.upholds_split(self, made: Holding) -> Bool {
  made.verdict is :split
    and @needed_reach(made.first_report, made.second_report) is some(reach)
    and made.is_signed_for(reach)
}

spec fn Uncut.needed_reach(self, first_report: Str, second_report: Str) -> Reach? {
  (first, second) = (try @merged.find(first_report), try @merged.find(second_report))
  if has_border_neighbor(@merged.groups, first, @criteria) { return :border }
  if has_border_neighbor(@merged.groups, second, @criteria) { return :border }
  @jurisdiction.reach(first, :split, second)
}

pub fn Uncut.new(take parts: Division, rulings: [Holding], criteria: Criteria) -> Uncut {
  claim identical(result.parts, old parts) and identical(result.merged, (old parts).merged(rulings))
  claim result.criteria == criteria
  claim every made: Holding {
    result.upholds_split(made)
      == (made.verdict is :split
        and result.merged.upholds_merger(Holding { ..made, verdict: :same }, rulings)
        and result.merged.sides(made) is some((first, second))
        and (made.is_signed_for(:border)
          or not (has_border_neighbor(result.merged.groups, first, criteria)
            or has_border_neighbor(result.merged.groups, second, criteria))))
  }

  merged = parts.merged(rulings)
  facing_border = search_for_border(merged.groups, groups_with_splits(merged, rulings), criteria)
  Uncut { criteria, jurisdiction: merged.jurisdiction(rulings), parts, merged, facing_border }
}

// Whether each of these groups has a neighbor over the border, weak or not.
fn search_for_border(groups: [Group], wanted: [Int], criteria: Criteria) -> Map<Int, Bool> {
  claim every at, faces in result { faces == has_border_neighbor(groups, at, criteria) }

  var found = Map<Int, Bool>()
  if wanted.is_empty() { return found }
  near = Neighborhood(groups, criteria)
  for at in wanted {
    proof neighborhood.finds_border_neighbors(near, groups, criteria, at)
    found[at] = near.faces_border(at)
  }

  found
}

fn groups_with_splits(merged: Division, rulings: [Holding]) -> List<Int> {
  var cited = Set<Int>()
  for made in rulings {
    if made.verdict is not :split { continue }
    (first, second) = merged.sides(made) else continue
    cited.extend([first, second])
  }

  cited.keys()
}

// A search can be slow in a crowded season, so only a group's first split needs one here.
fn Uncut.faces_border(self, at: Int) -> Bool {
  claim result == has_border_neighbor(@merged.groups, at, @criteria)

  if @facing_border.get(at) is some(known) { return known }
  search_for_border(@merged.groups, [at], @criteria).get(at) else panic("it was searched for")
}

// The countries that have to sign a split that cites these reports, or none if it has lapsed.
pub fn Uncut.split_reach(self, first_report: Str, second_report: Str) -> Reach? {
  claim result == @needed_reach(first_report, second_report)

  (first, second) = (try @merged.find(first_report), try @merged.find(second_report))

  // Otherwise each country could cut off its own edge, and leave nothing for both to rule on.
  if @faces_border(first) or (second != first and @faces_border(second)) { return :border }
  @jurisdiction.reach(first, :split, second)
}

spec fn Uncut.is_anchor(self, id: Str, rulings: [Holding]) -> Bool {
  any made in rulings {
    @upholds_split(made) and (made.first_report == id or made.second_report == id)
  }
}

pub fn Uncut.anchors(self, rulings: [Holding]) -> Set<Text> {
  claim every id: Text { result.has(id) == @is_anchor(id, rulings) }

  var ids = Set<Text>()
  for made in rulings {
    if made.verdict is not :split { continue }
    reach = @split_reach(made.first_report, made.second_report) else continue
    if not made.is_signed_for(reach) { continue }
    ids.add(made.first_report)
    ids.add(made.second_report)
  }

  ids
}

// The parts that are left once each has been cut between its anchors, in the order of their ids.
pub fn Uncut.cut(self, anchors: Set<Text>, criteria: Criteria) -> Division {
  claim is_permutation(result.evidence(), @parts.evidence())

  if anchors.is_empty() { return @parts }
  var pieces = List<List<Evidence>>()
  for done, part in @parts.groups {
    invariant is_permutation(
      pieces.flat_map(it => it),
      @parts.groups[..done].flat_map(it => it.evidence),
    )

    pieces.append(cutting.pieces(part.evidence, anchors, criteria))
  }

  spec unsorted = pieces
  pieces.sort_by(piece => piece[0].id[..])
  prove every item: Evidence {
    pieces.flat_map(it => it).count_of(item) == unsorted.flat_map(it => it).count_of(item)
  } by {
    division.counts_add_up(pieces, item)
  }

  proof permutation_distinct(pieces.flat_map(it => it), @parts.evidence(), item => item.id)
  Division(pieces)
}
