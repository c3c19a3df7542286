// Forms a season's groups, by cutting and merging its parts as its rulings say, and works out what
// each ruling then comes to.
part proofs/grouping

import ./division { Division }
import ./group { Group }
import ./jurisdiction { Jurisdiction }
import ./people { Reach }
import ./ruling { Case, Holding, Verdict }
import ./season { Criteria }
import ./support { Support }
import ./uncut { Uncut }

pub type Grouping {
  pub readonly criteria: Criteria,
  pub readonly rulings: List<Holding>,
  pub readonly uncut: Uncut,
  pub readonly division: Division,
  pub readonly jurisdiction: Jurisdiction,
  merged_groups: Set<Int>,  // those that have several parts
}
  claim @division.has_jurisdiction(@jurisdiction, @rulings)

// `parts` are the groups that the criteria form before any ruling.
pub fn Grouping.new(
  take parts: Division,
  take rulings: List<Holding>,
  criteria: Criteria,
) -> Grouping {
  claim is_permutation(result.division.evidence(), (old parts).evidence())
  claim identical(result.uncut, Uncut(old parts, old rulings, criteria))
  claim identical(
    result.division,
    result.uncut.cut(result.uncut.anchors(old rulings), criteria).merged(old rulings),
  )
  claim result.criteria == criteria and result.rulings == old rulings

  uncut = Uncut(parts, rulings, criteria)
  pieces = uncut.cut(uncut.anchors(rulings), criteria)
  piece_ids = pieces.groups.map(piece => copy piece.id())
  division = pieces.merged(rulings)
  jurisdiction = division.jurisdiction(rulings)
  merged_groups = groups_with_several(piece_ids, division)
  Grouping { criteria, rulings, uncut, division, jurisdiction, merged_groups }
}

// A group has the id of its earliest piece, so any piece with another id was merged into it.
fn groups_with_several(piece_ids: [Text], division: Division) -> Set<Int> {
  Set.of(piece_ids.filter_map(id => {
    at = division.find(id) else panic("merging keeps every report")
    if division.groups[at].id() != id { at } else { none }
  }))
}

// The part that the criteria alone put this report in. It has to be verified.
pub fn Grouping.uncut_part(self, report_id: Str) -> read Group {
  @uncut.parts.groups[@uncut.parts.find(report_id) else panic("it's verified")]
}

// The countries that have to sign this verdict on these reports, or none unless both are verified.
pub fn Grouping.reach(self, first_report: Str, verdict: Verdict, second_report: Str) -> Reach? {
  (first, second) = (try @division.find(first_report), try @division.find(second_report))
  if verdict is not :split { return @jurisdiction.reach(first, verdict, second) }

  // A split's own reach should include the countries that its groups end up in. Joining them keeps
  // the border rule from resting on that.
  own = @uncut.split_reach(first_report, second_report) else panic("both are verified")
  own.joined(@jurisdiction.reach(first, :distinct, second))
}

// What each of these rulings comes to, once all the merging is done.
pub fn Grouping.cases(self, rulings: [Holding]) -> List<Case> {
  claim result.size == rulings.size and every at, made in rulings { @agrees_with(made, result[at]) }

  support = @support_for(rulings)
  rulings.map(made => @case(made, support))
}

// Searching a group can be slow, so this leaves out those that these rulings can't have merged.
fn Grouping.support_for(self, rulings: [Holding]) -> Support {
  var support = Support(), unsearched = copy @merged_groups
  for made in rulings {
    if made.verdict is not :same { continue }
    at = @division.find(made.first_report) else continue
    if unsearched.swap_remove(at) { support.add_group(@division.groups[at].evidence, @criteria) }
  }

  support
}

fn Grouping.case(self, made: Holding, support: Support) -> Case {
  claim @agrees_with(made, result)
  claim if result.standing is :in_force | :unsupported {
    (result.standing is :unsupported)
      == (made.verdict is :same and not support.connects(made.first_report, made.second_report))
  }

  reach = @reach(made.first_report, made.verdict, made.second_report) else return ruling.lapsed
  holds = match made.verdict {
    :same => support.connects(made.first_report, made.second_report)
    :distinct | :split => @division.find(made.first_report) != @division.find(made.second_report)
  }

  made.case(reach, holds)
}

// What a ruling would come to if it were added.
pub fn Grouping.foresee(self, made: Holding) -> Case {
  // One country's `distinct` ruling changes no group. Any other ruling can change many, by putting
  // the rest in or out of force, so they're all formed again.
  if made.verdict is :distinct and not made.is_signed_for(:border) { return @cases([made])[0] }
  Grouping(@uncut.parts, @rulings + [made], @criteria).cases([made])[0]
}
