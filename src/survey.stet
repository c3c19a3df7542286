// A season's groups as they stand. A survey isn't stored, but worked out whenever it's needed, so a
// report that's no longer verified leaves no trace in it.
part proofs/survey

import ./census { Candidate, Census, Entry, Exhibit }
import ./division { Division }
import ./evidence { Evidence }
import ./group { Group }
import ./jurisdiction { Jurisdiction }
import ./linking
import ./minutes { Minutes }
import ./neighborhood { Neighborhood, need_ruling }
import ./pair { Pair }
import ./people { Country, Reach }
import ./ruling { Case, Holding, Verdict }
import ./season { Criteria }
import ./signatures { Signatures, Signers }
import ./support { Support }
import ./uncut { Uncut }

// All that a survey goes by. Reports and rulings are in the order of their ids, which is the order
// that they were made in.
pub data Dossier {
  criteria: Criteria,
  evidence: List<Evidence>,
  rulings: List<(Text, Holding)>,
  pack_signatures: List<(Text, Signatures)>,  // by fingerprint
} where every at in 1..evidence.size { evidence[at - 1].id < evidence[at].id }

fn holdings_of(rulings: [(Text, Holding)]) -> List<Holding> { rulings.map(row => row.1) }

pub fn Dossier.holdings(self) -> List<Holding> { holdings_of(@rulings) }

// What a ruling comes to, once all the merging is done.
fn case_of(
  made: Holding,
  uncut: Uncut,
  division: Division,
  jurisdiction: Jurisdiction,
  support: Support,
) -> Case {
  claim if made.verdict is :distinct {
    (result.standing is :in_force | :contradicted) == division.upholds(made)
  }

  claim if made.verdict is :split {
    (result.standing is :in_force | :contradicted)
      == (uncut.upholds_split(made) and division.upholds(made))
  }

  claim every rulings: List<Holding> {
    if made.verdict is :same and identical(jurisdiction, division.jurisdiction(rulings)) {
      (result.standing is :in_force | :unsupported) == division.upholds_merger(made, rulings)
    }
  }

  claim (result.standing is :contradicted)
    == (division.upholds(made)
      and (made.verdict is :distinct or uncut.upholds_split(made))
      and division.are_together(made.first_report, made.second_report))

  claim if result.standing is :in_force | :unsupported {
    (result.standing is :unsupported)
      == (made.verdict is :same and not support.connects(made.first_report, made.second_report))
  }

  (first, second) = division.sides(made) else return ruling.lapsed
  reach = jurisdiction.reach(first, if made.verdict is :same { :same } else { :distinct }, second)
  match made.verdict {
    :same => made.case(reach, holds: support.connects(made.first_report, made.second_report))
    :distinct => made.case(reach, holds: first != second)
    :split => {
      // This should cover `reach` already. Joining them keeps the border rule from resting on that.
      own = uncut.split_reach(made.first_report, made.second_report) else panic("it hasn't lapsed")
      made.case(own.joined(reach), holds: first != second)
    }
  }
}

// Whether this is a split that some country still signs, and that has no force.
spec fn is_waiting(made: Holding, uncut: Uncut, division: Division) -> Bool {
  made.verdict is :split
    and (made.signers.norway or made.signers.sweden)
    and not (uncut.upholds_split(made) and division.upholds(made))
}

spec fn waiting_among(rulings: [(Text, Holding)], uncut: Uncut, division: Division) -> List<Text> {
  rulings.filter(row => is_waiting(row.1, uncut, division)).map(row => row.0)
}

// What the signed rulings say about one group.
data Ruled {
  ids: List<Text> = [],
  distinct_from: Set<Int> = Set(),
  is_contradicted: Bool = false,
  is_unsupported: Bool = false,
}

pub type Survey {
  criteria: Criteria,
  rulings: List<(Text, Holding)>,
  pub readonly uncut: Uncut,
  pub readonly division: Division,
  jurisdiction: Jurisdiction,
  neighborhood: Neighborhood,
  ruled: List<Ruled>,      // by group
  cases: Map<Text, Case>,  // by ruling
  pack_signatures: Map<Text, Signatures>,
  pub readonly waiting_splits: List<Text>,
}
  claim @neighborhood.lists_all(@division.groups, @criteria)
  claim @waiting_splits == waiting_among(@rulings, @uncut, @division)

pub spec fn Survey.has_waiting_split(self) -> Bool {
  any (_, made) in @rulings { is_waiting(made, @uncut, @division) }
}

// The parts, which are the groups that the criteria form before any ruling.
fn linked(evidence: [Evidence], criteria: Criteria) -> Division {
  proved require evidence.all_distinct(item => item.id)
  claim is_permutation(result.evidence(), evidence)

  Division(linking.parts(evidence, criteria))
}

fn support_in(division: Division, parts: Division, criteria: Criteria) -> Support {
  var support = Support()
  for group in division.groups {
    first_part = parts.find(group.id())
    is_merged = group.evidence.any(item => parts.find(item.id) != first_part)
    if is_merged { support.add_group(group.evidence, criteria) }
  }

  support
}

// Whether a ruling that's signed by every country concerned calls these groups distinct, and
// covers each wolf that they share. If they're one group, that's a contradiction whatever it
// covers.
spec fn are_ruled_distinct(
  uncut: Uncut,
  division: Division,
  rulings: [(Text, Holding)],
  a: Int,
  b: Int,
) -> Bool {
  any (_, made) in rulings { separates(made, uncut, division, a, b) }
}

spec fn separates(made: Holding, uncut: Uncut, division: Division, a: Int, b: Int) -> Bool {
  (made.verdict is :distinct or uncut.upholds_split(made))
    and division.upholds(made)
    and division.sides(made) is some((first, second))
    and ((first == a and second == b) or (first == b and second == a))
    and (first == second or covers_shared_wolves(made, division, first, second))
}

spec fn covers_shared_wolves(made: Holding, division: Division, a: Int, b: Int) -> Bool {
  every wolf: Text {
    if share(division, a, b, wolf) { made.covers(wolf) }
  }
}

spec fn share(division: Division, a: Int, b: Int, wolf: Str) -> Bool {
  division.groups.get(a) is some(ours)
    and division.groups.get(b) is some(theirs)
    and ours.has_sample(wolf)
    and theirs.has_sample(wolf)
}

spec fn accounts_for_wolves(
  uncut: Uncut,
  division: Division,
  rulings: [(Text, Holding)],
  at: Int,
) -> Bool {
  every other: Int {
    every wolf: Text {
      if other != at and share(division, at, other, wolf) {
        any (_, made) in rulings {
          separates(made, uncut, division, at, other) and made.covers(wolf)
        }
      }
    }
  }
}

spec fn follows_rulings(
  ruled: [Ruled],
  uncut: Uncut,
  division: Division,
  rulings: [(Text, Holding)],
) -> Bool {
  ruled.size == division.groups.size and every a, group in ruled {
    every b: Int {
      group.is_apart(a, b) == are_ruled_distinct(uncut, division, rulings, a, b)
    }
  }
}

// Whether the group at `own` is ruled distinct from `other`. From itself, that's a contradiction.
spec fn Ruled.is_apart(self, own: Int, other: Int) -> Bool {
  if own == other {
    @is_contradicted
  } else {
    any at in @distinct_from { at == other }
  }
}

// Notes what a ruling says about its groups, and returns its case.
fn note_ruling(
  edit ruled: List<Ruled>,
  id: Str,
  made: Holding,
  uncut: Uncut,
  division: Division,
  jurisdiction: Jurisdiction,
  support: Support,
  near: Neighborhood,
) -> Case {
  proved require near.has_wolves_of(division.groups)
  claim result == case_of(made, uncut, division, jurisdiction, support)
  claim made.waits(result) == is_waiting(made, uncut, division)
  claim notes(old ruled, ruled, made, uncut, division)

  case = case_of(made, uncut, division, jurisdiction, support)
  (first, second) = division.sides(made) else return case
  match (case.standing, made.verdict) {
    (:in_force, :same) => {}
    (:in_force, :distinct | :split) => {
      if made.covers_all(near.shared_wolves(first, second)) {
        ruled[first].distinct_from.add(second)
        ruled[second].distinct_from.add(first)
      }
    }
    (:contradicted, _) => ruled[first].is_contradicted = true
    (:unsupported, _) => ruled[first].is_unsupported = true
    (:unsigned | :lapsed, _) => return case
  }

  ruled[first].ids.push(id)
  if second != first { ruled[second].ids.push(id) }
  case
}

pub fn Survey.new(dossier: Dossier) -> Survey {
  claim is_permutation(result.division.evidence(), dossier.evidence)
  claim identical(
    result.uncut,
    Uncut(
      linked(dossier.evidence, dossier.criteria),
      holdings_of(dossier.rulings),
      dossier.criteria,
    ),
  )
  claim identical(
    result.division,
    result.uncut.cut(result.uncut.anchors(holdings_of(dossier.rulings)), dossier.criteria)
      .merged(holdings_of(dossier.rulings)),
  )
  claim result.criteria == dossier.criteria and result.rulings == dossier.rulings
  claim follows_rulings(result.ruled, result.uncut, result.division, dossier.rulings)
  claim every fingerprint, signed in result.pack_signatures {
    dossier.pack_signatures.has((fingerprint, signed))
  }

  Dossier { criteria, evidence, rulings, pack_signatures } = dossier
  holdings = holdings_of(rulings)
  uncut = Uncut(linked(evidence, criteria), holdings, criteria)
  parts = uncut.cut(uncut.anchors(holdings), criteria)
  division = parts.merged(holdings)
  support = support_in(division, parts, criteria)
  jurisdiction = division.jurisdiction(holdings)
  neighborhood = Neighborhood(division.groups, criteria)
  var cases = Map<Text, Case>(), ruled = List.filled(division.groups.size, Ruled {})
  var waiting_splits = List<Text>()
  for done, (id, made) in rulings {
    invariant follows_rulings(ruled, uncut, division, rulings[..done])
    invariant waiting_splits == waiting_among(rulings[..done], uncut, division)

    spec earlier = ruled
    case = note_ruling(edit ruled, id, made, uncut, division, jurisdiction, support, neighborhood)
    proof follows_one_more(earlier, ruled, uncut, division, rulings, done)
    cases[id] = case
    if made.waits(case) { waiting_splits.push(id) }
    proof waiting_one_more(rulings, done, uncut, division)
  }

  Survey {
    criteria,
    rulings,
    uncut,
    division,
    jurisdiction,
    neighborhood,
    ruled,
    cases,
    pack_signatures: Map.of_pairs(pack_signatures),
    waiting_splits,
  }
}

// The position of the group that has this report. It's none unless the report is verified.
pub fn Survey.find(self, report_id: Str) -> Int? { @division.find(report_id) }

pub fn Survey.group(self, at: Int) -> read Group { @division.groups[at] }
pub fn Survey.neighbors(self, at: Int) -> Set<Int> { @neighborhood.of(at) }
pub fn Survey.are_distinct(self, a: Int, b: Int) -> Bool { @ruled[a].distinct_from.has(b) }
pub fn Survey.case(self, ruling_id: Str) -> Case? { @cases.get(ruling_id) }

pub fn Survey.shared_wolves(self, a: Int, b: Int) -> List<Text> {
  @neighborhood.shared_wolves(a, b).into_list().sorted()
}

// The countries that have to sign this verdict on these two groups, unless it's a split.
pub fn Survey.reach(self, first: Int, verdict: Verdict, second: Int) -> Reach {
  @jurisdiction.reach(first, verdict, second)
}

// What a new ruling would come to, with just its maker's signature.
pub fn Survey.foresee(
  self,
  first_report: Str,
  verdict: Verdict,
  second_report: Str,
  maker: Country,
) -> Case {
  // A case doesn't depend on the wolves that are covered.
  signers = Signers.only(maker)
  made = Holding { first_report, second_report, verdict, covered_wolves: Frozen.of(""), signers }

  // One country's `distinct` ruling changes no group. A merger or a split can change many, by
  // putting other rulings in or out of force, so they're all formed again.
  if verdict is :distinct {
    return case_of(made, @uncut, @division, @jurisdiction, Support())
  }

  rulings = holdings_of(@rulings) + [made]
  uncut = Uncut(@uncut.parts, rulings, @criteria)
  division = uncut.cut(uncut.anchors(rulings), @criteria).merged(rulings)
  var support = Support()
  if verdict is :same and division.find(first_report) is some(at) {
    support.add_group(division.groups[at].evidence, @criteria)
  }

  case_of(made, uncut, division, division.jurisdiction(rulings), support)
}

pub fn Survey.fingerprints_except(self, at: Int) -> Set<Text> {
  var fingerprints = Set<Text>()
  for other, group in @division.groups {
    if other != at { fingerprints.add(group.fingerprint()) }
  }

  fingerprints
}

fn Survey.signatures_for(self, fingerprint: Str) -> Signatures {
  @pack_signatures.get(fingerprint) else Signatures {}
}

// Whether a group is ruled distinct from each neighbor that needs that, and not from itself.
spec fn Survey.is_settled(self, at: Int) -> Bool {
  @division.groups.get(at) is some(group)
    and @ruled.get(at) is some(ruled)
    and not ruled.is_apart(at, at)
    and every other, neighbor in @division.groups {
      if other != at and need_ruling(group, neighbor, @criteria) { ruled.is_apart(at, other) }
    }
}

fn Survey.candidate(self, at: Int) -> Candidate {
  claim result.group == @division.groups[at]
  claim result.signatures == @signatures_for(result.group.fingerprint())
  claim result.has_unruled_neighbor or result.has_contradicted_ruling or @is_settled(at)

  (group, ruled) = (@group(at), @ruled[at])

  // Among one more neighbor than there are rulings, one is bound to have none.
  neighbors = @neighborhood.of(at, :needing_ruling, limit: ruled.distinct_from.size + 1)
  proof subset_is_no_larger(neighbors, ruled.distinct_from)
  prove every other, neighbor in @division.groups {
    if need_ruling(group, neighbor, @criteria) { @neighborhood.meets(at, other, :needing_ruling) }
  } by {
    neighborhood.neighbors_meet(@neighborhood, @division.groups, @criteria, at, other)
  }

  Candidate {
    group,
    rulings: ruled.ids,
    has_unruled_neighbor: not ruled.distinct_from.has_all(neighbors),
    has_contradicted_ruling: ruled.is_contradicted,
    has_unsupported_ruling: ruled.is_unsupported,
    signatures: @signatures_for(group.fingerprint()),
  }
}

pub fn Survey.entry(self, at: Int) -> Entry { @candidate(at).entry(@criteria) }

spec fn shows(entry: Entry, group: Group) -> Bool {
  entry.evidence == group.evidence.map(item => Exhibit.of(item))
}

pub fn Survey.census(self) -> Census {
  claim result.count.is_of(result.packs)
  claim is_permutation(result.exhibits(), @division.evidence().map(item => Exhibit.of(item)))
  claim every pack in result.packs {
    pack.is_signed_if_shared()
      and pack.has_own_fingerprint()
      and pack.signatures == @signatures_for(pack.fingerprint)
  }

  claim every pack in result.packs {
    any at, group in @division.groups {
      shows(pack, group) and not group.is_weak(@criteria) and @is_settled(at)
    }
  }

  candidates = List.filled_by(@division.groups.size, at => @candidate(at))
  proof exhibits_in_order(candidates, @division.groups)
  Census.of(candidates, @criteria)
}

// The ids of the unsigned rulings, by the two groups that they're about, the earlier first.
fn Survey.unsigned_rulings(self) -> Map<(Int, Int), List<Text>> {
  var found = Map<(Int, Int), List<Text>>()
  for (id, made) in @rulings {
    if @case(id)?.standing != :unsigned { continue }
    (first, second) = @division.sides(made) else panic("it hasn't lapsed")
    found.get_or_insert((min(first, second), max(first, second)), []).push(id)
  }

  found
}

pub fn Survey.ruling_count(self) -> Size { @rulings.size }

// Of the first `count` rulings, the mergers and splits that await a country which their groups
// aren't in. A `distinct` ruling can change the groups only by adding to these.
pub fn Survey.suspended_rulings(self, count: Size) -> List<Text> {
  @rulings.first_items(count).filter_map(((id, made)) => {
    if made.verdict is :distinct or @case(id)?.standing != :unsigned { return none }
    (first, second) = @division.sides(made) else panic("it hasn't lapsed")
    if made.is_signed_for(@reach(first, :distinct, second)) { id } else { none }
  })
}

// The first `limit` of the pairs that await a ruling and whose ids come after these, in order.
pub fn Survey.pairs(self, after: (Str, Str), limit: Int) -> List<Pair> {
  require limit >= 1

  unsigned = @unsigned_rulings()
  var found = List<Pair>()
  for first, ours in @division.groups {
    if ours.id() < after.0 { continue }
    later = @neighborhood.between(first, :needing_ruling, first + 1, @division.groups.size)
    for second in later.iter() {
      theirs = @group(second)
      if (ours.id(), theirs.id()) <= after or @are_distinct(first, second) { continue }
      found.push(Pair {
        first_group: ours.id(),
        second_group: theirs.id(),
        reach: @reach(first, :distinct, second),
        km: ours.km_to(theirs),
        shared_wolves: @shared_wolves(first, second),
        rulings: unsigned.get((first, second)) else [],
      })

      if found.size == limit { return found }
    }
  }

  found
}

// The rulings that are in force on two groups which still aren't separated.
fn Survey.outgrown_rulings(self) -> Set<Text> {
  Set.of(@rulings.filter_map(((id, made)) => {
    if made.verdict is :same or @case(id)?.standing != :in_force { return none }
    (first, second) = @division.sides(made) else panic("it hasn't lapsed")
    if @are_distinct(first, second) { none } else { id }
  }))
}

pub fn Survey.minutes(self) -> Minutes {
  Minutes {
    groups: @division.groups.map(group => group.id()),
    earlier_neighbors: List.filled_by(
      @division.groups.size,
      at => @neighborhood.between(at, :every_neighbor, 0, at),
    ),
    cases: @cases,
    outgrown_rulings: @outgrown_rulings(),
  }
}

pub fn Dossier.census(self) -> Census {
  claim result.count.is_of(result.packs)
  claim is_permutation(result.exhibits(), @evidence.map(item => Exhibit.of(item)))
  claim every pack in result.packs {
    pack.is_signed_if_shared()
      and pack.has_own_fingerprint()
      and (pack.signatures == Signatures {}
        or @pack_signatures.has((pack.fingerprint, pack.signatures)))
  }

  // One pack isn't counted as two, such as one in each country. A group counts only if a signed
  // ruling separates it from each neighbor that needs one, and none divides it.
  spec uncut = Survey(self).uncut
  spec division = Survey(self).division
  claim every pack in result.packs {
    any at, group in division.groups {
      shows(pack, group)
        and not are_ruled_distinct(uncut, division, @rulings, at, at)
        and every other, neighbor in division.groups {
          if other != at and need_ruling(group, neighbor, @criteria) {
            are_ruled_distinct(uncut, division, @rulings, at, other)
          }
        }
    }
  }

  // A pack's wolf is in no other group, unless a ruling on the two covers that wolf.
  claim every pack in result.packs {
    any at, group in division.groups {
      shows(pack, group) and accounts_for_wolves(uncut, division, @rulings, at)
    }
  }

  survey = Survey(self)
  prove every at, group in survey.division.groups {
    if not group.is_weak(@criteria) and survey.is_settled(at) {
      accounts_for_wolves(survey.uncut, survey.division, @rulings, at)
    }
  } by {
    settled_pack_accounts_for_wolves(survey, @rulings, at)
  }

  survey.census()
}
