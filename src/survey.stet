// A season's groups as they stand. A survey isn't stored, but worked out whenever it's needed, so a
// report that's no longer verified leaves no trace in it.
part proofs/survey

import ./census { Candidate, Census, Entry, Exhibit }
import ./division { Division }
import ./docket { Docket }
import ./evidence { Evidence }
import ./group { Group }
import ./grouping { Grouping }
import ./linking
import ./neighborhood { Neighborhood, need_ruling }
import ./ruling { Case, Holding }
import ./season { Criteria }
import ./signatures { Signatures }

// All that a survey goes by. Reports and rulings are in the order of their ids, which is the order
// that they were made in.
pub data Dossier {
  criteria: Criteria,
  evidence: List<Evidence>,
  rulings: List<(Text, Holding)>,
  pack_signatures: List<(Text, Signatures)>,  // by fingerprint
} where every at in 1..evidence.size { evidence[at - 1].id < evidence[at].id }

pub fn Dossier.holdings(self) -> List<Holding> { @rulings.map(row => row.1) }

pub type Survey {
  pub readonly grouping: Grouping,
  pub readonly neighborhood: Neighborhood,
  pub readonly docket: Docket,
  pack_signatures: Map<Text, Signatures>,
}
  claim @neighborhood.lists_all(@grouping.division.groups, @grouping.criteria)
  claim @docket.is_of(@grouping)

// The parts, which are the groups that the criteria form before any ruling.
fn linked(evidence: [Evidence], criteria: Criteria) -> Division {
  proved require evidence.all_distinct(item => item.id)
  claim is_permutation(result.evidence(), evidence)

  Division(linking.parts(evidence, criteria))
}

pub fn Survey.new(dossier: Dossier) -> Survey {
  claim is_permutation(result.grouping.division.evidence(), dossier.evidence)
  claim identical(
    result.grouping,
    Grouping(linked(dossier.evidence, dossier.criteria), dossier.holdings(), dossier.criteria),
  )
  claim result.grouping.criteria == dossier.criteria
  claim result.grouping.rulings == dossier.holdings()
  claim result.docket.ids == dossier.rulings.map(row => row.0)
  claim every fingerprint, signed in result.pack_signatures {
    dossier.pack_signatures.has((fingerprint, signed))
  }

  Dossier { criteria, evidence, rulings, pack_signatures } = dossier
  grouping = Grouping(linked(evidence, criteria), dossier.holdings(), criteria)
  neighborhood = Neighborhood(grouping.division.groups, criteria)
  docket = Docket(rulings.map(row => row.0), grouping, neighborhood)
  Survey { grouping, neighborhood, docket, pack_signatures: Map.of_pairs(pack_signatures) }
}

// The position of the group that has this report. It's none unless the report is verified.
pub fn Survey.find(self, report_id: Str) -> Int? { @grouping.division.find(report_id) }

pub fn Survey.group(self, at: Int) -> read Group { @grouping.division.groups[at] }
pub fn Survey.neighbors(self, at: Int) -> Set<Int> { @neighborhood.of(at) }

pub fn Survey.are_distinct(self, a: Int, b: Int) -> Bool {
  @docket.by_group[a].distinct_from.has(b)
}

pub fn Survey.case(self, ruling_id: Str) -> Case? { @docket.cases.get(ruling_id) }

pub fn Survey.shared_wolves(self, a: Int, b: Int) -> List<Text> {
  @neighborhood.shared_wolves(a, b).into_list().sorted()
}

pub fn Survey.fingerprints_except(self, at: Int) -> Set<Text> {
  var fingerprints = Set<Text>()
  for other, group in @grouping.division.groups {
    if other != at { fingerprints.add(group.fingerprint()) }
  }

  fingerprints
}

fn Survey.signatures_for(self, fingerprint: Str) -> Signatures {
  @pack_signatures.get(fingerprint) else Signatures {}
}

fn Survey.candidate(self, at: Int) -> Candidate {
  claim result.group == @grouping.division.groups[at]
  claim result.signatures == @signatures_for(result.group.fingerprint())
  claim result.has_unruled_neighbor or result.has_contradicted_ruling or @is_settled(at)

  (group, ruled) = (@group(at), @docket.by_group[at])

  // Among one more neighbor than there are rulings, one is bound to have none.
  neighbors = @neighborhood.of(at, :needing_ruling, limit: ruled.distinct_from.size + 1)
  proof subset_is_no_larger(neighbors, ruled.distinct_from)
  prove every other, neighbor in @grouping.division.groups {
    if need_ruling(group, neighbor, @grouping.criteria) {
      @neighborhood.meets(at, other, :needing_ruling)
    }
  } by {
    neighborhood.neighbors_meet(
      @neighborhood, @grouping.division.groups, @grouping.criteria, at, other,
    )
  }

  Candidate {
    group,
    rulings: ruled.ids,
    has_unruled_neighbor: not ruled.distinct_from.has_all(neighbors),
    has_contradicted_ruling: ruled.is_contradicted,
    has_unsupported_ruling: ruled.is_unsupported,
    signatures: @signatures_for(group.fingerprint()),
  }
}

pub fn Survey.entry(self, at: Int) -> Entry { @candidate(at).entry(@grouping.criteria) }

pub fn Survey.census(self) -> Census {
  claim result.count.is_of(result.packs)
  claim is_permutation(
    result.exhibits(),
    @grouping.division.evidence().map(item => Exhibit.of(item)),
  )
  claim every pack in result.packs {
    pack.is_signed_if_shared()
      and pack.has_own_fingerprint()
      and pack.signatures == @signatures_for(pack.fingerprint)
  }

  claim every pack in result.packs {
    any at, group in @grouping.division.groups {
      shows(pack, group) and not group.is_weak(@grouping.criteria) and @is_settled(at)
    }
  }

  candidates = List.filled_by(@grouping.division.groups.size, at => @candidate(at))
  proof exhibits_in_order(candidates, @grouping.division.groups)
  Census.of(candidates, @grouping.criteria)
}

pub fn Dossier.census(self) -> Census {
  claim result.count.is_of(result.packs)
  claim is_permutation(result.exhibits(), @evidence.map(item => Exhibit.of(item)))
  claim every pack in result.packs {
    pack.is_signed_if_shared()
      and pack.has_own_fingerprint()
      and (pack.signatures == Signatures {}
        or @pack_signatures.has((pack.fingerprint, pack.signatures)))
  }

  // One pack isn't counted as two, such as one in each country. A group counts only if a signed
  // ruling separates it from each neighbor that needs one, and none divides it.
  spec grouping = Survey(self).grouping
  claim grouping.rulings == @holdings()
  claim every pack in result.packs {
    any at, group in grouping.division.groups {
      shows(pack, group)
        and not grouping.are_ruled_distinct(at, at)
        and every other, neighbor in grouping.division.groups {
          if other != at and need_ruling(group, neighbor, @criteria) {
            grouping.are_ruled_distinct(at, other)
          }
        }
    }
  }

  // A pack's wolf is in no other group, unless a ruling on the two covers that wolf.
  claim every pack in result.packs {
    any at, group in grouping.division.groups {
      shows(pack, group) and grouping.accounts_for_wolves(at)
    }
  }

  survey = Survey(self)
  prove every at, group in survey.grouping.division.groups {
    if not group.is_weak(@criteria) and survey.is_settled(at) {
      survey.grouping.accounts_for_wolves(at)
    }
  } by {
    settled_pack_accounts_for_wolves(survey, at)
  }

  survey.census()
}
