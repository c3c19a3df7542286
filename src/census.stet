// Decides which groups are packs, and counts them. Nothing here has a location in it.
import json { Json }
import time { Date }
import ./evidence { Evidence }
import ./group { Group, fingerprint_of }
import ./people { Country, Reach }
import ./report { Sign }
import ./season { Criteria }
import ./signatures { Signatures }

// A group, and what's known about it beyond its own evidence.
pub data Candidate {
  group: Group,
  rulings: List<Text>,
  has_unruled_neighbor: Bool,
  has_contradicted_ruling: Bool,
  has_unsupported_ruling: Bool,
  signatures: Signatures,
}

// Why a group isn't counted.
pub type Obstacle =
  | too_few_wolves
  | too_few_scent_marks
  | unruled_neighbor
  | contradicted_ruling
  | unsupported_ruling
  | unsigned_by_norway
  | unsigned_by_sweden

pub data Exhibit { id: Text, country: Country, observed_on: Date, sign: Sign }

pub fn Exhibit.of(item: Evidence) -> Exhibit {
  Exhibit { id: item.id, country: item.country, observed_on: item.observed_on, sign: item.sign }
}

pub data Entry {
  id: Text,
  fingerprint: Text,
  reach: Reach,
  wolves: Int,
  scent_marks: Int,
  obstacles: List<Obstacle>,
  signatures: Signatures,
  rulings: List<Text>,  // the signed ones that are about this group
  evidence: List<Exhibit>,
}

pub data Neighbor { id: Text, is_ruled_distinct: Bool }

// `norway` and `sweden` are the packs that were found in that country alone.
pub data Count { norway: Int, sweden: Int, border: Int, total: Int }

pub data Census is Json { count: Count, packs: List<Entry>, unresolved: List<Entry> }

// Every mention of a report, in a pack or in an unresolved group.
pub spec fn Census.exhibits(self) -> List<Exhibit> {
  @packs.flat_map(entry => entry.evidence) + @unresolved.flat_map(entry => entry.evidence)
}

spec fn Entry.is_in(self, country: Country) -> Bool {
  @evidence.any(item => item.country == country)
}

// Whether each of the packs is in the total once, and in the one figure that its evidence calls
// for.
pub spec fn Count.is_of(self, packs: [Entry]) -> Bool {
  @total == packs.size
    and @norway == packs.count(pack => not pack.is_in(:sweden))
    and @sweden == packs.count(pack => not pack.is_in(:norway))
    and @border == packs.count(pack => pack.is_in(:norway) and pack.is_in(:sweden))
}

pub spec fn Candidate.exhibits(self) -> List<Exhibit> {
  @group.evidence.map(item => Exhibit.of(item))
}

pub spec fn Candidate.is_pack(self, criteria: Criteria) -> Bool {
  not @group.is_weak(criteria)
    and not @has_unruled_neighbor
    and not @has_contradicted_ruling
    and not @has_unsupported_ruling
    and (not @group.is_in(:norway)
      or not @group.is_in(:sweden)
      or (@signatures.norway is not none and @signatures.sweden is not none))
}

fn Candidate.obstacles(self, criteria: Criteria) -> List<Obstacle> {
  claim result.is_empty() == @is_pack(criteria)

  var found = List<Obstacle>()
  if @group.wolves() < criteria.min_wolves { found.push(:too_few_wolves) }
  if @group.scent_marks() < criteria.min_scent_marks { found.push(:too_few_scent_marks) }
  if @has_unruled_neighbor { found.push(:unruled_neighbor) }
  if @has_contradicted_ruling { found.push(:contradicted_ruling) }
  if @has_unsupported_ruling { found.push(:unsupported_ruling) }
  if @group.reach() is :border {
    if @signatures.norway is none { found.push(:unsigned_by_norway) }
    if @signatures.sweden is none { found.push(:unsigned_by_sweden) }
  }

  found
}

pub spec fn Entry.stands_for(self, candidate: Candidate) -> Bool {
  @evidence == candidate.exhibits()
    and @fingerprint == candidate.group.fingerprint()
    and @signatures == candidate.signatures
}

pub spec fn Entry.has_own_fingerprint(self) -> Bool {
  @fingerprint == fingerprint_of(@evidence.map(item => item.id))
}

pub spec fn Entry.is_signed_if_shared(self) -> Bool {
  @evidence.all(item => item.country is :norway)
    or @evidence.all(item => item.country is :sweden)
    or (@signatures.norway is not none and @signatures.sweden is not none)
}

pub fn Candidate.entry(self, criteria: Criteria) -> Entry {
  claim result.obstacles.is_empty() == @is_pack(criteria)
  claim every country: Country { result.reach.includes(country) == @group.is_in(country) }
  claim every country: Country { result.is_in(country) == @group.is_in(country) }
  claim result.stands_for(self) and result.has_own_fingerprint()
  claim if result.obstacles.is_empty() { result.is_signed_if_shared() }

  prove identical(@exhibits().map(item => item.id), @group.evidence.map(item => item.id))
  Entry {
    id: @group.id(),
    fingerprint: @group.fingerprint(),
    reach: @group.reach(),
    wolves: @group.wolves(),
    scent_marks: @group.scent_marks(),
    obstacles: @obstacles(criteria),
    signatures: @signatures,
    rulings: @rulings,
    evidence: @group.evidence.map(item => Exhibit.of(item)),
  }
}

pub fn Census.of(candidates: [Candidate], criteria: Criteria) -> Census {
  // Each pack adds exactly one to the total, wherever it lives, and every other group is listed.
  claim result.count.total == candidates.count(it => it.is_pack(criteria))
  claim result.packs.size + result.unresolved.size == candidates.size

  // A country's own count is of the packs that have no evidence from the other.
  claim result.count.norway
    == candidates.count(it => it.is_pack(criteria) and not it.group.is_in(:sweden))
  claim result.count.sweden
    == candidates.count(it => it.is_pack(criteria) and not it.group.is_in(:norway))

  // A border pack isn't in either country's own count as well.
  claim result.count.border == candidates.count(
    it => it.is_pack(criteria) and it.group.is_in(:norway) and it.group.is_in(:sweden)
  )
  claim result.count.total == result.count.norway + result.count.sweden + result.count.border

  // The same figures, and the total, come from the packs as they're listed.
  claim result.count.is_of(result.packs)

  // No pack is listed with evidence from both countries unless both have signed.
  claim every pack in result.packs { pack.is_signed_if_shared() }

  claim every pack in result.packs {
    pack.has_own_fingerprint()
      and any candidate in candidates { pack.stands_for(candidate) and candidate.is_pack(criteria) }
  }

  // No group's evidence is left out, or listed twice.
  claim is_permutation(result.exhibits(), candidates.flat_map(it => it.exhibits()))

  var packs = List<Entry>(), unresolved = List<Entry>()
  var norway = 0, sweden = 0, border = 0
  for done, candidate in candidates {
    invariant packs.size == candidates[..done].count(it => it.is_pack(criteria))
    invariant norway
      == candidates[..done].count(it => it.is_pack(criteria) and not it.group.is_in(:sweden))
    invariant sweden
      == candidates[..done].count(it => it.is_pack(criteria) and not it.group.is_in(:norway))
    invariant Count { norway, sweden, border, total: packs.size }.is_of(packs)
    invariant border == candidates[..done].count(
      it => it.is_pack(criteria) and it.group.is_in(:norway) and it.group.is_in(:sweden)
    )
    invariant is_permutation(
      packs.flat_map(it => it.evidence) + unresolved.flat_map(it => it.evidence),
      candidates[..done].flat_map(it => it.exhibits()),
    )

    entry = candidate.entry(criteria)
    if not entry.obstacles.is_empty() {
      unresolved.push(entry)
      continue
    }

    match entry.reach {
      :norway => norway += 1
      :sweden => sweden += 1
      :border => border += 1
    }

    packs.push(entry)
  }

  Census { count: Count { norway, sweden, border, total: packs.size }, packs, unresolved }
}
