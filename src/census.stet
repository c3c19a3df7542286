// Decides which groups are packs, and counts them. Nothing here has a location in it.
import json { Json }
import time { Date }
import ./group { Group }
import ./people { Country, Reach }
import ./report { Sign }
import ./season { Criteria }
import ./signatures { Signatures }

// A group, and what's known about it beyond its own evidence.
pub data Candidate {
  group: Group,
  rulings: List<Text>,
  has_unruled_neighbor: Bool,
  has_contradicted_ruling: Bool,
  signatures: Signatures,
}

// Why a group isn't counted.
pub type Obstacle =
  | too_few_wolves
  | too_few_scent_marks
  | unruled_neighbor
  | contradicted_ruling
  | unsigned_by_norway
  | unsigned_by_sweden

pub data Exhibit { id: Text, country: Country, observed_on: Date, sign: Sign }

pub data Entry {
  id: Text,
  fingerprint: Text,
  reach: Reach,
  wolves: Int,
  scent_marks: Int,
  obstacles: List<Obstacle>,
  signatures: Signatures,
  rulings: List<Text>,  // the signed ones that are about this group
  evidence: List<Exhibit>,
}

// `norway` and `sweden` are the packs that were found in that country alone.
pub data Count { norway: Int, sweden: Int, border: Int, total: Int }

pub data Census is Json { count: Count, packs: List<Entry>, unresolved: List<Entry> }

fn Candidate.obstacles(self, criteria: Criteria) -> List<Obstacle> {
  var found = List<Obstacle>()
  if @group.wolves() < criteria.min_wolves { found.push(:too_few_wolves) }
  if @group.scent_marks() < criteria.min_scent_marks { found.push(:too_few_scent_marks) }
  if @has_unruled_neighbor { found.push(:unruled_neighbor) }
  if @has_contradicted_ruling { found.push(:contradicted_ruling) }
  if @group.reach() is :border {
    if @signatures.norway is none { found.push(:unsigned_by_norway) }
    if @signatures.sweden is none { found.push(:unsigned_by_sweden) }
  }

  found
}

pub fn Candidate.entry(self, criteria: Criteria) -> Entry {
  Entry {
    id: @group.id(),
    fingerprint: @group.fingerprint(),
    reach: @group.reach(),
    wolves: @group.wolves(),
    scent_marks: @group.scent_marks(),
    obstacles: @obstacles(criteria),
    signatures: @signatures,
    rulings: @rulings,
    evidence: @group.evidence.map(item => Exhibit {
      id: item.id,
      country: item.country,
      observed_on: item.observed_on,
      sign: item.sign,
    }),
  }
}

pub fn Census.of(candidates: [Candidate], criteria: Criteria) -> Census {
  entries = candidates.map(candidate => candidate.entry(criteria))
  packs = entries.filter(entry => entry.obstacles.is_empty())
  count = Count {
    norway: packs.count(pack => pack.reach is :norway),
    sweden: packs.count(pack => pack.reach is :sweden),
    border: packs.count(pack => pack.reach is :border),
    total: packs.size,
  }

  Census { count, packs, unresolved: entries.filter(entry => not entry.obstacles.is_empty()) }
}
