// How a season's stored rows become its survey and its census.
part of state

spec fn State.is_verified(self, season_id: Str, id: Str) -> Bool {
  @reports.row((season_id, id))?.review?.decision == :verified
}

fn State.verified_ids(self, season_id: Str) -> List<Text> {
  claim result.strictly_sorted((a, b) => a < b)
  claim every id: Text { result.has(id) == @is_verified(season_id, id) }

  @reports.all_with_key(it => it.status, (season_id, Status.verified.name)).keys().map(key => key.1)
}

fn State.evidence(self, season_id: Str) -> List<Evidence> {
  claim result.map(item => item.id) == @verified_ids(season_id)
  claim every item in result {
    @reports.row((season_id, item.id)) is some(report) and Evidence.of(item.id, report) == item
  }

  @verified_ids(season_id).map(id => {
    report = @reports.get((season_id, id)) else panic("the index lists it")
    Evidence.of(id, report) else panic("the index says it's verified")
  })
}

// The census as it stands.
pub fn State.census(self, season_id: Str) -> Census {
  // Each verified report is listed exactly once, in a pack or an unresolved group, whatever the
  // rulings are. No other report is listed at all.
  claim if succeeds {
    every id: Text {
      result.exhibits().count(it => it.id == id) == if @is_verified(season_id, id) { 1 } else { 0 }
    }
  }

  // A pack with reports from both countries is counted only if both have stored a signature for the
  // fingerprint of just those reports.
  claim if succeeds {
    every pack in result.packs {
      if pack.evidence.any(it => it.country is :norway)
          and pack.evidence.any(it => it.country is :sweden) {
        @pack_signatures.row((season_id, fingerprint_of(pack.evidence.map(item => item.id))))
            is some(signed)
          and signed.norway is not none
          and signed.sweden is not none
      }
    }
  }

  claim if succeeds { result.count.is_of(result.packs) }
  claim succeeds == @seasons.has(season_id)

  dossier = @dossier(season_id)
  census = dossier.census()
  prove every id: Text {
    census.exhibits().count(it => it.id == id)
      == if @verified_ids(season_id).has(id) { 1 } else { 0 }
  } by {
    lists_each_once(@verified_ids(season_id), dossier.evidence, census.exhibits(), id)
  }

  census
}

fn State.survey(self, season_id: Str) -> Survey { Survey(@dossier(season_id)) }

pub fn State.closed_census(self, season_id: Str) -> Census {
  @censuses.get(season_id) else panic("closing a season stores its census")
}

// The census that readers get, which for a closed season is the one that was stored.
pub fn State.shown_census(self, season_id: Str) -> Census {
  if @season(season_id).is_closed() { @closed_census(season_id) } else { @census(season_id) }
}

pub fn State.overview(self, season_id: Str) -> Overview {
  claim if succeeds { (result is :open(_)) == @is_open(season_id) }

  if not @season(season_id).is_closed() { return :open(@survey(season_id)) }
  :closed(Archive(@closed_census(season_id), @minutes.get(season_id), @dossier(season_id)))
}

fn State.rulings_in(self, season_id: Str) -> List<(Text, Holding)> {
  claim result.strictly_sorted((a, b) => a.0 < b.0)
  claim every id: Text {
    result.any(row => row.0 == id) == @rulings.has((season_id, id))
  }

  claim every (id, held) in result {
    @rulings.row((season_id, id)) is some(Ruling { finding, signatures })
      and held.first_report == finding.first_report
      and held.second_report == finding.second_report
      and held.verdict == finding.verdict
      and held.covered_wolves.value == finding.covered_wolves
      and held.signers == signatures.signers()
  }

  @rulings.all().under(season_id).keys().map(key => {
    ruling = @rulings.get(key) else panic("the table lists it")
    (key.1, ruling.holding())
  })
}

fn State.signatures_in(self, season_id: Str) -> List<(Text, Signatures)> {
  claim result.strictly_sorted((a, b) => a.0 < b.0)
  claim every id: Text {
    result.any(row => row.0 == id) == @pack_signatures.has((season_id, id))
  }

  claim every (id, signed) in result { @pack_signatures.row((season_id, id)) == signed }

  @pack_signatures.all().under(season_id).to_list().map(((key, signed)) => (key.1, signed))
}

fn State.dossier(self, season_id: Str) -> Dossier {
  Dossier {
    criteria: @season(season_id).plan.criteria,
    evidence: @evidence(season_id),
    rulings: @rulings_in(season_id),
    pack_signatures: @signatures_in(season_id),
  }
}

// Whether a season has the same criteria, verified reports, rulings and pack signatures in
// both states. They may differ in anything else.
spec fn State.agrees_on(self, season_id: Str, other: State) -> Bool {
  @seasons.row(season_id)?.plan.criteria == other.seasons.row(season_id)?.plan.criteria
    and every id: Text {
      @is_verified(season_id, id) == other.is_verified(season_id, id)
        and (not @is_verified(season_id, id)
          or identical(@reports.row((season_id, id)), other.reports.row((season_id, id))))
        and @rulings.row((season_id, id)) == other.rulings.row((season_id, id))
        and @pack_signatures.row((season_id, id)) == other.pack_signatures.row((season_id, id))
    }
}

// The census is the same whatever pending and rejected reports the season has, and whatever is in
// other seasons.
pub proof fn unverified_reports_change_nothing(a: State, b: State, season_id: Str) {
  require a.agrees_on(season_id, b)
  claim if a.census(season_id) returns first and b.census(season_id) returns second {
    first == second
  }

  same_dossier(a, b, season_id)
}

// An overview that's made ahead of a change. A crowded season's can take a second, which is longer
// than a change may keep other writers waiting.
pub type Prepared { season_id: Text, revision: Int, overview: Overview }

pub fn State.prepare(self, season_id: Str) -> Prepared {
  Prepared { season_id, revision: @season(season_id).revision, overview: @overview(season_id) }
}

// Returns the prepared overview, or a new one if another change has revised the season since.
pub fn State.up_to_date(self, prepared: Prepared) -> Overview {
  is_current = @season(prepared.season_id).revision == prepared.revision
  if is_current { prepared.overview } else { @overview(prepared.season_id) }
}

// A census and its minutes, made ahead of the change that may store them for good. It keeps its
// dossier, so that the change can tell from the rows themselves whether it still holds.
pub type Tally { dossier: Dossier, census: Census, minutes: Minutes, has_waiting_split: Bool }
  claim @census == @dossier.census()
  claim @minutes == Minutes.of(Survey(@dossier))
  claim @has_waiting_split == Survey(@dossier).has_waiting_split()

pub fn State.tally(self, season_id: Str) -> Tally {
  dossier = @dossier(season_id)
  survey = Survey(dossier)
  has_waiting_split = not survey.docket.waiting_splits.is_empty()
  Tally { census: survey.census(), minutes: Minutes.of(survey), has_waiting_split, dossier }
}

// Returns the tally, or a new one if the season's dossier has changed since.
fn State.current_tally(self, season_id: Str, tally: Tally) -> Tally {
  claim if succeeds and @census(season_id) returns current { result.census == current }
  claim if succeeds and @survey(season_id) returns current {
    result.minutes == Minutes.of(current)
      and result.has_waiting_split == current.has_waiting_split()
  }

  if @dossier(season_id) == tally.dossier { tally } else { @tally(season_id) }
}
