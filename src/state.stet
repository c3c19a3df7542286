// The stored data. state_rules.stet has the rules that every change to it has to follow.
part state_census, state_map, state_rules, proofs/state

import error
import server/saved_state { Tx }
import server/store
import ./archive { Archive }
import ./census { Census, Entry, Exhibit }
import ./dot { Dot }
import ./evidence { Evidence }
import ./group { fingerprint_of }
import ./minutes { Minutes }
import ./overview { Overview }
import ./people { Appointment, Country }
import ./report { Report, Status }
import ./ruling { Holding, Ruling }
import ./season { Season, closed_error }
import ./signatures { Signature, Signatures }
import ./survey { Dossier, Survey }

// The admin's role in server/members. Everyone else has role 0 there.
pub const admin_role = 1

// A season's id, and then the id of something in that season.
pub type Key = (Text, Text)

pub data ReportIndexes {
  reporter: store.Index<Key>,  // by season and reporter
  status: store.Index<Key>,    // by season and the status's name
}

pub ReportIndexes is store.Indexes<Key, Report> {
  fn add_keys(edit self, key: Key, report: Report) {
    @reporter.add((key.0, report.observation.reporter))
    @status.add((key.0, report.status().name))
  }
}

pub type State {
  pub appointments: store.Table<Text, Appointment> = store.Table(),  // by member
  pub seasons: store.Table<Text, Season> = store.Table(),
  pub reports: store.Table<Key, Report, store.InMemory, ReportIndexes> = store.Table(),
  pub rulings: store.Table<Key, Ruling> = store.Table(),
  pub pack_signatures: store.Table<Key, Signatures> = store.Table(),  // by fingerprint
  pub censuses: store.Table<Text, Census> = store.Table(),  // by closed season
  pub minutes: store.Table<Text, Minutes> = store.Table(),  // Earlier versions stored none.

  // The id of the build that last opened the data. Earlier versions stored none.
  pub build: Int? = none,

  // No new revision is below this, which each start chooses afresh.
  pub revision_floor: RevisionFloor = 0,
}

// That leaves room for as many revisions again, before a client's JSON could round one.
pub type RevisionFloor = Int where 0 <= it < 1 << 52

pub State is store.Tables

pub const database = saved_state.Database<State>.new()

pub fn State.season(self, id: Str) -> Season { error.found(@seasons.get(id)) }

pub fn State.open_season(self, id: Str) -> Season {
  season = @season(id)
  if season.is_closed() { fail closed_error() }
  season
}

pub fn State.report(self, season_id: Str, id: Str) -> Report {
  error.found(@reports.get((season_id, id)))
}

pub fn State.ruling(self, season_id: Str, id: Str) -> Ruling {
  error.found(@rulings.get((season_id, id)))
}

pub fn State.count_reports(self, season_id: Str, status: Status) -> Int {
  @reports.count_by(it => it.status, (season_id, status.name))
}

// ## Quotas

const max_seasons = 1_000

// These are for one season, whose groups are worked out within one request.
const max_reports_per_person = 10_000
const max_verified_reports = 20_000
const max_rulings = 20_000
const max_splits = 1_000  // among those rulings

pub fn State.add_season(edit self, id: Str, season: Season) {
  if @seasons.size() >= max_seasons {
    fail error.conflict("There are too many seasons.", code: "over_quota")
  }

  @seasons.insert(id, season)
}

pub fn State.add_report(edit self, season_id: Str, id: Str, report: Report) {
  earlier = @reports.count_by(it => it.reporter, (season_id, report.observation.reporter))
  if earlier >= max_reports_per_person {
    fail error.conflict("You've filed too many reports this season.", code: "over_quota")
  }

  @reports.insert((season_id, id), report)
}

// ## Changes to a season's census

fn State.revise(edit self, season_id: Str) {
  @seasons.put(season_id, @open_season(season_id).revised(@revision_floor))
}

pub fn State.save_review(edit self, season_id: Str, id: Str, report: Report) {
  @revise(season_id)
  @reports.put((season_id, id), report)
  if @count_reports(season_id, :verified) > max_verified_reports {
    fail error.conflict("This season has too many verified reports.", code: "over_quota")
  }
}

pub fn State.add_ruling(edit self, season_id: Str, id: Str, ruling: Ruling) {
  if @rulings.count_under(season_id) >= max_rulings {
    fail error.conflict("This season has too many rulings.", code: "over_quota")
  }

  if ruling.finding.verdict is :split
      and @rulings_in(season_id).count(((_, made)) => made.verdict is :split) >= max_splits {
    fail error.conflict("This season has too many splits.", code: "over_quota")
  }

  @revise(season_id)
  @rulings.insert((season_id, id), ruling)
}

pub fn State.save_ruling(edit self, season_id: Str, id: Str, ruling: Ruling) {
  _ = @open_season(season_id)
  if @rulings.get((season_id, id)) == ruling { return }
  @revise(season_id)
  @rulings.put((season_id, id), ruling)
}

pub fn State.signatures_for(self, season_id: Str, fingerprint: Str) -> Signatures {
  @pack_signatures.get((season_id, fingerprint)) else Signatures {}
}

pub fn State.save_signatures(edit self, season_id: Str, fingerprint: Str, signatures: Signatures) {
  _ = @open_season(season_id)
  if @signatures_for(season_id, fingerprint) == signatures { return }
  @revise(season_id)
  @pack_signatures.put((season_id, fingerprint), signatures)
}

// Withdraws each of a country's pack signatures in the season, but for those on these fingerprints.
pub fn State.withdraw_signatures(edit self, season_id: Str, country: Country, except: Set<Text>) {
  _ = @open_season(season_id)
  for (fingerprint, signatures) in @signatures_in(season_id) {
    if except.has(fingerprint) { continue }
    @save_signatures(season_id, fingerprint, signatures.withdrawn(country))
  }
}

// The second country's consent closes the season. Its census and minutes are stored then, so that
// it stays as it was agreed, whatever later versions of this program would make of the evidence.
pub fn State.consent_to_close(
  edit self,
  season_id: Str,
  seen_revision: Int,
  tally: Tally,
  country: Country,
  signature: Signature,
) {
  claim if succeeds { (old self).seasons.row(season_id)?.revision == seen_revision }
  claim if succeeds and not @is_open(season_id) and (old self).survey(season_id) returns survey {
    @minutes.row(season_id) == Minutes.of(survey)
  }

  claim if succeeds and (old self).survey(season_id) returns survey {
    not survey.has_waiting_split()
  }

  var season = @open_season(season_id)
  if season.revision != seen_revision {
    fail error.conflict("The census has changed. Look again.", code: "out_of_date")
  }

  season.closing = season.closing.signed(country, signature)
  agreed = @current_tally(season_id, tally)
  if agreed.has_waiting_split {
    fail error.conflict(
      "A split is waiting, so sign or withdraw it. The list of pairs has its id.",
      code: "split_waiting",
    )
  }

  if season.is_closed() {
    @censuses.insert(season_id, agreed.census)
    @minutes.insert(season_id, agreed.minutes)
  }

  @seasons.put(season_id, season)
}

// Leaves every season at its revision, but has the next ones skip this many numbers.
pub fn State.skip_revisions(edit self, count: Size) {
  highest = @seasons.all().values().map(season => season.revision).max() else 0
  @revision_floor = highest + 1 + count
}

// Another build may make another census of the same rows, so no consent carries over to it. Nor
// does a revision, or a coordinator could look at one build's census and consent to the other's.
pub fn State.hand_over(edit self, build: Int) {
  if @build == build { return }
  ids = @seasons.all().keys()
  for done, id in ids {
    invariant every at in 0..done { starts_afresh(old self, self, ids[at]) }
    invariant every at in done..ids.size {
      @seasons.row(ids[at]) == (old self).seasons.row(ids[at])
    }

    season = @season(id)
    if not season.is_closed() { @seasons.put(id, season.revised(@revision_floor)) }
  }

  @build = build
}
