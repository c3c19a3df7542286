// The stored data, and the rules that every change to it has to follow.
import error
import server/saved_state { Tx }
import server/store
import ./census { Census }
import ./evidence { Evidence }
import ./people { Appointment, Country }
import ./report { Report, Status }
import ./ruling { Ruling }
import ./season { Season }
import ./signatures { Signature, Signatures }
import ./survey { Dossier, Survey }

// The admin's role in server/members. Everyone else has role 0 there.
pub const admin_role = 1

// A season's id, and then the id of something in that season.
pub type Key = (Text, Text)

pub data ReportIndexes {
  reporter: store.Index<Key>,  // by season and reporter
  status: store.Index<Key>,    // by season and the status's name
}

pub ReportIndexes is store.Indexes<Key, Report> {
  fn add_keys(edit self, key: Key, report: Report) {
    @reporter.add((key.0, report.observation.reporter))
    @status.add((key.0, report.status().name))
  }
}

pub type State {
  pub appointments: store.Table<Text, Appointment> = store.Table(),  // by member
  pub seasons: store.Table<Text, Season> = store.Table(),
  pub reports: store.Table<Key, Report, store.InMemory, ReportIndexes> = store.Table(),
  pub rulings: store.Table<Key, Ruling> = store.Table(),
  pub pack_signatures: store.Table<Key, Signatures> = store.Table(),  // by fingerprint
  pub censuses: store.Table<Text, Census> = store.Table(),            // by closed season
}

pub State is store.Tables

pub const database = saved_state.Database<State>.new()

pub fn State.season(self, id: Str) -> Season { error.found(@seasons.get(id)) }

pub fn State.open_season(self, id: Str) -> Season {
  season = @season(id)
  if season.is_closed() {
    fail error.conflict("That season is closed.", code: "season_closed")
  }

  season
}

pub fn State.report(self, season_id: Str, id: Str) -> Report {
  error.found(@reports.get((season_id, id)))
}

pub fn State.ruling(self, season_id: Str, id: Str) -> Ruling {
  error.found(@rulings.get((season_id, id)))
}

pub fn State.count_reports(self, season_id: Str, status: Status) -> Int {
  @reports.count_by(it => it.status, (season_id, status.name))
}

pub fn State.survey(self, season_id: Str) -> Survey {
  criteria = @season(season_id).plan.criteria
  var evidence = List<Evidence>()
  for row in @reports.all_with_key(it => it.status, (season_id, Status.verified.name)) {
    evidence.push(Evidence.of(row.key().1, row.value()) else panic("the index says it's verified"))
  }

  rulings = @rulings.all().under(season_id).to_list().map(((key, ruling)) => (key.1, ruling))
  signed = @pack_signatures.all().under(season_id).to_list()
  pack_signatures = Map.of(signed, ((key, signatures)) => (key.1, signatures))
  Survey(Dossier { criteria, evidence, rulings, pack_signatures })
}

// ## Changes to a season's census

// Nobody has seen the new revision, so any consent to close the season ends here.
fn State.revise(edit self, season_id: Str) {
  season = @open_season(season_id)
  @seasons.put(season_id, Season {
    ..season,
    revision: season.revision + 1,
    closing: Signatures {},
  })
}

pub fn State.save_review(edit self, season_id: Str, id: Str, report: Report) {
  @revise(season_id)
  @reports.put((season_id, id), report)
}

pub fn State.add_ruling(edit self, season_id: Str, id: Str, ruling: Ruling) {
  @revise(season_id)
  @rulings.insert((season_id, id), ruling)
}

pub fn State.save_ruling(edit self, season_id: Str, id: Str, ruling: Ruling) {
  _ = @open_season(season_id)
  if @rulings.get((season_id, id)) == ruling { return }
  @revise(season_id)
  @rulings.put((season_id, id), ruling)
}

pub fn State.signatures_for(self, season_id: Str, fingerprint: Str) -> Signatures {
  @pack_signatures.get((season_id, fingerprint)) else Signatures {}
}

pub fn State.save_signatures(edit self, season_id: Str, fingerprint: Str, signatures: Signatures) {
  _ = @open_season(season_id)
  if @signatures_for(season_id, fingerprint) == signatures { return }
  @revise(season_id)
  @pack_signatures.put((season_id, fingerprint), signatures)
}

// The second country's consent closes the season. Its census is stored then, so that it stays as it
// was agreed, whatever later versions of this program would make of the evidence.
pub fn State.consent_to_close(edit self, season_id: Str, country: Country, signature: Signature) {
  var season = @open_season(season_id)
  season.closing = season.closing.signed(country, signature)
  if season.is_closed() { @censuses.insert(season_id, @survey(season_id).census()) }
  @seasons.put(season_id, season)
}

// ## Rules

pub State is saved_state.Stored {
  keeps_members = true

  fn rules(before: State, after: State, edit tx: Tx) {
    // A new table won't compile until it's listed here.
    State { appointments, seasons, reports, rulings, pack_signatures, censuses } = after
    author = before.appointments.get(tx.user_id)

    by_admin = appointments.all_changes(before.appointments, (_, _, _) => tx.role >= admin_role)
    tx.guard_rule("only the admin appoints and dismisses", by_admin)

    plans_are_fixed = seasons.all_changes(before.seasons, (_, was, now) => match was {
      some(season) => now?.plan == season.plan
      none => author?.role == :coordinator
    })

    kept_plans =
      tx.keeps_rule("a coordinator opens a season, and its plan is fixed", plans_are_fixed)
    proved require kept_plans

    observations_are_fixed = reports.all_changes(before.reports, (_, was, now) => match was {
      some(report) => now?.observation == report.observation
      none => now?.observation.reporter == tx.user_id
    })

    kept_observations = tx.keeps_rule(
      "a report is in its reporter's name, and is never altered",
      observations_are_fixed,
    )
    proved require kept_observations

    reviewed_fairly = reports.all_changes(before.reports, (_, was, now) => {
      Report { observation, review } = now else return true
      review == was?.review
        or (review?.officer == tx.user_id
          and observation.reporter != tx.user_id
          and author == Appointment { role: :officer, country: observation.country })
    })

    kept_reviews = tx.keeps_rule(
      "a report is reviewed by its country's officer, and not its reporter",
      reviewed_fairly,
    )
    proved require kept_reviews

    findings_are_fixed = rulings.all_changes(before.rulings, (_, was, now) => match was {
      some(ruling) => now?.finding == ruling.finding
      none => author?.role == :coordinator
    })

    kept_findings =
      tx.keeps_rule("a coordinator makes a ruling, and it's never altered", findings_are_fixed)
    proved require kept_findings

    signed_fairly = pack_signatures.all_changes(before.pack_signatures, (_, was, now) => {
      is_fair_signing(was else Signatures {}, now else Signatures {}, tx.user_id, author)
    })
      and rulings.all_changes(before.rulings, (_, was, now) => {
        is_fair_signing(
          was?.signatures else Signatures {},
          now?.signatures else Signatures {},
          tx.user_id,
          author,
        )
      })

    kept_signatures =
      tx.keeps_rule("a country's signature is up to its own coordinators", signed_fairly)
    proved require kept_signatures

    closed_fairly = seasons.all_changes(before.seasons, (_, was, now) => {
      season = now else return true
      earlier = if was is some(it) and it.revision == season.revision {
        it.closing
      } else {
        Signatures {}
      }

      season.revision >= (was?.revision else 0)
        and is_fair_signing(earlier, season.closing, tx.user_id, author)
    })
      and reports.all_changes(
        before.reports,
        (key, was, now) => was?.review == now?.review or is_revised(before, after, key.0),
      )
      and rulings.all_changes(before.rulings, (key, _, _) => is_revised(before, after, key.0))
      and pack_signatures.all_changes(
        before.pack_signatures,
        (key, _, _) => is_revised(before, after, key.0),
      )

    kept_closing =
      tx.keeps_rule("a season closes only as both countries last saw it", closed_fairly)
    proved require kept_closing

    only_open_seasons = seasons.all_old_rows(before.seasons, season => not season.is_closed())
      and reports.all_changes(before.reports, (key, _, _) => before.is_open(key.0))
      and rulings.all_changes(before.rulings, (key, _, _) => before.is_open(key.0))
      and pack_signatures.all_changes(before.pack_signatures, (key, _, _) => before.is_open(key.0))
      and censuses.all_changes(before.censuses, (id, _, _) => before.is_open(id))

    kept_closed = tx.keeps_rule("nothing in a closed season changes", only_open_seasons)
    proved require kept_closed

    census_at_closing = censuses.all_changes(before.censuses, (id, _, _) => not after.is_open(id))
      and seasons.all_changes(before.seasons, (id, _, _) => after.is_open(id) or censuses.has(id))

    kept_census = tx.keeps_rule("a census is stored just when its season closes", census_at_closing)
    proved require kept_census
  }
}

// Returns whether each signature that differs was withdrawn by a coordinator of its country, or
// given by one in their own name.
fn is_fair_signing(was: Signatures, now: Signatures, user_id: Str, author: Appointment?) -> Bool {
  [Country.norway, Country.sweden].all(country => {
    signature = now.of(country)
    signature == was.of(country)
      or (author == Appointment { role: :coordinator, country }
        and (signature is none or signature?.coordinator == user_id))
  })
}

fn State.is_open(self, season_id: Str) -> Bool {
  @seasons.get(season_id) is some(season) and not season.is_closed()
}

fn is_revised(before: State, after: State, season_id: Str) -> Bool {
  before.seasons.get(season_id)?.revision != after.seasons.get(season_id)?.revision
}
