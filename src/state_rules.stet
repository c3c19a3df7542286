// The rules that every change has to follow, whichever route makes it. A change that breaks one
// that has a name saves nothing, and all but the first are proved for every route.
part of state

pub State is saved_state.Stored {
  keeps_members = true

  fn rules(before: State, after: State, edit tx: Tx) {
    // A new table won't compile until it's listed here.
    State {
      appointments,
      seasons: _,
      reports: _,
      rulings: _,
      pack_signatures: _,
      censuses: _,
      minutes: _,
      build: _,
      revision_floor: _,
    } = after

    by_admin = appointments.all_changes(before.appointments, (_, _, _) => tx.role >= admin_role)
    tx.guard_rule("only the admin appoints and dismisses", by_admin)

    author = Author { id: tx.user_id, appointment: before.appointments.get(tx.user_id) }

    kept_plans = tx.keeps_rule(
      "a coordinator opens a season, and its plan is fixed",
      keeps_plans(before, after, author),
    )
    proved require kept_plans

    kept_observations = tx.keeps_rule(
      "a report is in its reporter's name, and is never altered",
      keeps_observations(before, after, author),
    )
    proved require kept_observations

    kept_reviews = tx.keeps_rule(
      "a report is reviewed by its country's officer, and not its reporter",
      reviews_fairly(before, after, author),
    )
    proved require kept_reviews

    kept_findings = tx.keeps_rule(
      "a coordinator makes a ruling, and it's never altered",
      keeps_findings(before, after, author),
    )
    proved require kept_findings

    kept_signatures = tx.keeps_rule(
      "a country's signature is up to its own coordinators",
      signs_fairly(before, after, author),
    )
    proved require kept_signatures

    kept_closing = tx.keeps_rule(
      "a season closes only as both countries last saw it",
      consents_fairly(before, after, author)
        and notes_revisions(before, after)
        and hands_over(before, after),
    )
    proved require kept_closing

    kept_closed =
      tx.keeps_rule("nothing in a closed season changes", spares_closed_seasons(before, after))
    proved require kept_closed

    kept_census = tx.keeps_rule(
      "a census and minutes are stored just when their season closes",
      stores_census(before, after),
    )
    proved require kept_census

    // These are only proved, since testing them would group the season inside a change.
    if not tx.skips_proof {
      proved require stores_agreed_census(before, after)
      proved require revises_with_dossier(before, after)
      proved require leaves_no_split_waiting(before, after)
    }
  }
}

// Whoever makes a change, and the appointment that they held before it.
data Author { id: Text, appointment: Appointment? }

fn keeps_plans(before: State, after: State, author: Author) -> Bool {
  after.seasons.all_changes(before.seasons, (_, was, now) => match was {
    some(season) => now?.plan == season.plan
    none => author.appointment?.role == :coordinator
  })
}

fn keeps_observations(before: State, after: State, author: Author) -> Bool {
  after.reports.all_changes(before.reports, (_, was, now) => match was {
    some(report) => now?.observation == report.observation
    none => now?.observation.reporter == author.id
  })
}

fn reviews_fairly(before: State, after: State, author: Author) -> Bool {
  after.reports.all_changes(before.reports, (_, was, now) => {
    Report { observation, review } = now else return true
    review == was?.review
      or (review?.officer == author.id
        and observation.reporter != author.id
        and author.appointment == Appointment { role: :officer, country: observation.country })
  })
}

fn keeps_findings(before: State, after: State, author: Author) -> Bool {
  after.rulings.all_changes(before.rulings, (_, was, now) => match was {
    some(ruling) => now?.finding == ruling.finding
    none => author.appointment?.role == :coordinator
  })
}

// Returns whether each signature that differs was withdrawn by a coordinator of its country, or
// given by one in their own name.
fn Author.may_change(self, was: Signatures?, now: Signatures?) -> Bool {
  [Country.norway, Country.sweden].all(country => {
    signature = now?.of(country)
    signature == was?.of(country)
      or (@appointment == Appointment { role: :coordinator, country }
        and (signature is none or signature?.coordinator == @id))
  })
}

fn signs_fairly(before: State, after: State, author: Author) -> Bool {
  after.pack_signatures.all_changes(
    before.pack_signatures,
    (_, was, now) => author.may_change(was, now),
  )
    and after.rulings.all_changes(
      before.rulings,
      (_, was, now) => author.may_change(was?.signatures, now?.signatures),
    )
}

// No consent to close carries over from one revision to another.
fn consents_fairly(before: State, after: State, author: Author) -> Bool {
  after.seasons.all_changes(before.seasons, (_, was, now) => {
    season = now else return true
    earlier = if was?.revision == season.revision { was?.closing } else { none }
    season.revision >= (was?.revision else 0) and author.may_change(earlier, season.closing)
  })
}

// A new build starts with no consent in any open season, and with none of the last build's
// revisions.
fn hands_over(before: State, after: State) -> Bool {
  before.build == after.build
    or after.seasons.all().keys().all(id => starts_afresh(before, after, id))
}

fn starts_afresh(before: State, after: State, season_id: Str) -> Bool {
  not before.is_open(season_id)
    or (after.seasons.get(season_id)?.closing == Signatures {}
      and is_revised(before, after, season_id))
}

// Each change to a review, a ruling or a pack's signatures makes a new revision.
fn notes_revisions(before: State, after: State) -> Bool {
  after.reports.all_changes(
    before.reports,
    (key, was, now) => was?.review == now?.review or is_revised(before, after, key.0),
  )
    and after.rulings.all_changes(before.rulings, (key, _, _) => is_revised(before, after, key.0))
    and after.pack_signatures.all_changes(
      before.pack_signatures,
      (key, _, _) => is_revised(before, after, key.0),
    )
}

fn is_revised(before: State, after: State, season_id: Str) -> Bool {
  before.seasons.get(season_id)?.revision != after.seasons.get(season_id)?.revision
}

fn spares_closed_seasons(before: State, after: State) -> Bool {
  after.seasons.all_old_rows(before.seasons, season => not season.is_closed())
    and after.reports.all_changes(before.reports, (key, _, _) => before.is_open(key.0))
    and after.rulings.all_changes(before.rulings, (key, _, _) => before.is_open(key.0))
    and after.pack_signatures.all_changes(
      before.pack_signatures,
      (key, _, _) => before.is_open(key.0),
    )
    and after.censuses.all_changes(before.censuses, (id, _, _) => before.is_open(id))
    and after.minutes.all_changes(before.minutes, (id, _, _) => before.is_open(id))
}

fn stores_census(before: State, after: State) -> Bool {
  after.censuses.all_changes(before.censuses, (id, _, _) => not after.is_open(id))
    and after.minutes.all_changes(before.minutes, (id, _, _) => not after.is_open(id))
    and after.seasons.all_changes(
      before.seasons,
      (id, _, _) => after.is_open(id) or (after.censuses.has(id) and after.minutes.has(id)),
    )
}

// The change that closes a season keeps its revision, and stores the census of that revision.
spec fn stores_agreed_census(before: State, after: State) -> Bool {
  every id: Text {
    if before.is_open(id) and not after.is_open(id) {
      not is_revised(before, after, id)
        and if before.census(id) returns agreed { after.censuses.row(id) == agreed }
    }
  }
}

// While a season keeps its revision, all that its census depends on stays the same.
spec fn revises_with_dossier(before: State, after: State) -> Bool {
  every id: Text { is_revised(before, after, id) or before.agrees_on(id, after) }
}

spec fn leaves_no_split_waiting(before: State, after: State) -> Bool {
  every id: Text {
    if before.is_open(id) and not after.is_open(id) and before.survey(id) returns survey {
      not survey.has_waiting_split()
    }
  }
}

pub fn State.is_open(self, season_id: Str) -> Bool {
  @seasons.get(season_id) is some(season) and not season.is_closed()
}
