// Who may see and do what. Handlers don't test the caller themselves.
import error
import json { Json }
import time { Date }
import server/http
import server/saved_state { Tx }
import ./location { Hidden, Note, Position }
import ./people { Country, Reach, Role }
import ./report { Decision, Observation, Report, Sign, Status }
import ./ruling { Ruling }
import ./state { State }

// A caller who has an appointment.
pub check Viewer { pub readonly id: Text, role: Role, country: Country }

spec fn Viewer.is_member(self, state: State, id: Str) -> Bool {
  @id == id
    and state.appointments.row(id) is some(held)
    and held.role == @role
    and held.country == @country
}

fn viewer_named(state: State, id: Str) -> Viewer {
  claim succeeds == state.appointments.has(id)
  claim if succeeds { result.is_member(state, id) }

  appointment = state.appointments.get(id)
    else fail error.forbidden("Ask the admin for an appointment.", code: "not_appointed")
  Viewer { id, role: appointment.role, country: appointment.country }
}

pub fn viewer_for(state: State, caller: http.SignedIn<Text>) -> Viewer {
  claim if succeeds { result.is_member(state, caller.id) }

  viewer_named(state, caller.id)
}

// Whoever a change is made for. Use this inside a change, so that the rules' proofs know it too.
pub fn writer_for(state: State, tx: Tx) -> Viewer {
  claim if succeeds { result.is_member(state, tx.user_id) }

  viewer_named(state, tx.user_id)
}

// While a season is open, its census is for coordinators, who may read every verified report.
// Anyone else who could watch the groups form could home in on a find by making up others.
pub fn Viewer.check_may_see_census(self, state: State, season_id: Str) {
  claim succeeds == (@role is :coordinator or not state.is_open(season_id))

  if state.is_open(season_id) { _ = @as_coordinator() }
}

// A group's page also names its neighbors, so it's never for trackers.
pub fn Viewer.check_may_see_groups(self, state: State, season_id: Str) {
  claim succeeds == (@role is :coordinator or (@role is :officer and not state.is_open(season_id)))

  @check_may_see_census(state, season_id)
  if @role is :tracker {
    fail error.forbidden("Only officers and coordinators may see that.", code: "not_reviewer")
  }
}

// Returns the country that a coordinator speaks for, and refuses anyone else.
pub fn Viewer.as_coordinator(self) -> Country {
  if @role is not :coordinator {
    fail error.forbidden("Only a coordinator may do that.", code: "not_coordinator")
  }

  @country
}

pub fn Viewer.check_has_say(self, reach: Reach) {
  if not reach.includes(@as_coordinator()) {
    fail error.forbidden("That case lies wholly in the other country.", code: "other_country")
  }
}

// Refuses anyone but a field officer of the report's country, and refuses its own reporter.
pub fn Viewer.check_may_review(self, report: Report) {
  claim succeeds
    == (@role is :officer
      and @country == report.observation.country
      and @id != report.observation.reporter)

  if not @may_read(report) { fail error.not_found() }
  if @role is not :officer {
    fail error.forbidden("Only a field officer may do that.", code: "not_officer")
  }

  if report.observation.reporter == @id {
    fail error.forbidden("Another officer has to review your report.", code: "own_report")
  }
}

pub data ReviewView is Json { decision: Decision, officer: Text, at: Moment, note: Note }

// All of a report, with its exact location.
pub data ReportView is Json {
  id: Text,
  reporter: Text,
  country: Country,
  observed_on: Date,
  sign: Sign,
  position: Position,
  note: Note,
  status: Status,
  review: ReviewView?,
}

fn Viewer.may_read(self, report: Report) -> Bool {
  is_ours = report.observation.country == @country
  report.observation.reporter == @id or match @role {
    :tracker => false
    :officer => is_ours
    :coordinator => is_ours or report.status() is :verified
  }
}

// Returns none unless the viewer made the report or is one of its authorized reviewers.
pub fn read_report(viewer: Viewer, id: Str, report: Report) -> ReportView? {
  spec is_reporter = viewer.id == report.observation.reporter
  spec is_local = viewer.country == report.observation.country
  spec is_evidence = report.review?.decision == :verified
  spec is_allowed = is_reporter
    or (viewer.role is not :tracker and is_local)
    or (viewer.role is :coordinator and is_evidence)
  claim (result is not none) == is_allowed
  claim before Hidden.disclose(_) { is_allowed }

  if not viewer.may_read(report) { return none }
  Observation { reporter, country, observed_on, sign, position, note } = report.observation
  ReportView {
    id,
    reporter,
    country,
    observed_on,
    sign,
    position: position.disclose(),
    note: note.disclose(),
    status: report.status(),
    review: report.review.map(review => ReviewView {
      decision: review.decision,
      officer: review.officer,
      at: review.at,
      note: review.note.disclose(),
    }),
  }
}

// A ruling's reason may name the places in its evidence, which any coordinator may know.
pub fn read_reason(viewer: Viewer, ruling: Ruling) -> Note {
  claim succeeds == (viewer.role is :coordinator)

  // So a refusal can't quote it.
  claim before Hidden.disclose(_) { viewer.role is :coordinator }

  _ = viewer.as_coordinator()
  ruling.finding.reason.disclose()
}
