// Who may see and do what. Handlers don't test the caller themselves.
import error
import json { Json }
import time { Date }
import server/http
import server/saved_state { Tx }
import ./location { Note, Position }
import ./people { Country, Role }
import ./report { Observation, Report, Sign }
import ./state { State }

// A caller who has an appointment.
pub check Viewer { pub readonly id: Text, role: Role, country: Country }

fn viewer_named(state: State, id: Str) -> Viewer {
  claim succeeds == state.appointments.has(id)
  claim if succeeds {
    result.id == id
      and state.appointments.row(id) is some(held)
      and held.role == result.role
      and held.country == result.country
  }

  appointment = state.appointments.get(id)
    else fail error.forbidden("Ask the admin for an appointment.", code: "not_appointed")
  Viewer { id, role: appointment.role, country: appointment.country }
}

pub fn viewer_for(state: State, caller: http.SignedIn<Text>) -> Viewer {
  claim if succeeds { result.id == caller.id }

  viewer_named(state, caller.id)
}

// Whoever a change is made for. Use this inside a change, so that the rules' proofs know it too.
pub fn writer_for(state: State, tx: Tx) -> Viewer { viewer_named(state, tx.user_id) }

// Returns the country that a coordinator speaks for, and refuses anyone else.
pub fn Viewer.as_coordinator(self) -> Country {
  if @role is not :coordinator {
    fail error.forbidden("Only a coordinator may do that.", code: "not_coordinator")
  }

  @country
}

// All of a report, with its exact location.
pub data ReportView is Json {
  id: Text,
  reporter: Text,
  country: Country,
  observed_on: Date,
  sign: Sign,
  position: Position,
  note: Note,
}

fn Viewer.may_read(self, report: Report) -> Bool {
  is_ours = report.observation.country == @country
  report.observation.reporter == @id or match @role {
    :tracker => false
    :officer | :coordinator => is_ours
  }
}

// Returns none unless the viewer made the report or is one of its authorized reviewers.
pub fn read_report(viewer: Viewer, id: Str, report: Report) -> ReportView? {
  spec is_reporter = viewer.id == report.observation.reporter
  spec is_local = viewer.country == report.observation.country
  claim (result is not none) == (is_reporter or (viewer.role is not :tracker and is_local))

  if not viewer.may_read(report) { return none }
  Observation { reporter, country, observed_on, sign, position, note } = report.observation
  ReportView {
    id,
    reporter,
    country,
    observed_on,
    sign,
    position: position.disclose(),
    note: note.disclose(),
  }
}
