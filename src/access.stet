// Who may see and do what. Handlers don't test the caller themselves.
import error
import server/http
import server/saved_state { Tx }
import ./people { Country, Role }
import ./state { State }

// A caller who has an appointment.
pub check Viewer { pub readonly id: Text, role: Role, country: Country }

fn viewer_named(state: State, id: Str) -> Viewer {
  appointment = state.appointments.get(id)
    else fail error.forbidden("Ask the admin for an appointment.", code: "not_appointed")
  Viewer { id, role: appointment.role, country: appointment.country }
}

pub fn viewer_for(state: State, caller: http.SignedIn<Text>) -> Viewer {
  viewer_named(state, caller.id)
}

// Whoever a change is made for. Use this inside a change, so that the rules' proofs know it too.
pub fn writer_for(state: State, tx: Tx) -> Viewer { viewer_named(state, tx.user_id) }

// Returns the country that a coordinator speaks for, and refuses anyone else.
pub fn Viewer.as_coordinator(self) -> Country {
  if @role is not :coordinator {
    fail error.forbidden("Only a coordinator may do that.", code: "not_coordinator")
  }

  @country
}
