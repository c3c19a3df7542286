// The admin says who is a tracker, a field officer or a coordinator, and for which country.
import error
import json { Json }
import server/http { Request, Response, Staff }
import server/verbs { Verbs }
import /src/people { Appointment, Country, Role }
import /src/state { database }

pub fn add_routes(edit router: http.Router<Text>) {
  router.read("GET /appointments", list)

  // allow(mass-assignment): the admin is meant to set all of an appointment.
  router.write("PUT /appointments/:member", appoint)
  router.write("DELETE /appointments/:member", dismiss)
}

data Appointee is Json { member: Text, name: Text, role: Role, country: Country }
data Appointees is Json { appointments: List<Appointee> }

fn list(_: Staff<Text>, request: Request) -> Appointees {
  appointed = database.read(request, state => state.appointments.all().to_list())
  accounts = database.members()
  appointments = appointed.map(((member, Appointment { role, country })) => {
    account = accounts.get(member) else panic("accounts are never removed")
    Appointee { member, name: account.name, role, country }
  })

  Appointees { appointments }
}

fn appoint(
  admin: Staff<Text>,
  request: Request,
  member: Str,
  appointment: Appointment,
) -> Response {
  database.write(request, admin, (state, tx) => {
    _ = error.found(tx.members.get(member))
    state.appointments.put(member, appointment)
    tx.withhold_stored_responses(member)  // They may show what the new appointment doesn't allow.
    http.json_of(200, appointment)
  })
}

fn dismiss(admin: Staff<Text>, request: Request, member: Str) -> Response {
  database.write(request, admin, (state, tx) => {
    _ = error.found(state.appointments.get(member))
    state.appointments.remove(member)
    tx.withhold_stored_responses(member)
    http.empty(204)
  })
}
