// The stored data, and the rules that every change to it has to follow.
import error
import server/saved_state { Tx }
import server/store
import ./people { Appointment }
import ./season { Season }

// The admin's role in server/members. Everyone else has role 0 there.
pub const admin_role = 1

pub type State {
  pub appointments: store.Table<Text, Appointment> = store.Table(),  // by member
  pub seasons: store.Table<Text, Season> = store.Table(),
}

pub State is store.Tables

pub const database = saved_state.Database<State>.new()

pub fn State.season(self, id: Str) -> Season { error.found(@seasons.get(id)) }

pub State is saved_state.Stored {
  keeps_members = true

  fn rules(before: State, after: State, edit tx: Tx) {
    // A new table won't compile until it's listed here.
    State { appointments, seasons } = after

    by_admin = appointments.all_changes(before.appointments, (_, _, _) => tx.role >= admin_role)
    tx.guard_rule("only the admin appoints and dismisses", by_admin)

    plans_are_fixed = seasons.all_changes(before.seasons, (_, was, now) => match was {
      some(season) => now?.plan == season.plan
      none => before.appointments.get(tx.user_id)?.role == :coordinator
    })

    kept_plans =
      tx.keeps_rule("a coordinator opens a season, and its plan is fixed", plans_are_fixed)
    proved require kept_plans
  }
}
