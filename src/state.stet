// The stored data, and the rules that every change to it has to follow.
import server/saved_state { Tx }
import server/store
import ./people { Appointment }

// The admin's role in server/members. Everyone else has role 0 there.
pub const admin_role = 1

pub type State {
  pub appointments: store.Table<Text, Appointment> = store.Table(),  // by member
}

pub State is store.Tables

pub const database = saved_state.Database<State>.new()

pub State is saved_state.Stored {
  keeps_members = true

  fn rules(before: State, after: State, edit tx: Tx) {
    // A new table won't compile until it's listed here.
    State { appointments } = after

    by_admin = appointments.all_changes(before.appointments, (_, _, _) => tx.role >= admin_role)
    tx.guard_rule("only the admin appoints and dismisses", by_admin)
  }
}
