// The admin's account, whose name and password come from the settings.
import error
import settings
import server/account
import server/members { PasswordHash }
import server/rules
import server/saved_state { Tx }
import ./state { admin_role, database }

pub type AdminSettings { name: Text, password: settings.Secret }

// Returns none if neither is set.
pub fn read_settings() -> AdminSettings? {
  (name, password) = match (settings.text("ADMIN_NAME"), settings.secret("ADMIN_PASSWORD")) {
    (none, none) => return none
    (none, some(_)) => fail settings.invalid("ADMIN_NAME", "has to be set, since the password is")
    (some(_), none) => fail settings.invalid("ADMIN_PASSWORD", "has to be set, since the name is")
    (some(name), some(password)) => (name, password)
  }

  // This refuses a bad password before the data is opened, which `members.hash_password` can't.
  _ = account.hash_env_password("ADMIN_PASSWORD", account.PasswordRules {})
  AdminSettings { name: copy Str(name), password }
}

// Makes these the only way to log in as an admin, and ends every admin's sessions.
pub fn AdminSettings.apply(self) {
  password = members.hash_password(@password.expose(), database)
  database.change(rules.no_caller(), (_, tx) => {
    tx.allow_when_full()
    replace_admins(edit tx, @name, password)
  }) catch error.Error { code: "bad_name", .. } {
    fail settings.invalid("ADMIN_NAME", "isn't a name that an account may have")
  }
}

// Earlier versions could add several admins. The evidence may name any of them, so the spare ones
// are kept, without a password.
fn replace_admins(edit tx: Tx, name: Str, password: PasswordHash) {
  named = tx.members.by_name(name)
  if named is some(member) and member.role < admin_role {
    fail settings.invalid("ADMIN_NAME", "is an ordinary account's name")
  }

  permission = members.allowed_by_app()
  admins = tx.members.list().items.filter(member => member.role >= admin_role)
  for admin in admins {
    members.set_password(edit tx, admin.id, members.no_password(), permission, database)
  }

  id = named?.id
    else admins.first_where(admin => not admin.invited)?.id
    else members.add_account(edit tx, name, password, database).id
  members.set_name(edit tx, id, name, permission, database)
  members.set_password(edit tx, id, password, permission, database)
  members.set_role(edit tx, id, admin_role, permission, database)
}
