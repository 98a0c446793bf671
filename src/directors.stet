// Who the director is. Whoever starts the service decides that, and no route can change it.
import settings
import server/members
import server/rules
import ./state { database, director_role }

// Makes the account that DIRECTOR_NAME names, if it's new. If that's then a director's, every other
// director stops being one. Call this before serving, so that none of them is served meanwhile.
pub fn install_from_env() {
  members.add_admin_from_env("DIRECTOR_NAME", "DIRECTOR_PASSWORD", database, role: director_role)
  name = settings.text("DIRECTOR_NAME") else return
  accounts = database.members()
  named = accounts.by_name(name) else return
  replaced = accounts.list().items.filter(it => it.role >= director_role and it.id != named.id)

  // An ordinary start saves nothing, so it works on a full disk.
  if named.role < director_role or replaced.is_empty() { return }
  database.change(rules.no_caller(), (_, tx) => {
    tx.allow_when_full()
    for former in replaced {
      members.set_role(edit tx, former.id, 0, members.allowed_by_app(), database)
    }
  })
}
