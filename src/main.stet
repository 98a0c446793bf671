// The service through which an atelier's instructors follow their students' drawings, and pass
// them from stage to stage. NOTES.md lists the rules that must always hold.

import cores
import settings
import system
import server/auth
import server/config
import server/http
import server/members
import server/saved_state
import ./accounts
import ./critiques
import ./directors
import ./dossier
import ./drawings
import ./faults
import ./panel
import ./people
import ./privacy
import ./progress
import ./readiness
import ./references
import ./sheets
import ./state { database, director_role }
import ./syllabus
import ./waivers
import ./withdrawals

// privacy.stet covers just these handlers. Add a new one there before you list it here.
claim never uses saved_state.Database.read except [
  people.list_instructors,
  people.list_students,
  people.show_student,
  references.list_proportions,
  references.list_references,
  references.show_reference,
  syllabus.show,
  drawings.list,
  drawings.show,
  faults.list,
  critiques.list,
  progress.show,
  dossier.show,
  readiness.list,
]

// README.md says which routes ignore an idempotency key. Any other has to call `database.write`.
claim never uses saved_state.Database.change except [
  accounts.join,
  accounts.log_in,
  accounts.log_out,
  accounts.change_password,
  directors.install_from_env,
  sheets.note_older_first_numbers,
]

// No account that exists is ever given a role, so a director who's replaced can't become one again.
claim before members.set_role(_, _, role, _, _) { role == 0 }

fn add_routes(edit router: http.Router<Text>) {
  accounts.add_routes(edit router)
  people.add_routes(edit router)
  references.add_routes(edit router)
  syllabus.add_routes(edit router)
  drawings.add_routes(edit router)
  withdrawals.add_routes(edit router)
  faults.add_routes(edit router)
  critiques.add_routes(edit router)
  progress.add_routes(edit router)
  waivers.add_routes(edit router)
  dossier.add_routes(edit router)
  panel.add_routes(edit router)
  readiness.add_routes(edit router)
  router.health("/healthz", () => true)
}

fn sign_in(request: http.SignInRequest) -> auth.SignIn<Text> {
  members.identify_caller(request, database.members())
}

pub fn main() {
  system.private_file_modes()  // so that this machine's other users can't read what it saves
  host = settings.host("HOST") else "127.0.0.1"
  port = settings.port("PORT") else 8080
  http_config = http.Config { max_body: 65_536, logged_params: ["id"], staff_role: director_role }

  // Check the settings first, since opening the data may upgrade it, and that can't be undone.
  http_config.validate(host)
  with saved_state.Store = database.open() {
    directors.install_from_env()
    sheets.note_older_first_numbers()
    cores.each(config.core_count(port), _ => {
      http.serve(
        host,
        port,
        http_config,
        sign_in,
        http.coded_errors,
        add_routes,
        store: database.upkeep(),
      )
    })
  }
}
