// A service that moves citizens into earlier appointments as time opens. NOTES.md lists the rules
// that must always hold, and README.md says what checks each of them.
import cores
import settings
import system
import server/auth
import server/config
import server/http
import server/members
import server/private_rows
import server/saved_state
import server/saved_state_disk
import ./access
import ./accounts
import ./agenda
import ./bookings
import ./chains
import ./closures
import ./codes
import ./contact_routes
import ./corrections
import ./hours
import ./mailer
import ./notices
import ./offices
import ./requests
import ./retention
import ./roles { admin_role, clerk_role }
import ./seen
import ./state { database }
import ./work

// A household's saved names are only read for the citizen who gave them, or for a clerk.
claim never uses private_rows.read_as except [access.own_names, access.names_for_clerk]

// Nothing is mailed but codes and notices.
claim never uses mailer.send except [codes.mail_code, notices.send]

fn add_routes(edit router: http.Router<Text>) {
  accounts.add_routes(edit router)
  contact_routes.add_routes(edit router)
  offices.add_routes(edit router)
  hours.add_routes(edit router)
  closures.add_routes(edit router)
  bookings.add_routes(edit router)
  requests.add_routes(edit router)
  seen.add_routes(edit router)
  agenda.add_routes(edit router)
  chains.add_routes(edit router)
  codes.add_jobs(edit router)
  work.add_jobs(edit router)
  notices.add_jobs(edit router)
  corrections.add_jobs(edit router)
  retention.add_jobs(edit router)
  router.health("/healthz", () => true)
}

fn sign_in(request: http.SignInRequest) -> auth.SignIn<Text> {
  members.identify_caller(request, database.members())
}

pub fn main() {
  system.private_file_modes()  // so that this machine's other users can't read what it saves
  host = settings.host("HOST") else "127.0.0.1"
  port = settings.port("PORT") else 8080
  http_config = http.Config {
    max_body: 65_536,
    staff_role: clerk_role,
    calls_per_tenant: 16,
    logged_params: ["office", "counter", "id"],
  }

  // Check the settings first, since opening the data may upgrade it, and that can't be undone.
  http_config.validate(host)
  with settings.Given = settings.give(mailer.from_settings()),
      saved_state.Store = saved_state_disk.open(database) {
    members.add_admin_from_env("ADMIN_NAME", "ADMIN_PASSWORD", database, role: admin_role)
    cores.each(config.core_count(port), _ => {
      http.serve(
        host,
        port,
        http_config,
        sign_in,
        http.coded_errors,
        add_routes,
        store: database.upkeep(),
      )
    })
  }
}
