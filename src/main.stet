// A service that reviews businesses' text message templates. NOTES.md lists what must always hold,
// and README.md says how each of those rules is checked.
import cores
import settings
import system
import server/config
import server/http
import server/saved_state
import ./access { StaffTokens }
import ./gateway
import ./privacy
import ./reviews
import ./senders
import ./state { database }
import ./submissions

fn add_routes(edit router: http.Router<Text>) {
  senders.add_routes(edit router)
  submissions.add_routes(edit router)
  reviews.add_routes(edit router)
  gateway.add_routes(edit router)
  router.health("/healthz", () => true)
}

fn main() {
  system.private_file_modes()  // so that this machine's other users can't read what it saves
  host = settings.host("HOST") else "127.0.0.1"
  port = settings.port("PORT") else 8080
  staff = StaffTokens.from_env()
  http_config = http.Config { max_body: 65_536, logged_params: ["sender", "id"] }

  // Check the settings first, since opening the data may upgrade it, and that can't be undone.
  http_config.validate(host)
  with saved_state.Store = database.open() {
    cores.each(config.core_count(port), _ => {
      http.serve(
        host,
        port,
        http_config,
        request => access.sign_in(staff, request),
        http.coded_errors,
        add_routes,
        store: database.upkeep(),
      )
    })
  }
}
