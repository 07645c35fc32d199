// A service that keeps every issued forecast and scores it against later sales. NOTES.md lists the
// rules that must always hold, and README.md says what checks each.
import cores
import settings
import system
import server/config
import server/http
import server/saved_state
import server/saved_state_disk
import ./access
import ./accounts
import ./catalog
import ./clock
import ./deadlines
import ./forecasts
import ./orders
import ./sales
import ./scoreboard
import ./state { database }
import ./withdrawals

fn add_routes(edit router: http.Router<Text>) {
  accounts.add_routes(edit router)
  catalog.add_routes(edit router)
  clock.add_routes(edit router)
  deadlines.add_routes(edit router)
  forecasts.add_routes(edit router)
  orders.add_routes(edit router)
  sales.add_routes(edit router)
  scoreboard.add_routes(edit router)
  withdrawals.add_routes(edit router)
  router.health("/healthz", () => true)
}

fn main() {
  system.private_file_modes()  // so that this machine's other users can't read what it saves
  host = settings.host("HOST") else "127.0.0.1"
  port = settings.port("PORT") else 8080
  admin_key = access.read_admin_key()
  http_config = http.Config { max_body: 65_536, logged_params: ["id"] }

  // Check the settings first, since opening the data may upgrade it, and that can't be undone.
  http_config.validate(host)
  with saved_state.Store = saved_state_disk.open(database) {
    cores.each(config.core_count(port), _ => {
      http.serve(
        host,
        port,
        http_config,
        request => access.sign_in(admin_key, request),
        http.coded_errors,
        add_routes,
        store: database.upkeep(),
      )
    })
  }
}
