// A service that builds booking curves from a reservation feed, and estimates the demand that went
// unseen while a fare was closed. NOTES.md lists the rules that must always hold, and README.md
// says what checks each of them.
import cores
import settings
import system
import server/config
import server/http
import server/saved_state
import server/saved_state_disk
import ./access
import ./api/curves
import ./api/demands
import ./api/feed
import ./api/flights
import ./api/forecasts
import ./api/groups
import ./api/paces
import ./api/pages
import ./state { database }

fn add_routes(edit router: http.Router<Text>) {
  flights.add_routes(edit router)
  feed.add_routes(edit router)
  groups.add_routes(edit router)
  curves.add_routes(edit router)
  paces.add_routes(edit router)
  demands.add_routes(edit router)
  forecasts.add_routes(edit router)
  pages.add_routes(edit router)
  router.health("/healthz", () => true)
}

fn main() {
  system.private_file_modes()  // so that this machine's other users can't read what it saves
  host = settings.host("HOST") else "127.0.0.1"
  port = settings.port("PORT") else 8080
  tokens = access.tokens_from_env()
  http_config = http.Config { max_body: 65_536, logged_params: ["id"] }

  // Check the settings first, since opening the data may upgrade it, and that can't be undone.
  http_config.validate(host)
  with saved_state.Store = saved_state_disk.open(database) {
    state.restore_booked_flights()
    cores.each(config.core_count(port), _ => {
      http.serve(
        host,
        port,
        http_config,
        request => tokens.sign_in(request),
        http.coded_errors,
        add_routes,
        store: database.upkeep(),
      )
    })
  }
}
