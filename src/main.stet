// A service that recognizes which position in a meeting room a spare device has filled, and
// translates the room's settings for it. NOTES.md lists what must always hold.

import cores
import settings
import system
import server/config
import server/http
import server/saved_state
import ./access
import ./device_routes
import ./model_routes
import ./position_routes
import ./review_routes
import ./room_routes
import ./stand_in_routes
import ./state { database }

fn add_routes(edit router: http.Router<Text>) {
  // Any route that's added later is for technicians too, unless it's named here.
  claim before http.Router.adds(_, route, _) {
    route.entry is :staff
      or route.text == "POST /devices/:serial/check-in" and route.entry is :credential
      or route.text == "GET /healthz"
  }

  model_routes.add_routes(edit router)
  stand_in_routes.add_routes(edit router)
  room_routes.add_routes(edit router)
  position_routes.add_routes(edit router)
  device_routes.add_routes(edit router)
  review_routes.add_routes(edit router)
  router.health("/healthz", () => true)
}

fn main() {
  system.private_file_modes()  // so that this machine's other users can't read what it saves
  host = settings.host("HOST") else "127.0.0.1"
  port = settings.port("PORT") else 8080
  tokens = access.tokens_from_env()
  http_config = http.Config { max_body: 2_000_000, staff_role: access.technician_role }

  // Check the settings first, since opening the data may upgrade it, and that can't be undone.
  http_config.validate(host)
  with saved_state.Store = database.open() {
    cores.each(config.core_count(port), _ => {
      http.serve(
        host,
        port,
        http_config,
        request => access.sign_in(tokens, request),
        http.coded_errors,
        add_routes,
        store: database.upkeep(),
      )
    })
  }
}
