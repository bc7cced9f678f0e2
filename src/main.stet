// A service that groups countries into shared printed leaflets for a medical device. NOTES.md lists
// the rules that must always hold, and README.md says what checks each of them.

import cores
import settings
import system
import server/auth
import server/config
import server/http
import server/members
import server/private_rows
import server/saved_state
import ./access
import ./device_key
import ./limits
import ./privacy
import ./routes/accounts
import ./routes/devices
import ./routes/distributing
import ./routes/leaflets
import ./routes/ordering
import ./routes/planning
import ./routes/releasing
import ./routes/warehouse
import ./routes/writing
import ./state { database }
import ./upgrade

// A device's rows can only be read for a member of its team. That takes this claim and those on the
// first two functions that it names. The rules and the upgrade read rows too, but send nothing from
// them.
claim never uses private_rows.read_as except [
  access.viewer_for,
  access.editor_for,
  access.viewer_for_upgrade,
  state.State.rules,
]

claim never uses access.viewer_for_upgrade except [upgrade.run]

fn add_routes(edit router: http.Router<Text>) {
  accounts.add_routes(edit router)
  devices.add_routes(edit router)
  writing.add_routes(edit router)
  planning.add_routes(edit router)
  releasing.add_routes(edit router)
  leaflets.add_routes(edit router)
  warehouse.add_routes(edit router)
  ordering.add_routes(edit router)
  distributing.add_routes(edit router)
  router.health("/healthz", () => true)
}

fn sign_in(request: http.SignInRequest) -> auth.SignIn<Text> {
  members.identify_caller(request, database.members())
}

// HOSTS lists the names that the server answers to, DATA is the folder for its data, and DEVICE_KEY
// is what it takes to make a device.
fn main() {
  system.private_file_modes()  // so that this machine's other users can't read what it saves
  host = settings.host("HOST") else "127.0.0.1"
  port = settings.port("PORT") else 8080
  key = device_key.from_settings()

  http_config = http.Config { max_body: limits.body_bytes, logged_params: ["device"] }

  // Check the settings first, since opening the data may upgrade it, and that can't be undone.
  http_config.validate(host)
  with saved_state.Store = database.open(), settings.Given = settings.give(key) {
    upgrade.run()

    // Up to four cores serve requests. They share what's provided above, and each has its own
    // copy of anything that's created inside this call.
    cores.each(config.core_count(port), _ => {
      http.serve(
        host,
        port,
        http_config,
        sign_in,
        http.coded_errors,
        add_routes,
        store: database.upkeep(),
      )
    })
  }
}
