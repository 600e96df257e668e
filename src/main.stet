// Walks customers' databases through replacing a column. NOTES.md lists what must always hold.
import cores
import settings
import system
import server/config
import server/http
import server/saved_state
import server/slots
import ./access
import ./agents
import ./instances
import ./migrations
import ./state { database }
import ./status
import ./tenants
import ./upgrade

fn add_routes(edit router: http.Router<Text>) {
  agents.add_routes(edit router)
  instances.add_routes(edit router)
  migrations.add_routes(edit router)
  status.add_routes(edit router)
  tenants.add_routes(edit router)
  router.health("/healthz", () => true)
}

// HOSTS lists the names that the server answers to, and DATA is the folder for its data.
fn main() {
  system.private_file_modes()  // so that this machine's other users can't read what it saves
  host = settings.host("HOST") else "127.0.0.1"
  port = settings.port("PORT") else 8080
  http_config = http.Config { max_body: 65_536, cpu: 1s, staff_role: access.engineer_role }
  credentials = access.Credentials.from_env()

  // Check the settings first, since opening the data may upgrade it, and that can't be undone.
  http_config.validate(host)
  with saved_state.Store = database.open(), slots.Slots = slots.SlotTable.new() {
    upgrade.run_once()
    cores.each(config.core_count(port), _ => {
      http.serve(
        host,
        port,
        http_config,
        request => access.sign_in(credentials, request),
        http.coded_errors,
        add_routes,
        store: database.upkeep(),
      )
    })
  }
}
