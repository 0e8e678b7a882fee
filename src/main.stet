// The Scan Rate Study Archive, an API on Postgres. Any number of copies can share the database.
// NOTES.md has the rules that must always hold, and README.md says what checks each.

import cores
import keys
import serving
import settings
import system
import uuid
import server/config
import server/db { Db }
import server/http
import ./access { Bearer }
import ./blanks
import ./database
import ./fitting
import ./groups
import ./members
import ./peak_finding
import ./search
import ./setups
import ./studies
import ./sweeps

fn add_routes(edit router: http.Router<Bearer>) {
  groups.add_routes(edit router)
  members.add_routes(edit router)
  studies.add_routes(edit router)
  search.add_routes(edit router)
  sweeps.add_routes(edit router)
  setups.add_routes(edit router)
  blanks.add_routes(edit router)
  router.background(peak_finding.run)
  router.background(fitting.run)
  router.health("/healthz", () => true)
}

// The id that a 5xx would otherwise have is a count of every group's requests.
fn use_random_request_id() {
  id = "{uuid.v4(Random.bytes(16))}"
  serving.set_request_id(id)
  http.add_response_header("x-request-id", id)
}

// HOSTS lists the names that the server answers to, and DATABASE_URL names the database.
fn main() {
  system.private_file_modes()  // so that this machine's other users can't read what it saves
  host = settings.host("HOST") else "127.0.0.1"
  port = settings.port("PORT") else 8080
  admin_token = Keys.get("ADMIN_TOKEN") else fail config.invalid("ADMIN_TOKEN", "it isn't set")
  if not keys.has_min_size(admin_token, 16) {
    fail config.invalid("ADMIN_TOKEN", "it's under 16 bytes, so it could be guessed")
  }

  http_config = http.Config { max_body: 65_536, staff_role: access.admin_rank }

  // Check the settings first, since a migration can't be undone.
  http_config.validate(host)

  // Each write to a group's studies first locks the group, as access.stet admits it.
  var opened = db.open_from_settings(db.all_read_committed())
  opened.migrate<database.Migrations>()

  cores.each(config.core_count(port), _ => {
    with Db = opened {
      http.serve(host, port, http_config, request => {
        use_random_request_id()
        access.sign_in(request, admin_token)
      }, http.json_errors, add_routes)
    }
  })
}
