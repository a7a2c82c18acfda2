// The flue inspection certificate desk: an HTTP API on Postgres. Any number of copies can share the
// database. database.stet has the tables, and access.stet says who may do what. clearance.stet
// has the rule for a flue's standing, which history.stet stores. validity.stet has the rules for
// certificates, and carried.stet those for a suspension that follows an appliance to another flue.

import cores
import keys
import settings
import system
import zone
import server/config
import server/db { Db }
import server/http
import server/verbs
import ./access { Role }
import ./accounts
import ./appliances
import ./certificates
import ./chimneys
import ./database
import ./inspections
import ./moves
import ./qualifications
import ./repairs

// Only these read appliances and certificates for a manager, and each confirms whose the rows are.
// Give another the same claims before you list it here.
claim never uses access.connected_appliances except [
  appliances.list_appliances,
  appliances.show_appliance,
]

claim never uses access.certificates except [
  certificates.list_certificates,
  certificates.show_certificate,
]

// Only this writes certificates, so its claim covers every route.
claim never uses access.certificates_to_issue except [certificates.issue]

fn add_routes(edit router: http.Router<Text>) {
  // The library's `change` forgets a key after a day, so a later retry would be done again. Use
  // `writes.add`.
  claim before verbs.Verbs.change(_, _, _, key) { key is :ignored }

  accounts.add_routes(edit router)
  chimneys.add_routes(edit router)
  appliances.add_routes(edit router)
  moves.add_routes(edit router)
  qualifications.add_routes(edit router)
  inspections.add_routes(edit router)
  repairs.add_routes(edit router)
  certificates.add_routes(edit router)
  router.health("/healthz", () => true)
}

// HOSTS lists the names that the server answers to, and DATABASE_URL names the database.
fn main() {
  system.private_file_modes()  // so that this machine's other users can't read what it saves
  host = settings.host("HOST") else "127.0.0.1"
  port = settings.port("PORT") else 8080
  admin_token = Keys.get("ADMIN_TOKEN") else fail config.invalid("ADMIN_TOKEN", "it isn't set")
  if not keys.has_min_size(admin_token, 16) {
    fail config.invalid("ADMIN_TOKEN", "it's under 16 bytes, so it could be guessed")
  }

  // TZ decides which day a piece of work was done on.
  local_zone = zone.local(system.time_zone())

  // A body has room for the longest notes, even if every character is escaped.
  http_config = http.Config { max_body: 131_072, staff_role: Int(Role.admin) }

  // Check the settings first, since a migration can't be undone.
  http_config.validate(host)

  // Transactions behave as if they ran one at a time, across all copies of the server. So what a
  // handler has checked is still true when it commits.
  var opened = db.open_from_settings(db.all_serializable())
  opened.migrate<database.Migrations>()

  // Up to four cores serve requests. They share what's created above, and the database's
  // connections. Each has its own copy of anything that's created inside this call.
  cores.each(config.core_count(port), _ => {
    with Db = opened, settings.Given = settings.give(local_zone) {
      http.serve(
        host,
        port,
        http_config,
        request => access.sign_in(request, admin_token),
        http.json_errors,
        add_routes,
      )
    }
  })
}
