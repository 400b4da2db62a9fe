// A bakery's allergen service, on Postgres. Any number of copies can share the database. NOTES.md
// lists the rules that must always hold, and README.md says what checks each of them.

import cores
import keys
import settings
import system
import server/config
import server/db { Db, Tx }
import server/http
import ./access { Role }
import ./accounts
import ./batch_pages
import ./batch_steps
import ./batches
import ./branches
import ./components
import ./database
import ./equipment
import ./ingredients
import ./products
import ./retractions
import ./search

// No route saves a step without its days, which Postgres compares with its batch's.
claim never uses access.editable_steps except [batch_steps.save]

// Nor does any save a use without adding its day to its component's.
claim never uses access.editable_uses except [components.Uses.save]

// Every declaration is saved by the one handler, which checks its date and what it drops.
claim never uses access.editable_declarations except [ingredients.declare]

fn add_routes(edit router: http.Router<Text>) {
  branches.add_routes(edit router)
  accounts.add_routes(edit router)
  ingredients.add_routes(edit router)
  equipment.add_routes(edit router)
  products.add_routes(edit router)
  batch_pages.add_routes(edit router)
  batches.add_routes(edit router)
  retractions.add_routes(edit router)
  search.add_routes(edit router)
  router.health("/healthz", () => true)
}

// HOSTS lists the names that the server answers to, and DATABASE_URL names the database.
fn main() {
  system.private_file_modes()  // so that this machine's other users can't read what it saves
  host = settings.host("HOST") else "127.0.0.1"
  port = settings.port("PORT") else 8080
  admin_token = Keys.get("ADMIN_TOKEN") else fail config.invalid("ADMIN_TOKEN", "it isn't set")
  if not keys.has_min_size(admin_token, 16) {
    fail config.invalid("ADMIN_TOKEN", "it's under 16 bytes, so it could be guessed")
  }

  http_config = http.Config { max_body: 65_536, staff_role: Int(Role.manager) }

  // Check the settings first, since a migration can't be undone.
  http_config.validate(host)

  // Transactions behave as if they ran one at a time, across all copies of the server. So what a
  // handler has checked is still true when it commits.
  var opened = db.open_from_settings(db.all_serializable())
  opened.idle_transaction_timeout = 60s  // A search may compute for that long between statements.
  opened.migrate<database.Migrations>()

  // Up to four cores serve requests. They share what's created above, and the database's
  // connections. Each has its own copy of anything that's created inside this call.
  cores.each(config.core_count(port), _ => {
    with Db = opened {
      http.serve(
        host,
        port,
        http_config,
        request => access.sign_in(request, admin_token),
        http.json_errors,
        add_routes,
      )
    }
  })
}
