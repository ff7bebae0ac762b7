// The exchange's server. Any number of copies can share the database.
//
// What everything builds on:
// - database.stet has the tables, and access.stet says who may reach which rows.
// - lists.stet pages the lists, and refuses a query parameter that one doesn't have.
// - stored_lines.stet loads whole lines, for the routes that answer from them.
// - spelling.stet says which typed texts are blank, and which two are one name.
// - plant.stet and request.stet each have one record, and how it may change.
//
// Each module that `add_routes` names has one group of routes:
// - households.stet and members.stet keep the directory.
// - new_plants.stet records plants, plant_changes.stet edits them, and corrections.stet changes
//   their origins. plant_checks.stet has what those three share, and plants.stet reads plants.
// - requests.stet follows a request for a piece, and identifications.stet has what experts say.
// - lines.stet, offer_routes.stet and new_keepers.stet send the answers below.
//
// The answers about lines are pure functions, with their claims:
// - lineage.stet finds a plant's copies.
// - safety.stet says who keeps a line and who is rescuing it, and line_names.stet what it's called.
// - reports.stet puts those answers together, and plant_views.stet shows them with each plant.
// - offers.stet chooses the copies to offer for a lost plant.
// - successors.stet says which piece has made a loss good.
// - suggestions.stet chooses new keepers for a line at risk.

import cores
import keys
import settings
import system
import server/config
import server/db { Db, Tx }
import server/http
import ./access
import ./corrections
import ./database
import ./households
import ./identifications
import ./lines
import ./members
import ./new_keepers
import ./new_plants
import ./offer_routes
import ./plant_changes
import ./plants
import ./requests

fn add_routes(edit router: http.Router<access.Bearer>) {
  households.add_routes(edit router)
  members.add_routes(edit router)
  new_plants.add_routes(edit router)
  plants.add_routes(edit router)
  plant_changes.add_routes(edit router)
  corrections.add_routes(edit router)
  offer_routes.add_routes(edit router)
  requests.add_routes(edit router)
  lines.add_routes(edit router)
  identifications.add_routes(edit router)
  new_keepers.add_routes(edit router)
  router.health("/healthz", () => true)
}

// HOSTS lists the names that the server answers to, and DATABASE_URL names the database.
pub fn main() {
  system.private_file_modes()  // so that this machine's other users can't read what it saves
  host = settings.host("HOST") else "127.0.0.1"
  port = settings.port("PORT") else 8080
  organizer_token =
    Keys.get("ORGANIZER_TOKEN") else fail config.invalid("ORGANIZER_TOKEN", "it isn't set")
  if not keys.has_min_size(organizer_token, 16) {
    fail config.invalid("ORGANIZER_TOKEN", "it's under 16 bytes, so it could be guessed")
  }

  // A read loads whole lines, and these limits leave room for one of 100,000 plants.
  http_config = http.Config {
    max_body: 65_536,
    cpu: 10s,
    memory: 512 << 20,
    staff_role: access.organizer_role,
  }

  // Check the settings first, since a migration can't be undone.
  http_config.validate(host)

  // Transactions behave as if they ran one at a time, across all copies of the server. So what a
  // handler has checked is still true when it commits.
  var opened = db.open_from_settings(db.all_serializable())
  opened.migrate<database.Migrations>()

  // Up to four cores serve requests. They share what's created above, and the database's
  // connections. Each has its own copy of anything that's created inside this call.
  cores.each(config.core_count(port), _ => {
    with Db = opened {
      http.serve(
        host,
        port,
        http_config,
        request => access.sign_in(request, organizer_token),
        http.json_errors,
        add_routes,
      )
    }
  })
}
