// True Cost of Imports: an HTTP service that spreads late bills over imported goods, and follows
// the added cost into warehouses and sales. Any number of copies can share the database.
// NOTES.md has the rules that must always hold, and README.md says what checks each of them.

import cores
import keys
import settings
import system
import server/config
import server/db { Db, Tx }
import server/http
import ./access { Role }
import ./accounts
import ./bills
import ./catalog
import ./database
import ./ledger
import ./margins
import ./periods
import ./sales
import ./shipment_costs
import ./shipments
import ./stale
import ./stock
import ./transfers

// In every route, bills and shares change only after the transaction has locked some shipments and
// found them open. That those are the right ones is left to the tests in races.tests.
claim before access.bills_to_change(_) inside db.change { shipments.lock_open returned _ }
claim before access.shares_to_change(_) inside db.change { shipments.lock_open returned _ }

// Likewise, postings change only after the transaction has locked some products.
claim before access.postings_to_change() inside db.change, stale.recost_some {
  ledger.lock_products returned _
}

// And movements change only after the transaction has found some day to be in no closed period.
claim before access.movements_to_change() inside db.change { periods.require_open returned _ }

// A late bill or a backdated entry replays all that has happened to its products since, and a
// report can add up every sale. The usual limit of 30 s would stop those at a million movements.
const long_history = http.Options { time_limit: 15m, cpu: 2s }

// A closing, or a past day's stock, can read every product in every warehouse, and there's no
// smaller request to send instead.
const whole_chain = http.Options { ..long_history, time_limit: 24h }

fn add_routes(edit router: http.Router<Text>) {
  accounts.add_routes(edit router)
  catalog.add_routes(edit router)
  router.with(long_history, group => {
    shipments.add_routes(edit group)
    transfers.add_routes(edit group)
    sales.add_routes(edit group)
    bills.add_routes(edit group)
    shipment_costs.add_routes(edit group)
    margins.add_routes(edit group)
  })

  router.with(whole_chain, group => {
    stock.add_routes(edit group)
    periods.add_routes(edit group)
  })

  router.health("/healthz", () => true)
}

// HOSTS lists the names that the server answers to, and DATABASE_URL names the database.
pub fn main() {
  system.private_file_modes()  // so that this machine's other users can't read what it saves
  host = settings.host("HOST") else "127.0.0.1"
  port = settings.port("PORT") else 8080
  admin_token = Keys.get("ADMIN_TOKEN") else fail config.invalid("ADMIN_TOKEN", "it isn't set")
  if not keys.has_min_size(admin_token, 16) {
    fail config.invalid("ADMIN_TOKEN", "it's under 16 bytes, so it could be guessed")
  }

  http_config = http.Config { max_body: 500_000, staff_role: Int(Role.admin) }

  // Check the settings first, since a migration can't be undone.
  http_config.validate(host)

  // Writes take turns by locking their shipments and then their products (ledger.stet). If they
  // were serializable instead, a bill that replays a long history could keep losing to new sales.
  var opened = db.open_from_settings(db.all_read_committed(), db.plain_of<database.Migrations>)
  access.allow_functions()
  opened.migrate<database.Migrations>()
  with Db = opened {
    while db.transaction(tx => stale.recost_some(edit tx)) {}
  }

  // Up to four cores serve requests. They share what's created above, and the database's
  // connections. Each has its own copy of anything that's created inside this call
  // (`stet doc SERVICE.cores`).
  cores.each(config.core_count(port), _ => {
    with Db = opened {
      http.serve(
        host,
        port,
        http_config,
        request => access.sign_in(request, admin_token),
        http.json_errors,
        add_routes,
      )
    }
  })
}
