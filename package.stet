stet 55 sha384:26ddffcae810c9e652173bd82c143449b901fbec22662ef3d37be99e9c436ea6b13803723d2f2c6d0cbd96cded67af8a

// All that this program may access. If its code needs more, stet check says what to add.
limits src/main.stet
  may listen on ($HOST or 127.0.0.1):($PORT or 8080)
  may connect to $DATABASE_URL

  // One file says which rows a statement can reach. Plain SQL can reach any (stet doc POSTGRES).
  only src/access may use server/tables
  only src/shipments may use src/access.shipments_to_lock
  only src/ledger may use src/access.products_to_lock, src/access.movements_to_change
  only src/replay may use src/access.products_to_mark, src/access.postings_to_change
  only src/stale may use src/access.stale_products
  nobody may use db.unchecked

  // A replay goes through src/ledger, which first locks its products.
  only src/ledger may use src/replay.stet

  // A change to the books goes through src/turns, so that it holds no connection while it waits.
  only src/accounts, src/catalog may use server/verbs.Verbs.change

  // A GET goes through src/reads, so that it refuses a filter that it doesn't know.
  nobody may use server/verbs.Verbs.read, server/verbs.Verbs.query
