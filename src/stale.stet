// A migration that changes how the books are costed lists the products that it affects. The server
// costs those afresh as it starts, before it answers anyone.
import server/db { Tx }
import ./access
import ./ledger

// Takes some products off that list, and returns false if there were none. A copy of the server
// that starts meanwhile waits for these, and so serves no stale cost.
pub fn recost_some(edit tx: Tx) -> Bool {
  ids = tx.all<Int>(
    "select product_id from {access.stale_products()} order by product_id limit 100 for update"
  )
  if ids.is_empty() { return false }

  ledger.recost_products(edit tx, ids)
  tx.execute("delete from {access.stale_products()} where product_id = any({ids})")
  true
}
