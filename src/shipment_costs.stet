// What a shipment's lines cost, and which bills it awaits. A bookkeeper closes it when they're all
// in, which makes those costs final.
import error
import json { Json }
import sql { Row }
import server/db { Tx }
import server/http
import ./access { Bookkeeper, CostReader }
import ./allocation { Kind }
import ./ledger
import ./reads
import ./turns

pub fn add_routes(edit router: http.Router<Text>) {
  turns.change(edit router, "POST /shipments/:id/close", close_shipment)
  turns.change(edit router, "POST /shipments/:id/reopen", reopen_shipment)
  reads.query(edit router, "GET /shipments/:id/costs", show_costs)
}

fn close_shipment(bookkeeper: Bookkeeper, edit tx: Tx, id: Int) {
  set_closed(bookkeeper, edit tx, id, true)
  if awaited_bills(edit tx, id).first() is some(Awaited { kind, is_partly_billed }) {
    if is_partly_billed {
      fail error.conflict("its {kind} bills are all partial", code: "partly_billed")
    }

    fail error.conflict("its {kind} estimate has no real bill yet", code: "still_estimated")
  }

  ledger.recost_shipments(edit tx, [id])
}

fn reopen_shipment(bookkeeper: Bookkeeper, edit tx: Tx, id: Int) {
  set_closed(bookkeeper, edit tx, id, false)
  ledger.recost_shipments(edit tx, [id])
}

// The update also locks the shipment, so its bills stay as they are until the commit.
fn set_closed(bookkeeper: Bookkeeper, edit tx: Tx, id: Int, is_closed: Bool) {
  tx.must_change(
    "update {access.shipments_to_close(bookkeeper)} set is_closed = {is_closed} where id = {id}"
  )
}

data Awaited is Row { kind: Kind, is_partly_billed: Bool }

// The kinds of charge for which a shipment has nothing but an estimate or partial bills.
fn awaited_bills(edit tx: Tx, id: Int) -> List<Awaited> {
  tx.all<Awaited>("""
    select kind, bool_or(is_partial) as is_partly_billed
    from {access.shares()} join {access.bills()} on bill.id = share.bill_id
    where shipment_id = {id} group by kind having bool_and(is_estimate or is_partial) order by kind
    """)
}

data LineCost is Json, Row {
  line_id: Int,
  product_id: Int,
  quantity: Int,
  value_cents: Int,
  estimated_cost_cents: Int,
  cost_cents: Int,
}

data Costs is Json { is_closed: Bool, awaited_bills: List<Kind>, lines: List<LineCost> }

fn show_costs(_: CostReader, edit tx: Tx, id: Int) -> Costs {
  is_closed =
    error.found(tx.one<Bool>("select is_closed from {access.shipments()} where id = {id}"))
  lines = tx.all<LineCost>("""
    select line.id as line_id, line.product_id, line.quantity, line.value_cents,
      posting.estimated_cents as estimated_cost_cents, posting.current_cents as cost_cents
    from {access.lines()}
      join {access.movements()} on movement.line_id = line.id
      join {access.postings()} on posting.movement_id = movement.id
    where line.shipment_id = {id} order by line.id
    """)
  Costs { is_closed, awaited_bills: awaited_bills(edit tx, id).map(bill => bill.kind), lines }
}
