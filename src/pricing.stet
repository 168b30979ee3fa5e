// Reads the charges on shipments and their lines, from which allocation.stet works out their costs.
import sql { Row }
import server/db { Tx }
import ./access
import ./allocation { Charge }
import ./average { Amount, Cost }

data ShipmentCharge is Row { shipment_id: Int, charge: Charge }

// Each of these shipments' parts of its bills.
pub fn charges_on_shipments(edit tx: Tx, ids: [Int]) -> Map<Int, List<Charge>> {
  if ids.is_empty() { return Map() }

  var charges = Map.of(ids, id => (id, List<Charge>()))
  for found in tx.all<ShipmentCharge>("""
    select shipment_id, kind, is_estimate, is_partial, cents
    from (
      select shipment_id, bill_id, sum(cents)::bigint as cents from {access.shares()}
      where shipment_id = any({ids}) group by shipment_id, bill_id) as part
      join {access.bills()} on bill.id = part.bill_id
    """) {
    charges[found.shipment_id].push(found.charge)
  }

  charges
}

data LineCharge is Row { line_id: Int, charge: Charge }

// Each of these lines' shares of its bills.
fn charges_on_lines(edit tx: Tx, ids: [Int]) -> Map<Int, List<Charge>> {
  var charges = Map.of(ids, id => (id, List<Charge>()))
  for found in tx.all<LineCharge>("""
    select line_id, kind, is_estimate, is_partial, cents
    from {access.shares()} join {access.bills()} on bill.id = share.bill_id
    where line_id = any({ids})
    """) {
    charges[found.line_id].push(found.charge)
  }

  charges
}

// Prices the lines of one replay. It keeps the charges on each shipment that has needed weighing,
// so that their shares are added up only once. No bill can change them during the replay, since it
// would have to lock the same product.
pub type Pricer { weighed: Map<Int, List<Charge>> = Map() }

pub fn Pricer.new() -> Pricer { Pricer {} }

data Priced is Row { id: Int, shipment_id: Int, value_cents: Amount, is_closed: Bool }

pub fn Pricer.costs_of_lines(edit self, edit tx: Tx, line_ids: [Int]) -> Map<Int, Cost> {
  if line_ids.is_empty() { return Map() }

  charges = charges_on_lines(edit tx, line_ids)
  lines = tx.all<Priced>("""
    select line.id, shipment_id, value_cents, is_closed
    from {access.lines()} join {access.shipments()} on shipment.id = line.shipment_id
    where line.id = any({line_ids})
    """)
  unweighed = lines.filter(
    line => not @weighed.has(line.shipment_id) and allocation.needs_weighing(charges[line.id])
  )
  shipment_ids = Set.of(unweighed.map(line => line.shipment_id)).keys()
  for id, on_shipment in charges_on_shipments(edit tx, shipment_ids) { @weighed[id] = on_shipment }

  Map.of(lines, line => {
    own = charges[line.id]
    on_shipment = @weighed.get(line.shipment_id) else own
    (line.id, allocation.landed_cost(line.value_cents, own, on_shipment, line.is_closed))
  })
}
