import keys
import tasks
import server/scenarios
import ./scene {
  Bill, added, admin, attach, close, east, estimate, receive, reopen, ten_anvils, transfer, west,
  with_catalog,
}

with scenarios, Keys, keys.KeyChecks = scene.secrets()

fn is_final_at(warehouse_id: Int) -> Bool {
  admin().get("/stock/costs?warehouse_id={warehouse_id}").json_at("items.0.is_final") == "true"
}

test "a shipment can't be closed while it waits for a real bill" {
  with_catalog(() => {
    id = receive("S-1", [ten_anvils])
    _ = added(estimate(200, [id]))
    expect close(id).text_at("code") == "still_estimated" and not is_final_at(east)
    expect admin().get("/shipments/{id}/costs").json_at("awaited_bills") == `["freight"]`
    expect admin().get("/shipments?is_closed=false").int_at("items.size") == 1

    _ = added(attach(Bill { amount_cents: 300, shipment_ids: [id] }))
    expect close(id).status() == 204 and is_final_at(east)
    costs = admin().get("/shipments/{id}/costs")
    expect costs.int_at("lines.0.estimated_cost_cents") == 1200
    expect costs.int_at("lines.0.cost_cents") == 1300
    expect admin().get("/shipments?is_closed=false").int_at("items.size") == 0
    expect close(99).status() == 404
  })
}

test "a closed shipment takes no bill until it's reopened" {
  with_catalog(() => {
    id = receive("S-1", [ten_anvils])
    bill = Bill { amount_cents: 300, shipment_ids: [id] }
    expect close(id).status() == 204
    expect attach(bill).text_at("code") == "shipment_closed"
    expect reopen(id).status() == 204 and not is_final_at(east)
    _ = added(attach(bill))
  })
}

test "a cost isn't final while it has units from an open shipment, however they came" {
  with_catalog(() => {
    (first, second) = (receive("S-1", [ten_anvils]), receive("S-2", [ten_anvils], to: west))
    expect close(second).status() == 204 and is_final_at(west)
    _ = added(transfer(1, east, west))
    expect not is_final_at(west)
    expect close(first).status() == 204 and is_final_at(west)
  })
}

test "when an estimate races with its shipment being closed, only one of them gets through" {
  with_catalog(() => {
    id = receive("S-1", [ten_anvils])
    replies = tasks.map_index(2, i => if i == 0 { close(id) } else { estimate(5, [id]) })
    statuses = replies.map(reply => reply.status())
    expect statuses == [204, 409] or statuses == [409, 201]
  })
}
