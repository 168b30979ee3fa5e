// Races two changes to the same goods, in each order that the simulation finds. Whichever wins, the
// books have to be just as if the two had come one after the other.
import keys
import server/scenarios { Reply }
import ./scene {
  Bill, Goods, added, admin, at_once, attach, east, first_sale, receive, stock_at, west,
}

with scenarios, Keys, keys.KeyChecks = scene.secrets()

const anvils = Goods { quantity: 10, value_cents: 1000, weight_grams: 10 }

// Shipment 1 is in the east and 2 in the west, where half of it has been sold. 2 has a freight
// estimate of 100, and bill 2 is its real one, of 200.
fn with_two_shipments(scene_body: fn()) {
  scene.with_catalog(() => {
    _ = receive("S-1", [anvils])
    _ = receive("S-2", [anvils], to: west)
    _ = added(scene.sell(5, 900, from: west))
    _ = added(scene.estimate(100, [2]))
    _ = added(attach(Bill { amount_cents: 200, shipment_ids: [2] }))
    scene_body()
  })
}

type Change =
  | bill_both
  | second_freight_bill
  | partial_handling_bill(cents: Int)
  | handling_estimate
  | correct_first
  | first_arrives(to: Int, day: Int)
  | close_first
  | delete_first
  | delete_freight_bill
  | close_second
  | move_to_west

fn send(change: Change) -> Reply {
  match change {
    :bill_both => attach(Bill { kind: "handling", amount_cents: 800, shipment_ids: [2, 1] })
    :second_freight_bill => attach(Bill { amount_cents: 60, reference: "F-2", shipment_ids: [2] })
    :partial_handling_bill(amount_cents) =>
      attach(Bill { is_partial: true, kind: "handling", amount_cents, shipment_ids: [2] })
    :handling_estimate => scene.estimate(80, [2], "handling")
    :correct_first =>
      scene.correct(1, 1, Goods { quantity: 8, value_cents: 2000, weight_grams: 30 })
    :first_arrives(to, day) => scene.correct_arrival(1, scene.january(day), to)
    :close_first => scene.close(1)
    :delete_first => admin().delete("/shipments/1")
    :delete_freight_bill => admin().delete("/bills/2")
    :close_second => scene.close(2)
    :move_to_west => scene.transfer(5, east, west)
  }
}

// The two statuses, and the cost of what's in the east, in the west and sold.
data Outcome { statuses: List<Int>, cents: (Int, Int, Int) }

fn ended(first: Int, second: Int, cents: (Int, Int, Int)) -> Outcome {
  Outcome { statuses: [first, second], cents }
}

fn race(first: Change, second: Change, allowed: [Outcome]) {
  changes = [first, second]
  with_two_shipments(() => {
    statuses = at_once(2, i => send(changes[i])).map(reply => reply.status())
    sold = first_sale("cost_cents")
    expect allowed.has(Outcome { statuses, cents: (stock_at(east).1, stock_at(west).1, sold) })
  })
}

test "a bill that races with a line's correction is divided by the line that stays" {
  set_time_limit(5m)
  race(:bill_both, :correct_first, [
    ended(201, 409, (1400, 800, 800)),
    ended(201, 200, (2600, 700, 700)),
  ])
}

test "of a bill and its shipment's deletion, only one gets through" {
  set_time_limit(5m)
  race(:bill_both, :delete_first, [
    ended(201, 409, (1400, 800, 800)),
    ended(400, 204, (0, 600, 600)),
  ])
}

test "a bill that races with another's deletion still replaces the estimate" {
  set_time_limit(5m)
  race(:second_freight_bill, :delete_freight_bill, [ended(201, 204, (1000, 530, 530))])
}

test "a bill that's deleted twice at once goes once" {
  set_time_limit(5m)
  cents = (1000, 550, 550)
  race(:delete_freight_bill, :delete_freight_bill, [ended(204, 404, cents), ended(404, 204, cents)])
}

test "a shipment isn't closed while the deletion of its bill brings an estimate back" {
  set_time_limit(5m)
  race(:close_second, :delete_freight_bill, [
    ended(204, 409, (1000, 600, 600)),
    ended(409, 204, (1000, 550, 550)),
  ])
}

test "of a partial bill and an estimate that come at once, just the larger counts" {
  set_time_limit(5m)
  (cents, half) = each((20, 640), (100, 650))
  race(:partial_handling_bill(cents), :handling_estimate, [ended(201, 201, (1000, half, half))])
}

test "of a partial bill and its shipment's closing, only one gets through" {
  set_time_limit(5m)
  race(:partial_handling_bill(20), :close_second, [
    ended(201, 409, (1000, 610, 610)),
    ended(409, 204, (1000, 600, 600)),
  ])
}

test "a backdated transfer that races with a correction carries the corrected cost" {
  set_time_limit(5m)
  race(:move_to_west, :correct_first, [ended(201, 200, (750, 1633, 817))])
}

test "a bill that races with a shipment's move ends up where the goods do" {
  set_time_limit(5m)
  race(:first_arrives(west, 1), :bill_both, [ended(200, 201, (0, 2250, 750))])
}

test "of a shipment's move and a transfer that needs its units, only one gets through" {
  set_time_limit(5m)
  race(:first_arrives(west, 1), :move_to_west, [
    ended(200, 409, (0, 1650, 550)),
    ended(409, 201, (500, 1133, 567)),
  ])
}

test "of two moves of one shipment, the first leaves nothing behind" {
  set_time_limit(5m)
  race(:first_arrives(west, 5), :first_arrives(east, 25), [
    ended(200, 200, (0, 1650, 550)),
    ended(200, 200, (1000, 600, 600)),
  ])
}

test "a shipment isn't moved once it has been closed" {
  set_time_limit(5m)
  race(:first_arrives(west, 1), :close_first, [
    ended(200, 204, (0, 1650, 550)),
    ended(409, 204, (1000, 600, 600)),
  ])
}

test "a shipment that's deleted as it's moved is in neither warehouse" {
  set_time_limit(5m)
  cents = (0, 600, 600)
  race(:first_arrives(west, 1), :delete_first, [ended(200, 204, cents), ended(404, 204, cents)])
}
