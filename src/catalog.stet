// The warehouses, and the products that are kept in them. Neither is ever deleted.
import error
import json { Json }
import sql { Row }
import server/db { Page, Tx }
import server/http { Created, SignedIn }
import server/row_ids { Id }
import server/verbs { Verbs }
import ./access { Manager, Products, Receiver, Warehouses }
import ./inputs { Name, Paging }
import ./reads

pub fn add_routes(edit router: http.Router<Text>) {
  router.change("POST /warehouses", add_warehouse)
  reads.read(edit router, "GET /warehouses", list_warehouses)
  router.change("POST /products", add_product)
  reads.read(edit router, "GET /products", list_products)
}

data NewWarehouse is Json { name: Name }
data Warehouse is Json, Row { id: Id<Warehouses>, name: Text }

fn add_warehouse(manager: Manager, edit tx: Tx, new: NewWarehouse) -> Created<Warehouse> {
  Created(
    tx.execute_one<Warehouse>("""
      insert into {access.warehouses_to_change(manager)} (name) values ({new.name})
      on conflict (name) do nothing returning *
      """)
      else fail error.conflict("another warehouse has that name", code: "name_taken")
  )
}

fn list_warehouses(_: SignedIn<Text>, paging: Paging) -> Page<Warehouse> {
  db.page<Warehouse>(access.warehouses(), "id", paging.page())
}

data NewProduct is Json { sku: Name, name: Name }
data Product is Json, Row { id: Id<Products>, sku: Text, name: Text }

fn add_product(receiver: Receiver, edit tx: Tx, new: NewProduct) -> Created<Product> {
  Created(
    tx.execute_one<Product>("""
      insert into {access.products_to_change(receiver)} (sku, name) values ({new.sku}, {new.name})
      on conflict (sku) do nothing returning *
      """)
      else fail error.conflict("another product has that SKU", code: "sku_taken")
  )
}

data ProductFilter is http.Query { sku: Name? = none }

fn list_products(_: SignedIn<Text>, filter: ProductFilter, paging: Paging) -> Page<Product> {
  var rows = access.products()
  if filter.sku is some(sku) { rows = rows.where("sku = {sku}") }
  db.page<Product>(rows, "id", paging.page())
}

pub fn require_warehouse(edit tx: Tx, id: Int) {
  if tx.find<Warehouse>(access.warehouses(), id) is none {
    fail error.bad_request("there's no warehouse {id}", code: "unknown_warehouse")
  }
}

pub fn require_products(edit tx: Tx, ids: [Int]) {
  known = Set.of(tx.all<Int>("select id from {access.products()} where id = any({ids})"))
  if ids.first_where(id => not known.has(id)) is some(id) {
    fail error.bad_request("there's no product {id}", code: "unknown_product")
  }
}
