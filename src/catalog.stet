// The warehouses that goods are kept in.
import error
import json { Json }
import sql { Row }
import server/db { Tx }
import server/http { Created, Staff }
import server/row_ids { Id }
import server/verbs { Verbs }
import ./access { Warehouses }

pub fn add_routes(edit router: http.Router<Text>) {
  router.change("POST /warehouses", add_warehouse)
}

type Name = Text where 1 <= it.char_count() <= 200

data NewWarehouse is Json { name: Name }
data Warehouse is Json, Row { id: Id<Warehouses>, name: Text }

fn add_warehouse(staff: Staff<Text>, edit tx: Tx, new: NewWarehouse) -> Created<Warehouse> {
  Created(
    tx.execute_one<Warehouse>("""
      insert into {access.warehouses_to_change(staff)} (name) values ({new.name})
      on conflict (name) do nothing returning *
      """)
      else fail error.conflict("another warehouse has that name", code: "name_taken")
  )
}
