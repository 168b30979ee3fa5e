// Managers see what each sale and each product earned: as estimated, as it stands, and in the end.
import format
import json { Json }
import sql { Row }
import time { Date }
import server/db { Page }
import server/http
import ./access { Manager }
import ./average { Amount }
import ./inputs { Day, Paging }
import ./reads

pub fn add_routes(edit router: http.Router<Text>) {
  reads.read(edit router, "GET /margins/sales", list_sales)
  reads.read(edit router, "GET /margins/products", list_products)
}

// One sale, or the total of several.
data Sold is Row {
  quantity: Int,
  revenue_cents: Amount,
  estimated_cost_cents: Amount,
  cost_cents: Amount,
  is_final: Bool,
}

data Margins {
  quantity: Int,
  revenue_cents: Int,
  estimated_cost_cents: Int,
  cost_cents: Int,
  estimated_margin_cents: Int,
  margin_cents: Int,
  final_margin_cents: Int?,
  is_loss: Bool,
  is_unexpected_loss: Bool,  // The estimates showed no loss, but the real bills made one.
}

Margins is Json { writes_null = true }

fn Sold.margins(self) -> Margins {
  claim result.estimated_margin_cents + @estimated_cost_cents == @revenue_cents
  claim result.margin_cents + @cost_cents == @revenue_cents
  claim if result.final_margin_cents is some(margin) { @is_final and margin == result.margin_cents }
  claim if @is_final { result.final_margin_cents is not none }
  claim result.is_loss == (@cost_cents > @revenue_cents)

  estimated = @revenue_cents - @estimated_cost_cents
  margin = @revenue_cents - @cost_cents
  Margins {
    quantity: @quantity,
    revenue_cents: @revenue_cents,
    estimated_cost_cents: @estimated_cost_cents,
    cost_cents: @cost_cents,
    estimated_margin_cents: estimated,
    margin_cents: margin,
    final_margin_cents: if @is_final { margin } else { none },
    is_loss: margin < 0,
    is_unexpected_loss: margin < 0 <= estimated,
  }
}

// The first four choose which sales are counted, and `from` and `to` are both included. The last
// two choose among a report's rows.
data Filter is http.Query {
  product_id: Int? = none,
  warehouse_id: Int? = none,
  from: Day? = none,
  to: Day? = none,
  is_final: Bool? = none,
  is_loss: Bool? = none,
}

data Sale is Row { id: Int, product_id: Int, warehouse_id: Int, sold_on: Date, sold: Sold }

// A sale has one posting. The limit has Postgres look that up, and never scan for it.
fn chosen_sales(filter: Filter) -> sql.Rows<Sale> {
  var rows: sql.Rows<Sale> = """
    select movement.id, movement.product_id, from_warehouse_id as warehouse_id,
      movement.day as sold_on, quantity, revenue_cents, estimated_cents as estimated_cost_cents,
      current_cents as cost_cents, is_final
    from {access.movements()} cross join lateral (
      select * from {access.postings()} where posting.movement_id = movement.id limit 1) as posted
    where from_warehouse_id is not null and revenue_cents is not null
    """
  if filter.product_id is some(id) { rows = rows.where("product_id = {id}") }
  if filter.warehouse_id is some(id) { rows = rows.where("warehouse_id = {id}") }
  if filter.from is some(day) { rows = rows.where("sold_on >= {day}") }
  if filter.to is some(day) { rows = rows.where("sold_on <= {day}") }
  rows
}

data SaleMargins is Json {
  id: Int,
  product_id: Int,
  warehouse_id: Int,
  sold_on: Date,
  margins: format.Flat<Margins>,
}

fn list_sales(_: Manager, filter: Filter, paging: Paging) -> Page<SaleMargins> {
  var rows = chosen_sales(filter)
  if filter.is_final is some(is_final) { rows = rows.where("is_final = {is_final}") }
  if filter.is_loss is some(is_loss) {
    rows = rows.where("(cost_cents > revenue_cents) = {is_loss}")
  }

  page = db.page<Sale>(rows, "id", paging.page())
  items = page.items.map(sale => SaleMargins {
    id: sale.id,
    product_id: sale.product_id,
    warehouse_id: sale.warehouse_id,
    sold_on: sale.sold_on,
    margins: format.Flat(sale.sold.margins()),
  })

  Page { items, next: page.next }
}

data Product is Row { product_id: Int, sku: Text, name: Text, sold: Sold }

data ProductMargins is Json {
  product_id: Int,
  sku: Text,
  name: Text,
  margins: format.Flat<Margins>,
}

// The lateral join lets a page add up only its own products' sales. Postgres takes a range to be
// narrow, and so uses the index. With `=`, a few best sellers make it scan all sales for each
// product.
fn list_products(_: Manager, filter: Filter, paging: Paging) -> Page<ProductMargins> {
  var rows: sql.Rows<Product> = """
    select product.id as product_id, sku, name, total.*
    from {access.products()} cross join lateral (
      select sum(quantity)::bigint as quantity, sum(revenue_cents)::bigint as revenue_cents,
        sum(estimated_cost_cents)::bigint as estimated_cost_cents,
        sum(cost_cents)::bigint as cost_cents, bool_and(is_final) as is_final
      from {chosen_sales(filter)} sale where sale.product_id between product.id and product.id
      having count(*) > 0) as total
    """
  if filter.is_final is some(is_final) { rows = rows.where("is_final = {is_final}") }
  if filter.is_loss is some(is_loss) {
    rows = rows.where("(cost_cents > revenue_cents) = {is_loss}")
  }

  page = db.page<Product>(rows, "product_id", paging.page())
  items = page.items.map(product => ProductMargins {
    product_id: product.product_id,
    sku: product.sku,
    name: product.name,
    margins: format.Flat(product.sold.margins()),
  })

  Page { items, next: page.next }
}
