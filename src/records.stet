// Reads and writes an order's records, as the values that the rules work on.
import error
import sql { Row }
import server/db { Tx }
import server/row
import ./access { Customer, Opened }
import ./goods { Product }
import ./lines { Line }

pub fn products(edit tx: Tx, ids: [Int]) -> Map<Int, Product> {
  found = tx.all<Product>("select * from {access.products()} where id = any({ids})")
  Map.of(found, product => (product.id, product))
}

// Looks up an id that came in a request.
pub fn named(known: Map<Int, Product>, id: Int) -> Product {
  known.get(id) else fail error.bad_request("There's no product {id}.", code: "unknown_product")
}

pub fn count_open_orders(edit tx: Tx, customer: Customer) -> Int {
  row.required(
    tx.one<Int>(
      "select count(*) from {access.visible_orders(customer.user)} where status <> 'settled'"
    )
  )
}

// A record, as it's added to one of an order's tables.
data OfOrder<T> { order_id: Int, record: T }
OfOrder<T: Row> is Row

pub fn lines(edit tx: Tx, opened: Opened) -> List<Line> {
  tx.all<Line>("select * from {opened.lines()} order by number")
}

pub fn add_lines(edit tx: Tx, opened: Opened, new: [Line]) {
  _ = tx.insert_all(
    opened.lines(),
    new.map(record => OfOrder { order_id: opened.order.id, record }),
  )
}
