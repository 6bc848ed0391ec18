// A customer places an order, and those who handle it can look it up.
import error
import format { Flat }
import json { Json }
import server/db { Page, Tx }
import server/http { Created }
import server/owned
import server/verbs { Verbs }
import ./access { Customer, Opened, Order, Status, User }
import ./bags { Bag }
import ./goods { Measure, Product, Quantity }
import ./lines { Line }
import ./picked_lines { Approval, PickedLine }
import ./preferences
import ./pricing
import ./records
import ./substitutes { Policy }

pub fn add_routes(edit router: http.Router<Text>) {
  router.change("POST /orders", place_order)
  router.read("GET /orders", list_orders)
  router.query("GET /orders/:id", show_order)
}

const max_open_orders = 100  // for each customer

data NewLine {
  product_id: Int,
  quantity: Quantity,
  substitution: Policy? = none,
  backup_product_id: Int? = none,
}

type NewLines = List<NewLine> where 1 <= it.size <= 200
data NewOrder is Json { lines: NewLines }

fn place_order(customer: Customer, edit tx: Tx, new: NewOrder) -> Created<OrderView> {
  ids = new.lines.map(line => line.product_id)
  error.check(Set.of(ids).size == ids.size, "A product is on two lines.", code: "repeated_product")

  customer.lock(edit tx)
  if customer.count_open_orders(edit tx) >= max_open_orders {
    fail error.conflict("You have {max_open_orders} orders open already.", code: "too_many_orders")
  }

  usual_policy = preferences.of_customer(customer, edit tx).substitution
  products = records.products(edit tx, ids + new.lines.filter_map(line => line.backup_product_id))
  var ordered = List<Line>()
  for index, line in new.lines {
    product = records.named(products, line.product_id)
    if not product.is_in_stock {
      fail error.conflict("Product {product.id} is out of stock.", code: "out_of_stock")
    }

    if line.backup_product_id is some(id) { check_backup(product, records.named(products, id)) }

    policy = line.substitution else usual_policy
    ordered.push(Line(index + 1, product, line.quantity, policy, line.backup_product_id))
  }

  opened = access.new_order(edit tx, customer)
  records.add_lines(edit tx, opened, ordered)
  Created(view(edit tx, opened))
}

fn check_backup(product: Product, backup: Product) {
  error.check(
    backup.id != product.id,
    "Product {product.id} is its own backup.",
    code: "repeated_product",
  )
  if backup.measure != product.measure {
    fail error.conflict(
      "Backup {backup.id} has another measure than product {product.id}.",
      code: "other_measure",
    )
  }
}

data Filter is http.Query { status: Status? = none, customer_id: Int? = none }

fn list_orders(user: User, filter: Filter, paging: owned.Wanted<100>) -> Page<Order> {
  access.list_orders(user, filter.status, filter.customer_id, paging.page())
}

fn show_order(user: User, edit tx: Tx, id: Int) -> OrderView {
  view(edit tx, access.read_order(edit tx, user, id))
}

pub data OrderView is Json { order: Flat<Order>, lines: List<LineView>, bags: List<Bag> }

pub data LineView is Json {
  number: Int,
  product_id: Int,
  quantity: Int,
  amount: Int,
  measure: Measure,
  price_cents: Int,
  substitution: Policy,
  backup_product_id: Int?,
  picks: List<PickView>,
  charge_cents: Int,
  approval: Approval,
  revision: Int,
}

pub data PickView {
  bag: Int,
  product_id: Int,
  is_substitute: Bool,
  quantity: Int,
  amount: Int,
  charge_cents: Int,
}

pub fn view(edit tx: Tx, opened: Opened) -> OrderView {
  OrderView {
    order: Flat(opened.order),
    lines: records.picked_lines(edit tx, opened).map(line_view),
    bags: records.bags(edit tx, opened),
  }
}

pub fn line_view(picked: PickedLine) -> LineView {
  line = picked.line
  LineView {
    number: line.number,
    product_id: line.product_id,
    quantity: line.quantity,
    amount: line.amount,
    measure: line.measure,
    price_cents: line.price(),
    substitution: line.substitution,
    backup_product_id: line.backup_product_id,
    picks: picked.picks.map(pick => PickView {
      bag: pick.bag,
      product_id: pick.product.id,
      is_substitute: pricing.is_substitute(line, pick.product),
      quantity: pick.quantity,
      amount: pick.amount,
      charge_cents: pick.charge_cents,
    }),
    charge_cents: picked.charge(),
    approval: picked.approval(),
    revision: picked.revision,
  }
}
