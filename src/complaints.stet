// A customer, or an agent for them, says how much of a product arrived. The service decides at
// once.
//
// A complaint counts what was received, and not what's missing. So if it's made twice, as in the
// app and then by phone, the second finds nothing more to make good.
import error
import format { Flat }
import json { Json }
import sql { Row }
import server/db { Page, Tx }
import server/http { Created }
import server/owned
import server/row
import server/verbs { Verbs }
import ./access { CustomerOrAgent, Opened }
import ./losses { Loss }
import ./records
import ./remedies { MadeGood }
import ./shortfalls { Shortfall }

pub fn add_routes(edit router: http.Router<Text>) {
  router.change("POST /orders/:id/complaints", complain)
  router.query("GET /orders/:id/complaints", list_complaints)
  router.query("GET /orders/:id/complaints/:number", show_complaint)
}

const max_complaints = 100  // about one order, after which only an agent can add more

data Item is Json { product_id: Int, received: Size }
type Items = List<Item> where 1 <= it.size <= 200
data NewComplaint is Json { items: Items }

data Complaint is Json, Row {
  number: Int,
  filed_by: Int,
  filed_at: Moment,
  items: json.AsText<List<Item>>,
}

// `refund_cents` is what this complaint added. `shortfalls` has all that was known of its products
// by then, including what the bill or an earlier complaint had dealt with.
data Decision is Json { complaint: Flat<Complaint>, refund_cents: Int, shortfalls: List<Shortfall> }

fn complain(caller: CustomerOrAgent, edit tx: Tx, id: Int, new: NewComplaint) -> Created<Decision> {
  opened = access.lock_order(edit tx, caller.user, id, :settled)
  lost = newly_missing(edit tx, opened, new.items)

  number = row.required(tx.one<Int>("select count(*) + 1 from {opened.complaints()}"))
  if number > max_complaints and caller.user.role is not :agent {
    fail error.conflict("Please take this up with support.", code: "too_many_complaints")
  }

  complaint = row.required(tx.execute_one<Complaint>("""
    insert into {opened.complaints()} (order_id, number, filed_by, items)
    values ({id}, {number}, {caller.user.id}, {json.AsText(new.items)})
    returning *
    """))

  records.add_losses(edit tx, opened, lost.map(loss => MadeGood { loss, complaint: number }))
  Created(decision(edit tx, opened, complaint))
}

fn newly_missing(edit tx: Tx, opened: Opened, items: [Item]) -> List<Loss> {
  ordered = Set.of(tx.all<Int>("select product_id from {opened.lines()}"))
  by_product = records.packed(edit tx, opened).group_by(packed => packed.pick.product.id)
  var counted = Set<Int>(), lost = List<Loss>()
  for item in items {
    id = item.product_id
    error.check(counted.add(id), "Product {id} is listed twice.", code: "repeated_product")
    if by_product.get(id) is some(packed) {
      lost.append(losses.find_missing(packed, item.received))
    } else if not ordered.has(id) {
      fail error.conflict("Product {id} wasn't ordered or picked.", code: "not_in_order")
    }
  }

  lost
}

fn decision(edit tx: Tx, opened: Opened, complaint: Complaint) -> Decision {
  all = records.picked_lines(edit tx, opened)
  so_far =
    records.losses(edit tx, opened).filter(each => (each.complaint else 0) <= complaint.number)

  // To explain an ordered product, it also takes what became of its substitutes.
  products = Set.of(complaint.items.value.map(item => item.product_id))
  lines =
    Set.of(all.filter(each => products.has(each.line.product_id)).map(each => each.line.number))
  Decision {
    complaint: Flat(complaint),
    refund_cents: so_far
      .filter(each => each.complaint == complaint.number)
      .sum(each => each.loss.cents),
    shortfalls: shortfalls.of_order(all, so_far)
      .filter(shortfall => products.has(shortfall.product_id) or lines.has(shortfall.line)),
  }
}

fn list_complaints(
  caller: CustomerOrAgent,
  edit tx: Tx,
  id: Int,
  paging: owned.Wanted<100>,
) -> Page<Complaint> {
  opened = access.read_order(edit tx, caller.user, id)
  tx.page<Complaint>(opened.complaints(), "number", paging.page())
}

fn show_complaint(caller: CustomerOrAgent, edit tx: Tx, id: Int, number: Int) -> Decision {
  opened = access.read_order(edit tx, caller.user, id)
  found = tx.one<Complaint>("select * from {opened.complaints()} where number = {number}")
  decision(edit tx, opened, error.found(found))
}
