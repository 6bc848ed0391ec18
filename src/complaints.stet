// A customer, or an agent for them, says how much of a product arrived, and how much of that was
// faulty. The service decides at once.
//
// A complaint gives totals for the delivery, and not what's owed. So if it's made twice, as in the
// app and then by phone, the second finds nothing more to make good.
import error
import format { Flat }
import json { Json }
import sql { Row }
import server/db { Page, Tx }
import server/http { Created }
import server/owned
import server/row
import server/verbs { Verbs }
import ./access { CustomerOrAgent, Opened }
import ./bills
import ./blame { MostListed }
import ./faults { Fault, Listed }
import ./lines { Line }
import ./losses { Loss, Packed }
import ./owed { find_owed }
import ./records
import ./remedies { MadeGood, Owed, Plan, Wish }
import ./shortfalls { Shortfall }

pub fn add_routes(edit router: http.Router<Text>) {
  // 200 items with 20 faults each come to about 240 KB.
  router.with(http.Options { max_body: 256 << 10 }, group => {
    group.change("POST /orders/:id/complaints", complain)
  })

  router.query("GET /orders/:id/complaints", list_complaints)
  router.query("GET /orders/:id/complaints/:number", show_complaint)
}

const max_complaints = 100  // about one order, after which only an agent can add more
const complaints_per_read = 20

type Faults = List<Listed> where it.size <= 20
data Item is Json { product_id: Int, received: Size, faults: Faults? = none }
type Items = List<Item> where 1 <= it.size <= 200
data NewComplaint is Json { wants: Wish = :refund, items: Items }

data Complaint is Json, Row {
  number: Int,
  filed_by: Int,
  filed_at: Moment,
  wants: Wish,
  items: json.AsText<List<Item>>,
}

// `refund_cents` and `redelivery_id` are what this complaint added. `shortfalls` has all that was
// known of its products by then, including what the bill or an earlier complaint had dealt with.
data Decision is Json {
  complaint: Flat<Complaint>,
  refund_cents: Int,
  redelivery_id: Int?,
  shortfalls: List<Shortfall>,
}

fn complain(caller: CustomerOrAgent, edit tx: Tx, id: Int, new: NewComplaint) -> Created<Decision> {
  opened = access.lock_order(edit tx, caller.user, id, :settled)
  history = read_history(edit tx, opened)
  items = history.check(new.items)

  number = row.required(tx.one<Int>("select count(*) + 1 from {opened.complaints()}"))
  if number > max_complaints and caller.user.role is not :agent {
    fail error.conflict("Please take this up with support.", code: "too_many_complaints")
  }

  complaint = row.required(tx.execute_one<Complaint>("""
    insert into {opened.writable_complaints()} (order_id, number, filed_by, wants, items)
    values ({id}, {number}, {caller.user.id}, {new.wants}, {json.AsText(new.items)})
    returning *
    """))

  found = numbered(history.owed_for(items))
  plan = remedies.decide(found, new.wants, opened.order.is_redelivery())
  carry_out(edit tx, opened, number, plan)
  Created(decision(edit tx, opened, complaint))
}

// The records that a complaint is decided on.
data History {
  lines: Map<Int, Line>,           // by number
  packed: Map<Int, List<Packed>>,  // by product
  listed: Map<Int, MostListed>,    // by product
}

fn read_history(edit tx: Tx, opened: Opened) -> History {
  lines = Map.of(tx.all<Line>("select * from {opened.lines()}"), line => (line.number, line))
  by_product = records.packed(edit tx, opened).group_by(packed => packed.pick.product.id)
  listed = most_listed(edit tx, opened, by_product)
  History { lines, packed: by_product, listed }
}

// What the complaints so far have listed, by product. They're read a page at a time, since an agent
// can add any number. Each was accepted, and the picks and bags can't have changed since.
fn most_listed(
  edit tx: Tx,
  opened: Opened,
  by_product: Map<Int, List<Packed>>,
) -> Map<Int, MostListed> {
  var most = Map<Int, MostListed>(), after = 0
  loop {
    page = tx.all<Complaint>(
      "select * from {opened.complaints()} where number > {after} order by number limit {complaints_per_read}"
    )
    for complaint in page {
      for item in complaint.items.value {
        located = item.located_faults(by_product.get(item.product_id) else [])
        most.get_or_insert(item.product_id, MostListed {}).add(located)
      }

      after = complaint.number
    }

    if page.size < complaints_per_read { return most }
  }
}

// An item that could be true, with each of its faults in a bag.
data CheckedItem { product_id: Int, received: Size, faults: List<Fault> }

// A complaint is refused for the first of its items that can't be true.
fn History.check(self, items: [Item]) -> List<CheckedItem> {
  var counted = Set<Int>(), checked = List<CheckedItem>()
  for item in items {
    id = item.product_id
    error.check(counted.add(id), "Product {id} is listed twice.", code: "repeated_product")
    packed = @packed.get(id) else []
    if packed.is_empty() and not @lines.any((_, line) => line.product_id == id) {
      fail error.conflict("Product {id} wasn't ordered or picked.", code: "not_in_order")
    }

    located = item.located_faults(packed)
    checked.push(CheckedItem { product_id: id, received: item.received, faults: located })
  }

  checked
}

fn Item.located_faults(self, packed: [Packed]) -> List<Fault> {
  id = @product_id
  faults.locate(packed, @received, @faults else []) catch refusal {
    fail match refusal {
      :more_than_received => error.bad_request(
        "More of product {id} is faulty than was received.",
        code: "more_than_received",
      )
      :repeated_fault =>
        error.bad_request("Product {id} has a reason twice for one bag.", code: "repeated_fault")
      :which_bag =>
        error.conflict("Product {id} came in several bags, so say which.", code: "which_bag")
      :not_in_bag => error.conflict(
        "That much of product {id} wasn't handed over in that bag.",
        code: "not_in_bag",
      )
    }
  }
}

// The missing and faulty units that haven't been made good yet, in the order that they're taken.
fn History.owed_for(self, items: [CheckedItem]) -> List<Owed> {
  var found = List<Owed>()
  for item in items {
    packed = @packed.get(item.product_id) else []
    earlier = @listed.get(item.product_id) else MostListed {}
    for loss in find_owed(packed, item.received, item.faults, earlier) {
      line = @lines.get(loss.line) else panic("a pick has a line")
      found.push(Owed { loss, line, product: packed[0].pick.product })
    }
  }

  found
}

// Losses are read back pick by pick, so each one records when it was taken.
fn numbered(take found: List<Owed>) -> List<Owed> {
  for index in 0..found.size { found[index].loss.position = index + 1 }
  found
}

fn carry_out(edit tx: Tx, opened: Opened, complaint: Int, plan: Plan) {
  proved require access.may_complain(opened)

  // A redelivery is for the plan's lines, and each loss is saved with the remedy that it was given.
  claim before records.add_lines(_, _, saved) { saved == plan.lines() }
  claim before records.add_losses(_, _, saved) {
    if access.Opened.new_redelivery called {
      saved.map(each => each.loss) == plan.redeliveries.map(each => each.loss)
        and saved.all(each => each.redelivery_id is not none)
    } else {
      saved.map(each => each.loss) == plan.refunds.map(each => each.loss)
        and saved.all(each => each.redelivery_id is none)
    }
  }

  claim if succeeds {
    records.add_losses.calls.size == if plan.redeliveries.is_empty() { 1 } else { 2 }
  }

  records.add_losses(edit tx, opened, plan.refunds.map(each => MadeGood {
    loss: each.loss,
    complaint,
  }))

  if plan.redeliveries.is_empty() { return }

  redelivery = opened.new_redelivery(edit tx)
  records.add_lines(edit tx, redelivery, plan.lines())
  redelivery_id = redelivery.order.id
  sent = plan.redeliveries.map(each => MadeGood { loss: each.loss, complaint, redelivery_id })
  records.add_losses(edit tx, opened, sent)
}

fn decision(edit tx: Tx, opened: Opened, complaint: Complaint) -> Decision {
  all = records.picked_lines(edit tx, opened)
  so_far =
    records.losses(edit tx, opened).filter(each => (each.complaint else 0) <= complaint.number)
  added = so_far.filter(each => each.complaint == complaint.number)

  // To explain an ordered product, it also takes what became of its substitutes.
  products = Set.of(complaint.items.value.map(item => item.product_id))
  ordered = all.map(each => each.line).filter(line => products.has(line.product_id))
  numbers = Set.of(ordered.map(line => line.number))
  Decision {
    complaint: Flat(complaint),
    refund_cents: bills.refunded(added),
    redelivery_id: added.filter_map(each => each.redelivery_id).first(),
    shortfalls: shortfalls.of_order(all, so_far, opened.order.is_redelivery())
      .filter(shortfall => products.has(shortfall.product_id) or numbers.has(shortfall.line)),
  }
}

fn list_complaints(
  caller: CustomerOrAgent,
  edit tx: Tx,
  id: Int,
  paging: owned.Wanted<100>,
) -> Page<Complaint> {
  opened = access.read_order(edit tx, caller.user, id)
  tx.page<Complaint>(opened.complaints(), "number", paging.page())
}

fn show_complaint(caller: CustomerOrAgent, edit tx: Tx, id: Int, number: Int) -> Decision {
  opened = access.read_order(edit tx, caller.user, id)
  found = tx.one<Complaint>("select * from {opened.complaints()} where number = {number}")
  decision(edit tx, opened, error.found(found))
}
