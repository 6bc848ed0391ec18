// Reads and writes an order's records, as the values that the rules work on.
import error
import sql { Row }
import server/db { Tx }
import ./access { Opened }
import ./bags { Bag }
import ./goods { Product }
import ./lines { Line }
import ./losses { Packed, match_records }
import ./picked_lines { Answer, PickedLine }
import ./pricing { BagNumber, Pick }
import ./remedies { MadeGood }
import ./substitutes { Exclusions }

pub fn products(edit tx: Tx, ids: [Int]) -> Map<Int, Product> {
  found = tx.all<Product>("select * from {access.products()} where id = any({ids})")
  Map.of(found, product => (product.id, product))
}

// Looks up an id that came in a request.
pub fn named(known: Map<Int, Product>, id: Int) -> Product {
  known.get(id) else fail error.bad_request("There's no product {id}.", code: "unknown_product")
}

// A record, as it's added to one of an order's tables.
data OfOrder<T> { order_id: Int, record: T }
OfOrder<T: Row> is Row

pub fn add_lines(edit tx: Tx, opened: Opened, new: [Line]) {
  proved require access.may_order(opened)

  _ = tx.insert_all(
    opened.writable_lines(),
    new.map(record => OfOrder { order_id: opened.order.id, record }),
  )
}

// Each pick has its product as the catalog now describes it.
fn picks(opened: Opened) -> sql.Rows<Pick> {
  """
    select pick.line, pick.number, pick.bag, pick.quantity, pick.amount, pick.charge_cents,
      pick.excess, product.*
    from {opened.picks()} join {access.products()} on product.id = pick.product_id
    """
}

data LineRow is Row { line: Line, revision: Int, answer: Answer?, declined_ids: List<Int> }

fn LineRow.beside(self, picked: [Pick]) -> PickedLine {
  PickedLine {
    line: @line,
    picks: picked,
    revision: @revision,
    answer: @answer,
    declined_ids: @declined_ids,
  }
}

fn all_picks(edit tx: Tx, opened: Opened) -> List<Pick> {
  tx.all<Pick>("select * from {picks(opened)} order by line, number")
}

pub fn picked_lines(edit tx: Tx, opened: Opened) -> List<PickedLine> {
  by_line = all_picks(edit tx, opened).group_by(pick => pick.line)
  tx.all<LineRow>("select * from {opened.lines()} order by number")
    .map(stored => stored.beside(by_line.get(stored.line.number) else []))
}

// What packing and collecting check, as it will stay until the commit.
pub data Locked { picked: List<PickedLine>, exclusions: Exclusions }

// A new exclusion, ingredient or brand is either in time to be read here, or is saved when the
// order has already moved on.
pub fn lock_picks_and_exclusions(edit tx: Tx, opened: Opened) -> Locked {
  claim before picked_lines(_, _) { access.Opened.lock_substitutes returned _ }
  claim before access.Opened.exclusions(_, _) { access.Opened.lock_customer returned _ }
  claim if succeeds {
    (any picked_lines(_, _) returned saved { saved == result.picked })
      and any access.Opened.exclusions(_, _) returned current { current == result.exclusions }
  }

  opened.lock_customer(edit tx)
  opened.lock_substitutes(edit tx)
  Locked { picked: picked_lines(edit tx, opened), exclusions: opened.exclusions(edit tx) }
}

pub fn picked_line(edit tx: Tx, opened: Opened, number: Int) -> PickedLine {
  error.found(tx.one<LineRow>("select * from {opened.lines()} where number = {number}"))
    .beside(tx.all<Pick>("select * from {picks(opened)} where line = {number} order by number"))
}

pub fn save_answer(edit tx: Tx, opened: Opened, picked: PickedLine) {
  // Only the customer gives an answer. A picker can only take one away.
  proved require access.may_answer(opened) or (access.may_pick(opened) and picked.answer is none)

  tx.must_change("""
    update {opened.writable_lines()} set
      revision = {picked.revision},
      answer = {picked.answer},
      declined_ids = {picked.declined_ids}::bigint[]
    where number = {picked.line.number}
    """)
}

data PickRow {
  order_id: Int,
  line: Int,
  number: Int,
  bag: Int,
  product_id: Int,
  quantity: Int,
  amount: Int,
  charge_cents: Int,
  free_weight: Int,
}

PickRow is Row { free_weight as "excess" }

pub fn save_picks(edit tx: Tx, opened: Opened, picked: PickedLine) {
  // An answer was to the picks that these replace.
  proved require access.may_pick(opened) and picked.answer is none

  save_answer(edit tx, opened, picked)
  tx.execute("delete from {opened.writable_picks()} where line = {picked.line.number}")
  _ = tx.insert_all(
    opened.writable_picks(),
    picked.picks.map(pick => PickRow {
      order_id: opened.order.id,
      line: pick.line,
      number: pick.number,
      bag: pick.bag,
      product_id: pick.product.id,
      quantity: pick.quantity,
      amount: pick.amount,
      charge_cents: pick.charge_cents,
      free_weight: pick.free_weight,
    }),
  )
}

data NewBag is Row { order_id: Int, number: Int }

pub fn add_bags(edit tx: Tx, opened: Opened, numbers: [BagNumber]) {
  proved require access.may_pick(opened)

  _ = tx.insert_all(
    opened.writable_bags(),
    numbers.map(number => NewBag { order_id: opened.order.id, number }),
  )
}

pub fn bags(edit tx: Tx, opened: Opened) -> List<Bag> {
  tx.all<Bag>("select * from {opened.bags()} order by number")
}

pub fn losses(edit tx: Tx, opened: Opened) -> List<MadeGood> {
  tx.all<MadeGood>("select * from {opened.losses()} order by line, pick, units_before")
}

pub fn add_losses(edit tx: Tx, opened: Opened, new: [MadeGood]) {
  proved require access.may_settle(opened) or access.may_complain(opened)

  _ = tx.insert_all(
    opened.writable_losses(),
    new.map(record => OfOrder { order_id: opened.order.id, record }),
  )
}

// The picks of an order that has been packed.
pub fn packed(edit tx: Tx, opened: Opened) -> List<Packed> {
  match_records(
    all_picks(edit tx, opened),
    bags(edit tx, opened),
    losses(edit tx, opened).map(each => each.loss),
  )
}
