// Who is calling, and which rows they may reach. A statement takes each table from one of these
// functions, which adds the caller's condition, so a handler can't forget it.

import error
import json { Json }
import keys
import sql { Row }
import server/auth
import server/db { Page, Tx }
import server/http { SignedIn, Staff }
import server/row
import server/tables
import server/verbs { NoDatabase }
import ./substitutes { Exclusions }

// ## Callers

// The library knows a role by its position. The admin comes last, and is its "staff". The others
// aren't ranks: each has its own work, and can't do another's.
pub type Role = customer | picker | rider | agent | admin
pub Role is Json
pub Role is Row

// The first migration adds this account, which is an admin.
const admin_id: Str = "1"

data TokenOwner is Row { id: Int, role: Role }

// The admin's token is a setting. Every other is stored, as its hash.
pub fn sign_in(request: http.SignInRequest, admin_token: keys.Key) -> auth.SignIn<Text> {
  proof = auth.verify_key("ADMIN_TOKEN", request.bearer(), admin_token) catch e {
    return auth.key_unavailable(e)
  }

  if proof is not none {
    return auth.by_proof_lookup(proof, _ => :found(copy admin_id, Int(Role.admin)))
  }

  auth.by_hash(request.bearer(), hash => {
    owner = Accounts.whole().find_by_token<TokenOwner>("token_hash", hash) else return :unknown
    :found("{owner.id}", Int(owner.role))
  })
}

// Anyone who has a part in orders, which an admin doesn't.
pub check User { pub id: Int, pub role: Role }

fn user_in(allowed: [Role], by: SignedIn<Text>) -> User {
  claim succeeds == allowed.has(Role.all[by.role])
  claim if succeeds { by.id.to_int() == result.id and Int(result.role) == by.role }

  role = Role.all[by.role]
  if not allowed.has(role) { fail error.forbidden() }
  User { id: by.id.to_int() else panic("sign_in gives an account's id"), role }
}

fn all_but(allowed: [Role]) -> List<Str> {
  Role.all.filter(role => not allowed.has(role)).map(role => role.name)
}

pub User is verbs.Caller<Text> {
  checks = all_but([:customer, :picker, :rider, :agent])
  fn admit(take by: SignedIn<Text>, _: (), edit _tx: NoDatabase) -> User {
    user_in([:customer, :picker, :rider, :agent], by)
  }
}

// A handler that takes one of these runs only for the roles in its name.
pub check Customer { pub user: User } where user.role is :customer
pub check Picker { pub user: User } where user.role is :picker
pub check Rider { pub user: User } where user.role is :rider
pub check Agent { pub user: User } where user.role is :agent
pub check CustomerOrAgent { pub user: User } where user.role is :customer | :agent

pub Customer is verbs.Caller<Text> {
  checks = all_but([:customer])
  fn admit(take by: SignedIn<Text>, _: (), edit _tx: NoDatabase) -> Customer {
    Customer { user: user_in([:customer], by) }
  }
}

pub Picker is verbs.Caller<Text> {
  checks = all_but([:picker])
  fn admit(take by: SignedIn<Text>, _: (), edit _tx: NoDatabase) -> Picker {
    Picker { user: user_in([:picker], by) }
  }
}

pub Rider is verbs.Caller<Text> {
  checks = all_but([:rider])
  fn admit(take by: SignedIn<Text>, _: (), edit _tx: NoDatabase) -> Rider {
    Rider { user: user_in([:rider], by) }
  }
}

pub Agent is verbs.Caller<Text> {
  checks = all_but([:agent])
  fn admit(take by: SignedIn<Text>, _: (), edit _tx: NoDatabase) -> Agent {
    Agent { user: user_in([:agent], by) }
  }
}

pub CustomerOrAgent is verbs.Caller<Text> {
  checks = all_but([:customer, :agent])
  fn admit(take by: SignedIn<Text>, _: (), edit _tx: NoDatabase) -> CustomerOrAgent {
    CustomerOrAgent { user: user_in([:customer, :agent], by) }
  }
}

// ## Tables

pub type Accounts {}

Accounts is tables.Shared { name = "account" }

pub fn accounts_for_admin(_: Staff<Text>) -> sql.Writable<Accounts, sql.Everyone> {
  Accounts.rows()
}

pub fn own_account(customer: Customer) -> sql.Writable<Accounts, sql.Everyone> {
  Accounts.rows().where("id = {customer.user.id}")
}

// Until the commit, the customer can't change their preferences or place an order.
fn lock_customer(edit tx: Tx, id: Int) {
  _ = row.required(
    tx.one<Int>("select id from {Accounts.rows()} where id = {id} for no key update")
  )
}

pub fn Customer.lock(self, edit tx: Tx) { lock_customer(edit tx, @user.id) }

pub type Products {}

Products is tables.Shared {
  name = "product"
  fixed = ["measure", "size", "is_weighed"]
}

pub fn products() -> sql.Rows<Products> { Products.rows().read_only() }

pub fn products_for_admin(_: Staff<Text>) -> sql.Writable<Products, sql.Everyone> {
  Products.rows()
}

// ## Orders

pub type Status = placed | picking | packed | collected | settled
pub Status is Json
pub Status is Row

pub data Order is Json, Row {
  id: Int,
  customer_id: Int,
  status: Status,
  picker_id: Int?,
  rider_id: Int?,
  placed_at: Moment,
  redelivery_of: Int?,
}

Order is tables.Shared {
  name = "orders"
  fixed = ["customer_id"]
}

pub fn Order.is_redelivery(self) -> Bool { @redelivery_of is not none }

pub fn Order.check_status(self, needed: Status) {
  if @status != needed {
    fail error.conflict("The order is {@status}, and has to be {needed}.", code: "wrong_status")
  }
}

// Pickers and riders see the orders that are waiting for one of them, and those that they took.
fn orders_of(user: User) -> sql.Writable<Order, sql.Everyone> {
  match user.role {
    :customer => Order.rows().where("customer_id = {user.id}")
    :picker => Order.rows().where_any(["status = 'placed'", "picker_id = {user.id}"])
    :rider => Order.rows().where_any(["status = 'packed'", "rider_id = {user.id}"])
    :agent => Order.rows()
    :admin => Order.rows().where("false")
  }
}

// A proof can't see which rows a statement returns, so each order that's read is tested again.
fn may_see(user: User, order: Order) -> Bool {
  match user.role {
    :customer => order.customer_id == user.id
    :picker => order.status is :placed or order.picker_id == user.id
    :rider => order.status is :packed or order.rider_id == user.id
    :agent => true
    :admin => false
  }
}

// Nobody has an order that's another customer's, or that another picker or rider is working on.
spec fn is_kept_apart(user: User, order: Order) -> Bool {
  (if user.role is :customer { order.customer_id == user.id })
    and (if user.role is :picker and order.picker_id != user.id { order.status is :placed })
    and (if user.role is :rider and order.rider_id != user.id { order.status is :packed })
    and user.role is not :admin
}

pub fn list_orders(
  user: User,
  status: Status?,
  customer_id: Int?,
  wanted: db.PageRequest,
) -> Page<Order> {
  claim if succeeds {
    every order in result.items { is_kept_apart(user, order) }
  }

  var rows = orders_of(user).read_only()
  if status is some(only) { rows = rows.where("status = {only}") }
  if customer_id is some(id) { rows = rows.where("customer_id = {id}") }
  page = db.page<Order>(rows, "id", wanted)
  if not page.items.all(order => may_see(user, order)) { panic("`orders_of` keeps users apart") }
  page
}

pub fn Customer.count_open_orders(self, edit tx: Tx) -> Int {
  row.required(tx.one<Int>("select count(*) from {orders_of(@user)} where status <> 'settled'"))
}

// An order that the caller may see. Its lines and other records can only be reached from here.
// `is_locked` says that no other transaction can write them until this one ends.
pub check Opened { pub user: User, pub readonly order: Order, pub is_locked: Bool }
  where may_see(user, order)

pub proof fn opened_orders_are_kept_apart(opened: Opened) {
  claim is_kept_apart(opened.user, opened.order)
}

pub fn Opened.is_by_agent(self) -> Bool { @user.role is :agent }

pub fn read_order(edit tx: Tx, user: User, id: Int) -> Opened {
  Opened { user, order: error.found(tx.find<Order>(orders_of(user), id)), is_locked: false }
}

// Every write to an order's records begins with this lock, so they take turns. A picker or a rider
// can only see an order that's under way if it's theirs, so the status is all that's left to test.
pub fn lock_order(edit tx: Tx, user: User, id: Int, needed: Status) -> Opened {
  opened = lock(edit tx, user, id)
  opened.order.check_status(needed)
  opened
}

pub fn lock_unsettled_order(edit tx: Tx, agent: Agent, id: Int) -> Opened {
  opened = lock(edit tx, agent.user, id)
  if opened.order.status is :settled {
    fail error.conflict("The order is settled already.", code: "wrong_status")
  }

  opened
}

fn lock(edit tx: Tx, user: User, id: Int) -> Opened {
  order = error.found(tx.find_for_update<Order>(orders_of(user), id))
  Opened { user, order, is_locked: true }
}

// Nobody else can see a new order until the commit, so it's as good as locked.
fn just_added(user: User, order: Order) -> Opened {
  if order.status is not :placed { panic("an order starts as placed") }
  Opened { user, order, is_locked: true }
}

pub fn new_order(edit tx: Tx, customer: Customer) -> Opened {
  added = tx.execute_one<Order>(
    "insert into {Order.rows()} (customer_id) values ({customer.user.id}) returning *"
  )

  just_added(customer.user, row.required(added))
}

pub fn Opened.new_redelivery(self, edit tx: Tx) -> Opened {
  proved require may_complain(self)

  added = tx.execute_one<Order>("""
    insert into {Order.rows()} (customer_id, redelivery_of)
    values ({@order.customer_id}, {@order.id}) returning *
    """)

  just_added(@user, row.required(added))
}

pub fn Opened.save(self, edit tx: Tx, changed: Order) -> Opened {
  proved require may_move(self, changed)

  tx.save(Order.rows(), @order, changed)
  Opened { user: @user, order: changed, is_locked: @is_locked }
}

pub fn Opened.lock_customer(self, edit tx: Tx) { lock_customer(edit tx, @order.customer_id) }

// Until the commit, an admin can't change the products that stand in for those that were ordered.
pub fn Opened.lock_substitutes(self, edit tx: Tx) {
  ids = tx.all<Int>("""
    select distinct pick.product_id from {@lines()} join {@picks()} on pick.line = line.number
    where pick.product_id <> line.product_id
    """)

  _ = tx.all<Int>("select id from {Products.rows()} where id = any({ids}) for share")
}

// The customer's exclusions as they are now, which may be newer than the order.
pub fn Opened.exclusions(self, edit tx: Tx) -> Exclusions {
  row.required(
    tx.one<Exclusions>("select * from {Accounts.rows()} where id = {@order.customer_id}")
  )
}

// ## An order's records
//
// Whoever has opened an order can read them. Each route that writes them has to prove that it may.

pub type Lines {}
Lines is tables.Shared { name = "line" }

pub fn Opened.lines(self) -> sql.Rows<Lines> {
  Lines.rows().where("order_id = {@order.id}").read_only()
}

pub fn Opened.writable_lines(self) -> sql.Writable<Lines, sql.Everyone> {
  proved require may_order(self) or may_pick(self) or may_answer(self)

  Lines.rows().restrict_to("order_id = {@order.id}")
}

pub type Picks {}
Picks is tables.Shared { name = "pick" }

pub fn Opened.picks(self) -> sql.Rows<Picks> {
  Picks.rows().where("order_id = {@order.id}").read_only()
}

pub fn Opened.writable_picks(self) -> sql.Writable<Picks, sql.Everyone> {
  proved require may_pick(self) or (may_close(self) and @order.status is :picking)

  Picks.rows().restrict_to("order_id = {@order.id}")
}

pub type Bags {}
Bags is tables.Shared { name = "bag" }

pub fn Opened.bags(self) -> sql.Rows<Bags> {
  Bags.rows().where("order_id = {@order.id}").read_only()
}

pub fn Opened.writable_bags(self) -> sql.Writable<Bags, sql.Everyone> {
  proved require may_pick(self) or may_collect(self) or may_hand_over(self) or may_close(self)

  Bags.rows().restrict_to("order_id = {@order.id}")
}

pub type Losses {}
Losses is tables.Shared { name = "loss" }

pub fn Opened.losses(self) -> sql.Rows<Losses> {
  Losses.rows().where("order_id = {@order.id}").read_only()
}

pub fn Opened.writable_losses(self) -> sql.Writable<Losses, sql.Everyone> {
  proved require may_settle(self) or may_complain(self)

  Losses.rows().restrict_to("order_id = {@order.id}")
}

pub type Complaints {}
Complaints is tables.Shared { name = "complaint" }

pub fn Opened.complaints(self) -> sql.Rows<Complaints> {
  Complaints.rows().where("order_id = {@order.id}").read_only()
}

pub fn Opened.writable_complaints(self) -> sql.Writable<Complaints, sql.Everyone> {
  proved require may_complain(self)

  Complaints.rows().restrict_to("order_id = {@order.id}")
}

// ## Who may change an order, and when

spec fn is_locked_by(opened: Opened, role: Role, status: Status) -> Bool {
  opened.is_locked and opened.user.role == role and opened.order.status == status
}

// An agent only places an order as a redelivery.
pub spec fn may_order(opened: Opened) -> Bool {
  is_for_customer(opened) and opened.order.status is :placed
}

pub spec fn may_complain(opened: Opened) -> Bool {
  is_for_customer(opened) and opened.order.status is :settled
}

spec fn is_for_customer(opened: Opened) -> Bool {
  opened.is_locked
    and (opened.user.role is :agent
      or (opened.user.role is :customer and opened.order.customer_id == opened.user.id))
}

pub spec fn may_answer(opened: Opened) -> Bool {
  is_locked_by(opened, :customer, :picking) and opened.order.customer_id == opened.user.id
}

pub spec fn may_pick(opened: Opened) -> Bool {
  is_locked_by(opened, :picker, :picking) and opened.order.picker_id == opened.user.id
}

pub spec fn may_collect(opened: Opened) -> Bool { is_locked_by(opened, :rider, :packed) }

pub spec fn may_hand_over(opened: Opened) -> Bool {
  is_locked_by(opened, :rider, :collected) and opened.order.rider_id == opened.user.id
}

pub spec fn may_close(opened: Opened) -> Bool {
  opened.is_locked and opened.user.role is :agent and opened.order.status is not :settled
}

// A picker settles an order that has no bags.
pub spec fn may_settle(opened: Opened) -> Bool {
  may_pick(opened) or may_hand_over(opened) or may_close(opened)
}

// An order only moves forward. Nothing else about it changes, but for who has taken it.
spec fn may_move(opened: Opened, changed: Order) -> Bool {
  moved = Order { ..opened.order, status: changed.status }
  match changed.status {
    :placed => false
    :picking => is_locked_by(opened, :picker, :placed)
      and changed == Order { ..moved, picker_id: opened.user.id }
    :packed => may_pick(opened) and changed == moved
    :collected => may_collect(opened) and changed == Order { ..moved, rider_id: opened.user.id }
    :settled => may_settle(opened) and changed == moved
  }
}
