// The people who call the server in scenes/, and the requests that they send.
import json { Json }
import server/scenarios { Reply, TestClient, as_user }

pub const admin_token: Str = "the admin's token for tests"

fn with_token(name: Str, token: Str) -> TestClient {
  as_user(name).with_header("authorization", "Bearer {token}")
}

pub fn admin() -> TestClient { with_token("admin", admin_token) }

pub fn join(name: Str, role: Str) -> TestClient {
  body = json.object().put("name", name).put("role", role).finish()
  id = admin().post("/accounts", body).int_at("id")
  with_token(name, admin().post("/accounts/{id}/token", "").text_at("token"))
}

// ## Replies

// For a request that only sets the scene.
pub fn expect_ok(reply: Reply) { expect reply.status() is 200..=204 }

// A refusal's status and code, as in "409 excluded".
pub fn refusal(reply: Reply) -> Text { "{reply.status()} {reply.text_at("code")}" }

// A line's charge and approval, as in "280 pending".
pub fn verdict(line: Reply) -> Text { "{line.int_at("charge_cents")} {line.text_at("approval")}" }

// Each of a reply's shortfalls, as in "500 of 2: transit, rider, refund 70".
pub fn shortfalls(reply: Reply) -> List<Text> {
  List.filled_by(Size(reply.int_at("shortfalls.size")), index => {
    at = "shortfalls.{index}"
    what = "{reply.int_at("{at}.amount")} of {reply.int_at("{at}.product_id")}"
    place = "{reply.text_at("{at}.step")}, {reply.text_at("{at}.blamed")}"
    "{what}: {place}, {reply.text_at("{at}.remedy")} {reply.int_at("{at}.cents")}"
  })
}

// Each shortfall of goods that were packed, as in "1000 damaged in bag 2: transit, rider, 150".
pub fn shortfalls_in_bags(reply: Reply) -> List<Text> {
  all = List.filled_by(Size(reply.int_at("shortfalls.size")), index => "shortfalls.{index}")
  all.filter(at => reply.json_at(at).contains(`"bag":`)).map(at => {
    what = "{reply.int_at("{at}.amount")} {reply.text_at("{at}.reason")}"
    place = "{reply.text_at("{at}.step")}, {reply.text_at("{at}.blamed")}"
    "{what} in bag {reply.int_at("{at}.bag")}: {place}, {reply.int_at("{at}.cents")}"
  })
}

// ## The catalog

// `stock_shelves` adds these in order, so they're the products' ids.
pub const milk = 1        // 1 l for 1.50
pub const small_milk = 2  // 500 ml for 0.70
pub const fancy_milk = 3  // 1 l for 2.00, from Élan
pub const nut_milk = 4    // 1 l for 1.40, with tree nuts
pub const tomatoes = 5    // 2.99 a kilo
pub const eggs = 6        // 6 for 2.40

pub fn stock_shelves() {
  for product in [
    `{"name":"Milk","measure":"milliliters","size":1000,"price_cents":150,"contains":["milk"]}`,
    `{"name":"Small","measure":"milliliters","size":500,"price_cents":70,"contains":["milk"]}`,
    `{"name":"Fancy","brand":"Élan","measure":"milliliters","size":1000,"price_cents":200,"contains":["milk"]}`,
    `{"name":"Almond","measure":"milliliters","size":1000,"price_cents":140,"contains":["tree_nut"]}`,
    `{"name":"Tomatoes","measure":"grams","size":1000,"is_weighed":true,"price_cents":299,"contains":[]}`,
    `{"name":"Eggs","measure":"pieces","size":6,"price_cents":240,"contains":["egg"]}`,
  ] {
    expect admin().post("/products", product).status() == 201
  }
}

// Adds a 100 g bar, and returns its id.
pub fn add_bar(brand: Str, price_cents: Int) -> Int {
  body = """
    \{"name":"Bar","brand":{json.quote(brand)},"measure":"grams","size":100,
      "price_cents":{price_cents},"contains":[]}
    """
  admin().post("/products", body).int_at("id")
}

// Adds something that's weighed, and returns its id.
pub fn add_fruit(cents_a_kilo: Int) -> Int {
  body = """
    \{"name":"Fruit","measure":"grams","size":1000,"is_weighed":true,
      "price_cents":{cents_a_kilo},"contains":[]}
    """
  admin().post("/products", body).int_at("id")
}

pub fn change_product(id: Int, changes: Str) {
  expect admin().patch("/products/{id}", changes).status() == 204
}

// ## Customers

pub fn set_preferences(customer: TestClient, substitution: Str, exclusions: Str = "\{}") {
  body = "\{\"substitution\":\"{substitution}\",\"exclusions\":{exclusions}}"
  expect customer.put("/preferences", body).status() == 204
}

pub fn exclude_brands(customer: TestClient, brands: List<Text>) {
  set_preferences(customer, "allow", json.object().put("brands", brands).finish())
}

pub data Wanted {
  product_id: Int,
  quantity: Int,
  substitution: Text? = none,
  backup_product_id: Int? = none,
}

Wanted is Json

pub fn order_lines(customer: TestClient, lines: List<Wanted>) -> Reply {
  customer.post("/orders", json.object().put("lines", lines).finish())
}

// Takes each line's product and quantity.
pub fn try_order(customer: TestClient, lines: [(Int, Int)]) -> Reply {
  order_lines(customer, lines.map(((product_id, quantity)) => Wanted { product_id, quantity }))
}

// Returns the order's path.
pub fn order(customer: TestClient, lines: [(Int, Int)]) -> Text {
  "/orders/{try_order(customer, lines).int_at("id")}"
}

// ## Pickers

data Taken is Json { bag: Int, product_id: Int, quantity: Int, match_price: Bool }

// Takes each pick's bag, product and quantity.
pub fn pick(
  picker: TestClient,
  path: Str,
  line: Int,
  picks: [(Int, Int, Int)],
  match_price: Bool = false,
) -> Reply {
  taken =
    picks.map(((bag, product_id, quantity)) => Taken { bag, product_id, quantity, match_price })
  picker.put("{path}/lines/{line}/picks", json.object().put("picks", taken).finish())
}

// One order, and everyone who has a part in it.
pub data Job {
  path: Text,
  customer: TestClient,
  picker: TestClient,
  rider: TestClient,
  agent: TestClient,
}

// Places an order for a new customer who allows substitutes, and starts picking it.
pub fn Job.allowing(lines: [(Int, Int)], name: Str = "ann") -> Job {
  customer = join(name, "customer")
  set_preferences(customer, "allow")
  start_job(customer, order(customer, lines), name)
}

// The same for one who has set no preferences, and so is asked about substitutes.
pub fn Job.asking(lines: List<Wanted>) -> Job {
  customer = join("ann", "customer")
  start_job(customer, "/orders/{order_lines(customer, lines).int_at("id")}", "ann")
}

fn start_job(customer: TestClient, path: Text, name: Str) -> Job {
  picker = join("{name}'s picker", "picker")
  (rider, agent) = (join("{name}'s rider", "rider"), join("{name}'s agent", "agent"))
  expect picker.post("{path}/start", "").status() == 200
  Job { path, customer, picker, rider, agent }
}

// Takes how many bottles of milk are picked into bags 1, 2 and so on, which is all that's ordered.
pub fn milk_in_bags(counts: [Int], name: Str = "ann") -> Job {
  job = Job.allowing([(milk, counts.sum())], name)
  expect_ok(job.pick(1, List.filled_by(counts.size, index => (index + 1, milk, counts[index]))))
  job
}

pub fn Job.status(self) -> Text { @customer.get(@path).text_at("status") }

pub fn Job.pick(self, line: Int, picks: [(Int, Int, Int)], match_price: Bool = false) -> Reply {
  pick(@picker, @path, line, picks, match_price)
}

pub fn Job.answer(self, line: Int, revision: Int, answer: Str) -> Reply {
  body = json.object().put("revision", revision).put("answer", answer).finish()
  @customer.post("{@path}/lines/{line}/answer", body)
}

pub fn Job.pack(self) -> Reply { @picker.post("{@path}/pack", "") }

// ## Riders

data SeenBag is Json { number: Int, seal: Text }

pub fn seen(sealed: [Int], opened: [Int] = []) -> Text {
  bags = sealed.map(number => SeenBag { number, seal: "sealed" })
    + opened.map(number => SeenBag { number, seal: "opened" })
  json.object().put("bags", bags).finish()
}

pub fn Job.collect(self, sealed: [Int], opened: [Int] = []) -> Reply {
  @rider.post("{@path}/collect", seen(sealed, opened))
}

pub fn Job.hand_over(self, sealed: [Int], opened: [Int] = []) -> Reply {
  @rider.post("{@path}/hand-over", seen(sealed, opened))
}

// Packs the order, and has it collected. A bag that isn't named goes sealed.
pub fn Job.send_out(self, opened_at_shop: [Int] = [], left_at_shop: [Int] = []) {
  _ = @pack_and_collect(opened_at_shop, left_at_shop)
}

// The same, and then has it handed over.
pub fn Job.deliver(
  self,
  opened_at_shop: [Int] = [],
  left_at_shop: [Int] = [],
  opened_on_way: [Int] = [],
  lost_on_way: [Int] = [],
) {
  arrived = without(@pack_and_collect(opened_at_shop, left_at_shop), lost_on_way)
  opened = opened_at_shop + opened_on_way
  expect @hand_over(without(arrived, opened), opened).text_at("status") == "settled"
}

// Returns the bags that were collected.
fn Job.pack_and_collect(self, opened: [Int], left: [Int]) -> List<Int> {
  packed = @pack()
  expect packed.text_at("status") == "packed"
  all = List.filled_by(Size(packed.int_at("bags.size")), at => packed.int_at("bags.{at}.number"))
  taken = without(all, left)
  expect @collect(without(taken, opened), opened).text_at("status") == "collected"
  taken
}

fn without(bags: [Int], others: [Int]) -> List<Int> {
  expect others.all(bag => bags.has(bag))
  bags.filter(bag => not others.has(bag))
}

pub fn Job.bill(self) -> Reply { @customer.get("{@path}/bill") }

// ## Agents

pub fn Job.trace(self) -> Reply { @agent.get("{@path}/trace") }

pub fn Job.close(self, sealed: [Int] = [], opened: [Int] = []) -> Reply {
  @agent.post("{@path}/close", seen(sealed, opened))
}

// ## Complaints

pub data Fault is Json { quantity: Int, reason: Text, bag: Int? }
pub data Item is Json { product_id: Int, received: Int, faults: List<Fault>? }

// Takes each fault's quantity, reason and bag.
pub fn item(product_id: Int, received: Int, listed: [(Int, Str, Int?)] = []) -> Item {
  faults = listed.map(((quantity, reason, bag)) => Fault { quantity, reason, bag })
  Item { product_id, received, faults: if faults.is_empty() { none } else { faults } }
}

// The same order, with someone else speaking for its customer.
pub fn Job.by(self, caller: TestClient) -> Job { Job { ..self, customer: caller } }

pub fn Job.send_complaint(self, items: List<Item>, wants: Str = "refund") -> Reply {
  body = json.object().put("wants", wants).put("items", items).finish()
  @customer.post("{@path}/complaints", body)
}

// Takes each product, and how much of it was received.
pub fn Job.complain(self, counts: [(Int, Int)], wants: Str = "refund") -> Reply {
  @send_complaint(counts.map(((product_id, received)) => item(product_id, received)), wants)
}

pub fn Job.ask_again(self, counts: [(Int, Int)]) -> Reply { @complain(counts, "redelivery") }

// Complains about one product, with its faults.
pub fn Job.report(
  self,
  product_id: Int,
  received: Int,
  faults: [(Int, Str, Int?)],
  wants: Str = "refund",
) -> Reply {
  @send_complaint([item(product_id, received, faults)], wants)
}

// Starts picking the redelivery that a complaint was given.
pub fn Job.start_redelivery(self, decided: Reply) -> Job {
  path = "/orders/{decided.int_at("redelivery_id")}"
  expect @picker.post("{path}/start", "").status() == 200
  Job { ..self, path }
}
