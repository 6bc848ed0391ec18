// An excluded substitute is stopped at the pick, at packing and at collection.
import tasks
import server/scenarios
import ../brands
import ../clients {
  Job, Wanted, add_bar, add_fruit, admin, change_product, exclude_brands, expect_ok, fancy_milk,
  join, milk, nut_milk, order, pick, refusal, set_preferences, shortfalls_in_bags, small_milk,
}
import ../main { database_accepts, database_packs, with_server }

with main

// ## At the pick and at packing

test "an excluded substitute is refused, even if it was excluded after the order was placed" {
  with_server(() => {
    job = Job.allowing([(milk, 1)])
    set_preferences(
      job.customer,
      "allow",
      `{"ingredients":["tree_nut"],"brands":["éLAN"],"product_ids":[2]}`,
    )
    expect job.picker.get("{job.path}/exclusions").text_at("ingredients.0") == "tree_nut"
    for product in [nut_milk, fancy_milk, small_milk] {
      expect job.pick(1, [(1, product, 1)]).text_at("code") == "excluded"
    }

    expect job.customer.get(job.path).int_at("lines.0.picks.size") == 0
  })
}

test "an exclusion or an ingredient that's added after the pick stops even an approved substitute" {
  with_server(() => {
    job = Job.allowing([(milk, 1)])
    expect_ok(job.pick(1, [(1, fancy_milk, 1)]))
    expect_ok(job.answer(1, 1, "approved"))
    set_preferences(job.customer, "allow", `{"brands":["Élan"]}`)
    expect job.pack().text_at("code") == "excluded"

    set_preferences(job.customer, "allow", `{"ingredients":["soy"]}`)
    change_product(fancy_milk, `{"contains":["milk","soy"]}`)
    expect job.pack().text_at("code") == "excluded"

    expect_ok(job.pick(1, []))
    expect job.pack().text_at("status") == "settled"
  })
}

test "the database refuses to pack an excluded substitute, even if it's approved" {
  with_server(() => {
    job = Job.allowing([(milk, 2)])
    expect_ok(job.pick(1, [(1, milk, 1), (1, fancy_milk, 1)]))
    expect_ok(job.answer(1, 1, "approved"))
    for exclusions in [
      `{"ingredients":["soy","milk"]}`,
      `{"brands":["a","Élan"]}`,
      `{"product_ids":[9,3]}`,
    ] {
      set_preferences(job.customer, "allow", exclusions)
      for status in ["packed", "collected", "settled"] {
        expect not database_accepts("update orders set status = {status}")
      }
    }

    // Neither the ordered product nor another customer's exclusions count.
    set_preferences(
      job.customer,
      "allow",
      `{"ingredients":["soy"],"brands":["a"],"product_ids":[1]}`,
    )
    set_preferences(join("bo", "customer"), "allow", `{"brands":["Élan"],"product_ids":[3]}`)
    expect database_packs()
  })
}

// ## At collection

// The customer excludes peanut. Bag 1 has milk, and bag 2 a substitute that isn't known to have
// any.
fn packed_with_substitute() -> Job {
  job = Job.allowing([(milk, 2)])
  set_preferences(job.customer, "allow", `{"ingredients":["peanut"]}`)
  expect_ok(job.pick(1, [(1, milk, 1), (2, nut_milk, 1)]))
  expect job.pack().text_at("status") == "packed"
  job
}

test "an exclusion that comes after packing is saved, and only stops the collection while it stands" {
  with_server(() => {
    job = Job.allowing([(milk, 1)])
    expect_ok(job.pick(1, [(1, nut_milk, 1)]))
    expect_ok(job.pack())
    set_preferences(job.customer, "allow", `{"ingredients":["tree_nut"]}`)
    expect refusal(job.collect([1])) == "409 excluded"
    set_preferences(job.customer, "allow")
    expect job.collect([1]).status() == 200
    set_preferences(job.customer, "allow", `{"ingredients":["tree_nut"]}`)
    expect job.hand_over([1]).status() == 200
  })
}

test "a bag whose substitute turns out to be excluded stays at the shop, and the others can go" {
  with_server(() => {
    job = packed_with_substitute()
    packed = job.customer.get(job.path)
    change_product(nut_milk, `{"contains":["peanut"]}`)
    refused = job.collect([1, 2])
    expect refused.status() == 409 and refused.text_at("code") == "excluded"
    expect refused.text_at("error") == "Bag 2 has a substitute that the customer has excluded."
    expect job.customer.get(job.path).body == packed.body

    other = Job { ..job, rider: join("ray", "rider") }
    expect other.collect([1]).status() == 200 and other.hand_over([1]).status() == 200
    expect shortfalls_in_bags(job.trace()) == ["1000 missing in bag 2: collection, shop, 140"]
    expect job.bill().int_at("total_cents") == 150
  })
}

test "an excluded backup keeps all of its bag at the shop, unless an agent says that it arrived" {
  with_server(() => {
    apples = add_fruit(300)
    job = Job.asking([
      Wanted { product_id: milk, quantity: 1, substitution: "refuse", backup_product_id: nut_milk },
      Wanted { product_id: apples, quantity: 1000, substitution: "allow" },
    ])
    expect_ok(job.pick(1, [(1, nut_milk, 1)]))
    expect_ok(job.pick(2, [(1, apples, 400), (2, apples, 600)]))
    expect_ok(job.pack())
    set_preferences(job.customer, "allow", "\{\"product_ids\":[{nut_milk}]}")
    refused = job.collect([2, 1])
    expect refusal(refused) == "409 excluded"
    expect refused.text_at("error") == "Bag 1 has a substitute that the customer has excluded."

    is_closed = each(false, true)
    if is_closed {
      expect_ok(job.close([1, 2]))
      expect job.bill().int_at("refunded_cents") == 0 and job.bill().int_at("total_cents") == 440
    } else {
      expect_ok(job.collect([2]))
      expect_ok(job.hand_over([2]))
      expect shortfalls_in_bags(job.trace()) == [
        "1000 missing in bag 1: collection, shop, 140",
        "400 missing in bag 1: collection, shop, 120",
      ]
      expect job.bill().int_at("total_cents") == 180
    }
  })
}

test "exclusions are tested after a collection's other refusals, and only of substitutes" {
  with_server(() => {
    job = packed_with_substitute()
    for product in [milk, nut_milk] { change_product(product, `{"contains":["peanut"]}`) }
    expect refusal(job.collect([])) == "409 no_bags"
    expect refusal(job.collect([2, 2])) == "400 repeated_bag"
    expect refusal(job.collect([2, 3])) == "409 unexpected_bag"
    expect refusal(job.collect([1], opened: [2])) == "409 excluded"
    expect job.collect([1]).status() == 200
    expect refusal(job.collect([2])) == "409 wrong_status"
  })
}

test "an ingredient that's added after collection comes too late" {
  with_server(() => {
    job = packed_with_substitute()
    expect_ok(job.collect([1, 2]))
    change_product(nut_milk, `{"contains":["peanut"]}`)
    expect job.hand_over([1, 2]).status() == 200 and job.bill().int_at("total_cents") == 290
  })
}

// ## Races

// Has the job `advance` to its `next` status, just as something comes to exclude its substitute.
// It has to be refused if that change is saved first.
fn race_with_exclusion(job: Job, substitute: Int, next: Str, advance: fn() -> scenarios.Reply) {
  set_preferences(job.customer, "allow", `{"ingredients":["peanut"],"brands":["Elan","Lowicz"]}`)
  at_first = job.status()

  // The database's own rule knows the first of these brands, and not the second.
  (caller, method, path, body) = each(
    (admin(), "PATCH", "/products/{substitute}", `{"contains":["peanut"]}`),
    (admin(), "PATCH", "/products/{substitute}", `{"brand":"Élan"}`),
    (admin(), "PATCH", "/products/{substitute}", `{"brand":"Łowicz"}`),
    (
      job.customer,
      "PUT",
      "/preferences",
      "\{\"substitution\":\"allow\",\"exclusions\":\{\"product_ids\":[{substitute}]}}",
    ),
  )

  (advanced, once_saved) = simulate(
    only: [],
    () => tasks.all(
      () => advance(),
      () => {
        expect caller.call(method, path, body).status() == 204
        job.status()
      },
    ),
  )

  if advanced.status() == 200 {
    expect once_saved == next and job.status() == next
  } else {
    expect refusal(advanced) == "409 excluded"
    expect once_saved == at_first and job.status() == at_first
  }
}

test "whatever comes to exclude a substitute counts if it's saved before the order is packed" {
  set_time_limit(5m)
  with_server(() => {
    job = Job.allowing([(milk, 1)])
    expect_ok(job.pick(1, [(1, small_milk, 2)]))
    race_with_exclusion(job, small_milk, "packed", () => job.pack())
  })
}

test "whatever comes to exclude a substitute counts if it's saved before its bag is collected" {
  set_time_limit(5m)
  with_server(() => {
    job = packed_with_substitute()
    race_with_exclusion(job, nut_milk, "collected", () => job.collect([1, 2]))
  })
}

// ## Brands

test "an excluded brand is refused at the pick, however either side wrote it" {
  with_server(() => {
    job = Job.allowing([(add_bar("Own", 200), 1)])
    for (excluded, brand) in [
      ("Nestle", "Nestlé"),
      ("Nestlé", "NESTLE"),
      ("Muller", "Müller"),
      ("Haagen Dazs", "Häagen-Dazs"),
      ("Kellogg's", "Kellogg’s"),
      ("Kelloggs", "Kellogg's"),
      ("Coca Cola", "Coca-Cola"),
      ("cocacola", "Coca-Cola"),
      ("Dr Oetker", "Dr. Oetker"),
      ("明治", "明治"),
      ("+", "+"),
    ] {
      exclude_brands(job.customer, [excluded])
      refused = job.pick(1, [(1, add_bar(brand, 180), 1)])
      expect refused.status() == 409 and refused.text_at("code") == "excluded"
      expect job.customer.get(job.path).int_at("lines.0.picks.size") == 0
    }
  })
}

test "an exclusion doesn't cover another brand, or a longer or shorter name" {
  with_server(() => {
    job = Job.allowing([(add_bar("Own", 200), 1)])
    for (excluded, brand) in [
      ("Dove", "Dover"),
      ("7UP", "UP"),
      ("Nestle", "Nestlé S.A."),
      ("Muller", "Mueller"),
      ("明治", "森永"),
      ("+", "&"),
    ] {
      exclude_brands(job.customer, [excluded])
      line = job.pick(1, [(1, add_bar(brand, 180), 1)])
      expect line.int_at("charge_cents") == 180 and line.text_at("approval") == "not_needed"
    }
  })
}

test "an approved substitute isn't packed once its brand is excluded without its accent" {
  with_server(() => {
    job = Job.allowing([(add_bar("Own", 200), 1)])
    expect_ok(job.pick(1, [(1, add_bar("Müller", 180), 1)]))
    expect job.answer(1, 1, "approved").text_at("approval") == "approved"
    exclude_brands(job.customer, ["muller"])
    held = job.pack()
    expect held.status() == 409 and held.text_at("code") == "excluded"

    expect_ok(job.pick(1, []))
    expect job.pack().status() == 200
  })
}

test "the database knows the common spellings of an excluded brand" {
  with_server(() => {
    job = Job.allowing([(add_bar("Own", 200), 1)])
    for (excluded, brand, is_same) in [
      ("Nestle", "NESTLÉ®", true),
      ("Haagen Dazs", "Häagen-Dazs™", true),
      ("Kellogg's", "Kellogg’s", true),
      ("明治", "明治", true),
      ("+", "+", true),
      ("Nestle", "Nestlé S.A.", false),
      ("明治", "森永", false),
      ("明治 1", "森永 1", false),
      ("+", "&", false),
      ("own", "Other", false),
    ] {
      exclude_brands(job.customer, [])
      expect job.pick(1, [(1, add_bar(brand, 180), 1)]).status() == 200
      exclude_brands(job.customer, [excluded])
      expect (brand, database_packs()) == (brand, not is_same)
    }
  })
}

// Otherwise an order that the server had passed could never be packed.
test "the database never takes two brands for the same one if the server doesn't" {
  set_time_limit(120s)
  var spellings = List<(Text, Text)>()
  for code in 1..0x2300 {
    if Char.of(u32(code)) is some(c) { spellings.push(("x{c}y", brands.key("x{c}y"))) }
  }

  with_server(() => {
    job = Job.allowing([(add_bar("Own", 200), 1)])
    for brand in ["xy"] + "aceinouy2".char_list().map(c => "x{c}y") {
      expect database_accepts("update account set excluded_brands = array[]::text[]")
      expect job.pick(1, [(1, add_bar(brand, 180), 1)]).status() == 200
      others = spellings.filter(((_, key)) => key != brand).map(((spelling, _)) => spelling)
      expect database_accepts(
        "update account set excluded_brands = {others}::text[] where role = 'customer'"
      )
      expect database_packs()
    }
  })
}

test "brands are shown as they were typed" {
  with_server(() => {
    ann = join("ann", "customer")
    exclude_brands(ann, ["Haagen Dazs", "Nestlé"])
    expect ann.get("/preferences").json_at("exclusions.brands") == `["Haagen Dazs","Nestlé"]`
    expect ann.get("/products/{add_bar("Häagen-Dazs", 180)}").text_at("brand") == "Häagen-Dazs"
  })
}

test "a customer can order a brand that they've excluded" {
  with_server(() => {
    (ann, pat, bar) = (join("ann", "customer"), join("pat", "picker"), add_bar("Nestlé", 200))
    exclude_brands(ann, ["Nestle"])
    path = order(ann, [(bar, 1)])
    expect_ok(pat.post("{path}/start", ""))
    expect pick(pat, path, 1, [(1, bar, 1)]).int_at("charge_cents") == 200
    expect pat.post("{path}/pack", "").text_at("status") == "packed"
  })
}
