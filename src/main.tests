// These tests run the real server beside an empty database, on a simulated network and clock.
import tasks
import ./clients {
  Job, add_fruit, change_product, eggs, expect_ok, item, milk, milk_in_bags, nut_milk, refusal,
  seen, shortfalls, shortfalls_in_bags, small_milk, tomatoes,
}

with main

// ## The bill

test "the database refuses to make good more than was picked, or to blame a rider for a sealed bag" {
  with_server(() => {
    job = milk_in_bags([2])
    job.deliver()

    // The columns are the order, line, pick, units before, units, cents and step.
    expect not database_accepts("insert into loss values (1, 1, 1, 0, 1, 150, 'transit')")
    expect database_accepts("insert into loss values (1, 1, 1, 0, 1, 150, 'packing')")
    expect not database_accepts("insert into loss values (1, 1, 1, 0, 1, 150, 'packing')")
    expect not database_accepts("insert into loss values (1, 1, 1, 1, 2, 150, 'packing')")
    expect not database_accepts("insert into loss values (1, 1, 1, 1, 1, 151, 'packing')")
  })
}

test "the database refuses to blame a rider for spoiled or wrong goods, even in an opened bag" {
  with_server(() => {
    job = milk_in_bags([1])
    job.deliver(opened_on_way: [1])

    // This is a loss as it was recorded before there were reasons.
    expect database_accepts("insert into loss values (1, 1, 1, 0, 1, 150, 'transit')")
    expect job.trace().text_at("shortfalls.0.reason") == "missing"

    expect not database_accepts("update loss set reason = 'spoiled'")
    expect not database_accepts("update loss set reason = 'wrong'")
    expect database_accepts("update loss set reason = 'damaged'")
    expect job.trace().text_at("shortfalls.0.reason") == "damaged"
  })
}

// ## Tracing

test "a trace matches the three records, and says where each shortfall happened" {
  with_server(() => {
    job = Job.allowing([(milk, 4), (tomatoes, 500), (eggs, 1)])
    expect_ok(job.pick(1, [(1, milk, 1), (2, small_milk, 2), (3, small_milk, 1)]))
    expect_ok(job.pick(2, [(1, tomatoes, 520)]))
    job.deliver(left_at_shop: [3], lost_on_way: [2])

    traced = job.trace()
    expect traced.json_at("lines.0")
      == `{"number":1,"product_id":1,"measure":"milliliters","ordered":4000,"picked":2500,"collected":2000,"delivered":1000}`
    expect shortfalls(traced) == [
      "1500 of {milk}: picking, shop, substituted 0",
      "1500 of {milk}: picking, shop, not_charged 0",
      "1000 of {small_milk}: transit, rider, refund 140",
      "500 of {small_milk}: collection, shop, refund 70",
      "6 of {eggs}: picking, shop, not_charged 0",
    ]
    for index in 0..5 {
      expect traced.text_at("shortfalls.{index}.reason") == "missing"
    }

    expect job.customer.get("{job.path}/trace").status() == 403
  })
}

// ## Complaints

test "a complaint is refunded, and traced by the seal of each bag" {
  with_server(() => {
    job = Job.allowing([(milk, 2), (tomatoes, 500), (eggs, 1)])
    expect_ok(job.pick(1, [(1, milk, 2)]))
    expect_ok(job.pick(2, [(2, tomatoes, 480)]))
    expect_ok(job.pick(3, [(3, eggs, 1)]))
    job.send_out(opened_at_shop: [3])
    expect job.complain([(milk, 1)]).text_at("code") == "wrong_status"
    expect_ok(job.hand_over([1], opened: [2, 3]))

    decided = job.complain([(milk, 1), (tomatoes, 240), (eggs, 0)])
    expect decided.status() == 201 and decided.int_at("refund_cents") == 150 + 71 + 240
    expect shortfalls(decided) == [
      "1000 of {milk}: packing, picker, refund 150",
      "20 of {tomatoes}: picking, shop, not_charged 0",
      "240 of {tomatoes}: transit, rider, refund 71",
      "6 of {eggs}: collection, shop, refund 240",
    ]
    expect job.bill().int_at("total_cents") == 150 + 72

    // A later complaint leaves this one's decision as it was.
    expect job.complain([(milk, 0)]).int_at("refund_cents") == 150
    expect job.agent.get("{job.path}/complaints/1").body == decided.body
    expect job.customer.get("{job.path}/complaints").int_at("items.size") == 2
  })
}

test "a complaint about what the bill has dealt with is explained, and not paid again" {
  with_server(() => {
    job = Job.allowing([(milk, 2), (eggs, 1)])
    expect_ok(job.pick(1, [(1, small_milk, 3)]))
    expect_ok(job.pick(2, [(2, eggs, 1)]))
    job.deliver(lost_on_way: [1])

    decided = job.complain([(milk, 0)])
    expect shortfalls(decided) == [
      "1500 of {milk}: picking, shop, substituted 0",
      "500 of {milk}: picking, shop, not_charged 0",
      "1500 of {small_milk}: transit, rider, refund 210",
    ]
    expect decided.int_at("refund_cents") == 0
    expect job.complain([(small_milk, 0)]).int_at("refund_cents") == 0
    expect job.complain([(tomatoes, 0)]).text_at("code") == "not_in_order"
    expect job.complain([(eggs, 0), (eggs, 0)]).text_at("code") == "repeated_product"
    expect job.complain([(eggs, -1)]).status() == 400
    expect job.bill().int_at("total_cents") == 240
  })
}

test "one product is counted as a whole, though it's on two lines and in two bags" {
  with_server(() => {
    job = Job.allowing([(milk, 1), (small_milk, 1)])
    expect_ok(job.pick(1, [(1, small_milk, 2)]))
    expect_ok(job.pick(2, [(2, small_milk, 1)]))
    job.deliver(opened_on_way: [1])
    expect shortfalls(job.complain([(small_milk, 2)]))
      == ["500 of {small_milk}: packing, unknown, refund 70"]
  })
}

test "weight that was never charged for isn't refunded or redelivered" {
  with_server(() => {
    job = Job.allowing([(tomatoes, 500)])
    expect job.pick(1, [(1, tomatoes, 5000)]).int_at("charge_cents") == 164  // for 550 g
    job.deliver()
    expect shortfalls(job.complain([(tomatoes, 600)])) == []

    expect_ok(job.complain([(tomatoes, 500)]))
    expect shortfalls(job.ask_again([(tomatoes, 0)])) == [
      "50 of {tomatoes}: packing, picker, refund 14",
      "500 of {tomatoes}: packing, picker, redelivery 150",
    ]
  })
}

test "a matched substitute's free weight isn't refunded" {
  with_server(() => {
    (job, pears) = (Job.allowing([(add_fruit(300), 1000)]), add_fruit(400))
    line = job.pick(1, [(1, pears, 1000), (2, pears, 900)], match_price: true)
    expect line.int_at("picks.0.charge_cents") == 300 and line.int_at("picks.1.charge_cents") == 0
    job.deliver()

    first = job.complain([(pears, 1000)])
    expect first.int_at("refund_cents") == 0 and shortfalls_in_bags(first) == []
    expect shortfalls_in_bags(job.complain([(pears, 800)]))
      == ["200 missing in bag 1: packing, picker, 60"]
    expect job.bill().int_at("total_cents") == 240
  })
}

test "a matched substitute is charged for what it covers, or what its charge buys if that's more" {
  with_server(() => {
    (cents_a_kilo, grams, charge, refund) =
      each((400, 1200, 300, 0), (200, 1200, 240, 40), (200, 1600, 300, 100))
    (job, fruit) = (Job.allowing([(add_fruit(300), 1000)]), add_fruit(cents_a_kilo))
    expect job.pick(1, [(1, fruit, grams)], match_price: true).int_at("charge_cents") == charge
    job.deliver()
    expect job.complain([(fruit, 1000)]).int_at("refund_cents") == refund
  })
}

test "a customer and an agent who report the same unit at once get one refund" {
  with_server(() => {
    job = milk_in_bags([3])
    job.deliver()
    callers = [job.customer, job.agent, job.customer]
    refunds = simulate(only: [], () => tasks.map_index(3, i => {
      job.by(callers[i]).complain([(milk, 2)]).int_at("refund_cents")
    }))

    expect refunds.sorted() == [0, 0, 150] and job.bill().int_at("total_cents") == 300
  })
}

test "after 100 complaints about an order, only an agent can add one" {
  set_time_limit(120s)
  with_server(() => {
    job = milk_in_bags([3])
    job.deliver()
    for _ in 0..100 { expect job.complain([(milk, 3)]).status() == 201 }
    expect job.complain([(milk, 2)]).text_at("code") == "too_many_complaints"
    expect job.by(job.agent).complain([(milk, 2)]).int_at("refund_cents") == 150
  })
}

// ## Redelivery

test "a redelivery is free, and its units aren't refunded as well" {
  with_server(() => {
    job = milk_in_bags([3])
    job.deliver()
    change_product(milk, `{"price_cents":999}`)
    decided = job.ask_again([(milk, 1)])
    expect shortfalls(decided) == ["2000 of {milk}: packing, picker, redelivery 300"]
    expect decided.int_at("refund_cents") == 0
      and job.complain([(milk, 1)]).int_at("refund_cents") == 0

    again = job.start_redelivery(decided)
    expect again.pick(1, [(1, small_milk, 4)]).text_at("code") == "substitutes_refused"
    expect_ok(again.pick(1, [(1, milk, 2)]))
    again.deliver()
    expect job.bill().int_at("total_cents") == 450 and again.bill().int_at("total_cents") == 0
  })
}

test "whatever a redelivery lacks is refunded" {
  with_server(() => {
    job = milk_in_bags([3])
    job.deliver()
    again = job.start_redelivery(job.ask_again([(milk, 0)]))
    expect_ok(again.pick(1, [(1, milk, 1), (2, milk, 1)]))
    again.deliver(lost_on_way: [2])
    expect again.bill().int_at("total_cents") == -300

    expect shortfalls(again.ask_again([(milk, 0)])) == [
      "1000 of {milk}: picking, shop, refund 150",
      "1000 of {milk}: packing, picker, refund 150",
      "1000 of {milk}: transit, rider, refund 150",
    ]
    expect job.bill().int_at("total_cents") == 450 and again.bill().int_at("total_cents") == -450
  })
}

test "a substitute, or a product that's out of stock, is refunded instead" {
  with_server(() => {
    job = Job.allowing([(milk, 1), (eggs, 1), (tomatoes, 500)])
    expect_ok(job.pick(1, [(1, nut_milk, 1)]))
    expect_ok(job.pick(2, [(1, eggs, 1)]))
    expect_ok(job.pick(3, [(1, tomatoes, 200), (1, tomatoes, 300)]))
    job.deliver()
    change_product(eggs, `{"is_in_stock":false}`)

    decided = job.ask_again([(nut_milk, 0), (eggs, 0), (tomatoes, 0)])
    expect decided.int_at("refund_cents") == 140 + 240

    again = job.start_redelivery(decided)
    shown = job.customer.get(again.path)
    expect shown.int_at("lines.size") == 1 and shown.int_at("lines.0.quantity") == 500
    expect again.pick(1, [(1, tomatoes, 540)]).int_at("charge_cents") == 149
  })
}

test "whatever fails, a unit that's asked for twice at once is made good once" {
  set_time_limit(5m)
  with_server(() => {
    job = milk_in_bags([3])
    job.deliver()
    _ = simulate(() => tasks.map_index(2, i => {
      if i == 0 { job.ask_again([(milk, 2)]) } else { job.by(job.agent).complain([(milk, 2)]) }
    }))

    expect job.ask_again([(milk, 2)]).int_at("shortfalls.size") == 1
    redeliveries = job.customer.get("/orders").int_at("items.size") - 1
    expect (redeliveries, job.bill().int_at("refunded_cents")) is (1, 0) | (0, 150)
  })
}

// ## Blame that's partly in doubt

test "the picker is named for what can only have been lost in packing, and the rest is unknown" {
  with_server(() => {
    job = milk_in_bags([10, 1])
    job.deliver(opened_on_way: [2])
    decided = job.complain([(milk, 1)])
    expect shortfalls_in_bags(decided) == [
      "9000 missing in bag 1: packing, picker, 1350",
      "1000 missing in bag 1: packing, unknown, 150",
    ]
    expect decided.int_at("refund_cents") == 1500 and job.bill().int_at("total_cents") == 150

    expect job.complain([(milk, 1)]).int_at("refund_cents") == 0
    expect job.trace().json_at("shortfalls") == decided.json_at("shortfalls")
  })
}

test "a second complaint splits the blame for what's left, and the first keeps its own" {
  with_server(() => {
    job = milk_in_bags([10, 1])
    job.deliver(opened_on_way: [2])
    first = job.complain([(milk, 10)])
    expect shortfalls_in_bags(first) == ["1000 missing in bag 1: packing, unknown, 150"]
    expect first.int_at("refund_cents") == 150

    second = job.complain([(milk, 5)])
    expect shortfalls_in_bags(second) == [
      "1000 missing in bag 1: packing, unknown, 150",
      "4000 missing in bag 1: packing, picker, 600",
      "1000 missing in bag 1: packing, unknown, 150",
    ]
    expect second.int_at("refund_cents") == 750 and job.bill().int_at("total_cents") == 750
  })
}

test "blame is split at each step, and all of the units are redelivered on one line" {
  with_server(() => {
    job = milk_in_bags([3, 3, 3])
    job.deliver(opened_at_shop: [2], opened_on_way: [3])
    decided = job.ask_again([(milk, 2)])
    expect shortfalls_in_bags(decided) == [
      "1000 missing in bag 1: packing, picker, 150",
      "2000 missing in bag 1: packing, unknown, 300",
      "1000 missing in bag 2: collection, shop, 150",
      "2000 missing in bag 2: collection, unknown, 300",
      "1000 missing in bag 3: transit, rider, 150",
    ]

    again = job.customer.get("/orders/{decided.int_at("redelivery_id")}")
    expect again.int_at("lines.size") == 1 and again.int_at("lines.0.quantity") == 7
    expect again.int_at("lines.0.price_cents") == 1050 and job.bill().int_at("total_cents") == 1350
  })
}

test "blame for weighed goods is split by the gram, leaving out the weight that was free" {
  with_server(() => {
    job = Job.allowing([(tomatoes, 500)])
    picked = job.pick(1, [(2, tomatoes, 100), (1, tomatoes, 900)])
    expect picked.int_at("picks.1.charge_cents") == 135  // for 450 g
    job.deliver(opened_on_way: [2])
    expect shortfalls_in_bags(job.complain([(tomatoes, 75)])) == [
      "25 missing in bag 2: transit, rider, 7",
      "375 missing in bag 1: packing, picker, 112",
      "75 missing in bag 1: packing, unknown, 23",
    ]
  })
}

// ## Faulty goods

test "faults that can't be true are refused, and nothing is recorded" {
  with_server(() => {
    job = milk_in_bags([2, 2, 2])
    job.deliver(lost_on_way: [3])
    expect shortfalls_in_bags(job.trace()) == ["2000 missing in bag 3: transit, rider, 300"]
    expect refusal(job.report(milk, 1, [(2, "damaged", 1)])) == "400 more_than_received"
    expect refusal(job.report(milk, 4, [(1, "damaged", 1), (1, "damaged", 1)]))
      == "400 repeated_fault"
    expect refusal(job.report(milk, 4, [(1, "damaged", none)])) == "409 which_bag"
    expect refusal(job.report(milk, 4, [(2, "damaged", 1), (1, "spoiled", 1)])) == "409 not_in_bag"
    expect refusal(job.report(milk, 4, [(1, "damaged", 3)])) == "409 not_in_bag"
    expect refusal(job.report(milk, 4, [(1, "damaged", 4)])) == "409 not_in_bag"
    expect job.customer.get("{job.path}/complaints").int_at("items.size") == 0
    expect job.bill().int_at("total_cents") == 600
  })
}

test "a fault needs no bag if just one was handed over with its product" {
  with_server(() => {
    job = Job.allowing([(milk, 3), (eggs, 1), (tomatoes, 500), (small_milk, 1)])
    expect_ok(job.pick(1, [(1, milk, 1), (2, milk, 1), (2, milk, 1)]))
    expect_ok(job.pick(2, [(1, eggs, 1)]))
    expect_ok(job.pick(4, [(3, small_milk, 1)]))
    job.deliver(lost_on_way: [1])
    for product in [eggs, tomatoes] {
      expect refusal(job.report(product, 1, [(1, "wrong", none)])) == "409 not_in_bag"
    }

    expect refusal(job.report(milk, 2, [(1, "wrong", none), (1, "wrong", 2)]))
      == "400 repeated_fault"
    expect refusal(job.report(milk, 3, [(3, "wrong", none)])) == "409 not_in_bag"
    expect job.report(milk, 2, [(2, "wrong", none)]).status() == 201
  })
}

test "an item has up to 20 faults, each with a reason and a quantity" {
  with_server(() => {
    job = milk_in_bags([3; 7])
    job.deliver()
    for (quantity, reason) in [(1, "missing"), (1, "sour"), (0, "wrong"), (100_001, "wrong")] {
      expect job.report(milk, 200_000, [(quantity, reason, 1)]).status() == 400
    }

    listed =
      List.filled_by(21, at => (1, ["damaged", "spoiled", "wrong"][at % 3], some(at / 3 + 1)))
    expect job.report(milk, 21, listed).status() == 400
    expect job.report(milk, 21, listed[..20]).status() == 201
  })
}

test "a complaint reads back with its faults as they were given" {
  with_server(() => {
    job = milk_in_bags([3])
    job.deliver()
    path = "{job.path}/complaints"
    for index, items in [
      `[{"product_id":1,"received":3}]`,
      `[{"product_id":1,"received":3,"faults":[]}]`,
      `[{"product_id":1,"received":3,"faults":[{"reason":"wrong","quantity":2},{"reason":"damaged","quantity":1,"bag":1}]}]`,
    ] {
      expect job.agent.post(path, "\{\"items\":{items}}").json_at("items") == items
      expect job.customer.get("{path}/{index + 1}").json_at("items") == items
      expect job.customer.get(path).json_at("items.{index}.items") == items
    }
  })
}

test "spoiled goods are the shop's, and are refunded once whatever they're called" {
  with_server(() => {
    job = milk_in_bags([6])
    job.deliver(opened_on_way: [1])
    for (reason, cents) in [("spoiled", 300), ("spoiled", 0), ("damaged", 0)] {
      decided = job.report(milk, 6, [(2, reason, none)])
      expect decided.int_at("refund_cents") == cents and job.bill().int_at("total_cents") == 600
      expect shortfalls_in_bags(decided) == ["2000 spoiled in bag 1: picking, shop, 300"]
    }
  })
}

test "units that were refunded as missing aren't refunded again as faulty" {
  with_server(() => {
    job = milk_in_bags([6])
    job.deliver()
    expect job.complain([(milk, 4)]).int_at("refund_cents") == 300
    expect job.report(milk, 6, [(2, "spoiled", none)]).int_at("refund_cents") == 0
  })
}

test "faulty and missing units are redelivered on one line, and a faulty redelivery is refunded" {
  with_server(() => {
    job = milk_in_bags([6])
    job.deliver()
    decided = job.report(milk, 5, [(1, "wrong", none), (2, "damaged", none)], "redelivery")
    expect shortfalls_in_bags(decided) == [
      "1000 wrong in bag 1: packing, picker, 150",
      "2000 damaged in bag 1: packing, picker, 300",
      "1000 missing in bag 1: packing, picker, 150",
    ]

    again = job.start_redelivery(decided)
    shown = job.customer.get(again.path)
    expect shown.int_at("lines.size") == 1 and shown.int_at("lines.0.quantity") == 4
    expect shown.int_at("lines.0.price_cents") == 600 and job.bill().int_at("total_cents") == 900

    expect_ok(again.pick(1, [(1, milk, 4)]))
    again.deliver()
    expect again.report(milk, 4, [(1, "spoiled", none)], "redelivery").int_at("refund_cents") == 150
    expect again.bill().int_at("total_cents") == -150
  })
}

test "units that were made good as faulty still count as faulty if a later complaint omits them" {
  with_server(() => {
    job = milk_in_bags([6])
    job.deliver()
    expect job.report(milk, 6, [(2, "damaged", none)]).int_at("refund_cents") == 300
    expect job.complain([(milk, 5)]).int_at("refund_cents") == 150

    third = job.report(milk, 5, [(2, "damaged", none), (1, "spoiled", none)])
    expect third.int_at("refund_cents") == 150 and job.bill().int_at("total_cents") == 300
    expect shortfalls_in_bags(third) == [
      "2000 damaged in bag 1: packing, picker, 300",
      "1000 missing in bag 1: packing, picker, 150",
      "1000 spoiled in bag 1: picking, shop, 150",
    ]
  })
}

test "damage goes by its bag's seals, and a complaint's shortfalls come as they were taken" {
  with_server(() => {
    job = milk_in_bags([3, 3])
    job.deliver(opened_on_way: [2])
    decided = job.report(milk, 4, [(3, "damaged", 2)])
    expect shortfalls_in_bags(decided) == [
      "3000 damaged in bag 2: transit, rider, 450",
      "2000 missing in bag 1: packing, picker, 300",
    ]
    expect decided.int_at("refund_cents") == 750 and job.bill().int_at("total_cents") == 150
    expect job.trace().json_at("shortfalls") == decided.json_at("shortfalls")
    expect job.agent.get("{job.path}/complaints/1").body == decided.body
  })
}

test "shortfalls are listed by pick until there's a fault, and an earlier decision stays so" {
  with_server(() => {
    job = milk_in_bags([3, 1])
    job.deliver(opened_on_way: [1])
    (riders, other) =
      ("1000 missing in bag 1: transit, rider, 150", "1000 missing in bag 2: packing, unknown, 150")
    first = job.complain([(milk, 2)])
    expect shortfalls_in_bags(first) == [riders, other]

    expect_ok(job.report(milk, 2, [(1, "wrong", 1)]))
    expect shortfalls_in_bags(job.trace())
      == [other, riders, "1000 wrong in bag 1: packing, picker, 150"]
    expect job.agent.get("{job.path}/complaints/1").body == first.body
  })
}

test "a faulty substitute is refunded, and is listed in its turn beside what's redelivered" {
  with_server(() => {
    job = Job.allowing([(milk, 2)])
    expect_ok(job.pick(1, [(1, milk, 1), (1, nut_milk, 1)]))
    job.deliver()
    var items = [
      (
        `{"product_id":1,"received":1,"faults":[{"reason":"wrong","quantity":1}]}`,
        "1000 of 1: packing, picker, redelivery 150",
      ),
      (
        `{"product_id":4,"received":1,"faults":[{"reason":"spoiled","quantity":1}]}`,
        "1000 of 4: picking, shop, refund 140",
      ),
    ]
    if each(false, true) { items.reverse() }

    listed = items[..].map(item => item.0).join(",")
    decided =
      job.agent.post("{job.path}/complaints", "\{\"wants\":\"redelivery\",\"items\":[{listed}]}")
    expect shortfalls(decided)
      == ["1000 of 1: picking, shop, substituted 0", items[0].1, items[1].1]
  })
}

test "if a fault's bag has too few units left, the rest come from another and name nobody" {
  with_server(() => {
    job = milk_in_bags([3, 3])
    job.deliver()
    expect job.complain([(milk, 4)]).int_at("refund_cents") == 300

    second = job.report(milk, 4, [(3, "spoiled", 1)])
    expect second.int_at("refund_cents") == 450 and job.bill().int_at("total_cents") == 150
    expect shortfalls_in_bags(second) == [
      "2000 missing in bag 1: packing, picker, 300",
      "1000 spoiled in bag 1: picking, shop, 150",
      "2000 spoiled in bag 2: picking, unknown, 300",
    ]
  })
}

test "a rider isn't named for a missing unit if all that was in their opened bag arrived" {
  with_server(() => {
    // Bag 2 was empty, but the customer only notices that bit by bit.
    job = milk_in_bags([1, 2, 1])
    job.deliver(opened_on_way: [3])
    expect_ok(job.complain([(milk, 3)]))
    expect_ok(job.report(milk, 3, [(1, "spoiled", 1)]))
    expect shortfalls_in_bags(job.report(milk, 2, [(1, "spoiled", 1), (1, "wrong", 3)])) == [
      "1000 missing in bag 1: packing, unknown, 150",
      "1000 spoiled in bag 2: picking, unknown, 150",
      "1000 spoiled in bag 2: picking, unknown, 150",
      "1000 missing in bag 3: transit, unknown, 150",
    ]
  })
}

test "the shop isn't named for a missing unit if all that was in its opened bag arrived" {
  with_server(() => {
    job = milk_in_bags([1, 2, 1])
    job.deliver(opened_at_shop: [3])
    shown: List<Text> = [
      "1000 missing in bag 1: packing, unknown, 150",
      "1000 spoiled in bag 2: picking, unknown, 150",
      "1000 spoiled in bag 2: picking, unknown, 150",
      "1000 missing in bag 3: collection, unknown, 150",
    ]
    expect shortfalls_in_bags(job.complain([(milk, 3)])) == shown[..1]
    expect shortfalls_in_bags(job.report(milk, 3, [(1, "spoiled", 1)])) == shown[..2]
    expect shortfalls_in_bags(job.report(milk, 2, [(1, "spoiled", 1), (1, "wrong", 3)])) == shown
    expect job.bill().int_at("total_cents") == 0
  })
}

test "nobody is named for a unit that an earlier complaint said had arrived" {
  with_server(() => {
    job = milk_in_bags([1, 2, 1])
    step = each("transit", "collection")
    if step == "transit" {
      job.deliver(opened_on_way: [3])
    } else {
      job.deliver(opened_at_shop: [3])
    }

    for decided in [
      job.complain([(milk, 3)]),
      job.report(milk, 3, [(1, "spoiled", 1)]),
      job.report(milk, 3, [(1, "spoiled", 1), (1, "wrong", 3)]),
      job.complain([(milk, 2)]),
    ] {
      expect decided.int_at("refund_cents") == 150
    }

    expect shortfalls_in_bags(job.trace())[3..] == ["1000 missing in bag 3: {step}, unknown, 150"]
  })
}

test "the faults that different complaints list in a bag don't add up to excuse its rider" {
  with_server(() => {
    job = milk_in_bags([6])
    job.deliver(opened_on_way: [1])
    expect job.report(milk, 6, [(2, "spoiled", 1)]).int_at("refund_cents") == 300
    expect job.report(milk, 6, [(2, "damaged", none)]).int_at("refund_cents") == 0
    expect shortfalls_in_bags(job.complain([(milk, 5)]))[1..]
      == ["1000 missing in bag 1: transit, rider, 150"]
    expect job.bill().int_at("total_cents") == 450
  })
}

test "an earlier complaint's faults count together, with or without a bag, unless it was refused" {
  with_server(() => {
    job = Job.allowing([(milk, 6), (eggs, 6)])
    expect_ok(job.pick(1, [(1, milk, 6)]))
    expect_ok(job.pick(2, [(1, eggs, 6)]))
    job.deliver(opened_on_way: [1])

    // These fill a page of complaints, and say nothing of the milk.
    for _ in 0..20 {
      expect job.report(eggs, 6, [(6, "damaged", 1)]).status() == 201
    }

    expect refusal(job.report(milk, 7, [(7, "wrong", 1)])) == "409 not_in_bag"
    expect job.report(milk, 9, [(2, "spoiled", none), (1, "wrong", 1)]).int_at("refund_cents") == 0
    expect shortfalls_in_bags(job.complain([(milk, 1)])) == [
      "2000 missing in bag 1: transit, rider, 300",
      "3000 missing in bag 1: transit, unknown, 450",
    ]
  })
}

test "if a fault is moved to a sealed bag, the picker is named only for the rest of that bag" {
  with_server(() => {
    job = milk_in_bags([3, 3])
    job.deliver(opened_on_way: [2])
    expect_ok(job.report(milk, 6, [(2, "spoiled", 2)]))
    expect shortfalls_in_bags(job.report(milk, 2, [(2, "spoiled", 1)])) == [
      "2000 spoiled in bag 2: picking, shop, 300",
      "1000 missing in bag 1: packing, picker, 150",
      "2000 missing in bag 1: packing, unknown, 300",
      "1000 missing in bag 2: transit, rider, 150",
    ]
  })
}

test "if a fault is moved to the rider's bag, they're named only for the rest of that bag" {
  with_server(() => {
    job = milk_in_bags([3, 3])
    job.deliver(opened_on_way: [2])
    expect_ok(job.report(milk, 6, [(2, "spoiled", 1)]))
    expect shortfalls_in_bags(job.report(milk, 2, [(2, "spoiled", 2)])) == [
      "2000 spoiled in bag 1: picking, shop, 300",
      "1000 missing in bag 1: packing, picker, 150",
      "1000 missing in bag 2: transit, rider, 150",
      "2000 missing in bag 2: transit, unknown, 300",
    ]
  })
}

test "spoiled weight is only made good once the good weight is less than was charged for" {
  with_server(() => {
    change_product(tomatoes, `{"price_cents":400}`)
    job = Job.allowing([(tomatoes, 1000)])
    expect job.pick(1, [(1, tomatoes, 1300)]).int_at("charge_cents") == 440
    job.deliver()
    first = job.report(tomatoes, 1300, [(150, "spoiled", none)])
    expect first.int_at("refund_cents") == 0 and shortfalls(first) == []

    for cents in [120, 0] {
      decided = job.report(tomatoes, 1300, [(500, "spoiled", none)])
      expect decided.int_at("refund_cents") == cents and job.bill().int_at("total_cents") == 320
      expect shortfalls_in_bags(decided) == ["300 spoiled in bag 1: picking, shop, 120"]
    }

    expect job.report(tomatoes, 1300, [(1300, "spoiled", none)]).int_at("refund_cents") == 320
  })
}

test "the same units, reported at once for different reasons, are refunded once" {
  with_server(() => {
    job = milk_in_bags([3])
    job.deliver()
    refunds = simulate(only: [], () => tasks.map_index(3, i => {
      job.report(milk, 3, [(2, ["damaged", "spoiled", "wrong"][i], none)]).int_at("refund_cents")
    }))

    expect refunds.sorted() == [0, 0, 300] and job.bill().int_at("total_cents") == 150
  })
}

// ## Orders that stall

test "a rider is blamed for a bag that they leave out, but not for one that an agent does" {
  with_server(() => {
    job = milk_in_bags([1, 1, 1])
    job.send_out(left_at_shop: [3])
    (caller, action, blamed) =
      each((job.agent, "close", "unknown"), (job.rider, "hand-over", "rider"))
    expect caller.post("{job.path}/{action}", seen([1])).status() == 200
    expect shortfalls_in_bags(job.trace()) == [
      "1000 missing in bag 2: transit, {blamed}, 150",
      "1000 missing in bag 3: collection, shop, 150",
    ]
    expect job.bill().int_at("total_cents") == 150
  })
}

test "a bag that's collected opened and isn't handed over is lost in transit" {
  with_server(() => {
    job = milk_in_bags([1])
    job.send_out(opened_at_shop: [1])
    (caller, action, blamed) =
      each((job.rider, "hand-over", "rider"), (job.agent, "close", "unknown"))
    expect caller.post("{job.path}/{action}", seen([])).status() == 200
    expect shortfalls_in_bags(job.trace()) == ["1000 missing in bag 1: transit, {blamed}, 150"]
    expect job.bill().int_at("total_cents") == 0
  })
}

test "what's missing from a bag that's collected opened and is handed over is the shop's" {
  with_server(() => {
    job = milk_in_bags([1])
    job.deliver(opened_at_shop: [1])
    expect shortfalls_in_bags(job.complain([(milk, 0)]))
      == ["1000 missing in bag 1: collection, shop, 150"]
  })
}

test "in a closed order, a bag that's listed as opened is still blamed by its seals" {
  with_server(() => {
    job = milk_in_bags([1, 1])
    job.send_out(opened_at_shop: [2])
    (listed, blame) = each((2, "collection, shop"), (1, "transit, unknown"))
    expect_ok(job.close(opened: [1, 2][..listed]))
    expect shortfalls_in_bags(job.complain([(milk, 0)]))
      == ["1000 missing in bag 1: transit, rider, 150", "1000 missing in bag 2: {blame}, 150"]
  })
}

test "a redelivery that nobody picks or collects is refunded when it's closed" {
  with_server(() => {
    job = milk_in_bags([3])
    job.deliver()
    unpicked = Job { ..job, path: "/orders/{job.ask_again([(milk, 2)]).int_at("redelivery_id")}" }
    uncollected = job.start_redelivery(job.ask_again([(milk, 1)]))
    expect_ok(uncollected.pick(1, [(1, milk, 1)]))
    expect_ok(uncollected.pack())
    for (again, step) in [(unpicked, "picking"), (uncollected, "collection")] {
      expect_ok(again.close())
      expect again.bill().int_at("total_cents") == -150
      expect shortfalls(again.trace()) == ["1000 of {milk}: {step}, shop, refund 150"]
    }
  })
}
