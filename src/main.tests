// These tests run the real server beside an empty database, on a simulated network and clock.
import tasks
import ./clients {
  Job, add_fruit, change_product, eggs, expect_ok, milk, milk_in_bags, nut_milk, refusal,
  shortfalls, shortfalls_in_bags, small_milk, tomatoes,
}

with main

// ## Complaints

test "a complaint about what the bill has dealt with is explained, and not paid again" {
  with_server(() => {
    job = Job.allowing([(milk, 2), (eggs, 1)])
    expect_ok(job.pick(1, [(1, small_milk, 3)]))
    expect_ok(job.pick(2, [(2, eggs, 1)]))
    job.deliver(lost_on_way: [1])

    decided = job.complain([(milk, 0)])
    expect shortfalls(decided) == [
      "1500 of {milk}: picking, shop, substituted 0",
      "500 of {milk}: picking, shop, not_charged 0",
      "1500 of {small_milk}: transit, rider, refund 210",
    ]
    expect decided.int_at("refund_cents") == 0
    expect job.complain([(small_milk, 0)]).int_at("refund_cents") == 0
    expect job.complain([(tomatoes, 0)]).text_at("code") == "not_in_order"
    expect job.complain([(eggs, 0), (eggs, 0)]).text_at("code") == "repeated_product"
    expect job.complain([(eggs, -1)]).status() == 400
    expect job.bill().int_at("total_cents") == 240
  })
}

test "weight that was never charged for isn't refunded or redelivered" {
  with_server(() => {
    job = Job.allowing([(tomatoes, 500)])
    expect job.pick(1, [(1, tomatoes, 5000)]).int_at("charge_cents") == 164  // for 550 g
    job.deliver()
    expect shortfalls(job.complain([(tomatoes, 600)])) == []

    expect_ok(job.complain([(tomatoes, 500)]))
    expect shortfalls(job.ask_again([(tomatoes, 0)])) == [
      "50 of {tomatoes}: packing, picker, refund 14",
      "500 of {tomatoes}: packing, picker, redelivery 150",
    ]
  })
}

test "a matched substitute's free weight isn't refunded" {
  with_server(() => {
    (job, pears) = (Job.allowing([(add_fruit(300), 1000)]), add_fruit(400))
    line = job.pick(1, [(1, pears, 1000), (2, pears, 900)], match_price: true)
    expect line.int_at("picks.0.charge_cents") == 300 and line.int_at("picks.1.charge_cents") == 0
    job.deliver()

    first = job.complain([(pears, 1000)])
    expect first.int_at("refund_cents") == 0 and shortfalls_in_bags(first) == []
    expect shortfalls_in_bags(job.complain([(pears, 800)]))
      == ["200 missing in bag 1: packing, picker, 60"]
    expect job.bill().int_at("total_cents") == 240
  })
}

test "a matched substitute is charged for what it covers, or what its charge buys if that's more" {
  with_server(() => {
    (cents_a_kilo, grams, charge, refund) =
      each((400, 1200, 300, 0), (200, 1200, 240, 40), (200, 1600, 300, 100))
    (job, fruit) = (Job.allowing([(add_fruit(300), 1000)]), add_fruit(cents_a_kilo))
    expect job.pick(1, [(1, fruit, grams)], match_price: true).int_at("charge_cents") == charge
    job.deliver()
    expect job.complain([(fruit, 1000)]).int_at("refund_cents") == refund
  })
}

test "a customer and an agent who report the same unit at once get one refund" {
  with_server(() => {
    job = milk_in_bags([3])
    job.deliver()
    callers = [job.customer, job.agent, job.customer]
    refunds = simulate(only: [], () => tasks.map_index(3, i => {
      job.by(callers[i]).complain([(milk, 2)]).int_at("refund_cents")
    }))

    expect refunds.sorted() == [0, 0, 150] and job.bill().int_at("total_cents") == 300
  })
}

test "after 100 complaints about an order, only an agent can add one" {
  set_time_limit(120s)
  with_server(() => {
    job = milk_in_bags([3])
    job.deliver()
    for _ in 0..100 { expect job.complain([(milk, 3)]).status() == 201 }
    expect job.complain([(milk, 2)]).text_at("code") == "too_many_complaints"
    expect job.by(job.agent).complain([(milk, 2)]).int_at("refund_cents") == 150
  })
}

// ## Redelivery

test "a redelivery is free, and its units aren't refunded as well" {
  with_server(() => {
    job = milk_in_bags([3])
    job.deliver()
    change_product(milk, `{"price_cents":999}`)
    decided = job.ask_again([(milk, 1)])
    expect shortfalls(decided) == ["2000 of {milk}: packing, picker, redelivery 300"]
    expect decided.int_at("refund_cents") == 0
      and job.complain([(milk, 1)]).int_at("refund_cents") == 0

    again = job.start_redelivery(decided)
    expect again.pick(1, [(1, small_milk, 4)]).text_at("code") == "substitutes_refused"
    expect_ok(again.pick(1, [(1, milk, 2)]))
    again.deliver()
    expect job.bill().int_at("total_cents") == 450 and again.bill().int_at("total_cents") == 0
  })
}

test "whatever a redelivery lacks is refunded" {
  with_server(() => {
    job = milk_in_bags([3])
    job.deliver()
    again = job.start_redelivery(job.ask_again([(milk, 0)]))
    expect_ok(again.pick(1, [(1, milk, 1), (2, milk, 1)]))
    again.deliver(lost_on_way: [2])
    expect again.bill().int_at("total_cents") == -300

    expect shortfalls(again.ask_again([(milk, 0)])) == [
      "1000 of {milk}: picking, shop, refund 150",
      "1000 of {milk}: packing, picker, refund 150",
      "1000 of {milk}: transit, rider, refund 150",
    ]
    expect job.bill().int_at("total_cents") == 450 and again.bill().int_at("total_cents") == -450
  })
}

test "a substitute, or a product that's out of stock, is refunded instead" {
  with_server(() => {
    job = Job.allowing([(milk, 1), (eggs, 1), (tomatoes, 500)])
    expect_ok(job.pick(1, [(1, nut_milk, 1)]))
    expect_ok(job.pick(2, [(1, eggs, 1)]))
    expect_ok(job.pick(3, [(1, tomatoes, 200), (1, tomatoes, 300)]))
    job.deliver()
    change_product(eggs, `{"is_in_stock":false}`)

    decided = job.ask_again([(nut_milk, 0), (eggs, 0), (tomatoes, 0)])
    expect decided.int_at("refund_cents") == 140 + 240

    again = job.start_redelivery(decided)
    shown = job.customer.get(again.path)
    expect shown.int_at("lines.size") == 1 and shown.int_at("lines.0.quantity") == 500
    expect again.pick(1, [(1, tomatoes, 540)]).int_at("charge_cents") == 149
  })
}

test "whatever fails, a unit that's asked for twice at once is made good once" {
  set_time_limit(5m)
  with_server(() => {
    job = milk_in_bags([3])
    job.deliver()
    _ = simulate(() => tasks.map_index(2, i => {
      if i == 0 { job.ask_again([(milk, 2)]) } else { job.by(job.agent).complain([(milk, 2)]) }
    }))

    expect job.ask_again([(milk, 2)]).int_at("shortfalls.size") == 1
    redeliveries = job.customer.get("/orders").int_at("items.size") - 1
    expect (redeliveries, job.bill().int_at("refunded_cents")) is (1, 0) | (0, 150)
  })
}

// ## Faulty goods

test "faults that can't be true are refused, and nothing is recorded" {
  with_server(() => {
    job = milk_in_bags([2, 2, 2])
    job.deliver(lost_on_way: [3])
    expect shortfalls_in_bags(job.trace()) == ["2000 missing in bag 3: transit, rider, 300"]
    expect refusal(job.report(milk, 1, [(2, "damaged", 1)])) == "400 more_than_received"
    expect refusal(job.report(milk, 4, [(1, "damaged", 1), (1, "damaged", 1)]))
      == "400 repeated_fault"
    expect refusal(job.report(milk, 4, [(1, "damaged", none)])) == "409 which_bag"
    expect refusal(job.report(milk, 4, [(2, "damaged", 1), (1, "spoiled", 1)])) == "409 not_in_bag"
    expect refusal(job.report(milk, 4, [(1, "damaged", 3)])) == "409 not_in_bag"
    expect refusal(job.report(milk, 4, [(1, "damaged", 4)])) == "409 not_in_bag"
    expect job.customer.get("{job.path}/complaints").int_at("items.size") == 0
    expect job.bill().int_at("total_cents") == 600
  })
}

test "a fault needs no bag if just one was handed over with its product" {
  with_server(() => {
    job = Job.allowing([(milk, 3), (eggs, 1), (tomatoes, 500), (small_milk, 1)])
    expect_ok(job.pick(1, [(1, milk, 1), (2, milk, 1), (2, milk, 1)]))
    expect_ok(job.pick(2, [(1, eggs, 1)]))
    expect_ok(job.pick(4, [(3, small_milk, 1)]))
    job.deliver(lost_on_way: [1])
    for product in [eggs, tomatoes] {
      expect refusal(job.report(product, 1, [(1, "wrong", none)])) == "409 not_in_bag"
    }

    expect refusal(job.report(milk, 2, [(1, "wrong", none), (1, "wrong", 2)]))
      == "400 repeated_fault"
    expect refusal(job.report(milk, 3, [(3, "wrong", none)])) == "409 not_in_bag"
    expect job.report(milk, 2, [(2, "wrong", none)]).status() == 201
  })
}

test "an item has up to 20 faults, each with a reason and a quantity" {
  with_server(() => {
    job = milk_in_bags([3; 7])
    job.deliver()
    for (quantity, reason) in [(1, "missing"), (1, "sour"), (0, "wrong"), (100_001, "wrong")] {
      expect job.report(milk, 200_000, [(quantity, reason, 1)]).status() == 400
    }

    listed =
      List.filled_by(21, at => (1, ["damaged", "spoiled", "wrong"][at % 3], some(at / 3 + 1)))
    expect job.report(milk, 21, listed).status() == 400
    expect job.report(milk, 21, listed[..20]).status() == 201
  })
}

test "a complaint reads back with its faults as they were given" {
  with_server(() => {
    job = milk_in_bags([3])
    job.deliver()
    path = "{job.path}/complaints"
    for index, items in [
      `[{"product_id":1,"received":3}]`,
      `[{"product_id":1,"received":3,"faults":[]}]`,
      `[{"product_id":1,"received":3,"faults":[{"reason":"wrong","quantity":2},{"reason":"damaged","quantity":1,"bag":1}]}]`,
    ] {
      expect job.agent.post(path, "\{\"items\":{items}}").json_at("items") == items
      expect job.customer.get("{path}/{index + 1}").json_at("items") == items
      expect job.customer.get(path).json_at("items.{index}.items") == items
    }
  })
}

test "units that were refunded as missing aren't refunded again as faulty" {
  with_server(() => {
    job = milk_in_bags([6])
    job.deliver()
    expect job.complain([(milk, 4)]).int_at("refund_cents") == 300
    expect job.report(milk, 6, [(2, "spoiled", none)]).int_at("refund_cents") == 0
  })
}

test "faulty and missing units are redelivered on one line, and a faulty redelivery is refunded" {
  with_server(() => {
    job = milk_in_bags([6])
    job.deliver()
    decided = job.report(milk, 5, [(1, "wrong", none), (2, "damaged", none)], "redelivery")
    expect shortfalls_in_bags(decided) == [
      "1000 wrong in bag 1: packing, picker, 150",
      "2000 damaged in bag 1: packing, picker, 300",
      "1000 missing in bag 1: packing, picker, 150",
    ]

    again = job.start_redelivery(decided)
    shown = job.customer.get(again.path)
    expect shown.int_at("lines.size") == 1 and shown.int_at("lines.0.quantity") == 4
    expect shown.int_at("lines.0.price_cents") == 600 and job.bill().int_at("total_cents") == 900

    expect_ok(again.pick(1, [(1, milk, 4)]))
    again.deliver()
    expect again.report(milk, 4, [(1, "spoiled", none)], "redelivery").int_at("refund_cents") == 150
    expect again.bill().int_at("total_cents") == -150
  })
}

test "units that were made good as faulty still count as faulty if a later complaint omits them" {
  with_server(() => {
    job = milk_in_bags([6])
    job.deliver()
    expect job.report(milk, 6, [(2, "damaged", none)]).int_at("refund_cents") == 300
    expect job.complain([(milk, 5)]).int_at("refund_cents") == 150

    third = job.report(milk, 5, [(2, "damaged", none), (1, "spoiled", none)])
    expect third.int_at("refund_cents") == 150 and job.bill().int_at("total_cents") == 300
    expect shortfalls_in_bags(third) == [
      "2000 damaged in bag 1: packing, picker, 300",
      "1000 missing in bag 1: packing, picker, 150",
      "1000 spoiled in bag 1: picking, shop, 150",
    ]
  })
}

test "spoiled weight is only made good once the good weight is less than was charged for" {
  with_server(() => {
    change_product(tomatoes, `{"price_cents":400}`)
    job = Job.allowing([(tomatoes, 1000)])
    expect job.pick(1, [(1, tomatoes, 1300)]).int_at("charge_cents") == 440
    job.deliver()
    first = job.report(tomatoes, 1300, [(150, "spoiled", none)])
    expect first.int_at("refund_cents") == 0 and shortfalls(first) == []

    for cents in [120, 0] {
      decided = job.report(tomatoes, 1300, [(500, "spoiled", none)])
      expect decided.int_at("refund_cents") == cents and job.bill().int_at("total_cents") == 320
      expect shortfalls_in_bags(decided) == ["300 spoiled in bag 1: picking, shop, 120"]
    }

    expect job.report(tomatoes, 1300, [(1300, "spoiled", none)]).int_at("refund_cents") == 320
  })
}

test "the same units, reported at once for different reasons, are refunded once" {
  with_server(() => {
    job = milk_in_bags([3])
    job.deliver()
    refunds = simulate(only: [], () => tasks.map_index(3, i => {
      job.report(milk, 3, [(2, ["damaged", "spoiled", "wrong"][i], none)]).int_at("refund_cents")
    }))

    expect refunds.sorted() == [0, 0, 300] and job.bill().int_at("total_cents") == 150
  })
}

// ## Orders that stall

test "a redelivery that nobody picks or collects is refunded when it's closed" {
  with_server(() => {
    job = milk_in_bags([3])
    job.deliver()
    unpicked = Job { ..job, path: "/orders/{job.ask_again([(milk, 2)]).int_at("redelivery_id")}" }
    uncollected = job.start_redelivery(job.ask_again([(milk, 1)]))
    expect_ok(uncollected.pick(1, [(1, milk, 1)]))
    expect_ok(uncollected.pack())
    for (again, step) in [(unpicked, "picking"), (uncollected, "collection")] {
      expect_ok(again.close())
      expect again.bill().int_at("total_cents") == -150
      expect shortfalls(again.trace()) == ["1000 of {milk}: {step}, shop, refund 150"]
    }
  })
}
