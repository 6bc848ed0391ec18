// The step that a shortfall is put down to, and who is named for it.
import ../clients {
  Job, eggs, expect_ok, milk, milk_in_bags, refusal, seen, shortfalls, shortfalls_in_bags,
  small_milk, tomatoes,
}
import ../main { database_accepts, with_server }

with main

// ## By the seals

test "a complaint is refunded, and traced by the seal of each bag" {
  with_server(() => {
    job = Job.allowing([(milk, 2), (tomatoes, 500), (eggs, 1)])
    expect_ok(job.pick(1, [(1, milk, 2)]))
    expect_ok(job.pick(2, [(2, tomatoes, 480)]))
    expect_ok(job.pick(3, [(3, eggs, 1)]))
    job.send_out(opened_at_shop: [3])
    expect job.complain([(milk, 1)]).text_at("code") == "wrong_status"
    expect_ok(job.hand_over([1], opened: [2, 3]))

    decided = job.complain([(milk, 1), (tomatoes, 240), (eggs, 0)])
    expect decided.status() == 201 and decided.int_at("refund_cents") == 150 + 71 + 240
    expect shortfalls(decided) == [
      "1000 of {milk}: packing, picker, refund 150",
      "20 of {tomatoes}: picking, shop, not_charged 0",
      "240 of {tomatoes}: transit, rider, refund 71",
      "6 of {eggs}: collection, shop, refund 240",
    ]
    expect job.bill().int_at("total_cents") == 150 + 72

    // A later complaint leaves this one's decision as it was.
    expect job.complain([(milk, 0)]).int_at("refund_cents") == 150
    expect job.agent.get("{job.path}/complaints/1").body == decided.body
    expect job.customer.get("{job.path}/complaints").int_at("items.size") == 2
  })
}

test "what's missing from a bag that's collected opened and is handed over is the shop's" {
  with_server(() => {
    job = milk_in_bags([1])
    job.deliver(opened_at_shop: [1])
    expect shortfalls_in_bags(job.complain([(milk, 0)]))
      == ["1000 missing in bag 1: collection, shop, 150"]
  })
}

test "in a closed order, a bag that's listed as opened is still blamed by its seals" {
  with_server(() => {
    job = milk_in_bags([1, 1])
    job.send_out(opened_at_shop: [2])
    (listed, blame) = each((2, "collection, shop"), (1, "transit, unknown"))
    expect_ok(job.close(opened: [1, 2][..listed]))
    expect shortfalls_in_bags(job.complain([(milk, 0)]))
      == ["1000 missing in bag 1: transit, rider, 150", "1000 missing in bag 2: {blame}, 150"]
  })
}

// ## A bag that wasn't handed over

test "a rider is blamed for a bag that they leave out, but not for one that an agent does" {
  with_server(() => {
    job = milk_in_bags([1, 1, 1])
    job.send_out(left_at_shop: [3])
    (caller, action, blamed) =
      each((job.agent, "close", "unknown"), (job.rider, "hand-over", "rider"))
    expect caller.post("{job.path}/{action}", seen([1])).status() == 200
    expect shortfalls_in_bags(job.trace()) == [
      "1000 missing in bag 2: transit, {blamed}, 150",
      "1000 missing in bag 3: collection, shop, 150",
    ]
    expect job.bill().int_at("total_cents") == 150
  })
}

test "a bag that's collected opened and isn't handed over is lost in transit" {
  with_server(() => {
    job = milk_in_bags([1])
    job.send_out(opened_at_shop: [1])
    (caller, action, blamed) =
      each((job.rider, "hand-over", "rider"), (job.agent, "close", "unknown"))
    expect caller.post("{job.path}/{action}", seen([])).status() == 200
    expect shortfalls_in_bags(job.trace()) == ["1000 missing in bag 1: transit, {blamed}, 150"]
    expect job.bill().int_at("total_cents") == 0
  })
}

// ## Missing units that could have been in several bags

test "one product is counted as a whole, though it's on two lines and in two bags" {
  with_server(() => {
    job = Job.allowing([(milk, 1), (small_milk, 1)])
    expect_ok(job.pick(1, [(1, small_milk, 2)]))
    expect_ok(job.pick(2, [(2, small_milk, 1)]))
    job.deliver(opened_on_way: [1])
    expect shortfalls(job.complain([(small_milk, 2)]))
      == ["500 of {small_milk}: packing, unknown, refund 70"]
  })
}

test "the picker is named for what can only have been lost in packing, and the rest is unknown" {
  with_server(() => {
    job = milk_in_bags([10, 1])
    job.deliver(opened_on_way: [2])
    decided = job.complain([(milk, 1)])
    expect shortfalls_in_bags(decided) == [
      "9000 missing in bag 1: packing, picker, 1350",
      "1000 missing in bag 1: packing, unknown, 150",
    ]
    expect decided.int_at("refund_cents") == 1500 and job.bill().int_at("total_cents") == 150

    expect job.complain([(milk, 1)]).int_at("refund_cents") == 0
    expect job.trace().json_at("shortfalls") == decided.json_at("shortfalls")
  })
}

test "a second complaint splits the blame for what's left, and the first keeps its own" {
  with_server(() => {
    job = milk_in_bags([10, 1])
    job.deliver(opened_on_way: [2])
    first = job.complain([(milk, 10)])
    expect shortfalls_in_bags(first) == ["1000 missing in bag 1: packing, unknown, 150"]
    expect first.int_at("refund_cents") == 150

    second = job.complain([(milk, 5)])
    expect shortfalls_in_bags(second) == [
      "1000 missing in bag 1: packing, unknown, 150",
      "4000 missing in bag 1: packing, picker, 600",
      "1000 missing in bag 1: packing, unknown, 150",
    ]
    expect second.int_at("refund_cents") == 750 and job.bill().int_at("total_cents") == 750
  })
}

test "blame is split at each step, and all of the units are redelivered on one line" {
  with_server(() => {
    job = milk_in_bags([3, 3, 3])
    job.deliver(opened_at_shop: [2], opened_on_way: [3])
    decided = job.ask_again([(milk, 2)])
    expect shortfalls_in_bags(decided) == [
      "1000 missing in bag 1: packing, picker, 150",
      "2000 missing in bag 1: packing, unknown, 300",
      "1000 missing in bag 2: collection, shop, 150",
      "2000 missing in bag 2: collection, unknown, 300",
      "1000 missing in bag 3: transit, rider, 150",
    ]

    again = job.customer.get("/orders/{decided.int_at("redelivery_id")}")
    expect again.int_at("lines.size") == 1 and again.int_at("lines.0.quantity") == 7
    expect again.int_at("lines.0.price_cents") == 1050 and job.bill().int_at("total_cents") == 1350
  })
}

test "blame for weighed goods is split by the gram, leaving out the weight that was free" {
  with_server(() => {
    job = Job.allowing([(tomatoes, 500)])
    picked = job.pick(1, [(2, tomatoes, 100), (1, tomatoes, 900)])
    expect picked.int_at("picks.1.charge_cents") == 135  // for 450 g
    job.deliver(opened_on_way: [2])
    expect shortfalls_in_bags(job.complain([(tomatoes, 75)])) == [
      "25 missing in bag 2: transit, rider, 7",
      "375 missing in bag 1: packing, picker, 112",
      "75 missing in bag 1: packing, unknown, 23",
    ]
  })
}

// ## Faulty units

test "spoiled goods are the shop's, and are refunded once whatever they're called" {
  with_server(() => {
    job = milk_in_bags([6])
    job.deliver(opened_on_way: [1])
    for (reason, cents) in [("spoiled", 300), ("spoiled", 0), ("damaged", 0)] {
      decided = job.report(milk, 6, [(2, reason, none)])
      expect decided.int_at("refund_cents") == cents and job.bill().int_at("total_cents") == 600
      expect shortfalls_in_bags(decided) == ["2000 spoiled in bag 1: picking, shop, 300"]
    }
  })
}

test "damage goes by its bag's seals, and a complaint's shortfalls come as they were taken" {
  with_server(() => {
    job = milk_in_bags([3, 3])
    job.deliver(opened_on_way: [2])
    decided = job.report(milk, 4, [(3, "damaged", 2)])
    expect shortfalls_in_bags(decided) == [
      "3000 damaged in bag 2: transit, rider, 450",
      "2000 missing in bag 1: packing, picker, 300",
    ]
    expect decided.int_at("refund_cents") == 750 and job.bill().int_at("total_cents") == 150
    expect job.trace().json_at("shortfalls") == decided.json_at("shortfalls")
    expect job.agent.get("{job.path}/complaints/1").body == decided.body
  })
}

test "if a fault's bag has too few units left, the rest come from another and name nobody" {
  with_server(() => {
    job = milk_in_bags([3, 3])
    job.deliver()
    expect job.complain([(milk, 4)]).int_at("refund_cents") == 300

    second = job.report(milk, 4, [(3, "spoiled", 1)])
    expect second.int_at("refund_cents") == 450 and job.bill().int_at("total_cents") == 150
    expect shortfalls_in_bags(second) == [
      "2000 missing in bag 1: packing, picker, 300",
      "1000 spoiled in bag 1: picking, shop, 150",
      "2000 spoiled in bag 2: picking, unknown, 300",
    ]
  })
}

// ## Nobody is named for units that are known to have arrived

test "a rider isn't named for a missing unit if all that was in their opened bag arrived" {
  with_server(() => {
    // Bag 2 was empty, but the customer only notices that bit by bit.
    job = milk_in_bags([1, 2, 1])
    job.deliver(opened_on_way: [3])
    expect_ok(job.complain([(milk, 3)]))
    expect_ok(job.report(milk, 3, [(1, "spoiled", 1)]))
    expect shortfalls_in_bags(job.report(milk, 2, [(1, "spoiled", 1), (1, "wrong", 3)])) == [
      "1000 missing in bag 1: packing, unknown, 150",
      "1000 spoiled in bag 2: picking, unknown, 150",
      "1000 spoiled in bag 2: picking, unknown, 150",
      "1000 missing in bag 3: transit, unknown, 150",
    ]
  })
}

test "the shop isn't named for a missing unit if all that was in its opened bag arrived" {
  with_server(() => {
    job = milk_in_bags([1, 2, 1])
    job.deliver(opened_at_shop: [3])
    shown: List<Text> = [
      "1000 missing in bag 1: packing, unknown, 150",
      "1000 spoiled in bag 2: picking, unknown, 150",
      "1000 spoiled in bag 2: picking, unknown, 150",
      "1000 missing in bag 3: collection, unknown, 150",
    ]
    expect shortfalls_in_bags(job.complain([(milk, 3)])) == shown[..1]
    expect shortfalls_in_bags(job.report(milk, 3, [(1, "spoiled", 1)])) == shown[..2]
    expect shortfalls_in_bags(job.report(milk, 2, [(1, "spoiled", 1), (1, "wrong", 3)])) == shown
    expect job.bill().int_at("total_cents") == 0
  })
}

test "nobody is named for a unit that an earlier complaint said had arrived" {
  with_server(() => {
    job = milk_in_bags([1, 2, 1])
    step = each("transit", "collection")
    if step == "transit" {
      job.deliver(opened_on_way: [3])
    } else {
      job.deliver(opened_at_shop: [3])
    }

    for decided in [
      job.complain([(milk, 3)]),
      job.report(milk, 3, [(1, "spoiled", 1)]),
      job.report(milk, 3, [(1, "spoiled", 1), (1, "wrong", 3)]),
      job.complain([(milk, 2)]),
    ] {
      expect decided.int_at("refund_cents") == 150
    }

    expect shortfalls_in_bags(job.trace())[3..] == ["1000 missing in bag 3: {step}, unknown, 150"]
  })
}

test "an earlier complaint's faults still count after forty others" {
  set_time_limit(120s)
  with_server(() => {
    job = milk_in_bags([1, 2, 1])
    job.deliver(opened_on_way: [3])
    for decided in [
      job.complain([(milk, 3)]),
      job.report(milk, 3, [(1, "spoiled", 1)]),
      job.report(milk, 3, [(1, "spoiled", 1), (1, "wrong", 3)]),
    ] {
      expect decided.int_at("refund_cents") == 150
    }

    for _ in 0..40 { expect job.complain([(milk, 3)]).int_at("refund_cents") == 0 }
    expect shortfalls_in_bags(job.complain([(milk, 2)]))[3..]
      == ["1000 missing in bag 3: transit, unknown, 150"]
  })
}

test "the faults that different complaints list in a bag don't add up to excuse its rider" {
  with_server(() => {
    job = milk_in_bags([6])
    job.deliver(opened_on_way: [1])
    expect job.report(milk, 6, [(2, "spoiled", 1)]).int_at("refund_cents") == 300
    expect job.report(milk, 6, [(2, "damaged", none)]).int_at("refund_cents") == 0
    expect shortfalls_in_bags(job.complain([(milk, 5)]))[1..]
      == ["1000 missing in bag 1: transit, rider, 150"]
    expect job.bill().int_at("total_cents") == 450
  })
}

test "an earlier complaint's faults count together, with or without a bag, unless it was refused" {
  with_server(() => {
    job = Job.allowing([(milk, 6), (eggs, 6)])
    expect_ok(job.pick(1, [(1, milk, 6)]))
    expect_ok(job.pick(2, [(1, eggs, 6)]))
    job.deliver(opened_on_way: [1])

    // These fill a page of complaints, and say nothing of the milk.
    for _ in 0..20 {
      expect job.report(eggs, 6, [(6, "damaged", 1)]).status() == 201
    }

    expect refusal(job.report(milk, 7, [(7, "wrong", 1)])) == "409 not_in_bag"
    expect job.report(milk, 9, [(2, "spoiled", none), (1, "wrong", 1)]).int_at("refund_cents") == 0
    expect shortfalls_in_bags(job.complain([(milk, 1)])) == [
      "2000 missing in bag 1: transit, rider, 300",
      "3000 missing in bag 1: transit, unknown, 450",
    ]
  })
}

test "if a fault is moved to a sealed bag, the picker is named only for the rest of that bag" {
  with_server(() => {
    job = milk_in_bags([3, 3])
    job.deliver(opened_on_way: [2])
    expect_ok(job.report(milk, 6, [(2, "spoiled", 2)]))
    expect shortfalls_in_bags(job.report(milk, 2, [(2, "spoiled", 1)])) == [
      "2000 spoiled in bag 2: picking, shop, 300",
      "1000 missing in bag 1: packing, picker, 150",
      "2000 missing in bag 1: packing, unknown, 300",
      "1000 missing in bag 2: transit, rider, 150",
    ]
  })
}

test "if a fault is moved to the rider's bag, they're named only for the rest of that bag" {
  with_server(() => {
    job = milk_in_bags([3, 3])
    job.deliver(opened_on_way: [2])
    expect_ok(job.report(milk, 6, [(2, "spoiled", 1)]))
    expect shortfalls_in_bags(job.report(milk, 2, [(2, "spoiled", 2)])) == [
      "2000 spoiled in bag 1: picking, shop, 300",
      "1000 missing in bag 1: packing, picker, 150",
      "1000 missing in bag 2: transit, rider, 150",
      "2000 missing in bag 2: transit, unknown, 300",
    ]
  })
}

// ## The database's own rules

test "the database refuses to make good more than was picked, or to blame a rider for a sealed bag" {
  with_server(() => {
    job = milk_in_bags([2])
    job.deliver()

    // The columns are the order, line, pick, units before, units, cents and step.
    expect not database_accepts("insert into loss values (1, 1, 1, 0, 1, 150, 'transit')")
    expect database_accepts("insert into loss values (1, 1, 1, 0, 1, 150, 'packing')")
    expect not database_accepts("insert into loss values (1, 1, 1, 0, 1, 150, 'packing')")
    expect not database_accepts("insert into loss values (1, 1, 1, 1, 2, 150, 'packing')")
    expect not database_accepts("insert into loss values (1, 1, 1, 1, 1, 151, 'packing')")
  })
}

test "the database refuses to blame a rider for spoiled or wrong goods, even in an opened bag" {
  with_server(() => {
    job = milk_in_bags([1])
    job.deliver(opened_on_way: [1])

    // This is a loss as it was recorded before there were reasons.
    expect database_accepts("insert into loss values (1, 1, 1, 0, 1, 150, 'transit')")
    expect job.trace().text_at("shortfalls.0.reason") == "missing"

    expect not database_accepts("update loss set reason = 'spoiled'")
    expect not database_accepts("update loss set reason = 'wrong'")
    expect database_accepts("update loss set reason = 'damaged'")
    expect job.trace().text_at("shortfalls.0.reason") == "damaged"
  })
}
