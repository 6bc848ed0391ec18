// Which complaints are accepted, and what they're owed. blame.tests has who is named.
import tasks
import ../clients {
  Job, add_fruit, eggs, expect_ok, item, milk, milk_in_bags, refusal, shortfalls,
  shortfalls_in_bags, small_milk, tomatoes,
}
import ../main { with_server }

with main

// ## What can be sent

test "after 100 complaints about an order, only an agent can add one" {
  set_time_limit(120s)
  with_server(() => {
    job = milk_in_bags([3])
    job.deliver()
    for _ in 0..100 { expect job.complain([(milk, 3)]).status() == 201 }
    expect job.complain([(milk, 2)]).text_at("code") == "too_many_complaints"
    expect job.by(job.agent).complain([(milk, 2)]).int_at("refund_cents") == 150
  })
}

test "a complaint is refused for its first bad item, and only then for being one too many" {
  set_time_limit(120s)
  with_server(() => {
    job = milk_in_bags([3])
    job.deliver()
    (sour, apples) = (item(milk, 0, [(1, "spoiled", none)]), item(add_fruit(300), 0))
    expect refusal(job.send_complaint([sour, apples])) == "400 more_than_received"
    expect refusal(job.send_complaint([apples, sour])) == "409 not_in_order"

    for _ in 0..100 { expect job.complain([(milk, 3)]).status() == 201 }
    expect refusal(job.send_complaint([apples])) == "409 not_in_order"
    expect refusal(job.complain([(milk, 2)])) == "409 too_many_complaints"
    expect job.bill().int_at("total_cents") == 450
  })
}

test "faults that can't be true are refused, and nothing is recorded" {
  with_server(() => {
    job = milk_in_bags([2, 2, 2])
    job.deliver(lost_on_way: [3])
    expect shortfalls_in_bags(job.trace()) == ["2000 missing in bag 3: transit, rider, 300"]
    expect refusal(job.report(milk, 1, [(2, "damaged", 1)])) == "400 more_than_received"
    expect refusal(job.report(milk, 4, [(1, "damaged", 1), (1, "damaged", 1)]))
      == "400 repeated_fault"
    expect refusal(job.report(milk, 4, [(1, "damaged", none)])) == "409 which_bag"
    expect refusal(job.report(milk, 4, [(2, "damaged", 1), (1, "spoiled", 1)])) == "409 not_in_bag"
    expect refusal(job.report(milk, 4, [(1, "damaged", 3)])) == "409 not_in_bag"
    expect refusal(job.report(milk, 4, [(1, "damaged", 4)])) == "409 not_in_bag"
    expect job.customer.get("{job.path}/complaints").int_at("items.size") == 0
    expect job.bill().int_at("total_cents") == 600
  })
}

test "a fault needs no bag if just one was handed over with its product" {
  with_server(() => {
    job = Job.allowing([(milk, 3), (eggs, 1), (tomatoes, 500), (small_milk, 1)])
    expect_ok(job.pick(1, [(1, milk, 1), (2, milk, 1), (2, milk, 1)]))
    expect_ok(job.pick(2, [(1, eggs, 1)]))
    expect_ok(job.pick(4, [(3, small_milk, 1)]))
    job.deliver(lost_on_way: [1])
    for product in [eggs, tomatoes] {
      expect refusal(job.report(product, 1, [(1, "wrong", none)])) == "409 not_in_bag"
    }

    expect refusal(job.report(milk, 2, [(1, "wrong", none), (1, "wrong", 2)]))
      == "400 repeated_fault"
    expect refusal(job.report(milk, 3, [(3, "wrong", none)])) == "409 not_in_bag"
    expect job.report(milk, 2, [(2, "wrong", none)]).status() == 201
  })
}

test "an item has up to 20 faults, each with a reason and a quantity" {
  with_server(() => {
    job = milk_in_bags([3; 7])
    job.deliver()
    for (quantity, reason) in [(1, "missing"), (1, "sour"), (0, "wrong"), (100_001, "wrong")] {
      expect job.report(milk, 200_000, [(quantity, reason, 1)]).status() == 400
    }

    listed =
      List.filled_by(21, at => (1, ["damaged", "spoiled", "wrong"][at % 3], some(at / 3 + 1)))
    expect job.report(milk, 21, listed).status() == 400
    expect job.report(milk, 21, listed[..20]).status() == 201
  })
}

test "a complaint reads back with its faults as they were given" {
  with_server(() => {
    job = milk_in_bags([3])
    job.deliver()
    path = "{job.path}/complaints"
    for index, items in [
      `[{"product_id":1,"received":3}]`,
      `[{"product_id":1,"received":3,"faults":[]}]`,
      `[{"product_id":1,"received":3,"faults":[{"reason":"wrong","quantity":2},{"reason":"damaged","quantity":1,"bag":1}]}]`,
    ] {
      expect job.agent.post(path, "\{\"items\":{items}}").json_at("items") == items
      expect job.customer.get("{path}/{index + 1}").json_at("items") == items
      expect job.customer.get(path).json_at("items.{index}.items") == items
    }
  })
}

// ## Each unit is made good once

test "a complaint about what the bill has dealt with is explained, and not paid again" {
  with_server(() => {
    job = Job.allowing([(milk, 2), (eggs, 1)])
    expect_ok(job.pick(1, [(1, small_milk, 3)]))
    expect_ok(job.pick(2, [(2, eggs, 1)]))
    job.deliver(lost_on_way: [1])

    decided = job.complain([(milk, 0)])
    expect shortfalls(decided) == [
      "1500 of {milk}: picking, shop, substituted 0",
      "500 of {milk}: picking, shop, not_charged 0",
      "1500 of {small_milk}: transit, rider, refund 210",
    ]
    expect decided.int_at("refund_cents") == 0
    expect job.complain([(small_milk, 0)]).int_at("refund_cents") == 0
    expect job.complain([(tomatoes, 0)]).text_at("code") == "not_in_order"
    expect job.complain([(eggs, 0), (eggs, 0)]).text_at("code") == "repeated_product"
    expect job.complain([(eggs, -1)]).status() == 400
    expect job.bill().int_at("total_cents") == 240
  })
}

test "units that were refunded as missing aren't refunded again as faulty" {
  with_server(() => {
    job = milk_in_bags([6])
    job.deliver()
    expect job.complain([(milk, 4)]).int_at("refund_cents") == 300
    expect job.report(milk, 6, [(2, "spoiled", none)]).int_at("refund_cents") == 0
  })
}

test "units that were made good as faulty still count as faulty if a later complaint omits them" {
  with_server(() => {
    job = milk_in_bags([6])
    job.deliver()
    expect job.report(milk, 6, [(2, "damaged", none)]).int_at("refund_cents") == 300
    expect job.complain([(milk, 5)]).int_at("refund_cents") == 150

    third = job.report(milk, 5, [(2, "damaged", none), (1, "spoiled", none)])
    expect third.int_at("refund_cents") == 150 and job.bill().int_at("total_cents") == 300
    expect shortfalls_in_bags(third) == [
      "2000 damaged in bag 1: packing, picker, 300",
      "1000 missing in bag 1: packing, picker, 150",
      "1000 spoiled in bag 1: picking, shop, 150",
    ]
  })
}

test "a customer and an agent who report the same unit at once get one refund" {
  with_server(() => {
    job = milk_in_bags([3])
    job.deliver()
    callers = [job.customer, job.agent, job.customer]
    refunds = simulate(only: [], () => tasks.map_index(3, i => {
      job.by(callers[i]).complain([(milk, 2)]).int_at("refund_cents")
    }))

    expect refunds.sorted() == [0, 0, 150] and job.bill().int_at("total_cents") == 300
  })
}

test "the same units, reported at once for different reasons, are refunded once" {
  with_server(() => {
    job = milk_in_bags([3])
    job.deliver()
    refunds = simulate(only: [], () => tasks.map_index(3, i => {
      job.report(milk, 3, [(2, ["damaged", "spoiled", "wrong"][i], none)]).int_at("refund_cents")
    }))

    expect refunds.sorted() == [0, 0, 300] and job.bill().int_at("total_cents") == 150
  })
}

test "whatever fails, a unit that's asked for twice at once is made good once" {
  set_time_limit(5m)
  with_server(() => {
    job = milk_in_bags([3])
    job.deliver()
    _ = simulate(() => tasks.map_index(2, i => {
      if i == 0 { job.ask_again([(milk, 2)]) } else { job.by(job.agent).complain([(milk, 2)]) }
    }))

    expect job.ask_again([(milk, 2)]).int_at("shortfalls.size") == 1
    redeliveries = job.customer.get("/orders").int_at("items.size") - 1
    expect (redeliveries, job.bill().int_at("refunded_cents")) is (1, 0) | (0, 150)
  })
}
