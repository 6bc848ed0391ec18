// What a trace or a decision shows, and in which order.
import ../clients {
  Job, eggs, expect_ok, milk, milk_in_bags, nut_milk, shortfalls, shortfalls_in_bags, small_milk,
  tomatoes,
}
import ../main { with_server }

with main

test "a trace matches the three records, and says where each shortfall happened" {
  with_server(() => {
    job = Job.allowing([(milk, 4), (tomatoes, 500), (eggs, 1)])
    expect_ok(job.pick(1, [(1, milk, 1), (2, small_milk, 2), (3, small_milk, 1)]))
    expect_ok(job.pick(2, [(1, tomatoes, 520)]))
    job.deliver(left_at_shop: [3], lost_on_way: [2])

    traced = job.trace()
    expect traced.json_at("lines.0")
      == `{"number":1,"product_id":1,"measure":"milliliters","ordered":4000,"picked":2500,"collected":2000,"delivered":1000}`
    expect shortfalls(traced) == [
      "1500 of {milk}: picking, shop, substituted 0",
      "1500 of {milk}: picking, shop, not_charged 0",
      "1000 of {small_milk}: transit, rider, refund 140",
      "500 of {small_milk}: collection, shop, refund 70",
      "6 of {eggs}: picking, shop, not_charged 0",
    ]
    for index in 0..5 {
      expect traced.text_at("shortfalls.{index}.reason") == "missing"
    }

    expect job.customer.get("{job.path}/trace").status() == 403
  })
}

test "shortfalls are listed by pick until there's a fault, and an earlier decision stays so" {
  with_server(() => {
    job = milk_in_bags([3, 1])
    job.deliver(opened_on_way: [1])
    (riders, other) =
      ("1000 missing in bag 1: transit, rider, 150", "1000 missing in bag 2: packing, unknown, 150")
    first = job.complain([(milk, 2)])
    expect shortfalls_in_bags(first) == [riders, other]

    expect_ok(job.report(milk, 2, [(1, "wrong", 1)]))
    expect shortfalls_in_bags(job.trace())
      == [other, riders, "1000 wrong in bag 1: packing, picker, 150"]
    expect job.agent.get("{job.path}/complaints/1").body == first.body
  })
}

test "every line's shortfalls change order once a unit is made good as faulty, and not before" {
  with_server(() => {
    job = Job.allowing([(milk, 4), (nut_milk, 1)])
    expect_ok(job.pick(1, [(1, milk, 3), (2, milk, 1)]))
    expect_ok(job.pick(2, [(2, nut_milk, 1)]))
    job.deliver(opened_on_way: [1])
    riders = "1000 missing in bag 1: transit, rider, 150"
    other = "1000 missing in bag 2: packing, unknown, 150"
    expect job.complain([(milk, 2)]).int_at("refund_cents") == 300
    traced = job.trace()
    expect shortfalls_in_bags(traced) == [riders, other]

    expect job.report(nut_milk, 2, [(1, "spoiled", none)]).int_at("refund_cents") == 0
    expect job.trace().body == traced.body

    expect job.report(nut_milk, 1, [(1, "spoiled", none)]).int_at("refund_cents") == 140
    expect shortfalls_in_bags(job.trace())
      == [other, riders, "1000 spoiled in bag 2: picking, shop, 140"]
    expect job.bill().int_at("total_cents") == 300
  })
}

test "a faulty substitute is refunded, and is listed in its turn beside what's redelivered" {
  with_server(() => {
    job = Job.allowing([(milk, 2)])
    expect_ok(job.pick(1, [(1, milk, 1), (1, nut_milk, 1)]))
    job.deliver()
    var items = [
      (
        `{"product_id":1,"received":1,"faults":[{"reason":"wrong","quantity":1}]}`,
        "1000 of 1: packing, picker, redelivery 150",
      ),
      (
        `{"product_id":4,"received":1,"faults":[{"reason":"spoiled","quantity":1}]}`,
        "1000 of 4: picking, shop, refund 140",
      ),
    ]
    if each(false, true) { items.reverse() }

    listed = items[..].map(item => item.0).join(",")
    decided =
      job.agent.post("{job.path}/complaints", "\{\"wants\":\"redelivery\",\"items\":[{listed}]}")
    expect shortfalls(decided)
      == ["1000 of 1: picking, shop, substituted 0", items[0].1, items[1].1]
  })
}
