// Weight that wasn't charged for is never made good.
import ../clients {
  Job, add_fruit, change_product, expect_ok, shortfalls, shortfalls_in_bags, tomatoes,
}
import ../main { with_server }

with main

// ## The ordered product

test "weight that was never charged for isn't refunded or redelivered" {
  with_server(() => {
    job = Job.allowing([(tomatoes, 500)])
    expect job.pick(1, [(1, tomatoes, 5000)]).int_at("charge_cents") == 164  // for 550 g
    job.deliver()
    expect shortfalls(job.complain([(tomatoes, 600)])) == []

    expect_ok(job.complain([(tomatoes, 500)]))
    expect shortfalls(job.ask_again([(tomatoes, 0)])) == [
      "50 of {tomatoes}: packing, picker, refund 14",
      "500 of {tomatoes}: packing, picker, redelivery 150",
    ]
  })
}

test "spoiled weight is only made good once the good weight is less than was charged for" {
  with_server(() => {
    change_product(tomatoes, `{"price_cents":400}`)
    job = Job.allowing([(tomatoes, 1000)])
    expect job.pick(1, [(1, tomatoes, 1300)]).int_at("charge_cents") == 440
    job.deliver()
    first = job.report(tomatoes, 1300, [(150, "spoiled", none)])
    expect first.int_at("refund_cents") == 0 and shortfalls(first) == []

    for cents in [120, 0] {
      decided = job.report(tomatoes, 1300, [(500, "spoiled", none)])
      expect decided.int_at("refund_cents") == cents and job.bill().int_at("total_cents") == 320
      expect shortfalls_in_bags(decided) == ["300 spoiled in bag 1: picking, shop, 120"]
    }

    expect job.report(tomatoes, 1300, [(1300, "spoiled", none)]).int_at("refund_cents") == 320
  })
}

test "a lost bag is refunded its own charge, even if the free weight that arrives fills the line" {
  with_server(() => {
    apples = add_fruit(300)
    job = Job.allowing([(apples, 1000)])
    line = job.pick(1, [(1, apples, 1100), (2, apples, 1000)])
    expect line.int_at("picks.0.charge_cents") == 330 and line.int_at("picks.1.charge_cents") == 0
    job.deliver(lost_on_way: [1])
    traced = job.trace()
    expect shortfalls_in_bags(traced) == ["1100 missing in bag 1: transit, rider, 330"]
    expect job.bill().int_at("total_cents") == 0

    expect job.complain([(apples, 0)]).int_at("refund_cents") == 0
    expect job.trace().body == traced.body
  })
}

// ## Substitutes

test "a matched substitute's free weight isn't refunded" {
  with_server(() => {
    (job, pears) = (Job.allowing([(add_fruit(300), 1000)]), add_fruit(400))
    line = job.pick(1, [(1, pears, 1000), (2, pears, 900)], match_price: true)
    expect line.int_at("picks.0.charge_cents") == 300 and line.int_at("picks.1.charge_cents") == 0
    job.deliver()

    first = job.complain([(pears, 1000)])
    expect first.int_at("refund_cents") == 0 and shortfalls_in_bags(first) == []
    expect shortfalls_in_bags(job.complain([(pears, 800)]))
      == ["200 missing in bag 1: packing, picker, 60"]
    expect job.bill().int_at("total_cents") == 240
  })
}

test "a matched substitute is charged for what it covers, or what its charge buys if that's more" {
  with_server(() => {
    (cents_a_kilo, grams, charge, refund) =
      each((400, 1200, 300, 0), (200, 1200, 240, 40), (200, 1600, 300, 100))
    (job, fruit) = (Job.allowing([(add_fruit(300), 1000)]), add_fruit(cents_a_kilo))
    expect job.pick(1, [(1, fruit, grams)], match_price: true).int_at("charge_cents") == charge
    job.deliver()
    expect job.complain([(fruit, 1000)]).int_at("refund_cents") == refund
  })
}

test "a substitute that's charged its shelf price has no free weight, even if that price is 0" {
  with_server(() => {
    (job, plums) = (Job.allowing([(add_fruit(300), 1000)]), add_fruit(200))
    line = job.pick(1, [(1, plums, 900), (2, plums, 4)])
    expect line.int_at("picks.0.charge_cents") == 180 and line.int_at("picks.1.charge_cents") == 0
    job.deliver()

    decided = job.complain([(plums, 900)])
    expect shortfalls_in_bags(decided) == ["4 missing in bag 1: packing, picker, 0"]
    expect decided.int_at("refund_cents") == 0 and job.bill().int_at("total_cents") == 180
  })
}
