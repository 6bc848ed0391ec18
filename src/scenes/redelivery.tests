// Sending goods again, in place of a refund.
import ../clients {
  Job, change_product, eggs, expect_ok, milk, milk_in_bags, nut_milk, shortfalls,
  shortfalls_in_bags, small_milk, tomatoes,
}
import ../main { with_server }

with main

test "a redelivery is free, and its units aren't refunded as well" {
  with_server(() => {
    job = milk_in_bags([3])
    job.deliver()
    change_product(milk, `{"price_cents":999}`)
    decided = job.ask_again([(milk, 1)])
    expect shortfalls(decided) == ["2000 of {milk}: packing, picker, redelivery 300"]
    expect decided.int_at("refund_cents") == 0
      and job.complain([(milk, 1)]).int_at("refund_cents") == 0

    again = job.start_redelivery(decided)
    expect again.pick(1, [(1, small_milk, 4)]).text_at("code") == "substitutes_refused"
    expect_ok(again.pick(1, [(1, milk, 2)]))
    again.deliver()
    expect job.bill().int_at("total_cents") == 450 and again.bill().int_at("total_cents") == 0
  })
}

test "a substitute, or a product that's out of stock, is refunded instead" {
  with_server(() => {
    job = Job.allowing([(milk, 1), (eggs, 1), (tomatoes, 500)])
    expect_ok(job.pick(1, [(1, nut_milk, 1)]))
    expect_ok(job.pick(2, [(1, eggs, 1)]))
    expect_ok(job.pick(3, [(1, tomatoes, 200), (1, tomatoes, 300)]))
    job.deliver()
    change_product(eggs, `{"is_in_stock":false}`)

    decided = job.ask_again([(nut_milk, 0), (eggs, 0), (tomatoes, 0)])
    expect decided.int_at("refund_cents") == 140 + 240

    again = job.start_redelivery(decided)
    shown = job.customer.get(again.path)
    expect shown.int_at("lines.size") == 1 and shown.int_at("lines.0.quantity") == 500
    expect again.pick(1, [(1, tomatoes, 540)]).int_at("charge_cents") == 149
  })
}

test "a product that's on two lines goes missing from the first, which decides its remedy" {
  with_server(() => {
    (first, second, refund, is_redelivered, total) =
      each((milk, nut_milk, 140, false, 140), (nut_milk, milk, 0, true, 280))
    job = Job.allowing([(first, 1), (second, 1)])
    for line in 1..=2 { expect_ok(job.pick(line, [(1, nut_milk, 1)])) }
    job.deliver()

    decided = job.ask_again([(nut_milk, 1)])
    expect decided.int_at("refund_cents") == refund and job.bill().int_at("total_cents") == total
    expect decided.contains("redelivery_id") == is_redelivered
  })
}

test "faulty and missing units are redelivered on one line, and a faulty redelivery is refunded" {
  with_server(() => {
    job = milk_in_bags([6])
    job.deliver()
    decided = job.report(milk, 5, [(1, "wrong", none), (2, "damaged", none)], "redelivery")
    expect shortfalls_in_bags(decided) == [
      "1000 wrong in bag 1: packing, picker, 150",
      "2000 damaged in bag 1: packing, picker, 300",
      "1000 missing in bag 1: packing, picker, 150",
    ]

    again = job.start_redelivery(decided)
    shown = job.customer.get(again.path)
    expect shown.int_at("lines.size") == 1 and shown.int_at("lines.0.quantity") == 4
    expect shown.int_at("lines.0.price_cents") == 600 and job.bill().int_at("total_cents") == 900

    expect_ok(again.pick(1, [(1, milk, 4)]))
    again.deliver()
    expect again.report(milk, 4, [(1, "spoiled", none)], "redelivery").int_at("refund_cents") == 150
    expect again.bill().int_at("total_cents") == -150
  })
}

test "whatever a redelivery lacks is refunded" {
  with_server(() => {
    job = milk_in_bags([3])
    job.deliver()
    again = job.start_redelivery(job.ask_again([(milk, 0)]))
    expect_ok(again.pick(1, [(1, milk, 1), (2, milk, 1)]))
    again.deliver(lost_on_way: [2])
    expect again.bill().int_at("total_cents") == -300

    expect shortfalls(again.ask_again([(milk, 0)])) == [
      "1000 of {milk}: picking, shop, refund 150",
      "1000 of {milk}: packing, picker, refund 150",
      "1000 of {milk}: transit, rider, refund 150",
    ]
    expect job.bill().int_at("total_cents") == 450 and again.bill().int_at("total_cents") == -450
  })
}

test "a redelivery that nobody picks or collects is refunded when it's closed" {
  with_server(() => {
    job = milk_in_bags([3])
    job.deliver()
    unpicked = Job { ..job, path: "/orders/{job.ask_again([(milk, 2)]).int_at("redelivery_id")}" }
    uncollected = job.start_redelivery(job.ask_again([(milk, 1)]))
    expect_ok(uncollected.pick(1, [(1, milk, 1)]))
    expect_ok(uncollected.pack())
    for (again, step) in [(unpicked, "picking"), (uncollected, "collection")] {
      expect_ok(again.close())
      expect again.bill().int_at("total_cents") == -150
      expect shortfalls(again.trace()) == ["1000 of {milk}: {step}, shop, refund 150"]
    }
  })
}
