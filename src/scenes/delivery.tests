// Collecting, handing over and closing an order, and the bill that it's settled with.
import tasks
import ../clients {
  Job, eggs, expect_ok, fancy_milk, join, milk, milk_in_bags, nut_milk, refusal, seen,
  set_preferences, shortfalls, shortfalls_in_bags, small_milk, tomatoes,
}
import ../main { with_server }

with main

// ## Riders

test "a rider can only collect bags that were packed, and hand over those that they collected" {
  with_server(() => {
    job = Job.allowing([(milk, 3)])
    expect_ok(job.pick(1, [(1, milk, 1), (2, milk, 1), (4, milk, 1)]))
    expect job.collect([1]).status() == 404
    expect_ok(job.pack())

    expect job.hand_over([]).text_at("code") == "wrong_status"
    expect job.collect([1, 3]).text_at("code") == "unexpected_bag"
    expect job.collect([1], opened: [1]).text_at("code") == "repeated_bag"
    expect job.collect([1, 2]).text_at("status") == "collected"
    expect job.hand_over([1, 4]).text_at("code") == "unexpected_bag"

    settled = job.hand_over([1], opened: [2])
    expect settled.text_at("status") == "settled"
    expect settled.json_at("bags.1") == `{"number":2,"collected":"sealed","delivered":"opened"}`
    expect settled.json_at("bags.2") == `{"number":4,"collected":null,"delivered":null}`
    expect job.hand_over([], opened: [1]).text_at("code") == "wrong_status"
  })
}

test "collecting no bags is refused, and leaves the order for any rider" {
  with_server(() => {
    job = milk_in_bags([2])
    expect job.collect([]).status() == 404
    expect_ok(job.pack())

    refused = job.collect([])
    expect refused.status() == 409 and refused.text_at("code") == "no_bags"
    expect job.status() == "packed"

    other = Job { ..job, rider: join("ray", "rider") }
    expect other.collect([1]).text_at("status") == "collected"
    expect job.collect([]).status() == 404 and other.collect([]).text_at("code") == "wrong_status"
    expect other.hand_over([]).text_at("status") == "settled"
  })
}

test "when two riders collect an order at once, only one gets it" {
  with_server(() => {
    job = milk_in_bags([1])
    expect_ok(job.pack())

    riders = [job.rider, join("ray", "rider")]
    collected = tasks.map_index(2, i => riders[i].post("{job.path}/collect", seen([1])).status())
    expect collected.sorted() == [200, 404]
    expect riders[..].map(rider => rider.post("{job.path}/hand-over", seen([1])).status())
      == collected
  })
}

// ## The bill

test "the bill is for what was picked, less the bags that didn't arrive" {
  with_server(() => {
    job = Job.allowing([(milk, 3), (tomatoes, 500), (eggs, 2)])
    expect_ok(job.pick(1, [(1, milk, 1), (2, small_milk, 2)]))
    expect_ok(job.pick(2, [(1, tomatoes, 520)]))
    expect_ok(job.pick(3, [(1, eggs, 1), (3, eggs, 1)]))
    job.send_out(left_at_shop: [3])
    expect job.bill().text_at("code") == "wrong_status"

    expect_ok(job.hand_over([1]))
    bill = job.bill()
    expect bill.json_at("lines.0")
      == `{"number":1,"product_id":1,"ordered_cents":450,"picked_cents":290,"refunded_cents":140}`
    expect bill.int_at("ordered_cents") == 450 + 149 + 480
    expect bill.int_at("refunded_cents") == 140 + 240
    expect bill.int_at("total_cents") == 150 + 155 + 240
    expect job.agent.get("{job.path}/bill").body == bill.body
    expect job.rider.get("{job.path}/bill").status() == 403
  })
}

// ## Orders that stall

test "an order that's closed before it's packed costs nothing" {
  with_server(() => {
    job = Job.allowing([(milk, 1)])
    expect_ok(job.pick(1, [(1, fancy_milk, 1)]))
    expect job.customer.post("{job.path}/close", seen([])).status() == 403
    expect job.close([1]).text_at("code") == "unexpected_bag"
    expect job.close().text_at("status") == "settled" and job.bill().int_at("total_cents") == 0
    expect shortfalls(job.trace()) == ["1000 of {milk}: picking, shop, not_charged 0"]
    expect job.close().text_at("code") == "wrong_status"
  })
}

test "an agent can list the sealed bags that arrived, though their collection wasn't recorded" {
  with_server(() => {
    job = milk_in_bags([2, 1])
    packed = job.pack()
    expect refusal(job.close([1], opened: [2])) == "409 unexpected_bag"
    expect refusal(job.close([1, 3])) == "409 unexpected_bag"
    expect job.customer.get(job.path).body == packed.body

    expect job.close([1]).status() == 200
    traced = job.trace()
    expect traced.int_at("lines.0.collected") == 2000 and traced.int_at("lines.0.delivered") == 2000
    expect shortfalls_in_bags(traced) == ["1000 missing in bag 2: collection, shop, 150"]
    expect not traced.contains("rider_id") and job.bill().int_at("total_cents") == 300
    expect shortfalls_in_bags(job.complain([(milk, 1)])) == [
      "1000 missing in bag 1: packing, picker, 150",
      "1000 missing in bag 2: collection, shop, 150",
    ]
  })
}

test "closing a packed order with an opened bag is refused before a repeated bag is" {
  with_server(() => {
    job = milk_in_bags([1])
    expect_ok(job.pack())
    expect refusal(job.close([1, 1])) == "400 repeated_bag"
    expect refusal(job.close([1], opened: [1])) == "409 unexpected_bag"
    expect job.status() == "packed"
  })
}

test "whichever bags arrive sealed, the bill and the blame don't depend on when the phone died" {
  with_server(() => {
    taken = each(1..8)  // Each bag has a bit.
    bags = [1, 2, 3].filter(bag => ((taken >> (bag - 1)) & 1) == 1)
    var outcomes = List<List<Text>>()
    for recorded in 0..=2 {
      job = Job.allowing([(milk, 7)], "ann {recorded}")
      expect_ok(job.pick(1, [(1, milk, 1), (2, milk, 2), (3, nut_milk, 4)]))
      expect_ok(job.pack())
      if recorded > 0 { expect job.collect(bags).status() == 200 }

      // The bags have left the shop, so this comes too late.
      set_preferences(job.customer, "allow", `{"ingredients":["tree_nut"]}`)
      settled = if recorded == 2 { job.hand_over(bags) } else { job.close(bags) }
      expect settled.status() == 200
      bill = job.bill()
      expect_ok(job.complain([(milk, 1), (nut_milk, 1)]))
      traced = job.trace()
      outcomes.push([
        settled.json_at("bags"),
        bill.body,
        traced.json_at("lines"),
        traced.json_at("shortfalls"),
      ])
    }

    expect outcomes[0] == outcomes[2] and outcomes[1] == outcomes[2]
  })
}

test "an order that's closed as it's collected is billed for what arrived" {
  with_server(() => {
    job = milk_in_bags([1])
    expect_ok(job.pack())
    (closed, collected) =
      simulate(only: [], () => tasks.all(() => job.close([1]), () => job.collect([1])))
    expect closed.status() == 200 and job.bill().int_at("total_cents") == 150
    expect (collected.status(), closed.contains("rider_id")) is (200, true) | (404, false)
  })
}

test "an agent can settle for a rider who has gone quiet" {
  with_server(() => {
    job = milk_in_bags([1, 1])
    job.send_out()
    expect_ok(job.close([1]))
    expect shortfalls(job.trace()) == ["1000 of {milk}: transit, unknown, refund 150"]
    expect job.hand_over([1, 2]).text_at("code") == "wrong_status"
  })
}

test "an order that's closed as it's handed over is settled once" {
  with_server(() => {
    job = milk_in_bags([1])
    job.send_out()
    statuses = simulate(only: [], () => tasks.map_index(2, i => {
      if i == 0 { job.close().status() } else { job.hand_over([1]).status() }
    }))

    expect (statuses[0], statuses[1], job.bill().int_at("total_cents")) is (200, 409, 0)
      | (409, 200, 150)
  })
}
