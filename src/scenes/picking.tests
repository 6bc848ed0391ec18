// Recording picks, and the customer's say in a substitute.
import tasks
import ../clients {
  Job, add_bar, add_fruit, change_product, eggs, expect_ok, fancy_milk, join, milk, nut_milk, order,
  pick, small_milk, tomatoes, verdict,
}
import ../main { database_accepts, database_packs, with_server }

with main

// ## Picks

test "when two pickers start an order at once, only one gets it" {
  with_server(() => {
    path = order(join("ann", "customer"), [(milk, 1)])
    pickers = [join("pat", "picker"), join("pia", "picker")]
    expect pick(pickers[0], path, 1, []).text_at("code") == "wrong_status"

    started = tasks.map_index(2, i => pickers[i].post("{path}/start", "").status())
    expect started.sorted() == [200, 404]
    expect pickers[..].map(picker => pick(picker, path, 1, []).status()) == started
  })
}

test "a picker records substitutes and weights by bag, and can correct them" {
  with_server(() => {
    job = Job.allowing([(milk, 2), (tomatoes, 500)])
    expect job.pick(1, [(1, milk, 2)]).int_at("charge_cents") == 300
    expect job.pick(1, [(1, milk, 1), (2, small_milk, 2)]).int_at("charge_cents") == 290
    expect job.pick(2, [(2, tomatoes, 480)]).int_at("charge_cents") == 143
    expect job.pick(3, []).status() == 404
    expect job.pick(1, [(1, 99, 1)]).text_at("code") == "unknown_product"

    shown = job.customer.get(job.path)
    expect shown.int_at("lines.0.picks.size") == 2 and shown.int_at("lines.1.picks.0.amount") == 480
    expect shown.json_at("lines.0.picks.1")
      == `{"bag":2,"product_id":2,"is_substitute":true,"quantity":2,"amount":1000,"charge_cents":140}`
  })
}

// ## Answers

test "an approval is for the picks that the customer saw" {
  with_server(() => {
    job = Job.allowing([(milk, 2)])
    expect job.answer(1, 0, "approved").text_at("code") == "no_substitute"
    expect job.pick(1, [(1, fancy_milk, 1)]).text_at("approval") == "pending"
    expect job.answer(1, 1, "approved").text_at("approval") == "approved"

    // Sending the same picks again changes nothing.
    expect job.pick(1, [(1, fancy_milk, 1)]).text_at("approval") == "approved"
    expect job.pick(1, [(1, fancy_milk, 2)]).text_at("approval") == "pending"
    expect job.answer(1, 1, "approved").text_at("code") == "picks_changed"
    expect job.answer(1, 2, "declined").text_at("approval") == "declined"

    matched = job.pick(1, [(1, fancy_milk, 2)], match_price: true)
    expect matched.text_at("approval") == "pending" and matched.int_at("charge_cents") == 300
  })
}

test "sending the same picks again keeps their answer, and the free weight that was recorded" {
  with_server(() => {
    (job, plums) = (Job.allowing([(add_fruit(300), 1000)]), add_fruit(200))
    expect_ok(job.pick(1, [(1, plums, 1600)], match_price: true))
    expect_ok(job.answer(1, 1, "approved"))
    is_older = each(false, true)
    if is_older {
      // This is the pick as it was recorded before substitutes had free weight.
      expect database_accepts("delete from pick")
      expect database_accepts("insert into pick values (1, 1, 1, 1, {plums}, 1600, 1600, 300)")
    } else {
      change_product(plums, `{"price_cents":250}`)
    }

    expect verdict(job.pick(1, [(1, plums, 1600)], match_price: true)) == "300 approved"
    job.deliver()
    expect job.complain([(plums, 1000)]).int_at("refund_cents") == if is_older { 112 } else { 100 }
  })
}

test "an approval that races with new picks never covers them" {
  with_server(() => {
    job = Job.allowing([(milk, 2)])
    expect_ok(job.pick(1, [(1, fancy_milk, 1)]))
    _ = simulate(only: [], () => tasks.map_index(2, i => {
      if i == 0 { job.answer(1, 1, "approved") } else { job.pick(1, [(1, fancy_milk, 2)]) }
    }))

    line = job.customer.get(job.path)
    expect line.int_at("lines.0.charge_cents") == 400
      and line.text_at("lines.0.approval") == "pending"
  })
}

// ## A substitute that costs more

test "a dearer substitute can't be packed until it's approved, and is final once it's packed" {
  with_server(() => {
    job = Job.allowing([(eggs, 1), (milk, 1)])
    expect_ok(job.pick(2, [(1, fancy_milk, 1)]))
    expect job.pack().text_at("error") == "Line 2 is waiting for the customer's approval."
    expect_ok(job.answer(2, 1, "declined"))
    expect job.pack().text_at("code") == "declined"
    expect_ok(job.answer(2, 1, "approved"))
    expect job.pack().text_at("status") == "packed"

    for reply in [job.pack(), job.pick(2, []), job.answer(2, 1, "declined")] {
      expect reply.text_at("code") == "wrong_status"
    }

    expect job.picker.get("{job.path}/exclusions").status() == 409
  })
}

test "a dearer substitute needs approval even beside a cheaper one, whose bag may not arrive" {
  with_server(() => {
    job = Job.allowing([(add_bar("Own", 150), 2)])
    picks = [(1, add_bar("Cheap", 100), 1), (2, add_bar("Dear", 200), 1)]
    expect job.pick(1, picks).text_at("approval") == "pending"
    expect job.pack().text_at("code") == "awaiting_approval"

    expect job.pick(1, picks, match_price: true).text_at("approval") == "not_needed"
    job.deliver(lost_on_way: [1])
    expect job.bill().int_at("total_cents") == 150
  })
}

// ## A substitute that was declined

test "a declined substitute isn't packed by matching its price" {
  with_server(() => {
    job = Job.allowing([(milk, 1)])
    expect_ok(job.pick(1, [(1, fancy_milk, 1)]))
    expect_ok(job.answer(1, 1, "declined"))
    matched = job.pick(1, [(1, fancy_milk, 1)], match_price: true)
    expect matched.int_at("charge_cents") == 150 and matched.text_at("approval") == "pending"

    held = job.pack()
    expect held.status() == 409 and held.text_at("code") == "awaiting_approval"
    expect job.answer(1, 2, "approved").status() == 200 and job.pack().text_at("status") == "packed"
  })
}

test "a question that wasn't answered is no decline, and nor is one that was approved in the end" {
  with_server(() => {
    job = Job.allowing([(milk, 1)])
    expect_ok(job.pick(1, [(1, fancy_milk, 1)]))
    is_answered = each(false, true)
    if is_answered {
      for answer in ["declined", "approved"] { expect job.answer(1, 1, answer).status() == 200 }
    }

    matched = job.pick(1, [(1, fancy_milk, 1)], match_price: true)
    expect matched.int_at("charge_cents") == 150 and matched.text_at("approval") == "not_needed"
    expect job.pack().text_at("status") == "packed"
  })
}

test "a declined substitute isn't packed by moving it to another bag, or by picking it afresh" {
  with_server(() => {
    job = Job.allowing([(milk, 1)])
    expect_ok(job.pick(1, [(1, nut_milk, 1)]))
    expect_ok(job.answer(1, 1, "declined"))
    expect job.pick(1, [(2, nut_milk, 1)]).text_at("approval") == "pending"
    expect job.pick(1, [(1, small_milk, 2)]).text_at("approval") == "not_needed"

    expect_ok(job.pick(1, []))
    expect_ok(job.pick(1, [(1, nut_milk, 1)]))
    expect job.pack().text_at("code") == "awaiting_approval"
    expect job.answer(1, 5, "approved").status() == 200 and job.pack().status() == 200
  })
}

// ## The database's own rules

test "the database refuses to pack a dearer substitute that isn't approved" {
  with_server(() => {
    job = Job.allowing([(milk, 1)])
    expect_ok(job.pick(1, [(1, fancy_milk, 1)]))
    expect not database_accepts("update orders set status = 'packed'")
    expect_ok(job.answer(1, 1, "approved"))
    expect database_accepts("update orders set status = 'packed'")
  })
}

test "the database and the server agree to the cent on when a substitute costs more" {
  with_server(() => {
    job = Job.allowing([(add_bar("Own", 200), 3)])
    (same, dearer) = (add_bar("Same", 200), add_bar("Dearer", 201))
    for quantity in 1..=3 {
      expect job.pick(1, [(1, same, quantity)]).text_at("approval") == "not_needed"
      expect database_packs()
      expect job.pick(1, [(1, dearer, quantity)]).text_at("approval") == "pending"
      expect not database_packs()
    }

    // This is a bargain by weight, but only 300 g were ordered.
    expect job.pick(1, [(1, tomatoes, 2010)]).int_at("charge_cents") == 600 and database_packs()
    expect job.pick(1, [(1, tomatoes, 2011)]).int_at("charge_cents") == 601 and not database_packs()
  })
}

test "the database refuses to pack even a cheaper substitute against the customer's wishes" {
  with_server(() => {
    job = Job.allowing([(milk, 1)])
    expect_ok(job.pick(1, [(1, nut_milk, 1)]))
    expect_ok(job.answer(1, 1, "declined"))
    expect not database_packs()
    expect database_accepts("update line set substitution = 'ask', answer = null")
    expect not database_packs()
    expect job.answer(1, 1, "approved").status() == 200 and database_packs()
    expect database_accepts("update line set substitution = 'refuse'")
    expect not database_packs()
  })
}

test "the database refuses to slip a substitute into an order that's packed" {
  with_server(() => {
    job = Job.allowing([(milk, 2)])
    expect_ok(job.pick(1, [(1, milk, 1)]))

    // The columns are the order, line, number, bag, product, quantity, amount and charge.
    expect database_accepts("insert into pick values (1, 1, 2, 1, {small_milk}, 1, 500, 0)")
    expect job.pack().status() == 200
    expect not database_accepts("insert into pick values (1, 1, 3, 1, {small_milk}, 1, 500, 0)")
    expect not database_accepts("update pick set product_id = {nut_milk} where number = 2")
  })
}
