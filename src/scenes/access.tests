// Who may call each route, and see each order.
import server/access_test
import server/two_worlds
import ../clients {
  Job, admin, exclude_brands, expect_ok, fancy_milk, join, milk, milk_in_bags, order,
  set_preferences,
}
import ../main { database_accepts, with_server }

with main

// ## Roles

test "each role is refused the others' work" {
  with_server(() => {
    job = milk_in_bags([3])
    job.deliver()
    everyone = [
      ("customer", job.customer),
      ("picker", job.picker),
      ("rider", job.rider),
      ("agent", job.agent),
      ("admin", admin()),
    ]

    for (method, path, roles) in [
      ("POST", "/accounts", "admin"),
      ("POST", "/products", "admin"),
      ("PUT", "/preferences", "customer"),
      ("POST", "/orders", "customer"),
      ("GET", "/orders/1", "customer picker rider agent"),
      ("POST", "/orders/1/start", "picker"),
      ("GET", "/orders/1/exclusions", "picker"),
      ("PUT", "/orders/1/lines/1/picks", "picker"),
      ("POST", "/orders/1/lines/1/answer", "customer"),
      ("POST", "/orders/1/pack", "picker"),
      ("POST", "/orders/1/collect", "rider"),
      ("POST", "/orders/1/hand-over", "rider"),
      ("POST", "/orders/1/close", "agent"),
      ("GET", "/orders/1/bill", "customer agent"),
      ("GET", "/orders/1/trace", "agent"),
      ("POST", "/orders/1/complaints", "customer agent"),
      ("GET", "/orders/1/complaints", "customer agent"),
      ("GET", "/orders/1/complaints/1", "customer agent"),
    ] {
      allowed = everyone.filter(((_, client)) => client.call(method, path, "").status() != 403)
      expect (path, allowed.map(((role, _)) => role).join(" ")) == (path, roles)
    }
  })
}

test "a new order is seen by its customer, pickers and agents" {
  with_server(() => {
    path = order(join("ann", "customer"), [(milk, 1)])
    for (role, count) in [("customer", 0), ("picker", 1), ("rider", 0), ("agent", 1)] {
      other = join(role, role)
      expect other.get("/orders?status=placed").int_at("items.size") == count
      expect other.get(path).status() == if count == 1 { 200 } else { 404 }
    }

    expect admin().get(path).status() == 403
  })
}

test "once an order is taken, no other picker or rider can see it or write its records" {
  with_server(() => {
    job = Job.allowing([(milk, 1)])
    other = Job { ..job, picker: join("pia", "picker"), rider: join("ray", "rider") }
    for reply in [
      other.pick(1, []),
      other.pack(),
      other.picker.get(job.path),
      other.picker.get("{job.path}/exclusions"),
    ] {
      expect reply.status() == 404
    }

    expect_ok(job.pick(1, [(1, milk, 1)]))
    job.send_out()
    for reply in [other.collect([1]), other.hand_over([]), other.rider.get(job.path)] {
      expect reply.status() == 404
    }

    for client in [other.picker, other.rider] {
      expect client.get("/orders").int_at("items.size") == 0
    }
  })
}

// ## Other customers

test "another customer can't see an order's bill or complaints, or complain about it" {
  with_server(() => {
    job = milk_in_bags([3])
    job.deliver()
    expect_ok(job.complain([(milk, 2)]))
    bo = join("bo", "customer")
    for page in ["", "/bill", "/complaints", "/complaints/1"] {
      expect bo.get("{job.path}{page}").status() == 404
    }

    expect job.by(bo).complain([(milk, 0)]).status() == 404
  })
}

// Pickers and riders are staff here, since they may take any customer's order.
fn set_up_customer(name: Str) -> access_test.Customer {
  // A bill has no text, so it's known by amounts that only this customer has.
  bottles = 98_765 + name.size
  job = milk_in_bags([bottles], name)
  job.deliver()
  expect_ok(job.bill())
  expect_ok(job.complain([(milk, 2)]))
  expect_ok(job.complain([(milk, 2)]))
  expect_ok(job.trace())
  expect_ok(job.report(milk, 2, [(1, "spoiled", 1)]))
  set_preferences(job.customer, "allow", "\{\"brands\":[\"{name}\"]}")

  picking = Job { ..job, path: order(job.customer, [(milk, 1)]) }
  expect_ok(job.picker.post("{picking.path}/start", ""))
  expect_ok(picking.pick(1, [(1, fancy_milk, 1)]))
  expect_ok(picking.answer(1, 1, "approved"))
  access_test.Customer {
    people: [job.customer],
    staff: [job.agent, job.picker, job.rider, admin()],
    staff_only: ["/accounts/*", "POST PATCH /products/*"]
      + [
        "start", "exclusions", "lines/:number/picks", "pack", "collect", "hand-over", "close",
        "trace",
      ].map(action => "/orders/:id/{action}"),
  }
}

// This finds each route by itself, and fails if one customer can see or change another's data.
test "each route keeps customers apart" {
  set_time_limit(10m)
  access_test.run(with_server, set_up_customer, [:shared("GET /products/*")])
}

// A leak through a count, a status or a refusal would show as a difference between the two worlds.
test "another customer can't tell that an order exists, at any stage" {
  set_time_limit(10m)
  two_worlds.run(with_server, worlds => {
    his = milk_in_bags([3], "bo")
    his.deliver()
    (ann, bo) = (join("ann", "customer"), his.customer)
    (picking, settled) = (
      Job { ..his, path: "/orders/2", customer: ann },
      Job { ..his, path: "/orders/3", customer: ann },
    )
    _ = worlds.secretly(owner: ann, outsiders: [bo], () => {
      exclude_brands(ann, ["Nestlé"])
      for job in [picking, settled] {
        expect order(ann, [(milk, 2)]) == job.path
        expect_ok(job.picker.post("{job.path}/start", ""))
        expect job.pick(1, [(1, milk, 1), (1, fancy_milk, 1)]).status() == 200
      }

      expect_ok(settled.answer(1, 1, "approved"))
      settled.deliver()
      settled.ask_again([(milk, 0)])
    })

    // Ids are counted up, so Bo's next one would tell him how many orders others have placed.
    // NOTES.md allows that, and this takes it out of the comparison without leaving out a route.
    expect database_accepts("alter sequence orders_id_seq restart with 10")

    // These need several inputs to agree, so they wouldn't be made up.
    _ = picking.by(bo).answer(1, 1, "approved")
    _ = settled.by(bo).complain([(fancy_milk, 0)])
    worlds.also_get(["/orders?customer_id=6", "/orders?status=placed", "/orders?limit=1"])
  })
}
