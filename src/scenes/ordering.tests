// Accounts, the catalog, preferences and placing an order.
import tasks
import server/scenarios { anonymous }
import ../clients {
  admin, change_product, eggs, join, milk, order, set_preferences, tomatoes, try_order,
}
import ../main { with_server }

with main

// ## Accounts

test "only an admin hands out tokens, and a new token ends the last one" {
  with_server(() => {
    ann = join("ann", "agent")
    expect anonymous().post("/accounts/2/token", "").status() == 401
    expect ann.post("/accounts/2/token", "").status() == 403
    expect admin().post("/accounts/2/token", "").status() == 201
    expect ann.post("/accounts/2/token", "").status() == 401
  })
}

// ## The catalog

test "an admin can change a product's price, but not its size" {
  with_server(() => {
    ann = join("ann", "customer")
    expect ann.get("/products").int_at("items.size") == 6
    expect ann.patch("/products/{milk}", `{"price_cents":1}`).status() == 403
    expect admin().patch("/products/{milk}", `{"size":900}`).status() == 400
    expect admin().patch("/products/{milk}", `{"price_cents":160}`).status() == 204

    product = ann.get("/products/{milk}")
    expect product.int_at("price_cents") == 160 and product.json_at("contains") == `["milk"]`
  })
}

test "a product has to say what it contains, and is only weighed in grams" {
  with_server(() => {
    for product in [
      `{"name":"a","measure":"grams","size":1,"price_cents":1}`,
      `{"name":"a","measure":"grams","size":1,"price_cents":1,"contains":["peanuts"]}`,
      `{"name":"a","measure":"grams","size":0,"price_cents":1,"contains":[]}`,
      `{"name":"a","measure":"pieces","size":1,"is_weighed":true,"price_cents":1,"contains":[]}`,
    ] {
      expect admin().post("/products", product).status() == 400
    }
  })
}

// ## Preferences

test "each customer has their own preferences, and is asked about substitutes by default" {
  with_server(() => {
    (ann, bo) = (join("ann", "customer"), join("bo", "customer"))
    exclusions = `{"ingredients":["peanut"],"brands":["Élan, \"A\""],"product_ids":[2]}`
    set_preferences(ann, "allow", exclusions)
    expect ann.get("/preferences").json_at("exclusions") == exclusions
    expect ann.get("/preferences").text_at("substitution") == "allow"
    expect bo.get("/preferences").text_at("substitution") == "ask"
    expect join("pat", "picker").get("/preferences").status() == 403
  })
}

test "a misspelled exclusion is refused" {
  with_server(() => {
    ann = join("ann", "customer")
    for body in [
      `{"substitution":"allow","exclusions":{"ingredients":["peanuts"]}}`,
      `{"substitution":"allow","exclusions":{"ingredient":["peanut"]}}`,
      `{"substitution":"allow"}`,
    ] {
      expect ann.put("/preferences", body).status() == 400
    }
  })
}

// ## Orders

test "an order keeps the prices and the policy of when it was placed" {
  with_server(() => {
    ann = join("ann", "customer")
    set_preferences(ann, "allow")
    placed = ann.post(
      "/orders",
      """
        \{"lines":[\{"product_id":{milk},"quantity":2},
          \{"product_id":{tomatoes},"quantity":500,"substitution":"refuse"}]}
        """,
    )
    expect placed.status() == 201 and placed.text_at("status") == "placed"

    set_preferences(ann, "ask")
    change_product(milk, `{"price_cents":999}`)
    shown = ann.get("/orders/{placed.int_at("id")}")
    expect shown.int_at("lines.0.amount") == 2000 and shown.int_at("lines.0.price_cents") == 300
    expect shown.int_at("lines.1.amount") == 500 and shown.int_at("lines.1.price_cents") == 149
    expect shown.text_at("lines.0.substitution") == "allow"
    expect shown.text_at("lines.1.substitution") == "refuse"
  })
}

test "an order has to be for products that are in stock, each on one line" {
  with_server(() => {
    ann = join("ann", "customer")
    change_product(eggs, `{"is_in_stock":false}`)
    expect try_order(ann, [(eggs, 1)]).text_at("code") == "out_of_stock"
    expect try_order(ann, [(99, 1)]).text_at("code") == "unknown_product"
    expect try_order(ann, [(milk, 1), (milk, 2)]).text_at("code") == "repeated_product"
    expect try_order(ann, [(milk, 0)]).status() == 400 and try_order(ann, []).status() == 400
    expect ann.get("/orders").int_at("items.size") == 0
  })
}

test "a customer can have 100 orders open" {
  set_time_limit(120s)
  with_server(() => {
    ann = join("ann", "customer")
    for _ in 0..99 { _ = order(ann, [(milk, 1)]) }
    expect tasks.map_index(3, _ => try_order(ann, [(milk, 1)]).status()).sorted() == [201, 409, 409]
    expect try_order(ann, [(milk, 1)]).text_at("code") == "too_many_orders"
  })
}

test "a retry doesn't order twice, even if a reply is lost" {
  with_server(() => {
    ann = join("ann", "customer").with_header("idempotency-key", "k")
    _ = simulate(only: [:lost_reply], () => try_order(ann, [(milk, 1)]))
    expect try_order(ann, [(milk, 1)]).status() == 201
    expect ann.get("/orders").int_at("items.size") == 1
  })
}
