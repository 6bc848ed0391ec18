// These tests run the real server beside an empty database, on a simulated network and clock.
import keys { FakeKeys }
import server/db { Schema }
import server/scenarios { anonymous }
import server/test_db
import ./clients { admin, admin_token, join, milk, set_preferences, stock_shelves }

with scenarios

// The test database accepts any client, so its password is empty.
with Keys, KeyChecks =
  FakeKeys.with_keys([("DATABASE_URL", "".bytes), ("ADMIN_TOKEN", admin_token.bytes)])

fn with_server(scene: fn()) {
  test_db.run(main, database.Migrations.steps, () => {
    stock_shelves()
    scene()
  })
}

// ## Accounts

test "only an admin hands out tokens, and a new token ends the last one" {
  with_server(() => {
    ann = join("ann", "agent")
    expect anonymous().post("/accounts/2/token", "").status() == 401
    expect ann.post("/accounts/2/token", "").status() == 403
    expect admin().post("/accounts/2/token", "").status() == 201
    expect ann.post("/accounts/2/token", "").status() == 401
  })
}

// ## The catalog

test "an admin can change a product's price, but not its size" {
  with_server(() => {
    ann = join("ann", "customer")
    expect ann.get("/products").int_at("items.size") == 6
    expect ann.patch("/products/{milk}", `{"price_cents":1}`).status() == 403
    expect admin().patch("/products/{milk}", `{"size":900}`).status() == 400
    expect admin().patch("/products/{milk}", `{"price_cents":160}`).status() == 204

    product = ann.get("/products/{milk}")
    expect product.int_at("price_cents") == 160 and product.json_at("contains") == `["milk"]`
  })
}

test "a product has to say what it contains, and is only weighed in grams" {
  with_server(() => {
    for product in [
      `{"name":"a","measure":"grams","size":1,"price_cents":1}`,
      `{"name":"a","measure":"grams","size":1,"price_cents":1,"contains":["peanuts"]}`,
      `{"name":"a","measure":"grams","size":0,"price_cents":1,"contains":[]}`,
      `{"name":"a","measure":"pieces","size":1,"is_weighed":true,"price_cents":1,"contains":[]}`,
    ] {
      expect admin().post("/products", product).status() == 400
    }
  })
}

// ## Preferences

test "each customer has their own preferences, and is asked about substitutes by default" {
  with_server(() => {
    (ann, bo) = (join("ann", "customer"), join("bo", "customer"))
    exclusions = `{"ingredients":["peanut"],"brands":["Élan, \"A\""],"product_ids":[2]}`
    set_preferences(ann, "allow", exclusions)
    expect ann.get("/preferences").json_at("exclusions") == exclusions
    expect ann.get("/preferences").text_at("substitution") == "allow"
    expect bo.get("/preferences").text_at("substitution") == "ask"
    expect join("pat", "picker").get("/preferences").status() == 403
  })
}

test "a misspelled exclusion is refused" {
  with_server(() => {
    ann = join("ann", "customer")
    for body in [
      `{"substitution":"allow","exclusions":{"ingredients":["peanuts"]}}`,
      `{"substitution":"allow","exclusions":{"ingredient":["peanut"]}}`,
      `{"substitution":"allow"}`,
    ] {
      expect ann.put("/preferences", body).status() == 400
    }
  })
}
