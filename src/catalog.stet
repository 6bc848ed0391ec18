// An admin keeps the list of products, and everyone can read it.
import error
import json { Json }
import sql { Row }
import server/db { Page, Tx }
import server/http { Created, SignedIn, Staff }
import server/owned
import server/row
import server/verbs { Verbs }
import ./access
import ./goods { Ingredient, Measure, Name, PackageSize, Price, Product }

pub fn add_routes(edit router: http.Router<Text>) {
  router.read("GET /products", list_products)
  router.query("GET /products/:id", show_product)
  router.change("POST /products", add_product)
  router.change("PATCH /products/:id", change_product)
}

fn list_products(_: SignedIn<Text>, paging: owned.Wanted<100>) -> Page<Product> {
  db.page<Product>(access.products(), "id", paging.page())
}

fn show_product(_: SignedIn<Text>, edit tx: Tx, id: Int) -> Product {
  error.found(tx.find<Product>(access.products(), id))
}

type Ingredients = List<Ingredient> where it.size <= 100

// `contains` has no default, since a forgotten list would pass every exclusion.
data NewProduct is Json {
  name: Name,
  brand: Name? = none,
  measure: Measure,
  size: PackageSize,
  is_weighed: Bool = false,
  price_cents: Price,
  contains: Ingredients,
  is_in_stock: Bool = true,
}

data Added is Json, Row { id: Int }

fn add_product(admin: Staff<Text>, edit tx: Tx, new: NewProduct) -> Created<Added> {
  error.check(not new.is_weighed or new.measure is :grams, "Weighed goods are measured in grams.")
  Created(row.required(tx.execute_one<Added>("""
    insert into {access.products_for_admin(admin)}
      (name, brand, measure, size, is_weighed, price_cents, contains, is_in_stock)
    values ({new.name}, {new.brand}, {new.measure}, {new.size}, {new.is_weighed},
      {new.price_cents}, {new.contains}::text[], {new.is_in_stock})
    returning id
    """)))
}

// Orders count in a product's packages, so a different size has to be a different product.
data Listing is Json, Row {
  name: Name,
  brand: Name?,
  price_cents: Price,
  contains: Ingredients,
  is_in_stock: Bool,
}

data Listed is Row { id: Int, listing: Listing }

fn change_product(admin: Staff<Text>, edit tx: Tx, id: Int, patch: http.Patch<Listing>) {
  products = access.products_for_admin(admin)
  before = error.found(tx.find_for_update<Listed>(products, id))
  tx.save(products, before, Listed { id, listing: patch.applied_to(before.listing) })
}
