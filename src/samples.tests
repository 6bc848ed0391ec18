// Values for the tests of the rules, which need no server.
import ./goods { PackageSize, Price, Product }

pub fn bottle(id: Int, size: PackageSize, price_cents: Price) -> Product {
  Product {
    id,
    name: "Milk",
    brand: "Élan",
    measure: :milliliters,
    size,
    is_weighed: false,
    price_cents,
    contains: [:milk, :soy],
    is_in_stock: true,
  }
}

pub fn loose(id: Int, cents_a_kilo: Price) -> Product {
  Product { ..bottle(id, 1000, cents_a_kilo), name: "Tomatoes", measure: :grams, is_weighed: true }
}
