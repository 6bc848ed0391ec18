// Products, and the arithmetic that compares one package size with another.
//
// A *quantity* is what people count: packages, or grams of something that's weighed. An *amount* is
// what that comes to in the product's measure, so 2 bottles of 750 ml are an amount of 1,500.
import json { Json }
import sql { Row }

pub type Measure = grams | milliliters | pieces
pub Measure is Json
pub Measure is Row

// This is a fixed list, so that a misspelled allergy is refused instead of never matching.
pub type Ingredient =
  | celery
  | crustaceans
  | egg
  | fish
  | gluten
  | lupin
  | milk
  | molluscs
  | mustard
  | peanut
  | sesame
  | soy
  | sulphites
  | tree_nut
  | alcohol
  | beef
  | pork
  | poultry
  | other_meat

pub Ingredient is Json
pub Ingredient is Row

pub type Name = Text where 1 <= it.char_count() <= 100
pub type Price = Int where 0 <= it <= 1_000_000
pub type PackageSize = Int where 1 <= it <= 100_000
pub type Quantity = Int where 1 <= it <= 100_000

pub type Cents = Int where it >= 0
pub type Positive = Int where it >= 1

pub data Product {
  id: Int,
  name: Text,
  brand: Text?,
  measure: Measure,
  // The amount that `price_cents` buys: a package, or the weight on the price tag.
  size: PackageSize,
  is_weighed: Bool,
  price_cents: Price,
  contains: List<Ingredient>,
  is_in_stock: Bool,
}

pub Product is Row
pub Product is Json

// The amount in each unit of a quantity.
pub fn Product.unit_amount(self) -> PackageSize {
  if @is_weighed { 1 } else { @size }
}

pub fn Product.amount_of(self, quantity: Positive) -> Positive { quantity * @unit_amount() }

// What `part` of `whole` is worth, if all of it is worth `cents`. A fraction of a cent is dropped.
pub fn share(cents: Cents, part: Int, whole: Positive) -> Cents {
  require part >= 0
  claim result * whole <= cents * part < (result + 1) * whole

  Int(i128(cents) * part / whole)
}

expect share(299, 480, 1000) == 143
expect share(100_000_000_000, 10_000_000_000, 10_000_000_000) == 100_000_000_000
