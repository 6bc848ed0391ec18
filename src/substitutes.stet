// What a customer will accept in place of what they ordered.
import json { Json }
import sql { Row }
import unicode
import ./brands
import ./goods { Ingredient, Name, Product }

// With `allow`, the customer is still asked about a substitute that costs more.
pub type Policy = allow | ask | refuse
pub Policy is Json
pub Policy is Row

pub data Exclusions {
  ingredients: List<Ingredient> = [],
  brands: List<Name> = [],
  product_ids: List<Int> = [],
} where ingredients.size <= 100 and brands.size <= 100 and product_ids.size <= 1000

pub Exclusions is Json

pub Exclusions is Row {
  ingredients as "excluded_ingredients"
  brands as "excluded_brands"
  product_ids as "excluded_product_ids"
}

// Exclusions that are ready to test many products. Folding a brand's case and accents is too slow
// to repeat for each of a large order's picks.
pub type Screen { pub readonly exclusions: Exclusions, brand_keys: List<Text> }
  claim @brand_keys == @exclusions.brands.map(brand => brands.key(brand))
  // A proof can only compare keys that it knows were worked out.
  claim every brand in @exclusions.brands { brands.key(brand) returns _ }

pub fn Screen.new(exclusions: Exclusions) -> Screen {
  claim result.exclusions == exclusions

  Screen { exclusions, brand_keys: exclusions.brands.map(brand => brands.key(brand)) }
}

pub fn Screen.rules_out(self, product: Product) -> Bool {
  claim result == breaks(product, @exclusions)

  // Whatever else counts as the same brand, the same name in another case always does.
  claim if product.brand is some(brand) {
    every excluded in @exclusions.brands {
      if unicode.name_key(excluded) == unicode.name_key(brand) { result }
    }
  }

  if @exclusions.product_ids.has(product.id) { return true }
  if product.contains.any(ingredient => @exclusions.ingredients.has(ingredient)) { return true }
  product.brand is some(brand) and @brand_keys.has(brands.key(brand))
}

pub spec fn breaks(product: Product, exclusions: Exclusions) -> Bool {
  (any id in exclusions.product_ids { id == product.id })
    or (any ingredient in exclusions.ingredients { product.contains.has(ingredient) })
    or (product.brand is some(brand)
      and any excluded in exclusions.brands { brands.key(excluded) == brands.key(brand) })
}
