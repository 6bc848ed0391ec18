import ./samples { bottle }

test "a product is ruled out by an ingredient, its brand or its id" {
  milk = bottle(1, 1000, 150)
  expect Exclusions { ingredients: [:egg, :soy] }.rule_out(milk)
  expect Exclusions { brands: ["Other", " éLAN "] }.rule_out(milk)
  expect Exclusions { product_ids: [1] }.rule_out(milk)
  expect not Exclusions { ingredients: [:egg], brands: ["Other"], product_ids: [2] }.rule_out(milk)
  expect not Exclusions { brands: ["Élan"] }.rule_out(Product { ..milk, brand: none })
}
