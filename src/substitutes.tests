import ./samples { bottle }

test "a product is ruled out by an ingredient, its brand or its id" {
  milk = bottle(1, 1000, 150)
  expect Screen(Exclusions { ingredients: [:egg, :soy] }).rules_out(milk)
  expect Screen(Exclusions { brands: ["Other", " éLAN "] }).rules_out(milk)
  expect Screen(Exclusions { product_ids: [1] }).rules_out(milk)
  expect not Screen(Exclusions { ingredients: [:egg], brands: ["Other"], product_ids: [2] })
    .rules_out(milk)
  expect not Screen(Exclusions { brands: ["Élan"] }).rules_out(Product { ..milk, brand: none })
}
