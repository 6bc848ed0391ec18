import ./goods { Product, Quantity }
import ./pricing { Offer }
import ./samples { bottle }
import ./substitutes { Exclusions, Policy }

// Picks this for an order of two liters, which cost 3.00.
fn picked_as(policy: Policy, product: Product, quantity: Quantity) -> PickedLine {
  line = Line(1, bottle(1, 1000, 150), 2, policy)
  PickedLine {
    line,
    picks: pricing.price(line, Exclusions {}, [Offer { bag: 1, product, quantity }]),
  }
}

test "a substitute waits for approval if it costs a cent more, or the customer wants to be asked" {
  expect picked_as(:allow, bottle(2, 2000, 300), 1).approval() == :not_needed
  expect picked_as(:allow, bottle(2, 2000, 301), 1).approval() == :pending
  expect picked_as(:ask, bottle(2, 2000, 100), 1).approval() == :pending
  expect picked_as(:ask, bottle(1, 1000, 150), 2).approval() == :not_needed
}

test "less for the same money counts as costing more, and so does a larger bargain" {
  expect picked_as(:allow, bottle(2, 900, 150), 2).approval() == :pending
  expect picked_as(:allow, bottle(2, 900, 135), 2).approval() == :not_needed
  expect picked_as(:allow, bottle(2, 5000, 400), 1).approval() == :pending
}
