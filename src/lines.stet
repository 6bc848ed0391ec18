// One line of an order: what was asked for, and at what price.
import sql { Row }
import ./goods { Cents, Measure, Positive, Product, Quantity, share }
import ./substitutes { Policy }

// Nobody can weigh out an exact amount, so this much over the order is still charged for.
const leeway_percent = 10

pub data Line {
  number: Int,
  product_id: Int,
  measure: Measure,
  quantity: Positive,
  amount: Positive,
  billable_amount: Positive,  // `amount`, and the leeway if it's weighed
  // The price when it was ordered was `rate_cents` for each `rate_amount`.
  rate_cents: Cents,
  rate_amount: Positive,
  substitution: Policy,
  backup_product_id: Int?,  // the customer's second choice
} where amount <= billable_amount

pub Line is Row

pub fn Line.new(
  number: Int,
  product: Product,
  quantity: Quantity,
  substitution: Policy,
  backup_product_id: Int? = none,
) -> Line {
  claim result.amount == if product.is_weighed { quantity } else { quantity * product.size }
  claim result.rate_cents == product.price_cents and result.rate_amount == product.size
  claim result.billable_amount * 10 <= result.amount * 11
  claim product.is_weighed or result.billable_amount == result.amount
  claim if product.is_weighed { (result.billable_amount + 1) * 10 > result.amount * 11 }
  claim (result.number, result.product_id, result.measure) == (number, product.id, product.measure)
  claim result.quantity == quantity and result.substitution == substitution
  claim result.backup_product_id == backup_product_id

  amount = product.amount_of(quantity)
  leeway = if product.is_weighed { amount * leeway_percent / 100 } else { 0 }
  Line {
    number,
    product_id: product.id,
    measure: product.measure,
    quantity,
    amount,
    billable_amount: amount + leeway,
    rate_cents: product.price_cents,
    rate_amount: product.size,
    substitution,
    backup_product_id,
  }
}

// A line for missing goods that the customer has paid `cents` for. Picking it in full uses up just
// that much, and nothing can cost more.
pub fn Line.for_redelivery(
  number: Int,
  product: Product,
  quantity: Positive,
  cents: Cents,
) -> Line {
  claim worth(result, result.amount) == cents and result.billable_amount == result.amount
  claim result.substitution is :refuse and result.product_id == product.id
  claim result.backup_product_id is none

  amount = product.amount_of(quantity)
  Line {
    number,
    product_id: product.id,
    measure: product.measure,
    quantity,
    amount,
    billable_amount: amount,
    rate_cents: cents,
    rate_amount: amount,
    substitution: :refuse,
    backup_product_id: none,
  }
}

// How this product is treated as a substitute. A backup is always allowed, but naming it approves
// no price, and lifts no exclusion or decline.
pub fn Line.policy_for(self, substitute: Product) -> Policy {
  if substitute.id == @backup_product_id { :allow } else { @substitution }
}

// What this amount costs at the price that the customer agreed to.
pub fn Line.value_of(self, amount: Int) -> Cents {
  require amount >= 0
  claim result == worth(self, amount)

  share(@rate_cents, amount, @rate_amount)
}

// What it adds to the price to go from one amount to another.
pub fn Line.value_between(self, from: Int, to: Int) -> Int {
  require 0 <= from <= to
  claim result == worth(self, to) - worth(self, from)
  claim (result - 1) * @rate_amount < @rate_cents * (to - from)

  @value_of(to) - @value_of(from)
}

pub fn Line.value_rounded_up(self, amount: Positive) -> Cents {
  claim (result - 1) * @rate_amount < @rate_cents * amount <= result * @rate_amount

  Int((i128(@rate_cents) * amount + @rate_amount - 1) / @rate_amount)
}

pub spec fn worth(line: Line, amount: Int) -> Int { line.rate_cents * amount / line.rate_amount }

pub fn Line.price(self) -> Cents { @value_of(@amount) }
