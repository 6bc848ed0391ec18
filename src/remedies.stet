// How a loss is made good: by a refund, or by a redelivery, which is an order that's already paid
// for.
import json { Json }
import sql { Row }
import ./goods { Product }
import ./lines { Line, worth }
import ./losses { Loss }
import ./pricing

pub type Wish = refund | redelivery
pub Wish is Json
pub Wish is Row

pub data MadeGood {
  loss: Loss,
  complaint: Int? = none,      // none if the loss was found when the order was settled
  redelivery_id: Int? = none,  // none if it was refunded
}

pub MadeGood is Row

// A loss for any reason, with the line that it's on and the product that was picked.
pub data Missing { loss: Loss, line: Line, product: Product }

// A substitute isn't sent again, since it would escape the tests that substitutes have to pass. Nor
// is anything sent a third time.
fn can_redeliver(missing: Missing, is_second_try: Bool) -> Bool {
  not is_second_try
    and not pricing.is_substitute(missing.line, missing.product)
    and missing.product.is_in_stock
}

pub data Plan { refunds: List<Missing>, redeliveries: List<Missing> }

pub fn decide(all: [Missing], wish: Wish, is_second_try: Bool) -> Plan {
  // Each loss gets one remedy.
  claim every missing: Missing {
    times_in(result.refunds, missing) + times_in(result.redeliveries, missing)
      == times_in(all, missing)
  }

  claim every missing in result.redeliveries { missing.product.id == missing.line.product_id }
  claim if wish is :refund or is_second_try { result.redeliveries.is_empty() }

  // Whoever wants a redelivery gets just the ordered products that are in stock.
  claim if wish is :redelivery and not is_second_try {
    result.redeliveries
      == all.filter(each => each.product.id == each.line.product_id and each.product.is_in_stock)
  }

  var plan = Plan { refunds: [], redeliveries: [] }
  for missing in all {
    if wish is :redelivery and can_redeliver(missing, is_second_try) {
      plan.redeliveries.push(missing)
    } else {
      plan.refunds.push(missing)
    }
  }

  plan
}

spec fn times_in(all: [Missing], missing: Missing) -> Int { all.count(each => each == missing) }

// The redelivery's lines, one for each product.
pub fn Plan.lines(self) -> List<Line> {
  claim every missing in @redeliveries {
    any line in result { line.product_id == missing.product.id }
  }

  claim every index, line in result {
    line.number == index + 1
      and every earlier in result[..index] { earlier.product_id != line.product_id }
  }

  // Each has just the units that were lost, at the cents that were paid for them.
  claim every line in result { replaces(line, @redeliveries) }

  var ordered = List<Line>()
  for _, same in @redeliveries.group_by(missing => missing.product.id) {
    (units, cents) = (same.sum(each => each.loss.units), same.sum(each => each.loss.cents))
    ordered.push(Line.for_redelivery(ordered.size + 1, same[0].product, units, cents))
  }

  ordered
}

spec fn replaces(line: Line, all: [Missing]) -> Bool {
  lost = all.filter(missing => missing.product.id == line.product_id)
  first = lost.first() else return false
  line.quantity == lost.sum(missing => missing.loss.units)
    and line.amount == line.quantity * if first.product.is_weighed { 1 } else { first.product.size }
    and line.measure == first.product.measure
    and worth(line, line.amount) == lost.sum(missing => missing.loss.cents)
    and line.billable_amount == line.amount
    and line.substitution == :refuse
    and line.backup_product_id is none
}
