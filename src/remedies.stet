// How a loss is made good: by a refund, or by a redelivery, which is an order that's already paid
// for.
import json { Json }
import sql { Row }
import ./goods { Product }
import ./lines { Line, worth }
import ./losses { Loss }
import ./pricing

pub type Wish = refund | redelivery
pub Wish is Json
pub Wish is Row

pub data MadeGood {
  loss: Loss,
  complaint: Int? = none,      // none if the loss was found when the order was settled
  redelivery_id: Int? = none,  // none if it was refunded
}

pub MadeGood is Row

// A loss of missing or faulty goods, with the line that it's on and the product that was picked.
pub data Owed { loss: Loss, line: Line, product: Product }

// A substitute isn't sent again, since it would escape the tests that substitutes have to pass. Nor
// is anything sent a third time.
fn can_redeliver(owed: Owed, is_second_try: Bool) -> Bool {
  not is_second_try
    and not pricing.is_substitute(owed.line, owed.product)
    and owed.product.is_in_stock
}

pub data Plan { refunds: List<Owed>, redeliveries: List<Owed> }

pub fn decide(all: [Owed], wish: Wish, is_second_try: Bool) -> Plan {
  // Each loss gets one remedy.
  claim every owed: Owed {
    times_in(result.refunds, owed) + times_in(result.redeliveries, owed) == times_in(all, owed)
  }

  claim every owed in result.redeliveries { owed.product.id == owed.line.product_id }
  claim if wish is :refund or is_second_try { result.redeliveries.is_empty() }

  // Whoever wants a redelivery gets just the ordered products that are in stock.
  claim if wish is :redelivery and not is_second_try {
    result.redeliveries
      == all.filter(each => each.product.id == each.line.product_id and each.product.is_in_stock)
  }

  var plan = Plan { refunds: [], redeliveries: [] }
  for owed in all {
    if wish is :redelivery and can_redeliver(owed, is_second_try) {
      plan.redeliveries.push(owed)
    } else {
      plan.refunds.push(owed)
    }
  }

  plan
}

spec fn times_in(all: [Owed], owed: Owed) -> Int { all.count(each => each == owed) }

// The redelivery's lines, one for each product.
pub fn Plan.lines(self) -> List<Line> {
  claim every owed in @redeliveries {
    any line in result { line.product_id == owed.product.id }
  }

  claim every index, line in result {
    line.number == index + 1
      and every earlier in result[..index] { earlier.product_id != line.product_id }
  }

  // Each has just the units that were lost, at the cents that were paid for them.
  claim every line in result { replaces(line, @redeliveries) }

  var ordered = List<Line>()
  for _, same in @redeliveries.group_by(owed => owed.product.id) {
    (units, cents) = (same.sum(each => each.loss.units), same.sum(each => each.loss.cents))
    ordered.push(Line.for_redelivery(ordered.size + 1, same[0].product, units, cents))
  }

  ordered
}

spec fn replaces(line: Line, all: [Owed]) -> Bool {
  lost = all.filter(owed => owed.product.id == line.product_id)
  first = lost.first() else return false
  line.quantity == lost.sum(owed => owed.loss.units)
    and line.amount == line.quantity * if first.product.is_weighed { 1 } else { first.product.size }
    and line.measure == first.product.measure
    and worth(line, line.amount) == lost.sum(owed => owed.loss.cents)
    and line.billable_amount == line.amount
    and line.substitution == :refuse
    and line.backup_product_id is none
}
