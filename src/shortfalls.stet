// Explains every difference between what was ordered and what the customer has.
import json { Json }
import ./bags { Party, Step }
import ./goods { Measure }
import ./picked_lines { PickedLine }
import ./pricing
import ./remedies { MadeGood }

pub type Remedy = substituted | not_charged | refund | redelivery

pub data Shortfall is Json {
  line: Int,
  product_id: Int,
  amount: Int,
  measure: Measure,
  bag: Int? = none,
  step: Step,
  blamed: Party,
  remedy: Remedy,
  cents: Int = 0,
  complaint: Int? = none,
  redelivery_id: Int? = none,
}

pub fn of_order(all: [PickedLine], lost: [MadeGood], is_redelivery: Bool) -> List<Shortfall> {
  by_line = lost.group_by(each => each.loss.line)
  all.flat_map(picked => {
    at_the_shelf(picked, is_redelivery)
      + (by_line.get(picked.line.number) else []).map(each => after_picking(picked, each))
  })
}

// The part of a line that the ordered product didn't fill: what was substituted, and then the rest.
fn at_the_shelf(picked: PickedLine, is_redelivery: Bool) -> List<Shortfall> {
  line = picked.line
  as_ordered = picked.picks
    .filter(pick => not pricing.is_substitute(line, pick.product))
    .sum(pick => pick.amount)
  filled = min(picked.picked_amount(), line.amount)

  // A redelivery is paid for already, so what it lacks has to be given back.
  if_unfilled: Remedy = if is_redelivery { :refund } else { :not_charged }
  parts = [(Remedy.substituted, filled - as_ordered), (if_unfilled, line.amount - filled)]
  parts.filter(((_, amount)) => amount > 0).map(((remedy, amount)) => Shortfall {
    line: line.number,
    product_id: line.product_id,
    amount,
    measure: line.measure,
    step: :picking,
    blamed: Step.picking.party,
    remedy,
    cents: if remedy is :refund { line.price() - picked.charge() } else { 0 },
  })
}

fn after_picking(picked: PickedLine, made_good: MadeGood) -> Shortfall {
  loss = made_good.loss
  pick = picked.picks.first_where(each => each.number == loss.pick) else panic("a loss has a pick")
  Shortfall {
    line: loss.line,
    product_id: pick.product.id,
    amount: pick.product.amount_of(loss.units),
    measure: pick.product.measure,
    bag: pick.bag,
    step: loss.step,
    blamed: if loss.is_certain { loss.step.party } else { :unknown },
    remedy: if made_good.redelivery_id is none { :refund } else { :redelivery },
    cents: loss.cents,
    complaint: made_good.complaint,
    redelivery_id: made_good.redelivery_id,
  }
}
