// Explains every difference between what was ordered and what the customer has.
import json { Json }
import ./bags { Party, Reason, Step }
import ./goods { Measure }
import ./lines { worth }
import ./losses { Loss }
import ./picked_lines { PickedLine }
import ./pricing { Pick, charged }
import ./remedies { MadeGood }

pub type Remedy = substituted | not_charged | refund | redelivery

pub data Shortfall is Json {
  line: Int,
  product_id: Int,
  amount: Int,
  measure: Measure,
  bag: Int? = none,
  reason: Reason,
  step: Step,
  blamed: Party,
  remedy: Remedy,
  cents: Int = 0,
  complaint: Int? = none,
  redelivery_id: Int? = none,
}

pub fn of_order(all: [PickedLine], lost: [MadeGood], is_redelivery: Bool) -> List<Shortfall> {
  // Nothing is made up.
  claim every shown in result {
    any picked in all {
      shows_lack(shown, picked, is_redelivery)
        or any each in on_line(lost, picked) { shows_loss(shown, picked, each) }
    }
  }

  // Each loss is shown, and only once.
  claim every picked in all { has_losses(result, picked, on_line(lost, picked)) }
  claim result.count(shown => shown.bag is not none)
    == all.sum(picked => on_line(lost, picked).size)

  // So is all that the shelf lacked.
  claim amount_lacked(result) == all.sum(picked => lacking(picked))
  claim every picked in all { has_lack_of(result, picked, is_redelivery) }

  // A rider is never named without a loss that was certainly in transit.
  claim every shown in result {
    if shown.blamed is :rider {
      any each in lost {
        each.loss.line == shown.line and each.loss.step is :transit and each.loss.is_certain
      }
    }
  }

  has_faults = lost.any(each => each.loss.reason != :missing)
  by_line = lost.group_by(each => each.loss.line)
  var found = List<Shortfall>()
  for index, picked in all {
    invariant every done in all[..index] { has_losses(found, done, on_line(lost, done)) }
    invariant every done in all[..index] { has_lack_of(found, done, is_redelivery) }

    found.append(
      of_line(picked, by_line.get(picked.line.number) else [], is_redelivery, has_faults)
    )
  }

  found
}

// Losses are read pick by pick. That's how every order showed them before there were faults, so one
// with none still does. With faults they're shown as they were taken, which explains the blame,
// since a complaint's faulty units change what's left to be missing.
//
// `position` is 0 for losses that were found at settling, or recorded before it was added. This
// relies on that, and on a stable sort, to leave those by pick.
fn in_shown_order(lost: [MadeGood], has_faults: Bool) -> List<MadeGood> {
  claim is_permutation(result, lost)

  if not has_faults { return lost }
  lost.sorted_by(each => (each.complaint else 0, each.loss.position))
}

fn of_line(
  picked: PickedLine,
  lost: [MadeGood],
  is_redelivery: Bool,
  has_faults: Bool,
) -> List<Shortfall> {
  claim every shown in result {
    shows_lack(shown, picked, is_redelivery) or any each in lost { shows_loss(shown, picked, each) }
  }

  claim has_losses(result, picked, lost)
  claim result.count(shown => shown.bag is not none) == lost.size
  claim amount_lacked(result) == lacking(picked) and has_lack_of(result, picked, is_redelivery)

  at_the_shelf(picked, is_redelivery)
    + in_shown_order(lost, has_faults).map(each => after_picking(picked, each))
}

// The part of a line that the ordered product didn't fill: what was substituted, and then the rest.
fn at_the_shelf(picked: PickedLine, is_redelivery: Bool) -> List<Shortfall> {
  claim every shown in result { shows_lack(shown, picked, is_redelivery) }
  claim amount_lacked(result) == lacking(picked) and has_lack_of(result, picked, is_redelivery)

  line = picked.line
  as_ordered = picked.picks
    .filter(pick => not pricing.is_substitute(line, pick.product))
    .sum(pick => pick.amount)
  filled = min(picked.picked_amount(), line.amount)

  // A redelivery is paid for already, so what it lacks has to be given back.
  if_unfilled: Remedy = if is_redelivery { :refund } else { :not_charged }
  parts = [(Remedy.substituted, filled - as_ordered), (if_unfilled, line.amount - filled)]
  parts.filter(((_, amount)) => amount > 0).map(((remedy, amount)) => Shortfall {
    line: line.number,
    product_id: line.product_id,
    amount,
    measure: line.measure,
    reason: :missing,
    step: :picking,
    blamed: Step.picking.party,
    remedy,
    cents: if remedy is :refund { line.price() - picked.charge() } else { 0 },
  })
}

fn after_picking(picked: PickedLine, made_good: MadeGood) -> Shortfall {
  claim shows_loss(result, picked, made_good)

  loss = made_good.loss
  pick = picked.picks.first_where(each => each.number == loss.pick) else panic("a loss has a pick")
  Shortfall {
    line: loss.line,
    product_id: pick.product.id,
    amount: pick.product.amount_of(loss.units),
    measure: pick.product.measure,
    bag: pick.bag,
    reason: loss.reason,
    step: loss.step,
    blamed: if loss.is_certain { loss.step.party } else { :unknown },
    remedy: if made_good.redelivery_id is none { :refund } else { :redelivery },
    cents: loss.cents,
    complaint: made_good.complaint,
    redelivery_id: made_good.redelivery_id,
  }
}

// ## What an agent has to be shown

spec fn on_line(lost: [MadeGood], picked: PickedLine) -> [MadeGood] {
  lost.filter(each => each.loss.line == picked.line.number)
}

// How much less of the ordered product was picked than was ordered.
spec fn lacking(picked: PickedLine) -> Int {
  as_ordered = picked.picks.filter(pick => pick.product.id == picked.line.product_id)
  max(picked.line.amount - pricing.picked(as_ordered), 0)
}

// How much of that no substitute made up for.
spec fn unfilled(picked: PickedLine) -> Int {
  max(picked.line.amount - pricing.picked(picked.picks), 0)
}

spec fn amount_lacked(all: [Shortfall]) -> Int {
  all.sum(shown => if shown.bag is none { shown.amount } else { 0 })
}

spec fn has_lack_of(all: [Shortfall], picked: PickedLine, is_redelivery: Bool) -> Bool {
  lacking(picked) == 0 or any shown in all { shows_lack(shown, picked, is_redelivery) }
}

// Money is only given back on a redelivery, and it's what the picks left of the prepayment.
spec fn shows_lack(shown: Shortfall, picked: PickedLine, is_redelivery: Bool) -> Bool {
  line = picked.line
  (shown.line, shown.product_id, shown.measure) == (line.number, line.product_id, line.measure)
    and (shown.reason, shown.step, shown.blamed) is (:missing, :picking, :shop)
    and (shown.bag, shown.complaint, shown.redelivery_id) is (none, none, none)
    and shown.amount > 0
    and match shown.remedy {
      :substituted => shown.amount == lacking(picked) - unfilled(picked) and shown.cents == 0
      :not_charged => not is_redelivery and shown.amount == unfilled(picked) and shown.cents == 0
      :refund => is_redelivery
        and shown.amount == unfilled(picked)
        and shown.cents == worth(line, line.amount) - charged(picked.picks)
      :redelivery => false
    }
}

spec fn has_losses(all: [Shortfall], picked: PickedLine, lost: [MadeGood]) -> Bool {
  every each in lost {
    any shown in all { shows_loss(shown, picked, each) }
  }
}

spec fn shows_loss(shown: Shortfall, picked: PickedLine, made_good: MadeGood) -> Bool {
  (any pick in picked.picks { shows_goods(shown, made_good.loss, pick) })
    and shows_blame(shown, made_good.loss)
    and shows_remedy(shown, made_good)
}

// The goods are the pick's, which may be a substitute, and the amount is in their own packages.
spec fn shows_goods(shown: Shortfall, loss: Loss, pick: Pick) -> Bool {
  pick.number == loss.pick
    and shown.line == loss.line
    and shown.bag == pick.bag
    and shown.product_id == pick.product.id
    and shown.measure == pick.product.measure
    and shown.amount == loss.units * if pick.product.is_weighed { 1 } else { pick.product.size }
}

spec fn shows_blame(shown: Shortfall, loss: Loss) -> Bool {
  shown.reason == loss.reason and shown.step == loss.step and match shown.blamed {
    :unknown => not loss.is_certain
    :shop => loss.is_certain and loss.step is :picking | :collection
    :picker => loss.is_certain and loss.step is :packing
    :rider => loss.is_certain and loss.step is :transit
  }
}

spec fn shows_remedy(shown: Shortfall, made_good: MadeGood) -> Bool {
  shown.cents == made_good.loss.cents
    and shown.complaint == made_good.complaint
    and shown.redelivery_id == made_good.redelivery_id
    and if made_good.redelivery_id is none {
      shown.remedy is :refund
    } else {
      shown.remedy is :redelivery
    }
}
