// What a settled order comes to.
import json { Json }
import ./lines { worth }
import ./picked_lines { PickedLine }
import ./pricing { charged }
import ./remedies { MadeGood }

pub data BillLine {
  number: Int,
  product_id: Int,
  ordered_cents: Int,
  picked_cents: Int,
  refunded_cents: Int,
}

pub data Bill is Json {
  lines: List<BillLine>,
  ordered_cents: Int,
  picked_cents: Int,
  refunded_cents: Int,
  prepaid_cents: Int,  // what was paid for a redelivery's goods, on the first order
  total_cents: Int,    // It's negative if a redelivery fell short, and the customer is owed that.
}

// Goods that are redelivered stay on this bill, and are prepaid on the redelivery's.
pub fn Bill.new(all: [PickedLine], lost: [MadeGood], is_redelivery: Bool) -> Bill {
  claim result.total_cents
    == all.sum(each => charged(each.picks))
      - lost.sum(each => if each.redelivery_id is none { each.loss.cents } else { 0 })
      - if is_redelivery { all.sum(each => worth(each.line, each.line.amount)) } else { 0 }

  // The other figures add up to that total, and each line has its own.
  claim result.ordered_cents == all.sum(each => worth(each.line, each.line.amount))
  claim result.picked_cents == all.sum(each => charged(each.picks))
  claim result.prepaid_cents == if is_redelivery { result.ordered_cents } else { 0 }
  claim result.total_cents == result.picked_cents - result.refunded_cents - result.prepaid_cents
  claim result.lines.size == all.size
    and every index, picked in all { is_bill_for(result.lines[index], picked, lost) }

  by_line = lost.group_by(each => each.loss.line)
  bill_lines = all.map(picked => BillLine {
    number: picked.line.number,
    product_id: picked.line.product_id,
    ordered_cents: picked.line.price(),
    picked_cents: picked.charge(),
    refunded_cents: refunded(by_line.get(picked.line.number) else []),
  })

  ordered_cents = all.sum(picked => picked.line.price())
  picked_cents = all.sum(picked => picked.charge())
  refunded_cents = refunded(lost)
  prepaid_cents = if is_redelivery { ordered_cents } else { 0 }
  Bill {
    lines: bill_lines,
    ordered_cents,
    picked_cents,
    refunded_cents,
    prepaid_cents,
    total_cents: picked_cents - refunded_cents - prepaid_cents,
  }
}

pub fn refunded(lost: [MadeGood]) -> Int {
  lost.sum(each => if each.redelivery_id is none { each.loss.cents } else { 0 })
}

spec fn is_bill_for(billed: BillLine, picked: PickedLine, lost: [MadeGood]) -> Bool {
  line = picked.line
  on_line = lost.filter(each => each.loss.line == line.number)
  (billed.number, billed.product_id) == (line.number, line.product_id)
    and billed.ordered_cents == worth(line, line.amount)
    and billed.picked_cents == charged(picked.picks)
    and billed.refunded_cents
      == on_line.sum(each => if each.redelivery_id is none { each.loss.cents } else { 0 })
}
