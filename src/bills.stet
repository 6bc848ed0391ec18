// What a settled order comes to.
import json { Json }
import ./losses { Loss }
import ./picked_lines { PickedLine }
import ./pricing { charged }

pub data BillLine {
  number: Int,
  product_id: Int,
  ordered_cents: Int,
  picked_cents: Int,
  refunded_cents: Int,
}

pub data Bill is Json {
  lines: List<BillLine>,
  ordered_cents: Int,
  picked_cents: Int,
  refunded_cents: Int,
  total_cents: Int,
}

pub fn Bill.new(all: [PickedLine], refunds: [Loss]) -> Bill {
  claim result.total_cents == all.sum(each => charged(each.picks)) - refunds.sum(loss => loss.cents)

  lines = all.map(picked => BillLine {
    number: picked.line.number,
    product_id: picked.line.product_id,
    ordered_cents: picked.line.price(),
    picked_cents: picked.charge(),
    refunded_cents: refunds.filter(loss => loss.line == picked.line.number).sum(loss => loss.cents),
  })

  picked_cents = all.sum(picked => picked.charge())
  refunded_cents = refunds.sum(loss => loss.cents)
  Bill {
    ordered_cents: lines.sum(line => line.ordered_cents),
    lines,
    picked_cents,
    refunded_cents,
    total_cents: picked_cents - refunded_cents,
  }
}
