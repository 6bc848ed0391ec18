// Settles an order on its records as they stand, and shows its bill.
import server/db { Tx }
import server/http
import server/verbs { Verbs }
import ./access { CustomerOrAgent, Opened, Order }
import ./bills { Bill }
import ./losses
import ./records
import ./remedies { MadeGood }

pub fn add_routes(edit router: http.Router<Text>) {
  router.query("GET /orders/:id/bill", show_bill)
}

// What wasn't picked was never charged for, and what wasn't handed over is refunded here.
pub fn settle(edit tx: Tx, opened: Opened) -> Opened {
  proved require access.may_settle(opened)

  // What's saved is a refund of each loss that the records show, and nothing else.
  claim before records.add_losses(_, _, saved) {
    any losses.undelivered(_, _) returned found { saved == found.map(loss => MadeGood { loss }) }
  }

  // Closing an order never blames its rider, and a rider's own hand-over leaves nothing in doubt.
  claim before records.add_losses(_, _, saved) {
    every each in saved {
      each.loss.is_certain != (access.may_close(opened) and each.loss.step.party is :rider)
    }
  }

  claim before access.Opened.save(_, _, _) { records.add_losses returned _ }

  lost = losses.undelivered(records.packed(edit tx, opened), opened.is_by_agent())
  records.add_losses(edit tx, opened, lost.map(loss => MadeGood { loss }))
  opened.save(edit tx, Order { ..opened.order, status: :settled })
}

fn show_bill(caller: CustomerOrAgent, edit tx: Tx, id: Int) -> Bill {
  opened = access.read_order(edit tx, caller.user, id)
  opened.order.check_status(:settled)
  Bill(
    records.picked_lines(edit tx, opened),
    records.losses(edit tx, opened),
    opened.order.is_redelivery(),
  )
}
