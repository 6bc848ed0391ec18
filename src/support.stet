// What a support agent needs, to see why a customer didn't get what they ordered.
import format { Flat }
import json { Json }
import server/db { Tx }
import server/http
import server/verbs { Verbs }
import ./access { Agent, Order }
import ./goods { Measure }
import ./records
import ./shortfalls { Shortfall }

pub fn add_routes(edit router: http.Router<Text>) {
  router.query("GET /orders/:id/trace", show_trace)
}

// The three records side by side, as amounts in the line's measure, whatever the packages were.
data MatchedLine {
  number: Int,
  product_id: Int,
  measure: Measure,
  ordered: Int,
  picked: Int,
  collected: Int,
  delivered: Int,
}

data Trace is Json { order: Flat<Order>, lines: List<MatchedLine>, shortfalls: List<Shortfall> }

fn show_trace(agent: Agent, edit tx: Tx, id: Int) -> Trace {
  opened = access.read_order(edit tx, agent.user, id)
  opened.order.check_status(:settled)
  all = records.picked_lines(edit tx, opened)
  bags = records.bags(edit tx, opened)
  collected = Set.of(bags.filter(bag => bag.collected is not none).map(bag => bag.number))
  delivered = Set.of(bags.filter(bag => bag.delivered is not none).map(bag => bag.number))
  lines = all.map(picked => MatchedLine {
    number: picked.line.number,
    product_id: picked.line.product_id,
    measure: picked.line.measure,
    ordered: picked.line.amount,
    picked: picked.picked_amount(),
    collected: picked.amount_in(collected),
    delivered: picked.amount_in(delivered),
  })

  Trace {
    order: Flat(opened.order),
    lines,
    shortfalls: shortfalls.of_order(
      all,
      records.losses(edit tx, opened),
      opened.order.is_redelivery(),
    ),
  }
}
