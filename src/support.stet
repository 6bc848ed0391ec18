// What a support agent needs, to see why a customer didn't get what they ordered.
import format { Flat }
import json { Json }
import server/db { Tx }
import server/http
import server/verbs { Verbs }
import ./access { Agent, Order }
import ./bags { Bag }
import ./goods { Measure }
import ./picked_lines { PickedLine }
import ./pricing
import ./records
import ./shortfalls { Shortfall }

pub fn add_routes(edit router: http.Router<Text>) {
  router.query("GET /orders/:id/trace", show_trace)
}

// The three records side by side, as amounts in the line's measure, whatever the packages were.
data MatchedLine {
  number: Int,
  product_id: Int,
  measure: Measure,
  ordered: Int,
  picked: Int,
  collected: Int,
  delivered: Int,
}

data Trace is Json { order: Flat<Order>, lines: List<MatchedLine>, shortfalls: List<Shortfall> }

fn show_trace(agent: Agent, edit tx: Tx, id: Int) -> Trace {
  opened = access.read_order(edit tx, agent.user, id)
  opened.order.check_status(:settled)
  all = records.picked_lines(edit tx, opened)
  reached = Reached(records.bags(edit tx, opened))
  Trace {
    order: Flat(opened.order),
    lines: all.map(picked => MatchedLine(picked, reached)),
    shortfalls: shortfalls.of_order(
      all,
      records.losses(edit tx, opened),
      opened.order.is_redelivery(),
    ),
  }
}

// The numbers of the bags that got to the rider, and of those that got to the customer.
data Reached { collected: Set<Int>, delivered: Set<Int> }

fn Reached.new(bags: [Bag]) -> Reached {
  claim every number: Int {
    result.collected.has(number)
      == any bag in bags { bag.number == number and bag.collected is not none }
  }

  claim every number: Int {
    result.delivered.has(number)
      == any bag in bags { bag.number == number and bag.delivered is not none }
  }

  Reached {
    collected: Set.of(bags.filter(bag => bag.collected is not none).map(bag => bag.number)),
    delivered: Set.of(bags.filter(bag => bag.delivered is not none).map(bag => bag.number)),
  }
}

fn MatchedLine.new(picked: PickedLine, reached: Reached) -> MatchedLine {
  claim (result.number, result.product_id, result.measure)
    == (picked.line.number, picked.line.product_id, picked.line.measure)
  claim result.ordered == picked.line.amount and result.picked == pricing.picked(picked.picks)

  // Goods got as far as their bag did.
  claim result.collected
    == pricing.picked(picked.picks.filter(pick => reached.collected.has(pick.bag)))
  claim result.delivered
    == pricing.picked(picked.picks.filter(pick => reached.delivered.has(pick.bag)))

  MatchedLine {
    number: picked.line.number,
    product_id: picked.line.product_id,
    measure: picked.line.measure,
    ordered: picked.line.amount,
    picked: picked.picked_amount(),
    collected: picked.amount_in(reached.collected),
    delivered: picked.amount_in(reached.delivered),
  }
}
