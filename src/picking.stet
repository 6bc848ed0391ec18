// A picker takes an order, records what goes into each bag, and seals the bags.
import error
import json { Json }
import server/db { Tx }
import server/http
import server/verbs { Verbs }
import ./access { Order, Picker }
import ./goods { Quantity }
import ./orders { LineView, OrderView }
import ./packing { Hold }
import ./pricing { BagNumber, Offer, Refusal }
import ./records
import ./settlement
import ./substitutes { Exclusions }

pub fn add_routes(edit router: http.Router<Text>) {
  router.change("POST /orders/:id/start", start)
  router.query("GET /orders/:id/exclusions", show_exclusions)
  router.change("PUT /orders/:id/lines/:number/picks", replace_picks)
  router.change("POST /orders/:id/pack", pack)
}

fn start(picker: Picker, edit tx: Tx, id: Int) -> OrderView {
  opened = access.lock_order(edit tx, picker.user, id, :placed)
  started = Order { ..opened.order, status: :picking, picker_id: picker.user.id }
  orders.view(edit tx, opened.save(edit tx, started))
}

// These may be allergies, so a picker only sees them while they need to.
fn show_exclusions(picker: Picker, edit tx: Tx, id: Int) -> Exclusions {
  opened = access.read_order(edit tx, picker.user, id)
  opened.order.check_status(:picking)
  opened.exclusions(edit tx)
}

data NewPick { bag: BagNumber, product_id: Int, quantity: Quantity, match_price: Bool = false }
type PickList = List<NewPick> where it.size <= 20
data NewPicks is Json { picks: PickList }

// A line is priced as a whole, so the picker sends all of its picks each time.
fn replace_picks(picker: Picker, edit tx: Tx, id: Int, number: Int, new: NewPicks) -> LineView {
  opened = access.lock_order(edit tx, picker.user, id, :picking)
  var picked = records.picked_line(edit tx, opened, number)
  products = records.products(edit tx, new.picks.map(pick => pick.product_id))
  var offers = List<Offer>()
  for pick in new.picks {
    product = records.named(products, pick.product_id)
    offers.push(Offer {
      bag: pick.bag,
      product,
      quantity: pick.quantity,
      match_price: pick.match_price,
    })
  }

  exclusions = opened.exclusions(edit tx)
  picks = pricing.price(picked.line, exclusions, offers) catch reason { fail refused(reason) }

  if picked.replace_picks(picks) { records.save_picks(edit tx, opened, picked) }
  orders.line_view(picked)
}

fn refused(reason: Refusal) -> error.Error {
  message: error.Sentence = match reason {
    :substitutes_refused => "The customer wants no substitute on this line."
    :excluded => "The customer has excluded that substitute."
    :other_measure => "That substitute's size can't be converted to the ordered product's."
    :more_than_ordered => "The line is full without one of those."
  }

  error.conflict(message, code: "{reason}")
}

fn pack(picker: Picker, edit tx: Tx, id: Int) -> OrderView {
  // The check is given the saved picks and the exclusions, as they are once they can't change.
  claim before packing.pack(all, checked) {
    any records.lock_picks_and_exclusions(_, _) returned locked {
      locked.picked == all and locked.exclusions == checked
    }
  }

  claim before access.Opened.save(_, _, _) { packing.pack returned _ }

  opened = access.lock_order(edit tx, picker.user, id, :picking)
  locked = records.lock_picks_and_exclusions(edit tx, opened)
  numbers = packing.pack(locked.picked, locked.exclusions) catch hold { fail held(hold) }
  records.add_bags(edit tx, opened, numbers)

  // With no bags, there's nothing for a rider to do.
  if numbers.is_empty() {
    return orders.view(edit tx, settlement.settle(edit tx, opened))
  }

  orders.view(edit tx, opened.save(edit tx, Order { ..opened.order, status: :packed }))
}

fn held(hold: Hold) -> error.Error {
  message: error.Sentence = match hold.reason {
    :excluded => "Line {hold.line} has a substitute that the customer has excluded."
    :awaiting_approval => "Line {hold.line} is waiting for the customer's approval."
    :declined => "Line {hold.line} has a substitute that the customer has declined."
  }

  error.conflict(message, code: "{hold.reason}")
}
