// A rider confirms the bags that they collect, and then those that they hand over. A bag that isn't
// listed didn't get that far.
import error
import json { Json }
import server/db { Tx }
import server/http
import server/verbs { Verbs }
import ./access { Agent, Opened, Order, Rider }
import ./bags { Bag, Seal }
import ./orders { OrderView }
import ./packing
import ./pricing { BagNumber }
import ./records
import ./settlement

pub fn add_routes(edit router: http.Router<Text>) {
  router.change("POST /orders/:id/collect", collect)
  router.change("POST /orders/:id/hand-over", hand_over)
  router.change("POST /orders/:id/close", close)
}

data SeenBag { number: BagNumber, seal: Seal }
data Seen is Json { bags: List<SeenBag> }

// Each bag has to be one of `expected`, and be listed once.
fn Seen.seals(self, expected: [Bag]) -> Map<Int, Seal> {
  var seals = Map<Int, Seal>()
  for seen in @bags {
    error.check(
      not seals.has(seen.number),
      "Bag {seen.number} is listed twice.",
      code: "repeated_bag",
    )
    if not expected.any(bag => bag.number == seen.number) {
      fail error.conflict("Bag {seen.number} didn't get this far.", code: "unexpected_bag")
    }

    seals[seen.number] = seen.seal
  }

  seals
}

fn collect(rider: Rider, edit tx: Tx, id: Int, seen: Seen) -> OrderView {
  // Nobody takes an order from the other riders without taking a bag.
  claim before access.Opened.save(_, _, _) { seen.bags.size > 0 }

  // Nor does anyone take an excluded substitute, by the catalog and the exclusions as they are once
  // they can't change.
  claim before access.Opened.save(_, _, _) {
    any records.lock_picks_and_exclusions(_, _) returned locked {
      every bag in seen.bags {
        packing.is_safe_bag(locked.picked, locked.exclusions, bag.number)
      }
    }
  }

  opened = access.lock_order(edit tx, rider.user, id, :packed)
  if seen.bags.is_empty() {
    fail error.conflict("At least one bag has to be collected.", code: "no_bags")
  }

  seals = seen.seals(records.bags(edit tx, opened))
  check_exclusions(records.lock_picks_and_exclusions(edit tx, opened), seen)
  save_collected(edit tx, opened, seals)
  collected = Order { ..opened.order, status: :collected, rider_id: rider.user.id }
  orders.view(edit tx, opened.save(edit tx, collected))
}

fn check_exclusions(locked: records.Locked, seen: Seen) {
  numbers = seen.bags.map(bag => bag.number)
  if packing.find_excluded_bag(locked.picked, locked.exclusions, numbers) is some(number) {
    // What's excluded may be an allergy, so the rider isn't told.
    fail error.conflict(
      "Bag {number} has a substitute that the customer has excluded.",
      code: "excluded",
    )
  }
}

fn save_collected(edit tx: Tx, opened: Opened, seals: Map<Int, Seal>) {
  proved require access.may_collect(opened) or access.may_close(opened)

  for number, seal in seals {
    tx.must_change("update {opened.writable_bags()} set collected = {seal} where number = {number}")
  }
}

fn hand_over(rider: Rider, edit tx: Tx, id: Int, seen: Seen) -> OrderView {
  opened = access.lock_order(edit tx, rider.user, id, :collected)
  finish(edit tx, opened, seen)
}

// An agent settles an order that has stalled, so that nobody waits for a refund forever. They list
// any bags that did arrive, as when the rider's phone died, so that those aren't taken for lost.
fn close(agent: Agent, edit tx: Tx, id: Int, seen: Seen) -> OrderView {
  opened = access.lock_unsettled_order(edit tx, agent, id)

  // Picks that haven't passed the check at packing go back on the shelf.
  if opened.order.status is :picking { tx.execute("delete from {opened.writable_picks()}") }
  if opened.order.status is :packed { infer_collection(edit tx, opened, seen) }
  finish(edit tx, opened, seen)
}

// A bag that arrived sealed must have been collected sealed, and it's too late to test exclusions.
// If one arrived opened, nobody can say who opened it.
fn infer_collection(edit tx: Tx, opened: Opened, seen: Seen) {
  proved require access.may_close(opened)

  if seen.bags.first_where(bag => bag.seal is :opened) is some(bag) {
    fail error.conflict(
      "Bag {bag.number} has no recorded collection, so it can't be listed as opened.",
      code: "unexpected_bag",
    )
  }

  save_collected(edit tx, opened, seen.seals(records.bags(edit tx, opened)))
}

fn finish(edit tx: Tx, opened: Opened, seen: Seen) -> OrderView {
  proved require access.may_hand_over(opened) or access.may_close(opened)

  carried = records.bags(edit tx, opened).filter(bag => bag.collected is not none)
  for number, seal in seen.seals(carried) {
    tx.must_change("update {opened.writable_bags()} set delivered = {seal} where number = {number}")
  }

  orders.view(edit tx, settlement.settle(edit tx, opened))
}
