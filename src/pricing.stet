// Matches what a picker took off the shelf against a line, and works out what each pick costs.
import sql { Row }
import ./goods { Cents, Positive, Product, Quantity, share }
import ./lines { Line, worth }
import ./substitutes { Exclusions, Screen, breaks }

pub type BagNumber = Int where 1 <= it <= 100

// With `match_price`, the shop bears whatever a substitute costs over the ordered price.
pub data Offer { bag: BagNumber, product: Product, quantity: Quantity, match_price: Bool = false }

fn Offer.amount(self) -> Positive { @product.amount_of(@quantity) }
fn Offer.shelf_cents(self) -> Cents { share(@product.price_cents, @amount(), @product.size) }

// Some of one product, in one bag.
pub data Pick {
  line: Int,
  number: Int,  // within the line
  bag: BagNumber,
  product: Product,
  quantity: Quantity,
  amount: Positive,
  charge_cents: Cents,
  free_weight: Int = 0,  // grams beyond what the line is charged for
} where 0 <= free_weight <= quantity and (free_weight < quantity or charge_cents == 0)

// The column has an older name.
pub Pick is Row { free_weight as "excess" }

// The part of its quantity that the charge is for.
pub fn Pick.billed(self) -> Int { @quantity - @free_weight }

pub type Refusal = substitutes_refused | excluded | other_measure | more_than_ordered

pub fn is_substitute(line: Line, product: Product) -> Bool { product.id != line.product_id }

// Why this product can't go on the line, whatever it costs.
fn refusal(line: Line, screen: Screen, product: Product) -> Refusal? {
  claim (result is none) == is_acceptable(line, screen.exclusions, product)

  if not is_substitute(line, product) { return none }
  if line.policy_for(product) is :refuse { return :substitutes_refused }
  if screen.rules_out(product) { return :excluded }
  if product.measure != line.measure { return :other_measure }
  none
}

spec fn is_acceptable(line: Line, exclusions: Exclusions, product: Product) -> Bool {
  product.id == line.product_id
    or ((line.substitution != :refuse or product.id == line.backup_product_id)
      and not breaks(product, exclusions)
      and product.measure == line.measure)
}

// Prices all of a line's picks. Each covers a stretch of the ordered amount, and that stretch's
// value is its fair price. Valuing the running total, and not each pick, means that splitting the
// ordered product between bags never changes what it costs.
pub fn price(line: Line, exclusions: Exclusions, offers: [Offer]) -> List<Pick> {
  claim if succeeds {
    result.size == offers.size
      and every pick in result { is_acceptable(line, exclusions, pick.product) }
  }

  // There's a numbered pick for each offer, with its goods in its bag. A substitute costs its shelf
  // price, or if it's matched, the value of the stretch that it covers if that's less. Its free
  // weight goes by that charge.
  claim if succeeds {
    every index, offer in ordered_first(line, offers) { is_pick_at(line, result, index, offer) }
  }

  // No package is spare: the line isn't full without it. Substitutes make way for the ordered
  // product, so they don't count against it.
  claim if succeeds {
    every offer in offers {
      offer.product.is_weighed
        or if offer.product.id == line.product_id {
          offered_of(offers, line.product_id) - offer.product.size < line.billable_amount
        } else {
          picked(result) - offer.product.size < line.amount
        }
    }
  }

  // The ordered product's weight is always recorded, whatever it is and however it's bagged.
  claim if are_weighed_as_ordered(line, offers) { succeeds }

  // Acceptable goods are never refused if they fit in the line.
  claim if offers.sum(offer => offered_amount(offer)) <= line.amount
      and every offer in offers { is_acceptable(line, exclusions, offer.product) } {
    succeeds
  }

  // The ordered product costs what it actually weighs or counts, up to the line's limit.
  claim if succeeds and every offer in offers { offer.product.id == line.product_id } {
    charged(result) == worth(line, min(picked(result), line.billable_amount))
  }

  // Its weight beyond that limit is free, and nothing else is.
  claim if succeeds and are_weighed_as_ordered(line, offers) {
    result.sum(pick => pick.free_weight) == max(picked(result) - line.billable_amount, 0)
  }

  // Only weighed goods have any, and only if the line is overshot.
  claim if succeeds {
    every pick in result {
      pick.free_weight == 0 or (pick.product.is_weighed and picked(result) > line.amount)
    }
  }

  // A complaint can refund any weight that isn't free, so all of that has to have been paid for.
  claim if succeeds {
    every pick in result { is_paid_for(line, pick) }
  }

  // Matched substitutes cost no more than the same amount of what was ordered.
  claim if succeeds
      and are_matched(line, offers)
      and any offer in offers { offer.product.id != line.product_id } {
    charged(result) <= worth(line, min(picked(result), line.amount))
  }

  claim if succeeds and are_matched(line, offers) {
    every pick in result { not is_overpriced(line, pick) }
  }

  screen = Screen(exclusions)
  has_substitute = offers.any(offer => is_substitute(line, offer.product))
  limit = if has_substitute { line.amount } else { line.billable_amount }

  sorted = ordered_first(line, offers)
  var picks = List<Pick>(), covered = 0
  for index, offer in sorted {
    invariant picked(picks) == sorted[..index].sum(each => offered_amount(each))
    invariant picks.size == index
      and every at in 0..index { is_pick_at(line, picks, at, sorted[at]) }
    invariant covered == min(picked(picks), limit)
    invariant if not has_substitute { charged(picks) == worth(line, covered) }

    invariant if are_matched(line, offers) { charged(picks) <= worth(line, covered) }
    invariant if are_matched(line, offers) {
      every pick in picks { not is_overpriced(line, pick) }
    }

    invariant every pick in picks { is_paid_for(line, pick) }

    if refusal(line, screen, offer.product) is some(reason) { fail reason }

    covered_after = min(covered + offer.amount(), limit)
    picks.push(pick_for(line, index + 1, offer, covered, covered_after))
    covered = covered_after
  }

  // The prover needs this total to see that no package is spare.
  prove picked(picks) == offers.sum(offer => offered_amount(offer))
  if offers.any(offer => is_spare(line, offers, offer.product)) { fail Refusal.more_than_ordered }
  picks
}

// A line may be overshot, but it's a mistake if it's full without one of its packages, or without
// all of something that's weighed. It's a substitute that has to make way for the ordered product.
fn is_spare(line: Line, offers: [Offer], product: Product) -> Bool {
  claim if result and any offer in offers { offer.product == product } {
    offers.sum(offer => offered_amount(offer)) > line.amount
  }

  same = offers.sum(offer => if offer.product.id == product.id { offer.amount() } else { 0 })
  put_back = if product.is_weighed { same } else { product.size }
  if is_substitute(line, product) {
    offers.sum(offer => offer.amount()) - put_back >= line.amount
  } else {
    same - put_back >= line.billable_amount
  }
}

// The ordered product goes first, so that only a substitute is left to overshoot the line.
fn ordered_first(line: Line, offers: [Offer]) -> List<Offer> {
  claim is_permutation(result, offers)

  offers.sorted_by(offer => is_substitute(line, offer.product))
}

// The pick that covers the line `from` one amount `to` another.
fn pick_for(line: Line, number: Int, offer: Offer, from: Int, to: Int) -> Pick {
  require 0 <= from <= to, to - from <= offer.amount()
  claim is_paid_for(line, result)
  claim offer.product.id == line.product_id or has_fair_free_weight(result, offer, to - from)

  charge_cents = charge_for(line, offer, line.value_between(from, to))
  Pick {
    line: line.number,
    number,
    bag: offer.bag,
    product: offer.product,
    quantity: offer.quantity,
    amount: offer.amount(),
    charge_cents,
    free_weight: free_weight_of(line, offer, to - from, charge_cents),
  }
}

fn charge_for(line: Line, offer: Offer, fair_cents: Cents) -> Cents {
  if not is_substitute(line, offer.product) { return fair_cents }
  if offer.match_price { min(offer.shelf_cents(), fair_cents) } else { offer.shelf_cents() }
}

// The free weight of an offer that `covers` this much of the line.
fn free_weight_of(line: Line, offer: Offer, covers: Int, charge_cents: Cents) -> Int {
  product = offer.product
  if not product.is_weighed { return 0 }
  if not is_substitute(line, product) { return offer.quantity - covers }
  if charge_cents >= offer.shelf_cents() { return 0 }
  would_buy = charge_cents * product.size / product.price_cents
  offer.quantity - max(covers, would_buy)
}

pub spec fn charged(picks: [Pick]) -> Int { picks.sum(pick => pick.charge_cents) }
pub spec fn picked(picks: [Pick]) -> Int { picks.sum(pick => pick.amount) }

// The pick costs a whole cent more than the same amount of the ordered product. Less than that
// comes of sharing out a line's price in whole cents.
pub spec fn is_overpriced(line: Line, pick: Pick) -> Bool {
  (pick.charge_cents - 1) * line.rate_amount >= line.rate_cents * pick.amount
}

// But for a fraction of a cent, the charge would buy all of the weight that isn't free, at the
// ordered price or at the shelf's.
spec fn is_paid_for(line: Line, pick: Pick) -> Bool {
  grams = pick.quantity - pick.free_weight
  not pick.product.is_weighed
    or line.rate_cents * grams < (pick.charge_cents + 1) * line.rate_amount
    or pick.product.price_cents * grams < (pick.charge_cents + 1) * pick.product.size
}

spec fn is_pick_at(line: Line, picks: [Pick], index: Int, offer: Offer) -> Bool {
  pick = picks.get(index) else return false
  pick.line == line.number
    and pick.number == index + 1
    and pick.bag == offer.bag
    and pick.product == offer.product
    and pick.quantity == offer.quantity
    and pick.amount == offered_amount(offer)
    and (offer.product.id == line.product_id
      or (pick.charge_cents == substitute_price(line, offer, picked(picks[..index]))
        and has_fair_free_weight(
          pick,
          offer,
          min(pick.amount, max(line.amount - picked(picks[..index]), 0)),
        )))
}

// A weighed substitute that's charged less than its shelf price is charged for the grams that it
// `covers`, or those that its charge would buy if that's more. No other has free weight.
spec fn has_fair_free_weight(pick: Pick, offer: Offer, covers: Int) -> Bool {
  if not offer.product.is_weighed or pick.charge_cents == shelf_price(offer) {
    return pick.free_weight == 0
  }

  grams = pick.quantity - pick.free_weight
  grams >= covers and not buys(pick, grams + 1) and (grams == covers or buys(pick, grams))
}

spec fn buys(pick: Pick, grams: Int) -> Bool {
  pick.product.price_cents * grams <= pick.charge_cents * pick.product.size
}

// `earlier` is the amount that the line's earlier picks came to.
spec fn substitute_price(line: Line, offer: Offer, earlier: Int) -> Int {
  stretch = worth(line, min(earlier + offered_amount(offer), line.amount))
    - worth(line, min(earlier, line.amount))
  if offer.match_price { min(shelf_price(offer), stretch) } else { shelf_price(offer) }
}

// The price tag is for one package, or for `size` grams of something that's weighed.
spec fn shelf_price(offer: Offer) -> Int {
  cents = offer.product.price_cents * offer.quantity
  if offer.product.is_weighed { cents / offer.product.size } else { cents }
}

spec fn are_matched(line: Line, offers: [Offer]) -> Bool {
  every offer in offers { offer.product.id == line.product_id or offer.match_price }
}

spec fn are_weighed_as_ordered(line: Line, offers: [Offer]) -> Bool {
  every offer in offers { is_weighed_as_ordered(line, offer.product) }
}

spec fn is_weighed_as_ordered(line: Line, product: Product) -> Bool {
  product.id == line.product_id and product.is_weighed
}

spec fn offered_amount(offer: Offer) -> Int {
  if offer.product.is_weighed { offer.quantity } else { offer.quantity * offer.product.size }
}

spec fn offered_of(offers: [Offer], id: Int) -> Int {
  offers.sum(offer => if offer.product.id == id { offered_amount(offer) } else { 0 })
}
