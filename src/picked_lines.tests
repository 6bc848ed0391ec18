import ./goods { Price, Product, Quantity }
import ./packing
import ./pricing { BagNumber, Offer }
import ./samples { bottle, loose }
import ./substitutes { Exclusions, Policy }

// Picks this for an order of two liters, which cost 3.00.
fn picked_as(policy: Policy, product: Product, quantity: Quantity) -> PickedLine {
  line = Line(1, bottle(1, 1000, 150), 2, policy)
  PickedLine {
    line,
    picks: pricing.price(line, Exclusions {}, [Offer { bag: 1, product, quantity }]),
  }
}

test "a substitute waits for approval if it costs a cent more, or the customer wants to be asked" {
  expect picked_as(:allow, bottle(2, 2000, 300), 1).approval() == :not_needed
  expect picked_as(:allow, bottle(2, 2000, 301), 1).approval() == :pending
  expect picked_as(:ask, bottle(2, 2000, 100), 1).approval() == :pending
  expect picked_as(:ask, bottle(1, 1000, 150), 2).approval() == :not_needed
}

test "less for the same money counts as costing more, and so does a larger bargain" {
  expect picked_as(:allow, bottle(2, 900, 150), 2).approval() == :pending
  expect picked_as(:allow, bottle(2, 900, 135), 2).approval() == :not_needed
  expect picked_as(:allow, bottle(2, 5000, 400), 1).approval() == :pending
}

test "a matched price needs no approval, though one pick bears a cent of the rounding" {
  line = Line(1, bottle(1, 1000, 100), 1, :allow)
  third = Offer { bag: 1, product: bottle(2, 335, 99), quantity: 1, match_price: true }
  uneven = PickedLine { line, picks: pricing.price(line, Exclusions {}, [third, third]) }
  expect uneven.picks.map(pick => pick.charge_cents) == [33, 34]
  expect uneven.approval() == :not_needed
}

test "picks that differ only in their free weight are the same picks" {
  line = Line(1, loose(1, 300), 1000, :allow)
  plums = Offer { bag: 1, product: loose(2, 200), quantity: 1600, match_price: true }
  picks = pricing.price(line, Exclusions {}, [plums])
  approved = PickedLine { line, picks, answer: :approved }
  var current = copy approved
  expect picks[0].free_weight == 100
  expect not current.replace_picks([Pick { ..picks[0], free_weight: 0 }])
  expect current == approved
}

type Few = Int where 1 <= it <= 9
data Stocked { hundreds_of_ml: Few, tens_of_cents: Few, match_price: Bool }
type Shelf = List<Stocked> where it.size <= 4

// Each bottle has a bag of its own. Any of the bags may be lost, and those are refunded.
test "whichever bags arrive, unapproved substitutes cost no more than the ordered product would" (
  shelf: Shelf,
) {
  line = Line(1, bottle(0, 1000, 100), 4, :allow)
  offers = List.filled_by(shelf.size, index => Offer {
    bag: index + 1,
    product: bottle(index + 1, shelf[index].hundreds_of_ml * 100, shelf[index].tens_of_cents * 10),
    quantity: 1,
    match_price: shelf[index].match_price,
  })

  picks = pricing.price(line, Exclusions {}, offers)
  is_ever_dearer = List.filled_by(1 << shelf.size, bags => bags).any(bags => {
    arrived = picks.filter(pick => ((bags >> (pick.bag - 1)) & 1) == 1)
    arrived.sum(pick => pick.charge_cents) * 10 > arrived.sum(pick => pick.amount)
  })

  expect can_pack(PickedLine { line, picks }) == not is_ever_dearer
}

// Liters that can go on a line for two, which cost 1.50 each.
table Milk | cents: Price {
  ordered  | 150
  cheap    | 100
  same     | 150
  dear     | 400
}

data Taken { milk: Milk, bag: BagNumber, match_price: Bool }
type Basket = List<Taken> where it.size <= 2
type Move = pick(Basket) | answer(Answer)

fn Taken.offer(self) -> Offer {
  product = bottle(Int(@milk), 1000, @milk.cents)
  Offer { bag: @bag, product, quantity: 1, match_price: @match_price }
}

fn can_pack(line: PickedLine) -> Bool {
  _ = packing.pack([line], Exclusions {}) catch _ { return false }
  true
}

test "whatever is picked and answered, a line is packed just if the customer is content" (
  moves: [Move],
) {
  for policy in Policy.all {
    for backup in [none, some(Milk.cheap), some(Milk.same), some(Milk.dear)] {
      play(moves, policy, backup)
    }
  }
}

// Keeps its own account of what the customer has said, and asks packing after each move.
fn play(moves: [Move], policy: Policy, backup: Milk?) {
  line = Line(1, bottle(Int(Milk.ordered), 1000, 150), 2, policy, backup.map(milk => Int(milk)))
  var current = PickedLine { line }, basket = List<Taken>()
  var said: Answer? = none, unwanted = Set<Milk>()
  for move in moves {
    match move {
      :answer(answer) => if not substitutes_in(basket).is_empty() {
        current.give_answer(current.revision, answer)
        said = answer
      }
      :pick(taken) => {
        offers = taken.map(each => each.offer())
        if policy is :refuse and substitutes_in(taken).any(each => each != backup) {
          expect pricing.price(line, Exclusions {}, offers) fails :substitutes_refused
          continue
        }

        picks = pricing.price(line, Exclusions {}, offers)
        is_new = as_shown(picks) != as_shown(current.picks)
        if is_new {
          if said == :declined { unwanted.extend(substitutes_in(basket)) }
          said = none
        }

        expect current.replace_picks(picks) == is_new
        basket = taken
      }
    }

    is_harmless = not is_dear(basket) and not substitutes_in(basket).any(each => unwanted.has(each))
    is_allowed = policy is :allow or substitutes_in(basket).all(each => each == backup)
    expect can_pack(current) == (said == :approved or (said is none and is_allowed and is_harmless))
  }
}

// What the customer sees of each pick.
fn as_shown(picks: [Pick]) -> List<(Int, Int, Int, Int)> {
  picks.map(pick => (Int(pick.bag), pick.product.id, Int(pick.quantity), Int(pick.charge_cents)))
}

fn substitutes_in(basket: [Taken]) -> List<Milk> {
  basket.map(each => each.milk).filter(milk => milk is not :ordered)
}

fn is_dear(basket: [Taken]) -> Bool {
  basket.any(each => each.milk is :dear and not each.match_price)
}
