import ./bags { Seal }
import ./blame { MostListed }
import ./goods { Quantity }
import ./lines { Line }
import ./owed
import ./pricing { Offer }
import ./samples { bottle, loose }
import ./substitutes { Exclusions }

fn in_bag(
  number: Int,
  quantity: Quantity,
  cents: Cents,
  collected: Seal,
  delivered: Seal,
) -> Packed {
  product = bottle(1, 1, 1)
  Packed {
    pick: Pick {
      line: 1,
      number,
      bag: 1,
      product,
      quantity,
      amount: quantity,
      charge_cents: cents,
    },
    bag: Bag { number, collected, delivered },
    made_good: 0,
  }
}

// What a complaint is owed, if no complaint lists a fault.
fn owed_for(all: [Packed], received: Size) -> List<Loss> {
  owed.find_owed(all, received, [], MostListed {})
}

fn found(all: [Packed], received: Size) -> List<Text> {
  owed_for(all, received).map(loss => {
    "{loss.units} in {loss.step}{if loss.is_certain { "" } else { ", perhaps" }}"
  })
}

test "a missing unit is traced by the seals of its bag" {
  expect found([in_bag(1, 3, 300, :sealed, :sealed)], 2) == ["1 in packing"]
  expect found([in_bag(1, 3, 300, :sealed, :opened)], 2) == ["1 in transit"]
  expect found([in_bag(1, 3, 300, :opened, :opened)], 2) == ["1 in collection"]
  expect found([in_bag(1, 3, 300, :opened, :sealed)], 2) == ["1 in collection"]
  expect found([in_bag(1, 3, 300, :sealed, :sealed)], 4) == [] and found([], 0) == []
}

test "a rider is blamed only for what can't have been in a sealed bag" {
  all = [in_bag(1, 2, 200, :sealed, :opened), in_bag(2, 2, 200, :sealed, :sealed)]
  expect found(all, 3) == ["1 in packing, perhaps"]
  expect found(all, 1) == ["1 in packing", "1 in packing, perhaps", "1 in transit"]
  expect found(all, 0) == ["2 in packing", "2 in transit"]
}

test "a free item in a bag that didn't arrive is recorded, so it can't be complained about too" {
  var free = in_bag(1, 3, 0, :sealed, :sealed)
  free.bag.delivered = none
  expect undelivered([free, in_bag(2, 1, 100, :sealed, :sealed)], is_closed_by_agent: false) == [
    Loss {
      line: 1,
      pick: 1,
      units_before: 0,
      units: 3,
      cents: 0,
      step: :transit,
      is_certain: true,
    },
  ]
}

type Few = Int where 1 <= it <= 6
type Count = Int where 0 <= it <= 12

test "however the counts come in, each unit is made good once, and each cent" (
  picks: [(Few, u16, Seal, Seal)],
  counts: [Count],
) {
  var all = List<Packed>()
  for index, (quantity, cents, collected, delivered) in picks {
    all.push(in_bag(index, quantity, cents, collected, delivered))
  }

  var units = Set<(Int, Int)>(), refunded = 0
  for received in counts + [0] {
    for loss in owed_for(all, received) {
      for unit in loss.units_before..loss.units_before + loss.units {
        expect units.add((loss.pick, unit))
      }

      all[loss.pick].made_good += loss.units
      refunded += loss.cents
    }

    expect owed_for(all, received).is_empty()
  }

  expect units.size == all.sum(packed => Int(packed.pick.quantity))
  expect refunded == all.sum(packed => packed.pick.charge_cents)
}

// Here the test knows which bags the units really went missing from, and the code doesn't.
test "nobody is named for more than they really lost, though the count is corrected downward" (
  picks: [(Few, Count, Seal, Seal)],
  miscounts: [Count],
) {
  var all = List<Packed>(), really_lost = Map<Step, Int>(), arrived = 0
  for index, (quantity, gone, collected, delivered) in picks {
    all.push(in_bag(index, quantity, 100, collected, delivered))
    lost = gone % (quantity + 1)
    really_lost.get_or_insert(all[index].bag.step_of_loss(), 0) += lost
    arrived += quantity - lost
  }

  for too_many in miscounts + [0] {
    for loss in owed_for(all, arrived + too_many) {
      all[loss.pick].made_good += loss.units
      if loss.is_certain { really_lost.get_or_insert(loss.step, 0) -= loss.units }
    }
  }

  expect really_lost.all((_, unnamed) => unnamed >= 0)
}

data Unit { step: Step, pick: Int, index: Int, is_certain: Bool = false }

// A slow model, which lines up the units one by one. Those that arrived are taken to be the last.
fn missing_units(all: [Packed], received: Int) -> List<Unit> {
  var units = List<Unit>()
  for step in Step.all {
    var here = List<Unit>()
    for packed in all.filter(each => each.bag.step_of_loss() == step) {
      for index in packed.made_good..packed.pick.quantity {
        here.push(Unit { step, pick: packed.pick.number, index })
      }
    }

    for at, unit in here {
      units.push(Unit { ..unit, is_certain: at < here.size - received })
    }
  }

  for _ in 0..received { _ = units.pop() }
  units
}

test "each unit is blamed as in a slow model, and a pick's refund doesn't depend on the blame" (
  picks: [(Few, u16, Seal, Seal)],
  counts: [Count],
) {
  var all = List<Packed>(), refunded = List.filled(picks.size, 0)
  for index, (quantity, cents, collected, delivered) in picks {
    all.push(in_bag(index, quantity, cents, collected, delivered))
  }

  for received in counts {
    expected = missing_units(all, received)
    var units = List<Unit>()
    for loss in owed_for(all, received) {
      for index in loss.units_before..loss.units_before + loss.units {
        units.push(Unit { step: loss.step, pick: loss.pick, index, is_certain: loss.is_certain })
      }

      all[loss.pick].made_good += loss.units
      refunded[loss.pick] += loss.cents
    }

    expect units == expected
    expect refunded == all.map(each => each.pick.charge_cents * each.made_good / each.pick.quantity)
  }
}

type Grams = Int where 1 <= it <= 700
type Weighings = List<(Grams, Seal, Seal)> where it.size <= 4
type Received = Int where 0 <= it <= 1000

// 500 g are ordered at 3 cents a gram, so up to 550 g are charged for.
test "after complaints, weighed goods cost what they would have if they'd been recorded rightly" (
  weighings: Weighings,
  counts: [Received],
) {
  tomatoes = loose(1, 3000)
  var offers = List<Offer>(), bags = List<Bag>()
  for index, (quantity, collected, delivered) in weighings {
    offers.push(Offer { bag: index + 1, product: tomatoes, quantity })
    bags.push(Bag { number: index + 1, collected, delivered })
  }

  picks = pricing.price(Line(1, tomatoes, 500, :allow), Exclusions {}, offers)
  billed = min(offers.sum(offer => offer.quantity), 550)
  var lost = List<Loss>(), paid_for = billed
  for received in counts + [0] {
    lost.append(owed_for(match_records(picks, bags, lost), received))
    paid_for = min(paid_for, received)
    expect lost.sum(loss => loss.units) == billed - paid_for
    expect picks.sum(pick => pick.charge_cents) - lost.sum(loss => loss.cents) == 3 * paid_for
  }
}

type Baskets = List<(Grams, Bool)> where it.size <= 4

// The same order is filled with tomatoes, or with a matched substitute at 4 cents a gram.
test "after complaints, a matched substitute costs what it would have if it'd been recorded rightly" (
  baskets: Baskets,
  counts: [Received],
) {
  (tomatoes, dearer) = (loose(1, 3000), loose(2, 4000))
  offers = baskets.map(((quantity, is_substitute)) => Offer {
    bag: 1,
    product: if is_substitute { dearer } else { tomatoes },
    quantity,
    match_price: true,
  })

  lacking = 500 - offers.filter(offer => offer.product == tomatoes).sum(offer => offer.quantity)
  picks = pricing.price(Line(1, tomatoes, 500, :allow), Exclusions {}, offers) catch refusal {
    expect refusal == :more_than_ordered and lacking <= 0
    return
  }

  matched = picks.filter(pick => pick.product == dearer)
  bags = [Bag { number: 1, collected: :sealed, delivered: :sealed }]
  var lost = List<Loss>(), paid_for = min(matched.sum(pick => pick.amount), max(lacking, 0))
  for received in counts + [0] {
    lost.append(owed_for(match_records(matched, bags, lost), received))
    paid_for = min(paid_for, received)
    expect matched.sum(pick => pick.charge_cents) - lost.sum(loss => loss.cents) == 3 * paid_for
  }
}
