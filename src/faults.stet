// Goods that reached the customer, but were damaged, spoiled or not what was recorded.
import json { Json }
import ./bags { Reason }
import ./goods { Quantity }
import ./losses { Loss, Packed }
import ./pricing { BagNumber }

pub type FaultReason = Reason where it != :missing, "must be damaged, spoiled or wrong"

// A fault as a complaint lists it. Its quantity is a total for the delivery.
pub data Listed { reason: FaultReason, quantity: Quantity, bag: BagNumber? = none }
pub Listed is Json

pub data Fault { reason: FaultReason, quantity: Quantity, bag: Int }

pub type Refusal = more_than_received | repeated_fault | which_bag | not_in_bag

// Takes the picks of one product, and puts each of its faults in a bag that could have held it.
pub fn locate(all: [Packed], received: Size, listed: [Listed]) -> List<Fault> {
  claim if listed.is_empty() { succeeds }
  claim if succeeds {
    result.size == listed.size
      and every index, each in listed { is_as_listed(result[index], each, all) }
  }

  claim if succeeds {
    listed.sum(each => each.quantity) <= received and are_distinct(result)
  }

  claim if succeeds {
    every fault in result {
      listed_in(result, fault.bag) <= handed_over_in(all, fault.bag)
    }
  }

  if listed.sum(each => Int(each.quantity)) > received { fail Refusal.more_than_received }

  var faults = List<Fault>()
  for each in listed {
    bag = if each.bag is some(given) { Int(given) } else { only_bag(all) }
    if faults.any(fault => fault.reason == each.reason and fault.bag == bag) {
      fail Refusal.repeated_fault
    }

    faults.push(Fault { reason: each.reason, quantity: each.quantity, bag })
  }

  if faults.any(fault => not could_hold(all, fault.bag, faults)) { fail Refusal.not_in_bag }
  faults
}

fn only_bag(all: [Packed]) -> Int {
  claim if succeeds { is_only_bag(all, result) }

  first = all.first_where(packed => packed.bag.delivered is not none) else fail Refusal.not_in_bag
  if all.any(packed => packed.bag.delivered is not none and packed.bag.number != first.bag.number) {
    fail Refusal.which_bag
  }

  first.bag.number
}

// Free weight counts here, and so do units that have been made good.
fn could_hold(all: [Packed], bag: Int, faults: [Fault]) -> Bool {
  claim result == (listed_in(faults, bag) <= handed_over_in(all, bag))

  held = all.sum(packed => {
    if packed.bag.number == bag and packed.bag.delivered is not none {
      Int(packed.pick.quantity)
    } else {
      0
    }
  })

  faults.sum(fault => if fault.bag == bag { Int(fault.quantity) } else { 0 }) <= held
}

// Takes the picks of one product, and what the customer says of it. Returns the units that they're
// owed, in the order that they're taken: those that are faulty, and then those that are missing.
pub fn find_owed(all: [Packed], received: Size, faults: [Fault]) -> List<Loss> {
  listed = faults.sum(fault => Int(fault.quantity))
  earlier = all.sum(packed => packed.faulty.total())
  good = max(received - max(listed, earlier), 0)
  owed = max(all.sum(packed => packed.standing()) - good, 0)

  // This is the order that missing units are taken in. It keeps each bag's picks in theirs.
  var left = all.sorted_by(packed => Int(packed.bag.step_of_loss()))
  var found = List<Loss>(), unplaced = min(max(listed - earlier, 0), owed)
  for fault in faults {
    units = min(max(fault.quantity - made_good_for(all, fault), 0), unplaced)
    lacking = take_units(edit left, edit found, fault, units, from_its_bag: true)
    _ = take_units(edit left, edit found, fault, lacking, from_its_bag: false)
    unplaced -= units
  }

  // Earlier complaints can leave a fault no units to take, so that what arrived faulty is still
  // standing. The rider mustn't be named for that, or they'd answer for what another bag lacked.
  excused = max(losses.standing_at(left, :transit) - unexplained_in_transit(all, faults), 0)
  found + losses.find_missing(left, good, excused)
}

// The units in the rider's bags that aren't listed as faulty, and weren't found missing before.
fn unexplained_in_transit(all: [Packed], faults: [Fault]) -> Int {
  theirs = all.filter(packed => packed.bag.step_of_loss() is :transit)
  arrived = faults.filter(fault => theirs.any(packed => packed.bag.number == fault.bag))
  theirs.sum(packed => packed.pick.quantity - packed.made_good + packed.faulty.total())
    - arrived.sum(fault => Int(fault.quantity))
}

// What earlier complaints took from the fault's bag, for its reason.
fn made_good_for(all: [Packed], fault: Fault) -> Int {
  all.sum(packed => if packed.bag.number == fault.bag { packed.faulty.of(fault.reason) } else { 0 })
}

// Moves up to `wanted` units from `left` to `found`, and returns how many it lacked. Nobody is
// named for those that come from another bag than the fault's.
fn take_units(
  edit left: [Packed],
  edit found: List<Loss>,
  fault: Fault,
  wanted: Int,
  from_its_bag: Bool,
) -> Int {
  require wanted >= 0

  var lacking = wanted
  for edit packed in left {
    units = min(lacking, packed.standing())
    if units > 0 and (packed.bag.number == fault.bag) == from_its_bag {
      found.push(packed.lose(units, fault.reason, is_certain: from_its_bag))
      packed.made_good += units
      lacking -= units
    }
  }

  lacking
}

spec fn is_as_listed(fault: Fault, listed: Listed, all: [Packed]) -> Bool {
  fault.reason == listed.reason
    and fault.quantity == listed.quantity
    and if listed.bag is some(given) { fault.bag == given } else { is_only_bag(all, fault.bag) }
}

spec fn is_only_bag(all: [Packed], bag: Int) -> Bool {
  every packed in all { packed.bag.delivered is none or packed.bag.number == bag }
}

spec fn are_distinct(faults: [Fault]) -> Bool {
  every index, fault in faults {
    every earlier in faults[..index] { earlier.reason != fault.reason or earlier.bag != fault.bag }
  }
}

spec fn listed_in(faults: [Fault], bag: Int) -> Int {
  faults.sum(fault => if fault.bag == bag { fault.quantity } else { 0 })
}

spec fn handed_over_in(all: [Packed], bag: Int) -> Int {
  all.sum(packed => {
    if packed.bag.number == bag and packed.bag.delivered is not none {
      packed.pick.quantity
    } else {
      0
    }
  })
}
