// The faults that a complaint lists, and whether they could be true. A fault is of goods that
// reached the customer, but were damaged, spoiled or not what was recorded.
import json { Json }
import ./bags { Reason }
import ./goods { Quantity }
import ./losses { Packed }
import ./pricing { BagNumber }

pub type FaultReason = Reason where it != :missing, "must be damaged, spoiled or wrong"

// A fault as a complaint lists it. Its quantity is a total for the delivery.
pub data Listed { reason: FaultReason, quantity: Quantity, bag: BagNumber? = none }
pub Listed is Json

pub data Fault { reason: FaultReason, quantity: Quantity, bag: Int }

pub type Refusal = more_than_received | repeated_fault | which_bag | not_in_bag

// Takes the picks of one product, and puts each of its faults in a bag that could have held it.
pub fn locate(all: [Packed], received: Size, listed: [Listed]) -> List<Fault> {
  claim if listed.is_empty() { succeeds }
  claim if succeeds {
    result.size == listed.size
      and every index, each in listed { is_as_listed(result[index], each, all) }
  }

  claim if succeeds {
    listed.sum(each => each.quantity) <= received and are_distinct(result)
  }

  claim if succeeds {
    every fault in result {
      listed_in(result, fault.bag) <= handed_over_in(all, fault.bag)
    }
  }

  if listed.sum(each => Int(each.quantity)) > received { fail Refusal.more_than_received }

  var faults = List<Fault>()
  for each in listed {
    bag = if each.bag is some(given) { Int(given) } else { only_bag(all) }
    if faults.any(fault => fault.reason == each.reason and fault.bag == bag) {
      fail Refusal.repeated_fault
    }

    faults.push(Fault { reason: each.reason, quantity: each.quantity, bag })
  }

  if faults.any(fault => not could_hold(all, fault.bag, faults)) { fail Refusal.not_in_bag }
  faults
}

fn only_bag(all: [Packed]) -> Int {
  claim if succeeds { is_only_bag(all, result) }

  first = all.first_where(packed => packed.bag.delivered is not none) else fail Refusal.not_in_bag
  if all.any(packed => packed.bag.delivered is not none and packed.bag.number != first.bag.number) {
    fail Refusal.which_bag
  }

  first.bag.number
}

// Free weight counts here, and so do units that have been made good.
fn could_hold(all: [Packed], bag: Int, faults: [Fault]) -> Bool {
  claim result == (listed_in(faults, bag) <= handed_over_in(all, bag))

  held = all.sum(packed => {
    if packed.bag.number == bag and packed.bag.delivered is not none {
      Int(packed.pick.quantity)
    } else {
      0
    }
  })

  units_in(faults, bag) <= held
}

pub fn units_in(faults: [Fault], bag: Int) -> Size {
  claim result == listed_in(faults, bag)

  faults.sum(fault => if fault.bag == bag { Int(fault.quantity) } else { 0 })
}

// ## The claims' terms

pub spec fn total_listed(faults: [Fault]) -> Int { faults.sum(fault => fault.quantity) }

spec fn is_as_listed(fault: Fault, listed: Listed, all: [Packed]) -> Bool {
  fault.reason == listed.reason
    and fault.quantity == listed.quantity
    and if listed.bag is some(given) { fault.bag == given } else { is_only_bag(all, fault.bag) }
}

spec fn is_only_bag(all: [Packed], bag: Int) -> Bool {
  every packed in all { packed.bag.delivered is none or packed.bag.number == bag }
}

pub spec fn are_distinct(faults: [Fault]) -> Bool {
  every index, fault in faults {
    every earlier in faults[..index] { earlier.reason != fault.reason or earlier.bag != fault.bag }
  }
}

pub spec fn listed_in(faults: [Fault], bag: Int) -> Int {
  faults.sum(fault => if fault.bag == bag { fault.quantity } else { 0 })
}

spec fn handed_over_in(all: [Packed], bag: Int) -> Int {
  all.sum(packed => {
    if packed.bag.number == bag and packed.bag.delivered is not none {
      packed.pick.quantity
    } else {
      0
    }
  })
}
