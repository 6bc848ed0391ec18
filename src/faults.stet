// Goods that reached the customer, but were damaged, spoiled or not what was recorded.
import json { Json }
import ./bags { Reason, Step }
import ./goods { Quantity }
import ./losses { Excused, Loss, Packed, is_part_of, left_of, units_left, units_lost, units_of }
import ./pricing { BagNumber }

pub type FaultReason = Reason where it != :missing, "must be damaged, spoiled or wrong"

// A fault as a complaint lists it. Its quantity is a total for the delivery.
pub data Listed { reason: FaultReason, quantity: Quantity, bag: BagNumber? = none }
pub Listed is Json

pub data Fault { reason: FaultReason, quantity: Quantity, bag: Int }

pub type Refusal = more_than_received | repeated_fault | which_bag | not_in_bag

// Takes the picks of one product, and puts each of its faults in a bag that could have held it.
pub fn locate(all: [Packed], received: Size, listed: [Listed]) -> List<Fault> {
  claim if listed.is_empty() { succeeds }
  claim if succeeds {
    result.size == listed.size
      and every index, each in listed { is_as_listed(result[index], each, all) }
  }

  claim if succeeds {
    listed.sum(each => each.quantity) <= received and are_distinct(result)
  }

  claim if succeeds {
    every fault in result {
      listed_in(result, fault.bag) <= handed_over_in(all, fault.bag)
    }
  }

  if listed.sum(each => Int(each.quantity)) > received { fail Refusal.more_than_received }

  var faults = List<Fault>()
  for each in listed {
    bag = if each.bag is some(given) { Int(given) } else { only_bag(all) }
    if faults.any(fault => fault.reason == each.reason and fault.bag == bag) {
      fail Refusal.repeated_fault
    }

    faults.push(Fault { reason: each.reason, quantity: each.quantity, bag })
  }

  if faults.any(fault => not could_hold(all, fault.bag, faults)) { fail Refusal.not_in_bag }
  faults
}

fn only_bag(all: [Packed]) -> Int {
  claim if succeeds { is_only_bag(all, result) }

  first = all.first_where(packed => packed.bag.delivered is not none) else fail Refusal.not_in_bag
  if all.any(packed => packed.bag.delivered is not none and packed.bag.number != first.bag.number) {
    fail Refusal.which_bag
  }

  first.bag.number
}

// Free weight counts here, and so do units that have been made good.
fn could_hold(all: [Packed], bag: Int, faults: [Fault]) -> Bool {
  claim result == (listed_in(faults, bag) <= handed_over_in(all, bag))

  held = all.sum(packed => {
    if packed.bag.number == bag and packed.bag.delivered is not none {
      Int(packed.pick.quantity)
    } else {
      0
    }
  })

  units_in(faults, bag) <= held
}

fn units_in(faults: [Fault], bag: Int) -> Size {
  claim result == listed_in(faults, bag)

  faults.sum(fault => if fault.bag == bag { Int(fault.quantity) } else { 0 })
}

// The most units of a product that any one complaint has listed as faulty in each bag. Those are
// known to have arrived, whatever a later complaint leaves out.
pub data MostListed { by_bag: Map<Int, Size> = Map() }

pub fn MostListed.add(edit self, faults: [Fault]) {
  claim every bag: Int {
    (@by_bag.get(bag) else 0) == max((old @by_bag).get(bag) else 0, listed_in(faults, bag))
  }

  for index, fault in faults {
    invariant every bag: Int {
      (@by_bag.get(bag) else 0) == max(
        (old @by_bag).get(bag) else 0,
        if any done in faults[..index] { done.bag == bag } { listed_in(faults, bag) } else { 0 },
      )
    }

    @by_bag[fault.bag] = max(@by_bag.get(fault.bag) else 0, units_in(faults, fault.bag))
  }
}

// Takes the picks of one product, and what the customer says of it. Returns the units that they're
// owed, in the order that they're taken: those that are faulty, and then those that are missing.
// What `earlier` complaints listed only bears on who is named.
pub fn find_owed(
  all: [Packed],
  received: Size,
  faults: [Fault],
  earlier: MostListed,
) -> List<Loss> {
  // Afterward the customer pays for just the good units, however the rest are explained.
  claim units_of(result) == units_owed(all, received, faults)

  // Each is of units that they're still paying for, and no pick gives more than it has left.
  claim every loss in result {
    any packed in all { is_owed_of(loss, packed) }
  }

  claim every key: (Int, Int) {
    units_lost(result, key.0, key.1) <= left_of(all, key.0, key.1)
  }

  // As many are faulty as are newly listed, if that many are owed.
  claim faulty_in(result) <= newly_listed(all, faults)
  claim if are_distinct(faults) {
    faulty_in(result) == min(newly_listed(all, faults), units_of(result))
  }

  // A rider is never blamed for spoiled or wrong goods, or for a bag that they delivered sealed.
  claim every loss in result {
    if loss.step.party is :rider {
      loss.reason is :missing | :damaged
        and any packed in all { is_owed_of(loss, packed) and packed.bag.delivered != :sealed }
    }
  }

  // No party is named for more missing units than their bags must have lacked, by this complaint's
  // account and the earlier ones'.
  claim every step: Step {
    named_missing(result, step) <= max(
      load_at(all, step)
        - faults_at(all, faults, earlier, step)
        - good_count(all, received, faults),
      0,
    )
  }

  // With no faults listed, each party is named for just what they must have lost, up to that limit.
  claim if faults.is_empty() {
    every step: Step {
      losses.certain_at(result, step) == max(
        min(losses.left_at(all, step), load_at(all, step) - faults_at(all, faults, earlier, step))
          - good_count(all, received, faults),
        0,
      )
    }
  }

  listed = faults.sum(fault => Int(fault.quantity))
  made_good = all.sum(packed => packed.faulty.total())
  good = max(received - max(listed, made_good), 0)
  owed = max(all.sum(packed => packed.standing()) - good, 0)
  (found, left) = take_faulty(all, faults, min(max(listed - made_good, 0), owed))
  prove max(total_left(left) - good, 0) == owed - units_of(found)

  // Earlier complaints can leave a fault no units to take, so that what arrived faulty is still
  // standing. Nobody may be named for that, or they'd answer for what another bag lacked.
  excused = find_excused(all, left, faults, earlier)
  missing = losses.find_missing(left, good, excused)
  prove if faults.is_empty() {
    every step: Step { losses.left_at(left, step) == losses.left_at(all, step) }
  }

  prove good == good_count(all, received, faults)
  prove max(listed - made_good, 0) == newly_listed(all, faults)
  prove units_of(missing) == owed - units_of(found)
  prove units_of(found + missing) == owed
  prove faulty_in(found) == units_of(found)
  prove faulty_in(missing) == 0
  prove every step: Step { named_missing(found, step) == 0 }
  prove every step: Step {
    named_missing(missing, step) == losses.certain_at(missing, step)
  }

  found + missing
}

// Once a complaint's losses are recorded, repeating it finds nothing, whatever reasons it gives.
pub proof fn repeat_finds_nothing(
  before: [Packed],
  after: [Packed],
  received: Size,
  faults: [Fault],
  earlier: MostListed,
  again: [Fault],
) {
  require total_listed(again) <= total_listed(faults)
  claim if find_owed(before, received, faults, earlier) returns found {
    if total_left(after) == total_left(before) - units_of(found)
        and total_faulty(after) == total_faulty(before) + faulty_in(found) {
      units_owed(after, received, again) == 0
    }
  }
}

// How many of the units that are `left` in each step's bags can't be missing from them.
fn find_excused(all: [Packed], left: [Packed], faults: [Fault], earlier: MostListed) -> Excused {
  claim every step: Step {
    result.at(step) == max(
      losses.left_at(left, step) - load_at(all, step) + faults_at(all, faults, earlier, step),
      0,
    )
  }

  Excused {
    packing: excused_at(all, left, faults, earlier, :packing),
    collection: excused_at(all, left, faults, earlier, :collection),
    transit: excused_at(all, left, faults, earlier, :transit),
  }
}

fn excused_at(
  all: [Packed],
  left: [Packed],
  faults: [Fault],
  earlier: MostListed,
  step: Step,
) -> Size {
  max(losses.standing_at(left, step) - unexplained_at(all, faults, earlier, step), 0)
}

// The units in a step's bags that haven't been listed as faulty, or found missing before.
fn unexplained_at(all: [Packed], faults: [Fault], earlier: MostListed, step: Step) -> Int {
  claim result == load_at(all, step) - faults_at(all, faults, earlier, step)

  theirs = all.filter(packed => packed.bag.step_of_loss() == step)
  arrived = faults.filter(fault => theirs.any(packed => packed.bag.number == fault.bag))
  prove every fault in faults {
    theirs.any(packed => packed.bag.number == fault.bag) == is_at(all, fault.bag, step)
  }

  held = theirs.sum(packed => packed.pick.quantity - packed.made_good + packed.faulty.total())
  held - arrived.sum(fault => Int(fault.quantity)) - earlier.left_out(all, faults, step)
}

// How many more units were once listed in a step's bags than these faults have there.
fn MostListed.left_out(self, all: [Packed], faults: [Fault], step: Step) -> Int {
  claim result == left_out_at(all, faults, self, step)

  @by_bag.entry_list().sum(most => {
    if all.any(packed => packed.bag.number == most.key and packed.bag.step_of_loss() == step) {
      max(most.value - units_in(faults, most.key), 0)
    } else {
      0
    }
  })
}

// Takes `wanted` units from the faults in turn. Returns their losses, and what's left of the picks.
fn take_faulty(all: [Packed], faults: [Fault], wanted: Int) -> (List<Loss>, List<Packed>) {
  proved require 0 <= wanted <= min(total_left(all), newly_listed(all, faults))
  claim is_split(all, result.0, result.1)
  claim units_of(result.0) <= wanted
  claim if faults.is_empty() { result.0.is_empty() and is_permutation(result.1, all) }
  claim if are_distinct(faults) { units_of(result.0) == wanted }

  // This is the order that missing units are taken in. It keeps each bag's picks in theirs.
  var left = all.sorted_by(packed => Int(packed.bag.step_of_loss()))
  var found = List<Loss>(), unplaced = wanted
  for index, fault in faults {
    invariant 0 <= unplaced and units_of(found) + unplaced == wanted
    invariant is_split(all, found, left)
    invariant if are_distinct(faults) and unplaced > 0 {
      wanted - unplaced >= total_listed(faults[..index]) - covered(all, faults[..index])
    }

    proof covers_one_more(all, faults, index)
    prove total_left(left) == left_in(left, fault.bag, true) + left_in(left, fault.bag, false)
    units = min(max(fault.quantity - made_good_for(all, fault), 0), unplaced)
    lacking = take_units(edit left, edit found, fault, units, from_its_bag: true)
    _ = take_units(edit left, edit found, fault, lacking, from_its_bag: false)
    unplaced -= units
  }

  prove covered(all, faults) <= total_faulty(all)
  (found, left)
}

// What earlier complaints took from the fault's bag, for its reason.
fn made_good_for(all: [Packed], fault: Fault) -> Int {
  all.sum(packed => if packed.bag.number == fault.bag { packed.faulty.of(fault.reason) } else { 0 })
}

// Moves up to `wanted` units from `left` to `found`, and returns how many it lacked. Nobody is
// named for those that come from another bag than the fault's.
fn take_units(
  edit left: [Packed],
  edit found: List<Loss>,
  fault: Fault,
  wanted: Int,
  from_its_bag: Bool,
) -> Int {
  require wanted >= 0
  claim result == max(wanted - left_in(old left, fault.bag, from_its_bag), 0)
  claim left_in(left, fault.bag, not from_its_bag) == left_in(old left, fault.bag, not from_its_bag)
  claim units_of(found) == units_of(old found) + wanted - result
  claim total_left(left) == total_left(old left) - wanted + result
  claim every key: (Int, Int) {
    units_lost(found, key.0, key.1) + left_of(left, key.0, key.1)
      == units_lost(old found, key.0, key.1) + left_of(old left, key.0, key.1)
  }

  claim every rest in left {
    any packed in old left { is_rest_of(rest, packed) }
  }

  claim every loss in found {
    (old found).has(loss)
      or (loss.reason == fault.reason and any packed in old left {
        is_owed_of(loss, packed) and loss.is_certain == (packed.bag.number == fault.bag)
      })
  }

  var lacking = wanted
  for edit packed in left {
    units = min(lacking, packed.standing())
    if units > 0 and (packed.bag.number == fault.bag) == from_its_bag {
      found.push(packed.lose(units, fault.reason, is_certain: from_its_bag))
      packed.made_good += units
      lacking -= units
    }
  }

  lacking
}

// ## The claims' terms

spec fn total_left(all: [Packed]) -> Int { all.sum(packed => units_left(packed)) }
spec fn total_listed(faults: [Fault]) -> Int { faults.sum(fault => fault.quantity) }

spec fn total_faulty(all: [Packed]) -> Int {
  all.sum(packed => packed.faulty.damaged + packed.faulty.spoiled + packed.faulty.wrong)
}

spec fn good_count(all: [Packed], received: Int, faults: [Fault]) -> Int {
  max(received - max(total_listed(faults), total_faulty(all)), 0)
}

spec fn units_owed(all: [Packed], received: Int, faults: [Fault]) -> Int {
  max(total_left(all) - good_count(all, received, faults), 0)
}

spec fn newly_listed(all: [Packed], faults: [Fault]) -> Int {
  max(total_listed(faults) - total_faulty(all), 0)
}

spec fn faulty_in(found: [Loss]) -> Int {
  found.sum(loss => if loss.reason is :missing { 0 } else { loss.units })
}

// What a step's bags held, less what has already been found missing.
spec fn load_at(all: [Packed], step: Step) -> Int {
  theirs = all.filter(packed => packed.bag.step_of_loss() == step)
  theirs.sum(packed => packed.pick.quantity - packed.made_good) + total_faulty(theirs)
}

// What this complaint lists in a step's bags, and as many more in each as an earlier one did.
spec fn faults_at(all: [Packed], faults: [Fault], earlier: MostListed, step: Step) -> Int {
  total_listed(faults.filter(fault => is_at(all, fault.bag, step)))
    + left_out_at(all, faults, earlier, step)
}

spec fn left_out_at(all: [Packed], faults: [Fault], earlier: MostListed, step: Step) -> Int {
  earlier.by_bag.entry_list().sum(most => {
    if is_at(all, most.key, step) { max(most.value - listed_in(faults, most.key), 0) } else { 0 }
  })
}

spec fn is_at(all: [Packed], bag: Int, step: Step) -> Bool {
  any packed in all {
    packed.bag.number == bag and packed.bag.step_of_loss() == step
  }
}

spec fn named_missing(found: [Loss], step: Step) -> Int {
  found.sum(loss => if loss.reason is :missing and loss.step == step and loss.is_certain {
    loss.units
  } else {
    0
  })
}

spec fn is_owed_of(loss: Loss, packed: Packed) -> Bool {
  is_part_of(loss, packed)
    and loss.units_before + loss.units <= packed.pick.quantity - packed.pick.excess
}

// Each unit that was left in `all` is now either `found` faulty or still `left`.
spec fn is_split(all: [Packed], found: [Loss], left: [Packed]) -> Bool {
  units_of(found) + total_left(left) == total_left(all)
    and (every key: (Int, Int) {
      units_lost(found, key.0, key.1) + left_of(left, key.0, key.1) == left_of(all, key.0, key.1)
    })
    and (every rest in left {
      any packed in all { is_rest_of(rest, packed) }
    })
    and every loss in found {
      loss.reason != :missing and any packed in all { is_owed_of(loss, packed) }
    }
}

spec fn is_rest_of(rest: Packed, packed: Packed) -> Bool {
  rest.pick == packed.pick and rest.bag == packed.bag and rest.made_good >= packed.made_good
}

// What's left in the bag, or else in all of the others.
spec fn left_in(all: [Packed], bag: Int, is_inside: Bool) -> Int {
  all.sum(packed => if (packed.bag.number == bag) == is_inside { units_left(packed) } else { 0 })
}

// The units that were made good for one of these faults' reasons, from that fault's bag.
spec fn covered(all: [Packed], faults: [Fault]) -> Int {
  all.sum(
    packed => covered_of(packed, faults, :damaged)
      + covered_of(packed, faults, :spoiled)
      + covered_of(packed, faults, :wrong)
  )
}

spec fn covered_of(packed: Packed, faults: [Fault], reason: Reason) -> Int {
  if any fault in faults { fault.reason == reason and fault.bag == packed.bag.number } {
    packed.faulty.of(reason)
  } else {
    0
  }
}

proof fn covers_one_more(all: [Packed], faults: [Fault], index: Int) {
  require 0 <= index < faults.size
  claim if are_distinct(faults) {
    covered(all, faults[..index + 1])
      == covered(all, faults[..index])
        + all.sum(packed => if packed.bag.number == faults[index].bag {
          packed.faulty.of(faults[index].reason)
        } else {
          0
        })
  }
}

spec fn is_as_listed(fault: Fault, listed: Listed, all: [Packed]) -> Bool {
  fault.reason == listed.reason
    and fault.quantity == listed.quantity
    and if listed.bag is some(given) { fault.bag == given } else { is_only_bag(all, fault.bag) }
}

spec fn is_only_bag(all: [Packed], bag: Int) -> Bool {
  every packed in all { packed.bag.delivered is none or packed.bag.number == bag }
}

spec fn are_distinct(faults: [Fault]) -> Bool {
  every index, fault in faults {
    every earlier in faults[..index] { earlier.reason != fault.reason or earlier.bag != fault.bag }
  }
}

spec fn listed_in(faults: [Fault], bag: Int) -> Int {
  faults.sum(fault => if fault.bag == bag { fault.quantity } else { 0 })
}

spec fn handed_over_in(all: [Packed], bag: Int) -> Int {
  all.sum(packed => {
    if packed.bag.number == bag and packed.bag.delivered is not none {
      packed.pick.quantity
    } else {
      0
    }
  })
}
