// Chooses the units that are made good for a complaint's faults.
import ./bags { Reason }
import ./faults { Fault, are_distinct, total_listed }
import ./losses {
  Loss, Packed, is_part_of, left_of, total_faulty, total_left, units_left, units_lost, units_of,
}

// Takes `wanted` units from the faults in turn. Returns their losses, and what's left of the picks.
pub fn take_faulty(all: [Packed], faults: [Fault], wanted: Int) -> (List<Loss>, List<Packed>) {
  proved require 0 <= wanted <= min(total_left(all), newly_listed(all, faults))
  claim is_split(all, result.0, result.1)
  claim units_of(result.0) <= wanted
  claim if faults.is_empty() { result.0.is_empty() and is_permutation(result.1, all) }
  claim if are_distinct(faults) { units_of(result.0) == wanted }

  // This is the order that missing units are taken in. It keeps each bag's picks in theirs.
  var left = all.sorted_by(packed => Int(packed.bag.step_of_loss()))
  var found = List<Loss>(), unplaced = wanted
  for index, fault in faults {
    invariant 0 <= unplaced and units_of(found) + unplaced == wanted
    invariant is_split(all, found, left)
    invariant if are_distinct(faults) and unplaced > 0 {
      wanted - unplaced >= total_listed(faults[..index]) - covered(all, faults[..index])
    }

    proof covers_one_more(all, faults, index)
    prove total_left(left) == left_in(left, fault.bag, true) + left_in(left, fault.bag, false)
    units = min(max(fault.quantity - made_good_for(all, fault), 0), unplaced)
    lacking = take_units(edit left, edit found, fault, units, from_its_bag: true)
    _ = take_units(edit left, edit found, fault, lacking, from_its_bag: false)
    unplaced -= units
  }

  prove covered(all, faults) <= total_faulty(all)
  (found, left)
}

// What earlier complaints took from the fault's bag, for its reason.
fn made_good_for(all: [Packed], fault: Fault) -> Int {
  all.sum(packed => if packed.bag.number == fault.bag { packed.faulty.of(fault.reason) } else { 0 })
}

// Moves up to `wanted` units from `left` to `found`, and returns how many it lacked. Nobody is
// named for those that come from another bag than the fault's.
fn take_units(
  edit left: [Packed],
  edit found: List<Loss>,
  fault: Fault,
  wanted: Int,
  from_its_bag: Bool,
) -> Int {
  require wanted >= 0
  claim result == max(wanted - left_in(old left, fault.bag, from_its_bag), 0)
  claim left_in(left, fault.bag, not from_its_bag) == left_in(old left, fault.bag, not from_its_bag)
  claim units_of(found) == units_of(old found) + wanted - result
  claim total_left(left) == total_left(old left) - wanted + result
  claim every key: (Int, Int) {
    units_lost(found, key.0, key.1) + left_of(left, key.0, key.1)
      == units_lost(old found, key.0, key.1) + left_of(old left, key.0, key.1)
  }

  claim every rest in left {
    any packed in old left { is_rest_of(rest, packed) }
  }

  claim every loss in found {
    (old found).has(loss)
      or (loss.reason == fault.reason and any packed in old left {
        is_owed_of(loss, packed) and loss.is_certain == (packed.bag.number == fault.bag)
      })
  }

  var lacking = wanted
  for edit packed in left {
    units = min(lacking, packed.standing())
    if units > 0 and (packed.bag.number == fault.bag) == from_its_bag {
      found.push(packed.lose(units, fault.reason, is_certain: from_its_bag))
      packed.made_good += units
      lacking -= units
    }
  }

  lacking
}

// ## The claims' terms

pub spec fn newly_listed(all: [Packed], faults: [Fault]) -> Int {
  max(total_listed(faults) - total_faulty(all), 0)
}

pub spec fn is_owed_of(loss: Loss, packed: Packed) -> Bool {
  is_part_of(loss, packed)
    and loss.units_before + loss.units <= packed.pick.quantity - packed.pick.free_weight
}

// Each unit that was left in `all` is now either `found` faulty or still `left`.
spec fn is_split(all: [Packed], found: [Loss], left: [Packed]) -> Bool {
  units_of(found) + total_left(left) == total_left(all)
    and (every key: (Int, Int) {
      units_lost(found, key.0, key.1) + left_of(left, key.0, key.1) == left_of(all, key.0, key.1)
    })
    and (every rest in left {
      any packed in all { is_rest_of(rest, packed) }
    })
    and every loss in found {
      loss.reason != :missing and any packed in all { is_owed_of(loss, packed) }
    }
}

spec fn is_rest_of(rest: Packed, packed: Packed) -> Bool {
  rest.pick == packed.pick and rest.bag == packed.bag and rest.made_good >= packed.made_good
}

// What's left in the bag, or else in all of the others.
spec fn left_in(all: [Packed], bag: Int, is_inside: Bool) -> Int {
  all.sum(packed => if (packed.bag.number == bag) == is_inside { units_left(packed) } else { 0 })
}

// The units that were made good for one of these faults' reasons, from that fault's bag.
spec fn covered(all: [Packed], faults: [Fault]) -> Int {
  all.sum(
    packed => covered_of(packed, faults, :damaged)
      + covered_of(packed, faults, :spoiled)
      + covered_of(packed, faults, :wrong)
  )
}

spec fn covered_of(packed: Packed, faults: [Fault], reason: Reason) -> Int {
  if any fault in faults { fault.reason == reason and fault.bag == packed.bag.number } {
    packed.faulty.of(reason)
  } else {
    0
  }
}

proof fn covers_one_more(all: [Packed], faults: [Fault], index: Int) {
  require 0 <= index < faults.size
  claim if are_distinct(faults) {
    covered(all, faults[..index + 1])
      == covered(all, faults[..index])
        + all.sum(packed => if packed.bag.number == faults[index].bag {
          packed.faulty.of(faults[index].reason)
        } else {
          0
        })
  }
}
