// Decides what a complaint is owed for one product, whether or not it lists faults.
import ./bags { Step }
import ./blame { MostListed, bags_at, load_at }
import ./faults { Fault, are_distinct, listed_in, total_listed }
import ./faulty_units { is_owed_of, newly_listed, take_faulty }
import ./losses { Loss, Packed, left_of, total_faulty, total_left, units_lost, units_of }

// Takes the picks of one product, and what the customer says of it. Returns the units that they're
// owed, in the order that they're taken: those that are faulty, and then those that are missing.
// What `earlier` complaints listed only bears on who is named.
pub fn find_owed(
  all: [Packed],
  received: Size,
  faults: [Fault],
  earlier: MostListed,
) -> List<Loss> {
  // Afterward the customer pays for just the good units, however the rest are explained.
  claim units_of(result) == units_owed(all, received, faults)

  // Each is of units that they're still paying for, and no pick gives more than it has left.
  claim every loss in result {
    any packed in all { is_owed_of(loss, packed) }
  }

  claim every key: (Int, Int) {
    units_lost(result, key.0, key.1) <= left_of(all, key.0, key.1)
  }

  // As many are faulty as are newly listed, if that many are owed.
  claim faulty_in(result) <= newly_listed(all, faults)
  claim if are_distinct(faults) {
    faulty_in(result) == min(newly_listed(all, faults), units_of(result))
  }

  // A rider is never blamed for spoiled or wrong goods, or for a bag that they delivered sealed.
  claim every loss in result {
    if loss.step.party is :rider {
      loss.reason is :missing | :damaged
        and any packed in all { is_owed_of(loss, packed) and packed.bag.delivered != :sealed }
    }
  }

  // No party is named for more missing units than their bags must have lacked, by this complaint's
  // account and the earlier ones'.
  claim every step: Step {
    named_missing(result, step) <= max(
      load_at(all, step)
        - faults_at(all, faults, earlier, step)
        - good_count(all, received, faults),
      0,
    )
  }

  // With no faults listed, each party is named for just what they must have lost, up to that limit.
  claim if faults.is_empty() {
    every step: Step {
      losses.certain_at(result, step) == max(
        min(losses.left_at(all, step), load_at(all, step) - faults_at(all, faults, earlier, step))
          - good_count(all, received, faults),
        0,
      )
    }
  }

  listed = faults.sum(fault => Int(fault.quantity))
  made_good = all.sum(packed => packed.faulty.total())
  good = max(received - max(listed, made_good), 0)
  owed = max(all.sum(packed => packed.standing()) - good, 0)
  (found, left) = take_faulty(all, faults, min(max(listed - made_good, 0), owed))
  prove max(total_left(left) - good, 0) == owed - units_of(found)

  var most_listed = copy earlier
  most_listed.add(faults)
  named = blame.count_named(all, left, most_listed, good)
  missing = losses.find_missing(left, good, named)
  prove every step: Step {
    bags_at(all, step).sum(bag => most_listed.in_bag(bag)) == faults_at(all, faults, earlier, step)
  }

  prove if faults.is_empty() {
    every step: Step { losses.left_at(left, step) == losses.left_at(all, step) }
  }

  prove good == good_count(all, received, faults)
  prove max(listed - made_good, 0) == newly_listed(all, faults)
  prove units_of(missing) == owed - units_of(found)
  prove units_of(found + missing) == owed
  prove faulty_in(found) == units_of(found)
  prove faulty_in(missing) == 0
  prove every step: Step { named_missing(found, step) == 0 }
  prove every step: Step {
    named_missing(missing, step) == losses.certain_at(missing, step)
  }

  found + missing
}

// Once a complaint's losses are recorded, repeating it finds nothing, whatever reasons it gives.
pub proof fn repeat_finds_nothing(
  before: [Packed],
  after: [Packed],
  received: Size,
  faults: [Fault],
  earlier: MostListed,
  again: [Fault],
) {
  require total_listed(again) <= total_listed(faults)
  claim if find_owed(before, received, faults, earlier) returns found {
    if total_left(after) == total_left(before) - units_of(found)
        and total_faulty(after) == total_faulty(before) + faulty_in(found) {
      units_owed(after, received, again) == 0
    }
  }
}

// ## The claims' terms

spec fn good_count(all: [Packed], received: Int, faults: [Fault]) -> Int {
  max(received - max(total_listed(faults), total_faulty(all)), 0)
}

spec fn units_owed(all: [Packed], received: Int, faults: [Fault]) -> Int {
  max(total_left(all) - good_count(all, received, faults), 0)
}

spec fn faulty_in(found: [Loss]) -> Int {
  found.sum(loss => if loss.reason is :missing { 0 } else { loss.units })
}

// A bag's faults are the most that this complaint or any one earlier has listed in it.
spec fn faults_at(all: [Packed], faults: [Fault], earlier: MostListed, step: Step) -> Int {
  bags_at(all, step).sum(bag => max(listed_in(faults, bag), earlier.by_bag.get(bag) else 0))
}

spec fn named_missing(found: [Loss], step: Step) -> Int {
  found.sum(loss => if loss.reason is :missing and loss.step == step and loss.is_certain {
    loss.units
  } else {
    0
  })
}
