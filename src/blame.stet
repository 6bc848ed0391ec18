// The limit on blame: how many of a complaint's missing units the picker, the shop and the rider
// are each named for. The rest are `unknown`.
import ./bags { Step }
import ./faults { Fault, listed_in, units_in }
import ./losses { Named, Packed, left_at, standing_at, total_faulty }

// A party is named for the units that must have gone missing at their step, even if all of the
// `good` ones came through them.
//
// Takes one product's picks as they were `before` the complaint, and what's `left` of them once its
// faulty units are taken. `listed` has to include its faults.
pub fn count_named(before: [Packed], left: [Packed], listed: MostListed, good: Size) -> Named {
  claim every step: Step {
    result.at(step) == must_have_lost(step, before, left, listed, good)
  }

  Named {
    packing: named_at(:packing, before, left, listed, good),
    collection: named_at(:collection, before, left, listed, good),
    transit: named_at(:transit, before, left, listed, good),
  }
}

fn named_at(step: Step, before: [Packed], left: [Packed], listed: MostListed, good: Size) -> Size {
  claim result == must_have_lost(step, before, left, listed, good)

  theirs = before.filter(packed => packed.bag.step_of_loss() == step)
  held = theirs.sum(packed => Int(packed.pick.quantity))
  found_missing = theirs.sum(packed => packed.made_good - packed.faulty.total())
  faults = Set.of(theirs.map(packed => packed.bag.number)).keys().sum(bag => listed.in_bag(bag))
  prove held - found_missing == load_at(before, step)
  prove faults == bags_at(before, step).sum(bag => listed.in_bag(bag))

  // A unit that arrived faulty may still be paid for, as when its fault was made good from another
  // bag. Nobody is named for that, or they'd answer for what the other bag lacked.
  could_be_missing = min(standing_at(left, step), held - found_missing - faults)
  max(could_be_missing - good, 0)
}

// Each bag's faults, which are the most units of a product that any one complaint has listed in it.
// Those are known to have arrived, whatever a later complaint leaves out.
pub data MostListed { by_bag: Map<Int, Size> = Map() }

pub fn MostListed.in_bag(self, bag: Int) -> Size { @by_bag.get(bag) else 0 }

// Takes all of one complaint's faults for the product.
pub fn MostListed.add(edit self, faults: [Fault]) {
  claim every bag: Int {
    @in_bag(bag) == max((old self).in_bag(bag), listed_in(faults, bag))
  }

  for index, fault in faults {
    invariant every bag: Int {
      @in_bag(bag) == max(
        (old self).in_bag(bag),
        if any done in faults[..index] { done.bag == bag } { listed_in(faults, bag) } else { 0 },
      )
    }

    @by_bag[fault.bag] = max(@in_bag(fault.bag), units_in(faults, fault.bag))
  }
}

// ## The claims' terms

pub spec fn must_have_lost(
  step: Step,
  before: [Packed],
  left: [Packed],
  listed: MostListed,
  good: Int,
) -> Int {
  faults = bags_at(before, step).sum(bag => listed.in_bag(bag))
  max(min(left_at(left, step), load_at(before, step) - faults) - good, 0)
}

// What a step's bags held, less what has already been found missing.
pub spec fn load_at(all: [Packed], step: Step) -> Int {
  theirs = all.filter(packed => packed.bag.step_of_loss() == step)
  theirs.sum(packed => packed.pick.quantity - packed.made_good) + total_faulty(theirs)
}

// The number of each of a step's bags, once.
pub spec fn bags_at(all: [Packed], step: Step) -> [Int] {
  Set.of(all.filter(packed => packed.bag.step_of_loss() == step).map(packed => packed.bag.number))
    .keys()
}
