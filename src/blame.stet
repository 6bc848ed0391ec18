// The limit on how many missing units a party is named for.
import ./bags { Step }
import ./faults { Fault, listed_in, total_listed, units_in }
import ./losses { Excused, Packed, total_faulty }

// The most units of a product that any one complaint has listed as faulty in each bag. Those are
// known to have arrived, whatever a later complaint leaves out.
pub data MostListed { by_bag: Map<Int, Size> = Map() }

pub fn MostListed.add(edit self, faults: [Fault]) {
  claim every bag: Int {
    (@by_bag.get(bag) else 0) == max((old @by_bag).get(bag) else 0, listed_in(faults, bag))
  }

  for index, fault in faults {
    invariant every bag: Int {
      (@by_bag.get(bag) else 0) == max(
        (old @by_bag).get(bag) else 0,
        if any done in faults[..index] { done.bag == bag } { listed_in(faults, bag) } else { 0 },
      )
    }

    @by_bag[fault.bag] = max(@by_bag.get(fault.bag) else 0, units_in(faults, fault.bag))
  }
}

// How many of the units that are `left` in each step's bags can't be missing from them.
pub fn find_excused(
  all: [Packed],
  left: [Packed],
  faults: [Fault],
  earlier: MostListed,
) -> Excused {
  claim every step: Step {
    result.at(step) == max(
      losses.left_at(left, step) - load_at(all, step) + faults_at(all, faults, earlier, step),
      0,
    )
  }

  Excused {
    packing: excused_at(all, left, faults, earlier, :packing),
    collection: excused_at(all, left, faults, earlier, :collection),
    transit: excused_at(all, left, faults, earlier, :transit),
  }
}

fn excused_at(
  all: [Packed],
  left: [Packed],
  faults: [Fault],
  earlier: MostListed,
  step: Step,
) -> Size {
  max(losses.standing_at(left, step) - unexplained_at(all, faults, earlier, step), 0)
}

// The units in a step's bags that haven't been listed as faulty, or found missing before.
fn unexplained_at(all: [Packed], faults: [Fault], earlier: MostListed, step: Step) -> Int {
  claim result == load_at(all, step) - faults_at(all, faults, earlier, step)

  theirs = all.filter(packed => packed.bag.step_of_loss() == step)
  arrived = faults.filter(fault => theirs.any(packed => packed.bag.number == fault.bag))
  prove every fault in faults {
    theirs.any(packed => packed.bag.number == fault.bag) == is_at(all, fault.bag, step)
  }

  held = theirs.sum(packed => packed.pick.quantity - packed.made_good + packed.faulty.total())
  held - arrived.sum(fault => Int(fault.quantity)) - earlier.left_out(all, faults, step)
}

// How many more units were once listed in a step's bags than these faults have there.
fn MostListed.left_out(self, all: [Packed], faults: [Fault], step: Step) -> Int {
  claim result == left_out_at(all, faults, self, step)

  @by_bag.entry_list().sum(most => {
    if all.any(packed => packed.bag.number == most.key and packed.bag.step_of_loss() == step) {
      max(most.value - units_in(faults, most.key), 0)
    } else {
      0
    }
  })
}

// ## The claims' terms

// What a step's bags held, less what has already been found missing.
pub spec fn load_at(all: [Packed], step: Step) -> Int {
  theirs = all.filter(packed => packed.bag.step_of_loss() == step)
  theirs.sum(packed => packed.pick.quantity - packed.made_good) + total_faulty(theirs)
}

// What this complaint lists in a step's bags, and as many more in each as an earlier one did.
pub spec fn faults_at(all: [Packed], faults: [Fault], earlier: MostListed, step: Step) -> Int {
  total_listed(faults.filter(fault => is_at(all, fault.bag, step)))
    + left_out_at(all, faults, earlier, step)
}

spec fn left_out_at(all: [Packed], faults: [Fault], earlier: MostListed, step: Step) -> Int {
  earlier.by_bag.entry_list().sum(most => {
    if is_at(all, most.key, step) { max(most.value - listed_in(faults, most.key), 0) } else { 0 }
  })
}

spec fn is_at(all: [Packed], bag: Int, step: Step) -> Bool {
  any packed in all {
    packed.bag.number == bag and packed.bag.step_of_loss() == step
  }
}
