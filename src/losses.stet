// Goods that were packed and charged for, but didn't reach the customer, or were faulty.
//
// A *unit* is a package, or a gram of something that's weighed. A pick's units are made good in
// order, so a loss is a range of them, and the next loss begins where it ended. Its free weight
// comes last and is worth nothing, so a complaint doesn't count it.
import sql { Row }
import ./bags { Bag, Reason, Step }
import ./goods { Cents, Positive, share }
import ./pricing { Pick }

// A pick, its bag, and how many of its units have been refunded or redelivered.
pub data Packed { pick: Pick, bag: Bag, made_good: Int, faulty: Faulty = Faulty {} }
  where 0 <= made_good <= pick.quantity

// How many of those were for each fault. The rest were missing.
pub data Faulty { damaged: Size = 0, spoiled: Size = 0, wrong: Size = 0 }

pub fn Faulty.of(self, reason: Reason) -> Int {
  match reason {
    :missing => 0
    :damaged => @damaged
    :spoiled => @spoiled
    :wrong => @wrong
  }
}

pub fn Faulty.total(self) -> Int { @damaged + @spoiled + @wrong }

pub data Loss {
  line: Int,
  pick: Int,
  units_before: Int,
  units: Positive,
  cents: Cents,
  step: Step,
  // Whether the step's party is named. They aren't if these units may have been in a bag with
  // another history, are beyond the limit on blame, or were taken for a fault in another bag. Nor
  // is a rider, for a bag that an agent closed the order without.
  is_certain: Bool,
  reason: Reason = :missing,
  position: Int = 0,  // among its complaint's losses as they were taken, from 1, or else 0
}

pub Loss is Row

// Puts each of an order's picks beside its bag and what has been made good of it so far.
pub fn match_records(picks: [Pick], bags: [Bag], lost: [Loss]) -> List<Packed> {
  claim result.map(packed => packed.pick) == picks
  claim every packed in result {
    bags.has(packed.bag) and packed.bag.number == packed.pick.bag
  }

  claim every packed in result {
    packed.made_good == units_lost(lost, packed.pick.line, packed.pick.number)
  }

  claim every packed in result {
    packed.faulty.damaged == units_for(lost, packed.pick.line, packed.pick.number, :damaged)
      and packed.faulty.spoiled == units_for(lost, packed.pick.line, packed.pick.number, :spoiled)
      and packed.faulty.wrong == units_for(lost, packed.pick.line, packed.pick.number, :wrong)
  }

  by_number = Map.of(bags, bag => (bag.number, bag))
  var made_good = Map<(Int, Int), Int>(), by_reason = Map<(Int, Int, Reason), Size>()
  for index, loss in lost {
    invariant every key: (Int, Int) {
      (made_good.get(key) else 0) == units_lost(lost[..index], key.0, key.1)
    }

    invariant every key: (Int, Int, Reason) {
      (by_reason.get(key) else 0) == units_for(lost[..index], key.0, key.1, key.2)
    }

    made_good.get_or_insert((loss.line, loss.pick), 0) += loss.units
    by_reason.get_or_insert((loss.line, loss.pick, loss.reason), 0) += loss.units
  }

  picks.map(pick => Packed {
    pick,
    bag: by_number.get(pick.bag) else panic("packing adds each pick's bag"),
    made_good: made_good.get((pick.line, pick.number)) else 0,
    faulty: Faulty {
      damaged: by_reason.get((pick.line, pick.number, :damaged)) else 0,
      spoiled: by_reason.get((pick.line, pick.number, :spoiled)) else 0,
      wrong: by_reason.get((pick.line, pick.number, :wrong)) else 0,
    },
  })
}

pub spec fn units_lost(lost: [Loss], line: Int, pick: Int) -> Int {
  lost.sum(loss => if loss.line == line and loss.pick == pick { loss.units } else { 0 })
}

spec fn units_for(lost: [Loss], line: Int, pick: Int, reason: Reason) -> Int {
  lost.sum(loss => if loss.line == line and loss.pick == pick and loss.reason == reason {
    loss.units
  } else {
    0
  })
}

// The units that the customer is still paying for.
pub fn Packed.standing(self) -> Int { max(@pick.billed() - @made_good, 0) }

// Valuing the running count, and not each loss, means that no cent is lost to rounding.
pub fn Packed.lose(self, units: Positive, reason: Reason, is_certain: Bool) -> Loss {
  require units <= @pick.quantity - @made_good
  claim is_from(result, self) and result.units == units and result.is_certain == is_certain
  claim result.reason == reason
  claim result.cents <= @pick.charge_cents - worth_of_first(@pick, @made_good)
  claim if units == @pick.quantity { result.cents == @pick.charge_cents }

  before = value_of_first(@pick, @made_good)
  after = value_of_first(@pick, @made_good + units)
  Loss {
    line: @pick.line,
    pick: @pick.number,
    units_before: @made_good,
    units,
    cents: after - before,
    step: @bag.step_for(reason),
    is_certain,
    reason,
  }
}

// Two successive losses, leaving out either if it has no units. The certain one comes first.
fn Packed.lose_in_parts(self, certain: Int, doubtful: Int) -> List<Loss> {
  require certain >= 0, doubtful >= 0, certain + doubtful <= @standing()
  claim every loss in result { is_next_of(loss, self, result) }
  claim every loss in result {
    if loss.is_certain { certain > 0 } else { doubtful > 0 }
  }

  claim units_of(result) == certain + doubtful
  claim certain_at(result, @bag.step_of_loss()) == certain and has_certain_first(result)

  // They share no unit, and together they're worth just what one loss of them all would be.
  claim result.size <= 2 and if result is [first, second] { is_doubtful_rest(second, first) }
  claim result.sum(loss => loss.cents)
    == worth_of_first(@pick, @made_good + certain + doubtful) - worth_of_first(@pick, @made_good)

  var parts = List<Loss>()
  if certain > 0 { parts.push(@lose(certain, :missing, is_certain: true)) }
  if doubtful > 0 {
    rest = Packed { ..self, made_good: @made_good + certain }
    parts.push(rest.lose(doubtful, :missing, is_certain: false))
  }

  parts
}

fn value_of_first(pick: Pick, units: Int) -> Cents {
  require units >= 0
  claim result == worth_of_first(pick, units)

  if units < pick.billed() {
    share(pick.charge_cents, units, pick.billed())
  } else {
    pick.charge_cents
  }
}

spec fn worth_of_first(pick: Pick, units: Int) -> Int {
  billed = pick.quantity - pick.free_weight
  if billed == 0 { 0 } else { pick.charge_cents * min(units, billed) / billed }
}

// The loss is of units that haven't been made good yet, at their share of the pick's charge, and
// at the step for its reason and its own bag. It isn't the rider's if the bag was delivered sealed.
pub spec fn is_part_of(loss: Loss, packed: Packed) -> Bool {
  loss.line == packed.pick.line
    and loss.pick == packed.pick.number
    and loss.units_before >= packed.made_good
    and loss.units_before + loss.units <= packed.pick.quantity
    and loss.cents
      == worth_of_first(packed.pick, loss.units_before + loss.units)
        - worth_of_first(packed.pick, loss.units_before)
    and (loss.step != :transit or packed.bag.delivered != :sealed)
    and match loss.reason {
      :missing | :damaged => loss.step == packed.bag.step_of_loss()
      :spoiled => loss.step is :picking
      :wrong => loss.step is :packing
    }
}

// The loss begins where the pick's earlier losses ended.
spec fn is_from(loss: Loss, packed: Packed) -> Bool {
  is_part_of(loss, packed) and loss.units_before == packed.made_good
}

// The next units that the customer is still paying for are missing. If the loss is in doubt, those
// may come after a certain loss that was `found` with it.
spec fn is_next_of(loss: Loss, packed: Packed, found: [Loss]) -> Bool {
  is_part_of(loss, packed)
    and loss.reason is :missing
    and loss.units_before + loss.units <= packed.made_good + units_left(packed)
    and (is_from(loss, packed)
      or any first in found { is_from(first, packed) and is_doubtful_rest(loss, first) })
}

spec fn is_doubtful_rest(loss: Loss, first: Loss) -> Bool {
  first.is_certain and not loss.is_certain and loss.units_before == first.units_before + first.units
}

// Everything in the bags that weren't handed over. The records show that without a complaint.
//
// If an agent closed the order, nobody recorded what became of a bag that the rider had. It may
// have been delivered as it was collected.
pub fn undelivered(all: [Packed], is_closed_by_agent: Bool) -> List<Loss> {
  require all.all(packed => packed.made_good == 0)
  claim every loss in result {
    any packed in all { is_from(loss, packed) and packed.bag.delivered is none }
  }

  claim every loss in result { loss.reason is :missing }

  // Whatever its seal, a bag is lost in transit if it left the shop, and otherwise at collection.
  claim result.map(loss => loss.step)
    == all
      .filter(packed => packed.bag.delivered is none)
      .map(packed => if packed.bag.collected is none { Step.collection } else { Step.transit })

  // Each such pick is lost once and in full, even if it was free.
  claim result.map(loss => (loss.line, loss.pick, Int(loss.units), Int(loss.cents)))
    == all.filter(packed => packed.bag.delivered is none).map(packed => whole(packed.pick))

  claim every loss in result {
    loss.is_certain != (is_closed_by_agent and loss.step.party is :rider)
  }

  var losses = List<Loss>()
  for packed in all {
    if packed.bag.delivered is none {
      is_in_doubt = is_closed_by_agent and packed.bag.step_of_loss() is :transit
      losses.push(packed.lose(packed.pick.quantity, :missing, is_certain: not is_in_doubt))
    }
  }

  losses
}

spec fn whole(pick: Pick) -> (Int, Int, Int, Int) {
  (pick.line, pick.number, pick.quantity, pick.charge_cents)
}

// How many missing units each step's party is named for, as blame.stet counts them.
pub data Named { packing: Size, collection: Size, transit: Size }

pub spec fn Named.at(self, step: Step) -> Int {
  match step {
    :picking => 0
    :packing => @packing
    :collection => @collection
    :transit => @transit
  }
}

// Takes the picks of one product, and how many units of it the customer says that they received.
// Returns the units that are missing and haven't been made good already.
//
// A customer can't say which bag a missing unit should have been in. So it's taken from the sealed
// bags first, and from the bags that were opened on the way only when no other could have held it.
// At each step, the units that its party is `named` for come first, and the rest are in doubt.
pub fn find_missing(all: [Packed], received: Size, named: Named) -> List<Loss> {
  proved require every step: Step { named.at(step) <= max(left_at(all, step) - received, 0) }

  // Each is of units that the customer is still paying for.
  claim every loss in result {
    any packed in all { is_next_of(loss, packed, result) }
  }

  claim every key: (Int, Int) {
    units_lost(result, key.0, key.1) <= left_of(all, key.0, key.1)
  }

  // Afterward the customer pays for just what they have, so the same count again finds nothing.
  claim units_of(result) == max(all.sum(packed => units_left(packed)) - received, 0)

  // No more are put down to transit, named or not, than the bags that were opened on the way must
  // have lacked.
  claim result.sum(loss => if loss.step == :transit { loss.units } else { 0 })
    == max(left_at(all, :transit) - received, 0)

  // The rest are put down to the earliest step that could have lost them.
  claim units_at(result, :packing) == min(units_of(result), left_at(all, :packing))

  // Just the units that are `named` are certain, and they're the first to be taken at their step.
  claim every step: Step { certain_at(result, step) == named.at(step) }
  claim has_certain_first(result)

  in_transit = standing_at(all, :transit)
  after_packing = standing_at(all, :collection) + in_transit
  spec total = all.sum(packed => units_left(packed))
  prove total == left_at(all, :packing) + left_at(all, :collection) + left_at(all, :transit)
  prove left_at(all, :picking) == 0

  missing_at(all, :packing, received, after_packing, named.packing)
    + missing_at(all, :collection, received, in_transit, named.collection)
    + missing_at(all, :transit, received, 0, named.transit)
}

// The losses at one step, once `received` has been counted against the `later` steps' units.
fn missing_at(all: [Packed], step: Step, received: Size, later: Int, named: Size) -> List<Loss> {
  require later >= 0
  proved require named <= max(left_at(all, step) - received, 0)
  claim every loss in result {
    loss.step == step and any packed in all { is_next_of(loss, packed, result) }
  }

  claim every key: (Int, Int) {
    units_lost(result, key.0, key.1) <= left_of_at(all, key.0, key.1, step)
  }

  claim units_of(result) == max(left_at(all, step) - max(received - later, 0), 0)
  claim every other: Step {
    certain_at(result, other) == if other == step { named } else { 0 }
  }

  claim has_certain_first(result)

  missing = max(standing_at(all, step) - max(received - later, 0), 0)
  var losses = List<Loss>(), unplaced = missing, unplaced_certain = named
  for index, packed in all {
    invariant unplaced == max(missing - left_at(all[..index], step), 0)
    invariant units_of(losses) + unplaced == missing
    invariant every key: (Int, Int) {
      units_lost(losses, key.0, key.1) <= left_of_at(all[..index], key.0, key.1, step)
    }

    invariant 0 <= unplaced_certain <= unplaced
    invariant certain_at(losses, step) + unplaced_certain == named
    invariant every loss in losses { loss.is_certain or unplaced_certain == 0 }

    if packed.bag.step_of_loss() == step {
      units = min(unplaced, packed.standing())
      certain = min(unplaced_certain, units)
      losses.append(packed.lose_in_parts(certain, doubtful: units - certain))
      unplaced -= units
      unplaced_certain -= certain
    }
  }

  losses
}

pub fn standing_at(all: [Packed], step: Step) -> Int {
  claim result == left_at(all, step) and result >= 0

  all.sum(packed => if packed.bag.step_of_loss() == step { packed.standing() } else { 0 })
}

pub spec fn units_left(packed: Packed) -> Int {
  max(packed.pick.quantity - packed.pick.free_weight - packed.made_good, 0)
}

pub spec fn total_left(all: [Packed]) -> Int { all.sum(packed => units_left(packed)) }

pub spec fn total_faulty(all: [Packed]) -> Int {
  all.sum(packed => packed.faulty.damaged + packed.faulty.spoiled + packed.faulty.wrong)
}

pub spec fn units_of(losses: [Loss]) -> Int { losses.sum(loss => loss.units) }

pub spec fn left_at(all: [Packed], step: Step) -> Int {
  all.sum(packed => if packed.bag.step_of_loss() == step { units_left(packed) } else { 0 })
}

pub spec fn left_of(all: [Packed], line: Int, pick: Int) -> Int {
  all.sum(packed => if packed.pick.line == line and packed.pick.number == pick {
    units_left(packed)
  } else {
    0
  })
}

spec fn left_of_at(all: [Packed], line: Int, pick: Int, step: Step) -> Int {
  left_of(all.filter(packed => packed.bag.step_of_loss() == step), line, pick)
}

spec fn units_at(losses: [Loss], step: Step) -> Int {
  losses.sum(loss => if loss.step == step { loss.units } else { 0 })
}

pub spec fn certain_at(losses: [Loss], step: Step) -> Int {
  losses.sum(loss => if loss.step == step and loss.is_certain { loss.units } else { 0 })
}

spec fn has_certain_first(losses: [Loss]) -> Bool {
  every index, loss in losses {
    every earlier in losses[..index] {
      if loss.is_certain and earlier.step == loss.step { earlier.is_certain }
    }
  }
}
