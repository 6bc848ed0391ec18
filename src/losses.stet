// Goods that were packed and charged for, but didn't reach the customer.
//
// A *unit* is a package, or a gram of something that's weighed. A pick's units are made good in
// order, so a loss is a range of them, and the next loss begins where it ended.
import sql { Row }
import ./bags { Bag, Step }
import ./goods { Cents, Positive, share }
import ./pricing { Pick }

// A pick, its bag, and how many of its units have been refunded or redelivered.
pub data Packed { pick: Pick, bag: Bag, made_good: Int } where 0 <= made_good <= pick.quantity

pub data Loss { line: Int, pick: Int, units_before: Int, units: Positive, cents: Cents, step: Step }
pub Loss is Row

// The units that the customer is still paying for.
pub fn Packed.standing(self) -> Int { @pick.quantity - @made_good }

// Valuing the running count, and not each loss, means that no cent is lost to rounding.
fn Packed.lose(self, units: Positive) -> Loss {
  require units <= @standing()
  claim is_from(result, self) and result.units == units
  claim result.cents <= @pick.charge_cents - worth_of_first(@pick, @made_good)
  claim if units == @pick.quantity { result.cents == @pick.charge_cents }

  before = share(@pick.charge_cents, @made_good, @pick.quantity)
  after = share(@pick.charge_cents, @made_good + units, @pick.quantity)
  Loss {
    line: @pick.line,
    pick: @pick.number,
    units_before: @made_good,
    units,
    cents: after - before,
    step: @bag.step_of_loss(),
  }
}

spec fn worth_of_first(pick: Pick, units: Int) -> Int { pick.charge_cents * units / pick.quantity }

// The loss is of units that haven't been made good yet, at their share of the pick's charge. It
// isn't the rider's if the bag was delivered sealed.
spec fn is_from(loss: Loss, packed: Packed) -> Bool {
  loss.line == packed.pick.line
    and loss.pick == packed.pick.number
    and loss.units_before == packed.made_good
    and loss.units_before + loss.units <= packed.pick.quantity
    and loss.cents
      == worth_of_first(packed.pick, packed.made_good + loss.units)
        - worth_of_first(packed.pick, packed.made_good)
    and (loss.step != :transit or packed.bag.delivered != :sealed)
}

// Everything in the bags that weren't handed over. The records show that without a complaint.
pub fn undelivered(all: [Packed]) -> List<Loss> {
  require all.all(packed => packed.made_good == 0)
  claim every loss in result {
    any packed in all { is_from(loss, packed) and packed.bag.delivered is none }
  }

  claim result.sum(loss => loss.cents)
    == all.sum(packed => if packed.bag.delivered is none { packed.pick.charge_cents } else { 0 })

  var losses = List<Loss>()
  for packed in all {
    if packed.bag.delivered is none { losses.push(packed.lose(packed.pick.quantity)) }
  }

  losses
}
