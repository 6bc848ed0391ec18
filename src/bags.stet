// What the rider saw of each bag, and what that says about anything that's missing from it.
import json { Json }
import sql { Row }

pub type Seal = sealed | opened
pub Seal is Json
pub Seal is Row

// Every bag is sealed when it's packed. A field is none if the bag didn't get that far.
pub data Bag { number: Int, collected: Seal?, delivered: Seal? }
pub Bag is Json { writes_null = true }
pub Bag is Row

pub type Party = picker | shop | rider | unknown
pub Party is Json

// Where goods dropped out, in the order that they pass through, and who had them there.
pub table Step | party: Party {
  picking      | :shop    // They weren't on the shelf, or had spoiled there.
  packing      | :picker  // They were recorded, but were left out, mixed up or badly packed.
  collection   | :shop    // The bag was opened or left behind before the rider had it.
  transit      | :rider   // The bag was opened or lost on the way.
}

pub Step is Json
pub Step is Row

// The step at which anything that's missing from this bag dropped out.
pub fn Bag.step_of_loss(self) -> Step {
  // A rider answers for a bag that they lost or opened, and never for one that they delivered
  // sealed.
  claim (result.party is :rider)
    == ((@collected is not none and @delivered is none)
      or (@collected == :sealed and @delivered == :opened))

  // A picker is blamed only if nobody else can have opened the bag.
  claim (result.party is :picker) == (@collected == :sealed and @delivered == :sealed)

  // The shop answers for the rest, as a bag that didn't reach the rider sealed.
  claim (result is :collection)
    == (@collected is none or (@collected == :opened and @delivered is not none))

  step_of(@collected, @delivered)
}

table step_of(collected: Seal?, delivered: Seal?) -> Step {
  some(:sealed) | some(:sealed) => :packing
  some(:sealed) | some(:opened) => :transit
  some(_)       | none          => :transit
  _             | _             => :collection
}

// Why a unit is made good. It's `wrong` if something else came in its place.
pub type Reason = missing | damaged | spoiled | wrong
pub Reason is Json
pub Reason is Row

// Goods should be packed to survive the ride, so damage goes by the seals, as a missing unit does.
pub fn Bag.step_for(self, reason: Reason) -> Step {
  // A rider is never blamed for spoiled or wrong goods, or for a bag that they delivered sealed.
  claim if result.party is :rider { reason is :missing | :damaged and @delivered != :sealed }

  match reason {
    :missing | :damaged => @step_of_loss()
    :spoiled => :picking
    :wrong => :packing
  }
}
