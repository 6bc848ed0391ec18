import random
import ./bags { Bag, Reason, Seal }
import ./faults { FaultReason, Listed, Refusal, locate }
import ./pricing { BagNumber, Pick }
import ./samples { loose }

const reasons: [FaultReason; 3] = [:damaged, :spoiled, :wrong]

// One product's records in a settled order.
data Delivery {
  picks: List<Pick>,
  bags: List<Bag>,
  lost: List<Loss> = [],
  listed: MostListed = MostListed {},
}

fn Delivery.packed(self) -> List<Packed> { losses.match_records(@picks, @bags, @lost) }

fn Delivery.owed(self, received: Size, faults: [Fault]) -> List<Loss> {
  find_owed(@packed(), received, faults, @listed)
}

// Records a complaint, and returns the losses that it added.
fn Delivery.complain(edit self, received: Size, faults: [Fault]) -> List<Loss> {
  found = @owed(received, faults)
  @lost.extend(found)
  @listed.add(faults)
  found
}

// Up to five small picks in three bags. Some weight is free, and some bags aren't handed over.
fn draw_delivery(edit rng: random.Rng) -> Delivery {
  var delivery = Delivery { picks: [], bags: [] }
  for number in 1..=3 {
    collected: Seal = if rng.below(4) == 0 { :opened } else { :sealed }
    delivered: Seal? = if rng.below(6) == 0 { none } else { Seal.all[rng.below(2)] }
    delivery.bags.push(Bag { number, collected, delivered })
  }

  for number in 0..=rng.below(5) {
    quantity = 1 + rng.below(6)
    free_weight = if rng.below(4) == 0 { rng.below(quantity + 1) } else { 0 }
    delivery.picks.push(Pick {
      line: 1,
      number,
      bag: 1 + rng.below(3),
      product: loose(1, 1000),
      quantity,
      amount: quantity,
      charge_cents: if free_weight == quantity { 0 } else { rng.below(1000) },
      free_weight,
    })
  }

  delivery.lost = losses.undelivered(delivery.packed(), is_closed_by_agent: false)
  delivery
}

fn draw_faults(edit rng: random.Rng) -> List<Listed> {
  var listed = List<Listed>()
  for _ in 0..rng.below(4) {
    bag: BagNumber? = if rng.below(8) == 0 { none } else { 1 + rng.below(3) }
    listed.push(Listed { reason: reasons[rng.below(3)], quantity: 1 + rng.below(3), bag })
  }

  listed
}

// ## A slow model, which follows the rules in NOTES.md one unit at a time

data Outcome { reason: Reason, step: Step, is_named: Bool }
data Unit { pick: Int, index: Int, bag: Bag, is_charged: Bool, made_good: Reason? }

fn Unit.is_left(self) -> Bool { @is_charged and @made_good is none }
fn Unit.was_faulty(self) -> Bool { @made_good is some(:damaged | :spoiled | :wrong) }

data Model {
  units: List<Unit> = [],
  accepted: List<List<Listed>> = [],  // each complaint's faults
  taken: List<(Int, Int, Outcome)> = [],
}

fn Model.new(delivery: Delivery) -> Model {
  var model = Model {}
  for pick in delivery.picks {
    bag = delivery.bags[pick.bag - 1]
    made_good: Reason? = if bag.delivered is none { :missing } else { none }
    for index in 0..pick.quantity {
      is_charged = index < pick.quantity - pick.free_weight
      model.units.push(Unit { pick: pick.number, index, bag, is_charged, made_good })
    }
  }

  model
}

fn Model.handed_over(self) -> List<Int> {
  @units.filter(unit => unit.bag.delivered is not none).map(unit => unit.bag.number)
}

fn Model.bag_of(self, fault: Listed) -> Int? {
  if fault.bag is some(given) { Int(given) } else { @handed_over().min() }
}

// Every refusal that applies.
fn Model.refusals(self, received: Int, listed: [Listed]) -> List<Refusal> {
  var found = List<Refusal>()
  if listed.sum(fault => Int(fault.quantity)) > received { found.push(:more_than_received) }
  for fault in listed {
    beside = listed.filter(other => @bag_of(other) == @bag_of(fault))
    held = @handed_over().count(bag => bag == @bag_of(fault))
    if fault.bag is none and Set.of(@handed_over()).size > 1 { found.push(:which_bag) }
    if beside.count(other => other.reason == fault.reason) > 1 { found.push(:repeated_fault) }
    if beside.sum(other => Int(other.quantity)) > held { found.push(:not_in_bag) }
  }

  found
}

fn Model.next_missing(self) -> Int {
  for step in Step.all {
    if @units.find_where(unit => unit.is_left() and unit.bag.step_of_loss() == step) is some(at) {
      return at
    }
  }

  panic("no more is owed than is left")
}

fn Model.make_good(edit self, at: Int, reason: Reason, is_named: Bool) {
  step: Step = match reason {
    :spoiled => :picking
    :wrong => :packing
    :damaged | :missing => @units[at].bag.step_of_loss()
  }

  @units[at].made_good = reason
  @taken.push((@units[at].pick, @units[at].index, Outcome { reason, step, is_named }))
}

fn Model.complain(edit self, received: Int, listed: [Listed]) {
  @taken.clear()
  @accepted.push(listed)
  before = @units
  (total, already) =
    (listed.sum(fault => Int(fault.quantity)), before.count(unit => unit.was_faulty()))
  good = max(received - max(total, already), 0)
  for fault in listed {
    bag = @bag_of(fault)
    same = before.count(unit => unit.bag.number == bag and unit.made_good == fault.reason)
    for _ in same..fault.quantity {
      if @taken.size >= total - already or @units.count(unit => unit.is_left()) <= good { break }
      own = @units.find_where(unit => unit.is_left() and unit.bag.number == bag)
      @make_good(own else @next_missing(), fault.reason, is_named: own is not none)
    }
  }

  while @units.count(unit => unit.is_left()) > good {
    at = @next_missing()
    step = @units[at].bag.step_of_loss()
    here = @units.count(unit => unit.is_left() and unit.bag.step_of_loss() == step)
    @make_good(at, :missing, is_named: here > good and @is_under_limit(step, good))
  }
}

// Whether the step's party can be named for one more missing unit.
fn Model.is_under_limit(self, step: Step, good: Int) -> Bool {
  theirs = @units.filter(unit => unit.bag.step_of_loss() == step)
  var may_have_arrived = good
  for bag in Set.of(theirs.map(unit => unit.bag.number)) {
    totals = @accepted.map(listed => {
      listed.filter(fault => @bag_of(fault) == bag).sum(fault => Int(fault.quantity))
    })

    may_have_arrived += totals.max() else 0
  }

  theirs.size - may_have_arrived > theirs.count(unit => unit.made_good == :missing)
}

test "complaints are refused, and their units taken and blamed, as in a slow model" (seed: u64) {
  var rng = random.new(seed)
  for _ in 0..20 {
    var delivery = draw_delivery(edit rng), model = Model(delivery)
    for round in 0..12 {
      received = max(model.handed_over().size + 1 - rng.below(round + 2), 0)
      listed = draw_faults(edit rng)
      faults = locate(delivery.packed(), received, listed) catch refusal {
        expect model.refusals(received, listed).has(refusal)
        continue
      }

      expect model.refusals(received, listed) == []
      var taken = List<(Int, Int, Outcome)>()
      for loss in delivery.complain(received, faults) {
        outcome = Outcome { reason: loss.reason, step: loss.step, is_named: loss.is_certain }
        for index in 0..loss.units { taken.push((loss.pick, loss.units_before + index, outcome)) }
      }

      model.complain(received, listed)
      expect taken == model.taken
    }
  }
}

// ## Harms

test "no earlier complaint gives more if it's repeated, and in the end each cent is given once" (
  seed: u64,
) {
  var rng = random.new(seed), delivery = draw_delivery(edit rng), made = List<(Size, List<Fault>)>()
  for received in reverse 0..=delivery.picks.sum(pick => Int(pick.quantity)) {
    faults = locate(delivery.packed(), received, draw_faults(edit rng)) catch _ { [] }
    _ = delivery.complain(received, faults)

    renamed = faults.map(fault => Fault { ..fault, reason: reasons[Int(fault.reason) % 3] })
    made.append([(received, faults), (received, renamed)])
    for (count, again) in made { expect delivery.owed(count, again) == [] }
  }

  for pick in delivery.picks {
    expect delivery.lost.filter(loss => loss.pick == pick.number).sum(loss => loss.cents)
      == pick.charge_cents
  }
}

// Here the test knows what really became of each unit, and the customer finds that out bit by bit.
test "nobody is named for more faults than they caused, or for more units than they lost" (
  seed: u64,
) {
  var rng = random.new(seed)
  for _ in 0..20 {
    var delivery = draw_delivery(edit rng)
    var units = Model(delivery).units.filter(unit => unit.bag.delivered is not none)
    rng.shuffle(edit units)

    var received = units.size
    var seen = Map<(FaultReason, Int), Int>()
    var unnamed = Map<(Reason, Step), Int>()
    for unit in units {
      if reasons.get(rng.below(5)) is some(reason) {
        seen.increment((reason, unit.bag.number))
        unnamed.increment((reason, unit.bag.step_for(reason)))
      } else {
        received -= 1
        unnamed.increment((:missing, unit.bag.step_of_loss()))
      }

      if rng.below(2) == 0 { continue }
      faults = seen.map((key, quantity) => Fault { reason: key.0, quantity, bag: key.1 })
      for loss in delivery.complain(received, faults) {
        if loss.is_certain {
          unnamed.get_or_insert((loss.reason, loss.step), 0) -= loss.units
        }
      }

      expect unnamed.filter((_, count) => count < 0).is_empty()
    }
  }
}

// A delivery as its customer unpacks it, and how many more units each step could be named for.
data Unpacking {
  delivery: Delivery,
  unseen: List<Int>,  // each unit's bag
  received: Int,
  faults: Map<(FaultReason, Int), Int> = Map(),
  unnamed: Map<Step, Int> = Map(),
}

// The customer finds that one more unit is missing or faulty, and complains. This tries each way
// that can go, to the last unit.
fn Unpacking.go_on(self) {
  for index, number in @unseen {
    if @unseen[..index].has(number) { continue }
    for reason in [Reason.missing, :spoiled] {
      for lists_faults in [true, false] {
        var next = copy self
        _ = next.unseen.remove(index)
        if reason is :missing {
          next.received -= 1
          next.unnamed.increment(@delivery.bags[number - 1].step_of_loss())
        } else {
          next.faults.increment((reason, number))
        }

        next.complain(lists_faults)
        next.go_on()
      }
    }
  }
}

fn Unpacking.complain(edit self, lists_faults: Bool) {
  var faults = @faults.map((key, quantity) => Fault { reason: key.0, quantity, bag: key.1 })
  if not lists_faults { faults.clear() }
  for loss in @delivery.complain(@received, faults) {
    if loss.is_certain and loss.reason is :missing {
      @unnamed.get_or_insert(loss.step, 0) -= loss.units
    }
  }

  expect @unnamed.filter((_, count) => count < 0).keys() == []
}

test "nobody is named for more units than they lost, whichever complaints leave out the faults" {
  (larger, histories) =
    (each(1..=3), [(Seal.sealed, Seal.sealed), (:sealed, :opened), (:opened, :opened)])
  var delivery = Delivery { picks: [], bags: [] }
  for number in 1..=3 {
    (collected, delivered) = histories[each(0..3)]
    quantity = if number == larger { 2 } else { 1 }
    delivery.bags.push(Bag { number, collected, delivered })
    delivery.picks.push(Pick {
      line: 1,
      number,
      bag: number,
      product: loose(1, 1000),
      quantity,
      amount: quantity,
      charge_cents: 100,
    })
  }

  Unpacking { delivery, unseen: [1, 2, 3, larger], received: 4 }.go_on()
}
