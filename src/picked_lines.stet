// A line beside what was picked for it, and whether the customer has agreed to that.
import json { Json }
import sql { Row }
import ./lines { Line, worth }
import ./pricing { Pick, charged, is_overpriced, picked }

pub type Answer = approved | declined
pub Answer is Json
pub Answer is Row

pub type Approval = not_needed | pending | approved | declined
pub Approval is Json

// `revision` counts the changes to `picks`, so that an answer is to the picks that the customer
// saw.
pub data PickedLine {
  line: Line,
  picks: List<Pick> = [],
  revision: Int = 0,
  answer: Answer? = none,
  declined_ids: List<Int> = [],  // products that the customer declined in earlier picks
}

pub fn PickedLine.picked_amount(self) -> Int { @picks.sum(pick => pick.amount) }
pub fn PickedLine.charge(self) -> Int { @picks.sum(pick => pick.charge_cents) }

pub fn PickedLine.amount_in(self, bags: Set<Int>) -> Int {
  @picks.filter(pick => bags.has(pick.bag)).sum(pick => pick.amount)
}

pub fn PickedLine.has_substitute(self) -> Bool {
  @picks.any(pick => pricing.is_substitute(@line, pick.product))
}

// A line that's short is compared with the price of as much as was picked. Otherwise half of the
// goods could be sold for the price of them all. Each pick is compared too, since a cheaper one
// that makes up for it may go missing.
fn PickedLine.costs_more(self) -> Bool {
  claim result == is_dearer(self)

  @charge() > @line.value_of(min(@picked_amount(), @line.amount))
    or @picks.any(pick => pick.charge_cents > @line.value_rounded_up(pick.amount))
}

pub fn PickedLine.approval(self) -> Approval {
  claim (result is :approved) == (is_substituted(self) and @answer == :approved)
  claim (result is :declined) == (is_substituted(self) and @answer == :declined)
  claim (result is :pending)
    == (is_substituted(self)
      and @answer is none
      and ((@line.substitution == :ask and has_other_substitute(self))
        or is_dearer(self)
        or repeats_declined(self)))

  if not @has_substitute() { return :not_needed }
  match @answer {
    some(:approved) => :approved
    some(:declined) => :declined
    none => if @needs_answer() { :pending } else { :not_needed }
  }
}

fn PickedLine.needs_answer(self) -> Bool {
  @picks.any(
    pick => pricing.is_substitute(@line, pick.product) and @line.policy_for(pick.product) is :ask
  )
    or @costs_more()
    or @picks.any(pick => @declined_ids.has(pick.product.id))
}

spec fn is_dearer(each: PickedLine) -> Bool {
  charged(each.picks) > worth(each.line, min(picked(each.picks), each.line.amount))
    or any pick in each.picks { is_overpriced(each.line, pick) }
}

pub spec fn repeats_declined(each: PickedLine) -> Bool {
  any pick in each.picks { each.declined_ids.has(pick.product.id) }
}

pub spec fn is_substituted(each: PickedLine) -> Bool {
  any pick in each.picks { pick.product.id != each.line.product_id }
}

// Something was picked that's neither the ordered product nor this line's backup.
pub spec fn has_other_substitute(each: PickedLine) -> Bool {
  any pick in each.picks {
    pick.product.id != each.line.product_id and pick.product.id != each.line.backup_product_id
  }
}

// Whether these are the goods and the charges that are recorded. Free weight is left out, since the
// customer isn't shown it, and a new shelf price can change it though the charge is the same.
fn PickedLine.has_same_picks(self, picks: [Pick]) -> Bool {
  claim result == are_same(@picks, picks)

  @picks.map(pick => Pick { ..pick, free_weight: 0 })
    == picks.map(pick => Pick { ..pick, free_weight: 0 })
}

// Returns whether the line changed.
pub fn PickedLine.replace_picks(edit self, picks: List<Pick>) -> Bool {
  claim result == not are_same(old @picks, picks)

  // The same picks keep their answer, and the free weight that was recorded.
  claim if not result { self == old self }

  // An answer never carries over to other goods, or to another price.
  claim if result {
    @picks == picks and @line == old @line and @answer is none and @revision > old @revision
  }

  // But a decline is remembered, whatever the line cost. None is ever forgotten.
  claim every id: Int {
    @declined_ids.has(id) == ((old @declined_ids).has(id) or (result and turns_down(old self, id)))
  }

  if @has_same_picks(picks) { return false }
  if @answer == :declined {
    for pick in @picks {
      if pricing.is_substitute(@line, pick.product) { @declined_ids.push_unique(pick.product.id) }
    }
  }

  @picks = picks
  @revision += 1
  @answer = none
  true
}

spec fn are_same(recorded: [Pick], picks: [Pick]) -> Bool {
  recorded.size == picks.size and every index, pick in picks { is_same(recorded[index], pick) }
}

spec fn is_same(a: Pick, b: Pick) -> Bool {
  (a.line, a.number, a.bag) == (b.line, b.number, b.bag)
    and a.product == b.product
    and (a.quantity, a.amount, a.charge_cents) == (b.quantity, b.amount, b.charge_cents)
}

spec fn turns_down(each: PickedLine, id: Int) -> Bool {
  each.answer == :declined
    and id != each.line.product_id
    and any pick in each.picks { pick.product.id == id }
}

pub type CantAnswer = picks_changed | no_substitute

pub fn PickedLine.give_answer(edit self, revision: Int, answer: Answer) {
  claim succeeds == (revision == old @revision and is_substituted(old self))
  claim if succeeds { self == PickedLine { ..old self, answer } } else { self == old self }

  if revision != @revision { fail CantAnswer.picks_changed }
  if not @has_substitute() { fail CantAnswer.no_substitute }
  @answer = answer
}
