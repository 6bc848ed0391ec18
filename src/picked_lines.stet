// A line beside what was picked for it, and whether the customer has agreed to that.
import json { Json }
import sql { Row }
import ./lines { Line, worth }
import ./pricing { Pick, charged, picked }

pub type Answer = approved | declined
pub Answer is Json
pub Answer is Row

pub type Approval = not_needed | pending | approved | declined
pub Approval is Json

// `revision` counts the changes to `picks`, so that an answer is to the picks that the customer
// saw.
pub data PickedLine {
  line: Line,
  picks: List<Pick> = [],
  revision: Int = 0,
  answer: Answer? = none,
}

pub fn PickedLine.picked_amount(self) -> Int { @picks.sum(pick => pick.amount) }
pub fn PickedLine.charge(self) -> Int { @picks.sum(pick => pick.charge_cents) }

pub fn PickedLine.amount_in(self, bags: Set<Int>) -> Int {
  @picks.filter(pick => bags.has(pick.bag)).sum(pick => pick.amount)
}

pub fn PickedLine.has_substitute(self) -> Bool {
  @picks.any(pick => pricing.is_substitute(@line, pick.product))
}

// A line that's short is compared with the price of as much as was picked. Otherwise half of the
// goods could be sold for the price of them all.
fn PickedLine.costs_more(self) -> Bool {
  @charge() > @line.value_of(min(@picked_amount(), @line.amount))
}

pub fn PickedLine.approval(self) -> Approval {
  claim (result is :approved) == (is_substituted(self) and @answer == :approved)
  claim (result is :declined) == (is_substituted(self) and @answer == :declined)
  claim (result is :pending)
    == (is_substituted(self)
      and @answer is none
      and (@line.substitution == :ask
        or charged(@picks) > worth(@line, min(picked(@picks), @line.amount))))

  if not @has_substitute() { return :not_needed }
  match @answer {
    some(:approved) => :approved
    some(:declined) => :declined
    none => if @line.substitution is :ask or @costs_more() { :pending } else { :not_needed }
  }
}

pub spec fn is_substituted(each: PickedLine) -> Bool {
  any pick in each.picks { pick.product.id != each.line.product_id }
}

pub fn PickedLine.replace_picks(edit self, picks: List<Pick>) {
  claim @picks == picks and @line == old @line

  // An answer never carries over to other goods, or to another price.
  claim if picks != old @picks { @answer is none and @revision > old @revision }

  if picks == @picks { return }
  @picks = picks
  @revision += 1
  @answer = none
}

pub type CantAnswer = picks_changed | no_substitute

pub fn PickedLine.give_answer(edit self, revision: Int, answer: Answer) {
  claim succeeds == (revision == old @revision and is_substituted(old self))
  claim if succeeds { self == PickedLine { ..old self, answer } } else { self == old self }

  if revision != @revision { fail CantAnswer.picks_changed }
  if not @has_substitute() { fail CantAnswer.no_substitute }
  @answer = answer
}
