// A line, beside what was picked for it.
import ./lines { Line }
import ./pricing { Pick }

pub data PickedLine { line: Line, picks: List<Pick> = [] }

pub fn PickedLine.picked_amount(self) -> Int { @picks.sum(pick => pick.amount) }
pub fn PickedLine.charge(self) -> Int { @picks.sum(pick => pick.charge_cents) }
