// The checks before the bags are sealed, and before they leave the shop. Nothing that was picked
// can change once they're sealed.
import ./lines { Line, worth }
import ./picked_lines { PickedLine, has_other_substitute, is_substituted, repeats_declined }
import ./pricing { BagNumber, Pick, charged, is_overpriced }
import ./substitutes { Exclusions, Screen, breaks }

pub type HoldReason = excluded | awaiting_approval | declined
pub data Hold { line: Int, reason: HoldReason }

fn is_excluded(line: Line, pick: Pick, screen: Screen) -> Bool {
  pricing.is_substitute(line, pick.product) and screen.rules_out(pick.product)
}

// Exclusions are tested again, since they or the catalog may have changed since the pick.
fn reason_to_hold(picked: PickedLine, screen: Screen) -> HoldReason? {
  claim if result is none { is_fair(picked) }
  claim (result is none)
    == (is_safe(picked, screen.exclusions) and picked.approval() is :not_needed | :approved)

  if picked.picks.any(pick => is_excluded(picked.line, pick, screen)) { return :excluded }

  match picked.approval() {
    :pending => :awaiting_approval
    :declined => :declined
    :not_needed | :approved => none
  }
}

// Returns the bags that are to be sealed, or fails with the first line that can't go.
pub fn pack(all: [PickedLine], exclusions: Exclusions) -> List<BagNumber> {
  claim if succeeds {
    every picked in all {
      is_safe(picked, exclusions) and is_fair(picked) and is_wanted(picked)
    }
  }

  // Whoever wants to be asked is sent no substitute but that line's backup, unless they approve.
  claim if succeeds {
    every picked in all {
      if picked.line.substitution is :ask and has_other_substitute(picked) {
        picked.answer == :approved
      }
    }
  }

  // An order that's safe and agreed is never held up.
  claim succeeds == every picked in all {
    is_safe(picked, exclusions) and picked.approval() is :not_needed | :approved
  }

  // A rider is given every bag that has something in it, and no other.
  claim if succeeds {
    every number: BagNumber {
      result.has(number) == any picked in all {
        any pick in picked.picks { pick.bag == number }
      }
    }
  }

  screen = Screen(exclusions)
  for picked in all {
    if reason_to_hold(picked, screen) is some(reason) {
      fail Hold { line: picked.line.number, reason }
    }
  }

  Set.of(all.flat_map(picked => picked.picks.map(pick => pick.bag))).keys().sorted()
}

// Returns one of these bags that has to stay at the shop, as a substitute in it is now excluded.
pub fn find_excluded_bag(
  all: [PickedLine],
  exclusions: Exclusions,
  bags: [BagNumber],
) -> BagNumber? {
  claim if result is some(bag) {
    bags.has(bag) and not is_safe_bag(all, exclusions, bag)
  } else {
    every bag in bags { is_safe_bag(all, exclusions, bag) }
  }

  screen = Screen(exclusions)
  for picked in all {
    for pick in picked.picks {
      if bags.has(pick.bag) and is_excluded(picked.line, pick, screen) { return pick.bag }
    }
  }

  none
}

// No substitute is one that the customer has excluded.
spec fn is_safe(picked: PickedLine, exclusions: Exclusions) -> Bool {
  every pick in picked.picks {
    pick.product.id == picked.line.product_id or not breaks(pick.product, exclusions)
  }
}

// The same of one bag, whichever lines its picks are on.
pub spec fn is_safe_bag(all: [PickedLine], exclusions: Exclusions, bag: Int) -> Bool {
  every picked in all {
    every pick in picked.picks {
      if pick.bag == bag and pick.product.id != picked.line.product_id {
        not breaks(pick.product, exclusions)
      }
    }
  }
}

// A substitute that the customer has declined, now or in earlier picks, only goes if they relent.
spec fn is_wanted(picked: PickedLine) -> Bool {
  not is_substituted(picked)
    or picked.answer == :approved
    or (picked.answer is none and not repeats_declined(picked))
}

// Unless that's approved, a line with a substitute costs no more than it did when it was ordered,
// and if it's short, no more than the same amount of the ordered product. Nor does any one pick,
// which may be all that arrives.
spec fn is_fair(picked: PickedLine) -> Bool {
  not is_substituted(picked)
    or picked.answer == :approved
    or (charged(picked.picks) <= worth(picked.line, picked.line.amount)
      and charged(picked.picks) <= worth(picked.line, pricing.picked(picked.picks))
      and every pick in picked.picks { not is_overpriced(picked.line, pick) })
}
