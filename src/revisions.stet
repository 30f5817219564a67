// What becomes of each claim when some are cancelled, replaced or added.

pub module

import ./claims { Claim, ClaimNumber, ClaimSet, Refusal }

pub type Change =
  | cancelled
  | fallen  // All the claims that it referred to have gone.
  | new
  | reworded  // It refers to a different set of claims.
  | kept

// What becomes of one claim, old or new.
pub data Outcome {
  number: ClaimNumber,  // before any renumbering
  change: Change,
  becomes: Claim?,  // the claim as it would be filed, or none if it goes
}

// An edit that doesn't fit the application, with the number of the claim at fault.
pub type Conflict = cancels_missing(Int) | cancels_given(Int) | reuses_number(Int)

pub Conflict is Shown {
  fn text(self) -> Text {
    match self {
      :cancels_missing(number) => "claim {number} is cancelled, but isn't in the application"
      :cancels_given(number) => "claim {number} is both cancelled and replaced"
      :reuses_number(number) =>
        "claim {number} is new, so its number must be above all of the application's"
    }
  }
}

// Returns an outcome for each of the sound `claims`, and then for each new one in `given`. The
// references in `given` aren't checked, since that takes the whole set that's left.
internal fn revise(claims: [Claim], cancel: [Int], given: [Claim]) -> List<Outcome>
    fails Refusal | Conflict {
  check_edits(claims, cancel, given)

  cancelled = Set.of(cancel)
  var outcomes = List<Outcome>(), gone = Set<Int>()
  for each in claims {
    outcome = if find_claim(given, each.number) is some(replacement) {
      staying(each, replacement)
    } else if cancelled.has(each.number) {
      Outcome { number: each.number, change: :cancelled, becomes: none }
    } else {
      struck(each, gone)
    }

    if outcome.becomes is none { gone.add(each.number) }
    outcomes.push(outcome)
  }

  for each in given {
    if is_above_all(each.number, claims) {
      outcomes.push(Outcome { number: each.number, change: :new, becomes: each })
    }
  }

  outcomes
}

fn check_edits(claims: [Claim], cancel: [Int], given: [Claim]) fails Refusal | Conflict {
  for at in 1..given.size {
    if given[at].number <= given[at - 1].number {
      fail Refusal { number: given[at].number, fault: :out_of_order }
    }
  }

  for number in cancel {
    if find_claim(claims, number) is none { fail Conflict.cancels_missing(number) }
    if find_claim(given, number) is not none { fail Conflict.cancels_given(number) }
  }

  for each in given {
    if find_claim(claims, each.number) is none and not is_above_all(each.number, claims) {
      fail Conflict.reuses_number(each.number)
    }
  }
}

// `claims` must be in rising order, here and in `is_above_all`.
fn find_claim(claims: [Claim], number: Int) -> read Claim? {
  at = claims.partition_point(each => each.number < number)
  if at < claims.size and claims[at].number == number { claims[at] } else { none }
}

fn is_above_all(number: Int, claims: [Claim]) -> Bool {
  claims.is_empty() or number > claims[claims.size - 1].number
}

// Strikes the claims that have gone from a claim's references. It falls if that leaves it none.
fn struck(written: Claim, gone: Set<Int>) -> Outcome {
  refers_to = written.refers_to.filter(target => not gone.has(target))
  if refers_to.is_empty() and not written.refers_to.is_empty() {
    return Outcome { number: written.number, change: :fallen, becomes: none }
  }

  staying(written, Claim { number: written.number, refers_to })
}

fn staying(before: Claim, after: Claim) -> Outcome {
  is_same = Set.of(before.refers_to) == Set.of(after.refers_to)
  Outcome { number: before.number, change: if is_same { :kept } else { :reworded }, becomes: after }
}

// The claims to file.
pub fn claims_left(outcomes: [Outcome]) -> List<Claim> {
  outcomes.filter_map(outcome => outcome.becomes)
}

// Makes the claims that are left 1, 2, 3 and so on. They're checked first, so that a refusal names
// the numbers that the attorney wrote.
internal fn renumbered(outcomes: [Outcome]) -> List<Outcome> fails Refusal {
  left = ClaimSet(claims_left(outcomes))
  outcomes.map(outcome => Outcome {
    ..outcome,
    becomes: outcome.becomes.map(each => with_final_numbers(each, left)),
  })
}

fn with_final_numbers(written: Claim, left: ClaimSet) -> Claim {
  Claim {
    number: final_number(written.number, left),
    refers_to: written.refers_to.map(target => Int(final_number(target, left))),
  }
}

fn final_number(number: Int, left: ClaimSet) -> ClaimNumber {
  at = left.position(number) else panic("the claims left refer only to one another")
  at + 1
}
