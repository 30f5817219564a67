// What becomes of each claim when some are cancelled, replaced or added. This file has the code
// that runs, and revision_specs.stet has the terms that its claims use.

pub module

part revision_specs

import ./claims { Claim, ClaimNumber, ClaimSet, Refusal, is_first_fault, is_in_order, is_sound }

pub type Change =
  | cancelled
  | fallen  // All the claims that it referred to have gone.
  | new
  | reworded  // It refers to a different set of claims.
  | kept

// What becomes of one claim, old or new.
pub data Outcome {
  number: ClaimNumber,  // before any renumbering
  change: Change,
  becomes: Claim?,  // the claim as it would be filed, or none if it goes
}

// An edit that doesn't fit the application, with the number of the claim at fault.
pub type Conflict = cancels_missing(Int) | cancels_given(Int) | reuses_number(Int)

pub Conflict is Shown {
  fn text(self) -> Text {
    match self {
      :cancels_missing(number) => "claim {number} is cancelled, but isn't in the application"
      :cancels_given(number) => "claim {number} is both cancelled and replaced"
      :reuses_number(number) =>
        "claim {number} is new, so its number must be above all of the application's"
    }
  }
}

// Returns an outcome for each of `claims`, and then for each new one in `given`. The references in
// `given` aren't checked, since that takes the whole set that's left.
internal fn revise(claims: [Claim], cancel: [Int], given: [Claim]) -> List<Outcome>
    fails Refusal | Conflict {
  proved require is_in_order(claims)
  claim succeeds == do_edits_fit(claims, cancel, given)
  claim if succeeds { is_revision(result, claims, cancel, given) }
  claim if fails Conflict(conflict) { conflict.is_true_of(claims, cancel, given) }
  claim if fails Refusal(refusal) { not is_in_order(given) and is_first_fault(refusal, given) }

  check_edits(claims, cancel, given)
  old_outcomes(claims, cancel, given) + new_outcomes(claims, given)
}

fn check_edits(claims: [Claim], cancel: [Int], given: [Claim]) fails Refusal | Conflict {
  proved require is_in_order(claims)
  claim succeeds == do_edits_fit(claims, cancel, given)
  claim if fails Conflict(conflict) { conflict.is_true_of(claims, cancel, given) }
  claim if fails Refusal(refusal) { not is_in_order(given) and is_first_fault(refusal, given) }

  for at in 1..given.size {
    if given[at].number <= given[at - 1].number {
      fail Refusal { number: given[at].number, fault: :out_of_order }
    }
  }

  for number in cancel {
    if find_claim(claims, number) is none { fail Conflict.cancels_missing(number) }
    if find_claim(given, number) is not none { fail Conflict.cancels_given(number) }
  }

  for each in given {
    if find_claim(claims, each.number) is none and not is_above_all(each.number, claims) {
      fail Conflict.reuses_number(each.number)
    }
  }
}

fn old_outcomes(claims: [Claim], cancel: [Int], given: [Claim]) -> List<Outcome> {
  proved require is_in_order(given)
  claim are_old_outcomes(result, claims, cancel, given)

  cancelled = Set.of(cancel)
  var outcomes = List<Outcome>(), gone = Set<Int>()
  for done, each in claims {
    invariant are_old_outcomes(outcomes, claims[..done], cancel, given)
    invariant every number: Int { gone.has(number) == has_gone(number, outcomes) }

    outcome = if find_claim(given, each.number) is some(replacement) {
      staying(each, replacement)
    } else if cancelled.has(each.number) {
      Outcome { number: each.number, change: :cancelled, becomes: none }
    } else {
      struck(each, gone)
    }

    prove is_outcome_of(outcome, each, cancel, given, outcomes)
    if outcome.becomes is none { gone.add(each.number) }
    outcomes.push(outcome)
  }

  outcomes
}

fn new_outcomes(claims: [Claim], given: [Claim]) -> List<Outcome> {
  proved require is_in_order(claims), is_in_order(given)
  proved require every each in given { may_be_given(each.number, claims) }
  claim are_new_outcomes(result, claims, given)

  var outcomes = List<Outcome>()
  for done, each in given {
    invariant are_new_outcomes(outcomes, claims, given[..done])

    if is_above_all(each.number, claims) {
      outcomes.push(Outcome { number: each.number, change: :new, becomes: each })
    }
  }

  outcomes
}

// Strikes the claims that have gone from a claim's references. It falls if that leaves it none.
fn struck(written: Claim, gone: Set<Int>) -> Outcome {
  refers_to = written.refers_to.filter(target => not gone.has(target))
  if refers_to.is_empty() and not written.refers_to.is_empty() {
    return Outcome { number: written.number, change: :fallen, becomes: none }
  }

  staying(written, Claim { number: written.number, refers_to })
}

fn staying(before: Claim, after: Claim) -> Outcome {
  proved require after.number == before.number
  claim result.number == before.number and result.becomes == after
  claim is_rightly_kept_or_reworded(result.change, before, after)

  is_same = Set.of(before.refers_to) == Set.of(after.refers_to)
  Outcome { number: before.number, change: if is_same { :kept } else { :reworded }, becomes: after }
}

fn find_claim(claims: [Claim], number: Int) -> read Claim? {
  proved require is_in_order(claims)
  claim (result is not none) == has_number(claims, number)
  claim if result is some(found) { found.number == number and claims.has(found) }

  at = claims.partition_point(each => each.number < number)
  if at < claims.size and claims[at].number == number { claims[at] } else { none }
}

fn is_above_all(number: Int, claims: [Claim]) -> Bool {
  proved require is_in_order(claims)
  claim result == every each in claims { each.number < number }

  claims.is_empty() or number > claims[claims.size - 1].number
}

internal fn claims_left(outcomes: [Outcome]) -> List<Claim> {
  claim result == listed(outcomes)

  outcomes.filter_map(outcome => outcome.becomes)
}
