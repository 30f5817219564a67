// What becomes of each claim when some are cancelled, replaced or added.

pub module

import ./claims { Claim, ClaimNumber, ClaimSet, Refusal, is_first_fault, is_in_order, is_sound }

pub type Change =
  | cancelled
  | fallen  // All the claims that it referred to have gone.
  | new
  | reworded  // It refers to a different set of claims.
  | kept

// What becomes of one claim, old or new.
pub data Outcome {
  number: ClaimNumber,  // before any renumbering
  change: Change,
  becomes: Claim?,  // the claim as it would be filed, or none if it goes
}

// An edit that doesn't fit the application, with the number of the claim at fault.
pub type Conflict = cancels_missing(Int) | cancels_given(Int) | reuses_number(Int)

pub Conflict is Shown {
  fn text(self) -> Text {
    match self {
      :cancels_missing(number) => "claim {number} is cancelled, but isn't in the application"
      :cancels_given(number) => "claim {number} is both cancelled and replaced"
      :reuses_number(number) =>
        "claim {number} is new, so its number must be above all of the application's"
    }
  }
}

spec fn has_number(claims: [Claim], number: Int) -> Bool {
  any each in claims { each.number == number }
}

// Whether a claim that's given with this number either replaces one or comes after them all.
spec fn may_be_given(number: Int, claims: [Claim]) -> Bool {
  has_number(claims, number) or every each in claims { each.number < number }
}

// Whether the edits fit the application, leaving aside the references in `given`.
pub spec fn do_edits_fit(claims: [Claim], cancel: [Int], given: [Claim]) -> Bool {
  is_in_order(given)
    and (every number in cancel { has_number(claims, number) and not has_number(given, number) })
    and every each in given { may_be_given(each.number, claims) }
}

pub spec fn Conflict.is_true_of(self, claims: [Claim], cancel: [Int], given: [Claim]) -> Bool {
  match self {
    :cancels_missing(number) => cancel.has(number) and not has_number(claims, number)
    :cancels_given(number) => cancel.has(number) and has_number(given, number)
    :reuses_number(number) => has_number(given, number) and not may_be_given(number, claims)
  }
}

spec fn has_gone(number: Int, outcomes: [Outcome]) -> Bool {
  any outcome in outcomes { outcome.number == number and outcome.becomes is none }
}

// Whether `outcome` is right for a claim that's neither cancelled nor replaced. It goes just when
// it had references and all of them have gone, and otherwise keeps just those that are left.
spec fn is_struck(outcome: Outcome, written: Claim, earlier: [Outcome]) -> Bool {
  falls = written.refers_to.size > 0
    and every target in written.refers_to { has_gone(target, earlier) }
  match outcome.becomes {
    none => falls and outcome.change is :fallen
    some(now) => not falls
      and is_rightly_kept_or_reworded(outcome.change, written, now)
      and (every target in now.refers_to {
        written.refers_to.has(target) and not has_gone(target, earlier)
      })
      and every target in written.refers_to {
        now.refers_to.has(target) or has_gone(target, earlier)
      }
  }
}

// Whether a claim that stays has its old number, and is marked as `kept` if it refers to the same
// set of claims as before, and otherwise as `reworded`.
spec fn is_rightly_kept_or_reworded(change: Change, before: Claim, after: Claim) -> Bool {
  is_same = (every target in before.refers_to { after.refers_to.has(target) })
    and every target in after.refers_to { before.refers_to.has(target) }
  after.number == before.number and if is_same { change is :kept } else { change is :reworded }
}

// Whether `outcome` is right for one of the application's claims, given those before it.
spec fn is_outcome_of(
  outcome: Outcome,
  written: Claim,
  cancel: [Int],
  given: [Claim],
  earlier: [Outcome],
) -> Bool {
  outcome.number == written.number
    and if has_number(given, written.number) {
      outcome.becomes is some(now)
        and given.has(now)
        and is_rightly_kept_or_reworded(outcome.change, written, now)
    } else if cancel.has(written.number) {
      outcome.change is :cancelled and outcome.becomes is none
    } else {
      is_struck(outcome, written, earlier)
    }
}

spec fn are_old_outcomes(
  outcomes: [Outcome],
  claims: [Claim],
  cancel: [Int],
  given: [Claim],
) -> Bool {
  outcomes.size == claims.size and every at in 0..claims.size {
    is_outcome_of(outcomes[at], claims[at], cancel, given, outcomes[..at])
  }
}

// Whether there's an outcome for just the claims in `given` that are new, in order.
spec fn are_new_outcomes(outcomes: [Outcome], claims: [Claim], given: [Claim]) -> Bool {
  (every outcome in outcomes {
    outcome.change is :new
      and outcome.becomes is some(now)
      and given.has(now)
      and now.number == outcome.number
      and every each in claims { each.number < now.number }
  })
    and (every each in given {
      has_number(claims, each.number) or any outcome in outcomes { outcome.becomes == each }
    })
    and every at in 1..outcomes.size { outcomes[at - 1].number < outcomes[at].number }
}

// Whether `outcomes` says what becomes of every claim, before any renumbering.
pub spec fn is_revision(
  outcomes: [Outcome],
  claims: [Claim],
  cancel: [Int],
  given: [Claim],
) -> Bool {
  outcomes.size >= claims.size
    and are_old_outcomes(outcomes[..claims.size], claims, cancel, given)
    and are_new_outcomes(outcomes[claims.size..], claims, given)
}

// Returns an outcome for each of `claims`, and then for each new one in `given`. The references in
// `given` aren't checked, since that takes the whole set that's left.
internal fn revise(claims: [Claim], cancel: [Int], given: [Claim]) -> List<Outcome>
    fails Refusal | Conflict {
  proved require is_in_order(claims)
  claim succeeds == do_edits_fit(claims, cancel, given)
  claim if succeeds { is_revision(result, claims, cancel, given) }
  claim if fails Conflict(conflict) { conflict.is_true_of(claims, cancel, given) }
  claim if fails Refusal(refusal) { not is_in_order(given) and is_first_fault(refusal, given) }

  check_edits(claims, cancel, given)
  old_outcomes(claims, cancel, given) + new_outcomes(claims, given)
}

fn old_outcomes(claims: [Claim], cancel: [Int], given: [Claim]) -> List<Outcome> {
  proved require is_in_order(given)
  claim are_old_outcomes(result, claims, cancel, given)

  cancelled = Set.of(cancel)
  var outcomes = List<Outcome>(), gone = Set<Int>()
  for done, each in claims {
    invariant are_old_outcomes(outcomes, claims[..done], cancel, given)
    invariant every number: Int { gone.has(number) == has_gone(number, outcomes) }

    outcome = if find_claim(given, each.number) is some(replacement) {
      staying(each, replacement)
    } else if cancelled.has(each.number) {
      Outcome { number: each.number, change: :cancelled, becomes: none }
    } else {
      struck(each, gone)
    }

    prove is_outcome_of(outcome, each, cancel, given, outcomes)
    if outcome.becomes is none { gone.add(each.number) }
    outcomes.push(outcome)
  }

  outcomes
}

fn new_outcomes(claims: [Claim], given: [Claim]) -> List<Outcome> {
  proved require is_in_order(claims), is_in_order(given)
  proved require every each in given { may_be_given(each.number, claims) }
  claim are_new_outcomes(result, claims, given)

  var outcomes = List<Outcome>()
  for done, each in given {
    invariant are_new_outcomes(outcomes, claims, given[..done])

    if is_above_all(each.number, claims) {
      outcomes.push(Outcome { number: each.number, change: :new, becomes: each })
    }
  }

  outcomes
}

fn check_edits(claims: [Claim], cancel: [Int], given: [Claim]) fails Refusal | Conflict {
  proved require is_in_order(claims)
  claim succeeds == do_edits_fit(claims, cancel, given)
  claim if fails Conflict(conflict) { conflict.is_true_of(claims, cancel, given) }
  claim if fails Refusal(refusal) { not is_in_order(given) and is_first_fault(refusal, given) }

  for at in 1..given.size {
    if given[at].number <= given[at - 1].number {
      fail Refusal { number: given[at].number, fault: :out_of_order }
    }
  }

  for number in cancel {
    if find_claim(claims, number) is none { fail Conflict.cancels_missing(number) }
    if find_claim(given, number) is not none { fail Conflict.cancels_given(number) }
  }

  for each in given {
    if find_claim(claims, each.number) is none and not is_above_all(each.number, claims) {
      fail Conflict.reuses_number(each.number)
    }
  }
}

fn find_claim(claims: [Claim], number: Int) -> read Claim? {
  proved require is_in_order(claims)
  claim (result is not none) == has_number(claims, number)
  claim if result is some(found) { found.number == number and claims.has(found) }

  at = claims.partition_point(each => each.number < number)
  if at < claims.size and claims[at].number == number { claims[at] } else { none }
}

fn is_above_all(number: Int, claims: [Claim]) -> Bool {
  proved require is_in_order(claims)
  claim result == every each in claims { each.number < number }

  claims.is_empty() or number > claims[claims.size - 1].number
}

// Strikes the claims that have gone from a claim's references. It falls if that leaves it none.
fn struck(written: Claim, gone: Set<Int>) -> Outcome {
  refers_to = written.refers_to.filter(target => not gone.has(target))
  if refers_to.is_empty() and not written.refers_to.is_empty() {
    return Outcome { number: written.number, change: :fallen, becomes: none }
  }

  staying(written, Claim { number: written.number, refers_to })
}

fn staying(before: Claim, after: Claim) -> Outcome {
  proved require after.number == before.number
  claim result.number == before.number and result.becomes == after
  claim is_rightly_kept_or_reworded(result.change, before, after)

  is_same = Set.of(before.refers_to) == Set.of(after.refers_to)
  Outcome { number: before.number, change: if is_same { :kept } else { :reworded }, becomes: after }
}

// The claims that `outcomes` lists as staying.
pub spec fn listed(outcomes: [Outcome]) -> [Claim] {
  outcomes.filter_map(outcome => outcome.becomes)
}

internal fn claims_left(outcomes: [Outcome]) -> List<Claim> {
  claim result == listed(outcomes)

  outcomes.filter_map(outcome => outcome.becomes)
}

// Striking references never leaves a claim that would be refused, so only a given one can be.
pub proof fn only_given_claims_can_be_unsound(
  outcomes: [Outcome],
  claims: [Claim],
  cancel: [Int],
  given: [Claim],
) {
  require is_sound(claims), is_revision(outcomes, claims, cancel, given)
  claim is_in_order(listed(outcomes))
  claim every each in listed(outcomes) {
    given.has(each) or every target in each.refers_to {
      target < each.number and has_number(listed(outcomes), target)
    }
  }

  listed_in_order(outcomes)

  // A reference that's kept was to an earlier claim, and wasn't struck, so that claim stays.
  prove every at in 0..claims.size {
    if outcomes[at].becomes is some(now) and not given.has(now) {
      every target in now.refers_to {
        any earlier in 0..at {
          outcomes[earlier].becomes is some(parent) and parent.number == target
        }
      }
    }
  }

  prove every at in 0..outcomes.size {
    if outcomes[at].becomes is some(now) and not given.has(now) {
      at < claims.size and every target in now.refers_to {
        target < now.number and has_number(listed(outcomes), target)
      }
    }
  }
}

proof fn listed_in_order(outcomes: [Outcome]) {
  require every at in 1..outcomes.size { outcomes[at - 1].number < outcomes[at].number }
  require every outcome in outcomes {
    if outcome.becomes is some(now) { now.number == outcome.number }
  }

  claim is_in_order(listed(outcomes))
  claim every each in listed(outcomes) { each.number <= outcomes[outcomes.size - 1].number }

  if outcomes.size > 0 { listed_in_order(outcomes[..outcomes.size - 1]) }
}
