// What it means for a revision to be right, and what follows from that. Nothing here runs.

part of revisions

spec fn has_number(claims: [Claim], number: Int) -> Bool {
  any each in claims { each.number == number }
}

// Whether a claim that's given with this number either replaces one or comes after them all.
spec fn may_be_given(number: Int, claims: [Claim]) -> Bool {
  has_number(claims, number) or every each in claims { each.number < number }
}

// Whether the edits fit the application, leaving aside the references in `given`.
pub spec fn do_edits_fit(claims: [Claim], cancel: [Int], given: [Claim]) -> Bool {
  is_in_order(given)
    and (every number in cancel { has_number(claims, number) and not has_number(given, number) })
    and every each in given { may_be_given(each.number, claims) }
}

pub spec fn Conflict.is_true_of(self, claims: [Claim], cancel: [Int], given: [Claim]) -> Bool {
  match self {
    :cancels_missing(number) => cancel.has(number) and not has_number(claims, number)
    :cancels_given(number) => cancel.has(number) and has_number(given, number)
    :reuses_number(number) => has_number(given, number) and not may_be_given(number, claims)
  }
}

spec fn has_gone(number: Int, outcomes: [Outcome]) -> Bool {
  any outcome in outcomes { outcome.number == number and outcome.becomes is none }
}

// Whether `outcome` is right for a claim that's neither cancelled nor replaced. It goes just when
// it had references and all of them have gone, and otherwise keeps just those that are left.
spec fn is_struck(outcome: Outcome, written: Claim, earlier: [Outcome]) -> Bool {
  falls = written.refers_to.size > 0
    and every target in written.refers_to { has_gone(target, earlier) }
  match outcome.becomes {
    none => falls and outcome.change is :fallen
    some(now) => not falls
      and is_rightly_kept_or_reworded(outcome.change, written, now)
      and (every target in now.refers_to {
        written.refers_to.has(target) and not has_gone(target, earlier)
      })
      and every target in written.refers_to {
        now.refers_to.has(target) or has_gone(target, earlier)
      }
  }
}

// Whether a claim that stays has its old number, and is marked as `kept` if it refers to the same
// set of claims as before, and otherwise as `reworded`.
spec fn is_rightly_kept_or_reworded(change: Change, before: Claim, after: Claim) -> Bool {
  is_same = (every target in before.refers_to { after.refers_to.has(target) })
    and every target in after.refers_to { before.refers_to.has(target) }
  after.number == before.number and if is_same { change is :kept } else { change is :reworded }
}

// Whether `outcome` is right for one of the application's claims, given those before it.
spec fn is_outcome_of(
  outcome: Outcome,
  written: Claim,
  cancel: [Int],
  given: [Claim],
  earlier: [Outcome],
) -> Bool {
  outcome.number == written.number
    and if has_number(given, written.number) {
      outcome.becomes is some(now)
        and given.has(now)
        and is_rightly_kept_or_reworded(outcome.change, written, now)
    } else if cancel.has(written.number) {
      outcome.change is :cancelled and outcome.becomes is none
    } else {
      is_struck(outcome, written, earlier)
    }
}

spec fn are_old_outcomes(
  outcomes: [Outcome],
  claims: [Claim],
  cancel: [Int],
  given: [Claim],
) -> Bool {
  outcomes.size == claims.size and every at in 0..claims.size {
    is_outcome_of(outcomes[at], claims[at], cancel, given, outcomes[..at])
  }
}

// Whether there's an outcome for just the claims in `given` that are new, in order.
spec fn are_new_outcomes(outcomes: [Outcome], claims: [Claim], given: [Claim]) -> Bool {
  (every outcome in outcomes {
    outcome.change is :new
      and outcome.becomes is some(now)
      and given.has(now)
      and now.number == outcome.number
      and every each in claims { each.number < now.number }
  })
    and (every each in given {
      has_number(claims, each.number) or any outcome in outcomes { outcome.becomes == each }
    })
    and every at in 1..outcomes.size { outcomes[at - 1].number < outcomes[at].number }
}

// Whether `outcomes` says what becomes of every claim, before any renumbering.
pub spec fn is_revision(
  outcomes: [Outcome],
  claims: [Claim],
  cancel: [Int],
  given: [Claim],
) -> Bool {
  outcomes.size >= claims.size
    and are_old_outcomes(outcomes[..claims.size], claims, cancel, given)
    and are_new_outcomes(outcomes[claims.size..], claims, given)
}

// The claims that `outcomes` lists as staying.
pub spec fn listed(outcomes: [Outcome]) -> [Claim] {
  outcomes.filter_map(outcome => outcome.becomes)
}

// Striking references never leaves a claim that would be refused, so only a given one can be.
pub proof fn only_given_claims_can_be_unsound(
  outcomes: [Outcome],
  claims: [Claim],
  cancel: [Int],
  given: [Claim],
) {
  require is_sound(claims), is_revision(outcomes, claims, cancel, given)
  claim is_in_order(listed(outcomes))
  claim every each in listed(outcomes) {
    given.has(each) or every target in each.refers_to {
      target < each.number and has_number(listed(outcomes), target)
    }
  }

  listed_in_order(outcomes)

  // A reference that's kept was to an earlier claim, and wasn't struck, so that claim stays.
  prove every at in 0..claims.size {
    if outcomes[at].becomes is some(now) and not given.has(now) {
      every target in now.refers_to {
        any earlier in 0..at {
          outcomes[earlier].becomes is some(parent) and parent.number == target
        }
      }
    }
  }

  prove every at in 0..outcomes.size {
    if outcomes[at].becomes is some(now) and not given.has(now) {
      at < claims.size and every target in now.refers_to {
        target < now.number and has_number(listed(outcomes), target)
      }
    }
  }
}

proof fn listed_in_order(outcomes: [Outcome]) {
  require every at in 1..outcomes.size { outcomes[at - 1].number < outcomes[at].number }
  require every outcome in outcomes {
    if outcome.becomes is some(now) { now.number == outcome.number }
  }

  claim is_in_order(listed(outcomes))
  claim every each in listed(outcomes) { each.number <= outcomes[outcomes.size - 1].number }

  if outcomes.size > 0 { listed_in_order(outcomes[..outcomes.size - 1]) }
}
