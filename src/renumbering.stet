// Closes the gaps in an amended application's claim numbers.

pub module

import ./claims { Claim, ClaimNumber, ClaimSet, Refusal, is_first_fault, is_sound }
import ./revisions { Outcome, claims_left, listed }

// Makes the claims that are left 1, 2, 3 and so on. They're checked first, so that a refusal names
// the numbers that the attorney wrote.
internal fn renumbered(outcomes: [Outcome]) -> List<Outcome> fails Refusal {
  claim succeeds == is_sound(listed(outcomes))
  claim if succeeds {
    are_outcomes_renumbered(result, outcomes) and is_sound(listed(result))
  }

  claim if fails refusal { is_first_fault(refusal, listed(outcomes)) }

  left = ClaimSet(claims_left(outcomes))
  moved = outcomes.map(outcome => Outcome {
    ..outcome,
    becomes: outcome.becomes.map(each => with_final_numbers(each, left)),
  })

  proof listed_in_step(moved, outcomes, (now, was) => has_final_numbers(now, was, listed(outcomes)))
  proof renumbered_claims_are_sound(listed(moved), listed(outcomes))
  moved
}

fn with_final_numbers(written: Claim, left: ClaimSet) -> Claim {
  Claim {
    number: final_number(written.number, left),
    refers_to: written.refers_to.map(target => Int(final_number(target, left))),
  }
}

fn final_number(number: Int, left: ClaimSet) -> ClaimNumber {
  claim result <= left.numbers.size and left.numbers[result - 1] == number

  at = left.position(number) else panic("the claims left refer only to one another")
  at + 1
}

// The rest doesn't run. It says what a right renumbering is, and helps to prove `renumbered`.

// Whether `after` differs from `before` only in that the claims that stay are renumbered.
pub spec fn are_outcomes_renumbered(after: [Outcome], before: [Outcome]) -> Bool {
  after.size == before.size
    and (every at in 0..after.size {
      after[at].number == before[at].number
        and after[at].change == before[at].change
        and (after[at].becomes is none) == (before[at].becomes is none)
    })
    and are_claims_renumbered(listed(after), listed(before))
}

// Whether `after` is `before` with the numbers 1, 2, 3 and so on, and each reference still to the
// same claim.
pub spec fn are_claims_renumbered(after: [Claim], before: [Claim]) -> Bool {
  after.size == before.size and every at in 0..after.size {
    after[at].number == at + 1
      and do_references_follow(after[at].refers_to, before[at].refers_to, before)
  }
}

// Whether `now` is the one claim `was`, with its own number and each of its references replaced by
// that claim's place in `before`, counting from 1.
spec fn has_final_numbers(now: Claim, was: Claim, before: [Claim]) -> Bool {
  1 <= now.number <= before.size
    and before[now.number - 1].number == was.number
    and do_references_follow(now.refers_to, was.refers_to, before)
}

spec fn do_references_follow(now: [Int], was: [Int], before: [Claim]) -> Bool {
  now.size == was.size and every i in 0..now.size {
    1 <= now[i] <= before.size and before[now[i] - 1].number == was[i]
  }
}

proof fn renumbered_claims_are_sound(after: [Claim], before: [Claim]) {
  require is_sound(before), are_claims_renumbered(after, before)
  claim is_sound(after)

  prove every at in 0..after.size {
    every target in after[at].refers_to { 1 <= target <= at and after[target - 1].number == target }
  }
}

// What's true of each claim that stays, outcome by outcome, is true of the two lists item by item.
proof fn listed_in_step(after: [Outcome], before: [Outcome], agree: fn(Claim, Claim) -> Bool) {
  require after.size == before.size
  require every at in 0..after.size {
    match before[at].becomes {
      some(was) => after[at].becomes is some(now) and agree(now, was)
      none => after[at].becomes is none
    }
  }

  claim listed(after).size == listed(before).size
  claim every at in 0..listed(after).size { agree(listed(after)[at], listed(before)[at]) }

  if after.size > 0 {
    listed_in_step(after[..after.size - 1], before[..after.size - 1], agree)
  }
}
