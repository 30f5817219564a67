// Proves that an amendment's total is a promise that's kept, and that renumbering doesn't change
// it. Both follow from one fact: a bill depends on how the claims refer to one another, and not on
// their numbers or on how the references are written.

import ../amendments { Amendment, Difference, amend }
import ../claims { Claim, ClaimSet, is_sound }
import ../fees { Application, Quote }
import ../renumbering { are_claims_renumbered }
import ../revisions { claims_left, listed }
import ./bill_facts { has_same_links, links_decide_parents, parents_decide_figures }

// Files the claims as the table lists them, with the amended pages, as an attorney would.
pub fn is_total_kept(original: Quote, amendment: Amendment) -> Bool {
  // They're never refused, and each line of their bill is the one that was shown.
  claim succeeds and result

  amended = amend(original, amendment) catch _ { return true }
  shown = amended.quote
  claims = claims_left(amended.outcomes).map(each => as_printed(each))

  // Sorting the references and dropping repeats leaves each claim with the same parents.
  proof order_and_repeats_are_ignored(shown.counted.claims, shown.application.claims, claims)
  proof checked_claims_are_sound(shown.counted.claims, claims)
  fresh = fees.quote(original.office, Application {
    ..original.application,
    claims,
    pages: shown.application.pages,
  })

  proof links_decide_parents(
    shown.counted.claims, fresh.application.claims, fresh.counted.claims, fresh.application.claims,
  )
  proof parents_decide_figures(shown, fresh)
  fresh.bill == shown.bill
}

// The table gives a claim's references in order, and once each.
fn as_printed(written: Claim) -> Claim {
  claim result.number == written.number
  claim every target: Int {
    result.refers_to.has(target) == written.refers_to.has(target)
  }

  var refers_to = written.refers_to.sorted()
  refers_to.dedup()
  Claim { number: written.number, refers_to }
}

// Prices an amendment both with and without renumbering.
pub fn is_renumbering_free(original: Quote, amendment: Amendment) -> Bool {
  // Either both are refused or neither is, and then every count and amount is the same.
  claim result

  plain = amend(original, Amendment { ..amendment, renumber: false }) catch _ {
    _ = amend(original, Amendment { ..amendment, renumber: true }) catch _ { return true }
    return false
  }

  moved = amend(original, Amendment { ..amendment, renumber: true }) catch _ { return false }

  // Each claim refers to the same positions as before, and a count depends on nothing else.
  proof renumbering_keeps_links(moved.quote.application.claims, plain.quote.application.claims)
  proof links_decide_parents(
    plain.quote.counted.claims, plain.quote.application.claims, moved.quote.counted.claims,
    moved.quote.application.claims,
  )
  proof parents_decide_figures(plain.quote, moved.quote)
  proof same_difference(plain.difference, moved.difference)
  moved.quote.counted.counts == plain.quote.counted.counts
    and moved.quote.tally == plain.quote.tally
    and moved.quote.bill == plain.quote.bill
    and moved.total_before == plain.total_before
    and moved.difference == plain.difference
}

proof fn same_difference(a: Difference, b: Difference) {
  claim match (a, b) {
    (:costs_more(x), :costs_more(y))
      | (:saves(x), :saves(y))
      | (:due_now(x), :due_now(y)) => if x.value() == y.value() { a == b }
    else => true
  }

  match (a, b) {
    (:costs_more(x), :costs_more(y))
      | (:saves(x), :saves(y))
      | (:due_now(x), :due_now(y)) => if x.value() == y.value() { x.cents.equals_by_value(y.cents) }
    else => {}
  }
}

proof fn checked_claims_are_sound(set: ClaimSet, claims: [Claim]) {
  require set.has_claims(claims)
  claim is_sound(claims)
}

// The order of a claim's references, and any repeats, make no difference to its parents.
proof fn order_and_repeats_are_ignored(set: ClaimSet, written: [Claim], printed: [Claim]) {
  require set.has_claims(written), printed.size == written.size
  require every at in 0..written.size { is_alike(printed[at], written[at]) }
  claim set.has_claims(printed)
}

spec fn is_alike(a: Claim, b: Claim) -> Bool {
  a.number == b.number
    and (every target in a.refers_to { b.refers_to.has(target) })
    and every target in b.refers_to { a.refers_to.has(target) }
}

proof fn renumbering_keeps_links(after: [Claim], before: [Claim]) {
  require is_sound(before), are_claims_renumbered(after, before)
  claim has_same_links(before, after)

  prove every j in 0..before.size {
    every i in 0..j { before[i].number < before[j].number }
  }
}
