// Proves that an amendment's total is a promise that's kept, and that renumbering doesn't change
// it.
// Both follow from one fact: a bill depends on how the claims refer to one another, and not on
// their numbers or on how the references are written. Nothing here is part of the built program.

import ../amendments { Amendment, Difference, amend }
import ../claims { Claim, ClaimNumber, ClaimSet, are_parents, is_sound }
import ../counting { Counted, value_at }
import ../fees { Application, Quote }
import ./refiling { same_bill }
import ../revisions { claims_left, is_renumbered, listed }

// Files the claims as the table lists them, with the amended pages, as an attorney would.
pub fn is_total_kept(original: Quote, amendment: Amendment) -> Bool {
  // They're never refused, and each line of their bill is the one that was shown.
  claim succeeds and result

  amended = amend(original, amendment) catch _ { return true }
  shown = amended.quote
  claims = claims_left(amended.outcomes).map(each => as_printed(each))

  // Sorting the references and dropping repeats leaves each claim with the same parents.
  proof spelling_is_ignored(shown.counted.claims, shown.application.claims, claims)
  proof checked_claims_are_sound(shown.counted.claims, claims)
  fresh = fees.quote(original.office, Application {
    ..original.application,
    claims,
    pages: shown.application.pages,
  })

  proof same_parents(
    shown.counted.claims, fresh.application.claims, fresh.counted.claims, fresh.application.claims,
  )
  proof same_figures(shown, fresh)
  fresh.bill == shown.bill
}

// The table gives a claim's references in order, and once each.
fn as_printed(written: Claim) -> Claim {
  claim result.number == written.number
  claim every target: Int {
    result.refers_to.has(target) == written.refers_to.has(target)
  }

  var refers_to = written.refers_to.sorted()
  refers_to.dedup()
  Claim { number: written.number, refers_to }
}

// Prices an amendment both with and without renumbering.
pub fn is_renumbering_free(original: Quote, amendment: Amendment) -> Bool {
  // Either both are refused or neither is, and then every count and amount is the same.
  claim result

  plain = amend(original, Amendment { ..amendment, renumber: false }) catch _ {
    _ = amend(original, Amendment { ..amendment, renumber: true }) catch _ { return true }
    return false
  }

  moved = amend(original, Amendment { ..amendment, renumber: true }) catch _ { return false }

  // Each claim refers to the same positions as before, and a count depends on nothing else.
  proof renumbering_keeps_links(moved.quote.application.claims, plain.quote.application.claims)
  proof same_parents(
    plain.quote.counted.claims, plain.quote.application.claims, moved.quote.counted.claims,
    moved.quote.application.claims,
  )
  proof same_figures(plain.quote, moved.quote)
  proof same_difference(plain.difference, moved.difference)
  moved.quote.counted.counts == plain.quote.counted.counts
    and moved.quote.tally == plain.quote.tally
    and moved.quote.bill == plain.quote.bill
    and moved.total_before == plain.total_before
    and moved.difference == plain.difference
}

proof fn same_difference(a: Difference, b: Difference) {
  claim match (a, b) {
    (:costs_more(x), :costs_more(y))
      | (:saves(x), :saves(y))
      | (:due_now(x), :due_now(y)) => if x.value() == y.value() { a == b }
    else => true
  }

  match (a, b) {
    (:costs_more(x), :costs_more(y))
      | (:saves(x), :saves(y))
      | (:due_now(x), :due_now(y)) => if x.value() == y.value() { x.cents.equals_by_value(y.cents) }
    else => {}
  }
}

proof fn checked_claims_are_sound(set: ClaimSet, claims: [Claim]) {
  require set.has_claims(claims)
  claim is_sound(claims)
}

// The order of a claim's references, and any repeats, make no difference to its parents.
proof fn spelling_is_ignored(set: ClaimSet, written: [Claim], printed: [Claim]) {
  require set.has_claims(written), printed.size == written.size
  require every at in 0..written.size { is_alike(printed[at], written[at]) }
  claim set.has_claims(printed)
}

spec fn is_alike(a: Claim, b: Claim) -> Bool {
  a.number == b.number
    and (every target in a.refers_to { b.refers_to.has(target) })
    and every target in b.refers_to { a.refers_to.has(target) }
}

// Whether the claims of both lists refer to those at the same positions.
spec fn has_same_links(a: [Claim], b: [Claim]) -> Bool {
  a.size == b.size and every at in 0..a.size {
    every other in 0..a.size {
      a[at].refers_to.has(a[other].number) == b[at].refers_to.has(b[other].number)
    }
  }
}

proof fn renumbering_keeps_links(after: [Claim], before: [Claim]) {
  require is_sound(before), is_renumbered(after, before)
  claim has_same_links(before, after)

  prove every j in 0..before.size {
    every i in 0..j { before[i].number < before[j].number }
  }
}

internal proof fn same_parents(a: ClaimSet, in_a: [Claim], b: ClaimSet, in_b: [Claim]) {
  require a.has_claims(in_a), b.has_claims(in_b), has_same_links(in_a, in_b)
  claim a.parents == b.parents

  prove every at in 0..in_a.size { a.parents[at] == b.parents[at] } by {
    parents_are_links(a.parents[at], in_a[at], a.numbers)
    parents_are_links(b.parents[at], in_b[at], b.numbers)
    prove every parent in a.parents[at] { b.parents[at].has(parent) }
    prove every parent in b.parents[at] { a.parents[at].has(parent) }
    same_members_sorted(a.parents[at], b.parents[at], (x, y) => x < y)
  }
}

proof fn parents_are_links(parents: [Size], written: Claim, numbers: [ClaimNumber]) {
  require are_parents(parents, written, numbers)
  require every at in 1..numbers.size { numbers[at - 1] < numbers[at] }
  claim every at in 0..numbers.size {
    written.refers_to.has(numbers[at]) == any parent in parents { parent == at }
  }
}

internal proof fn same_figures(a: Quote, b: Quote) {
  require a.office == b.office, a.counted.claims.parents == b.counted.claims.parents
  require a.application.pages.with_claims(a.tally.claims)
      == b.application.pages.with_claims(b.tally.claims),
    a.application.applicants == b.application.applicants,
    a.application.is_late == b.application.is_late
  claim a.counted.counts == b.counted.counts, a.tally == b.tally, a.bill == b.bill

  same_counts(a.counted, b.counted, a.counted.counts.size)
  prove a.counted.counts == b.counted.counts
  a.tally.chargeable.equals_by_value(b.tally.chargeable)
  same_bill(a.office, a.application, b.application, a.tally, a.bill, b.bill)
}

// The first `size` claims count the same, by induction on `size`.
proof fn same_counts(a: Counted, b: Counted, size: Int) {
  require a.method == b.method, a.claims.parents == b.claims.parents, 0 <= size <= a.counts.size
  claim a.counts[..size] == b.counts[..size]

  if size > 0 {
    same_counts(a, b, size - 1)
    a.counts[size - 1].equals_by_value(b.counts[size - 1])
  }
}
