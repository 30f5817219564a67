// Facts about any bill, which the proofs of the promises share. How the claims refer to one another
// decides their parents. The parents decide the counts and the tally, and the tally decides the
// bill.

import ../claims { Claim, ClaimNumber, ClaimSet, are_parents }
import ../counting { Counted, Tally }
import ../fees { Application, Bill, Office, Quote }

// Whether the claims of both lists refer to those at the same positions.
internal spec fn has_same_links(a: [Claim], b: [Claim]) -> Bool {
  a.size == b.size and every at in 0..a.size {
    every other in 0..a.size {
      a[at].refers_to.has(a[other].number) == b[at].refers_to.has(b[other].number)
    }
  }
}

internal proof fn links_decide_parents(a: ClaimSet, in_a: [Claim], b: ClaimSet, in_b: [Claim]) {
  require a.has_claims(in_a), b.has_claims(in_b), has_same_links(in_a, in_b)
  claim a.parents == b.parents

  prove every at in 0..in_a.size { a.parents[at] == b.parents[at] } by {
    parents_are_links(a.parents[at], in_a[at], a.numbers)
    parents_are_links(b.parents[at], in_b[at], b.numbers)
    prove every parent in a.parents[at] { b.parents[at].has(parent) }
    prove every parent in b.parents[at] { a.parents[at].has(parent) }
    same_members_sorted(a.parents[at], b.parents[at], (x, y) => x < y)
  }
}

proof fn parents_are_links(parents: [Size], written: Claim, numbers: [ClaimNumber]) {
  require are_parents(parents, written, numbers)
  require every at in 1..numbers.size { numbers[at - 1] < numbers[at] }
  claim every at in 0..numbers.size {
    written.refers_to.has(numbers[at]) == any parent in parents { parent == at }
  }
}

// Two quotes that differ only in how their claims and pages are written have the same figures.
internal proof fn parents_decide_figures(a: Quote, b: Quote) {
  require a.office == b.office, a.counted.claims.parents == b.counted.claims.parents
  require a.application.pages.with_claims(a.tally.claims)
      == b.application.pages.with_claims(b.tally.claims),
    a.application.applicants == b.application.applicants,
    a.application.is_late == b.application.is_late
  claim a.counted.counts == b.counted.counts, a.tally == b.tally, a.bill == b.bill

  parents_decide_counts(a.counted, b.counted, a.counted.counts.size)
  prove a.counted.counts == b.counted.counts
  a.tally.chargeable.equals_by_value(b.tally.chargeable)
  tally_decides_bill(a.office, a.application, b.application, a.tally, a.bill, b.bill)
}

// The first `size` claims count the same, by induction on `size`.
proof fn parents_decide_counts(a: Counted, b: Counted, size: Int) {
  require a.method == b.method, a.claims.parents == b.claims.parents, 0 <= size <= a.counts.size
  claim a.counts[..size] == b.counts[..size]

  if size > 0 {
    parents_decide_counts(a, b, size - 1)
    a.counts[size - 1].equals_by_value(b.counts[size - 1])
  }
}

// Only one bill follows an office's prices, for a given tally, pages, applicants and lateness.
internal proof fn tally_decides_bill(
  office: Office,
  for_a: Application,
  for_b: Application,
  tally: Tally,
  a: Bill,
  b: Bill,
) {
  require for_b.pages.with_claims(tally.claims) == for_a.pages.with_claims(tally.claims),
    for_b.applicants == for_a.applicants,
    for_b.is_late == for_a.is_late
  require office.is_bill(a, for_a, tally), office.is_bill(b, for_b, tally)
  claim b == a

  b.filing.cents.equals_by_value(a.filing.cents)
  b.excess_claims.cents.equals_by_value(a.excess_claims.cents)
  b.excess_independent.cents.equals_by_value(a.excess_independent.cents)
  b.alternatives.cents.equals_by_value(a.alternatives.cents)
  b.size.cents.equals_by_value(a.size.cents)
  b.late.cents.equals_by_value(a.late.cents)
  b.discount.cents.equals_by_value(a.discount.cents)
  b.total.cents.equals_by_value(a.total.cents)
}
