// Proves that a saving is a promise that's kept. `saving` prices the claims that are left at the
// counts that they had, and never quotes for them afresh. This shows that doing so would change
// nothing.

import ../claims { Claim, ClaimNumber, ClaimSet, are_parents, is_sound }
import ../counting { Counted, Tally, counts_as, value_at }
import ../fees { Application, Quote }
import ../savings { Saving, saving }
import ./bill_facts { tally_decides_bill }

// Drops a claim and its dependents, and asks for a new quote, as an applicant would.
pub fn is_saving_kept(quote: Quote, number: Int) -> Bool {
  // What's left is never refused, and costs just what was promised.
  claim succeeds and result

  found = saving(quote, number) else return true  // It claims that only a missing number gets none.
  claims = quote.application.claims
  rest = claims.filter(each => not found.dropped.has(each.number))

  spec is_kept = quote.counted.claims.numbers.map(each => not found.dropped.has(each))
  spec origins = kept_positions(is_kept)
  proof filter_picks(claims, found.dropped, is_kept)

  // A claim goes with any of its parents, so none that's left refers to one that's gone.
  prove is_closed(quote.counted.claims, is_kept)
  proof rest_is_sound(quote.counted.claims, claims, is_kept, rest)
  fresh = fees.quote(quote.office, Application { ..quote.application, claims: rest })

  // Positions have shifted, but each claim has the same parents, and so the same count.
  proof kept_claims_keep_parents(
    quote.counted.claims, claims, is_kept, fresh.counted.claims, fresh.application.claims,
  )
  proof kept_claims_keep_counts(quote.counted, fresh.counted, origins, origins.size)
  proof kept_claims_have_promised_tally(
    quote.counted, found.tally, is_kept, fresh.counted, fresh.tally,
  )
  proof tally_decides_bill(
    quote.office, quote.application, fresh.application, found.tally, found.bill, fresh.bill,
  )
  before_saving = fresh.bill.total.plus(found.amount)
  proof before_saving.cents.equals_by_value(quote.bill.total.cents)
  fresh.tally == found.tally and fresh.bill == found.bill and before_saving == quote.bill.total
}

// The positions that are marked, in order. So this says where each claim that's left came from.
spec fn kept_positions(is_kept: [Bool]) -> [Int] {
  claim every at in result { 0 <= at < is_kept.size and is_kept[at] }
  claim every at in 0..is_kept.size {
    if is_kept[at] { result.has(at) }
  }

  claim every j in 0..result.size {
    every i in 0..j { result[i] < result[j] }
  }

  if is_kept.size == 0 { return [] }
  last = is_kept.size - 1
  if is_kept[last] {
    kept_positions(is_kept[..last]) + [last]
  } else {
    kept_positions(is_kept[..last])
  }
}

// No claim that's kept has lost a parent.
spec fn is_closed(set: ClaimSet, is_kept: [Bool]) -> Bool {
  is_kept.size == set.parents.size and every at in 0..is_kept.size {
    if is_kept[at] {
      every parent in set.parents[at] { is_kept[parent] }
    }
  }
}

// Whether `rest` has just the claims at these positions.
spec fn is_picked(rest: [Claim], claims: [Claim], origins: [Int]) -> Bool {
  rest.size == origins.size and every at in 0..rest.size {
    0 <= origins[at] < claims.size and rest[at] == claims[origins[at]]
  }
}

proof fn filter_picks(claims: [Claim], dropped: [ClaimNumber], is_kept: [Bool]) {
  require is_kept.size == claims.size
  require every at in 0..claims.size { is_kept[at] == not dropped.has(claims[at].number) }
  claim is_picked(
    claims.filter(each => not dropped.has(each.number)),
    claims,
    kept_positions(is_kept),
  )

  if claims.size > 0 {
    last = claims.size - 1
    filter_picks(claims[..last], dropped, is_kept[..last])
  }
}

proof fn rest_is_sound(set: ClaimSet, claims: [Claim], is_kept: [Bool], rest: [Claim]) {
  require set.has_claims(claims), is_closed(set, is_kept)
  require is_picked(rest, claims, kept_positions(is_kept))
  claim is_sound(rest)
}

// Whether each claim of `part` has the parents that it had in `whole`, at their new positions.
spec fn has_kept_parents(part: ClaimSet, whole: ClaimSet, origins: [Int]) -> Bool {
  origins.size == part.parents.size and every at in 0..origins.size {
    0 <= origins[at] < whole.parents.size
      and are_moved(part.parents[at], whole.parents[origins[at]], origins)
  }
}

// Whether the new positions in `now` are of the claims that were at those in `before`.
spec fn are_moved(now: [Size], before: [Size], origins: [Int]) -> Bool {
  now.size == before.size
    and every i in 0..now.size { now[i] < origins.size and origins[now[i]] == before[i] }
}

proof fn kept_claims_keep_parents(
  whole: ClaimSet,
  claims: [Claim],
  is_kept: [Bool],
  part: ClaimSet,
  rest: [Claim],
) {
  require whole.has_claims(claims), part.has_claims(rest), is_kept.size == claims.size
  require is_picked(rest, claims, kept_positions(is_kept))
  claim has_kept_parents(part, whole, kept_positions(is_kept))

  origins = kept_positions(is_kept)
  prove every at in 0..rest.size {
    are_moved(part.parents[at], whole.parents[origins[at]], origins)
  } by {
    one_claim_keeps_parents(
      rest[at],
      part.parents[at],
      part.numbers,
      whole.parents[origins[at]],
      whole.numbers,
      origins,
    )
  }
}

// Both lists of parents are in order and name the same claims, so they match item by item.
proof fn one_claim_keeps_parents(
  written: Claim,
  now: [Size],
  left: [ClaimNumber],
  before: [Size],
  all: [ClaimNumber],
  origins: [Int],
) {
  require are_parents(now, written, left), are_parents(before, written, all)
  require every at in 1..all.size { all[at - 1] < all[at] }
  require every j in 0..origins.size {
    every i in 0..j { origins[i] < origins[j] }
  }

  require left.size == origins.size
  require every at in 0..left.size { 0 <= origins[at] < all.size and left[at] == all[origins[at]] }
  claim are_moved(now, before, origins)

  prove every j in 0..all.size {
    every i in 0..j { all[i] < all[j] }
  }

  moved = now.map(parent => origins.get(parent) else 0)
  same = before.map(parent => Int(parent))

  prove every j in 0..before.size {
    any i in 0..now.size { origins[now[i]] == before[j] }
  }

  same_members_sorted(moved, same, (a, b) => a < b)
}

// The first `size` claims that are left count as they did, by induction on `size`.
proof fn kept_claims_keep_counts(whole: Counted, part: Counted, origins: [Int], size: Int) {
  require part.method == whole.method, has_kept_parents(part.claims, whole.claims, origins)
  require 0 <= size <= origins.size
  claim every at in 0..size {
    value_at(part.counts, at) == value_at(whole.counts, origins[at])
  }

  if size > 0 { kept_claims_keep_counts(whole, part, origins, size - 1) }
}

proof fn kept_claims_have_promised_tally(
  whole: Counted,
  promised: Tally,
  is_kept: [Bool],
  part: Counted,
  fresh: Tally,
) {
  require whole.has_tally(promised, is_kept), part.has_whole_tally(fresh)
  require has_kept_parents(part.claims, whole.claims, kept_positions(is_kept))
  require every at in 0..part.counts.size {
    value_at(part.counts, at) == value_at(whole.counts, kept_positions(is_kept)[at])
  }

  claim fresh == promised

  origins = kept_positions(is_kept)
  sum_of_kept(
    is_kept,
    part.counts.map(count => count.value()),
    whole.counts.map(count => count.value()),
  )
  count_of_kept(
    is_kept,
    part.claims.parents.map(parents => parents.size == 0),
    whole.claims.parents.map(parents => parents.size == 0),
  )
  count_of_kept(
    is_kept,
    part.claims.parents.map(parents => parents.size >= 2),
    whole.claims.parents.map(parents => parents.size >= 2),
  )
  number_kept(is_kept)
  prove fresh.claims == promised.claims
  prove fresh.chargeable.value() == promised.chargeable.value()
  prove fresh.independent == promised.independent
  prove fresh.with_alternatives == promised.with_alternatives
  fresh.chargeable.equals_by_value(promised.chargeable)
}

proof fn number_kept(is_kept: [Bool]) {
  claim kept_positions(is_kept).size == range_list(0, is_kept.size).count(at => is_kept[at])

  if is_kept.size > 0 { number_kept(is_kept[..is_kept.size - 1]) }
}

proof fn sum_of_kept(is_kept: [Bool], part: [Int], whole: [Int]) {
  require whole.size == is_kept.size, part.size == kept_positions(is_kept).size
  require every at in 0..part.size { part[at] == whole[kept_positions(is_kept)[at]] }
  claim part.sum() == range_list(0, whole.size).sum(at => if is_kept[at] { whole[at] } else { 0 })

  if whole.size > 0 {
    last = whole.size - 1
    sum_of_kept(is_kept[..last], part[..kept_positions(is_kept[..last]).size], whole[..last])
  }
}

proof fn count_of_kept(is_kept: [Bool], part: [Bool], whole: [Bool]) {
  require whole.size == is_kept.size, part.size == kept_positions(is_kept).size
  require every at in 0..part.size { part[at] == whole[kept_positions(is_kept)[at]] }
  claim part.count(each => each) == range_list(0, whole.size).count(at => is_kept[at] and whole[at])

  if whole.size > 0 {
    last = whole.size - 1
    count_of_kept(is_kept[..last], part[..kept_positions(is_kept[..last]).size], whole[..last])
  }
}
