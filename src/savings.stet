// What dropping a claim and its dependents would save.

pub module

import ./claims { Claim, ClaimNumber }
import ./counting { Counted, Tally }
import ./fees { Application, Bill, Office, Quote }
import ./money { Money }
import ./scales { fewer_cost_no_more }

pub data Saving {
  dropped: List<ClaimNumber>,  // the claim and its dependents, in order
  tally: Tally,                // of the claims that are left
  bill: Bill,                  // for those claims, with any estimate of pages made anew
  amount: Money,               // how much lower that bill is
}

// Whether `dropped` lists just the claim with this number and its dependents, each once and in
// order. Unlike `is_left_without`, it's about the claims as they're written.
pub spec fn is_with_dependents(dropped: [ClaimNumber], number: Int, claims: [Claim]) -> Bool {
  (every at in 1..dropped.size { dropped[at - 1] < dropped[at] })
    and (every gone in dropped {
      any each in claims { each.number == gone }
    })
    and every each in claims {
      dropped.has(each.number)
        == (each.number == number or any gone in dropped { each.refers_to.has(gone) })
    }
}

// Returns none if the application has no claim with this number.
pub fn saving(quote: Quote, number: Int) -> Saving? {
  spec claims = quote.counted.claims
  claim (result is not none) == claims.numbers.any(each => each == number)
  claim if result is some(found) {
    is_with_dependents(found.dropped, number, quote.application.claims)
  }

  claim if result is some(found) {
    is_kept = claims.numbers.map(each => not found.dropped.has(each))
    (any at in 0..claims.size() {
      claims.numbers[at] == number and claims.is_left_without(is_kept, at)
    })
      and quote.counted.has_tally(found.tally, is_kept)
      and quote.office.is_bill(found.bill, quote.application, found.tally)
      and found.amount.value() == quote.bill.total.value() - found.bill.total.value()
  }

  counted = quote.counted
  at = try counted.claims.position(number)
  is_kept = counted.claims.left_without(at)
  dropped = numbers_not_kept(counted.claims.numbers, is_kept)

  // A claim that's left has lost no parent, so it counts as it did before.
  tally = counted.tally_of(is_kept)
  bill = quote.office.bill(quote.application, tally)
  proof part_is_within_whole(counted, tally, is_kept, quote.tally)
  proof smaller_tally_costs_no_more(
    quote.office, quote.application, tally, bill, quote.tally, quote.bill,
  )
  Saving { dropped, tally, bill, amount: quote.bill.total.minus(bill.total) }
}

fn numbers_not_kept(numbers: [ClaimNumber], is_kept: [Bool]) -> List<ClaimNumber> {
  proved require is_kept.size == numbers.size
  proved require every at in 1..numbers.size { numbers[at - 1] < numbers[at] }
  claim every at in 0..numbers.size { result.has(numbers[at]) == not is_kept[at] }
  claim every at in 1..result.size { result[at - 1] < result[at] }
  claim every number in result { numbers.has(number) }

  var dropped = List<ClaimNumber>()
  for at, number in numbers {
    invariant every i in 0..numbers.size { dropped.has(numbers[i]) == (i < at and not is_kept[i]) }

    if not is_kept[at] { dropped.push(number) }
  }

  dropped
}

spec fn is_within(part: Tally, whole: Tally) -> Bool {
  part.claims <= whole.claims
    and part.chargeable.value() <= whole.chargeable.value()
    and part.independent <= whole.independent
    and part.with_alternatives <= whole.with_alternatives
}

proof fn part_is_within_whole(counted: Counted, part: Tally, is_kept: [Bool], whole: Tally) {
  require counted.has_tally(part, is_kept), counted.has_whole_tally(whole)
  claim is_within(part, whole)
}

// Dropping claims never raises the bill, whatever the prices and however the percentages round.
proof fn smaller_tally_costs_no_more(
  office: Office,
  application: Application,
  part: Tally,
  part_bill: Bill,
  whole: Tally,
  whole_bill: Bill,
) {
  require is_within(part, whole)
  require office.is_bill(part_bill, application, part),
    office.is_bill(whole_bill, application, whole)
  claim part_bill.total.value() <= whole_bill.total.value()

  fewer_cost_no_more(office.excess_claims, part.chargeable.value(), whole.chargeable.value())
  fewer_cost_no_more(office.excess_independent, part.independent, whole.independent)
  pages = application.pages
  fewer_cost_no_more(office.size, pages.with_claims(part.claims), pages.with_claims(whole.claims))
}
