// What an amendment does to an application's claims, and what it costs.

pub module

import json { Json }
import ./claims { Claim, Refusal, is_first_fault, is_in_order, is_sound }
import ./discounts { Rate }
import ./fees { Application, Bill, ClaimsPerPage, Pages, Quote }
import ./money { Money, percent_of }
import ./renumbering { are_outcomes_renumbered, renumbered }
import ./revisions { Conflict, Outcome, claims_left, do_edits_fit, is_revision, listed, revise }

// Changes to an application's claims and pages.
// Before you give it or its parts a field of free text, see written_numbers.stet.
pub data Amendment is Json {
  cancel: List<Int> = [],
  claims: List<Claim> = [],  // Each replaces the claim with its number, or else is new.
  pages: PageChanges = PageChanges {},
  renumber: Bool = false,
  is_paid: Bool = false,  // whether the application's bill has been paid
}

// New counts for some kinds of page. Unlike in `Pages`, a kind that's left out stays as it was.
// Either `claims` or `claims_per_page` replaces whichever of the two the application had.
pub data PageChanges {
  description: Size? = none,
  claims: Size? = none,
  claims_per_page: ClaimsPerPage? = none,
  abstract: Size? = none,
  drawings: Size? = none,
} where claims is none or claims_per_page is none, "can't give both claims and claims_per_page"

pub PageChanges is Json { null_is_none = false }

pub spec fn PageChanges.are_applied(self, before: Pages, after: Pages) -> Bool {
  after.description == (@description else before.description)
    and (if @claims is none and @claims_per_page is none {
      after.claims == before.claims and after.claims_per_page == before.claims_per_page
    } else {
      after.claims == @claims and after.claims_per_page == @claims_per_page
    })
    and after.abstract == (@abstract else before.abstract)
    and after.drawings == (@drawings else before.drawings)
}

fn PageChanges.applied_to(self, pages: Pages) -> Pages {
  keeps_claim_pages = @claims is none and @claims_per_page is none
  Pages {
    description: @description else pages.description,
    claims: if keeps_claim_pages { pages.claims } else { @claims },
    claims_per_page: if keeps_claim_pages { pages.claims_per_page } else { @claims_per_page },
    abstract: @abstract else pages.abstract,
    drawings: @drawings else pages.drawings,
  }
}

pub type Difference =
  | costs_more(Money)
  | saves(Money)    // This is 0 if the total is the same.
  | due_now(Money)  // This replaces the others once the bill has been paid.

// Whether this is the difference to show between two bills.
pub spec fn Difference.is_between(self, before: Bill, after: Bill, is_paid: Bool) -> Bool {
  rise = after.total.value() - before.total.value()
  match self {
    :costs_more(amount) => not is_paid and rise > 0 and amount.value() == rise
    :saves(amount) => not is_paid and amount.value() == -rise
    :due_now(amount) => is_paid and amount.value() == cents_due(before, after)
  }
}

pub spec fn cents_due(paid: Bill, after: Bill) -> Int {
  fee_rises(paid, after) - percent_of(fee_rises(paid, after), paid.discount_rate)
}

spec fn fee_rises(paid: Bill, after: Bill) -> Int {
  max(after.excess_claims.value() - paid.excess_claims.value(), 0)
    + max(after.excess_independent.value() - paid.excess_independent.value(), 0)
    + max(after.alternatives.value() - paid.alternatives.value(), 0)
    + max(after.size.value() - paid.size.value(), 0)
}

pub data Amended {
  quote: Quote,             // for the amended application, in final numbers
  outcomes: List<Outcome>,  // for every claim, old or new, in order
  total_before: Money,
  difference: Difference,
}

pub fn amend(original: Quote, amendment: Amendment) -> Amended fails Refusal | Conflict {
  spec claims = original.application.claims

  // It's refused just when an edit doesn't fit, or the amended application would be refused.
  claim succeeds
    == (do_edits_fit(claims, amendment.cancel, amendment.claims)
      and is_sound(listed(revise(claims, amendment.cancel, amendment.claims))))

  // A refusal is true, and is in the numbers from before any renumbering.
  claim if fails Conflict(conflict) {
    conflict.is_true_of(claims, amendment.cancel, amendment.claims)
  }

  claim if fails Refusal(refusal) {
    if is_in_order(amendment.claims) {
      is_first_fault(refusal, listed(revise(claims, amendment.cancel, amendment.claims)))
    } else {
      is_first_fault(refusal, amendment.claims)
    }
  }

  // The outcomes follow the rules, and then are renumbered only if that's asked for.
  claim if succeeds {
    revised = revise(claims, amendment.cancel, amendment.claims)
    is_revision(revised, claims, amendment.cancel, amendment.claims)
      and if amendment.renumber {
        are_outcomes_renumbered(result.outcomes, revised)
      } else {
        result.outcomes == revised
      }
  }

  // The quote is for just the claims that are listed, with the amended pages and all else the same.
  claim if succeeds {
    after = result.quote.application
    result.quote.office == original.office
      and after.claims == listed(result.outcomes)
      and amendment.pages.are_applied(original.application.pages, after.pages)
      and after.applicants == original.application.applicants
      and after.is_late == original.application.is_late
  }

  claim if succeeds {
    result.total_before == original.bill.total
      and result.difference.is_between(original.bill, result.quote.bill, amendment.is_paid)
  }

  // Amending a paid application never costs more than filing the amended one afresh.
  claim if succeeds and result.difference is :due_now(due) {
    due.value() <= result.quote.bill.total.value()
  }

  application = original.application
  var outcomes = revise(application.claims, amendment.cancel, amendment.claims)
  if amendment.renumber { outcomes = renumbered(outcomes) }

  pages = amendment.pages.applied_to(application.pages)
  quote =
    fees.quote(original.office, Application { ..application, claims: claims_left(outcomes), pages })

  proof due_is_within_total(original.bill, quote.bill)
  difference: Difference = if amendment.is_paid {
    :due_now(amount_due(original.bill, quote.bill))
  } else {
    change_in_total(original.bill, quote.bill)
  }

  Amended { quote, outcomes, total_before: original.bill.total, difference }
}

fn change_in_total(before: Bill, after: Bill) -> Difference {
  rise = after.total.excess_over(before.total)
  if rise.is_zero() { :saves(before.total.minus(after.total)) } else { :costs_more(rise) }
}

// Offices refund nothing, so a fall in one fee offsets no rise in another. No late fee is added.
fn amount_due(paid: Bill, after: Bill) -> Money {
  claim result.value() == cents_due(paid, after)

  // Nothing is due if no fee rose.
  claim if after.excess_claims.value() <= paid.excess_claims.value()
      and after.excess_independent.value() <= paid.excess_independent.value()
      and after.alternatives.value() <= paid.alternatives.value()
      and after.size.value() <= paid.size.value() {
    result.value() == 0
  }

  rises = after.excess_claims.excess_over(paid.excess_claims)
    .plus(after.excess_independent.excess_over(paid.excess_independent))
    .plus(after.alternatives.excess_over(paid.alternatives))
    .plus(after.size.excess_over(paid.size))
  rises.minus(rises.percent(paid.discount_rate))
}

proof fn due_is_within_total(paid: Bill, after: Bill) {
  spec fees = after.on_time() + after.late.value()

  require after.discount_rate == paid.discount_rate
  require after.total.value() == fees - percent_of(fees, after.discount_rate)

  claim cents_due(paid, after) <= after.total.value()
}
