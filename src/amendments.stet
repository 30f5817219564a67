// What an amendment does to an application's claims, and what it costs.

pub module

import json { Json }
import ./claims { Claim, Refusal }
import ./fees { Application, Bill, Pages, Quote }
import ./money { Money }
import ./revisions { Conflict, Outcome, claims_left, renumbered, revise }

pub data Amendment is Json {
  cancel: List<Int> = [],
  claims: List<Claim> = [],  // Each replaces the claim with its number, or else is new.
  pages: PageChanges = PageChanges {},
  renumber: Bool = false,
  is_paid: Bool = false,  // whether the application's bill has been paid
}

// New counts for some kinds of page. Unlike in `Pages`, a kind that's left out stays as it was.
pub data PageChanges {
  description: Size? = none,
  claims: Size? = none,
  abstract: Size? = none,
  drawings: Size? = none,
}

pub PageChanges is Json { null_is_none = false }

fn PageChanges.applied_to(self, pages: Pages) -> Pages {
  Pages {
    description: @description else pages.description,
    claims: @claims else pages.claims,
    abstract: @abstract else pages.abstract,
    drawings: @drawings else pages.drawings,
  }
}

pub type Difference =
  | costs_more(Money)
  | saves(Money)    // This is 0 if the total is the same.
  | due_now(Money)  // This replaces the others once the bill has been paid.

pub data Amended {
  quote: Quote,             // for the amended application, in final numbers
  outcomes: List<Outcome>,  // for every claim, old or new, in order
  total_before: Money,
  difference: Difference,
}

pub fn amend(original: Quote, amendment: Amendment) -> Amended fails Refusal | Conflict {
  application = original.application
  var outcomes = revise(application.claims, amendment.cancel, amendment.claims)
  if amendment.renumber { outcomes = renumbered(outcomes) }

  pages = amendment.pages.applied_to(application.pages)
  quote =
    fees.quote(original.office, Application { ..application, claims: claims_left(outcomes), pages })

  difference: Difference = if amendment.is_paid {
    :due_now(amount_due(original.bill, quote.bill))
  } else {
    change_in_total(original.bill, quote.bill)
  }

  Amended { quote, outcomes, total_before: original.bill.total, difference }
}

fn change_in_total(before: Bill, after: Bill) -> Difference {
  rise = after.total.excess_over(before.total)
  if rise.is_zero() { :saves(before.total.minus(after.total)) } else { :costs_more(rise) }
}

// Offices refund nothing, so a fall in one fee offsets no rise in another. No late fee is added.
fn amount_due(paid: Bill, after: Bill) -> Money {
  rises = after.excess_claims.excess_over(paid.excess_claims)
    .plus(after.excess_independent.excess_over(paid.excess_independent))
    .plus(after.alternatives.excess_over(paid.alternatives))
    .plus(after.size.excess_over(paid.size))
  rises.minus(rises.percent(after.discount_rate))
}
