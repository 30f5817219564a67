// Proves that `claims_per_page` only saves the attorney some arithmetic: the bill is the one that
// writing the count in would get.

import ../fees { Application, Office, Pages, quote }
import ./bill_facts { links_decide_parents, parents_decide_figures }

// Quotes for a draft, and then again with its claims' pages written in as `by_hand`.
pub fn is_same_as_written(office: Office, draft: Application, by_hand: Size) -> Bool {
  // Those pages have room for every claim, and one page fewer wouldn't.
  require draft.pages.claims_per_page is some(per_page)
    and (by_hand - 1) * per_page < draft.claims.size <= by_hand * per_page

  // Either both are refused or neither is, and then the pages and each line of the bill are the
  // same.
  claim result

  typeset = Application {
    ..draft,
    pages: Pages { ..draft.pages, claims: by_hand, claims_per_page: none },
  }

  estimated = quote(office, draft) catch _ {
    _ = quote(office, typeset) catch _ { return true }
    return false
  }

  written = quote(office, typeset) catch _ { return false }

  proof links_decide_parents(
    estimated.counted.claims, draft.claims, written.counted.claims, typeset.claims,
  )
  proof parents_decide_figures(estimated, written)
  draft.pages.total(estimated.tally.claims) == typeset.pages.total(written.tally.claims)
    and estimated.tally == written.tally
    and estimated.bill == written.bill
}
