import ./discounts { Discounts }
import ./fees { Office, quote }
import ./samples { draft_lamp, lamp, numbered, sample_office }
import ./scales { Tier }

fn amend_lamp(amendment: Amendment) -> Amended { amend(quote(sample_office(), lamp()), amendment) }

fn describe(difference: Difference) -> Text {
  match difference {
    :costs_more(amount) => "costs {amount} more"
    :saves(amount) => "saves {amount}"
    :due_now(amount) => "{amount} due"
  }
}

test "an empty amendment changes nothing" {
  amended = amend_lamp(Amendment {})
  expect amended.quote.application == lamp()
  expect amended.quote.bill.total == amended.total_before
  expect describe(amended.difference) == "saves 0.00"
}

test "the difference is between the two totals" {
  expect describe(amend_lamp(Amendment { cancel: [2] }).difference) == "saves 1,100.00"

  amended = amend_lamp(Amendment { claims: [Claim { number: 8 }] })
  expect "{amended.total_before} to {amended.quote.bill.total}" == "2,400.00 to 3,000.00"
  expect describe(amended.difference) == "costs 600.00 more"
}

test "only the kinds of page that are named change, even to 0" {
  (changes, expected) = each(
    (PageChanges { description: 0 }, Pages { ..lamp().pages, description: 0 }),
    (PageChanges { claims: 20 }, Pages { ..lamp().pages, claims: 20 }),
    (PageChanges { abstract: 20 }, Pages { ..lamp().pages, abstract: 20 }),
    (PageChanges { drawings: 20 }, Pages { ..lamp().pages, drawings: 20 }),
  )

  expect amend_lamp(Amendment { pages: changes }).quote.application
    == Application { ..lamp(), pages: expected }
}

test "cancelling every claim leaves the fees that aren't for claims" {
  amended = amend_lamp(Amendment { cancel: [1, 5, 7] })
  expect amended.quote.application.claims.is_empty()
  expect "{amended.quote.bill.total}" == "700.00"
}

test "striking an alternative can raise the bill, when the one that's left counts as more" {
  office = Office { ..sample_office(), excess_independent: [] }
  claims = numbered([[], [], [], [], [], [1, 2, 3, 4], [5, 6]])
  amended = amend(quote(office, Application { ..lamp(), claims }), Amendment { cancel: [5] })
  expect describe(amended.difference) == "costs 100.00 more"
}

// Cancels claim 5, so that claim 6 falls, and gives claim 3 a reference to `target`.
fn refusal_for(target: Int, renumber: Bool) -> Text {
  amendment = Amendment {
    cancel: [5],
    claims: [Claim { number: 3, refers_to: [1, target] }, Claim { number: 9 }],
    renumber,
  }

  _ = amend_lamp(amendment) catch refusal { return "{refusal}" }
  "accepted"
}

test "a claim that's given is checked against the amended application, in its old numbers" {
  renumber = each(false, true)
  expect refusal_for(2, renumber) == "accepted"
  expect refusal_for(3, renumber) == "claim 3 refers to itself"
  for later in [4, 9] {
    expect refusal_for(later, renumber) == "claim 3 refers to claim {later}, which comes later"
  }

  for missing in [5, 6, 8, 0] {
    expect refusal_for(missing, renumber) == "claim 3 refers to claim {missing}, which is missing"
  }
}

test "renumbering changes the claims' numbers, and no count or amount" {
  plain = amend_lamp(Amendment { cancel: [1] })
  moved = amend_lamp(Amendment { cancel: [1], renumber: true })
  expect plain.quote.counted.claims.numbers == [5, 6, 7]
  expect moved.quote.application.claims == numbered([[], [1], []])
  expect moved.quote.tally == plain.quote.tally and moved.quote.bill == plain.quote.bill
}

fn once_paid(office: Office, application: Application, amendment: Amendment) -> Text {
  describe(amend(quote(office, application), Amendment { ..amendment, is_paid: true }).difference)
}

test "once the bill is paid, each of the four fees' rises is due, with no late fee" {
  application = Application { ..lamp(), claims: numbered([[], []]), is_late: true }
  amendment = Amendment {
    claims: numbered([[], [], [], [1, 2, 3]]),
    pages: PageChanges { drawings: 57 },
  }

  // That's 100 for a claim, 500 for an independent one, 800 for alternatives and 400 for pages.
  expect once_paid(sample_office(), application, amendment) == "1,800.00 due"
}

test "nothing is refunded, and a fall in one fee offsets no rise in another" {
  expect once_paid(sample_office(), lamp(), Amendment { cancel: [1] }) == "0.00 due"

  longer = Amendment { cancel: [1], pages: PageChanges { drawings: 57 } }
  expect once_paid(sample_office(), lamp(), longer) == "400.00 due"
}

test "the discount on what's due is rounded once, with half a cent going up" {
  office = Office {
    method: :each_once,
    filing: 0,
    excess_claims: [Tier { above: 7, price: 0.01 }],
    excess_independent: [Tier { above: 3, price: 0.01 }],
    size: [Tier { above: 101, price: 0.01 }],
    discounts: Discounts { small: 50 },
  }

  // Half of 0.03 rounds to 0.02. Rounding each fee's discount would leave nothing to pay.
  amendment = Amendment { claims: [Claim { number: 8 }], pages: PageChanges { drawings: 8 } }
  expect once_paid(office, Application { ..lamp(), applicants: [:small] }, amendment) == "0.01 due"
}

fn amend_draft(amendment: Amendment) -> Amended {
  amend(quote(sample_office(), draft_lamp()), amendment)
}

test "an estimate stays through an amendment, and is for the amended claims" {
  expect amend_draft(Amendment { pages: PageChanges { abstract: 1 } }).quote.application
    == draft_lamp()

  // Claim 6 falls with claim 5, and the 5 that are left take a page less.
  expect describe(amend_lamp(Amendment { cancel: [5] }).difference) == "saves 700.00"
  expect describe(amend_draft(Amendment { cancel: [5] }).difference) == "saves 1,100.00"
}

test "a size fee is due when new claims take another page" {
  office = Office { method: :each_once, filing: 0, size: [Tier { above: 101, price: 17 }] }
  (added, due) = each((2, "0.00 due"), (3, "17.00 due"))
  claims = List.filled_by(added, at => Claim { number: 20 + at })
  expect once_paid(office, draft_lamp(), Amendment { claims }) == due
}

test "a typeset count replaces an estimate, even if it's 0" {
  count: Size = each(0, 5)
  expect amend_draft(Amendment { pages: PageChanges { claims: count } }).quote.application.pages
    == Pages { ..lamp().pages, claims: count }
}

test "an estimate replaces a typeset count, or another estimate" {
  original = quote(sample_office(), each(lamp(), draft_lamp()))
  amended = amend(original, Amendment { pages: PageChanges { claims_per_page: 4 } })
  expect amended.quote.application.pages == Pages { ..draft_lamp().pages, claims_per_page: 4 }
  expect describe(amended.difference) == "saves 400.00"
}
