import ../amendments { PageChanges }
import ../fees { Office, quote }
import ../samples { lamp, on_any_earlier, sample_office }

// The proofs are about calls that return, so this runs some, on more claims than the model draws.
test "an amendment's promises are kept when the counts outgrow an Int" {
  office = Office { ..sample_office(), method: each(:each_once, :direct_references, :every_path) }
  application = Application {
    ..lamp(),
    claims: on_any_earlier(100),
    applicants: [:micro],
    is_late: true,
  }

  amendment = Amendment {
    cancel: [40, 3, 99],
    claims: [Claim { number: 2 }, Claim { number: 150, refers_to: [100, 2, 100] }],
    pages: PageChanges { drawings: 500 },
    renumber: each(false, true),
    is_paid: each(false, true),
  }

  original = quote(office, application)
  expect amend(original, amendment).quote.application.claims.size == 98
  expect is_total_kept(original, amendment)
  expect is_renumbering_free(original, amendment)
}
