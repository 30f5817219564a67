import ./claims { Claim }
import ./fees { Pages, quote }
import ./samples { draft_lamp, lamp, sample_office }

fn describe(application: Application, number: Int) -> Text {
  found = saving(quote(sample_office(), application), number) else return "no such claim"
  "{found.dropped} saves {found.amount}"
}

test "a claim takes its dependents with it, and saves all that they add to the bill" {
  expect describe(lamp(), 1) == "[1, 2, 3, 4] saves 1,700.00"
  expect describe(lamp(), 3) == "[3, 4] saves 1,200.00"
  expect describe(lamp(), 4) == "[4] saves 200.00"
  expect describe(lamp(), 5) == "[5, 6] saves 700.00"
  expect describe(lamp(), 7) == "[7] saves 600.00"
}

test "a claim goes when any one of its alternatives does" {
  expect describe(lamp(), 2) == "[2, 3, 4] saves 1,200.00"
}

test "a saving includes the late fee and the discount" {
  application = Application { ..lamp(), applicants: [:small], is_late: true }
  expect describe(application, 4) == "[4] saves 88.00"  // 200, plus 10%, less 60%
}

test "claims within the allowance save nothing, and a number in a gap has no saving" {
  claims: List<Claim> = [Claim { number: 1 }, Claim { number: 5, refers_to: [1] }]
  application = Application { ..lamp(), claims }
  expect describe(application, 1) == "[1, 5] saves 0.00"
  expect describe(application, each(0, 2, 6)) == "no such claim"
}

test "a saving includes the size fee that goes with the claims' estimated pages" {
  expect describe(lamp(), 7) == "[7] saves 600.00"
  expect describe(draft_lamp(), 7) == "[7] saves 1,000.00"  // 6 claims fit on 2 pages.

  // At 4 to a page, 5 claims still take 2 pages, and 4 take 1.
  pages = Pages { description: 99, claims_per_page: 4 }
  expect describe(Application { ..lamp(), pages }, 5) == "[5, 6] saves 700.00"
  expect describe(Application { ..lamp(), pages }, 2) == "[2, 3, 4] saves 1,600.00"
}
