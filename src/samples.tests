// Inputs that several modules' tests share.
import ./claims { Claim }
import ./discounts { Discounts }
import ./fees { Application, LateFee, Office, Pages }
import ./scales { Tier }

// Numbers the claims from 1, given what each refers to.
pub fn numbered(references: [List<Int>]) -> List<Claim> {
  List.filled_by(references.size, at => Claim { number: at + 1, refers_to: references[at] })
}

// Each claim after the first refers to "any one of the preceding claims".
pub fn on_any_earlier(size: Size) -> List<Claim> {
  numbered(List.filled_by(size, at => List.filled_by(at, earlier => earlier + 1)))
}

pub fn sample_office() -> Office {
  Office {
    method: :direct_references,
    filing: 300,
    excess_claims: [Tier { above: 5, price: 100 }],
    excess_independent: [Tier { above: 2, price: 500 }],
    alternatives: 800,
    size: [Tier { above: 100, price: 400, per: 50 }],
    late: LateFee { flat: 150, percent: 10 },
    discounts: Discounts { small: 60, micro: 80 },
  }
}

// This goes past each of the sample office's allowances.
pub fn lamp() -> Application {
  Application {
    claims: numbered([[], [1], [1, 2], [3], [], [5], []]),
    pages: Pages { description: 90, claims: 3, abstract: 1, drawings: 7 },
    applicants: [:large],
  }
}

// Its 7 claims still take 3 pages, which is 1 too many for the sample office's allowance.
pub fn draft_lamp() -> Application {
  Application { ..lamp(), pages: Pages { ..lamp().pages, claims: none, claims_per_page: 3 } }
}
