import ./samples { draft_lamp, lamp, numbered, on_any_earlier, sample_office }
import ./scales { Tier }

fn total(office: Office, application: Application) -> Text {
  "{quote(office, application).bill.total}"
}

test "within every allowance, there's only the filing fee" {
  application = Application {
    claims: numbered([[], [1], [2], [1], []]),
    pages: Pages { description: 90, claims: 2, abstract: 1, drawings: 7 },
    applicants: [:large],
  }

  expect total(sample_office(), application) == "300.00"
}

test "each fee has its own line, and the discount comes off them all" {
  application = Application { ..lamp(), applicants: [:small, :micro], is_late: true }
  expect quote(sample_office(), application).bill == Bill {
    filing: Money.of(300),
    excess_claims: Money.of(400),  // 9 chargeable claims, of which 5 are free
    excess_independent: Money.of(500),
    alternatives: Money.of(800),
    size: Money.of(400),
    late: Money.of(390),  // 150, and 10% of 2,400
    discount_rate: 60,
    discount: Money.of(1674),
    total: Money.of(1116),
  }
}

test "the office's method decides how many claims are excess" {
  expect total(Office { ..sample_office(), method: :each_once }, lamp()) == "2,200.00"
  expect total(Office { ..sample_office(), method: :direct_references }, lamp()) == "2,400.00"
}

test "a full discount leaves nothing to pay" {
  office = Office { ..sample_office(), discounts: Discounts { small: 100 } }
  expect total(office, Application { ..lamp(), applicants: [:small], is_late: true }) == "0.00"
}

test "an application with no claims pays for its filing and its pages" {
  expect total(sample_office(), Application { ..lamp(), claims: [] }) == "700.00"
}

test "a bad reference gets no quote" {
  expect quote(sample_office(), Application {
    ..lamp(),
    claims: numbered([[], [2]]),
  }) fails Refusal { number: 2, fault: :refers_to_itself }
}

test "a bill stays exact when it outgrows an Int" {
  office = Office {
    method: :every_path,
    filing: 0.01,
    excess_claims: [Tier { above: 0, price: 1 }],
  }

  expect total(office, Application { ..lamp(), claims: on_any_earlier(101) })
    == "1,267,650,600,228,229,401,496,703,205,376.01"  // 2^100, and a cent
}

test "the claims' pages are rounded up, and no claims take none" {
  pages = Pages { claims_per_page: 3 }
  expect [0, 1, 3, 4, 6, 7].map(count => pages.total(count)) == [0, 1, 1, 2, 2, 3]
  expect Pages { claims_per_page: 1 }.total(7) == 7
  expect Pages { claims_per_page: Int.max_value() }.total(7) == 1
}

test "each claim takes the same room, whatever it counts as and however it's numbered" {
  office = Office {
    method: each(:each_once, :direct_references, :every_path),
    filing: 0,
    size: [Tier { above: 0, price: 1 }],
  }

  with_gap = on_any_earlier(6) + [Claim { number: 500 }]
  expect total(office, Application { ..draft_lamp(), claims: with_gap }) == "101.00"
}
