// What an office charges for an application. `quote` is the library's way in.

pub module

import json { Json }
import ./claims { Claim, ClaimSet, Refusal, is_first_fault, is_sound }
import ./counting { Counted, Method, Tally }
import ./discounts { Applicants, Discounts, Rate }
import ./money { Money, Percent, Price, percent_of }
import ./scales { Scale, charge, nat, scale_cents }

// An office's counting rules and prices.
// Before you give it or its parts a field of free text, see written_numbers.stet.
pub data Office is Json {
  method: Method,
  filing: Price,
  excess_claims: Scale = [],       // for the chargeable claims
  excess_independent: Scale = [],  // for the independent claims, on top of that
  alternatives: Price = 0,         // charged once, if any claim has alternatives
  size: Scale = [],                // for the pages
  late: LateFee = LateFee {},
  discounts: Discounts = Discounts {},
}

// A flat amount, plus a percentage of all the other fees.
pub data LateFee { flat: Price = 0, percent: Percent = 0 }

pub type ClaimsPerPage = Int where it >= 1

// The claims' pages are either written in, or estimated from how many claims fit on a page. With
// neither, they're 0.
pub data Pages {
  description: Size = 0,
  claims: Size? = none,
  claims_per_page: ClaimsPerPage? = none,
  abstract: Size = 0,
  drawings: Size = 0,
} where claims is none or claims_per_page is none, "can't give both claims and claims_per_page"

pub Pages is Json { null_is_none = false }

// How many pages there are in all, in an application with this many claims.
pub spec fn Pages.with_claims(self, claim_count: Int) -> Int {
  of_claims = match @claims_per_page {
    some(per_page) => claim_count.ceil_div(per_page)
    none => @claims else 0
  }

  @description + of_claims + @abstract + @drawings
}

pub fn Pages.total(self, claim_count: Size) -> Int {
  claim result == @with_claims(claim_count)

  // An estimate has room for every claim, and no page that's left empty.
  claim if @claims_per_page is some(per_page) {
    of_claims = result - @description - @abstract - @drawings
    (of_claims - 1) * per_page < claim_count <= of_claims * per_page
  }

  @description + @taken_by_claims(claim_count) + @abstract + @drawings
}

fn Pages.taken_by_claims(self, claim_count: Size) -> Size {
  per_page = @claims_per_page else return @claims else 0
  claim_count.ceil_div(per_page)
}

// An application as it would be filed.
// Before you give it or its parts a field of free text, see written_numbers.stet.
pub data Application is Json {
  claims: List<Claim>,
  pages: Pages,
  applicants: Applicants,
  is_late: Bool = false,
}

pub data Bill {
  filing: Money,
  excess_claims: Money,
  excess_independent: Money,
  alternatives: Money,
  size: Money,
  late: Money,
  discount_rate: Rate,
  discount: Money,
  total: Money,
}

// All the fees but the late one, in cents.
pub spec fn Bill.on_time(self) -> Int {
  @filing.value()
    + @excess_claims.value()
    + @excess_independent.value()
    + @alternatives.value()
    + @size.value()
}

// Whether each line of `bill` is what the office charges, when the claims come to `tally`.
pub spec fn Office.is_bill(self, bill: Bill, application: Application, tally: Tally) -> Bool {
  fees = bill.on_time() + bill.late.value()
  bill.filing.value() == @filing.units
    and bill.excess_claims.value() == scale_cents(@excess_claims, tally.chargeable.value())
    and bill.excess_independent.value() == scale_cents(@excess_independent, tally.independent)
    and bill.alternatives.value()
      == (if tally.with_alternatives > 0 { @alternatives.units } else { 0 })
    and bill.size.value() == scale_cents(@size, application.pages.with_claims(tally.claims))
    and bill.late.value()
      == (if application.is_late {
        @late.flat.units + percent_of(bill.on_time(), @late.percent)
      } else {
        0
      })
    and bill.discount_rate == @discounts.rate_for(application.applicants)
    and bill.discount.value() == percent_of(fees, bill.discount_rate)
    and bill.total.value() == fees - bill.discount.value()
}

// `tally` stands for the application's claims, which aren't read.
internal fn Office.bill(self, application: Application, tally: Tally) -> Bill {
  claim @is_bill(result, application, tally)

  // A discount is never more than the fees, and there's none at a rate of 0.
  claim result.discount.value() <= result.on_time() + result.late.value()
  claim if result.discount_rate == 0 { result.discount.value() == 0 }

  filing = Money.of(@filing)
  excess_claims = charge(@excess_claims, tally.chargeable)
  excess_independent = charge(@excess_independent, nat(tally.independent))
  alternatives = if tally.with_alternatives > 0 { Money.of(@alternatives) } else { Money.zero() }
  size = charge(@size, nat(application.pages.total(tally.claims)))
  on_time = filing.plus(excess_claims).plus(excess_independent).plus(alternatives).plus(size)

  late = if application.is_late { @late.charge(on_time) } else { Money.zero() }
  fees = on_time.plus(late)
  discount_rate = @discounts.rate_for(application.applicants)
  discount = fees.percent(discount_rate)
  total = fees.minus(discount)
  Bill {
    filing,
    excess_claims,
    excess_independent,
    alternatives,
    size,
    late,
    discount_rate,
    discount,
    total,
  }
}

fn LateFee.charge(self, other_fees: Money) -> Money {
  Money.of(@flat).plus(other_fees.percent(@percent))
}

// An application's bill, with the counts that it came from.
pub type Quote {
  pub readonly office: Office,
  pub readonly application: Application,
  pub readonly counted: Counted,
  pub readonly tally: Tally,
  pub readonly bill: Bill,
}
  claim @counted.claims.has_claims(@application.claims), @counted.method == @office.method
  claim @counted.has_whole_tally(@tally)
  claim @office.is_bill(@bill, @application, @tally)

pub fn quote(office: Office, application: Application) -> Quote fails Refusal {
  claim succeeds == is_sound(application.claims)
  claim if fails refusal { is_first_fault(refusal, application.claims) }
  claim if succeeds {
    result.office == office and result.application == application
  }

  // Nobody pays a late fee on time, or gets a discount alongside a large applicant.
  claim if succeeds and not application.is_late { result.bill.late.value() == 0 }
  claim if succeeds and application.applicants.has(:large) { result.bill.discount.value() == 0 }

  // No claim goes uncounted, and only alternatives can make one count as more than 1.
  claim if succeeds { result.tally.chargeable.value() >= application.claims.size }
  claim if succeeds and (office.method is :each_once or result.tally.with_alternatives == 0) {
    result.tally.chargeable.value() == application.claims.size
  }

  // Each claim takes room just once, whatever it counts as and however it's numbered.
  claim if succeeds { result.tally.claims == application.claims.size }

  counted = Counted(ClaimSet(application.claims), office.method)
  tally = counted.tally()
  Quote { office, application, counted, tally, bill: office.bill(application, tally) }
}
