// Compares the library with a slow, plain model, which calls none of its code.
import ./amendments { Amendment, PageChanges, amend }
import ./claims { Claim, ClaimSet, Refusal }
import ./counting { Method }
import ./discounts { Applicants, Discounts }
import ./fees { Application, LateFee, Office, Pages, quote }
import ./money { Money, Percent, Price }
import ./revisions { Change, Outcome }
import ./savings { saving }
import ./scales { Scale, Tier }

// The model walks every path and prices each item by itself, so its inputs are kept small.
type Few = Int where 0 <= it <= 12
data ClaimPlan { skips_a_number: Bool, picks: List<Few> }
type ClaimPlans = List<ClaimPlan> where it.size <= 9
data TierPlan { gap: Few, cents: u16, extra_per: Few }
type ClaimPagesPlan = written(Few) | extra_per_page(Few)

data OfficePlan {
  method: Method,
  filing: u16,
  excess_claims: List<TierPlan>,
  excess_independent: List<TierPlan>,
  alternatives: u16,
  size: List<TierPlan>,
  late_flat: u16,
  late_percent: u16,
  discounts: Discounts,
}

fn make_claims(plans: [ClaimPlan]) -> List<Claim> {
  var claims = List<Claim>(), number = 0
  for plan in plans {
    number += if plan.skips_a_number { 2 } else { 1 }
    var refers_to = List<Int>()
    if not claims.is_empty() {
      for pick in plan.picks { refers_to.push(claims[pick % claims.size].number) }
    }

    claims.push(Claim { number, refers_to })
  }

  claims
}

fn make_scale(plans: [TierPlan]) -> Scale {
  var tiers = List<Tier>(), above = -1
  for plan in plans {
    above += plan.gap + 1
    tiers.push(Tier { above, price: Price.units(plan.cents), per: plan.extra_per + 1 })
  }

  tiers
}

fn make_office(plan: OfficePlan) -> Office {
  Office {
    method: plan.method,
    filing: Price.units(plan.filing),
    excess_claims: make_scale(plan.excess_claims),
    excess_independent: make_scale(plan.excess_independent),
    alternatives: Price.units(plan.alternatives),
    size: make_scale(plan.size),
    late: LateFee { flat: Price.units(plan.late_flat), percent: Percent.units(plan.late_percent) },
    discounts: plan.discounts,
  }
}

// Replaces whatever `pages` says of the claims' pages.
fn with_claim_pages(pages: Pages, plan: ClaimPagesPlan) -> Pages {
  match plan {
    :written(count) => Pages { ..pages, claims: count, claims_per_page: none }
    :extra_per_page(extra) => Pages { ..pages, claims: none, claims_per_page: extra + 1 }
  }
}

fn named_by(claims: [Claim], written: Claim) -> List<Claim> {
  claims.filter(other => written.refers_to.has(other.number))
}

fn model_count(claims: [Claim], written: Claim, method: Method) -> Int {
  named = named_by(claims, written)
  if named.is_empty() or method == :each_once { return 1 }
  if method == :direct_references and named.size > 1 { return named.size }
  named.sum(other => model_count(claims, other, method))
}

fn depends_on(claims: [Claim], written: Claim, number: Int) -> Bool {
  written.number == number
    or named_by(claims, written).any(other => depends_on(claims, other, number))
}

// The item that begins a block pays for it.
fn model_scale(scale: [Tier], count: Int) -> Int {
  var cents = 0
  for item in 1..=count {
    tier = scale.last_where(each => item > each.above) else continue
    if (item - tier.above - 1) % tier.per == 0 { cents += tier.price.units }
  }

  cents
}

// Sets the claims one by one, and begins a page when there's no room on the last.
fn model_claim_pages(application: Application) -> Size {
  per_page = application.pages.claims_per_page else return application.pages.claims else 0
  var pages = 0, room = 0
  for _ in application.claims {
    if room == 0 {
      pages += 1
      room = per_page
    }

    room -= 1
  }

  pages
}

fn model_share(cents: Int, percent: Percent) -> Int {
  cents.mul_div(percent.units, 10_000, :half_up) else panic("the inputs are small")
}

fn model_total(office: Office, application: Application) -> Int {
  claims = application.claims
  pages = application.pages
  var cents = office.filing.units
  cents += model_scale(
    office.excess_claims,
    claims.sum(each => model_count(claims, each, office.method)),
  )
  cents += model_scale(office.excess_independent, claims.count(each => each.refers_to.is_empty()))
  if claims.any(each => named_by(claims, each).size > 1) { cents += office.alternatives.units }
  cents += model_scale(
    office.size,
    pages.description + model_claim_pages(application) + pages.abstract + pages.drawings,
  )
  if application.is_late {
    cents += office.late.flat.units + model_share(cents, office.late.percent)
  }

  var discount = 0
  if application.applicants.all(status => status != :large) {
    discount = model_share(cents, office.discounts.small)
  }

  if application.applicants.all(status => status == :micro) {
    discount = max(discount, model_share(cents, office.discounts.micro))
  }

  cents - discount
}

fn cents_in(amount: Money) -> Int {
  amount.cents.to_integer().to_int() else panic("the inputs are small")
}

test "the total and every saving match the model" (
  office_plan: OfficePlan,
  claim_plans: ClaimPlans,
  pages: [Few; 3],
  claim_pages: ClaimPagesPlan,
  applicants: Applicants,
  is_late: Bool,
) {
  office = make_office(office_plan)
  claims = make_claims(claim_plans)
  application = Application {
    claims,
    pages: with_claim_pages(
      Pages { description: pages[0], abstract: pages[1], drawings: pages[2] },
      claim_pages,
    ),
    applicants,
    is_late,
  }

  quoted = quote(office, application)
  total = model_total(office, application)
  expect cents_in(quoted.bill.total) == total

  for chosen in claims {
    found = saving(quoted, chosen.number) else panic("it's one of the claims")
    gone = claims.filter(each => depends_on(claims, each, chosen.number))
    rest = Application { ..application, claims: claims.filter(each => not gone.has(each)) }
    expect found.dropped == gone.map(each => each.number)
    expect cents_in(found.amount) == total - model_total(office, rest)

    // Filing what's left really does get the bill that was promised.
    expect quote(office, rest).bill == found.bill
  }
}

test "a refusal names the claim at fault, and says why" (
  plans: ClaimPlans,
  pick: Few,
  target: Few,
) {
  var claims = make_claims(plans)
  if claims.is_empty() { return }
  at = pick % claims.size
  number = claims[at].number
  claims[at].refers_to.push(target)

  expected: Refusal? = if not claims.any(each => each.number == target) {
    Refusal { number, fault: :refers_to_missing(target) }
  } else if target == number {
    Refusal { number, fault: :refers_to_itself }
  } else if target > number {
    Refusal { number, fault: :refers_to_later(target) }
  } else {
    none
  }

  expect refusal_of(claims) == expected
}

fn refusal_of(claims: [Claim]) -> Refusal? {
  _ = ClaimSet(claims) catch refusal { return refusal }
  none
}

type Edit = leave | cancel | replace(List<Few>)

data AmendmentPlan {
  edits: [Edit; 9],
  added: List<ClaimPlan>,
  pages: [Few?; 3],
  claim_pages: ClaimPagesPlan?,
  renumber: Bool,
} where added.size <= 2

// Each reference that's given is to an earlier claim that stays, so the amendment is sound.
fn make_amendment(claims: [Claim], plan: AmendmentPlan) -> Amendment {
  var amendment = Amendment {
    pages: PageChanges {
      description: plan.pages[0].map(count => Size(count)),
      claims: if plan.claim_pages is some(:written(count)) { count } else { none },
      claims_per_page: if plan.claim_pages is some(:extra_per_page(extra)) {
        extra + 1
      } else {
        none
      },
      abstract: plan.pages[1].map(count => Size(count)),
      drawings: plan.pages[2].map(count => Size(count)),
    },
    renumber: plan.renumber,
  }

  for at, each in claims {
    match plan.edits[at] {
      :leave => {}
      :cancel => amendment.cancel.insert(0, each.number)
      :replace(picks) => give(edit amendment, claims, each.number, picks)
    }
  }

  var number = claims.last()?.number else 0
  for added in plan.added {
    number += if added.skips_a_number { 2 } else { 1 }
    give(edit amendment, claims, number, added.picks)
  }

  amendment
}

fn give(edit amendment: Amendment, claims: [Claim], number: Int, picks: [Few]) {
  earlier = model_left(claims, amendment).filter(each => each.number < number)
  var refers_to = List<Int>()
  if not earlier.is_empty() {
    for pick in picks { refers_to.push(earlier[pick % earlier.size].number) }
  }

  amendment.claims.push(Claim { number, refers_to })
}

fn with_number(claims: [Claim], number: Int) -> Claim? {
  claims.first_where(each => each.number == number)
}

fn model_goes(claims: [Claim], amendment: Amendment, number: Int) -> Bool {
  if amendment.cancel.has(number) { return true }
  if with_number(amendment.claims, number) is not none { return false }
  written = with_number(claims, number) else panic("the application is sound")
  not written.refers_to.is_empty()
    and written.refers_to.all(target => model_goes(claims, amendment, target))
}

// The amended claims, before any renumbering.
fn model_left(claims: [Claim], amendment: Amendment) -> List<Claim> {
  var left = copy amendment.claims
  for each in claims {
    if with_number(left, each.number) is none and not model_goes(claims, amendment, each.number) {
      refers_to = each.refers_to.filter(target => not model_goes(claims, amendment, target))
      left.push(Claim { number: each.number, refers_to })
    }
  }

  left.sorted_by(each => each.number)
}

fn model_final(left: [Claim], amendment: Amendment, number: Int) -> Int {
  if amendment.renumber { left.count(each => each.number <= number) } else { number }
}

fn model_outcome(claims: [Claim], amendment: Amendment, number: Int) -> Outcome {
  left = model_left(claims, amendment)
  now = with_number(left, number) else return Outcome {
    number,
    change: if amendment.cancel.has(number) { :cancelled } else { :fallen },
    becomes: none,
  }

  change: Change = match with_number(claims, number) {
    none => :new
    some(was) if named_by(claims, was) == named_by(claims, now) => :kept
    some(_) => :reworded
  }

  refers_to = now.refers_to.map(target => model_final(left, amendment, target))
  Outcome {
    number,
    change,
    becomes: Claim { number: model_final(left, amendment, number), refers_to },
  }
}

// Prices each fee by itself, at an office that charges nothing else.
fn model_due(office: Office, before: Application, after: Application) -> Int {
  free = Office { method: office.method, filing: 0 }
  single_fees: List<Office> = [
    Office { ..free, excess_claims: office.excess_claims },
    Office { ..free, excess_independent: office.excess_independent },
    Office { ..free, alternatives: office.alternatives },
    Office { ..free, size: office.size },
  ]

  rises = single_fees.sum(each => max(model_total(each, after) - model_total(each, before), 0))
  model_total(Office { ..free, filing: Price.units(rises), discounts: office.discounts }, after)
}

test "an amendment's outcomes, total and difference match the model" (
  office_plan: OfficePlan,
  claim_plans: ClaimPlans,
  claim_pages: ClaimPagesPlan,
  plan: AmendmentPlan,
  applicants: Applicants,
  is_late: Bool,
) {
  office = make_office(office_plan)
  claims = make_claims(claim_plans)
  pages = with_claim_pages(Pages { description: 8, abstract: 1, drawings: 2 }, claim_pages)
  before = Application { claims, pages, applicants, is_late }
  amendment = make_amendment(claims, plan)
  amended = amend(quote(office, before), amendment)

  numbers = Set.of((claims + amendment.claims).map(each => each.number)).keys().sorted()
  expect amended.outcomes == numbers.map(number => model_outcome(claims, amendment, number))

  after = Application {
    ..before,
    claims: amended.outcomes.filter_map(outcome => outcome.becomes),
    pages: with_claim_pages(
      Pages {
        description: plan.pages[0] else 8,
        abstract: plan.pages[1] else 1,
        drawings: plan.pages[2] else 2,
      },
      plan.claim_pages else claim_pages,
    ),
  }

  // Filing the claims as they're listed gets the bill that was shown, with or without renumbering.
  expect quote(office, after).bill == amended.quote.bill
  total = model_total(office, Application { ..after, claims: model_left(claims, amendment) })
  expect cents_in(amended.quote.bill.total) == total
  expect cents_in(amended.total_before) == model_total(office, before)

  rise = total - model_total(office, before)
  match amended.difference {
    :costs_more(amount) => expect rise > 0 and cents_in(amount) == rise
    :saves(amount) => expect cents_in(amount) == -rise
    :due_now(_) => panic("the bill hasn't been paid")
  }

  paid = amend(quote(office, before), Amendment { ..amendment, is_paid: true })
  expect paid.quote.bill == amended.quote.bill
  expect paid.difference is :due_now(due) and cents_in(due) == model_due(office, before, after)
}
