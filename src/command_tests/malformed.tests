// Files that are malformed, which exit with 2, and the near misses that aren't.
import json { Json }
import server/scenarios { CommandResult }
import ../main { failure, figures, run_on }
import ./files { chain, example_office, flat_office, lamp, paged_office, refused_lamp, two_claims }

// Fields that are unknown, missing or out of range

test "a misspelled field isn't skipped" with scenarios {
  result = run_on(example_office, lamp.replace("is_late", "is_lat"))
  expect result.exit_code == 2 and result.stdout == ""
  expect result.stderr.contains("Did you mean is_late?")
}

test "an unknown field is an error at any depth, in either file" with scenarios {
  name = each("excess_claims", "per", "flat", "micro\":", "refers_to", "drawings")
  (known, unknown) = ("\"{name}", "\"x{name}")
  result = run_on(example_office.replace(known, unknown), lamp.replace(known, unknown))
  expect result.exit_code == 2 and result.stdout == ""
  expect result.stderr.contains("isn't allowed here")
}

test "a field that decides the bill has no default" with scenarios {
  (file, path, field) = each(
    ("office", "method", `"method": "direct_references",`),
    ("office", "filing", `"filing": 300,`),
    ("office", "size[0].above", `"above": 100,`),
    ("office", "size[0].price", `"price": 400,`),
    ("application", "claims[1].number", `"number": 2,`),
    ("application", "applicants", `"applicants": ["small", "micro"],`),
    (
      "application",
      "pages",
      `"pages": {"description": 90, "claims": 3, "abstract": 1, "drawings": 7},`,
    ),
  )

  expect run_on(example_office.replace(field, ""), lamp.replace(field, ""))
    == failure(2, "{file}: \"{path}\": is needed")
}

test "an application has to list its claims, even if there are none" with scenarios {
  expect run_on(example_office, `{"pages": {}, "applicants": ["large"]}`)
    == failure(2, `application: "claims": is needed`)
}

test "a value that's out of range exits with 2, and says where it is" with scenarios {
  expect run_on(example_office, lamp.replace(`["small", "micro"]`, "[]"))
    == failure(2, `application: "applicants": needs at least one applicant`)
  expect run_on(example_office, lamp.replace(`"drawings": 7`, `"drawings": -7`))
    == failure(2, `application: "pages.drawings": must be at least 0, and not too large`)
  expect run_on(example_office, lamp.replace(`"number": 1`, `"number": 0`))
    == failure(2, `application: "claims[0].number": must be at least 1`)
  expect run_on(example_office.replace(": 60", ": 101"), lamp)
    == failure(2, `office: "discounts.small": must be at most 100`)
  expect run_on(example_office.replace(": 300", ": -1"), lamp)
    == failure(2, `office: "filing": must be at least 0`)
  expect run_on(example_office.replace(`"percent": 10`, `"percent": -10`), lamp)
    == failure(2, `office: "late.percent": must be at least 0`)
  expect run_on(example_office.replace(": 80", ": 100.01"), lamp)
    == failure(2, `office: "discounts.micro": must be at most 100`)
  expect run_on(example_office.replace(": 300", ": 1.005"), lamp)
    == failure(2, `office: "filing": must have at most 2 digits after the point`)
  expect run_on(example_office.replace(`"per": 50`, `"per": 0`), lamp)
    == failure(2, `office: "size[0].per": must be at least 1`)
  expect run_on(
    example_office.replace(`"price": 100}`, `"price": 100}, {"above": 5, "price": 1}`),
    lamp,
  ) == failure(2, `office: "excess_claims": each tier must begin above the one before it`)
}

test "an amendment that can't be read exits with 2, even if the application is refused"
    with scenarios {
  application = each(lamp, refused_lamp)
  expect run_on(example_office, application, flags: "--amend x")
    == failure(2, `"x": no such file or folder`)

  amendment = each(
    "",
    "[]",
    `{"cancel": 2}`,
    `{"cancel": null}`,
    `{"cancelled": [2]}`,
    `{"is_late": false}`,
    `{"claims": [{"number": 0}]}`,
    `{"claims": [{"number": 8, "refers": [1]}]}`,
    `{"pages": {"drawing": 1}}`,
    `{"pages": {"drawings": -1}}`,
    `{"pages": {"drawings": null}}`,
  )

  result = run_on(example_office, application, amendment)
  expect result.exit_code == 2 and result.stdout == ""
  expect result.stderr.starts_with("claim-fees: amendment: ")
}

// Fields that no `pages` may have, each with its message.
const bad_claim_pages: List<(Text, Text)> = [
  (`"claims": 0, "claims_per_page": 3`, `"pages": can't give both claims and claims_per_page`),
  (`"claims": 2, "claims_per_page": 3`, `"pages": can't give both claims and claims_per_page`),
  (`"claims_per_page": 0`, `"pages.claims_per_page": must be at least 1`),
  (`"claims_per_page": -3`, `"pages.claims_per_page": must be at least 1`),
  (`"claims_per_page": 2.5`, `"pages.claims_per_page": must be a whole number`),
  (`"claims_per_page": "3"`, `"pages.claims_per_page": must be a whole number`),
  (`"claims_per_page": null`, `"pages.claims_per_page": is null`),
  (`"claims": null`, `"pages.claims": is null`),
]

test "a bad claims_per_page exits with 2, and so does giving claims too" with scenarios {
  for (fields, message) in bad_claim_pages {
    expect run_on(paged_office, chain(2, fields)) == failure(2, "application: {message}")
  }
}

test "an amendment's claims_per_page is checked as an application's is" with scenarios {
  for (fields, message) in bad_claim_pages {
    expect run_on(paged_office, chain(2, `"claims": 1`), `{"pages": {` + fields + "}}")
      == failure(2, "amendment: {message}")
  }
}

// How numbers are written

const in_quotes = "must be a number without quotes"
const too_many_decimals = "must have at most 2 digits after the point"

test "a price or a percentage with a third digit after its point is malformed" with scenarios {
  expect run_on(example_office.replace(": 300", each(": 1.500", ": 0.000", ": 1.500e3")), lamp)
    == failure(2, `office: "filing": ` + too_many_decimals)
  expect run_on(example_office.replace(": 60", ": 60.000"), lamp)
    == failure(2, `office: "discounts.small": ` + too_many_decimals)
}

test "a number in quotes is malformed, however large" with scenarios {
  expect run_on(example_office.replace(": 300", each(`: "1.500"`, `: "300"`, `: "\u0033"`)), lamp)
    == failure(2, `office: "filing": ` + in_quotes)
  expect run_on(
    example_office,
    lamp.replace(`"claims": 3`, `"claims_per_page": "9007199254740993"`),
  ) == failure(2, `application: "pages.claims_per_page": ` + in_quotes)
  expect run_on(example_office, lamp, "\u{feff} " + `{"cancel": [2, "-9007199254740993"]}`)
    == failure(2, `amendment: "cancel[1]": ` + in_quotes)
}

test "up to two decimals are good, and so are large numbers and escaped words" with scenarios {
  price = each("1.5", "1.50", "15e-1", "0.15e1", "1.50e000")
  expect figures(
    run_on(
      example_office.replace("300", price).replace(`"direct`, `"\u0064irect`),
      lamp.replace(`"claims": 3`, `"\u0063laims_per_page": 9007199254740993`),
    )
  ) == "7 3 1 9 99 1.50 400.00 500.00 800.00 0.00 320.15 1,212.99 808.66"
}

// The office's `late`

const example_late_fee = `"late": {"flat": 150, "percent": 10},`

test "a late application needs an office that gives late, whatever else is asked or refused"
    with scenarios {
  office = example_office.replace(example_late_fee, "")
  (amendment, flags): (Str?, Str) =
    each((none, ""), (none, "--savings"), (`{"is_paid": true}`, ""), (`{"cancel": [8]}`, ""))

  expect run_on(office, each(lamp, refused_lamp), amendment, flags)
    == failure(2, `office: "late": is needed, since the application is late`)
}

test "an office that charges no late fee says so with an empty late, or zeros" with scenarios {
  free = each(`"late": {},`, `"late": {"flat": 0, "percent": 0},`, `"l\u0061te": {},`)
  expect figures(
    run_on(example_office.replace(example_late_fee, free).replace(": 300", ": 300.50"), lamp)
  ) == "7 3 1 9 101 300.50 400.00 500.00 800.00 400.00 0.00 1,440.30 960.20"
}

test "a filing that's on time needs no late" with scenarios {
  on_time = lamp.replace(",\n  \"is_late\": true", each("", `, "is_late": false`))
  expect figures(run_on(example_office.replace(example_late_fee, ""), on_time))
    == "7 3 1 9 101 300.00 400.00 500.00 800.00 400.00 0.00 1,440.00 960.00"
}

// An amendment's `refers_to`

fn needs_refers_to(number: Int) -> CommandResult {
  failure(
    2,
    "amendment: claim {number} needs refers_to, since it replaces a claim with references. "
      + "Write [] to make it independent",
  )
}

test "a claim that replaces one with references has to give refers_to" with scenarios {
  expect run_on(example_office, lamp, `{"claims": [{"number": 3}]}`) == needs_refers_to(3)

  // That's so even if all that it referred to is cancelled.
  expect run_on(
    example_office,
    lamp,
    `{"cancel": [5], "claims": [{"number": 3, "refers_to": [2, 1]}, {"number": 6}, {"number": 8},`
      + `{"number": 10, "refers_to": [6, 7, 8]}], "pages": {"drawings": 57}}`,
  ) == needs_refers_to(6)
}

test "a claim needs refers_to even if it's cancelled too" with scenarios {
  expect run_on(flat_office, two_claims, `{"cancel": [2], "claims": [{"number": 2}]}`)
    == needs_refers_to(2)
}

// With so few numbers, claims are often replaced, repeated or out of order.
type FewNumbers = Int where 1 <= it <= 3
data DrawnClaim is Json { number: FewNumbers, refers_to: List<FewNumbers>? }

fn drawn_application(claims: List<DrawnClaim>) -> Text {
  `{"pages": {}, "applicants": ["large"], "claims": ` + json.encode(claims) + "}"
}

fn drawn_amendment(claims: List<DrawnClaim>, cancel: List<FewNumbers>) -> Text {
  json.object().put("cancel", cancel).put("claims", claims).finish()
}

test "leaving out refers_to is malformed just where it would lose references" (
  filed: List<DrawnClaim>,
  given: List<DrawnClaim>,
  cancel: List<FewNumbers>,
) with scenarios {
  dependent = filed.filter(each => each.refers_to is some([_, ..])).map(each => each.number)
  spelled_out = given.map(each => DrawnClaim { ..each, refers_to: each.refers_to else [] })
  application = drawn_application(filed)
  meant = run_on(example_office, application, drawn_amendment(spelled_out, cancel))
  expect meant.exit_code != 2

  expect run_on(example_office, application, drawn_amendment(given, cancel))
    == match given.first_where(each => each.refers_to is none and dependent.has(each.number)) {
      some(first) => needs_refers_to(first.number)
      none => meant
    }
}
