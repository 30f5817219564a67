// These tests run the real main on a simulated machine.
import json { Json }
import server/scenarios { CommandResult, run_command, start_command }

const example_office: Str = embed "../examples/office.json"
const lamp: Str = embed "../examples/lamp.json"
const lamp_amendment: Str = embed "../examples/amendment.json"

// Its claim 6 refers to itself.
const refused_lamp: Text = lamp.replace("[5]", "[6]")

const lamp_bill = """
  Claims                            7
  Independent claims                3
  Claims with alternatives          1
  Chargeable claims                 9
  Pages                           101

  Filing fee                   300.00
  Excess claims                400.00
  Excess independent claims    500.00
  Alternatives fee             800.00
  Size fee                     400.00
  Late fee                     390.00
  Less discount (60%)        1,674.00
  Total                      1,116.00

  """

// Runs `scene` on a new machine that has just these files, each given as its name and its text.
fn with_files(files: [(Str, [u8])], scene: fn()) {
  scenarios.run(main, autostart: false, files: files, scene)
}

// Runs the command once, with these texts in files named office, application and amendment.
// `--amend` is given if there's an amendment.
fn run_on(office: Str, application: Str, amendment: Str? = none, flags: Str = "") -> CommandResult {
  var files: List<(Str, [u8])> = [("office", office), ("application", application)]
  var arguments = "office application"
  if amendment is some(text) {
    files.push(("amendment", text))
    arguments = "--amend amendment {arguments}"
  }

  var result = CommandResult {}
  with_files(files, () => { result = run_command("{flags} {arguments}") })
  result
}

// Expects that a run succeeded, and returns the last word of each line, such as its amount.
fn figures(result: CommandResult) -> Text {
  expect result.exit_code == 0 and result.stderr == ""
  result.stdout.lines().filter_map(line => line.words().last()).join(" ")
}

fn failure(exit_code: u8, message: Str) -> CommandResult {
  CommandResult { exit_code, stderr: "claim-fees: {message}\n" }
}

test "the bill is printed" with scenarios {
  expect run_on(example_office, lamp) == CommandResult { stdout: lamp_bill }
}

const lamp_savings = """
  Claim  Counts as   Saves  By dropping
      1          1  748.00  1-4
      2          1  528.00  2-4
      3          2  528.00  3-4
      4          2   88.00  4
      5          1  308.00  5-6
      6          1   44.00  6
      7          1  264.00  7

  """

test "--savings adds a row for each claim" with scenarios {
  expect run_on(example_office, lamp, flags: "--savings")
    == CommandResult { stdout: "{lamp_bill}\n{lamp_savings}" }
}

test "refused claims exit with 1, and get no bill" with scenarios {
  expect run_on(example_office, lamp.replace("[5]", "[6]"))
    == failure(1, "claim 6 refers to itself")
  expect run_on(example_office, lamp.replace("[5]", "[7]"))
    == failure(1, "claim 6 refers to claim 7, which comes later")
  expect run_on(example_office, lamp.replace("[5]", "[8]"))
    == failure(1, "claim 6 refers to claim 8, which is missing")
  expect run_on(example_office, lamp.replace(`"number": 7`, `"number": 6`))
    == failure(1, "claim 6 is listed twice or out of order")
}

test "--savings prints nothing when there's no quote" with scenarios {
  expect run_on(example_office, refused_lamp, flags: "--savings")
    == failure(1, "claim 6 refers to itself")
  with_files([("office", example_office)], () => {
    expect run_command("--savings office x") == failure(2, `"x": no such file or folder`)
  })
}

test "a value that's out of range exits with 2, and says where it is" with scenarios {
  expect run_on(example_office, lamp.replace(`["small", "micro"]`, "[]"))
    == failure(2, `application: "applicants": needs at least one applicant`)
  expect run_on(example_office, lamp.replace(`"drawings": 7`, `"drawings": -7`))
    == failure(2, `application: "pages.drawings": must be at least 0, and not too large`)
  expect run_on(example_office, lamp.replace(`"number": 1`, `"number": 0`))
    == failure(2, `application: "claims[0].number": must be at least 1`)
  expect run_on(example_office.replace(": 60", ": 101"), lamp)
    == failure(2, `office: "discounts.small": must be at most 100`)
  expect run_on(example_office.replace(": 300", ": -1"), lamp)
    == failure(2, `office: "filing": must be at least 0`)
  expect run_on(example_office.replace(`"percent": 10`, `"percent": -10`), lamp)
    == failure(2, `office: "late.percent": must be at least 0`)
  expect run_on(example_office.replace(": 80", ": 100.01"), lamp)
    == failure(2, `office: "discounts.micro": must be at most 100`)
  expect run_on(example_office.replace(": 300", ": 1.005"), lamp)
    == failure(2, `office: "filing": must have at most 2 digits after the point`)
  expect run_on(example_office.replace(`"per": 50`, `"per": 0`), lamp)
    == failure(2, `office: "size[0].per": must be at least 1`)
  expect run_on(
    example_office.replace(`"price": 100}`, `"price": 100}, {"above": 5, "price": 1}`),
    lamp,
  ) == failure(2, `office: "excess_claims": each tier must begin above the one before it`)
}

test "a misspelled field isn't skipped" with scenarios {
  result = run_on(example_office, lamp.replace("is_late", "is_lat"))
  expect result.exit_code == 2 and result.stdout == ""
  expect result.stderr.contains("Did you mean is_late?")
}

test "an unknown field is an error at any depth, in either file" with scenarios {
  name = each("excess_claims", "per", "flat", "micro\":", "refers_to", "drawings")
  (known, unknown) = ("\"{name}", "\"x{name}")
  result = run_on(example_office.replace(known, unknown), lamp.replace(known, unknown))
  expect result.exit_code == 2 and result.stdout == ""
  expect result.stderr.contains("isn't allowed here")
}

test "one large applicant in the file costs the discount, wherever they're listed" with scenarios {
  var statuses = List.filled(6, `"micro"`)
  statuses[each(0..6)] = `"large"`
  expect figures(run_on(example_office, lamp.replace(`"small", "micro"`, statuses.join(", "))))
    == "7 3 1 9 101 300.00 400.00 500.00 800.00 400.00 390.00 0.00 2,790.00"
}

test "an office charges no fee and gives no discount that it leaves out" with scenarios {
  (optional, is_late) =
    each(("", "false"), (`, "late": {}`, "true"), (`, "late": {}, "discounts": {}`, "true"))

  expect figures(
    run_on(
      `{"method": "each_once", "filing": 12.34` + optional + "}",
      lamp.replace("small", "micro").replace("true", is_late),
    )
  ) == "7 3 1 7 101 12.34 0.00 0.00 0.00 0.00 0.00 0.00 12.34"
}

test "an application is on time unless it says otherwise, and has no pages that it leaves out"
    with scenarios {
  expect figures(run_on(example_office, `{"claims": [], "pages": {}, "applicants": ["large"]}`))
    == "0 0 0 0 0 300.00 0.00 0.00 0.00 0.00 0.00 0.00 300.00"
}

test "a field that decides the bill has no default" with scenarios {
  (file, path, field) = each(
    ("office", "method", `"method": "direct_references",`),
    ("office", "filing", `"filing": 300,`),
    ("office", "size[0].above", `"above": 100,`),
    ("office", "size[0].price", `"price": 400,`),
    ("application", "claims[1].number", `"number": 2,`),
    ("application", "applicants", `"applicants": ["small", "micro"],`),
    (
      "application",
      "pages",
      `"pages": {"description": 90, "claims": 3, "abstract": 1, "drawings": 7},`,
    ),
  )

  expect run_on(example_office.replace(field, ""), lamp.replace(field, ""))
    == failure(2, "{file}: \"{path}\": is needed")
}

test "an application has to list its claims, even if there are none" with scenarios {
  expect run_on(example_office, `{"pages": {}, "applicants": ["large"]}`)
    == failure(2, `application: "claims": is needed`)
}

test "a missing file or argument exits with 2" with scenarios {
  with_files([("office", example_office)], () => {
    expect run_command("office x") == failure(2, `"x": no such file or folder`)
    expect run_command("office").exit_code == 2
  })
}

test "a reader that goes away ends the command with 141" with scenarios {
  with_files([("office", example_office), ("application", lamp)], () => {
    process = start_command("office application")
    process.close_output()
    expect process.wait_for_exit(1m) == 141
  })
}

const lamp_struck = """
  Claims                          6
  Independent claims              3
  Claims with alternatives        0
  Chargeable claims               6
  Pages                         101

  Filing fee                 300.00
  Excess claims              100.00
  Excess independent claims  500.00
  Alternatives fee             0.00
  Size fee                   400.00
  Late fee                   280.00
  Less discount (60%)        948.00
  Total                      632.00

  Claim  Becomes  Change     Refers to
      1        1  kept       -
      2        -  cancelled  -
      3        3  reworded   1
      4        4  kept       3
      5        5  kept       -
      6        6  kept       5
      7        7  kept       -

  Total before  1,116.00
  Saves           484.00

  """

test "--amend strikes a cancelled claim from the others' alternatives" with scenarios {
  expect run_on(example_office, lamp, `{"cancel": [2]}`) == CommandResult { stdout: lamp_struck }
}

const lamp_extended = """
  Claims                            8
  Independent claims                4
  Claims with alternatives          2
  Chargeable claims                12
  Pages                           151

  Filing fee                   300.00
  Excess claims                700.00
  Excess independent claims  1,000.00
  Alternatives fee             800.00
  Size fee                     800.00
  Late fee                     510.00
  Less discount (60%)        2,466.00
  Total                      1,644.00

  Claim  Becomes  Change     Refers to
      1        1  kept       -
      2        2  kept       1
      3        3  kept       1-2
      4        4  kept       3
      5        -  cancelled  -
      6        6  reworded   -
      7        7  kept       -
      8        8  new        -
     10       10  new        6-8

  Total before  1,116.00
  Costs more      528.00

  """

test "--amend replaces and adds claims, and changes the pages" with scenarios {
  expect run_on(example_office, lamp, lamp_amendment) == CommandResult { stdout: lamp_extended }
}

const lamp_paid = """
  Claims                            5
  Independent claims                4
  Claims with alternatives          0
  Chargeable claims                 5
  Pages                           151

  Filing fee                   300.00
  Excess claims                  0.00
  Excess independent claims  1,000.00
  Alternatives fee               0.00
  Size fee                     800.00
  Late fee                     360.00
  Less discount (60%)        1,476.00
  Total                        984.00

  Claim  Becomes  Change     Refers to
      1        1  kept       -
      2        -  cancelled  -
      3        3  reworded   1
      4        -  cancelled  -
      5        5  kept       -
      6        -  cancelled  -
      7        7  kept       -
      8        8  new        -

  Total before  1,116.00
  Due now         360.00

  """

test "--amend says what's due once the bill is paid, even if the total falls" with scenarios {
  expect run_on(
    example_office,
    lamp,
    `{"cancel": [2, 4, 6], "claims": [{"number": 8}], "pages": {"description": 140}, "is_paid": true}`,
  ) == CommandResult { stdout: lamp_paid }
}

const paths_office = """
  \{"method": "every_path", "filing": 300, "excess_claims": [\{"above": 2, "price": 100}],
   "alternatives": 50}
  """

const with_gaps = """
  \{"claims": [\{"number": 1}, \{"number": 2, "refers_to": [1]}, \{"number": 3, "refers_to": [2]},
    \{"number": 4, "refers_to": [1, 3]}, \{"number": 6, "refers_to": [2, 3]},
    \{"number": 7, "refers_to": [1, 4, 6]}, \{"number": 9, "refers_to": [7]}],
   "pages": \{"description": 20}, "applicants": ["large"]}
  """

const gaps_renumbered = """
  Claims                          4
  Independent claims              1
  Claims with alternatives        1
  Chargeable claims               6
  Pages                          20

  Filing fee                 300.00
  Excess claims              400.00
  Excess independent claims    0.00
  Alternatives fee            50.00
  Size fee                     0.00
  Late fee                     0.00
  Less discount (0%)           0.00
  Total                      750.00

  Claim  Becomes  Change     Refers to
      1        1  kept       -
      2        -  cancelled  -
      3        -  fallen     -
      4        2  reworded   1
      6        -  fallen     -
      7        3  reworded   1-2
      9        4  kept       3

  Total before  1,850.00
  Saves         1,100.00

  Claim  Counts as   Saves  By dropping
      1          1  450.00  1-4
      2          1  450.00  2-4
      3          2  450.00  3-4
      4          2  200.00  4

  """

test "--savings is for the amended application, in final numbers" with scenarios {
  expect run_on(paths_office, with_gaps, `{"cancel": [2, 2], "renumber": true}`, flags: "--savings")
    == CommandResult { stdout: gaps_renumbered }
}

const gaps_unchanged = """
  Claims                            7
  Independent claims                1
  Claims with alternatives          3
  Chargeable claims                17
  Pages                            20

  Filing fee                   300.00
  Excess claims              1,500.00
  Excess independent claims      0.00
  Alternatives fee              50.00
  Size fee                       0.00
  Late fee                       0.00
  Less discount (0%)             0.00
  Total                      1,850.00

  Claim  Becomes  Change  Refers to
      1        1  kept    -
      2        2  kept    1
      3        3  kept    2
      4        4  kept    1, 3
      6        6  kept    2-3
      7        7  kept    1, 4, 6
      9        9  kept    7

  Total before  1,850.00
  Saves             0.00

  """

test "every field of an amendment is optional" with scenarios {
  expect run_on(paths_office, with_gaps, "\{}") == CommandResult { stdout: gaps_unchanged }
}

test "a refused amendment exits with 1, and names the claim at fault" with scenarios {
  (amendment, message) = each(
    (
      `{"cancel": [2], "claims": [{"number": 7, "refers_to": [1, 3]}], "renumber": true}`,
      "claim 7 refers to claim 3, which is missing",
    ),
    (
      `{"claims": [{"number": 5, "refers_to": [1]}]}`,
      "claim 5 is new, so its number must be above all of the application's",
    ),
    (`{"cancel": [8]}`, "claim 8 is cancelled, but isn't in the application"),
    (`{"cancel": [0]}`, "claim 0 is cancelled, but isn't in the application"),
    (
      `{"cancel": [9], "claims": [{"number": 9, "refers_to": []}]}`,
      "claim 9 is both cancelled and replaced",
    ),
    (
      `{"claims": [{"number": 4, "refers_to": []}, {"number": 2, "refers_to": []}]}`,
      "claim 2 is listed twice or out of order",
    ),
  )

  expect run_on(paths_office, with_gaps, amendment, flags: each("", "--savings"))
    == failure(1, "amendment: {message}")
}

test "a refused application is named, and can't be amended even to mend it" with scenarios {
  amendment =
    each(`{"cancel": [6]}`, `{"claims": [{"number": 6, "refers_to": [5]}]}`, `{"cancel": [8]}`)

  expect run_on(example_office, refused_lamp, amendment)
    == failure(1, "application: claim 6 refers to itself")
}

test "an amendment that can't be read exits with 2, even if the application is refused"
    with scenarios {
  application = each(lamp, refused_lamp)
  expect run_on(example_office, application, flags: "--amend x")
    == failure(2, `"x": no such file or folder`)

  amendment = each(
    "",
    "[]",
    `{"cancel": 2}`,
    `{"cancel": null}`,
    `{"cancelled": [2]}`,
    `{"is_late": false}`,
    `{"claims": [{"number": 0}]}`,
    `{"claims": [{"number": 8, "refers": [1]}]}`,
    `{"pages": {"drawing": 1}}`,
    `{"pages": {"drawings": -1}}`,
    `{"pages": {"drawings": null}}`,
  )

  result = run_on(example_office, application, amendment)
  expect result.exit_code == 2 and result.stdout == ""
  expect result.stderr.starts_with("claim-fees: amendment: ")
}

const paged_office = """
  \{"method": "each_once", "filing": 135, "excess_claims": [\{"above": 5, "price": 275}],
   "size": [\{"above": 35, "price": 17}]}
  """

// An application whose claims each build on the one before. Apart from the claims' pages, which
// `claim_pages` gives, it has 34.
fn chain(size: Int, claim_pages: Str) -> Text {
  var claims = `{"number": 1}`
  for number in 2..=size {
    claims += ", \{\"number\": {number}, \"refers_to\": [{number - 1}]}"
  }

  pages = `{"description": 30, "abstract": 1, "drawings": 3, ` + claim_pages + "}"
  `{"claims": [` + claims + `], "pages": ` + pages + `, "applicants": ["large"]}`
}

const chain_estimated = """
  Claims                          7
  Independent claims              1
  Claims with alternatives        0
  Chargeable claims               7
  Pages                          37

  Filing fee                 135.00
  Excess claims              550.00
  Excess independent claims    0.00
  Alternatives fee             0.00
  Size fee                    34.00
  Late fee                     0.00
  Less discount (0%)           0.00
  Total                      719.00

  """

test "claims_per_page gets the bill that writing the count in would" with scenarios {
  expect run_on(paged_office, chain(7, each(`"claims_per_page": 3`, `"claims": 3`)))
    == CommandResult { stdout: chain_estimated }
}

const draft_with_gaps = """
  \{"claims": [\{"number": 1}, \{"number": 2, "refers_to": [1]}, \{"number": 5, "refers_to": [1, 2]},
    \{"number": 6, "refers_to": [1, 2, 5]}, \{"number": 10, "refers_to": [6]}, \{"number": 20}],
   "pages": \{"description": 90, "claims_per_page": 3, "abstract": 1, "drawings": 7},
   "applicants": ["small", "micro"], "is_late": true}
  """

test "each claim counts once for its pages, and a gap takes no room" with scenarios {
  expect figures(run_on(example_office.replace("direct_references", "every_path"), draft_with_gaps))
    == "6 2 2 13 100 300.00 800.00 0.00 800.00 0.00 340.00 1,344.00 896.00"
}

test "no claims take no pages" with scenarios {
  expect figures(
    run_on(
      paged_office,
      `{"claims": [], "pages": {"description": 35, "claims_per_page": 1}, "applicants": ["large"]}`,
    )
  ) == "0 0 0 0 35 135.00 0.00 0.00 0.00 0.00 0.00 0.00 135.00"
}

const chain_savings = """
  Claim  Counts as   Saves  By dropping
      1          1  584.00  1-7
      2          1  584.00  2-7
      3          1  584.00  3-7
      4          1  584.00  4-7
      5          1  567.00  5-7
      6          1  567.00  6-7
      7          1  292.00  7

  """

test "--savings includes the pages that go with the claims" with scenarios {
  expect run_on(paged_office, chain(7, `"claims_per_page": 3`), flags: "--savings")
    == CommandResult { stdout: "{chain_estimated}\n{chain_savings}" }
}

// Fields that no `pages` may have, each with its message.
const bad_claim_pages: List<(Text, Text)> = [
  (`"claims": 0, "claims_per_page": 3`, `"pages": can't give both claims and claims_per_page`),
  (`"claims": 2, "claims_per_page": 3`, `"pages": can't give both claims and claims_per_page`),
  (`"claims_per_page": 0`, `"pages.claims_per_page": must be at least 1`),
  (`"claims_per_page": -3`, `"pages.claims_per_page": must be at least 1`),
  (`"claims_per_page": 2.5`, `"pages.claims_per_page": must be a whole number`),
  (`"claims_per_page": "3"`, `"pages.claims_per_page": must be a whole number`),
  (`"claims_per_page": null`, `"pages.claims_per_page": is null`),
  (`"claims": null`, `"pages.claims": is null`),
]

test "a bad claims_per_page exits with 2, and so does giving claims too" with scenarios {
  for (fields, message) in bad_claim_pages {
    expect run_on(paged_office, chain(2, fields)) == failure(2, "application: {message}")
  }
}

const chain_typeset = """
  Claims                          7
  Independent claims              1
  Claims with alternatives        0
  Chargeable claims               7
  Pages                          39

  Filing fee                 135.00
  Excess claims              550.00
  Excess independent claims    0.00
  Alternatives fee             0.00
  Size fee                    68.00
  Late fee                     0.00
  Less discount (0%)           0.00
  Total                      753.00

  Claim  Becomes  Change  Refers to
      1        1  kept    -
      2        2  kept    1
      3        3  kept    2
      4        4  kept    3
      5        5  kept    4
      6        6  kept    5
      7        7  kept    6

  Total before  719.00
  Due now        34.00

  """

test "--amend replaces claims_per_page when the typeset count arrives" with scenarios {
  expect run_on(
    paged_office,
    chain(7, `"claims_per_page": 3`),
    `{"pages": {"claims": 5}, "is_paid": true}`,
  ) == CommandResult { stdout: chain_typeset }
}

const chain_reestimated = """
  Claims                          7
  Independent claims              1
  Claims with alternatives        0
  Chargeable claims               7
  Pages                          36

  Filing fee                 135.00
  Excess claims              550.00
  Excess independent claims    0.00
  Alternatives fee             0.00
  Size fee                    17.00
  Late fee                     0.00
  Less discount (0%)           0.00
  Total                      702.00

  Claim  Becomes  Change  Refers to
      1        1  kept    -
      2        2  kept    1
      3        3  kept    2
      4        4  kept    3
      5        5  kept    4
      6        6  kept    5
      7        7  kept    6

  Total before  770.00
  Saves          68.00

  """

test "--amend replaces the claims' pages with claims_per_page" with scenarios {
  expect run_on(paged_office, chain(7, `"claims": 6`), `{"pages": {"claims_per_page": 4}}`)
    == CommandResult { stdout: chain_reestimated }
}

test "an amendment's claims_per_page is checked as an application's is" with scenarios {
  for (fields, message) in bad_claim_pages {
    expect run_on(paged_office, chain(2, `"claims": 1`), `{"pages": {` + fields + "}}")
      == failure(2, "amendment: {message}")
  }
}

fn needs_refers_to(number: Int) -> CommandResult {
  failure(
    2,
    "amendment: claim {number} needs refers_to, since it replaces a claim with references. "
      + "Write [] to make it independent",
  )
}

test "a claim that replaces one with references has to give refers_to" with scenarios {
  expect run_on(example_office, lamp, `{"claims": [{"number": 3}]}`) == needs_refers_to(3)

  // That's so even if all that it referred to is cancelled.
  expect run_on(
    example_office,
    lamp,
    `{"cancel": [5], "claims": [{"number": 3, "refers_to": [2, 1]}, {"number": 6}, {"number": 8},`
      + `{"number": 10, "refers_to": [6, 7, 8]}], "pages": {"drawings": 57}}`,
  ) == needs_refers_to(6)
}

test "refers_to may be empty, or left out of a claim that's new or was independent" with scenarios {
  expect run_on(
    example_office,
    lamp,
    `{"cancel": [5], "claims": [{"number": 3, "refers_to": [2, 1]}, {"number": 6, "refers_to": []},`
      + `{"number": 7}, {"number": 8}, {"number": 10, "refers_to": [6, 7, 8]}],`
      + `"pages": {"drawings": 57}}`,
  ) == CommandResult { stdout: lamp_extended }
}

// With so few numbers, claims are often replaced, repeated or out of order.
type FewNumbers = Int where 1 <= it <= 3
data DrawnClaim is Json { number: FewNumbers, refers_to: List<FewNumbers>? }

fn drawn_application(claims: List<DrawnClaim>) -> Text {
  `{"pages": {}, "applicants": ["large"], "claims": ` + json.encode(claims) + "}"
}

fn drawn_amendment(claims: List<DrawnClaim>, cancel: List<FewNumbers>) -> Text {
  json.object().put("cancel", cancel).put("claims", claims).finish()
}

test "leaving out refers_to is malformed just where it would lose references" (
  filed: List<DrawnClaim>,
  given: List<DrawnClaim>,
  cancel: List<FewNumbers>,
) with scenarios {
  dependent = filed.filter(each => each.refers_to is some([_, ..])).map(each => each.number)
  spelled_out = given.map(each => DrawnClaim { ..each, refers_to: each.refers_to else [] })
  application = drawn_application(filed)
  meant = run_on(example_office, application, drawn_amendment(spelled_out, cancel))
  expect meant.exit_code != 2

  expect run_on(example_office, application, drawn_amendment(given, cancel))
    == match given.first_where(each => each.refers_to is none and dependent.has(each.number)) {
      some(first) => needs_refers_to(first.number)
      none => meant
    }
}

test "--amend can be given only once, however it's written" with scenarios {
  files: List<(Str, [u8])> = [
    ("office", example_office),
    ("application", each(lamp, refused_lamp)),
    ("first", `{"cancel": [7]}`),
    ("second", `{"cancel": [6]}`),
  ]

  arguments = each(
    "--amend first --amend second office application",
    "--amend first --amend first office application",
    "--amend=first office --savings application --amend=second",
    "--amend missing --amend first --amend=second office application",
  )

  with_files(files, () => {
    expect run_command(arguments) == failure(2, "--amend was given twice (see --help)")
  })
}

const example_late_fee = `"late": {"flat": 150, "percent": 10},`

test "a late application needs an office that gives late, whatever else is asked or refused"
    with scenarios {
  office = example_office.replace(example_late_fee, "")
  (amendment, flags): (Str?, Str) =
    each((none, ""), (none, "--savings"), (`{"is_paid": true}`, ""), (`{"cancel": [8]}`, ""))

  expect run_on(office, each(lamp, refused_lamp), amendment, flags)
    == failure(2, `office: "late": is needed, since the application is late`)
}

test "an office that charges no late fee says so with an empty late, or zeros" with scenarios {
  free = each(`"late": {},`, `"late": {"flat": 0, "percent": 0},`, `"l\u0061te": {},`)
  expect figures(
    run_on(example_office.replace(example_late_fee, free).replace(": 300", ": 300.50"), lamp)
  ) == "7 3 1 9 101 300.50 400.00 500.00 800.00 400.00 0.00 1,440.30 960.20"
}

test "a filing that's on time needs no late" with scenarios {
  on_time = lamp.replace(",\n  \"is_late\": true", each("", `, "is_late": false`))
  expect figures(run_on(example_office.replace(example_late_fee, ""), on_time))
    == "7 3 1 9 101 300.00 400.00 500.00 800.00 400.00 0.00 1,440.00 960.00"
}

const in_quotes = "must be a number without quotes"
const too_many_decimals = "must have at most 2 digits after the point"

test "a price or a percentage with a third digit after its point is malformed" with scenarios {
  expect run_on(example_office.replace(": 300", each(": 1.500", ": 0.000", ": 1.500e3")), lamp)
    == failure(2, `office: "filing": ` + too_many_decimals)
  expect run_on(example_office.replace(": 60", ": 60.000"), lamp)
    == failure(2, `office: "discounts.small": ` + too_many_decimals)
}

test "a number in quotes is malformed, however large" with scenarios {
  expect run_on(example_office.replace(": 300", each(`: "1.500"`, `: "300"`, `: "\u0033"`)), lamp)
    == failure(2, `office: "filing": ` + in_quotes)
  expect run_on(
    example_office,
    lamp.replace(`"claims": 3`, `"claims_per_page": "9007199254740993"`),
  ) == failure(2, `application: "pages.claims_per_page": ` + in_quotes)
  expect run_on(example_office, lamp, "\u{feff} " + `{"cancel": [2, "-9007199254740993"]}`)
    == failure(2, `amendment: "cancel[1]": ` + in_quotes)
}

test "up to two decimals are good, and so are large numbers and escaped words" with scenarios {
  price = each("1.5", "1.50", "15e-1", "0.15e1", "1.50e000")
  expect figures(
    run_on(
      example_office.replace("300", price).replace(`"direct`, `"\u0064irect`),
      lamp.replace(`"claims": 3`, `"\u0063laims_per_page": 9007199254740993`),
    )
  ) == "7 3 1 9 99 1.50 400.00 500.00 800.00 0.00 320.15 1,212.99 808.66"
}
