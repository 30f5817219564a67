// Bills, savings and amendments with `claims_per_page`.
import server/scenarios { CommandResult }
import ../main { figures, run_on }
import ./files { chain, example_office, paged_office }

const chain_estimated = """
  Claims                          7
  Independent claims              1
  Claims with alternatives        0
  Chargeable claims               7
  Pages                          37

  Filing fee                 135.00
  Excess claims              550.00
  Excess independent claims    0.00
  Alternatives fee             0.00
  Size fee                    34.00
  Late fee                     0.00
  Less discount (0%)           0.00
  Total                      719.00

  """

test "claims_per_page gets the bill that writing the count in would" with scenarios {
  expect run_on(paged_office, chain(7, each(`"claims_per_page": 3`, `"claims": 3`)))
    == CommandResult { stdout: chain_estimated }
}

const draft_with_gaps = """
  \{"claims": [\{"number": 1}, \{"number": 2, "refers_to": [1]}, \{"number": 5, "refers_to": [1, 2]},
    \{"number": 6, "refers_to": [1, 2, 5]}, \{"number": 10, "refers_to": [6]}, \{"number": 20}],
   "pages": \{"description": 90, "claims_per_page": 3, "abstract": 1, "drawings": 7},
   "applicants": ["small", "micro"], "is_late": true}
  """

test "each claim counts once for its pages, and a gap takes no room" with scenarios {
  expect figures(run_on(example_office.replace("direct_references", "every_path"), draft_with_gaps))
    == "6 2 2 13 100 300.00 800.00 0.00 800.00 0.00 340.00 1,344.00 896.00"
}

test "no claims take no pages" with scenarios {
  expect figures(
    run_on(
      paged_office,
      `{"claims": [], "pages": {"description": 35, "claims_per_page": 1}, "applicants": ["large"]}`,
    )
  ) == "0 0 0 0 35 135.00 0.00 0.00 0.00 0.00 0.00 0.00 135.00"
}

const chain_savings = """
  Claim  Counts as   Saves  By dropping
      1          1  584.00  1-7
      2          1  584.00  2-7
      3          1  584.00  3-7
      4          1  584.00  4-7
      5          1  567.00  5-7
      6          1  567.00  6-7
      7          1  292.00  7

  """

test "--savings includes the pages that go with the claims" with scenarios {
  expect run_on(paged_office, chain(7, `"claims_per_page": 3`), flags: "--savings")
    == CommandResult { stdout: "{chain_estimated}\n{chain_savings}" }
}

const two_families = """
  Claims                          5
  Independent claims              2
  Claims with alternatives        0
  Chargeable claims               5
  Pages                          37

  Filing fee                 135.00
  Excess claims                0.00
  Excess independent claims    0.00
  Alternatives fee             0.00
  Size fee                    34.00
  Late fee                     0.00
  Less discount (0%)           0.00
  Total                      169.00

  Claim  Counts as  Saves  By dropping
      1          1  34.00  1-3
      2          1  17.00  2-3
      3          1  17.00  3
      4          1  17.00  4-5
      5          1  17.00  5

  """

test "a saving includes just the pages that the claims left no longer need" with scenarios {
  office = `{"method": "each_once", "filing": 135, "size": [{"above": 35, "price": 17}]}`
  application = `{"claims": [{"number": 1}, {"number": 2, "refers_to": [1]},`
    + ` {"number": 3, "refers_to": [2]}, {"number": 4}, {"number": 5, "refers_to": [4]}],`
    + ` "pages": {"description": 34, "claims_per_page": 2}, "applicants": ["large"]}`
  expect run_on(office, application, flags: "--savings") == CommandResult { stdout: two_families }
}

const chain_typeset = """
  Claims                          7
  Independent claims              1
  Claims with alternatives        0
  Chargeable claims               7
  Pages                          39

  Filing fee                 135.00
  Excess claims              550.00
  Excess independent claims    0.00
  Alternatives fee             0.00
  Size fee                    68.00
  Late fee                     0.00
  Less discount (0%)           0.00
  Total                      753.00

  Claim  Becomes  Change  Refers to
      1        1  kept    -
      2        2  kept    1
      3        3  kept    2
      4        4  kept    3
      5        5  kept    4
      6        6  kept    5
      7        7  kept    6

  Total before  719.00
  Due now        34.00

  """

test "--amend replaces claims_per_page when the typeset count arrives" with scenarios {
  expect run_on(
    paged_office,
    chain(7, `"claims_per_page": 3`),
    `{"pages": {"claims": 5}, "is_paid": true}`,
  ) == CommandResult { stdout: chain_typeset }
}

const chain_reestimated = """
  Claims                          7
  Independent claims              1
  Claims with alternatives        0
  Chargeable claims               7
  Pages                          36

  Filing fee                 135.00
  Excess claims              550.00
  Excess independent claims    0.00
  Alternatives fee             0.00
  Size fee                    17.00
  Late fee                     0.00
  Less discount (0%)           0.00
  Total                      702.00

  Claim  Becomes  Change  Refers to
      1        1  kept    -
      2        2  kept    1
      3        3  kept    2
      4        4  kept    3
      5        5  kept    4
      6        6  kept    5
      7        7  kept    6

  Total before  770.00
  Saves          68.00

  """

test "--amend replaces the claims' pages with claims_per_page" with scenarios {
  expect run_on(paged_office, chain(7, `"claims": 6`), `{"pages": {"claims_per_page": 4}}`)
    == CommandResult { stdout: chain_reestimated }
}
