// What --amend prints for an amendment that's accepted.
import server/scenarios { CommandResult }
import ../main { run_on }
import ./files { example_office, lamp, lamp_amendment, paths_office, with_gaps }

const lamp_struck = """
  Claims                          6
  Independent claims              3
  Claims with alternatives        0
  Chargeable claims               6
  Pages                         101

  Filing fee                 300.00
  Excess claims              100.00
  Excess independent claims  500.00
  Alternatives fee             0.00
  Size fee                   400.00
  Late fee                   280.00
  Less discount (60%)        948.00
  Total                      632.00

  Claim  Becomes  Change     Refers to
      1        1  kept       -
      2        -  cancelled  -
      3        3  reworded   1
      4        4  kept       3
      5        5  kept       -
      6        6  kept       5
      7        7  kept       -

  Total before  1,116.00
  Saves           484.00

  """

test "--amend strikes a cancelled claim from the others' alternatives" with scenarios {
  expect run_on(example_office, lamp, `{"cancel": [2]}`) == CommandResult { stdout: lamp_struck }
}

const raised_by_striking = """
  Claims                            6
  Independent claims                4
  Claims with alternatives          1
  Chargeable claims                12
  Pages                            10

  Filing fee                   300.00
  Excess claims                700.00
  Excess independent claims      0.00
  Alternatives fee               0.00
  Size fee                       0.00
  Late fee                       0.00
  Less discount (0%)             0.00
  Total                      1,000.00

  Claim  Becomes  Change     Refers to
      1        1  kept       -
      2        2  kept       -
      3        3  kept       -
      4        4  kept       -
      5        -  cancelled  -
      6        6  kept       1-4
      7        7  reworded   6

  Total before  900.00
  Costs more    100.00

  """

test "--amend costs more when the alternative that's left counts as more" with scenarios {
  office = `{"method": "direct_references", "filing": 300,`
    + ` "excess_claims": [{"above": 5, "price": 100}]}`
  application = `{"claims": [{"number": 1}, {"number": 2}, {"number": 3}, {"number": 4},`
    + ` {"number": 5}, {"number": 6, "refers_to": [1, 2, 3, 4]},`
    + ` {"number": 7, "refers_to": [5, 6]}], "pages": {"description": 10}, "applicants": ["large"]}`
  expect run_on(office, application, `{"cancel": [5]}`)
    == CommandResult { stdout: raised_by_striking }
}

const lamp_extended = """
  Claims                            8
  Independent claims                4
  Claims with alternatives          2
  Chargeable claims                12
  Pages                           151

  Filing fee                   300.00
  Excess claims                700.00
  Excess independent claims  1,000.00
  Alternatives fee             800.00
  Size fee                     800.00
  Late fee                     510.00
  Less discount (60%)        2,466.00
  Total                      1,644.00

  Claim  Becomes  Change     Refers to
      1        1  kept       -
      2        2  kept       1
      3        3  kept       1-2
      4        4  kept       3
      5        -  cancelled  -
      6        6  reworded   -
      7        7  kept       -
      8        8  new        -
     10       10  new        6-8

  Total before  1,116.00
  Costs more      528.00

  """

test "--amend replaces and adds claims, and changes the pages" with scenarios {
  expect run_on(example_office, lamp, lamp_amendment) == CommandResult { stdout: lamp_extended }
}

test "refers_to may be empty, or left out of a claim that's new or was independent" with scenarios {
  expect run_on(
    example_office,
    lamp,
    `{"cancel": [5], "claims": [{"number": 3, "refers_to": [2, 1]}, {"number": 6, "refers_to": []},`
      + `{"number": 7}, {"number": 8}, {"number": 10, "refers_to": [6, 7, 8]}],`
      + `"pages": {"drawings": 57}}`,
  ) == CommandResult { stdout: lamp_extended }
}

const lamp_paid = """
  Claims                            5
  Independent claims                4
  Claims with alternatives          0
  Chargeable claims                 5
  Pages                           151

  Filing fee                   300.00
  Excess claims                  0.00
  Excess independent claims  1,000.00
  Alternatives fee               0.00
  Size fee                     800.00
  Late fee                     360.00
  Less discount (60%)        1,476.00
  Total                        984.00

  Claim  Becomes  Change     Refers to
      1        1  kept       -
      2        -  cancelled  -
      3        3  reworded   1
      4        -  cancelled  -
      5        5  kept       -
      6        -  cancelled  -
      7        7  kept       -
      8        8  new        -

  Total before  1,116.00
  Due now         360.00

  """

test "--amend says what's due once the bill is paid, even if the total falls" with scenarios {
  expect run_on(
    example_office,
    lamp,
    `{"cancel": [2, 4, 6], "claims": [{"number": 8}], "pages": {"description": 140}, "is_paid": true}`,
  ) == CommandResult { stdout: lamp_paid }
}

const gaps_renumbered = """
  Claims                          4
  Independent claims              1
  Claims with alternatives        1
  Chargeable claims               6
  Pages                          20

  Filing fee                 300.00
  Excess claims              400.00
  Excess independent claims    0.00
  Alternatives fee            50.00
  Size fee                     0.00
  Late fee                     0.00
  Less discount (0%)           0.00
  Total                      750.00

  Claim  Becomes  Change     Refers to
      1        1  kept       -
      2        -  cancelled  -
      3        -  fallen     -
      4        2  reworded   1
      6        -  fallen     -
      7        3  reworded   1-2
      9        4  kept       3

  Total before  1,850.00
  Saves         1,100.00

  Claim  Counts as   Saves  By dropping
      1          1  450.00  1-4
      2          1  450.00  2-4
      3          2  450.00  3-4
      4          2  200.00  4

  """

test "--savings is for the amended application, in final numbers" with scenarios {
  expect run_on(paths_office, with_gaps, `{"cancel": [2, 2], "renumber": true}`, flags: "--savings")
    == CommandResult { stdout: gaps_renumbered }
}

const gaps_unchanged = """
  Claims                            7
  Independent claims                1
  Claims with alternatives          3
  Chargeable claims                17
  Pages                            20

  Filing fee                   300.00
  Excess claims              1,500.00
  Excess independent claims      0.00
  Alternatives fee              50.00
  Size fee                       0.00
  Late fee                       0.00
  Less discount (0%)             0.00
  Total                      1,850.00

  Claim  Becomes  Change  Refers to
      1        1  kept    -
      2        2  kept    1
      3        3  kept    2
      4        4  kept    1, 3
      6        6  kept    2-3
      7        7  kept    1, 4, 6
      9        9  kept    7

  Total before  1,850.00
  Saves             0.00

  """

test "every field of an amendment is optional" with scenarios {
  expect run_on(paths_office, with_gaps, "\{}") == CommandResult { stdout: gaps_unchanged }
}
