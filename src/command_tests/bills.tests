// The bill and the savings for an application.
import server/scenarios { CommandResult }
import ../main { figures, run_on }
import ./files { example_office, lamp }

const lamp_bill = """
  Claims                            7
  Independent claims                3
  Claims with alternatives          1
  Chargeable claims                 9
  Pages                           101

  Filing fee                   300.00
  Excess claims                400.00
  Excess independent claims    500.00
  Alternatives fee             800.00
  Size fee                     400.00
  Late fee                     390.00
  Less discount (60%)        1,674.00
  Total                      1,116.00

  """

test "the bill is printed" with scenarios {
  expect run_on(example_office, lamp) == CommandResult { stdout: lamp_bill }
}

const lamp_savings = """
  Claim  Counts as   Saves  By dropping
      1          1  748.00  1-4
      2          1  528.00  2-4
      3          2  528.00  3-4
      4          2   88.00  4
      5          1  308.00  5-6
      6          1   44.00  6
      7          1  264.00  7

  """

test "--savings adds a row for each claim" with scenarios {
  expect run_on(example_office, lamp, flags: "--savings")
    == CommandResult { stdout: "{lamp_bill}\n{lamp_savings}" }
}

test "one large applicant in the file costs the discount, wherever they're listed" with scenarios {
  var statuses = List.filled(6, `"micro"`)
  statuses[each(0..6)] = `"large"`
  expect figures(run_on(example_office, lamp.replace(`"small", "micro"`, statuses.join(", "))))
    == "7 3 1 9 101 300.00 400.00 500.00 800.00 400.00 390.00 0.00 2,790.00"
}

test "an office charges no fee and gives no discount that it leaves out" with scenarios {
  (optional, is_late) =
    each(("", "false"), (`, "late": {}`, "true"), (`, "late": {}, "discounts": {}`, "true"))

  expect figures(
    run_on(
      `{"method": "each_once", "filing": 12.34` + optional + "}",
      lamp.replace("small", "micro").replace("true", is_late),
    )
  ) == "7 3 1 7 101 12.34 0.00 0.00 0.00 0.00 0.00 0.00 12.34"
}

test "an application is on time unless it says otherwise, and has no pages that it leaves out"
    with scenarios {
  expect figures(run_on(example_office, `{"claims": [], "pages": {}, "applicants": ["large"]}`))
    == "0 0 0 0 0 300.00 0.00 0.00 0.00 0.00 0.00 0.00 300.00"
}

const tiered_bill = """
  Claims                            5
  Independent claims                1
  Claims with alternatives          1
  Chargeable claims                 9
  Pages                           120

  Filing fee                 1,500.00
  Excess claims              1,300.00
  Excess independent claims      0.00
  Alternatives fee               0.00
  Size fee                     800.00
  Late fee                       0.00
  Less discount (80%)        2,880.00
  Total                        720.00

  Claim  Counts as   Saves  By dropping
      1          1  260.00  1-5
      2          1  260.00  2, 4-5
      3          1  260.00  3-5
      4          3  240.00  4-5
      5          3  150.00  5

  """

test "each tier has its own price, and its blocks begin again" with scenarios {
  office = `{"method": "direct_references", "filing": 1.5e3,`
    + ` "excess_claims": [{"above": 2, "price": 100}, {"above": 5, "price": 250}],`
    + ` "size": [{"above": 100, "price": 400, "per": 50}, {"above": 110, "price": 400, "per": 50}],`
    + ` "discounts": {"small": 60, "micro": 80}}`
  application = `{"claims": [{"number": 1}, {"number": 2, "refers_to": [1]},`
    + ` {"number": 3, "refers_to": [1, 1]}, {"number": 4, "refers_to": [1, 2, 3]},`
    + ` {"number": 5, "refers_to": [4]}],`
    + ` "pages": {"description": 120}, "applicants": ["micro", "micro"]}`
  expect run_on(office, application, flags: "--savings") == CommandResult { stdout: tiered_bill }
}

const rounded_bill = """
  Claims                          1
  Independent claims              1
  Claims with alternatives        0
  Chargeable claims               1
  Pages                           0

  Filing fee                 100.05
  Excess claims                0.00
  Excess independent claims    0.00
  Alternatives fee             0.00
  Size fee                     0.00
  Late fee                    10.01
  Less discount (25%)         27.52
  Total                       82.54

  """

test "half a cent goes up, and a micro applicant qualifies as small" with scenarios {
  expect run_on(
    `{"method": "each_once", "filing": 100.05, "late": {"percent": 10}, "discounts": {"small": 25}}`,
    `{"claims": [{"number": 1}], "pages": {}, "applicants": ["micro"], "is_late": true}`,
  ) == CommandResult { stdout: rounded_bill }
}

const huge_bill = """
  Claims                                                100
  Independent claims                                      1
  Claims with alternatives                               98
  Chargeable claims             927,372,692,193,078,999,175
  Pages                                                   0

  Filing fee                                           0.01
  Excess claims              927,372,692,193,078,999,175.00
  Excess independent claims                            0.00
  Alternatives fee                                     0.00
  Size fee                                             0.00
  Late fee                                             0.00
  Less discount (0%)                                   0.00
  Total                      927,372,692,193,078,999,175.01

  """

test "counts and amounts are exact when they outgrow an Int" with scenarios {
  office = `{"method": "every_path", "filing": 0.01, "excess_claims": [{"above": 0, "price": 1}],`
    + ` "discounts": {"small": 50, "micro": 75}}`
  var claims = `{"number": 1}, {"number": 2, "refers_to": [1]}`
  for number in 3..=100 {
    claims += ", \{\"number\": {number}, \"refers_to\": [{number - 2}, {number - 1}]}"
  }

  application =
    `{"claims": [` + claims + `], "pages": {}, "applicants": ["micro", "large", "small"]}`
  expect run_on(office, application) == CommandResult { stdout: huge_bill }
}
