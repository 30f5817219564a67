// The bill and the savings for an application.
import server/scenarios { CommandResult }
import ../main { figures, run_on }
import ./files { example_office, lamp }

const lamp_bill = """
  Claims                            7
  Independent claims                3
  Claims with alternatives          1
  Chargeable claims                 9
  Pages                           101

  Filing fee                   300.00
  Excess claims                400.00
  Excess independent claims    500.00
  Alternatives fee             800.00
  Size fee                     400.00
  Late fee                     390.00
  Less discount (60%)        1,674.00
  Total                      1,116.00

  """

test "the bill is printed" with scenarios {
  expect run_on(example_office, lamp) == CommandResult { stdout: lamp_bill }
}

const lamp_savings = """
  Claim  Counts as   Saves  By dropping
      1          1  748.00  1-4
      2          1  528.00  2-4
      3          2  528.00  3-4
      4          2   88.00  4
      5          1  308.00  5-6
      6          1   44.00  6
      7          1  264.00  7

  """

test "--savings adds a row for each claim" with scenarios {
  expect run_on(example_office, lamp, flags: "--savings")
    == CommandResult { stdout: "{lamp_bill}\n{lamp_savings}" }
}

test "one large applicant in the file costs the discount, wherever they're listed" with scenarios {
  var statuses = List.filled(6, `"micro"`)
  statuses[each(0..6)] = `"large"`
  expect figures(run_on(example_office, lamp.replace(`"small", "micro"`, statuses.join(", "))))
    == "7 3 1 9 101 300.00 400.00 500.00 800.00 400.00 390.00 0.00 2,790.00"
}

test "an office charges no fee and gives no discount that it leaves out" with scenarios {
  (optional, is_late) =
    each(("", "false"), (`, "late": {}`, "true"), (`, "late": {}, "discounts": {}`, "true"))

  expect figures(
    run_on(
      `{"method": "each_once", "filing": 12.34` + optional + "}",
      lamp.replace("small", "micro").replace("true", is_late),
    )
  ) == "7 3 1 7 101 12.34 0.00 0.00 0.00 0.00 0.00 0.00 12.34"
}

test "an application is on time unless it says otherwise, and has no pages that it leaves out"
    with scenarios {
  expect figures(run_on(example_office, `{"claims": [], "pages": {}, "applicants": ["large"]}`))
    == "0 0 0 0 0 300.00 0.00 0.00 0.00 0.00 0.00 0.00 300.00"
}
